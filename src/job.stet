// What the artist asked for.
import ./color { Color }
import ./display { Format }
import ./gamut { Depth }
import ./layout { Layout, PaletteCount, SeamWeight }
import ./locks { Locks }
import ./sharing { Sharing }
import ./sheet { Sheet }

pub data Job {
  sheet: Sheet,
  format: Format,
  palette_count: PaletteCount,
  seam_weight: SeamWeight,
  locks: Locks,
  sharing: Sharing? = none,
  depth: Depth = gamut.full_depth,
}

pub fn Job.capacity(self) -> Int {
  claim result == if @format.has_clear_entry { @format.entries - 1 } else { @format.entries }

  @format.capacity()
}

pub fn Job.area(self) -> Size { @sheet.area() }

// Whether a palette could hold each tile's colors, and the palettes all of the art's. Painted art
// is ruled out by one of its first tiles.
pub fn Job.has_few_colors(self) -> Bool {
  var all = Set<Color>()
  for at in 0..@sheet.tile_count() {
    colors = @sheet.colors(at)
    all.extend(colors)
    if colors.size > @capacity() or all.size > @palette_count * @capacity() { return false }
  }

  true
}

// Whether a palette could hold each tile's colors, and the display can show them all.
pub fn Job.tiles_fit_display(self) -> Bool {
  every at in 0..@sheet.tile_count() {
    colors = @sheet.colors(at)
    colors.size <= @capacity() and colors.all(shade => gamut.nearest(@depth, shade) == shade)
  }
}

// Whether the layout has the job's count of palettes, and a choice for each tile.
pub spec fn Job.is_shape_of(self, layout: Layout) -> Bool {
  layout.palettes.size == @palette_count and layout.choices.size == @locks.set_of_tile.size
}

// Whether each tile's palette has that tile's locked colors, and no stand-in changes them.
// Without --share, a stand-in can only break a tie, so every pixel has a nearest color.
pub spec fn Job.is_met_by(self, layout: Layout) -> Bool {
  @is_shape_of(layout)
    and @locks.are_held(layout.palettes, layout.choices)
    and every at, colors in layout.stand_ins {
      @keeps_locks(at, colors) and (@sharing is not none or layout.has_nearest_stand_in(@sheet, at))
    }
}

pub spec fn Job.keeps_locks(self, at: Int, stand_in: [Color]) -> Bool {
  opaque

  every i, shade in stand_in {
    pixel = @sheet.pixel(at, i)
    pixel == color.transparent or not @locks.colors.has(pixel) or shade == pixel
  }
}
