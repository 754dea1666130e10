// A set of palettes with a choice of one for each tile.
import parallel
import ./brush { Brushes }
import ./color { Color, Pixel }
import ./floors { Floors }
import ./gamut { Depth }
import ./painter { Painter }
import ./palette { Palette }
import ./sheet { Band, Sheet }
import ./window { Window, is_usual, unusual, usual }

// A palette's number has to fit in a byte.
pub type PaletteCount = Int where 1 <= it <= 256
pub type SeamWeight = Int where 0 <= it <= 100

// `choices` has the number of each tile's palette.
//
// A tile that has to share its indices with different ones has a *stand-in*: a color for each of
// its pixels, which is painted instead of that pixel. So does one with a pixel that needs the
// lighter of two equally near colors. `stand_ins` has an empty list for any other
// tile, and is itself empty if they all would be.
pub data Layout { palettes: List<Palette>, choices: List<u8>, stand_ins: List<List<Color>> = [] }

pub inline fn Layout.stand_in(self, at: Int) -> [Color] {
  if @stand_ins.get(at) is some(colors) { colors } else { [] }
}

pub fn Layout.brushes(self) -> Brushes { Brushes(@palettes) }

// The palettes, prepared for painting and for finding floors.
pub data Paints { brushes: Brushes, floors: Floors }

pub fn Layout.paints(self, sheet: Sheet) -> Paints {
  Paints { brushes: @brushes(), floors: Floors(sheet.corners, @palettes) }
}

pub fn Layout.painters(self) -> List<Painter> {
  claim are_for(result, @palettes)

  @palettes.map(colors => Painter(colors))
}

pub spec fn are_for(painters: [Painter], palettes: [Palette]) -> Bool {
  painters.size == palettes.size and every i, own in painters { own.colors == palettes[i] }
}

pub spec fn Layout.suits(self, depth: Depth) -> Bool {
  every colors in @palettes { palette.suits(colors, depth) }
}

// Whether the tile has a choice, and that's one of the palettes.
pub spec fn Layout.has_palette_for(self, at: Int) -> Bool {
  0 <= at < @choices.size and @choices[at] < @palettes.size
}

pub spec fn Layout.palette_of(self, at: Int) -> Palette {
  if @has_palette_for(at) { @palettes[@choices[at]] } else { [0] }
}

// What's painted for one of a tile's pixels. A transparent one has no stand-in.
pub spec fn Layout.wanted(self, sheet: Sheet, at: Int, i: Int) -> Pixel {
  own = sheet.pixel(at, i)
  if own != color.transparent and @stand_in(at).get(i) is some(shade) { shade } else { own }
}

// How one of a tile's pixels looks.
pub spec fn Layout.shown(self, sheet: Sheet, at: Int, i: Int) -> Pixel {
  palette.shown(@palette_of(at), @wanted(sheet, at, i))
}

// Whether each color of a tile's stand-in is in its palette, and none there is nearer to the pixel.
pub spec fn Layout.has_nearest_stand_in(self, sheet: Sheet, at: Int) -> Bool {
  opaque

  every i, shade in @stand_in(at) {
    own = sheet.pixel(at, i)
    own == color.transparent
      or (@palette_of(at).has(shade)
        and every other in @palette_of(at) { color.apart(own, shade) <= color.apart(own, other) })
  }
}

// Adds up each of a tile's pixels' distance from its original. A transparent one's is 0.
pub spec fn Layout.color_error(self, sheet: Sheet, at: Int) -> Int {
  opaque

  range_list(0, sheet.tile_size * sheet.tile_size)
    .sum(i => color.apart(sheet.pixel(at, i), @shown(sheet, at, i)))
}

// Finds the slot of each of a tile's pixels, and returns its color error.
pub fn Layout.paint_tile(
  self,
  sheet: Sheet,
  painters: [Painter],
  at: Size,
  edit slots: [u8],
) -> Int {
  proved require are_for(painters, @palettes)
  claim @has_palette_for(at) and slots.size == sheet.area()

  // An opaque pixel is shown in the color of its tile's palette that's nearest to it, or to its
  // stand-in.
  claim every i, slot in slots {
    slot == palette.slot_of(@palette_of(at), @wanted(sheet, at, i))
  }

  claim result == @color_error(sheet, at)

  if not @stand_in(at).is_empty() { return @paint_stand_in(sheet, painters, at, edit slots) }
  pixels = sheet.pixels(at)
  prove every i in 0..pixels.size {
    painter.miss(@palette_of(at), pixels[i])
      == color.apart(sheet.pixel(at, i), @shown(sheet, at, i))
  }

  painters[@choices[at]].paint(pixels, edit slots)
}

simd fn Layout.paint_stand_in(
  self,
  sheet: Sheet,
  painters: [Painter],
  at: Size,
  edit slots: [u8],
) -> Int {
  proved require are_for(painters, @palettes)
  claim @has_palette_for(at) and slots.size == sheet.area()
  claim every i, slot in slots {
    slot == palette.slot_of(@palette_of(at), @wanted(sheet, at, i))
  }

  claim result == @color_error(sheet, at)

  (pixels, stand_in, colors) = (sheet.pixels(at), @stand_in(at), @palettes[@choices[at]])
  wanted: List<Pixel> = List.filled_by(pixels.size, i => {
    if pixels[i] == color.transparent { pixels[i] } else { stand_in[i] }
  })

  _ = painters[@choices[at]].paint(wanted, edit slots)
  var error = 0
  for i, pixel in pixels {
    if pixel != color.transparent { error += color.distance(pixel, colors[slots[i]]) }
  }

  error
}

// Returns every pixel's slot, tile by tile.
pub fn Layout.slots(self, sheet: Sheet) -> List<u8> {
  (painters, area) = (@painters(), sheet.area())
  var slots = List.filled(sheet.tile_count() * area, u8(0))
  slots.parallel_chunks(area, (start, edit own) => {
    _ = @paint_tile(sheet, painters, start / area, edit own)
  })

  slots
}

pub data Score { color_error: Int, seam_error: Int, penalty: Int }

pub fn Score.of(color_error: Int, seam_error: Int, seam_weight: SeamWeight) -> Score {
  Score { color_error, seam_error, penalty: color_error + seam_weight * seam_error }
}

// Visits each of a band's tiles, with its color error and the seam error on all of its edges. It
// ignores any stand-ins.
fn Layout.each_error(self, sheet: Sheet, band: Band, brushes: Brushes, visit: fn(Int, Int)) {
  if is_usual(sheet.tile_size, brushes) {
    @each_error_by<usual>(sheet, band, brushes, visit)
  } else {
    @each_error_by<unusual>(sheet, band, brushes, visit)
  }
}

simd fn Layout.each_error_by<n>(
  self,
  sheet: Sheet,
  band: Band,
  brushes: Brushes,
  visit: fn(Int, Int),
) {
  var window = Window<n>(sheet.tiles_of(band.picture), brushes)
  choices = @choices[window.tiles.first..]
  for row in max(band.top - 1, 0)..band.bottom + 1 {
    if row < window.tiles.rows {
      window.paint(row, choices[row * window.tiles.columns..][..window.tiles.columns])
    }

    if row <= band.top { continue }
    window.each_error(row - 1, 0, 1, (_, color_error, seam_error) => visit(color_error, seam_error))
  }
}

// The search's own, quicker count of the penalty. It's only tested, so no round is kept on its
// word.
pub fn Layout.estimate(self, sheet: Sheet, seam_weight: SeamWeight) -> Int {
  brushes = @brushes()
  doubled = parallel.map(sheet.bands, band => {
    var sum = 0

    // Each seam is counted from both of its sides.
    @each_error(sheet, band, brushes, (color_error, seam_error) => {
      sum += 2 * color_error + seam_weight * seam_error
    })

    sum
  })

  doubled.sum() / 2
}

// Returns the own score of each of a band's tiles, for worst.tsv. A seam counts for the tiles on
// both of its sides.
pub fn Layout.tile_scores(
  self,
  sheet: Sheet,
  band: Band,
  brushes: Brushes,
  seam_weight: SeamWeight,
) -> List<Score> {
  var scores = List<Score>()
  @each_error(sheet, band, brushes, (color_error, seam_error) => {
    scores.push(Score.of(color_error, seam_error, seam_weight))
  })

  scores
}
