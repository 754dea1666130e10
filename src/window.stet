// The last few rows of a band's tiles, as they look in their palettes. Nothing else is kept of how
// a tile was painted, so the search stays in the processor's cache, and needs little memory.
//
// Each step goes along a whole row before the next begins. That keeps the loops short, and what a
// branch depends on is then known well before the processor gets to it.
import masks
import ./brush { Brushes, Contenders, slots_used, sum_of_parts, total_in }
import ./links { Links }
import ./pulls { Pulls }
import ./rim { Strip }
import ./rows { Patch, lanes, patch_size }
import ./sheet { TileSize, Tiles }
import ./total { Total }

// Row y is kept at y % kept_rows. After those comes a blank row, which stands for any that's
// outside the picture, and each row has a blank tile at both ends.
const kept_rows = 4

// The code is built twice. With n = `usual` it's for tiles of that size and palettes of up to 16
// colors, and its loops over a tile's parts fold away. With n = `unusual` it's for anything.
pub const usual = 8
pub const unusual = 0

pub fn is_usual(tile_size: Int, brushes: Brushes) -> Bool {
  tile_size == usual and brushes.have_one_well_each()
}

pub type Window<n> {
  pub readonly tiles: Tiles,
  brushes: read Brushes,
  strips: List<Strip>,
  errors: List<Int>,

  // These are about the tiles that were painted last. Each has a main slot, and each patch that may
  // use other slots too is a mix.
  contenders: List<Contenders>,
  main_slots: List<u8>,
  mixes: List<Mix>,
  mixed_slots: List<Patch>,
  mix_count: Size = 0,
}

// The patch at `start` in one of those tiles. `used` has a bit for each slot of the first well.
data Mix { tile: u32, start: u16, used: u16 }

pub fn Window.new<n>(tiles: Tiles, brushes: Brushes) -> Window<n> {
  cell_count = (kept_rows + 1) * (tiles.columns + 2)
  patch_count = tiles.columns * (tiles.size * tiles.size).ceil_div(patch_size)
  Window {
    tiles,
    brushes,
    strips: List.filled(cell_count * rim.strip_count(tiles.size), rim.blank),
    errors: List.filled(cell_count, 0),
    contenders: List.filled(tiles.columns, 0),
    main_slots: List.filled(tiles.columns, 0),
    mixes: List.filled(patch_count, Mix { tile: 0, start: 0, used: 0 }),
    mixed_slots: List.filled(patch_count, [[0; lanes]; 4]),
  }
}

inline fn Window.size<n>(self) -> TileSize {
  if n == usual { usual } else { @tiles.size }
}

inline fn Window.area<n>(self) -> Size { @size() * @size() }

// Returns where a row's first tile is kept.
inline fn Window.cell<n>(self, row: Int) -> Size {
  1 + (@tiles.columns + 2) * if 0 <= row < @tiles.rows { row % kept_rows } else { kept_rows }
}

// Paints some of a row's tiles in the palettes `choices`, starting from the column `first`.
pub simd fn Window.paint<n>(edit self, row: Size, choices: [u8], first: Size = 0) {
  (size, tile, cell) = (@size(), row * @tiles.columns + first, @cell(row) + first)
  (area, count) = (@area(), rim.strip_count(size))
  outlines = @tiles.outlines[tile..][..choices.size]
  all_pixels = @tiles.all_pixels[tile * area..]
  edit all_contenders = @contenders[..choices.size]
  for i, number in choices {
    all_contenders[i] = @brushes.of(number, true).first.contenders(outlines[i])
    for at in 0..patch_size by lanes { all_pixels.prefetch((i + choices.size) * area + at) }
  }

  edit errors = @errors[cell..][..choices.size]
  edit strips = @strips[cell * count..][..choices.size * count]
  edit main_slots = @main_slots[..choices.size]
  edit mixes = @mixes[..]
  edit mixed_slots = @mixed_slots[..mixes.size]
  var mix_count: Size = 0
  for i, number in choices {
    (brush, outline, contenders) = (@brushes.of(number, n == usual), outlines[i], all_contenders[i])
    pixels = all_pixels[i * area..][..area]
    if brush.only_slot(contenders) is some(slot) {
      (errors[i], main_slots[i]) = (brush.first.error_in(slot, outline), u8(slot))
      for strip in 0..count {
        edges = rim.edge_pixels(pixels, size, strip)
        strips[i * count + strip] = Strip.of(edges, [[u32(slot); lanes]; 2], brush)
      }

      continue
    }

    var error: Int = outline.squares
    for start in 0..area by patch_size {
      patch = rows.load_patch(pixels, start)
      nearest = brush.nearest(patch, outline, contenders)
      error += sum_of_parts(patch, nearest)
      used = slots_used(nearest.slots, 0, n == usual)
      if start == 0 { main_slots[i] = u8(masks.first_set_bit(used) % lanes) }
      mixes[mix_count] = Mix { tile: u32(i), start: u16(start), used }
      mixed_slots[mix_count] = nearest.slots
      mix_count += 1
      if n == usual {
        strips[i] = Strip.of(rim.edges_of(patch), rim.edges_of(nearest.slots), brush)
      }
    }

    errors[i] = error
    for strip in 0..if n == usual { 0 } else { count } {
      strips[i * count + strip] = Strip.painted(pixels, size, strip, outline, brush, contenders)
    }
  }

  @mix_count = mix_count
}

// Adds the pixels that were painted last to their slots' totals. It takes the same arguments. A
// tile's main slot gets all of its pixels, and then gives up those that are in other slots.
pub simd fn Window.tally<n>(self, row: Size, choices: [u8], edit pulls: Pulls, first: Size = 0) {
  (tile, area) = (row * @tiles.columns + first, @area())
  (outlines, main_slots) = (@tiles.outlines[tile..][..choices.size], @main_slots[..choices.size])
  (first_slots, all_pixels) = (pulls.first_slots[..], @tiles.all_pixels[tile * area..])
  edit totals = pulls.totals[..]
  for i, number in choices {
    totals[first_slots[number] + main_slots[i]].add(outlines[i].total())
  }

  for i, mix in @mixes[..@mix_count] {
    (number, main_slot) = (choices[mix.tile], main_slots[mix.tile] % lanes)
    patch =
      rows.load_patch(all_pixels[mix.tile * area..][..area], if n == usual { 0 } else { mix.start })
    (slots, first_slot) = (@mixed_slots[i], first_slots[number])
    var given = Total {}
    for well in 0..=@brushes.of(number, n == usual).others.size {
      var left = u64(
        if well == 0 { mix.used & ~(u16(1) << main_slot) } else { slots_used(slots, u32(well)) }
      )
      while left != 0 {
        slot = well * lanes + masks.first_set_bit(left)
        left = masks.clear_first_set_bit(left)
        total = total_in(patch, slots, u32(slot))
        totals[first_slot + slot].add(total)
        given.add(total)
      }
    }

    totals[first_slot + main_slot].remove(given)
  }
}

// The strips of a row's tiles, and those of their neighbors, all lined up.
data Line { own: [Strip], left: [Strip], right: [Strip], above: [Strip], below: [Strip] }

inline fn Window.line<n>(self, row: Size) -> Line {
  (cell, count) = (@cell(row), rim.strip_count(@size()))
  size = @tiles.columns * count
  Line {
    own: @strips[cell * count..][..size],
    left: @strips[(cell - 1) * count..][..size],
    right: @strips[(cell + 1) * count..][..size],
    above: @strips[@cell(row - 1) * count..][..size],
    below: @strips[@cell(row + 1) * count..][..size],
  }
}

// Returns the seam error on all four edges, if `own` were the line's strip `at`.
inline fn Line.error_around(self, at: Size, own: Strip) -> Int {
  near = own.errors(0, @left[at], @above[at])
  far = own.errors(1, @right[at], @below[at])

  // That's at most 32 times 9 × 510², so it fits.
  var sum: i32 = 0
  for k in 0..lanes { sum = sum +% (near[k] +% far[k]) }
  sum
}

// Visits the tiles in every `step`th column from `first`, with each one's column, color error and
// seam error. The rows above and below have to be in the window.
pub inline fn Window.each_error<n>(
  self,
  row: Size,
  first: Size,
  step: Size,
  visit: fn(Size, Int, Int),
) {
  require step > 0

  (line, count) = (@line(row), rim.strip_count(@size()))
  errors = @errors[@cell(row)..][..@tiles.columns]
  for column in first..@tiles.columns by step {
    var seam_error = 0
    for at in column * count..(column + 1) * count {
      seam_error += line.error_around(at, line.own[at])
    }

    visit(column, errors[column], seam_error)
  }
}

// A tile, and another palette that might suit it better. `floor` is under its color error there.
pub data Trial { column: u32, number: u8, contenders: Contenders, floor: F32 }

// Visits each trial, with the seam error that the tile would have.
pub inline fn Window.each_seam_error<n>(self, row: Size, trials: [Trial], visit: fn(Trial, Int)) {
  (line, size, tile) = (@line(row), @size(), row * @tiles.columns)
  (area, count) = (@area(), rim.strip_count(size))
  (all_pixels, outlines) =
    (@tiles.all_pixels[tile * area..], @tiles.outlines[tile..][..@tiles.columns])
  for trial in trials {
    (column, brush) = (Int(trial.column), @brushes.of(trial.number, n == usual))
    pixels = all_pixels[column * area..][..area]
    var error = 0
    for strip in 0..count {
      own = Strip.painted(pixels, size, strip, outlines[column], brush, trial.contenders)
      error += line.error_around(column * count + strip, own)
    }

    visit(trial, error)
  }
}

// Adds the seams on the left and top of a row's tiles. Every seam is there for just one tile.
pub simd fn Window.link<n>(self, row: Size, edit links: Links) {
  line = @line(row)
  var keys = [u32(0); 64], gaps = [i16(0); 4 * 64]
  for first in 0..line.own.size by 4 {
    var left: u64 = 0
    for i in 0..min(4, line.own.size - first) {
      at = first + i
      pairs = line.own[at].pairs(line.left[at], line.above[at])
      left |= u64(pairs.are_links) << (i * lanes)
      for k in 0..lanes { keys[i * lanes + k] = pairs.keys[k] }
      for k in 0..4 * lanes { gaps[4 * i * lanes + k] = pairs.gaps[k] }
    }

    while left != 0 {
      at = masks.first_set_bit(left) % 64
      left = masks.clear_first_set_bit(left)
      var gap = Total {}
      for c in 0..4 { gap.sums[c] = gaps[4 * at + c] }
      links.add(keys[at], gap)
    }
  }
}
