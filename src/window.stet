// The last few rows of a band's tiles, as they look in their palettes. Nothing else is kept of how
// a tile was painted, so the search stays in the processor's cache, and needs little memory.
import ./brush { Brush, Brushes, Contenders }
import ./color { Pixel }
import ./links { Links }
import ./outline { Outline }
import ./pulls { Pulls }
import ./rim { Strip }
import ./rows { lanes }
import ./sheet { TileSize, Tiles }

// Row y is kept at y % depth. After those comes a blank row, which stands for any that's outside
// the picture, and each row has a blank tile at both ends.
const depth = 4

// The code is built twice. With n = `usual` it's for tiles of that size and palettes of up to 16
// colors, and its loops over a tile's parts fold away. With n = `unusual` it's for anything.
pub const usual = 8
pub const unusual = 0

pub fn is_usual(tile_size: Int, brushes: Brushes) -> Bool {
  tile_size == usual and brushes.have_one_well_each()
}

pub type Window<n> {
  pub readonly tiles: Tiles,
  brushes: read Brushes,
  strips: List<Strip>,
  errors: List<Int>,
}

pub fn Window.new<n>(tiles: Tiles, brushes: Brushes) -> Window<n> {
  cell_count = (depth + 1) * (tiles.columns + 2)
  strips = List.filled(cell_count * rim.strip_count(tiles.size), rim.blank)
  Window { tiles, brushes, strips, errors: List.filled(cell_count, 0) }
}

inline fn Window.size<n>(self) -> TileSize {
  if n == usual { usual } else { @tiles.size }
}

// A row of tiles: the picture's number for its first, and where the window keeps that tile and the
// ones above and below it.
pub data Line { tile: Size, cell: Size, above: Size, below: Size }

pub inline fn Window.line<n>(self, row: Size) -> Line {
  Line {
    tile: row * @tiles.columns,
    cell: @cell(row),
    above: @cell(row - 1),
    below: @cell(row + 1),
  }
}

inline fn Window.cell<n>(self, row: Int) -> Size {
  1 + (@tiles.columns + 2) * if 0 <= row < @tiles.rows { row % depth } else { depth }
}

pub inline fn Window.color_error<n>(self, line: Line, column: Size) -> Int {
  @errors[line.cell + column]
}

// Paints a tile in the palette `number`.
inline fn Window.paint<n>(
  edit self,
  line: Line,
  column: Size,
  number: u8,
  color_error: fn(Brush, [Pixel], Outline, Contenders) -> Int,
) {
  (brush, cell, count) =
    (@brushes.of(number, n == usual), line.cell + column, rim.strip_count(@size()))
  (pixels, outline) =
    (@tiles.pixels(line.tile + column, @size()), @tiles.outlines[line.tile + column])
  contenders = brush.first.contenders(outline)
  @errors[cell] = color_error(brush, pixels, outline, contenders)
  for strip in 0..count {
    @strips[cell * count + strip] =
      Strip.painted(pixels, @size(), strip, outline, brush, contenders)
  }
}

// Paints some of a row's tiles, starting from the column `first`.
pub simd fn Window.paint_row<n>(edit self, row: Size, choices: [u8], first: Size = 0) {
  line = @line(row)
  for i, number in choices {
    @paint(
      line,
      first + i,
      number,
      (brush, pixels, outline, contenders) => brush.error_among(pixels, outline, contenders),
    )
  }
}

// Paints the tiles, and also adds their pixels to their slots' totals.
pub simd fn Window.tally_row<n>(
  edit self,
  row: Size,
  choices: [u8],
  edit pulls: Pulls,
  first: Size = 0,
) {
  line = @line(row)
  for i, number in choices {
    edit totals = pulls.totals_of(number)
    @paint(
      line,
      first + i,
      number,
      (brush, pixels, outline, contenders) => brush.tally(pixels, outline, contenders, edit totals),
    )
  }
}

// Takes a tile's pixels back out of the totals of the palette that it's leaving.
pub simd fn Window.untally<n>(self, tile: Size, number: u8, edit pulls: Pulls) {
  (brush, outline) = (@brushes.of(number, n == usual), @tiles.outlines[tile])
  edit totals = pulls.totals_of(number)

  // Adding to the totals' negatives subtracts from them.
  for edit total in totals { total.negate() }
  _ = brush.tally(
    @tiles.pixels(tile, @size()),
    outline,
    brush.first.contenders(outline),
    edit totals,
  )
  for edit total in totals { total.negate() }
}

// Adds the seams on the left and top of a row's tiles. Every seam is there for just one tile.
pub simd fn Window.link_row<n>(self, row: Size, edit links: Links) {
  (line, count) = (@line(row), rim.strip_count(@size()))
  size = @tiles.columns * count
  (own, beside) = (@strips[line.cell * count..][..size], @strips[(line.cell - 1) * count..][..size])
  above = @strips[line.above * count..][..size]
  for i in 0..size { own[i].link(beside[i], above[i], edit links) }
}

// Returns the seam error on all four edges of a tile, if `own` were one of its strips.
inline fn Window.error_around<n>(self, line: Line, column: Size, strip: Size, own: Strip) -> Int {
  count = rim.strip_count(@size())
  at = column * count + strip
  near = own.errors(0, @strips[(line.cell - 1) * count + at], @strips[line.above * count + at])
  far = own.errors(1, @strips[(line.cell + 1) * count + at], @strips[line.below * count + at])

  // That's at most 32 times 9 × 510², so it fits.
  var sum: i32 = 0
  for k in 0..lanes { sum = sum +% (near[k] +% far[k]) }
  sum
}

// The rows above and below have to be in the window.
pub inline fn Window.seam_error<n>(self, line: Line, column: Size) -> Int {
  var error = 0, count = rim.strip_count(@size())
  for strip in 0..count {
    error += @error_around(line, column, strip, @strips[(line.cell + column) * count + strip])
  }

  error
}

// Returns the seam error that a tile would have in another palette.
pub inline fn Window.seam_error_in<n>(self, line: Line, column: Size, number: u8) -> Int {
  (brush, pixels, outline) = (
    @brushes.of(number, n == usual),
    @tiles.pixels(line.tile + column, @size()),
    @tiles.outlines[line.tile + column],
  )
  var error = 0, contenders = brush.first.contenders(outline)
  for strip in 0..rim.strip_count(@size()) {
    own = Strip.painted(pixels, @size(), strip, outline, brush, contenders)
    error += @error_around(line, column, strip, own)
  }

  error
}
