// A set of pictures, cut into square tiles that know their neighbors.
part proofs/sheet

import parallel
import ./color { Color, Pixel }
import ./floors { Corners, Stencils }
import ./grid
import ./outline { Outline }
import ./picture { Picture, Side }

pub type TileSize = Int where 1 <= it <= 256

pub table Edge | x_step: Int | y_step: Int {
  left         | -1          | 0
  right        | 1           | 0
  top          | 0           | -1
  bottom       | 0           | 1
}

// A picture whose pixels go tile by tile, and row by row in each tile. Those that are past the
// picture's border are transparent.
pub data Tiled { width: Side, height: Side, pixels: List<Pixel> }

// The pixel that belongs at `position`, once the picture has been cut.
spec fn tiled_pixel(picture: Picture, size: TileSize, position: Int) -> Pixel {
  opaque

  (line, columns) = (position / size, picture.width.ceil_div(size))
  tile = line / size
  picture.at(tile % columns * size + position % size, tile / columns * size + line % size)
}

pub spec fn Tiled.is_cut_from(self, picture: Picture, size: TileSize) -> Bool {
  (@width, @height) == (picture.width, picture.height)
    and @pixels.size == @height.ceil_div(size) * (@width.ceil_div(size) * size * size)
    and every position, pixel in @pixels { pixel == tiled_pixel(picture, size, position) }
}

// The pixels are moved within their own list, a row of tiles at a time. It starts from the bottom,
// since padding moves them further down.
pub fn cut(take picture: Picture, size: TileSize) -> Tiled {
  claim result.is_cut_from(picture, size)

  spec original = picture
  Picture { width, height, pixels: untiled } = take picture
  (rows, stride) = (height.ceil_div(size), width.ceil_div(size) * size * size)
  var pixels = untiled, tiles = List<Pixel>()
  prove size * width <= stride and height * width <= rows * stride
  pixels.grow_to(rows * stride, color.transparent)
  for row in reverse 0..rows {
    invariant pixels.size == rows * stride

    // The rows that are left haven't been written over.
    invariant every i in 0..min(row * size, height) * width { pixels[i] == original.pixels[i] }
    invariant every i in row * stride..rows * stride { pixels[i] == tiled_pixel(original, size, i) }

    lines = pixels[..min((row + 1) * size, height) * width]
    cut_row(lines, width, height, size, row, edit tiles, proof_only(original))
    prove min(row * size, height) * width <= row * stride
    pixels[row * stride..(row + 1) * stride].copy_from(tiles)
  }

  Tiled { width, height, pixels }
}

// Fills `tiles` with one row of them. `lines` has the picture's pixels, down to that row's bottom.
simd fn cut_row(
  lines: [Pixel],
  width: Side,
  height: Side,
  size: TileSize,
  row: Size,
  edit tiles: List<Pixel>,
  original: ProofOnly<Picture>,
) {
  spec stride = width.ceil_div(size) * size * size
  proved require (width, height) == (original.width, original.height)
  proved require every i, pixel in lines { original.pixels.get(i) == pixel }
  claim tiles.size == stride
  claim every i, pixel in tiles { pixel == tiled_pixel(original, size, row * stride + i) }

  tiles.clear()
  for column in 0..width.ceil_div(size) {
    invariant tiles.size == column * size * size

    for y in 0..size {
      invariant tiles.size == (column * size + y) * size

      spec before = tiles.size
      if row * size + y < height {
        start = (row * size + y) * width + column * size
        tiles.extend(lines[start..start + min(size, width - column * size)])
      }

      tiles.grow_to((column * size + y + 1) * size, color.transparent)
      prove every i in before..before + size {
        tiles[i] == tiled_pixel(original, size, row * stride + i)
      } by {
        position_in_tile(original, size, row, column, y, i - before)
      }
    }
  }
}

// Where a tile is.
pub data Tile { picture: Size, column: Size, row: Size }

// Where a picture's tiles are in the sheet. They go row by row, from `first_tile`.
pub data Frame { width: Side, height: Side, columns: Side, rows: Side, first_tile: Size }

pub fn Frame.end_tile(self) -> Int { @first_tile + @columns * @rows }

// The number, within its picture, of the tile that has a pixel.
pub spec fn Frame.tile_at(self, size: TileSize, x: Int, y: Int) -> Int {
  y / size * @columns + x / size
}

// Where that pixel is in its tile.
pub spec fn position_at(size: TileSize, x: Int, y: Int) -> Int { y % size * size + x % size }

// Some whole rows of a picture's tiles, which one core works through. It's from row `top` up to row
// `bottom`. A tile's choice depends on its neighbors', so the stencils reach a little further.
pub data Band { picture: Size, top: Size, bottom: Size, first_stencil: Size, stencils: Stencils }

pub fn Band.has_row(self, row: Int) -> Bool { @top <= row < @bottom }

pub const stencils_above = 2
pub const stencils_below = 1

const most_batches = 32

pub type Sheet {
  pub readonly tile_size: TileSize,
  pub readonly frames: List<Frame> = [],
  pub readonly outlines: List<Outline> = [],
  pub readonly bands: List<Band> = [],
  pub readonly corners: Corners = Corners(),
  // ranges of bands, with about as many tiles in each
  pub readonly batches: List<(Size, Size)> = [],
  pictures: List<List<Pixel>> = [],
  picture_of_tile: List<u32> = [],
}

// Whether the picture with this number has these tiles.
pub spec fn Sheet.has_tiles(self, number: Int, tiled: Tiled) -> Bool {
  @frames.get(number) is some(frame)
    and (frame.width, frame.height) == (tiled.width, tiled.height)
    and frame.columns == tiled.width.ceil_div(@tile_size)
    and frame.rows == tiled.height.ceil_div(@tile_size)
    and @pictures.get(number) is some(pixels)
    and pixels == tiled.pixels
    and every at in frame.first_tile..frame.first_tile + frame.columns * frame.rows {
      @picture_of_tile.get(at) is some(owner) and owner == number
    }
}

// Whether the picture with this number is that one, with each pixel at its position in its tile.
pub spec fn Sheet.has_picture(self, number: Int, picture: Picture) -> Bool {
  opaque

  @frames.get(number) is some(frame)
    and (frame.width, frame.height) == (picture.width, picture.height)
    and frame.columns == picture.width.ceil_div(@tile_size)
    and frame.rows == picture.height.ceil_div(@tile_size)
    and every y in 0..frame.height {
      every x in 0..frame.width {
        at = frame.first_tile + frame.tile_at(@tile_size, x, y)
        @frame_of(at) == frame and @pixel(at, position_at(@tile_size, x, y)) == picture.at(x, y)
      }
    }
}

// No result depends on the bands. Tests pass `band_rows` to have several in a small picture.
pub fn Sheet.new(
  tile_size: TileSize,
  take pictures: List<Tiled>,
  band_rows: Side? = none,
) -> Sheet {
  claim result.tile_size == tile_size and result.frames.size == pictures.size
  claim every number, tiled in pictures { result.has_tiles(number, tiled) }

  // It has no other tiles.
  claim result.tile_count() == result.frames.sum(frame => frame.columns * frame.rows)

  var sheet = Sheet { tile_size }
  spec given = pictures
  for number, picture in take pictures {
    invariant sheet.frames.size == number and sheet.pictures.size == number
    invariant every earlier in 0..number { sheet.has_tiles(earlier, given[earlier]) }

    (width, height) = (picture.width, picture.height)
    (columns, rows) = (width.ceil_div(tile_size), height.ceil_div(tile_size))
    sheet.frames.push(Frame { width, height, columns, rows, first_tile: sheet.tile_count() })
    sheet.picture_of_tile.grow_by(columns * rows, u32(sheet.pictures.size))
    sheet.pictures.push(take picture.pixels)
  }

  sheet.outlines = parallel.filled_by(sheet.tile_count(), at => Outline.of(sheet.pixels(at)))
  var spans = List<(Size, Size, Size)>()
  for picture, frame in sheet.frames {
    count = frame.rows.ceil_div(band_rows else sheet.rows_for_a_band(frame))
    for i in 0..count {
      spans.push((picture, frame.rows * i / count, frame.rows * (i + 1) / count))
    }
  }

  sheet.bands = parallel.map(spans, ((picture, top, bottom)) => sheet.band(picture, top, bottom))
  for edit band in sheet.bands { sheet.corners.adopt(edit band.stencils) }

  // Each batch has totals of its own, which take time to merge, so small bands go together.
  var first: Size = 0
  for i, band in sheet.bands {
    tile_count = sheet.span(band).1 - sheet.span(sheet.bands[first]).0
    if i + 1 == sheet.bands.size or tile_count * most_batches >= sheet.tile_count() {
      sheet.batches.push((first, i + 1))
      first = i + 1
    }
  }

  sheet
}

// There should be enough bands to keep the cores busy, but each repeats a few of its neighbors'
// rows.
fn Sheet.rows_for_a_band(self, frame: Frame) -> Side {
  pixels = (@tile_count() * @area() / 32).clamp(16_384, 131_072)
  max(pixels / (frame.columns * @area()), 8)
}

fn Sheet.band(self, picture: Size, top: Size, bottom: Size) -> Band {
  (frame, area) = (@frames[picture], @area())
  start = max(top - stencils_above, 0) * frame.columns
  end = min(bottom + stencils_below, frame.rows) * frame.columns
  outlines = @outlines[frame.first_tile + start..frame.first_tile + end]
  stencils = Stencils.of(@pictures[picture][start * area..end * area], area, outlines)
  Band { picture, top, bottom, first_stencil: frame.first_tile + start, stencils }
}

// Returns the band's first tile, and the one after its last.
pub fn Sheet.span(self, band: Band) -> (Size, Size) {
  frame = @frames[band.picture]
  (frame.first_tile + band.top * frame.columns, frame.first_tile + band.bottom * frame.columns)
}

// The pixels in a tile. The specs of its pixels and their error keep their own product, so that a
// slip here can't change them too.
pub inline fn Sheet.area(self) -> Size { @tile_size * @tile_size }

pub fn Sheet.tile_count(self) -> Size { @picture_of_tile.size }

pub fn Sheet.tile(self, at: Size) -> Tile {
  picture = @picture_of_tile[at]
  (own, columns) = (at - @frames[picture].first_tile, @frames[picture].columns)
  Tile { picture, column: own % columns, row: own / columns }
}

// Where the picture that a tile belongs to is.
pub spec fn Sheet.frame_of(self, at: Int) -> Frame {
  if @picture_of_tile.get(at) is some(picture) and @frames.get(picture) is some(frame) {
    frame
  } else {
    Frame { width: 1, height: 1, columns: 1, rows: 1, first_tile: 0 }
  }
}

// A tile's pixel. Those in a tile go row by row.
pub spec fn Sheet.pixel(self, at: Int, i: Int) -> Pixel {
  opaque

  start = (at - @frame_of(at).first_tile) * (@tile_size * @tile_size)
  if @picture_of_tile.get(at) is some(picture) and @pictures.get(picture) is some(pixels) {
    pixels.get(start + i) else color.transparent
  } else {
    color.transparent
  }
}

pub spec fn Sheet.has_color(self, at: Int, shade: Color) -> Bool {
  any i in 0..@tile_size * @tile_size { @pixel(at, i) == shade }
}

pub inline fn Sheet.frame(self, at: Size) -> Frame {
  claim result == @frame_of(at)

  @frames[@picture_of_tile[at]]
}

pub inline fn Sheet.pixels(self, at: Size) -> [Pixel] {
  claim at < @tile_count() and result.size == @tile_size * @tile_size
  claim every i in 0..result.size { result[i] == @pixel(at, i) }
  claim every shade: Color { result.has(shade) == @has_color(at, shade) }

  (picture, area) = (@picture_of_tile[at], @area())
  start = (at - @frames[picture].first_tile) * area
  @pictures[picture][start..start + area]
}

// Asks for the start of a tile's pixels to be brought into the cache.
pub inline fn Sheet.prefetch(self, at: Size) {
  pixels = @pixels(at)
  for i in 0..64 by 16 { pixels.prefetch(i) }
}

// Visits some tiles, and fetches each a few turns before it's needed.
pub inline fn Sheet.each_tile(self, tiles: [Size], visit: fn(Size)) {
  for i, at in tiles {
    if tiles.get(i + 4) is some(later) {
      @prefetch(later)
      @outlines.prefetch(later)
    }

    visit(at)
  }
}

// One picture's tiles, which are numbered from 0 here. `first` is the sheet's number for tile 0.
pub data Tiles {
  size: TileSize,
  columns: Side,
  rows: Side,
  first: Size,
  all_pixels: [Pixel],
  outlines: [Outline],
}

pub fn Sheet.tiles_of(self, picture: Size) -> Tiles {
  frame = @frames[picture]
  Tiles {
    size: @tile_size,
    columns: frame.columns,
    rows: frame.rows,
    first: frame.first_tile,
    all_pixels: @pictures[picture],
    outlines: @outlines[frame.first_tile..frame.end_tile()],
  }
}

// Returns a tile's colors, in order and with no repeats.
pub fn Sheet.colors(self, at: Size) -> List<Color> {
  claim color.has_no_repeats(result)
  claim every shade: Color { result.has(shade) == @has_color(at, shade) }

  @colors_where(at, _ => true)
}

// The same, for just the colors that are wanted.
pub fn Sheet.colors_where(self, at: Size, is_wanted: fn(Color) -> Bool) -> List<Color> {
  claim color.has_no_repeats(result)
  claim every shade: Color {
    result.has(shade) == (@has_color(at, shade) and is_wanted(shade))
  }

  var found = List<Color>()
  pixels = @pixels(at)
  for done, pixel in pixels {
    invariant every shade: Color {
      found.has(shade) == (pixels[..done].has(shade) and is_wanted(shade))
    }

    if pixel != color.transparent and is_wanted(pixel) { found.push(pixel) }
  }

  found.sort()
  found.dedup()
  found
}

pub fn Sheet.has_transparency(self) -> Bool {
  parallel.find_where(@pictures, pixels => pixels.has(color.transparent)) is not none
}

// Returns the first picture that isn't a whole number of tiles.
pub fn Sheet.first_padded(self) -> Size? {
  @frames.find_where(frame => frame.width % @tile_size > 0 or frame.height % @tile_size > 0)
}

// Whether all of the pictures' own pixels are opaque, which leaves out their padding.
pub fn Sheet.are_pictures_opaque(self) -> Bool {
  @outlines.sum(outline => outline.opaque_count())
    == @frames.sum(frame => frame.width * frame.height)
}

// Returns the tile across an edge. Tiles of different pictures never touch.
pub fn Sheet.neighbor(self, at: Size, edge: Edge) -> Size? {
  tile = @tile(at)
  frame = @frames[tile.picture]
  (column, row) = (tile.column + edge.x_step, tile.row + edge.y_step)
  if not (0 <= column < frame.columns and 0 <= row < frame.rows) { return none }
  frame.first_tile + row * frame.columns + column
}

// Visits each pair of pixels that touch across an edge. It passes the position of one in its tile,
// and that of the other in the neighbor.
pub inline fn Sheet.each_pair(self, edge: Edge, visit: fn(Int, Int)) {
  size = @tile_size
  (last_column, last_row) = (size - 1, size * (size - 1))
  (here, there, step) = match edge {
    :left => (0, last_column, size)
    :right => (last_column, 0, size)
    :top => (0, last_row, 1)
    :bottom => (last_row, 0, 1)
  }

  for i in 0..size { visit(here + i * step, there + i * step) }
}

// Puts some rows of a picture back together, from the pixels of one row of its tiles.
pub simd fn Sheet.assemble(self, frame: Frame, row: Size, tiles: [List<Pixel>]) -> List<Pixel> {
  require tiles.size == frame.width.ceil_div(@tile_size), row * @tile_size < frame.height
  claim result.size == min(@tile_size, frame.height - row * @tile_size) * frame.width
  claim every i, pixel in result {
    is_from(tiles, @tile_size, i % frame.width, i / frame.width, pixel)
  }

  (size, width) = (@tile_size, frame.width)
  var pixels = List<Pixel>()
  pixels.reserve(size * width)
  for y in 0..min(size, frame.height - row * size) {
    for column, tile in tiles {
      invariant pixels.size == y * width + min(column * size, width)

      pixels.extend(tile[y * size..][..min(size, width - column * size)])
    }
  }

  pixels
}

// Whether a row of tiles has this pixel at x, y.
pub spec fn is_from(tiles: [List<Pixel>], size: TileSize, x: Int, y: Int, pixel: Pixel) -> Bool {
  opaque

  tiles.get(x / size) is some(tile) and tile.get(y * size + x % size) == pixel
}
