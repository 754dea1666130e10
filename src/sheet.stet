// A set of pictures, cut into square tiles that know their neighbors.
import ./color { Color, Pixel }
import ./picture { Picture, Side }

pub type TileSize = Int where 1 <= it <= 256

pub table Edge | x_step: Int | y_step: Int {
  left         | -1          | 0
  right        | 1           | 0
  top          | 0           | -1
  bottom       | 0           | 1
}

// The pixels go row by row. Those that are past the picture's border are transparent.
pub data Tile { picture: Size, column: Size, row: Size, pixels: List<Pixel> }

// Returns some of a tile's colors, in order and with no repeats.
pub fn Tile.colors_where(self, is_wanted: fn(Color) -> Bool) -> List<Color> {
  var found = List<Color>()
  for pixel in @pixels {
    if pixel != color.transparent and is_wanted(pixel) { found.push(pixel) }
  }

  found.sort()
  found.dedup()
  found
}

// Where a picture's tiles are in the sheet. They go row by row, from `first_tile`.
pub data Frame { width: Side, height: Side, columns: Side, rows: Side, first_tile: Size }

pub fn Frame.end_tile(self) -> Int { @first_tile + @columns * @rows }

pub type Sheet {
  pub readonly tile_size: TileSize,
  pub readonly frames: List<Frame> = [],
  pub readonly tiles: List<Tile> = [],
}

pub fn Sheet.new(tile_size: TileSize) -> Sheet { Sheet { tile_size } }

pub fn Sheet.add(edit self, picture: Picture) {
  size = @tile_size
  (columns, rows) = (picture.width.ceil_div(size), picture.height.ceil_div(size))
  frame = Frame {
    width: picture.width,
    height: picture.height,
    columns,
    rows,
    first_tile: @tiles.size,
  }

  for row in 0..rows {
    for column in 0..columns {
      var pixels: List<Pixel> = List.filled(size * size, color.transparent)
      (left, top) = (column * size, row * size)
      width = min(size, picture.width - left)
      for y in 0..min(size, picture.height - top) {
        pixels[y * size..y * size + width].copy_from(picture.row(top + y)[left..left + width])
      }

      @tiles.push(Tile { picture: @frames.size, column, row, pixels })
    }
  }

  @frames.push(frame)
}

pub fn Sheet.has_transparency(self) -> Bool {
  @tiles.any(tile => tile.pixels.has(color.transparent))
}

// Returns the tile across an edge. Tiles of different pictures never touch.
pub fn Sheet.neighbor(self, at: Size, edge: Edge) -> Size? {
  tile = @tiles[at]
  frame = @frames[tile.picture]
  (column, row) = (tile.column + edge.x_step, tile.row + edge.y_step)
  if not (0 <= column < frame.columns and 0 <= row < frame.rows) { return none }
  frame.first_tile + row * frame.columns + column
}

// Visits each pair of pixels that touch across an edge. It passes the position of one in its tile,
// and that of the other in the neighbor.
pub inline fn Sheet.each_pair(self, edge: Edge, visit: fn(Int, Int)) {
  size = @tile_size
  (last_column, last_row) = (size - 1, size * (size - 1))
  (here, there, step) = match edge {
    :left => (0, last_column, size)
    :right => (last_column, 0, size)
    :top => (0, last_row, 1)
    :bottom => (last_row, 0, 1)
  }

  for i in 0..size { visit(here + i * step, there + i * step) }
}

// Puts a picture back together from the pixels of its own tiles.
pub fn Sheet.assemble(self, frame: Frame, tiles: [List<Pixel>]) -> Picture {
  size = @tile_size
  var pixels = List<Pixel>()
  for y in 0..frame.height {
    start = y % size * size
    for column in 0..frame.columns {
      width = min(size, frame.width - column * size)
      pixels.extend(tiles[y / size * frame.columns + column][start..start + width])
    }
  }

  Picture { width: frame.width, height: frame.height, pixels }
}
