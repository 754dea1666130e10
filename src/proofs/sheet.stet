// Why each of a picture's pixels has its own position in a tile.
part of sheet

proof fn position_in_tile(picture: Picture, size: TileSize, row: Int, column: Int, y: Int, x: Int) {
  spec columns = picture.width.ceil_div(size)

  require row >= 0, 0 <= column < columns, 0 <= y < size, 0 <= x < size

  claim tiled_pixel(picture, size, row * (columns * size * size) + ((column * size + y) * size + x))
    == picture.at(column * size + x, row * size + y)

  tile = row * columns + column
  grid.row_and_column(row, columns, column)
  grid.row_and_column(tile, size, y)
}

pub proof fn keeps_the_picture(sheet: Sheet, number: Int, tiled: Tiled, picture: Picture) {
  require sheet.has_tiles(number, tiled), tiled.is_cut_from(picture, sheet.tile_size)
  claim sheet.has_picture(number, picture)

  (frame, size) = (sheet.frames[number], sheet.tile_size)
  prove every y in 0..frame.height {
    every x in 0..frame.width {
      at = frame.first_tile + frame.tile_at(size, x, y)
      sheet.frame_of(at) == frame and sheet.pixel(at, position_at(size, x, y)) == picture.at(x, y)
    }
  } by {
    keeps_the_pixel(sheet, number, tiled, picture, x, y)
  }
}

proof fn keeps_the_pixel(
  sheet: Sheet,
  number: Int,
  tiled: Tiled,
  picture: Picture,
  x: Int,
  y: Int,
) {
  spec (frame, size) = (sheet.frames[number], sheet.tile_size)
  spec at = frame.first_tile + frame.tile_at(size, x, y)

  require sheet.has_tiles(number, tiled), tiled.is_cut_from(picture, sheet.tile_size)
  require 0 <= x < picture.width, 0 <= y < picture.height

  claim sheet.frame_of(at) == frame and sheet.pixel(at, position_at(size, x, y)) == picture.at(x, y)

  prove x / size < frame.columns and y / size < frame.rows
  grid.is_inside(
    frame.tile_at(size, x, y),
    frame.rows * frame.columns,
    size * size,
    position_at(size, x, y),
  )
  position = frame.tile_at(size, x, y) * (size * size) + position_at(size, x, y)
  prove position
    == y / size * (frame.columns * size * size) + ((x / size * size + y % size) * size + x % size)
  position_in_tile(picture, size, y / size, x / size, y % size, x % size)
  prove sheet.frame_of(at) == frame
}
