// Items that are kept row by row, and facts about them for proofs.

pub fn joined(rows: [List<u8>], width: Size) -> List<u8> {
  require every row in rows { row.size == width }
  claim result.size == rows.size * width
  claim every y in 0..rows.size { result[y * width..(y + 1) * width] == rows[y] }

  var all = List<u8>()
  all.reserve(rows.size * width)
  for row in rows { all.extend(row) }

  all
}

pub proof fn row_and_column(row: Int, width: Int, column: Int) {
  require row >= 0, 0 <= column < width
  claim (row * width + column) / width == row and (row * width + column) % width == column
}

pub proof fn is_inside(row: Int, height: Int, width: Int, column: Int) {
  require 0 <= row < height, 0 <= column < width
  claim 0 <= row * width + column < (row + 1) * width <= height * width
}
