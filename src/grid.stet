// Facts for proofs about items that are kept row by row.

pub proof fn row_and_column(row: Int, width: Int, column: Int) {
  require row >= 0, 0 <= column < width
  claim (row * width + column) / width == row and (row * width + column) % width == column
}

pub proof fn is_inside(row: Int, height: Int, width: Int, column: Int) {
  require 0 <= row < height, 0 <= column < width
  claim 0 <= row * width + column < (row + 1) * width <= height * width
}
