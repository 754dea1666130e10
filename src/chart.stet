// Draws palettes.png, in which each palette is a row of squares.
import ./color { Pixel }
import ./display { Format }
import ./png

const square_size = 16

// `tables` has each palette's entries.
pub fn of(format: Format, tables: [List<Pixel>]) -> List<u8> {
  width = format.entries * square_size
  png.encode_in_parts(width, tables.size * square_size, square_size, number => {
    List.filled_by(width * square_size, i => tables[number][i % width / square_size])
  })
}
