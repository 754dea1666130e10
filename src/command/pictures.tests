// Small pictures that are drawn by hand, for the tests in this folder.
import ../color { Pixel }
import ../picture { Picture, Side }

pub fn sprite() -> Picture {
  Picture {
    width: 4,
    height: 2,
    pixels: [
      0xff0000,
      0xfe0000,
      0x0000ff,
      0x0000f0,
      color.transparent,
      0xff0000,
      0x0000ff,
      0x0000ff,
    ],
  }
}

pub fn square(side: Side, shade: Pixel) -> Picture { Picture.drawn(side, side, (_, _) => shade) }

// A picture of K for black, W for white, R for red, N for navy and a dot for transparent. Spaces
// only set its tiles apart.
pub fn lettered(rows: [Str]) -> Picture {
  inks: List<Pixel> = [0x000000, 0xffffff, 0xff0000, 0x000080, color.transparent]
  pixels = rows.join("").bytes.filter_map(letter => some(inks[try "KWRN.".find(letter)]))
  Picture { width: pixels.size / rows.size, height: rows.size, pixels }
}

// What a tile looks like: a square on a ground, or four rows of one color over four of another.
pub type Pattern = boxed(Pixel, Pixel) | halved(Pixel, Pixel)

pub fn row_of_tiles(patterns: [Pattern]) -> Picture {
  Picture.drawn(8 * patterns.size, 8, (x, y) => match patterns[x / 8] {
    :boxed(inside, ground) => if 2 <= x % 8 <= 5 and 2 <= y <= 5 { inside } else { ground }
    :halved(upper, lower) => if y < 4 { upper } else { lower }
  })
}
