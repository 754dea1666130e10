// Generates pixel art from hidden drawings and colorings, for other tests.
import random
import ./color { Color }
import ./picture { Picture }
import ./plain

// From dark to light.
pub fn random_coloring(edit rng: random.Rng, shade_count: Int, has_black: Bool) -> List<Color> {
  var colors = Set<Color>()
  if has_black { _ = colors.add(0) }
  while colors.size < shade_count { _ = colors.add(u32(rng.below(1 << 24))) }
  colors.keys().sorted_by(lightness)
}

pub fn lightness(shade: Color) -> (Int, Color) {
  (
    299 * Int(color.red(shade)) + 587 * Int(color.green(shade)) + 114 * Int(color.blue(shade)),
    shade,
  )
}

pub fn goes_dark_to_light(colors: [Color]) -> Bool {
  every i in 1..colors.size { lightness(colors[i - 1]) < lightness(colors[i]) }
}

// The width and height of the tiles that `recolored` draws.
pub const size = 4

// Each tile is one of the drawings, in one of the colorings. A drawing has each pixel's rank in a
// coloring, or -1 for a hole.
pub fn picture_of(
  edit rng: random.Rng,
  drawings: [List<Int>],
  colorings: [List<Color>],
  columns: Int,
  rows: Int,
  has_mirrors: Bool = true,
) -> Picture {
  side = drawings[0].size.isqrt()
  tiles = List.filled_by(columns * rows, _ => {
    (rng.below(drawings.size), rng.below(colorings.size), has_mirrors and rng.below(2) == 1)
  })

  Picture.drawn(side * columns, side * rows, (x, y) => {
    (drawing, coloring, is_mirrored) = tiles[y / side * columns + x / side]
    rank =
      drawings[drawing][y % side * side + if is_mirrored { side - 1 - x % side } else { x % side }]
    if rank < 0 { color.transparent } else { colorings[coloring][rank] }
  })
}

// Each picture has its own drawings, and they all have the same colorings.
pub data Recolored { pictures: List<Picture>, drawing_count: Int, colorings: List<List<Color>> }

// The colorings may share their black. A drawing has any of the shades, and may have a hole.
pub fn recolored(edit rng: random.Rng) -> Recolored {
  (shade_count, drawing_count) = (2 + rng.below(5), 1 + rng.below(8))
  (has_black, has_holes) = (rng.below(2) == 0, rng.below(3) == 0)
  colorings =
    List.filled_by(2 + rng.below(4), _ => random_coloring(edit rng, shade_count, has_black))
  pictures = List.filled_by(1 + rng.below(2), _ => {
    drawings = List.filled_by(drawing_count, _ => {
      ranks = rng.sample(List.filled_by(shade_count, i => i), 1 + rng.below(shade_count))
      List.filled_by(size * size, i => if has_holes and i == 5 {
        -1
      } else {
        ranks[rng.below(ranks.size)]
      })
    })

    (columns, rows) = (2 + rng.below(9), 1 + rng.below(6))
    picture_of(edit rng, drawings, colorings, columns, rows)
  })

  Recolored { pictures, drawing_count, colorings }
}

// Moves one channel of up to ten pixels by up to three.
pub fn with_strays(edit rng: random.Rng, pictures: [Picture]) -> List<Picture> {
  var changed = copy pictures
  for _ in 0..1 + rng.below(10) {
    number = rng.below(changed.size)
    at = rng.below(changed[number].pixels.size)
    pixel = pictures[number].pixels[at]
    if pixel == color.transparent { continue }
    changed[number].pixels[at] = pixel ^ u32((1 + rng.below(3)) << (8 * rng.below(3)))
  }

  changed
}

pub fn each_channel(shade: Color, change: fn(u8) -> u8) -> Color {
  color.rgb(change(color.red(shade)), change(color.green(shade)), change(color.blue(shade)))
}

pub fn by_hand(shade: Color, depth: Int) -> Color {
  each_channel(shade, value => plain.nearest_level(depth, F64(value)))
}

// It takes the flips as a map does.
pub fn mirrored(square: [u32], side: Int, flips: Int) -> List<u32> {
  var rows = square.chunks(side).map(row => if flips % 2 == 1 { row.reversed() } else { copy row })
  if flips >= 2 { rows.reverse() }
  rows.join([])
}
