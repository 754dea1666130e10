import ./color { Color }
import ./plain
import ./samples

fn true_error(pixels: [Pixel], colors: Palette) -> Int {
  pixels.sum(pixel => if pixel == color.transparent {
    0
  } else {
    color.distance(pixel, colors[palette.nearest(colors, pixel)])
  })
}

fn floors_of(pixels: [Pixel], palettes: [Palette]) -> List<F64> {
  var stencils = Stencils.of(pixels, pixels.size, [Outline.of(pixels)]), corners = Corners()
  corners.adopt(edit stencils)
  floors = Floors(corners, palettes)
  List.filled_by(
    palettes.size,
    number => F64(floors.of(stencils, 0, number / lanes)[number % lanes]),
  )
}

fn expect_floors(pixels: [Pixel], palettes: [Palette]) {
  for number, floor in floors_of(pixels, palettes) {
    expect floor <= F64(true_error(pixels, palettes[number])) * (1.0 - 1.0 / 4096.0)
  }
}

test "a floor is never above the error" (pixels: List<Pixel>, inks: [Color; 19]) {
  expect_floors(pixels, List.filled_by(19, n => Palette(copy inks[n / 2..n + 1])))
}

test "nor is it in palettes that are made of the tile's own colors" (seed: u64) {
  pixels = samples.painting(seed, 8, 8, [0]).pixels
  expect_floors(pixels, List.filled_by(16, n => plain.fit(pixels, n + 1)))
}

test "nor for the largest weights, on the corners with the highest numbers" {
  all_over = List.filled_by(
    4096,
    i => Pixel(color.rgb(u8(i / 256 * 16), u8(i / 16 % 16 * 16), u8(i % 16 * 16))),
  )
  expect_floors(all_over + List.filled(32768, Pixel(0xffffff)), [[0], [0xffffff], [0xfefefe]])
}

test "a floor is close to the error in a distant palette" {
  pixels = samples.gradient(64, 64).pixels[..64]
  far: Palette = [0x00ff00, 0xffffff]
  expect floors_of(pixels, [far])[0] > 0.99 * F64(true_error(pixels, far))
}
