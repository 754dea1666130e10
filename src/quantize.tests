import ./color { Pixel }
import ./outline { Outline }
import ./plain
import ./samples

fn quantized(pixels: [Pixel], count: Size, depth: Depth = 8) -> List<Color> {
  var colors = swatches.of(pixels)
  quantize(edit colors, count, depth).map(cluster => cluster.mean(depth))
}

fn fit_pixels(pixels: [Pixel], count: ColorCount, pins: Set<Color> = Set()) -> Palette {
  fit(swatches.of(pixels), count, pins)
}

test "a mean is rounded, and leaves out transparent pixels" {
  expect Outline.of([0x000001, color.transparent, 0x0a0302]).total().mean() == 0x050202
  expect Outline.of([color.transparent]).total().mean() is none
}

test "the cut that removes the most error comes first" {
  colors: List<Pixel> = [0x000000, 0xf00000, 0x000002, 0xf00010]
  expect quantized(colors, 1) == [0x780005]
  expect quantized(colors, 2).sorted() == [0x000001, 0xf00008]
  expect quantized(colors, 3).sorted() == [0x000001, 0xf00000, 0xf00010]
}

test "a common color outweighs a rare one" {
  expect fit_pixels(List.filled(99, Pixel(0x000000)) + [0x000064], 1) == [0x000001]
}

test "a palette keeps to its size, and is exact if the colors fit" (
  colors: List<Color>,
  count: ColorCount,
) {
  fitted = fit_pixels((colors + colors).map(shade => Pixel(shade)) + [color.transparent], count)
  expect fitted.size <= count
  if 1 <= Set.of(colors).size <= count { expect Set.of(fitted) == Set.of(colors) }
}

test "a pin stays, however rare its color is" (pixels: List<Pixel>, pins: [Color; 3], spare: u8) {
  count = 3 + Int(spare) % 4
  fitted = fit_pixels(pixels, count, Set.of(pins))
  expect fitted.size <= count and pins.all(pin => fitted.has(pin))
}

test "a painting gets the plain version's palette" (seed: u64, spare: u8, pin_count: u8) {
  inks: List<Color> = [0, 0xff0044]
  (pixels, pins) = (samples.painting(seed, 40, 30, inks).pixels, inks[..pin_count % 3])
  count = 2 + spare % 40
  expect fit_pixels(pixels, count, Set.of(pins)) == plain.fit(pixels, count, pins)
}

test "so it does for a display with fewer bits" (
  seed: u64,
  spare: u8,
  has_pin: Bool,
  depth: Depth,
) {
  pins: List<Color> = if has_pin { [0] } else { [] }
  (pixels, count) = (samples.painting(seed, 40, 30, pins).pixels, 2 + spare % 40)
  expect fit(swatches.of(pixels), count, Set.of(pins), depth)
    == plain.fit(pixels, count, pins, depth)
}

test "no two clusters round to the same color, and none goes spare" (
  colors: List<Color>,
  spare: u8,
  depth: Depth,
) {
  count = 1 + spare % 16
  means = quantized(colors.map(shade => Pixel(shade)), count, depth)
  nearest = Set.of(colors.map(shade => gamut.nearest(depth, shade)))
  expect Set.of(means).size == means.size == min(count, nearest.size)
  if nearest.size <= count { expect Set.of(means) == nearest }
}

test "a partition keeps every color, and puts those below the cut first" (
  seed: u64,
  size: u8,
  level: u8,
) {
  var colors = List.filled_by(2 * Int(size), i => u32.wrap((seed +% u64(i)) *% 0x9e37_79b9))
  before = colors.sorted()
  below = partition(edit colors, Cut { channel: 8, level, gain: 1.0 })
  expect colors.sorted() == before
  for i, swatch in colors { expect (u8.wrap(swatch >> 8) <= level) == (i < below) }
}
