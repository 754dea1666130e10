test "a mean is rounded, and leaves out transparent pixels" {
  expect Total.of([0x000001, color.transparent, 0x0a0302]).mean() == 0x050202
  expect Total.of([color.transparent]).mean() is none
}

test "the cut that removes the most error comes first" {
  colors: List<Color> = [0x000000, 0xf00000, 0x000002, 0xf00010]
  expect quantize(colors, 1) == [0x780005]
  expect quantize(colors, 2).sorted() == [0x000001, 0xf00008]
  expect quantize(colors, 3).sorted() == [0x000001, 0xf00000, 0xf00010]
}

test "a common color outweighs a rare one" {
  expect fit(List.filled(99, Pixel(0x000000)) + [0x000064], 1) == [0x000001]
}

test "a palette keeps to its size, and is exact if the colors fit" (
  colors: List<Color>,
  count: ColorCount,
) {
  fitted = fit((colors + colors).map(shade => Pixel(shade)) + [color.transparent], count)
  expect fitted.size <= count
  if 1 <= Set.of(colors).size <= count { expect Set.of(fitted) == Set.of(colors) }
}

test "a pin stays, however rare its color is" (pixels: List<Pixel>, pins: [Color; 3], spare: u8) {
  count = 3 + Int(spare) % 4
  fitted = fit(pixels, count, Set.of(pins))
  expect fitted.size <= count and pins.all(pin => fitted.has(pin))
}
