test "swatches count every opaque pixel once" (pixels: List<Pixel>, repeats: u16) {
  all = pixels + List.filled(repeats % 600, Pixel(0)) + [color.transparent] + pixels
  var counted = Map<u32, Int>(), expected = Map<u32, Int>()
  for swatch in of(all) { counted.get_or_insert(swatch & 0xff_ffff, 0) += swatch >> 24 }
  for pixel in all.filter(pixel => pixel != color.transparent) { expected.increment(pixel) }
  expect counted == expected
}
