fn expect_plain_slots(pixels: [Pixel], colors: Palette) {
  var slots = List.filled(pixels.size, u8(9))
  _ = Painter(colors).paint(pixels, edit slots)
  for i, pixel in pixels {
    expect slots[i] == if pixel == color.transparent { 0 } else { palette.nearest(colors, pixel) }
  }
}

test "the painter gives the plain version's slots" (pixels: List<Pixel>, colors: Palette) {
  expect_plain_slots(pixels + [color.transparent] + pixels, colors)
}

test "a tie goes to the first slot, in a whole patch or in part of one" {
  // Each odd blue is halfway between two of these colors.
  full: Palette =
    List.filled_by(256, i => Color(color.rgb(u8(254 + i / 128), 255, u8(i % 128 * 2))))
  expect_plain_slots(List.filled_by(each(1, 63, 64, 65, 256), i => Pixel(u32(0xffffff - i))), full)
}
