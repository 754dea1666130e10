import ./color { Color }

fn plain_paint(pixels: [Pixel], colors: Palette, edit slots: [u8]) -> Int {
  require slots.size == pixels.size

  var error = 0
  for i, pixel in pixels {
    slots[i] = 0
    if pixel == color.transparent { continue }
    slots[i] = palette.nearest(colors, pixel)
    error += color.distance(pixel, colors[slots[i]])
  }

  error
}

test "transparent pixels add no error" {
  var slots = [u8(9); 3]
  expect Brush([0x000010, 0xffffff]).paint([0xffffff, color.transparent, 0x000012], edit slots) == 8
  expect slots == [1, 0, 0]
}

fn expect_plain_answers(pixels: [Pixel], colors: Palette) {
  var slots = List.filled(pixels.size, u8(9)), plain_slots = List.filled(pixels.size, u8(9))
  error = plain_paint(pixels, colors, edit plain_slots)
  brush = Brush(colors)
  expect brush.paint(pixels, edit slots) == error
  expect slots == plain_slots
  expect brush.error(pixels) == error and brush.error(pixels, limit: error + 1) == error
  for limit in [0, error / 2, error] { expect brush.error(pixels, limit) >= limit }
}

test "the vector code gives the plain version's answers" (pixels: List<Pixel>, colors: Palette) {
  expect_plain_answers(pixels + [color.transparent] + pixels, colors)
}

test "the largest distances and the closest ties are exact, at every length" {
  size = each(0..50)
  expect_plain_answers(List.filled(size, Pixel(0xffffff)), [0x000000])
  expect_plain_answers(List.filled(size, Pixel(0x000000)), [0xffffff, 0xfffffe])

  // Each odd blue is halfway between two of these colors.
  full: Palette =
    List.filled_by(256, i => Color(color.rgb(u8(254 + i / 128), 255, u8(i % 128 * 2))))
  expect_plain_answers(List.filled_by(size, i => Pixel(u32(0xffffff - i))), full)
}
