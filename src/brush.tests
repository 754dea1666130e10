import ./color { Color }
import ./samples

fn plain_paint(pixels: [Pixel], colors: Palette, edit slots: [u8]) -> Int {
  require slots.size == pixels.size

  var error = 0
  for i, pixel in pixels {
    slots[i] = 0
    if pixel == color.transparent { continue }
    slots[i] = palette.nearest(colors, pixel)
    error += color.distance(pixel, colors[slots[i]])
  }

  error
}

test "transparent pixels add no error" {
  var slots = [u8(9); 3]
  pixels: List<Pixel> = [0xffffff, color.transparent, 0x000012]
  brushes = Brushes([[0x000010, 0xffffff]])
  brush = brushes.of(0)
  brush.paint(pixels, Outline.of(pixels), edit slots)
  expect brush.error(pixels, Outline.of(pixels)) == 8
  expect slots == [1, 0, 0]
}

fn expect_plain_answers(pixels: [Pixel], colors: Palette) {
  var slots = List.filled(pixels.size, u8(9)), plain_slots = List.filled(pixels.size, u8(9))
  error = plain_paint(pixels, colors, edit plain_slots)
  brushes = Brushes([colors])
  brush = brushes.of(0)
  expect brush.error(pixels, Outline.of(pixels)) == error
  for around in [Outline.of(pixels), outline.anything] {
    brush.paint(pixels, around, edit slots)
    expect slots == plain_slots
  }
}

test "the vector code gives the plain version's answers" (pixels: List<Pixel>, colors: Palette) {
  expect_plain_answers(pixels + [color.transparent] + pixels, colors)
}

test "the largest distances and the closest ties are exact, at every length" {
  size = each(0..130)
  expect_plain_answers(List.filled(size, Pixel(0xffffff)), [0x000000])
  expect_plain_answers(List.filled(size, Pixel(0x000000)), [0xffffff, 0xfffffe])

  // Each odd blue is halfway between two of these colors.
  full: Palette =
    List.filled_by(256, i => Color(color.rgb(u8(254 + i / 128), 255, u8(i % 128 * 2))))
  expect_plain_answers(List.filled_by(size, i => Pixel(u32(0xffffff - i))), full)
}

// Here the box is small, so most colors are ruled out, and the rest are often tied.
test "no nearest color is ruled out" (
  corner: Color,
  offsets: [u32; 5],
  shifts: [u32; 19],
  count: u8,
) {
  var pixels = List<Pixel>(), colors = List<Color>()
  for offset in offsets { pixels.push(corner ^ (offset & 0x030303)) }
  for shift in shifts[..1 + count % 19] { colors.push(corner ^ (shift & 0x070707)) }
  expect_plain_answers(pixels, colors)
}

test "a painting's tiles get the plain version's answers" (seed: u64, colors: Palette) {
  sheet = samples.sheet_of(8, [samples.painting(seed, 20, 16, [0])])
  for at in 0..sheet.tile_count() { expect_plain_answers(sheet.pixels(at), colors) }
}

test "colors that are far from a tile aren't contenders" {
  well = Well.of([0x000000, 0x101010, 0x181818, 0x808080, 0xff0000], 0)
  expect well.contenders(Outline.of([0x111111, 0x171717])) == 0b00110
  expect well.contenders(Outline.of([0x707070, color.transparent, 0x909090])) == 0b01000
}
