// Finds each pixel's nearest color by trying all of a palette's, for 64 pixels at once. It's
// proved, so it paints what's saved. The search uses brush.stet, which skips most colors.
//
// With the channels' weights left out, the distance from a pixel p to a color c is
// p.p + (c.c - 2 c.p). A color's *key* is the second part times 256, plus its slot. So the lowest
// key is that of the first nearest color.
import ./color { Color, Pixel }
import ./palette { Palette }
import ./rows { dot, high, lanes, low, pair, patch_size }

spec fn key_of(colors: [Color], slot: Int, pixel: Pixel) -> Int {
  require 0 <= slot < colors.size

  256 * (color.apart(pixel, colors[slot]) - color.apart(pixel, 0)) + slot
}

// A color's key for a black pixel.
type Base = i32 where 0 <= it < 1 << 28

// A color's key is its base plus 16 times the dot products of these with a pixel's pairs. They
// hold the other factor of 16, since all 256 wouldn't fit in a half.
data Ink { base: Base, by_blue_red: u32, by_green: u32 }

inline fn Ink.key(self, pixel: Pixel) -> i32 {
  @base + 16 * (dot(pixel, @by_blue_red) + dot(pixel >> 8, @by_green))
}

fn Ink.of(shade: Color, slot: u8) -> Ink {
  claim every pixel: Pixel {
    result.key(pixel) == 256 * (color.apart(pixel, shade) - color.apart(pixel, 0)) + slot
  }

  red = -32 * color.red_weight * Int(color.red(shade))
  green = -32 * color.green_weight * Int(color.green(shade))
  blue = -32 * color.blue_weight * Int(color.blue(shade))
  (by_blue_red, by_green) = (pair(blue, red), pair(green, 0))
  prove low(by_blue_red) == blue and high(by_blue_red) == red

  Ink { base: i32(256 * color.distance(0, shade) + slot), by_blue_red, by_green }
}

pub type Painter { pub readonly colors: Palette, inks: List<Ink> }
  claim @inks.size == @colors.size
  claim every slot, ink in @inks {
    every pixel: Pixel { ink.key(pixel) == key_of(@colors, slot, pixel) }
  }

pub fn Painter.new(colors: Palette) -> Painter {
  claim result.colors == colors

  Painter { colors, inks: List.filled_by(colors.size, slot => Ink.of(colors[slot], u8(slot))) }
}

// How far a pixel is from how it looks in a palette. For a transparent one, that's 0.
pub spec fn miss(colors: Palette, pixel: Pixel) -> Int {
  opaque

  color.apart(pixel, palette.shown(colors, pixel))
}

// `key` is that of the pixel's nearest color.
inline fn miss_by(key: i32, pixel: Pixel) -> Miss {
  claim result == if pixel == color.transparent { 0 } else { Int(key >> 8) + color.apart(pixel, 0) }

  (r, g, b) = (i32(color.red(pixel)), i32(color.green(pixel)), i32(color.blue(pixel)))
  own = color.red_weight * r * r + color.green_weight * g * g + color.blue_weight * b * b
  if pixel == color.transparent { 0 } else { (key >> 8) + own }
}

type Miss = i32 where -(1 << 24) <= it < 1 << 24

type Keys = [i32; lanes]
type Pixels = [Pixel; lanes]

// Whether each lane has the lowest key of the first `count` colors.
spec fn are_lowest(keys: Keys, colors: [Color], count: Int, pixels: Pixels) -> Bool {
  opaque

  0 <= count <= colors.size and every k in 0..lanes {
    if count == 0 {
      keys[k] == i32.max_value()
    } else {
      keys[k] == key_of(colors, palette.nearest_slot(colors[..count], pixels[k]), pixels[k])
    }
  }
}

// Gives one more color its turn.
inline fn Painter.lower(self, keys: Keys, slot: Size, pixels: Pixels) -> Keys {
  require slot < @inks.size
  proved require are_lowest(keys, @colors, slot, pixels)
  claim are_lowest(result, @colors, slot + 1, pixels)

  var lower = [i32(0); lanes]
  ink = @inks[slot]
  for k in 0..lanes { lower[k] = min(keys[k], ink.key(pixels[k])) }
  lower
}

// Returns the slots and the misses that a row's lowest keys stand for.
inline fn Painter.finish(self, keys: Keys, pixels: Pixels) -> ([u8; lanes], [Miss; lanes]) {
  proved require are_lowest(keys, @colors, @colors.size, pixels)
  claim every k in 0..lanes { result.0[k] == palette.slot_of(@colors, pixels[k]) }
  claim every k in 0..lanes { result.1[k] == miss(@colors, pixels[k]) }

  var slots = [u8(0); lanes], misses = [Miss(0); lanes]
  for k in 0..lanes {
    slots[k] = if pixels[k] == color.transparent { 0 } else { u8.wrap(keys[k]) }
  }

  for k in 0..lanes { misses[k] = miss_by(keys[k], pixels[k]) }
  (slots, misses)
}

inline fn row_of(pixels: [Pixel; patch_size], first: Size) -> Pixels {
  require first + lanes <= patch_size
  claim every k in 0..lanes { result[k] == pixels[first + k] }

  var row = [Pixel(0); lanes]
  for k in 0..lanes { row[k] = pixels[first + k] }
  row
}

// Returns the slots of a patch's pixels, and their color error.
inline fn Painter.paint_patch(self, pixels: [Pixel; patch_size]) -> ([u8; patch_size], Int) {
  claim every i in 0..patch_size { result.0[i] == palette.slot_of(@colors, pixels[i]) }
  claim result.1 == pixels.sum(pixel => miss(@colors, pixel))

  patch = [row_of(pixels, 0), row_of(pixels, 16), row_of(pixels, 32), row_of(pixels, 48)]
  var keys = [[i32.max_value(); lanes]; 4]
  for slot in 0..@inks.size {
    // Each lane has the key of the first nearest of the colors so far.
    invariant every j in 0..4 { are_lowest(keys[j], @colors, slot, patch[j]) }

    keys = [
      @lower(keys[0], slot, patch[0]),
      @lower(keys[1], slot, patch[1]),
      @lower(keys[2], slot, patch[2]),
      @lower(keys[3], slot, patch[3]),
    ]
  }

  var slots = [u8(0); patch_size], misses = [Miss(0); patch_size], error: i32 = 0
  for j in 0..4 {
    invariant every i in 0..j * lanes { misses[i] == miss(@colors, pixels[i]) }

    found = @finish(keys[j], patch[j])
    for k in 0..lanes { slots[j * lanes + k] = found.0[k] }
    for k in 0..lanes { misses[j * lanes + k] = found.1[k] }
  }

  for i in 0..patch_size {
    invariant error == pixels[..i].sum(pixel => miss(@colors, pixel))

    error += misses[i]
  }

  (slots, error)
}

// Gives each opaque pixel its nearest slot, and each transparent one slot 0. It returns their color
// error.
pub simd fn Painter.paint(self, pixels: [Pixel], edit slots: [u8]) -> Int {
  require slots.size == pixels.size
  claim every i in 0..pixels.size { slots[i] == palette.slot_of(@colors, pixels[i]) }
  claim result == pixels.sum(pixel => miss(@colors, pixel))

  var error = 0, at: Size = 0
  while at + patch_size <= pixels.size {
    invariant at <= pixels.size and error == pixels[..at].sum(pixel => miss(@colors, pixel))
    invariant every i in 0..at { slots[i] == palette.slot_of(@colors, pixels[i]) }

    var patch = [Pixel(0); patch_size]
    for i in 0..patch_size { patch[i] = pixels[at + i] }
    (found, more) = @paint_patch(patch)
    for i in 0..patch_size { slots[at + i] = found[i] }
    (error, at) = (error + more, at + patch_size)
  }

  if at == pixels.size { return error }
  var padded = [Pixel(color.transparent); patch_size]
  left = pixels.size - at
  padded[..left].copy_from(pixels[at..])
  prove miss(@colors, color.transparent) == 0
  (found, more) = @paint_patch(padded)
  slots[at..].copy_from(found[..left])
  error + more
}
