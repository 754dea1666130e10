// Finds each pixel's nearest color by trying all of a palette's, for 64 pixels at once. It's
// proved, so it paints what's saved. The search uses brush.stet, which skips most colors.
//
// With the channels' weights left out, the distance from a pixel p to a color c is
// p.p + (c.c - 2 c.p). A color's *key* is the second part times 256, plus its slot. So the lowest
// key is that of the first nearest color.
import ./color { Color, Pixel }
import ./palette { Palette }
import ./rows { high, low, pair, patch_size }

spec fn key_of(colors: [Color], slot: Int, pixel: Pixel) -> Int {
  require 0 <= slot < colors.size

  256 * (color.apart(pixel, colors[slot]) - color.apart(pixel, 0)) + slot
}

// A color's key for a black pixel.
type Base = i32 where 0 <= it < 1 << 28

// A color's key is its base plus the products of these pairs with a pixel's. Each side is scaled
// by 16, since 256 times either wouldn't fit in a half.
data Ink { base: Base, by_blue_red: u32, by_green: u32 }

// Multiplies the first and third bytes of a lane by a pair, and by 16, and adds the products.
inline fn scaled_dot(bytes: u32, by: u32) -> i32 {
  claim result == 16 * (Int(u8.wrap(bytes)) * low(by) + Int(u8.wrap(bytes >> 16)) * high(by))

  scaled = rows.blue_red(bytes) << 4
  prove low(scaled) == 16 * u8.wrap(bytes) and high(scaled) == 16 * u8.wrap(bytes >> 16)
  low(scaled) * low(by) + high(scaled) * high(by)
}

inline fn Ink.key(self, pixel: Pixel) -> i32 {
  @base + scaled_dot(pixel, @by_blue_red) + scaled_dot(pixel >> 8, @by_green)
}

fn Ink.of(shade: Color, slot: u8) -> Ink {
  claim every pixel: Pixel {
    result.key(pixel) == 256 * (color.apart(pixel, shade) - color.apart(pixel, 0)) + slot
  }

  red = -32 * color.red_weight * Int(color.red(shade))
  green = -32 * color.green_weight * Int(color.green(shade))
  blue = -32 * color.blue_weight * Int(color.blue(shade))
  (by_blue_red, by_green) = (pair(blue, red), pair(green, 0))
  prove low(by_blue_red) == blue and high(by_blue_red) == red
  prove low(by_green) == green and high(by_green) == 0
  prove every pixel: Pixel {
    256 * (color.apart(pixel, shade) - color.apart(pixel, 0))
      == 256 * color.apart(0, shade)
        + 16 * (color.blue(pixel) * blue + color.red(pixel) * red + color.green(pixel) * green)
  } by {
    unfold color.apart(pixel, shade)
    unfold color.apart(pixel, 0)
    unfold color.apart(0, shade)
  }

  Ink { base: i32(256 * color.distance(0, shade) + slot), by_blue_red, by_green }
}

pub type Painter { pub readonly colors: Palette, inks: List<Ink> }
  claim @inks.size == @colors.size
  claim every slot, ink in @inks {
    every pixel: Pixel { ink.key(pixel) == key_of(@colors, slot, pixel) }
  }

pub fn Painter.new(colors: Palette) -> Painter {
  claim result.colors == colors

  Painter { colors, inks: List.filled_by(colors.size, slot => Ink.of(colors[slot], u8(slot))) }
}

inline fn Painter.nearest(self, pixels: [Pixel; patch_size]) -> [u8; patch_size] {
  claim every i in 0..patch_size { result[i] == palette.slot_of(@colors, pixels[i]) }

  var keys = [i32.max_value(); patch_size]
  for slot, ink in @inks {
    invariant every i in 0..patch_size {
      if slot == 0 {
        keys[i] == i32.max_value()
      } else {
        keys[i] == key_of(@colors, palette.nearest_slot(@colors[..slot], pixels[i]), pixels[i])
      }
    }

    for i in 0..patch_size { keys[i] = min(keys[i], ink.key(pixels[i])) }
  }

  var slots = [u8(0); patch_size]
  for i in 0..patch_size {
    slots[i] = if pixels[i] == color.transparent { 0 } else { u8.wrap(keys[i]) }
  }

  slots
}

// Gives each opaque pixel its nearest slot, and each transparent one slot 0.
pub simd fn Painter.paint(self, pixels: [Pixel], edit slots: [u8]) {
  require slots.size == pixels.size
  claim every i in 0..pixels.size { slots[i] == palette.slot_of(@colors, pixels[i]) }

  for at in 0..pixels.size by patch_size {
    var patch = [Pixel(0); patch_size]
    if at + patch_size <= pixels.size {
      for i in 0..patch_size { patch[i] = pixels[at + i] }
      found = @nearest(patch)
      for i in 0..patch_size { slots[at + i] = found[i] }
    } else {
      patch[..pixels.size - at].copy_from(pixels[at..])
      slots[at..].copy_from(@nearest(patch)[..pixels.size - at])
    }
  }
}
