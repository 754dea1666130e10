// What's known of a tile's colors without reading its pixels.
import ./color { Pixel }
import ./rows { lanes, patch_size }
import ./total { Total }

type Squares = Int where 0 <= it < 1 << 36

// The sums are of the opaque pixels, and `squares` adds up their distances from black.
//
// `center` and `width` give a box that holds all of their colors, and the center is doubled to keep
// it whole. The box's axes are green, red minus green, and blue minus green. Shading and grain move
// the three channels together, so that's a much smaller box than one around red, green and blue.
pub data Outline {
  sums: [u32; 4],  // in the order of a Total's
  squares: Squares,
  center: [F32; 3],
  width: [F32; 3],
}

pub simd fn Outline.of(pixels: [Pixel]) -> Outline {
  require pixels.size <= 256 * 256

  var count = 0, red = 0, green = 0, blue = 0, squares = 0
  var lows = [[i32(255); lanes]; 3], highs = [[i32(-255); lanes]; 3]
  for at in 0..pixels.size by patch_size {
    patch = rows.load_patch(pixels, at)
    count += rows.sum_by(patch, pixel => i32(Int(pixel != color.transparent)))
    red += rows.sum_by(patch, pixel => i32((pixel >> 16) & 255))
    green += rows.sum_by(patch, pixel => i32((pixel >> 8) & 255))
    blue += rows.sum_by(patch, pixel => i32(pixel & 255))
    squares += rows.sum_by(patch, from_black)
    for j in 0..4 {
      for k in 0..lanes {
        pixel = patch[j][k]
        (r, g, b) = (i32((pixel >> 16) & 255), i32((pixel >> 8) & 255), i32(pixel & 255))
        for axis in 0..3 {
          coordinate = if axis == 0 { g } else if axis == 1 { r - g } else { b - g }
          lows[axis][k] =
            min(lows[axis][k], if pixel == color.transparent { 255 } else { coordinate })
          highs[axis][k] =
            max(highs[axis][k], if pixel == color.transparent { -255 } else { coordinate })
        }
      }
    }
  }

  var center = [F32(0); 3], width = [F32(0); 3]
  for axis in 0..3 {
    var low: i32 = 255, high: i32 = -255
    for k in 0..lanes {
      (low, high) = (min(low, lows[axis][k]), max(high, highs[axis][k]))
    }

    (center[axis], width[axis]) = (F32(low + high), F32(max(high - low, 0)))
  }

  Outline { sums: [u32(blue), u32(red), u32(green), u32(count)], squares, center, width }
}

inline fn from_black(pixel: u32) -> i32 {
  (r, g, b) = (i32((pixel >> 16) & 255), i32((pixel >> 8) & 255), i32(pixel & 255))
  color.red_weight * r * r + color.green_weight * g * g + color.blue_weight * b * b
}

pub inline fn Outline.opaque_count(self) -> Int { @sums[3] }

pub inline fn Outline.is_clear(self) -> Bool { @sums[3] == 0 }

pub inline fn Outline.total(self) -> Total {
  var total = Total {}
  for c in 0..4 { total.sums[c] = @sums[c] }
  total
}

// An outline whose box holds every color, for pixels that aren't a tile.
pub const anything = Outline.of([0x000000, 0xffffff, 0xff00ff, 0x00ff00])
