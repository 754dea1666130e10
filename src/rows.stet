// Pixels as the vector code holds them. A row has 16 lanes of 32 bits, and a lane often holds a
// pair of 16-bit numbers, since one instruction can multiply two such pairs and add the products.
import ./color

pub const lanes = 16
pub type Row = [u32; lanes]

// Each half is kept in two's complement.
pub inline fn pair(low: Int, high: Int) -> u32 { u32(u16.wrap(low)) | (u32(u16.wrap(high)) << 16) }

pub inline fn low(both: u32) -> i32 { i16.wrap(both) }
pub inline fn high(both: u32) -> i32 { i32.wrap(both) >> 16 }

// Multiplies the first and third bytes of a lane by a pair, and adds the products.
pub inline fn dot(bytes: u32, by: u32) -> i32 {
  claim result == Int(u8.wrap(bytes)) * low(by) + Int(u8.wrap(bytes >> 16)) * high(by)

  i32(bytes & 255) * low(by) + i32((bytes >> 16) & 255) * high(by)
}

// Subtracts each half by itself.
pub inline fn minus(a: u32, b: u32) -> u32 {
  u32(u16.wrap(a) -% u16.wrap(b)) | (u32(u16.wrap(a >> 16) -% u16.wrap(b >> 16)) << 16)
}

// Adds the squares of the two halves. That only wraps if both are -32,768.
pub inline fn squares(both: u32) -> i32 { low(both) * low(both) +% high(both) * high(both) }

// A pixel as two pairs. The last half is 1 if the pixel is opaque, so a sum of them is a count.
pub inline fn blue_red(pixel: u32) -> u32 { pixel & 0x00ff_00ff }
pub inline fn green_opaque(pixel: u32) -> u32 { ((pixel >> 8) & 0x0001_00ff) ^ 0x0001_0000 }

// Four rows hold a tile of the usual size.
pub const patch_size = 4 * lanes
pub type Patch = [Row; 4]

// The lanes that are past the end of the pixels get the padding.
pub inline fn load_patch(pixels: [u32], at: Size, padding: u32 = color.transparent) -> Patch {
  require at <= pixels.size

  var patch = [[u32(0); lanes]; 4]
  if at + patch_size <= pixels.size {
    for j in 0..4 {
      for k in 0..lanes { patch[j][k] = pixels[at + j * lanes + k] }
    }
  } else {
    var padded = [padding; patch_size]
    padded[..pixels.size - at].copy_from(pixels[at..])
    for j in 0..4 {
      for k in 0..lanes { patch[j][k] = padded[j * lanes + k] }
    }
  }

  patch
}

// Returns the lowest number in every lane.
pub inline fn spread_min(numbers: [F32; lanes]) -> [F32; lanes] {
  min_across(min_across(min_across(min_across(numbers, 8), 4), 2), 1)
}

inline fn min_across(numbers: [F32; lanes], distance: Int) -> [F32; lanes] {
  var lower = [F32(0); lanes]
  for k in 0..lanes {
    lower[k] = if numbers[k ^ distance] < numbers[k] { numbers[k ^ distance] } else { numbers[k] }
  }

  lower
}

// The sum has to fit in an i32.
pub inline fn sum_by(patch: Patch, term: fn(u32) -> i32) -> i32 {
  var sum: i32 = 0
  for k in 0..lanes {
    sum += term(patch[0][k]) + term(patch[1][k]) + term(patch[2][k]) + term(patch[3][k])
  }

  sum
}
