// Packs small numbers end to end, starting from the lowest bit of each byte.

pub type Width = Int where 1 <= it <= 8

// Returns the number that starts at bit `at`.
pub fn get(bytes: [u8], at: Size, width: Width) -> u8 {
  require at + width <= 8 * bytes.size

  // Its bits come from the lowest up, and so do those of each byte.
  claim every bit in 0..8 {
    has_bit(result, bit) == (bit < width and has_bit(bytes[(at + bit) / 8], (at + bit) % 8))
  }

  shift = at % 8
  next = if shift + width > 8 { bytes[at / 8 + 1] } else { 0 }
  field_of(bytes[at / 8], next, shift, width)
}

type Shift = Int where 0 <= it < 8

fn field_of(first: u8, next: u8, shift: Shift, width: Width) -> u8 {
  claim every bit in 0..8 {
    has_bit(result, bit)
      == (bit < width
        and if shift + bit < 8 {
          has_bit(first, shift + bit)
        } else {
          has_bit(next, shift + bit - 8)
        })
  } by bits

  u8.wrap(((u32(first) | (u32(next) << 8)) >> shift) & ((u32(1) << width) - 1))
}

// Returns the two bytes that hold a new field, above the lowest `shift` bits of `first`.
fn with_field(first: u8, shift: Shift, width: Width, number: u8) -> (u8, u8) {
  // The new field reads back.
  claim if Int(number) < 1 << width { field_of(result.0, result.1, shift, width) == number } by bits
  claim if Int(number) < 1 << width and shift + width <= 8 { result.1 == 0 } by bits

  // An earlier field is unchanged, whether it starts in this byte or in the one before.
  claim every start in 0..8 {
    if start + width <= shift {
      field_of(result.0, 0, start, width) == field_of(first, 0, start, width)
    }
  } by bits

  claim every start in 0..8 {
    every before: u8 {
      if start + width <= 8 + shift {
        field_of(before, result.0, start, width) == field_of(before, first, start, width)
      }
    }
  } by bits

  word = (u32(first) & ((u32(1) << shift) - 1)) | (u32(number) << shift)
  (u8.wrap(word), u8.wrap(word >> 8))
}

fn put(edit bytes: [u8], at: Size, width: Width, number: u8) {
  require at + width <= 8 * bytes.size, Int(number) < 1 << width
  claim get(bytes, at, width) == number
  claim every earlier in 0..at - width + 1 {
    get(bytes, earlier, width) == get(old bytes, earlier, width)
  }

  (first, next) = with_field(bytes[at / 8], at % 8, width, number)
  bytes[at / 8] = first
  if at % 8 + width > 8 { bytes[at / 8 + 1] = next }
}

// The last byte is padded with zeros.
pub simd fn pack(numbers: [u8], width: Width) -> List<u8> {
  require every number in numbers { Int(number) < 1 << width }
  claim result.size == (numbers.size * width + 7) / 8
  claim every i in 0..numbers.size { get(result, i * width, width) == numbers[i] }

  var bytes = List.filled((numbers.size * width + 7) / 8, u8(0))
  if width == 4 and numbers.size == 2 * bytes.size {
    for i in 0..bytes.size { bytes[i] = numbers[2 * i] + 16 * numbers[2 * i + 1] }
    return bytes
  }

  for i, number in numbers { put(edit bytes, i * width, width, number) }

  bytes
}

// Returns the first `count` numbers.
pub simd fn unpack(bytes: [u8], count: Size, width: Width) -> List<u8> {
  require count * width <= 8 * bytes.size
  claim result.size == count
  claim every i in 0..count { result[i] == get(bytes, i * width, width) }

  if width != 4 or count != 2 * bytes.size {
    return List.filled_by(count, i => get(bytes, i * width, width))
  }

  var numbers = List.filled(count, u8(0))
  for i, byte in bytes {
    (numbers[2 * i], numbers[2 * i + 1]) = (byte % 16, byte / 16)
  }

  numbers
}
