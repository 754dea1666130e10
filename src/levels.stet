// Adds up the swatches at each level of each channel.
import ./rows { lanes, patch_size }
import ./swatches { Swatch }
import ./total { Total }

// The totals at each level of blue, then of green, and then of red.
pub type Levels = List<Total> where it.size == 3 * 256

// A level already says what one channel is, so its total comes down to a count, and sums of how far
// red and blue are from green. Those three share one word: the count has the lowest 16 bits, and
// each sum has 24, with 255 added for each pixel to keep it from being negative.
type Tally = u64

// No part of a tally carries into the next, up to this many pixels.
const most_pixels = 1 << 15

pub simd fn of(colors: [Swatch]) -> Levels {
  var levels = List.filled(3 * 256, Total {}), tallies = [Tally(0); 3 * 256]
  var words = [Tally(0); patch_size], pixel_count = 0
  for at in 0..colors.size by patch_size {
    patch = rows.load_patch(colors, at, padding: 0)
    var more: u32 = 0
    for k in 0..lanes {
      more += (patch[0][k] >> 24) + (patch[1][k] >> 24) + (patch[2][k] >> 24) + (patch[3][k] >> 24)
    }

    if pixel_count + more > most_pixels {
      empty_into(edit tallies, edit levels)
      pixel_count = 0
    }

    pixel_count += more
    for j in 0..4 {
      for k in 0..lanes { words[j * lanes + k] = tally_of(patch[j][k]) }
    }

    for i, swatch in colors[at..].first_items(patch_size) {
      word = words[i]
      for channel in 0..3 {
        level = 256 * channel + Int(u8.wrap(swatch >> (8 * channel)))
        tallies[level] = tallies[level] +% word
      }
    }
  }

  empty_into(edit tallies, edit levels)
  levels
}

inline fn tally_of(swatch: Swatch) -> Tally {
  (count, green) = (swatch >> 24, (swatch >> 8) & 255)
  (blue, red) = ((swatch & 255) + 255 - green, ((swatch >> 16) & 255) + 255 - green)
  u64(count) | (u64(count * blue) << 16) | (u64(count * red) << 40)
}

simd fn empty_into(edit tallies: [Tally], edit levels: [Total]) {
  require tallies.size == 3 * 256, levels.size == 3 * 256

  for at in 0..3 * 256 {
    if tallies[at] == 0 { continue }
    tally = replace(edit tallies[at], 0)
    count = Int(tally & 0xffff)
    (blue, red) = (Int((tally >> 16) & 0xff_ffff) - 255 * count, Int(tally >> 40) - 255 * count)
    green = at % 256 * count - if at < 256 { blue } else if at < 512 { 0 } else { red }
    levels[at].add(Total { sums: [green + blue, green + red, green, count] })
  }
}
