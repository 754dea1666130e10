// Many pixels as fewer colors with counts, which are quicker to go through again and again.
import ./color { Pixel }
import ./rows { Patch, lanes, patch_size }
import ./total { Total }

// A color, with a count of up to 255 in its top byte. Several swatches may have the same color.
pub type Swatch = u32

// A cache of the colors that were seen lately. A color that's pushed out becomes a swatch. Each
// entry is a swatch that's rotated left by a byte, so that one comparison tests its color and
// count.
pub type Collector { recent: List<u32>, shift: HashShift, found: List<Swatch> = [] }

type HashShift = Int where 19 <= it <= 28

pub fn Collector.new(pixel_count: Size) -> Collector {
  hash_bits = (pixel_count.bit_width() - 1).clamp(4, 13)
  Collector { recent: List.filled(1 << hash_bits, 0), shift: 32 - hash_bits }
}

pub simd fn Collector.add(edit self, pixels: [Pixel]) {
  var homes = [u32(0); patch_size], turned = [u32(0); patch_size], out = [u32(0); patch_size]
  for at in 0..pixels.size by patch_size {
    patch = rows.load_patch(pixels, at)
    for j in 0..4 {
      for k in 0..lanes {
        homes[j * lanes + k] = (patch[j][k] *% 0x9e37_79b1) >> @shift

        // A transparent pixel is a black one that counts for nothing.
        turned[j * lanes + k] = (patch[j][k] ^ color.transparent).rotate_left(8)
      }
    }

    var count: Size = 0
    edit recent = @recent[..]
    for i in 0..min(patch_size, pixels.size - at) {
      entry = recent[homes[i]]
      had = entry & 255
      kept = if (entry ^ turned[i]) < 254 { had } else { 0 }
      out[count] = entry
      count += Int(kept < had)
      recent[homes[i]] = turned[i] +% kept  // The count is at most 254.
    }

    // Copying all of them is quicker than copying a number that varies.
    size = @found.size
    for i in 0..patch_size { out[i] = out[i].rotate_right(8) }
    @found.extend(out)
    @found.truncate(size + count)
  }
}

pub fn Collector.finish(take self) -> List<Swatch> {
  var found = take @found, recent = take @recent, count: Size = 0
  for i in 0..recent.size {
    entry = recent[i]
    recent[count] = entry.rotate_right(8)
    count += Int(u8.wrap(entry) != 0)
  }

  found.extend(recent[..count])
  found
}

pub fn of(pixels: [Pixel]) -> List<Swatch> {
  var collector = Collector(pixels.size)
  collector.add(pixels)
  collector.finish()
}

// What each of a patch's swatches adds to a Total.
pub type Sums { halves: [u16; 4 * patch_size] }

pub inline fn Sums.of(patch: Patch) -> Sums {
  var halves = [u16(0); 4 * patch_size]
  for j in 0..4 {
    // No half goes above 255 × 255, so none carries into the next.
    var reds = [u32(0); lanes], greens = [u32(0); lanes]
    for k in 0..lanes {
      reds[k] = rows.blue_red(patch[j][k]) *% (patch[j][k] >> 24)
      greens[k] = (((patch[j][k] >> 8) & 255) | 0x1_0000) *% (patch[j][k] >> 24)
    }

    for i in 0..4 * lanes {
      both = if i % 4 < 2 { reds[i / 4] } else { greens[i / 4] }
      halves[4 * lanes * j + i] = u16.wrap(both >> (i % 2 * 16))
    }
  }

  Sums { halves }
}

pub inline fn Sums.total(self, i: Size) -> Total {
  var total = Total {}
  for c in 0..4 { total.sums[c] = @halves[4 * i + c] }
  total
}
