// Many pixels as fewer colors with counts, which are quicker to go through again and again.
import ./color { Pixel }
import ./rows { Patch, lanes, patch_size }
import ./total { Total }

// A color, with a count of up to 255 in its top byte. Several swatches may have the same color.
pub type Swatch = u32

// A cache of the colors that were seen lately. A color that's pushed out becomes a swatch. Each
// entry is a swatch that's rotated left by a byte, so that one comparison tests its color and
// count.
pub type Collector { recent: List<u32>, shift: HashShift, found: List<Swatch> = [] }

type HashShift = Int where 19 <= it <= 28

pub fn Collector.new(pixel_count: Size) -> Collector {
  bits = (pixel_count.bit_width() - 1).clamp(4, 13)
  Collector { recent: List.filled(1 << bits, 0), shift: 32 - bits }
}

pub simd fn Collector.add(edit self, pixels: [Pixel]) {
  var homes = [u32(0); patch_size], turned = [u32(0); patch_size], out = [u32(0); patch_size]
  for at in 0..pixels.size by patch_size {
    patch = rows.load_patch(pixels, at)
    for j in 0..4 {
      for k in 0..lanes {
        homes[j * lanes + k] = (patch[j][k] *% 0x9e37_79b1) >> @shift

        // A transparent pixel is a black one that counts for nothing.
        turned[j * lanes + k] = (patch[j][k] ^ color.transparent).rotate_left(8)
      }
    }

    var count: Size = 0
    edit recent = @recent[..]
    for i in 0..min(patch_size, pixels.size - at) {
      (entry, key) = (recent[homes[i]], turned[i] & ~u32(255))
      is_hit = (entry ^ key) < 255
      out[count % patch_size] = entry.rotate_right(8)
      count += Int((not is_hit) & (u8.wrap(entry) != 0))
      recent[homes[i]] = turned[i] +% (entry & 255 & (0 -% u32(Int(is_hit))))
    }

    @found.extend(out[..count])
  }
}

pub fn Collector.finish(take self) -> List<Swatch> {
  var found = take @found, count = found.size
  found.grow_by(@recent.size, 0)
  for entry in @recent {
    found[count] = entry.rotate_right(8)
    count += Int(u8.wrap(entry) != 0)
  }

  found.truncate(count)
  found
}

pub fn of(pixels: [Pixel]) -> List<Swatch> {
  var collector = Collector(pixels.size)
  collector.add(pixels)
  collector.finish()
}

// Visits the swatches a patch at a time. It passes the patch to `label`, which gives each swatch a
// number, and then passes each of those to `visit`, with the total of the swatch's pixels.
pub inline fn each_total(swatches: [Swatch], label: fn(Patch) -> Patch, visit: fn(u32, Total)) {
  var padded = [u32(0); patch_size], labels = [u32(0); patch_size], sums = [u16(0); 4 * patch_size]
  for at in 0..swatches.size by patch_size {
    var patch = [[u32(0); lanes]; 4], count = min(patch_size, swatches.size - at)
    if count < patch_size { padded[..count].copy_from(swatches[at..]) }
    source = if count < patch_size { padded[..] } else { swatches[at..at + patch_size] }
    for j in 0..4 {
      for k in 0..lanes { patch[j][k] = source[j * lanes + k] }
    }

    numbers = label(patch)
    for j in 0..4 {
      // No half goes above 255 × 255, so none carries into the next.
      var reds = [u32(0); lanes], greens = [u32(0); lanes]
      for k in 0..lanes {
        labels[j * lanes + k] = numbers[j][k]
        reds[k] = rows.blue_red(patch[j][k]) *% (patch[j][k] >> 24)
        greens[k] = (((patch[j][k] >> 8) & 255) | 0x1_0000) *% (patch[j][k] >> 24)
      }

      for i in 0..4 * lanes {
        sums[4 * lanes * j + i] =
          u16.wrap((if i % 4 < 2 { reds[i / 4] } else { greens[i / 4] }) >> (i % 2 * 16))
      }
    }

    for i in 0..count {
      var total = Total {}
      for c in 0..4 { total.sums[c] = sums[4 * i + c] }
      visit(labels[i], total)
    }
  }
}
