// Finds the nearest colors for many pixels at once, with the answers of `palette.nearest`.
//
// With the channels' weights left out, the distance from a pixel p to a color c is
// p.p + (c.c - 2 c.p). Only the second part depends on the color, and it's linear in p. So it takes
// two multiply-adds of pairs, and a color that loses to another at every corner of a tile's box
// loses for all of the tile's pixels. That usually leaves just one to four *contenders*.
import masks
import ./color { Color, Pixel }
import ./outline { Outline }
import ./palette { Palette }
import ./rows { Patch, Row, dot, lanes, pair, patch_size }
import ./total { Total }

// A color's part of a distance.
type Part = i32 where -(1 << 22) <= it < 1 << 22

// A color's part times 16, plus its lane. So the lowest key is that of the first nearest color.
type Key = i32 where -(1 << 26) <= it < 1 << 26

// A color's key for a black pixel.
type Base = i32 where 0 <= it < 1 << 24

// Up to 16 of a palette's colors, with one in each lane.
pub data Well {
  // The colors, as rim.stet wants them.
  blue_red: Row,
  green_address: Row,
  // A color's key is its base plus the dot products of these with a pixel's pairs.
  base: [Base; lanes],
  by_blue_red: Row,
  by_green: Row,
  // Twice its part is `at_black` plus the dot product of `slopes` with a box's doubled center.
  // These stay whole and below 2^24, so F32 arithmetic is exact. A lane with no color is infinitely
  // far.
  at_black: [F32; lanes],
  slopes: [[F32; lanes]; 3],
}

// A bit for each of a well's colors that may be the nearest to some pixel.
pub type Contenders = u16

// A slot's *address* is its palette's number times 256, plus the slot.
fn Well.of(colors: [Color], first_address: Int) -> Well {
  require 1 <= colors.size <= lanes

  var well = Well {
    blue_red: [0; lanes],
    green_address: [0; lanes],
    base: [0; lanes],
    by_blue_red: [0; lanes],
    by_green: [0; lanes],
    at_black: [F32.infinity(); lanes],
    slopes: [[0.0; lanes]; 3],
  }

  for k, shade in colors {
    red = -2 * color.red_weight * Int(color.red(shade))
    green = -2 * color.green_weight * Int(color.green(shade))
    blue = -2 * color.blue_weight * Int(color.blue(shade))
    well.blue_red[k] = rows.blue_red(shade)
    well.green_address[k] = pair(512 + 2 * Int(color.green(shade)), first_address + k)
    well.base[k] = i32(lanes * color.distance(0, shade) + k)
    well.by_blue_red[k] = pair(lanes * blue, lanes * red)
    well.by_green[k] = pair(lanes * green, 0)
    well.at_black[k] = F32(2 * color.distance(0, shade))
    for axis, slope in [red + green + blue, red, blue] { well.slopes[axis][k] = F32(slope) }
  }

  well
}

// Rules out the colors that lose everywhere in the box to the one that's nearest to its center.
pub inline fn Well.contenders(self, outline: Outline) -> Contenders {
  var parts = [F32(0); lanes]
  for k in 0..lanes { parts[k] = @at_black[k] }
  for axis in 0..3 {
    for k in 0..lanes {
      parts[k] = @slopes[axis][k].mul_add(outline.center[axis], parts[k])
    }
  }

  lowest = rows.spread_min(parts)
  nearest = masks.first_set_bit(masks.bitmask_x16(k => parts[k] == lowest[k])) % lanes
  var reach = copy lowest
  for axis in 0..3 {
    own = @slopes[axis][nearest]
    for k in 0..lanes {
      reach[k] = (@slopes[axis][k] - own).abs().mul_add(outline.width[axis], reach[k])
    }
  }

  masks.bitmask_x16(k => parts[k] <= reach[k])
}

// Returns a tile's color error if every opaque pixel is shown in one slot.
pub inline fn Well.error_in(self, slot: masks.Lane16, outline: Outline) -> Int {
  by_blue_red = @by_blue_red[slot]
  [blue, red, green, count] = outline.sums
  products = Int(blue) * rows.low(by_blue_red)
    + Int(red) * rows.high(by_blue_red)
    + Int(green) * rows.low(@by_green[slot])
  outline.squares + Int(count) * (@base[slot] >> 4) + (products >> 4)
}

// Each pixel's nearest slot, and that color's part of the distance.
pub data Nearest<n> { slots: [Row; n], parts: [[Part; lanes]; n] }

inline fn Well.nearest<n>(self, pixels: [Row; n], contenders: Contenders) -> Nearest<n> {
  var keys = [[Key((1 << 26) - 1); lanes]; n], left = u64(contenders)
  var greens = [[u32(0); lanes]; n]
  for j in 0..n {
    for k in 0..lanes { greens[j][k] = pixels[j][k] >> 8 }
  }

  while left != 0 {
    slot = masks.first_set_bit(left) % lanes
    (base, by_blue_red, by_green) = (@base[slot], @by_blue_red[slot], @by_green[slot])
    for j in 0..n {
      for k in 0..lanes {
        key = base + dot(pixels[j][k], by_blue_red) + dot(greens[j][k], by_green)
        keys[j][k] = min(keys[j][k], key)
      }
    }

    left = masks.clear_first_set_bit(left)
  }

  var slots = [[u32(0); lanes]; n], parts = [[Part(0); lanes]; n]
  for j in 0..n {
    for k in 0..lanes {
      (slots[j][k], parts[j][k]) = (u32(keys[j][k] & 15), keys[j][k] >> 4)
    }
  }

  Nearest { slots, parts }
}

// A palette that's been prepared for painting. Most have just the one well.
pub data Brush { first: read Well, others: [Well] }

// The first wells are in a list of their own, which keeps their rows aligned.
pub type Brushes { firsts: List<Well> = [], others: List<List<Well>> = [] }

pub fn Brushes.new(palettes: [Palette]) -> Brushes {
  var brushes = Brushes {}
  for number, colors in palettes {
    brushes.firsts.push(Well.of(colors.first_items(lanes), 256 * number))
    var others = List<Well>()
    for slot in lanes..colors.size by lanes {
      others.push(Well.of(colors[slot..].first_items(lanes), 256 * number + slot))
    }

    brushes.others.push(others)
  }

  brushes
}

pub fn Brushes.count(self) -> Size { @firsts.size }
pub fn Brushes.have_one_well_each(self) -> Bool { @others.all(wells => wells.is_empty()) }

// A caller that knows there's only one well can say so with a constant, and gets shorter code.
pub inline fn Brushes.of(self, number: Size, has_one_well: Bool = false) -> Brush {
  Brush { first: @firsts[number], others: if has_one_well { [] } else { @others[number] } }
}

// The pixels have to be within the outline, and `contenders` has to be the first well's for it.
pub inline fn Brush.nearest<n>(
  self,
  pixels: [Row; n],
  outline: Outline,
  contenders: Contenders,
) -> Nearest<n> {
  var best = @first.nearest(pixels, contenders)
  for number, well in @others {
    rival = well.nearest(pixels, well.contenders(outline))
    first_slot = u32(u8(lanes * (number + 1)))
    for j in 0..n {
      for k in 0..lanes {
        is_nearer = rival.parts[j][k] < best.parts[j][k]
        best.slots[j][k] = if is_nearer { first_slot | rival.slots[j][k] } else { best.slots[j][k] }
        best.parts[j][k] = min(best.parts[j][k], rival.parts[j][k])
      }
    }
  }

  best
}

// Looks each slot up in one of the wells' rows.
pub inline fn Brush.look_up(self, slots: Row, row_of: fn(Well, masks.Lane16) -> u32) -> Row {
  var found = [u32(0); lanes]
  for k in 0..lanes { found[k] = row_of(@first, slots[k] % lanes) }
  for number, well in @others {
    first_slot = u32(u8(lanes * (number + 1)))
    for k in 0..lanes {
      entry = row_of(well, slots[k] % lanes)
      found[k] = if slots[k] >= first_slot { entry } else { found[k] }
    }
  }

  found
}

// Returns the slot that's nearest to every pixel of a tile, if the contenders show that there is
// one.
pub inline fn Brush.only_slot(self, contenders: Contenders) -> masks.Lane16? {
  if masks.clear_first_set_bit(contenders) != 0 or not @others.is_empty() { return none }
  masks.first_set_bit(contenders) % lanes
}

// Adds up the opaque pixels' parts.
pub inline fn sum_of_parts(patch: Patch, nearest: Nearest<4>) -> Int {
  var sum: i32 = 0
  for k in 0..lanes {
    a = if patch[0][k] == color.transparent { 0 } else { nearest.parts[0][k] }
    b = if patch[1][k] == color.transparent { 0 } else { nearest.parts[1][k] }
    c = if patch[2][k] == color.transparent { 0 } else { nearest.parts[2][k] }
    d = if patch[3][k] == color.transparent { 0 } else { nearest.parts[3][k] }
    sum += a + b + c + d
  }

  sum
}

// Returns a tile's color error, which is the sum of the distances from its opaque pixels to their
// nearest colors.
pub simd fn Brush.error(self, pixels: [Pixel], outline: Outline) -> Int {
  contenders = @first.contenders(outline)
  if @only_slot(contenders) is some(slot) { return @first.error_in(slot, outline) }
  var error = outline.squares
  for at in 0..pixels.size by patch_size {
    patch = rows.load_patch(pixels, at)
    error += sum_of_parts(patch, @nearest(patch, outline, contenders))
  }

  error
}

// Adds up the pixels of a patch that are in one slot. No half of a pair goes above 64 × 255, so
// none carries into the next.
pub inline fn total_in(patch: Patch, slots: [Row; 4], slot: u32) -> Total {
  var reds = [u32(0); lanes], greens = [u32(0); lanes]
  for j in 0..4 {
    for k in 0..lanes {
      reds[k] = if slots[j][k] == slot { reds[k] +% rows.blue_red(patch[j][k]) } else { reds[k] }
      greens[k] = if slots[j][k] == slot {
        greens[k] +% rows.green_opaque(patch[j][k])
      } else {
        greens[k]
      }
    }
  }

  // Both rows are folded at once, with one in the even lanes and the other in the odd ones.
  var both = [u32(0); lanes], half = [u32(0); 8], quarter = [u32(0); 4], eighth = [u32(0); 4]
  var own = [u32(0); lanes], swapped = [u32(0); lanes], total = Total {}
  for k in 0..lanes {
    own[k] = if k % 2 == 0 { reds[k] } else { greens[k] }
  }

  for k in 0..lanes {
    swapped[k] = if k % 2 == 0 { reds[k ^ 1] } else { greens[k ^ 1] }
  }

  for k in 0..lanes { both[k] = own[k] +% swapped[k] }
  for k in 0..8 { half[k] = both[k] +% both[k + 8] }
  for k in 0..4 { quarter[k] = half[k] +% half[k + 4] }
  for k in 0..4 { eighth[k] = quarter[k] +% quarter[k ^ 2] }
  for c in 0..4 { total.sums[c] = u16.wrap(eighth[c / 2] >> (c % 2 * 16)) }
  total
}

// Returns a bit for each slot of one well that's among these.
pub inline fn slots_used(slots: [Row; 4], well: u32, is_only_well: Bool = false) -> u16 {
  var bits = [u32(0); lanes], used: u32 = 0
  for j in 0..4 {
    for k in 0..lanes {
      bits[k] |= if is_only_well | (slots[j][k] / lanes == well) {
        u32(1) << (slots[j][k] % lanes)
      } else {
        0
      }
    }
  }

  for k in 0..lanes { used |= bits[k] }
  u16.wrap(used)
}

// Gives each opaque pixel its nearest slot, and each transparent one slot 0.
pub simd fn Brush.paint(self, pixels: [Pixel], outline: Outline, edit slots: [u8]) {
  require slots.size == pixels.size

  contenders = @first.contenders(outline)
  for at in 0..pixels.size by patch_size {
    patch = rows.load_patch(pixels, at)
    nearest = @nearest(patch, outline, contenders)
    var found = [u8(0); patch_size]
    for j in 0..4 {
      for k in 0..lanes {
        found[j * lanes + k] = if patch[j][k] == color.transparent {
          0
        } else {
          u8.wrap(nearest.slots[j][k])
        }
      }
    }

    if at + patch_size <= slots.size {
      for k in 0..patch_size { slots[at + k] = found[k] }
    } else {
      slots[at..].copy_from(found[..pixels.size - at])
    }
  }
}
