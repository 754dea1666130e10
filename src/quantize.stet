// Chooses a few colors to stand for many.
import masks
import parallel
import ./brush { Brush, Brushes }
import ./color { Color }
import ./gamut { Depth }
import ./levels { Levels }
import ./outline
import ./palette { ColorCount, Palette }
import ./rows { lanes, patch_size }
import ./swatches { Sums, Swatch }
import ./total { Total }

// Returns how much less error there is if the two groups keep their own means than if they share
// one.
fn gain_apart(a: Total, b: Total) -> F64 {
  (in_a, in_b) = (F64(a.count()), F64(b.count()))
  red = F64(a.red()) / in_a - F64(b.red()) / in_b
  green = F64(a.green()) / in_a - F64(b.green()) / in_b
  blue = F64(a.blue()) / in_a - F64(b.blue()) / in_b
  apart = F64(color.red_weight) * red * red
    + F64(color.green_weight) * green * green
    + F64(color.blue_weight) * blue * blue
  apart * in_a * in_b / (in_a + in_b)
}

// How far a channel is shifted in a Color.
type Channel = Int where 0 <= it <= 16

// Parts the colors whose channel is at most `level` from the rest.
data Cut { channel: Channel, level: u8, gain: F64 }

// A range of the colors, and the best way to cut it. It has no cut if its colors are all the same.
//
// A cut never parts two values that round to the same level of the display. So the means of any two
// groups round to different colors, and no slot is wasted.
data Group { start: Size, end: Size, by_level: Levels, total: Total, cut: Cut? }

simd fn Group.of(start: Size, end: Size, take by_level: Levels, depth: Depth) -> Group {
  var total = Total {}, best = Cut { channel: 0, level: 0, gain: 0.0 }
  for part in by_level[..256] { total.add(part) }
  for channel in 0..3 {
    var below = Total {}, above = copy total, last_shown: u8 = 0
    for level, part in by_level[256 * channel..][..256] {
      if part.count() == 0 { continue }
      shown = gamut.nearest_level(depth, 2 * level)
      if below.count() > 0 and shown != last_shown {
        gain = gain_apart(below, above)
        if gain > best.gain {
          best = Cut { channel: 8 * channel, level: u8(level - 1), gain }
        }
      }

      below.add(part)
      above.remove(part)
      if above.count() == 0 { break }
      last_shown = shown
    }
  }

  Group { start, end, by_level, total, cut: if best.gain > 0.0 { best } else { none } }
}

// Returns a bit for each of the first 64 colors that passes the test.
inline fn those_where(colors: [Swatch], test: fn(Swatch) -> Bool) -> u64 {
  if colors.size >= 64 { return masks.bitmask_x64(k => test(colors[k])) }
  var found: u64 = 0
  for k, swatch in colors { found |= u64(Int(test(swatch))) << k }
  found
}

// Moves the colors that are below the cut to the front, and returns how many they are. Only those
// that are on the wrong side are touched, and they're found 64 at a time.
simd fn partition(edit colors: [Swatch], cut: Cut) -> Size {
  (mask, highest) = (u32(255) << cut.channel, u32(cut.level) << cut.channel)
  middle = colors.count(swatch => swatch & mask <= highest)
  var back = middle - 64, too_late: u64 = 0
  for front in 0..middle by 64 {
    var too_early = those_where(colors[front..middle], swatch => swatch & mask > highest)
    while too_early != 0 {
      while too_late == 0 {
        back += 64
        too_late = those_where(colors[back..], swatch => swatch & mask <= highest)
      }

      colors.swap(front + masks.first_set_bit(too_early), back + masks.first_set_bit(too_late))
      too_early = masks.clear_first_set_bit(too_early)
      too_late = masks.clear_first_set_bit(too_late)
    }
  }

  middle
}

// Only the smaller part's colors are read again. The larger's levels are whatever is left.
simd fn Group.halves(take self, edit colors: [Swatch], cut: Cut, depth: Depth) -> (Group, Group) {
  (start, end) = (@start, @end)
  middle = start + partition(edit colors[start..end], cut)
  is_first_smaller = middle - start <= end - middle
  smaller = levels.of(if is_first_smaller { colors[start..middle] } else { colors[middle..end] })
  var larger = take @by_level
  for i, part in smaller { larger[i].remove(part) }
  if is_first_smaller {
    (Group.of(start, middle, smaller, depth), Group.of(middle, end, larger, depth))
  } else {
    (Group.of(start, middle, larger, depth), Group.of(middle, end, smaller, depth))
  }
}

// A range of the colors, with their total.
data Cluster { start: Size, end: Size, total: Total }

fn Cluster.mean(self, depth: Depth) -> Color {
  @total.mean(depth) else panic("a cluster has pixels")
}

// Sorts the colors into at most `count` clusters, by making whichever cut removes the most error
// until there are enough. If they round to no more than `count` colors, each of those has its own.
fn quantize(edit colors: [Swatch], count: Size, depth: Depth) -> List<Cluster> {
  var groups: List<Group> = [Group.of(0, colors.size, levels.of(colors), depth)]
  if groups[0].total.count() == 0 or count == 0 { return [] }
  while groups.size < count {
    at = groups.find_max_by(group => group.cut?.gain else 0.0) else break
    cut = groups[at].cut else break
    (below, above) = groups.remove(at).halves(edit colors, cut, depth)
    groups.insert(at, below)
    groups.push(above)
  }

  groups.map(group => Cluster { start: group.start, end: group.end, total: group.total })
}

// Adds each of a cluster's swatches to the total of its nearest slot. That's usually the slot
// `home`, which came from this cluster, so it gets them all and then gives up the strays.
simd fn tally(colors: [Swatch], cluster: Cluster, home: u8, brush: Brush, edit totals: [Total]) {
  (own, contenders) = (colors[cluster.start..cluster.end], brush.first.contenders(outline.anything))
  var kept = copy cluster.total, slots = [u32(0); patch_size]
  for at in 0..own.size by patch_size {
    patch = rows.load_patch(own, at, padding: 0)
    nearest = brush.nearest(patch, outline.anything, contenders).slots
    for j in 0..4 {
      for k in 0..lanes { slots[j * lanes + k] = nearest[j][k] }
    }

    var strays = masks.bitmask_x64(i => slots[i] != home)
    if strays == 0 { continue }
    sums = Sums.of(patch)
    while strays != 0 {
      i = masks.first_set_bit(strays) % patch_size
      strays = masks.clear_first_set_bit(strays)
      totals[slots[i]].add(sums.total(i))
      kept.remove(sums.total(i))
    }
  }

  totals[home].add(kept)
}

// Leaves a color's swatches with a count of 0, which is quicker than removing them.
simd fn discount(edit colors: [Swatch], unwanted: Color) {
  for edit swatch in colors {
    swatch = if swatch & 0xff_ffff == unwanted { 0 } else { swatch }
  }
}

// More passes than this gain little, since the refinement rounds go on with the same work.
const polishing_passes = 3

// Enough work to be worth another core's while.
const swatches_in_a_part = 16_384

// Returns a palette for these colors that has all of the pins. It quantizes the others, and then
// moves each of the results to the mean of those that are nearest to it, as in k-means.
pub fn fit(
  take colors: List<Swatch>,
  count: ColorCount,
  pins: Set<Color> = Set(),
  depth: Depth = gamut.full_depth,
) -> Palette {
  require pins.size <= count
  claim every pin in pins { result.has(pin) }

  var others = colors
  for pin in pins { discount(edit others, pin) }
  clusters = quantize(edit others, count - pins.size, depth)
  first_colors = pins.keys() + clusters.map(cluster => cluster.mean(depth))
  if first_colors.is_empty() { return [0] }
  spec first = first_colors
  var fitted: Palette = first_colors
  for _ in 0..polishing_passes {
    invariant fitted.size >= pins.size
      and every slot in 0..pins.size { fitted[slot] == first[slot] }

    (brushes, blank) = (Brushes([copy fitted]), List.filled(fitted.size, Total {}))
    totals = parallel.fold(
      clusters.size,
      1 + others.size / swatches_in_a_part,
      blank,
      (edit totals, i) => tally(others, clusters[i], u8(pins.size + i), brushes.of(0), edit totals),
      (edit totals, take more) => {
        for slot, total in more { totals[slot].add(total) }
      },
    )

    for slot in pins.size..fitted.size { fitted[slot] = totals[slot].mean(depth) else fitted[slot] }
  }

  palette.tidied(fitted)
}
