// Chooses a few colors to stand for many.
import parallel
import ./brush { Brush, Brushes }
import ./color { Color }
import ./outline
import ./palette { ColorCount, Palette }
import ./swatches { Swatch }
import ./total { Total }

// Returns how much less error there is if the two groups keep their own means than if they share
// one.
fn gain_apart(a: Total, b: Total) -> F64 {
  (in_a, in_b) = (F64(a.count()), F64(b.count()))
  red = F64(a.red()) / in_a - F64(b.red()) / in_b
  green = F64(a.green()) / in_a - F64(b.green()) / in_b
  blue = F64(a.blue()) / in_a - F64(b.blue()) / in_b
  apart = F64(color.red_weight) * red * red
    + F64(color.green_weight) * green * green
    + F64(color.blue_weight) * blue * blue
  apart * in_a * in_b / (in_a + in_b)
}

// How far a channel is shifted in a Color.
type Channel = Int where 0 <= it <= 16

// Parts the colors whose channel is at most `level` from the rest.
data Cut { channel: Channel, level: u8, gain: F64 }

// The totals at each level of blue, then of green, and then of red.
type Levels = List<Total> where it.size == 3 * 256

simd fn levels_of(colors: [Swatch]) -> Levels {
  var levels = List.filled(3 * 256, Total {})
  edit totals = levels[..3 * 256]
  swatches.each_total(
    colors,
    patch => patch,
    (swatch, total) => {
      totals[u8.wrap(swatch)].add(total)
      totals[256 + Int(u8.wrap(swatch >> 8))].add(total)
      totals[512 + Int(u8.wrap(swatch >> 16))].add(total)
    },
  )

  levels
}

// A range of the colors, and the best way to cut it. It has no cut if its colors are all the same.
data Group { start: Size, end: Size, levels: Levels, total: Total, cut: Cut? }

simd fn Group.of(start: Size, end: Size, take levels: Levels) -> Group {
  var total = Total {}, best = Cut { channel: 0, level: 0, gain: 0.0 }
  for part in levels[..256] { total.add(part) }
  for channel in 0..3 {
    var below = Total {}, above = copy total
    for level, part in levels[256 * channel..][..256] {
      if part.count() == 0 { continue }
      below.add(part)
      above.remove(part)
      if above.count() == 0 { break }
      gain = gain_apart(below, above)
      if gain > best.gain { best = Cut { channel: 8 * channel, level: u8(level), gain } }
    }
  }

  Group { start, end, levels, total, cut: if best.gain > 0.0 { best } else { none } }
}

// Moves the colors that are below the cut to the front, and returns how many they are.
fn partition(edit colors: [Swatch], cut: Cut) -> Size {
  var below: Size = 0
  (mask, highest) = (u32(255) << cut.channel, u32(cut.level) << cut.channel)
  for i in 0..colors.size {
    is_below = colors[i] & mask <= highest
    colors.swap(i, below)
    below += Int(is_below)
  }

  below
}

// Only the smaller part's colors are read again. The larger's levels are whatever is left.
simd fn Group.halves(take self, edit colors: [Swatch], cut: Cut) -> (Group, Group) {
  (start, end) = (@start, @end)
  middle = start + partition(edit colors[start..end], cut)
  is_first_smaller = middle - start <= end - middle
  smaller = levels_of(if is_first_smaller { colors[start..middle] } else { colors[middle..end] })
  var larger = take @levels
  for i, part in smaller { larger[i].remove(part) }
  if is_first_smaller {
    (Group.of(start, middle, smaller), Group.of(middle, end, larger))
  } else {
    (Group.of(start, middle, larger), Group.of(middle, end, smaller))
  }
}

// Returns at most `count` colors, by making whichever cut removes the most error until there are
// enough groups. If there are no more than `count` different colors, it returns just those.
fn quantize(edit colors: [Swatch], count: Size) -> List<Color> {
  if colors.is_empty() or count == 0 { return [] }
  var groups: List<Group> = [Group.of(0, colors.size, levels_of(colors))]
  while groups.size < count {
    at = groups.find_max_by(group => group.cut?.gain else 0.0) else break
    cut = groups[at].cut else break
    (below, above) = groups.remove(at).halves(edit colors, cut)
    groups.insert(at, below)
    groups.push(above)
  }

  groups.filter_map(group => group.total.mean())
}

// Adds each swatch to the total of its nearest slot.
simd fn tally(colors: [Swatch], brush: Brush, edit totals: [Total]) {
  contenders = brush.first.contenders(outline.anything)
  swatches.each_total(
    colors,
    patch => brush.nearest(patch, outline.anything, contenders).slots,
    (slot, total) => totals[slot].add(total),
  )
}

fn remove_colors(edit colors: List<Swatch>, unwanted: Set<Color>) {
  // One look at this table clears nearly every swatch.
  var may_be_unwanted = [false; 1024]
  for shade in unwanted { may_be_unwanted[shade % 1021] = true }
  colors.retain(swatch => {
    shade = swatch & 0xff_ffff
    not (may_be_unwanted[shade % 1021] and unwanted.has(shade))
  })
}

// More passes than this gain little, since the refinement rounds go on with the same work.
const polishing_passes = 3

// Enough work to be worth another core's while.
const swatches_in_a_part = 8192

// Returns a palette for these colors that has all of the pins. It quantizes the others, and then
// moves each of the results to the mean of those that are nearest to it, as in k-means.
pub fn fit(take colors: List<Swatch>, count: ColorCount, pins: Set<Color> = Set()) -> Palette {
  require pins.size <= count

  var others = colors
  if not pins.is_empty() { remove_colors(edit others, pins) }
  first_colors = pins.keys() + quantize(edit others, count - pins.size)
  if first_colors.is_empty() { return [0] }
  var fitted: Palette = first_colors
  for _ in 0..polishing_passes {
    brushes = Brushes([copy fitted])
    parts = parallel.map(others.chunks(swatches_in_a_part).list(), part => {
      var totals = List.filled(fitted.size, Total {})
      tally(part, brushes.of(0), edit totals)
      totals
    })

    for slot in pins.size..fitted.size {
      var total = Total {}
      for totals in parts { total.add(totals[slot]) }
      if total.mean() is some(mean) { fitted[slot] = mean }
    }
  }

  palette.tidied(fitted)
}
