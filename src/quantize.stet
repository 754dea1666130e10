// Chooses a few colors to stand for many.
import ./brush { Brush }
import ./color { Color, Pixel }
import ./outline
import ./palette { ColorCount, Palette }

// Adds up colors, to find their mean.
pub data Total { count: Int = 0, red: Int = 0, green: Int = 0, blue: Int = 0 }

pub fn Total.of(pixels: [Pixel]) -> Total {
  var total = Total {}
  for pixel in pixels { total.add(pixel) }
  total
}

// A transparent pixel adds nothing.
pub inline fn Total.add(edit self, pixel: Pixel) {
  @count += Int(pixel != color.transparent)
  @red += color.red(pixel)
  @green += color.green(pixel)
  @blue += color.blue(pixel)
}

pub fn Total.mean(self) -> Color? {
  if @count == 0 { return none }
  rounded = (@red + @count / 2, @green + @count / 2, @blue + @count / 2)
  color.rgb(u8(rounded.0 / @count), u8(rounded.1 / @count), u8(rounded.2 / @count))
}

// Adds or, with a sign of -1, removes another total.
fn Total.merge(edit self, other: Total, sign: Int = 1) {
  @count += sign * other.count
  @red += sign * other.red
  @green += sign * other.green
  @blue += sign * other.blue
}

// Returns how much less error there is if the two groups keep their own means than if they share
// one.
fn gain_apart(a: Total, b: Total) -> F64 {
  (in_a, in_b) = (F64(a.count), F64(b.count))
  red = F64(a.red) / in_a - F64(b.red) / in_b
  green = F64(a.green) / in_a - F64(b.green) / in_b
  blue = F64(a.blue) / in_a - F64(b.blue) / in_b
  apart = F64(color.red_weight) * red * red
    + F64(color.green_weight) * green * green
    + F64(color.blue_weight) * blue * blue
  apart * in_a * in_b / (in_a + in_b)
}

// Parts the colors whose channel is at most `level` from the rest. The channel is given by how far
// it's shifted in a Color.
data Cut { channel: Int, level: u8, gain: F64 }

// A range of the colors, and the best way to cut it. It has no cut if its colors are all the same.
data Group { start: Size, end: Size, total: Total, cut: Cut? }

fn Group.of(colors: [Color], start: Size, end: Size) -> Group {
  var levels = [[Total {}; 256]; 3]
  for shade in colors[start..end] {
    levels[0][color.blue(shade)].add(shade)
    levels[1][color.green(shade)].add(shade)
    levels[2][color.red(shade)].add(shade)
  }

  var total = Total {}, best: Cut? = none
  for part in levels[0] { total.merge(part) }
  for channel in 0..3 {
    var below = Total {}, above = copy total
    for level, part in levels[channel] {
      if part.count == 0 { continue }
      below.merge(part)
      above.merge(part, sign: -1)
      if above.count == 0 { break }
      gain = gain_apart(below, above)
      if gain > (best?.gain else 0.0) {
        best = Cut { channel: 8 * channel, level: u8(level), gain }
      }
    }
  }

  Group { start, end, total, cut: best }
}

// Moves the colors that are below the cut to the front, and returns how many they are.
fn partition(edit colors: [Color], cut: Cut) -> Size {
  var below: Size = 0
  for i in 0..colors.size {
    is_below = u8.wrap(colors[i] >> cut.channel) <= cut.level
    colors.swap(i, below)
    below += Int(is_below)
  }

  below
}

// Returns at most `count` colors, by making whichever cut removes the most error until there are
// enough groups. If there are no more than `count` different colors, it returns just those.
pub fn quantize(take colors: List<Color>, count: Size) -> List<Color> {
  if colors.is_empty() or count == 0 { return [] }
  var sorted = colors
  var groups: List<Group> = [Group.of(sorted, 0, sorted.size)]
  while groups.size < count {
    at = groups.find_max_by(group => group.cut?.gain else 0.0) else break
    group = groups[at]
    cut = group.cut else break
    middle = group.start + partition(edit sorted[group.start..group.end], cut)
    groups[at] = Group.of(sorted, group.start, middle)
    groups.push(Group.of(sorted, middle, group.end))
  }

  groups.filter_map(group => group.total.mean())
}

// More passes than this gain little, since the refinement rounds go on with the same work.
const polishing_passes = 3

// Returns a palette for these pixels that has all of the pins. It quantizes the other pixels, and
// then moves each of their colors to the mean of those that are nearest to it, as in k-means.
pub fn fit(pixels: [Pixel], count: ColorCount, pins: Set<Color> = Set()) -> Palette {
  require pins.size <= count

  others = pixels.filter_map(pixel => if pixel == color.transparent or pins.has(pixel) {
    none
  } else {
    Color(pixel)
  })

  first_colors = pins.keys() + quantize(others, count - pins.size)
  if first_colors.is_empty() { return [0] }
  var fitted: Palette = first_colors, slots = List.filled(pixels.size, u8(0))
  for _ in 0..polishing_passes {
    Brush(fitted).paint(pixels, outline.anything, edit slots)
    var totals = [Total {}; 256]
    for i, pixel in pixels { totals[slots[i]].add(pixel) }
    for slot in pins.size..fitted.size {
      if totals[slot].mean() is some(mean) { fitted[slot] = mean }
    }
  }

  palette.tidied(fitted)
}
