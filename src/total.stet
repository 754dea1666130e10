// Adds up colors, to find their mean.
import ./color { Color }
import ./gamut { Depth }

// The order is that of the halves in a pixel's two pairs (see rows.stet).
pub data Total { sums: [Int; 4] = [0; 4] }

pub inline fn Total.blue(self) -> Int { @sums[0] }
pub inline fn Total.red(self) -> Int { @sums[1] }
pub inline fn Total.green(self) -> Int { @sums[2] }
pub inline fn Total.count(self) -> Int { @sums[3] }

// Each pixel in memory adds under 2^11 to a sum, so none can wrap. A guard would cost more than the
// addition, which is one instruction.
pub inline fn Total.add(edit self, other: Total) {
  for c in 0..4 { @sums[c] = @sums[c] +% other.sums[c] }
}

pub inline fn Total.remove(edit self, other: Total) {
  for c in 0..4 { @sums[c] = @sums[c] -% other.sums[c] }
}

pub inline fn Total.negate(edit self) {
  for c in 0..4 { @sums[c] = 0 -% @sums[c] }
}

pub inline fn Total.of(shade: Color, count: u32 = 1) -> Total {
  n = Int(count)
  Total { sums: [n * color.blue(shade), n * color.red(shade), n * color.green(shade), n] }
}

// Returns the color that's nearest to the mean, of those that a display of this depth can show.
pub fn Total.mean(self, depth: Depth = gamut.full_depth) -> Color? {
  count = @count()
  if count == 0 { return none }
  color.rgb(
    gamut.nearest_level(depth, 2 * @red() / count),
    gamut.nearest_level(depth, 2 * @green() / count),
    gamut.nearest_level(depth, 2 * @blue() / count),
  )
}
