// What a square of pixels ought to look like, while everything around it stays as it is.
//
// A pixel is pulled toward its original color. One on an edge is also pulled toward that color plus
// the miss on the other side, which would hide the seam. Those pulls add up to one, toward their
// weighted mean. So a look's cost differs from its penalty only by a constant, and by rounding.
import ./color { Pixel }

// A color's red, green and blue. The last number only fills the vector.
pub type Point = [F32; 4]

pub inline fn point_of(pixel: Pixel) -> Point {
  [F32(color.red(pixel)), F32(color.green(pixel)), F32(color.blue(pixel)), 0.0]
}

// The color of each index in one palette.
pub type Points = [Point; 256]

pub data Spot { target: Point, weight: F32 }

pub const blank = Spot { target: [0.0; 4], weight: 0.0 }

pub inline fn Spot.pull(edit self, other: Spot) {
  if other.weight == 0.0 { return }
  @weight += other.weight
  fraction = other.weight / @weight
  for c in 0..4 { @target[c] += fraction * (other.target[c] - @target[c]) }
}

inline fn Spot.add_squares(self, shown: Point, edit sums: Point) {
  for c in 0..4 {
    gap = shown[c] - @target[c]
    sums[c] += @weight * gap * gap
  }
}

inline fn weighed(sums: Point) -> F32 {
  F32(color.red_weight) * sums[0]
    + F32(color.green_weight) * sums[1]
    + F32(color.blue_weight) * sums[2]
}

pub inline fn Spot.cost(self, shown: Point) -> F32 {
  var sums = [F32(0); 4]
  @add_squares(shown, edit sums)
  weighed(sums)
}

// Returns the cost of showing index `order[i]` of a tile at each spot `i`.
pub simd fn cost(spots: [Spot], tile: [u8], order: [u16], points: Points) -> F32 {
  require order.size == spots.size

  // Two sums don't have to wait for each other.
  var even = [F32(0); 4], odd = [F32(0); 4]
  for pair in 0..spots.size / 2 {
    spots[2 * pair].add_squares(points[tile[order[2 * pair]]], edit even)
    spots[2 * pair + 1].add_squares(points[tile[order[2 * pair + 1]]], edit odd)
  }

  last = spots.size - 1
  if last % 2 == 0 {
    spots[last].add_squares(points[tile[order[last]]], edit even)
  }

  weighed(even) + weighed(odd)
}
