// Moves the palettes' colors to where the penalty is lowest, while each pixel keeps its slot.
//
// The penalty is then a sum of squares, so each color's best point is a weighted mean. Every pixel
// in the slot pulls it toward that pixel's original color. Every seam pulls it toward the color on
// the other side, plus the step that the original has there. Those pulls tie the palettes together,
// so the colors are moved in turn, several times over (the Gauss-Seidel method).
//
// The sum grows evenly on both sides of a channel's mean, so the best level that a display can show
// is the nearest. Below 8 bits, each move goes there at once, so that the next ones allow for it.
import parallel
import ./color { Color }
import ./fitting
import ./gamut { Depth }
import ./job { Job }
import ./layout { Layout }
import ./palette { Palette }
import ./pulls { Pulls }
import ./sheet { Edge }
import ./total { Total }

const sweeps = 8

// A color's blue, red and green, before they're rounded. The last number only fills the vector.
type Point = [F64; 4]

// Some pairs of pixels across seams have the slot `other` on their other side.
data Spring { other: Size, pull: F64 }

// A slot's best point is its `own` sum plus what its springs add, over its `weight`.
data Slot { own: Point, weight: F64, first_spring: Size, end_spring: Size, is_free: Bool }

// The slots of all the palettes, numbered as in Pulls.
data System { slots: List<Slot>, springs: List<Spring> }

fn System.of(
  job: Job,
  layout: Layout,
  colors: [Color],
  pinned: [Set<Color>],
  pulls: Pulls,
) -> System {
  weight = job.seam_weight
  links = if weight > 0 { pulls.links.all[..] } else { [] }
  var ends = List.filled(colors.size, Size(0)), sums = copy pulls.totals
  for link in links {
    ends[pulls.slot_at(u16.wrap(link.key))] += 1
    ends[pulls.slot_at(u16(link.key >> 16))] += 1
  }

  var count: Size = 0
  for edit end in ends { (end, count) = (count, count + end) }

  var springs = List.filled(count, Spring { other: 0, pull: 0.0 })
  for link in links {
    (a, b) = (pulls.slot_at(u16.wrap(link.key)), pulls.slot_at(u16(link.key >> 16)))

    // The original's steps from b to a are the steps that are shown, less the gaps.
    (shown, gaps, pairs) = (color.shift(colors[b], colors[a]), link.gaps, link.gaps.count())
    steps = [
      pairs * shown.blue - gaps.blue(),
      pairs * shown.red - gaps.red(),
      pairs * shown.green - gaps.green() / 2,
    ]

    for c in 0..3 {
      sums[a].sums[c] += weight * steps[c]
      sums[b].sums[c] -= weight * steps[c]
    }

    sums[a].sums[3] += weight * pairs
    sums[b].sums[3] += weight * pairs
    springs[ends[a]] = Spring { other: b, pull: F64(weight * pairs) }
    springs[ends[b]] = Spring { other: a, pull: F64(weight * pairs) }
    ends[a] += 1
    ends[b] += 1
  }

  var slots = List<Slot>()
  for number, pins in pinned {
    for shade in layout.palettes[number] {
      (at, sum) = (slots.size, sums[slots.size])
      slots.push(Slot {
        own: [F64(sum.blue()), F64(sum.red()), F64(sum.green()), 0.0],
        weight: F64(sum.count()),
        first_spring: if at == 0 { 0 } else { ends[at - 1] },
        end_spring: ends[at],
        is_free: sum.count() > 0 and not pins.has(shade),
      })
    }
  }

  System { slots, springs }
}

// Moves each slot to its best point, given where the others are.
simd fn System.settle(self, colors: [Color], depth: Depth) -> List<Point> {
  var points = colors.map(to_point)
  for _ in 0..sweeps {
    for at, slot in @slots {
      if not slot.is_free { continue }
      var sum = copy slot.own
      for spring in @springs[slot.first_spring..slot.end_spring] {
        for c in 0..4 { sum[c] += spring.pull * points[spring.other][c] }
      }

      // A color can't leave the range that a display shows.
      for c in 0..4 { points[at][c] = (sum[c] / slot.weight).clamp(0.0, 255.0) }
      if depth < gamut.full_depth { points[at] = to_point(to_color(points[at], depth)) }
    }
  }

  points
}

// A sum of floats depends a little on its order, and the springs come in an order that depends on
// the bands. That can only show where a channel is all but halfway between two whole numbers.
//
// Each addition is off by under 2^-42 of a level, since a sum is under 1,024 times its weight. A
// move is a mean, so it doesn't enlarge the errors that came before it.
fn System.could_depend_on_order(self, points: [Point]) -> Bool {
  doubt = F64(sweeps * (@springs.size + @slots.size)) / F64(1 << 40)
  for at, slot in @slots {
    has_springs = slot.end_spring > slot.first_spring
    if has_springs and points[at].any(c => (c - c.floor() - 0.5).abs() <= doubt) { return true }
  }

  false
}

// Puts each slot's springs in the order in which they're met, going tile by tile and edge by edge.
fn System.put_in_order(edit self, job: Job, layout: Layout, pulls: Pulls) {
  (sheet, choices, slots) = (job.sheet, layout.choices[..], layout.slots(job.sheet))
  area = job.area()
  met = parallel.filled_by(layout.palettes.size, number => {
    var pairs = Set<(Size, Size)>()
    for at in fitting.members(choices, number) {
      for edge in Edge.all {
        other = sheet.neighbor(at, edge) else continue
        (pixels, other_pixels) = (sheet.pixels(at), sheet.pixels(other))
        sheet.each_pair(edge, (here, there) => {
          if pixels[here] == color.transparent or other_pixels[there] == color.transparent {
            return
          }

          own = pulls.first_slots[choices[at]] + slots[at * area + here]
          across = pulls.first_slots[choices[other]] + slots[other * area + there]
          if own != across { _ = pairs.add((own, across)) }
        })
      }
    }

    pairs.keys().sorted_by(pair => pair.0)
  })

  var pull_of = List.filled(@slots.size, 0.0)
  var others = met.flat_map(pairs => pairs.map(pair => pair.1))
  for slot in @slots {
    for spring in @springs[slot.first_spring..slot.end_spring] {
      pull_of[spring.other] = spring.pull
    }

    for i in slot.first_spring..slot.end_spring {
      @springs[i] = Spring { other: others[i], pull: pull_of[others[i]] }
    }
  }
}

fn to_point(shade: Color) -> Point {
  [F64(color.blue(shade)), F64(color.red(shade)), F64(color.green(shade)), 0.0]
}

fn to_byte(channel: F64, depth: Depth) -> u8 {
  halves = (2.0 * channel).floor().to_int(0, 510) else panic("a channel is in range")
  gamut.nearest_level(depth, halves)
}

fn to_color(point: Point, depth: Depth) -> Color {
  color.rgb(to_byte(point[1], depth), to_byte(point[2], depth), to_byte(point[0], depth))
}

// A pinned color stays where it is, and a color that no pixel uses is dropped.
pub fn refit(job: Job, layout: Layout, pulls: Pulls, depth: Depth) -> List<Palette> {
  proved require job.locks.can_be_shown(depth)
  claim every colors in result { palette.suits(colors, depth) }
  claim if job.is_met_by(layout) {
    job.is_met_by(Layout { palettes: result, choices: layout.choices })
  }

  pinned = job.locks.all_pinned(layout.choices, layout.palettes.size)
  colors = layout.palettes.flat_map(own => copy own[..])
  var system = System.of(job, layout, colors, pinned, pulls)
  var points = system.settle(colors, depth)
  if system.could_depend_on_order(points) {
    system.put_in_order(job, layout, pulls)
    points = system.settle(colors, depth)
  }

  List.filled_by(layout.palettes.size, number => {
    first = pulls.first_slots[number]
    moved(layout.palettes[number], pinned[number], points[first..], pulls.totals[first..], depth)
  })
}

// `points` and `totals` begin with those of the palette's slots.
fn moved(
  colors: Palette,
  pins: Set<Color>,
  points: [Point],
  totals: [Total],
  depth: Depth,
) -> Palette {
  claim palette.suits(result, depth)
  claim every shade in colors {
    if pins.has(shade) and gamut.can_show(depth, shade) { result.has(shade) }
  }

  var used = List<Color>()
  for slot, shade in colors {
    invariant every earlier in colors[..slot] { not pins.has(earlier) or used.has(earlier) }

    if pins.has(shade) {
      used.push(shade)
    } else if totals[slot].count() > 0 {
      used.push(to_color(points[slot], depth))
    }
  }

  palette.rounded(used, depth)
}
