// Moves the palettes' colors to where the penalty is lowest, while each pixel keeps its slot.
//
// The penalty is then a sum of squares, so each color's best place is a weighted mean. Every pixel
// in the slot pulls it toward that pixel's original color. Every seam pulls it toward the color on
// the other side, plus the step that the original has there. Those pulls tie the palettes together,
// so the colors are moved in turn, several times over (the Gauss-Seidel method).
import parallel
import ./color { Color }
import ./fitting
import ./job { Job }
import ./layout { Coat, Layout }
import ./palette { Palette }
import ./quantize { Total }
import ./sheet { Edge }

const sweeps = 8

// A color's red, green and blue, before they're rounded.
type Point = [F64; 3]

// Some pairs of pixels across seams have this slot on their other side.
data Link { palette: u8, slot: u8, pairs: Int }

// What pulls on one slot. `steps` adds up the original's steps from the other side of its links.
data Pulls { pixels: Total = Total {}, steps: [Int; 3] = [0; 3], links: List<Link> = [] }

fn gather_pulls(job: Job, coats: [Coat], tiles: [Size], slot_count: Size) -> List<Pulls> {
  var pulls = List.filled(slot_count, Pulls {}), pairs = Map<u32, Int>()
  for at in tiles {
    (pixels, coat) = (job.sheet.pixels(at), coats[at])
    for i, pixel in pixels { pulls[coat.slots[i]].pixels.add(pixel) }

    for edge in Edge.all {
      other = job.sheet.neighbor(at, edge) else continue
      (other_pixels, other_coat) = (job.sheet.pixels(other), coats[other])
      job.sheet.each_pair(edge, (here, there) => {
        if pixels[here] == color.transparent or other_pixels[there] == color.transparent { return }
        (slot, other_slot) = (coat.slots[here], other_coat.slots[there])

        // Moving a color doesn't change a seam that has it on both sides.
        if coat.palette == other_coat.palette and slot == other_slot { return }
        step = color.shift(other_pixels[there], pixels[here])
        edit steps = pulls[slot].steps
        steps = [steps[0] + step.red, steps[1] + step.green, steps[2] + step.blue]
        pairs.increment((u32(slot) << 16) | (u32(other_coat.palette) << 8) | u32(other_slot))
      })
    }
  }

  for key, count in pairs {
    pulls[key >> 16].links.push(Link {
      palette: u8.wrap(key >> 8),
      slot: u8.wrap(key),
      pairs: count,
    })
  }

  pulls
}

// Returns the best place for one slot, if all the others stay where they are.
fn balance(pulls: Pulls, points: [List<Point>], seam_weight: Int) -> Point {
  require pulls.pixels.count > 0

  own = [pulls.pixels.red, pulls.pixels.green, pulls.pixels.blue]
  var sum = [0.0; 3], weight = F64(pulls.pixels.count)
  for c in 0..3 { sum[c] = F64(own[c] + seam_weight * pulls.steps[c]) }
  for link in pulls.links {
    pull = F64(seam_weight * link.pairs)
    for c in 0..3 { sum[c] += pull * points[link.palette][link.slot][c] }
    weight += pull
  }

  // A color can't leave the range that a display shows.
  for edit channel in sum { channel = (channel / weight).clamp(0.0, 255.0) }
  sum
}

fn to_point(shade: Color) -> Point {
  [F64(color.red(shade)), F64(color.green(shade)), F64(color.blue(shade))]
}

fn to_byte(channel: F64) -> u8 {
  u8(channel.round().to_int(0, 255) else panic("a channel is in range"))
}

fn to_color(point: Point) -> Color {
  color.rgb(to_byte(point[0]), to_byte(point[1]), to_byte(point[2]))
}

// A pinned color stays where it is, and a color that no pixel uses is dropped.
pub fn refit(job: Job, palettes: [Palette], coats: [Coat]) -> Layout {
  choices = coats.map(coat => coat.palette)
  members = fitting.members(job, choices)
  pulls = parallel.filled_by(
    palettes.size,
    number => gather_pulls(job, coats, members[number], palettes[number].size),
  )

  pins = job.locks.all_pins(choices, job.palette_count)

  var points = palettes.map(colors => colors.map(to_point))
  for _ in 0..sweeps {
    for number, slots in pulls {
      for slot, on_slot in slots {
        if on_slot.pixels.count > 0 and not pins[number].has(palettes[number][slot]) {
          points[number][slot] = balance(on_slot, points, job.seam_weight)
        }
      }
    }
  }

  var refitted = List<Palette>()
  for number, slots in pulls {
    var colors = List<Color>()
    for slot, on_slot in slots {
      if on_slot.pixels.count > 0 { colors.push(to_color(points[number][slot])) }
    }

    refitted.push(palette.tidied(colors))
  }

  Layout { palettes: refitted, choices }
}
