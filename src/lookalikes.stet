// Finds the motifs that each one could best share a stored tile with. That doesn't depend on the
// palettes, so it's done once.
import parallel
import ./catalog { Catalog, Entry, Flips }
import ./color { Pixel }
import ./sharing { Mark }
import ./sheet { TileSize }

// A picture's motifs.
pub data Gallery {
  size: TileSize,
  has_flips: Bool,
  pixels: [List<Pixel>],
  marks: [List<Mark>],
  kinds: read Catalog,
}

// A motif's closest few may all share its stored tile already. So it also gets the closest among a
// quarter of its kind, among a quarter of those, and so on.
const closest_of_all = 8
const closest_of_a_sample = 2

// To keep the work in proportion to the motifs, each is compared roughly with those of about the
// same brightness, and in full with just the best of those.
const rough_comparisons = 1024
const full_comparisons_for_each_found = 6

// Returns some others of its kind for each motif, each with the flips that make it most like that
// motif and line up their marks. One motif of each kind is among the lookalikes of all the rest, so
// a kind can always be brought down to one stored tile.
pub fn find(gallery: Gallery) -> List<List<Entry>> {
  sketches = parallel.filled_by(gallery.pixels.size, motif => Sketch.of(gallery, motif))
  var of_kinds = List.filled(gallery.kinds.count(), List<Sketch>())
  for sketch in sketches.sorted_by(sketch => sketch.brightness) {
    of_kinds[gallery.kinds.entries[sketch.motif].number].push(sketch)
  }

  samples = of_kinds.map(samples_of)
  parallel.map(sketches, own => {
    var found = List<Entry>()
    poses = poses_of(gallery, own.motif)
    for i, sample in samples[gallery.kinds.entries[own.motif].number] {
      count = if i == 0 { closest_of_all } else { closest_of_a_sample }
      rivals = roughly_closest(own, sample, count * full_comparisons_for_each_found)
      for entry in closest(gallery, poses, rivals, count) { _ = found.push_unique(entry) }
    }

    found
  })
}

// Each sample has every fourth of the one before. The last is so small that all of it is taken.
fn samples_of(kind: [Sketch]) -> List<List<Sketch>> {
  var samples: List<List<Sketch>> = [copy kind]
  while samples.last() is some(last) and last.size > closest_of_a_sample {
    samples.push(List.filled_by(last.size.ceil_div(4), i => last[4 * i]))
  }

  samples
}

// For each channel, a motif's sum, and how far it leans sideways, upward and along a diagonal.
// Flips change none of these, and they're scaled so that two sketches are no further apart than
// their motifs.
data Sketch { motif: Size, brightness: Int, traits: [[F32; 4]; 3] }

fn Sketch.of(gallery: Gallery, motif: Size) -> Sketch {
  size = gallery.size
  var sums = [[0; 4]; 3]
  for y in 0..size {
    for x, pixel in gallery.pixels[motif][y * size..][..size] {
      (across, down) = ((2 * x + 1 - size).sign(), (2 * y + 1 - size).sign())
      for c, channel in [color.red(pixel), color.green(pixel), color.blue(pixel)] {
        for k, sign in [1, across, down, across * down] { sums[c][k] += sign * channel }
      }
    }
  }

  var traits = [[F32(0); 4]; 3], brightness = 0
  for c, weight in [color.red_weight, color.green_weight, color.blue_weight] {
    brightness += weight * sums[c][0]
    for k in 0..4 {
      traits[c][k] = F32(sums[c][k].abs()) * F32(weight).sqrt() / F32(size)
    }
  }

  Sketch { motif, brightness, traits }
}

inline fn Sketch.distance(self, other: Sketch) -> F32 {
  var sums = [F32(0); 4]
  for c in 0..3 {
    for k in 0..4 {
      gap = @traits[c][k] - other.traits[c][k]
      sums[k] += gap * gap
    }
  }

  (sums[0] + sums[2]) + (sums[1] + sums[3])
}

data Match { distance: F32, entry: Entry }

// Keeps the `count` closest, in order.
inline fn offer(edit best: List<Match>, count: Size, found: Match) {
  if best.size == count {
    if found.distance >= best[count - 1].distance { return }
    _ = best.pop()
  }

  best.insert(best.partition_point(kept => kept.distance <= found.distance), found)
}

// The sample is in order of brightness. It's searched outward from `own`, so the best come early.
simd fn roughly_closest(own: Sketch, sample: [Sketch], count: Size) -> List<Match> {
  middle =
    sample.partition_point(other => (other.brightness, other.motif) < (own.brightness, own.motif))
  var best = List<Match>()
  for step in 0..min(rough_comparisons, 2 * sample.size) {
    other = sample.get(if step % 2 == 0 { middle + step / 2 } else { middle - 1 - step / 2 })
      else continue
    if other.motif == own.motif { continue }
    entry = Entry { number: other.motif, flips: 0 }
    offer(edit best, count, Match { distance: own.distance(other), entry })
  }

  best
}

// A motif, flipped.
data Pose { flips: Flips, pixels: List<Pixel>, marks: List<Mark> }

fn poses_of(gallery: Gallery, motif: Size) -> List<Pose> {
  List.filled_by(catalog.flip_count(gallery.has_flips), flips => Pose {
    flips: u8(flips),
    pixels: catalog.flipped(gallery.pixels[motif], gallery.size, u8(flips)),
    marks: catalog.flipped(gallery.marks[motif], gallery.size, u8(flips)),
  })
}

// The rivals are in order of their rough distances.
simd fn closest(gallery: Gallery, poses: [Pose], rivals: [Match], count: Size) -> List<Entry> {
  var best = List<Match>()
  for rival in rivals {
    if best.size == count and rival.distance >= best[count - 1].distance { break }
    number = rival.entry.number
    var nearest = Match { distance: F32.infinity(), entry: rival.entry }
    for pose in poses {
      distance = F32(apart(pose.pixels, gallery.pixels[number]))
      if distance < nearest.distance and pose.marks == gallery.marks[number] {
        nearest = Match { distance, entry: Entry { number, flips: pose.flips } }
      }
    }

    offer(edit best, count, nearest)
  }

  best.map(found => found.entry)
}

inline fn apart(pixels: [Pixel], others: [Pixel]) -> Int {
  require pixels.size == others.size <= 256 * 256

  var sum = 0
  for i, pixel in pixels {
    red = i32(color.red(pixel)) - i32(color.red(others[i]))
    green = i32(color.green(pixel)) - i32(color.green(others[i]))
    blue = i32(color.blue(pixel)) - i32(color.blue(others[i]))
    error: i32 = color.red_weight * red * red
      + color.green_weight * green * green
      + color.blue_weight * blue * blue
    sum += error
  }

  sum
}
