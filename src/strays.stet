// Guesses what art looked like before a few of its pixels went astray. A *stray* is a color that
// few pixels have, and that would cost little to replace with a commoner one.
import parallel
import ./color { Color, Pixel }
import ./job { Job }
import ./locks { Locks }
import ./sheet { Sheet, Tiled }

// The new pixels of the tiles that a guess changes.
pub type Guess = Map<Size, List<Pixel>>

// How many pixels a guess may change.
fn allowance(job: Job) -> Int { 16 + job.sheet.tile_count() * job.area() / 100 }

// Each guess leaves every tile with no more colors than a palette holds, and changes no locked or
// transparent pixel.
pub fn guesses(job: Job) -> List<Guess> {
  counts = count_colors(job) else return []
  suspects = suspects_among(job, counts)

  // Trying a guess can take a whole search for exact palettes, so there are only a few.
  lineups = [List<Suspect>()]
    + likeliest_strays(job, suspects, counts.size, suspect => suspect.cost).first_items(2)
    + likeliest_strays(job, suspects, counts.size, suspect => suspect.count).first_items(1)
  var found = List<Guess?>()
  for lineup in lineups {
    parents = Map.of(lineup, suspect => (suspect.shade, suspect.parent))

    // A stray that's further off may be nearest to a color that its tile's palette doesn't have.
    for stays_in_tile in [false, true] { _ = found.push_unique(guess(job, parents, stays_in_tile)) }
  }

  found.filter_map(changes => if changes is some(own) and not own.is_empty() { own } else { none })
}

// The same job, for the art as it was guessed to be. Its motifs are still those of the real art.
pub fn cleaned(job: Job, changes: Guess) -> Job {
  claim result.locks.are_for(result.sheet)

  pictures = job.sheet.frames.map(frame => {
    var pixels = List<Pixel>()
    for at in frame.first_tile..frame.end_tile() {
      pixels.extend(if changes.get(at) is some(own) { own } else { job.sheet.pixels(at) })
    }

    Tiled { width: frame.width, height: frame.height, pixels }
  })

  sheet = Sheet(job.sheet.tile_size, pictures)
  Job { ..job, locks: Locks(sheet, job.locks.colors), sheet }
}

// How many pixels have each color.
type Counts = Map<Color, Int>

fn counts_of(pixels: [Pixel]) -> Counts {
  var counts = Counts()
  for pixel in pixels {
    if pixel != color.transparent { counts.increment(pixel) }
  }

  counts
}

// It returns none if there are too many colors for strays to explain, as in painted art.
fn count_colors(job: Job) -> Counts? {
  var counts = Counts(), excess = 0
  for at in 0..job.sheet.tile_count() {
    own = counts_of(job.sheet.pixels(at))
    for shade, count in own { counts.get_or_insert(shade, 0) += count }
    excess += max(own.size - job.capacity(), 0)
    if max(excess, counts.size - job.palette_count * job.capacity()) > allowance(job) {
      return none
    }
  }

  counts
}

// A color's `parent` is the nearest commoner one, and `cost` is the color error of using that.
data Suspect { shade: Color, count: Int, parent: Color, cost: Int }

// Returns the colors that could be replaced, from the cheapest. A locked one counts as the
// commonest.
fn suspects_among(job: Job, counts: Counts) -> List<Suspect> {
  colors = counts.keys().sorted_by(color.green)
  ranks = colors.map(shade => (job.locks.colors.has(shade), counts[shade], shade))
  found = parallel.filled_by(colors.size, at => suspect_at(colors, ranks, at))
  found.filter_map(suspect => suspect).sorted_by(suspect => suspect.cost)
}

// The colors are in order of their greens, so it looks outward until that alone is too far.
fn suspect_at(colors: [Color], ranks: [(Bool, Int, Color)], at: Size) -> Suspect? {
  (is_locked, count, shade) = ranks[at]
  if is_locked { return none }
  var parent: Color? = none, nearest = Int.max_value()
  for step in [-1, 1] {
    var i = at + step
    while colors.get(i) is some(other) {
      if color.green_weight * color.shift(shade, other).green.pow(2) >= nearest { break }
      distance = color.distance(shade, other)
      if distance < nearest and ranks[i] > ranks[at] { (parent, nearest) = (other, distance) }
      i += step
    }
  }

  Suspect { shade, count, parent: try parent, cost: count * nearest }
}

// The art's own colors measure at least this many times as much as its strays.
const least_jump = 3.0

// Returns lists of the suspects that measure far less than all the rest, from the clearest.
fn likeliest_strays(
  job: Job,
  suspects: [Suspect],
  color_count: Size,
  measure: fn(Suspect) -> Int,
) -> List<List<Suspect>> {
  sorted = suspects.sorted_by(measure)
  var jumps = List<(F64, Size)>(), pixels = 0
  for cut in 1..sorted.size {
    pixels += sorted[cut - 1].count
    if pixels > allowance(job) { break }
    jump = F64(measure(sorted[cut])) / F64(measure(sorted[cut - 1]))
    if jump >= least_jump and color_count - cut <= job.palette_count * job.capacity() {
      jumps.push((jump, cut))
    }
  }

  jumps.sorted_by(pair => -pair.0).map(pair => copy sorted[..pair.1])
}

// `parents` has those of the strays. It returns none if too many pixels would change.
fn guess(job: Job, parents: Map<Color, Color>, stays_in_tile: Bool) -> Guess? {
  var changes = Guess(), changed = 0
  for at in 0..job.sheet.tile_count() {
    own = job.sheet.pixels(at)
    colors = job.sheet.colors(at)
    kept = colors.filter(shade => not parents.has(shade))
    if kept.size == colors.size <= job.capacity() { continue }
    pixels = try trimmed(job, recolored(own, shade => {
      if not parents.has(shade) or not stays_in_tile or kept.is_empty() {
        ancestor(parents, shade)
      } else {
        nearest_of(kept, shade)
      }
    }))

    for i, pixel in pixels { changed += Int(pixel != own[i]) }
    if changed > allowance(job) { return none }
    changes[at] = pixels
  }

  changes
}

// A stray's parent may be a stray too.
fn ancestor(parents: Map<Color, Color>, shade: Color) -> Color {
  var found = shade
  while parents.get(found) is some(parent) { found = parent }
  found
}

// A stray may have a color that's common in other tiles. It then only shows if its own has too
// many.
fn trimmed(job: Job, take pixels: List<Pixel>) -> List<Pixel>? {
  counts = counts_of(pixels)
  excess = counts.size - job.capacity()
  if excess <= 0 { return pixels }
  suspects = suspects_among(job, counts)
  if suspects.size < excess { return none }
  parents = Map.of(suspects[..excess], suspect => (suspect.shade, suspect.parent))
  recolored(pixels, shade => ancestor(parents, shade))
}

fn recolored(pixels: [Pixel], change: fn(Color) -> Color) -> List<Pixel> {
  pixels.map(pixel => if pixel == color.transparent { pixel } else { Pixel(change(pixel)) })
}

fn nearest_of(colors: [Color], wanted: Color) -> Color {
  colors.min_by(shade => color.distance(wanted, shade)) else panic("there are colors")
}
