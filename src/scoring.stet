// The penalty, as README.md defines it, and the code that's proved to work it out. Rounds are
// judged by this alone, so a slip in the search's own sums can't keep one that makes the picture
// worse.
import parallel
import ./color { Color, Pixel }
import ./grid
import ./job { Job }
import ./layout { Layout, Score, SeamWeight, are_for }
import ./painter { Painter }
import ./palette
import ./sheet { Sheet }

pub spec fn true_penalty(job: Job, layout: Layout) -> Int {
  opaque

  penalty(job.sheet, layout, job.seam_weight)
}

pub spec fn penalty(sheet: Sheet, layout: Layout, seam_weight: Int) -> Int {
  tiles = range_list(0, sheet.tile_count())
  tiles.sum(at => layout.color_error(sheet, at))
    + seam_weight * tiles.sum(at => seam_error(sheet, layout, at))
}

// Adds up the seams on a tile's left and top edges, so every seam counts for just one tile.
pub spec fn seam_error(sheet: Sheet, layout: Layout, at: Int) -> Int {
  opaque

  (frame, size) = (sheet.frame_of(at), sheet.tile_size)
  (column, row) = ((at - frame.first_tile) % frame.columns, (at - frame.first_tile) / frame.columns)
  left = edge_error(sheet, layout, at, at - 1, size - 1, size)
  top = edge_error(sheet, layout, at, at - frame.columns, size * (size - 1), 1)
  (if column > 0 { left } else { 0 }) + (if row > 0 { top } else { 0 })
}

// Along an edge, the pixels are `step` apart, and each touches the one that's `across` further on
// in the other tile.
spec fn edge_error(
  sheet: Sheet,
  layout: Layout,
  at: Int,
  other: Int,
  across: Int,
  step: Int,
) -> Int {
  opaque

  range_list(0, sheet.tile_size)
    .sum(k => pair_error(sheet, layout, other, k * step + across, at, k * step))
}

// The seam error from pixel `there` of one tile to pixel `here` of another.
spec fn pair_error(
  sheet: Sheet,
  layout: Layout,
  other: Int,
  there: Int,
  at: Int,
  here: Int,
) -> Int {
  opaque

  (from, to) = (sheet.pixel(other, there), sheet.pixel(at, here))
  if from == color.transparent or to == color.transparent { return 0 }
  step_error(from, to, layout.shown(sheet, other, there), layout.shown(sheet, at, here))
}

// How far the step that's shown is from the original's.
spec fn step_error(from: Pixel, to: Pixel, shown_from: Pixel, shown_to: Pixel) -> Int {
  opaque

  color.weighed(
    color.red(shown_to) - color.red(shown_from) - (color.red(to) - color.red(from)),
    color.green(shown_to) - color.green(shown_from) - (color.green(to) - color.green(from)),
    color.blue(shown_to) - color.blue(shown_from) - (color.blue(to) - color.blue(from)),
  )
}

pub fn penalty_of(job: Job, layout: Layout) -> Int {
  claim result == true_penalty(job, layout)

  score(job.sheet, layout, job.seam_weight).penalty
}

// There should be enough runs of tiles to keep the cores busy, but each repaints the row above it.
const most_runs = 32
const fewest_pixels_in_a_run = 16_384

// No result depends on the runs. Tests pass `run_size` to have several in a small picture.
pub fn score(sheet: Sheet, layout: Layout, seam_weight: SeamWeight, run_size: Size = 0) -> Score {
  spec tiles = range_list(0, sheet.tile_count())
  claim result.color_error == tiles.sum(at => layout.color_error(sheet, at))
  claim result.seam_error == tiles.sum(at => seam_error(sheet, layout, at))
  claim result.penalty == penalty(sheet, layout, seam_weight)

  (painters, count) = (layout.painters(), sheet.tile_count())
  fewest = fewest_pixels_in_a_run / sheet.area()
  size = if run_size > 0 { run_size } else { max(count / most_runs, fewest) + 1 }
  runs = parallel.filled_by(count.ceil_div(size), run => {
    errors_of(sheet, layout, painters, run * size, min((run + 1) * size, count))
  })

  var colors = 0, seams = 0
  for run, errors in runs {
    invariant colors
      == range_list(0, min(run * size, count)).sum(at => layout.color_error(sheet, at))
    invariant seams
      == range_list(0, min(run * size, count)).sum(at => seam_error(sheet, layout, at))

    (colors, seams) = (colors + errors.0, seams + errors.1)
  }

  Score.of(colors, seams, seam_weight)
}

// A tile's pixels, and their slots in its palette.
data Coat { pixels: [Pixel], slots: [u8], colors: [Color] }

spec fn Coat.is_of(self, sheet: Sheet, layout: Layout, at: Int) -> Bool {
  @pixels.size == sheet.area()
    and @slots.size == @pixels.size
    and @colors == layout.palette_of(at)
    and (every i in 0..@pixels.size { @pixels[i] == sheet.pixel(at, i) })
    and every i in 0..@slots.size {
      @slots[i] == palette.slot_of(layout.palette_of(at), layout.wanted(sheet, at, i))
    }
}

// Whether `slots` has those of the tiles from `from` up to `end`.
spec fn are_painted(slots: [u8], sheet: Sheet, layout: Layout, from: Int, end: Int) -> Bool {
  area = sheet.area()
  every j in 0..(end - from) * area {
    slots.get(j) is some(slot)
      and slot == palette.slot_of(
        layout.palette_of(from + j / area),
        layout.wanted(sheet, from + j / area, j % area),
      )
  }
}

// Returns the color error and the seam error of the tiles from `first` up to `end`.
fn errors_of(
  sheet: Sheet,
  layout: Layout,
  painters: [Painter],
  first: Size,
  end: Size,
) -> (Int, Int) {
  proved require are_for(painters, layout.palettes)
  require first < end
  claim result.0 == range_list(first, end).sum(at => layout.color_error(sheet, at))
  claim result.1 == range_list(first, end).sum(at => seam_error(sheet, layout, at))

  area = sheet.area()
  from = Size(min(max(first - sheet.frame(first).columns, sheet.frame(first).first_tile), first))
  var slots = List<u8>(), own = List.filled(area, u8(0)), colors = 0, seams = 0
  slots.reserve((end - from) * area)
  for at in from..end {
    invariant slots.size == (at - from) * area and are_painted(slots, sheet, layout, from, at)
    invariant colors
      == range_list(first, max(at, first)).sum(tile => layout.color_error(sheet, tile))

    error = layout.paint_tile(sheet, painters, at, edit own)
    if at >= first { colors += error }

    slots.extend(own)
  }

  for at in first..end {
    invariant seams == range_list(first, at).sum(tile => seam_error(sheet, layout, tile))

    seams += seams_of(sheet, layout, slots, from, at)
  }

  (colors, seams)
}

// Returns a tile's seam error. `slots` has those of the tiles from `from` on.
inline fn seams_of(sheet: Sheet, layout: Layout, slots: [u8], from: Size, at: Size) -> Int {
  proved require are_painted(slots, sheet, layout, from, at + 1)
  claim result == seam_error(sheet, layout, at)

  (frame, size) = (sheet.frame(at), sheet.tile_size)
  var error = 0
  if (at - frame.first_tile) % frame.columns > 0 {
    error += edge_error_of(sheet, layout, slots, from, at, at - 1, size - 1, size)
  }

  if (at - frame.first_tile) / frame.columns > 0 {
    error += edge_error_of(sheet, layout, slots, from, at, at - frame.columns, size * (size - 1), 1)
  }

  error
}

inline fn coat_of(sheet: Sheet, layout: Layout, slots: [u8], from: Size, at: Size) -> Coat {
  proved require are_painted(slots, sheet, layout, from, at + 1)
  require from <= at
  claim result.is_of(sheet, layout, at)

  area = sheet.area()

  Coat {
    pixels: sheet.pixels(at),
    slots: slots[(at - from) * area..][..area],
    colors: layout.palettes[layout.choices[at]],
  }
}

// Returns the seam error between a tile and another. `slots` has those of the tiles from `from` on.
inline fn edge_error_of(
  sheet: Sheet,
  layout: Layout,
  slots: [u8],
  from: Size,
  at: Size,
  other: Size,
  across: Size,
  step: Size,
) -> Int {
  proved require other <= at and are_painted(slots, sheet, layout, from, at + 1)
  claim result == edge_error(sheet, layout, at, other, across, step)

  (near, far) =
    (coat_of(sheet, layout, slots, from, at), coat_of(sheet, layout, slots, from, other))
  var error = 0
  for k in 0..sheet.tile_size {
    invariant error == range_list(0, k)
      .sum(j => pair_error(sheet, layout, other, j * step + across, at, j * step))

    (here, there) = (k * step, k * step + across)
    (start, end) = (far.pixels[there], near.pixels[here])
    proof unfold pair_error(sheet, layout, other, there, at, here)
    if start == color.transparent or end == color.transparent { continue }
    error += step_error_of(start, end, far.colors[far.slots[there]], near.colors[near.slots[here]])
  }

  error
}

inline fn step_error_of(from: Pixel, to: Pixel, shown_from: Pixel, shown_to: Pixel) -> Int {
  claim result == step_error(from, to, shown_from, shown_to)

  red = Int(color.red(shown_to)) - color.red(shown_from) - color.red(to) + color.red(from)
  green = Int(color.green(shown_to)) - color.green(shown_from) - color.green(to) + color.green(from)
  blue = Int(color.blue(shown_to)) - color.blue(shown_from) - color.blue(to) + color.blue(from)
  color.red_weight * red * red
    + color.green_weight * green * green
    + color.blue_weight * blue * blue
}
