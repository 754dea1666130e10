// Chooses a palette for each tile, given the palettes' colors.
import masks
import parallel
import ./job { Job }
import ./judge { Judge }
import ./layout { Layout, Paints }
import ./pulls { Pulls }
import ./rows { lanes }
import ./sheet { Band }
import ./window { Trial, Window, is_usual, unusual, usual }

// Moves each tile to the palette that has the lowest penalty, counting the seams with its
// neighbors. The tiles go in two halves, like the squares of a chessboard, so that a tile's
// neighbors stay as they are while it's judged.
//
// A tile only moves to a palette that already has its locked colors.
pub fn reassign(job: Job, layout: Layout) -> Assigned {
  claim result.choices.size == layout.choices.size and are_allowed(job, layout, 0, result.choices)

  paints = layout.paints(job.sheet)
  parts = parallel.map(
    job.sheet.batches,
    batch => reassign_batch(job, layout, paints, job.sheet.bands[batch.0..batch.1]),
  )

  var choices = copy layout.choices, pulls = Pulls(layout.palettes)
  for part in parts {
    for run in part.runs {
      choices[run.first..run.first + run.choices.size].copy_from(run.choices)
    }

    pulls.merge(part.pulls)
  }

  Assigned { choices, pulls }
}

// Whether each of the tiles from `first` on has stayed, or has moved to a palette with its locked
// colors.
pub spec fn are_allowed(job: Job, layout: Layout, first: Int, choices: [u8]) -> Bool {
  every i, choice in choices { is_allowed(job, layout, first + i, choice) }
}

pub spec fn is_allowed(job: Job, layout: Layout, at: Int, choice: u8) -> Bool {
  layout.choices.get(at) == choice or job.locks.allow(at, layout.palettes, choice)
}

// The tiles' new choices, and what pulls on the palettes' colors once they're made.
pub data Assigned { choices: List<u8>, pulls: Pulls }

// The same for some bands, with a run of choices for each.
data Part { runs: List<Run>, pulls: Pulls }
data Run { first: Size, choices: List<u8> }

fn reassign_batch(job: Job, layout: Layout, paints: Paints, bands: [Band]) -> Part {
  claim every run in result.runs { are_allowed(job, layout, run.first, run.choices) }

  var runs = List<Run>(), pulls = Pulls(layout.palettes)
  for band in bands {
    runs.push(
      if is_usual(job.sheet.tile_size, paints.brushes) {
        reassign_band<usual>(job, layout, paints, band, edit pulls)
      } else {
        reassign_band<unusual>(job, layout, paints, band, edit pulls)
      }
    )
  }

  Part { runs, pulls }
}

// One pass down a band. `choices` is for the picture's tiles from `first_choice` on.
data Sweep<n> {
  job: read Job,
  layout: read Layout,
  paints: read Paints,
  band: read Band,
  window: Window<n>,
  first_choice: Size,
  choices: List<u8>,

  // These are about the half of a row that's being improved.
  penalties: List<Int>,  // by column
  doubts: List<Doubt>,
  floors_of_doubts: List<[F32; lanes]>,
  trials: List<Trial>,
  finalists: List<Finalist>,
}

// A tile whose penalty is above its floors in some of a group's palettes, which are its `rivals`.
data Doubt { column: u32, rivals: u16 }

// A trial that has to be painted in full. `seams` is the part of the penalty that its seams add.
data Finalist { column: u32, number: u8, seams: Int }

// Each half trails the one before by a row, so all of the work is done in one pass. The rows just
// outside the band are worked out again here, to the same result, so that bands needn't wait for
// each other.
fn reassign_band<n>(
  job: Job,
  layout: Layout,
  paints: Paints,
  band: Band,
  edit pulls: Pulls,
) -> Run {
  claim are_allowed(job, layout, result.first, result.choices)

  window = Window<n>(job.sheet.tiles_of(band.picture), paints.brushes)
  (columns, first_tile) = (window.tiles.columns, window.tiles.first)
  (top, bottom) = (max(band.top - 3, 0), min(band.bottom + 2, window.tiles.rows))
  most_trials = columns.ceil_div(2) * min(layout.palettes.size, lanes)
  var sweep = Sweep {
    job,
    layout,
    paints,
    band,
    window,
    first_choice: top * columns,
    choices: copy layout.choices[first_tile + top * columns..first_tile + bottom * columns],
    penalties: List.filled(columns, 0),
    doubts: List.filled(columns, Doubt { column: 0, rivals: 0 }),
    floors_of_doubts: List.filled(columns, [0.0; lanes]),
    trials: List.filled(most_trials, Trial { column: 0, number: 0, contenders: 0, floor: 0.0 }),
    finalists: List.filled(most_trials, Finalist { column: 0, number: 0, seams: 0 }),
  }

  for row in top..band.bottom + 2 {
    invariant identical(sweep.job, job) and identical(sweep.layout, layout)
    invariant sweep.first_tile() == first_tile + top * columns and sweep.is_allowed()

    if row < bottom {
      choices = layout.choices[first_tile + row * columns..][..columns]
      sweep.window.paint(row, choices)
      if band.has_row(row) { sweep.window.tally(row, choices, edit pulls) }
    }

    if max(band.top - 2, 0) <= row - 1 < bottom { sweep.improve_half(row - 1, 0, edit pulls) }

    if max(band.top - 1, 0) <= row - 2 { sweep.improve_half(row - 2, 1, edit pulls) }
    if band.has_row(row - 2) and job.seam_weight > 0 {
      sweep.window.link(row - 2, edit pulls.links)
    }
  }

  start = (band.top - top) * columns
  Run {
    first: first_tile + top * columns + start,
    choices: copy sweep.choices[start..(band.bottom - top) * columns],
  }
}

// The sheet's number for the tile of the first choice.
spec fn Sweep.first_tile<n>(self) -> Int { @window.tiles.first + @first_choice }

spec fn Sweep.is_allowed<n>(self) -> Bool { are_allowed(@job, @layout, @first_tile(), @choices) }

// Moves each tile to the first palette with the lowest penalty, unless its own is as good. Each
// step leaves the next fewer palettes to look at.
fn Sweep.improve_half<n>(edit self, row: Size, half: Size, edit pulls: Pulls) {
  proved require @is_allowed()
  claim @is_allowed() and @first_tile() == (old self).first_tile()

  first = (row + half) % 2
  @find_penalties(row, first)
  for group in 0..@layout.palettes.size.ceil_div(lanes) {
    doubt_count = @find_doubts(row, first, group)
    trial_count = @list_trials(row, group, doubt_count)
    for i in 0..@try_edges(row, trial_count) {
      Finalist { column, number, seams } = @finalists[i]
      at = @window.tiles.first + row * @window.tiles.columns + column
      penalty =
        seams + @paints.brushes.of(number).error(@job.sheet.pixels(at), @job.sheet.outlines[at])
      if penalty < @penalties[column] and @has_locks(at, number) {
        @penalties[column] = penalty
        @move(row, column, number, edit pulls)
      }
    }
  }
}

simd fn Sweep.find_penalties<n>(edit self, row: Size, first: Size) {
  weight = @job.seam_weight
  edit penalties = @penalties[..@window.tiles.columns]
  @window.each_error(row, first, 2, (column, color_error, seam_error) => {
    penalties[column] = color_error + weight * seam_error
  })
}

// Returns how many doubts there are.
simd fn Sweep.find_doubts<n>(edit self, row: Size, first: Size, group: Size) -> Size {
  (columns, tile) = (@window.tiles.columns, row * @window.tiles.columns)
  (choices, penalties) = (@choices[tile - @first_choice..][..columns], @penalties[..columns])
  floors = @paints.floors.along(
    @band.stencils,
    @window.tiles.first + tile - @band.first_stencil,
    columns,
    group,
  )
  palettes = u16((1 << min(@layout.palettes.size - group * lanes, lanes)) - 1)
  edit doubts = @doubts[..]
  edit floors_of_doubts = @floors_of_doubts[..doubts.size]
  var count: Size = 0
  for column in first..columns by 2 {
    (own, limit) = (choices[column], F32(penalties[column]))
    found = floors.of(column)
    own_bit = u16(Int(own / lanes == group)) << (own % lanes)
    rivals = masks.bitmask_x16(k => found[k] < limit) & palettes & ~own_bit
    doubts[count] = Doubt { column: u32(column), rivals }
    floors_of_doubts[count] = found
    count += Int(rivals != 0)
  }

  count
}

// Returns how many trials there are.
simd fn Sweep.list_trials<n>(edit self, row: Size, group: Size, doubt_count: Size) -> Size {
  outlines = @window.tiles.outlines[row * @window.tiles.columns..]
  edit trials = @trials[..]
  var count: Size = 0
  for i, doubt in @doubts[..doubt_count] {
    var left = u64(doubt.rivals)
    (outline, floors) = (outlines[doubt.column], @floors_of_doubts[i])
    while left != 0 {
      lane = masks.first_set_bit(left) % lanes
      left = masks.clear_first_set_bit(left)
      number = u8(group * lanes + lane)
      contenders = @paints.brushes.of(number, true).first.contenders(outline)
      trials[count] = Trial { column: doubt.column, number, contenders, floor: floors[lane] }
      count += 1
    }
  }

  count
}

// The edges are quicker to paint than the whole tile, and they settle nearly every trial. It
// returns how many are left.
simd fn Sweep.try_edges<n>(edit self, row: Size, trial_count: Size) -> Size {
  (weight, penalties) = (@job.seam_weight, @penalties[..])
  edit finalists = @finalists[..]
  var count: Size = 0
  @window.each_seam_error(row, @trials[..trial_count], (trial, seam_error) => {
    seams = weight * seam_error
    finalists[count] = Finalist { column: trial.column, number: trial.number, seams }
    count += Int(trial.floor < F32(penalties[trial.column] - seams))
  })

  count
}

fn Sweep.move<n>(edit self, row: Size, column: Size, number: u8, edit pulls: Pulls) {
  proved require @is_allowed()
  proved require is_allowed(
    @job,
    @layout,
    @window.tiles.first + row * @window.tiles.columns + column,
    number,
  )
  claim @is_allowed() and @first_tile() == (old self).first_tile()

  before = replace(edit @choices[row * @window.tiles.columns + column - @first_choice], number)
  if @band.has_row(row) {
    // Adding to the totals' negatives subtracts from them.
    @window.paint(row, [before], first: column)
    pulls.negate_totals(before)
    @window.tally(row, [before], edit pulls, first: column)
    pulls.negate_totals(before)
  }

  @window.paint(row, [number], first: column)
  if @band.has_row(row) { @window.tally(row, [number], edit pulls, first: column) }
}

fn Sweep.has_locks<n>(self, at: Size, number: u8) -> Bool {
  claim if result { @job.locks.allow(at, @layout.palettes, number) }

  @job.locks.needs(at).all(shade => @layout.palettes[number].has(shade))
}

// Returns new choices for the tiles of palettes that have been replaced. They go by color alone,
// since seams would hold each of them to neighbors that are about to move too.
//
// A tile may move to any palette that has room to pin its locked colors, so the caller has to fit
// the palettes again.
pub fn rehome(job: Job, layout: Layout, replaced: [Int]) -> List<u8> {
  claim result.size == layout.choices.size

  (sheet, paints) = (job.sheet, layout.paints(job.sheet))
  var pins = job.locks.all_pins(layout.choices, job.palette_count)
  is_replaced = List.filled_by(job.palette_count, number => replaced.has(number))
  moves = parallel.map(sheet.bands, band => {
    (first, end) = sheet.span(band)
    var found = List<(u32, u8)>()
    if not layout.choices[first..end].any(choice => is_replaced[choice]) { return found }
    judge = Judge(sheet, band, paints)
    for at in first..end {
      (choice, needs) = (layout.choices[at], job.locks.needs(at))
      if not is_replaced[choice] or sheet.outlines[at].is_clear() { continue }
      sheet.prefetch(min(at + 4, end - 1))
      rival = judge.best_rival(at, choice, judge.error(at, choice), number => {
        needs.is_empty() or pins[number].has_room(needs, job.capacity())
      })

      if rival.number != choice { found.push((u32(at), rival.number)) }
    }

    found
  })

  var choices = layout.choices
  for (at, number) in moves.join([]) {
    needs = job.locks.needs(at)

    // Tiles that moved before this one may have taken the room.
    if not pins[number].has_room(needs, job.capacity()) { continue }
    pins[choices[at]].remove(needs)
    pins[number].add(needs)
    choices[at] = number
  }

  choices
}
