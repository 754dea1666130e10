// Larger changes to the palettes, for when assigning and refitting have stopped helping.
import parallel
import ./assigning
import ./brush { Brushes }
import ./color { Color }
import ./fitting
import ./job { Job }
import ./judge { Judge }
import ./layout { Layout }
import ./palette { Palette }

// Whether some tiles have less color error in one palette than in another.
fn is_closer(job: Job, tiles: [Size], fresh: Palette, current: Palette) -> Bool {
  brushes = Brushes([fresh, current])
  var gain = 0
  job.sheet.each_tile(tiles, at => {
    (pixels, outline) = (job.sheet.pixels(at), job.sheet.outlines[at])
    gain += brushes.of(1).error(pixels, outline) - brushes.of(0).error(pixels, outline)
  })

  gain > 0
}

// Fits each palette to its tiles from scratch, and takes the new colors where they're closer. It's
// the one shake that keeps to the display's colors, so it fills the slots that rounding has freed.
pub fn rebuild(job: Job, layout: Layout) -> Layout {
  claim if job.is_met_by(layout) { job.is_met_by(result) }

  palettes = parallel.filled_by(job.palette_count, number => rebuilt(job, layout, number))
  Layout { palettes, choices: layout.choices }
}

fn rebuilt(job: Job, layout: Layout, number: Size) -> Palette {
  claim result == layout.palettes[number] or fitting.serves(job, layout.choices, number, result)

  (tiles, current) = (fitting.members(layout.choices, number), layout.palettes[number])
  fresh = fitting.fit_tiles(job, tiles, job.depth)
  if is_closer(job, tiles, fresh, current) { fresh } else { current }
}

// What a palette's tiles have in color error, and how much more they'd have without it.
data Worth { error: Int = 0, loss: Int = 0 }

fn worth_of_palettes(job: Job, layout: Layout) -> List<Worth> {
  require layout.palettes.size >= 2

  paints = layout.paints(job.sheet)
  of_bands = parallel.map(job.sheet.bands, band => {
    (judge, (first, end)) = (Judge(job.sheet, band, paints), job.sheet.span(band))
    var totals = List.filled(job.palette_count, Worth {})
    for at in first..end {
      if job.sheet.outlines[at].is_clear() { continue }
      job.sheet.prefetch(min(at + 4, end - 1))
      choice = layout.choices[at]
      error = judge.error(at, choice)
      totals[choice].error += error
      totals[choice].loss += judge.best_rival(at, choice, Int.max_value(), _ => true).error - error
    }

    totals
  })

  List.filled_by(job.palette_count, number => Worth {
    error: of_bands.sum(totals => totals[number].error),
    loss: of_bands.sum(totals => totals[number].loss),
  })
}

// What's been worked out about one layout. Most splits are rejected, so several start from the
// same. `halves` has two palettes for the tiles of each strained rank that's been prepared.
pub type Study { worth: List<Worth> = [], halves: Map<Size, List<Palette>> = Map() }

pub fn Study.new() -> Study { Study {} }

pub fn Study.prepare(edit self, job: Job, layout: Layout, strained_ranks: [Size]) {
  missing = Set.of(strained_ranks).keys().filter(rank => not @halves.has(rank))
  if missing.is_empty() { return }
  if @worth.is_empty() { @worth = worth_of_palettes(job, layout) }
  fitted = parallel.map(missing, rank => fit_halves(job, layout, @strained(rank)))
  for i, halves in take fitted { @halves[missing[i]] = halves }
}

fn Study.ranked(self, key: fn(Worth) -> Int) -> List<Int> {
  List.filled_by(@worth.size, number => number).sorted_by(number => key(@worth[number]))
}

fn Study.strained(self, rank: Size) -> Int { @ranked(worth => -worth.error)[rank] }

// Gives up one palette, so that the tiles of another can be split between two. The strained one is
// ranked from the most error down, and the spare one from the least missed up. The study has to
// have been prepared for that strained rank.
pub fn split(
  job: Job,
  layout: Layout,
  strained_rank: Size,
  spare_rank: Size,
  study: Study,
) -> Layout {
  require strained_rank < job.palette_count, spare_rank < job.palette_count - 1
  claim if job.is_shape_of(layout) { job.is_met_by(result) }

  (strained, halves) = (study.strained(strained_rank), study.halves[strained_rank])
  spare = study.ranked(worth => worth.loss).filter(number => number != strained)[spare_rank]
  var changed = layout
  (changed.palettes[strained], changed.palettes[spare]) = (halves[0], halves[1])
  regroup(job, changed, [strained, spare])
}

fn fit_halves(job: Job, layout: Layout, number: Int) -> List<Palette> {
  tiles = fitting.members(layout.choices, number)
  groups = fitting.group_by_color(job, tiles, 2)
  parallel.filled_by(
    2,
    half => fitting.fit_tiles(job, fitting.members(groups, half).map(i => tiles[i])),
  )
}

// Lets the tiles of the replaced palettes choose again. Those palettes are then fitted to the tiles
// that they have, and so is any other that has gained a tile with a new locked color.
pub fn regroup(job: Job, layout: Layout, replaced: [Int]) -> Layout {
  claim if job.is_shape_of(layout) { job.is_met_by(result) }

  choices = assigning.rehome(job, layout, replaced)
  pinned = job.locks.all_pinned(choices, job.palette_count)
  palettes = parallel.filled_by(job.palette_count, number => {
    regrouped(job, choices, pinned, number, layout.palettes[number], replaced.has(number))
  })

  Layout { palettes, choices }
}

fn regrouped(
  job: Job,
  choices: [u8],
  pinned: [Set<Color>],
  number: Size,
  current: Palette,
  is_replaced: Bool,
) -> Palette {
  proved require every at, choice in choices { job.locks.are_pinned(at, pinned, choice) }
  claim fitting.serves(job, choices, number, result)

  if not is_replaced and pinned[number].all(pin => current.has(pin)) { return current }
  fitting.fit_tiles(job, fitting.members(choices, number))
}

pub fn regroup_all(job: Job, layout: Layout) -> Layout {
  claim if job.is_shape_of(layout) { job.is_met_by(result) }

  regroup(job, layout, List.filled_by(job.palette_count, number => number))
}
