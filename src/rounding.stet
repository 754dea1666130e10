// Brings the first layout to the colors that the display can show.
import ./depth
import ./job { Job }
import ./layout { Layout }
import ./palette
import ./refine
import ./settling

// This is the default for --rounds, and how many go into making a start. That doesn't follow the
// option, since a start that changed with it could let more rounds give a worse result.
pub const default_rounds = 100

// Returns the layout that refinement starts from. No picture may have more kinds than the limit.
//
// Below 8 bits, the search stalls early, since a color only moves if it gains from a whole level's
// step. So it starts from what the artist would get by rounding an 8-bit run's palettes.
pub fn starting_layout(job: Job, first: Layout, max_rounds: Size) -> Layout {
  proved require job.locks.can_be_shown(job.depth)
  claim result.suits(job.depth)
  claim if job.is_met_by(first) { job.is_met_by(result) }

  // At 8 bits, rounding changes nothing.
  if job.depth == depth.full { return rounded(job, first) }
  if exact_layout(job, first, max_rounds) is some(exact) { return exact }

  // Merging tiles in these rounds would more than double the time, and gain about 1%.
  unshared = Job { ..job, depth: depth.full, sharing: none }
  rounded(job, refine.refine(unshared, first, default_rounds).layout)
}

// Some art is only made exact by the rounds, as when each of its few tiles has to serve several
// palettes. They may pass through colors that the display can't show, so this runs them at 8 bits.
fn exact_layout(job: Job, first: Layout, max_rounds: Size) -> Layout? {
  proved require job.locks.can_be_shown(job.depth)
  claim if result is some(exact) {
    exact.suits(job.depth) and if job.is_met_by(first) { job.is_met_by(exact) }
  }

  if not could_be_exact(job) { return none }
  full = Job { ..job, depth: depth.full }
  layout = rounded(job, refine.refine(full, settling.settle(full, first), max_rounds).layout)
  if refine.penalty_of(job, layout) == 0 { layout } else { none }
}

fn could_be_exact(job: Job) -> Bool {
  every at in 0..job.sheet.tile_count() {
    colors = job.sheet.colors_where(at, _ => true)
    colors.size <= job.capacity() and colors.all(shade => depth.nearest(job.depth, shade) == shade)
  }
}

pub fn rounded(job: Job, layout: Layout) -> Layout {
  proved require job.locks.can_be_shown(job.depth)
  claim result.suits(job.depth)
  claim if job.is_met_by(layout) { job.is_met_by(result) }

  palettes = layout.palettes.map(colors => palette.rounded(colors, job.depth))
  settling.settle(job, Layout { palettes, choices: layout.choices })
}
