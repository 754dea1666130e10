// Makes a plan or a draft follow the rules of --share and of --depth.
import ./inspection { checked }
import ./job { Job }
import ./layout { Layout }
import ./merging
import ./palette
import ./refitting
import ./scoring { penalty_of }
import ./sharing { Sharing }
import ./spacing
import ./survey
import ./tying

// No picture may have more kinds than the limit. Without --share, the layout stays as it is.
pub fn settle(job: Job, layout: Layout) -> Layout {
  proved require job.locks.can_be_shown(job.depth)
  claim if layout.suits(job.depth) { result.suits(job.depth) }
  claim if job.is_met_by(layout) { job.is_met_by(result) }

  sharing = job.sharing else return layout
  checked(job, without_unused(polished(job, sharing, within_limit(job, sharing, layout))))
}

// Moves each of a plan's colors to the nearest that the display can show, and then settles it.
pub fn round_then_settle(job: Job, plan: Layout) -> Layout {
  proved require job.locks.can_be_shown(job.depth)
  claim result.suits(job.depth)
  claim if job.is_met_by(plan) { job.is_met_by(result) }

  palettes = plan.palettes.map(colors => palette.rounded(colors, job.depth))
  settle(job, Layout { palettes, choices: plan.choices })
}

// Chooses the stored tiles at 8 bits, and then brings the palettes to the display's colors. It
// returns none if the tiles can't keep their indices.
pub fn settle_then_round(job: Job, plan: Layout) -> Layout? {
  claim if result is some(own) { own.suits(job.depth) and job.is_met_by(own) }

  merged = if job.sharing is some(sharing) { within_limit(job, sharing, plan) } else { plan }
  checked(job, try spacing.respaced(job, without_unused(merged)))
}

fn within_limit(job: Job, sharing: Sharing, layout: Layout) -> Layout {
  claim result.palettes == layout.palettes

  choices = tying.tie(job, sharing, layout.choices)
  merging.merge(job, sharing, Layout { palettes: layout.palettes, choices })
}

// The palettes were fitted to pixels that could all have their nearest colors. This fits them to
// the stored tiles, and those to them, for as long as that gains half a percent.
fn polished(job: Job, sharing: Sharing, take layout: Layout) -> Layout {
  proved require job.locks.can_be_shown(job.depth)
  claim if layout.suits(job.depth) { result.suits(job.depth) }

  if layout.stand_ins.is_empty() { return layout }
  var best = layout, lowest = penalty_of(job, best)
  loop {
    palettes = refitting.refit(job, best, survey.pulls_of(job, best), job.depth)
    proposed = merging.merge(job, sharing, Layout { ..best, palettes })
    penalty = penalty_of(job, proposed)
    if penalty >= lowest { return best }
    if penalty >= lowest - lowest / 200 { return proposed }
    (best, lowest) = (proposed, penalty)
  }
}

// A palette that no tile uses holds only black.
fn without_unused(take layout: Layout) -> Layout {
  claim every colors in result.palettes { colors == [0] or layout.palettes.has(colors) }

  var cleared = layout
  for number in 0..cleared.palettes.size {
    if not cleared.choices.has(u8(number)) { cleared.palettes[number] = [0] }
  }

  cleared
}
