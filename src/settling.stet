// Makes a layout follow the rules of --share.
import ./job { Job }
import ./layout { Layout }
import ./merging
import ./refitting
import ./scoring
import ./sharing { Sharing }
import ./survey
import ./tying

// No picture may have more kinds than the limit. Without --share, the layout stays as it is.
pub fn settle(job: Job, layout: Layout) -> Layout {
  sharing = job.sharing else return layout
  choices = tying.tie(job, sharing, layout.choices)
  merged = merging.merge(job, sharing, Layout { palettes: layout.palettes, choices })
  without_unused(polished(job, sharing, merged))
}

// The palettes were fitted to pixels that could all have their nearest colors. This fits them to
// the shared tiles, and those to them, for as long as that gains half a percent.
fn polished(job: Job, sharing: Sharing, take layout: Layout) -> Layout {
  if layout.stand_ins.is_empty() { return layout }
  var best = layout, lowest = scoring.score(job.sheet, best, job.seam_weight).penalty
  loop {
    palettes = refitting.refit(job, best, survey.pulls_of(job, best))
    proposed = merging.merge(job, sharing, Layout { ..best, palettes })
    penalty = scoring.score(job.sheet, proposed, job.seam_weight).penalty
    if penalty >= lowest { return best }
    if penalty >= lowest - lowest / 200 { return proposed }
    (best, lowest) = (proposed, penalty)
  }
}

// A palette that no tile uses holds only black.
fn without_unused(take layout: Layout) -> Layout {
  var cleared = layout
  for number in 0..cleared.palettes.size {
    if not cleared.choices.has(u8(number)) { cleared.palettes[number] = [0] }
  }

  cleared
}
