// Brings the first layout to the colors that the display can show.
import ./depth
import ./job { Job }
import ./layout { Layout }
import ./palette
import ./refine
import ./settling

// This is the default for --rounds. It doesn't follow that option, since a start that changed with
// it could let more rounds give a worse result.
const rounds_at_full_depth = 100

// Returns the layout that refinement starts from. No picture may have more kinds than the limit.
//
// Below 8 bits, the search stalls early, since a color only moves if it gains from a whole level's
// step. So it starts from what the artist would get by rounding an 8-bit run's palettes.
pub fn starting_layout(job: Job, first: Layout) -> Layout {
  if job.depth == depth.full { return settling.settle(job, first) }

  // Merging tiles in these rounds would more than double the time, and gain about 1%.
  unshared = Job { ..job, depth: depth.full, sharing: none }
  rounded(job, refine.refine(unshared, first, rounds_at_full_depth).layout)
}

fn rounded(job: Job, layout: Layout) -> Layout {
  palettes = layout.palettes.map(colors => palette.rounded(colors, job.depth))
  settling.settle(job, Layout { palettes, choices: layout.choices })
}
