// Makes a layout follow the rules of --share.
import ./job { Job }
import ./layout { Layout }
import ./merging
import ./tying

// Without --share, the layout stays as it is.
pub fn settle(job: Job, take layout: Layout) -> Layout {
  sharing = job.sharing else return layout
  choices = tying.tie(job, sharing, layout.choices)
  without_unused(merging.merge(job, sharing, Layout { palettes: layout.palettes, choices }))
}

// A palette that no tile uses holds only black.
fn without_unused(take layout: Layout) -> Layout {
  var cleared = layout
  for number in 0..cleared.palettes.size {
    if not cleared.choices.has(u8(number)) { cleared.palettes[number] = [0] }
  }

  cleared
}
