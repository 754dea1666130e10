// Improves a layout in rounds, and keeps only the rounds that lower its penalty.
import ./assigning
import ./job { Job }
import ./layout { Layout }
import ./refitting

// `penalties` has the penalty of the first layout, and then of each round that was kept.
pub data Refined { layout: Layout, penalties: List<Int>, rounds_tried: Size }

pub fn penalty_of(job: Job, layout: Layout) -> Int {
  layout.score(job.sheet, job.seam_weight).penalty
}

pub fn refine(job: Job, start: Layout, max_rounds: Size) -> Refined {
  // The list begins with the true penalty of the start, and ends with that of the result.
  claim result.penalties.first() == penalty_of(job, start)
  claim result.penalties.last() == penalty_of(job, result.layout)

  // Each round that was kept lowered it.
  claim every i in 1..result.penalties.size { result.penalties[i] < result.penalties[i - 1] }

  // So the result is better than the start, or else it's the start itself.
  claim penalty_of(job, result.layout) < penalty_of(job, start) or result.layout == start

  var best = start, lowest = penalty_of(job, start), rounds_tried: Size = 0
  var penalties: List<Int> = [lowest]
  while rounds_tried < max_rounds and lowest > 0 {
    proposed = alternate(job, best)
    penalty = penalty_of(job, proposed)
    rounds_tried += 1
    if penalty >= lowest { break }
    (best, lowest) = (proposed, penalty)
    penalties.push(penalty)
  }

  Refined { layout: best, penalties, rounds_tried }
}

// Assigns the tiles to the palettes, and then refits the palettes to their tiles.
fn alternate(job: Job, layout: Layout) -> Layout {
  refitting.refit(job, layout.palettes, assigning.reassign(job, layout))
}
