// Improves a layout in rounds, and keeps only the rounds that lower its penalty.
import ./assigning
import ./job { Job }
import ./layout { Layout }
import ./refitting
import ./shaking { Study }

// `penalties` has the penalty of the first layout, and then of each round that was kept.
pub data Refined { layout: Layout, penalties: List<Int>, rounds_tried: Size }

pub fn penalty_of(job: Job, layout: Layout) -> Int {
  layout.score(job.sheet, job.seam_weight).penalty
}

pub fn refine(job: Job, start: Layout, max_rounds: Size) -> Refined {
  // The list begins with the true penalty of the start, and ends with that of the result.
  claim result.penalties.first() == penalty_of(job, start)
  claim result.penalties.last() == penalty_of(job, result.layout)

  // Each round that was kept lowered it.
  claim every i in 1..result.penalties.size { result.penalties[i] < result.penalties[i - 1] }

  // So the result is better than the start, or else it's the start itself.
  claim penalty_of(job, result.layout) < penalty_of(job, start) or result.layout == start

  tactics = tactics_for(job)
  var best = start, lowest = penalty_of(job, start), rounds_tried: Size = 0
  var penalties: List<Int> = [lowest], turn: Size = 0, failures_in_a_row = 0, study = Study()
  while rounds_tried < max_rounds and lowest > 0 and failures_in_a_row < tactics.size {
    // The last penalty on the list is the one to beat.
    invariant penalties.size > 0 and penalties[penalties.size - 1] == lowest

    proposed = propose(job, best, tactics[turn % tactics.size], edit study)
    penalty = penalty_of(job, proposed)
    rounds_tried += 1

    // A tactic goes again for as long as it gains half a percent.
    if penalty >= lowest - lowest / 200 { turn += 1 }
    if penalty < lowest {
      (best, lowest, failures_in_a_row) = (proposed, penalty, 0)
      penalties.push(penalty)
      study = Study()
    } else {
      failures_in_a_row += 1
    }
  }

  Refined { layout: best, penalties, rounds_tried }
}

// What a round does before it alternates between assigning and refitting.
type Tactic = nothing | rebuild | regroup | split(strained_rank: Size, spare_rank: Size)

const split_ranks = [(0, 0), (1, 0), (0, 1), (2, 0), (1, 1), (3, 0), (2, 1), (0, 2)]

fn tactics_for(job: Job) -> List<Tactic> {
  var tactics: List<Tactic> = [:nothing, :rebuild, :regroup]
  for (strained, spare) in split_ranks {
    if strained < job.palette_count and spare < job.palette_count - 1 {
      tactics.push(:split(strained, spare))
    }
  }

  tactics
}

// A shake makes things worse at first, so it's given time to settle before it's judged.
const steps_after_a_shake = 4

fn propose(job: Job, layout: Layout, tactic: Tactic, edit study: Study) -> Layout {
  var shaken = match tactic {
    :nothing => return alternate(job, layout)
    :rebuild => shaking.rebuild(job, layout)
    :regroup => shaking.regroup_all(job, layout)
    :split(strained_rank, spare_rank) =>
      shaking.split(job, layout, strained_rank, spare_rank, edit study)
  }

  for _ in 0..steps_after_a_shake { shaken = alternate(job, shaken) }
  shaken
}

// Assigns the tiles to the palettes, and then refits the palettes to their tiles.
fn alternate(job: Job, take layout: Layout) -> Layout {
  assigned = assigning.reassign(job, layout)
  var moved = layout
  moved.choices = take assigned.choices
  moved.palettes = refitting.refit(job, moved, assigned.pulls)
  moved
}
