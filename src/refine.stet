// Improves a layout in rounds, and keeps only the rounds that lower its penalty.
import parallel
import ./assigning
import ./gamut { Depth }
import ./job { Job }
import ./layout { Layout }
import ./refitting
import ./scoring { penalty_of, true_penalty }
import ./settling
import ./shaking { Study }
import ./survey
import ./tying

// `penalties` has the penalty of the start, and then of each round that was kept.
pub data Refined { layout: Layout, penalties: List<Int>, rounds_tried: Size }

pub fn Refined.penalty(self) -> Int { @penalties[@penalties.size - 1] }

pub fn refine(job: Job, start: Layout, max_rounds: Size) -> Refined {
  proved require job.locks.can_be_shown(job.depth)

  // The list begins with the true penalty of the start, and ends with that of the result.
  claim result.penalties.size > 0 and result.penalties[0] == true_penalty(job, start)
  claim result.penalties[result.penalties.size - 1] == true_penalty(job, result.layout)

  // Each round that was kept lowered it.
  claim every i in 1..result.penalties.size { result.penalties[i] < result.penalties[i - 1] }

  // So the result is better than the start, or else it's the start itself.
  claim true_penalty(job, result.layout) < true_penalty(job, start) or result.layout == start

  // No round loses a locked color.
  claim if job.is_met_by(start) { job.is_met_by(result.layout) }

  // Nor does any bring in a color that the display can't show, or repeat one in a palette.
  claim if start.suits(job.depth) { result.layout.suits(job.depth) }

  tactics = tactics_for(job)
  var best = start, lowest = penalty_of(job, start), rounds_tried: Size = 0
  var penalties: List<Int> = [lowest], turn: Size = 0, failures_in_a_row = 0, study = Study()
  var ahead = List<Round>(), gambles_lost: Size = 0
  var draft = Layout { palettes: best.palettes, choices: best.choices }
  while rounds_tried < max_rounds and lowest > 0 and failures_in_a_row < tactics.size {
    // The last penalty on the list is the one to beat.
    invariant penalties.size > 0 and penalties[penalties.size - 1] == lowest
    invariant every round in ahead { round.is_judged(job, lowest) }
    invariant every round in ahead { round.layout.suits(job.depth) }
    invariant if job.is_met_by(start) {
      job.is_met_by(best) and job.is_met_by(draft) and every round in ahead { round.meets_job(job) }
    }

    // A round that's rejected leaves the next to start from the same layout. So the more gambles
    // have been lost, the more are tried side by side, which keeps every core busy.
    coming = tactics[turn % tactics.size..]
    if ahead.is_empty() {
      rounds_left = min(max_rounds - rounds_tried, tactics.size - failures_in_a_row)
      count = if coming[0].is_gamble() { min(1 + gambles_lost / 2, rounds_left) } else { 1 }
      is_merged = not best.stand_ins.is_empty()
      ahead = try_together(job, draft, coming.first_items(count), edit study, lowest, is_merged)
    }

    Round { layout: proposed, draft: next_draft, penalty } = ahead.remove(0)
    rounds_tried += 1
    if coming[0].is_gamble() {
      gambles_lost = if penalty < lowest { 0 } else { gambles_lost + 1 }
    }

    // A tactic goes again for as long as it gains half a percent.
    if penalty >= lowest - lowest / 200 { turn += 1 }
    if penalty < lowest {
      (best, lowest, failures_in_a_row) = (proposed, penalty, 0)
      penalties.push(penalty)
      (draft, study, ahead) = (next_draft, Study(), [])
    } else {
      failures_in_a_row += 1
    }
  }

  Refined { layout: best, penalties, rounds_tried }
}

// What a round does before it alternates between assigning and refitting.
type Tactic = nothing | rebuild | regroup | split(strained_rank: Size, spare_rank: Size)

// These are usually rejected. They come last in the list of tactics.
fn Tactic.is_gamble(self) -> Bool { self is :regroup | :split(_, _) }

const split_ranks = [(0, 0), (1, 0), (0, 1), (2, 0), (1, 1), (3, 0), (2, 1), (0, 2)]

fn tactics_for(job: Job) -> List<Tactic> {
  var tactics: List<Tactic> = [:nothing, :rebuild, :regroup]
  for (strained, spare) in split_ranks {
    if strained < job.palette_count and spare < job.palette_count - 1 {
      tactics.push(:split(strained, spare))
    }
  }

  tactics
}

// Tactics work on a draft, in which every pixel has its nearest color. It's the same as the layout,
// unless that had to be brought within --max-tiles.
data Round { layout: Layout, draft: Layout, penalty: Int }

// A round can only seem to win by its true penalty.
spec fn Round.is_judged(self, job: Job, to_beat: Int) -> Bool {
  @penalty >= to_beat or @penalty == true_penalty(job, @layout)
}

spec fn Round.meets_job(self, job: Job) -> Bool { job.is_met_by(@layout) and job.is_met_by(@draft) }

// Returns what each tactic makes of the same draft. `is_merged` says that the layout to beat has
// stand-ins.
fn try_together(
  job: Job,
  layout: Layout,
  tactics: [Tactic],
  edit study: Study,
  to_beat: Int = Int.max_value(),
  is_merged: Bool = false,
) -> List<Round> {
  proved require job.locks.can_be_shown(job.depth)
  claim result.size == tactics.size
  claim every round in result {
    round.is_judged(job, to_beat) and round.layout.suits(job.depth)
  }

  claim if job.is_met_by(layout) {
    every round in result { round.meets_job(job) }
  }

  study.prepare(job, layout, tactics.filter_map(tactic => if tactic is :split(rank, _) {
    rank
  } else {
    none
  }))

  // Merging tiles is slow, and its results vary by more than a draft's smallest gains. So it's only
  // worth doing again for a draft that's better by a thousandth.
  var bar = to_beat
  if is_merged {
    own = layout.estimate(job.sheet, job.seam_weight)
    bar = own - own / 1000
  }

  parallel.map(tactics, tactic => {
    draft = propose(job, layout, tactic, study)

    // The estimate is quicker, and is enough to reject most gambles.
    if (tactic.is_gamble() or is_merged) and draft.estimate(job.sheet, job.seam_weight) >= bar {
      return Round { layout: draft, draft, penalty: to_beat }
    }

    settled = settling.settle(job, draft)
    Round { penalty: penalty_of(job, settled), layout: settled, draft }
  })
}

// A shake makes things worse at first, so it's given time to settle before it's judged.
const steps_after_a_shake = 4

fn propose(job: Job, layout: Layout, tactic: Tactic, study: Study) -> Layout {
  proved require job.locks.can_be_shown(job.depth)
  claim result.suits(job.depth)
  claim if job.is_met_by(layout) { job.is_met_by(result) }

  var shaken = match tactic {
    :nothing => return alternate(job, layout, job.depth)
    :rebuild => shaking.rebuild(job, layout)
    :regroup => shaking.regroup_all(job, layout)
    :split(strained_rank, spare_rank) =>
      shaking.split(job, layout, strained_rank, spare_rank, study)
  }

  // A color can't creep toward a better value if it has to go a whole level at a time. So a gamble
  // settles at 8 bits first.
  if job.depth < gamut.full_depth and tactic.is_gamble() {
    for _ in 0..steps_after_a_shake { shaken = alternate(job, shaken, gamut.full_depth) }
    shaken = shaking.rebuild(job, alternate(job, shaken, job.depth))
  }

  for _ in 0..steps_after_a_shake { shaken = alternate(job, shaken, job.depth) }
  shaken
}

// Assigns the tiles to the palettes, and then refits the palettes to their tiles.
fn alternate(job: Job, take layout: Layout, depth: Depth) -> Layout {
  proved require job.locks.can_be_shown(depth)
  claim result.suits(depth)
  claim if job.is_met_by(layout) { job.is_met_by(result) }

  assigned = assigning.reassign(job, layout)
  var moved = Layout { palettes: take layout.palettes, choices: take assigned.choices }
  var pulls = take assigned.pulls
  if job.sharing is some(sharing) {
    tied = tying.tie(job, sharing, moved.choices)
    if tied != moved.choices {
      moved.choices = tied
      pulls = survey.pulls_of(job, moved)
    }
  }

  moved.palettes = refitting.refit(job, moved, pulls, depth)
  moved
}
