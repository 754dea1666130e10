// The whole search. Rounds only make small changes, so they can't find the way from the usual start
// to what some sorts of pixel art need. This gives those sorts starts of their own.
import parallel
import ./depth
import ./drawings
import ./job { Job }
import ./layout { Layout }
import ./recoloring
import ./refine { Refined, penalty_of, true_penalty }
import ./rounding
import ./settling
import ./start
import ./strays
import ./tailoring

// Refines the usual start, and each other one that's better. It returns the best result, so another
// start can't make a run worse. No picture may have more kinds than the limit.
pub fn best_layout(job: Job, first: Layout, max_rounds: Size) -> Refined {
  proved require job.locks.can_be_shown(job.depth)
  claim result.layout.suits(job.depth)
  claim if job.is_met_by(first) { job.is_met_by(result.layout) }

  // The result's penalty is the last of a list in which each is lower than the one before.
  claim result.penalties.size > 0 and result.penalty() == true_penalty(job, result.layout)
  claim every i in 1..result.penalties.size { result.penalties[i] < result.penalties[i - 1] }

  usual = rounding.starting_layout(job, first, max_rounds)
  to_beat = penalty_of(job, usual)
  others = if to_beat == 0 { [] } else { other_starts(job, first, max_rounds) }
  if others.first_where(other => penalty_of(job, other) == 0) is some(exact) {
    return refine.refine(job, exact, max_rounds)
  }

  var best = refine.refine(job, usual, max_rounds)
  for other in others {
    if penalty_of(job, other) >= to_beat { continue }
    refined = refine.refine(job, other, max_rounds)
    if rank_of(refined) < rank_of(best) { best = refined }
  }

  best
}

// Of two exact results, the sooner wins. So more rounds never change one, nor how it rounds.
fn rank_of(refined: Refined) -> (Int, Int) {
  (refined.penalty(), if refined.penalty() == 0 { refined.rounds_tried } else { 0 })
}

fn other_starts(job: Job, first: Layout, max_rounds: Size) -> List<Layout> {
  proved require job.locks.can_be_shown(job.depth)
  claim every other in result { other.suits(job.depth) and job.is_met_by(other) }

  var all = drafts(job)
  if tailoring.layout_for(job, first) is some(draft) { all.push(draft) }
  if job.depth < depth.full and drawings.could_be_exact(job) {
    // This is just the run that the artist would round by hand.
    at_full_depth = best_layout(Job { ..job, depth: depth.full }, first, max_rounds)
    if at_full_depth.penalty() == 0 { all.push(at_full_depth.layout) }
  }

  var starts = List<Layout>()
  for draft in all { _ = starts.push_unique(start_from(job, draft)) }
  starts
}

// Makes a draft follow every rule, in the better of two ways.
fn start_from(job: Job, draft: Layout) -> Layout {
  proved require job.locks.can_be_shown(job.depth)
  claim result.suits(job.depth) and job.is_met_by(result)

  plain = settling.checked(job, rounding.rounded(job, draft))
  if job.depth == depth.full { return plain }
  spaced = settling.settle_and_round(job, draft) else return plain
  if penalty_of(job, spaced) < penalty_of(job, plain) { spaced } else { plain }
}

// Returns layouts that would keep the art exactly at 8 bits, or would but for its stray pixels.
fn drafts(job: Job) -> List<Layout> {
  var found = List<Layout>()
  if job.has_few_colors() and recoloring.layout_for(job) is some(draft) { found.push(draft) }
  for draft in parallel.map(strays.guesses(job), guess => exact_draft(strays.cleaned(job, guess))) {
    if draft is some(own) { _ = found.push_unique(own) }
  }

  found
}

fn exact_draft(job: Job) -> Layout? {
  proved require job.locks.are_for(job.sheet)

  if not job.has_few_colors() { return none }
  recoloring.layout_for(job) else start.exact_layout(job)
}
