// The whole search. Rounds only make small changes, so they can't find the way from the usual start
// to what some sorts of pixel art need. This gives those sorts starts of their own.
import ./job { Job }
import ./layout { Layout }
import ./recoloring
import ./refine { Refined, penalty_of, true_penalty }
import ./rounding
import ./settling

// Refines the usual start, and each other one that's better. It returns the best result, so another
// start can't make a run worse. No picture may have more kinds than the limit.
pub fn best_layout(job: Job, first: Layout, max_rounds: Size) -> Refined {
  proved require job.locks.can_be_shown(job.depth)
  claim result.layout.suits(job.depth)
  claim if job.is_met_by(first) { job.is_met_by(result.layout) }

  usual = rounding.starting_layout(job, first, max_rounds)
  to_beat = penalty_of(job, usual)
  others = if to_beat == 0 { [] } else { other_starts(job) }
  if others.first_where(start => penalty_of(job, start) == 0) is some(exact) {
    return refine.refine(job, exact, max_rounds)
  }

  var best = refine.refine(job, usual, max_rounds)
  for start in others {
    if penalty_of(job, start) >= to_beat { continue }
    refined = refine.refine(job, start, max_rounds)
    if refined.penalty() < best.penalty() { best = refined }
  }

  best
}

fn other_starts(job: Job) -> List<Layout> {
  proved require job.locks.can_be_shown(job.depth)
  claim every start in result { start.suits(job.depth) and job.is_met_by(start) }

  if not job.has_few_colors() { return [] }
  draft = recoloring.layout_for(job) else return []
  [rounding.rounded(job, draft)]
}
