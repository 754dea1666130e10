// The whole search: every start, when it's tried, and which result is kept.
//
// A *plan* is a layout in 8-bit colors that may still break the rules of --depth or --share. A
// *start* is a plan that has been made to follow them, so that rounds can refine it. Every run has
// the usual start. Rounds only make small changes, so they can't find the way from there to what
// some sorts of pixel art need, and those sorts get extra starts.
import parallel
import ./drawings
import ./gamut
import ./inspection
import ./job { Job }
import ./layout { Layout }
import ./planning
import ./recoloring
import ./refine { Refined }
import ./scoring { penalty_of, true_penalty }
import ./settling
import ./strays { Guess }
import ./tailoring

// This is the default for --rounds, and how many go into making a plan. That doesn't follow the
// option, since a start that changed with it could let more rounds give a worse result.
pub const default_rounds = 100

// Whether `refine` returned this result, for this job and this many rounds. Then its first penalty
// is the true one of the start that `refine` was given, and its layout is better than that start,
// or is that start.
pub spec fn is_refined_from_a_start(job: Job, max_rounds: Size, outcome: Refined) -> Bool {
  any refine.refine(own, start, rounds) returned refined {
    (identical(own, job) and rounds == max_rounds and refined == outcome)
      and outcome.penalties.first() == true_penalty(job, start)
      and (true_penalty(job, outcome.layout) < true_penalty(job, start) or outcome.layout == start)
  }
}

// Refines the usual start, and each extra one that's better. It returns the best result, so an
// extra start can't make a run worse. `first` is the job's first plan, and no picture may have more
// kinds than the limit.
pub fn best_layout(job: Job, first: Layout, max_rounds: Size) -> Refined {
  proved require job.locks.can_be_shown(job.depth)
  claim result.layout.suits(job.depth)
  claim if job.is_met_by(first) { job.is_met_by(result.layout) }
  claim is_refined_from_a_start(job, max_rounds, result)

  // The result's penalty is the last of a list in which each is lower than the one before.
  claim result.penalties.size > 0 and result.penalty() == true_penalty(job, result.layout)
  claim every i in 1..result.penalties.size { result.penalties[i] < result.penalties[i - 1] }

  usual = usual_start(job, first, max_rounds)
  to_beat = penalty_of(job, usual)
  extras = if to_beat == 0 { [] } else { extra_starts(job, first, max_rounds) }
  if extras.first_where(extra => penalty_of(job, extra) == 0) is some(exact) {
    return refine.refine(job, exact, max_rounds)
  }

  var best = refine.refine(job, usual, max_rounds)
  for extra in extras {
    if penalty_of(job, extra) >= to_beat { continue }
    refined = refine.refine(job, extra, max_rounds)
    if rank_of(refined) < rank_of(best) { best = refined }
  }

  best
}

// Of two exact results, the sooner wins. So more rounds never change one, nor how it rounds.
fn rank_of(refined: Refined) -> (Int, Int) {
  (refined.penalty(), if refined.penalty() == 0 { refined.rounds_tried } else { 0 })
}

pub fn usual_start(job: Job, first: Layout, max_rounds: Size) -> Layout {
  proved require job.locks.can_be_shown(job.depth)
  claim result.suits(job.depth)
  claim if job.is_met_by(first) { job.is_met_by(result) }

  // At 8 bits it's just the first plan, since rounding changes nothing.
  if job.depth == gamut.full_depth { return settling.round_then_settle(job, first) }

  // Art in the display's own colors may only be made exact by rounds, which have to run at 8 bits
  // since they may pass through other colors. The last of the extra plans also searches at 8 bits,
  // but this is the short way: it refines just the first plan, and if that's exact then no other
  // plan is made. Where the two find different exact layouts, this is the one that's saved.
  if job.tiles_fit_display() {
    full = Job { ..job, depth: gamut.full_depth }
    refined = refine.refine(full, settling.settle(full, first), max_rounds)
    rounded = settling.round_then_settle(job, refined.layout)
    if penalty_of(job, rounded) == 0 { return rounded }
  }

  // Below 8 bits, rounds stall early, since a color only moves if it gains from a whole level's
  // step. So they start from what the artist would get by rounding an 8-bit run's palettes. Merging
  // tiles in that run would more than double the time, and gain about 1%.
  unshared = Job { ..job, depth: gamut.full_depth, sharing: none }
  settling.round_then_settle(job, refine.refine(unshared, first, default_rounds).layout)
}

// These are only made if the usual start isn't exact.
fn extra_starts(job: Job, first: Layout, max_rounds: Size) -> List<Layout> {
  proved require job.locks.can_be_shown(job.depth)
  claim every start in result { start.suits(job.depth) and job.is_met_by(start) }

  var starts = List<Layout>()
  for plan in extra_plans(job, first, max_rounds) { _ = starts.push_unique(start_from(job, plan)) }
  starts
}

// Their order breaks ties.
fn extra_plans(job: Job, first: Layout, max_rounds: Size) -> List<Layout> {
  proved require job.locks.can_be_shown(job.depth)

  var plans = List<Layout>()

  // Recolored art that's over --max-tiles gets palettes that are lined up.
  if job.has_few_colors() and recoloring.plan_for(job) is some(plan) { plans.push(plan) }

  // Art with stray pixels gets palettes that would be exact without them.
  for found in parallel.map(strays.guesses(job), guess => plan_without_strays(job, guess)) {
    if found is some(plan) { _ = plans.push_unique(plan) }
  }

  // With a palette for each different tile, each gets the one that it would have by itself. With
  // too few mean colors to tell them apart, the palettes are fitted to tiles that are far apart.
  if job.sheet.tile_count() > 1 {
    if tailoring.one_for_each(job, search_alone) is some(plan) {
      plans.push(plan)
    } else if tailoring.has_few_means(job) {
      plans.push(tailoring.far_apart(job, first))
    }
  }

  // Art that's exact at 8 bits gets that result, which is what the artist would round by hand. The
  // usual start's rounds at 8 bits don't cover this, since the art may need rounding, or may only
  // be exact from one of the plans above. So this is the whole search.
  if job.depth < gamut.full_depth and job.has_few_colors() and drawings.are_within_limit(job) {
    at_full_depth = best_layout(Job { ..job, depth: gamut.full_depth }, first, max_rounds)
    if at_full_depth.penalty() == 0 { plans.push(at_full_depth.layout) }
  }

  plans
}

fn plan_without_strays(job: Job, guess: Guess) -> Layout? {
  cleaned = strays.cleaned(job, guess)
  if not cleaned.has_few_colors() { return none }
  recoloring.plan_for(cleaned) else planning.with_every_color(cleaned)
}

// Searches for the layout of a job that has just one tile of a larger one.
fn search_alone(alone: Job, first: Layout) -> Layout {
  alone.locks.refuse_unshowable(alone.depth) catch _ { panic("the whole job's locks can be shown") }
  best_layout(alone, first, default_rounds).layout
}

// Makes an extra plan follow every rule, in the better of two ways.
fn start_from(job: Job, plan: Layout) -> Layout {
  proved require job.locks.can_be_shown(job.depth)
  claim result.suits(job.depth) and job.is_met_by(result)

  plain = inspection.checked(job, settling.round_then_settle(job, plan))
  if job.depth == gamut.full_depth { return plain }
  spaced = settling.settle_then_round(job, plan) else return plain
  if penalty_of(job, spaced) < penalty_of(job, plain) { spaced } else { plain }
}
