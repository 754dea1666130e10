import ./plain
import ./refitting
import ./samples
import ./scoring

test "the pulls move the colors to where the plain version puts them" (seed: u64) {
  job = samples.any_job(seed)
  layout = samples.any_layout_with_stand_ins(job, seed)
  expect refitting.refit(job, layout, pulls_of(job, layout), 8)
    == plain.refit(job, layout, 8).palettes
}

test "stand-ins are scored against the originals, as in the plain version" (seed: u64) {
  job = samples.any_job(seed)
  layout = samples.any_layout_with_stand_ins(job, seed)
  slots = layout.slots(job.sheet)
  expect List.filled_by(layout.choices.size, at => tile_score(job, layout, slots, at))
    == plain.tile_scores(job, layout)
  expect scoring.score(job.sheet, layout, job.seam_weight).penalty == plain.penalty_of(job, layout)
}
