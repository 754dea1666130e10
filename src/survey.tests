import ./plain
import ./refitting
import ./samples

test "the pulls move the colors to where the plain version puts them" (seed: u64) {
  job = samples.any_job(seed)
  layout = samples.any_layout(job, seed)
  expect refitting.refit(job, layout, pulls_of(job, layout)) == plain.refit(job, layout).palettes
}
