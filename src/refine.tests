import ./color { Pixel }
import ./fitting
import ./layout { SeamWeight }
import ./samples

fn refined_gradient(seam_weight: SeamWeight) -> Refined {
  job = samples.job_of(4, [samples.gradient(24, 24)], 4, 4, seam_weight)
  refine(job, fitting.layout_by_color(job), 20)
}

test "weighing the seams makes them smaller" {
  sheet = samples.sheet_of(4, [samples.gradient(24, 24)])
  (ignored, weighed) = (refined_gradient(0), refined_gradient(2))
  expect weighed.layout.score(sheet, 2).seam_error
    < ignored.layout.score(sheet, 2).seam_error * 3 / 4
}

test "more rounds never give a worse result" (
  seed: u32,
  inks: [Pixel; 9],
  weight: SeamWeight,
  rounds: u8,
) {
  job = samples.job_of(2, [samples.speckled(seed, inks)], 3, 3, weight)
  start = fitting.layout_by_color(job)
  (fewer, more) = (refine(job, start, rounds % 8), refine(job, start, rounds % 8 + 1))
  expect more.penalties.first_items(fewer.penalties.size) == fewer.penalties
  expect penalty_of(job, more.layout) <= penalty_of(job, fewer.layout)
  expect fewer.rounds_tried <= rounds % 8
}

test "rounds find a use for a palette that no tile has" {
  job = samples.job_of(1, [samples.row_of([0, 50, 100, 150])], 2, 2)
  refined = refine(job, Layout { palettes: [[25, 125], [0xffffff]], choices: [0, 0, 0, 0] }, 100)
  expect refined.penalties.last() == 0
}
