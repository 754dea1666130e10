import ./color { Color, Pixel }
import ./layout { SeamWeight }
import ./palette
import ./plain
import ./planning { Unsatisfied, first_plan }
import ./samples

fn refined_gradient(seam_weight: SeamWeight) -> Refined {
  job = samples.job_of(4, [samples.gradient(24, 24)], 4, 4, seam_weight)
  refine(job, first_plan(job), 20)
}

test "weighing the seams makes them smaller" {
  sheet = samples.sheet_of(4, [samples.gradient(24, 24)])
  (ignored, weighed) = (refined_gradient(0), refined_gradient(2))
  expect scoring.score(sheet, weighed.layout, 2).seam_error
    < scoring.score(sheet, ignored.layout, 2).seam_error * 3 / 4
}

test "more rounds never give a worse result" (
  seed: u32,
  inks: [Pixel; 9],
  weight: SeamWeight,
  rounds: u8,
) {
  job = samples.job_of(2, [samples.speckled(seed, inks)], 3, 3, weight)
  start = first_plan(job)
  (fewer, more) = (refine(job, start, rounds % 8), refine(job, start, rounds % 8 + 1))
  expect more.penalties.first_items(fewer.penalties.size) == fewer.penalties
  expect penalty_of(job, more.layout) <= penalty_of(job, fewer.layout)
  expect fewer.rounds_tried <= rounds % 8
}

test "rounds find a use for a palette that no tile has" {
  job = samples.job_of(1, [samples.row_of([0, 50, 100, 150])], 2, 2)
  refined = refine(job, Layout { palettes: [[25, 125], [0xffffff]], choices: [0, 0, 0, 0] }, 100)
  expect refined.penalties.last() == 0
}

type Few = Int where 1 <= it <= 4

// Rejected rounds are covered too, since any of them might have been kept on another picture.
test "after any tactics, each tile's palette has its locked colors" (
  seed: u32,
  inks: [Color; 8],
  locked_count: Few,
  palette_count: Few,
  capacity: Few,
  picks: [u8; 4],
) {
  picture = samples.speckled(seed, inks.map(ink => Pixel(ink)) + [color.transparent])
  locked = inks[..locked_count]
  job = samples.job_of(2, [picture], palette_count, capacity + 1, locked: locked)
  tactics = tactics_for(job)
  var layout = first_plan(job) catch unsatisfied {
    expect unsatisfied.reason is not :gave_up and Set.of(locked).size > job.capacity()
    return
  }

  for pick in picks {
    expect layout.palettes.size == palette_count
    expect layout.palettes.all(colors => colors.size <= job.capacity())
    for at in 0..job.sheet.tile_count() {
      colors = layout.palettes[layout.choices[at]]
      expect locked.all(shade => colors.has(shade) or not job.sheet.pixels(at).has(shade))
    }

    var study = Study()
    layout = try_together(job, layout, [tactics[Int(pick) % tactics.size]], edit study)[0].layout
  }
}

test "the whole search gives the plain version's answers" (seed: u64) {
  set_time_limit(120s)
  job = samples.any_job(seed)
  start = first_plan(job) catch unsatisfied {
    expect plain.first_plan(job) fails Unsatisfied { .. }
    _ = plain.first_plan(job) catch expected { expect unsatisfied == expected }
    return
  }

  expect start == plain.first_plan(job)
  expect refine(job, start, 9) == plain.refine(job, start, 9)
}

test "so it does for a display with fewer bits" (seed: u64) {
  set_time_limit(120s)
  job = samples.at_depth(samples.any_job(seed), 1 + Int(seed % 7))
  first = first_plan(job) catch _ { return }
  start = Layout { ..first, palettes: first.palettes.map(own => palette.rounded(own, job.depth)) }
  expect refine(job, start, 6) == plain.refine(job, start, 6)
}

test "rounds that are tried side by side are judged as if they came in turn" {
  set_time_limit(120s)
  job = samples.job_of(2, [samples.painting(each(u64(1), 2, 3), 12, 10, [])], 5, 3)
  start = first_plan(job)
  expect refine(job, start, 100) == plain.refine(job, start, 100)
}
