import random
import ./color { Color, Pixel }
import ./generated
import ./plain
import ./planning
import ./samples

fn is_shown(depth: Int, shade: Color) -> Bool {
  [color.red(shade), color.green(shade), color.blue(shade)].all(
    value => plain.nearest_level(depth, F64(value)) == value
  )
}

fn refined(job: Job, first: Layout, rounds: Size) -> Layout {
  best_layout(job, first, rounds).layout
}

// A row of tiles, from one or two drawings in three colorings. Those have the display's colors, in
// any order.
fn recolored_job(seed: u64) -> Job {
  var rng = random.new(seed)
  (depth, max_tiles, entries) = (1 + rng.below(3), 1 + rng.below(2), 2 + rng.below(3))
  colorings = List.filled_by(3, _ => {
    List.filled_by(entries, _ => gamut.nearest(depth, u32(rng.below(1 << 24))))
  })

  drawings = List.filled_by(max_tiles, _ => List.filled_by(4, _ => rng.below(entries)))
  picture =
    generated.picture_of(edit rng, drawings, colorings, 2 + rng.below(6), 1, has_mirrors: false)
  job = samples.job_of(2, [picture], 2 + rng.below(5), entries + rng.below(5))
  samples.shared(Job { ..job, depth }, max_tiles)
}

test "at any round, the palettes have different colors that the display can show" (seed: u64) {
  set_time_limit(120s)
  job = samples.at_depth(samples.any_job(seed), 1 + Int(seed % 7))
  first = planning.first_plan(job) catch _ { return }
  for colors in refined(job, first, each(0, 1, 5)).palettes {
    expect Set.of(colors).size == colors.size and colors.all(shade => is_shown(job.depth, shade))
  }
}

test "art that would be exact at 8 bits starts with each pixel's nearest color" {
  pixels: List<Pixel> = [0, 100, 40, 60, 100, 0, 60, 40, 50, 50]
  job = samples.at_depth(samples.job_of(2, [samples.row_of(pixels)], 3, 3), 3)
  expect usual_start(job, planning.first_plan(job), 0).palettes.sorted()
    == [[0, 109], [36], [36, 73]]
}

test "art that's exact at 8 bits is exact on a display that can show it" (seed: u64) {
  set_time_limit(120s)
  job = recolored_job(seed)
  (full, first, rounds) = (Job { ..job, depth: 8 }, planning.first_plan(job), each(0, 3, 100))
  if penalty_of(full, refined(full, first, rounds)) == 0 {
    expect penalty_of(job, refined(job, first, rounds)) == 0
  }
}

test "the usual start is exact at a display's depth if rounds at 8 bits make it so" {
  job = samples.shared(samples.at_depth(samples.job_of(2, [samples.two_colorings()], 4, 6), 1), 1)
  first = planning.first_plan(job)
  expect penalty_of(job, usual_start(job, first, 0)) > 0
  expect penalty_of(job, usual_start(job, first, 100)) == 0
}
