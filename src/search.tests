import random
import ./color { Color, Pixel }
import ./picture { Picture }
import ./sharing { Sharing }
import ./plain
import ./samples
import ./planning

fn is_shown(depth: Int, shade: Color) -> Bool {
  [color.red(shade), color.green(shade), color.blue(shade)].all(
    value => plain.nearest_level(depth, F64(value)) == value
  )
}

fn refined(job: Job, first: Layout, rounds: Size) -> Layout {
  best_layout(job, first, rounds).layout
}

test "at any round, the palettes have different colors that the display can show" (seed: u64) {
  set_time_limit(120s)
  job = samples.at_depth(samples.any_job(seed), 1 + Int(seed % 7))
  first = planning.first_plan(job) catch _ { return }
  for colors in refined(job, first, each(0, 1, 5)).palettes {
    expect Set.of(colors).size == colors.size and colors.all(shade => is_shown(job.depth, shade))
  }
}

test "art that would be exact at 8 bits starts with each pixel's nearest color" {
  pixels: List<Pixel> = [0, 100, 40, 60, 100, 0, 60, 40, 50, 50]
  job = samples.at_depth(samples.job_of(2, [samples.row_of(pixels)], 3, 3), 3)
  expect usual_start(job, planning.first_plan(job), 0).palettes.sorted()
    == [[0, 109], [36], [36, 73]]
}

// A row of tiles, which are drawn from one or two drawings in a few palettes of the display's
// colors.
fn recolored_job(seed: u64) -> Job {
  var rng = random.new(seed)
  (depth, max_tiles, entries) = (1 + rng.below(3), 1 + rng.below(2), 2 + rng.below(3))
  palettes = List.filled_by(3, _ => {
    List.filled_by(entries, _ => gamut.nearest(depth, u32(rng.below(1 << 24))))
  })

  drawings = List.filled_by(max_tiles, _ => List.filled_by(4, _ => rng.below(entries)))
  tiles = List.filled_by(2 + rng.below(6), _ => (rng.below(max_tiles), rng.below(3)))
  picture = Picture.drawn(2 * tiles.size, 2, (x, y) => {
    (drawing, number) = tiles[x / 2]
    palettes[number][drawings[drawing][2 * y + x % 2]]
  })

  job = samples.job_of(2, [picture], 2 + rng.below(5), entries + rng.below(5))
  Job { ..job, depth, sharing: Sharing(job.sheet, job.locks, true, max_tiles) }
}

test "art that's exact at 8 bits is exact on a display that can show it" (seed: u64) {
  set_time_limit(120s)
  job = recolored_job(seed)
  (full, first, rounds) = (Job { ..job, depth: 8 }, planning.first_plan(job), each(0, 3, 100))
  if penalty_of(full, refined(full, first, rounds)) == 0 {
    expect penalty_of(job, refined(job, first, rounds)) == 0
  }
}

test "the usual start is exact at a display's depth if rounds at 8 bits make it so" {
  unshared = samples.job_of(2, [samples.two_colorings()], 4, 6)
  job = Job { ..unshared, depth: 1, sharing: Sharing(unshared.sheet, unshared.locks, true, 1) }
  first = planning.first_plan(job)
  expect penalty_of(job, usual_start(job, first, 0)) > 0
  expect penalty_of(job, usual_start(job, first, 100)) == 0
}
