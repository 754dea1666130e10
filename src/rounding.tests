import ./color { Color, Pixel }
import ./plain
import ./samples
import ./start

fn is_shown(bits: Int, shade: Color) -> Bool {
  [color.red(shade), color.green(shade), color.blue(shade)].all(
    value => plain.nearest_level(bits, F64(value)) == value
  )
}

test "at any round, the palettes have different colors that the display can show" (seed: u64) {
  set_time_limit(120s)
  job = samples.at_depth(samples.any_job(seed), 1 + Int(seed % 7))
  first = start.first_layout(job) catch _ { return }
  for colors in refine.refine(job, starting_layout(job, first), each(0, 1, 5)).layout.palettes {
    expect Set.of(colors).size == colors.size and colors.all(shade => is_shown(job.depth, shade))
  }
}

test "art that would be exact at 8 bits starts with each pixel's nearest color" {
  pixels: List<Pixel> = [0, 100, 40, 60, 100, 0, 60, 40, 50, 50]
  job = samples.at_depth(samples.job_of(2, [samples.row_of(pixels)], 3, 3), 3)
  expect starting_layout(job, start.first_layout(job)).palettes.sorted()
    == [[0, 109], [36], [36, 73]]
}
