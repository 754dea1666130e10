import ./color { Pixel }
import ./samples
import ./scoring

test "tiles of about the same color share a palette" {
  (dark, light) = (Pixel(0x101010), Pixel(0xe0e0e0))
  picture = samples.row_of([dark, dark + 1, light, light + 1, dark + 2, dark, color.transparent])
  layout = first_layout(samples.job_of(2, [picture], palette_count: 2, entries: 4))
  expect layout.choices == [0, 1, 0, 0]
  expect layout.palettes == [[0x101010, 0x101011, 0x101012], [0xe0e0e0, 0xe0e0e1]]
}

test "a picture with nothing in it still gets palettes" {
  layout = first_layout(samples.job_of(2, [samples.row_of([color.transparent])], 2, 2))
  expect layout == Layout { palettes: [[0], [0]], choices: [0] }
}

test "a locked outline doesn't force its tiles into one palette" {
  picture = samples.row_of([0, 0xff0000, 0, 0x00ff00, 0, 0x0000ff])
  layout = first_layout(samples.job_of(2, [picture], 3, 3, locked: [0]))
  expect layout.palettes.sorted() == [[0, 0x0000ff], [0, 0x00ff00], [0, 0xff0000]]
}

test "art that fits is kept exactly, even if its tiles all have the same mean" {
  picture = samples.row_of([0, 100, 40, 60, 100, 0, 60, 40, 50, 50])
  job = samples.job_of(2, [picture], 3, 3)
  expect scoring.score(job.sheet, first_layout(job), 1).penalty == 0
}
