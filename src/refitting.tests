import ./assigning
import ./plain
import ./samples
import ./window { Window, unusual }

fn refitted(job: Job, layout: Layout) -> List<Palette> {
  var pulls = Pulls(layout.palettes), brushes = layout.brushes()
  for picture in 0..job.sheet.frames.size {
    tiles = job.sheet.tiles_of(picture)
    var window = Window<unusual>(tiles, brushes)
    for row in 0..tiles.rows {
      choices = layout.choices[tiles.first + row * tiles.columns..][..tiles.columns]
      window.paint(row, choices)
      window.tally(row, choices, edit pulls)
      window.link(row, edit pulls.links)
    }
  }

  refit(job, layout, pulls, job.depth)
}

test "with no seams, each color moves to the mean of its pixels, and unused ones go" {
  job = samples.job_of(4, [samples.row_of([10, 20, 100, 110])], 2, 4)
  expect refitted(job, Layout { palettes: [[0, 90, 255], [7]], choices: [0] }) == [[15, 105], [0]]
}

test "a seam pulls the colors on its two sides together" {
  // The ramp has no step to speak of where the two tiles meet.
  picture = samples.row_of([0, 60, 60, 120])
  layout = Layout { palettes: [[0], [0]], choices: [0, 1] }
  expect refitted(samples.job_of(2, [picture], 2, 2, seam_weight: 0), layout) == [[30], [90]]
  expect refitted(samples.job_of(2, [picture], 2, 2, seam_weight: 1), layout) == [[45], [75]]
}

test "a step that the artist drew stays" {
  job = samples.job_of(1, [samples.row_of([0x102030, 0xf0a060])], 2, 2, seam_weight: 100)
  layout = Layout { palettes: [[0x102030], [0xf0a060]], choices: [0, 1] }
  expect refitted(job, layout) == layout.palettes
}

test "a locked color stays, and pulls the color across its seam" {
  job = samples.job_of(2, [samples.row_of([0, 60, 60, 120])], 2, 2, seam_weight: 1, locked: [0])
  expect refitted(job, Layout { palettes: [[0], [90]], choices: [0, 1] }) == [[0], [60]]
}

test "colors move to the display's levels, and two that meet become one" {
  job = samples.job_of(4, [samples.row_of([10, 20, 100, 110])], 1, 5)
  expect refitted(samples.at_depth(job, 3), Layout { palettes: [[0, 100, 110]], choices: [0] })
    == [[0, 109]]
}

test "a color allows for where the one across its seam was rounded to" {
  // Rounded one by one, they'd be 36 and 73, with a step that the artist didn't draw.
  job = samples.job_of(2, [samples.row_of([0, 60, 60, 120])], 2, 2, seam_weight: 100)
  expect refitted(samples.at_depth(job, 3), Layout { palettes: [[45], [75]], choices: [0, 1] })
    == [[73], [73]]
}

test "the colors go where the plain version puts them, after tiles have moved" (seed: u64) {
  job = samples.at_depth(samples.any_job(seed), each(8, 1 + Int(seed % 7)))
  before = samples.any_layout(job, seed)
  assigned = assigning.reassign(job, before)
  after = Layout { palettes: before.palettes, choices: assigned.choices }
  expect refit(job, after, assigned.pulls, job.depth) == plain.refit(job, after, job.depth).palettes
}
