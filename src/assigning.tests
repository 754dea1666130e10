import ./color { Color, Pixel }
import ./display
import ./layout { SeamWeight }
import ./plain
import ./samples
import ./scoring
import ./palette { Palette }

fn choices_after(job: Job, layout: Layout) -> List<u8> { reassign(job, layout).choices }

test "a tile takes a slightly worse color to hide a seam" {
  layout = Layout { palettes: [[10], [17]], choices: [0, 1, 0] }
  picture = samples.row_of([12, 14, 12])
  expect choices_after(samples.job_of(1, [picture], 2, 2, seam_weight: 0), layout) == [0, 1, 0]
  expect Set.of(choices_after(samples.job_of(1, [picture], 2, 2, seam_weight: 1), layout)).size == 1
}

test "reassigning never raises the penalty" (
  seed: u32,
  inks: [Pixel; 5],
  colors: [[Color; 2]; 3],
  weight: SeamWeight,
) {
  job = samples.job_of(2, [samples.speckled(seed, inks)], 3, 3, weight)
  palettes = colors.map(two => Palette(copy two[..]))
  before = Layout { palettes, choices: List.filled_by(job.sheet.tile_count(), at => u8(at % 3)) }
  after = Layout { palettes, choices: choices_after(job, before) }
  expect scoring.score(job.sheet, after, weight).penalty
    <= scoring.score(job.sheet, before, weight).penalty
}

test "a tile doesn't leave for a palette that lacks its locked color" {
  layout = Layout { palettes: [[10], [11, 200]], choices: [0] }
  tile = samples.row_of([10, 200])
  expect choices_after(samples.job_of(2, [tile], 2, 3), layout) == [1]
  expect choices_after(samples.job_of(2, [tile], 2, 3, locked: [10]), layout) == [0]
}

test "two tiles can't both take a palette's last free slot" {
  job = samples.job_of(1, [samples.row_of([10, 12])], 3, 2, locked: [10, 12])
  one_slot = Job { ..job, format: display.Format { entries: 2, has_clear_entry: true } }
  layout = Layout { palettes: [[200], [200], [11]], choices: [0, 1] }
  expect rehome(job, layout, [0, 1]) == [2, 2]
  expect rehome(one_slot, layout, [0, 1]) == [2, 1]
}

test "tiles go where the plain version puts them" (seed: u64) {
  job = samples.any_job(seed)
  layout = samples.any_layout(job, seed)
  expect choices_after(job, layout) == plain.reassign(job, layout)
}
