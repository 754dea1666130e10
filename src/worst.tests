import ./plain
import ./samples

const heading = "picture\tcolumn\trow\tpalette\tpenalty\tcolor_error\tseam_error\n"

test "the worst tiles come first, and a name can't break the table" {
  job = samples.job_of(1, [samples.row_of([1, 0, 0, 3])], 1, 2)
  layout = Layout { palettes: [[0]], choices: [0, 0, 0, 0] }
  expect table_of(job, layout, ["a\tb"], 3)
    == heading
      + "a\u{fffd}b\t3\t0\t0\t54\t18\t18\na\u{fffd}b\t2\t0\t0\t36\t0\t18\na\u{fffd}b\t0\t0\t0\t6\t2\t2\n"
  expect table_of(job, layout, ["a"], 0) == heading
}

test "the worst tiles are those of the whole sheet, whatever its bands" (seed: u64, count: u8) {
  job = samples.any_job(seed)
  layout = samples.any_layout_with_stand_ins(job, seed)
  scores = plain.tile_scores(job, layout)
  flawed = List.filled_by(scores.size, at => at).filter(at => scores[at].penalty > 0)
  expected = flawed.sorted_by(at => -scores[at].penalty).first_items(count % 20).map(at => {
    tile = job.sheet.tile(at)
    "{tile.picture}\t{tile.column}\t{tile.row}\t"
  })

  lines = table_of(job, layout, ["0", "1"], count % 20).lines()[1..]
  expect lines.size == expected.size
  for i, line in lines { expect line.starts_with(expected[i]) }
}
