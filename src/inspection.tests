import ./samples

test "a layout fails the check if a palette lacks a locked color, or a stand-in changes one" {
  job = samples.shared(samples.job_of(1, [samples.row_of([7, 9])], 1, 2, locked: [7]), 2)
  good = Layout { palettes: [[7, 8]], choices: [0, 0], stand_ins: [[7], [7]] }
  expect meets_job(job, good)
  expect not meets_job(job, Layout { ..good, palettes: [[8]] })
  expect not meets_job(job, Layout { ..good, stand_ins: [[8], []] })
}

test "without --share, it also fails if a stand-in does more than break a tie" {
  job = samples.job_of(1, [samples.row_of([8])], 1, 3)
  good = Layout { palettes: [[7, 9, 10]], choices: [0], stand_ins: [[9]] }
  expect meets_job(job, good)
  expect not meets_job(job, Layout { ..good, stand_ins: [[each(Color(8), 10)]] })
}
