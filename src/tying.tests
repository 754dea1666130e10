import ./samples

test "a motif gets the palette that most of its tiles chose, in its own picture" {
  pictures = [samples.row_of([5, 6, 5, 5, 6]), samples.row_of([5])]
  job = samples.job_of(1, pictures, 4, 2)
  expect tie(job, Sharing(job.sheet, job.locks, true, 9), [0, 1, 2, 2, 3, 3]) == [2, 1, 2, 2, 1, 3]
}
