import ./samples

test "rebuilding replaces only the palettes that it can improve" {
  job = samples.job_of(1, [samples.row_of([10, 20, 200, 50])], 2, 4)
  layout = Layout { palettes: [[15, 200], [50, 99]], choices: [0, 0, 0, 1] }
  expect rebuild(job, layout).palettes == [[10, 20, 200], [50, 99]]
}

test "the palette that's least missed goes to the tiles with the most error" {
  job = samples.job_of(1, [samples.row_of([0, 100, 200, 201, 203])], 3, 2)
  layout = Layout { palettes: [[50], [200], [203]], choices: [0, 0, 1, 1, 2] }
  var study = Study()
  study.prepare(job, layout, [0])
  expect split(job, layout, 0, 0, study)
    == Layout { palettes: [[0], [200], [100]], choices: [0, 2, 1, 1, 1] }
  expect split(job, layout, 0, 1, study).palettes == [[0], [100], [203]]
}

test "a palette that gains a tile gains its locked color" {
  job = samples.job_of(1, [samples.row_of([10, 12])], 2, 2, locked: [10])
  layout = Layout { palettes: [[200], [12]], choices: [0, 1] }
  expect regroup(job, layout, [0]) == Layout { palettes: [[0], [10, 12]], choices: [1, 1] }
}
