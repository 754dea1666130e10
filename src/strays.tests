import ./samples

fn guessed(take pixels: List<Pixel>, locked: [Color] = []) -> List<List<Pixel>> {
  picture = samples.row_of(pixels)
  job = samples.job_of(8, [picture], palette_count: 1, entries: 3, locked: locked)
  guesses(job).map(changes => copy cleaned(job, changes).sheet.pixels(0)[..picture.width])
}

test "a stray gets the nearest commoner color" {
  expect guessed([0, 0, 1, 200, 200]) == [[0, 0, 0, 200, 200]]
}

test "a locked color is never taken for a stray" {
  expect guessed([0, 0, 1, 200, 200], locked: [1]) == [[1, 1, 1, 200, 200]]
}

test "painted art isn't taken for art with strays" {
  expect guesses(samples.job_of(8, [samples.gradient(32, 32)], 8, 16)).is_empty()
}
