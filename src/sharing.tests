import ./samples

fn crowding(pictures: [List<Pixel>], has_flips: Bool, max_tiles: TileLimit) -> Crowded? {
  job = samples.job_of(2, pictures.map(pixels => samples.row_of(pixels)), 1, 4, locked: [7, 8])
  Sharing(job.sheet, job.locks, has_flips, max_tiles).refuse_crowding(job.sheet) catch e {
    return e
  }

  none
}

test "a kind is told by where its transparent pixels are, and by which locked colors are where" {
  clear = Pixel(color.transparent)
  pixels: List<Pixel> = [1, 2, 1, 2, 3, 4, 7, 1, 2, 7, 8, 1, clear, 1, 5]
  expect crowding([pixels], true, 4) is none
  expect crowding([pixels], true, 3) == Crowded { tile: 6, kind_count: 4 }
  expect crowding([pixels], true, 1) == Crowded { tile: 3, kind_count: 4 }
  expect crowding([pixels], false, 6) is none
  expect crowding([pixels], false, 2) == Crowded { tile: 4, kind_count: 6 }
}

test "each picture has its own limit, and the first that's over it is named" {
  expect crowding([[7, 1], [8, 1]], true, 1) is none
  expect crowding([[7, 1], [1, 1, 8, 1], [1, 1, 7, 1, 8, 1]], true, 1)
    == Crowded { tile: 2, kind_count: 2 }
}
