import ./plain
import ./samples

test "a palette is the same however its pixels are counted in parts" (seed: u64, part_size: u8) {
  job = samples.any_job(seed)
  tiles = List.filled_by(job.sheet.tile_count(), at => Size(at))
  expect quantize.fit(swatches_of(job, tiles, 1 + Int(part_size)), job.capacity())
    == plain.fit(tiles.flat_map(at => copy job.sheet.pixels(at)), job.capacity())
}
