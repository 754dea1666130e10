import random
import ./generated { mirrored }
import ./picture { Picture }
import ./planning
import ./samples

fn settled_penalty(picture: Picture, palette_count: Int, max_tiles: Int) -> Int {
  job = samples.shared(samples.job_of(4, [picture], palette_count, 16), max_tiles)
  penalty_of(job, settle(job, planning.first_plan(job)))
}

test "more tiles give a lower penalty" {
  penalties =
    [1, 4, 16, 64].map(max_tiles => settled_penalty(samples.gradient(48, 48), 4, max_tiles))
  expect every i in 1..penalties.size { penalties[i] < penalties[i - 1] }
}

test "copies of a tile are merged, though each is mirrored and has its own flaw" (seed: u64) {
  var rng = random.new(seed)
  inks: List<u32> = [0x202020, 0xc04040, 0x40c040, 0xe0e0e0]
  originals = List.filled_by(12, _ => List.filled_by(16, _ => inks[rng.below(4)]))
  tiles = List.filled_by(100, _ => {
    var tile = mirrored(originals[rng.below(12)], 4, rng.below(4))
    tile[rng.below(16)] += 1
    tile
  })

  // Drawn from the 12 originals, a tile would be one level of blue out in one pixel, which has at
  // most two seams.
  picture = Picture.drawn(40, 40, (x, y) => tiles[y / 4 * 10 + x / 4][y % 4 * 4 + x % 4])
  expect settled_penalty(picture, 1, 12) <= 100 * (2 + 2 * 2 * 2)
}
