import random
import ./color { Pixel }
import ./samples
import ./scoring

test "tiles of about the same color share a palette" {
  (dark, light) = (Pixel(0x101010), Pixel(0xe0e0e0))
  picture = samples.row_of([dark, dark + 1, light, light + 1, dark + 2, dark, color.transparent])
  layout = first_plan(samples.job_of(2, [picture], palette_count: 2, entries: 4))
  expect layout.choices == [0, 1, 0, 0]
  expect layout.palettes == [[0x101010, 0x101011, 0x101012], [0xe0e0e0, 0xe0e0e1]]
}

test "a picture with nothing in it still gets palettes" {
  layout = first_plan(samples.job_of(2, [samples.row_of([color.transparent])], 2, 2))
  expect layout == Layout { palettes: [[0], [0]], choices: [0] }
}

test "a locked outline doesn't force its tiles into one palette" {
  picture = samples.row_of([0, 0xff0000, 0, 0x00ff00, 0, 0x0000ff])
  layout = first_plan(samples.job_of(2, [picture], 3, 3, locked: [0]))
  expect layout.palettes.sorted() == [[0, 0x0000ff], [0, 0x00ff00], [0, 0xff0000]]
}

test "art that fits is kept exactly, even if its tiles all have the same mean" {
  picture = samples.row_of([0, 100, 40, 60, 100, 0, 60, 40, 50, 50])
  job = samples.job_of(2, [picture], 3, 3)
  expect scoring.score(job.sheet, first_plan(job), 1).penalty == 0
}

type Few = Int where 1 <= it <= 3

// Tries every way to give each set of locked colors a palette.
fn can_be_met(sets: [List<Color>], palette_count: Int, capacity: Int) -> Bool {
  for code in 0..palette_count.pow(sets.size) {
    var held = List.filled(palette_count, Set<Color>())
    for i, set in sets {
      held[code / palette_count.pow(i) % palette_count].extend(set)
    }

    if held.all(colors => colors.size <= capacity) { return true }
  }

  false
}

test "a small job is refused just when its locks can't be met, and names a tile that has some" (
  seed: u64,
  palette_count: Few,
  capacity: Few,
) {
  var rng = random.new(seed), pixels = List<Pixel>()
  for _ in 0..12 { pixels.push(u32(rng.below(8))) }
  locked: List<Color> = [0, 1, 2, 3, 4]
  sets = pixels.chunks(2).map(tile => locked.filter(shade => tile.has(shade)))
  job = samples.job_of(2, [samples.row_of(pixels)], palette_count, capacity + 1, locked: locked)
  _ = first_plan(job) catch unsatisfied {
    expect not can_be_met(sets, palette_count, capacity) and not sets[unsatisfied.tile].is_empty()
    expect unsatisfied.reason
      == if sets.any(set => set.size > capacity) { :too_many_colors } else { :no_room }
    return
  }

  expect can_be_met(sets, palette_count, capacity)
}
