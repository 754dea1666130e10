// Each of these draws art from hidden palettes and tiles, so it knows of a good answer. The search
// has to do as well.
import random
import ./color { Color, Pixel }
import ./generated {
  Recolored, by_hand, each_channel, goes_dark_to_light, lightness, random_coloring, recolored, size,
  with_strays,
}
import ./job { Job }
import ./picture { Picture }
import ./planning
import ./refine
import ./samples
import ./scoring
import ./search
import ./sheet { Edge }

fn converted(job: Job) -> refine.Refined { search.best_layout(job, planning.first_plan(job), 100) }

fn penalty(job: Job) -> Int { scoring.penalty_of(job, converted(job).layout) }

// It has a palette for each coloring and a tile for each drawing, and often more room than that.
fn job_for(art: Recolored, edit rng: random.Rng) -> Job {
  palette_count = art.colorings.size + [0, 1, 4][rng.below(3)]
  entries = art.colorings[0].size + 1 + [0, 1, 9, 200][rng.below(4)]
  samples.shared(samples.job_of(size, art.pictures, palette_count, entries), art.drawing_count)
}

// The penalty, by README.md, of drawing the job's pictures as these.
fn penalty_if_drawn(job: Job, pictures: [Picture]) -> Int {
  (sheet, drawn) = (job.sheet, samples.sheet_of(size, pictures))
  var sum = 0
  for at in 0..sheet.tile_count() {
    (own, shown) = (sheet.pixels(at), drawn.pixels(at))
    for i, pixel in own { sum += color.shift(pixel, shown[i]).strength() }
    for edge in [Edge.left, Edge.top] {
      other = sheet.neighbor(at, edge) else continue
      sheet.each_pair(edge, (here, there) => {
        across = sheet.pixels(other)[there]
        if own[here] == color.transparent or across == color.transparent { return }
        step = color.shift(drawn.pixels(other)[there], shown[here])
        sum += job.seam_weight * step.minus(color.shift(across, own[here])).strength()
      })
    }
  }

  sum
}

// Each tile has some colors of one of a few palettes, which overlap and are full.
fn full_palettes(edit rng: random.Rng, palette_count: Int, entries: Int) -> Picture {
  inks = random_coloring(edit rng, entries * (2 + rng.below(4)), false)
  palettes = List.filled_by(palette_count, _ => rng.sample(inks, entries))
  (columns, rows) = (2 + rng.below(8), 2 + rng.below(8))
  tiles = List.filled_by(columns * rows, _ => {
    rng.sample(palettes[rng.below(palette_count)], 1 + rng.below(entries))
  })

  Picture.drawn(size * columns, size * rows, (x, y) => {
    colors = tiles[y / size * columns + x / size]
    colors[(x % size + y % size * size) % colors.size]
  })
}

fn repainted(pictures: [Picture], change: fn(Color) -> Color) -> List<Picture> {
  pictures.map(picture => Picture {
    ..picture,
    pixels: picture.pixels.map(pixel => if pixel == color.transparent {
      pixel
    } else {
      Pixel(change(pixel))
    }),
  })
}

// Each pixel has its opposite, so the tile's mean is the same gray whatever its hue.
fn balanced_tile(edit rng: random.Rng, hue: [Int]) -> List<Pixel> {
  List.filled_by(size * size / 2, _ => rng.below(101)).flat_map(reach => {
    List.filled_by(2, side => {
      channels = hue.map(lean => u8(128 + (2 * side - 1) * lean * reach / 100))
      Pixel(color.rgb(channels[0], channels[1], channels[2]))
    })
  })
}

fn random_hue(edit rng: random.Rng) -> List<Int> { List.filled_by(3, _ => rng.between(-127, 127)) }

fn side_by_side(tiles: [List<Pixel>]) -> Picture {
  Picture.drawn(size * tiles.size, size, (x, y) => tiles[x / size][y * size + x % size])
}

test "recolored art is exact if there's a palette for each coloring and a tile for each drawing" (
  seed: u64,
) {
  set_time_limit(120s)
  var rng = random.new(seed)
  art = recolored(edit rng)
  expect penalty(job_for(art, edit rng)) == 0
}

test "stray pixels cost no more than drawing the art without them" (seed: u64) {
  set_time_limit(120s)
  var rng = random.new(seed)
  (palette_count, entries) = (1 + rng.below(5), 2 + rng.below(5))
  art = full_palettes(edit rng, palette_count, entries)
  locked = List.filled_by(rng.below(3), i => Color(art.pixels[i]))
  job = samples.job_of(size, with_strays(edit rng, [art]), palette_count, entries, locked: locked)
  expect penalty(job) <= penalty_if_drawn(job, [art])
}

test "stray pixels cost no more in recolored art, with a tile for each drawing" (seed: u64) {
  set_time_limit(120s)
  var rng = random.new(seed)
  art = recolored(edit rng)
  job = job_for(Recolored { ..art, pictures: with_strays(edit rng, art.pictures) }, edit rng)
  expect penalty(job) <= penalty_if_drawn(job, art.pictures)
}

test "--depth is never worse than rounding exact palettes by hand, if that breaks no rule" (
  seed: u64,
) {
  set_time_limit(120s)
  var rng = random.new(seed)
  (art, depth) = (recolored(edit rng), 1 + rng.below(7))
  job = job_for(art, edit rng)
  palettes = converted(job).layout.palettes
  if palettes.all(colors => goes_dark_to_light(colors.map(shade => by_hand(shade, depth)))) {
    expect penalty(Job { ..job, depth })
      <= penalty_if_drawn(job, repainted(art.pictures, shade => by_hand(shade, depth)))
  }
}

// The art's colors are each less than a level from those of a hidden answer, so rounding them often
// repeats a color or changes their order.
test "if rounding would break a rule, each shade of a coloring still gets a near color" (
  seed: u64,
) {
  set_time_limit(120s)
  var rng = random.new(seed), answers = Map<Color, Color>(), colorings = List<List<Color>>()
  depth = 2 + rng.below(4)
  reach = 255 / (2.pow(depth) - 1) * 3 / 4
  while colorings.size < 3 {
    base = List.filled_by(3, _ => rng.below(256 - 3 * reach))
    answer = List
      .filled_by(4, _ => {
        near = base.map(value => u8(value + rng.below(3 * reach)))
        by_hand(color.rgb(near[0], near[1], near[2]), depth)
      })
      .sorted_by(lightness)
    own = answer.map(shade => each_channel(shade, value => {
      u8((value + rng.between(-reach, reach)).clamp(0, 255))
    }))

    if goes_dark_to_light(answer)
        and goes_dark_to_light(own)
        and not own.any(shade => answers.has(shade)) {
      for i, shade in own { answers[shade] = answer[i] }
      colorings.push(own)
    }
  }

  // Each column has a drawing of all four shades, and each row a coloring.
  ranks =
    List.filled_by(5 * size * size, i => if i % (size * size) < 4 { i % 4 } else { rng.below(4) })
  art = Picture.drawn(5 * size, 3 * size, (x, y) => {
    colorings[y / size][ranks[(x / size * size + y % size) * size + x % size]]
  })

  job = samples.shared(samples.job_of(size, [art], 8, 16, seam_weight: 0), 5)
  expect penalty(Job { ..job, depth })
    <= penalty_if_drawn(job, repainted([art], shade => answers[shade]))
}

// At 5 bits, 4 is halfway between the levels 0 and 8.
test "a shade that's halfway between two levels isn't lost in the darker one" {
  art = Picture.drawn(2 * size, size, (x, y) => if x >= size {
    0x0d0d0d
  } else if y == 0 {
    0
  } else {
    0x040404
  })

  unshared = samples.job_of(size, [art], 1, 3)
  job = each(unshared, samples.shared(unshared, 2))
  expect penalty(Job { ..job, depth: 5 })
    <= penalty_if_drawn(job, repainted([art], shade => by_hand(shade, 5)))
}

test "with a palette for each different tile, art is no worse than converting each by itself" (
  seed: u64,
) {
  set_time_limit(120s)
  var rng = random.new(seed)
  (entries, depth) = (2 + rng.below(6), [8, 8, 4][rng.below(3)])
  tiles = List.filled_by(1 + rng.below(5), _ => {
    if rng.below(3) == 0 {
      List.filled_by(size * size, _ => Pixel(u32(rng.below(1 << 24))))
    } else {
      balanced_tile(edit rng, random_hue(edit rng))
    }
  })

  alone = tiles.map(tile => {
    job = samples.at_depth(samples.job_of(size, [side_by_side([copy tile])], 8, entries), depth)
    layout = converted(job).layout
    layout.slots(job.sheet).map(slot => Pixel(layout.palettes[layout.choices[0]][slot]))
  })

  picks = List.filled_by(2 + rng.below(10), _ => rng.below(tiles.size))
  art = side_by_side(picks.map(tile => tiles[tile]))
  job = samples.at_depth(samples.job_of(size, [art], tiles.size + rng.below(4), entries), depth)
  expect penalty(job) <= penalty_if_drawn(job, [side_by_side(picks.map(tile => alone[tile]))])
}

test "more tiles than palettes start in all of them, even if they all have the same mean" (
  seed: u64,
) {
  set_time_limit(120s)
  var rng = random.new(seed)
  tiles = List.filled_by(12 + rng.below(12), _ => balanced_tile(edit rng, random_hue(edit rng)))
  job = samples.job_of(size, [side_by_side(tiles)], 2 + rng.below(4), 4)
  unrefined = search.best_layout(job, planning.first_plan(job), 0)
  expect Set.of(unrefined.layout.choices).size == job.palette_count
  expect penalty(job) < penalty(Job { ..job, palette_count: 1 })
}

test "with any room or none, no run is worse than the usual start's, or than fewer rounds" (
  seed: u64,
) {
  set_time_limit(120s)
  var rng = random.new(seed)
  art = recolored(edit rng)
  pictures = if rng.below(2) == 0 { art.pictures } else { with_strays(edit rng, art.pictures) }
  at_8 = samples.shared(
    samples.job_of(size, pictures, 1 + rng.below(6), 3 + rng.below(6)),
    1 + rng.below(12),
  )
  job = Job { ..at_8, depth: [8, 8, 3, 5][rng.below(4)] }
  first = planning.first_plan(job)
  var penalties = List<Int>()
  for rounds in [0, 2, 12] {
    usual = refine.refine(job, search.usual_start(job, first, rounds), rounds)
    found = search.best_layout(job, first, rounds).penalty()
    expect found <= usual.penalty()
    penalties.push(found)
  }

  expect penalties.reversed().is_sorted()
}
