// These read the files of whole runs by README.md's "Sharing tiles", with none of the code that
// shares them.
import random
import ./bundle { Bundle }
import ./color { Color, Pixel }
import ./gamut { Depth }
import ./generated { mirrored }
import ./job { Job }
import ./output
import ./palette
import ./picture { Picture }
import ./plain
import ./planning
import ./png
import ./samples
import ./search
import ./sharing { Sharing }

// Returns the plain square, and then those that count as the same, in the order of their flips.
fn forms(square: [u32], size: Int, has_flips: Bool) -> List<List<u32>> {
  List.filled_by(if has_flips { 4 } else { 1 }, flips => mirrored(square, size, flips))
}

fn class_of(square: [u32], size: Int, has_flips: Bool) -> List<List<u32>> {
  forms(square, size, has_flips).sorted()
}

fn tiles_of(job: Job, picture: Int) -> List<List<u32>> {
  frame = job.sheet.frames[picture]
  List.filled_by(
    frame.columns * frame.rows,
    i => job.sheet.pixels(frame.first_tile + i).map(pixel => u32(pixel)),
  )
}

fn kind_count(job: Job, picture: Int, has_flips: Bool) -> Int {
  Set.of(tiles_of(job, picture).map(tile => {
    exact = tile.map(pixel => if is_exact(job, pixel) { pixel } else { u32.max_value() })
    class_of(exact, job.sheet.tile_size, has_flips)
  })).size
}

fn is_exact(job: Job, pixel: u32) -> Bool {
  pixel == color.transparent or job.locks.colors.has(pixel)
}

// Its tiles are often copies of earlier ones: exact, mirrored, or with one pixel changed.
fn patchwork(edit rng: random.Rng, size: Int, inks: [Pixel]) -> Picture {
  (columns, rows) = (1 + rng.below(7), 1 + rng.below(5))
  var tiles = List<List<u32>>()
  for _ in 0..columns * rows {
    var tile = if tiles.is_empty() or rng.below(3) == 0 {
      List.filled_by(size * size, _ => u32(rng.below(1 << 24)))
    } else {
      mirrored(tiles[rng.below(tiles.size)], size, rng.below(4))
    }

    if rng.below(2) == 0 { tile[rng.below(tile.size)] = inks[rng.below(inks.size)] }
    tiles.push(tile)
  }

  Picture.drawn(columns * size - rng.below(size), rows * size, (x, y) => {
    tiles[y / size * columns + x / size][y % size * size + x % size]
  })
}

// The limit is often just the count of kinds.
fn any_shared_job(seed: u64, depth: Depth = 8) -> Job {
  var rng = random.new(seed)
  size = [1, 2, 2, 3, 4, 8][rng.below(6)]
  inks: List<Pixel> = [0, 0xff0044, 0xffffff, 0x010101, 0x808080, color.transparent]
  used = inks[..3 + rng.below(4)]
  pictures = [patchwork(edit rng, size, used), patchwork(edit rng, size, used)]
  locked: List<Color> = [0, 0xff0044]
  (palette_count, entries) = ([1, 2, 3, 8][rng.below(4)], [3, 3, 4, 6, 16, 40][rng.below(6)])
  weight = [0, 2, 2, 100][rng.below(4)]
  at_8 = samples.job_of(size, pictures, palette_count, entries, weight, locked[..rng.below(3)])
  job = samples.at_depth(at_8, depth)
  has_flips = rng.below(3) > 0
  max_tiles = max(kind_count(job, 0, has_flips), kind_count(job, 1, has_flips))
    + [0, 0, 1, 5, 12][rng.below(5)]
  samples.shared(job, max_tiles, has_flips)
}

fn stored_tiles_in(job: Job, bytes: [u8]) -> List<List<u32>> {
  index_bits = job.format.index_bits()
  bytes.chunks((job.area() * index_bits + 7) / 8)
    .map(stored_tile => List.filled_by(job.area(), i => {
      u32(
        List
          .filled_by(
            index_bits,
            k => ((Int(stored_tile[(i * index_bits + k) / 8]) >> ((i * index_bits + k) % 8)) & 1)
              << k,
          )
          .sum()
      )
    }))
}

fn entries_in(job: Job, bytes: [u8], palette: Int) -> List<Pixel> {
  bytes[4 * palette * job.format.entries..][..4 * job.format.entries].chunks(4).map(entry => {
    color.with_alpha(color.rgb(entry[0], entry[1], entry[2]), entry[3])
  })
}

// Checks one picture's files, and returns its penalty.
fn check_picture(job: Job, made: Bundle, number: Int) -> Int {
  Sharing { has_flips, max_tiles, .. } = job.sharing else panic("it's shared")
  (size, frame, tiles) = (job.sheet.tile_size, job.sheet.frames[number], tiles_of(job, number))
  (stored_tiles, map) = (
    stored_tiles_in(job, made.pictures[number].stored_tiles.bytes),
    made.pictures[number].map.bytes.chunks(4).list(),
  )
  expect map.size == tiles.size and stored_tiles.size <= max_tiles
  expect Set.of(stored_tiles.map(stored_tile => class_of(stored_tile, size, has_flips))).size
    == stored_tiles.size

  motifs = tiles.map(tile => class_of(tile, size, has_flips))
  var drawn = List<List<Pixel>>(), next_stored = 0
  for at, tile in tiles {
    [low, high, palette, flips] = map[at] else panic("a tile has four bytes")
    stored_tile = low + 256 * Int(high)
    expect stored_tile < next_stored or (stored_tile == next_stored and flips == 0)
    next_stored = max(next_stored, stored_tile + 1)
    shown = forms(stored_tiles[stored_tile], size, has_flips)
    expect shown.find(shown[flips]) == Int(flips)

    var is_merged = false
    for other, bytes in map {
      if tiles[other] == tile { expect bytes == map[at] }
      if motifs[other] == motifs[at] { expect bytes[..3] == map[at][..3] }
      if motifs[other] != motifs[at] and bytes[..2] == map[at][..2] { is_merged = true }
    }

    entries = entries_in(job, made.palettes.bytes, palette)
    drawn.push(shown[flips].map(index => entries[index]))
    for i, pixel in drawn[at] {
      if pixel == color.transparent or is_exact(job, tile[i]) {
        expect pixel == tile[i]
      } else if not is_merged or Set.of(motifs).size <= max_tiles {
        opaque = entries.filter_map(entry => Color.of(entry))
        darkest = opaque.min_by(shade => color.distance(shade, tile[i]))
        expect pixel == darkest or pixel == generated.by_hand(tile[i], job.depth)
      }
    }
  }

  expect next_stored == stored_tiles.size
  preview = Picture.drawn(frame.width, frame.height, (x, y) => {
    drawn[y / size * frame.columns + x / size][y % size * size + x % size]
  })

  expect png.decode(made.pictures[number].preview.bytes) == preview
  penalty_of_preview(
    job,
    preview,
    (x, y) => tiles[y / size * frame.columns + x / size][y % size * size + x % size],
  )
}

fn penalty_of_preview(job: Job, preview: Picture, original_at: fn(Int, Int) -> Pixel) -> Int {
  var misses = Map<(Int, Int), color.Shift>(), penalty = 0
  for i, pixel in preview.pixels {
    if pixel == color.transparent { continue }
    (x, y, size) = (i % preview.width, i / preview.width, job.sheet.tile_size)
    miss = color.shift(original_at(x, y), pixel)
    penalty += miss.strength()
    for (is_edge, across) in [(x % size == 0, (x - 1, y)), (y % size == 0, (x, y - 1))] {
      if is_edge and misses.get(across) is some(other) {
        penalty += job.seam_weight * miss.minus(other).strength()
      }
    }

    misses[(x, y)] = miss
  }

  penalty
}

fn check_rounds(job: Job) {
  first = planning.first_plan(job)
  var penalties = List<Int>()
  for rounds in [0, 1, 4] {
    refined = search.best_layout(job, first, rounds)
    made = output.files(job, refined.layout, ["a", "b"], 0)
    penalties.push(check_picture(job, made, 0) + check_picture(job, made, 1))
    expect refined.penalties.last() == penalties.last()
    for byte in Set.of(made.palettes.bytes) {
      expect plain.nearest_level(job.depth, F64(byte)) == byte
    }

    for number, colors in refined.layout.palettes {
      expect colors == palette.tidied(colors)
      expect colors == [0] or refined.layout.choices.has(u8(number))
    }
  }

  expect penalties.reversed().is_sorted()
}

test "the files follow every rule for sharing, and more rounds are never worse" (seed: u64) {
  set_time_limit(120s)
  check_rounds(any_shared_job(seed))
}

test "so they do for a display with fewer bits, which can show every color" (seed: u64) {
  set_time_limit(120s)
  check_rounds(any_shared_job(seed, 1 + Int(seed % 7)))
}

test "so they do for recolored art with stray pixels" (seed: u64) {
  set_time_limit(120s)
  var rng = random.new(seed)
  art = generated.recolored(edit rng)

  pictures = generated.with_strays(edit rng, [art.pictures[0], art.pictures[art.pictures.size - 1]])
  (palette_count, entries) = (1 + rng.below(8), [7, 8, 16][rng.below(3)])
  at_8 = samples.job_of(4, pictures, palette_count, entries, locked: [0])
  job = samples.at_depth(at_8, [8, 8, 2, 3, 5, 7][rng.below(6)])
  max_tiles = max(max(kind_count(job, 0, true), kind_count(job, 1, true)), art.drawing_count)
  check_rounds(samples.shared(job, max_tiles))
}
