import ./color { Color, Pixel }
import ./picture { Picture }
import ./plain
import ./samples
import ./scoring

fn Layout.all_tile_scores(self, sheet: Sheet, seam_weight: SeamWeight) -> List<Score> {
  sheet.bands.flat_map(band => @tile_scores(sheet, band, @brushes(), seam_weight))
}

test "a step that the palettes make is penalized, and one that the artist drew isn't" {
  sheet = samples.sheet_of(1, [samples.row_of([10, 10, 200])])
  layout = Layout { palettes: [[8], [13], [203]], choices: [0, 1, 2] }
  expect scoring.score(sheet, layout, 3)
    == Score { color_error: 2 * (4 + 9 + 9), seam_error: 2 * 25, penalty: 194 }
  expect layout.all_tile_scores(sheet, 3).map(score => score.penalty) == [158, 168, 18]
}

fn channels(shade: Pixel) -> List<Int> {
  [Int(shade) / 65536, Int(shade) / 256 % 256, Int(shade) % 256]
}

fn weighed(difference: fn(Int) -> Int) -> Int {
  3 * difference(0).pow(2) + 4 * difference(1).pow(2) + 2 * difference(2).pow(2)
}

// Works out the two errors on a whole picture, with no tiles but their choices.
fn model_errors(picture: Picture, size: Int, palettes: [Palette], choices: [u8]) -> (Int, Int) {
  var misses = Map<(Int, Int), List<Int>>(), color_error = 0, seams = 0
  for i, pixel in picture.pixels {
    if pixel == color.transparent { continue }
    (x, y) = (i % picture.width, i / picture.width)
    colors = palettes[choices[y / size * picture.width.ceil_div(size) + x / size]]
    options = colors.map(shade => List.filled_by(3, c => channels(shade)[c] - channels(pixel)[c]))
    miss = options.min_by(option => weighed(c => option[c])) else panic("a palette isn't empty")
    color_error += weighed(c => miss[c])
    if x % size == 0 and misses.get((x - 1, y)) is some(left) {
      seams += weighed(c => miss[c] - left[c])
    }

    if y % size == 0 and misses.get((x, y - 1)) is some(above) {
      seams += weighed(c => miss[c] - above[c])
    }

    misses[(x, y)] = miss
  }

  (color_error, seams)
}

type SmallTile = Int where 1 <= it <= 6

test "the score matches a model" (
  seed: u32,
  size: SmallTile,
  inks: [Color; 4],
  colors: [[Color; 3]; 3],
  picks: [u8; 7],
  weight: SeamWeight,
) {
  pixels: List<Pixel> = [inks[0], inks[1], inks[2], inks[3], color.transparent]
  pictures = [samples.speckled(seed, pixels), samples.speckled(u64(seed) + 1, pixels)]
  sheet = samples.sheet_of(size, pictures)
  layout = Layout {
    palettes: colors.map(three => Palette(copy three[..])),
    choices: List.filled_by(sheet.tile_count(), at => picks[at % 7] % 3),
  }

  first = model_errors(pictures[0], size, layout.palettes, layout.choices)
  second =
    model_errors(pictures[1], size, layout.palettes, layout.choices[sheet.frames[1].first_tile..])
  (color_error, seams) = (first.0 + second.0, first.1 + second.1)
  expect scoring.score(sheet, layout, weight)
    == Score { color_error, seam_error: seams, penalty: color_error + weight * seams }
  expect scoring.score(sheet, layout, weight, 1 + picks[0] % 9)
    == scoring.score(sheet, layout, weight)
  expect layout.estimate(sheet, weight) == color_error + weight * seams
  expect layout.all_tile_scores(sheet, weight).sum(score => score.penalty)
    == color_error + 2 * weight * seams
}

test "each tile has the plain version's score" (seed: u64) {
  job = samples.any_job(seed)
  layout = samples.any_layout(job, seed)
  expect layout.all_tile_scores(job.sheet, job.seam_weight) == plain.tile_scores(job, layout)
}

test "the largest steps are exact, at each size of tile" {
  size = each(1, 7, 8, 9, 16)
  squares = Picture.drawn(3 * size, 3 * size, (x, y) => if (x / size + y / size) % 2 == 0 {
    0
  } else {
    0xffffff
  })

  layout = Layout { palettes: [[0xffffff], [0]], choices: List.filled_by(9, at => u8(at % 2)) }
  score = scoring.score(samples.sheet_of(size, [squares]), layout, 100)
  expect score.color_error == 9 * size * size * 9 * 255 * 255
  expect score.seam_error == 12 * size * 9 * 510 * 510
}

test "each pixel's slot is the nearest in its tile's palette" (seed: u64) {
  job = samples.any_job(seed)
  (layout, area) = (samples.any_layout(job, seed), job.area())
  for i, slot in layout.slots(job.sheet) {
    (pixel, colors) =
      (job.sheet.pixels(i / area)[i % area], layout.palettes[layout.choices[i / area]])
    expect slot == if pixel == color.transparent { 0 } else { palette.nearest(colors, pixel) }
  }
}
