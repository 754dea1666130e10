// Each of these draws art from hidden palettes and tiles, so it knows of a good answer. The search
// has to do as well.
import random
import ./color { Color, Pixel }
import ./job { Job }
import ./picture { Picture }
import ./refine
import ./samples
import ./search
import ./sharing { Sharing }
import ./start

fn converted(job: Job) -> refine.Refined { search.best_layout(job, start.first_layout(job), 100) }

fn penalty(job: Job) -> Int { refine.penalty_of(job, converted(job).layout) }

fn shared(job: Job, max_tiles: Int) -> Job {
  Job { ..job, sharing: Sharing(job.sheet, job.locks, true, max_tiles) }
}

// From dark to light.
fn random_coloring(edit rng: random.Rng, shade_count: Int, has_black: Bool) -> List<Color> {
  var colors = Set<Color>()
  if has_black { _ = colors.add(0) }
  while colors.size < shade_count { _ = colors.add(u32(rng.below(1 << 24))) }
  colors.keys().sorted_by(shade => {
    (
      299 * Int(color.red(shade)) + 587 * Int(color.green(shade)) + 114 * Int(color.blue(shade)),
      shade,
    )
  })
}

const size = 4

// Each place of a picture is one of its drawings, plain or mirrored, in one of the colorings.
data Recolored { pictures: List<Picture>, drawing_count: Int, colorings: List<List<Color>> }

// The colorings may share their black. A drawing has any of the shades, and may have a hole.
fn recolored(edit rng: random.Rng) -> Recolored {
  (shade_count, drawing_count) = (2 + rng.below(5), 1 + rng.below(8))
  (has_black, has_holes) = (rng.below(2) == 0, rng.below(3) == 0)
  colorings =
    List.filled_by(2 + rng.below(4), _ => random_coloring(edit rng, shade_count, has_black))
  pictures = List.filled_by(1 + rng.below(2), _ => {
    drawings = List.filled_by(drawing_count, _ => {
      shades = rng.sample(List.filled_by(shade_count, i => i), 1 + rng.below(shade_count))
      List.filled_by(size * size, i => if has_holes and i == 5 {
        -1
      } else {
        shades[rng.below(shades.size)]
      })
    })

    (columns, rows) = (2 + rng.below(9), 1 + rng.below(6))
    places = List.filled_by(columns * rows, _ => {
      (rng.below(drawing_count), rng.below(colorings.size), rng.below(2) * (size - 1))
    })

    Picture.drawn(size * columns, size * rows, (x, y) => {
      (drawing, coloring, mirror) = places[y / size * columns + x / size]
      shade = drawings[drawing][y % size * size + ((x % size) ^ mirror)]
      if shade < 0 { color.transparent } else { colorings[coloring][shade] }
    })
  })

  Recolored { pictures, drawing_count, colorings }
}

// It has a palette for each coloring and a tile for each drawing, and often more room than that.
fn Recolored.job(self, edit rng: random.Rng) -> Job {
  palette_count = @colorings.size + [0, 1, 4][rng.below(3)]
  entries = @colorings[0].size + 1 + [0, 1, 9, 200][rng.below(4)]
  shared(samples.job_of(size, @pictures, palette_count, entries), @drawing_count)
}

test "recolored art is exact if there's a palette for each coloring and a tile for each drawing" (
  seed: u64,
) {
  set_time_limit(120s)
  var rng = random.new(seed)
  art = recolored(edit rng)
  expect penalty(art.job(edit rng)) == 0
}
