// Plans whose palettes are each made for one tile. The first plan and the rounds tell tiles apart
// by their mean colors, so they leave palettes unused if there are too few different means.
import parallel
import ./brush { Brushes }
import ./color { Pixel }
import ./fitting
import ./job { Job }
import ./layout { Layout }
import ./locks { Locks }
import ./palette { Palette }
import ./shaking
import ./sheet { Sheet, Tiled }

// Gives each different tile the palette that `search` finds for it alone, from a first plan. It
// returns none if there are too few palettes. Tiles with the same pixels, in any order, count as
// one, and a clear tile needs no palette.
pub fn one_for_each(job: Job, search: fn(Job, Layout) -> Layout) -> Layout? {
  var numbers = Map<List<Pixel>, Size>(), choices = List.filled(job.sheet.tile_count(), u8(0))
  for at, outline in job.sheet.outlines {
    if outline.is_clear() { continue }
    number = numbers.get_or_insert(job.sheet.pixels(at).sorted(), numbers.size)
    if number == job.palette_count { return none }
    choices[at] = u8(number)
  }

  var palettes = numbers.keys().map(pixels => converted_alone(job, pixels, search))
  palettes.grow_to(job.palette_count, [0])
  Layout { palettes, choices }
}

// More palettes would only take longer, since these already give the rounds all of their tactics.
const palettes_for_one_tile = 4

// Returns the palette that a run on just this tile would give it.
fn converted_alone(job: Job, pixels: [Pixel], search: fn(Job, Layout) -> Layout) -> Palette {
  size = job.sheet.tile_size
  sheet = Sheet(size, [Tiled { width: size, height: size, pixels: copy pixels }])
  alone = Job {
    locks: Locks(sheet, job.locks.colors),
    sheet,
    format: job.format,
    palette_count: min(job.palette_count, palettes_for_one_tile),
    seam_weight: job.seam_weight,
    depth: job.depth,
  }

  var first = Layout { palettes: [fitting.fit_tiles(alone, [0])], choices: [0] }
  first.palettes.grow_to(alone.palette_count, [0])
  layout = search(alone, first)
  layout.palettes[layout.choices[0]]
}

// Whether the tiles have fewer different mean colors than there are palettes.
pub fn has_few_means(job: Job) -> Bool {
  Set.of(job.sheet.outlines.filter_map(own => own.total().mean())).size < job.palette_count
}

// Moves the first plan's tiles to palettes that are far apart, as far as their locks allow.
pub fn far_apart(job: Job, first: Layout) -> Layout {
  shaking.regroup_all(job, Layout { palettes: palettes_far_apart(job), choices: first.choices })
}

// Fits each palette to the tile that the earlier ones suit the worst.
fn palettes_far_apart(job: Job) -> List<Palette> {
  sheet = job.sheet
  var errors = sheet.outlines.map(outline => if outline.is_clear() { 0 } else { Int.max_value() })
  List.filled_by(job.palette_count, _ => {
    worst = errors.find_max_by(error => error) else panic("there are tiles")
    colors = fitting.fit_tiles(job, [worst])
    brushes = Brushes([copy colors])
    errors[worst] = 0
    errors = parallel.filled_by(errors.size, at => {
      if errors[at] == 0 { return 0 }
      min(errors[at], brushes.of(0).error(sheet.pixels(at), sheet.outlines[at]))
    })

    colors
  })
}
