// Starts from palettes that are each made for one tile. The usual start and the rounds tell tiles
// apart by their mean colors, so they leave palettes unused if there are too few different means.
import parallel
import ./brush { Brushes }
import ./color { Pixel }
import ./fitting
import ./job { Job }
import ./layout { Layout }
import ./locks { Locks }
import ./palette { Palette }
import ./rounding
import ./search
import ./shaking
import ./sheet { Sheet, Tiled }

// It returns none if there are more different tiles than palettes, and enough different means.
pub fn layout_for(job: Job, first: Layout) -> Layout? {
  if job.sheet.tile_count() == 1 { return none }
  if one_for_each(job) is some(layout) { return layout }
  if Set.of(job.sheet.outlines.filter_map(own => own.total().mean())).size >= job.palette_count {
    return none
  }

  shaking.regroup_all(job, Layout { palettes: far_apart(job), choices: first.choices })
}

// Tiles with the same pixels, in any order, count as one. A clear tile needs no palette.
fn one_for_each(job: Job) -> Layout? {
  var numbers = Map<List<Pixel>, Size>(), choices = List.filled(job.sheet.tile_count(), u8(0))
  for at, outline in job.sheet.outlines {
    if outline.is_clear() { continue }
    number = numbers.get_or_insert(job.sheet.pixels(at).sorted(), numbers.size)
    if number == job.palette_count { return none }
    choices[at] = u8(number)
  }

  var palettes = numbers.keys().map(pixels => converted_alone(job, pixels))
  palettes.grow_to(job.palette_count, [0])
  Layout { palettes, choices }
}

// More palettes would only take longer, since these already give the rounds all of their tactics.
const palettes_for_one_tile = 4

// Returns the palette that a run on just this tile would give it.
fn converted_alone(job: Job, pixels: [Pixel]) -> Palette {
  size = job.sheet.tile_size
  sheet = Sheet(size, [Tiled { width: size, height: size, pixels: copy pixels }])
  alone = Job {
    locks: Locks(sheet, job.locks.colors),
    sheet,
    format: job.format,
    palette_count: min(job.palette_count, palettes_for_one_tile),
    seam_weight: job.seam_weight,
    depth: job.depth,
  }

  alone.locks.refuse_unshowable(alone.depth) catch _ { panic("the whole job's locks can be shown") }
  var first = Layout { palettes: [fitting.fit_tiles(alone, [0])], choices: [0] }
  first.palettes.grow_to(alone.palette_count, [0])
  layout = search.best_layout(alone, first, rounding.default_rounds).layout
  layout.palettes[layout.choices[0]]
}

// Fits each palette to the tile that the earlier ones suit the worst.
fn far_apart(job: Job) -> List<Palette> {
  sheet = job.sheet
  var errors = sheet.outlines.map(outline => if outline.is_clear() { 0 } else { Int.max_value() })
  List.filled_by(job.palette_count, _ => {
    worst = errors.find_max_by(error => error) else panic("there are tiles")
    colors = fitting.fit_tiles(job, [worst])
    brushes = Brushes([copy colors])
    errors[worst] = 0
    errors = parallel.filled_by(errors.size, at => {
      if errors[at] == 0 { return 0 }
      min(errors[at], brushes.of(0).error(sheet.pixels(at), sheet.outlines[at]))
    })

    colors
  })
}
