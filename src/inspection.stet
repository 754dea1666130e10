// Merging and the extra starts are only tested, so each of their layouts is checked here as the
// program runs, with or without --share.
import ./color { Color }
import ./job { Job }
import ./layout { Layout }
import ./palette

// It panics unless the layout meets the job.
pub fn checked(job: Job, take layout: Layout) -> Layout {
  claim result == layout and job.is_met_by(result)

  if not meets_job(job, layout) {
    panic("a layout lost a locked color, or missed a nearest one")
  }

  layout
}

// Works out `Job.is_met_by`, which is about nearest colors as well as locks.
fn meets_job(job: Job, layout: Layout) -> Bool {
  claim if result { job.is_met_by(layout) }

  layout.palettes.size == job.palette_count
    and layout.choices.size == job.locks.set_of_tile.size
    and (every at, choice in layout.choices {
      job.locks.needs(at).all(shade => layout.palettes[choice].has(shade))
    })
    and every at, colors in layout.stand_ins {
      keeps_locks(job, at, colors) and (job.sharing is not none or are_nearest(job, layout, at))
    }
}

fn are_nearest(job: Job, layout: Layout, at: Size) -> Bool {
  claim if result { layout.has_nearest_stand_in(job.sheet, at) }

  (pixels, colors) = (job.sheet.pixels(at), layout.palettes[layout.choices[at]])
  for i, shade in layout.stand_in(at) {
    if pixels[i] == color.transparent { continue }
    least = color.distance(pixels[i], colors[palette.nearest(colors, pixels[i])])
    if not colors.has(shade) or color.distance(pixels[i], shade) > least { return false }
  }

  true
}

fn keeps_locks(job: Job, at: Size, stand_in: [Color]) -> Bool {
  claim if result { job.keeps_locks(at, stand_in) }

  if job.locks.colors.is_empty() { return true }
  pixels = job.sheet.pixels(at)
  for i, shade in stand_in {
    if pixels[i] != shade and pixels[i] != color.transparent and job.locks.colors.has(pixels[i]) {
      return false
    }
  }

  true
}
