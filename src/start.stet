// Makes the first layout, in which every tile's palette already has its locked colors.
import parallel
import ./color { Color }
import ./fitting
import ./job { Job }
import ./layout { Layout }
import ./locks { are_needs }
import ./packing { Unplaced }
import ./palette { Palette }
import ./quantize
import ./shaking

// These limits are counts and not times, so that every machine gets the same answer. The search for
// locks gets a second or two, since the run fails without it.
const lock_search_work = 1_000_000_000
const exact_search_work = 100_000_000

// If it fails, the failure's `set` is the number of a tile.
pub fn first_layout(job: Job) -> Layout fails Unplaced {
  proved require job.locks.are_for(job.sheet)
  claim if succeeds { job.is_met_by(result) }

  if exact_layout(job) is some(exact) { return exact }
  locks = job.locks
  bins = packing.pack(locks.sets, job.palette_count, job.capacity(), lock_search_work) catch e {
    fail Unplaced { ..e, set: locks.set_of_tile.find(u32(e.set)) else panic("a set has a tile") }
  }

  safe_choices = locks.set_of_tile.map(set => bins[set])

  // The packing knows nothing of how the tiles look. So draft a palette for each group of similar
  // tiles, and let the tiles move to those as far as their locks allow.
  tiles = List.filled_by(job.sheet.tile_count(), at => Size(at))
  groups = fitting.group_by_color(job, tiles, job.palette_count)
  drafts = parallel.filled_by(job.palette_count, number => {
    quantize.fit(fitting.swatches_of(job, fitting.members(groups, number)), job.capacity())
  })

  shaking.regroup_all(job, Layout { palettes: drafts, choices: safe_choices })
}

// Art that was drawn with a few palettes can often be kept exactly, which is to lock every color.
fn exact_layout(job: Job) -> Layout? {
  proved require job.locks.are_for(job.sheet)
  claim if result is some(layout) { job.is_met_by(layout) }

  colors = parallel.filled_by(job.sheet.tile_count(), at => few_colors(job, at)) catch _ {
    return none
  }

  choices = packing.pack(colors, job.palette_count, job.capacity(), exact_search_work) catch _ {
    return none
  }

  palettes = parallel.filled_by(
    job.palette_count,
    number => union_of(colors, fitting.members(choices, number)),
  )
  prove every at in 0..colors.size { job.locks.are_met(at, colors[at]) }
  Layout { palettes, choices }
}

// Returns a tile's colors. Painted art is ruled out by one of its first tiles, which has too many.
fn few_colors(job: Job, at: Size) -> List<Color> fails Unplaced {
  proved require job.locks.are_for(job.sheet)
  claim if succeeds { job.locks.are_met(at, result) }

  found = job.sheet.colors_where(at, _ => true)
  if found.size > job.capacity() { fail Unplaced { set: at, reason: :too_many_colors } }
  proof unfold are_needs(job.locks.needs_of(at), job.sheet, job.locks.colors, at)
  found
}

fn union_of(colors: [List<Color>], tiles: [Size]) -> Palette {
  claim every at in tiles {
    at < colors.size and every shade in colors[at] { result.has(shade) }
  }

  var all = Set<Color>()
  for done, at in tiles {
    invariant every earlier in tiles[..done] {
      earlier < colors.size and every shade in colors[earlier] { all.has(shade) }
    }

    all.extend(colors[at])
  }

  palette.tidied(all.keys())
}
