// Makes the first layout, in which every tile's palette already has its locked colors.
import parallel
import ./fitting
import ./job { Job }
import ./layout { Layout }
import ./packing { Unplaced }
import ./palette
import ./quantize
import ./shaking

// These limits are counts and not times, so that every machine gets the same answer. The search for
// locks gets a second or two, since the run fails without it.
const lock_search_work = 1_000_000_000
const exact_search_work = 100_000_000

// If it fails, the failure's `set` is the number of a tile.
pub fn first_layout(job: Job) -> Layout fails Unplaced {
  if exact_layout(job) is some(exact) { return exact }
  locks = job.locks
  bins = packing.pack(locks.sets, job.palette_count, job.capacity(), lock_search_work) catch e {
    fail Unplaced { ..e, set: locks.set_of_tile.find(u32(e.set)) else panic("a set has a tile") }
  }

  safe_choices = locks.set_of_tile.map(set => bins[set])

  // The packing knows nothing of how the tiles look. So draft a palette for each group of similar
  // tiles, and let the tiles move to those as far as their locks allow.
  tiles = List.filled_by(job.sheet.tile_count(), at => Size(at))
  groups = fitting.group_by_color(job, tiles, job.palette_count)
  drafts = parallel.filled_by(job.palette_count, number => {
    quantize.fit(fitting.swatches_of(job, fitting.members(groups, number)), job.capacity())
  })

  shaking.regroup_all(job, Layout { palettes: drafts, choices: safe_choices })
}

// Art that was drawn with a few palettes can often be kept exactly, which is to lock every color.
fn exact_layout(job: Job) -> Layout? {
  colors = parallel.filled_by(job.sheet.tile_count(), at => {
    found = job.sheet.colors_where(at, _ => true)

    // Painted art is ruled out by one of its first tiles.
    if found.size > job.capacity() { fail Unplaced { set: at, reason: :too_many_colors } }
    found
  }) catch _ {
    return none
  }

  choices = packing.pack(colors, job.palette_count, job.capacity(), exact_search_work) catch _ {
    return none
  }

  palettes = parallel.filled_by(job.palette_count, number => {
    palette.tidied(Set.of(fitting.members(choices, number).flat_map(at => colors[at])).keys())
  })

  Layout { palettes, choices }
}
