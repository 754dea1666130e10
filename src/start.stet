// Makes the first layout, in which every tile's palette already has its locked colors.
import parallel
import ./fitting
import ./job { Job }
import ./layout { Layout }
import ./packing { Unplaced }
import ./quantize
import ./shaking

// This takes a second or two. It's a count and not a time, so that every machine gets the same
// answer.
const lock_search_work = 1_000_000_000

// If it fails, the failure's `set` is the number of a tile.
pub fn first_layout(job: Job) -> Layout fails Unplaced {
  safe_choices = packing.pack(job.locks.needs, job.palette_count, job.capacity(), lock_search_work)

  // The packing knows nothing of how the tiles look. So draft a palette for each group of similar
  // tiles, and let the tiles move to those as far as their locks allow.
  tiles = List.filled_by(job.sheet.tiles.size, at => Size(at))
  groups = fitting.members(job, fitting.group_by_color(job, tiles, job.palette_count))
  drafts =
    parallel.map(groups, group => quantize.fit(fitting.pixels_of(job, group), job.capacity()))
  shaking.regroup_all(job, Layout { palettes: drafts, choices: safe_choices })
}
