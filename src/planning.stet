// Makes the first plan, in which every tile's palette already has its locked colors. search.stet
// says what becomes of it.
import parallel
import ./color { Color }
import ./fitting
import ./job { Job }
import ./layout { Layout }
import ./locks { are_needs }
import ./packing { Reason }
import ./palette { Palette }
import ./quantize
import ./shaking

// These limits are counts and not times, so that every machine gets the same answer. The search for
// locks gets the most, since the run fails without it. That's a few seconds for palettes of 16
// colors. Adding a color to a bin isn't counted, so it's several times as long for large ones.
const lock_search_work = 1_000_000_000
const exact_search_work = 100_000_000

spec fn fits(job: Job, layout: Layout) -> Bool {
  every colors in layout.palettes { colors.size <= job.capacity() }
}

proof fn layout_is_a_packing(job: Job, layout: Layout) {
  require job.is_met_by(layout), fits(job, layout)
  claim packing.is_packing(layout.palettes, job.locks.sets, job.palette_count, job.capacity())
  claim every set in job.locks.sets { set.size <= job.capacity() }

  prove every set in job.locks.sets {
    every colors in layout.palettes {
      if every shade in set { colors.has(shade) } { set.size <= colors.size }
    }
  } by {
    pigeonhole(set, shade => shade, colors)
  }
}

// A tile whose locked colors found no room in a palette.
pub data Unsatisfied { tile: Size, reason: Reason }

pub fn first_plan(job: Job) -> Layout fails Unsatisfied {
  proved require job.locks.are_for(job.sheet)
  claim if succeeds { job.is_met_by(result) }

  // Unless the search says that it gave up, no layout at all could have met the locks.
  claim if fails unsatisfied and unsatisfied.reason is not :gave_up {
    every layout: Layout { not (job.is_met_by(layout) and fits(job, layout)) }
  }

  // A tile that's said to have too many locked colors does.
  claim if fails unsatisfied and unsatisfied.reason is :too_many_colors {
    job.locks.needs_of(unsatisfied.tile).size > job.capacity()
  }

  if with_every_color(job) is some(exact) { return exact }
  locks = job.locks
  bins = packing.pack(locks.sets, job.palette_count, job.capacity(), lock_search_work) catch e {
    prove if e.reason is not :gave_up {
      every layout: Layout { not (job.is_met_by(layout) and fits(job, layout)) }
    } by {
      prove every layout: Layout { not (job.is_met_by(layout) and fits(job, layout)) } by {
        layout_is_a_packing(job, layout)
      }
    }

    tile = locks.set_of_tile.find(u32(e.set)) else panic("a set has a tile")
    fail Unsatisfied { tile, reason: e.reason }
  }

  safe_choices = locks.set_of_tile.map(set => bins[set])

  // The packing knows nothing of how the tiles look. So fit a palette for each group of similar
  // tiles, and let the tiles move to those as far as their locks allow.
  tiles = List.filled_by(job.sheet.tile_count(), at => Size(at))
  groups = fitting.group_by_color(job, tiles, job.palette_count)
  palettes = parallel.filled_by(job.palette_count, number => {
    quantize.fit(fitting.swatches_of(job, fitting.members(groups, number)), job.capacity())
  })

  shaking.regroup_all(job, Layout { palettes, choices: safe_choices })
}

// Art that was drawn with a few palettes can often be kept exactly, by packing each tile's
// colors as if they were all locked.
pub fn with_every_color(job: Job) -> Layout? {
  proved require job.locks.are_for(job.sheet)
  claim if result is some(layout) { job.is_met_by(layout) }

  colors = parallel.filled_by(job.sheet.tile_count(), at => few_colors(job, at)) catch _ {
    return none
  }

  choices = packing.pack(colors, job.palette_count, job.capacity(), exact_search_work) catch _ {
    return none
  }

  palettes = parallel.filled_by(
    job.palette_count,
    number => union_of(colors, fitting.members(choices, number)),
  )
  prove every at in 0..colors.size { job.locks.are_met(at, colors[at]) }
  Layout { palettes, choices }
}

// Returns a tile's colors. Painted art is ruled out by one of its first tiles, which has too many.
fn few_colors(job: Job, at: Size) -> List<Color> fails Unsatisfied {
  proved require job.locks.are_for(job.sheet)
  claim if succeeds {
    job.locks.are_met(at, result) and color.has_no_repeats(result)
  }

  found = job.sheet.colors(at)
  if found.size > job.capacity() { fail Unsatisfied { tile: at, reason: :too_many_colors } }
  found
}

fn union_of(colors: [List<Color>], tiles: [Size]) -> Palette {
  claim every at in tiles {
    at < colors.size and every shade in colors[at] { result.has(shade) }
  }

  var all = Set<Color>()
  for done, at in tiles {
    invariant every earlier in tiles[..done] {
      earlier < colors.size and every shade in colors[earlier] { all.has(shade) }
    }

    all.extend(colors[at])
  }

  palette.tidied(all.keys())
}
