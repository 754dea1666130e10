// Chooses the colors of the palettes, given which tiles use each.
import masks
import parallel
import ./brush { Brushes }
import ./color { Pixel }
import ./gamut { Depth }
import ./job { Job }
import ./outline
import ./palette { Palette }
import ./quantize
import ./swatches { Collector, Swatch }

// Sorts some tiles into at most `count` groups by their mean colors, and returns each one's group.
pub fn group_by_color(job: Job, tiles: [Size], count: palette.ColorCount) -> List<u8> {
  means: List<Pixel> = tiles.map(at => job.sheet.outlines[at].total().mean() else color.transparent)
  var groups = List.filled(means.size, u8(0))
  Brushes([quantize.fit(swatches.of(means), count)])
    .of(0)
    .paint(means, outline.anything, edit groups)
  groups
}

// Returns the tiles that use one palette.
pub simd fn members(choices: [u8], number: Int) -> List<Size> {
  claim every at, choice in choices { choice != number or result.has(at) }

  var tiles = List<Size>(), wanted = u8(number), whole = choices.size / 64 * 64
  for first in 0..whole by 64 {
    invariant every at in 0..first { choices[at] != number or tiles.has(at) }

    block = choices[first..][..64]
    var left = masks.bitmask_x64(k => block[k] == wanted)
    while left != 0 {
      invariant every at in 0..first { choices[at] != number or tiles.has(at) }
      invariant every k in 0..64 {
        block[k] != number or has_bit(left, k) or tiles.has(first + k)
      }

      tiles.push(first + masks.first_set_bit(left))
      left = masks.clear_first_set_bit(left)
    }
  }

  for at in whole..choices.size {
    if choices[at] == wanted { tiles.push(at) }
  }

  tiles
}

// Joining parts takes a second copy of their swatches, so it's only worth it for a great many
// pixels.
pub fn swatches_of(job: Job, tiles: [Size], pixels_in_a_part: Size = 1 << 20) -> List<Swatch> {
  tiles_in_a_part = pixels_in_a_part.ceil_div(job.area())
  if tiles.size <= tiles_in_a_part { return collect(job, tiles) }
  parallel.map(tiles.chunks(tiles_in_a_part).list(), part => collect(job, part)).join([])
}

fn collect(job: Job, tiles: [Size]) -> List<Swatch> {
  var collector = Collector(tiles.size * job.area())
  job.sheet.each_tile(tiles, at => {
    if not job.sheet.outlines[at].is_clear() { collector.add(job.sheet.pixels(at)) }
  })

  collector.finish()
}

// Makes a new palette for some tiles, whose locked colors have to fit in one.
pub fn fit_tiles(job: Job, tiles: [Size], depth: Depth = gamut.full_depth) -> Palette {
  claim every at in tiles { job.locks.are_met(at, result) }

  quantize.fit(swatches_of(job, tiles), job.capacity(), job.locks.pins_of(tiles).colors(), depth)
}

// Whether these colors have the locked ones of each tile that chose the palette with this number.
pub spec fn serves(job: Job, choices: [u8], number: Int, colors: Palette) -> Bool {
  every at, choice in choices { choice != number or job.locks.are_met(at, colors) }
}
