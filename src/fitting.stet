// Chooses the colors of the palettes, given which tiles use each.
import parallel
import ./brush { Brushes }
import ./color { Pixel }
import ./job { Job }
import ./outline
import ./palette { Palette }
import ./quantize
import ./swatches { Collector, Swatch }

// Sorts some tiles into at most `count` groups by their mean colors, and returns each one's group.
pub fn group_by_color(job: Job, tiles: [Size], count: palette.ColorCount) -> List<u8> {
  means: List<Pixel> = tiles.map(at => job.sheet.outlines[at].total().mean() else color.transparent)
  var groups = List.filled(means.size, u8(0))
  Brushes([quantize.fit(swatches.of(means), count)])
    .of(0)
    .paint(means, outline.anything, edit groups)
  groups
}

// Returns the tiles that use each palette.
pub fn members(job: Job, choices: [u8]) -> List<List<Size>> {
  var groups = List.filled(job.palette_count, List<Size>())
  for at, choice in choices { groups[choice].push(at) }
  groups
}

// Tiles that are near each other have most of the repeats, so little is lost by going in parts.
const pixels_in_a_part = 32_768

pub fn swatches_of(job: Job, tiles: [Size]) -> List<Swatch> {
  area = job.sheet.tile_size * job.sheet.tile_size
  parallel
    .map(tiles.chunks(pixels_in_a_part.ceil_div(area)).list(), part => {
      var collector = Collector(part.size * area)
      for at in part {
        if not job.sheet.outlines[at].is_clear() { collector.add(job.sheet.pixels(at)) }
      }

      collector.finish()
    })
    .join([])
}

// Makes a new palette for some tiles, whose locked colors have to fit in one.
pub fn fit_tiles(job: Job, tiles: [Size]) -> Palette {
  quantize.fit(swatches_of(job, tiles), job.capacity(), job.locks.pins_of(tiles).colors())
}
