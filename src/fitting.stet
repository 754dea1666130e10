// Chooses the colors of the palettes, given which tiles use each.
import ./brush { Brush }
import ./color { Pixel }
import ./job { Job }
import ./outline
import ./palette { Palette }
import ./quantize { Total }

// Sorts some tiles into at most `count` groups by their mean colors, and returns each one's group.
pub fn group_by_color(job: Job, tiles: [Size], count: palette.ColorCount) -> List<u8> {
  means: List<Pixel> = tiles.map(at => Total.of(job.sheet.pixels(at)).mean() else color.transparent)
  var groups = List.filled(means.size, u8(0))
  Brush(quantize.fit(means, count)).paint(means, outline.anything, edit groups)
  groups
}

// Returns the tiles that use each palette.
pub fn members(job: Job, choices: [u8]) -> List<List<Size>> {
  var groups = List.filled(job.palette_count, List<Size>())
  for at, choice in choices { groups[choice].push(at) }
  groups
}

pub fn pixels_of(job: Job, tiles: [Size]) -> List<Pixel> {
  var pixels = List<Pixel>()
  for at in tiles { pixels.extend(job.sheet.pixels(at)) }
  pixels
}

// Makes a new palette for some tiles, whose locked colors have to fit in one.
pub fn fit_tiles(job: Job, tiles: [Size]) -> Palette {
  quantize.fit(pixels_of(job, tiles), job.capacity(), job.locks.pins_of(tiles).colors())
}
