// Pictures for other tests.
import random
import ./color { Color, Pixel }
import ./display { EntryCount, Format }
import ./job { Job }
import ./layout { PaletteCount, SeamWeight }
import ./locks { Locks }
import ./picture { Picture }
import ./sheet { Sheet, TileSize }

pub fn sheet_of(tile_size: TileSize, pictures: [Picture]) -> Sheet {
  var sheet = Sheet(tile_size)
  for picture in pictures { sheet.add(picture) }
  sheet
}

pub fn job_of(
  tile_size: TileSize,
  pictures: [Picture],
  palette_count: PaletteCount,
  entries: EntryCount,
  seam_weight: SeamWeight = 2,
  locked: [Color] = [],
) -> Job {
  sheet = sheet_of(tile_size, pictures)
  format = Format { entries, has_clear_entry: sheet.has_transparency() }
  Job { locks: Locks(sheet, Set.of(locked)), sheet, format, palette_count, seam_weight }
}

pub fn row_of(take pixels: List<Pixel>) -> Picture {
  Picture { width: pixels.size, height: 1, pixels }
}

// A smooth field of many colors, whose seams are easy to see.
pub fn gradient(width: Int, height: Int) -> Picture {
  Picture.drawn(width, height, (x, y) => {
    color.rgb(u8(255 * x / width), u8(255 * y / height), u8(255 * x * y / (width * height)))
  })
}

// A small picture that's speckled with the given pixels.
pub fn speckled(seed: u64, inks: [Pixel]) -> Picture {
  var rng = random.new(seed)
  (width, height) = (1 + rng.below(9), 1 + rng.below(9))
  var pixels = List<Pixel>()
  for _ in 0..width * height { pixels.push(inks[rng.below(inks.size)]) }
  Picture { width, height, pixels }
}
