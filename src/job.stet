// What the artist asked for.
import ./display { Format }
import ./layout { PaletteCount, SeamWeight }
import ./locks { Locks }
import ./sheet { Sheet }

pub data Job {
  sheet: Sheet,
  format: Format,
  palette_count: PaletteCount,
  seam_weight: SeamWeight,
  locks: Locks,
}

pub fn Job.capacity(self) -> Int { @format.capacity() }

// The pixels in a tile.
pub fn Job.area(self) -> Size { @sheet.tile_size * @sheet.tile_size }
