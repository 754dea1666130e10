// What --share asks for. A *tile* is always a square of a picture, and a *stored tile* is a square
// of indices that any number of a picture's tiles are drawn from. A picture's tiles have the same
// *motif* if the artist drew them alike, plain or mirrored.
import parallel
import ./catalog { Catalog, Entry }
import ./color { Color, Pixel }
import ./locks { Locks }
import ./lookalikes { Gallery }
import ./sheet { Frame, Sheet }

// A stored tile's number has to fit in two bytes.
pub const most_tiles = 65_536
pub type TileLimit = Int where 1 <= it <= most_tiles

pub data Sharing { has_flips: Bool, max_tiles: TileLimit, pictures: List<Repeats> }

// A pixel that has to come back exactly, since it's transparent or locked, or else `free`.
pub type Mark = u32
pub const free = color.transparent + 1

// How a picture's tiles repeat. A motif is taken as its first tile shows it.
pub data Repeats {
  motifs: Catalog,                // of the tiles
  marks: List<List<Mark>>,        // for each motif
  kinds: Catalog,                 // of the motifs' marks
  lookalikes: List<List<Entry>>,  // for each motif, but only if there are more than may be stored
}

pub fn Sharing.new(sheet: Sheet, locks: Locks, has_flips: Bool, max_tiles: TileLimit) -> Sharing {
  claim (result.has_flips, result.max_tiles) == (has_flips, max_tiles)

  pictures =
    parallel.map(sheet.frames, frame => Repeats.of(sheet, locks, frame, has_flips, max_tiles))
  Sharing { has_flips, max_tiles, pictures }
}

// Whether any picture has more motifs than it may store tiles.
pub fn Sharing.is_over_limit(self) -> Bool {
  @pictures.any(repeats => repeats.motifs.count() > @max_tiles)
}

fn Repeats.of(
  sheet: Sheet,
  locks: Locks,
  frame: Frame,
  has_flips: Bool,
  max_tiles: TileLimit,
) -> Repeats {
  tiles = List.filled_by(frame.columns * frame.rows, i => copy sheet.pixels(frame.first_tile + i))
  motifs = Catalog.of(tiles, sheet.tile_size, has_flips)
  marks = motifs.firsts.map(i => marks_of(tiles[i], locks.needs(frame.first_tile + i)))
  kinds = Catalog.of(marks, sheet.tile_size, has_flips)
  if not (kinds.count() <= max_tiles < motifs.count()) {
    return Repeats { motifs, marks, kinds, lookalikes: [] }
  }

  pixels = motifs.firsts.map(i => tiles[i])
  found = lookalikes.find(Gallery { size: sheet.tile_size, has_flips, pixels, marks, kinds })
  Repeats { motifs, marks, kinds, lookalikes: found }
}

fn marks_of(pixels: [Pixel], locked: [Color]) -> List<Mark> {
  pixels.map(pixel => if pixel == color.transparent or locked.has(pixel) {
    Mark(pixel)
  } else {
    free
  })
}

// A picture has more kinds of tile than it may store. `tile` is the sheet's number for the first
// tile of the first kind that's over the limit.
pub data Crowded { tile: Size, kind_count: Size }

// It fails for the first such picture.
pub fn Sharing.refuse_crowding(self, sheet: Sheet) fails Crowded {
  claim succeeds == every repeats in @pictures { repeats.kinds.count() <= @max_tiles }

  for picture, repeats in @pictures {
    motif = repeats.kinds.firsts.get(@max_tiles) else continue
    tile = sheet.frames[picture].first_tile + repeats.motifs.firsts[motif]
    fail Crowded { tile, kind_count: repeats.kinds.count() }
  }
}
