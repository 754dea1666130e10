// A picture's stored tiles and map, and how a display reads them.
import parallel
import ./catalog { Catalog, Entry }
import ./fields
import ./grid
import ./job { Job }
import ./sharing { Sharing }

// The bytes of NAME.tiles and of NAME.map.
pub data Stored { stored_tiles: List<u8>, map: List<u8> }

pub spec fn packed_size(job: Job) -> Int {
  claim result > 0

  (job.area() * job.format.index_bits() + 7) / 8
}

// What a map says of a tile.
pub spec data Cell { stored_tile: Int, palette: Int, flips: Int }

pub spec fn cell_at(job: Job, map: [u8], tile: Int) -> Cell? {
  if job.sharing is none {
    if not (0 <= tile < map.size) { return none }
    return Cell { stored_tile: tile, palette: map[tile], flips: 0 }
  }

  if not (0 <= tile and 4 * tile + 4 <= map.size) { return none }
  Cell {
    stored_tile: map[4 * tile] + 256 * map[4 * tile + 1],
    palette: map[4 * tile + 2],
    flips: map[4 * tile + 3],
  }
}

// The index that a square has for its pixel `i`. `packed` has each square's indices in turn.
pub spec fn index_at(job: Job, packed: [u8], square: Int, i: Int) -> u8? {
  opaque

  size = packed_size(job)
  if not (0 <= i < job.area() and 0 <= square and (square + 1) * size <= packed.size) {
    return none
  }

  job.format.index_in(packed[square * size..(square + 1) * size], i)
}

// Whether the files give each tile the palette in `choices`, and the indices in `packed`.
pub spec fn Stored.holds(self, job: Job, choices: [u8], packed: [u8]) -> Bool {
  every tile, choice in choices { holds_tile(job, @map, @stored_tiles, tile, choice, packed) }
}

pub spec fn holds_tile(
  job: Job,
  map: [u8],
  stored_tiles: [u8],
  tile: Int,
  choice: u8,
  packed: [u8],
) -> Bool {
  opaque

  cell_at(job, map, tile) is some(cell) and cell.palette == choice and every i in 0..job.area() {
    index_at(
      job,
      stored_tiles,
      cell.stored_tile,
      catalog.source(job.sheet.tile_size, cell.flips, i),
    ) == index_at(job, packed, tile, i)
  }
}

// Whether the files are the right size for this many tiles. With --share, the stored tiles are
// within the limit, and the map names only those, with flips that are allowed.
pub spec fn are_sound(job: Job, map: [u8], stored_tiles: [u8], tile_count: Int) -> Bool {
  opaque

  size = packed_size(job)
  sharing =
    job.sharing else return map.size == tile_count and stored_tiles.size == tile_count * size
  map.size == 4 * tile_count
    and stored_tiles.size % size == 0
    and stored_tiles.size <= sharing.max_tiles * size
    and every tile in 0..tile_count {
      cell_at(job, map, tile) is some(cell)
        and (cell.stored_tile + 1) * size <= stored_tiles.size
        and cell.flips <= if sharing.has_flips { 3 } else { 0 }
    }
}

// `choices` has the palette of each of a picture's tiles, and `packed` has their indices.
pub fn store(job: Job, picture: Size, take choices: List<u8>, take packed: List<u8>) -> Stored {
  proved require packed.size == choices.size * packed_size(job)
  claim are_sound(job, result.map, result.stored_tiles, choices.size)
    and result.holds(job, choices, packed)

  if job.sharing is some(sharing) { return store_once(job, sharing, picture, choices, packed) }
  Stored { stored_tiles: packed, map: choices }
}

fn store_once(job: Job, sharing: Sharing, picture: Size, choices: [u8], packed: [u8]) -> Stored {
  proved require job.sharing is some(own) and identical(own, sharing)
  proved require packed.size == choices.size * packed_size(job)
  claim are_sound(job, result.map, result.stored_tiles, choices.size)
    and result.holds(job, choices, packed)

  squares = parallel.filled_by(choices.size, tile => unpack(job, packed, tile))
  stored = Catalog.of(squares, job.sheet.tile_size, sharing.has_flips)

  // Merging is only tested, so what it promises is checked before anything is saved.
  if stored.count() > sharing.max_tiles { panic("a picture has too many stored tiles") }
  if not are_alike(job, sharing.pictures[picture].motifs, choices, squares) {
    panic("tiles that were drawn alike came out differently")
  }

  (map, stored_tiles) = (map_of(stored.entries, choices), pick(job, packed, stored.firsts))
  prove every tile, choice in choices {
    holds_tile(job, map, stored_tiles, tile, choice, packed)
  } by {
    entry = stored.entries[tile]
    first = stored.firsts[entry.number]
    tile_is_held(
      job,
      map,
      stored_tiles,
      packed,
      tile,
      choice,
      entry,
      first,
      squares[tile],
      squares[first],
    )
  }

  Stored { stored_tiles, map }
}

spec fn are_indices(square: [u8], job: Job, packed: [u8], tile: Int) -> Bool {
  opaque

  square.size == job.area() and every i, index in square { index_at(job, packed, tile, i) == index }
}

fn unpack(job: Job, packed: [u8], tile: Size) -> List<u8> {
  claim are_indices(result, job, packed, tile)

  size = job.format.packed_size(job.area())
  fields.unpack(packed[tile * size..(tile + 1) * size], job.area(), job.format.index_bits())
}

spec fn is_copy(job: Job, stored_tiles: [u8], stored_tile: Int, packed: [u8], tile: Int) -> Bool {
  opaque

  every i in 0..job.area() {
    index_at(job, stored_tiles, stored_tile, i) == index_at(job, packed, tile, i)
  }
}

// Returns the packed indices of some tiles.
fn pick(job: Job, packed: [u8], tiles: [Size]) -> List<u8> {
  claim result.size == tiles.size * packed_size(job)
  claim every stored_tile, tile in tiles { is_copy(job, result, stored_tile, packed, tile) }

  size = job.format.packed_size(job.area())
  grid.joined(tiles.map(tile => copy packed[tile * size..(tile + 1) * size]), size)
}

spec fn says(map: [u8], tile: Int, entry: Entry, choice: u8) -> Bool {
  0 <= tile
    and 4 * tile + 4 <= map.size
    and map[4 * tile] + 256 * map[4 * tile + 1] == entry.number
    and map[4 * tile + 2] == choice
    and map[4 * tile + 3] == entry.flips
}

fn map_of(entries: [Entry], choices: [u8]) -> List<u8> {
  require entries.size == choices.size
  claim result.size == 4 * entries.size
  claim every tile, entry in entries { says(result, tile, entry, choices[tile]) }

  var map = List<u8>()
  for tile, entry in entries {
    map.extend([u8(entry.number % 256), u8(entry.number / 256), choices[tile], entry.flips])
  }

  map
}

// Whether each tile has the palette and the indices of its motif's first tile, flipped as it is.
fn are_alike(job: Job, motifs: Catalog, choices: [u8], squares: [List<u8>]) -> Bool {
  every tile, entry in motifs.entries {
    first = motifs.firsts[entry.number]
    choices[tile] == choices[first]
      and squares[tile] == catalog.flipped(squares[first], job.sheet.tile_size, entry.flips)
  }
}

proof fn tile_is_held(
  job: Job,
  map: [u8],
  stored_tiles: [u8],
  packed: [u8],
  tile: Int,
  choice: u8,
  entry: Entry,
  first: Int,
  square: [u8],
  first_square: [u8],
) {
  require job.sharing is not none, says(map, tile, entry, choice)
  require are_indices(square, job, packed, tile), are_indices(first_square, job, packed, first)
  require catalog.is_flipped(square, first_square, job.sheet.tile_size, entry.flips)
  require is_copy(job, stored_tiles, entry.number, packed, first)
  claim holds_tile(job, map, stored_tiles, tile, choice, packed)
}
