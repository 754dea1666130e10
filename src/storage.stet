// A picture's tiles and map, and how a display reads them.
import parallel
import ./catalog { Catalog, Entry }
import ./fields
import ./grid
import ./job { Job }
import ./sharing { Sharing }

// The bytes of NAME.tiles and of NAME.map.
pub data Stored { tiles: List<u8>, map: List<u8> }

pub spec fn packed_size(job: Job) -> Int {
  claim result > 0

  (job.area() * job.format.index_bits() + 7) / 8
}

// What a map says of a place.
pub spec data Cell { tile: Int, palette: Int, flips: Int }

pub spec fn cell_at(job: Job, map: [u8], place: Int) -> Cell? {
  if job.sharing is none {
    if not (0 <= place < map.size) { return none }
    return Cell { tile: place, palette: map[place], flips: 0 }
  }

  if not (0 <= place and 4 * place + 4 <= map.size) { return none }
  Cell {
    tile: map[4 * place] + 256 * map[4 * place + 1],
    palette: map[4 * place + 2],
    flips: map[4 * place + 3],
  }
}

// The index that a tile has for its pixel `i`.
pub spec fn index_at(job: Job, tiles: [u8], tile: Int, i: Int) -> u8? {
  opaque

  size = packed_size(job)
  if not (0 <= i < job.area() and 0 <= tile and (tile + 1) * size <= tiles.size) { return none }
  job.format.index_in(tiles[tile * size..(tile + 1) * size], i)
}

// Whether the files give each place the palette in `choices`, and the indices in `packed`.
pub spec fn Stored.holds(self, job: Job, choices: [u8], packed: [u8]) -> Bool {
  every place, choice in choices { holds_place(job, @map, @tiles, place, choice, packed) }
}

pub spec fn holds_place(
  job: Job,
  map: [u8],
  tiles: [u8],
  place: Int,
  choice: u8,
  packed: [u8],
) -> Bool {
  opaque

  cell_at(job, map, place) is some(cell) and cell.palette == choice and every i in 0..job.area() {
    index_at(job, tiles, cell.tile, catalog.source(job.sheet.tile_size, cell.flips, i))
      == index_at(job, packed, place, i)
  }
}

// Whether the files are the right size for this many places. With --share, the tiles are within the
// limit, and the map names only those, with flips that are allowed.
pub spec fn are_sound(job: Job, map: [u8], tiles: [u8], place_count: Int) -> Bool {
  opaque

  size = packed_size(job)
  sharing = job.sharing else return map.size == place_count and tiles.size == place_count * size
  map.size == 4 * place_count
    and tiles.size % size == 0
    and tiles.size <= sharing.max_tiles * size
    and every place in 0..place_count {
      cell_at(job, map, place) is some(cell)
        and (cell.tile + 1) * size <= tiles.size
        and cell.flips <= if sharing.has_flips { 3 } else { 0 }
    }
}

// `choices` has the palette of each of a picture's places, and `packed` has their indices.
pub fn store(job: Job, picture: Size, take choices: List<u8>, take packed: List<u8>) -> Stored {
  proved require packed.size == choices.size * packed_size(job)
  claim are_sound(job, result.map, result.tiles, choices.size)
    and result.holds(job, choices, packed)

  if job.sharing is some(sharing) { return store_once(job, sharing, picture, choices, packed) }
  Stored { tiles: packed, map: choices }
}

fn store_once(job: Job, sharing: Sharing, picture: Size, choices: [u8], packed: [u8]) -> Stored {
  proved require job.sharing is some(own) and identical(own, sharing)
  proved require packed.size == choices.size * packed_size(job)
  claim are_sound(job, result.map, result.tiles, choices.size)
    and result.holds(job, choices, packed)

  squares = parallel.filled_by(choices.size, place => unpack(job, packed, place))
  stored = Catalog.of(squares, job.sheet.tile_size, sharing.has_flips)

  // Merging is only tested, so what it promises is checked before anything is saved.
  if stored.count() > sharing.max_tiles { panic("a picture has too many tiles") }
  if not are_alike(job, sharing.pictures[picture].motifs, choices, squares) {
    panic("places that were drawn alike came out differently")
  }

  (map, tiles) = (map_of(stored.entries, choices), pick(job, packed, stored.firsts))
  prove every place, choice in choices { holds_place(job, map, tiles, place, choice, packed) } by {
    entry = stored.entries[place]
    first = stored.firsts[entry.number]
    place_is_held(
      job,
      map,
      tiles,
      packed,
      place,
      choice,
      entry,
      first,
      squares[place],
      squares[first],
    )
  }

  Stored { tiles, map }
}

spec fn are_indices(square: [u8], job: Job, tiles: [u8], tile: Int) -> Bool {
  opaque

  square.size == job.area() and every i, index in square { index_at(job, tiles, tile, i) == index }
}

fn unpack(job: Job, packed: [u8], place: Size) -> List<u8> {
  claim are_indices(result, job, packed, place)

  size = job.format.packed_size(job.area())
  fields.unpack(packed[place * size..(place + 1) * size], job.area(), job.format.index_bits())
}

spec fn is_copy(job: Job, tiles: [u8], tile: Int, packed: [u8], place: Int) -> Bool {
  opaque

  every i in 0..job.area() {
    index_at(job, tiles, tile, i) == index_at(job, packed, place, i)
  }
}

// Returns the packed tiles of some places.
fn pick(job: Job, packed: [u8], places: [Size]) -> List<u8> {
  claim result.size == places.size * packed_size(job)
  claim every tile, place in places { is_copy(job, result, tile, packed, place) }

  size = job.format.packed_size(job.area())
  grid.joined(places.map(place => copy packed[place * size..(place + 1) * size]), size)
}

spec fn says(map: [u8], place: Int, entry: Entry, choice: u8) -> Bool {
  0 <= place
    and 4 * place + 4 <= map.size
    and map[4 * place] + 256 * map[4 * place + 1] == entry.number
    and map[4 * place + 2] == choice
    and map[4 * place + 3] == entry.flips
}

fn map_of(entries: [Entry], choices: [u8]) -> List<u8> {
  require entries.size == choices.size
  claim result.size == 4 * entries.size
  claim every place, entry in entries { says(result, place, entry, choices[place]) }

  var map = List<u8>()
  for place, entry in entries {
    map.extend([u8(entry.number % 256), u8(entry.number / 256), choices[place], entry.flips])
  }

  map
}

// Whether each place has the palette and the indices of its motif's first place, flipped as it is.
fn are_alike(job: Job, motifs: Catalog, choices: [u8], squares: [List<u8>]) -> Bool {
  every place, entry in motifs.entries {
    first = motifs.firsts[entry.number]
    choices[place] == choices[first]
      and squares[place] == catalog.flipped(squares[first], job.sheet.tile_size, entry.flips)
  }
}

proof fn place_is_held(
  job: Job,
  map: [u8],
  tiles: [u8],
  packed: [u8],
  place: Int,
  choice: u8,
  entry: Entry,
  first: Int,
  square: [u8],
  first_square: [u8],
) {
  require job.sharing is not none, says(map, place, entry, choice)
  require are_indices(square, job, packed, place), are_indices(first_square, job, packed, first)
  require catalog.is_flipped(square, first_square, job.sheet.tile_size, entry.flips)
  require is_copy(job, tiles, entry.number, packed, first)
  claim holds_place(job, map, tiles, place, choice, packed)
}
