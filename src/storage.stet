// A picture's tiles and map, when each tile is stored once.
import parallel
import ./catalog { Catalog }
import ./fields
import ./grid
import ./job { Job }
import ./sharing { Sharing }

// The bytes of NAME.tiles and of NAME.map.
pub data Stored { tiles: List<u8>, map: List<u8> }

// `choices` has the palette of each of a picture's places, and `packed` has their indices.
pub fn store_once(
  job: Job,
  sharing: Sharing,
  picture: Size,
  choices: [u8],
  packed: [u8],
) -> Stored {
  size = job.format.packed_size(job.area())
  squares = parallel.filled_by(choices.size, place => {
    fields.unpack(packed[place * size..(place + 1) * size], job.area(), job.format.index_bits())
  })

  tiles = Catalog.of(squares, job.sheet.tile_size, sharing.has_flips)

  // Merging is only tested, so what it promises is checked before anything is saved.
  if tiles.count() > sharing.max_tiles { panic("a picture has too many tiles") }
  if not are_alike(job, sharing.pictures[picture].motifs, choices, squares) {
    panic("places that were drawn alike came out differently")
  }

  var map = List<u8>()
  for place, entry in tiles.entries {
    map.put_le16(u16(entry.number))
    map.extend([choices[place], entry.flips])
  }

  firsts = tiles.firsts.map(place => copy packed[place * size..(place + 1) * size])
  Stored { tiles: grid.joined(firsts, size), map }
}

// Whether each place has the palette and the indices of its motif's first place, flipped as it is.
fn are_alike(job: Job, motifs: Catalog, choices: [u8], squares: [List<u8>]) -> Bool {
  every place, entry in motifs.entries {
    first = motifs.firsts[entry.number]
    choices[place] == choices[first]
      and squares[place] == catalog.flipped(squares[first], job.sheet.tile_size, entry.flips)
  }
}
