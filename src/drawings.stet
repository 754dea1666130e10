// Finds the motifs that are one *drawing* in different colors.
//
// A palette goes from dark to light, and has no color twice. So two motifs can only be drawn
// exactly from one tile if, plain or mirrored, each pixel's color has the same rank among its
// motif's.
import parallel
import ./catalog { Catalog }
import ./color { Color }
import ./job { Job }
import ./palette
import ./sharing { Sharing }

// A picture's motifs. `colors` has each one's, from dark to light, and `drawings` has the motifs of
// each drawing. It may store `spare_tiles` more than one for each drawing.
pub data Album { colors: List<List<Color>>, drawings: List<List<Size>>, spare_tiles: Size }

// No tile may have more colors than a palette holds. Unless the picture has more motifs than it may
// store, and sharing its drawings would largely mend that, each motif is taken as its own drawing.
pub fn Album.of(job: Job, shared: Sharing, picture: Size) -> Album {
  tiles = shared.pictures[picture].motifs.firsts.map(place => {
    Size(job.sheet.frames[picture].first_tile + place)
  })

  colors = parallel.map(tiles, at => palette.dark_to_light(job.sheet.colors_where(at, _ => true)))
  if tiles.size > shared.max_tiles {
    ranks = parallel.filled_by(tiles.size, motif => {
      job.sheet.pixels(tiles[motif])
        .map(pixel => colors[motif].find_where(own => own == pixel) else -1)
    })

    drawings = Catalog.of(ranks, job.sheet.tile_size, shared.has_flips).groups()
    if drawings.size <= max(shared.max_tiles, tiles.size * 3 / 4) {
      return Album { colors, drawings, spare_tiles: max(shared.max_tiles - drawings.size, 0) }
    }
  }

  Album { colors, drawings: List.filled_by(tiles.size, motif => [Size(motif)]), spare_tiles: 0 }
}

// Whether each picture may store a tile for each of its drawings. If not, no layout keeps the art
// exactly. No tile may have more colors than a palette holds.
pub fn are_within_limit(job: Job) -> Bool {
  shared = job.sharing else return true
  every picture in 0..job.sheet.frames.size {
    Album.of(job, shared, picture).drawings.size <= shared.max_tiles
  }
}

pub fn Album.is_recolored(self) -> Bool { @drawings.size < @colors.size }
