// Finds the motifs that are one *drawing* in different colors.
//
// A palette goes from dark to light, and has no color twice. So two motifs can only be drawn
// exactly from one stored tile if, plain or mirrored, each pixel's color has the same rank among
// its motif's.
import parallel
import ./catalog { Catalog }
import ./color { Color }
import ./job { Job }
import ./palette
import ./sharing { Sharing }

// A picture's motifs. `colors` has each one's, from dark to light, and `drawings` has the motifs of
// each drawing. It may store `spare_stored` more than one for each drawing.
pub data Album { colors: List<List<Color>>, drawings: List<List<Size>>, spare_stored: Size }

// No tile may have more colors than a palette holds. Unless the picture has more motifs than it may
// store, and sharing its drawings would largely mend that, each motif is taken as its own drawing.
pub fn Album.of(job: Job, shared: Sharing, picture: Size) -> Album {
  firsts = shared.pictures[picture].motifs.firsts.map(tile => {
    Size(job.sheet.frames[picture].first_tile + tile)
  })

  colors = parallel.map(firsts, at => palette.dark_to_light(job.sheet.colors(at)))
  if firsts.size > shared.max_tiles {
    ranks = parallel.filled_by(firsts.size, motif => {
      job.sheet.pixels(firsts[motif])
        .map(pixel => colors[motif].find_where(own => own == pixel) else -1)
    })

    drawings = Catalog.of(ranks, job.sheet.tile_size, shared.has_flips).groups()
    if drawings.size <= max(shared.max_tiles, firsts.size * 3 / 4) {
      return Album { colors, drawings, spare_stored: max(shared.max_tiles - drawings.size, 0) }
    }
  }

  Album { colors, drawings: List.filled_by(firsts.size, motif => [Size(motif)]), spare_stored: 0 }
}

// Whether each picture may store a tile for each of its drawings. If not, no layout keeps the art
// exactly. No tile may have more colors than a palette holds.
pub fn are_within_limit(job: Job) -> Bool {
  shared = job.sharing else return true
  every picture in 0..job.sheet.frames.size {
    Album.of(job, shared, picture).drawings.size <= shared.max_tiles
  }
}

pub fn Album.is_recolored(self) -> Bool { @drawings.size < @colors.size }
