// Chooses a palette for each tile, given the palettes' colors.
import parallel
import ./brush { Brush }
import ./job { Job }
import ./layout { Coat, Layout, seam_error }
import ./palette { Palette }

// Moves each tile to the palette that has the lowest penalty, counting the seams with its
// neighbors. The tiles go in two halves, like the squares of a chessboard, so that a tile's
// neighbors stay as they are while it's judged, and all of a half can be judged at once.
pub fn reassign(job: Job, layout: Layout) -> List<Coat> {
  brushes = layout.brushes()
  var coats = layout.coats(job.sheet)
  for half in 0..2 {
    moves = parallel.filled_by(coats.size, at => {
      tile = job.sheet.tiles[at]
      if (tile.column + tile.row) % 2 == half {
        better_coat(job, layout.palettes, brushes, coats, at)
      } else {
        none
      }
    })

    for at, move in take moves {
      if take move is some(coat) { coats[at] = coat }
    }
  }

  coats
}

// Returns the tile's best coat, or none if the one that it has is as good.
fn better_coat(job: Job, palettes: [Palette], brushes: [Brush], coats: [Coat], at: Size) -> Coat? {
  var best: Coat? = none, lowest = penalty_in(job, palettes, coats, at, coats[at])
  pixels = job.sheet.tiles[at].pixels
  for number, brush in brushes {
    if number == coats[at].palette or not brush.has_error_below(pixels, lowest) { continue }
    coat = Coat.of(pixels, brushes, u8(number))
    penalty = penalty_in(job, palettes, coats, at, coat)
    if penalty < lowest { (best, lowest) = (coat, penalty) }
  }

  best
}

fn penalty_in(job: Job, palettes: [Palette], coats: [Coat], at: Size, coat: Coat) -> Int {
  coat.color_error + job.seam_weight * seam_error(job.sheet, palettes, coats, at, coat)
}
