// Chooses a palette for each tile, given the palettes' colors.
import parallel
import ./brush { Brush }
import ./job { Job }
import ./layout { Coat, Layout, SeamWeight, seam_error }
import ./palette { Palette }
import ./sheet { Sheet }

// Moves each tile to the palette that has the lowest penalty, counting the seams with its
// neighbors. The tiles go in two halves, like the squares of a chessboard, so that a tile's
// neighbors stay as they are while it's judged, and all of a half can be judged at once.
pub fn reassign(job: Job, layout: Layout) -> List<Coat> {
  var coats = layout.coats(job.sheet)
  for half in 0..2 {
    are_due = job.sheet.tiles.map(tile => (tile.column + tile.row) % 2 == half)
    move_tiles(job, layout, edit coats, are_due, job.seam_weight)
  }

  coats
}

// Returns new choices for the tiles of palettes that have been replaced. They go by color alone,
// since seams would hold each of them to neighbors that are about to move too.
pub fn rehome(job: Job, layout: Layout, replaced: [Int]) -> List<u8> {
  var coats = layout.coats(job.sheet)
  move_tiles(job, layout, edit coats, layout.choices.map(choice => replaced.has(choice)), 0)
  coats.map(coat => coat.palette)
}

fn move_tiles(
  job: Job,
  layout: Layout,
  edit coats: [Coat],
  are_due: [Bool],
  seam_weight: SeamWeight,
) {
  brushes = layout.brushes()
  scene = Scene { sheet: job.sheet, palettes: layout.palettes, brushes, coats, seam_weight }
  moves =
    parallel.filled_by(coats.size, at => if are_due[at] { scene.better_coat(at) } else { none })
  for at, move in take moves {
    if take move is some(coat) { coats[at] = coat }
  }
}

// What a tile is judged against.
data Scene {
  sheet: read Sheet,
  palettes: [Palette],
  brushes: [Brush],
  coats: [Coat],
  seam_weight: SeamWeight,
}

fn Scene.penalty(self, at: Size, coat: Coat) -> Int {
  coat.color_error + @seam_weight * seam_error(@sheet, @palettes, @coats, at, coat)
}

// Returns the tile's best coat, or none if the one that it has is as good.
fn Scene.better_coat(self, at: Size) -> Coat? {
  (pixels, current) = (@sheet.tiles[at].pixels[..], @coats[at])
  var best: Coat? = none, lowest = @penalty(at, current)
  for number, brush in @brushes {
    if number == current.palette or brush.error(pixels, limit: lowest) >= lowest { continue }
    coat = Coat.of(pixels, @brushes, u8(number))
    penalty = @penalty(at, coat)
    if penalty < lowest { (best, lowest) = (coat, penalty) }
  }

  best
}
