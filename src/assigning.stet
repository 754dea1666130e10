// Chooses a palette for each tile, given the palettes' colors.
import parallel
import ./brush { Brush }
import ./job { Job }
import ./judge { Judge }
import ./layout { Coat, Layout, SeamWeight, seam_error }
import ./palette { Palette }
import ./sheet { Sheet }

// Moves each tile to the palette that has the lowest penalty, counting the seams with its
// neighbors. The tiles go in two halves, like the squares of a chessboard, so that a tile's
// neighbors stay as they are while it's judged, and all of a half can be judged at once.
//
// A tile only moves to a palette that already has its locked colors.
pub fn reassign(job: Job, layout: Layout) -> List<Coat> {
  brushes = layout.brushes()
  var coats = layout.coats(job.sheet)
  for half in 0..2 {
    scene = Scene {
      sheet: job.sheet,
      palettes: layout.palettes,
      brushes,
      coats,
      seam_weight: job.seam_weight,
    }

    moves = parallel.filled_by(coats.size, at => {
      (tile, needs) = (job.sheet.tile(at), job.locks.needs(at))
      if (tile.column + tile.row) % 2 != half { return none }
      scene.better_coat(at, number => needs.all(shade => layout.palettes[number].has(shade)))
    })

    for at, move in take moves {
      if take move is some(coat) { coats[at] = coat }
    }
  }

  coats
}

// Returns new choices for the tiles of palettes that have been replaced. They go by color alone,
// since seams would hold each of them to neighbors that are about to move too.
//
// A tile may move to any palette that has room to pin its locked colors, so the caller has to fit
// the palettes again.
pub fn rehome(job: Job, layout: Layout, replaced: [Int]) -> List<u8> {
  (sheet, paints) = (job.sheet, layout.paints())
  var pins = job.locks.all_pins(layout.choices, job.palette_count)
  is_replaced = List.filled_by(job.palette_count, number => replaced.has(number))
  moves = parallel.map(sheet.bands, band => {
    (first, end) = sheet.span(band)
    var found = List<(u32, u8)>()
    if not layout.choices[first..end].any(choice => is_replaced[choice]) { return found }
    judge = Judge(sheet, band, paints)
    for at in first..end {
      (choice, needs) = (layout.choices[at], job.locks.needs(at))
      if not is_replaced[choice] or sheet.outlines[at].count == 0 { continue }
      rival = judge.best_rival(at, choice, judge.error(at, choice), number => {
        needs.is_empty() or pins[number].has_room(needs, job.capacity())
      })

      if rival.number != choice { found.push((u32(at), rival.number)) }
    }

    found
  })

  var choices = layout.choices
  for (at, number) in moves.join([]) {
    needs = job.locks.needs(at)

    // Tiles that moved before this one may have taken the room.
    if not pins[number].has_room(needs, job.capacity()) { continue }
    pins[choices[at]].remove(needs)
    pins[number].add(needs)
    choices[at] = number
  }

  choices
}

// What a tile is judged against.
data Scene {
  sheet: read Sheet,
  palettes: [Palette],
  brushes: [Brush],
  coats: [Coat],
  seam_weight: SeamWeight,
}

fn Scene.penalty(self, at: Size, coat: Coat) -> Int {
  coat.color_error + @seam_weight * seam_error(@sheet, @palettes, @coats, at, coat)
}

// Returns the tile's best coat, or none if the one that it has is as good.
fn Scene.better_coat(self, at: Size, is_allowed: fn(Int) -> Bool) -> Coat? {
  (pixels, current) = (@sheet.pixels(at), @coats[at])
  var best: Coat? = none, lowest = @penalty(at, current)
  for number, brush in @brushes {
    if number == current.palette or brush.error(pixels, @sheet.outlines[at]) >= lowest { continue }
    if not is_allowed(number) { continue }
    coat = Coat.of(@sheet, at, @brushes, u8(number))
    penalty = @penalty(at, coat)
    if penalty < lowest { (best, lowest) = (coat, penalty) }
  }

  best
}
