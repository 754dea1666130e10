// Chooses a palette for each tile, given the palettes' colors.
import masks
import parallel
import ./floors { Floors }
import ./job { Job }
import ./judge { Judge }
import ./layout { Layout, Paints }
import ./pulls { Pulls }
import ./rows { lanes }
import ./sheet { Band }
import ./window { Line, Window, is_usual, unusual, usual }

// Moves each tile to the palette that has the lowest penalty, counting the seams with its
// neighbors. The tiles go in two halves, like the squares of a chessboard, so that a tile's
// neighbors stay as they are while it's judged.
//
// A tile only moves to a palette that already has its locked colors.
pub fn reassign(job: Job, layout: Layout) -> Assigned {
  paints = layout.paints()
  parts = parallel.map(job.sheet.shares, share => {
    var part = Assigned { choices: [], pulls: Pulls(layout.palettes) }
    for band in job.sheet.bands[share.0..share.1] {
      if is_usual(job.sheet.tile_size, paints.brushes) {
        reassign_band<usual>(job, layout, paints, band, edit part)
      } else {
        reassign_band<unusual>(job, layout, paints, band, edit part)
      }
    }

    part
  })

  var whole = Assigned { choices: [], pulls: Pulls(layout.palettes) }
  for part in parts {
    whole.choices.extend(part.choices)
    whole.pulls.merge(part.pulls)
  }

  whole
}

// The tiles' new choices, and what pulls on the palettes' colors once they're made.
pub data Assigned { choices: List<u8>, pulls: Pulls }

// One pass down a band. `choices` is for the picture's tiles from `first_choice` on.
data Sweep<n> {
  job: read Job,
  layout: read Layout,
  paints: read Paints,
  floors: Floors,
  band: read Band,
  window: Window<n>,
  first_choice: Size,
  choices: List<u8>,
}

// Each half trails the one before by a row, so all of the work is done in one pass. The rows just
// outside the band are worked out again here, to the same result, so that bands needn't wait for
// each other.
fn reassign_band<n>(job: Job, layout: Layout, paints: Paints, band: Band, edit result: Assigned) {
  window = Window<n>(job.sheet.tiles_of(band.picture), paints.brushes)
  (columns, first_tile) = (window.tiles.columns, window.tiles.first)
  (top, bottom) = (max(band.top - 3, 0), min(band.bottom + 2, window.tiles.rows))
  var sweep = Sweep {
    job,
    layout,
    paints,
    floors: Floors(band.stencils, paints.racks),
    band,
    window,
    first_choice: top * columns,
    choices: copy layout.choices[first_tile + top * columns..first_tile + bottom * columns],
  }

  for row in top..band.bottom + 2 {
    if row < bottom {
      choices = layout.choices[first_tile + row * columns..][..columns]
      if band.has_row(row) {
        sweep.window.tally_row(row, choices, edit result.pulls)
      } else {
        sweep.window.paint_row(row, choices)
      }
    }

    if max(band.top - 2, 0) <= row - 1 < bottom {
      sweep.improve_half(row - 1, 0, edit result.pulls)
    }

    if max(band.top - 1, 0) <= row - 2 { sweep.improve_half(row - 2, 1, edit result.pulls) }
    if band.has_row(row - 2) and job.seam_weight > 0 {
      sweep.window.link_row(row - 2, edit result.pulls.links)
    }
  }

  result.choices.extend(sweep.choices[(band.top - top) * columns..(band.bottom - top) * columns])
}

simd fn Sweep.improve_half<n>(edit self, row: Size, half: Size, edit pulls: Pulls) {
  line = @window.line(row)
  for column in (row + half) % 2..@window.tiles.columns by 2 {
    if @window.tiles.outlines[line.tile + column].is_clear() { continue }
    own = @choices[line.tile + column - @first_choice]
    best = @best_palette(line, column, own)
    if best != own { @move(row, column, best, edit pulls) }
  }
}

fn Sweep.move<n>(edit self, row: Size, column: Size, number: u8, edit pulls: Pulls) {
  tile = row * @window.tiles.columns + column
  before = replace(edit @choices[tile - @first_choice], number)
  if @band.has_row(row) {
    @window.untally(tile, before, edit pulls)
    @window.tally_row(row, [number], edit pulls, first: column)
  } else {
    @window.paint_row(row, [number], first: column)
  }
}

// Returns the first palette with the lowest penalty, or the tile's own if that's as good.
inline fn Sweep.best_palette<n>(self, line: Line, column: Size, own: u8) -> u8 {
  (at, weight) = (@window.tiles.first + line.tile + column, @job.seam_weight)
  var best = own
  var lowest = @window.color_error(line, column) + weight * @window.seam_error(line, column)
  for first in 0..@layout.palettes.size by lanes {
    (floors, limit) = (@floors.of(at - @band.first_stencil, first / lanes), F32(lowest))
    var rivals = u64(masks.bitmask_x16(k => floors[k] < limit))
    rivals &= (u64(1) << min(@layout.palettes.size - first, lanes)) - 1
    if own / lanes == first / lanes { rivals &= ~(u64(1) << (own % lanes)) }
    while rivals != 0 {
      lane = masks.first_set_bit(rivals) % lanes
      rivals = masks.clear_first_set_bit(rivals)

      // The edges are quicker to paint than the whole tile, and they nearly always settle it.
      number = u8(first + lane)
      seams = weight * @window.seam_error_in(line, column, number)
      if floors[lane] >= F32(lowest - seams) { continue }
      error = @paints.brushes.of(number)
        .error(@job.sheet.pixels(at), @window.tiles.outlines[line.tile + column])
      if error + seams < lowest and @has_locks(at, number) {
        (best, lowest) = (number, error + seams)
      }
    }
  }

  best
}

fn Sweep.has_locks<n>(self, at: Size, number: u8) -> Bool {
  @job.locks.needs(at).all(shade => @layout.palettes[number].has(shade))
}

// Returns new choices for the tiles of palettes that have been replaced. They go by color alone,
// since seams would hold each of them to neighbors that are about to move too.
//
// A tile may move to any palette that has room to pin its locked colors, so the caller has to fit
// the palettes again.
pub fn rehome(job: Job, layout: Layout, replaced: [Int]) -> List<u8> {
  (sheet, paints) = (job.sheet, layout.paints())
  var pins = job.locks.all_pins(layout.choices, job.palette_count)
  is_replaced = List.filled_by(job.palette_count, number => replaced.has(number))
  moves = parallel.map(sheet.bands, band => {
    (first, end) = sheet.span(band)
    var found = List<(u32, u8)>()
    if not layout.choices[first..end].any(choice => is_replaced[choice]) { return found }
    judge = Judge(sheet, band, paints)
    for at in first..end {
      (choice, needs) = (layout.choices[at], job.locks.needs(at))
      if not is_replaced[choice] or sheet.outlines[at].is_clear() { continue }
      rival = judge.best_rival(at, choice, judge.error(at, choice), number => {
        needs.is_empty() or pins[number].has_room(needs, job.capacity())
      })

      if rival.number != choice { found.push((u32(at), rival.number)) }
    }

    found
  })

  var choices = layout.choices
  for (at, number) in moves.join([]) {
    needs = job.locks.needs(at)

    // Tiles that moved before this one may have taken the room.
    if not pins[number].has_room(needs, job.capacity()) { continue }
    pins[choices[at]].remove(needs)
    pins[number].add(needs)
    choices[at] = number
  }

  choices
}
