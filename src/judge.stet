// Compares the palettes for a band's tiles, by their color error alone.
import masks
import ./layout { Paints }
import ./rows { lanes }
import ./sheet { Band, Sheet }

pub type Judge { sheet: read Sheet, band: read Band, paints: read Paints }

pub fn Judge.new(sheet: Sheet, band: Band, paints: Paints) -> Judge {
  Judge { sheet, band, paints }
}

pub inline fn Judge.error(self, at: Size, number: Size) -> Int {
  @paints.brushes.of(number).error(@sheet.pixels(at), @sheet.outlines[at])
}

pub data Rival { number: u8, error: Int }

// Returns the first of the other palettes that have the least error, if that's below `limit`.
// Otherwise it returns the tile's own palette, with the limit.
pub simd fn Judge.best_rival(
  self,
  at: Size,
  own: u8,
  limit: Int,
  is_allowed: fn(Int) -> Bool,
) -> Rival {
  var best = Rival { number: own, error: limit }
  for first in 0..@paints.brushes.count() by lanes {
    var floors = @paints.floors.of(@band.stencils, at - @band.first_stencil, first / lanes)
    var tried = i32(u8.of(own - first) else lanes)
    var count = i32(min(@paints.brushes.count() - first, lanes))

    // The lowest floor is nearly always the best palette's, and its error rules out the rest.
    loop {
      for k in 0..lanes {
        floors[k] = if (i32(k) == tried) | (i32(k) >= count) { F32.infinity() } else { floors[k] }
      }

      lowest = rows.spread_min(floors)
      if lowest[0] > F32(best.error) { break }
      tried = i32(masks.first_set_bit(masks.bitmask_x16(k => floors[k] == lowest[k])))
      number = u8(first + tried)
      if not is_allowed(number) { continue }
      error = @error(at, number)
      is_earlier_tie = error == best.error and best.number != own and number < best.number
      if error < best.error or is_earlier_tie { best = Rival { number, error } }
    }
  }

  best
}
