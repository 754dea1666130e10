// What pulls on the palettes' colors: the pixels in each slot, and the seams between slots.
import ./links { Links }
import ./palette { Palette }
import ./total { Total }

// The slots of all the palettes are numbered in turn. `first_slots` ends with how many there are.
pub data Pulls { first_slots: List<Size>, totals: List<Total>, links: Links }

pub fn Pulls.new(palettes: [Palette]) -> Pulls {
  var first_slots: List<Size> = [0], count: Size = 0
  for colors in palettes {
    count += colors.size
    first_slots.push(count)
  }

  Pulls { first_slots, totals: List.filled(count, Total {}), links: Links() }
}

pub inline fn Pulls.slot_at(self, address: u16) -> Size {
  @first_slots[address >> 8] + (address & 255)
}

pub fn Pulls.negate_totals(edit self, number: u8) {
  for edit total in @totals[@first_slots[number]..@first_slots[Int(number) + 1]] { total.negate() }
}

pub simd fn Pulls.merge(edit self, other: Pulls) {
  for at, total in other.totals { @totals[at].add(total) }
  for link in other.links.all { @links.add(link.key, link.gaps) }
}
