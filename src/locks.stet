// Locked colors. A tile needs its palette to have each locked color that's among its pixels. The
// colors that a palette's tiles need are its pins.
import ./color { Color, Pixel }
import ./palette { ColorCount }
import ./sheet { Sheet }

// `needs` has the locked colors of each tile, in order and with no repeats.
pub data Locks { colors: Set<Color>, needs: List<List<Color>> }

pub fn Locks.new(sheet: Sheet, take colors: Set<Color>) -> Locks {
  Locks { needs: sheet.tiles.map(tile => tile.colors_where(shade => colors.has(shade))), colors }
}

// Returns the locked colors that no pixel has, which are probably typos.
pub fn Locks.unused(self) -> List<Color> { @colors.difference(Set.of(@needs.join([]))).keys() }

// Whether every pixel that had a locked color still has it.
pub fn Locks.are_kept(self, original: [Pixel], drawn: [Pixel]) -> Bool {
  require drawn.size == original.size
  claim result == every i, pixel in original {
    if pixel != color.transparent and @colors.has(pixel) { drawn[i] == pixel }
  }

  for i, pixel in original {
    if drawn[i] != pixel and pixel != color.transparent and @colors.has(pixel) { return false }
  }

  true
}

// The pins of one palette, each with how many of its tiles need it.
pub type Pins { users: Map<Color, Int> = Map() }

pub fn Locks.pins_of(self, tiles: [Size]) -> Pins {
  var pins = Pins {}
  for at in tiles { pins.add(@needs[at]) }
  pins
}

pub fn Pins.colors(self) -> Set<Color> { Set.of(@users.keys()) }
pub fn Pins.has(self, shade: Color) -> Bool { @users.has(shade) }

pub fn Pins.has_room(self, needs: [Color], capacity: ColorCount) -> Bool {
  @users.size + needs.count(shade => not @has(shade)) <= capacity
}

pub fn Pins.add(edit self, needs: [Color]) {
  for shade in needs { @users.increment(shade) }
}

pub fn Pins.remove(edit self, needs: [Color]) {
  for shade in needs {
    @users[shade] -= 1
    if @users[shade] == 0 { _ = @users.swap_remove(shade) }
  }
}
