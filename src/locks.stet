// Locked colors. A tile needs its palette to have each locked color that's among its pixels. The
// colors that a palette's tiles need are its pins.
import parallel
import ./color { Color, Pixel }
import ./palette { ColorCount }
import ./sheet { Sheet }

// Most tiles have the same few sets of locked colors, so each set is kept once. A set is in order
// and has no repeats, and the sets are in the order of their first tiles.
pub data Locks {
  colors: Set<Color>,
  sets: List<List<Color>>,
  set_of_tile: List<u32>,
  needy_tiles: List<Size>,  // those whose set isn't empty
}

// Up to about this many, it's quicker to scan a tile for each color than to look up each pixel.
const few_locks = 100

pub fn Locks.new(sheet: Sheet, take colors: Set<Color>) -> Locks {
  sorted = colors.keys().sorted()
  needs = parallel.filled_by(sheet.tile_count(), at => if sorted.size <= few_locks {
    those_among(sorted, sheet.pixels(at))
  } else {
    sheet.colors_where(at, shade => colors.has(shade))
  })

  var numbers = Map<List<Color>, u32>(), set_of_tile = List<u32>(), needy_tiles = List<Size>()
  for at, set in needs {
    is_repeat = at > 0 and set == needs[at - 1]
    set_of_tile.push(
      if is_repeat { set_of_tile[at - 1] } else { numbers.get_or_insert(set, u32(numbers.size)) }
    )
    if not set.is_empty() { needy_tiles.push(at) }
  }

  Locks { colors, sets: numbers.keys(), set_of_tile, needy_tiles }
}

simd fn those_among(colors: [Color], pixels: [Pixel]) -> List<Color> {
  var found = List<Color>()
  for shade in colors {
    var matches: u32 = 0
    for pixel in pixels { matches |= u32(Int(pixel == shade)) }
    if matches != 0 { found.push(shade) }
  }

  found
}

pub fn Locks.needs(self, at: Size) -> [Color] { @sets[@set_of_tile[at]] }

// Returns the locked colors that no pixel has, which are probably typos.
pub fn Locks.unused(self) -> List<Color> { @colors.difference(Set.of(@sets.join([]))).keys() }

// Whether every pixel that had a locked color still has it.
pub simd fn Locks.are_kept(self, original: [Pixel], drawn: [Pixel]) -> Bool {
  require drawn.size == original.size
  claim result == every i, pixel in original {
    if pixel != color.transparent and @colors.has(pixel) { drawn[i] == pixel }
  }

  if @colors.size <= few_locks { return @colors.all(shade => is_kept(shade, original, drawn)) }
  for i, pixel in original {
    if drawn[i] != pixel and pixel != color.transparent and @colors.has(pixel) { return false }
  }

  true
}

inline fn is_kept(shade: Color, original: [Pixel], drawn: [Pixel]) -> Bool {
  require drawn.size == original.size
  claim result == every i, pixel in original { pixel != shade or drawn[i] == shade }

  for i, pixel in original {
    if (pixel == shade) & (drawn[i] != shade) { return false }
  }

  true
}

// The pins of one palette, each with how many of its tiles need it.
pub type Pins { users: Map<Color, Int> = Map() }

pub fn Locks.pins_of(self, tiles: [Size]) -> Pins {
  var pins = Pins {}
  for at in tiles { pins.add(@needs(at)) }
  pins
}

// Returns the pins of each palette.
pub fn Locks.all_pins(self, choices: [u8], palette_count: Size) -> List<Pins> {
  var pins = List.filled(palette_count, Pins {})
  for at in @needy_tiles { pins[choices[at]].add(@needs(at)) }
  pins
}

pub fn Pins.colors(self) -> Set<Color> { Set.of(@users.keys()) }
pub fn Pins.has(self, shade: Color) -> Bool { @users.has(shade) }

pub fn Pins.has_room(self, needs: [Color], capacity: ColorCount) -> Bool {
  @users.size + needs.count(shade => not @has(shade)) <= capacity
}

pub fn Pins.add(edit self, needs: [Color]) {
  for shade in needs { @users.increment(shade) }
}

pub fn Pins.remove(edit self, needs: [Color]) {
  for shade in needs {
    @users[shade] -= 1
    if @users[shade] == 0 { _ = @users.swap_remove(shade) }
  }
}

// Returns just the colors of each palette's pins, which is quicker than counting their tiles.
pub fn Locks.all_pinned(self, choices: [u8], palette_count: Size) -> List<Set<Color>> {
  var pinned = List.filled(palette_count, Set<Color>()), last_sets = List.filled(palette_count, -1)
  for at in @needy_tiles {
    (choice, set) = (choices[at], @set_of_tile[at])
    if replace(edit last_sets[choice], set) != set { pinned[choice].extend(@sets[set]) }
  }

  pinned
}
