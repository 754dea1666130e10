// Locked colors. A tile needs its palette to have each locked color that's among its pixels. The
// colors that a palette's tiles need are its pins.
import parallel
import ./color { Color, Pixel }
import ./gamut { Depth }
import ./palette { ColorCount, Palette }
import ./sheet { Sheet }

// Most tiles have the same few sets of locked colors, so each set is kept once. A set is in order
// and has no repeats, and the sets are in the order of their first tiles.
pub type Locks {
  pub readonly colors: Set<Color>,
  pub readonly sets: List<List<Color>>,
  pub readonly set_of_tile: List<u32>,
  needy_tiles: List<Size>,  // those whose set isn't empty
}
  claim every set in @set_of_tile { set < @sets.size }
  claim every number, set in @sets {
    color.has_no_repeats(set) and any own in @set_of_tile { own == number }
  }
  claim every at, set in @set_of_tile { @sets[set].is_empty() or @needy_tiles.has(at) }

pub spec fn Locks.needs_of(self, at: Int) -> [Color] {
  if @set_of_tile.get(at) is some(set) and @sets.get(set) is some(needs) { needs } else { [] }
}

// Whether each of the sheet's tiles needs just the locked colors that it has.
pub spec fn Locks.are_for(self, sheet: Sheet) -> Bool {
  @set_of_tile.size == sheet.tile_count()
    and every at in 0..@set_of_tile.size { are_needs(@needs_of(at), sheet, @colors, at) }
}

pub spec fn are_needs(needs: [Color], sheet: Sheet, locked: Set<Color>, at: Int) -> Bool {
  opaque

  every shade: Color {
    needs.has(shade) == (sheet.has_color(at, shade) and locked.has(shade))
  }
}

// Whether these colors have all that a tile needs.
pub spec fn Locks.are_met(self, at: Int, colors: [Color]) -> Bool {
  every shade in @needs_of(at) { colors.has(shade) }
}

// Whether the palette with this number has all that a tile needs.
pub spec fn Locks.allow(self, at: Int, palettes: [Palette], number: Int) -> Bool {
  @needs_of(at).is_empty() or (0 <= number < palettes.size and @are_met(at, palettes[number]))
}

// Whether every tile's palette has its locked colors.
pub spec fn Locks.are_held(self, palettes: [Palette], choices: [u8]) -> Bool {
  choices.size == @set_of_tile.size and every at, choice in choices { @allow(at, palettes, choice) }
}

// Up to about this many, it's quicker to scan a tile for each color than to look up each pixel.
const few_locks = 100

pub fn Locks.new(sheet: Sheet, take colors: Set<Color>) -> Locks {
  claim result.are_for(sheet) and identical(result.colors, colors)

  sorted = colors.keys().sorted()
  needs = parallel.filled_by(sheet.tile_count(), at => find_needs(sheet, colors, sorted, at))

  var numbers = Map<List<Color>, u32>(), sets = List<List<Color>>()
  var set_of_tile = List<u32>(), needy_tiles = List<Size>()
  for at, set in needs {
    invariant every known, number in numbers { number < sets.size and sets[number] == known }
    invariant set_of_tile.size == at
      and every i, number in set_of_tile { number < sets.size and sets[number] == needs[i] }
    invariant every number, known in sets {
      color.has_no_repeats(known) and any own in set_of_tile { own == number }
    }

    invariant every i in 0..at { needs[i].is_empty() or needy_tiles.has(i) }

    is_repeat = at > 0 and set == needs[at - 1]
    number: u32 = if is_repeat {
      set_of_tile[at - 1]
    } else {
      numbers.get_or_insert(set, u32(sets.size))
    }

    if number == sets.size { sets.push(set) }
    set_of_tile.push(number)
    prove set_of_tile[at] == number
    if not set.is_empty() { needy_tiles.push(at) }
  }

  Locks { colors, sets, set_of_tile, needy_tiles }
}

// `sorted` has the locked colors in order.
fn find_needs(sheet: Sheet, locked: Set<Color>, sorted: [Color], at: Size) -> List<Color> {
  proved require color.has_no_repeats(sorted),
    every shade: Color { sorted.has(shade) == locked.has(shade) }
  claim color.has_no_repeats(result) and are_needs(result, sheet, locked, at)

  needs = if sorted.size <= few_locks {
    those_among(sorted, sheet.pixels(at))
  } else {
    sheet.colors_where(at, shade => locked.has(shade))
  }

  needs
}

simd fn those_among(colors: [Color], pixels: [Pixel]) -> List<Color> {
  proved require color.has_no_repeats(colors)
  claim color.has_no_repeats(result)
  claim every shade: Color {
    result.has(shade) == (colors.has(shade) and pixels.has(shade))
  }

  var found = List<Color>()
  for shade in colors {
    var matches: u32 = 0
    for i, pixel in pixels {
      invariant (matches != 0) == pixels[..i].has(shade)

      matches |= u32(Int(pixel == shade))
    }

    if matches != 0 { found.push(shade) }
  }

  found
}

pub fn Locks.needs(self, at: Size) -> [Color] {
  claim result == @needs_of(at)

  @sets[@set_of_tile[at]]
}

// Returns the locked colors that no pixel has, which are probably typos.
pub fn Locks.unused(self) -> List<Color> { @colors.difference(Set.of(@sets.join([]))).keys() }

// Whether a display of this depth can show every locked color that some tile has.
pub spec fn Locks.can_be_shown(self, depth: Depth) -> Bool {
  claim depth != gamut.full_depth or result by { gamut.full_depth_shows_all() }

  every at in 0..@set_of_tile.size {
    every shade in @needs_of(at) { gamut.can_show(depth, shade) }
  }
}

// A tile has a locked color that the display can't show.
pub data Unshowable { tile: Size, shade: Color }

// It fails for the first such tile. A locked color that no pixel has does no harm.
pub fn Locks.refuse_unshowable(self, depth: Depth) fails Unshowable {
  claim succeeds == @can_be_shown(depth)
  claim if fails unshowable {
    @needs_of(unshowable.tile).has(unshowable.shade) and not gamut.can_show(depth, unshowable.shade)
  }

  if depth == gamut.full_depth { return }
  for done, tile in @needy_tiles {
    invariant every earlier in @needy_tiles[..done] {
      every shade in @needs_of(earlier) { gamut.can_show(depth, shade) }
    }

    for shade in @needs(tile) {
      if gamut.nearest(depth, shade) != shade { fail Unshowable { tile, shade } }
    }
  }
}

// Whether every pixel that had a locked color still has it.
pub simd fn Locks.are_kept(self, original: [Pixel], drawn: [Pixel]) -> Bool {
  require drawn.size == original.size
  claim result == every i, pixel in original {
    if pixel != color.transparent and @colors.has(pixel) { drawn[i] == pixel }
  }

  if @colors.size <= few_locks { return @colors.all(shade => is_kept(shade, original, drawn)) }
  for i, pixel in original {
    if drawn[i] != pixel and pixel != color.transparent and @colors.has(pixel) { return false }
  }

  true
}

inline fn is_kept(shade: Color, original: [Pixel], drawn: [Pixel]) -> Bool {
  require drawn.size == original.size
  claim result == every i, pixel in original { pixel != shade or drawn[i] == shade }

  for i, pixel in original {
    if (pixel == shade) & (drawn[i] != shade) { return false }
  }

  true
}

// The pins of one palette, each with how many of its tiles need it.
pub type Pins { users: Map<Color, Int> = Map() }

pub fn Locks.pins_of(self, tiles: [Size]) -> Pins {
  claim every at in tiles {
    every shade in @needs_of(at) { result.has(shade) }
  }

  var pins = Pins {}
  for at in tiles { pins.add(@needs(at)) }

  pins
}

// Returns the pins of each palette.
pub fn Locks.all_pins(self, choices: [u8], palette_count: Size) -> List<Pins> {
  var pins = List.filled(palette_count, Pins {})
  for at in @needy_tiles { pins[choices[at]].add(@needs(at)) }
  pins
}

pub fn Pins.colors(self) -> Set<Color> {
  claim every shade: Color { result.has(shade) == @has(shade) }

  Set.of(@users.keys())
}

pub fn Pins.has(self, shade: Color) -> Bool { @users.has(shade) }

pub fn Pins.has_room(self, needs: [Color], capacity: ColorCount) -> Bool {
  @users.size + needs.count(shade => not @has(shade)) <= capacity
}

pub fn Pins.add(edit self, needs: [Color]) {
  claim every shade: Color { @has(shade) == ((old self).has(shade) or needs.has(shade)) }

  for shade in needs { @users.increment(shade) }
}

pub fn Pins.remove(edit self, needs: [Color]) {
  for shade in needs {
    @users[shade] -= 1
    if @users[shade] == 0 { _ = @users.swap_remove(shade) }
  }
}

// Whether the pins with this number have all that a tile needs.
pub spec fn Locks.are_pinned(self, at: Int, pinned: [Set<Color>], number: Int) -> Bool {
  every shade in @needs_of(at) { 0 <= number < pinned.size and pinned[number].has(shade) }
}

// Returns just the colors of each palette's pins, which is quicker than counting their tiles.
pub fn Locks.all_pinned(self, choices: [u8], palette_count: Size) -> List<Set<Color>> {
  claim result.size == palette_count
  claim every at, choice in choices { @are_pinned(at, result, choice) }

  var pinned = List.filled(palette_count, Set<Color>()), last_sets = List.filled(palette_count, -1)
  for done, at in @needy_tiles {
    invariant every number, set in last_sets {
      set == -1
        or (0 <= set < @sets.size and every shade in @sets[set] { pinned[number].has(shade) })
    }

    invariant every earlier in @needy_tiles[..done] {
      earlier < choices.size and @are_pinned(earlier, pinned, choices[earlier])
    }

    (choice, set) = (choices[at], @set_of_tile[at])
    if replace(edit last_sets[choice], set) != set { pinned[choice].extend(@sets[set]) }
  }

  pinned
}
