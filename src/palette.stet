// A palette of opaque colors.
import ./color { Color }

// An index has to fit in a byte.
pub type ColorCount = Int where 1 <= it <= 256
pub type Palette = List<Color> where 1 <= it.size <= 256

// Returns the first slot whose color is nearest.
pub fn nearest(palette: Palette, wanted: Color) -> u8 {
  claim result < palette.size
  claim every other in palette {
    color.distance(wanted, palette[result]) <= color.distance(wanted, other)
  }

  // A color that the palette has is never changed.
  claim if palette.has(wanted) { palette[result] == wanted }

  var best: u8 = 0, best_distance = color.distance(wanted, palette[0])
  for slot, candidate in palette {
    // `best_distance` belongs to `best`, which is the nearest of the slots so far.
    invariant best < palette.size and best_distance == color.distance(wanted, palette[best])

    // So none of those slots is nearer.
    invariant every other in palette[..slot] { best_distance <= color.distance(wanted, other) }

    distance = color.distance(wanted, candidate)
    if distance < best_distance { (best, best_distance) = (u8(slot), distance) }
  }

  best
}

// Sorts the colors from dark to light, and drops repeats. With no colors, the palette is black.
pub fn tidied(take colors: List<Color>) -> Palette {
  require colors.size <= 256

  if colors.is_empty() { return [0] }
  var sorted = colors
  sorted.sort_by(shade => (brightness(shade), shade))
  sorted.dedup()
  sorted
}

fn brightness(shade: Color) -> Int {
  299 * Int(color.red(shade)) + 587 * Int(color.green(shade)) + 114 * Int(color.blue(shade))
}
