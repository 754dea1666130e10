// A palette of opaque colors.
import ./color { Color, Pixel }
import ./gamut { Depth }

// An index has to fit in a byte.
pub type ColorCount = Int where 1 <= it <= 256
pub type Palette = List<Color> where 1 <= it.size <= 256

// Whether this is the first of the slots whose color is nearest.
pub spec fn is_nearest(colors: [Color], wanted: Pixel, slot: Int) -> Bool {
  0 <= slot < colors.size
    and (every other in colors {
      color.apart(wanted, colors[slot]) <= color.apart(wanted, other)
    })
    and every i in 0..slot {
      color.apart(wanted, colors[slot]) < color.apart(wanted, colors[i])
    }
}

// The one slot that `is_nearest` allows.
pub spec fn nearest_slot(colors: [Color], wanted: Pixel) -> Int {
  claim colors.is_empty() or is_nearest(colors, wanted, result)

  if colors.size <= 1 { return 0 }
  (last, best) = (colors.size - 1, nearest_slot(colors[..colors.size - 1], wanted))
  if color.apart(wanted, colors[last]) < color.apart(wanted, colors[best]) { last } else { best }
}

// The slot that a pixel is painted in. A transparent one's is never shown.
pub spec fn slot_of(colors: Palette, pixel: Pixel) -> Int {
  claim 0 <= result < colors.size

  if pixel == color.transparent { 0 } else { nearest_slot(colors, pixel) }
}

// How a pixel looks in a palette.
pub spec fn shown(colors: Palette, pixel: Pixel) -> Pixel {
  // A transparent pixel stays transparent, and no other becomes so.
  claim (result == color.transparent) == (pixel == color.transparent)

  // Any other gets a color of the palette, and none of those is nearer.
  claim pixel == color.transparent or any own in colors { own == result }
  claim pixel == color.transparent
    or every other in colors { color.apart(pixel, result) <= color.apart(pixel, other) }

  // A color that the palette has is never changed.
  claim if any own in colors { own == pixel } { result == pixel }

  if pixel == color.transparent { pixel } else { colors[slot_of(colors, pixel)] }
}

// Returns the first slot whose color is nearest. It's simple and proved, and takes one color at a
// time. painter.stet and brush.stet are quicker for whole tiles, and are tested against it.
pub fn nearest(palette: Palette, wanted: Color) -> u8 {
  claim result < palette.size
  claim every other in palette {
    color.distance(wanted, palette[result]) <= color.distance(wanted, other)
  }

  // A color that the palette has is never changed.
  claim if palette.has(wanted) { palette[result] == wanted }

  var best: u8 = 0, best_distance = color.distance(wanted, palette[0])
  for slot, candidate in palette {
    // `best_distance` belongs to `best`, which is the nearest of the slots so far.
    invariant best < palette.size and best_distance == color.distance(wanted, palette[best])

    // So none of those slots is nearer.
    invariant every other in palette[..slot] { best_distance <= color.distance(wanted, other) }

    distance = color.distance(wanted, candidate)
    if distance < best_distance { (best, best_distance) = (u8(slot), distance) }
  }

  best
}

// Whether a display of this depth can show each of the colors, and none is there twice.
pub spec fn suits(colors: [Color], depth: Depth) -> Bool {
  opaque

  color.has_no_repeats(colors) and every shade in colors { gamut.can_show(depth, shade) }
}

// Sorts the colors from dark to light, and drops repeats. With no colors, the palette is black.
pub fn tidied(take colors: List<Color>) -> Palette {
  require colors.size <= 256
  claim every shade in colors { result.has(shade) }
  claim color.has_no_repeats(result) and every shade in result { shade == 0 or colors.has(shade) }

  if colors.is_empty() { return [0] }
  var sorted = colors
  sorted.sort_by(order_of)
  sorted.dedup()
  sorted
}

// The same, once each color has been moved to the nearest that the display can show.
pub fn rounded(colors: [Color], depth: Depth) -> Palette {
  require colors.size <= 256
  claim suits(result, depth)
  claim every shade in colors { not gamut.can_show(depth, shade) or result.has(shade) }

  tidied(colors.map(shade => gamut.nearest(depth, shade)))
}

pub fn dark_to_light(colors: [Color]) -> List<Color> { colors.sorted_by(order_of) }

pub fn is_darker(a: Color, b: Color) -> Bool { order_of(a) < order_of(b) }

// A palette goes from dark to light, and colors that are equally bright go by their values.
fn order_of(shade: Color) -> (Int, Color) { (brightness(shade), shade) }

fn brightness(shade: Color) -> Int {
  299 * Int(color.red(shade)) + 587 * Int(color.green(shade)) + 114 * Int(color.blue(shade))
}
