// The colors that a display can show, given its bits for each of red, green and blue.
import ./color { Color }

pub type Depth = Int where 1 <= it <= 8

// At this depth, a display shows every color.
pub const full_depth = 8

// Level k shows as k × 255 / T, rounded, where T is the highest level.
spec fn shows_as(depth: Depth, level: Int, value: Int) -> Bool {
  top = (1 << depth) - 1
  0 <= level <= top and -top < 2 * (value * top - level * 255) < top
}

pub spec fn is_level(depth: Depth, value: Int) -> Bool {
  opaque

  any level in 0..256 { shows_as(depth, level, value) }
}

pub spec fn can_show(depth: Depth, shade: Color) -> Bool {
  opaque

  is_level(depth, color.red(shade))
    and is_level(depth, color.green(shade))
    and is_level(depth, color.blue(shade))
}

// Twice a channel's value, rounded down. That's enough to tell which level a mean is nearest to.
pub type Halves = Int where 0 <= it <= 510

// Returns how the nearest level shows. A tie goes to the higher one.
pub fn nearest_level(depth: Depth, wanted: Halves) -> u8 {
  claim is_level(depth, result)
  claim every value: u8 {
    if is_level(depth, value) { (2 * result - wanted).abs() <= (2 * value - wanted).abs() }
  }

  proof level_shows_as(full_depth, (wanted + 1) / 2, (wanted + 1) / 2)
  if depth == full_depth { return u8((wanted + 1) / 2) }
  top = (1 << depth) - 1
  level = min(wanted * top / 510, top - 1)
  (below, above) = ((level * 255 + top / 2) / top, ((level + 1) * 255 + top / 2) / top)
  proof level_shows_as(depth, level, below)
  proof level_shows_as(depth, level + 1, above)
  u8(if wanted < below + above { below } else { above })
}

// Returns the nearest color that the display can show.
pub fn nearest(depth: Depth, shade: Color) -> Color {
  claim can_show(depth, result) and (result == shade) == can_show(depth, shade)
  claim depth != full_depth or result == shade

  color.rgb(
    nearest_level(depth, 2 * Int(color.red(shade))),
    nearest_level(depth, 2 * Int(color.green(shade))),
    nearest_level(depth, 2 * Int(color.blue(shade))),
  )
}

proof fn level_shows_as(depth: Depth, level: Int, value: Int) {
  require shows_as(depth, level, value)
  claim is_level(depth, value)
}

pub proof fn ends_are_levels(depth: Depth) {
  claim is_level(depth, 0) and is_level(depth, 255) and can_show(depth, 0)
}

pub proof fn full_depth_shows_all() {
  claim every shade: Color { can_show(full_depth, shade) }

  prove every value in 0..256 { is_level(full_depth, value) }
}
