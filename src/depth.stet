// The colors that a display can show, given its bits for each of red, green and blue.
import ./color { Color }

pub type Depth = Int where 1 <= it <= 8

// At this depth, a display shows every color.
pub const full = 8

// Whether some level shows as this value. Level k shows as k × 255 / T, rounded, where T is the
// highest level.
pub spec fn is_level(depth: Depth, value: Int) -> Bool {
  top = (1 << depth) - 1
  any level in 0..top + 1 { -top < 2 * (value * top - level * 255) < top }
}

pub spec fn can_show(depth: Depth, shade: Color) -> Bool {
  opaque

  is_level(depth, color.red(shade))
    and is_level(depth, color.green(shade))
    and is_level(depth, color.blue(shade))
}

// Twice a channel's value, rounded down. That's enough to tell which level a mean is nearest to.
pub type Halves = Int where 0 <= it <= 510

// Returns how the nearest level shows. A tie goes to the higher one.
pub fn nearest_level(depth: Depth, wanted: Halves) -> u8 {
  if depth == full { return u8((wanted + 1) / 2) }
  top = (1 << depth) - 1
  level = min(wanted * top / 510, top - 1)
  (below, above) = ((level * 255 + top / 2) / top, ((level + 1) * 255 + top / 2) / top)
  u8(if wanted < below + above { below } else { above })
}

// Returns the nearest color that the display can show.
pub fn nearest(depth: Depth, shade: Color) -> Color {
  color.rgb(
    nearest_level(depth, 2 * Int(color.red(shade))),
    nearest_level(depth, 2 * Int(color.green(shade))),
    nearest_level(depth, 2 * Int(color.blue(shade))),
  )
}
