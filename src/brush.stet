// Finds the nearest colors for many pixels at once. Nearly all of the search's time is spent here.
//
// With the channels' weights left out, the distance from a pixel p to a color c is
// p.p + (c.c - 2 c.p). Only the second part depends on the color, and it takes three multiply-adds.
// Every value on the way is a whole number below 2^24, so F32 arithmetic is exact, and the answers
// are those of `palette.nearest`.
import ./color { Pixel }
import ./palette { Palette }

const lanes = 16
type Row = [F32; lanes]

// A color's part of the distance is base + red * p.red + green * p.green + blue * p.blue.
data Terms { base: F32, red: F32, green: F32, blue: F32 }

// A palette that's been prepared for painting.
pub type Brush { terms: List<Terms> }

pub fn Brush.new(colors: Palette) -> Brush {
  terms = colors.map(shade => Terms {
    base: F32(color.distance(0, shade)),
    red: F32(-2 * color.red_weight * Int(color.red(shade))),
    green: F32(-2 * color.green_weight * Int(color.green(shade))),
    blue: F32(-2 * color.blue_weight * Int(color.blue(shade))),
  })

  Brush { terms }
}

// A row of pixels, with a vector for each channel.
data Block { pixels: [Pixel; lanes], red: Row, green: Row, blue: Row }

// The lanes that are past the end of the pixels are transparent.
inline fn Block.load(source: [Pixel], at: Size) -> Block {
  require at <= source.size

  var pixels = [Pixel(color.transparent); lanes]
  if at + lanes <= source.size {
    for k in 0..lanes { pixels[k] = source[at + k] }
  } else {
    pixels[..source.size - at].copy_from(source[at..])
  }

  var red = [F32(0); lanes], green = [F32(0); lanes], blue = [F32(0); lanes]
  for k in 0..lanes {
    red[k] = F32(i32((pixels[k] >> 16) & 255))
    green[k] = F32(i32((pixels[k] >> 8) & 255))
    blue[k] = F32(i32(pixels[k] & 255))
  }

  Block { pixels, red, green, blue }
}

inline fn Block.part(self, k: Size, terms: Terms) -> F32 {
  require k < lanes

  @red[k].mul_add(
    terms.red,
    @green[k].mul_add(terms.green, @blue[k].mul_add(terms.blue, terms.base)),
  )
}

// Adds each opaque pixel's own part to its nearest color's, and sums those distances.
inline fn Block.error(self, lowest: Row) -> Int {
  var distances = [F32(0); lanes]
  for k in 0..lanes {
    own = F32(color.red_weight) * @red[k] * @red[k]
      + F32(color.green_weight) * @green[k] * @green[k]
      + F32(color.blue_weight) * @blue[k] * @blue[k]
    distances[k] = if @pixels[k] == color.transparent { 0.0 } else { own + lowest[k] }
  }

  var half = [F32(0); lanes / 2]
  for k in 0..lanes / 2 { half[k] = distances[k] + distances[k + lanes / 2] }
  sum = ((half[0] + half[4]) + (half[1] + half[5])) + ((half[2] + half[6]) + (half[3] + half[7]))
  sum.to_int() else panic("a distance is a whole number")
}

// Gives each opaque pixel its nearest slot, and each transparent one slot 0. Returns the color
// error, which is the sum of the distances from the opaque pixels to their slots' colors.
pub simd fn Brush.paint(self, pixels: [Pixel], edit slots: [u8]) -> Int {
  require slots.size == pixels.size

  var error = 0
  for at in 0..pixels.size by lanes {
    block = Block.load(pixels, at)
    var lowest = [F32.infinity(); lanes], best = [u32(0); lanes]
    for slot, terms in @terms {
      for k in 0..lanes {
        part = block.part(k, terms)
        best[k] = if part < lowest[k] { u32.wrap(slot) } else { best[k] }
        lowest[k] = if part < lowest[k] { part } else { lowest[k] }
      }
    }

    var found = [u8(0); lanes]
    for k in 0..lanes {
      found[k] = if block.pixels[k] == color.transparent { 0 } else { u8.wrap(best[k]) }
    }

    if at + lanes <= slots.size {
      for k in 0..lanes { slots[at + k] = found[k] }
    } else {
      slots[at..].copy_from(found[..pixels.size - at])
    }

    error += block.error(lowest)
  }

  error
}

// Returns what `paint` would, if that's less than `limit`. Otherwise it may stop early, with any
// number that isn't. Most palettes are ruled out for a tile by their first block.
pub simd fn Brush.error(self, pixels: [Pixel], limit: Int = Int.max_value()) -> Int {
  var error = 0
  for at in 0..pixels.size by lanes {
    if error >= limit { break }
    block = Block.load(pixels, at)
    var lowest = [F32.infinity(); lanes]
    for terms in @terms {
      for k in 0..lanes {
        part = block.part(k, terms)
        lowest[k] = if part < lowest[k] { part } else { lowest[k] }
      }
    }

    error += block.error(lowest)
  }

  error
}
