// The pixels along a tile's edges, as they look in some palette.
//
// A pixel's *miss* is the color that's shown minus the original. A seam's error is then the
// strength of the difference between the misses on its two sides.
import masks
import ./brush { Brush, Contenders }
import ./color { Pixel }
import ./outline { Outline }
import ./rows { Patch, Row, blue_red, lanes, minus }
import ./sheet { TileSize }

const run = lanes / 2

// A strip holds 8 pixels of each edge. Its first row has the left and top edges, and its second the
// right and bottom, so that the lanes line up with the other row of the neighbors' strips.
//
// `green_address` pairs twice the green miss with the slot's address. The miss has 512 added, so
// that it never borrows from the address. It's odd for a transparent pixel, and past the end of an
// edge.
pub data Strip { blue_red: [Row; 2], green_address: [Row; 2] }

pub const blank = Strip { blue_red: [[0; lanes]; 2], green_address: [[1; lanes]; 2] }

pub inline fn strip_count(size: TileSize) -> Size { size.ceil_div(run) }

// Picks the edges out of a tile that's just one patch.
pub inline fn edges_of(patch: Patch) -> [Row; 2] {
  var edges = [[u32(0); lanes]; 2]
  for k in 0..lanes {
    (near, far) = if k < run { (k * run, k * run + run - 1) } else { (k - run, 48 + k) }
    edges[0][k] = patch[near / lanes][near % lanes]
    edges[1][k] = patch[far / lanes][far % lanes]
  }

  edges
}

pub inline fn edge_pixels(pixels: [Pixel], size: TileSize, strip: Size) -> [Row; 2] {
  require pixels.size == size * size

  if size == run { edges_of(rows.load_patch(pixels, 0)) } else { gather_edges(pixels, size, strip) }
}

fn gather_edges(pixels: [Pixel], size: TileSize, strip: Size) -> [Row; 2] {
  var edges = [[u32(color.transparent); lanes]; 2]
  for k in 0..min(run, size - strip * run) {
    i = strip * run + k
    (edges[0][k], edges[0][run + k]) = (pixels[i * size], pixels[i])
    (edges[1][k], edges[1][run + k]) = (pixels[i * size + size - 1], pixels[(size - 1) * size + i])
  }

  edges
}

// `edges` has the original pixels, and `slots` says which of the brush's colors each is shown in.
pub inline fn Strip.of(edges: [Row; 2], slots: [Row; 2], brush: Brush) -> Strip {
  var reds = [[u32(0); lanes]; 2], greens = [[u32(0); lanes]; 2]
  for j in 0..2 {
    shown_reds = brush.look_up(slots[j], (well, slot) => well.blue_red[slot])
    shown_greens = brush.look_up(slots[j], (well, slot) => well.green_address[slot])
    for k in 0..lanes { reds[j][k] = minus(shown_reds[k], blue_red(edges[j][k])) }
    for k in 0..lanes {
      greens[j][k] = shown_greens[k] -% (((edges[j][k] >> 7) & 0x1fe) | (edges[j][k] >> 24))
    }
  }

  Strip { blue_red: reds, green_address: greens }
}

// Paints one of a tile's strips.
pub inline fn Strip.painted(
  pixels: [Pixel],
  size: TileSize,
  strip: Size,
  outline: Outline,
  brush: Brush,
  contenders: Contenders,
) -> Strip {
  edges = edge_pixels(pixels, size, strip)
  Strip.of(edges, brush.nearest(edges, outline, contenders).slots, brush)
}

// Row `j` meets the neighbor `beside` it on the left or right, and the one `stacked` above or
// below.
pub inline fn Strip.across(beside: Strip, stacked: Strip, j: Size) -> (Row, Row) {
  var reds = [u32(0); lanes], greens = [u32(0); lanes]
  for k in 0..lanes {
    reds[k] = if k < run { beside.blue_red[1 - j][k] } else { stacked.blue_red[1 - j][k] }
    greens[k] = if k < run {
      beside.green_address[1 - j][k]
    } else {
      stacked.green_address[1 - j][k]
    }
  }

  (reds, greens)
}

// Returns each lane's seam error, for row `j` of a strip.
pub inline fn Strip.errors(self, j: Size, beside: Strip, stacked: Strip) -> [i32; lanes] {
  (reds, greens) = Strip.across(beside, stacked, j)
  var gaps = [u32(0); lanes], others = [u32(0); lanes], errors = [i32(0); lanes]
  for k in 0..lanes { gaps[k] = minus(@blue_red[j][k], reds[k]) }
  for k in 0..lanes {
    others[k] = ((@green_address[j][k] -% greens[k]) & 0xffff) | (gaps[k] & 0xffff_0000)
  }

  // 2 (blue² + red²) + ((2 green)² + red²) has the weights of `color.distance`. No half is beyond
  // 1,020, so nothing here wraps.
  for k in 0..lanes {
    error = 2 *% rows.squares(gaps[k]) +% rows.squares(others[k])
    errors[k] = if (@green_address[j][k] | greens[k]) & 1 == 0 { error } else { 0 }
  }

  errors
}

// The pairs on a strip's left and top edges. Each has a key and four gaps, as a Link does.
pub data Pairs { are_links: u16, keys: Row, gaps: [i16; 4 * lanes] }

// Moving a color doesn't change a seam that has it on both sides, so such a pair isn't a link.
pub inline fn Strip.pairs(self, beside: Strip, stacked: Strip) -> Pairs {
  (reds, greens) = Strip.across(beside, stacked, 0)
  are_links = masks.bitmask_x16(k => {
    (own, other) = (@green_address[0][k], greens[k])
    ((own | other) & 1 == 0) & ((own ^ other) > 0xffff)
  })

  var keys = [u32(0); lanes], red_gaps = [u32(0); lanes], green_gaps = [u32(0); lanes]
  for k in 0..lanes {
    (own, other) = (@green_address[0][k], greens[k])
    (lower, upper) = (min(own, other), max(own, other))
    keys[k] = (lower >> 16) | (upper & 0xffff_0000)
    red_gaps[k] = if own < other {
      minus(@blue_red[0][k], reds[k])
    } else {
      minus(reds[k], @blue_red[0][k])
    }

    green_gaps[k] = ((lower -% upper) & 0xffff) | 0x1_0000
  }

  var gaps = [i16(0); 4 * lanes]
  for i in 0..4 * lanes {
    gaps[i] =
      i16.wrap((if i % 4 < 2 { red_gaps[i / 4] } else { green_gaps[i / 4] }) >> (i % 2 * 16))
  }

  Pairs { are_links, keys, gaps }
}
