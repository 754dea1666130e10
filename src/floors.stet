// Finds a floor under a tile's color error in every palette at once, without reading its pixels.
//
// A pixel's distance from a palette is p.p plus the lowest of some linear functions of p (see
// brush.stet), and such a minimum is concave. So if p is written as a weighted mean of a few
// points, its minimum is at least the same mean of theirs. The points are the corners of a coarse
// lattice over all colors, so a tile's pixels come down to weights on about a dozen corners:
// its *stencil*. The floor is exact where a pixel's corners all have the same nearest color, and
// close elsewhere.
import parallel
import ./color { Pixel }
import ./outline { Outline }
import ./palette { Palette }
import ./rows { lanes, patch_size }

const spacing = 16
const side = 256 / spacing + 1
const corner_count = side * side * side

// A tile's weight on one corner, as the bits of an F32, with the corner's number in place of the
// lowest 13. That changes the weight by under 2^-10 of itself. A spare term is all zeros.
type Term = u32

const corner_bits: u32 = 0x1fff

// That and rounding can add 3 × 2^-11 to a sum over all the corners. This takes off more, so a
// floor stays a floor even when it's compared with a rounded error.
const safe_scale: F32 = (1.0 - 1.0 / 512.0) / F32(spacing)

// `slack` is how much further the corners are from black than the pixels are.
data Stencil { start: u32, end: u32, slack: F32 }

// The stencils of a run of tiles. Their terms go in fours.
pub type Stencils { terms: List<[Term; 4]> = [], of_tiles: List<Stencil> = [] }

// A tile's weight on each corner, and the corners that have any.
data Scratch { weights: List<u32>, touched: List<u16>, touched_count: Size = 0 }

// Splits each pixel among the corners of the tetrahedron that it's in. Those follow the cube's
// edges from its darkest corner to its lightest, starting with the channel that's furthest along.
simd fn Scratch.weigh(edit self, pixels: [Pixel]) {
  (red_step, green_step, blue_step) = (u32(side * side), u32(side), u32(1))
  var count = 0, corners = [[u32(0); patch_size]; 4], portions = [[u32(0); patch_size]; 4]
  edit weights = @weights[..corner_count]
  edit touched = @touched[..]
  for at in 0..pixels.size by patch_size {
    patch = rows.load_patch(pixels, at)
    for j in 0..4 {
      for k in 0..lanes {
        (pixel, i) = (patch[j][k], j * lanes + k)
        (red, green, blue) = ((pixel >> 16) & 255, (pixel >> 8) & 255, pixel & 255)
        (r, g, b) = (red % spacing, green % spacing, blue % spacing)
        (most, least) = (max(r, max(g, b)), min(r, min(g, b)))
        middle = max(min(r, g), min(max(r, g), b))
        darkest = red / spacing * red_step + green / spacing * green_step + blue / spacing
        lightest = darkest + red_step + green_step + blue_step
        corners[0][i] = darkest
        corners[1][i] = darkest
          + if r == most { red_step } else if g == most { green_step } else { blue_step }
        corners[2][i] = lightest
          - if b == least { blue_step } else if g == least { green_step } else { red_step }
        corners[3][i] = lightest
        portions[0][i] = if pixel == color.transparent { 0 } else { spacing - most }
        (portions[1][i], portions[2][i], portions[3][i]) = (most - middle, middle - least, least)
      }
    }

    for i in 0..min(patch_size, pixels.size - at) {
      for n in 0..4 {
        (corner, portion) = (corners[n][i], portions[n][i])
        touched[count] = u16(corner)
        count += Int((weights[corner] == 0) & (portion != 0))
        weights[corner] += portion
      }
    }
  }

  @touched_count = count
}

// `pixels` has each tile's in turn.
pub fn Stencils.of(pixels: [Pixel], area: Size, outlines: [Outline]) -> Stencils {
  require pixels.size == area * outlines.size

  var stencils = Stencils {}
  var scratch = Scratch {
    weights: List.filled(corner_count, 0),
    touched: List.filled(corner_count + 1, 0),
  }

  for at, outline in outlines {
    scratch.touched_count = 0
    if not outline.is_clear() { scratch.weigh(pixels[at * area..(at + 1) * area]) }

    // Noise is all over the lattice, and no palette is far from it, so its floors are left at 0.
    is_noise = scratch.touched_count > max(area, patch_size)
    var start = stencils.terms.size, squares = 0
    if not is_noise {
      stencils.terms.grow_by(scratch.touched_count.ceil_div(4), [0; 4])
    }

    for i, corner in scratch.touched[..scratch.touched_count] {
      weight = replace(edit scratch.weights[corner], 0)
      if is_noise { continue }
      squares += weight * point_of(corner).strength()
      stencils.terms[start + i / 4][i % 4] = (F32(weight).bits() & ~corner_bits) | corner
    }

    slack = if is_noise { 0 } else { squares.ceil_div(spacing) - outline.squares }
    stencils.of_tiles.push(Stencil {
      start: u32(start),
      end: u32(stencils.terms.size),
      slack: F32(slack),
    })
  }

  stencils.terms.shrink_to_fit()
  stencils.of_tiles.shrink_to_fit()
  stencils
}

inline fn point_of(corner: Size) -> color.Shift {
  color.Shift {
    red: corner / (side * side) * spacing,
    green: corner / side % side * spacing,
    blue: corner % side * spacing,
  }
}

// The corners that some stencils use, which are often few of the lattice's.
pub type Corners {
  points: List<[F32; 3]> = [],
  numbers: List<u16?> = List.filled(corner_count, none),
}

pub fn Corners.new() -> Corners { Corners {} }

// Adds the corners of new stencils, and gives those their numbers in this list in place of the
// lattice's.
pub fn Corners.adopt(edit self, edit stencils: Stencils) {
  for edit terms in stencils.terms {
    for edit term in terms {
      if term == 0 { break }
      corner = term & corner_bits
      number = @numbers[corner] else @add(corner)
      term = (term & ~corner_bits) | number
    }
  }
}

fn Corners.add(edit self, corner: Size) -> u16 {
  (number, point) = (u16(@points.size), point_of(corner))
  @points.push([F32(point.red), F32(point.green), F32(point.blue)])
  @numbers[corner] = number
  number
}

// One slot of up to 16 palettes. Its color's part of a distance is `base` plus `slopes` times the
// point's red, green and blue.
data Slot { base: [F32; lanes], slopes: [[F32; lanes]; 3] }

fn slots_of(group: [Palette]) -> List<Slot> {
  var slots = List<Slot>()
  for k, colors in group {
    slots.grow_to(colors.size, Slot { base: [1e20; lanes], slopes: [[0.0; lanes]; 3] })
    for slot, shade in colors {
      slots[slot].base[k] = F32(color.distance(0, shade))
      slots[slot].slopes[0][k] = F32(-2 * color.red_weight * Int(color.red(shade)))
      slots[slot].slopes[1][k] = F32(-2 * color.green_weight * Int(color.green(shade)))
      slots[slot].slopes[2][k] = F32(-2 * color.blue_weight * Int(color.blue(shade)))
    }
  }

  slots
}

// The palettes go in groups of 16, with one in each lane. For each group, `distances` has each
// corner's distance from those.
pub type Floors { distances: List<List<[F32; lanes]>> }

// Enough work to be worth another core's while.
const corners_in_a_part = 512

pub fn Floors.new(corners: Corners, palettes: [Palette]) -> Floors {
  distances = parallel.map(palettes.chunks(lanes).list(), group => {
    slots = slots_of(group)
    var found = List.filled(corners.points.size, [F32(0); lanes])
    found.parallel_chunks(corners_in_a_part, (start, edit part) => {
      measure(corners.points[start..][..part.size], slots, edit part)
    })

    found
  })

  Floors { distances }
}

// It takes two corners at a time, so that neither waits for its own last minimum.
simd fn measure(points: [[F32; 3]], slots: [Slot], edit distances: [[F32; lanes]]) {
  require distances.size == points.size

  for first in 0..points.size by 2 {
    pair = [first, min(first + 1, points.size - 1)]
    var lowest = [[F32.infinity(); lanes]; 2]
    for slot in slots {
      for j in 0..2 {
        [r, g, b] = points[pair[j]]
        for k in 0..lanes {
          part = slot.slopes[0][k].mul_add(
            r,
            slot.slopes[1][k].mul_add(g, slot.slopes[2][k].mul_add(b, slot.base[k])),
          )
          lowest[j][k] = if part < lowest[j][k] { part } else { lowest[j][k] }
        }
      }
    }

    for j in 0..2 {
      [r, g, b] = points[pair[j]]
      own = F32(color.red_weight) * r * r
        + F32(color.green_weight) * g * g
        + F32(color.blue_weight) * b * b
      for k in 0..lanes { distances[pair[j]][k] = lowest[j][k] + own }
    }
  }
}

// The floors of some tiles that follow each other, in one group of palettes.
pub type Run { stencils: [Stencil], terms: [[Term; 4]], distances: [[F32; lanes]] }

// The stencils have to have been adopted by the corners that the floors were made for.
pub inline fn Floors.along(
  self,
  stencils: Stencils,
  first_tile: Size,
  tile_count: Size,
  group: Size,
) -> Run {
  Run {
    stencils: stencils.of_tiles[first_tile..][..tile_count],
    terms: stencils.terms,
    distances: @distances[group],
  }
}

pub inline fn Floors.of(self, stencils: Stencils, tile: Size, group: Size) -> [F32; lanes] {
  @along(stencils, tile, 1, group).of(0)
}

// The lanes that are past the last palette mean nothing.
pub inline fn Run.of(self, tile: Size) -> [F32; lanes] {
  (stencil, distances) = (@stencils[tile], @distances)
  var sums = [F32(0); lanes]
  @terms.prefetch(Int(stencil.start) + 128)
  for terms in @terms[stencil.start..stencil.end] {
    [a, b, c, d] = terms
    (at_a, at_b) = (distances[a & corner_bits], distances[b & corner_bits])
    (at_c, at_d) = (distances[c & corner_bits], distances[d & corner_bits])
    for k in 0..lanes {
      first_two = at_b[k].mul_add(F32.from_bits(b), at_a[k] * F32.from_bits(a))
      sums[k] += at_d[k].mul_add(F32.from_bits(d), at_c[k].mul_add(F32.from_bits(c), first_two))
    }
  }

  // No error is below 0, so a perfect tile has no rivals.
  for k in 0..lanes {
    floor = sums[k].mul_add(safe_scale, -stencil.slack)
    sums[k] = if floor > 0.0 { floor } else { 0.0 }
  }

  sums
}
