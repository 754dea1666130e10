// Finds a floor under a tile's color error in every palette at once, without reading its pixels.
//
// A pixel's distance from a palette is p.p plus the lowest of some linear functions of p (see
// brush.stet), and such a minimum is concave. So if p is written as a weighted mean of a few
// points, its minimum is at least the same mean of theirs. The points are the corners of a coarse
// lattice over all colors, so a tile's pixels come down to weights on about a dozen corners:
// its *stencil*. The floor is exact where a pixel's corners all have the same nearest color, and
// close elsewhere.
import ./color { Pixel }
import ./outline { Outline }
import ./palette { Palette }
import ./rows { lanes, patch_size }

const spacing = 16
const side = 256 / spacing + 1
const corner_count = side * side * side

// Four corners, by their numbers, with a tile's weight on each. Any that are spare have no weight.
data Terms { weights: [F32; 4] = [0.0; 4], corners: [u16; 4] = [0; 4] }

// Rounding can add 2^-11 to a sum over all the corners. This takes off more, so a floor stays a
// floor even when it's compared with a rounded error.
const safe_scale: F32 = (1.0 - 1.0 / 1024.0) / F32(spacing)

// `slack` is how much further the corners are from black than the pixels are.
data Stencil { start: u32, end: u32, slack: F32 }

// The stencils of a run of tiles.
pub type Stencils {
  corners: List<[F32; 3]> = [],
  terms: List<Terms> = [],
  of_tiles: List<Stencil> = [],
}

// A tile's weight on each corner, and the corners that have any.
data Scratch { weights: List<u32>, touched: List<u16>, touched_count: Size = 0 }

// Splits each pixel among the corners of the tetrahedron that it's in. Those follow the cube's
// edges from its darkest corner to its lightest, starting with the channel that's furthest along.
simd fn Scratch.weigh(edit self, pixels: [Pixel]) {
  (red_step, green_step, blue_step) = (u32(side * side), u32(side), u32(1))
  var count = 0, corners = [[u32(0); patch_size]; 4], shares = [[u32(0); patch_size]; 4]
  edit weights = @weights[..corner_count]
  edit touched = @touched[..]
  for at in 0..pixels.size by patch_size {
    patch = rows.load_patch(pixels, at)
    for j in 0..4 {
      for k in 0..lanes {
        (pixel, i) = (patch[j][k], j * lanes + k)
        (red, green, blue) = ((pixel >> 16) & 255, (pixel >> 8) & 255, pixel & 255)
        (r, g, b) = (red % spacing, green % spacing, blue % spacing)
        (most, least) = (max(r, max(g, b)), min(r, min(g, b)))
        middle = max(min(r, g), min(max(r, g), b))
        darkest = red / spacing * red_step + green / spacing * green_step + blue / spacing
        lightest = darkest + red_step + green_step + blue_step
        corners[0][i] = darkest
        corners[1][i] = darkest
          + if r == most { red_step } else if g == most { green_step } else { blue_step }
        corners[2][i] = lightest
          - if b == least { blue_step } else if g == least { green_step } else { red_step }
        corners[3][i] = lightest
        shares[0][i] = if pixel == color.transparent { 0 } else { spacing - most }
        (shares[1][i], shares[2][i], shares[3][i]) = (most - middle, middle - least, least)
      }
    }

    for i in 0..min(patch_size, pixels.size - at) {
      for n in 0..4 {
        (corner, share) = (corners[n][i], shares[n][i])
        touched[count] = u16(corner)
        count += Int((weights[corner] == 0) & (share != 0))
        weights[corner] += share
      }
    }
  }

  @touched_count = count
}

// `pixels` has each tile's in turn.
pub fn Stencils.of(pixels: [Pixel], area: Size, outlines: [Outline]) -> Stencils {
  require pixels.size == area * outlines.size

  var stencils = Stencils {}, numbers = List.filled(corner_count, u16(0))
  var scratch = Scratch {
    weights: List.filled(corner_count, 0),
    touched: List.filled(corner_count + 1, 0),
  }

  for at, outline in outlines {
    scratch.touched_count = 0
    if not outline.is_clear() { scratch.weigh(pixels[at * area..(at + 1) * area]) }

    // Noise is all over the lattice, and no palette is far from it, so its floors are left at 0.
    is_noise = scratch.touched_count > max(area, patch_size)
    var start = stencils.terms.size, squares = 0
    if not is_noise {
      stencils.terms.grow_by(scratch.touched_count.ceil_div(4), Terms {})
    }

    for i, corner in scratch.touched[..scratch.touched_count] {
      weight = replace(edit scratch.weights[corner], 0)
      if is_noise { continue }
      place = color.Shift {
        red: Int(corner) / (side * side) * spacing,
        green: Int(corner) / side % side * spacing,
        blue: Int(corner) % side * spacing,
      }

      // The numbers are kept from 1, so that 0 can mean that a corner has none yet.
      if numbers[corner] == 0 {
        stencils.corners.push([F32(place.red), F32(place.green), F32(place.blue)])
        numbers[corner] = u16(stencils.corners.size)
      }

      squares += weight * place.strength()
      edit terms = stencils.terms[start + i / 4]
      (terms.weights[i % 4], terms.corners[i % 4]) = (F32(weight), numbers[corner] - 1)
    }

    slack = if is_noise { 0 } else { squares.ceil_div(spacing) - outline.squares }
    stencils.of_tiles.push(Stencil {
      start: u32(start),
      end: u32(stencils.terms.size),
      slack: F32(slack),
    })
  }

  stencils.terms.shrink_to_fit()
  stencils.of_tiles.shrink_to_fit()
  stencils
}

// One slot of up to 16 palettes. Its color's part of a distance is `base` plus `slopes` times the
// point's red, green and blue.
data Slot { base: [F32; lanes], slopes: [[F32; lanes]; 3] }

// The palettes in groups of 16, with one in each lane.
pub type Racks { groups: List<List<Slot>> }

pub fn Racks.new(palettes: [Palette]) -> Racks {
  groups = palettes.chunks(lanes).map(group => {
    var slots = List<Slot>()
    for k, colors in group {
      slots.grow_to(colors.size, Slot { base: [1e20; lanes], slopes: [[0.0; lanes]; 3] })
      for slot, shade in colors {
        slots[slot].base[k] = F32(color.distance(0, shade))
        slots[slot].slopes[0][k] = F32(-2 * color.red_weight * Int(color.red(shade)))
        slots[slot].slopes[1][k] = F32(-2 * color.green_weight * Int(color.green(shade)))
        slots[slot].slopes[2][k] = F32(-2 * color.blue_weight * Int(color.blue(shade)))
      }
    }

    slots
  })

  Racks { groups }
}

// `distances` has each corner's distance from the first group of palettes, then from the second,
// and so on.
pub type Floors { stencils: read Stencils, distances: List<[F32; lanes]> }

pub simd fn Floors.new(stencils: Stencils, racks: Racks) -> Floors {
  var distances = List<[F32; lanes]>()
  distances.reserve(racks.groups.size * stencils.corners.size)
  for slots in racks.groups {
    for corner in stencils.corners {
      [r, g, b] = corner
      var lowest = [F32.infinity(); lanes]
      for slot in slots {
        for k in 0..lanes {
          part = slot.slopes[0][k].mul_add(
            r,
            slot.slopes[1][k].mul_add(g, slot.slopes[2][k].mul_add(b, slot.base[k])),
          )
          lowest[k] = if part < lowest[k] { part } else { lowest[k] }
        }
      }

      own = F32(color.red_weight) * r * r
        + F32(color.green_weight) * g * g
        + F32(color.blue_weight) * b * b
      for k in 0..lanes { lowest[k] += own }
      distances.push(lowest)
    }
  }

  Floors { stencils, distances }
}

// The floors of some tiles that follow each other, in one group of palettes.
pub type Run { stencils: [Stencil], terms: [Terms], distances: [[F32; lanes]] }

pub inline fn Floors.along(self, first_tile: Size, tile_count: Size, group: Size) -> Run {
  count = @stencils.corners.size
  Run {
    stencils: @stencils.of_tiles[first_tile..][..tile_count],
    terms: @stencils.terms,
    distances: @distances[group * count..][..count],
  }
}

pub inline fn Floors.of(self, tile: Size, group: Size) -> [F32; lanes] {
  @along(tile, 1, group).of(0)
}

// The lanes that are past the last palette mean nothing.
pub inline fn Run.of(self, tile: Size) -> [F32; lanes] {
  (stencil, distances) = (@stencils[tile], @distances)
  var sums = [F32(0); lanes]
  for terms in @terms[stencil.start..stencil.end] {
    ([a, b, c, d], weights) = (terms.corners, terms.weights)
    (at_a, at_b, at_c, at_d) = (distances[a], distances[b], distances[c], distances[d])
    for k in 0..lanes {
      first_two = at_b[k].mul_add(weights[1], at_a[k] * weights[0])
      sums[k] += at_d[k].mul_add(weights[3], at_c[k].mul_add(weights[2], first_two))
    }
  }

  for k in 0..lanes { sums[k] = sums[k].mul_add(safe_scale, -stencil.slack) }
  sums
}
