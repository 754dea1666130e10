// One picture's stored tiles, and which of them each motif is drawn from, while they're being
// chosen.
import ./aim { Points, Spot }
import ./catalog { Catalog, Flips }
import ./color { Color, Pixel }
import ./job { Job }
import ./layout { Layout, are_for }
import ./painter { Painter }
import ./sharing { Repeats, Sharing }
import ./sheet { Edge, Frame }

// What every picture's mosaic needs to know of the palettes and the flips.
pub type Kit {
  painters: List<Painter>,
  tables: List<List<Pixel>>,
  points: List<Points>,
  // for each flips, where each pixel of a flipped tile is in the plain one
  orders: List<List<u16>>,
}

pub spec fn Kit.is_for(self, layout: Layout) -> Bool { are_for(@painters, layout.palettes) }

pub fn Kit.new(job: Job, layout: Layout) -> Kit {
  claim result.is_for(layout)

  tables = layout.palettes.map(colors => job.format.entries_of(colors))
  var points = List.filled(tables.size, [[F32(0); 4]; 256])
  for number, entries in tables {
    for index, entry in entries { points[number][index] = aim.point_of(entry) }
  }

  plain = List.filled_by(job.area(), i => u16(i))
  orders = List.filled_by(4, flips => catalog.flipped(plain, job.sheet.tile_size, u8(flips)))
  Kit { painters: layout.painters(), tables, points, orders }
}

// How a motif is drawn.
pub data Use { stored_tile: Size, flips: Flips, palette: u8 }

// Every motif's use shows its transparent and locked pixels exactly.
pub type Mosaic {
  job: read Job,
  kit: read Kit,
  frame: Frame,
  pub readonly repeats: read Repeats,
  tiles: List<List<Size>>,  // those of each motif
  stored_tiles: List<List<u8>>,
  pub readonly uses: List<Use>,          // by motif
  pub readonly users: List<List<Size>>,  // the motifs of each stored tile
  pub readonly stored_count: Size,       // how many stored tiles have any
  ranks: List<Size>,                     // where each motif is among its stored tile's users
}

// It starts with just the stored tiles that the layout needs. The layout's choices have to be tied.
pub fn Mosaic.new(job: Job, shared: Sharing, layout: Layout, kit: Kit, picture: Size) -> Mosaic {
  proved require kit.is_for(layout)

  (frame, repeats) = (job.sheet.frames[picture], shared.pictures[picture])
  squares = repeats.motifs.firsts.map(tile => {
    at = frame.first_tile + tile
    var slots = List.filled(job.area(), u8(0))
    _ = layout.paint_tile(job.sheet, kit.painters, at, edit slots)
    job.format.indices_of(layout.palettes[layout.choices[at]], job.sheet.pixels(at), slots)
  })

  stored = Catalog.of(squares, job.sheet.tile_size, shared.has_flips)
  uses = List.filled_by(squares.size, motif => Use {
    stored_tile: stored.entries[motif].number,
    flips: stored.entries[motif].flips,
    palette: layout.choices[frame.first_tile + repeats.motifs.firsts[motif]],
  })

  users = stored.groups()
  var ranks = List.filled(uses.size, Size(0))
  for motifs in users {
    for rank, motif in motifs { ranks[motif] = rank }
  }

  Mosaic {
    job,
    kit,
    frame,
    repeats,
    tiles: repeats.motifs.groups(),
    stored_tiles: stored.firsts.map(motif => squares[motif]),
    uses,
    users,
    ranks,
    stored_count: stored.count(),
  }
}

fn Mosaic.pixels(self, motif: Size) -> [Pixel] {
  @job.sheet.pixels(@frame.first_tile + @repeats.motifs.firsts[motif])
}

// Returns what a motif ought to look like, for all of its tiles. It leaves out the seams between
// two of those, since both of their sides would change.
pub simd fn Mosaic.aim_of(self, motif: Size) -> List<Spot> {
  (sheet, entries, count) = (@job.sheet, @repeats.motifs.entries[..], F32(@tiles[motif].size))
  var spots = @pixels(motif).map(pixel => Spot {
    target: aim.point_of(pixel),
    weight: if pixel == color.transparent { 0.0 } else { count },
  })

  if @job.seam_weight == 0 { return spots }
  for tile in @tiles[motif] {
    at = @frame.first_tile + tile
    (pixels, order) = (sheet.pixels(at), @kit.orders[entries[tile].flips])
    for edge in Edge.all {
      other = sheet.neighbor(at, edge) else continue
      entry = entries[other - @frame.first_tile]
      if entry.number == motif { continue }
      (use, other_pixels) = (@uses[entry.number], sheet.pixels(other))
      (indices, points) = (@stored_tiles[use.stored_tile], @kit.points[use.palette])
      other_order = @kit.orders[use.flips ^ entry.flips]
      sheet.each_pair(edge, (here, there) => {
        if pixels[here] == color.transparent or other_pixels[there] == color.transparent { return }
        (shown, original) = (points[indices[other_order[there]]], aim.point_of(other_pixels[there]))
        var target = aim.point_of(pixels[here])
        for c in 0..4 { target[c] += shown[c] - original[c] }
        spots[order[here]].pull(Spot { target, weight: F32(@job.seam_weight) })
      })
    }
  }

  spots
}

pub inline fn Mosaic.cost(self, spots: [Spot], use: Use) -> F32 {
  aim.cost(spots, @stored_tiles[use.stored_tile], @kit.orders[use.flips], @kit.points[use.palette])
}

// Whether a use shows just the motif's transparent pixels as transparent, and keeps its locked
// ones.
pub fn Mosaic.is_exact(self, motif: Size, use: Use) -> Bool {
  (indices, order, entries) =
    (@stored_tiles[use.stored_tile], @kit.orders[use.flips], @kit.tables[use.palette])
  for i, mark in @repeats.marks[motif] {
    index = indices[order[i]]
    is_kept = match mark {
      // An unused entry is transparent too, but isn't what's saved for a transparent pixel.
      color.transparent => index == 0
      sharing.free => entries[index] != color.transparent
      else => entries[index] == mark
    }

    if not is_kept { return false }
  }

  true
}

// The use has to be exact.
pub fn Mosaic.move(edit self, motif: Size, use: Use) {
  left = replace(edit @uses[motif], use).stored_tile
  if left == use.stored_tile { return }
  _ = @users[left].swap_remove(@ranks[motif])
  if @users[left].get(@ranks[motif]) is some(swapped) { @ranks[swapped] = @ranks[motif] }
  @ranks[motif] = @users[use.stored_tile].size
  if @users[use.stored_tile].is_empty() { @stored_count += 1 }
  @users[use.stored_tile].push(motif)
  if @users[left].is_empty() { @stored_count -= 1 }
}

// Chooses a stored tile's indices again. A motif that has one to itself gets its nearest colors.
pub fn Mosaic.redraw(edit self, stored_tile: Size) {
  match @users[stored_tile][..] {
    [] => {}
    [motif] => (@stored_tiles[stored_tile], @uses[motif].flips) = (@nearest(motif), 0)
    else => @stored_tiles[stored_tile] = @compromise(stored_tile)
  }
}

fn Mosaic.nearest(self, motif: Size) -> List<u8> {
  var slots = List.filled(@job.area(), u8(0))
  painter = @kit.painters[@uses[motif].palette]
  _ = painter.paint(@pixels(motif), edit slots)
  @job.format.indices_of(painter.colors, @pixels(motif), slots)
}

// How much less a motif would cost with a stored tile to itself.
pub fn Mosaic.gain_apart(self, motif: Size) -> F32 {
  use = @uses[motif]
  if @users[use.stored_tile].size == 1 { return 0.0 }
  spots = @aim_of(motif)
  @cost(spots, use) - aim.cost(spots, @nearest(motif), @kit.orders[0], @kit.points[use.palette])
}

pub fn Mosaic.set_apart(edit self, motif: Size) {
  @stored_tiles.push(@nearest(motif))
  @users.push([])
  @move(motif, Use { stored_tile: @stored_tiles.size - 1, flips: 0, palette: @uses[motif].palette })
}

// What the motifs that use a stored tile in one palette ought to look like, lined up with it.
data Wish { palette: u8, spots: List<Spot> }

// Returns the indices that cost a stored tile's users the least. One that shows a transparent or
// locked pixel stays as it is.
simd fn Mosaic.compromise(self, stored_tile: Size) -> List<u8> {
  var wishes = List<Wish>(), is_fixed = List.filled(@job.area(), false)
  for motif in @users[stored_tile] {
    (palette, order) = (@uses[motif].palette, @kit.orders[@uses[motif].flips])
    at = wishes.find_where(wish => wish.palette == palette) else wishes.size
    if at == wishes.size {
      wishes.push(Wish { palette, spots: List.filled(@job.area(), aim.blank) })
    }

    edit spots = wishes[at].spots
    for i, spot in @aim_of(motif) { spots[order[i]].pull(spot) }
    for i, mark in @repeats.marks[motif] {
      if mark != sharing.free { is_fixed[order[i]] = true }
    }
  }

  first = Int(@job.format.has_clear_entry)
  count =
    wishes.map(wish => @kit.painters[wish.palette].colors.size).min() else panic("it has users")
  var indices = copy @stored_tiles[stored_tile], costs = List.filled(count, F32(0))
  for i in 0..indices.size {
    if is_fixed[i] { continue }
    costs.fill(0.0)
    for wish in wishes {
      (spot, points) = (wish.spots[i], @kit.points[wish.palette][first..][..count])
      for slot in 0..count { costs[slot] += spot.cost(points[slot]) }
    }

    indices[i] = u8(first + (costs.find_min_by(cost => cost) else panic("a palette has colors")))
  }

  indices
}

// Returns each tile's palette.
pub fn Mosaic.choices(self) -> List<u8> {
  @repeats.motifs.entries.map(entry => @uses[entry.number].palette)
}

// Returns each tile's stand-in, which is empty if its motif has a stored tile to itself.
pub fn Mosaic.stand_ins(self) -> List<List<Color>> {
  @repeats.motifs.entries.map(entry => {
    use = @uses[entry.number]
    if @users[use.stored_tile].size == 1 { return [] }
    (indices, entries) = (@stored_tiles[use.stored_tile], @kit.tables[use.palette])

    // A transparent pixel's stand-in is never shown.
    @kit.orders[use.flips ^ entry.flips].map(i => Color.of(entries[indices[i]]) else 0)
  })
}
