// Draws similar motifs from one stored tile, until each picture is within its limit.
//
// It goes in passes, much as k-means does: each motif moves to the best of its lookalikes' stored
// tiles, and then those are redrawn to suit their users. While there are too many, each pass also
// drops some of those that would be missed the least.
import parallel
import ./color { Color }
import ./job { Job }
import ./layout { Layout }
import ./mosaic { Kit, Mosaic, Use }
import ./sharing { Sharing }

// The layout's choices have to be tied, and no picture may have more kinds than the limit.
pub fn merge(job: Job, sharing: Sharing, take layout: Layout) -> Layout {
  claim result.palettes == layout.palettes

  if not sharing.is_over_limit() { return layout }
  kit = Kit(job, layout)
  parts = parallel.filled_by(job.sheet.frames.size, picture => {
    merge_picture(job, sharing, layout, kit, picture)
  })

  var choices = List<u8>(), stand_ins = List<List<Color>>()
  for part in take parts {
    choices.extend(part.choices)
    stand_ins.append(take part.stand_ins)
  }

  if stand_ins.all(colors => colors.is_empty()) { stand_ins.clear() }
  Layout { palettes: layout.palettes, choices, stand_ins }
}

// Returns stand-ins that would hold a layout's tiles to the stored tiles that they share now, in
// the pictures that need to share them. The layout's choices have to be tied.
pub fn shared_looks(job: Job, layout: Layout) -> List<List<Color>> {
  sharing = job.sharing else return List.filled(layout.choices.size, [])
  kit = Kit(job, layout)
  parallel
    .filled_by(job.sheet.frames.size, picture => {
      motifs = sharing.pictures[picture].motifs
      if motifs.count() <= sharing.max_tiles {
        return List.filled(motifs.entries.size, List<Color>())
      }

      Mosaic(job, sharing, layout, kit, picture).stand_ins()
    })
    .join([])
}

// A picture's part of a layout.
data Part { choices: List<u8>, stand_ins: List<List<Color>> }

fn merge_picture(job: Job, sharing: Sharing, layout: Layout, kit: Kit, picture: Size) -> Part {
  proved require kit.is_for(layout)

  frame = job.sheet.frames[picture]
  var mosaic = Mosaic(job, sharing, layout, kit, picture)

  // Nearest colors often make different motifs alike, and that may be enough.
  is_plain = every at in frame.first_tile..frame.end_tile() { layout.stand_in(at).is_empty() }
  if is_plain and mosaic.stored_count <= sharing.max_tiles {
    return Part {
      choices: mosaic.choices(),
      stand_ins: List.filled(frame.columns * frame.rows, []),
    }
  }

  // Stored tiles that were merged before may not be the best to keep now, so some new ones compete
  // with them.
  if not is_plain {
    add_stored_tiles(edit mosaic, sharing.max_tiles + sharing.max_tiles.ceil_div(8))
  }

  loop {
    losses = move_motifs(edit mosaic)
    drop_stored_tiles(edit mosaic, losses, max(sharing.max_tiles, mosaic.stored_count / 2))
    for stored_tile in 0..mosaic.users.size { mosaic.redraw(stored_tile) }
    if mosaic.stored_count <= sharing.max_tiles { break }
  }

  Part { choices: mosaic.choices(), stand_ins: mosaic.stand_ins() }
}

// Gives stored tiles of their own to the motifs that would gain the most, until there are `count`.
fn add_stored_tiles(edit mosaic: Mosaic, count: Size) {
  if mosaic.stored_count >= count { return }
  gains = parallel.filled_by(mosaic.uses.size, motif => (mosaic.gain_apart(motif), Size(motif)))
  for (gain, motif) in gains.sorted_by(pair => -pair.0) {
    if gain <= 0.0 or mosaic.stored_count >= count { break }
    mosaic.set_apart(motif)
  }
}

data Offer { use: Use, cost: F32 }

// A motif's best way to use its own stored tile, and its best way to do without that.
data Offers { staying: Offer, leaving: Offer? }

// How much worse the second-best of the two is. It's infinite if the motif can't leave.
fn Offers.loss(self) -> F32 {
  if @leaving is some(offer) { (offer.cost - @staying.cost).abs() } else { F32.infinity() }
}

// Each lookalike's stored tile is tried in that lookalike's palette, and in the motif's own.
fn offers_for(mosaic: Mosaic, motif: Size) -> Offers {
  (spots, own) = (mosaic.aim_of(motif), mosaic.uses[motif])
  var offers = Offers { staying: Offer { use: own, cost: mosaic.cost(spots, own) }, leaving: none }
  var tried: List<Use> = [own]
  for lookalike in mosaic.repeats.lookalikes[motif] {
    theirs = mosaic.uses[lookalike.number]
    for palette in [theirs.palette, own.palette] {
      use = Use { stored_tile: theirs.stored_tile, flips: theirs.flips ^ lookalike.flips, palette }
      if tried.has(use) { continue }
      tried.push(use)
      offer = Offer { use, cost: mosaic.cost(spots, use) }
      to_beat = if use.stored_tile == own.stored_tile {
        offers.staying.cost
      } else {
        offers.leaving?.cost else F32.infinity()
      }

      if offer.cost >= to_beat or not mosaic.is_exact(motif, use) { continue }
      if use.stored_tile == own.stored_tile {
        offers.staying = offer
      } else {
        offers.leaving = offer
      }
    }
  }

  offers
}

// Moves each motif to its best offer. Returns about what dropping each stored tile would then cost.
fn move_motifs(edit mosaic: Mosaic) -> List<F32> {
  var losses = List.filled(mosaic.users.size, F32(0))
  for motif in 0..mosaic.uses.size {
    offers = offers_for(mosaic, motif)
    best = if offers.leaving is some(offer) and offer.cost < offers.staying.cost {
      offer
    } else {
      offers.staying
    }

    mosaic.move(motif, best.use)
    losses[best.use.stored_tile] += offers.loss()
  }

  losses
}

data Victim { loss: F32, stored_tile: Size }

fn is_cheaper(a: Victim, b: Victim) -> Bool { (a.loss, a.stored_tile) < (b.loss, b.stored_tile) }

// Drops the stored tiles that cost the least to do without, until there are only `count`. The loss
// of each changes as others go, so it's worked out again when its turn comes.
fn drop_stored_tiles(edit mosaic: Mosaic, losses: [F32], count: Size) {
  var queue = Heap.of(
    List.filled_by(losses.size, stored_tile => Victim { loss: losses[stored_tile], stored_tile }),
    is_cheaper,
  )
  while mosaic.stored_count > count {
    stored_tile =
      (queue.pop(is_cheaper) else panic("a kind needs just one stored tile")).stored_tile
    users = copy mosaic.users[stored_tile]
    offers = users.map(motif => offers_for(mosaic, motif))
    loss = offers.sum(each_one => each_one.loss())
    if loss == F32.infinity() { continue }
    if queue.peek() is some(next) and loss > next.loss {
      queue.push(Victim { loss, stored_tile }, is_cheaper)
      continue
    }

    for i, motif in users {
      mosaic.move(motif, offers[i].leaving?.use else panic("its loss is finite"))
    }
  }
}
