import random

const plenty = 10_000_000

fn fits(sets: [List<Color>], bins: [u8], bin_count: Int, capacity: Int) -> Bool {
  var contents = List.filled(bin_count, Set<Color>())
  for i, set in sets { contents[bins[i]].extend(set) }
  contents.all(colors => colors.size <= capacity)
}

// Tries every way to give each set a bin.
fn can_be_packed(sets: [List<Color>], bin_count: Int, capacity: Int) -> Bool {
  for code in 0..bin_count.pow(sets.size) {
    bins = List.filled_by(sets.size, i => u8(code / bin_count.pow(i) % bin_count))
    if fits(sets, bins, bin_count, capacity) { return true }
  }

  false
}

// Returns sets that are drawn from hidden bins, so a packing is known to exist.
fn planted(
  seed: u64,
  set_count: Int,
  bin_count: Int,
  capacity: Int,
  pool: Int,
) -> List<List<Color>> {
  var rng = random.new(seed), colors = List.filled_by(pool, i => Color(u32(i)))
  var hidden = List<List<Color>>(), sets = List<List<Color>>()
  for _ in 0..bin_count {
    rng.shuffle(edit colors)
    hidden.push(copy colors[..capacity])
  }

  for _ in 0..set_count {
    edit bin = hidden[rng.below(bin_count)]
    rng.shuffle(edit bin)
    sets.push(copy bin[..rng.below(capacity / 2 + 2)])
  }

  sets
}

test "a small case is packed exactly when it can be" {
  (seed, bin_count, capacity) = (each(0..25), each(1..4), each(3, 4))
  sets = planted(u64(seed), 6, 6, 4, 7)
  bins = pack(sets, bin_count, capacity, plenty) catch unplaced {
    expect unplaced.reason is :no_room and not sets[unplaced.set].is_empty()
    expect not can_be_packed(sets, bin_count, capacity)
    return
  }

  expect fits(sets, bins, bin_count, capacity)
}

test "hidden palettes with no slot to spare are found" {
  sets = planted(each(u64(1), 2, 3), 300, 8, 15, each(64, 1000))
  expect fits(sets, pack(sets, 8, 15, plenty), 8, 15)
}

// No claim says when the search may give up, so this does. The palettes go from sharing half of
// their colors to sharing hardly any.
test "hidden palettes are found, with or without spare ones" {
  set_time_limit(120s)
  (set_count, hidden, capacity, pool) = each(
    (500, 8, 4, 16),
    (1000, 8, 7, 16),
    (1000, 8, 15, 32),
    (1000, 16, 15, 54),
    (1500, 32, 7, 64),
    (2000, 100, 7, 1000),
  )
  (seed, bin_count) = (each(u64(1), 2, 3), hidden * each(1, 2))
  sets = planted(seed, set_count, hidden, capacity, pool).map(set => copy set.first_items(5))
  expect fits(sets, pack(sets, bin_count, capacity, 5 * plenty), bin_count, capacity)
}

// Each hidden palette has most of the 24 colors, so what two sets share says little about where
// they belong. That's beyond the search, but it mustn't say that there's no packing.
test "a case that's too hard is given up, and isn't called impossible" {
  expect pack(planted(1, 300, 8, 15, 24), 8, 15, plenty) fails Unplaced { reason: :gave_up, .. }
}

test "a first guess that's wrong is taken back" {
  // The first two overlap the most, but if they share a bin, the last two don't fit in the other.
  tight: List<List<Color>> = [[1, 2, 3, 4, 5], [1, 2, 3, 6, 7], [4, 5, 8, 9], [6, 7, 10, 11]]
  expect fits(tight, pack(tight, 2, 7, plenty), 2, 7)
}

test "a failure says which set, and why" {
  expect pack([[], [1], [1, 2, 3]], 9, 2, plenty) fails Unplaced {
    set: 2,
    reason: :too_many_colors,
  }

  expect pack([[], [1, 2], [2, 1], [3, 4], [1, 3]], 2, 2, plenty) fails Unplaced {
    set: 4,
    reason: :no_room,
  }

  expect pack([[], [1], [2]], 2, 2, 0) fails Unplaced { set: 1, reason: :gave_up }
}

test "one color too many is ruled out without trying every order" {
  expect pack(List.filled_by(121, i => [Color(u32(i))]), 8, 15, 1000) fails Unplaced {
    reason: :no_room,
    ..,
  }
}

type Few = Int where 1 <= it <= 3

test "swapping alone packs a small case exactly when it can be" (seed: u64, bin_count: Few) {
  sets = planted(seed, 6, 6, 4, 7)
  var search = Search(sets, bin_count, 4, 0)
  is_packed = search.swap_until_packed(1_000_000)
  expect is_packed == can_be_packed(sets, bin_count, 4)
  expect search.bins.all(bin => bin.size <= 4)
  if is_packed {
    expect fits(sets, search.item_of_set.map(item => search.bin_of(item, bin_count)), bin_count, 4)
  }
}
