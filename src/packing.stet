// Puts sets of colors into a few bins, so that each set lies whole in one bin. Sets in the same bin
// share the colors that they have in common. This is at least as hard as bin packing, so it's a
// backtracking search with a limit on its work.
import ./color { Color }
import ./layout { PaletteCount }
import ./palette { ColorCount }

// `no_room` means that every arrangement was ruled out, and `gave_up` that one may still exist.
pub type Reason = too_many_colors | no_room | gave_up

// `set` is the one that's too large, or else the one that was most often left without a bin.
pub data Unplaced { set: Size, reason: Reason }

// Returns a bin for each set. A set is a list with no repeats. `max_work` counts tries of one set
// in one bin.
pub fn pack(
  sets: [List<Color>],
  bin_count: PaletteCount,
  capacity: ColorCount,
  max_work: Int,
) -> List<u8> fails Unplaced {
  claim if succeeds {
    result.size == sets.size and every bin in result { bin < bin_count }
  }

  if sets.find_where(set => set.size > capacity) is some(set) {
    fail Unplaced { set, reason: :too_many_colors }
  }

  var search = Search(sets, bin_count, capacity, max_work), patience = 1
  loop {
    match search.run(patience) {
      :packed => return search.item_of_set.map(item => search.bin_of(item, bin_count))
      :exhausted => fail Unplaced { set: search.hardest_set(), reason: :no_room }
      :out_of_work => fail Unplaced { set: search.hardest_set(), reason: :gave_up }
      // An early mistake takes too long to undo step by step, so start again with the hard sets
      // first.
      :out_of_patience => patience += 1 + patience / 8
    }
  }
}

// One of the distinct sets. Its colors are numbered from 0.
data Item {
  first_set: Size,
  colors: List<Size>,
  missing: List<u16>,  // how many of its colors each bin lacks
  homes: Int,          // how many bins lack none
  dead_ends: Int = 0,
}

data Search {
  capacity: ColorCount,
  work_left: Int,
  items: List<Item> = [],
  item_of_set: List<Size> = [],
  items_with: List<List<Size>> = [],  // the items that have each color
  copies: List<Int> = [],             // how many bins have each color
  bins: List<Set<Size>>,
}

fn Search.new(
  sets: [List<Color>],
  bin_count: PaletteCount,
  capacity: ColorCount,
  max_work: Int,
) -> Search {
  claim result.item_of_set.size == sets.size

  var search = Search { capacity, work_left: max_work, bins: List.filled(bin_count, Set<Size>()) }
  var item_numbers = Map<List<Color>, Size>(), color_numbers = Map<Color, Size>()
  for first_set, set in sets {
    item = item_numbers.get_or_insert(set.sorted(), search.items.size)
    search.item_of_set.push(item)
    if item < search.items.size { continue }

    var colors = List<Size>()
    for shade in set {
      number = color_numbers.get_or_insert(shade, search.items_with.size)
      search.items_with.grow_to(color_numbers.size, [])
      search.items_with[number].push(item)
      colors.push(number)
    }

    homes = if set.is_empty() { bin_count } else { 0 }
    search.items.push(Item {
      first_set,
      colors,
      missing: List.filled(bin_count, u16(set.size)),
      homes,
    })
  }

  search.copies = List.filled(color_numbers.size, 0)
  search
}

fn Search.bin_of(self, item: Size, bin_count: PaletteCount) -> u8 {
  claim result < bin_count

  u8(@items[item].missing[..bin_count].find(0) else panic("every item was placed"))
}

fn Search.hardest_set(self) -> Size {
  (@items.max_by(item => (item.dead_ends, item.colors.size))
    else panic("an empty search succeeds")).first_set
}

// An item that's in a bin on trial, with the colors that it added, and the bins that are left to
// try.
data Trial { item: Size, bin: Size, added: List<Size>, untried: List<Size> }

type Outcome = packed | exhausted | out_of_work | out_of_patience

// Searches from empty bins, and empties them again if it meets more than `patience` dead ends.
fn Search.run(edit self, patience: Int) -> Outcome {
  var trials = List<Trial>(), dead_ends = 0
  while @most_urgent() is some(urgent) {
    var item = urgent, untried = if @has_room_for_the_rest() { @bins_to_try(urgent) } else { [] }
    if untried.is_empty() {
      @items[item].dead_ends += 1
      dead_ends += 1
    }

    while untried.is_empty() {
      trial = trials.pop() else return :exhausted
      @take_out(trial)
      (item, untried) = (trial.item, trial.untried)
    }

    if @work_left < 0 { return :out_of_work }
    if dead_ends > patience {
      for trial in reverse trials { @take_out(trial) }
      return :out_of_patience
    }

    bin = untried.remove(0)
    trials.push(Trial { item, bin, added: @put_in(item, bin), untried })
  }

  :packed
}

// Every color that isn't in a bin yet needs a place of its own.
fn Search.has_room_for_the_rest(self) -> Bool {
  @copies.count(copies => copies == 0) <= @bins.sum(bin => @capacity - bin.size)
}

// Returns how full each bin is. They're filled in order, and the empty ones are all alike, so this
// stops at the first of those.
fn Search.open_bins(self) -> List<Int> {
  first_empty = @bins.find_where(bin => bin.is_empty()) else @bins.size
  @bins.first_items(first_empty + 1).map(bin => Int(bin.size))
}

// Returns the bins that have room for an item, starting with those that lack the fewest of its
// colors.
fn Search.bins_to_try(self, item: Size) -> List<Size> {
  (sizes, missing) = (@open_bins(), @items[item].missing[..])
  List
    .filled_by(sizes.size, bin => Size(bin))
    .filter(bin => sizes[bin] + missing[bin] <= @capacity)
    .sorted_by(bin => (missing[bin], sizes[bin]))
}

// Returns the item to place next, or none if all have a home. First come those with no choice of
// bin, and then those whose bin is most obvious, or that have been the most trouble.
fn Search.most_urgent(edit self) -> Size? {
  sizes = @open_bins()
  @work_left -= @items.size * sizes.size + @copies.size
  var best: Size? = none, best_rank = (0, 0, 0)
  for number, item in @items {
    if item.homes > 0 { continue }
    var options = 0, fewest_missing = item.colors.size
    for bin, size in sizes {
      if size + item.missing[bin] > @capacity { continue }
      options += 1
      fewest_missing = min(fewest_missing, item.missing[bin])
    }

    if options == 0 { return number }
    shared = item.colors.size - fewest_missing
    rank = (Int(options == 1), shared + item.dead_ends, item.colors.size)
    if rank > best_rank { (best, best_rank) = (number, rank) }
  }

  best
}

// Returns the colors that the bin didn't have.
fn Search.put_in(edit self, item: Size, bin: Size) -> List<Size> {
  added = @items[item].colors.filter(shade => not @bins[bin].has(shade))
  for shade in added {
    _ = @bins[bin].add(shade)
    @copies[shade] += 1
    for number in @items_with[shade] {
      edit holder = @items[number]
      holder.missing[bin] -= 1
      holder.homes += Int(holder.missing[bin] == 0)
    }
  }

  added
}

fn Search.take_out(edit self, trial: Trial) {
  for shade in trial.added {
    _ = @bins[trial.bin].swap_remove(shade)
    @copies[shade] -= 1
    for number in @items_with[shade] {
      edit holder = @items[number]
      holder.homes -= Int(holder.missing[trial.bin] == 0)
      holder.missing[trial.bin] += 1
    }
  }
}
