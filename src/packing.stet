// Puts sets of colors into a few bins, so that each set lies whole in one bin. Sets in the same bin
// share the colors that they have in common. This is at least as hard as bin packing, so it's a
// backtracking search with a limit on its work.
part swapping, proofs/packing

import ./color { Color }
import ./layout { PaletteCount }
import ./palette { ColorCount, Palette }

// `no_room` means that every arrangement was ruled out, and `gave_up` that one may still exist.
pub type Reason = too_many_colors | no_room | gave_up

// `set` is the one that's too large, or else the one that was most often left without a bin.
pub data Unplaced { set: Size, reason: Reason }

// Whether each set lies whole in one of these palettes, and they're as many and as small as the
// bins.
pub spec fn is_packing(
  palettes: [Palette],
  sets: [List<Color>],
  bin_count: Int,
  capacity: Int,
) -> Bool {
  palettes.size == bin_count
    and (every colors in palettes { colors.size <= capacity })
    and every set in sets {
      any colors in palettes {
        every shade in set { colors.has(shade) }
      }
    }
}

// Returns a bin for each set. A set is a list with no repeats. `max_work` counts tries of one set
// in one bin. If backtracking uses that up, swapping gets an eighth as much again.
pub fn pack(
  sets: [List<Color>],
  bin_count: PaletteCount,
  capacity: ColorCount,
  max_work: Int,
) -> List<u8> fails Unplaced {
  proved require every set in sets { color.has_no_repeats(set) }
  claim if succeeds {
    result.size == sets.size and every bin in result { bin < bin_count }
  }

  // A failure's reason is true.
  claim if fails unplaced {
    match unplaced.reason {
      :too_many_colors => unplaced.set < sets.size and sets[unplaced.set].size > capacity
      :no_room => every palettes: List<Palette> {
        not is_packing(palettes, sets, bin_count, capacity)
      }
      :gave_up => true
    }
  }

  if sets.find_where(set => set.size > capacity) is some(set) {
    fail Unplaced { set, reason: :too_many_colors }
  }

  var search = Search(sets, bin_count, capacity, max_work), patience = 1
  loop {
    match search.run(patience) {
      :packed => break
      :exhausted => fail Unplaced { set: search.hardest_set(), reason: :no_room }
      :out_of_work => {
        if search.swap_until_packed(max_work / 8) { break }
        fail Unplaced { set: search.hardest_set(), reason: :gave_up }
      }
      // An early mistake takes too long to undo step by step, so start again with the hard sets
      // first.
      :out_of_patience => patience += 1 + patience / 8
    }
  }

  search.item_of_set.map(item => search.bin_of(item, bin_count))
}

// One of the distinct sets. Its colors are given by their ids, which count from 0.
data Item {
  first_set: Size,
  colors: List<Size>,
  missing: List<u16>,  // how many of its colors each bin lacks
  homes: Int,          // how many bins lack none
  dead_ends: Int = 0,
}

type Search {
  capacity: ColorCount,
  work_left: Int,
  items: List<Item>,
  item_of_set: List<Size>,
  items_with: List<List<Size>>,  // the items that have each color
  copies: List<Int>,             // how many bins have each color
  bins: List<Set<Size>>,
  puzzle: ProofOnly<Puzzle>,
}
  claim @puzzle.is_valid()
    and @puzzle.capacity == @capacity
    and @puzzle.bin_count == @bins.size
    and @bins.size > 0
  claim are_holders(@items_with, @puzzle.items) and @items_with.size == @puzzle.names.size
  claim @copies.size == @items_with.size
    and every id, count in @copies { count == copies_of(id, @bins) }
  claim @items.size == @puzzle.items.size and every i, item in @items {
    item.colors == @puzzle.items[i]
      and item.missing.size == @bins.size
      and every bin, count in item.missing { count == lacking(@puzzle.items[i], @bins[bin]) }
  }

// Whether each color's list has just the items with that color, and each of those once.
spec fn are_holders(items_with: [List<Size>], items: [List<Size>]) -> Bool {
  every id, holders in items_with {
    is_distinct(holders)
      and every i: Size { holders.has(i) == (i < items.size and items[i].has(id)) }
  }
}

fn Search.new(
  sets: [List<Color>],
  bin_count: PaletteCount,
  capacity: ColorCount,
  max_work: Int,
) -> Search {
  proved require every set in sets { color.has_no_repeats(set) }
  claim result.item_of_set.size == sets.size and are_filled_by(result.bins, [])
  claim every palettes: List<Palette> {
    if is_packing(palettes, sets, bin_count, capacity) { can_finish(result.puzzle, []) }
  }

  var items = List<Item>(), item_of_set = List<Size>(), names = List<Color>()
  var item_numbers = Map<List<Color>, Size>(), color_numbers = Map<Color, Size>()
  for first_set, set in sets {
    invariant item_of_set.size == first_set and is_numbering(color_numbers, names)
    invariant every item in items { item.is_of(sets, names) and item.is_new(bin_count) }
    invariant every id in 0..names.size {
      any item in items { item.colors.has(id) }
    }

    number = item_numbers.get_or_insert(set.sorted(), items.size)
    item_of_set.push(number)
    if number < items.size { continue }
    items.push(Item {
      first_set,
      colors: number_colors(set, edit color_numbers, edit names),
      missing: List.filled(bin_count, u16(set.size)),
      homes: if set.is_empty() { bin_count } else { 0 },
    })
  }

  colors = items.map(item => copy item.colors)
  spec puzzle = Puzzle { items: colors, names, bin_count, capacity }

  prove puzzle.is_valid()
  search = Search {
    capacity,
    work_left: max_work,
    items,
    item_of_set,
    items_with: holders_of(colors, names.size),
    copies: List.filled(names.size, 0),
    bins: List.filled(bin_count, Set<Size>()),
    puzzle: proof_only(puzzle),
  }

  prove are_filled_by(search.bins, [])
  prove every palettes: List<Palette> {
    if is_packing(palettes, sets, bin_count, capacity) { can_finish(search.puzzle, []) }
  } by {
    if is_packing(palettes, sets, bin_count, capacity) {
      packing_is_a_solution(search, sets, palettes)
    }
  }

  search
}

spec fn Item.is_new(self, bin_count: Int) -> Bool {
  @missing.size == bin_count and every count in @missing { count == @colors.size }
}

// Returns the numbers of a set's colors. A new color gets the next number.
fn number_colors(
  set: [Color],
  edit numbers: Map<Color, Size>,
  edit names: List<Color>,
) -> List<Size> {
  proved require is_numbering(numbers, names)
  claim is_numbering(numbers, names) and (old names).is_prefix_of(names)
  claim result.size == set.size
    and every i, number in result { number < names.size and names[number] == set[i] }
  claim every number in old names.size..names.size { result.has(number) }

  var colors = List<Size>()
  for done, shade in set {
    invariant is_numbering(numbers, names) and (old names).is_prefix_of(names)
    invariant colors.size == done
      and every i, number in colors { number < names.size and names[number] == set[i] }

    number = numbers.get_or_insert(shade, names.size)
    if number == names.size { names.push(shade) }
    colors.push(number)
  }

  colors
}

// Returns the items that have each color.
fn holders_of(items: [List<Size>], color_count: Size) -> List<List<Size>> {
  proved require every item in items { is_distinct(item) }
  claim result.size == color_count and are_holders(result, items)

  var items_with = List.filled(color_count, List<Size>())
  for number, colors in items {
    for done, id in colors {
      invariant items_with.size == color_count and every other, holders in items_with {
        is_distinct(holders) and every i: Size {
          holders.has(i)
            == ((i < number and items[i].has(other)) or (i == number and colors[..done].has(other)))
        }
      }

      items_with[id].push(number)
    }
  }

  items_with
}

fn Search.bin_of(self, item: Size, bin_count: PaletteCount) -> u8 {
  claim result < bin_count

  u8(@items[item].missing[..bin_count].find(0) else panic("every item was placed"))
}

fn Search.hardest_set(self) -> Size {
  (@items.max_by(item => (item.dead_ends, item.colors.size))
    else panic("an empty search succeeds")).first_set
}

// An item that's in a bin on trial, with the colors that it added, and the bins that are left to
// try.
data Trial { item: Size, bin: Size, added: List<Size>, untried: List<Size> }

type Outcome = packed | exhausted | out_of_work | out_of_patience

// Searches from empty bins, and empties them again if it meets more than `patience` dead ends.
fn Search.run(edit self, patience: Int) -> Outcome {
  proved require are_filled_by(@bins, [])
  claim @puzzle == old @puzzle and @item_of_set == old @item_of_set
  claim if result is :exhausted { not can_finish(@puzzle, []) }
  claim if result is :out_of_patience { are_filled_by(@bins, []) }

  spec puzzle = @puzzle
  var trials = List<Trial>(), dead_ends = 0
  while @most_urgent() is some(urgent) {
    // If there's a solution, then one is still ahead.
    invariant if can_finish(puzzle, []) {
      can_finish(puzzle, trials) or has_way_back(puzzle, trials)
    }

    var item = urgent, untried = @options(urgent, proof_only(trials))
    if untried.is_empty() {
      @count_dead_end(item)
      dead_ends += 1
    }

    while untried.is_empty() {
      invariant if can_finish(puzzle, []) {
        can_place(puzzle, trials, item, untried) or has_way_back(puzzle, trials)
      }

      trial = @undo(edit trials) else return :exhausted
      (item, untried) = (trial.item, trial.untried)
    }

    if @work_left < 0 { return :out_of_work }
    if dead_ends > patience {
      while not trials.is_empty() {
        invariant @puzzle == puzzle and are_filled_by(@bins, trials)

        _ = @undo(edit trials)
      }

      return :out_of_patience
    }

    @try_first(item, untried, edit trials)
  }

  :packed
}

fn Search.count_dead_end(edit self, item: Size) { @items[item].dead_ends += 1 }

// Puts an item in the first of some bins.
fn Search.try_first(edit self, item: Size, bins: [Size], edit trials: List<Trial>) {
  require bins.size > 0
  proved require are_filled_by(@bins, trials)
  claim are_filled_by(@bins, trials)
  claim if can_place(@puzzle, old trials, item, bins) or has_way_back(@puzzle, old trials) {
    can_finish(@puzzle, trials) or has_way_back(@puzzle, trials)
  }

  trial = Trial { item, bin: bins[0], added: @put_in(item, bins[0]), untried: copy bins[1..] }
  trials.push(trial)
}

// Takes back the last trial.
fn Search.undo(edit self, edit trials: List<Trial>) -> Trial? {
  proved require are_filled_by(@bins, trials)
  claim are_filled_by(@bins, trials)
  claim if has_way_back(@puzzle, old trials) {
    result is some(trial)
      and (can_place(@puzzle, trials, trial.item, trial.untried) or has_way_back(@puzzle, trials))
  }

  trial = try trials.pop()
  @take_out(trial)
  trial
}

// Returns the bins that are worth trying for an item.
fn Search.options(self, item: Size, trials: ProofOnly<List<Trial>>) -> List<Size> {
  proved require are_filled_by(@bins, trials)
  claim if can_finish(@puzzle, trials) { can_place(@puzzle, trials, item, result) }

  if not @has_room_for_the_rest() {
    prove every solution: Solution { not solution.follows(@puzzle, trials) } by {
      rest_has_room(self, solution, trials)
    }

    return []
  }

  sizes = @open_bins()
  bins = @bins_to_try(item, sizes)
  prove every solution: Solution {
    every bin in 0..@bins.size {
      if solution.follows(@puzzle, trials) and solution.takes(@puzzle, bin, @puzzle.items[item]) {
        can_place(@puzzle, trials, item, bins)
      }
    }
  } by {
    bin_has_an_option(self, solution, trials, item, bins, bin, sizes.size - 1)
  }

  bins
}

// Every color that isn't in a bin yet needs room of its own.
fn Search.has_room_for_the_rest(self) -> Bool {
  @copies.count(copies => copies == 0) <= @bins.sum(bin => @capacity - bin.size)
}

// Returns how full each bin is. They're filled in order, and the empty ones are all alike, so this
// stops at the first of those.
fn Search.open_bins(self) -> List<Int> {
  claim 0 < result.size <= @bins.size and every bin, size in result { size == @bins[bin].size }
  claim result.size == @bins.size
    or every bin in result.size - 1..@bins.size { @bins[bin].is_empty() }

  last_used = @bins.find_last_where(bin => not bin.is_empty()) else -1
  @bins.first_items(last_used + 2).map(bin => Int(bin.size))
}

// Returns the open bins that have room for an item, starting with those that lack the fewest of its
// colors.
fn Search.bins_to_try(self, item: Size, sizes: [Int]) -> List<Size> {
  require item < @items.size, sizes.size <= @bins.size
  claim every bin, size in sizes {
    size + @items[item].missing[bin] > @capacity or result.has(bin)
  }

  missing = @items[item].missing[..]
  open = List.filled_by(sizes.size, bin => Size(bin))
  open
    .filter(bin => sizes[bin] + missing[bin] <= @capacity)
    .sorted_by(bin => (missing[bin], sizes[bin]))
}

// Returns the item to place next, or none if all have a home. First come those with no choice of
// bin, and then those whose bin is most obvious, or that have been the most trouble.
fn Search.most_urgent(edit self) -> Size? {
  sizes = @open_bins()
  @work_left -= @items.size * sizes.size + @copies.size
  var best: Size? = none, best_rank = (0, 0, 0)
  for number, item in @items {
    if item.homes > 0 { continue }
    var options = 0, fewest_missing = item.colors.size
    for bin, size in sizes {
      if size + item.missing[bin] > @capacity { continue }
      options += 1
      fewest_missing = min(fewest_missing, item.missing[bin])
    }

    if options == 0 { return number }
    shared = item.colors.size - fewest_missing
    rank = (Int(options == 1), shared + item.dead_ends, item.colors.size)
    if rank > best_rank { (best, best_rank) = (number, rank) }
  }

  best
}

// Returns the colors that the bin didn't have.
fn Search.put_in(edit self, item: Size, bin: Size) -> List<Size> {
  require item < @items.size, bin < @bins.size
  claim differ_by(old @bins, @bins, bin, result) and is_distinct(result)
  claim item < @puzzle.items.size and every id in result { @puzzle.items[item].has(id) }

  added = @items[item].colors.filter(id => not @bins[bin].has(id))
  prove is_distinct(added)
  for done, id in added {
    invariant differ_by(old @bins, @bins, bin, added[..done])

    @add_color(id, bin)
  }

  added
}

fn Search.add_color(edit self, id: Size, bin: Size) {
  proved require bin < @bins.size and not @bins[bin].has(id)
  claim differ_by(old @bins, @bins, bin, [id])

  _ = @bins[bin].add(id)
  proof counts_change(@puzzle, old @bins, @bins, bin, id)
  @copies[id] += 1
  count_missing(edit @items, @items_with[id], bin, -1)
}

fn Search.take_out(edit self, trial: Trial) {
  proved require trial.bin < @bins.size and is_distinct(trial.added)
  proved require every id in trial.added { @bins[trial.bin].has(id) }
  claim differ_by(@bins, old @bins, trial.bin, trial.added)

  for id in trial.added { @remove_color(id, trial.bin) }
}

fn Search.remove_color(edit self, id: Size, bin: Size) {
  proved require bin < @bins.size and @bins[bin].has(id)
  claim differ_by(@bins, old @bins, bin, [id])

  _ = @bins[bin].swap_remove(id)
  proof counts_change(@puzzle, @bins, old @bins, bin, id)
  @copies[id] -= 1
  count_missing(edit @items, @items_with[id], bin, 1)
}

// Changes how many colors a bin lacks, for each of the items `holders`.
inline fn count_missing(edit items: [Item], holders: [Size], bin: Size, change: Int) {
  proved require is_distinct(holders)
  claim every i, item in items {
    item.is_changed((old items)[i], bin, if holders.has(i) { change } else { 0 })
  }

  for number in holders {
    edit holder = items[number]
    holder.homes -= Int(holder.missing[bin] == 0)
    holder.missing[bin] = u16(Int(holder.missing[bin]) + change)
    holder.homes += Int(holder.missing[bin] == 0)
  }
}

spec fn Item.is_changed(self, before: Item, bin: Int, change: Int) -> Bool {
  @colors == before.colors
    and @missing.size == before.missing.size
    and every other, count in @missing {
      count == before.missing[other] + if other == bin { change } else { 0 }
    }
}
