// Why the search says `no_room` only if there's no packing. Its counts are exact, so it only passes
// over a bin that's too full, or an empty one that's just like one that it tries.
part of packing

// What the search is asked. Each item is a list of numbers, and `names` has each number's color.
spec data Puzzle { items: List<List<Size>>, names: List<Color>, bin_count: Int, capacity: Int }

spec fn is_distinct(numbers: [Size]) -> Bool {
  every j in 0..numbers.size {
    every i in 0..j { numbers[i] != numbers[j] }
  }
}

spec fn Puzzle.is_valid(self) -> Bool {
  @names.size <= 1 << 48
    and color.has_no_repeats(@names)
    and (every item in @items {
      is_distinct(item) and every id in item { id < @names.size }
    })
    and every id in 0..@names.size {
      any item in @items { item.has(id) }
    }
}

spec data Solution { palettes: List<Palette> }

spec fn Solution.has(self, puzzle: Puzzle, bin: Int, id: Int) -> Bool {
  0 <= bin < @palettes.size and 0 <= id < puzzle.names.size and @palettes[bin].has(puzzle.names[id])
}

spec fn Solution.takes(self, puzzle: Puzzle, bin: Int, colors: [Size]) -> Bool {
  every id in colors { @has(puzzle, bin, id) }
}

spec fn Solution.solves(self, puzzle: Puzzle) -> Bool {
  @palettes.size == puzzle.bin_count
    and (every colors in @palettes { colors.size <= puzzle.capacity })
    and every item in puzzle.items {
      any bin in 0..puzzle.bin_count { @takes(puzzle, bin, item) }
    }
}

spec fn Solution.follows(self, puzzle: Puzzle, trials: [Trial]) -> Bool {
  @solves(puzzle) and every trial in trials { @takes(puzzle, trial.bin, trial.added) }
}

// Whether some solution has the colors where the trials have put them.
spec fn can_finish(puzzle: Puzzle, trials: [Trial]) -> Bool {
  opaque

  any solution: Solution { solution.follows(puzzle, trials) }
}

// Whether some such solution also has the item in one of these bins.
spec fn can_place(puzzle: Puzzle, trials: [Trial], item: Int, bins: [Size]) -> Bool {
  opaque

  claim if result { bins.size > 0 }

  0 <= item < puzzle.items.size and any solution: Solution {
    solution.follows(puzzle, trials)
      and any bin in bins { solution.takes(puzzle, bin, puzzle.items[item]) }
  }
}

// Whether one of the bins that the trials have left untried leads to a solution.
spec fn has_way_back(puzzle: Puzzle, trials: [Trial]) -> Bool {
  last = trials.last() else return false
  earlier = trials[..trials.size - 1]
  can_place(puzzle, earlier, last.item, last.untried) or has_way_back(puzzle, earlier)
}

spec fn is_added(trials: [Trial], bin: Int, id: Size) -> Bool {
  any trial in trials { trial.bin == bin and trial.added.has(id) }
}

// Whether the bins have just what the trials added, and no trial added a color that was there.
spec fn are_filled_by(bins: [Set<Size>], trials: [Trial]) -> Bool {
  opaque

  (every bin, held in bins {
    every id: Size { held.has(id) == is_added(trials, bin, id) }
  })
    and every k, trial in trials {
      trial.bin < bins.size and is_distinct(trial.added) and every j in 0..k {
        trials[j].bin != trial.bin or every id in trial.added { not trials[j].added.has(id) }
      }
    }
}

// Whether `more` is `fewer` with some colors added to one bin, which had none of them.
spec fn differ_by(fewer: [Set<Size>], more: [Set<Size>], bin: Int, added: [Size]) -> Bool {
  more.size == fewer.size
    and 0 <= bin < fewer.size
    and (every id in added { not fewer[bin].has(id) })
    and every other, held in more {
      every id: Size {
        held.has(id) == (fewer[other].has(id) or (other == bin and added.has(id)))
      }
    }
}

spec fn lacking(colors: [Size], held: Set<Size>) -> Int { colors.count(id => not held.has(id)) }

spec fn copies_of(id: Size, bins: [Set<Size>]) -> Int { bins.count(held => held.has(id)) }

proof fn lacks_one_less(
  colors: [Size],
  fewer: Set<Size>,
  more: Set<Size>,
  new: Size,
  is_changed: Bool,
) {
  require is_distinct(colors), not (is_changed and fewer.has(new))
  require every id: Size {
    more.has(id) == (fewer.has(id) or (is_changed and id == new))
  }

  claim lacking(colors, fewer) == lacking(colors, more) + Int(is_changed and colors.has(new))

  if colors.size > 0 {
    lacks_one_less(colors[..colors.size - 1], fewer, more, new, is_changed)
  }
}

// How adding one color to a bin changes what the search counts.
proof fn counts_change(puzzle: Puzzle, fewer: [Set<Size>], more: [Set<Size>], bin: Int, new: Size) {
  require puzzle.is_valid(), differ_by(fewer, more, bin, [new])
  claim every id: Size { copies_of(id, more) == copies_of(id, fewer) + Int(id == new) }

  claim every item in puzzle.items {
    every other in 0..fewer.size {
      lacking(item, fewer[other])
        == lacking(item, more[other]) + Int(other == bin and item.has(new))
    }
  } by {
    lacks_one_less(item, fewer[other], more[other], new, other == bin)
  }
}

// A solution that follows the trials has what's in the bins.
spec fn Solution.covers(self, puzzle: Puzzle, bins: [Set<Size>]) -> Bool {
  every bin, held in bins {
    every id: Size { not held.has(id) or @has(puzzle, bin, id) }
  }
}

proof fn follows_is_covers(solution: Solution, puzzle: Puzzle, bins: [Set<Size>], trials: [Trial]) {
  require are_filled_by(bins, trials), solution.solves(puzzle)
  claim solution.follows(puzzle, trials) == solution.covers(puzzle, bins)
}

// A bin has room for whichever of these colors the solution adds to it.
proof fn has_room(solution: Solution, puzzle: Puzzle, bins: [Set<Size>], bin: Int, colors: [Size]) {
  require puzzle.is_valid(), solution.solves(puzzle), solution.covers(puzzle, bins)
  require bins.size == puzzle.bin_count, 0 <= bin < bins.size, is_distinct(colors)
  claim bins[bin].size + colors.count(id => not bins[bin].has(id) and solution.has(puzzle, bin, id))
    <= puzzle.capacity

  more = colors.filter(id => not bins[bin].has(id) and solution.has(puzzle, bin, id))
  all = bins[bin].keys() + more
  pigeonhole(all, id => puzzle.names.get(id) else 0, solution.palettes[bin])
}

spec fn Solution.has_before(self, puzzle: Puzzle, end: Int, id: Int) -> Bool {
  any bin in 0..end { @has(puzzle, bin, id) }
}

// The first `end` bins have room for whichever of these colors the solution puts there.
proof fn have_room(
  solution: Solution,
  puzzle: Puzzle,
  bins: [Set<Size>],
  end: Int,
  colors: [Size],
) {
  require puzzle.is_valid(), solution.solves(puzzle), solution.covers(puzzle, bins)
  require bins.size == puzzle.bin_count, 0 <= end <= bins.size, is_distinct(colors)
  require every id in colors {
    every held in bins { not held.has(id) }
  }

  claim colors.count(id => solution.has_before(puzzle, end, id))
    <= bins[..end].sum(held => puzzle.capacity - held.size)

  if end > 0 {
    have_room(solution, puzzle, bins, end - 1, colors)
    has_room(solution, puzzle, bins, end - 1, colors)
  }
}

// The colors, among the first `end`, that no bin has.
spec fn unplaced(copies: [Int], end: Size) -> [Size] {
  require end <= copies.size
  claim is_distinct(result) and result.size == copies[..end].count(count => count == 0)
  claim every id in result { id < end and copies[id] == 0 }

  if end == 0 { return [] }
  earlier = unplaced(copies, end - 1)
  if copies[end - 1] == 0 { earlier + [Size(end - 1)] } else { earlier }
}

proof fn rest_has_room(search: Search, solution: Solution, trials: [Trial]) {
  require are_filled_by(search.bins, trials), solution.follows(search.puzzle, trials)
  claim search.copies.count(count => count == 0)
    <= search.bins.sum(held => search.capacity - held.size)

  colors = unplaced(search.copies, search.copies.size)
  have_room(solution, search.puzzle, search.bins, search.bins.size, colors)
  prove every id in colors { solution.has_before(search.puzzle, search.bins.size, id) }
}

spec fn Solution.swapped(self, a: Int, b: Int) -> Solution {
  require 0 <= a < @palettes.size, 0 <= b < @palettes.size

  Solution { palettes: @palettes.with_item_at(a, @palettes[b]).with_item_at(b, @palettes[a]) }
}

proof fn swap_solves(solution: Solution, puzzle: Puzzle, a: Int, b: Int) {
  require solution.solves(puzzle), 0 <= a < puzzle.bin_count, 0 <= b < puzzle.bin_count
  claim solution.swapped(a, b).solves(puzzle)
}

proof fn open_bin_is_an_option(
  search: Search,
  solution: Solution,
  trials: [Trial],
  item: Int,
  options: [Size],
  bin: Int,
) {
  require are_filled_by(search.bins, trials), solution.follows(search.puzzle, trials)
  require 0 <= item < search.items.size, 0 <= bin < search.bins.size
  require solution.takes(search.puzzle, bin, search.puzzle.items[item])
  require search.bins[bin].size + lacking(search.puzzle.items[item], search.bins[bin])
      > search.capacity
    or options.has(bin)
  claim can_place(search.puzzle, trials, item, options)

  (puzzle, colors, held) = (search.puzzle, search.puzzle.items[item], search.bins[bin])
  has_room(solution, puzzle, search.bins, bin, colors)
}

proof fn bin_has_an_option(
  search: Search,
  solution: Solution,
  trials: [Trial],
  item: Int,
  options: [Size],
  bin: Int,
  last: Int,
) {
  require are_filled_by(search.bins, trials), solution.follows(search.puzzle, trials)
  require 0 <= item < search.items.size, 0 <= bin < search.bins.size, 0 <= last < search.bins.size
  require solution.takes(search.puzzle, bin, search.puzzle.items[item])
  require last == search.bins.size - 1
    or every other in last..search.bins.size { search.bins[other].is_empty() }
  require every other in 0..last + 1 {
    search.bins[other].size + lacking(search.puzzle.items[item], search.bins[other])
        > search.capacity
      or options.has(other)
  }

  claim can_place(search.puzzle, trials, item, options)

  if bin <= last {
    open_bin_is_an_option(search, solution, trials, item, options, bin)
  } else {
    // Two empty bins can trade places.
    other = solution.swapped(bin, last)
    swap_solves(solution, search.puzzle, bin, last)
    follows_is_covers(solution, search.puzzle, search.bins, trials)
    prove other.covers(search.puzzle, search.bins)
    open_bin_is_an_option(search, other, trials, item, options, last)
  }
}

// Whether each color has one number, and `names` has each number's color.
spec fn is_numbering(numbers: Map<Color, Size>, names: [Color]) -> Bool {
  (every shade, number in numbers { names.get(number) == shade })
    and every number, shade in names { numbers.get(shade) is some(own) and own == number }
}

// Whether the item has the numbers of its set's colors.
spec fn Item.is_of(self, sets: [List<Color>], names: [Color]) -> Bool {
  @first_set < sets.size
    and @colors.size == sets[@first_set].size
    and every i, number in @colors { number < names.size and names[number] == sets[@first_set][i] }
}

proof fn packing_is_a_solution(search: Search, sets: [List<Color>], palettes: [Palette]) {
  require every item in search.items { item.is_of(sets, search.puzzle.names) }
  require is_packing(palettes, sets, search.bins.size, search.capacity)
  claim can_finish(search.puzzle, [])

  solution = Solution { palettes }
  prove every i, item in search.items {
    every bin, colors in palettes {
      if every shade in sets[item.first_set] { colors.has(shade) } {
        solution.takes(search.puzzle, bin, search.puzzle.items[i])
      }
    }
  }

  prove every i, item in search.puzzle.items {
    any bin in 0..palettes.size { solution.takes(search.puzzle, bin, item) }
  } by {
    prove any colors in palettes {
      every shade in sets[search.items[i].first_set] { colors.has(shade) }
    }
  }

  prove solution.follows(search.puzzle, [])
  unfold can_finish(search.puzzle, [])
}
