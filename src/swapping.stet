// A second search, for when backtracking gives up. Backtracking is slow to undo an early mistake if
// the bins have many colors in common, and each of its steps is slow if there are many bins. This
// forces each homeless item into a bin, and drops the colors that are least needed there. It can't
// show that there's no packing.
part of packing

import random

// An item's nearest bin may be the wrong one every time, so now and then it goes to any bin.
// That spoils a good bin, and the more bins there are, the longer they take to settle again.
const turns_for_each_bin = 16

// Goes on from the bins as they are, and returns whether every item has a home.
fn Search.swap_until_packed(edit self, max_work: Int) -> Bool {
  @work_left = max_work

  // An item counts for more each time that it's homeless, so the same few don't keep losing.
  var weights = List.filled(@items.size, 1), rng = random.new(0)
  while @items.any(item => item.homes == 0) {
    @work_left -= @items.size
    for item in 0..@items.size {
      if @items[item].homes > 0 { continue }
      if @work_left < 0 { return false }
      weights[item] += 1
      is_stuck = weights[item] % (turns_for_each_bin * @bins.size) == 0
      bin = if is_stuck { rng.below(@bins.size) } else { @nearest_bin(item, edit rng) }
      @force_in(item, bin, weights)
    }
  }

  true
}

// Returns one of the bins that need the fewest colors added and dropped, to hold an item.
fn Search.nearest_bin(edit self, item: Size, edit rng: random.Rng) -> Size {
  @work_left -= @bins.size
  var ranks = List<(Int, u64)>()
  for bin, missing in @items[item].missing {
    dropped = max(@bins[bin].size + missing - @capacity, 0)
    ranks.push((dropped + missing, rng.next()))
  }

  ranks.find_min_by(rank => rank) else panic("there's a bin")
}

// Leaves the bin with all of the item's colors, and within its capacity.
fn Search.force_in(edit self, item: Size, bin: Size, weights: [Int]) {
  require item < @items.size, bin < @bins.size

  _ = @put_in(item, bin)
  excess = @bins[bin].size - @capacity
  if excess <= 0 { return }
  @work_left -= @bins[bin].keys().sum(id => @items_with[id].size)
  others = @bins[bin].difference(Set.of(@items[item].colors)).keys()
  losses = others.map(id => (@loss_without(id, bin, weights), id))
  for (_, id) in losses.sorted()[..excess] {
    if not @bins[bin].has(id) { panic("each of the bin's colors is listed once") }
    @remove_color(id, bin)
  }
}

// Adds up the weights of the items that would be homeless if a bin dropped a color.
fn Search.loss_without(self, id: Size, bin: Size, weights: [Int]) -> Int {
  @items_with[id].sum(holder => {
    if @items[holder].homes == 1 and @items[holder].missing[bin] == 0 { weights[holder] } else { 0 }
  })
}
