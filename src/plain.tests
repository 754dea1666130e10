// The search as it was first written, a pixel at a time and with nothing skipped. It's the model
// that the fast code has to match exactly, so keep the two apart.
import ./color { Color, Pixel }
import ./job { Job }
import ./layout { Layout, Score }
import ./packing
import ./palette { Palette }
import ./planning { Unsatisfied }
import ./refine { Refined }
import ./sheet { Edge }

fn pixels(job: Job, at: Size) -> [Pixel] { job.sheet.pixels(at) }
fn upto(count: Size) -> List<Size> { List.filled_by(count, at => Size(at)) }

fn opaque(all: [Pixel]) -> List<Color> {
  all.filter_map(pixel => if pixel == color.transparent { none } else { Color(pixel) })
}

fn colors_of(job: Job, tiles: [Size]) -> List<Color> {
  tiles.flat_map(at => opaque(pixels(job, at)))
}

fn pins_of(job: Job, tiles: [Size]) -> List<Color> {
  Set.of(colors_of(job, tiles).filter(shade => job.locks.colors.has(shade))).keys().sorted()
}

fn members(choices: [u8], number: Int) -> List<Size> {
  upto(choices.size).filter(at => choices[at] == number)
}

fn channels(shade: Pixel) -> [Int; 3] { [color.red(shade), color.green(shade), color.blue(shade)] }

// Tries each of a display's levels, from the highest.
pub fn nearest_level(depth: Int, wanted: F64) -> u8 {
  top = 2.pow(depth) - 1
  shown = upto(top + 1).map(level => (F64(level) * 255.0 / F64(top)).round()).reversed()
  nearest = shown.min_by(value => (value - wanted).abs()) else panic("there are levels")
  u8(nearest.to_int() else panic("it's a number"))
}

// Adds up colors.
data Total { count: Int = 0, sums: [Int; 3] = [0; 3] }

fn Total.add(edit self, shade: Color) {
  @count += 1
  for c, channel in channels(shade) { @sums[c] += channel }
}

fn Total.of(colors: [Color]) -> Total {
  var total = Total {}
  for shade in colors { total.add(shade) }
  total
}

fn Total.mean(self, depth: Int = 8) -> Color? {
  if @count == 0 { return none }
  rounded = @sums.map(sum => if depth == 8 {
    u8((sum + @count / 2) / @count)
  } else {
    nearest_level(depth, F64(sum) / F64(@count))
  })

  color.rgb(rounded[0], rounded[1], rounded[2])
}

// The colors whose channel is at most `level` go below the cut.
data Cut { channel: Int, level: Int, gain: F64 }

fn best_cut(colors: [Color], depth: Int) -> Cut? {
  var best: Cut? = none
  all = Total.of(colors)
  for channel in reverse 0..3 {
    sorted = colors.sorted_by(shade => channels(shade)[channel])
    var below = Total {}
    for i in 1..sorted.size {
      below.add(sorted[i - 1])
      (level, next) = (channels(sorted[i - 1])[channel], channels(sorted[i])[channel])
      if level == next { continue }
      if depth < 8 and nearest_level(depth, F64(level)) == nearest_level(depth, F64(next)) {
        continue
      }

      (in_a, in_b) = (F64(below.count), F64(all.count - below.count))
      gap = List.filled_by(
        3,
        c => F64(below.sums[c]) / in_a - F64(all.sums[c] - below.sums[c]) / in_b,
      )
      apart = 3.0 * gap[0] * gap[0] + 4.0 * gap[1] * gap[1] + 2.0 * gap[2] * gap[2]
      gain = apart * in_a * in_b / (in_a + in_b)
      if gain > (best?.gain else 0.0) { best = Cut { channel, level, gain } }
    }
  }

  best
}

fn quantize(colors: [Color], count: Size, depth: Int) -> List<Color> {
  if count == 0 { return [] }
  var groups: List<List<Color>> = [copy colors], cuts: List<Cut?> = [best_cut(colors, depth)]
  while groups.size < count {
    at = cuts.find_max_by(cut => cut?.gain else 0.0) else break
    cut = cuts[at] else break
    above = groups[at].filter(shade => channels(shade)[cut.channel] > cut.level)
    groups[at].retain(shade => channels(shade)[cut.channel] <= cut.level)
    cuts[at] = best_cut(groups[at], depth)
    cuts.push(best_cut(above, depth))
    groups.push(above)
  }

  groups.filter_map(group => Total.of(group).mean(depth))
}

pub fn fit(all: [Pixel], count: Size, pins: [Color] = [], depth: Int = 8) -> Palette {
  colors = opaque(all)
  first =
    copy pins + quantize(colors.filter(shade => not pins.has(shade)), count - pins.size, depth)
  if first.is_empty() { return [0] }
  var fitted: Palette = first
  for _ in 0..3 {
    var totals = List.filled(fitted.size, Total {})
    for shade in colors { totals[palette.nearest(fitted, shade)].add(shade) }
    for slot in pins.size..fitted.size { fitted[slot] = totals[slot].mean(depth) else fitted[slot] }
  }

  palette.tidied(fitted)
}

fn fit_tiles(job: Job, tiles: [Size], pins: [Color], depth: Int = 8) -> Palette {
  fit(tiles.flat_map(at => copy pixels(job, at)), job.capacity(), pins, depth)
}

fn fit_with_pins(job: Job, tiles: [Size]) -> Palette { fit_tiles(job, tiles, pins_of(job, tiles)) }

fn group_by_color(job: Job, tiles: [Size], count: Size) -> List<u8> {
  means: List<Pixel> = tiles.map(at => Total.of(colors_of(job, [at])).mean() else color.transparent)
  Coat.of(means, fit(means, count)).slots
}

// A tile as it looks in one palette.
data Coat { slots: List<u8>, shown: List<Color>, color_error: Int }

fn Coat.of(all: [Pixel], colors: Palette, stand_in: [Color] = []) -> Coat {
  var slots = List.filled(all.size, u8(0)), color_error = 0
  for i, pixel in all {
    if pixel == color.transparent { continue }
    slots[i] = palette.nearest(colors, stand_in.get(i) else pixel)
    color_error += color.distance(pixel, colors[slots[i]])
  }

  Coat { shown: slots.map(slot => colors[slot]), slots, color_error }
}

fn coats_of(job: Job, layout: Layout) -> List<Coat> {
  upto(layout.choices.size).map(at => {
    Coat.of(pixels(job, at), layout.palettes[layout.choices[at]], layout.stand_in(at))
  })
}

fn error_of(job: Job, at: Size, colors: Palette) -> Int {
  Coat.of(pixels(job, at), colors).color_error
}

// Two opaque pixels that touch, and the original's step from the other tile's to this one's.
data Pair { here: Int, other: Size, there: Int, step: color.Shift }

fn pairs_of(job: Job, at: Size) -> List<Pair> {
  var pairs = List<Pair>()
  for edge in Edge.all {
    other = job.sheet.neighbor(at, edge) else continue
    job.sheet.each_pair(edge, (here, there) => {
      (to, from) = (pixels(job, at)[here], pixels(job, other)[there])
      if to == color.transparent or from == color.transparent { return }
      pairs.push(Pair { here, other, there, step: color.shift(from, to) })
    })
  }

  pairs
}

fn tile_score(job: Job, coats: [Coat], at: Size, coat: Coat) -> Score {
  seam_error = pairs_of(job, at).sum(pair => {
    color.shift(coats[pair.other].shown[pair.there], coat.shown[pair.here])
      .minus(pair.step)
      .strength()
  })

  penalty = coat.color_error + job.seam_weight * seam_error
  Score { color_error: coat.color_error, seam_error, penalty }
}

pub fn tile_scores(job: Job, layout: Layout) -> List<Score> {
  coats = coats_of(job, layout)
  upto(coats.size).map(at => tile_score(job, coats, at, coats[at]))
}

// Each seam is in the scores of two tiles.
pub fn penalty_of(job: Job, layout: Layout) -> Int {
  tile_scores(job, layout).sum(score => score.penalty + score.color_error) / 2
}

pub fn reassign(job: Job, layout: Layout) -> List<u8> {
  var coats = coats_of(job, layout), choices = layout.choices
  for half in 0..2 {
    for at in 0..coats.size {
      tile = job.sheet.tile(at)
      if (tile.column + tile.row) % 2 != half { continue }
      var lowest = tile_score(job, coats, at, coats[at]).penalty
      needs = pins_of(job, [at])
      for number, colors in layout.palettes {
        coat = Coat.of(pixels(job, at), colors)
        if coat.color_error >= lowest or not needs.all(shade => colors.has(shade)) { continue }
        penalty = tile_score(job, coats, at, coat).penalty
        if penalty < lowest {
          (coats[at], choices[at], lowest) = (coat, u8(number), penalty)
        }
      }
    }
  }

  choices
}

// `links` counts the pairs with each palette and slot on their other side.
data Pulls { pixels: Total = Total {}, steps: [Int; 3] = [0; 3], links: Map<(u8, u8), Int> = Map() }

pub fn refit(job: Job, layout: Layout, depth: Int) -> Layout {
  (coats, choices) = (coats_of(job, layout), layout.choices)
  var pulls = layout.palettes.map(colors => List.filled(colors.size, Pulls {}))
  for at, coat in coats {
    for i, pixel in pixels(job, at) {
      if pixel != color.transparent { pulls[choices[at]][coat.slots[i]].pixels.add(pixel) }
    }

    for pair in pairs_of(job, at) {
      across = (choices[pair.other], coats[pair.other].slots[pair.there])
      if across == (choices[at], coat.slots[pair.here]) { continue }
      edit on_slot = pulls[choices[at]][coat.slots[pair.here]]
      for c, step in [pair.step.red, pair.step.green, pair.step.blue] { on_slot.steps[c] += step }
      on_slot.links.increment(across)
    }
  }

  pins = upto(pulls.size).map(number => pins_of(job, members(choices, number)))
  var points = layout.palettes.map(colors => colors.map(shade => channels(shade).map(c => F64(c))))
  for _ in 0..8 {
    for number, slots in pulls {
      for slot, on_slot in slots {
        if on_slot.pixels.count == 0 or pins[number].has(layout.palettes[number][slot]) { continue }
        for c in 0..3 {
          var sum = F64(on_slot.pixels.sums[c] + job.seam_weight * on_slot.steps[c])
          var weight = F64(on_slot.pixels.count)
          for (other, other_slot), pairs in on_slot.links {
            sum += F64(job.seam_weight * pairs) * points[other][other_slot][c]
            weight += F64(job.seam_weight * pairs)
          }

          mean = (sum / weight).clamp(0.0, 255.0)
          points[number][slot][c] = if depth == 8 { mean } else { F64(nearest_level(depth, mean)) }
        }
      }
    }
  }

  palettes = upto(pulls.size).map(number => {
    used = upto(pulls[number].size).filter(slot => pulls[number][slot].pixels.count > 0)
    palette.tidied(used.map(slot => {
      rounded = points[number][slot].map(c => u8(c.round().to_int() else panic("it's a number")))
      color.rgb(rounded[0], rounded[1], rounded[2])
    }))
  })

  Layout { palettes, choices }
}

fn has_room(job: Job, choices: [u8], number: Int, at: Size) -> Bool {
  pins_of(job, [at]).is_empty()
    or pins_of(job, members(choices, number) + [at]).size <= job.capacity()
}

pub fn rehome(job: Job, layout: Layout, replaced: [Size]) -> List<u8> {
  var choices = layout.choices
  for at, choice in layout.choices {
    if not replaced.has(choice) { continue }
    var best = choice, lowest = error_of(job, at, layout.palettes[choice])
    for number, colors in layout.palettes {
      error = error_of(job, at, colors)
      if error < lowest and has_room(job, layout.choices, number, at) {
        (best, lowest) = (u8(number), error)
      }
    }

    if has_room(job, choices, best, at) { choices[at] = best }
  }

  choices
}

pub fn regroup(job: Job, layout: Layout, replaced: [Size]) -> Layout {
  choices = rehome(job, layout, replaced)
  palettes = upto(job.palette_count).map(number => {
    (tiles, current) = (members(choices, number), layout.palettes[number])
    has_pins = pins_of(job, tiles).all(pin => current.has(pin))
    if has_pins and not replaced.has(number) { current } else { fit_with_pins(job, tiles) }
  })

  Layout { palettes, choices }
}

pub fn rebuild(job: Job, layout: Layout) -> Layout {
  palettes = upto(job.palette_count).map(number => {
    (tiles, current) = (members(layout.choices, number), layout.palettes[number])
    fresh = fit_tiles(job, tiles, pins_of(job, tiles), job.depth)
    gain = tiles.sum(at => error_of(job, at, current) - error_of(job, at, fresh))
    if gain > 0 { fresh } else { current }
  })

  Layout { palettes, choices: layout.choices }
}

pub fn split(job: Job, layout: Layout, strained_rank: Size, spare_rank: Size) -> Layout {
  var errors = List.filled(job.palette_count, 0), losses = List.filled(job.palette_count, 0)
  for at, choice in layout.choices {
    var others = layout.palettes.map(colors => error_of(job, at, colors))
    own = others.remove(choice)
    errors[choice] += own
    losses[choice] += (others.min() else panic("there are two palettes")) - own
  }

  numbers = upto(job.palette_count)
  strained = numbers.sorted_by(number => -errors[number])[strained_rank]
  spare =
    numbers.filter(number => number != strained).sorted_by(number => losses[number])[spare_rank]
  tiles = members(layout.choices, strained)
  halves = group_by_color(job, tiles, 2)
  var changed = layout
  changed.palettes[strained] = fit_with_pins(job, members(halves, 0).map(i => tiles[i]))
  changed.palettes[spare] = fit_with_pins(job, members(halves, 1).map(i => tiles[i]))
  regroup(job, changed, [strained, spare])
}

pub fn first_plan(job: Job) -> Layout fails Unsatisfied {
  (tiles, numbers) = (upto(job.sheet.tile_count()), upto(job.palette_count))
  if exact_choices(job) is some(choices) {
    palettes = numbers.map(n => palette.tidied(Set.of(colors_of(job, members(choices, n))).keys()))
    return Layout { palettes, choices }
  }

  needs = tiles.map(at => pins_of(job, [at]))

  // Here each tile has a set of its own.
  choices = packing.pack(needs, job.palette_count, job.capacity(), 1_000_000_000) catch e {
    fail Unsatisfied { tile: e.set, reason: e.reason }
  }

  groups = group_by_color(job, tiles, job.palette_count)
  fitted = numbers.map(number => fit_tiles(job, members(groups, number), []))
  regroup(job, Layout { palettes: fitted, choices }, numbers)
}

fn exact_choices(job: Job) -> List<u8>? {
  colors = upto(job.sheet.tile_count()).map(at => Set.of(colors_of(job, [at])).keys().sorted())
  packing.pack(colors, job.palette_count, job.capacity(), 100_000_000) catch _ { return none }
}

fn alternate(job: Job, layout: Layout, depth: Int) -> Layout {
  refit(job, Layout { palettes: layout.palettes, choices: reassign(job, layout) }, depth)
}

pub fn refine(job: Job, start: Layout, max_rounds: Size) -> Refined {
  splits = [(0, 0), (1, 0), (0, 1), (2, 0), (1, 1), (3, 0), (2, 1), (0, 2)].filter(
    ranks => ranks.0 < job.palette_count and ranks.1 < job.palette_count - 1
  )
  var best = start, lowest = penalty_of(job, start), rounds_tried: Size = 0
  var penalties: List<Int> = [lowest], turn = 0, failures = 0
  while rounds_tried < max_rounds and lowest > 0 and failures < 3 + splits.size {
    var proposed = match turn {
      0 => best
      1 => rebuild(job, best)
      2 => regroup(job, best, upto(job.palette_count))
      else => split(job, best, splits[turn - 3].0, splits[turn - 3].1)
    }

    if turn >= 2 and job.depth < 8 {
      for depth in [8, 8, 8, 8, job.depth] { proposed = alternate(job, proposed, depth) }
      proposed = rebuild(job, proposed)
    }

    for _ in 0..if turn == 0 { 1 } else { 4 } { proposed = alternate(job, proposed, job.depth) }

    penalty = penalty_of(job, proposed)
    rounds_tried += 1
    failures += 1
    if penalty >= lowest - lowest / 200 { turn = (turn + 1) % (3 + splits.size) }
    if penalty < lowest {
      (best, lowest, failures) = (proposed, penalty, 0)
      penalties.push(penalty)
    }
  }

  Refined { layout: best, penalties, rounds_tried }
}
