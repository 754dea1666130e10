// Looks for palettes that keep recolored art exactly, with one stored tile for each drawing.
//
// An attempt seats the drawings in turn, starting with those whose colors show most plainly which
// ramps they belong to. It never takes a choice back. If it's stuck, the next attempt gets to that
// drawing sooner, and has other habits.
import parallel
import random
import ./drawings { Album }
import ./job { Job }
import ./layout { Layout, PaletteCount }
import ./palette { ColorCount }
import ./ramps { Look, Pool, Ramps, Seat }

// As in planning.stet, the limits are counts. Work counts the colors that are looked up or copied.
const attempts_at_first = 256
const work_at_first = 20_000_000
const most_work = 400_000_000

// No tile may have more colors than a palette holds. It returns none if no picture is recolored, or
// if the search gives up. A picture may still have more drawings than it may store.
pub fn plan_for(job: Job) -> Layout? {
  shared = try job.sharing
  if not shared.is_over_limit() { return none }
  albums = parallel.filled_by(job.sheet.frames.size, picture => Album.of(job, shared, picture))
  if not albums.any(album => album.is_recolored()) { return none }

  pool = Pool(Set.of(albums.flat_map(album => album.colors.join([]))))
  var items = List<Item>(), numbers = Map<(Size, List<Look>), Size>()
  var sources = albums.map(album => List.filled(album.colors.size, (Size(0), Size(0))))
  for picture, album in albums {
    for motifs in album.drawings {
      own = motifs.map(motif => album.colors[motif].map(shade => pool.id_of(shade)))
      looks = Set.of(own).keys().sorted()

      // A drawing with one look needs no spare stored tiles, so it's the same puzzle in any
      // picture.
      number = numbers.get_or_insert((if looks.size == 1 { 0 } else { picture }, looks), items.size)
      for i, motif in motifs {
        sources[picture][motif] = (number, looks.partition_point(look => look < own[i]))
      }

      if number == items.size { items.push(Item { picture, looks, count: 0 }) }
      items[number].count += 1
    }
  }

  spare_stored = albums.map(album => album.spare_stored)
  puzzle = Puzzle { items, spare_stored, palette_count: job.palette_count }
  found = try puzzle.solve(job.capacity())
  Layout {
    palettes: List.filled_by(job.palette_count, ramp => {
      if ramp < found.ramps.count() { found.ramps.palette_of(ramp, pool) } else { [0] }
    }),
    choices: List
      .filled_by(albums.size, picture => {
        shared.pictures[picture].motifs.entries.map(entry => {
          (item, look) = sources[picture][entry.number]
          u8(found.choices[item][look])
        })
      })
      .join([]),
  }
}

// Some of a picture's drawings, which all have the same looks.
data Item { picture: Size, looks: List<Look>, count: Size }

data Puzzle { items: List<Item>, spare_stored: List<Size>, palette_count: PaletteCount }

// Short ramps leave the least room for mistakes, so it starts with those, and tries less hard as
// they grow. So whatever it finds for small palettes, it finds for any larger ones too.
fn Puzzle.solve(self, capacity: ColorCount) -> Attempt? {
  widest = @items.flat_map(item => item.looks.map(look => look.size)).max() else 0
  var work = 0
  for tries, length in List.filled_by(capacity + 1 - max(widest, 1), i => max(widest, 1) + i) {
    var troubles = List.filled(@items.size, 0)
    end = work + work_at_first / (tries + 1)
    for turn in 0..attempts_at_first.ceil_div(tries + 1) {
      var attempt = Attempt(self, length, turn, most_work - work)
      stuck = attempt.run(self, troubles) else return attempt
      troubles[stuck] += 1
      work = most_work - attempt.work_left
      if work > most_work { return none }
      if work > end { break }
    }
  }

  none
}

// `choices` has a ramp for each look of the items that are seated.
type Attempt {
  ramps: Ramps,
  choices: List<List<Size>>,
  spare_stored: List<Size>,
  work_left: Int,
  rng: random.Rng,
  habits: Habits,
}

// These are in quarters of the cost of adding a color to a ramp.
data Habits { new_ramp_discount: Int, storing_cost: Int, width_bonus: Int, noise: Int }

fn Attempt.new(puzzle: Puzzle, length: ColorCount, turn: Size, work_left: Int) -> Attempt {
  Attempt {
    ramps: Ramps(length),
    choices: List.filled(puzzle.items.size, []),
    spare_stored: puzzle.spare_stored,
    work_left,
    rng: random.stream(length, turn),
    habits: Habits {
      new_ramp_discount: [6, 2, 1024][turn % 3],
      storing_cost: [4096, 3][turn % 2],
      width_bonus: [256, 256, 0, 0][turn % 4],
      noise: [1, 1, 2, 6, 12][min(turn / 6, 4)],
    },
  }
}

// Returns the item that it's stuck on, or none if all are seated.
fn Attempt.run(edit self, puzzle: Puzzle, troubles: [Int]) -> Size? {
  var pending = List.filled_by(puzzle.items.size, number => Size(number))
  loop {
    var waiting = List<Size>(), best = (Int.min_value(), 0, Size(0))
    for number in pending {
      looks = puzzle.items[number].looks[..]
      @work_left -= looks.size * (looks[0].size + 1) * (@ramps.count() + 1)
      if @choices_as_they_are(looks) is some(choices) {
        @choices[number] = choices
        continue
      }

      urgency = 4 * (looks.sum(look => @certainty(look)) + troubles[number])
        + @habits.width_bonus * looks[0].size
        + @noise()
      rank = (urgency, looks.size * looks[0].size, waiting.size)
      if (rank.0, rank.1) > (best.0, best.1) { best = rank }
      waiting.push(number)
    }

    if waiting.is_empty() { return none }
    next = waiting.remove(best.2)
    @choices[next] = @seat_item(puzzle, puzzle.items[next]) else return next
    pending = waiting
  }
}

fn Attempt.noise(edit self) -> Int { @rng.below(@habits.noise) }

// How many more of a look's colors its likeliest ramp has than the next.
fn Attempt.certainty(self, look: Look) -> Int {
  var most = 0, next = 0
  for ramp in 0..@ramps.count() {
    overlap = @ramps.overlap(ramp, look)
    (most, next) = (max(most, overlap), max(next, min(most, overlap)))
  }

  most - next
}

fn Attempt.ramp_beside(self, look: Look, leader: Seat) -> Size? {
  for ramp in 0..@ramps.count() {
    if @ramps.lines_up(ramp, look, leader) { return ramp }
  }

  none
}

// Returns a ramp for each look, if they already line up for one stored tile.
fn Attempt.choices_as_they_are(self, looks: [Look]) -> List<Size>? {
  for ramp in 0..@ramps.count() {
    if @ramps.overlap(ramp, looks[0]) < looks[0].size { continue }
    leader = Seat { look: looks[0], ramp }
    found = looks.filter_map(look => @ramp_beside(look, leader))
    if found.size == looks.size { return found }
  }

  none
}

// Returns a ramp for each of the item's looks. Each stored tile that it takes has a leader, which
// is the first seat to use it.
fn Attempt.seat_item(edit self, puzzle: Puzzle, item: Item) -> List<Size>? {
  var order = List.filled_by(item.looks.size, i => Size(i))
  @rng.shuffle(edit order)
  var choices = List.filled(order.size, Size(0)), leaders = List<Seat>()
  for i in order.sorted_by(i => -@certainty(item.looks[i])) {
    can_lead = leaders.is_empty() or @spare_stored[item.picture] >= item.count
    option = try @seat(puzzle, item.looks[i], leaders, can_lead)
    choices[i] = option.ramp
    if option.leader < leaders.size { continue }
    if not leaders.is_empty() { @spare_stored[item.picture] -= item.count }
    leaders.push(Seat { look: item.looks[i], ramp: option.ramp })
  }

  choices
}

// A `leader` past the last one means a new stored tile.
data Option { ramp: Size, leader: Size, cost: Int }

// Takes the cheapest option that the ramps allow.
fn Attempt.seat(edit self, puzzle: Puzzle, look: Look, leaders: [Seat], can_lead: Bool) -> Option? {
  @work_left -= (look.size + 1) * (@ramps.count() + 1) * (leaders.size + 1)
  for leader, seat in leaders {
    if @ramp_beside(look, seat) is some(ramp) { return Option { ramp, leader, cost: 0 } }
  }

  var options = List<Option>()
  for ramp in 0..min(@ramps.count() + 1, puzzle.palette_count) {
    cost = if ramp < @ramps.count() {
      4 * (look.size - @ramps.overlap(ramp, look))
    } else {
      max(4 * look.size - @habits.new_ramp_discount, 2)
    }

    for leader in 0..leaders.size + Int(can_lead) {
      extra = if leader == leaders.size { @habits.storing_cost } else { 0 }
      options.push(Option { ramp, leader, cost: cost + extra + @noise() })
    }
  }

  @rng.shuffle(edit options)
  for option in options.sorted_by(option => option.cost) {
    @work_left -= @ramps.step_count() + 16 * @ramps.count()
    if @work_left < 0 { return none }
    @ramps = @ramps.seated(Seat { look: copy look, ramp: option.ramp }, leaders.get(option.leader))
      else continue
    return option
  }

  none
}
