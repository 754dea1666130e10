// Palettes that are being lined up, so that the colors of a stored tile have the same indices in
// each. A *ramp* is the colors that a palette has been given, and each of those is on a *rung*. The
// colors on one rung have one index. Where a ramp skips an index, its palette gets a filler.
import ./color { Color }
import ./palette { ColorCount, Palette }

// The colors that the palettes may have, from dark to light.
pub type Pool { colors: List<Color>, ids: Map<Color, ColorId> }

// A color's number in the pool, so a darker color has a lower one.
pub type ColorId = Size

// Each channel of a filler has one of about this many values.
const filler_values = 16

// The fillers are made of the art's own channel values, so a display that can show the art can show
// them too.
pub fn Pool.new(take art: Set<Color>) -> Pool {
  var all = art
  used = Set.of(all.keys().flat_map(shade => List.filled_by(3, c => u8.wrap(shade >> (8 * c)))))
    .keys()
    .sorted()
  values = used.chunks(max(used.size.ceil_div(filler_values), 1)).map(part => part[0]) + [0, 255]
  for red in values {
    for green in values {
      for blue in values { _ = all.add(color.rgb(red, green, blue)) }
    }
  }

  colors = palette.dark_to_light(all.keys())
  Pool { ids: Map.of_pairs(List.filled_by(colors.size, i => (colors[i], ColorId(i)))), colors }
}

pub fn Pool.id_of(self, shade: Color) -> ColorId { @ids[shade] }

// A motif's colors, from dark to light.
pub type Look = List<ColorId>

// A look, and a ramp that has its colors.
pub data Seat { look: Look, ramp: Size }

data Step { id: ColorId, rung: Size }

// `indices` has the lowest index that each rung can have.
pub type Ramps { capacity: ColorCount, all: List<List<Step>> = [], indices: List<Int> = [] }

pub fn Ramps.new(capacity: ColorCount) -> Ramps { Ramps { capacity } }

pub fn Ramps.count(self) -> Size { @all.size }

pub fn Ramps.step_count(self) -> Int { @all.sum(steps => steps.size) }

fn Ramps.rung_of(self, ramp: Size, id: ColorId) -> Size? {
  steps = @all[ramp]
  step = try steps.get(steps.partition_point(step => step.id < id))
  if step.id == id { step.rung } else { none }
}

// How many of a look's colors a ramp has.
pub fn Ramps.overlap(self, ramp: Size, look: [ColorId]) -> Size {
  look.count(id => @rung_of(ramp, id) is not none)
}

// Whether a ramp has a look's colors on the same rungs as the leader's.
pub fn Ramps.lines_up(self, ramp: Size, look: [ColorId], leader: Seat) -> Bool {
  every i, id in look { @rung_of(ramp, id) == @rung_of(leader.ramp, leader.look[i]) }
}

// Gives a seat's ramp its colors, on the same rungs as any leader's. The ramp may be the next new
// one. It returns none if no palettes could then be lined up.
pub fn Ramps.seated(self, seat: Seat, leader: Seat?) -> Ramps? {
  var ramps = copy self
  if seat.ramp == @count() { ramps.all.push([]) }
  for i, id in seat.look {
    rung = ramps.rung_of(seat.ramp, id) else ramps.add(seat.ramp, id)
    if leader is some(other) {
      wanted = ramps.rung_of(other.ramp, other.look[i]) else panic("a leader is seated")
      if not ramps.join(rung, wanted) { return none }
    }
  }

  if ramps.lift() { ramps } else { none }
}

// Returns the color's new rung.
fn Ramps.add(edit self, ramp: Size, id: ColorId) -> Size {
  rung = @indices.size
  @all[ramp].insert(@all[ramp].partition_point(step => step.id < id), Step { id, rung })
  @indices.push(0)
  rung
}

// Moves one rung's colors to another. It returns false if a ramp has colors on both.
fn Ramps.join(edit self, left: Size, kept: Size) -> Bool {
  if left == kept { return true }
  @indices[kept] = max(@indices[kept], @indices[left])
  for edit steps in @all {
    at = steps.find_where(step => step.rung == left) else continue
    if steps.any(step => step.rung == kept) { return false }
    steps[at].rung = kept
  }

  true
}

// Raises the indices until each ramp's go up, and skip no more than the pool has fillers for. It
// returns false if they can't.
fn Ramps.lift(edit self) -> Bool {
  loop {
    before = @indices.sum()
    for steps in @all {
      for i in 1..steps.size {
        (dark, light) = (steps[i - 1], steps[i])
        @indices[light.rung] = max(@indices[light.rung], @indices[dark.rung] + 1)
        @indices[dark.rung] = max(@indices[dark.rung], @indices[light.rung] - (light.id - dark.id))
      }

      if steps.any(step => @indices[step.rung] > min(step.id, @capacity - 1)) { return false }
    }

    if @indices.sum() == before { return true }
  }
}

// The fillers are spread evenly between the colors on either side of them.
pub fn Ramps.palette_of(self, ramp: Size, pool: Pool) -> Palette {
  var colors = List<Color>(), last = -1
  for step in @all[ramp] {
    count = @indices[step.rung] + 1 - colors.size
    for i in 1..=count {
      colors.push(pool.colors[last + (step.id - last) * i / count])
    }

    last = step.id
  }

  palette.tidied(colors)
}
