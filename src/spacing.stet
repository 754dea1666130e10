// Brings a layout to the display's colors while its tiles keep their indices. Rounding each color
// by itself can make two of a palette's the same, or swap them. That would shift the indices of
// every stored tile that the palette shares with others, so here such a color goes to another level
// nearby.
import parallel
import ./color { Color }
import ./gamut { Depth }
import ./job { Job }
import ./layout { Layout }
import ./merging
import ./palette { Palette }
import ./survey

// The layout has to follow the rules of any --share. It returns none if the display has too few
// colors near those of some palette.
pub fn respaced(job: Job, layout: Layout) -> Layout? {
  claim if result is some(own) { own.suits(job.depth) }

  looks = merging.shared_looks(job, layout)
  var is_shared = List.filled(layout.palettes.size, false)
  for at, colors in looks {
    if not colors.is_empty() { is_shared[layout.choices[at]] = true }
  }

  pulls = survey.pulls_of(job, layout)
  var moved = copy layout.palettes
  for number, colors in layout.palettes {
    counts = pulls.totals[pulls.first_slots[number]..][..colors.size].map(total => total.count())
    if is_shared[number] { moved[number] = try spaced(job, colors, counts) }
  }

  palettes = moved.map(colors => palette.rounded(colors, job.depth))
  var stand_ins = parallel.filled_by(looks.size, at => {
    number = layout.choices[at]
    if looks[at].is_empty() { return ties_rounded_up(job, at, palettes[number]) }
    looks[at].map(shade => palettes[number][palette.nearest(layout.palettes[number], shade)])
  })

  if stand_ins.all(colors => colors.is_empty()) { stand_ins.clear() }
  Layout { palettes, choices: layout.choices, stand_ins }
}

// A color that's halfway between two levels is rounded up. But if the palette has both, it would be
// painted in the darker, and lost in another shade. This returns a stand-in if that's so for a
// tile.
fn ties_rounded_up(job: Job, at: Size, colors: Palette) -> List<Color> {
  is_misled = job.sheet.colors(at).any(shade => {
    rounded_or_nearest(shade, colors, job.depth) != colors[palette.nearest(colors, shade)]
  })

  if not is_misled { return [] }

  // A transparent pixel's stand-in is never shown.
  job.sheet.pixels(at).map(pixel => rounded_or_nearest(Color.of(pixel) else 0, colors, job.depth))
}

fn rounded_or_nearest(shade: Color, colors: Palette, depth: Depth) -> Color {
  rounded = gamut.nearest(depth, shade)
  if colors.has(rounded) { rounded } else { colors[palette.nearest(colors, shade)] }
}

// A palette's first few colors, with their color error and how many aren't simply rounded.
data Beginning { colors: List<Color>, cost: (Int, Int) }

// Returns a color for each of a palette's, still from dark to light, with the least color error.
// `counts` has how many pixels each is used for. If plain rounding will do, that's the result.
fn spaced(job: Job, colors: Palette, counts: [Int]) -> Palette? {
  var best: List<Beginning> = [Beginning { colors: [], cost: (0, 0) }]
  for slot, shade in colors {
    plain = gamut.nearest(job.depth, shade)
    options: List<Color> = if job.locks.colors.has(shade) {
      [plain]
    } else {
      colors_around(plain, job.depth)
    }

    best = options.filter_map(option => {
      darker =
        best.filter(own => own.colors.last() is not some(last) or palette.is_darker(last, option))
      before = try darker.min_by(own => own.cost)
      error = counts[slot] * color.distance(shade, option)
      some(Beginning {
        colors: before.colors + [option],
        cost: (before.cost.0 + error, before.cost.1 + Int(option != plain)),
      })
    })
  }

  (try best.min_by(own => own.cost)).colors
}

// Returns those that are within a level in each channel, of a color that the display can show.
fn colors_around(shade: Color, depth: Depth) -> List<Color> {
  step = 255 / ((1 << depth) - 1)
  [reds, greens, blues] = [color.red(shade), color.green(shade), color.blue(shade)].map(value => {
    [Int(value), value - step, value + step]
      .filter(near => 0 <= near <= 255)
      .map(near => gamut.nearest_level(depth, 2 * near))
  }) else panic("there are three channels")

  reds.flat_map(red => greens.flat_map(green => blues.map(blue => color.rgb(red, green, blue))))
}
