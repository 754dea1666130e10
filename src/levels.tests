import ./color { Color }

fn plain_levels(colors: [Swatch]) -> List<Total> {
  var levels = List.filled(3 * 256, Total {})
  for swatch in colors {
    shade = Color(swatch & 0xff_ffff)
    for channel, level in [color.blue(shade), color.green(shade), color.red(shade)] {
      levels[256 * channel + level].add(Total.of(shade, swatch >> 24))
    }
  }

  levels
}

test "each swatch is added at its three levels" (colors: List<Swatch>) {
  expect of(colors) == plain_levels(colors)
}

test "the largest sums don't run into each other" {
  colors = List.filled(700, each(Swatch(0xffff_00ff), 0xff00_ff00, 0x80ff_00ff))
  expect of(colors) == plain_levels(colors)
}
