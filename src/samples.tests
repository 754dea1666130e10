// Pictures for other tests.
import random
import ./color { Color, Pixel }
import ./display { EntryCount, Format }
import ./gamut { Depth }
import ./job { Job }
import ./layout { Layout, PaletteCount, SeamWeight }
import ./locks { Locks }
import ./picture { Picture, Side }
import ./sharing { Sharing, TileLimit }
import ./sheet { Sheet, TileSize }

pub fn sheet_of(tile_size: TileSize, pictures: [Picture], band_rows: Side? = none) -> Sheet {
  Sheet(tile_size, pictures.map(picture => sheet.cut(picture, tile_size)), band_rows)
}

pub fn job_of(
  tile_size: TileSize,
  pictures: [Picture],
  palette_count: PaletteCount,
  entries: EntryCount,
  seam_weight: SeamWeight = 2,
  locked: [Color] = [],
  band_rows: Side? = none,
) -> Job {
  sheet = sheet_of(tile_size, pictures, band_rows)
  format = Format { entries, has_clear_entry: sheet.has_transparency() }
  Job { locks: Locks(sheet, Set.of(locked)), sheet, format, palette_count, seam_weight }
}

// The same job for a display of this depth, with just the locks that it can show.
pub fn at_depth(job: Job, depth: Depth) -> Job {
  locked = job.locks.colors.filter(shade => gamut.nearest(depth, shade) == shade)
  Job { ..job, depth, locks: Locks(job.sheet, locked) }
}

// The same job with --share.
pub fn shared(job: Job, max_tiles: TileLimit, has_flips: Bool = true) -> Job {
  Job { ..job, sharing: Sharing(job.sheet, job.locks, has_flips, max_tiles) }
}

pub fn row_of(take pixels: List<Pixel>) -> Picture {
  Picture { width: pixels.size, height: 1, pixels }
}

// Three tiles of 2 by 2, which one stored tile can only draw exactly by serving two palettes.
pub fn two_colorings() -> Picture {
  (magenta, yellow, green) = (Pixel(0xff00ff), Pixel(0xffff00), Pixel(0x00ff00))
  top: List<Pixel> = [magenta, yellow, green, magenta, magenta, yellow]
  Picture { width: 6, height: 2, pixels: top + [yellow, magenta, magenta, green, yellow, magenta] }
}

// A smooth field of many colors, whose seams are easy to see.
pub fn gradient(width: Int, height: Int) -> Picture {
  Picture.drawn(width, height, (x, y) => {
    color.rgb(u8(255 * x / width), u8(255 * y / height), u8(255 * x * y / (width * height)))
  })
}

// A small picture that's speckled with the given pixels.
pub fn speckled(seed: u64, inks: [Pixel]) -> Picture {
  var rng = random.new(seed)
  (width, height) = (1 + rng.below(9), 1 + rng.below(9))
  var pixels = List<Pixel>()
  for _ in 0..width * height { pixels.push(inks[rng.below(inks.size)]) }
  Picture { width, height, pixels }
}

// Paints blotches of flat, shaded, grainy and transparent pixels, with some specks of the inks.
// Colors reach both ends of each channel.
pub fn painting(seed: u64, width: Int, height: Int, inks: [Color]) -> Picture {
  var rng = random.new(seed), blotches = List<(Int, Int, Int, List<Int>)>(), pixels = List<Pixel>()
  for _ in 0..2 + rng.below(5) {
    var base = List<Int>()
    for _ in 0..3 { base.push(rng.below(336) - 40) }
    blotches.push((rng.below(width), rng.below(height), rng.below(7), base))
  }

  for i in 0..width * height {
    (x, y) = (i % width, i / width)
    (_, _, kind, base) = blotches.min_by(blotch => (blotch.0 - x).abs() + (blotch.1 - y).abs())
      else panic("there are blotches")
    var channels = [u8(0); 3]
    for c in 0..3 {
      shading = if kind < 2 { 0 } else { (x * c + y * (2 - c)) / 2 }
      grain = rng.below([1, 1, 1, 1, 3, 12, 90][kind])
      channels[c] = u8((base[c] + shading + grain).clamp(0, 255))
    }

    speck = rng.below(150)
    pixels.push(
      if speck < inks.size {
        inks[speck]
      } else if kind == 0 {
        color.transparent
      } else {
        color.rgb(channels[0], channels[1], channels[2])
      }
    )
  }

  Picture { width, height, pixels }
}

// A small job on two paintings. Its shape is often the usual one, and otherwise on either side of a
// size at which the vector code needs another row.
pub fn any_job(seed: u64) -> Job {
  var rng = random.new(seed)
  tile_size = [8, 8, 8, 8, 1, 2, 3, 4, 7, 9, 16, 17][rng.below(12)]
  palette_count = [1, 2, 3, 3, 4, 5, 16, 17][rng.below(8)]
  entries = [2, 3, 3, 4, 4, 6, 16, 18, 35][rng.below(9)]
  weight = [0, 1, 2, 2, 100][rng.below(5)]
  inks: List<Color> = [0, 0xff0044, 0xffffff]
  locked = inks[..rng.below(4)]
  reach = min(5 * tile_size, 28)
  first = painting(seed, tile_size + rng.below(reach), tile_size + rng.below(reach), inks)
  second = painting(seed +% 1, 1 + rng.below(reach), 1 + rng.below(reach), inks)
  job_of(tile_size, [first, second], palette_count, entries, weight, locked, 1 + rng.below(4))
}

// Palettes of colors from the job's own pixels, so that they're close rivals, and random choices.
pub fn any_layout(job: Job, seed: u64) -> Layout {
  var rng = random.new(seed +% 2), layout = Layout { palettes: [], choices: [] }
  for _ in 0..job.palette_count {
    var colors = List<Color>()
    for _ in 0..1 + rng.below(job.capacity()) {
      pixels = job.sheet.pixels(rng.below(job.sheet.tile_count()))
      colors.push(pixels[rng.below(pixels.size)] & 0xff_ffff)
    }

    layout.palettes.push(colors)
  }

  for _ in 0..job.sheet.tile_count() { layout.choices.push(u8(rng.below(job.palette_count))) }
  layout
}

// Like `any_layout`, but half of the time some tiles have stand-ins, of colors from other tiles.
// Like any stand-in, they keep the locked pixels.
pub fn any_layout_with_stand_ins(job: Job, seed: u64) -> Layout {
  var rng = random.new(seed +% 3), layout = any_layout(job, seed)
  if rng.below(2) == 0 { return layout }
  for at in 0..job.sheet.tile_count() {
    (own, other) = (job.sheet.pixels(at), job.sheet.pixels(rng.below(job.sheet.tile_count())))
    colors = List.filled_by(own.size, i => {
      Color(
        (if job.locks.needs(at).has(own[i] & 0xff_ffff) { own[i] } else { other[i] }) & 0xff_ffff
      )
    })

    layout.stand_ins.push(if rng.below(2) == 0 { [] } else { colors })
  }

  layout
}

// A picture of 8 by 8 tiles, which are drawn from a few and often mirrored, under an empty sky.
pub fn level(seed: u64, columns: Int, rows: Int, tile_count: Int) -> Picture {
  var rng = random.new(seed), tiles = List<List<Pixel>>()
  for _ in 0..tile_count {
    base = List.filled_by(3, _ => rng.below(196))
    tiles.push(List.filled_by(64, _ => {
      color.rgb(u8(base[0] + rng.below(60)), u8(base[1] + rng.below(60)), u8(base[2]))
    }))
  }

  picks = List.filled_by(columns * rows, _ => (rng.below(tile_count), rng.below(4)))
  Picture.drawn(8 * columns, 8 * rows, (x, y) => {
    (tile, flips) = picks[y / 8 * columns + x / 8]
    (across, down) = ((x % 8) ^ (flips % 2 * 7), (y % 8) ^ (flips / 2 * 7))
    if y < 16 { color.transparent } else { tiles[tile][8 * down + across] }
  })
}
