// Goes over a layout a pixel at a time. window.stet is quicker, but knows nothing of stand-ins, and
// only gathers pulls while it's assigning tiles.
import parallel
import ./color { Shift }
import ./job { Job }
import ./layout { Layout, Score }
import ./pulls { Pulls }
import ./sheet { Edge }
import ./total { Total }

pub fn pulls_of(job: Job, layout: Layout) -> Pulls {
  (sheet, slots) = (job.sheet, layout.slots(job.sheet))
  parallel.fold(
    sheet.bands.size,
    sheet.batches.size,
    Pulls(layout.palettes),
    (edit pulls, i) => {
      (first, end) = sheet.span(sheet.bands[i])
      for at in first..end { add_tile(job, layout, slots, at, edit pulls) }
    },
    (edit pulls, take more) => pulls.merge(more),
  )
}

// Adds a tile's pixels, and the seams on its left and top.
simd fn add_tile(job: Job, layout: Layout, slots: [u8], at: Size, edit pulls: Pulls) {
  (own, first_slot) = (slots[at * job.area()..], pulls.first_slots[layout.choices[at]])
  for i, pixel in job.sheet.pixels(at) {
    if pixel != color.transparent { pulls.totals[first_slot + own[i]].add(Total.of(pixel)) }
  }

  each_gap(job, layout, slots, at, [Edge.left, Edge.top], (near, far, gap) => {
    if near == far { return }
    sign = if near < far { 1 } else { -1 }
    gaps = Total { sums: [sign * gap.blue, sign * gap.red, sign * 2 * gap.green, 1] }
    pulls.links.add(min(near, far) | (max(near, far) << 16), gaps)
  })
}

// Returns a tile's own score, with the seams on all of its edges. `slots` has the layout's.
pub fn tile_score(job: Job, layout: Layout, slots: [u8], at: Size) -> Score {
  (own, colors) = (slots[at * job.area()..], layout.palettes[layout.choices[at]])
  var color_error = 0, seam_error = 0
  for i, pixel in job.sheet.pixels(at) {
    if pixel != color.transparent { color_error += color.distance(pixel, colors[own[i]]) }
  }

  each_gap(job, layout, slots, at, Edge.all, (_, _, gap) => { seam_error += gap.strength() })
  Score.of(color_error, seam_error, job.seam_weight)
}

// Visits each pair of opaque pixels that touch across some of a tile's edges. It passes their
// slots' addresses, as in a Link, and then this tile's miss minus the other's.
inline fn each_gap(
  job: Job,
  layout: Layout,
  slots: [u8],
  at: Size,
  edges: [Edge],
  visit: fn(u32, u32, Shift),
) {
  (sheet, number) = (job.sheet, layout.choices[at])
  (pixels, own, colors) = (sheet.pixels(at), slots[at * job.area()..], layout.palettes[number])
  for edge in edges {
    other = sheet.neighbor(at, edge) else continue
    (other_number, other_pixels) = (layout.choices[other], sheet.pixels(other))
    (across, other_colors) = (slots[other * job.area()..], layout.palettes[other_number])
    sheet.each_pair(edge, (here, there) => {
      if pixels[here] == color.transparent or other_pixels[there] == color.transparent { return }
      gap = color.shift(pixels[here], colors[own[here]])
        .minus(color.shift(other_pixels[there], other_colors[across[there]]))
      visit(256 * u32(number) + own[here], 256 * u32(other_number) + across[there], gap)
    })
  }
}
