// Goes over a layout a pixel at a time. window.stet is quicker, but only works as tiles are being
// assigned one by one.
import parallel
import ./color
import ./job { Job }
import ./layout { Layout }
import ./pulls { Pulls }
import ./sheet { Edge }
import ./total { Total }

pub fn pulls_of(job: Job, layout: Layout) -> Pulls {
  (sheet, slots) = (job.sheet, layout.slots(job.sheet))
  parallel.fold(
    sheet.bands.size,
    sheet.shares.size,
    Pulls(layout.palettes),
    (edit pulls, i) => {
      (first, end) = sheet.span(sheet.bands[i])
      for at in first..end { add_tile(job, layout, slots, at, edit pulls) }
    },
    (edit pulls, take more) => pulls.merge(more),
  )
}

// Adds a tile's pixels, and the seams on its left and top.
simd fn add_tile(job: Job, layout: Layout, slots: [u8], at: Size, edit pulls: Pulls) {
  (sheet, area, number) = (job.sheet, job.area(), layout.choices[at])
  (pixels, own, colors) = (sheet.pixels(at), slots[at * area..][..area], layout.palettes[number])
  first_slot = pulls.first_slots[number]
  for i, pixel in pixels {
    if pixel != color.transparent { pulls.totals[first_slot + own[i]].add(Total.of(pixel)) }
  }

  for edge in [Edge.left, Edge.top] {
    other = sheet.neighbor(at, edge) else continue
    (other_number, other_pixels) = (layout.choices[other], sheet.pixels(other))
    (across, other_colors) = (slots[other * area..][..area], layout.palettes[other_number])
    sheet.each_pair(edge, (here, there) => {
      if pixels[here] == color.transparent or other_pixels[there] == color.transparent { return }
      (near, far) = (256 * u32(number) + own[here], 256 * u32(other_number) + across[there])
      if near == far { return }
      gap = color.shift(pixels[here], colors[own[here]])
        .minus(color.shift(other_pixels[there], other_colors[across[there]]))
      sign = if near < far { 1 } else { -1 }
      gaps = Total { sums: [sign * gap.blue, sign * gap.red, sign * 2 * gap.green, 1] }
      pulls.links.add(min(near, far) | (max(near, far) << 16), gaps)
    })
  }
}
