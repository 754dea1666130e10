// Makes the text of worst.tsv.
import parallel
import printf
import ./job { Job }
import ./layout { Layout, Score }
import ./survey

// Lists the tiles with the highest penalties. A perfect tile is never listed.
pub fn table_of(job: Job, layout: Layout, names: [Text], count: Size) -> Text {
  brushes = layout.brushes()
  slots: List<u8>? = if layout.stand_ins.is_empty() { none } else { layout.slots(job.sheet) }
  of_bands = parallel.map(job.sheet.bands, band => {
    (first, end) = job.sheet.span(band)
    scores = if slots is some(painted) {
      List.filled_by(end - first, i => survey.tile_score(job, layout, painted, first + i))
    } else {
      layout.tile_scores(job.sheet, band, brushes, job.seam_weight)
    }

    var flawed = List<(Int, Score)>()
    for i, score in scores {
      if score.penalty > 0 { flawed.push((first + i, score)) }
    }

    worst_of(flawed, count)
  })

  var text = "picture\tcolumn\trow\tpalette\tpenalty\tcolor_error\tseam_error\n"
  for (at, score) in worst_of(of_bands.join([]), count) {
    tile = job.sheet.tile(at)
    text.add("{printf.replace_control_chars(names[tile.picture])}\t{tile.column}\t{tile.row}\t")
    text.add("{layout.choices[at]}\t{score.penalty}\t{score.color_error}\t{score.seam_error}\n")
  }

  text
}

// Keeps the tiles with the highest penalties, and the first of those that are tied.
fn worst_of(take tiles: List<(Int, Score)>, count: Size) -> List<(Int, Score)> {
  var sorted = tiles
  sorted.sort_by_int(((_, score)) => -score.penalty)
  copy sorted.first_items(count)
}
