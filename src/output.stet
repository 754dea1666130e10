// Turns a layout into the files that the command writes. README.md describes them.
import parallel
import printf
import ./color { Pixel }
import ./job { Job }
import ./layout { Layout, Score, are_for }
import ./painter { Painter }
import ./png
import ./sheet { Frame }

pub data File { name: Text, bytes: List<u8> }

const swatch_size = 16

// `names` has a name for each picture.
pub fn files(job: Job, layout: Layout, names: [Text], worst_count: Size) -> List<File> {
  require names.size == job.sheet.frames.size

  tables = layout.palettes.map(colors => job.format.entries_of(colors))
  shared: List<File> = [
    File {
      name: "palettes.bin",
      bytes: tables.flat_map(entries => entries.flat_map(entry => copy color.rgba(entry)[..])),
    },
    File { name: "palettes.png", bytes: swatches(job, tables) },
    File { name: "worst.tsv", bytes: worst_tiles(job, layout, names, worst_count).into_bytes() },
  ]

  painters = layout.painters()
  for_pictures = parallel.filled_by(
    names.size,
    i => picture_files(job, layout, painters, tables, job.sheet.frames[i], names[i]),
  )
  shared + for_pictures.join([])
}

fn picture_files(
  job: Job,
  layout: Layout,
  painters: [Painter],
  tables: [List<Pixel>],
  frame: Frame,
  name: Str,
) -> List<File> {
  proved require are_for(painters, layout.palettes)

  (sheet, choices) = (job.sheet, layout.choices[frame.first_tile..frame.end_tile()])
  pixel_count = sheet.tile_size * sheet.tile_size
  size = job.format.packed_size(pixel_count)
  var packed = List.filled(choices.size * size, u8(0))
  packed.parallel_chunks(frame.columns * size, (start, edit row) => {
    var slots = List.filled(pixel_count, u8(0))
    for column in 0..frame.columns {
      at = frame.first_tile + start / size + column
      _ = layout.paint_tile(sheet, painters, at, edit slots)
      tile = job.format.pack_tile(layout.palettes[layout.choices[at]], sheet.pixels(at), slots)
      row.chunk(column, size).copy_from(tile)
    }
  })

  // The preview is drawn from the very bytes that are saved.
  preview = png.encode_in_parts(frame.width, frame.height, sheet.tile_size, row => {
    drawn = List.filled_by(frame.columns, column => {
      i = row * frame.columns + column
      pixels = job.format.draw_tile(tables[choices[i]], packed.chunk(i, size), pixel_count)

      // The search isn't proved to keep the locks, so a bug in it has to stop here.
      if not job.locks.are_kept(sheet.pixels(frame.first_tile + i), pixels) {
        panic("a locked color was lost")
      }

      pixels
    })

    sheet.assemble(frame, row, drawn)
  })

  [
    File { name: "{name}.tiles", bytes: packed },
    File { name: "{name}.map", bytes: copy choices },
    File { name: "{name}.preview.png", bytes: preview },
  ]
}

// Each palette is a row of squares.
fn swatches(job: Job, tables: [List<Pixel>]) -> List<u8> {
  width = job.format.entries * swatch_size
  png.encode_in_parts(width, tables.size * swatch_size, swatch_size, number => {
    List.filled_by(width * swatch_size, i => tables[number][i % width / swatch_size])
  })
}

// Keeps the tiles with the highest penalties, and the first of those that are tied.
fn worst_of(take tiles: List<(Int, Score)>, count: Size) -> List<(Int, Score)> {
  var sorted = tiles
  sorted.sort_by_int(((_, score)) => -score.penalty)
  copy sorted.first_items(count)
}

// Lists the tiles with the highest penalties. A perfect tile is never listed.
fn worst_tiles(job: Job, layout: Layout, names: [Text], count: Size) -> Text {
  brushes = layout.brushes()
  of_bands = parallel.map(job.sheet.bands, band => {
    var flawed = List<(Int, Score)>(), first = job.sheet.span(band).0
    for i, score in layout.tile_scores(job.sheet, band, brushes, job.seam_weight) {
      if score.penalty > 0 { flawed.push((first + i, score)) }
    }

    worst_of(flawed, count)
  })

  var text = "picture\tcolumn\trow\tpalette\tpenalty\tcolor_error\tseam_error\n"
  for (at, score) in worst_of(of_bands.join([]), count) {
    tile = job.sheet.tile(at)
    text.add("{printf.replace_control_chars(names[tile.picture])}\t{tile.column}\t{tile.row}\t")
    text.add("{layout.choices[at]}\t{score.penalty}\t{score.color_error}\t{score.seam_error}\n")
  }

  text
}
