// Turns a layout into the files that the command writes. README.md describes them.
import parallel
import printf
import ./color { Pixel }
import ./job { Job }
import ./layout { Layout }
import ./picture { Picture }
import ./png
import ./sheet { Frame }

pub data File { name: Text, bytes: List<u8> }

const swatch_size = 16

// `names` has a name for each picture.
pub fn files(job: Job, layout: Layout, names: [Text], worst_count: Size) -> List<File> {
  require names.size == job.sheet.frames.size

  tables = layout.palettes.map(colors => job.format.entries_of(colors))
  shared: List<File> = [
    File {
      name: "palettes.bin",
      bytes: tables.flat_map(entries => entries.flat_map(entry => copy color.rgba(entry)[..])),
    },
    File { name: "palettes.png", bytes: png.encode(swatches(job, tables)) },
    File { name: "worst.tsv", bytes: worst_tiles(job, layout, names, worst_count).into_bytes() },
  ]

  for_pictures = parallel.filled_by(
    names.size,
    i => picture_files(job, layout, tables, job.sheet.frames[i], names[i]),
  )
  shared + for_pictures.join([])
}

fn picture_files(
  job: Job,
  layout: Layout,
  tables: [List<Pixel>],
  frame: Frame,
  name: Str,
) -> List<File> {
  choices = layout.choices[frame.first_tile..frame.end_tile()]
  packed = parallel
    .filled_by(
      choices.size,
      i => job.format.pack_tile(
        layout.palettes[choices[i]],
        job.sheet.pixels(frame.first_tile + i),
      ),
    )
    .join([])

  // The preview is drawn from the very bytes that are saved.
  pixel_count = job.sheet.tile_size * job.sheet.tile_size
  size = job.format.packed_size(pixel_count)
  drawn = parallel.filled_by(choices.size, i => {
    pixels = job.format.draw_tile(tables[choices[i]], packed[i * size..(i + 1) * size], pixel_count)

    // The search isn't proved to keep the locks, so a bug in it has to stop here.
    if not job.locks.are_kept(job.sheet.pixels(frame.first_tile + i), pixels) {
      panic("a locked color was lost")
    }

    pixels
  })

  [
    File { name: "{name}.tiles", bytes: packed },
    File { name: "{name}.map", bytes: copy choices },
    File { name: "{name}.preview.png", bytes: png.encode(job.sheet.assemble(frame, drawn)) },
  ]
}

// Each palette is a row of squares.
fn swatches(job: Job, tables: [List<Pixel>]) -> Picture {
  Picture.drawn(
    job.format.entries * swatch_size,
    tables.size * swatch_size,
    (x, y) => tables[y / swatch_size][x / swatch_size],
  )
}

// Lists the tiles with the highest penalties. A perfect tile is never listed.
fn worst_tiles(job: Job, layout: Layout, names: [Text], count: Size) -> Text {
  scores = layout.tile_scores(job.sheet, job.seam_weight)
  var flawed = List.filled_by(scores.size, at => at).filter(at => scores[at].penalty > 0)
  flawed.sort_by_int(at => -scores[at].penalty)

  var text = "picture\tcolumn\trow\tpalette\tpenalty\tcolor_error\tseam_error\n"
  for at in flawed.first_items(count) {
    (tile, score) = (job.sheet.tile(at), scores[at])
    text.add("{printf.replace_control_chars(names[tile.picture])}\t{tile.column}\t{tile.row}\t")
    text.add("{layout.choices[at]}\t{score.penalty}\t{score.color_error}\t{score.seam_error}\n")
  }

  text
}
