// Makes a layout's files, which are proved to say what output_spec.stet asks.
part proofs/output

import parallel
import ./bundle { Bundle, File, PictureFiles }
import ./chart
import ./color { Pixel }
import ./gamut
import ./grid
import ./job { Job }
import ./layout { Layout, are_for }
import ./locks { are_needs }
import ./output_spec {
  are_files, are_levels, are_picture_files, can_show_previews, comes_back, draw_layout, drawn,
  is_faithful, look, look_at,
}
import ./painter { Painter }
import ./picture { Picture }
import ./png
import ./sheet { Frame, is_from, position_at }
import ./storage { Stored, cell_at, index_at, packed_size }
import ./worst

// `names` has a name for each picture.
pub fn files(job: Job, layout: Layout, names: [Text], worst_count: Size) -> Bundle {
  require names.size == job.sheet.frames.size
  proved require job.locks.are_for(job.sheet), job.is_met_by(layout), layout.suits(job.depth)
  claim are_files(job, layout, names, result)

  // The display can show all that's in palettes.bin and the previews.
  claim are_levels(job, result.palettes.bytes) and can_show_previews(job, layout)

  // Whatever the layout, the artist's transparent pixels and locked colors come back where they
  // were.
  claim every number in 0..names.size {
    every picture: Picture {
      if job.sheet.has_picture(number, picture) { is_faithful(job, result, number, picture) }
    }
  }

  (tables, painters) = (tables_of(job, layout), layout.painters())
  palettes = palette_bytes(job, tables)
  proof palettes_can_be_shown(job, layout, tables, palettes)
  proof previews_can_be_shown(job, layout)
  chart_png = chart.of(job.format, tables)
  worst_tsv = worst.table_of(job, layout, names, worst_count).into_bytes()
  saved: ProofOnly<List<u8>> = proof_only(palettes)
  pictures = parallel.filled_by(names.size, n => {
    picture_files(job, layout, painters, tables, saved, n, names[n])
  })

  made = Bundle {
    palettes: File { name: "palettes.bin", bytes: palettes },
    chart: File { name: "palettes.png", bytes: chart_png },
    worst: File { name: "worst.tsv", bytes: worst_tsv },
    pictures,
  }

  prove every number in 0..names.size {
    every picture: Picture {
      if job.sheet.has_picture(number, picture) { is_faithful(job, made, number, picture) }
    }
  } by {
    if job.sheet.has_picture(number, picture) {
      picture_is_faithful(job, layout, names, made, number, picture)
    }
  }

  made
}

spec fn are_tables(job: Job, layout: Layout, tables: [List<Pixel>]) -> Bool {
  tables.size == layout.palettes.size
    and every number, entries in tables { job.format.is_table_of(layout.palettes[number], entries) }
}

fn tables_of(job: Job, layout: Layout) -> List<List<Pixel>> {
  claim are_tables(job, layout, result)

  layout.palettes.map(colors => job.format.entries_of(colors))
}

// Whether the bytes have each table's entries in turn.
spec fn has_tables(job: Job, bytes: [u8], tables: [List<Pixel>]) -> Bool {
  bytes.size == 4 * (tables.size * job.format.entries) and every at, byte in bytes {
    tables.get(at / 4 / job.format.entries) is some(entries)
      and entries.get(at / 4 % job.format.entries) is some(entry)
      and byte == color.bytes_of(entry)[at % 4]
  }
}

fn palette_bytes(job: Job, tables: [List<Pixel>]) -> List<u8> {
  claim has_tables(job, result, tables)

  count = job.format.entries
  List.filled_by(
    4 * (tables.size * count),
    at => color.rgba(tables[at / 4 / count][at / 4 % count])[at % 4],
  )
}

// Whether each of a packed tile's indices picks, from its palette's table, how that pixel looks.
spec fn is_packed(job: Job, layout: Layout, tables: [List<Pixel>], at: Int, packed: [u8]) -> Bool {
  opaque

  layout.has_palette_for(at)
    and tables.get(layout.choices[at]) is some(entries)
    and every i in 0..job.area() {
      job.format.index_in(packed, i) is some(index)
        and entries.get(index) == layout.shown(job.sheet, at, i)
    }
}

fn pack_tile(
  job: Job,
  layout: Layout,
  painters: [Painter],
  tables: ProofOnly<List<List<Pixel>>>,
  at: Size,
) -> List<u8> {
  proved require are_for(painters, layout.palettes), are_tables(job, layout, tables)
  claim result.size == packed_size(job) and is_packed(job, layout, tables, at, result)

  (pixels, colors) = (job.sheet.pixels(at), layout.palettes[layout.choices[at]])
  var slots = List.filled(pixels.size, u8(0))
  _ = layout.paint_tile(job.sheet, painters, at, edit slots)
  packed = job.format.pack_tile(colors, pixels, slots)
  prove every i in 0..job.area() {
    job.format.index_in(packed, i) is some(index)
      and tables[layout.choices[at]].get(index) == layout.shown(job.sheet, at, i)
  } by {
    prove (i + 1) * job.format.index_bits() <= job.area() * job.format.index_bits()
    prove job.format.index_in(packed, i) == job.format.index_of(colors, pixels[i], slots[i])
  }

  packed
}

// Whether `packed` has each of a picture's tiles in turn.
spec fn are_packed(
  job: Job,
  layout: Layout,
  tables: [List<Pixel>],
  frame: Frame,
  packed: [u8],
) -> Bool {
  size = packed_size(job)
  packed.size == frame.columns * frame.rows * size and every tile in 0..frame.columns * frame.rows {
    (tile + 1) * size <= packed.size
      and is_packed(
        job,
        layout,
        tables,
        frame.first_tile + tile,
        packed[tile * size..(tile + 1) * size],
      )
  }
}

fn pack_tiles(
  job: Job,
  layout: Layout,
  painters: [Painter],
  tables: ProofOnly<List<List<Pixel>>>,
  frame: Frame,
) -> List<u8> {
  proved require are_for(painters, layout.palettes), are_tables(job, layout, tables)
  claim are_packed(job, layout, tables, frame, result)

  tiles = parallel.filled_by(
    frame.columns * frame.rows,
    tile => pack_tile(job, layout, painters, tables, frame.first_tile + tile),
  )
  grid.joined(tiles, job.format.packed_size(job.area()))
}

fn picture_files(
  job: Job,
  layout: Layout,
  painters: [Painter],
  tables: [List<Pixel>],
  palettes: ProofOnly<List<u8>>,
  number: Size,
  name: Str,
) -> PictureFiles {
  require number < job.sheet.frames.size
  proved require are_for(painters, layout.palettes), are_tables(job, layout, tables)
  proved require has_tables(job, palettes, tables)
  claim are_picture_files(job, layout, job.sheet.frames[number], name, palettes, result)

  frame = job.sheet.frames[number]
  choices = copy layout.choices[frame.first_tile..frame.end_tile()]
  packed = pack_tiles(job, layout, painters, proof_only(tables), frame)
  preview = preview_of(job, layout, tables, frame, packed)
  spec unshared = packed
  Stored { stored_tiles, map } = storage.store(job, number, choices, packed)
  prove every tile in 0..frame.columns * frame.rows {
    cell_at(job, map, tile) is some(cell)
      and layout.choices.get(frame.first_tile + tile) is some(choice)
      and choice == cell.palette
      and every i in 0..job.area() {
        drawn(job, palettes, map, stored_tiles, tile, i)
          == color.bytes_of(layout.shown(job.sheet, frame.first_tile + tile, i))
      }
  } by {
    tile_is_drawn(job, layout, tables, frame, palettes, map, stored_tiles, unshared, tile)
  }

  PictureFiles {
    stored_tiles: File { name: "{name}.tiles", bytes: stored_tiles },
    map: File { name: "{name}.map", bytes: map },
    preview: File { name: "{name}.preview.png", bytes: preview },
  }
}

// The preview is drawn from each tile's packed indices, which the saved files are proved to hold.
fn preview_of(
  job: Job,
  layout: Layout,
  tables: [List<Pixel>],
  frame: Frame,
  packed: [u8],
) -> List<u8> {
  proved require are_packed(job, layout, tables, frame, packed)
  claim png.holds(result, frame.width, frame.height, look(job, layout, frame))

  spec whole = look(job, layout, frame)
  (width, size) = (frame.width, job.sheet.tile_size)
  part_size = size * png.row_size(width)
  var rows = List.filled(frame.height * png.row_size(width), u8(0))
  rows.parallel_chunks(part_size, (start, edit part) => {
    invariant every at in 0..min(start, rows.size) { rows[at] == png.row_byte(whole, width, at) }

    row = start / part_size
    pixels = draw_row(job, layout, tables, frame, packed, row)
    png.write_rows(pixels, width, edit part)
    prove start == row * size * (1 + 4 * width)
    prove every at in 0..part.size { part[at] == png.row_byte(whole, width, start + at) } by {
      png.rows_of_part(pixels, whole, width, row * size, part.size / (1 + 4 * width), at)
    }
  })

  file = png.file_around(width, frame.height, rows)
  prove png.are_rows(rows, width, frame.height, whole)
    and png.is_around(file, width, frame.height, rows)
  proof unfold png.holds(file, width, frame.height, whole)
  file
}

// Returns the rows of a picture's pixels that one row of its tiles covers.
fn draw_row(
  job: Job,
  layout: Layout,
  tables: [List<Pixel>],
  frame: Frame,
  packed: [u8],
  row: Size,
) -> List<Pixel> {
  require row < frame.rows
  proved require are_packed(job, layout, tables, frame, packed)
  claim every i, pixel in result {
    look(job, layout, frame).get(row * job.sheet.tile_size * frame.width + i) == pixel
  }

  (width, size) = (frame.width, job.sheet.tile_size)

  tiles = List.filled_by(
    frame.columns,
    column => draw_tile(job, layout, tables, frame, packed, row * frame.columns + column),
  )
  pixels = job.sheet.assemble(frame, row, tiles)
  prove every i, pixel in pixels {
    look(job, layout, frame).get(row * size * width + i) == pixel
  } by {
    (x, y) = (i % width, i / width)
    unfold is_from(tiles, size, x, y, pixel)
    grid.row_and_column(row, size, y)
    looks_at(job, layout, frame, x, row * size + y)
  }

  pixels
}

fn draw_tile(
  job: Job,
  layout: Layout,
  tables: [List<Pixel>],
  frame: Frame,
  packed: [u8],
  tile: Size,
) -> List<Pixel> {
  require tile < frame.columns * frame.rows
  proved require are_packed(job, layout, tables, frame, packed)
  claim result.size == job.area()
  claim every i, pixel in result { pixel == layout.shown(job.sheet, frame.first_tile + tile, i) }

  (at, size) = (frame.first_tile + tile, job.format.packed_size(job.area()))
  own = packed[tile * size..(tile + 1) * size]
  pixels = job.format.draw_tile(tables[layout.choices[at]], own, job.area())
  prove is_packed(job, layout, tables, at, own)
  prove every i, pixel in pixels { pixel == layout.shown(job.sheet, at, i) } by {
    unfold job.format.index_in(own, i)
  }

  // The claims on `files` don't rest on this check. It's for a build whose proofs haven't been run.
  if not job.locks.are_kept(job.sheet.pixels(at), pixels) { panic("a locked color was lost") }
  pixels
}
