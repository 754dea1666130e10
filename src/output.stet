// Turns a layout into the files that the command writes. README.md describes them.
part proofs/output

import parallel
import printf
import ./catalog
import ./color { Pixel }
import ./gamut
import ./grid
import ./job { Job }
import ./layout { Layout, Score, are_for }
import ./locks { are_needs }
import ./painter { Painter }
import ./picture { Picture }
import ./png
import ./sheet { Frame, is_from, position_at }
import ./storage { Stored, cell_at, index_at, packed_size }
import ./survey

pub data File { name: Text, bytes: List<u8> }

const swatch_size = 16

// The red, green, blue and alpha that a display draws for pixel `i` of a picture's tile, by
// README.md's account of the three files. It's empty if they lack something that it needs.
pub spec fn drawn(
  job: Job,
  palettes: [u8],
  map: [u8],
  stored_tiles: [u8],
  tile: Int,
  i: Int,
) -> [u8] {
  opaque

  cell = cell_at(job, map, tile) else return []
  source = catalog.source(job.sheet.tile_size, cell.flips, i)
  index = index_at(job, stored_tiles, cell.stored_tile, source) else return []
  at = 4 * (cell.palette * job.format.entries + index)
  if index >= job.format.entries or at < 0 or at + 4 > palettes.size { return [] }
  palettes[at..at + 4]
}

// Whether the map names each tile's palette, and the files draw each pixel as it looks in that.
pub spec fn draw_layout(
  job: Job,
  layout: Layout,
  frame: Frame,
  palettes: [u8],
  map: [u8],
  stored_tiles: [u8],
) -> Bool {
  opaque

  storage.are_sound(job, map, stored_tiles, frame.columns * frame.rows)
    and every tile in 0..frame.columns * frame.rows {
      cell_at(job, map, tile) is some(cell)
        and layout.choices.get(frame.first_tile + tile) is some(choice)
        and choice == cell.palette
        and every i in 0..job.area() {
          drawn(job, palettes, map, stored_tiles, tile, i)
            == color.bytes_of(layout.shown(job.sheet, frame.first_tile + tile, i))
        }
    }
}

// How a picture looks, row by row.
pub spec fn look(job: Job, layout: Layout, frame: Frame) -> [Pixel] {
  opaque

  claim result.size == frame.width * frame.height

  range_list(0, frame.width * frame.height)
    .map(i => look_at(job, layout, frame, i % frame.width, i / frame.width))
}

pub spec fn look_at(job: Job, layout: Layout, frame: Frame, x: Int, y: Int) -> Pixel {
  size = job.sheet.tile_size
  layout.shown(job.sheet, frame.first_tile + frame.tile_at(size, x, y), position_at(size, x, y))
}

// Whether these are a picture's three files.
pub spec fn are_picture_files(
  job: Job,
  layout: Layout,
  frame: Frame,
  name: Str,
  palettes: [u8],
  stored_tiles: File,
  map: File,
  preview: File,
) -> Bool {
  opaque

  stored_tiles.name == "{name}.tiles"
    and map.name == "{name}.map"
    and preview.name == "{name}.preview.png"
    and draw_layout(job, layout, frame, palettes, map.bytes, stored_tiles.bytes)
    and png.holds(preview.bytes, frame.width, frame.height, look(job, layout, frame))
}

// The first three files are shared, and then each picture has three.
pub spec fn are_files(job: Job, layout: Layout, names: [Text], made: [File]) -> Bool {
  names.size == job.sheet.frames.size
    and made.size == 3 + 3 * names.size
    and made[0].name == "palettes.bin"
    and every n, frame in job.sheet.frames {
      are_picture_files(
        job,
        layout,
        frame,
        names[n],
        made[0].bytes,
        made[3 * n + 3],
        made[3 * n + 4],
        made[3 * n + 5],
      )
    }
}

// Whether the files draw a picture with just its own transparent pixels, and with its locked colors
// unchanged.
pub spec fn is_faithful(job: Job, made: [File], number: Int, picture: Picture) -> Bool {
  opaque

  every y in 0..picture.height {
    every x in 0..picture.width { comes_back(job, made, number, picture, x, y) }
  }
}

spec fn comes_back(job: Job, made: [File], number: Int, picture: Picture, x: Int, y: Int) -> Bool {
  opaque

  if not (0 <= number and 3 * number + 4 < made.size) { return false }
  (size, original) = (job.sheet.tile_size, picture.at(x, y))
  tile = y / size * picture.width.ceil_div(size) + x / size
  (palettes, stored_tiles, map) =
    (made[0].bytes, made[3 * number + 3].bytes, made[3 * number + 4].bytes)
  bytes = drawn(job, palettes, map, stored_tiles, tile, position_at(size, x, y))
  if original == color.transparent { return bytes == [0, 0, 0, 0] }
  bytes.size == 4
    and bytes[3] == 255
    and (not job.locks.colors.has(original) or bytes == color.bytes_of(original))
}

// An entry's alpha is 0 or 255, which are levels at any depth.
pub spec fn are_levels(job: Job, palettes: [u8]) -> Bool {
  opaque

  every byte in palettes { gamut.is_level(job.depth, byte) }
}

pub spec fn can_show_previews(job: Job, layout: Layout) -> Bool {
  opaque

  every frame in job.sheet.frames {
    every pixel in look(job, layout, frame) { can_show(job, pixel) }
  }
}

spec fn can_show(job: Job, pixel: Pixel) -> Bool {
  pixel == color.transparent or gamut.can_show(job.depth, pixel)
}

// `names` has a name for each picture.
pub fn files(job: Job, layout: Layout, names: [Text], worst_count: Size) -> List<File> {
  require names.size == job.sheet.frames.size
  proved require job.locks.are_for(job.sheet), job.is_met_by(layout), layout.suits(job.depth)
  claim are_files(job, layout, names, result)

  // The display can show all that's in palettes.bin and the previews.
  claim are_levels(job, result[0].bytes) and can_show_previews(job, layout)

  // Whatever the layout, the artist's transparent pixels and locked colors come back where they
  // were.
  claim every number in 0..names.size {
    every picture: Picture {
      if job.sheet.has_picture(number, picture) { is_faithful(job, result, number, picture) }
    }
  }

  (tables, painters) = (tables_of(job, layout), layout.painters())
  palettes = palette_bytes(job, tables)
  proof palettes_can_be_shown(job, layout, tables, palettes)
  proof previews_can_be_shown(job, layout)
  var made: List<File> = [
    File { name: "palettes.bin", bytes: copy palettes },
    File { name: "palettes.png", bytes: swatches(job, tables) },
    File { name: "worst.tsv", bytes: worst_tiles(job, layout, names, worst_count).into_bytes() },
  ]

  saved: ProofOnly<List<u8>> = proof_only(palettes)
  for_pictures = parallel.filled_by(names.size, n => {
    picture_files(job, layout, painters, tables, saved, n, names[n])
  })

  for done, (stored_tiles, map, preview) in take for_pictures {
    invariant made.size == 3 + 3 * done
      and made[0].name == "palettes.bin"
      and made[0].bytes == palettes

    made.append([stored_tiles, map, preview])
  }

  prove every number in 0..names.size {
    every picture: Picture {
      if job.sheet.has_picture(number, picture) { is_faithful(job, made, number, picture) }
    }
  } by {
    if job.sheet.has_picture(number, picture) {
      picture_is_faithful(job, layout, names, made, number, picture)
    }
  }

  made
}

// Counts the stored tiles that a picture has in these files.
pub fn stored_count(job: Job, made: [File], number: Size) -> Int {
  made[3 * number + 3].bytes.size / job.format.packed_size(job.area())
}

spec fn are_tables(job: Job, layout: Layout, tables: [List<Pixel>]) -> Bool {
  tables.size == layout.palettes.size
    and every number, entries in tables { job.format.is_table_of(layout.palettes[number], entries) }
}

fn tables_of(job: Job, layout: Layout) -> List<List<Pixel>> {
  claim are_tables(job, layout, result)

  layout.palettes.map(colors => job.format.entries_of(colors))
}

// Whether the bytes have each table's entries in turn.
spec fn has_tables(job: Job, bytes: [u8], tables: [List<Pixel>]) -> Bool {
  bytes.size == 4 * (tables.size * job.format.entries) and every at, byte in bytes {
    tables.get(at / 4 / job.format.entries) is some(entries)
      and entries.get(at / 4 % job.format.entries) is some(entry)
      and byte == color.bytes_of(entry)[at % 4]
  }
}

fn palette_bytes(job: Job, tables: [List<Pixel>]) -> List<u8> {
  claim has_tables(job, result, tables)

  count = job.format.entries
  List.filled_by(
    4 * (tables.size * count),
    at => color.rgba(tables[at / 4 / count][at / 4 % count])[at % 4],
  )
}

// Whether each of a packed tile's indices picks, from its palette's table, how that pixel looks.
spec fn is_packed(job: Job, layout: Layout, tables: [List<Pixel>], at: Int, packed: [u8]) -> Bool {
  opaque

  layout.has_palette_for(at)
    and tables.get(layout.choices[at]) is some(entries)
    and every i in 0..job.area() {
      job.format.index_in(packed, i) is some(index)
        and entries.get(index) == layout.shown(job.sheet, at, i)
    }
}

fn pack_tile(
  job: Job,
  layout: Layout,
  painters: [Painter],
  tables: ProofOnly<List<List<Pixel>>>,
  at: Size,
) -> List<u8> {
  proved require are_for(painters, layout.palettes), are_tables(job, layout, tables)
  claim result.size == packed_size(job) and is_packed(job, layout, tables, at, result)

  (pixels, colors) = (job.sheet.pixels(at), layout.palettes[layout.choices[at]])
  var slots = List.filled(pixels.size, u8(0))
  _ = layout.paint_tile(job.sheet, painters, at, edit slots)
  packed = job.format.pack_tile(colors, pixels, slots)
  prove every i in 0..job.area() {
    job.format.index_in(packed, i) is some(index)
      and tables[layout.choices[at]].get(index) == layout.shown(job.sheet, at, i)
  } by {
    prove (i + 1) * job.format.index_bits() <= job.area() * job.format.index_bits()
    prove job.format.index_in(packed, i) == job.format.index_of(colors, pixels[i], slots[i])
  }

  packed
}

// Whether `packed` has each of a picture's tiles in turn.
spec fn are_packed(
  job: Job,
  layout: Layout,
  tables: [List<Pixel>],
  frame: Frame,
  packed: [u8],
) -> Bool {
  size = packed_size(job)
  packed.size == frame.columns * frame.rows * size and every tile in 0..frame.columns * frame.rows {
    (tile + 1) * size <= packed.size
      and is_packed(
        job,
        layout,
        tables,
        frame.first_tile + tile,
        packed[tile * size..(tile + 1) * size],
      )
  }
}

fn pack_tiles(
  job: Job,
  layout: Layout,
  painters: [Painter],
  tables: ProofOnly<List<List<Pixel>>>,
  frame: Frame,
) -> List<u8> {
  proved require are_for(painters, layout.palettes), are_tables(job, layout, tables)
  claim are_packed(job, layout, tables, frame, result)

  tiles = parallel.filled_by(
    frame.columns * frame.rows,
    tile => pack_tile(job, layout, painters, tables, frame.first_tile + tile),
  )
  grid.joined(tiles, job.format.packed_size(job.area()))
}

// Returns the stored tiles, the map and the preview.
fn picture_files(
  job: Job,
  layout: Layout,
  painters: [Painter],
  tables: [List<Pixel>],
  palettes: ProofOnly<List<u8>>,
  number: Size,
  name: Str,
) -> (File, File, File) {
  require number < job.sheet.frames.size
  proved require are_for(painters, layout.palettes), are_tables(job, layout, tables)
  proved require has_tables(job, palettes, tables)
  claim are_picture_files(
    job,
    layout,
    job.sheet.frames[number],
    name,
    palettes,
    result.0,
    result.1,
    result.2,
  )

  frame = job.sheet.frames[number]
  choices = copy layout.choices[frame.first_tile..frame.end_tile()]
  packed = pack_tiles(job, layout, painters, proof_only(tables), frame)
  preview = preview_of(job, layout, tables, frame, packed)
  spec unshared = packed
  Stored { stored_tiles, map } = storage.store(job, number, choices, packed)
  prove every tile in 0..frame.columns * frame.rows {
    cell_at(job, map, tile) is some(cell)
      and layout.choices.get(frame.first_tile + tile) is some(choice)
      and choice == cell.palette
      and every i in 0..job.area() {
        drawn(job, palettes, map, stored_tiles, tile, i)
          == color.bytes_of(layout.shown(job.sheet, frame.first_tile + tile, i))
      }
  } by {
    tile_is_drawn(job, layout, tables, frame, palettes, map, stored_tiles, unshared, tile)
  }

  (
    File { name: "{name}.tiles", bytes: stored_tiles },
    File { name: "{name}.map", bytes: map },
    File { name: "{name}.preview.png", bytes: preview },
  )
}

// The preview is drawn from each tile's packed indices, which the saved files are proved to hold.
fn preview_of(
  job: Job,
  layout: Layout,
  tables: [List<Pixel>],
  frame: Frame,
  packed: [u8],
) -> List<u8> {
  proved require are_packed(job, layout, tables, frame, packed)
  claim png.holds(result, frame.width, frame.height, look(job, layout, frame))

  spec whole = look(job, layout, frame)
  (width, size) = (frame.width, job.sheet.tile_size)
  part_size = size * png.row_size(width)
  var rows = List.filled(frame.height * png.row_size(width), u8(0))
  rows.parallel_chunks(part_size, (start, edit part) => {
    invariant every at in 0..min(start, rows.size) { rows[at] == png.row_byte(whole, width, at) }

    row = start / part_size
    pixels = draw_row(job, layout, tables, frame, packed, row)
    png.write_rows(pixels, width, edit part)
    prove start == row * size * (1 + 4 * width)
    prove every at in 0..part.size { part[at] == png.row_byte(whole, width, start + at) } by {
      png.rows_of_part(pixels, whole, width, row * size, part.size / (1 + 4 * width), at)
    }
  })

  file = png.file_around(width, frame.height, rows)
  prove png.are_rows(rows, width, frame.height, whole)
    and png.is_around(file, width, frame.height, rows)
  proof unfold png.holds(file, width, frame.height, whole)
  file
}

// Returns the rows of a picture's pixels that one row of its tiles covers.
fn draw_row(
  job: Job,
  layout: Layout,
  tables: [List<Pixel>],
  frame: Frame,
  packed: [u8],
  row: Size,
) -> List<Pixel> {
  require row < frame.rows
  proved require are_packed(job, layout, tables, frame, packed)
  claim every i, pixel in result {
    look(job, layout, frame).get(row * job.sheet.tile_size * frame.width + i) == pixel
  }

  (width, size) = (frame.width, job.sheet.tile_size)

  tiles = List.filled_by(
    frame.columns,
    column => draw_tile(job, layout, tables, frame, packed, row * frame.columns + column),
  )
  pixels = job.sheet.assemble(frame, row, tiles)
  prove every i, pixel in pixels {
    look(job, layout, frame).get(row * size * width + i) == pixel
  } by {
    (x, y) = (i % width, i / width)
    unfold is_from(tiles, size, x, y, pixel)
    grid.row_and_column(row, size, y)
    looks_at(job, layout, frame, x, row * size + y)
  }

  pixels
}

fn draw_tile(
  job: Job,
  layout: Layout,
  tables: [List<Pixel>],
  frame: Frame,
  packed: [u8],
  tile: Size,
) -> List<Pixel> {
  require tile < frame.columns * frame.rows
  proved require are_packed(job, layout, tables, frame, packed)
  claim result.size == job.area()
  claim every i, pixel in result { pixel == layout.shown(job.sheet, frame.first_tile + tile, i) }

  (at, size) = (frame.first_tile + tile, job.format.packed_size(job.area()))
  own = packed[tile * size..(tile + 1) * size]
  pixels = job.format.draw_tile(tables[layout.choices[at]], own, job.area())
  prove is_packed(job, layout, tables, at, own)
  prove every i, pixel in pixels { pixel == layout.shown(job.sheet, at, i) } by {
    unfold job.format.index_in(own, i)
  }

  // The claims on `files` don't rest on this check. It's for a build whose proofs haven't been run.
  if not job.locks.are_kept(job.sheet.pixels(at), pixels) { panic("a locked color was lost") }
  pixels
}

// Each palette is a row of squares.
fn swatches(job: Job, tables: [List<Pixel>]) -> List<u8> {
  width = job.format.entries * swatch_size
  png.encode_in_parts(width, tables.size * swatch_size, swatch_size, number => {
    List.filled_by(width * swatch_size, i => tables[number][i % width / swatch_size])
  })
}

// Keeps the tiles with the highest penalties, and the first of those that are tied.
fn worst_of(take tiles: List<(Int, Score)>, count: Size) -> List<(Int, Score)> {
  var sorted = tiles
  sorted.sort_by_int(((_, score)) => -score.penalty)
  copy sorted.first_items(count)
}

// Lists the tiles with the highest penalties. A perfect tile is never listed.
fn worst_tiles(job: Job, layout: Layout, names: [Text], count: Size) -> Text {
  brushes = layout.brushes()
  slots: List<u8>? = if layout.stand_ins.is_empty() { none } else { layout.slots(job.sheet) }
  of_bands = parallel.map(job.sheet.bands, band => {
    (first, end) = job.sheet.span(band)
    scores = if slots is some(painted) {
      List.filled_by(end - first, i => survey.tile_score(job, layout, painted, first + i))
    } else {
      layout.tile_scores(job.sheet, band, brushes, job.seam_weight)
    }

    var flawed = List<(Int, Score)>()
    for i, score in scores {
      if score.penalty > 0 { flawed.push((first + i, score)) }
    }

    worst_of(flawed, count)
  })

  var text = "picture\tcolumn\trow\tpalette\tpenalty\tcolor_error\tseam_error\n"
  for (at, score) in worst_of(of_bands.join([]), count) {
    tile = job.sheet.tile(at)
    text.add("{printf.replace_control_chars(names[tile.picture])}\t{tile.column}\t{tile.row}\t")
    text.add("{layout.choices[at]}\t{score.penalty}\t{score.color_error}\t{score.seam_error}\n")
  }

  text
}
