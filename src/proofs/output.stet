// Why the saved files draw what the layout shows, and so what the artist drew.
part of output

proof fn picture_is_faithful(
  job: Job,
  layout: Layout,
  names: [Text],
  made: Bundle,
  number: Int,
  picture: Picture,
) {
  require job.locks.are_for(job.sheet), job.is_met_by(layout), are_files(job, layout, names, made)
  require job.sheet.has_picture(number, picture)
  claim is_faithful(job, made, number, picture)

  prove every y in 0..picture.height {
    every x in 0..picture.width { comes_back(job, made, number, picture, x, y) }
  } by {
    pixel_comes_back(job, layout, names, made, number, picture, x, y)
  }
}

proof fn pixel_comes_back(
  job: Job,
  layout: Layout,
  names: [Text],
  made: Bundle,
  number: Int,
  picture: Picture,
  x: Int,
  y: Int,
) {
  require job.locks.are_for(job.sheet), job.is_met_by(layout), are_files(job, layout, names, made)
  require job.sheet.has_picture(number, picture), 0 <= x < picture.width, 0 <= y < picture.height
  claim comes_back(job, made, number, picture, x, y)

  (frame, size) = (job.sheet.frames[number], job.sheet.tile_size)
  (tile, i) = (frame.tile_at(size, x, y), position_at(size, x, y))
  at = frame.first_tile + tile
  (map, stored_tiles) = (made.pictures[number].map, made.pictures[number].stored_tiles)
  prove x / size < frame.columns and y / size < frame.rows
  prove draw_layout(job, layout, frame, made.palettes.bytes, map.bytes, stored_tiles.bytes)

  prove drawn(job, made.palettes.bytes, map.bytes, stored_tiles.bytes, tile, i)
    == color.bytes_of(layout.shown(job.sheet, at, i))

  lock_is_shown(job, layout, at, i)
}

proof fn lock_is_shown(job: Job, layout: Layout, at: Int, i: Int) {
  spec pixel = job.sheet.pixel(at, i)

  require job.locks.are_for(job.sheet), job.is_met_by(layout), 0 <= i < job.area()

  claim if pixel != color.transparent and job.locks.colors.has(pixel) {
    layout.shown(job.sheet, at, i) == pixel
  }

  if pixel != color.transparent and job.locks.colors.has(pixel) {
    prove job.locks.needs_of(at).has(pixel)

    prove job.locks.allow(at, layout.palettes, layout.choices[at])
  }
}

proof fn tile_is_drawn(
  job: Job,
  layout: Layout,
  tables: [List<Pixel>],
  frame: Frame,
  palettes: [u8],
  map: [u8],
  stored_tiles: [u8],
  packed: [u8],
  tile: Int,
) {
  spec at = frame.first_tile + tile

  require are_tables(job, layout, tables),
    has_tables(job, palettes, tables),
    are_packed(job, layout, tables, frame, packed)
  require 0 <= tile < frame.columns * frame.rows, at < layout.choices.size
  require storage.holds_tile(job, map, stored_tiles, tile, layout.choices[at], packed)

  claim cell_at(job, map, tile) is some(cell) and cell.palette == layout.choices[at]
  claim every i in 0..job.area() {
    drawn(job, palettes, map, stored_tiles, tile, i)
      == color.bytes_of(layout.shown(job.sheet, at, i))
  }

  own = packed[tile * packed_size(job)..(tile + 1) * packed_size(job)]
  prove is_packed(job, layout, tables, at, own)
  unfold is_packed(job, layout, tables, at, own)
  prove every i in 0..job.area() {
    drawn(job, palettes, map, stored_tiles, tile, i)
      == color.bytes_of(layout.shown(job.sheet, at, i))
  } by {
    prove index_at(job, packed, tile, i) == job.format.index_in(own, i)
    index = job.format.index_in(own, i) else 0
    grid.row_and_column(layout.choices[at], job.format.entries, index)
  }
}

proof fn looks_at(job: Job, layout: Layout, frame: Frame, x: Int, y: Int) {
  require 0 <= x < frame.width, 0 <= y < frame.height
  claim look(job, layout, frame).get(y * frame.width + x) == look_at(job, layout, frame, x, y)

  grid.row_and_column(y, frame.width, x)
}

proof fn palettes_can_be_shown(job: Job, layout: Layout, tables: [List<Pixel>], palettes: [u8]) {
  require layout.suits(job.depth),
    are_tables(job, layout, tables),
    has_tables(job, palettes, tables)
  claim are_levels(job, palettes)

  gamut.ends_are_levels(job.depth)
}

proof fn previews_can_be_shown(job: Job, layout: Layout) {
  require layout.suits(job.depth)
  claim can_show_previews(job, layout)

  gamut.ends_are_levels(job.depth)
}
