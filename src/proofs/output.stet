// Why the saved files draw what the layout shows, and so what the artist drew.
part of output

proof fn picture_is_faithful(
  job: Job,
  layout: Layout,
  names: [Text],
  made: [File],
  number: Int,
  picture: Picture,
) {
  require job.locks.are_for(job.sheet), job.is_met_by(layout), are_files(job, layout, names, made)
  require job.sheet.has_picture(number, picture)
  claim is_faithful(job, made, number, picture)

  prove every y in 0..picture.height {
    every x in 0..picture.width { comes_back(job, made, number, picture, x, y) }
  } by {
    pixel_comes_back(job, layout, names, made, number, picture, x, y)
  }

  unfold is_faithful(job, made, number, picture)
}

proof fn pixel_comes_back(
  job: Job,
  layout: Layout,
  names: [Text],
  made: [File],
  number: Int,
  picture: Picture,
  x: Int,
  y: Int,
) {
  require job.locks.are_for(job.sheet), job.is_met_by(layout), are_files(job, layout, names, made)
  require job.sheet.has_picture(number, picture), 0 <= x < picture.width, 0 <= y < picture.height
  claim comes_back(job, made, number, picture, x, y)

  unfold job.sheet.has_picture(number, picture)
  (frame, size) = (job.sheet.frames[number], job.sheet.tile_size)
  (tile, i) = (frame.tile_at(size, x, y), place_at(size, x, y))
  at = frame.first_tile + tile
  (tiles, map, preview) = (made[3 * number + 3], made[3 * number + 4], made[3 * number + 5])
  prove job.sheet.pixel(at, i) == picture.at(x, y)
  prove x / size < frame.columns and y / size < frame.rows
  grid.is_inside(y / size, frame.rows, frame.columns, x / size)
  grid.is_inside(y % size, size, size, x % size)
  prove draw_layout(job, layout, frame, made[0].bytes, map.bytes, tiles.bytes) by {
    unfold are_picture_files(job, layout, frame, names[number], made[0].bytes, tiles, map, preview)
  }

  prove drawn(job, made[0].bytes, map.bytes, tiles.bytes, tile, i)
      == color.bytes_of(layout.shown(job.sheet, at, i)) by {
    unfold draw_layout(job, layout, frame, made[0].bytes, map.bytes, tiles.bytes)
  }

  lock_is_shown(job, layout, at, i)
  unfold color.bytes_of(layout.shown(job.sheet, at, i))
  unfold comes_back(job, made, number, picture, x, y)
}

proof fn lock_is_shown(job: Job, layout: Layout, at: Int, i: Int) {
  spec pixel = job.sheet.pixel(at, i)

  require job.locks.are_for(job.sheet), job.is_met_by(layout), 0 <= i < job.area()

  claim if pixel != color.transparent and job.locks.colors.has(pixel) {
    layout.shown(job.sheet, at, i) == pixel
  }

  if pixel != color.transparent and job.locks.colors.has(pixel) {
    prove 0 <= at < job.sheet.tile_count() by { unfold job.sheet.pixel(at, i) }
    prove job.sheet.has_color(at, pixel)
    prove job.locks.needs_of(at).has(pixel) by {
      unfold are_needs(job.locks.needs_of(at), job.sheet, job.locks.colors, at)
    }

    prove job.locks.allow(at, layout.palettes, layout.choices[at])
    prove layout.palette_of(at).has(pixel)
  }
}

proof fn pixel_is_drawn(
  job: Job,
  layout: Layout,
  tables: [List<Pixel>],
  frame: Frame,
  palettes: [u8],
  map: [u8],
  packed: [u8],
  tile: Int,
  i: Int,
) {
  require are_tables(job, layout, tables),
    has_tables(job, palettes, tables),
    are_packed(job, layout, tables, frame, packed)
  require 0 <= tile < map.size, map.size == frame.columns * frame.rows, 0 <= i < job.area()
  require layout.choices.get(frame.first_tile + tile) == map[tile]
  claim drawn(job, palettes, map, packed, tile, i)
    == color.bytes_of(layout.shown(job.sheet, frame.first_tile + tile, i))

  own = packed[tile * packed_size(job)..(tile + 1) * packed_size(job)]
  prove is_packed(job, layout, tables, frame.first_tile + tile, own)
  unfold is_packed(job, layout, tables, frame.first_tile + tile, own)
  index = job.format.index_in(own, i) else 0
  pixel = layout.shown(job.sheet, frame.first_tile + tile, i)
  prove job.format.index_in(own, i) == index
    and map[tile] < tables.size
    and tables[map[tile]].get(index) == pixel
  grid.row_and_column(map[tile], job.format.entries, index)
  grid.is_inside(map[tile], tables.size, job.format.entries, index)
  at = 4 * (map[tile] * job.format.entries + index)
  prove every c in 0..4 { palettes[at + c] == color.bytes_of(pixel)[c] }
  unfold drawn(job, palettes, map, packed, tile, i)
}

proof fn looks_at(job: Job, layout: Layout, frame: Frame, x: Int, y: Int) {
  require 0 <= x < frame.width, 0 <= y < frame.height
  claim look(job, layout, frame).get(y * frame.width + x) == look_at(job, layout, frame, x, y)

  grid.row_and_column(y, frame.width, x)
  grid.is_inside(y, frame.height, frame.width, x)
  unfold look(job, layout, frame)
}
