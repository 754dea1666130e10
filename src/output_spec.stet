// What a run's files must say, by README.md's account of them. Nothing here runs, and it's kept
// apart from output.stet, which is proved against it.
import ./bundle { Bundle, PictureFiles }
import ./catalog
import ./color { Pixel }
import ./gamut
import ./job { Job }
import ./layout { Layout }
import ./picture { Picture }
import ./png
import ./sheet { Frame, position_at }
import ./storage { cell_at, index_at }

// The red, green, blue and alpha that a display draws for pixel `i` of a picture's tile, by
// README.md's account of the three files. It's empty if they lack something that it needs.
pub spec fn drawn(
  job: Job,
  palettes: [u8],
  map: [u8],
  stored_tiles: [u8],
  tile: Int,
  i: Int,
) -> [u8] {
  opaque

  cell = cell_at(job, map, tile) else return []
  source = catalog.source(job.sheet.tile_size, cell.flips, i)
  index = index_at(job, stored_tiles, cell.stored_tile, source) else return []
  at = 4 * (cell.palette * job.format.entries + index)
  if index >= job.format.entries or at < 0 or at + 4 > palettes.size { return [] }
  palettes[at..at + 4]
}

// Whether the map names each tile's palette, and the files draw each pixel as it looks in that.
pub spec fn draw_layout(
  job: Job,
  layout: Layout,
  frame: Frame,
  palettes: [u8],
  map: [u8],
  stored_tiles: [u8],
) -> Bool {
  opaque

  storage.are_sound(job, map, stored_tiles, frame.columns * frame.rows)
    and every tile in 0..frame.columns * frame.rows {
      cell_at(job, map, tile) is some(cell)
        and layout.choices.get(frame.first_tile + tile) is some(choice)
        and choice == cell.palette
        and every i in 0..job.area() {
          drawn(job, palettes, map, stored_tiles, tile, i)
            == color.bytes_of(layout.shown(job.sheet, frame.first_tile + tile, i))
        }
    }
}

// How a picture looks, row by row.
pub spec fn look(job: Job, layout: Layout, frame: Frame) -> [Pixel] {
  opaque

  claim result.size == frame.width * frame.height

  range_list(0, frame.width * frame.height)
    .map(i => look_at(job, layout, frame, i % frame.width, i / frame.width))
}

pub spec fn look_at(job: Job, layout: Layout, frame: Frame, x: Int, y: Int) -> Pixel {
  size = job.sheet.tile_size
  layout.shown(job.sheet, frame.first_tile + frame.tile_at(size, x, y), position_at(size, x, y))
}

// Whether these are a picture's three files.
pub spec fn are_picture_files(
  job: Job,
  layout: Layout,
  frame: Frame,
  name: Str,
  palettes: [u8],
  own: PictureFiles,
) -> Bool {
  opaque

  own.stored_tiles.name == "{name}.tiles"
    and own.map.name == "{name}.map"
    and own.preview.name == "{name}.preview.png"
    and draw_layout(job, layout, frame, palettes, own.map.bytes, own.stored_tiles.bytes)
    and png.holds(own.preview.bytes, frame.width, frame.height, look(job, layout, frame))
}

// Whether each picture has its three files, and they draw it with the one palettes.bin.
pub spec fn are_files(job: Job, layout: Layout, names: [Text], made: Bundle) -> Bool {
  names.size == job.sheet.frames.size
    and made.pictures.size == names.size
    and made.palettes.name == "palettes.bin"
    and every n, frame in job.sheet.frames {
      are_picture_files(job, layout, frame, names[n], made.palettes.bytes, made.pictures[n])
    }
}

// Whether the files draw a picture with just its own transparent pixels, and with its locked colors
// unchanged.
pub spec fn is_faithful(job: Job, made: Bundle, number: Int, picture: Picture) -> Bool {
  opaque

  every y in 0..picture.height {
    every x in 0..picture.width { comes_back(job, made, number, picture, x, y) }
  }
}

pub spec fn comes_back(
  job: Job,
  made: Bundle,
  number: Int,
  picture: Picture,
  x: Int,
  y: Int,
) -> Bool {
  opaque

  own = made.pictures.get(number) else return false
  (size, original) = (job.sheet.tile_size, picture.at(x, y))
  tile = y / size * picture.width.ceil_div(size) + x / size
  (palettes, map, stored_tiles) = (made.palettes.bytes, own.map.bytes, own.stored_tiles.bytes)
  bytes = drawn(job, palettes, map, stored_tiles, tile, position_at(size, x, y))
  if original == color.transparent { return bytes == [0, 0, 0, 0] }
  bytes.size == 4
    and bytes[3] == 255
    and (not job.locks.colors.has(original) or bytes == color.bytes_of(original))
}

// An entry's alpha is 0 or 255, which are levels at any depth.
pub spec fn are_levels(job: Job, palettes: [u8]) -> Bool {
  opaque

  every byte in palettes { gamut.is_level(job.depth, byte) }
}

pub spec fn can_show_previews(job: Job, layout: Layout) -> Bool {
  opaque

  every frame in job.sheet.frames {
    every pixel in look(job, layout, frame) { can_show(job, pixel) }
  }
}

spec fn can_show(job: Job, pixel: Pixel) -> Bool {
  pixel == color.transparent or gamut.can_show(job.depth, pixel)
}
