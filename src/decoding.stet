// Turns the bytes of the pictures' files into a sheet.
import cli
import parallel
import ./messages { Failure }
import ./png
import ./sheet { Sheet, TileSize }

// `contents` has the bytes of the first few pictures, or of them all.
pub fn decode_sheet(
  pictures: [cli.File],
  take contents: List<List<u8>>,
  tile_size: TileSize,
) -> Sheet {
  claim if succeeds { result.tile_size == tile_size }

  // The sheet has each file's own pixels.
  claim if succeeds {
    result.frames.size == contents.size and every number, file in contents {
      if png.decode(file) returns picture { result.has_picture(number, picture) }
    }
  }

  // Each file is dropped as soon as it has been decoded.
  spec given = contents
  var files = contents
  var tiled = List.filled(files.size, Loaded.refused(:not_png))
  parallel.each_index(files.size, i => {
    invariant every earlier in 0..i { tiled[earlier].is_from(given[earlier], tile_size) }

    tiled[i] = load(replace(edit files[i], []), tile_size)
  })

  var all = List<sheet.Tiled>()
  spec loaded = tiled
  for i, outcome in take tiled {
    invariant all.size == i
      and every earlier in 0..i { loaded[earlier] is :cut(own) and own == all[earlier] }

    match take outcome {
      :cut(own) => all.push(own)
      :refused(problem) => fail Failure.bad_input("{pictures[i].text()}: {problem.message}")
    }
  }

  spec cuts = all
  whole = Sheet(tile_size, all)
  prove every number, file in given {
    if png.decode(file) returns picture { whole.has_picture(number, picture) }
  } by {
    if png.decode(file) returns picture {
      sheet.keeps_the_picture(whole, number, cuts[number], picture)
    }
  }

  whole
}

type Loaded = cut(sheet.Tiled) | refused(png.Problem)

spec fn Loaded.is_from(self, file: [u8], tile_size: TileSize) -> Bool {
  if self is :cut(tiled) and png.decode(file) returns picture {
    tiled.is_cut_from(picture, tile_size)
  }
}

fn load(file: [u8], tile_size: TileSize) -> Loaded {
  claim result.is_from(file, tile_size)

  picture = png.decode(file) catch problem { return :refused(problem) }
  :cut(sheet.cut(picture, tile_size))
}
