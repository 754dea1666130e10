type Small = Int where 1 <= it <= 9

// Each pixel's green is its x, and its blue is its y.
fn numbered(width: Side, height: Side) -> Picture {
  Picture.drawn(width, height, (x, y) => color.rgb(0, u8(x), u8(y)))
}

test "a tile that hangs over the border is filled with transparent pixels" {
  var sheet = Sheet(2)
  sheet.add(numbered(2, 2))
  expect not sheet.has_transparency()

  sheet.add(numbered(3, 1))
  clear = u32(color.transparent)
  expect sheet.tiles.map(tile => tile.pixels)
    == [[0, 0x100, 1, 0x101], [0, 0x100, clear, clear], [0x200, clear, clear, clear]]
  expect sheet.has_transparency()
}

test "a picture's tiles go back together" (size: Small, width: Small, height: Small) {
  var sheet = Sheet(size)
  sheet.add(numbered(3, 3))
  sheet.add(numbered(width, height))
  frame = sheet.frames[1]
  tiles = sheet.tiles[frame.first_tile..frame.end_tile()].map(tile => tile.pixels)
  expect sheet.assemble(frame, tiles) == numbered(width, height)
}

test "each pair across an edge touches in the picture" (size: Small, columns: Small, edge: Edge) {
  var sheet = Sheet(size), pairs = Set<(Int, Int)>()
  sheet.add(numbered(size * columns, size * 2))
  sheet.add(numbered(size, size))  // This has no neighbors.
  for at, tile in sheet.tiles {
    other = sheet.neighbor(at, edge) else continue
    sheet.each_pair(edge, (here, there) => {
      step = color.shift(tile.pixels[here], sheet.tiles[other].pixels[there])
      expect (step.green, step.blue) == (edge.x_step, edge.y_step)
      _ = pairs.add((at, here))
    })
  }

  expect pairs.size == size * if edge is :left | :right { 2 * (columns - 1) } else { columns }
}
