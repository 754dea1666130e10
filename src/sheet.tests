import ./samples

type Small = Int where 1 <= it <= 9

// Each pixel's green is its x, and its blue is its y.
fn numbered(width: Side, height: Side) -> Picture {
  Picture.drawn(width, height, (x, y) => color.rgb(0, u8(x), u8(y)))
}

fn all_pixels(sheet: Sheet) -> List<List<Pixel>> {
  List.filled_by(sheet.tile_count(), at => copy sheet.pixels(at))
}

test "a tile that hangs over the border is filled with transparent pixels" {
  expect not samples.sheet_of(2, [numbered(2, 2)]).has_transparency()

  sheet = samples.sheet_of(2, [numbered(2, 2), numbered(3, 1)])
  clear = u32(color.transparent)
  expect all_pixels(sheet)
    == [[0, 0x100, 1, 0x101], [0, 0x100, clear, clear], [0x200, clear, clear, clear]]
  expect sheet.has_transparency()
}

test "one transparent pixel is told from any amount of padding" (size: TileSize, hole: Small?) {
  picture =
    Picture.drawn(9, 5, (x, y) => if hole == x + 1 and y == 4 { color.transparent } else { 0 })
  expect samples.sheet_of(size, [numbered(3, 3), picture]).are_pictures_opaque() == (hole is none)
}

test "a picture's tiles go back together" (size: Small, width: Small, height: Small) {
  sheet = samples.sheet_of(size, [numbered(3, 3), numbered(width, height)])
  frame = sheet.frames[1]
  tiles = all_pixels(sheet)[frame.first_tile..frame.end_tile()]
  rows =
    List.filled_by(frame.rows, row => sheet.assemble(frame, row, tiles.chunk(row, frame.columns)))
  expect rows.join([]) == numbered(width, height).pixels
}

test "each pair across an edge touches in the picture" (size: Small, columns: Small, edge: Edge) {
  // The second picture's tile has no neighbors.
  sheet = samples.sheet_of(size, [numbered(size * columns, size * 2), numbered(size, size)])
  var pairs = Set<(Int, Int)>()
  for at in 0..sheet.tile_count() {
    other = sheet.neighbor(at, edge) else continue
    sheet.each_pair(edge, (here, there) => {
      step = color.shift(sheet.pixels(at)[here], sheet.pixels(other)[there])
      expect (step.green, step.blue) == (edge.x_step, edge.y_step)
      _ = pairs.add((at, here))
    })
  }

  expect pairs.size == size * if edge is :left | :right { 2 * (columns - 1) } else { columns }
}
