import ./plain

fn levels_of(depth: Depth) -> List<u8> {
  Set.of(List.filled_by(511, halves => nearest_level(depth, halves))).keys()
}

test "the levels are spread evenly, and each is in its value's top bits" {
  expect levels_of(1) == [0, 255] and levels_of(3) == [0, 36, 73, 109, 146, 182, 219, 255]
  depth = each(1..9)
  expect levels_of(depth).size == 1 << depth
  for level, value in levels_of(depth) { expect value >> (8 - depth) == level }
}

test "any value goes to the nearest level" {
  depth = each(1..9)
  for quarters in 0..=4 * 255 {
    expect nearest_level(depth, quarters / 2) == plain.nearest_level(depth, F64(quarters) / 4.0)
  }
}

expect nearest(3, 0x2449b6) == 0x2449b6 and nearest(3, 0x64f011) == 0x6dff00
expect nearest(5, 0x646464) == 0x636363 and nearest(8, 0x646566) == 0x646566
