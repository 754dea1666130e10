test "the nearest color is judged by eye, and the first wins a tie" {
  expect nearest([0x001000, 0x100000, 0x000010], 0x000000) == 2
  expect nearest([0xffffff, 0x000004, 0x000000], 0x000002) == 1
}

test "transparent pixels add no error" {
  var slots = [u8(9); 3]
  expect paint([0xffffff, color.transparent, 0x000012], [0x000010, 0xffffff], edit slots) == 8
  expect slots == [1, 0, 0]
}

test "a tidy palette goes from dark to light, with no repeats" {
  expect tidied([0x00ff00, 0xff0000, 0x0000ff, 0xff0000]) == [0x0000ff, 0xff0000, 0x00ff00]
}
