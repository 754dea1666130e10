test "the nearest color is judged by eye, and the first wins a tie" {
  expect nearest([0x001000, 0x100000, 0x000010], 0x000000) == 2
  expect nearest([0xffffff, 0x000004, 0x000000], 0x000002) == 1
}

test "a tidy palette goes from dark to light, with no repeats" {
  expect tidied([0x00ff00, 0xff0000, 0x0000ff, 0xff0000]) == [0x0000ff, 0xff0000, 0x00ff00]
}
