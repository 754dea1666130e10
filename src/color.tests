test "distance weighs each channel's square" {
  expect distance(0x000000, 0x010000) == 3
  expect distance(0x000200, 0x000000) == 16
  expect distance(0x000000, 0x000003) == 18
  expect distance(0x000000, 0xffffff) == 9 * 255 * 255
}

test "a pixel is transparent below half alpha" {
  expect rgba(with_alpha(0x102030, 127)) == [0, 0, 0, 0]
  expect rgba(with_alpha(0x102030, 128)) == [0x10, 0x20, 0x30, 255]
}

test "a color reads back from its text" (color: Color) { expect parse(hex(color)) == color }

test "a color has six hex digits, and may have a hash" {
  expect parse("#FF8800") == 0xff8800
  expect parse(each("", "#", "f80", "ff88001", "gg0000", "+f8800", "##ff8800")) is none
}
