// The claims only say that `get` undoes `pack`, so this pins down where the bits go.
test "packing matches a version that goes a bit at a time" (bytes: List<u8>, width: Width) {
  numbers = bytes.map(byte => u8(Int(byte) % (1 << width)))
  var expected = List.filled((numbers.size * width).ceil_div(8), u8(0))
  for bit in 0..numbers.size * width {
    expected[bit / 8] |= ((numbers[bit / width] >> (bit % width)) & 1) << (bit % 8)
  }

  expect pack(numbers, width) == expected
  expect unpack(expected, numbers.size, width) == numbers
}
