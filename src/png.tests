type SmallSide = Int where 1 <= it <= 11

fn header_body(width: u32, height: u32, format: [u8]) -> List<u8> {
  concat([width.be_bytes(), height.be_bytes(), format])
}

// Builds a file whose `extra` chunks come between the header and the pixels.
fn file_of(header: [u8], rows: [u8], extra: [(Text, List<u8>)] = []) -> List<u8> {
  var file = copy signature[..]
  put_chunk(edit file, "IHDR", header)
  for (name, body) in extra { put_chunk(edit file, name, body) }
  for piece in gzip.compress(rows, :zlib).chunks(7) { put_chunk(edit file, "IDAT", piece) }
  put_chunk(edit file, "IEND", [])
  file
}

fn sample() -> List<u8> { encode(Picture.drawn(3, 2, (x, y) => u32(x * 5000 + y))) }

test "a picture reads back" (width: SmallSide, height: SmallSide, some_pixels: [Pixel; 7]) {
  picture = Picture.drawn(width, height, (x, y) => some_pixels[(x + 3 * y) % 7])
  expect decode(encode(picture)) == picture
}

test "each filter, worked by hand" {
  (filter, expected) = each(
    (u8(0), [u8(1), 2, 250]),
    (1, [1, 3, 253]),
    (2, [11, 32, 14]),
    (3, [6, 20, 14]),
    (4, [11, 32, 14]),
  )
  var row = [u8(1), 2, 250]
  unfilter(filter, edit row, [10, 30, 20], 1)
  expect row == expected
}

test "Paeth's predictor takes the nearest neighbor, and the earlier one in a tie" {
  expect paeth(10, 50, 50) == 10 and paeth(50, 10, 50) == 10 and paeth(10, 30, 20) == 20
  expect paeth(0, 30, 20) == 0 and paeth(30, 0, 20) == 0
}

test "a file that's cut short anywhere is refused" {
  file = sample()
  for size in 0..8 { expect decode(file[..size]) fails :not_png }
  for size in 8..file.size { expect decode(file[..size]) fails :truncated }
}

test "a changed byte is noticed" {
  var file = sample()
  file[45] ^= 1
  expect decode(file) fails :bad_checksum
}

test "pixel data has to match the header" {
  one_pixel = header_body(1, 1, [8, 6, 0, 0, 0])
  expect decode(file_of(one_pixel, [0, 1, 2, 3, 255])).pixels == [0x010203]
  expect decode(file_of(one_pixel, [0, 1, 2, 3])) fails :bad_pixels
  expect decode(file_of(one_pixel, [0, 1, 2, 3, 255, 0])) fails :bad_pixels
  expect decode(file_of(one_pixel, [5, 1, 2, 3, 255])) fails :bad_pixels
}

test "a header can't claim an empty or a vast picture" {
  expect decode(file_of(header_body(0, 1, [8, 6, 0, 0, 0]), [0])) fails :bad_header
  side = each(u32(100_000), 0x7fff_ffff)
  expect decode(file_of(header_body(side, side, [8, 6, 0, 0, 0]), [0])) fails :bad_pixels
}

test "an unknown chunk is skipped, unless it's critical" {
  header = header_body(1, 1, [8, 6, 0, 0, 0])
  expect decode(file_of(header, [0, 0, 0, 9, 255], [("noTe", [1])])).pixels == [9]
  expect decode(file_of(header, [0, 0, 0, 9, 255], [("NoTe", [1])])) fails :unsupported
}
