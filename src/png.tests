type SmallSide = Int where 1 <= it <= 11

fn header_body(width: u32, height: u32, format: [u8]) -> List<u8> {
  concat([width.be_bytes(), height.be_bytes(), format])
}

// Builds a file whose `extra` chunks come between the header and the pixels.
fn file_of(header: [u8], rows: [u8], extra: [(Text, List<u8>)] = []) -> List<u8> {
  var file = copy signature[..]
  put_chunk(edit file, "IHDR", header)
  for (name, body) in extra { put_chunk(edit file, name, body) }
  for piece in gzip.compress(rows, :zlib).chunks(7) { put_chunk(edit file, "IDAT", piece) }
  put_chunk(edit file, "IEND", [])
  file
}

fn sample() -> List<u8> { encode(Picture.drawn(3, 2, (x, y) => u32(x * 5000 + y))) }

test "a picture reads back" (width: SmallSide, height: SmallSide, some_pixels: [Pixel; 7]) {
  picture = Picture.drawn(width, height, (x, y) => some_pixels[(x + 3 * y) % 7])
  expect decode(encode(picture)) == picture
}

test "each filter, worked by hand" {
  (filter, expected) = each(
    (u8(0), [u8(1), 2, 250]),
    (1, [1, 3, 253]),
    (2, [11, 32, 14]),
    (3, [6, 20, 14]),
    (4, [11, 32, 14]),
  )
  var row = [u8(1), 2, 250]
  unfilter(filter, edit row, [10, 30, 20], 1)
  expect row == expected
}

test "Paeth's predictor takes the nearest neighbor, and the earlier one in a tie" {
  expect paeth(10, 50, 50) == 10 and paeth(50, 10, 50) == 10 and paeth(10, 30, 20) == 20
  expect paeth(0, 30, 20) == 0 and paeth(30, 0, 20) == 0
}

test "a file that's cut short anywhere is refused" {
  file = sample()
  for size in 0..8 { expect decode(file[..size]) fails :not_png }
  for size in 8..file.size { expect decode(file[..size]) fails :truncated }
}

test "a changed byte is noticed" {
  var file = sample()
  file[45] ^= 1
  expect decode(file) fails :bad_checksum
}

test "pixel data has to match the header" {
  one_pixel = header_body(1, 1, [8, 6, 0, 0, 0])
  expect decode(file_of(one_pixel, [0, 1, 2, 3, 255])).pixels == [0x010203]
  expect decode(file_of(one_pixel, [0, 1, 2, 3])) fails :bad_pixels
  expect decode(file_of(one_pixel, [0, 1, 2, 3, 255, 0])) fails :bad_pixels
  expect decode(file_of(one_pixel, [5, 1, 2, 3, 255])) fails :bad_pixels
}

test "unused bytes after the compressed pixels are ignored, but damage to the pixels isn't" (
  unused: List<u8>,
) {
  (header, is_damaged) = (header_body(1, 1, [8, 6, 0, 0, 0]), each(false, true))
  var file = copy signature[..], compressed = gzip.compress([0, 1, 2, 3, 255], :zlib)
  if is_damaged { compressed[compressed.size - 1] ^= 1 }
  put_chunk(edit file, "IHDR", header)
  put_chunk(edit file, "IDAT", compressed + unused)
  put_chunk(edit file, "IEND", [])
  if is_damaged {
    expect decode(file) fails :bad_pixels
  } else {
    expect decode(file).pixels == [0x010203]
  }
}

test "a header can't claim an empty or a vast picture" {
  expect decode(file_of(header_body(0, 1, [8, 6, 0, 0, 0]), [0])) fails :bad_header
  side = each(u32(100_000), 0x7fff_ffff)
  expect decode(file_of(header_body(side, side, [8, 6, 0, 0, 0]), [0])) fails :bad_pixels
}

test "an unknown chunk is skipped, unless it's critical" {
  header = header_body(1, 1, [8, 6, 0, 0, 0])
  expect decode(file_of(header, [0, 0, 0, 9, 255], [("noTe", [1])])).pixels == [9]
  expect decode(file_of(header, [0, 0, 0, 9, 255], [("NoTe", [1])])) fails :unsupported
}

fn one_row(
  width: u32,
  depth: u8,
  kind: Kind,
  row: [u8],
  extra: [(Text, List<u8>)] = [],
) -> List<Pixel> {
  decode(
    file_of(header_body(width, 1, [depth, kind.code, 0, 0, 0]), concat([[0], row]), extra)
  ).pixels
}

test "gray is stretched or rounded to 8 bits" {
  expect one_row(3, 1, :gray, [0b1010_0000]) == [0xffffff, 0, 0xffffff]
  expect one_row(3, 2, :gray, [0b01_10_11_00]) == [0x555555, 0xaaaaaa, 0xffffff]
  expect one_row(3, 4, :gray, [0x1e, 0x30]) == [0x111111, 0xeeeeee, 0x333333]
  expect one_row(1, 8, :gray, [0x42]) == [0x424242]
  expect one_row(3, 16, :gray, [0x42, 0x42, 0, 0x81, 0xff, 0xff]) == [0x424242, 0x010101, 0xffffff]
}

test "each way of marking a pixel as transparent" {
  clear = u32(color.transparent)
  expect one_row(2, 8, :gray_alpha, [7, 127, 7, 128]) == [clear, 0x070707]
  expect one_row(1, 16, :rgb_alpha, [1, 1, 2, 2, 3, 3, 0x80, 0]) == [0x010203]
  expect one_row(2, 4, :gray, [0x12], [("tRNS", [0, 2])]) == [0x111111, clear]
  expect one_row(2, 8, :rgb, [1, 2, 3, 1, 2, 4], [("tRNS", [0, 1, 0, 2, 0, 3])])
    == [clear, 0x010204]
  expect one_row(2, 1, :indexed, [0x40], [("PLTE", [1, 2, 3, 4, 5, 6]), ("tRNS", [0])])
    == [clear, 0x040506]

  // The key is compared before the samples are rounded.
  expect one_row(2, 16, :gray, [1, 1, 1, 2], [("tRNS", [1, 1])]) == [clear, 0x010101]
}

// libpng reads these so.
test "white is transparent if its key has every bit set" {
  clear = u32(color.transparent)
  expect one_row(2, 1, :gray, [0x80], [("tRNS", [0, 255])]) == [clear, 0]
  expect one_row(2, 8, :rgb, [255, 255, 255, 1, 2, 3], [("tRNS", List.filled(6, u8(255)))])
    == [clear, 0x010203]
}

test "a key makes just its own color transparent, whatever its spare bits" (
  key: [u16; 3],
  flip: u8,
) {
  (kind, depth) =
    each((Kind.gray, 1), (:gray, 2), (:gray, 4), (:gray, 8), (:gray, 16), (:rgb, 8), (:rgb, 16))

  // The first pixel has the key's lowest bits. The second differs from it in just one of them.
  bits = List.filled_by(kind.channels * depth, i => (key[i / depth] >> (depth - 1 - i % depth)) & 1)
  var both = bits + bits, row = List.filled(both.size.ceil_div(8), u8(0)), body = List<u8>()
  both[bits.size + Int(flip) % bits.size] ^= 1
  for i, bit in both { row[i / 8] |= u8(bit) << (7 - i % 8) }
  for sample in key[..kind.channels] { body.put_be16(sample) }
  pixels = one_row(2, u8(depth), kind, row, [("tRNS", body)])
  expect pixels[0] == color.transparent and pixels[1] != color.transparent
}

test "an index has to be in the palette" {
  expect one_row(1, 8, :indexed, [1], [("PLTE", [1, 2, 3])]) fails :bad_index
  expect one_row(1, 8, :indexed, [0]) fails :bad_index
}

test "a depth has to suit the kind of picture" {
  (depth, kind) = each((u8(4), Kind.rgb), (16, :indexed), (3, :gray), (0, :gray))
  expect one_row(1, depth, kind, [0]) fails :bad_header
}

// Which pass has each pixel, as the PNG standard draws it.
const pass_pattern: List<Text> = [
  "16462646", "77777777", "56565656", "77777777", "36463646", "77777777", "56565656", "77777777",
]

test "an interlaced picture of any size is put back together" {
  (width, height) = (each(1..11), each(1..11))
  var rows = List<u8>()
  for pass in "1234567".bytes {
    for y in 0..height {
      var row = List<u8>()
      for x in 0..width {
        if pass_pattern[y % 8][x % 8] == pass { row.extend([0, u8(x), u8(y)]) }
      }

      if not row.is_empty() { rows.extend(concat([[0], row])) }
    }
  }

  file = file_of(header_body(u32(width), u32(height), [8, 2, 0, 0, 1]), rows)
  expect decode(file) == Picture.drawn(width, height, (x, y) => color.rgb(0, u8(x), u8(y)))
}

// Damage to a file seldom gets past its checksums, so this builds valid chunks around odd contents.
test "odd contents are read or refused, with no panic" (
  width: SmallSide,
  height: SmallSide,
  kind: Kind,
  depth: Depth,
  is_interlaced: Bool,
  noise: [u8; 13],
  palette: List<u8>,
  transparency: List<u8>,
) {
  header = Header { width, height, kind, depth, is_interlaced }
  var rows = List<u8>()
  for pass in header.passes() {
    for y in 0..pass.rows {
      rows.push(noise[y] % 5)
      rows.append(List.filled_by(header.row_size(pass), i => noise[(i + y) % 13]))
    }
  }

  body = header_body(u32(width), u32(height), [u8(depth), kind.code, 0, 0, u8(Int(is_interlaced))])
  picture = decode(file_of(body, rows, [("PLTE", palette), ("tRNS", transparency)])) catch problem {
    expect if kind.min_depth <= depth <= kind.max_depth {
      problem is :bad_index
    } else {
      problem is :bad_header
    }

    return
  }

  expect picture.width == width and picture.height == height
}

test "a row of true color is read as it would be a pixel at a time" (
  width: u8,
  has_alpha: Bool,
  noise: [u8; 13],
) {
  kind: Kind = if has_alpha { :rgb_alpha } else { :rgb }
  header = Header { width: 1 + Int(width), height: 1, kind, depth: 8, is_interlaced: false }
  chunks = Chunks { header: [], palette: [], transparency: [] }
  row = List.filled_by(header.width * kind.channels, i => noise[i % 13])
  expect one_row(u32(header.width), 8, kind, row)
    == List.filled_by(header.width, i => read_pixel(row, i, header, chunks))
}

test "Paeth's predictor is the standard's" (left: u8, up: u8, corner: u8) {
  guess = Int(left) + up - corner
  expect [left, up, corner].min_by(near => (guess - near).abs()) == paeth(left, up, corner)
}
