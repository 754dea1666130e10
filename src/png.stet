// Reads and writes PNG files. A file is a signature and then a series of chunks, each with its
// size, its name, its body and a checksum.
import crc
import cursor
import gzip
import ./color { Pixel }
import ./grid
import ./picture { Picture, Side }

const signature: [u8; 8] = [0x89, 'P', 'N', 'G', '\r', '\n', 0x1a, '\n']
const max_chunk_size = (1 << 31) - 1

pub table Problem | message: Str {
  not_png         | "it isn't a PNG file"
  truncated       | "the PNG file is cut short"
  bad_checksum    | "the PNG file is damaged: a checksum is wrong"
  bad_header      | "the PNG file's header is invalid"
  unsupported     | "the PNG file needs a feature that isn't supported"
  bad_pixels      | "the PNG file's pixel data is damaged"
  bad_index       | "the PNG file has a pixel that isn't in its palette"
}

pub fn encode(picture: Picture) -> List<u8> {
  encode_in_parts(picture.width, picture.height, 1, y => copy picture.row(y))
}

// Writes 8-bit RGBA, with no filters, since art with few colors compresses best without them.
// `draw` returns the pixels of one part, which is `part_height` rows, or fewer at the bottom.
pub inline fn encode_in_parts(
  width: Side,
  height: Side,
  part_height: Side,
  draw: pure fn(Int) -> List<Pixel>,
) -> List<u8> {
  var rows = List.filled(height * row_size(width), u8(0))
  rows.parallel_chunks(part_height * row_size(width), (start, edit part) => {
    write_rows(draw(start / row_size(width) / part_height), width, edit part)
  })

  file_around(width, height, rows)
}

// The bytes that a row is written in, before it's compressed.
pub inline fn row_size(width: Side) -> Size { 1 + 4 * width }

// One of those bytes. Each row begins with a 0, for no filter.
pub spec fn row_byte(pixels: [Pixel], width: Side, at: Int) -> u8 {
  opaque

  (y, k) = (at / (1 + 4 * width), at % (1 + 4 * width))
  if k <= 0 { return 0 }
  color.bytes_of(pixels.get(y * width + (k - 1) / 4) else color.transparent)[(k - 1) % 4]
}

// Whether the file is what `file_around` makes of these pixels' rows.
pub spec fn holds(file: [u8], width: Side, height: Side, pixels: [Pixel]) -> Bool {
  opaque

  any rows: List<u8> {
    are_rows(rows, width, height, pixels) and is_around(file, width, height, rows)
  }
}

pub spec fn are_rows(rows: [u8], width: Side, height: Side, pixels: [Pixel]) -> Bool {
  rows.size == height * (1 + 4 * width)
    and every at, byte in rows { byte == row_byte(pixels, width, at) }
}

pub spec fn is_around(file: [u8], width: Side, height: Side, rows: [u8]) -> Bool {
  known_file(width, height, rows) is some(made) and made == file
}

// To a proof, this is none if the call doesn't return.
pub fn known_file(width: Side, height: Side, rows: [u8]) -> List<u8>? {
  file_around(width, height, rows)
}

pub fn write_rows(pixels: [Pixel], width: Side, edit bytes: [u8]) {
  require bytes.size % row_size(width) == 0, pixels.size == bytes.size / row_size(width) * width
  claim every at, byte in bytes { byte == row_byte(pixels, width, at) }

  size = row_size(width)
  for y in 0..bytes.size / size {
    bytes[y * size] = 0
    write_rgba(pixels[y * width..(y + 1) * width], edit bytes[y * size + 1..(y + 1) * size])
  }
}

// Some whole rows have the same bytes by themselves as in their picture, where they start at `top`.
pub proof fn rows_of_part(
  part: [Pixel],
  whole: [Pixel],
  width: Side,
  top: Int,
  count: Int,
  at: Int,
) {
  require top >= 0, part.size == count * width, 0 <= at < count * (1 + 4 * width)
  require every i, pixel in part { whole.get(top * width + i) == pixel }
  claim row_byte(part, width, at) == row_byte(whole, width, top * (1 + 4 * width) + at)
}

simd fn write_rgba(pixels: [Pixel], edit bytes: [u8]) {
  require bytes.size == 4 * pixels.size
  claim every at, byte in bytes { byte == color.bytes_of(pixels[at / 4])[at % 4] }

  for i, pixel in pixels {
    [red, green, blue, alpha] = color.rgba(pixel)
    (bytes[4 * i], bytes[4 * i + 1], bytes[4 * i + 2], bytes[4 * i + 3]) = (red, green, blue, alpha)
  }
}

pub fn file_around(width: Side, height: Side, rows: [u8]) -> List<u8> {
  header = concat([u32(width).be_bytes(), u32(height).be_bytes(), [8, 6, 0, 0, 0]])
  var file = copy signature[..]
  put_chunk(edit file, "IHDR", header)
  for piece in gzip.compress(rows, :zlib).chunks(max_chunk_size) {
    put_chunk(edit file, "IDAT", piece)
  }

  put_chunk(edit file, "IEND", [])
  file
}

fn put_chunk(edit file: List<u8>, name: [u8], body: [u8]) {
  require body.size <= max_chunk_size

  file.put_be32(u32(body.size))
  file.extend(name)
  file.extend(body)
  file.put_be32(checksum(name, body))
}

fn checksum(name: [u8], body: [u8]) -> u32 { crc.crc32(crc.crc32(0, name), body) }

// Reads every kind of PNG. 16-bit samples are rounded to 8 bits, and gamma and color profiles are
// ignored, so that a color has the value that the artist's editor showed.
pub fn decode(file: [u8]) -> Picture fails Problem {
  chunks = read_chunks(file) catch cursor.Error(_) { fail Problem.truncated }
  header = read_header(chunks.header)
  passes = header.passes()
  var size = 0
  for pass in passes {
    pass_size = (1 + header.row_size(pass)).checked_mul(pass.rows) else fail Problem.bad_pixels
    size = size.checked_add(pass_size) else fail Problem.bad_pixels
  }

  var rows = inflate(chunks.compressed, size), at = 0
  var pixels: List<Pixel> = List.filled(header.width * header.height, color.transparent)
  for pass in passes {
    var above = List.filled(header.row_size(pass), u8(0))
    for y in pass.top..header.height by pass.y_step {
      filter = rows[at]
      edit row = rows[at + 1..at + 1 + above.size]
      unfilter(filter, edit row, above, header.pixel_bits().ceil_div(8))
      if header.is_true_color() and chunks.transparency.is_empty() {
        read_true_color(row, edit pixels[y * header.width..(y + 1) * header.width])
      } else {
        for i in 0..pass.columns {
          x = pass.left + i * pass.x_step
          pixels[y * header.width + x] = read_pixel(row, i, header, chunks)
        }
      }

      above.copy_from(row)
      at += 1 + above.size
    }
  }

  Picture { width: header.width, height: header.height, pixels }
}

// The bodies of the chunks that decide the pixels.
data Chunks { header: [u8], palette: [u8], transparency: [u8], compressed: List<u8> = [] }

fn read_chunks(file: [u8]) -> Chunks {
  var input = cursor.new(file.strip_prefix(signature) else fail Problem.not_png)
  (first_name, header) = read_chunk(edit input)
  if first_name != "IHDR" { fail Problem.bad_header }

  var chunks = Chunks { header, palette: [], transparency: [] }
  loop {
    (name, body) = read_chunk(edit input)
    match name {
      "PLTE" => chunks.palette = body
      "tRNS" => chunks.transparency = body
      "IDAT" => chunks.compressed.extend(body)
      "IEND" => return chunks
      // A chunk can be skipped only if its name starts in lower case.
      else => if name[0] is not 'a'..='z' { fail Problem.unsupported }
    }
  }
}

fn read_chunk(edit input: cursor.Cursor) -> ([u8], [u8]) {
  size = input.be32()
  name = input.bytes(4)
  body = input.bytes(size)
  if input.be32() != checksum(name, body) { fail Problem.bad_checksum }
  (name, body)
}

table Kind   | code: u8 | channels: Int | min_depth: Int | max_depth: Int {
  gray       | 0        | 1             | 1              | 16
  rgb        | 2        | 3             | 8              | 16
  indexed    | 3        | 1             | 1              | 8
  gray_alpha | 4        | 2             | 8              | 16
  rgb_alpha  | 6        | 4             | 8              | 16
}

// The bits in one sample, which is one channel of one pixel.
type Depth = Int where it == 1 or it == 2 or it == 4 or it == 8 or it == 16

data Header { width: Side, height: Side, kind: Kind, depth: Depth, is_interlaced: Bool }

fn read_header(body: [u8]) -> Header {
  if body.size != 13 { fail Problem.bad_header }
  width = Side.of(body.load_be32(0)) else fail Problem.bad_header
  height = Side.of(body.load_be32(4)) else fail Problem.bad_header
  depth = Depth.of(body[8]) else fail Problem.bad_header
  kind = Kind.all.first_where(kind => kind.code == body[9]) else fail Problem.bad_header
  if not (kind.min_depth <= depth <= kind.max_depth) { fail Problem.bad_header }
  if body[10] != 0 or body[11] != 0 or body[12] > 1 { fail Problem.unsupported }
  Header { width, height, kind, depth, is_interlaced: body[12] == 1 }
}

// A grid of pixels that are stored together. An interlaced picture has up to seven.
data Pass { left: Int, top: Int, x_step: Int, y_step: Int, columns: Int, rows: Int }

// Each is a pass's left, top, x_step and y_step.
const plain_grids = [(0, 0, 1, 1)]

const interlaced_grids = [
  (0, 0, 8, 8),
  (4, 0, 8, 8),
  (0, 4, 4, 8),
  (2, 0, 4, 4),
  (0, 2, 2, 4),
  (1, 0, 2, 2),
  (0, 1, 1, 2),
]

fn Header.passes(self) -> List<Pass> {
  grids = if @is_interlaced { interlaced_grids[..] } else { plain_grids[..] }
  var passes = List<Pass>()
  for (left, top, x_step, y_step) in grids {
    if left >= @width or top >= @height { continue }
    (columns, rows) = ((@width - left).ceil_div(x_step), (@height - top).ceil_div(y_step))
    passes.push(Pass { left, top, x_step, y_step, columns, rows })
  }

  passes
}

fn Header.pixel_bits(self) -> Int { @kind.channels * @depth }
fn Header.row_size(self, pass: Pass) -> Size { (pass.columns * @pixel_bits()).ceil_div(8) }

// Most files have whole rows of 8-bit red, green and blue, with or without alpha.
fn Header.is_true_color(self) -> Bool {
  @depth == 8 and not @is_interlaced and @kind is :rgb | :rgb_alpha
}

simd fn read_true_color(row: [u8], edit pixels: [Pixel]) {
  require row.size == 3 * pixels.size or row.size == 4 * pixels.size

  if row.size == 3 * pixels.size {
    for i in 0..pixels.size {
      pixels[i] = color.rgb(row[3 * i], row[3 * i + 1], row[3 * i + 2])
    }
  } else {
    for i in 0..pixels.size {
      shade = color.rgb(row[4 * i], row[4 * i + 1], row[4 * i + 2])
      pixels[i] = color.with_alpha(shade, row[4 * i + 3])
    }
  }
}

inline fn read_pixel(row: [u8], position: Size, header: Header, chunks: Chunks) -> Pixel {
  depth = header.depth
  var samples = [0; 4], bytes = [u8(0); 4]
  for channel in 0..header.kind.channels {
    samples[channel] = read_sample(row, position * header.kind.channels + channel, depth)
    bytes[channel] = to_byte(samples[channel], depth)
  }

  [a, b, c, d] = bytes
  key = chunks.transparency
  match header.kind {
    :gray => if is_key(samples[..1], key, depth) { color.transparent } else { color.rgb(a, a, a) }
    :rgb => if is_key(samples[..3], key, depth) { color.transparent } else { color.rgb(a, b, c) }
    :gray_alpha => color.with_alpha(color.rgb(a, a, a), b)
    :rgb_alpha => color.with_alpha(color.rgb(a, b, c), d)
    :indexed => {
      index = samples[0]
      [red, green, blue] =
        chunks.palette.slice(3 * index, 3 * index + 3) else fail Problem.bad_index

      // The entries that the list of alphas doesn't reach are opaque.
      color.with_alpha(color.rgb(red, green, blue), chunks.transparency.get(index) else 255)
    }
  }
}

// Whether these are the samples that the file marks as transparent. The key has 16 bits for each,
// and those beyond the depth mean nothing.
fn is_key(samples: [Int], key: [u8], depth: Depth) -> Bool {
  if key.size != 2 * samples.size { return false }
  for i, sample in samples {
    if Int(key.load_be16(2 * i)) & ((1 << depth) - 1) != sample { return false }
  }

  true
}

inline fn read_sample(row: [u8], position: Size, depth: Depth) -> Int {
  if depth == 8 { return row[position] }
  if depth == 16 { return row.load_be16(2 * position) }
  first_bit = position * depth
  (Int(row[first_bit / 8]) >> (8 - depth - first_bit % 8)) & ((1 << depth) - 1)
}

inline fn to_byte(sample: Int, depth: Depth) -> u8 {
  if depth == 8 { return u8(sample) }
  largest = (1 << depth) - 1
  u8((sample * 255 + largest / 2) / largest)
}

// Memory grows with what's really there, so a header that lies about the size can't use it up.
fn inflate(compressed: [u8], size: Int) -> List<u8> {
  claim if succeeds { result.size == size }

  max_output = Size.of(size) else fail Problem.bad_pixels
  rows = gzip.decompress(compressed, max_output, :zlib, allow_trailing_data: true) catch _ {
    fail Problem.bad_pixels
  }

  if rows.size != size { fail Problem.bad_pixels }
  rows
}

// Each byte was stored as its difference from a prediction, which is made from the bytes to its
// left and above. `step` is how many bytes back the pixel to the left is.
simd fn unfilter(filter: u8, edit row: [u8], above: [u8], step: Size) {
  require above.size == row.size

  match filter {
    0 => {}
    1 => add_predictions(edit row, above, step, (left, _, _) => left)
    2 => for i in 0..row.size { row[i] = row[i] +% above[i] }
    3 => add_predictions(edit row, above, step, (left, up, _) => u8((Int(left) + up) / 2))
    4 => add_predictions(edit row, above, step, paeth)
    else => fail Problem.bad_pixels
  }
}

inline fn add_predictions(edit row: [u8], above: [u8], step: Size, predict: fn(u8, u8, u8) -> u8) {
  require above.size == row.size

  for i in 0..min(step, row.size) { row[i] = row[i] +% predict(0, above[i], 0) }
  for i in step..row.size {
    row[i] = row[i] +% predict(row[i - step], above[i], above[i - step])
  }
}

// It has no branches, since grain would make them hard to predict.
inline fn paeth(left: u8, up: u8, corner: u8) -> u8 {
  guess = Int(left) + up - corner
  (to_left, to_up, to_corner) = ((guess - left).abs(), (guess - up).abs(), (guess - corner).abs())

  // The nearest has the lowest key, and its rank settles a tie.
  u8.wrap(min(1024 * to_left + left, min(1024 * to_up + 256 + up, 1024 * to_corner + 512 + corner)))
}
