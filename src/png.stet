// Reads and writes PNG files. A file is a signature and then a series of chunks, each with its
// size, its name, its body and a checksum.
import crc
import cursor
import gzip
import ./color { Pixel }
import ./picture { Picture, Side }

const signature: [u8; 8] = [0x89, 'P', 'N', 'G', '\r', '\n', 0x1a, '\n']
const max_chunk_size = (1 << 31) - 1

pub table Problem | message: Str {
  not_png         | "it isn't a PNG file"
  truncated       | "the PNG file is cut short"
  bad_checksum    | "the PNG file is damaged: a checksum is wrong"
  bad_header      | "the PNG file's header is invalid"
  unsupported     | "the PNG file needs a feature that isn't supported"
  bad_pixels      | "the PNG file's pixel data is damaged"
}

// Writes 8-bit RGBA, with no filters, since art with few colors compresses best without them.
pub fn encode(picture: Picture) -> List<u8> {
  var rows = List<u8>()
  for y in 0..picture.height {
    rows.push(0)
    for pixel in picture.row(y) { rows.extend(color.rgba(pixel)) }
  }

  header = concat([u32(picture.width).be_bytes(), u32(picture.height).be_bytes(), [8, 6, 0, 0, 0]])
  var file = copy signature[..]
  put_chunk(edit file, "IHDR", header)
  for piece in gzip.compress(rows, :zlib).chunks(max_chunk_size) {
    put_chunk(edit file, "IDAT", piece)
  }

  put_chunk(edit file, "IEND", [])
  file
}

fn put_chunk(edit file: List<u8>, name: [u8], body: [u8]) {
  require body.size <= max_chunk_size

  file.put_be32(u32(body.size))
  file.extend(name)
  file.extend(body)
  file.put_be32(checksum(name, body))
}

fn checksum(name: [u8], body: [u8]) -> u32 { crc.crc32(crc.crc32(0, name), body) }

pub fn decode(file: [u8]) -> Picture fails Problem {
  chunks = read_chunks(file) catch cursor.Error(_) { fail Problem.truncated }
  header = read_header(chunks.header)
  stride = 1 + 4 * header.width
  size = stride.checked_mul(header.height) else fail Problem.bad_pixels
  var rows = inflate(chunks.compressed, size)

  var pixels = List<Pixel>(), above = List.filled(stride - 1, u8(0))
  for y in 0..header.height {
    filter = rows[y * stride]
    edit row = rows[y * stride + 1..(y + 1) * stride]
    unfilter(filter, edit row, above, 4)
    for at in 0..row.size by 4 {
      pixels.push(color.with_alpha(color.rgb(row[at], row[at + 1], row[at + 2]), row[at + 3]))
    }

    above.copy_from(row)
  }

  Picture { width: header.width, height: header.height, pixels }
}

// The bodies of the chunks that decide the pixels.
data Chunks { header: [u8], compressed: List<u8> = [] }

fn read_chunks(file: [u8]) -> Chunks {
  var input = cursor.new(file.strip_prefix(signature) else fail Problem.not_png)
  (first_name, header) = read_chunk(edit input)
  if first_name != "IHDR" { fail Problem.bad_header }

  var chunks = Chunks { header }
  loop {
    (name, body) = read_chunk(edit input)
    match name {
      "IDAT" => chunks.compressed.extend(body)
      "IEND" => return chunks
      // A chunk can be skipped only if its name starts in lower case.
      else => if name[0] is not 'a'..='z' { fail Problem.unsupported }
    }
  }
}

fn read_chunk(edit input: cursor.Cursor) -> ([u8], [u8]) {
  size = input.be32()
  name = input.bytes(4)
  body = input.bytes(size)
  if input.be32() != checksum(name, body) { fail Problem.bad_checksum }
  (name, body)
}

data Header { width: Side, height: Side }

fn read_header(body: [u8]) -> Header {
  if body.size != 13 { fail Problem.bad_header }
  width = Side.of(body.load_be32(0)) else fail Problem.bad_header
  height = Side.of(body.load_be32(4)) else fail Problem.bad_header
  if body[8..] != [8, 6, 0, 0, 0] { fail Problem.unsupported }
  Header { width, height }
}

// Memory grows with what's really there, so a header that lies about the size can't use it up.
fn inflate(compressed: [u8], size: Int) -> List<u8> {
  claim if succeeds { result.size == size }

  max_output = Size.of(size) else fail Problem.bad_pixels
  rows = gzip.decompress(compressed, max_output, :zlib) catch _ { fail Problem.bad_pixels }
  if rows.size != size { fail Problem.bad_pixels }
  rows
}

// Each byte was stored as its difference from a prediction, which is made from the bytes to its
// left and above. `step` is how many bytes back the pixel to the left is.
fn unfilter(filter: u8, edit row: [u8], above: [u8], step: Size) {
  require above.size == row.size

  match filter {
    0 => {}
    1 => add_predictions(edit row, above, step, (left, _, _) => left)
    2 => add_predictions(edit row, above, step, (_, up, _) => up)
    3 => add_predictions(edit row, above, step, (left, up, _) => u8((Int(left) + up) / 2))
    4 => add_predictions(edit row, above, step, paeth)
    else => fail Problem.bad_pixels
  }
}

inline fn add_predictions(edit row: [u8], above: [u8], step: Size, predict: fn(u8, u8, u8) -> u8) {
  require above.size == row.size

  for i in 0..min(step, row.size) { row[i] = row[i] +% predict(0, above[i], 0) }
  for i in step..row.size {
    row[i] = row[i] +% predict(row[i - step], above[i], above[i - step])
  }
}

fn paeth(left: u8, up: u8, corner: u8) -> u8 {
  guess = Int(left) + up - corner
  (to_left, to_up, to_corner) = ((guess - left).abs(), (guess - up).abs(), (guess - corner).abs())
  if to_left <= to_up and to_left <= to_corner {
    left
  } else if to_up <= to_corner {
    up
  } else {
    corner
  }
}
