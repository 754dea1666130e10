// Numbers the different squares in a list, counting mirrored ones as the same.
import ./sheet { TileSize }

// 1 mirrors a square left to right, 2 top to bottom, and 3 does both. So `a ^ b` does one and then
// the other, and each undoes itself.
pub type Flips = u8 where it <= 3

pub fn flip_count(has_flips: Bool) -> Int {
  if has_flips { 4 } else { 1 }
}

// Where item `i` of a flipped square is in the plain one. A square's items go row by row.
pub spec fn source(size: TileSize, flips: Int, i: Int) -> Int {
  opaque

  x = if flips == 1 or flips == 3 { size - 1 - i % size } else { i % size }
  y = if flips == 2 or flips == 3 { size - 1 - i / size } else { i / size }
  y * size + x
}

pub spec fn is_flipped<T: Exact + Equal>(
  shown: [T],
  plain: [T],
  size: TileSize,
  flips: Int,
) -> Bool {
  opaque

  shown.size == size * size and every i, item in shown { plain.get(source(size, flips, i)) == item }
}

pub fn flipped<T: Plain + Equal>(square: [T], size: TileSize, flips: Flips) -> List<T> {
  require square.size == size * size
  claim is_flipped(result, square, size, flips)

  var turned = copy square
  if flips == 0 { return turned }
  for y in 0..size {
    row = square[(if flips >= 2 { size - 1 - y } else { y }) * size..][..size]
    for x in 0..size {
      turned[y * size + x] = row[if flips == 2 { x } else { size - 1 - x }]
    }
  }

  turned
}

// A square is the first one with this number, flipped.
pub data Entry { number: Size, flips: Flips }

// `entries` has one for each square, and `firsts` has the first square with each number.
pub data Catalog { entries: List<Entry>, firsts: List<Size> }

// The numbers go in order of first use. Where several flips fit, a square gets the lowest.
pub fn Catalog.of<T: Plain + Key>(squares: [List<T>], size: TileSize, has_flips: Bool) -> Catalog {
  var known = Map<List<T>, Entry>(), entries = List<Entry>(), firsts = List<Size>()
  for at, square in squares {
    if known.get(square) is some(entry) {
      entries.push(entry)
      continue
    }

    for flips in 0..flip_count(has_flips) {
      entry = Entry { number: firsts.size, flips: u8(flips) }
      _ = known.get_or_insert(flipped(square, size, entry.flips), entry)
    }

    entries.push(Entry { number: firsts.size, flips: 0 })
    firsts.push(at)
  }

  Catalog { entries, firsts }
}

pub fn Catalog.count(self) -> Size { @firsts.size }

// Returns the squares that have each number.
pub fn Catalog.groups(self) -> List<List<Size>> {
  var groups = List.filled(@count(), List<Size>())
  for at, entry in @entries { groups[entry.number].push(at) }
  groups
}
