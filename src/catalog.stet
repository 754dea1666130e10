// Numbers the different squares in a list, counting mirrored ones as the same.
import ./sheet { TileSize }

// 1 mirrors a square left to right, 2 top to bottom, and 3 does both. So `a ^ b` does one and then
// the other, and each undoes itself.
pub type Flips = u8 where it <= 3

pub fn flip_count(has_flips: Bool) -> Int {
  if has_flips { 4 } else { 1 }
}

// Where item `i` of a flipped square is in the plain one. A square's items go row by row.
pub spec fn source(size: TileSize, flips: Int, i: Int) -> Int {
  opaque

  x = if flips == 1 or flips == 3 { size - 1 - i % size } else { i % size }
  y = if flips == 2 or flips == 3 { size - 1 - i / size } else { i / size }
  y * size + x
}

pub spec fn is_flipped<T: Exact + Equal>(
  shown: [T],
  plain: [T],
  size: TileSize,
  flips: Int,
) -> Bool {
  opaque

  shown.size == size * size and every i, item in shown { plain.get(source(size, flips, i)) == item }
}

pub fn flipped<T: Plain + Equal>(square: [T], size: TileSize, flips: Flips) -> List<T> {
  require square.size == size * size
  claim is_flipped(result, square, size, flips)

  var turned = List<T>()
  turned.reserve(square.size)
  for y in 0..size {
    invariant turned.size == y * size
    invariant every i, item in turned { square.get(source(size, flips, i)) == item }

    start = (if flips >= 2 { size - 1 - y } else { y }) * size
    for x in 0..size {
      from = start + if flips % 2 == 1 { size - 1 - x } else { x }
      turned.push(square[from])
    }
  }

  turned
}

// A square is the first one with this number, flipped.
pub data Entry { number: Size, flips: Flips }

// `entries` has one for each square, and `firsts` has the first square with each number.
pub data Catalog { entries: List<Entry>, firsts: List<Size> }

pub spec fn is_shown<T: Exact + Equal>(
  square: [T],
  entry: Entry,
  squares: [List<T>],
  firsts: [Size],
  size: TileSize,
) -> Bool {
  entry.number < firsts.size
    and firsts[entry.number] < squares.size
    and is_flipped(square, squares[firsts[entry.number]], size, entry.flips)
}

// The numbers go in order of first use. Where several flips fit, a square gets the lowest.
pub fn Catalog.of<T: Plain + Key>(squares: [List<T>], size: TileSize, has_flips: Bool) -> Catalog {
  claim result.entries.size == squares.size
    and every first in result.firsts { first < squares.size }
  claim every at, entry in result.entries {
    is_shown(squares[at], entry, squares, result.firsts, size) and (has_flips or entry.flips == 0)
  }

  var known = Map<List<T>, Entry>(), entries = List<Entry>(), firsts = List<Size>()
  for at, square in squares {
    invariant entries.size == at and every first in firsts { first < at }
    invariant every form, entry in known {
      is_shown(form, entry, squares, firsts, size) and (has_flips or entry.flips == 0)
    }

    if not known.has(square) {
      firsts.push(at)
      for flips in 0..flip_count(has_flips) {
        entry = Entry { number: firsts.size - 1, flips: u8(flips) }
        _ = known.get_or_insert(flipped(square, size, entry.flips), entry)
      }
    }

    entries.push(known[square])
  }

  Catalog { entries, firsts }
}

pub fn Catalog.count(self) -> Size { @firsts.size }

// Returns the squares that have each number.
pub fn Catalog.groups(self) -> List<List<Size>> {
  var groups = List.filled(@count(), List<Size>())
  for at, entry in @entries { groups[entry.number].push(at) }
  groups
}
