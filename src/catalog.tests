import random

test "each flip, worked by hand" {
  square: List<u8> = [1, 2, 3, 4, 5, 6, 7, 8, 9]
  expect flipped(square, 3, 0) == square
  expect flipped(square, 3, 1) == [3, 2, 1, 6, 5, 4, 9, 8, 7]
  expect flipped(square, 3, 2) == [7, 8, 9, 4, 5, 6, 1, 2, 3]
  expect flipped(square, 3, 3) == [9, 8, 7, 6, 5, 4, 3, 2, 1]
}

type Small = Int where 1 <= it <= 3

test "a square gets the first number and the lowest flips that show it" (
  seed: u64,
  size: Small,
  has_flips: Bool,
) {
  var rng = random.new(seed), squares = List<List<u8>>()
  for _ in 0..40 {
    squares.push(List.filled_by(size * size, _ => u8(rng.below(5) / 4)))
  }

  var expected = Catalog { entries: [], firsts: [] }
  allowed: List<Flips> = if has_flips { [0, 1, 2, 3] } else { [0] }
  for at, square in squares {
    fitting = (expected.firsts + [at]).map(first => {
      allowed.filter(flips => flipped(squares[first], size, flips) == square)
    })

    number = fitting.find_where(all => not all.is_empty()) else panic("a square shows itself")
    if number == expected.count() { expected.firsts.push(at) }
    expected.entries.push(Entry { number, flips: fitting[number][0] })
  }

  expect Catalog.of(squares, size, has_flips) == expected
}
