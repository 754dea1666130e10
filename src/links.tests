test "each key has one link, however many there are" (keys: List<u32>, more: u16) {
  var links = Links(), model = Map<u32, Int>()
  for key in keys + List.filled_by(more % 3000, i => u32(i % 1000 * 65_537)) + keys {
    links.add(key, Total.of(0))
    model.increment(key)
  }

  expect links.all.map(link => (link.key, link.gaps.count())) == model.map((key, n) => (key, n))
}
