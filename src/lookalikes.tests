import random

type Small = Int where 1 <= it <= 4

test "lookalikes line up, begin with the closest, and connect each kind" (
  seed: u64,
  size: Small,
  has_flips: Bool,
) {
  var rng = random.new(seed)
  pixels: List<List<Pixel>> = List.filled_by(1 + rng.below(48), _ => {
    List.filled_by(size * size, _ => if rng.below(20) == 0 {
      color.transparent
    } else {
      Pixel(rng.below(1 << 24))
    })
  })

  marks = pixels.map(own => own.map(pixel => Mark(Int(pixel == color.transparent))))
  kinds = Catalog.of(marks, size, has_flips)
  found = find(Gallery { size, has_flips, pixels, marks, kinds })
  for motif, own in pixels {
    var fitting = List<Entry>()
    for number in 0..pixels.size {
      for flips in 0..if has_flips { 4 } else { 1 } {
        if number != motif and catalog.flipped(marks[number], size, u8(flips)) == marks[motif] {
          fitting.push(Entry { number, flips: u8(flips) })
        }
      }
    }

    expect found[motif].all(entry => fitting.has(entry))
    expect found[motif].first().map(entry => plainly_apart(own, pixels, size, entry))
      == fitting.map(entry => plainly_apart(own, pixels, size, entry)).min()
  }

  for kind in 0..kinds.count() {
    all = List.filled_by(pixels.size, i => i).filter(i => kinds.entries[i].number == kind)
    expect all.any(hub => all.all(i => i == hub or found[i].any(entry => entry.number == hub)))
  }
}

fn plainly_apart(own: [Pixel], all: [List<Pixel>], size: TileSize, entry: Entry) -> Int {
  other = catalog.flipped(all[entry.number], size, entry.flips)
  List.filled_by(own.size, i => color.shift(own[i], other[i]).strength()).sum()
}
