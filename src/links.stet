// Counts the pairs of pixels that touch across seams, by the slots that the two are shown in.
import ./total { Total }

// `key` has the two slots' addresses, with the lower one in its low half. An address is a palette's
// number times 256, plus the slot. `gaps` counts the pairs, and adds up the lower address's misses
// minus the other's, with green doubled.
pub data Link { key: u32, gaps: Total }

// A hash table. `index` has each link's position plus 1, or 0 where it's free.
pub type Links { pub readonly all: List<Link> = [], index: List<u32> }

pub fn Links.new() -> Links { Links { index: List.filled(2048, 0) } }

inline fn Links.home(self, key: u32) -> Size {
  Int((u64(key) *% 0x9e37_79b9_7f4a_7c15) >> 32) & (@index.size - 1)
}

pub inline fn Links.add(edit self, key: u32, gaps: Total) {
  var number = @index[@home(key)]
  if number == 0 or @all[number - 1].key != key { number = @find_or_insert(key) }
  @all[number - 1].gaps.add(gaps)
}

fn Links.find_or_insert(edit self, key: u32) -> u32 {
  at = @probe(key)
  if @index[at] != 0 { return @index[at] }
  @all.push(Link { key, gaps: Total {} })
  @index[at] = u32(@all.size)

  // The table is kept sparse, so that nearly every key is at its home.
  if 4 * @all.size > @index.size {
    @index = List.filled(4 * @index.size, 0)
    for i in 0..@all.size { @index[@probe(@all[i].key)] = u32(i + 1) }
  }

  u32(@all.size)
}

// Returns where the key is in the index, or where it would go.
fn Links.probe(self, key: u32) -> Size {
  var at = @home(key)
  while @index[at] != 0 and @all[@index[at] - 1].key != key { at = (at + 1) & (@index.size - 1) }
  at
}
