// Files numbered items under small keys, and finds the item with the nearest key.
//
// Each key has a doubly linked list, and a bit says which lists are in use. So adding and removing
// take constant time, and a search passes over 64 keys at once.

import bitset { BitSet }

// Links are u32s, and the largest one ends a list, so items are numbered below it.
pub const max_items = 0xffff_ffff
const end: u32 = max_items

data Link { previous: u32, next: u32 }

pub type Buckets { heads: List<u32>, links: List<Link>, used_keys: BitSet }

pub fn Buckets.new(max_key: Size) -> Buckets {
  Buckets { heads: List.filled(max_key + 1, end), links: [], used_keys: BitSet.new() }
}

// The item mustn't be filed already.
pub inline fn Buckets.add(edit self, item: Int, key: Size) {
  if item >= @links.size { @links.grow_to(item + 1, Link { previous: end, next: end }) }
  next = replace(edit @heads[key], u32(item))
  @links[item] = Link { previous: end, next }
  if next == end { @used_keys.add(key) } else { @links[next].previous = u32(item) }
}

// The key has to be the one that the item was filed under.
pub inline fn Buckets.remove(edit self, item: Int, key: Size) {
  Link { previous, next } = @links[item]
  if next != end { @links[next].previous = previous }
  if previous != end {
    @links[previous].next = next
  } else {
    @heads[key] = next
    if next == end { @used_keys.remove(key) }
  }
}

// Returns an item with the lowest key that's at least `key`. Of several, it's the newest.
pub fn Buckets.lowest_from(self, key: Int) -> Int? { Int(@heads[try @used_keys.first_from(key)]) }

// Returns an item with the highest key. Of several, it's the newest.
pub fn Buckets.highest(self) -> Int? { Int(@heads[try @used_keys.last()]) }
