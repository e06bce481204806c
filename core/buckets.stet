// Files numbered items under small keys, and finds the item with the nearest key.
//
// Each key has a doubly linked list, and a bit says which lists are in use. So adding and removing
// take constant time, and a search passes over 64 keys at once.

import bitset { BitSet }

// Links are u32s, and the largest one ends a list, so items are numbered below it.
pub const max_items = 0xffff_ffff
const end: u32 = max_items

data Link { previous: u32, next: u32 }

// Ranks fall along a list. They show that it has no loop, and so that it reaches all of its items.
spec data Filing { key: Int, rank: Int }

pub type Buckets {
  heads: List<u32>,
  links: List<Link>,
  used_keys: BitSet,
  filings: ProofOnly<SpecMap<Int, Filing>> = proof_only(SpecMap<Int, Filing>()),
}
  claim every key: Int {
    @used_keys.has(key) == (0 <= key < @heads.size and @heads[key] != end)
  }
  claim every key, head in @heads {
    head == end or (@filings.get(head) is some(first) and first.key == key)
  }
  claim every item, filing in @filings {
    0 <= item < min(@links.size, end)
      and 0 <= filing.key < @heads.size
      and @heads[filing.key] != end
      and (@links[item].previous == end) == (@heads[filing.key] == item)
      and are_linked(@links, @filings, @links[item].previous, item)
      and are_linked(@links, @filings, item, @links[item].next)
  }
  // A link passes over nothing.
  claim every item, filing in @filings {
    every other, later in @filings {
      if other != item and later.key == filing.key and later.rank <= filing.rank {
        later.rank < filing.rank
          and @links.get(other) is some(behind)
          and behind.previous != end
          and @links.get(item) is some(link)
          and @filings.get(link.next) is some(next)
          and later.rank <= next.rank
      }
    }
  }

spec fn are_linked(links: [Link], filings: SpecMap<Int, Filing>, first: Int, second: Int) -> Bool {
  first == end
    or second == end
    or (links.get(first) is some(ahead)
      and ahead.next == second
      and links.get(second) is some(behind)
      and behind.previous == first
      and filings.get(first) is some(higher)
      and filings.get(second) is some(lower)
      and higher.key == lower.key
      and higher.rank > lower.rank)
}

// Returns -1 if the item isn't filed.
pub spec fn Buckets.key_of(self, item: Int) -> Int { @filings.get(item)?.key else -1 }

pub fn Buckets.new(max_key: Size) -> Buckets {
  claim every item: Int { result.key_of(item) == -1 }

  Buckets { heads: List.filled(max_key + 1, end), links: [], used_keys: BitSet.new() }
}

pub inline fn Buckets.add(edit self, item: Int, key: Size) {
  require item < max_items
  proved require @key_of(item) == -1
  claim every other: Int {
    @key_of(other) == if other == item { key } else { (old self).key_of(other) }
  }

  if item >= @links.size { @links.grow_to(item + 1, Link { previous: end, next: end }) }
  next = replace(edit @heads[key], u32(item))
  @links[item] = Link { previous: end, next }
  if next == end { @used_keys.add(key) } else { @links[next].previous = u32(item) }
  spec rank = (@filings.get(next)?.rank else 0) + 1
  @filings = proof_only(@filings.with_entry(item, Filing { key, rank }))
}

pub inline fn Buckets.remove(edit self, item: Int, key: Size) {
  proved require @key_of(item) == key
  claim every other: Int {
    @key_of(other) == if other == item { -1 } else { (old self).key_of(other) }
  }

  Link { previous, next } = @links[item]
  if next != end { @links[next].previous = previous }
  if previous != end {
    @links[previous].next = next
  } else {
    @heads[key] = next
    if next == end { @used_keys.remove(key) }
  }

  @filings = proof_only(@filings.without(item))
}

// Returns an item with the lowest key that's at least `key`. Of several, it's the newest.
pub fn Buckets.lowest_from(self, key: Size) -> Int? {
  claim if result is some(item) { @key_of(item) >= key }
  claim every other: Int {
    if @key_of(other) >= key { result is some(item) and @key_of(item) <= @key_of(other) }
  }

  Int(@heads[try @used_keys.first_from(key)])
}

// Returns an item with the highest key. Of several, it's the newest.
pub fn Buckets.highest(self) -> Int? {
  claim if result is some(item) { @key_of(item) >= 0 }
  claim every other: Int {
    if @key_of(other) >= 0 { result is some(item) and @key_of(item) >= @key_of(other) }
  }

  Int(@heads[try @used_keys.last()])
}
