// A bit for each block. Unlike a BitSet, it can be searched in either direction, and within a
// range.

pub type Marks { words: List<u64> }

pub spec fn Marks.is_marked(self, block: Int) -> Bool {
  opaque

  @words.get(block / 64) is some(word) and block >= 0 and (word & (u64(1) << (block % 64))) != 0
}

pub fn Marks.new(block_count: Size) -> Marks {
  claim every block: Int { not result.is_marked(block) }

  Marks { words: List.filled(block_count.ceil_div(64), u64(0)) }
}

pub fn Marks.has(self, block: Int) -> Bool {
  claim result == @is_marked(block)

  (@words[block >> 6] & bit_for(block)) != 0
}

pub inline fn Marks.add(edit self, block: Int) {
  claim every other: Int {
    @is_marked(other) == (other == block or (old self).is_marked(other))
  }

  @words[block >> 6] |= bit_for(block)
}

pub inline fn Marks.remove(edit self, block: Int) {
  claim every other: Int {
    @is_marked(other) == (other != block and (old self).is_marked(other))
  }

  @words[block >> 6] &= ~bit_for(block)
}

// Returns the first marked block in `from..to`.
pub fn Marks.first_in(self, from: Size, to: Size) -> Int? {
  var next = Int(from)
  while next < to {
    ahead = @words[next / 64] >> (next % 64)
    if ahead != 0 {
      found = next + ahead.trailing_zeros()
      return if found < to { found } else { none }
    }

    next += 64 - next % 64
  }

  none
}

// Returns the last marked block in `from..to`.
pub fn Marks.last_in(self, from: Size, to: Size) -> Int? {
  var next = to - 1
  while next >= from {
    behind = @words[next / 64] <<% u64(63 - next % 64)
    if behind != 0 {
      found = next - behind.leading_zeros()
      return if found >= from { found } else { none }
    }

    next -= next % 64 + 1
  }

  none
}

fn bit_for(block: Int) -> u64 { u64(1) << (block & 63) }
