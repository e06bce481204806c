// A bit for each block. Unlike a BitSet, it can be searched in either direction, and within a
// range.

pub type Marks { words: List<u64> }

pub fn Marks.new(block_count: Size) -> Marks {
  Marks { words: List.filled(block_count.ceil_div(64), u64(0)) }
}

pub fn Marks.has(self, block: Size) -> Bool { (@words[block / 64] & bit_for(block)) != 0 }

pub fn Marks.add(edit self, block: Size) { @words[block / 64] |= bit_for(block) }

pub fn Marks.remove(edit self, block: Size) { @words[block / 64] &= ~bit_for(block) }

// Returns the first marked block in `from..to`.
pub fn Marks.first_in(self, from: Size, to: Size) -> Int? {
  var next = Int(from)
  while next < to {
    ahead = @words[next / 64] >> (next % 64)
    if ahead != 0 {
      found = next + ahead.trailing_zeros()
      return if found < to { found } else { none }
    }

    next += 64 - next % 64
  }

  none
}

// Returns the last marked block in `from..to`.
pub fn Marks.last_in(self, from: Size, to: Size) -> Int? {
  var next = to - 1
  while next >= from {
    behind = @words[next / 64] <<% u64(63 - next % 64)
    if behind != 0 {
      found = next - behind.leading_zeros()
      return if found >= from { found } else { none }
    }

    next -= next % 64 + 1
  }

  none
}

fn bit_for(block: Size) -> u64 { u64(1) << (block % 64) }
