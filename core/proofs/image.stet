// What the image's blocks hold, and what it means for a change to leave the files' blocks alone.

part of store

spec fn block_in(bytes: [u8], block_size: Int, block: Int) -> [u8] {
  opaque

  claim if block < 0 { result == [] }

  if block < 0 or block_size <= 0 or (block + 1) * block_size > bytes.size { return [] }
  bytes[block * block_size..(block + 1) * block_size]
}

spec fn Store.block(self, block: Int) -> [u8] { block_in(@image, @geometry.block_size, block) }

// Returns what one of a chunk's blocks holds, wherever it is.
spec fn Store.data(self, file: Int, index: Int, position: Int) -> [u8] {
  @block(@ledger.block(file, index, position))
}

spec fn Store.keeps_data(self, before: Store, file: Int, index: Int, count: Int) -> Bool {
  every i in 0..count { @data(file, index, i) == before.data(file, index, i) }
}

spec fn Store.keeps_chunk(self, before: Store, file: Int, index: Int) -> Bool {
  @ledger.count(file, index) == before.ledger.count(file, index)
    and @keeps_data(before, file, index, before.ledger.count(file, index))
    and (@is_large(file, index) or not before.is_large(file, index))
}

spec fn Store.keeps_chunks(self, before: Store) -> Bool {
  every f: Int {
    every c: Int { @keeps_chunk(before, f, c) }
  }
}

spec fn Store.keeps_chunks_but(self, before: Store, file: Int, index: Int) -> Bool {
  every f: Int {
    every c: Int { (f == file and c == index) or @keeps_chunk(before, f, c) }
  }
}

// Is what the chunk's blocks at `from..until` held now at `to`, with no other block changed?
spec fn Store.has_moved(
  self,
  before: Store,
  file: Int,
  index: Int,
  from: Int,
  until: Int,
  to: Int,
) -> Bool {
  every block: Int {
    @block(block)
      == if to <= block < to + until - from {
        before.data(file, index, from + block - to)
      } else {
        before.block(block)
      }
  }
}

proof fn copies_blocks(
  source: [u8],
  target: [u8],
  block_size: Int,
  from: Int,
  to: Int,
  count: Int,
) {
  require block_size > 0 and from >= 0 and to >= 0 and count >= 0
  require (from + count) * block_size <= source.size and (to + count) * block_size <= target.size
  require every i in 0..count * block_size {
    target[to * block_size + i] == source[from * block_size + i]
  }

  claim every block in to..to + count {
    block_in(target, block_size, block) == block_in(source, block_size, from + block - to)
  }
}

proof fn keeps_blocks_outside(before: [u8], after: [u8], block_size: Int, start: Int, end: Int) {
  require block_size > 0 and before.size == after.size
  require every i in 0..after.size {
    start * block_size <= i < end * block_size or after[i] == before[i]
  }

  claim every block: Int {
    start <= block < end
      or block_in(after, block_size, block) == block_in(before, block_size, block)
  }
}

// Writing only to blocks that no file held leaves each file's blocks as they were.
proof fn spares_held_blocks(before: Store, after: Store) {
  require before.ledger.is_valid()
  require every block: Int {
    before.ledger.place_of(block) is none or after.block(block) == before.block(block)
  }

  claim every f: Int {
    every c: Int {
      every i in 0..before.ledger.count(f, c) {
        after.block(before.ledger.block(f, c, i)) == before.data(f, c, i)
      }
    }
  }
}
