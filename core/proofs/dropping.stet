// How a file's blocks and bytes are numbered again when its start is dropped.

part of store

// Returns the file's `n`th block, counting from its start.
spec fn Store.block_at(self, file: Int, n: Int) -> Int {
  nth_block(@ledger, @space.region_blocks, file, n)
}

spec fn nth_block(ledger: Ledger, region_blocks: Int, file: Int, n: Int) -> Int {
  opaque

  in_chunks = n - ledger.count(file, head_index)
  if in_chunks < 0 or region_blocks <= 0 { return ledger.block(file, head_index, n) }
  ledger.block(file, in_chunks / region_blocks, in_chunks % region_blocks)
}

proof fn numbers_blocks(store: Store, file: Int, index: Int) {
  spec head = store.head_blocks(file)
  spec first = if index == head_index { 0 } else { head + index * store.space.region_blocks }
  spec end = if index == head_index { head } else { first + store.space.region_blocks }

  require index >= head_index

  claim every n in first..end {
    store.block_at(file, n) == store.ledger.block(file, index, n - first)
  }
}

// Where a block is, in a file that has no head.
proof fn finds_block(store: Store, file: Int, n: Int) {
  spec index = n / store.space.region_blocks
  spec position = n % store.space.region_blocks

  require store.head_blocks(file) == 0
    and any count: Int { store.has_blocks(file, count) and 0 <= n < count }

  claim 0 <= index <= store.full_chunks(file) and 0 <= position < store.ledger.count(file, index)
  claim n == index * store.space.region_blocks + position
  claim store.block_at(file, n) == store.ledger.block(file, index, position)
}

// Do the file's blocks make this many full chunks, with `rest` left over?
spec fn Store.fills_chunks(self, file: Int, full: Int, rest: Int) -> Bool {
  (every index in 0..full { @ledger.count(file, index) == @space.region_blocks })
    and @ledger.count(file, full) == rest
    and every later: Int { later <= full or @ledger.count(file, later) == 0 }
}

// Have only the file's chunks before this one changed?
spec fn Store.has_passed(self, before: Store, file: Int, index: Int) -> Bool {
  @follows(before) and @is_balanced() and every f: Int {
    every c: Int {
      (f == file and head_index <= c < index) or @ledger.held(f, c) == before.ledger.held(f, c)
    }
  }
}

// Of a chunk's first `done` blocks, have up to `count` gone to the chunk `to`, and does it have
// just the others?
spec fn Store.has_handed_back(
  self,
  before: Store,
  file: Int,
  index: Int,
  to: Int,
  count: Int,
  done: Int,
) -> Bool {
  had = before.ledger.count(file, to)
  gone = min(count, done)
  @follows(before)
    and (every f: Int {
      every c: Int {
        (f == file and (c == index or c == to)) or @ledger.held(f, c) == before.ledger.held(f, c)
      }
    })
    and @ledger.count(file, index) == done - gone
    and (every i in 0..done - gone {
      @ledger.block(file, index, i) == before.ledger.block(file, index, i + count)
    })
    and @ledger.count(file, to) == had + gone
    and every i in 0..had + gone {
      @ledger.block(file, to, i)
        == if i < had {
          before.ledger.block(file, to, i)
        } else {
          before.ledger.block(file, index, i - had)
        }
    }
}

// Does this chunk have just the head's first `count` blocks, and the head just the others?
spec fn Store.has_left_head(self, before: Store, file: Int, index: Int, count: Int) -> Bool {
  @follows(before)
    and @is_balanced()
    and (every f: Int {
      every c: Int {
        (f == file and (c == index or c == head_index))
          or @ledger.held(f, c) == before.ledger.held(f, c)
      }
    })
    and @ledger.count(file, index) == count
    and (every i in 0..count {
      @ledger.block(file, index, i) == before.ledger.block(file, head_index, i)
    })
    and @head_blocks(file) == before.head_blocks(file) - count
    and every i in 0..@head_blocks(file) {
      @ledger.block(file, head_index, i) == before.ledger.block(file, head_index, i + count)
    }
}

// Have this many full chunks been cut from a head that had all of the file's blocks?
spec fn Store.has_cut(self, flat: Store, file: Int, full: Int) -> Bool {
  cut = full * @space.region_blocks
  @recounts(flat, file, full)
    and @is_balanced()
    and @keeps_other_blocks(flat, file)
    and @fills_chunks(file, full, 0)
    and (every c in 0..full {
      every i in 0..@space.region_blocks {
        @ledger.block(file, c, i)
          == flat.ledger.block(file, head_index, c * @space.region_blocks + i)
      }
    })
    and @head_blocks(file) == flat.head_blocks(file) - cut
    and every i in 0..@head_blocks(file) {
      @ledger.block(file, head_index, i) == flat.ledger.block(file, head_index, i + cut)
    }
}

spec fn Store.keeps_other_blocks(self, before: Store, file: Int) -> Bool {
  every other: Int {
    every c: Int {
      other == file or @ledger.held(other, c) == before.ledger.held(other, c)
    }
  }
}

// Has the file lost this many bytes from its start, with nothing moved or otherwise changed?
spec fn Store.has_dropped_in_place(self, before: Store, file: Int, count: Int) -> Bool {
  @is_valid()
    and @is_ready(file)
    and @files.generation_of(file) == before.files.generation_of(file)
    and (before.space.has_pins() or not @space.has_pins())
    and @keeps_contents_but(before, file)
    and @has_dropped(before, file, count)
    and @keeps_addresses(before, file, count)
    and @keeps_other_addresses(before, file)
}

// What's left of a file that has no head, without its first `chunks` chunks.
proof fn counts_kept_blocks(store: Store, file: u32, chunks: Int) {
  spec region_blocks = store.space.region_blocks
  spec dropped = chunks * store.geometry.region_size
  spec kept = (store.size_of(file) - dropped).ceil_div(store.geometry.block_size)
  spec full = store.full_chunks(file) - chunks
  spec rest = store.ledger.count(file, store.full_chunks(file))

  require store.is_valid() and store.head_blocks(file) == 0
  require chunks >= 0 and dropped < store.size_of(file)

  claim kept > 0 and kept / region_blocks == full and kept % region_blocks == rest
  claim kept == store.all_blocks(file) - chunks * region_blocks

  prove dropped == (chunks * region_blocks) * store.geometry.block_size
  prove kept == store.all_blocks(file) - chunks * region_blocks
}

proof fn counts_later_blocks(size: Int, block_size: Int, count: Int) {
  require block_size > 0 and 0 <= count <= size.ceil_div(block_size)
  claim max(size - count * block_size, 0).ceil_div(block_size) == size.ceil_div(block_size) - count
}

// Has only this file changed, and does it lack just the bytes of its first `count` blocks?
spec fn Store.has_lost_blocks(self, before: Store, file: Int, count: Int) -> Bool {
  before.is_valid_but(file)
    and @has_sound_parts()
    and @is_balanced()
    and @has_shape_of(before)
    and @image == before.image
    and @keeps_other_files(before, file)
    and @keeps_other_blocks(before, file)
    and @has_blocks(file, @blocks_after_head(file))
    and not @has_head_and_full_chunks(file)
    and count >= 0
    and @size_of(file) == max(before.size_of(file) - count * @geometry.block_size, 0)
}

spec fn Store.has_later_bytes(self, before: Store, file: Int) -> Bool {
  dropped = before.size_of(file) - @size_of(file)
  @is_valid()
    and @keeps_contents_but(before, file)
    and @keeps_other_addresses(before, file)
    and @has_dropped(before, file, dropped)
    and @keeps_addresses(before, file, dropped)
}

// A file whose blocks are its later ones has its later bytes, at the same addresses.
proof fn keeps_later_bytes(before: Store, after: Store, file: u32, count: Int) {
  spec block_size = before.geometry.block_size

  require after.has_lost_blocks(before, file, count)
  require every n in 0..after.all_blocks(file) {
    after.block_at(file, n) == before.block_at(file, n + count)
  }

  claim after.has_later_bytes(before, file)

  stays_valid(before, after, file)
  keeps_other_contents(before, after, file)
  prove every other: u32 {
    every offset: Int {
      other == file or after.address_of(other, offset) == before.address_of(other, offset)
    }
  } by {
    finds_address(before, other, offset)
  }

  prove every offset in 0..after.size_of(file) {
    after.address_of(file, offset) == before.address_of(file, offset + count * block_size)
  } by {
    // The byte is as far into its block as it was, and that block's number is `count` lower.
    finds_block_of_byte(after, file, offset)
    finds_block_of_byte(before, file, offset + count * block_size)
    prove (offset + count * block_size) / block_size == offset / block_size + count
  }
}

// The same, for a file that has only a head and a tail, both before and after.
proof fn keeps_later_flat_bytes(before: Store, after: Store, file: u32, count: Int) {
  require after.has_lost_blocks(before, file, count)
  require before.full_chunks(file) == 0 and after.full_chunks(file) == 0
  require after.all_blocks(file) == before.all_blocks(file) - count
  require every n in 0..after.all_blocks(file) {
    after.flat_block(file, n) == before.flat_block(file, n + count)
  }

  claim after.has_later_bytes(before, file)

  prove before.has_blocks(file, before.blocks_after_head(file))

  keeps_later_bytes(before, after, file, count)
}

spec fn Store.flat_block(self, file: Int, n: Int) -> Int {
  head = @head_blocks(file)
  if n < head { @ledger.block(file, head_index, n) } else { @ledger.block(file, 0, n - head) }
}

proof fn finds_block_of_byte(store: Store, file: u32, offset: Int) {
  spec block_size = store.geometry.block_size

  require store.has_sound_parts() and offset >= 0

  claim store.address_of(file, offset)
    == store.block_at(file, offset / block_size) * block_size + offset % block_size

  at = store.position_in(file, offset)
  splits_offset(store, file, offset)
  finds_address(store, file, offset)
  numbers_blocks(store, file, at.index)
}
