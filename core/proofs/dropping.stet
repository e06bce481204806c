// How a file's blocks and bytes shift when its start is dropped.

part of store

// Returns one of a chunk's blocks, or one of the next chunk's if the position is past its end.
spec fn Store.block_from(self, file: Int, index: Int, position: Int) -> Int {
  if position < @space.region_blocks {
    @ledger.block(file, index, position)
  } else {
    @ledger.block(file, index + 1, position - @space.region_blocks)
  }
}

// Do the file's blocks make this many full chunks, with `rest` left over?
spec fn Store.fills_chunks(self, file: Int, full: Int, rest: Int) -> Bool {
  (every index in 0..full { @ledger.count(file, index) == @space.region_blocks })
    and @ledger.count(file, full) == rest
    and every later: Int { later <= full or @ledger.count(file, later) == 0 }
}

// Have only the file's chunks before this one changed?
spec fn Store.has_passed(self, before: Store, file: Int, index: Int) -> Bool {
  @follows(before) and @is_balanced() and every f: Int {
    every c: Int {
      (f == file and 0 <= c < index) or @ledger.held(f, c) == before.ledger.held(f, c)
    }
  }
}

// Of a chunk's first `done` blocks, have up to `count` gone to the chunk `to` if there is one, and
// does it have just the others?
spec fn Store.has_handed_back(
  self,
  before: Store,
  file: Int,
  index: Int,
  to: Int,
  count: Int,
  done: Int,
) -> Bool {
  had = before.ledger.count(file, to)
  gone = min(count, done)
  @follows(before)
    and (every f: Int {
      every c: Int {
        (f == file and (c == index or (c == to and to >= 0)))
          or @ledger.held(f, c) == before.ledger.held(f, c)
      }
    })
    and @ledger.count(file, index) == done - gone
    and (every i in 0..done - gone {
      @ledger.block(file, index, i) == before.ledger.block(file, index, i + count)
    })
    and if to >= 0 {
      @ledger.count(file, to) == had + gone and every i in 0..had + gone {
        @ledger.block(file, to, i)
          == if i < had {
            before.ledger.block(file, to, i)
          } else {
            before.ledger.block(file, index, i - had)
          }
      }
    }
}

// Has the file lost this many bytes from its start, with nothing moved or otherwise changed?
spec fn Store.has_dropped_in_place(self, before: Store, file: Int, count: Int) -> Bool {
  @is_valid()
    and @is_ready(file)
    and @files.generation_of(file) == before.files.generation_of(file)
    and (before.space.has_pins() or not @space.has_pins())
    and @keeps_contents_but(before, file)
    and @has_dropped(before, file, count)
    and @keeps_addresses(before, file, count)
}

// What's left of a file without its first `chunks` chunks and `blocks` more blocks.
proof fn counts_kept_blocks(store: Store, file: u32, chunks: Int, blocks: Int) {
  spec region_blocks = store.space.region_blocks
  spec dropped = chunks * store.geometry.region_size + blocks * store.geometry.block_size
  spec kept = (store.size_of(file) - dropped).ceil_div(store.geometry.block_size)
  spec full = store.full_chunks(file) - chunks
  spec rest = store.ledger.count(file, store.full_chunks(file)) - blocks

  require store.is_valid() and chunks >= 0 and 0 <= blocks < region_blocks
  require dropped < store.size_of(file)

  claim kept > 0 and kept / region_blocks == if rest < 0 { full - 1 } else { full }
  claim kept % region_blocks == if rest < 0 { rest + region_blocks } else { rest }

  prove dropped == (chunks * region_blocks + blocks) * store.geometry.block_size
  prove kept == store.needed_blocks(file) - (chunks * region_blocks + blocks)

  // If the tail is too short, `rest` is negative, and the last full chunk makes up for it.
  prove kept == full * region_blocks + rest
}

// A file whose blocks are its later ones has its later bytes, at the same addresses.
proof fn shifts_bytes(before: Store, after: Store, file: u32, chunks: Int, blocks: Int) {
  spec dropped = chunks * before.geometry.region_size + blocks * before.geometry.block_size

  require before.is_valid() and after.has_sound_parts() and after.is_balanced()
  require after.has_shape_of(before) and after.image == before.image
  require after.keeps_other_files(before, file)
    and after.has_blocks(file, after.needed_blocks(file))
  require chunks >= 0 and 0 <= blocks < before.space.region_blocks
  require after.size_of(file) == before.size_of(file) - dropped
  require every c in 0..=after.full_chunks(file) {
    every i in 0..after.ledger.count(file, c) {
      after.ledger.block(file, c, i) == before.block_from(file, c + chunks, i + blocks)
    }
  }

  claim after.is_valid() and after.keeps_contents_but(before, file)
  claim after.has_dropped(before, file, dropped) and after.keeps_addresses(before, file, dropped)

  keeps_other_contents(before, after, file)
  has_no_later_chunks(after, file)
  prove every offset in 0..after.size_of(file) {
    after.address_of(file, offset) == before.address_of(file, offset + dropped)
  } by {
    finds_byte(after, file, offset)
    finds_address(before.ledger, before.geometry, file, offset + dropped)
    shifts_position(before.geometry, before.space.region_blocks, offset, chunks, blocks)
  }
}

proof fn shifts_position(
  geometry: Geometry,
  region_blocks: Int,
  offset: Int,
  chunks: Int,
  blocks: Int,
) {
  spec at = position_of(geometry, offset)
  spec dropped = chunks * geometry.region_size + blocks * geometry.block_size
  spec was = position_of(geometry, offset + dropped)

  require geometry.region_size == region_blocks * geometry.block_size
  require offset >= 0 and chunks >= 0 and 0 <= blocks < region_blocks

  claim was.byte == at.byte
  claim if at.block + blocks < region_blocks {
    was.index == at.index + chunks and was.block == at.block + blocks
  } else {
    was.index == at.index + chunks + 1 and was.block == at.block + blocks - region_blocks
  }

  // Each offset is a chunk, a block and a byte, and their blocks' numbers differ by those dropped.
  splits_offset(geometry, region_blocks, offset)
  splits_offset(geometry, region_blocks, offset + dropped)
  prove was.index * region_blocks + was.block
    == (at.index + chunks) * region_blocks + at.block + blocks
}
