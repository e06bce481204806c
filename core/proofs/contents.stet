// From a file's blocks to its bytes.

part of store

spec fn address_in(ledger: Ledger, geometry: Geometry, file: Int, offset: Int) -> Int {
  opaque

  at = position_of(geometry, ledger.count(file, head_index), offset)
  ledger.block(file, at.index, at.block) * geometry.block_size + at.byte
}

spec fn Store.address_of(self, file: Int, offset: Int) -> Int {
  address_in(@ledger, @geometry, file, offset)
}

spec fn Store.byte_at(self, file: Int, offset: Int) -> u8 {
  @image.get(@address_of(file, offset)) else 0
}

// Are the file's `size` bytes from `offset` on together in the image, from `address` on?
spec fn Store.is_span(self, file: Int, offset: Int, address: Int, size: Int) -> Bool {
  0 <= offset
    and 0 < size <= @size_of(file) - offset
    and 0 <= address <= @image.size - size
    and every at in offset..offset + size { @address_of(file, at) == address + at - offset }
}

// Where an offset is in its file's chunks.
spec data Position { index: Int, block: Int, byte: Int }

spec fn position_of(geometry: Geometry, head_blocks: Int, offset: Int) -> Position {
  opaque

  in_chunks = offset - head_blocks * geometry.block_size
  skip = if in_chunks < 0 { offset } else { in_chunks % geometry.region_size }
  Position {
    index: if in_chunks < 0 { head_index } else { in_chunks / geometry.region_size },
    block: skip / geometry.block_size,
    byte: skip % geometry.block_size,
  }
}

spec fn Store.position_in(self, file: Int, offset: Int) -> Position {
  position_of(@geometry, @head_blocks(file), offset)
}

// Returns the offset of a chunk's first byte.
spec fn Store.start_of(self, file: Int, index: Int) -> Int {
  if index == head_index { return 0 }
  @head_blocks(file) * @geometry.block_size + index * @geometry.region_size
}

proof fn splits_offset(store: Store, file: Int, offset: Int) {
  spec geometry = store.geometry
  spec at = store.position_in(file, offset)
  spec in_chunks = offset - store.head_blocks(file) * geometry.block_size

  require geometry.region_size == store.space.region_blocks * geometry.block_size and offset >= 0

  claim at.block >= 0 and 0 <= at.byte < geometry.block_size
  claim if in_chunks < 0 {
    at.index == head_index and at.block < store.head_blocks(file)
  } else {
    0 <= at.index <= offset
      and at.index == in_chunks / geometry.region_size
      and at.block < store.space.region_blocks
  }

  claim offset == store.start_of(file, at.index) + at.block * geometry.block_size + at.byte
}

proof fn finds_address(store: Store, file: Int, offset: Int) {
  spec at = store.position_in(file, offset)

  claim store.address_of(file, offset)
    == store.ledger.block(file, at.index, at.block) * store.geometry.block_size + at.byte
}

// A file holds each block that its size reaches into.
proof fn holds_block(store: Store, file: u32, index: Int, block: Int) {
  spec region_blocks = store.space.region_blocks
  spec start = store.start_of(file, index)

  require store.is_laid_out() and index >= head_index
  require 0 <= block < if index == head_index { store.head_blocks(file) } else { region_blocks }

  claim (block < store.ledger.count(file, index))
      == (start + block * store.geometry.block_size < store.size_of(file))
    or index > store.full_chunks(file)
  claim if index > store.full_chunks(file) { start >= store.size_of(file) }

  number = if index == head_index {
    block
  } else {
    store.head_blocks(file) + index * region_blocks + block
  }

  prove number * store.geometry.block_size == start + block * store.geometry.block_size

  // The file needs a block just when that block's first byte is inside it.
  prove (number < store.all_blocks(file))
    == (number * store.geometry.block_size < store.size_of(file))
}

proof fn held_block_is_in_image(store: Store, file: u32, index: Int, position: Int) {
  spec block = store.ledger.block(file, index, position)

  require store.has_sound_parts()
    and store.is_balanced()
    and 0 <= position < store.ledger.count(file, index)

  claim 0 <= block < max_blocks and (block + 1) * store.geometry.block_size <= store.image.size
  claim store.ledger.place_of(block) == Place { file, chunk: index, position }

  ledger.finds_places(store.ledger, file, index)
  space.used_blocks_are_in_the_volume(store.space, block)
}

// Each of a file's bytes is in one of its blocks.
proof fn finds_byte(store: Store, file: u32, offset: Int) {
  spec at = store.position_in(file, offset)
  spec block = store.ledger.block(file, at.index, at.block)
  spec address = store.address_of(file, offset)

  require store.is_laid_out() and 0 <= offset < store.size_of(file)

  claim head_index <= at.index <= offset
    and 0 <= at.block < store.ledger.count(file, at.index)
    and 0 <= at.byte < store.geometry.block_size
  claim offset == store.start_of(file, at.index) + at.block * store.geometry.block_size + at.byte
  claim 0 <= address < store.image.size and address == block * store.geometry.block_size + at.byte
  claim store.ledger.place_of(block) == Place { file, chunk: at.index, position: at.block }
  claim store.data(file, at.index, at.block).get(at.byte) == store.byte_at(file, offset)

  holds_block(store, file, at.index, at.block)
  held_block_is_in_image(store, file, at.index, at.block)
}

// Consecutive blocks of a chunk are a span, as far as the file goes.
proof fn finds_span(store: Store, file: u32, index: Int, first: Int, start: Int, count: Int) {
  spec block_size = store.geometry.block_size
  spec offset = store.start_of(file, index) + first * block_size

  require store.is_valid()
    and first >= 0
    and count > 0
    and first + count <= store.ledger.count(file, index)
  require every i in first..first + count {
    store.ledger.block(file, index, i) == start + i - first
  }

  claim store.is_span(
    file,
    offset,
    start * block_size,
    min(count * block_size, store.size_of(file) - offset),
  )
  claim offset + (count - 1) * block_size < store.size_of(file)
  claim index == head_index or (first + count) * block_size <= store.geometry.region_size

  has_no_later_chunks(store, file)
  holds_block(store, file, index, first + count - 1)
  held_block_is_in_image(store, file, index, first)
  held_block_is_in_image(store, file, index, first + count - 1)
  prove every at in offset..offset + count * block_size {
    store.address_of(file, at) == start * block_size + at - offset
  } by {
    splits_offset(store, file, at)
    finds_address(store, file, at)
    position = store.position_in(file, at)
    prove position.index == index
  }
}

proof fn finds_run_span(store: Store, file: u32, index: Int, at: Int) {
  spec runs = store.runs_in(file, index)
  spec block_size = store.geometry.block_size

  require store.is_valid() and 0 <= at < runs.size

  claim runs.get(at) is some(run) and {
    offset = store.start_of(file, index) + run.first * block_size
    store.is_span(
      file,
      offset,
      run.start * block_size,
      min(run.size * block_size, store.size_of(file) - offset),
    )
      and run.first == blocks_before(runs, at)
      and (index == head_index or (run.first + run.size) * block_size <= store.geometry.region_size)
  }

  looks_at_run(store, file, index, at)
  finds_span(store, file, index, runs[at].first, runs[at].start, runs[at].size)
}

proof fn finds_large_span(store: Store, file: u32, index: Size, region: u32) {
  spec region_size = store.geometry.region_size

  require store.is_valid()
    and store.layout_of(file).full.get(index) is some(:large(held))
    and held == region

  claim store.is_span(
    file,
    index * region_size,
    region * region_size,
    min(region_size, store.size_of(file) - index * region_size),
  )
  claim store.is_large(file, index) and store.head_blocks(file) == 0

  looks_at_chunk(store, file, index)
  finds_span(store, file, index, 0, region * store.space.region_blocks, store.space.region_blocks)
}

proof fn finds_short_span(store: Store, file: u32, short: Short) {
  require store.is_valid() and store.files.body_of(file) == :short(short)
  claim store.size_of(file) == short.size and store.full_chunks(file) == 0
  claim store.head_blocks(file) == 0
  claim short.size == 0
    or store.is_span(file, 0, short.start * store.geometry.block_size, short.size)
  claim short.size < store.geometry.region_size

  looks_at_chunk(store, file, head_index)
  if short.size > 0 { finds_run_span(store, file, 0, 0) }
}

// A span's part of the image is that part of the file's contents.
proof fn reads_span(store: Store, file: Int, offset: Int, address: Int, size: Int) {
  require store.is_span(file, offset, address, size)
  claim store.image[address..address + size] == store.contents(file)[offset..offset + size]
}

// The last run that starts at or before a byte is the one that holds it.
proof fn finds_run_of_byte(store: Store, file: u32, offset: Size, run: Extent) {
  spec block_size = store.geometry.block_size
  spec in_chunks = offset - store.head_blocks(file) * block_size
  spec chunks_before = min(in_chunks / store.geometry.region_size, store.full_chunks(file))
  spec index = if in_chunks < 0 { head_index } else { chunks_before }
  spec skip = if in_chunks < 0 { offset } else { in_chunks % store.geometry.region_size }
  spec runs = store.runs_in(file, index)

  require store.is_valid() and is_last_to_start(runs, run, skip, block_size)

  claim if offset < store.size_of(file) {
    in_run = skip - run.first * block_size
    store.is_span(
      file,
      offset,
      run.start * block_size + in_run,
      min(run.size * block_size - in_run, store.size_of(file) - offset),
    )
  }

  if offset < store.size_of(file) {
    splits_offset(store, file, offset)
    finds_byte(store, file, offset)
    prove index == store.position_in(file, offset).index
    at = range_list(0, runs.size).find_where(
      at => runs[at] == run and if runs.get(at + 1) is some(next) { skip < next.first * block_size }
    ) else 0
    finds_run_span(store, file, index, at)
    looks_at_run(store, file, index, at)
    looks_at_run(store, file, index, at + 1)
  }
}

// A file whose blocks hold what they did has the bytes that it had.
proof fn keeps_bytes(before: Store, after: Store, file: u32) {
  spec size = min(before.size_of(file), after.size_of(file))

  require before.is_laid_out() and after.is_laid_out() and after.geometry == before.geometry
  require after.head_blocks(file) == min(before.head_blocks(file), after.all_blocks(file))
  require every index: Int {
    after.keeps_data(
      before,
      file,
      index,
      min(after.ledger.count(file, index), before.ledger.count(file, index)),
    )
  }

  claim every offset in 0..size {
    after.contents(file)[offset] == before.contents(file)[offset]
  }

  prove every offset in 0..size { after.byte_at(file, offset) == before.byte_at(file, offset) } by {
    prove after.position_in(file, offset) == before.position_in(file, offset)
    finds_byte(before, file, offset)
    finds_byte(after, file, offset)
  }
}

proof fn keeps_other_contents(before: Store, after: Store, file: Int) {
  require before.is_laid_out() and after.is_laid_out() and after.geometry == before.geometry
  require every other: u32 {
    other == file
      or (after.size_of(other) == before.size_of(other)
        and every index: Int { after.keeps_chunk(before, other, index) })
  }

  claim every other: u32 {
    other == file or after.contents(other) == before.contents(other)
  }

  prove every other: u32 {
    other == file or after.contents(other) == before.contents(other)
  } by {
    if other != file { keeps_bytes(before, after, other) }
  }
}

// No two bytes of any files have the same address.
proof fn has_own_address(store: Store, file: u32, offset: Int, other: u32, other_offset: Int) {
  require store.is_valid()
    and 0 <= offset < store.size_of(file)
    and 0 <= other_offset < store.size_of(other)
  claim if store.address_of(file, offset) == store.address_of(other, other_offset) {
    file == other and offset == other_offset
  }

  finds_byte(store, file, offset)
  finds_byte(store, other, other_offset)
}

// Writing to a span's part of the image changes those bytes of that file, and no others.
proof fn writes_span(before: Store, after: Store, file: u32, offset: Int, address: Int, size: Int) {
  require before.is_valid() and before.is_span(file, offset, address, size)
  require after.geometry == before.geometry
    and identical(after.files, before.files)
    and identical(after.ledger, before.ledger)
  require after.image.size == before.image.size
  require every i in 0..after.image.size {
    address <= i < address + size or after.image[i] == before.image[i]
  }

  claim every other: u32 {
    other == file or after.contents(other) == before.contents(other)
  }

  claim every at, byte in after.contents(file) {
    byte
      == if offset <= at < offset + size {
        after.image[address + at - offset]
      } else {
        before.contents(file)[at]
      }
  }

  prove every other: u32 {
    every at in 0..before.size_of(other) {
      (other == file and offset <= at < offset + size)
        or after.byte_at(other, at) == before.byte_at(other, at)
    }
  } by {
    found = before.address_of(other, at)
    if address <= found < address + size {
      has_own_address(before, file, offset + found - address, other, at)
    }
  }
}

// The bytes that a file took from its room are where the room was.
proof fn finds_room_span(before: Store, after: Store, file: u32, size: Int) {
  spec was = before.layout_of(file)

  require before.is_valid()
    and after.is_valid()
    and after.has_shape_of(before)
    and 0 < size <= was.room.size
  require after.size_of(file) == was.size + size and after.layout_of(file).tail == was.tail
  require after.full_chunks(file) == was.full.size
  require after.head_blocks(file) == before.head_blocks(file)

  claim after.is_span(file, was.size, was.room.address, size)

  looks_at_chunk(before, file, was.full.size)
  prove before.has_blocks(file, before.blocks_after_head(file))
  finds_run_span(after, file, was.full.size, was.tail.runs().size - 1)
  last = was.tail.runs()[was.tail.runs().size - 1]
  block_size = before.geometry.block_size
  prove was.size + was.room.size
    == before.start_of(file, was.full.size) + (last.first + last.size) * block_size
}

// A full chunk's blocks make a region's worth of bytes, and the file ends in the tail's.
proof fn measures_chunk(store: Store, file: u32, index: Int) {
  spec start = store.start_of(file, index)
  spec end = start + store.ledger.count(file, index) * store.geometry.block_size

  require store.is_valid() and 0 <= index <= store.full_chunks(file)

  claim if index < store.full_chunks(file) {
    end == start + store.geometry.region_size
  } else {
    store.size_of(file) <= end < start + store.geometry.region_size
  }
}

// A file needs a piece for each full chunk, and one more if it has a tail.
proof fn counts_chunks(store: Store, file: u32) {
  spec full = store.full_chunks(file)

  require store.is_valid() and store.head_blocks(file) == 0

  claim store.fewest_pieces(file) == full + min(store.layout_of(file).tail.runs().size, 1)

  looks_at_chunk(store, file, full)
  looks_at_run(store, file, full, 0)
  measures_chunk(store, file, full)
  holds_block(store, file, full, 0)
  if full > 0 { holds_block(store, file, full - 1, 0) }
}
