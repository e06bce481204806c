// The terms that the store's claims, and so the volume's, are stated in.

part of store

// Each file has just the blocks that its size needs, no block is in two files, and the allocator's
// records agree with the files'.
pub spec fn Store.is_valid(self) -> Bool {
  @is_laid_out() and every file: Int { not @has_head_and_full_chunks(file) }
}

spec fn Store.is_laid_out(self) -> Bool {
  @has_sound_parts()
    and @is_balanced()
    and every file: Int { @has_blocks(file, @blocks_after_head(file)) }
}

// A file has both only partway through a call that grows it.
spec fn Store.has_head_and_full_chunks(self, file: Int) -> Bool {
  @head_blocks(file) > 0 and @full_chunks(file) > 0
}

pub spec fn Store.has(self, file: File) -> Bool {
  @files.generation_of(file.number) == file.generation
}

// Returns the bytes of the file that has this number. `read_all` is proved to return just these.
pub spec fn Store.contents(self, file: Int) -> [u8] {
  opaque

  claim result.size == @size_of(file)
  claim every offset, byte in result { byte == @byte_at(file, offset) }

  range_list(0, @size_of(file)).map(offset => @byte_at(file, offset))
}

// Does each file, apart from this one, hold what it did, and is it still promoted if it was?
pub spec fn Store.keeps_contents_but(self, before: Store, file: Int) -> Bool {
  every other: u32 {
    other == file
      or (@files.generation_of(other) == before.files.generation_of(other)
        and @contents(other) == before.contents(other)
        and @stays_promoted(before, other))
  }
}

pub spec fn Store.keeps_contents(self, before: Store) -> Bool { @keeps_contents_but(before, -1) }

// Is each file that there was, apart from this one, still there and kept like that?
pub spec fn Store.keeps_files_but(self, before: Store, file: File) -> Bool {
  every other: File {
    if other != file and before.has(other) {
      @has(other)
        and @contents(other.number) == before.contents(other.number)
        and @stays_promoted(before, other.number)
    }
  }
}

// Is this the only file whose bytes may have changed?
pub spec fn Store.edits(self, before: Store, file: File) -> Bool {
  @is_valid() and @keeps_contents_but(before, file.number) and @has(file) and before.has(file)
}

pub spec fn Store.keeps_whole_regions(self, before: Store) -> Bool {
  @space.keeps_whole_regions(before.space)
}

// Unless a file has filled a chunk, which may since have joined its head, is each region that was
// whole still so, or else has every block that was free in a broken region been used?
pub spec fn Store.crowds(self, before: Store) -> Bool {
  @space.crowds(before.space) or any file: u32 {
    @full_chunks(file) > before.full_chunks(file)
      or @head_blocks(file) >= before.head_blocks(file) + @space.region_blocks
  }
}

// Are the file's chunks counted from its start, and does each full one have a region to itself?
pub spec fn Store.is_promoted(self, file: Int) -> Bool {
  @head_blocks(file) == 0 and every index in 0..@full_chunks(file) { @is_large(file, index) }
}

// Is it promoted, or else too small to have a full part?
pub spec fn Store.needs_no_region(self, file: Int) -> Bool {
  @is_promoted(file) or @all_blocks(file) < @space.region_blocks
}

pub spec fn Store.stays_promoted(self, before: Store, file: Int) -> Bool {
  @is_promoted(file) or not before.is_promoted(file)
}

// The same, for a file that may have grown. It may miss out only if regions were pinned, and either
// it has filled several chunks or no region was whole or movable.
pub spec fn Store.keeps_promoted(self, before: Store, file: Int) -> Bool {
  @stays_promoted(before, file)
    or (before.space.has_pins()
      and (@full_chunks(file) > before.full_chunks(file) + 1
        or before.space.has_no_region_to_give()))
}

// Is the file there, and does it either have this size, or have no pins and room to reach it?
pub spec fn Store.can_have_size(self, file: File, size: Int) -> Bool {
  more_blocks = size.ceil_div(@geometry.block_size) - @all_blocks(file.number)
  @has(file)
    and (size == @size_of(file.number)
      or (@layout_of(file.number).pin_count == 0 and more_blocks <= @space.free_count()))
}

// The same, for the size that writing `count` bytes at `offset` would give it.
pub spec fn Store.can_write(self, file: File, offset: Int, count: Int) -> Bool {
  size = @size_of(file.number)
  @can_have_size(file, if count == 0 { size } else { max(size, offset + count) })
}

// Does the file have this size, and the bytes that it had, with zeros after them?
pub spec fn Store.has_resized_to(self, before: Store, file: File, size: Int) -> Bool {
  @contents(file.number).size == size and every at, byte in @contents(file.number) {
    byte == (before.contents(file.number).get(at) else 0)
  }
}

// Does the file have these bytes at `offset`, and elsewhere what it had, or else zeros?
pub spec fn Store.has_written(self, before: Store, file: File, offset: Int, bytes: [u8]) -> Bool {
  was = before.contents(file.number)
  @contents(file.number).size
      == (if bytes.size == 0 { was.size } else { max(was.size, offset + bytes.size) })
    and every at, byte in @contents(file.number) {
      byte == (bytes.get(at - offset) else (was.get(at) else 0))
    }
}

// A drop takes all of a file, or else the whole blocks in its count.
pub spec fn Store.bytes_to_drop(self, file: Int, count: Int) -> Int {
  if count >= @size_of(file) { @size_of(file) } else { count - count % @geometry.block_size }
}

// Is the file there, and either not pinned or to lose nothing? Free space doesn't come into it.
pub spec fn Store.can_drop(self, file: File, count: Int) -> Bool {
  @has(file) and (@bytes_to_drop(file.number, count) == 0 or @layout_of(file.number).pin_count == 0)
}

// Does the file have just the bytes that it had, without the first `count`?
pub spec fn Store.has_dropped(self, before: Store, file: Int, count: Int) -> Bool {
  0 <= count <= before.contents(file).size and @contents(file) == before.contents(file)[count..]
}

// Is each byte that a drop of `count` has kept where it was in the volume?
spec fn Store.keeps_addresses(self, before: Store, file: Int, count: Int) -> Bool {
  every offset in 0..@size_of(file) {
    @address_of(file, offset) == before.address_of(file, offset + count)
  }
}

// Is every byte of every file where it was, now that this one has dropped `count`, with no work
// counted?
pub spec fn Store.has_moved_nothing(self, before: Store, file: Int, count: Int) -> Bool {
  @moved_bytes == before.moved_bytes
    and @cleared_regions == before.cleared_regions
    and @keeps_addresses(before, file, count)
    and @keeps_other_addresses(before, file)
}

spec fn Store.keeps_other_addresses(self, before: Store, file: Int) -> Bool {
  every other: u32 {
    every offset: Int {
      other == file or @address_of(other, offset) == before.address_of(other, offset)
    }
  }
}

// Does the buffer start with as much of the file from `offset` on as it has room for?
pub spec fn Store.has_read(self, file: Int, offset: Int, buffer: [u8], count: Int) -> Bool {
  count == min(buffer.size, max(@contents(file).size - offset, 0))
    and every i in 0..count { @contents(file).get(offset + i) == buffer[i] }
}

// Is this the address of the movable region that had the fewest live blocks, and is now whole? It's
// none only if no region could be cleared.
pub spec fn Store.has_cleared(self, before: Store, address: Int?) -> Bool {
  found = address else return not before.space.can_clear()
  region = found / @geometry.region_size
  found == region * @geometry.region_size
    and before.space.is_cheapest_to_clear(region)
    and @space.is_whole(region)
}

pub spec fn large_pieces_are_aligned(pieces: [Piece], region_size: Int) -> Bool {
  region_size > 0 and every piece in pieces {
    if piece.is_large {
      piece.size == region_size
        and piece.address % region_size == 0
        and piece.offset % region_size == 0
    }
  }
}

spec fn end_of(pieces: [Piece], count: Int) -> Int {
  if pieces.get(count - 1) is some(piece) { piece.offset + piece.size } else { 0 }
}

// Returns what the image holds where the piece is.
pub spec fn Store.bytes_at(self, piece: Piece) -> [u8] {
  if 0 <= piece.address <= piece.address + piece.size <= @image.size {
    @image[piece.address..piece.address + piece.size]
  } else {
    []
  }
}

// Does each piece start where the last one ended, and hold that part of the file? If the file is
// promoted, is each piece large unless less than a region's worth of the file is left?
spec fn Store.maps_start_of(self, file: Int, pieces: [Piece]) -> Bool {
  every at, piece in pieces {
    piece.offset == end_of(pieces, at) and @is_piece_of(file, piece)
  }
}

spec fn Store.is_piece_of(self, file: Int, piece: Piece) -> Bool {
  0 <= piece.offset < piece.offset + piece.size <= @contents(file).size
    and @bytes_at(piece) == @contents(file)[piece.offset..piece.offset + piece.size]
    and if @is_promoted(file) {
      piece.is_large == (piece.offset + @geometry.region_size <= @contents(file).size)
    }
}

// The same, and do they cover all of it?
pub spec fn Store.is_mapping_of(self, file: Int, pieces: [Piece]) -> Bool {
  @maps_start_of(file, pieces) and end_of(pieces, pieces.size) == @contents(file).size
}

// Is a pin sure to leave the file promoted? Pinned regions may leave it nowhere to go.
pub spec fn Store.would_promote(self, file: Int) -> Bool {
  @is_promoted(file)
    or (@layout_of(file).pin_count == 0 and (@needs_no_region(file) or not @space.has_pins()))
}

// Is a pin sure to give the file as few pieces as its size allows? It has to be the file's first,
// and either no region is pinned, or only the remainder needs one and some region is movable.
pub spec fn Store.would_gather(self, file: Int) -> Bool {
  @layout_of(file).pin_count == 0
    and (not @space.has_pins()
      or (@needs_no_region(file) and any region: Int { @space.is_movable(region) }))
}

pub spec fn Store.fewest_pieces(self, file: Int) -> Int {
  @contents(file).size.ceil_div(@geometry.region_size)
}
