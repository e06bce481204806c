// Drops the start of a file, and leaves the blocks that are kept where they are.

part of store

// Returns how many bytes were dropped, which is all of the file or else whole blocks.
pub fn Store.drop_start(edit self, file: File, count: Size) -> Size {
  proved require @is_valid()
  claim succeeds == (old self).can_drop(file, count)
  claim if fails or result == 0 { identical(self, old self) }
  claim if succeeds {
    result == (old self).bytes_to_drop(file.number, count)
      and @edits(old self, file)
      and @has_dropped(old self, file.number, result)
      and @has_moved_nothing(old self, file.number, result)
  }

  claim if succeeds and (result % @region_size() == 0 or @size_of(file.number) == 0) {
    @stays_promoted(old self, file.number)
  }

  size = @size(file)
  dropped = if count >= size { size } else { count - count % @geometry.block_size }
  if dropped == 0 { return 0 }
  if @is_pinned(file) { fail Error.pinned }

  @lengthen(file.number)
  proof keeps_other_contents(old self, self, -1)
  if dropped % @geometry.region_size == 0 and dropped < size and not @has_head(file.number) {
    @drop_chunks(file.number, dropped / @geometry.region_size)
  } else {
    @drop_from_head(file.number, dropped)
  }

  spec placed = self
  @shorten(file.number)
  proof keeps_other_contents(placed, self, -1)
  dropped
}

// Frees the file's first `count` chunks. The others stay as they are, under lower indexes.
fn Store.drop_chunks(edit self, file: u32, count: Int) {
  spec dropped = count * (old @geometry).region_size

  proved require @is_valid() and @is_ready(file) and count > 0 and dropped < @size_of(file)
  proved require @head_blocks(file) == 0
  claim @has_dropped_in_place(old self, file, dropped) and @stays_promoted(old self, file)

  proof looks_at_chunk(self, file, 0)
  proof has_no_later_chunks(self, file)
  for index in 0..@files.layout(file).full.size + 1 {
    invariant @has_passed(old self, file, index) and @head_blocks(file) == 0
    invariant every c in 0..index {
      if c < index - count {
        @ledger.count(file, c) == (old @ledger).count(file, c + count)
          and (@is_large(file, c) or not (old self).is_large(file, c + count))
          and every i in 0..@ledger.count(file, c) {
            @ledger.block(file, c, i) == (old @ledger).block(file, c + count, i)
          }
      } else {
        @ledger.count(file, c) == 0
      }
    }

    to = index - count
    match @take_region(file, index) {
      some(region) => if to < 0 {
        @space.release_large(region)
      } else {
        @put_region(file, to, region)
      }
      none => if to < 0 {
        @trim_chunk(file, index, 0)
      } else {
        @hand_back(file, index, to, @space.region_blocks)
      }
    }
  }

  proof counts_kept_blocks(old self, file, count)
  @reduce_size(file, dropped: count * @geometry.region_size)
  spec blocks = count * @space.region_blocks
  prove every n in 0..@all_blocks(file) {
    @block_at(file, n) == (old self).block_at(file, n + blocks)
  } by {
    finds_block(self, file, n)
    numbers_blocks(old self, file, n / @space.region_blocks + count)
  }

  proof keeps_later_bytes(old self, self, file, blocks)
}

// Frees the blocks of the file's first `dropped` bytes, by way of its head.
fn Store.drop_from_head(edit self, file: u32, dropped: Int) {
  proved require @is_valid() and @is_ready(file) and 0 < dropped <= @size_of(file)
  proved require dropped == @size_of(file) or dropped % @geometry.block_size == 0
  claim @has_dropped_in_place(old self, file, dropped) and @full_chunks(file) == 0

  count = @blocks_for(dropped)
  @add_full_chunks_to_head(file)
  @extend_head(file, count)
  @free_from_head(file, dropped, count)
}

// Takes the dropped bytes off a file's size, and forgets the chunks that it no longer reaches.
fn Store.reduce_size(edit self, file: u32, dropped: Int) {
  spec kept = ((old self).size_of(file) - dropped).ceil_div((old @geometry).block_size)

  proved require @has_sound_parts() and @is_ready(file) and 0 <= dropped <= @size_of(file)
  proved require @fills_chunks(file, kept / @space.region_blocks, kept % @space.region_blocks)
  claim @has_sound_parts() and @is_ready(file) and @keeps_other_files(old self, file)
  claim @size_of(file) == (old self).size_of(file) - dropped and @has_blocks(file, kept)
  claim @full_chunks(file) == kept / @space.region_blocks
  claim @files.generation_of(file) == (old @files).generation_of(file)

  proof looks_at_chunk(self, file, 0)
  size = @files.layout(file).size - dropped
  @reopen_as_tail(file, @blocks_for(size) / @space.region_blocks)
  spec placed = self
  @files.layout(file).size = size
  proof keeps_the_chunks(placed, self, file)
}
