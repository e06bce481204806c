// Drops the start of a file, by handing the blocks that are kept to earlier chunks.

part of store

// Returns how many bytes were dropped, which is all of the file or else whole blocks.
pub fn Store.drop_start(edit self, file: File, count: Size) -> Size {
  proved require @is_valid()
  claim succeeds == (old self).can_drop(file, count)
  claim if fails or result == 0 { identical(self, old self) }
  claim if succeeds {
    result == (old self).bytes_to_drop(file.number, count)
      and @edits(old self, file)
      and @has_dropped(old self, file.number, result)
      and @has_moved_nothing(old self, file.number, result)
  }

  claim if succeeds and (result % @region_size() == 0 or @size_of(file.number) == 0) {
    @stays_promoted(old self, file.number)
  }

  size = @size(file)
  if count >= size {
    @resize(file, 0)
    return size
  }

  blocks = count / @geometry.block_size
  if blocks == 0 { return 0 }
  if @is_pinned(file) { fail Error.pinned }

  chunks = blocks / @space.region_blocks
  rest = blocks % @space.region_blocks
  proof splits_blocks(@geometry, @space.region_blocks, blocks)
  @lengthen(file.number)
  proof keeps_other_contents(old self, self, -1)
  if chunks > 0 { @drop_chunks(file.number, chunks) }
  if rest > 0 { @drop_blocks(file.number, rest) }
  spec placed = self
  @shorten(file.number)
  proof keeps_other_contents(placed, self, -1)
  blocks * @geometry.block_size
}

// Frees the file's first `count` chunks. The others stay as they are, under lower indexes.
fn Store.drop_chunks(edit self, file: u32, count: Int) {
  spec dropped = count * (old @geometry).region_size

  proved require @is_valid() and @is_ready(file) and count > 0 and dropped < @size_of(file)
  claim @has_dropped_in_place(old self, file, dropped) and @stays_promoted(old self, file)

  proof looks_at_chunk(self, file, 0)
  proof has_no_later_chunks(self, file)
  for index in 0..@files.layout(file).full.size + 1 {
    invariant @has_passed(old self, file, index)
    invariant every c in 0..index {
      if c < index - count {
        @ledger.count(file, c) == (old @ledger).count(file, c + count)
          and (@is_large(file, c) or not (old self).is_large(file, c + count))
          and every i in 0..@ledger.count(file, c) {
            @ledger.block(file, c, i) == (old @ledger).block(file, c + count, i)
          }
      } else {
        @ledger.count(file, c) == 0
      }
    }

    to = index - count
    match @take_region(file, index) {
      some(region) => if to < 0 {
        @space.release_large(region)
      } else {
        @put_region(file, to, region)
      }
      none => @hand_back(file, index, to, @space.region_blocks)
    }
  }

  proof counts_kept_blocks(old self, file, count, 0)
  @reduce_size(file, dropped: count * @geometry.region_size)
  proof shifts_bytes(old self, self, file, count, 0)
}

// Frees the file's first `count` blocks, which are fewer than a chunk's. Each later chunk hands as
// many to the one before, so none is left large.
fn Store.drop_blocks(edit self, file: u32, count: Int) {
  spec dropped = count * (old @geometry).block_size

  proved require @is_valid() and @is_ready(file)
  proved require 0 < count < @space.region_blocks and dropped < @size_of(file)
  claim @has_dropped_in_place(old self, file, dropped)

  proof looks_at_chunk(self, file, 0)
  proof has_no_later_chunks(self, file)
  for index in 0..@files.layout(file).full.size + 1 {
    invariant @has_passed(old self, file, index)
    invariant every c in 0..index {
      gained = if c + 1 < index { min((old @ledger).count(file, c + 1), count) } else { 0 }
      @ledger.count(file, c) == max((old @ledger).count(file, c) - count, 0) + gained
        and every i in 0..@ledger.count(file, c) {
          @ledger.block(file, c, i) == (old self).block_from(file, c, i + count)
        }
    }

    if @take_region(file, index) is some(region) {
      @push_run(file, index, @space.make_small(region))
    }

    @hand_back(file, index, index - 1, count)
  }

  proof counts_kept_blocks(old self, file, 0, count)
  @reduce_size(file, dropped: count * @geometry.block_size)
  proof shifts_bytes(old self, self, file, 0, count)
}

// Puts up to `count` of a small chunk's first blocks on the end of the earlier chunk `to`. If that
// would be before the file's start, they're freed.
fn Store.hand_back(edit self, file: u32, index: Int, to: Int, count: Int) {
  spec held = (old @ledger).count(file, index)

  proved require @has_sound_parts() and @is_balanced() and @is_ready(file)
  proved require to < index and count > 0
  claim @has_handed_back(old self, file, index, to, count, held) and @is_balanced()

  proof ledger.finds_places(@ledger, file, index)
  runs = @take_runs(file, index, 0)
  for at, run in runs {
    spec done = blocks_before(runs, at)

    invariant done >= 0 and @has_handed_back(old self, file, index, to, count, done)
    invariant every block: Int {
      if (old @ledger).is_in(block, file, index, done) {
        @space.use_of(block) == :small and @ledger.place_of(block) is none
      } else {
        @space.use_of(block) == @ledger.use_of(block)
      }
    }

    proof looks_at_run(old self, file, index, at)
    proof space.bounds_of_region(region_at(run.start, @space.region_blocks), @space.region_blocks)
    leaving = Run { start: run.start, size: (count - run.first).clamp(0, run.size) }
    if leaving.size > 0 {
      if to < 0 { @space.release_small(leaving) } else { @push_run(file, to, leaving) }
    }

    if leaving.size < run.size {
      @push_run(file, index, Run { start: leaving.end(), size: run.size - leaving.size })
    }
  }

  proof looks_at_run(old self, file, index, runs.size)
}

// Takes the dropped bytes off a file's size, and forgets the chunks that it no longer reaches.
fn Store.reduce_size(edit self, file: u32, dropped: Int) {
  spec kept = ((old self).size_of(file) - dropped).ceil_div((old @geometry).block_size)

  proved require @has_sound_parts() and @is_ready(file) and 0 <= dropped <= @size_of(file)
  proved require @fills_chunks(file, kept / @space.region_blocks, kept % @space.region_blocks)
  claim @has_sound_parts() and @is_ready(file) and @keeps_other_files(old self, file)
  claim @size_of(file) == (old self).size_of(file) - dropped and @has_blocks(file, kept)
  claim @full_chunks(file) == kept / @space.region_blocks
  claim @files.generation_of(file) == (old @files).generation_of(file)

  proof looks_at_chunk(self, file, 0)
  size = @files.layout(file).size - dropped
  @reopen_as_tail(file, @blocks_for(size) / @space.region_blocks)
  spec placed = self
  @files.layout(file).size = size
  proof keeps_the_chunks(placed, self, file)
}
