// Moves blocks into a file's head, and out again. None of this copies any.
//
// A file is shifted by a drop that isn't whole regions, and its oldest blocks then go to its head.
// Its chunks are counted from the end of that, so further drops leave their edges where they are.
// The tail is still promoted each time that it fills, and then joins the head, so a block is
// promoted once and stays in a long run. Between calls, a file that has a head has no full chunks.

part of store

inline fn Store.has_head(self, file: u32) -> Bool {
  proved require @has_sound_parts()
  claim result == (@head_blocks(file) > 0)

  proof looks_at_chunk(self, file, head_index)
  not @files.is_short(file) and @files.layout(file).head.blocks() > 0
}

// Does the job of `place_blocks`, for a file that has a head.
fn Store.resize_with_head(edit self, file: File, size: Size, held: Int, needed: Int) {
  proved require @is_valid() and @has(file) and @head_blocks(file.number) > 0
  proved require held == @all_blocks(file.number) and needed == size.ceil_div(@geometry.block_size)
  claim before Space.break_whole_region(allocator, _) { not allocator.has_room() }
  claim @has_set_size(old self, file, size)

  // A head that awaits promotion is part of the first chunk that the file fills.
  if @files.layout(file.number).head_awaits_promotion and needed >= @space.region_blocks {
    @lengthen(file.number)
    proof keeps_other_contents(old self, self, -1)
    @cut_head_into_chunks(file.number)
  }

  spec ready = self
  prove @is_valid() and @keeps_contents(old self) and @space.is_like(old @space)
  prove @size_of(file.number) == (old self).size_of(file.number)
  @place_blocks(file, size, held, needed)
  proof keeps_other_contents(ready, self, file.number)
  proof keeps_bytes(ready, self, file.number)
  if @has_head(file.number) { @add_full_chunks_to_head(file.number) }
}

// Moves each full chunk to the end of the head. A large one's region is then broken, so it can be
// cleared.
fn Store.add_full_chunks_to_head(edit self, file: u32) {
  spec had = (old self).head_blocks(file)

  proved require @is_valid_but(file) and @is_ready(file)
  claim @has_dropped_in_place(old self, file, 0) and @full_chunks(file) == 0
  claim @head_blocks(file) == had + (old self).full_chunks(file) * @space.region_blocks
  claim if (old self).full_chunks(file) == 0 { identical(self, old self) }

  proof looks_at_chunk(self, file, 0)
  full = @files.layout(file).full.size
  if full == 0 { return }
  proof has_no_later_chunks(self, file)
  prove @has_blocks(file, @blocks_after_head(file))
  for index in 0..full {
    invariant @has_passed(old self, file, index)
    invariant every c in 0..index { @ledger.count(file, c) == 0 }
    invariant @head_blocks(file) == had + index * @space.region_blocks
    invariant every n in 0..@head_blocks(file) {
      @ledger.block(file, head_index, n) == (old self).block_at(file, n)
    }

    proof numbers_blocks(old self, file, index)
    match @take_region(file, index) {
      some(region) => @push_run(file, head_index, @space.make_small(region))
      none => @hand_back(file, index, head_index, @space.region_blocks)
    }
  }

  @hand_back(file, full, 0, @space.region_blocks)
  @reopen_as_tail(file, 0)
  @set_head_awaits_promotion(file, false)
  proof {
    numbers_blocks(old self, file, full)
    numbers_blocks(self, file, head_index)
    numbers_blocks(self, file, 0)
    keeps_later_bytes(old self, self, file, 0)
  }
}

// Gives the head at least `count` blocks, from a file that has no full chunks. That goes through
// the tail's runs, so it takes them all at once, apart from the one that's growing.
fn Store.extend_head(edit self, file: u32, count: Int) {
  proved require @is_valid() and @is_ready(file)
  proved require @full_chunks(file) == 0 and count <= @all_blocks(file)
  claim @has_dropped_in_place(old self, file, 0) and @full_chunks(file) == 0
  claim @head_blocks(file) >= count

  proof looks_at_chunk(self, file, head_index)
  lacking = count - @files.layout(file).head.blocks()
  if lacking <= 0 { return }
  prove @has_blocks(file, @blocks_after_head(file))
  last = @files.layout(file).tail.last() else panic("the file has that many blocks")
  @hand_back(file, 0, head_index, max(lacking, last.first))
  @set_head_awaits_promotion(file, true)
  proof keeps_later_flat_bytes(old self, self, file, 0)
}

fn Store.set_head_awaits_promotion(edit self, file: u32, awaits: Bool) {
  proved require @has_sound_parts() and @is_ready(file)
  claim @follows(old self)

  @files.layout(file).head_awaits_promotion = awaits
  proof keeps_the_chunks(old self, self, file)
}

// Frees the head's first `count` blocks, which hold the file's first `dropped` bytes.
fn Store.free_from_head(edit self, file: u32, dropped: Int, count: Int) {
  proved require @is_valid() and @is_ready(file) and @full_chunks(file) == 0
  proved require 0 < count <= @head_blocks(file)
  proved require dropped == min(count * @geometry.block_size, @size_of(file))
  claim @has_dropped_in_place(old self, file, dropped) and @full_chunks(file) == 0

  var freed = 0
  while freed < count {
    invariant 0 <= freed <= count and @has_passed(old self, file, 0)
    invariant @head_blocks(file) == (old self).head_blocks(file) - freed
    invariant every i in 0..@head_blocks(file) {
      @ledger.block(file, head_index, i) == (old @ledger).block(file, head_index, i + freed)
    }

    run = @take_from_head(file, count - freed)
    @space.release_small(run)
    freed += run.size
  }

  spec placed = self
  @files.layout(file).size -= dropped
  proof keeps_the_chunks(placed, self, file)
  prove (old self).has_blocks(file, (old self).blocks_after_head(file))
  proof counts_later_blocks((old self).size_of(file), @geometry.block_size, count)
  prove @all_blocks(file) == (old self).all_blocks(file) - count
  proof keeps_later_flat_bytes(old self, self, file, count)
}

// Leaves the file with no head, so that its chunks are counted from its start again.
fn Store.cut_head_into_chunks(edit self, file: u32) {
  proved require @is_valid() and @is_ready(file)
  claim @has_dropped_in_place(old self, file, 0) and @head_blocks(file) == 0
  claim @space.is_like(old @space)
  claim if (old self).head_blocks(file) == 0 { identical(self, old self) }

  if not @has_head(file) { return }
  region_blocks = @space.region_blocks
  proof has_no_later_chunks(self, file)
  prove @has_blocks(file, @blocks_after_head(file))
  @hand_back(file, 0, head_index, region_blocks)
  proof looks_at_chunk(self, file, head_index)
  blocks = @files.layout(file).head.blocks()
  spec flat = self
  prove blocks == @all_blocks(file)
  prove every n in 0..blocks {
    @ledger.block(file, head_index, n) == (old self).block_at(file, n)
  } by {
    numbers_blocks(old self, file, head_index)
    numbers_blocks(old self, file, 0)
  }

  for index in 0..blocks / region_blocks {
    invariant @has_cut(flat, file, index) and @space.is_like(old @space)

    @close_tail(file)
    @move_from_head(file, index, region_blocks)
  }

  @move_from_head(file, blocks / region_blocks, blocks % region_blocks)
  prove @head_blocks(file) == 0 and @has_blocks(file, blocks)
  prove every n in 0..blocks { @block_at(file, n) == flat.ledger.block(file, head_index, n) } by {
    finds_block(self, file, n)
  }

  proof keeps_later_bytes(old self, self, file, 0)
}

// Gives the head's first `count` blocks to a small chunk that has none.
fn Store.move_from_head(edit self, file: u32, index: Int, count: Int) {
  proved require @has_sound_parts() and @is_balanced() and @is_ready(file)
  proved require index >= 0 and @ledger.count(file, index) == 0 and 0 <= count <= @head_blocks(file)
  claim @has_left_head(old self, file, index, count) and @space.is_like(old @space)

  var moved = 0
  while moved < count {
    invariant 0 <= moved <= count and @has_left_head(old self, file, index, moved)

    run = @take_from_head(file, count - moved)
    @push_run(file, index, run)
    moved += run.size
  }
}

// Takes up to `limit` blocks from the head's first run.
fn Store.take_from_head(edit self, file: u32, limit: Int) -> Run {
  proved require @has_sound_parts() and @is_balanced() and @is_ready(file)
  proved require 0 < limit <= @head_blocks(file)
  claim @follows(old self) and @space.is_like(old @space)
  claim result.size <= limit and is_in_one_region(result.start, result.size, @space.region_blocks)
  claim @has_spare(:small, result.start, result.size)
  claim @ledger.lost_first(old @ledger, file, head_index, result.size)
  claim every i in 0..result.size { (old @ledger).block(file, head_index, i) == result.start + i }

  spec was = @runs_in(file, head_index)
  proof {
    looks_at_chunk(self, file, head_index)
    looks_at_run(self, file, head_index, 0)
    follows_first_run(was, @ledger.held(file, head_index).blocks, @space.region_blocks)
  }

  first = @files.layout(file).head.run(0)
  run = Run { start: first.start, size: min(first.size, limit) }
  if run.size < first.size { @space.set_owner(run.end(), file) }
  @files.layout(file).head.drop_blocks(u32(run.size))
  @ledger = proof_only(@ledger.without_first(file, head_index, run.size))
  proof {
    blocks = @ledger.held(file, head_index).blocks
    prove every i in 0..blocks.size { blocks[i] == @ledger.block(file, head_index, i) }
    lists_later(
      was,
      (old @ledger).held(file, head_index).blocks,
      @stored_layout(file).head.runs(),
      blocks,
      run.size,
      @space.region_blocks,
    )
    edits_one_chunk(old self, self, file, head_index)
  }

  run
}
