// Decides where a file's blocks go as it grows and shrinks.

part of store

// Takes a file from `held` blocks to `needed`, and gives it its new size. Both count its head.
inline fn Store.place_blocks(edit self, file: File, size: Int, held: Int, needed: Int) {
  proved require @is_valid() and size >= 0
  proved require held == @all_blocks(file.number) and needed == size.ceil_div(@geometry.block_size)
  claim @has_resized(old self, file.number, size)

  @touch_ahead()
  if @files.find(file) is :short(short) and u32.of(size) is some(short_size) {
    if @resize_short(file.number, short.start, short_size, held, needed) { return }
  }

  @resize_long(file.number, size, held, needed)
}

// Does what `resize_long` would, in the common cases that leave a file short. Otherwise it changes
// nothing, and returns false.
inline fn Store.resize_short(
  edit self,
  file: u32,
  old_start: u32,
  size: u32,
  held: Int,
  needed: Int,
) -> Bool {
  proved require @is_valid() and @files.body_of(file) is :short(short) and short.start == old_start
  proved require held == @all_blocks(file) and needed == Int(size).ceil_div(@geometry.block_size)
  claim if result { @has_resized(old self, file, size) } else { identical(self, old self) }

  proof {
    looks_at_chunk(self, file, head_index)
    looks_at_chunk(self, file, 0)
    looks_at_run(self, file, 0, 0)
    ledger.finds_places(@ledger, file, 0)
    prove held == @ledger.count(file, 0) and held < @space.region_blocks
    if held > 0 {
      space.bounds_of_region(region_at(old_start, @space.region_blocks), @space.region_blocks)
    }
  }

  var start = old_start
  if needed <= held {
    if needed < held {
      @space.release_small(Run { start: start + needed, size: held - needed })
    }

    @ledger = proof_only(@ledger.cut_to(file, 0, needed))
  } else {
    if held > 0 or needed >= @space.region_blocks { return false }
    run = @space.take_unsplit(needed) else return false
    @space.set_owner(run.start, file)
    start = u32(run.start)
    @ledger = proof_only(@ledger.with_run(file, 0, start, needed, false))
  }

  prove @is_balanced() and @space.crowds(old @space)
  @files.set_short(file, Short { start, size })
  proof describes_short(old self, self, file, Short { start, size })
  true
}

inline fn Store.resize_long(edit self, file: u32, size: Size, held: Int, needed: Int) {
  proved require @is_valid()
  proved require held == @all_blocks(file) and needed == size.ceil_div(@geometry.block_size)
  claim before Space.break_whole_region(allocator, _) { not allocator.has_room() }
  claim @has_resized(old self, file, size)

  @lengthen(file)
  spec ready = self
  proof looks_at_chunk(self, file, head_index)
  head = @files.layout(file).head.blocks()
  if needed > held {
    @grow(file, held - head, needed - head)
  } else if needed < head {
    @trim_chunk(file, 0, 0)
    @trim_chunk(file, head_index, needed)
  } else if needed < held {
    @shrink(file, needed - head)
  }

  prove @resizes(ready, file) and @is_ready(file) and @head_blocks(file) == min(head, needed)
  prove @has_blocks(file, max(needed - head, 0)) and @promotes(old self, file)
  spec placed = self
  @files.layout(file).size = size
  proof keeps_the_chunks(placed, self, file)
  @shorten(file)
  prove @all_blocks(file) == needed and @head_blocks(file) == min(head, needed)
  prove @resizes(old self, file) and @has_blocks(file, @blocks_after_head(file))
  proof stays_valid(old self, self, file)
}

// Takes the blocks after a file's head from `had` to `wanted`. The volume must have that many more.
fn Store.grow(edit self, file: u32, had: Int, wanted: Int) {
  spec was_full = (old self).full_chunks(file)

  proved require @has_sound_parts() and @is_balanced() and @is_ready(file)
  proved require @has_blocks(file, had) and had < wanted
  claim before Space.break_whole_region(allocator, _) { not allocator.has_room() }
  claim @is_resizing(old self, file) and @has_blocks(file, wanted) and @promotes(old self, file)
  claim if @full_chunks(file) == was_full { @space.crowds(old @space) }

  region_blocks = @space.region_blocks
  for index in had / region_blocks..wanted.ceil_div(region_blocks) {
    invariant @is_resizing(old self, file) and @promotes(old self, file)

    // Each pass starts with the file's tail at this index.
    invariant @full_chunks(file) == if index * region_blocks <= wanted { index } else { index - 1 }
    invariant @full_chunks(file) >= was_full
    invariant every c: Int { @ledger.count(file, c) >= (old @ledger).count(file, c) }
    invariant if index == was_full { identical(@space, old @space) }

    // It has been given its blocks up to the start of this chunk.
    invariant @has_blocks(file, min(max(had, index * region_blocks), wanted))

    first = index * region_blocks
    goal = min(wanted - first, region_blocks)
    @grow_tail(file, index, max(had - first, 0), goal)
  }
}

// Takes the tail from `held` blocks to `goal`, which may make it a full chunk.
inline fn Store.grow_tail(edit self, file: u32, index: Int, held: Int, goal: Int) {
  proved require @has_sound_parts() and @is_balanced() and @is_ready(file)
  proved require index == @full_chunks(file) and held == @ledger.count(file, index)
  proved require held < goal <= @space.region_blocks
  claim @is_resizing(old self, file) and @keeps_chunks_but(old self, file, index)
  claim @ledger.count(file, index) == goal and @ledger.count(file, index + 1) == 0
  claim if goal == @space.region_blocks {
    @full_chunks(file) == index + 1
      and (@is_large(file, index)
        or ((old @space).has_pins() and (old @space).has_no_region_to_give()))
  } else {
    @full_chunks(file) == index and @space.crowds(old @space)
  }

  proof has_no_later_chunks(self, file)
  if goal == @space.region_blocks {
    @close_tail(file)
    if @promote(file, index) { return }
    for run in @files.layout(file).runs_of(index).runs_from(0) {
      @missed_chunks[run.start] = u32(index)
    }
  }

  @add_small_blocks(file, index, goal - held)
}

// Promotes the full chunks that are small, because they were cut from a head or because they filled
// up while every broken region was pinned.
fn Store.promote_full_chunks(edit self, file: u32) {
  proved require @has_sound_parts() and @is_balanced() and @is_ready(file)
  proved require @has_blocks(file, @blocks_after_head(file))
  claim before Space.break_whole_region(allocator, _) { not allocator.has_room() }
  claim @follows(old self) and @is_balanced() and @keeps_chunks(old self)
  claim if (old self).is_promoted(file) { identical(self, old self) }
  claim (old @space).has_pins() or every index in 0..@full_chunks(file) { @is_large(file, index) }

  proof looks_at_chunk(self, file, 0)
  for index in 0..@files.layout(file).full.size {
    invariant @follows(old self) and @is_balanced() and @keeps_chunks(old self)
    invariant every earlier in 0..index { @is_large(file, earlier) }
    invariant if (old self).is_promoted(file) { identical(self, old self) }

    proof {
      looks_at_chunk(self, file, index)
      ledger.finds_places(@ledger, file, index)
      prove @is_large(file, index) or @space.use_of(@ledger.block(file, index, 0)) == :small
      space.small_blocks_are_in_broken_regions(@space, @ledger.block(file, index, 0))
    }

    if @files.layout(file).full[index] is :small(_) and not @promote(file, index) { return }
  }
}

// Moves a file's tail into one run, if there's a hole for it or a region is movable. Left
// scattered, the remainders of a few pinned files can pin every broken region.
fn Store.gather_remainder(edit self, file: u32) {
  proved require @has_sound_parts() and @is_balanced() and @is_ready(file)
  proved require @has_blocks(file, @blocks_after_head(file))
  claim before Space.break_whole_region(allocator, _) { not allocator.has_room() }
  claim @follows(old self) and @is_balanced() and @keeps_chunks(old self)
  claim @space.keeps_whole_regions(old @space)
  claim @is_gathered(file)
    or ((old @space).has_pins() and every region: Int { not (old @space).is_movable(region) })

  proof looks_at_chunk(self, file, @full_chunks(file))
  index = @files.layout(file).full.size
  if @files.layout(file).tail.count() <= 1 { return }
  proof looks_at_run(self, file, index, 0)
  size = @files.layout(file).tail.blocks()
  proof space.small_blocks_are_in_broken_regions(@space, @runs_in(file, index)[0].start)
  if @take_one_run(size) is some(run) {
    proof has_no_later_chunks(self, file)
    @move_tail(file, index, 0, run)
  } else if @space.hole_blocks + size >= @space.region_blocks {
    // The holes are too few to clear a region only because the tail is in them.
    region = @cleared_region_with_chunk(file, index) else return
    run = @keep_start_of(region, size)
    @push_run(file, index, run)
    prove @keeps_data(old self, file, index, size)
  } else if @space.has_movable_region() {
    @gather_in_cleared_start(file, index, size)
  }
}

// Puts a small chunk of `size` blocks at the start of the cheapest region, without emptying that.
// The blocks that it leaves are always enough for the ones that it pushes out.
fn Store.gather_in_cleared_start(edit self, file: u32, index: Int, size: Size) {
  proved require @has_sound_parts() and @is_balanced() and @is_ready(file)
  proved require size == @ledger.count(file, index) and 0 < size < @space.region_blocks
  claim before Space.break_whole_region(allocator, _) { not allocator.has_room() }
  claim @extends(old self, file, index, 0) and @space.keeps_whole_regions(old @space)
  claim @runs_in(file, index).size == 1

  whole = @space.whole_regions()
  saved = @lift_chunk(file, index)

  // A region that the chunk had to itself is already empty, and is the next to be handed out.
  run = if @space.whole_regions() > whole {
    @keep_start_of(@space.take_large() else panic("a region is whole"), size)
  } else {
    @take_cleared_start(size)
  }

  prove @follows(old self)
    and @keeps_chunks_but(old self, file, index)
    and @ledger.count(file, index) == 0
  prove @space.keeps_whole_regions(old @space)
  @put_back(saved, run.start)
  prove @keeps_chunks_but(old self, file, index)
  @push_run(file, index, run)
  prove @keeps_chunks_but(old self, file, index)
  prove every i in 0..size { @ledger.block(file, index, i) == run.start + i }
  prove @keeps_data(old self, file, index, size)
}

// Replaces a small chunk's runs from the one at `at` on with a spare run, which may be longer.
fn Store.move_tail(edit self, file: u32, index: Int, at: Int, run: Run) {
  spec kept = blocks_before((old self).runs_in(file, index), at)
  spec moved = (old @ledger).count(file, index) - kept

  proved require @has_sound_parts() and @is_ready(file) and not @is_large(file, index)
  proved require @has_spare(:small, run.start, run.size) and moved <= run.size
  proved require is_in_one_region(run.start, run.size, @space.region_blocks)
  claim @extends(old self, file, index, run.size - moved) and not @is_large(file, index)
  claim @space.keeps_whole_regions(old @space)
  claim if at == 0 { @runs_in(file, index).size == 1 }

  @move_runs(file, index, at, run.start)
  proof spares_held_blocks(old self, self)

  @push_run(file, index, run)
  prove @keeps_data(old self, file, index, kept)
  prove every i in kept..kept + moved { @ledger.block(file, index, i) == run.start + i - kept }
}

// This is a small allocation, so it clears a broken region and leaves the whole ones alone.
fn Store.take_one_run(edit self, size: Size) -> Run? {
  proved require @has_sound_parts() and @is_balanced() and 0 < size < @space.region_blocks
  claim before Space.break_whole_region(allocator, _) { not allocator.has_room() }
  claim if result is some(run) {
    @follows(old self)
      and @keeps_chunks(old self)
      and @space.keeps_whole_regions(old @space)
      and run.size == size
      and is_in_one_region(run.start, size, @space.region_blocks)
      and @has_spare(:small, run.start, size)
  } else {
    identical(self, old self)
  }

  if size <= @space.largest_hole() { return @space.take_small(size) }
  region = try @take_cleared_region()
  @keep_start_of(region, size)
}

// Turns a region that has just been cleared into a small allocation and a hole.
fn Store.keep_start_of(edit self, region: Int, size: Size) -> Run {
  proved require @has_sound_parts() and 0 < size < @space.region_blocks
  proved require could_be_region(region, @space.region_blocks)
    and @has_spare(:large, region * @space.region_blocks, @space.region_blocks)
  claim @follows(old self) and @space.keeps_whole_regions(old @space)
  claim result.start == region * @space.region_blocks and result.size == size
  claim is_in_one_region(result.start, size, @space.region_blocks)
    and @has_spare(:small, result.start, size)

  cleared = @space.make_small(region)
  @space.release_small(Run { start: cleared.start + size, size: cleared.size - size })
  Run { start: cleared.start, size }
}

// Gives a small chunk a region of its own, or returns false if there's none to be had.
fn Store.promote(edit self, file: u32, index: Int) -> Bool {
  spec count = (old @ledger).count(file, index)

  proved require @has_sound_parts() and @is_balanced() and @is_ready(file)
  proved require not @is_large(file, index) and count <= @space.region_blocks
  claim before Space.break_whole_region(allocator, _) { not allocator.has_room() }
  claim if result {
    @extends(old self, file, index, @space.region_blocks - count) and @is_large(file, index)
  } else {
    identical(self, old self) and @space.has_no_region_to_give()
  }

  region = @region_with_chunk(file, index) else return false
  @put_region(file, index, region)
  true
}

// Returns a large region that starts with the bytes of a small chunk, which loses its blocks.
fn Store.region_with_chunk(edit self, file: u32, index: Int) -> Int? {
  proved require @has_sound_parts() and @is_balanced() and @is_ready(file)
  proved require not @is_large(file, index) and @ledger.count(file, index) <= @space.region_blocks
  claim if result is some(region) {
    @has_chunk_in(region, old self, file, index)
  } else {
    identical(self, old self) and @space.has_no_region_to_give()
  }

  if @grow_in_place(file, index) is some(region) { return region }
  region = @space.take_large() else return @cleared_region_with_chunk(file, index)
  @move_runs(file, index, 0, @space.blocks_of(region).start)
  proof spares_held_blocks(old self, self)
  region
}

// Does that without copying, if the chunk starts a region and is alone there.
fn Store.grow_in_place(edit self, file: u32, index: Int) -> Int? {
  proved require @has_sound_parts() and @is_ready(file) and @has_small_blocks(file, index)
  claim if result is some(region) {
    start = region * @space.region_blocks
    count = (old @ledger).count(file, index)
    @follows(old self)
      and could_be_region(region, @space.region_blocks)
      and count <= @space.region_blocks
      and @ledger.dropped(old @ledger, file, index, 0)
      and @space.differs_by(old @space, :large, start, @space.region_blocks)
      and @space.uses_holes(old @space, @space.region_blocks - count)
      and (old @space).is_all(:free, start + count, @space.region_blocks - count)
      and (every i in 0..count { (old @ledger).block(file, index, i) == start + i })
      and every block: Int {
        (old @ledger).is_in(block, file, index, 0) == (start <= block < start + count)
      }
  } else {
    identical(self, old self)
  }

  proof looks_at_chunk(self, file, index)
  only = @files.layout(file).runs_of(index).only() else return none
  proof looks_at_run(self, file, index, 0)
  proof ledger.finds_places(@ledger, file, index)
  region = try @space.grow_to_large(run_of(only))
  _ = @take_runs(file, index, 0)
  region
}

// Takes a chunk's runs from the one at `at` on, copies them to consecutive blocks, and releases
// them.
fn Store.move_runs(edit self, file: u32, index: Int, at: Int, to: Int) {
  spec all = (old self).runs_in(file, index)
  spec kept = blocks_before(all, at)
  spec count = (old @ledger).count(file, index)

  proved require @has_sound_parts() and @is_ready(file) and @has_small_blocks(file, index)
  proved require @ledger.is_unheld(to, count - kept)
  claim 0 <= at <= all.size
    and @follows(old self)
    and @ledger.dropped(old @ledger, file, index, kept)
  claim @has_freed(old self, file, index, kept, count)
    and @has_moved(old self, file, index, kept, count, to)
  claim every block: Int { not (old @ledger).is_in(block, file, index, count) }

  var next = to
  runs = @take_runs(file, index, at)
  proof ledger.finds_places(old @ledger, file, index)
  for moved, run in runs {
    spec done = blocks_before(all, at + moved)

    invariant @follows(old self) and next == to + done - kept and done >= kept
    invariant @has_freed(old self, file, index, kept, done)
      and @has_moved(old self, file, index, kept, done, to)

    proof looks_at_run(old self, file, index, at + moved)
    @copy_blocks(run.start, next, run.size)
    @space.release_small(run_of(run))
    next += run.size
  }

  proof looks_at_run(old self, file, index, all.size)
}

fn Store.copy_blocks(edit self, from: Int, to: Int, count: Int) {
  claim every block: Int {
    @block(block)
      == (old self).block(if to <= block < to + count { from + block - to } else { block })
  }

  block_size = @geometry.block_size
  @image.copy_items(from * block_size, to * block_size, count * block_size)
  @moved_bytes += count * block_size
}

fn Store.add_small_blocks(edit self, file: u32, index: Int, count: Int) {
  proved require @has_sound_parts() and @is_balanced() and @is_ready(file) and count > 0
  claim before Space.break_whole_region(allocator, _) { not allocator.has_room() }
  claim @extends(old self, file, index, count) and @space.crowds(old @space)
  claim not (old @space).is_all_large()

  var left = count, spare = 0
  if @files.layout(file).runs_of(index).last() is some(last) {
    if @space.take_after(run_of(last), left) is some(run) {
      @push_run(file, index, run)
      left -= run.size
    }

    // A big file that's growing gets the most room to grow into, so that it seldom has to merge.
    if index > 0 or @has_head(file) { spare = @space.region_blocks }
    if left == 0 or @merge_last_runs(file, index, left, spare) { return }
  }

  while left > 0 {
    invariant left >= 0
      and @extends(old self, file, index, count - left)
      and @space.crowds(old @space)
    invariant @space.only_fills(old @space)
    invariant (left == count and identical(@space, old @space)) or not (old @space).is_all_large()

    run = @space.take_small(left, spare)
    @push_run(file, index, run)
    left -= run.size
  }
}

// Adds `count` blocks to a small chunk by moving its last runs to a hole that has room for both, or
// returns false. Logs that grow side by side would otherwise have a run for each block. A run moves
// only if that doubles its size, so this moves no block more than log2(region_blocks) times.
fn Store.merge_last_runs(edit self, file: u32, index: Int, count: Int, spare: Size) -> Bool {
  proved require @has_sound_parts() and @is_balanced() and @is_ready(file) and count > 0
  claim if result {
    @extends(old self, file, index, count)
      and @space.keeps_whole_regions(old @space)
      and not (old @space).is_all_large()
  } else {
    identical(self, old self)
  }

  proof looks_at_chunk(self, file, index)
  runs = @files.layout(file).runs_of(index)
  room = @space.largest_hole()
  var first = runs.count(), size = count
  while first > 0 and runs.run(first - 1).size <= min(size, room - size) {
    invariant 0 <= first <= runs.count() and (first == runs.count() or size <= room) and size > 0
    invariant size == count + @ledger.count(file, index) - blocks_before(runs.runs(), first)

    first -= 1
    proof looks_at_run(self, file, index, first)
    size += runs.run(first).size
  }

  if first == runs.count() { return false }
  @move_tail(file, index, first, @space.take_small(size, spare))
  true
}

// Frees all but the first `wanted` of the blocks after a file's head.
fn Store.shrink(edit self, file: u32, wanted: Int) {
  spec had = (old self).blocks_after_head(file)

  proved require @has_sound_parts() and @is_balanced() and @is_ready(file)
  proved require @has_blocks(file, had) and 0 <= wanted < had
  claim @is_resizing(old self, file) and @has_blocks(file, wanted)
  claim @full_chunks(file) <= (old self).full_chunks(file)
    and @space.keeps_whole_regions(old @space)

  index = wanted / @space.region_blocks
  kept = wanted % @space.region_blocks
  prove index <= @full_chunks(file) and kept < @ledger.count(file, index)
  @free_chunks(file, if kept == 0 { index } else { index + 1 })
  @make_tail(file, index)
  if kept > 0 { @trim_chunk(file, index, kept) }
}

// Frees the file's chunks from this one on.
fn Store.free_chunks(edit self, file: u32, first: Int) {
  proved require @has_sound_parts() and @is_balanced() and @is_ready(file) and first >= 0
  claim @follows(old self) and @is_balanced() and @space.keeps_whole_regions(old @space)
  claim every f: Int {
    every c: Int {
      if f == file and c >= first {
        @ledger.count(f, c) == 0
      } else {
        @ledger.held(f, c) == (old @ledger).held(f, c)
      }
    }
  }

  proof has_no_later_chunks(self, file)
  proof looks_at_chunk(self, file, 0)
  for index in first..@files.layout(file).full.size + 1 {
    invariant @follows(old self) and @is_balanced() and @space.keeps_whole_regions(old @space)
    invariant every f: Int {
      every c: Int {
        if f == file and first <= c < index {
          @ledger.count(f, c) == 0
        } else {
          @ledger.held(f, c) == (old @ledger).held(f, c)
        }
      }
    }

    match @take_region(file, index) {
      some(region) => @space.release_large(region)
      none => @trim_chunk(file, index, 0)
    }
  }
}

// Makes a chunk the tail, and breaks its region if it has one. The ones after it have no blocks.
fn Store.make_tail(edit self, file: u32, index: Int) {
  proved require @has_sound_parts() and @is_balanced() and @is_ready(file)
  proved require every later: Int { later <= index or @ledger.count(file, later) == 0 }
  claim @recounts(old self, file, index)
    and @is_balanced()
    and @space.keeps_whole_regions(old @space)
  claim @ledger.differs_in(old @ledger, file, index)
    and @ledger.count(file, index) == (old @ledger).count(file, index)
  claim every i in 0..@ledger.count(file, index) {
    @ledger.block(file, index, i) == (old @ledger).block(file, index, i)
  }

  region = @take_region(file, index)
  @reopen_as_tail(file, index)
  if region is some(broken) { @push_run(file, index, @space.make_small(broken)) }
}

// Frees all but the first `kept` blocks of a small chunk.
fn Store.trim_chunk(edit self, file: u32, index: Int, kept: Int) {
  spec all = (old self).runs_in(file, index)

  proved require @has_sound_parts() and @is_balanced() and @is_ready(file)
  proved require 0 <= kept <= @ledger.count(file, index)
  claim @trims(old self, file, index, kept)

  proof looks_at_chunk(self, file, index)
  proof ledger.finds_places(@ledger, file, index)
  at = @files.layout(file).runs_of(index).count_within(kept)
  proof looks_at_run(self, file, index, at)
  prove if @runs_in(file, index).get(at) is some(run) { run.first <= kept < run.first + run.size }

  runs = @take_runs(file, index, at)
  for freed, run in runs {
    spec done = blocks_before(all, at + freed)
    spec count = min(done, kept)

    invariant @follows(old self) and @has_freed(old self, file, index, kept, done)
    invariant (freed == 0 and done <= kept) or (freed > 0 and done > kept)
    invariant @ledger.count(file, index) == count
    invariant every i in 0..count {
      @ledger.block(file, index, i) == (old @ledger).block(file, index, i)
    }

    invariant every block: Int {
      @ledger.use_of(block)
        == if (old @ledger).is_in(block, file, index, count) {
          :free
        } else {
          (old @ledger).use_of(block)
        }
    }

    proof looks_at_run(old self, file, index, at + freed)
    proof space.bounds_of_region(region_at(run.start, @space.region_blocks), @space.region_blocks)
    size = max(kept - run.first, 0)
    @space.release_small(Run { start: run.start + size, size: run.size - size })
    if size > 0 { @push_run(file, index, Run { start: run.start, size }) }
  }

  proof looks_at_run(old self, file, index, all.size)
}
