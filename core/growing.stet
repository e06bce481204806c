// Decides where a file's blocks go as it grows.

part of store

// Takes the blocks after a file's head from `had` to `wanted`. The volume must have that many more.
fn Store.grow(edit self, file: u32, had: Int, wanted: Int) {
  spec was_full = (old self).full_chunks(file)

  proved require @has_sound_parts() and @is_balanced() and @is_ready(file)
  proved require @has_blocks(file, had) and had < wanted
  claim before Space.break_whole_region(allocator, _) { not allocator.has_room() }
  claim @is_resizing(old self, file) and @has_blocks(file, wanted) and @promotes(old self, file)
  claim if @full_chunks(file) == was_full { @space.crowds(old @space) }

  region_blocks = @space.region_blocks
  for index in had / region_blocks..wanted.ceil_div(region_blocks) {
    invariant @is_resizing(old self, file) and @promotes(old self, file)

    // Each pass starts with the file's tail at this index.
    invariant @full_chunks(file) == if index * region_blocks <= wanted { index } else { index - 1 }
    invariant @full_chunks(file) >= was_full
    invariant every c: Int { @ledger.count(file, c) >= (old @ledger).count(file, c) }
    invariant if index == was_full { identical(@space, old @space) }

    // It has been given its blocks up to the start of this chunk.
    invariant @has_blocks(file, min(max(had, index * region_blocks), wanted))

    first = index * region_blocks
    goal = min(wanted - first, region_blocks)
    @grow_tail(file, index, max(had - first, 0), goal)
  }
}

// Takes the tail from `held` blocks to `goal`, which may make it a full chunk.
inline fn Store.grow_tail(edit self, file: u32, index: Int, held: Int, goal: Int) {
  proved require @has_sound_parts() and @is_balanced() and @is_ready(file)
  proved require index == @full_chunks(file) and held == @ledger.count(file, index)
  proved require held < goal <= @space.region_blocks
  claim @is_resizing(old self, file) and @keeps_chunks_but(old self, file, index)
  claim @ledger.count(file, index) == goal and @ledger.count(file, index + 1) == 0
  claim if goal == @space.region_blocks {
    @full_chunks(file) == index + 1
      and (@is_large(file, index)
        or ((old @space).has_pins() and (old @space).has_no_region_to_give()))
  } else {
    @full_chunks(file) == index and @space.crowds(old @space)
  }

  proof has_no_later_chunks(self, file)
  if goal == @space.region_blocks {
    @close_tail(file)
    if @promote(file, index) { return }
    for run in @files.layout(file).runs_of(index).runs_from(0) {
      @missed_chunks[run.start] = u32(index)
    }
  }

  @add_small_blocks(file, index, goal - held)
}

fn Store.add_small_blocks(edit self, file: u32, index: Int, count: Int) {
  proved require @has_sound_parts() and @is_balanced() and @is_ready(file) and count > 0
  claim before Space.break_whole_region(allocator, _) { not allocator.has_room() }
  claim @extends(old self, file, index, count) and @space.crowds(old @space)
  claim not (old @space).is_all_large()

  var left = count, spare = 0
  if @files.layout(file).runs_of(index).last() is some(last) {
    if @space.take_after(run_of(last), left) is some(run) {
      @push_run(file, index, run)
      left -= run.size
    }

    // A big file that's growing gets the most room to grow into, so that it seldom has to merge.
    if index > 0 or @has_head(file) { spare = @space.region_blocks }
    if left == 0 or @merge_last_runs(file, index, left, spare) { return }
  }

  while left > 0 {
    invariant left >= 0
      and @extends(old self, file, index, count - left)
      and @space.crowds(old @space)
    invariant @space.only_fills(old @space)
    invariant (left == count and identical(@space, old @space)) or not (old @space).is_all_large()

    run = @space.take_small(left, spare)
    @push_run(file, index, run)
    left -= run.size
  }
}

// Adds `count` blocks to a small chunk by moving its last runs to a hole that has room for both, or
// returns false. Logs that grow side by side would otherwise have a run for each block. A run moves
// only if that doubles its size, so this moves no block more than log2(region_blocks) times.
fn Store.merge_last_runs(edit self, file: u32, index: Int, count: Int, spare: Size) -> Bool {
  proved require @has_sound_parts() and @is_balanced() and @is_ready(file) and count > 0
  claim if result {
    @extends(old self, file, index, count)
      and @space.keeps_whole_regions(old @space)
      and not (old @space).is_all_large()
  } else {
    identical(self, old self)
  }

  proof looks_at_chunk(self, file, index)
  runs = @files.layout(file).runs_of(index)
  room = @space.largest_hole()
  var first = runs.count(), size = count
  while first > 0 and runs.run(first - 1).size <= min(size, room - size) {
    invariant 0 <= first <= runs.count() and (first == runs.count() or size <= room) and size > 0
    invariant size == count + @ledger.count(file, index) - blocks_before(runs.runs(), first)

    first -= 1
    proof looks_at_run(self, file, index, first)
    size += runs.run(first).size
  }

  if first == runs.count() { return false }
  @move_tail(file, index, first, @space.take_small(size, spare))
  true
}
