// Decides where a file's blocks go as it grows and shrinks.

part of store

// Does for a short file what `grow` or `shrink` would, in the common cases that leave it short, and
// returns its first block. Otherwise it changes nothing, and returns none.
inline fn Store.resize_run(edit self, file: u32, start: u32, held: Int, needed: Int) -> u32? {
  if needed < held {
    @space.release_small(Run { start: start + needed, size: held - needed })
  }

  if needed <= held { return start }
  if held > 0 or needed >= @space.region_blocks { return none }
  run = try @space.take_unsplit(needed)
  @space.set_owner(run.start, file)
  u32(run.start)
}

// The volume must have `needed - held` free blocks.
fn Store.grow(edit self, file: u32, held: Int, needed: Int) {
  region_blocks = @space.region_blocks
  for index in held / region_blocks..needed.ceil_div(region_blocks) {
    first = index * region_blocks
    goal = min(needed - first, region_blocks)
    if goal == region_blocks {
      @close_tail(file)
      if @promote(file, index) { continue }
      for run in @files.layout(file).runs_of(index) { @missed_chunks[run.start] = u32(index) }
    }

    @add_small_blocks(file, index, goal - max(held - first, 0))
  }
}

// Tries again to promote the chunks that filled up while every broken region was pinned.
fn Store.promote_full_chunks(edit self, file: u32) {
  for index in 0..@files.layout(file).full.size {
    if @files.layout(file).full[index] is :small(_) and not @promote(file, index) { return }
  }
}

// Moves a file's tail into one run, if there's a hole for it or a region can be cleared. Left
// scattered, the remainders of a few pinned files can pin every broken region.
fn Store.gather_remainder(edit self, file: u32) {
  if @files.layout(file).tail.size <= 1 { return }
  run = @take_one_run(@files.layout(file).tail.sum(run => Int(run.size))) else return
  index = @files.layout(file).full.size
  @move_runs(file, index, 0, run.start)
  @push_run(file, index, run)
}

// This is a small allocation, so it clears a broken region and leaves the whole ones alone.
fn Store.take_one_run(edit self, size: Size) -> Run? {
  if size <= @space.largest_hole() { return @space.take_small(size) }
  cleared = @space.make_small(try @take_cleared_region())
  @space.release_small(Run { start: cleared.start + size, size: cleared.size - size })
  Run { start: cleared.start, size }
}

// Gives a small chunk a region of its own, or returns false if there's none to be had.
fn Store.promote(edit self, file: u32, index: Int) -> Bool {
  region = @region_with_chunk(file, index) else return false
  @put_region(file, index, region)
  true
}

// Returns a large region that starts with the bytes of a small chunk, which loses its blocks.
fn Store.region_with_chunk(edit self, file: u32, index: Int) -> Int? {
  if @grow_in_place(file, index) is some(region) { return region }
  region = @space.take_large() else return @cleared_region_with_chunk(file, index)
  @move_runs(file, index, 0, @space.blocks_of(region).start)
  region
}

// Does that without copying, if the chunk starts a region and is alone there.
fn Store.grow_in_place(edit self, file: u32, index: Int) -> Int? {
  proved require @has_sound_parts() and @is_ready(file) and @has_small_blocks(file, index)
  claim if result is some(region) {
    start = region * @space.region_blocks
    count = (old @ledger).count(file, index)
    @follows(old self)
      and region >= 0
      and count <= @space.region_blocks
      and @ledger.dropped(old @ledger, file, index, 0)
      and @space.differs_by(old @space, :large, start, @space.region_blocks)
      and (old @space).is_all(:free, start + count, @space.region_blocks - count)
      and (every i in 0..count { (old @ledger).block(file, index, i) == start + i })
      and every block: Int {
        (old @ledger).is_in(block, file, index, 0) == (start <= block < start + count)
      }
  } else {
    identical(self, old self)
  }

  proof looks_at_chunk(self, file, index)
  [only] = @files.layout(file).runs_of(index) else return none
  proof looks_at_run(self, file, index, 0)
  proof ledger.finds_places(@ledger, file, index)
  region = try @space.grow_to_large(run_of(only))
  _ = @take_runs(file, index, 0)
  region
}

// Takes a chunk's runs from the one at `at` on, copies them to consecutive blocks, and releases
// them.
fn Store.move_runs(edit self, file: u32, index: Int, at: Int, to: Int) {
  var next = to
  for run in @take_runs(file, index, at) {
    @copy_blocks(run.start, next, run.size)
    @space.release_small(run_of(run))
    next += run.size
  }
}

fn Store.copy_blocks(edit self, from: Int, to: Int, count: Int) {
  claim every block: Int {
    @block(block)
      == (old self).block(if to <= block < to + count { from + block - to } else { block })
  }

  block_size = @geometry.block_size
  @image.copy_items(from * block_size, to * block_size, count * block_size)
  @moved_bytes += count * block_size
  proof copies_blocks(old @image, @image, block_size, from, to, count)
  proof keeps_blocks_outside(old @image, @image, block_size, to, to + count)
}

fn Store.add_small_blocks(edit self, file: u32, index: Int, count: Int) {
  var left = count, spare = 0
  if @files.layout(file).runs_of(index).last() is some(last) {
    if @space.take_after(run_of(last), left) is some(run) {
      @push_run(file, index, run)
      left -= run.size
    }

    // A big file that's growing will probably be promoted soon, so merging its runs would be wasted
    // work. It gets the most room to grow into instead.
    if left == 0 or (index == 0 and @merge_last_runs(file, left)) { return }
    if index > 0 { spare = @space.region_blocks }
  }

  while left > 0 {
    run = @space.take_small(left, spare)
    @push_run(file, index, run)
    left -= run.size
  }
}

// Adds `count` blocks to a small file by moving its last runs to a hole that has room for both, or
// returns false. Logs that grow side by side would otherwise have a run for each block. A run moves
// only if that doubles its size, so this moves no block more than log2(region_blocks) times.
fn Store.merge_last_runs(edit self, file: u32, count: Int) -> Bool {
  runs = @files.layout(file).runs_of(0)
  room = @space.largest_hole()
  var first = runs.size, size = count
  while first > 0 and runs[first - 1].size <= size and size + runs[first - 1].size <= room {
    first -= 1
    size += runs[first].size
  }

  if first == runs.size { return false }
  run = @space.take_small(size)
  @move_runs(file, 0, first, run.start)
  @push_run(file, 0, run)
  true
}

// Frees all but the first `needed` blocks.
fn Store.shrink(edit self, file: u32, needed: Int) {
  index = needed / @space.region_blocks
  kept = needed % @space.region_blocks
  for later in needed.ceil_div(@space.region_blocks)..@files.layout(file).full.size + 1 {
    @free_chunk(file, later)
  }

  region = @take_region(file, index)
  @reopen_as_tail(file, index)
  if region is some(broken) { @push_run(file, index, @space.make_small(broken)) }
  if kept > 0 { @trim_chunk(file, index, kept) }
}

fn Store.free_chunk(edit self, file: u32, index: Int) {
  match @take_region(file, index) {
    some(region) => @space.release_large(region)
    none => @trim_chunk(file, index, 0)
  }
}

// Frees all but the first `kept` blocks of a small chunk.
fn Store.trim_chunk(edit self, file: u32, index: Int, kept: Int) {
  at = @files.layout(file).runs_of(index).find_where(run => Int(run.first) + run.size > kept)
    else return
  for run in @take_runs(file, index, at) {
    size = max(kept - run.first, 0)
    @space.release_small(Run { start: run.start + size, size: run.size - size })
    if size > 0 { @push_run(file, index, Run { start: run.start, size }) }
  }
}
