// Decides where a file's blocks go as it grows and shrinks.

part of store

// Does for a short file what `grow` or `shrink` would, in the common cases that leave it short, and
// returns its first block. Otherwise it changes nothing, and returns none.
inline fn Store.resize_run(edit self, file: u32, start: u32, held: Int, needed: Int) -> u32? {
  if needed < held {
    @space.release_small(Run { start: start + needed, size: held - needed })
  }

  if needed <= held { return start }
  if held > 0 or needed >= @space.region_blocks { return none }
  run = try @space.take_unsplit(needed)
  @space.set_owner(run.start, file)
  u32(run.start)
}

// The volume must have `needed - held` free blocks.
fn Store.grow(edit self, file: u32, held: Int, needed: Int) {
  region_blocks = @space.region_blocks
  for index in held / region_blocks..needed.ceil_div(region_blocks) {
    first = index * region_blocks
    goal = min(needed - first, region_blocks)
    if goal == region_blocks {
      edit layout = @files.layout(file)
      layout.full.push(:small(layout.tail.take()))
      if @promote(file, index) { continue }
      for run in @files.layout(file).runs_of(index) { @missed_chunks[run.start] = u32(index) }
    }

    @add_small_blocks(file, index, goal - max(held - first, 0))
  }
}

// Tries again to promote the chunks that filled up while every broken region was pinned.
fn Store.promote_full_chunks(edit self, file: u32) {
  for index in 0..@files.layout(file).full.size {
    if @files.layout(file).full[index] is :small(_) and not @promote(file, index) { return }
  }
}

// Moves a file's tail into one run, if there's a hole for it or a region can be cleared. Left
// scattered, the remainders of a few pinned files can pin every broken region.
fn Store.gather_remainder(edit self, file: u32) {
  if @files.layout(file).tail.size <= 1 { return }
  run = @take_one_run(@files.layout(file).tail.sum(run => Int(run.size))) else return
  @move_runs(@files.layout(file).tail.take(), run.start)
  @push_run(file, @files.layout(file).full.size, run)
}

// This is a small allocation, so it clears a broken region and leaves the whole ones alone.
fn Store.take_one_run(edit self, size: Size) -> Run? {
  if size <= @space.largest_hole() { return @space.take_small(size) }
  cleared = @space.make_small(try @take_cleared_region())
  @space.release_small(Run { start: cleared.start + size, size: cleared.size - size })
  Run { start: cleared.start, size }
}

// Gives a small chunk a region of its own, or returns false if there's none to be had.
fn Store.promote(edit self, file: u32, index: Int) -> Bool {
  region = @region_with_chunk(@files.layout(file).runs_of(index)) else return false
  @files.layout(file).full[index] = :large(u32(region))
  true
}

// Returns a large region that starts with the bytes of `runs`, which are released.
fn Store.region_with_chunk(edit self, runs: [Extent]) -> Int? {
  if runs is [only] and @space.grow_to_large(run_of(only)) is some(region) { return region }
  region = @space.take_large() else return @cleared_region_with_chunk(runs)
  @move_runs(runs, @space.blocks_of(region).start)
  region
}

// Copies runs to consecutive blocks, and releases them.
fn Store.move_runs(edit self, runs: [Extent], to: Int) {
  var next = to
  for run in runs {
    @copy_blocks(run.start, next, run.size)
    @space.release_small(run_of(run))
    next += run.size
  }
}

fn Store.copy_blocks(edit self, from: Int, to: Int, count: Int) {
  block_size = @geometry.block_size
  @image.copy_items(from * block_size, to * block_size, count * block_size)
  @moved_bytes += count * block_size
}

fn Store.add_small_blocks(edit self, file: u32, index: Int, count: Int) {
  var left = count, spare = 0
  if @files.layout(file).runs_of(index).last() is some(last) {
    if @space.take_after(run_of(last), left) is some(run) {
      @push_run(file, index, run)
      left -= run.size
    }

    // A big file that's growing will probably be promoted soon, so merging its runs would be wasted
    // work. It gets the most room to grow into instead.
    if left == 0 or (index == 0 and @merge_last_runs(file, left)) { return }
    if index > 0 { spare = @space.region_blocks }
  }

  while left > 0 {
    run = @space.take_small(left, spare)
    @push_run(file, index, run)
    left -= run.size
  }
}

// Adds `count` blocks to a small file by moving its last runs to a hole that has room for both, or
// returns false. Logs that grow side by side would otherwise have a run for each block. A run moves
// only if that doubles its size, so this moves no block more than log2(region_blocks) times.
fn Store.merge_last_runs(edit self, file: u32, count: Int) -> Bool {
  edit runs = @files.layout(file).runs_of(0)
  room = @space.largest_hole()
  var first = runs.size, size = count
  while first > 0 and runs[first - 1].size <= size and size + runs[first - 1].size <= room {
    first -= 1
    size += runs[first].size
  }

  if first == runs.size { return false }
  merged = runs.split_off(first)
  run = @space.take_small(size)
  @move_runs(merged, run.start)
  @push_run(file, 0, run)
  true
}

// Adds a run to the end of a small chunk, as part of the last one if it carries on from there.
fn Store.push_run(edit self, file: u32, index: Int, run: Run) {
  edit runs = @files.layout(file).runs_of(index)
  var first: u32 = 0
  if edit runs.last() is some(last) {
    if last.end() == run.start and run.start % @space.region_blocks != 0 {
      last.size += u32(run.size)
      return
    }

    first = last.first + last.size
  }

  runs.push(Extent { first, start: u32(run.start), size: u32(run.size) })
  @space.set_owner(run.start, file)
  if index < @files.layout(file).full.size { @missed_chunks[run.start] = u32(index) }
}

// Frees all but the first `needed` blocks.
fn Store.shrink(edit self, file: u32, needed: Int) {
  index = needed / @space.region_blocks
  kept = needed % @space.region_blocks
  edit layout = @files.layout(file)
  if index < layout.full.size {
    for chunk in layout.full.split_off(needed.ceil_div(@space.region_blocks)) {
      match chunk {
        :large(region) => @space.release_large(region)
        :small(runs) => for run in runs { @space.release_small(run_of(run)) }
      }
    }

    for run in layout.tail.take() { @space.release_small(run_of(run)) }

    if kept == 0 { return }
    match take layout.full.remove(index) {
      :large(region) => @push_run(file, index, @space.make_small(region))
      :small(runs) => layout.tail = runs
    }
  }

  edit tail = @files.layout(file).tail
  for edit run in tail {
    size = (kept - run.first).clamp(0, run.size)
    if size < run.size {
      @space.release_small(Run { start: run.start + size, size: run.size - size })
    }

    run.size = u32(size)
  }

  tail.retain(run => run.size > 0)
}

fn run_of(extent: Extent) -> Run { Run { start: extent.start, size: extent.size } }
