// Decides where a file's blocks go as it grows and shrinks.

part of store

// The volume must have `needed - held` free blocks.
fn Store.grow(edit self, file: File, held: Int, needed: Int) {
  region_blocks = @space.region_blocks
  for index in held / region_blocks..needed.ceil_div(region_blocks) {
    first = index * region_blocks
    if first >= held { @files.at(file).chunks.push(:small([])) }
    goal = min(needed - first, region_blocks)
    if goal == region_blocks and @promote(file, index) { continue }
    @add_small_blocks(file, index, goal - max(held - first, 0))
  }
}

// Promotes the chunks that a drop shifted, or that filled up while every broken region was pinned.
fn Store.promote_full_chunks(edit self, file: File) {
  blocks = @files.at(file).size.ceil_div(@geometry.block_size)
  for index in 0..blocks / @space.region_blocks {
    if @files.at(file).chunks[index] is :small(_) and not @promote(file, index) { return }
  }
}

// Moves a short last chunk into one run, if there's a hole for it or a region is movable. Left
// scattered, the remainders of a few pinned files can pin every broken region.
fn Store.gather_remainder(edit self, file: File) {
  blocks = @files.at(file).size.ceil_div(@geometry.block_size)
  index = blocks / @space.region_blocks
  size = blocks % @space.region_blocks
  if size == 0 or @files.at(file).runs_of(index).size == 1 { return }
  if @take_one_run(size) is some(run) {
    @move_runs(@files.at(file).runs_of(index).take(), run.start)
    @push_run(file, index, run)
  } else if @space.hole_blocks + size >= @space.region_blocks and @space.has_movable_region() {
    region = @cleared_region_with_chunk(@files.at(file).runs_of(index).take())
      else panic("a region is movable")
    @push_run(file, index, @keep_start_of(region, size))
  } else if @space.has_movable_region() {
    @gather_in_cleared_start(file, index, size)
  }
}

fn Store.gather_in_cleared_start(edit self, file: File, index: Int, size: Size) {
  whole = @space.whole_regions()
  saved = @lift_runs(@files.at(file).runs_of(index).take())
  (run, live) = if @space.whole_regions() > whole {
    (@keep_start_of(@space.take_large() else panic("a region is whole"), size), List<Run>())
  } else {
    @space.take_start_of_cheapest(size) else panic("a region is movable")
  }

  @evict_all(run, live)
  @put_back(saved, run.start)
  @push_run(file, index, run)
}

// This is a small allocation, so it clears a broken region and leaves the whole ones alone.
fn Store.take_one_run(edit self, size: Size) -> Run? {
  if size <= @space.largest_hole() { return @space.take_small(size) }
  @keep_start_of(try @take_cleared_region(), size)
}

fn Store.keep_start_of(edit self, region: Int, size: Size) -> Run {
  cleared = @space.make_small(region)
  @space.release_small(Run { start: cleared.start + size, size: cleared.size - size })
  Run { start: cleared.start, size }
}

// Gives a small chunk a region of its own, or returns false if there's none to be had.
fn Store.promote(edit self, file: File, index: Int) -> Bool {
  region = @region_with_chunk(@files.at(file).runs_of(index)) else return false
  @files.at(file).chunks[index] = :large(region)
  true
}

// Returns a large region that starts with the bytes of `runs`, which are released.
fn Store.region_with_chunk(edit self, runs: [Run]) -> Int? {
  if runs is [only] and @space.grow_to_large(only) is some(region) { return region }
  region = @space.take_large() else return @cleared_region_with_chunk(runs)
  @move_runs(runs, @space.blocks_of(region).start)
  region
}

// Copies runs to consecutive blocks, and releases them.
fn Store.move_runs(edit self, runs: [Run], to: Int) {
  var next = to
  for run in runs {
    @copy_blocks(run.start, next, run.size)
    @space.release_small(run)
    next += run.size
  }
}

fn Store.copy_blocks(edit self, from: Int, to: Int, count: Int) {
  block_size = @geometry.block_size
  @image.copy_items(from * block_size, to * block_size, count * block_size)
  @moved_bytes += count * block_size
}

fn Store.add_small_blocks(edit self, file: File, index: Int, count: Int) {
  var left = count, spare = 0
  if @files.at(file).runs_of(index).last() is some(last) {
    if @space.take_after(last, left) is some(run) {
      @push_run(file, index, run)
      left -= run.size
    }

    // A big file that's growing gets the most room to grow into, so that it seldom has to merge.
    if index > 0 or not @files.at(file).head.is_empty() { spare = @space.region_blocks }
    if left == 0 or @merge_last_runs(file, index, left, spare) { return }
  }

  while left > 0 {
    run = @space.take_small(left, spare)
    @push_run(file, index, run)
    left -= run.size
  }
}

// Adds `count` blocks to a small chunk by moving its last runs to a hole that has room for both, or
// returns false. Logs that grow side by side would otherwise have a run for each block. A run moves
// only if that doubles its size, so this moves no block more than log2(region_blocks) times.
fn Store.merge_last_runs(edit self, file: File, index: Int, count: Int, spare: Size) -> Bool {
  edit runs = @files.at(file).runs_of(index)
  room = @space.largest_hole()
  var first = runs.size, size = count
  while first > 0 and runs[first - 1].size <= size and size + runs[first - 1].size <= room {
    first -= 1
    size += runs[first].size
  }

  if first == runs.size { return false }
  merged = runs.split_off(first)
  run = @space.take_small(size, spare)
  @move_runs(merged, run.start)
  @push_run(file, index, run)
  true
}

// Adds a run to the end of a small chunk, as part of the last one if it carries on from there.
fn Store.push_run(edit self, file: File, index: Int, run: Run) {
  edit runs = @files.at(file).runs_of(index)
  is_same_region = run.start % @space.region_blocks != 0
  if edit runs.last() is some(last) and last.end() == run.start and is_same_region {
    last.size += run.size
  } else {
    runs.push(run)
    @owners[run.start] = Owner { file, chunk: index }
  }
}

// Frees all but the first `needed` blocks.
fn Store.shrink(edit self, file: File, needed: Int) {
  edit contents = @files.at(file)
  kept_chunks = needed.ceil_div(@space.region_blocks)
  for chunk in contents.chunks.split_off(kept_chunks) {
    match chunk {
      :large(region) => @space.release_large(region)
      :small(runs) => for run in runs { @space.release_small(run) }
    }
  }

  kept = needed % @space.region_blocks
  if kept == 0 { return }
  last = kept_chunks - 1
  if contents.chunks[last] is :large(region) {
    contents.chunks[last] = :small([])
    @push_run(file, last, @space.make_small(region))
  }

  @trim_chunk(file, last, kept)
}

// Frees all but the first `count` blocks of a small chunk.
fn Store.trim_chunk(edit self, file: File, index: Int, count: Int) {
  var left = count
  edit runs = @files.at(file).runs_of(index)
  for edit run in runs {
    kept = min(run.size, left)
    if kept < run.size {
      @space.release_small(Run { start: run.start + kept, size: run.size - kept })
    }

    run.size = kept
    left -= kept
  }

  runs.retain(run => run.size > 0)
}

// Frees the first `count` chunks.
fn Store.drop_chunks(edit self, file: File, count: Int) {
  for index, chunk in @files.at(file).chunks.take() {
    if index >= count { @files.at(file).chunks.push(chunk) }
    match chunk {
      :large(region) => if index < count { @space.release_large(region) }
      :small(runs) => for run in runs {
        if index < count { @space.release_small(run) }
        @owners[run.start] = Owner { file, chunk: index - count }
      }
    }
  }
}

// Frees the first `count` blocks. The full chunks join the head, and so do the remainder's runs
// but the last, if the drop reaches them.
fn Store.drop_blocks(edit self, file: File, count: Int) {
  @add_full_chunks_to_head(file)
  var head = blocks_in(@files.at(file).head)
  if head < count {
    runs = @files.at(file).runs_of(0)
    head += blocks_in(runs[..runs.size - 1])
    @files.at(file).head_awaits_promotion = true
  }

  blocks = @take_small_blocks(file)
  for block in blocks[..count] { @space.release_small(Run { start: block, size: 1 }) }
  @lay_out(file, blocks[count..], max(head - count, 0))
}

fn Store.add_full_chunks_to_head(edit self, file: File) {
  for edit chunk in @files.at(file).chunks {
    if chunk is :large(region) { chunk = :small([@space.make_small(region)]) }
  }

  head = blocks_in(@files.at(file).head)
  blocks = @take_small_blocks(file)
  if blocks.size - head >= @space.region_blocks { @files.at(file).head_awaits_promotion = false }
  @lay_out(file, blocks, blocks.size - (blocks.size - head) % @space.region_blocks)
}

fn Store.cut_head_into_chunks(edit self, file: File) {
  if not @files.at(file).head.is_empty() { @lay_out(file, @take_small_blocks(file), 0) }
}

// Takes all the blocks of a file that has no large chunk, in order.
fn Store.take_small_blocks(edit self, file: File) -> List<Int> {
  edit contents = @files.at(file)
  var runs = contents.head.take()
  for index in 0..contents.chunks.size { runs.extend(contents.runs_of(index)) }
  contents.chunks.clear()
  runs.flat_map(run => List.filled_by(run.size, at => run.start + at))
}

// Gives the first `head` blocks to the file's head, and cuts the rest into chunks.
fn Store.lay_out(edit self, file: File, blocks: [Int], head: Int) {
  for at, start in blocks {
    index = if at < head { head_index } else { (at - head) / @space.region_blocks }
    if index == @files.at(file).chunks.size { @files.at(file).chunks.push(:small([])) }
    @push_run(file, index, Run { start, size: 1 })
  }
}

fn blocks_in(runs: [Run]) -> Int { runs.sum(run => run.size) }

fn Contents.runs_of(self, index: Int) -> edit List<Run> {
  if index == head_index { return @head }
  match edit @chunks[index] {
    :small(runs) => runs
    :large(_) => panic("the caller knows that this chunk is small")
  }
}
