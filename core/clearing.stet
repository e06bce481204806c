// Makes a broken region whole, by moving what's in it to holes in the others.

part of store

// Returns the address of the region that was cleared. Returns none if no region is movable, or if
// the holes add up to less than a region.
pub fn Store.clear_region(edit self) -> Int? {
  region = try @take_cleared_region()
  @space.release_large(region)
  region * @geometry.region_size
}

// Does the job of `region_with_chunk` when no region is whole. The chunk waits in memory meanwhile,
// since on a nearly full volume clearing needs the blocks that it had.
fn Store.cleared_region_with_chunk(edit self, file: u32, index: Int) -> Int? {
  if not @space.has_movable_region() { return none }
  saved = @lift_chunk(file, index)
  region = @space.take_large() else @take_cleared_region() else panic("a region's worth is free")
  @image[region * @geometry.region_size..][..saved.size].copy_from(saved)
  @moved_bytes += saved.size
  region
}

// Frees a small chunk's blocks, and returns what was in them.
fn Store.lift_chunk(edit self, file: u32, index: Int) -> List<u8> {
  block_size = @geometry.block_size
  var saved = List<u8>()
  for run in @take_runs(file, index, 0) {
    saved.extend(@image[run.start * block_size..run.end() * block_size])
    @space.release_small(run_of(run))
  }

  saved
}

// Empties the cheapest region, and returns it as a large one.
fn Store.take_cleared_region(edit self) -> Int? {
  (region, stretches) = try @space.take_cheapest()
  for stretch in stretches {
    var block = stretch.start
    while block < stretch.end() { block += @evict_run(block) }
  }

  @cleared_regions += 1
  region
}

// Moves the run that starts at this block to holes, and returns its size.
fn Store.evict_run(edit self, start: Int) -> Int {
  file = @space.owner_of(start)
  was_short = @files.is_short(file)
  @files.lengthen(file, @geometry.block_size)
  index = @chunk_with_run(file, start)
  at = @files.layout(file).runs_of(index).find_where(run => run.start == start)
    else panic("a run's owner has that run")
  size = @replace_run(file, index, at)

  // A chunk that missed its promotion may just have come together in another region.
  if @files.layout(file).runs_of(index) is [only] and only.size == @space.region_blocks {
    region = @grow_in_place(file, index) else panic("the run fills its region")
    @put_region(file, index, region)
  }

  // A long file may be the one that this region is being cleared for, so it keeps its layout.
  if was_short { @files.shorten(file) }
  size
}

// Replaces the chunk's run at `at` with a copy, and returns its size.
fn Store.replace_run(edit self, file: u32, index: Int, at: Int) -> Int {
  runs = @take_runs(file, index, at)
  @push_copy(file, index, run_of(runs[0]))
  for run in runs[1..] { @push_run(file, index, run_of(run)) }
  runs[0].size
}

// Copies a run to holes, and adds those to the end of a small chunk.
fn Store.push_copy(edit self, file: u32, index: Int, source: Run) {
  var moved = 0
  while moved < source.size {
    run = @space.take_small(source.size - moved)
    @copy_blocks(source.start + moved, run.start, run.size)
    @push_run(file, index, run)
    moved += run.size
  }
}

// Returns the index of the file's chunk that has a run at this block.
fn Store.chunk_with_run(self, file: u32, start: Int) -> Int {
  full = @files.layout(file).full
  missed = @missed_chunks[start]
  if full.get(missed) is some(:small(runs)) and runs.any(run => run.start == start) {
    return missed
  }

  full.size
}
