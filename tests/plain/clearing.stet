// Makes a broken region whole, by moving what's in it to holes in the others.

part of store

// Returns the address of the region that was cleared. Returns none if no region is movable, or if
// the holes add up to less than a region.
pub fn Store.clear_region(edit self) -> Int? {
  region = try @take_cleared_region()
  @space.release_large(region)
  region * @geometry.region_size
}

// Does the job of `region_with_chunk`, but leaves the whole regions alone. The chunk waits in
// memory meanwhile, since clearing may need the blocks that it had.
fn Store.cleared_region_with_chunk(edit self, runs: [Run]) -> Int? {
  if not @space.has_movable_region() { return none }
  block_size = @geometry.block_size
  whole = @space.whole_regions()
  var saved = List<u8>()
  for run in runs {
    saved.extend(@image[run.start * block_size..run.end() * block_size])
    @space.release_small(run)
  }

  emptied = if @space.whole_regions() > whole {
    @space.take_large()
  } else {
    @take_cleared_region()
  }

  region = emptied else panic("a region's worth is free")
  @image[region * @geometry.region_size..][..saved.size].copy_from(saved)
  @moved_bytes += saved.size
  region
}

// Empties the cheapest region, and returns it as a large one.
fn Store.take_cleared_region(edit self) -> Int? {
  (region, stretches) = try @space.take_cheapest()
  for stretch in stretches {
    var block = stretch.start
    while block < stretch.end() { block += @evict_run(block) }
  }

  @cleared_regions += 1
  region
}

// Moves the run that starts at this block to holes, and returns its size.
fn Store.evict_run(edit self, start: Int) -> Int {
  Owner { file, chunk } = @owners[start]
  edit runs = @files.at(file).runs_of(chunk)
  at = runs.find_where(run => run.start == start) else panic("a run's owner has that run")
  later_runs = runs.split_off(at + 1)
  size = runs.remove(at).size

  var moved = 0
  while moved < size {
    run = @space.take_small(size - moved)
    @copy_blocks(start + moved, run.start, run.size)
    @push_run(file, chunk, run)
    moved += run.size
  }

  for run in later_runs { @push_run(file, chunk, run) }

  // A chunk that missed its promotion may just have come together in another region.
  if @files.at(file).runs_of(chunk) is [only] and only.size == @space.region_blocks {
    region = @space.grow_to_large(only) else panic("the run fills its region")
    @files.at(file).chunks[chunk] = :large(region)
  }

  size
}
