// Makes a broken region whole, by moving what's in it to holes in the others.

part of store

// Returns the address of the region that was cleared. Returns none if no region is movable, or if
// the holes add up to less than a region.
pub fn Store.clear_region(edit self) -> Int? {
  region = try @take_cleared_region()
  @space.release_large(region)
  region * @geometry.region_size
}

// Does the job of `region_with_chunk`, but leaves the whole regions alone. The chunk waits in
// memory meanwhile, since clearing may need the blocks that it had.
fn Store.cleared_region_with_chunk(edit self, runs: [Run]) -> Int? {
  if not @space.has_movable_region() { return none }
  whole = @space.whole_regions()
  saved = @lift_runs(runs)
  emptied = if @space.whole_regions() > whole {
    @space.take_large()
  } else {
    @take_cleared_region()
  }

  region = emptied else panic("a region's worth is free")
  @put_back(saved, @space.blocks_of(region).start)
  region
}

// Releases runs, and returns what was in them.
fn Store.lift_runs(edit self, runs: [Run]) -> List<u8> {
  block_size = @geometry.block_size
  var saved = List<u8>()
  for run in runs {
    saved.extend(@image[run.start * block_size..run.end() * block_size])
    @space.release_small(run)
  }

  saved
}

fn Store.put_back(edit self, saved: [u8], start: Int) {
  @image[start * @geometry.block_size..][..saved.size].copy_from(saved)
  @moved_bytes += saved.size
}

// Empties the cheapest region, and returns it as a large one.
fn Store.take_cleared_region(edit self) -> Int? {
  (region, stretches) = try @space.take_cheapest()
  @evict_all(@space.blocks_of(region), stretches)
  @cleared_regions += 1
  region
}

// Moves what's live out of `cleared`, which starts between runs.
fn Store.evict_all(edit self, cleared: Run, stretches: [Run]) {
  var moved = Set<Int>()
  for stretch in stretches {
    for block in stretch.start..stretch.end() {
      if not moved.has(block) { @evict_chunk(cleared, block, edit moved) }
    }
  }
}

// Finds the chunk that has a run at this block, and moves all of its blocks in `cleared` to holes.
fn Store.evict_chunk(edit self, cleared: Run, start: Int, edit moved: Set<Int>) {
  Owner { file, chunk } = @owners[start]
  for run in @files.at(file).runs_of(chunk).take() {
    if not cleared.start <= run.start < cleared.end() {
      @push_run(file, chunk, run)
      continue
    }

    end = min(run.end(), cleared.end())
    var next = run.start
    while next < end {
      part = @space.take_small(end - next)
      @copy_blocks(next, part.start, part.size)
      @push_run(file, chunk, part)
      next += part.size
    }

    if end < run.end() {
      @push_run(file, chunk, Run { start: end, size: run.end() - end })
    }

    for block in run.start..end { moved.add(block) }
  }

  // A chunk that missed its promotion may just have come together in another region.
  if chunk == head_index { return }
  if @files.at(file).runs_of(chunk) is [only] and only.size == @space.region_blocks {
    region = @space.grow_to_large(only) else panic("the run fills its region")
    @files.at(file).chunks[chunk] = :large(region)
  }
}
