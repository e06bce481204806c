// Makes a broken region whole, by moving what's in it to holes in the others.

part of store

// Returns the address of the region that was cleared. Returns none if no region is movable, or if
// the holes add up to less than a region.
pub fn Store.clear_region(edit self) -> Int? {
  proved require @is_valid()
  claim @is_valid() and @keeps_contents(old self)
  claim @has_cleared(old self, result) and @keeps_whole_regions(old self)

  region = try @take_cleared_region()
  @space.release_large(region)
  proof keeps_other_contents(old self, self, -1)
  prove (region * @geometry.region_size) / @geometry.region_size == region
  region * @geometry.region_size
}

// Does the job of `region_with_chunk`, but leaves the whole regions alone. The chunk waits in
// memory meanwhile, since clearing may need the blocks that it had. Those and the holes have to add
// up to a region.
fn Store.cleared_region_with_chunk(edit self, file: u32, index: Int) -> Int? {
  proved require @has_sound_parts() and @is_balanced() and @is_ready(file)
  proved require @ledger.count(file, index) <= @space.region_blocks
  claim if result is some(region) {
    @has_chunk_in(region, old self, file, index) and @space.keeps_whole_regions(old @space)
  } else {
    identical(self, old self) and every region: Int { not @space.is_movable(region) }
  }

  if not @space.has_movable_region() { return none }
  whole = @space.whole_regions()
  saved = @lift_chunk(file, index)

  // A region that the chunk had to itself is already empty, and is the next to be handed out.
  emptied = if @space.whole_regions() > whole {
    @space.take_large()
  } else {
    @take_cleared_region()
  }

  region = emptied else panic("a region's worth is free")
  spec start = region * @space.region_blocks
  prove @follows(old self)
    and @keeps_chunks_but(old self, file, index)
    and @ledger.count(file, index) == 0
  spec cleared = self
  @image[region * @geometry.region_size..][..saved.size].copy_from(saved)
  @moved_bytes += saved.size
  proof {
    count = (old @ledger).count(file, index)
    copies_blocks(saved, @image, @geometry.block_size, 0, start, count)
    keeps_blocks_outside(cleared.image, @image, @geometry.block_size, start, start + count)
    spares_held_blocks(cleared, self)
  }

  region
}

// Frees a small chunk's blocks, and returns what was in them.
fn Store.lift_chunk(edit self, file: u32, index: Int) -> List<u8> {
  spec count = (old @ledger).count(file, index)

  proved require @has_sound_parts() and @is_balanced() and @is_ready(file)
  claim @follows(old self) and @is_balanced() and @ledger.dropped(old @ledger, file, index, 0)
  claim result.size == count * @geometry.block_size and @space.stacks_on(old @space)
  claim every i in 0..count {
    block_in(result, @geometry.block_size, i) == (old self).data(file, index, i)
  }

  block_size = @geometry.block_size
  var saved = List<u8>()
  runs = @take_runs(file, index, 0)
  proof ledger.finds_places(old @ledger, file, index)
  for at, run in runs {
    spec done = blocks_before(runs, at)

    invariant @follows(old self) and @has_freed(old self, file, index, 0, done)
    invariant done >= 0 and saved.size == done * block_size and @space.stacks_on(old @space)
    invariant every i in 0..done {
      block_in(saved, block_size, i) == (old self).data(file, index, i)
    }

    proof looks_at_run(old self, file, index, at)
    spec earlier = saved
    saved.extend(@image[run.start * block_size..run.end() * block_size])
    proof copies_blocks(earlier, saved, block_size, 0, 0, run.first)
    proof copies_blocks(@image, saved, block_size, run.start, run.first, run.size)
    @space.release_small(run_of(run))
  }

  proof looks_at_run(old self, file, index, runs.size)
  saved
}

// Empties the cheapest region, and returns it as a large one.
fn Store.take_cleared_region(edit self) -> Int? {
  proved require @has_sound_parts() and @is_balanced()
  claim if result is some(region) {
    (old @space).is_cheapest_to_clear(region)
      and could_be_region(region, @space.region_blocks)
      and @follows(old self)
      and @keeps_chunks(old self)
      and @space.keeps_whole_regions(old @space)
      and @has_spare(:large, region * @space.region_blocks, @space.region_blocks)
  } else {
    identical(self, old self) and not @space.can_clear()
  }

  claim if result is not none { (old @space).can_clear() }

  (region, stretches) = try @space.take_cheapest()
  proof space.bounds_of_region(region, @space.region_blocks)
  spec first = region * @space.region_blocks
  for at, stretch in stretches {
    invariant @follows(old self) and @keeps_chunks(old self) and @is_clearing(region)
    invariant @only_empties(old self, region)
    invariant @space.keeps_whole_regions(old @space)
    invariant stretches[at..].sum(run => run.size) <= @space.hole_blocks
    invariant every earlier in 0..at {
      @ledger.is_unheld(stretches[earlier].start, stretches[earlier].size)
    }

    spec before = self
    prove stretches[at..].sum(run => run.size) >= stretch.size
    var block = stretch.start
    while block < stretch.end() {
      invariant @follows(old self) and @keeps_chunks(old self) and @is_clearing(region)
      invariant @only_empties(before, region)
      invariant @space.keeps_whole_regions(old @space) and block <= stretch.start + stretch.size
      invariant stretches[at..].sum(run => run.size) - (block - stretch.start) <= @space.hole_blocks
      invariant stretch.start <= block
        and @ledger.is_unheld(stretch.start, min(block - stretch.start, stretch.size))

      prove region_at(block, @space.region_blocks) == region
      size = @evict_run(block)
      prove block + size <= stretch.start + stretch.size by {
        prove stretch.start + stretch.size == first + @space.region_blocks
          or (old @ledger).place_of(stretch.start + stretch.size) is none
        prove region_at(block + size - 1, @space.region_blocks) == region
      }

      block += size
    }
  }

  prove @ledger.is_unheld(first, @space.region_blocks)
  @cleared_regions += 1
  region
}

// Moves the run that starts at this block to holes, and returns its size.
fn Store.evict_run(edit self, start: Int) -> Int {
  spec region = region_at(start, (old @space).region_blocks)

  proved require @has_sound_parts() and @is_clearing(region)
  claim @follows(old self) and @keeps_chunks(old self) and @is_clearing(region)
  claim result > 0 and @ledger.is_unheld(start, result) and @only_empties(old self, region)
  claim every block in start..start + result {
    (old @ledger).place_of(block) is not none and region_at(block, @space.region_blocks) == region
  }

  claim @space.uses_holes(old @space, result)

  file = @space.owner_of(start)
  was_short = @files.is_short(file)
  proof looks_at_chunk(self, file, 0)
  @lengthen(file)
  index = @chunk_with_run(file, start)
  proof looks_at_chunk(self, file, index)
  at = @files.layout(file).runs_of(index).find_where(run => run.start == start)
    else panic("a run's owner has that run")
  proof looks_at_run(self, file, index, at)
  proof space.bounds_of_region(region, @space.region_blocks)
  size = @replace_run(file, index, at)
  prove 0 <= start <= max_blocks and @ledger.is_unheld(start, size)
  @promote_if_together(file, index, proof_only(start))

  // A long file may be the one that this region is being cleared for, so it keeps its layout.
  if was_short { @shorten(file) }
  size
}

// A chunk that missed its promotion may just have come together in another region.
fn Store.promote_if_together(edit self, file: u32, index: Int, vacated: ProofOnly<Int>) {
  spec cleared = region_at(vacated, (old @space).region_blocks)

  proved require @has_sound_parts() and @is_ready(file) and @is_clearing(cleared)
  proved require @ledger.place_of(vacated) is none
  claim @follows(old self) and @keeps_chunks(old self) and @is_clearing(cleared)
  claim @space.uses_holes(old @space, 0)
  claim every block: Int {
    (@ledger.place_of(block) is none) == ((old @ledger).place_of(block) is none)
  }

  proof looks_at_chunk(self, file, index)
  if @files.layout(file).runs_of(index) is [only] and only.size == @space.region_blocks {
    proof {
      looks_at_run(self, file, index, 0)
      ledger.finds_places(@ledger, file, index)
    }

    region = @grow_in_place(file, index) else panic("the run fills its region")
    @put_region(file, index, region)
  }
}

// Replaces the chunk's run at `at` with a copy, and returns its size.
fn Store.replace_run(edit self, file: u32, index: Int, at: Int) -> Int {
  spec all = (old self).runs_in(file, index)
  spec region = region_at(all.get(at)?.start else 0, (old @space).region_blocks)

  proved require @has_sound_parts()
    and @is_ready(file)
    and 0 <= at < all.size
    and @is_clearing(region)
  claim @follows(old self) and @keeps_chunks(old self) and @is_clearing(region)
  claim result == all[at].size
    and result > 0
    and @ledger.is_unheld(all[at].start, result)
    and @only_empties(old self, region)
  claim @space.uses_holes(old @space, result)

  proof looks_at_run(self, file, index, at)
  proof space.bounds_of_region(region, @space.region_blocks)
  proof ledger.finds_places(@ledger, file, index)
  runs = @take_runs(file, index, at)
  @push_copy(file, index, run_of(runs[0]))
  spec copied = self
  spec next = all[at].first + all[at].size
  proof spares_held_blocks(old self, self)
  for later in 1..runs.size {
    spec count = blocks_before(all, at + later)

    invariant @follows(old self) and @space.is_like(copied.space)
    invariant @ledger.differs_in(old @ledger, file, index) and not @is_large(file, index)
    invariant @ledger.count(file, index) == count and count >= next
    invariant @keeps_data(old self, file, index, count)
    invariant every block: Int {
      @ledger.use_of(block)
        == if (old @ledger).is_in(block, file, index, next)
            and not (old @ledger).is_in(block, file, index, count) {
              :small
            } else {
              copied.ledger.use_of(block)
            }
    }

    proof looks_at_run(old self, file, index, at + later)
    @push_run(file, index, run_of(runs[later]))
  }

  proof looks_at_run(old self, file, index, all.size)
  runs[0].size
}

// Copies a run to holes, and adds those to the end of a small chunk.
fn Store.push_copy(edit self, file: u32, index: Int, source: Run) {
  proved require @has_sound_parts()
    and @is_ready(file)
    and not @is_large(file, index)
    and source.size >= 0
  proved require every block: Int {
    if @space.use_of(block) == :free {
      @ledger.place_of(block) is none and not source.start <= block < source.start + source.size
    }
  }

  claim @has_copied(old self, file, index, source.start, source.size)
  claim @space.uses_holes(old @space, source.size)

  var moved = 0
  while moved < source.size {
    invariant 0 <= moved <= source.size and @has_copied(old self, file, index, source.start, moved)
    invariant @space.uses_holes(old @space, moved)

    spec before = self
    proof space.counts_the_room(@space)
    run = @space.take_small(source.size - moved)
    @copy_blocks(source.start + moved, run.start, run.size)
    proof spares_held_blocks(before, self)
    spec count = @ledger.count(file, index)
    @push_run(file, index, run)
    prove every i in 0..count {
      @ledger.block(file, index, i) == before.ledger.block(file, index, i)
    }

    prove @keeps_data(before, file, index, count)
    prove every i in count..count + run.size {
      @data(file, index, i) == (old self).block(source.start + moved + i - count)
    }

    moved += run.size
  }
}

// Returns the index of the file's chunk that has a run at this block.
fn Store.chunk_with_run(self, file: u32, start: Int) -> Int {
  full = @files.layout(file).full
  missed = @missed_chunks[start]
  if full.get(missed) is some(:small(runs)) and runs.any(run => run.start == start) {
    return missed
  }

  full.size
}
