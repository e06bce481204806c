// Empties a broken region, or just part of one, by moving what's there to holes.

part of store

// Returns the address of the region that was cleared. Returns none if no region is movable, or if
// the holes add up to less than a region.
pub fn Store.clear_region(edit self) -> Int? {
  proved require @is_valid()
  claim @is_valid() and @keeps_contents(old self)
  claim @has_cleared(old self, result) and @keeps_whole_regions(old self)

  region = try @take_cleared_region()
  @space.release_large(region)
  proof keeps_other_contents(old self, self, -1)
  prove (region * @geometry.region_size) / @geometry.region_size == region
  region * @geometry.region_size
}

// Does the job of `region_with_chunk`, but leaves the whole regions alone. The chunk waits in
// memory meanwhile, since clearing may need the blocks that it had. Those and the holes have to add
// up to a region.
fn Store.cleared_region_with_chunk(edit self, file: u32, index: Int) -> Int? {
  proved require @has_sound_parts() and @is_balanced() and @is_ready(file)
  proved require @ledger.count(file, index) <= @space.region_blocks
  claim before Space.break_whole_region(allocator, _) { not allocator.has_room() }
  claim if result is some(region) {
    @has_chunk_in(region, old self, file, index) and @space.keeps_whole_regions(old @space)
  } else {
    identical(self, old self) and every region: Int { not @space.is_movable(region) }
  }

  if not @space.has_movable_region() { return none }
  lifted = @lift_chunk(file, index)
  emptied = if lifted.has_emptied_region { @space.take_large() } else { @take_cleared_region() }
  region = emptied else panic("a region's worth is free")
  prove @follows(old self)
    and @keeps_chunks_but(old self, file, index)
    and @ledger.count(file, index) == 0

  // Either way, it isn't a region that was whole. An importer's shorter search needs this step.
  prove @space.keeps_whole_regions(old @space)
  @put_back(lifted.bytes, @space.blocks_of(region).start)
  region
}

// Empties the cheapest region, and returns it as a large one.
fn Store.take_cleared_region(edit self) -> Int? {
  proved require @has_sound_parts() and @is_balanced()
  claim before Space.break_whole_region(allocator, _) { not allocator.has_room() }
  claim if result is some(region) {
    (old @space).is_cheapest_to_clear(region)
      and could_be_region(region, @space.region_blocks)
      and @follows(old self)
      and @keeps_chunks(old self)
      and @space.keeps_whole_regions(old @space)
      and @has_spare(:large, region * @space.region_blocks, @space.region_blocks)
  } else {
    identical(self, old self) and not @space.can_clear()
  }

  claim if result is not none { (old @space).can_clear() }

  (region, is_live) = try @space.take_cheapest()
  @evict_all(@space.blocks_of(region).start, is_live)
  @cleared_regions += 1
  region
}

// Empties the first `size` blocks of the cheapest region, and returns them as a small allocation. A
// region has to be movable, and the holes have to add up to that many.
fn Store.take_cleared_start(edit self, size: Size) -> Run {
  proved require @has_sound_parts() and @is_balanced() and 0 < size < @space.region_blocks
  claim (old @space).is_cheapest_to_clear(region_at(result.start, @space.region_blocks))
  claim @follows(old self) and @keeps_chunks(old self) and @space.keeps_whole_regions(old @space)
  claim result.size == size
    and is_in_one_region(result.start, size, @space.region_blocks)
    and @has_spare(:small, result.start, size)

  (region, is_live) = @space.take_start_of_cheapest(size)
    else panic("the caller has made room, and found a movable region")
  @evict_all(@space.blocks_of(region).start, is_live)
  Run { start: @space.blocks_of(region).start, size }
}

// Moves what's live out of the blocks that are being cleared. `live` has a flag for each, from
// block `first` on.
fn Store.evict_all(edit self, first: Int, take live: List<Bool>) {
  proved require @has_sound_parts() and @has_left(first, live)
  claim before Space.break_whole_region(allocator, _) { not allocator.has_room() }
  claim @follows(old self) and @keeps_chunks(old self)
  claim @space.uses_holes(old @space, count_of(old live))
  claim @is_clearing(first, (old live).size) and @ledger.is_unheld(first, (old live).size)

  var is_live = live
  for at in 0..is_live.size {
    invariant @follows(old self) and @keeps_chunks(old self) and @has_left(first, is_live)
    invariant @has_pushed_out(old self, old live, is_live)
    invariant every earlier in 0..at { not is_live[earlier] }

    if not is_live[at] { continue }
    @evict_chunk(first, first + at, edit is_live)
    if is_live[at] { panic("a run's owner has that run") }
  }
}

// Finds the chunk that has a run at this block, and moves all of its blocks that are in the way.
// Moving its runs one at a time would mean going through them all again for each.
fn Store.evict_chunk(edit self, first: Int, start: Int, edit is_live: [Bool]) {
  proved require @has_sound_parts() and @has_left(first, is_live)
  claim @follows(old self) and @keeps_chunks(old self) and @has_left(first, is_live)
  claim @has_pushed_out(old self, old is_live, is_live)
  claim every at, flag in is_live { (old is_live)[at] or not flag }

  file = @space.owner_of(start)
  was_short = @files.is_short(file)
  proof looks_at_chunk(self, file, head_index)
  proof looks_at_chunk(self, file, 0)
  @lengthen(file)
  if @files.layout(file).pin_count > 0 { panic("a pinned file is never in the way") }
  index = @chunk_with_run(file, start)
  @replace_runs(file, index, first, edit is_live)
  @promote_if_together(file, index, proof_only(first), proof_only(is_live.size))

  // A long file may be the one that this region is being cleared for, so it keeps its layout.
  if was_short { @shorten(file) }
}

// Replaces the chunk's blocks that are being cleared with copies. A run that goes on past those is
// split, and the rest of it stays.
//
// `count_runs_once_moved` predicts the result, by taking the same holes in the same order. If this
// and it come to differ, a lasting pin may give more pieces than a plain one.
fn Store.replace_runs(edit self, file: u32, index: Int, first: Int, edit is_live: [Bool]) {
  proved require @has_sound_parts() and @is_ready(file) and @has_left(first, is_live)
  claim before Space.break_whole_region(allocator, _) { not allocator.has_room() }
  claim @follows(old self) and @keeps_chunks(old self) and @has_left(first, is_live)
  claim @has_pushed_out(old self, old is_live, is_live)
  claim every at, flag in is_live { (old is_live)[at] or not flag }
  claim @is_out_of(file, index, first, is_live.size)

  proof ledger.finds_places(@ledger, file, index)
  end = first + is_live.size
  spec all = @runs_in(file, index)

  // If lasting pins push a file out a block at a time, most of its runs have left already.
  kept = @runs_before(file, index, first, end)
  runs = @take_runs(file, index, kept)
  for at, run in runs {
    spec done = blocks_before(all, kept + at)

    invariant @has_replaced(old self, file, index, first, is_live.size, done)
    invariant @has_pushed_out(old self, old is_live, is_live)
    invariant every i, flag in is_live {
      flag
        == ((old is_live)[i]
          and (old @ledger).is_in(first + i, file, index, 0)
            == (old @ledger).is_in(first + i, file, index, done))
    }

    proof looks_at_run(old self, file, index, kept + at)
    proof space.bounds_of_region(region_at(run.start, @space.region_blocks), @space.region_blocks)
    spec before = self
    prove every i in done..done + run.size {
      (old self).data(file, index, i) == @block(run.start + i - done)
    }

    if run.start < first < run.end() { panic("clearing starts between runs") }
    leaving = blocks_in_the_way(run, first, end)
    if leaving > 0 {
      clear_live_flags(edit is_live, run.start - first, leaving)
      @push_copy(file, index, Run { start: run.start, size: leaving })
      proof spares_held_blocks(before, self)
      prove @keeps_data(before, file, index, done)
      prove @keeps_data(old self, file, index, done + leaving)
    }

    if leaving < run.size {
      spec copied = self
      @push_run(file, index, Run { start: run.start + leaving, size: run.size - leaving })
      prove every i in done + leaving..done + run.size {
        @ledger.block(file, index, i) == run.start + i - done
      }

      prove @keeps_data(copied, file, index, done + leaving)
      prove @keeps_data(old self, file, index, done + run.size)
    }
  }

  proof looks_at_run(old self, file, index, all.size)
  proof spares_held_blocks(old self, self)
  prove every block: Int {
    if @ledger.is_in(block, file, index, 0) { not first <= block < end }
  } by {
    if (old @ledger).place_of(block) is some(place) {
      ledger.finds_places(old @ledger, place.file, place.chunk)
      ledger.finds_places(@ledger, place.file, place.chunk)
    }
  }
}

// Counts the blocks at a run's start that are in `first..end`, which never starts inside a run.
fn blocks_in_the_way(run: Extent, first: Int, end: Int) -> Int {
  if first <= run.start < end { min(run.end(), end) - run.start } else { 0 }
}

// Counts a small chunk's runs, up to the first that has a block in `first..end`.
fn Store.runs_before(self, file: u32, index: Int, first: Int, end: Int) -> Int {
  spec all = @runs_in(file, index)

  proved require @has_sound_parts() and @is_ready(file)
  claim 0 <= result <= all.size
  claim every block in first..end {
    @ledger.is_in(block, file, index, 0)
      == @ledger.is_in(block, file, index, blocks_before(all, result))
  }

  proof looks_at_chunk(self, file, index)
  runs = @files.layout(file).runs_of(index)
  count = runs.find_overlap(first, end) else runs.count()
  proof passes_runs(self, file, index, count, first, end)
  count
}

// Copies a run to holes, and adds those to the end of a small chunk. `count_runs_once_moved` has to
// choose its holes as this does.
fn Store.push_copy(edit self, file: u32, index: Int, source: Run) {
  proved require @has_sound_parts()
    and @is_ready(file)
    and not @is_large(file, index)
    and source.size >= 0
  proved require every block: Int {
    if @space.use_of(block) == :free {
      @ledger.place_of(block) is none and not source.start <= block < source.start + source.size
    }
  }

  claim before Space.break_whole_region(allocator, _) { not allocator.has_room() }
  claim @has_copied(old self, file, index, source.start, source.size)
  claim @space.uses_holes(old @space, source.size)

  var moved = 0
  while moved < source.size {
    invariant 0 <= moved <= source.size and @has_copied(old self, file, index, source.start, moved)

    // Each block that has been copied has used up a free one.
    invariant @space.uses_holes(old @space, moved)

    spec before = self
    proof space.counts_the_room(@space)
    run = @space.take_small(source.size - moved)
    @copy_blocks(source.start + moved, run.start, run.size)
    proof spares_held_blocks(before, self)
    spec count = @ledger.count(file, index)
    @push_run(file, index, run)
    prove every i in 0..count {
      @ledger.block(file, index, i) == before.ledger.block(file, index, i)
    }

    prove @keeps_data(before, file, index, count)
    prove every i in count..count + run.size {
      @data(file, index, i) == (old self).block(source.start + moved + i - count)
    }

    moved += run.size
  }
}

// Returns the index of the file's chunk that has a run at this block.
fn Store.chunk_with_run(self, file: u32, start: Int) -> Int {
  layout = @files.layout(file)
  missed = @missed_chunks[start]
  if layout.full.get(missed) is some(:small(runs)) and runs.has_start_in(start, start + 1) {
    return missed
  }

  is_in_tail = layout.head.blocks() == 0 or layout.tail.has_start_in(start, start + 1)
  if is_in_tail { layout.full.size } else { head_index }
}
