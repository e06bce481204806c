// Puts a file's remainder in one piece, for a plain pin.

part of store

// Moves a file's tail into one run, if there's a hole for it or a region is movable. Left
// scattered, the remainders of a few pinned files can pin every broken region.
fn Store.gather_remainder(edit self, file: u32) {
  proved require @has_sound_parts() and @is_balanced() and @is_ready(file)
  proved require @has_blocks(file, @blocks_after_head(file))
  claim before Space.break_whole_region(allocator, _) { not allocator.has_room() }
  claim @follows(old self) and @is_balanced() and @keeps_chunks(old self)
  claim @space.keeps_whole_regions(old @space)
  claim @is_gathered(file)
    or ((old @space).has_pins() and every region: Int { not (old @space).is_movable(region) })

  proof looks_at_chunk(self, file, @full_chunks(file))
  index = @files.layout(file).full.size
  if @files.layout(file).tail.count() <= 1 { return }
  proof looks_at_run(self, file, index, 0)
  size = @files.layout(file).tail.blocks()
  proof space.small_blocks_are_in_broken_regions(@space, @runs_in(file, index)[0].start)
  if @take_one_run(size) is some(run) {
    proof has_no_later_chunks(self, file)
    @move_tail(file, index, 0, run)
  } else if @space.hole_blocks + size >= @space.region_blocks {
    // The holes are too few to clear a region only because the tail is in them.
    region = @cleared_region_with_chunk(file, index) else return
    run = @keep_start_of(region, size)
    @push_run(file, index, run)
    prove @keeps_data(old self, file, index, size)
  } else if @space.has_movable_region() {
    @gather_in_cleared_start(file, index, size)
  }
}

// This is a small allocation, so it clears a broken region and leaves the whole ones alone.
fn Store.take_one_run(edit self, size: Size) -> Run? {
  proved require @has_sound_parts() and @is_balanced() and 0 < size < @space.region_blocks
  claim before Space.break_whole_region(allocator, _) { not allocator.has_room() }
  claim if result is some(run) {
    @follows(old self)
      and @keeps_chunks(old self)
      and @space.keeps_whole_regions(old @space)
      and run.size == size
      and is_in_one_region(run.start, size, @space.region_blocks)
      and @has_spare(:small, run.start, size)
  } else {
    identical(self, old self)
  }

  if size <= @space.largest_hole() { return @space.take_small(size) }
  region = try @take_cleared_region()
  @keep_start_of(region, size)
}

// Puts a small chunk of `size` blocks at the start of the cheapest region, without emptying that.
// The blocks that it leaves are always enough for the ones that it pushes out.
fn Store.gather_in_cleared_start(edit self, file: u32, index: Int, size: Size) {
  proved require @has_sound_parts() and @is_balanced() and @is_ready(file)
  proved require size == @ledger.count(file, index) and 0 < size < @space.region_blocks
  claim before Space.break_whole_region(allocator, _) { not allocator.has_room() }
  claim @extends(old self, file, index, 0) and @space.keeps_whole_regions(old @space)
  claim @runs_in(file, index).size == 1

  whole = @space.whole_regions()
  saved = @lift_chunk(file, index)

  // A region that the chunk had to itself is already empty, and is the next to be handed out.
  run = if @space.whole_regions() > whole {
    @keep_start_of(@space.take_large() else panic("a region is whole"), size)
  } else {
    @take_cleared_start(size)
  }

  prove @follows(old self)
    and @keeps_chunks_but(old self, file, index)
    and @ledger.count(file, index) == 0
  prove @space.keeps_whole_regions(old @space)
  @put_back(saved, run.start)
  prove @keeps_chunks_but(old self, file, index)
  @push_run(file, index, run)
  prove @keeps_chunks_but(old self, file, index)
  prove every i in 0..size { @ledger.block(file, index, i) == run.start + i }
  prove @keeps_data(old self, file, index, size)
}

// Turns a region that has just been cleared into a small allocation and a hole.
fn Store.keep_start_of(edit self, region: Int, size: Size) -> Run {
  proved require @has_sound_parts() and 0 < size < @space.region_blocks
  proved require could_be_region(region, @space.region_blocks)
    and @has_spare(:large, region * @space.region_blocks, @space.region_blocks)
  claim @follows(old self) and @space.keeps_whole_regions(old @space)
  claim result.start == region * @space.region_blocks and result.size == size
  claim is_in_one_region(result.start, size, @space.region_blocks)
    and @has_spare(:small, result.start, size)

  cleared = @space.make_small(region)
  @space.release_small(Run { start: cleared.start + size, size: cleared.size - size })
  Run { start: cleared.start, size }
}
