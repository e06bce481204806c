// Puts a file's remainder in one piece, for a plain pin.

part of store

// Moves a file's tail into one run, if there's a hole for it or a region is movable. Left
// scattered, the remainders of a few pinned files can pin every broken region.
//
// The branches are the four ways in NOTES.md, in order. This is a small allocation, so none of them
// takes a region that was whole.
fn Store.gather_remainder(edit self, file: u32) {
  proved require @has_sound_parts() and @is_balanced() and @is_ready(file)
  proved require @has_blocks(file, @blocks_after_head(file))
  claim before Space.break_whole_region(allocator, _) { not allocator.has_room() }
  claim @follows(old self) and @is_balanced() and @keeps_chunks(old self)
  claim @space.keeps_whole_regions(old @space)
  claim @is_gathered(file)
    or ((old @space).has_pins() and every region: Int { not (old @space).is_movable(region) })

  proof looks_at_chunk(self, file, @full_chunks(file))
  index = @files.layout(file).full.size
  if @files.layout(file).tail.count() <= 1 { return }
  proof looks_at_run(self, file, index, 0)
  size = @files.layout(file).tail.blocks()
  proof space.small_blocks_are_in_broken_regions(@space, @runs_in(file, index)[0].start)
  proof has_no_later_chunks(self, file)
  has_hole = size <= @space.largest_hole()
  if not has_hole and not @space.has_movable_region() { return }

  if has_hole {
    @move_tail(file, index, 0, @space.take_small(size))
  } else if @space.hole_blocks >= @space.region_blocks {
    @gather_in_cleared_region(file, index, size)
  } else if @space.hole_blocks + size >= @space.region_blocks {
    @lift_and_gather_in_cleared_region(file, index, size)
  } else {
    @lift_and_gather_in_cleared_start(file, index, size)
  }
}

// Clears the cheapest region, and moves a small chunk of `size` blocks to its start.
fn Store.gather_in_cleared_region(edit self, file: u32, index: Int, size: Size) {
  proved require @has_sound_parts() and @is_balanced() and @is_ready(file)
  proved require size == @ledger.count(file, index) and 0 < size < @space.region_blocks
  proved require index == @full_chunks(file)
  claim before Space.break_whole_region(allocator, _) { not allocator.has_room() }
  claim @extends(old self, file, index, 0) and @space.keeps_whole_regions(old @space)
  claim @runs_in(file, index).size == 1

  region = @take_cleared_region() else panic("a region is movable, and the holes add up to one")
  run = @keep_start_of(region, size)
  proof has_no_later_chunks(self, file)
  @move_tail(file, index, 0, run)
}

// Does the same when the holes are too few to clear a region only because the chunk is in them.
fn Store.lift_and_gather_in_cleared_region(edit self, file: u32, index: Int, size: Size) {
  proved require @has_sound_parts() and @is_balanced() and @is_ready(file)
  proved require size == @ledger.count(file, index) and 0 < size < @space.region_blocks
  claim before Space.break_whole_region(allocator, _) { not allocator.has_room() }
  claim @extends(old self, file, index, 0) and @space.keeps_whole_regions(old @space)
  claim @runs_in(file, index).size == 1

  region = @cleared_region_with_chunk(file, index) else panic("a region is movable")
  run = @keep_start_of(region, size)
  @push_run(file, index, run)
  prove @keeps_data(old self, file, index, size)
}

// Puts a small chunk of `size` blocks at the start of the cheapest region, without emptying that.
// The blocks that it leaves are always enough for the ones that it pushes out.
fn Store.lift_and_gather_in_cleared_start(edit self, file: u32, index: Int, size: Size) {
  proved require @has_sound_parts() and @is_balanced() and @is_ready(file)
  proved require size == @ledger.count(file, index) and 0 < size < @space.region_blocks
  claim before Space.break_whole_region(allocator, _) { not allocator.has_room() }
  claim @extends(old self, file, index, 0) and @space.keeps_whole_regions(old @space)
  claim @runs_in(file, index).size == 1

  lifted = @lift_chunk(file, index)
  run = if lifted.has_emptied_region {
    @keep_start_of(@space.take_large() else panic("a region is whole"), size)
  } else {
    @take_cleared_start(size)
  }

  prove @follows(old self)
    and @keeps_chunks_but(old self, file, index)
    and @ledger.count(file, index) == 0

  // Either way, the run isn't in a region that was whole before the chunk was lifted.
  prove @space.keeps_whole_regions(old @space)
  @put_back(lifted.bytes, run.start)
  prove @keeps_chunks_but(old self, file, index)
  @push_run(file, index, run)
  prove @keeps_chunks_but(old self, file, index)
  prove @keeps_data(old self, file, index, size)
}

// Turns a region that has just been cleared into a small allocation and a hole.
fn Store.keep_start_of(edit self, region: Int, size: Size) -> Run {
  proved require @has_sound_parts() and 0 < size < @space.region_blocks
  proved require could_be_region(region, @space.region_blocks)
    and @has_spare(:large, region * @space.region_blocks, @space.region_blocks)
  claim @follows(old self) and @space.keeps_whole_regions(old @space)
  claim result.start == region * @space.region_blocks and result.size == size
  claim is_in_one_region(result.start, size, @space.region_blocks)
    and @has_spare(:small, result.start, size)

  cleared = @space.make_small(region)
  @space.release_small(Run { start: cleared.start + size, size: cleared.size - size })
  Run { start: cleared.start, size }
}
