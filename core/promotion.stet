// Gives a full chunk a region of its own, which makes it large.

part of store

// Promotes the full chunks that are small, because they were cut from a head or because they filled
// up while every broken region was pinned.
fn Store.promote_full_chunks(edit self, file: u32) {
  proved require @has_sound_parts() and @is_balanced() and @is_ready(file)
  proved require @has_blocks(file, @blocks_after_head(file))
  claim before Space.break_whole_region(allocator, _) { not allocator.has_room() }
  claim @follows(old self) and @is_balanced() and @keeps_chunks(old self)
  claim if (old self).is_promoted(file) { identical(self, old self) }
  claim (old @space).has_pins() or every index in 0..@full_chunks(file) { @is_large(file, index) }

  proof looks_at_chunk(self, file, 0)
  for index in 0..@files.layout(file).full.size {
    invariant @follows(old self) and @is_balanced() and @keeps_chunks(old self)
    invariant every earlier in 0..index { @is_large(file, earlier) }
    invariant if (old self).is_promoted(file) { identical(self, old self) }

    proof {
      looks_at_chunk(self, file, index)
      ledger.finds_places(@ledger, file, index)
      prove @is_large(file, index) or @space.use_of(@ledger.block(file, index, 0)) == :small
      space.small_blocks_are_in_broken_regions(@space, @ledger.block(file, index, 0))
    }

    if @files.layout(file).full[index] is :small(_) and not @promote(file, index) { return }
  }
}

// Gives a small chunk a region of its own, or returns false if there's none to be had.
fn Store.promote(edit self, file: u32, index: Int) -> Bool {
  spec count = (old @ledger).count(file, index)

  proved require @has_sound_parts() and @is_balanced() and @is_ready(file)
  proved require not @is_large(file, index) and count <= @space.region_blocks
  claim before Space.break_whole_region(allocator, _) { not allocator.has_room() }
  claim if result {
    @extends(old self, file, index, @space.region_blocks - count) and @is_large(file, index)
  } else {
    identical(self, old self) and @space.has_no_region_to_give()
  }

  region = @region_with_chunk(file, index) else return false
  @put_region(file, index, region)
  true
}

// Returns a large region that starts with the bytes of a small chunk, which loses its blocks.
fn Store.region_with_chunk(edit self, file: u32, index: Int) -> Int? {
  proved require @has_sound_parts() and @is_balanced() and @is_ready(file)
  proved require not @is_large(file, index) and @ledger.count(file, index) <= @space.region_blocks
  claim if result is some(region) {
    @has_chunk_in(region, old self, file, index)
  } else {
    identical(self, old self) and @space.has_no_region_to_give()
  }

  if @grow_in_place(file, index) is some(region) { return region }
  region = @space.take_large() else return @cleared_region_with_chunk(file, index)
  @move_runs(file, index, 0, @space.blocks_of(region).start)
  proof spares_held_blocks(old self, self)
  region
}

// Does that without copying, if the chunk starts a region and is alone there.
fn Store.grow_in_place(edit self, file: u32, index: Int) -> Int? {
  proved require @has_sound_parts() and @is_ready(file) and @has_small_blocks(file, index)
  claim if result is some(region) {
    start = region * @space.region_blocks
    count = (old @ledger).count(file, index)
    @follows(old self)
      and could_be_region(region, @space.region_blocks)
      and count <= @space.region_blocks
      and @ledger.dropped(old @ledger, file, index, 0)
      and @space.differs_by(old @space, :large, start, @space.region_blocks)
      and @space.uses_holes(old @space, @space.region_blocks - count)
      and (old @space).is_all(:free, start + count, @space.region_blocks - count)
      and (every i in 0..count { (old @ledger).block(file, index, i) == start + i })
      and every block: Int {
        (old @ledger).is_in(block, file, index, 0) == (start <= block < start + count)
      }
  } else {
    identical(self, old self)
  }

  proof looks_at_chunk(self, file, index)
  only = @files.layout(file).runs_of(index).only() else return none
  proof looks_at_run(self, file, index, 0)
  proof ledger.finds_places(@ledger, file, index)
  region = try @space.grow_to_large(run_of(only))
  _ = @take_runs(file, index, 0)
  region
}

// A full chunk that missed its promotion may just have come together in another region.
fn Store.promote_if_together(
  edit self,
  file: u32,
  index: Int,
  cleared: ProofOnly<Int>,
  size: ProofOnly<Int>,
) {
  proved require @has_sound_parts() and @is_ready(file) and @is_clearing(cleared, size)
  proved require @is_out_of(file, index, cleared, size)
  claim @follows(old self) and @keeps_chunks(old self) and @is_clearing(cleared, size)
  claim @space.uses_holes(old @space, 0)
  claim every block: Int {
    (@ledger.place_of(block) is none) == ((old @ledger).place_of(block) is none)
  }

  proof looks_at_chunk(self, file, index)
  if @files.layout(file).full.get(index) is some(:small(runs))
      and runs.only()?.size == @space.region_blocks {
    region = @grow_in_place(file, index) else panic("the run fills its region")
    @put_region(file, index, region)
  }
}
