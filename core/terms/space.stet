// The terms that the allocator's claims are stated in.

part of space

pub spec fn region_at(block: Int, region_blocks: Int) -> Int {
  if block < 0 or region_blocks <= 0 { -1 } else { block / region_blocks }
}

pub spec fn is_in_one_region(start: Int, size: Int, region_blocks: Int) -> Bool {
  start >= 0
    and size > 0
    and region_blocks > 0
    and could_be_region(region_at(start, region_blocks), region_blocks)
    and start + size <= (region_at(start, region_blocks) + 1) * region_blocks
}

pub spec fn could_be_region(region: Int, region_blocks: Int) -> Bool {
  region >= 0 and (region + 1) * region_blocks <= max_blocks
}

pub spec fn Space.region_count(self) -> Int { @regions.size }

// Says what a block has been handed out as. One that's outside the volume counts as free.
pub spec fn Space.use_of(self, block: Int) -> Use {
  opaque

  region = region_at(block, @region_blocks)
  if @is_broken(region) {
    return if @is_in_hole(block) { :free } else { :small }
  }

  if @regions.get(region) is some(state) and state.live_blocks > 0 { :large } else { :free }
}

// Counts the blocks in holes and in whole regions.
pub spec fn Space.free_count(self) -> Int { @hole_blocks + @whole.size * @region_blocks }

pub spec fn Space.is_whole(self, region: Int) -> Bool {
  @regions.get(region) is some(state) and not state.is_broken and state.live_blocks == 0
}

pub spec fn Space.is_broken(self, region: Int) -> Bool {
  @regions.get(region) is some(state) and state.is_broken
}

pub spec fn Space.is_movable(self, region: Int) -> Bool {
  @regions.get(region) is some(state) and state.is_broken and state.pinned_runs == 0
}

pub spec fn Space.has_pins(self) -> Bool {
  any state in @regions { state.pinned_runs > 0 }
}

// Is this a free block in a broken region?
pub spec fn Space.is_room(self, block: Int) -> Bool {
  @is_broken(region_at(block, @region_blocks)) and @use_of(block) == :free
}

// Does the block start a region, or follow one that's live?
pub spec fn Space.is_clean_start(self, block: Int) -> Bool {
  block % @region_blocks == 0 or @use_of(block - 1) != :free
}

pub spec fn Space.has_room(self) -> Bool {
  any block: Int { @is_room(block) }
}

pub spec fn Space.has_hole_of(self, size: Int) -> Bool {
  any number: Int { @holes_by_size.key_of(number) >= size }
}

pub spec fn Space.is_all_large(self) -> Bool {
  every region: Int { not @is_whole(region) and not @is_broken(region) }
}

pub spec fn Space.live_blocks(self, region: Int) -> Int {
  opaque

  range_list(region * @region_blocks, (region + 1) * @region_blocks)
    .count(block => @use_of(block) != :free)
}

// The other regions' holes have to hold what's moved out.
pub spec fn Space.can_clear(self) -> Bool {
  @hole_blocks >= @region_blocks and any region: Int { @is_movable(region) }
}

pub spec fn Space.is_cheapest_to_clear(self, region: Int) -> Bool {
  @is_movable(region) and every other: Int {
    if @is_movable(other) { @live_blocks(region) <= @live_blocks(other) }
  }
}

pub spec fn count_of(flags: [Bool]) -> Int { flags.count(flag => flag) }

// Are all of these blocks put to this use?
pub spec fn Space.is_all(self, use: Use, start: Int, size: Int) -> Bool {
  every block in start..start + size { @use_of(block) == use }
}

// Is it like `before`, but with these blocks put to this use?
pub spec fn Space.differs_by(self, before: Space, use: Use, start: Int, size: Int) -> Bool {
  every block: Int {
    @use_of(block) == if start <= block < start + size { use } else { before.use_of(block) }
  }
}

// Is it like `before`, but with these free blocks handed out as a small allocation?
pub spec fn Space.took(self, before: Space, run: Run) -> Bool {
  is_in_one_region(run.start, run.size, @region_blocks)
    and before.is_all(:free, run.start, run.size)
    and not before.is_all_large()
    and @differs_by(before, :small, run.start, run.size)
    and @only_fills(before)
    and if before.has_room() {
      @hole_blocks == before.hole_blocks - run.size and @keeps_whole_regions(before)
    }
}

pub spec fn Space.only_fills(self, before: Space) -> Bool {
  every block: Int {
    if before.is_room(block) { @is_room(block) or @use_of(block) == :small }
  }
}

pub spec fn Space.has_no_region_to_give(self) -> Bool {
  every region: Int { not @is_whole(region) and not @is_movable(region) }
}

pub spec fn Space.keeps_whole_regions(self, before: Space) -> Bool {
  every region: Int {
    if before.is_whole(region) { @is_whole(region) }
  }
}

// Will the regions that have become whole since `before` be handed out first?
pub spec fn Space.stacks_on(self, before: Space) -> Bool {
  @whole.size >= before.whole.size and every at, region in before.whole { @whole[at] == region }
}

// If the holes had this many blocks, did they alone give them? If they had too few for up to a
// region's worth, did just the next whole region give the rest?
pub spec fn Space.uses_holes(self, before: Space, count: Int) -> Bool {
  if count <= before.hole_blocks {
    @hole_blocks == before.hole_blocks - count
      and @keeps_whole_regions(before)
      and @whole == before.whole
  } else if 0 <= before.hole_blocks and count <= @region_blocks {
    @hole_blocks == before.hole_blocks + @region_blocks - count
      and @whole.size == before.whole.size - 1
      and before.stacks_on(self)
  }
}

// Is each region that was whole still so, unless all the room in the broken ones has been used?
pub spec fn Space.crowds(self, before: Space) -> Bool {
  @keeps_whole_regions(before) or every block: Int {
    if before.is_room(block) { @use_of(block) == :small }
  }
}

// Does it differ from `before` in nothing but its notes of owners and pinned runs?
pub spec fn Space.is_like(self, before: Space) -> Bool {
  @hole_blocks == before.hole_blocks
    and @whole == before.whole
    and (every block: Int { @use_of(block) == before.use_of(block) })
    and every region: Int {
      @is_whole(region) == before.is_whole(region)
        and @is_broken(region) == before.is_broken(region)
    }
}
