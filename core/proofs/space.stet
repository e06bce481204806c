// What the allocator's records mean, and the lemmas that its proofs use.

part of space

// Every record agrees with the others.
pub spec fn Space.is_valid(self) -> Bool {
  opaque

  @has_valid_holes()
    and @has_valid_movable()
    and @has_valid_whole()
    and (every region in 0..@regions.size { @has_true_count(region) })
    and @has_joined_holes()
}

spec fn Space.has_valid_holes(self) -> Bool {
  opaque

  @hole_at.size == @regions.size * @region_blocks
    and @labels.size == @hole_at.size
    and @hole_at.size <= max_blocks
    and @hole_blocks == in_holes(@hole_at, 0, @hole_at.size)
    and (every number: Int {
      if @holes_by_size.key_of(number) >= 0 { @is_recorded(number) }
    })
    and (every block, number in @hole_at {
      if number >= 0 {
        @holes_by_size.key_of(number) >= 0
          and @holes.get(number) is some(hole)
          and hole.start <= block < hole.start + hole.size
      }
    })
    and (every block, number in @hole_at {
      @hole_edges.is_marked(block)
        == (@holes.get(number) is some(hole)
          and (block == hole.start or block == hole.start + hole.size - 1))
    })
    and (every number in @vacant_holes {
      number < @holes.size and @holes_by_size.key_of(number) == -1
    })
    and (every j, later in @vacant_holes {
      every i in 0..j { @vacant_holes[i] != later }
    })
}

spec fn Space.is_recorded(self, number: Int) -> Bool {
  @holes.get(number) is some(hole)
    and hole.size == @holes_by_size.key_of(number)
    and is_in_one_region(hole.start, hole.size, @region_blocks)
    and hole.start + hole.size <= @hole_at.size
    and @labels.get(hole.start) is some(first)
    and first == number
    and @labels.get(hole.start + hole.size - 1) is some(last)
    and last == number
    and every block in hole.start..hole.start + hole.size { @hole_at[block] == number }
}

spec fn Space.has_valid_movable(self) -> Bool {
  every region: Int {
    @movable.key_of(region)
      == if @regions.get(region) is some(state) and state.is_movable() {
        state.live_blocks
      } else {
        -1
      }
  }
}

spec fn Space.has_valid_whole(self) -> Bool {
  (every region in @whole { @is_whole(region) })
    and @regions_ever_used >= 0
    and (every region in @regions_ever_used..@regions.size { @is_whole(region) })
    and (every region in 0..@regions.size {
      if @is_whole(region) { @whole.has(region) }
    })
    and every j, later in @whole {
      every i in 0..j { @whole[i] != later }
    }
}

spec fn Space.has_true_count(self, region: Int) -> Bool {
  @regions.get(region) is some(state)
    and if state.is_broken {
      state.live_blocks > 0 and state.live_blocks + @holes_in(region) == @region_blocks
    } else {
      (state.live_blocks == 0 or state.live_blocks == @region_blocks) and @holes_in(region) == 0
    }
}

// No two holes of a region touch.
spec fn Space.has_joined_holes(self) -> Bool {
  every block in 1..@hole_at.size {
    if @hole_at[block - 1] >= 0
        and @hole_at[block] >= 0
        and @hole_at[block - 1] != @hole_at[block] {
      region_at(block - 1, @region_blocks) != region_at(block, @region_blocks)
    }
  }
}

spec fn Space.holes_in(self, region: Int) -> Int {
  in_holes(@hole_at, region * @region_blocks, (region + 1) * @region_blocks)
}

spec fn Space.is_in_hole(self, block: Int) -> Bool { (@hole_at.get(block) else -1) >= 0 }

spec fn filled(numbers: [Int], from: Int, to: Int, number: Int) -> [Int] {
  opaque

  claim result.size == numbers.size
  claim every i in 0..numbers.size {
    result[i] == if from <= i < to { number } else { numbers[i] }
  }

  range_list(0, numbers.size).map(i => if from <= i < to { number } else { numbers[i] })
}

spec fn in_holes(hole_at: [Int], from: Int, to: Int) -> Int {
  opaque

  claim 0 <= result <= max(to - from, 0)
  decreases max(to - from, 0)

  if to <= from { return 0 }
  in_holes(hole_at, from, to - 1) + if (hole_at.get(to - 1) else -1) >= 0 { 1 } else { 0 }
}

proof fn counts_none_or_all(hole_at: [Int], from: Int, to: Int) {
  require from <= to
  claim (in_holes(hole_at, from, to) == 0)
    == every block in from..to { (hole_at.get(block) else -1) < 0 }
  claim (in_holes(hole_at, from, to) == to - from)
    == every block in from..to { (hole_at.get(block) else -1) >= 0 }
  decreases to - from

  if from < to { counts_none_or_all(hole_at, from, to - 1) }
}

proof fn counts_add_up(hole_at: [Int], from: Int, middle: Int, to: Int) {
  require from <= middle <= to
  claim in_holes(hole_at, from, to)
    == in_holes(hole_at, from, middle) + in_holes(hole_at, middle, to)
  decreases to - from

  if middle < to { counts_add_up(hole_at, from, middle, to - 1) }
}

// `more` has a hole at `start..end`, and is otherwise like `fewer`.
proof fn counts_a_hole(fewer: [Int], more: [Int], start: Int, end: Int, from: Int, to: Int) {
  require fewer.size == more.size and 0 <= start <= end <= more.size and from <= to
  require every block in 0..more.size {
    if start <= block < end {
      fewer[block] < 0 and more[block] >= 0
    } else {
      fewer[block] == more[block]
    }
  }

  claim in_holes(more, from, to)
    == in_holes(fewer, from, to) + max(min(end, to) - max(start, from), 0)
  decreases to - from

  if from < to { counts_a_hole(fewer, more, start, end, from, to - 1) }
}

proof fn counts_a_hole_in_its_region(
  fewer: [Int],
  more: [Int],
  start: Int,
  size: Int,
  width: Int,
  region: Int,
) {
  require fewer.size == more.size
    and start + size <= more.size
    and is_in_one_region(start, size, width)
  require every block in 0..more.size {
    if start <= block < start + size {
      fewer[block] < 0 and more[block] >= 0
    } else {
      fewer[block] == more[block]
    }
  }

  claim in_holes(more, region * width, (region + 1) * width)
    == in_holes(fewer, region * width, (region + 1) * width)
      + if region == region_at(start, width) { size } else { 0 }

  counts_a_hole(fewer, more, start, start + size, region * width, (region + 1) * width)
}

// Only broken regions have holes.
proof fn holes_are_in_broken_regions(space: Space) {
  require space.is_valid()
  claim every block: Int {
    if space.is_in_hole(block) { space.is_broken(region_at(block, space.region_blocks)) }
  }

  prove every block in 0..space.hole_at.size {
    if space.is_in_hole(block) { space.is_broken(region_at(block, space.region_blocks)) }
  } by {
    region = region_at(block, space.region_blocks)
    prove space.has_true_count(region)
    counts_none_or_all(
      space.hole_at,
      region * space.region_blocks,
      (region + 1) * space.region_blocks,
    )
  }
}

// The count of the holes' blocks is 0 exactly when no broken region has room.
pub proof fn counts_the_room(space: Space) {
  require space.is_valid()
  claim space.hole_blocks >= 0 and space.has_room() == (space.hole_blocks > 0)
  claim every block: Int { space.is_room(block) == space.is_in_hole(block) }

  holes_are_in_broken_regions(space)
  counts_none_or_all(space.hole_at, 0, space.hole_at.size)
}

// A broken region's count is the number of its blocks that are in use.
proof fn counts_the_live_blocks(space: Space, region: Int) {
  require space.is_valid() and space.is_broken(region)
  claim space.regions[region].live_blocks == space.live_blocks(region)

  counts_live_blocks_up_to(space, region, (region + 1) * space.region_blocks)
}

proof fn counts_live_blocks_up_to(space: Space, region: Int, to: Int) {
  spec from = region * space.region_blocks

  require space.is_broken(region) and from <= to <= from + space.region_blocks

  claim range_list(from, to).count(block => space.use_of(block) != :free)
      + in_holes(space.hole_at, from, to)
    == to - from

  decreases to - from

  if from < to { counts_live_blocks_up_to(space, region, to - 1) }
}

pub proof fn bounds_of_region(region: Int, width: Int) {
  require region >= 0 and width > 0
  claim every block: Int {
    (region_at(block, width) == region) == (region * width <= block < region * width + width)
  }
}

// What's known of a region that's about to change.
proof fn looks_at_region(space: Space, region: Int) {
  spec start = region * space.region_blocks
  spec end = start + space.region_blocks

  require space.is_valid() and 0 <= region < space.regions.size

  claim 0 <= start and end <= space.hole_at.size and space.regions.size <= max_blocks
  claim every block: Int {
    (region_at(block, space.region_blocks) == region) == (start <= block < end)
  }

  claim space.has_true_count(region)
  claim every block in start..end {
    if space.is_broken(region) {
      space.use_of(block) == if space.hole_at[block] >= 0 { :free } else { :small }
    } else {
      space.hole_at[block] < 0
        and space.use_of(block) == if space.is_whole(region) { :free } else { :large }
    }
  }

  holes_are_in_broken_regions(space)
}

// A change that stays inside one region has only that region's records to keep in order.
proof fn changes_one_region(before: Space, after: Space, region: Int) {
  spec start = region * before.region_blocks
  spec end = start + before.region_blocks

  require before.is_valid() and 0 <= region < before.regions.size
  require after.region_blocks == before.region_blocks and after.regions.size == before.regions.size
  require after.hole_at.size == before.hole_at.size
  require after.has_valid_holes()
  require after.has_valid_movable()
  require after.has_valid_whole()
  require after.has_true_count(region)
  require every other in 0..after.regions.size {
    other == region
      or (after.regions[other] == before.regions[other]
        and after.holes_in(other) == before.holes_in(other))
  }

  require every block in 0..after.hole_at.size {
    start <= block < end or after.hole_at[block] == before.hole_at[block]
  }

  require every block in 1..after.hole_at.size {
    if start < block < end and after.hole_at[block - 1] >= 0 and after.hole_at[block] >= 0 {
      after.hole_at[block - 1] == after.hole_at[block]
    }
  }

  claim after.is_valid()
  claim every block: Int {
    start <= block < end or after.use_of(block) == before.use_of(block)
  }
}

// If a region's live blocks all come before `from`, the rest of it is one hole.
proof fn is_one_hole(space: Space, region: Int, from: Int) {
  spec start = region * space.region_blocks
  spec end = start + space.region_blocks

  require space.is_valid() and space.is_broken(region) and start < from <= end
  require space.regions[region].live_blocks == from - start
    and space.is_all(:small, start, from - start)

  claim if from < end {
    space.labels.get(from) is some(number)
      and space.holes_by_size.key_of(number) == end - from
      and space.holes.get(number) is some(hole)
      and hole.start == from
  }

  looks_at_region(space, region)
  counts_add_up(space.hole_at, start, from, end)
  counts_none_or_all(space.hole_at, start, from)
  counts_none_or_all(space.hole_at, from, end)
  if from < end {
    prove every block in from..end { space.hole_at[block] >= 0 }
    prove every block in from..end { space.hole_at[block] == space.hole_at[from] }
    prove space.is_recorded(space.hole_at[from])
  }
}

// Next to a live block, an edge's label gives the whole of the hole that's there.
proof fn finds_hole_beside(space: Space, region: Int, block: Int, live: Int) {
  spec start = region * space.region_blocks
  spec end = start + space.region_blocks

  require space.is_valid() and space.is_broken(region) and (block == live - 1 or block == live + 1)
  require start <= live < end and not space.is_in_hole(live)

  claim if start <= block < end { space.hole_edges.is_marked(block) == space.is_in_hole(block) }
  claim if start <= block < end and space.is_in_hole(block) {
    space.labels.get(block) is some(number)
      and space.hole_at.get(block) == Int(number)
      and space.holes.get(number) is some(hole)
      and space.holes_by_size.key_of(number) == hole.size
      and start <= hole.start
      and hole.start + hole.size <= end
      and block == (if block < live { hole.start + hole.size - 1 } else { hole.start })
      and (hole.start == start or not space.is_in_hole(hole.start - 1))
      and (hole.start + hole.size == end or not space.is_in_hole(hole.start + hole.size))
  }

  if start <= block < end and space.is_in_hole(block) {
    number = space.hole_at[block]
    prove space.is_recorded(number)
    prove region_at(space.holes[number].start, space.region_blocks) == region
  }
}

// Bounds the count when `start..end` has no hole, and the blocks on either side of it have none.
proof fn counts_all_but_a_stretch(hole_at: [Int], from: Int, to: Int, start: Int, end: Int) {
  require 0 <= from <= start <= end <= to <= hole_at.size
  require every block in start..end { hole_at[block] < 0 }
  require (start == from or hole_at[start - 1] < 0) and (end == to or hole_at[end] < 0)
  claim if end - start == to - from {
    in_holes(hole_at, from, to) == 0
  } else {
    in_holes(hole_at, from, to) + end - start < to - from
  }
}

// In a search along a region, the first edge is the start of a hole.
proof fn finds_next_hole(space: Space, region: Int, block: Int) {
  spec start = region * space.region_blocks
  spec end = start + space.region_blocks

  require space.has_valid_holes() and 0 <= region and start <= block <= end <= space.hole_at.size
  require block == start or not space.is_in_hole(block - 1)

  claim if block < end { space.hole_edges.is_marked(block) == space.is_in_hole(block) }
  claim if block < end and space.is_in_hole(block) {
    space.labels.get(block) is some(number)
      and space.holes.get(number) is some(hole)
      and space.holes_by_size.key_of(number) == hole.size
      and hole.start == block
      and block + hole.size <= end
      and region_at(block, space.region_blocks) == region
  }

  if block < end and space.is_in_hole(block) {
    number = space.hole_at[block]
    prove space.is_recorded(number)
  }
}

// The regions that were whole are at the bottom of the stack, and so are still whole.
pub proof fn keeps_stacked_regions(space: Space, before: Space) {
  require space.is_valid() and before.is_valid() and space.stacks_on(before)
  claim space.keeps_whole_regions(before)
}

pub proof fn unused_regions_are_free(space: Space) {
  require space.is_valid()
  claim space.regions_ever_used >= 0
  claim every block: Int {
    if space.use_of(block) != :free { 0 <= block < space.regions_ever_used * space.region_blocks }
  }
}

pub proof fn small_blocks_are_in_broken_regions(space: Space, block: Int) {
  require space.is_valid()
  claim if space.use_of(block) == :small {
    space.is_broken(region_at(block, space.region_blocks)) and not space.is_all_large()
  }
}

pub proof fn used_blocks_are_in_the_volume(space: Space, block: Int) {
  require space.is_valid()
  claim space.region_count() * space.region_blocks <= max_blocks
  claim if space.use_of(block) != :free { 0 <= block < space.region_count() * space.region_blocks }
}
