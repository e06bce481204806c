// Keeps track of which blocks are free, and chooses the ones to hand out. It never touches data.
//
// A region is whole (all of it is free), large (all of it was handed out as one) or broken (it
// holds small allocations). A hole is a stretch of free blocks in a broken region.

part proofs/space, terms/space

import ./buckets { Buckets, max_items }
import ./marks { Marks }

pub const max_blocks = max_items

// Consecutive blocks within one region.
pub data Run { start: Int, size: Int }

pub fn Run.end(self) -> Int { @start + @size }

data Hole { start: u32, size: u32 }

type Region { live_blocks: Int = 0, is_broken: Bool = false, pinned_runs: Size = 0 }

fn Region.is_movable(self) -> Bool { @is_broken and @pinned_runs == 0 }

pub type Space {
  pub readonly region_blocks: Int,
  pub readonly hole_blocks: Int,
  // Regions are first handed out in order, so the ones from here on have never held anything.
  pub readonly regions_ever_used: Int = 0,
  pub readonly pinned_regions: Int = 0,
  regions: List<Region>,
  whole: List<Int>,
  // Holes are numbered, so that what's known of them is in a few short lists that stay in the
  // cache.
  holes: List<Hole> = [],
  vacant_holes: List<u32> = [],
  holes_by_size: Buckets,
  // Each hole's first and last blocks.
  hole_edges: Marks,
  // A hole's number is at its first and last blocks, and a small allocation's owner is at its
  // first. The rest are out of date.
  labels: List<u32>,
  // The regions that could be cleared, filed under their live blocks.
  movable: Buckets,
  // The number of the hole that each block is in, or -1.
  hole_at: ProofOnly<List<Int>>,
} where region_blocks > 0
  claim every pub method { @is_valid() and @region_count() == (old self).region_count() }
  // No call breaks a whole region while a broken one has room.
  claim every pub method {
    every region: Int {
      if (old self).is_whole(region) and @is_broken(region) { not (old self).has_room() }
    }
  }
  claim every pub method except [change_pinned_runs] {
    if not (old self).has_pins() { not @has_pins() }
  }

pub type Use = free | small | large

pub fn Space.new(region_count: Size, region_blocks: Size) -> Space {
  require region_blocks > 0
  proved require region_count * region_blocks <= max_blocks
  claim result.is_valid()
    and result.region_count() == region_count
    and result.region_blocks == region_blocks
  claim every block: Int { result.use_of(block) == :free }

  spec hole_at = range_list(0, region_count * region_blocks).map(_ => -1)
  proof counts_none_or_all(hole_at, 0, hole_at.size)
  prove every region in 0..region_count {
    in_holes(hole_at, region * region_blocks, (region + 1) * region_blocks) == 0
  } by {
    counts_none_or_all(hole_at, region * region_blocks, (region + 1) * region_blocks)
  }

  block_count = region_count * region_blocks
  Space {
    region_blocks,
    hole_blocks: 0,
    regions: List.filled(region_count, Region {}),
    whole: List.filled_by(region_count, i => region_count - 1 - i),
    holes_by_size: Buckets.new(region_blocks),
    hole_edges: Marks.new(block_count),
    labels: List.filled(block_count, u32(0)),
    movable: Buckets.new(region_blocks),
    hole_at: proof_only(hole_at),
  }
}

pub fn Space.whole_regions(self) -> Int { @whole.size }

pub fn Space.free_blocks(self) -> Int { @hole_blocks + @whole.size * @region_blocks }

pub fn Space.region_of(self, block: Int) -> Int { block / @region_blocks }

pub fn Space.blocks_of(self, region: Int) -> Run {
  Run { start: region * @region_blocks, size: @region_blocks }
}

// Notes who has the small allocation that starts at this block, until it's released.
pub fn Space.set_owner(edit self, start: Int, owner: u32) {
  proved require @is_valid() and @use_of(start) != :free
  claim @is_like(old self)

  proof holes_are_in_broken_regions(self)
  @labels[start] = owner
}

pub fn Space.owner_of(self, start: Int) -> u32 { @labels[start] }

// Hands out the region that became whole last, if there is one.
pub fn Space.take_large(edit self) -> Int? {
  proved require @is_valid()
  claim every earlier: Space {
    if earlier.is_valid()
        and (old self).stacks_on(earlier)
        and old @whole.size > earlier.whole.size {
      @keeps_whole_regions(earlier)
    }
  }

  claim if result is some(region) {
    (old self).is_whole(region)
      and could_be_region(region, @region_blocks)
      and (old self).is_all(:free, region * @region_blocks, @region_blocks)
      and @differs_by(old self, :large, region * @region_blocks, @region_blocks)
  } else {
    identical(self, old self) and every region: Int { not @is_whole(region) }
  }

  region = try @pop_whole()
  @regions[region].live_blocks = @region_blocks
  region
}

pub fn Space.release_large(edit self, region: Int) {
  proved require @is_valid() and @use_of(region * @region_blocks) == :large
  claim @differs_by(old self, :free, region * @region_blocks, @region_blocks)
  claim @is_whole(region) and @keeps_whole_regions(old self)

  @regions[region].live_blocks = 0
  @whole.push(region)
}

// If `run` starts a region and is all that's live there, this hands out the rest of the region, so
// that it's large.
pub fn Space.grow_to_large(edit self, run: Run) -> Int? {
  proved require @is_valid() and is_in_one_region(run.start, run.size, @region_blocks)
  proved require @is_all(:small, run.start, run.size)
  claim if result is some(region) {
    could_be_region(region, @region_blocks)
      and run.start == region * @region_blocks
      and (old self).is_all(:free, run.start + run.size, @region_blocks - run.size)
      and @differs_by(old self, :large, run.start, @region_blocks)
      and @keeps_whole_regions(old self)
      and @hole_blocks == old @hole_blocks - (@region_blocks - run.size)
  } else {
    identical(self, old self)
  }

  region = @region_of(run.start)
  prove @use_of(run.start) == :small
  proof looks_at_region(self, region)
  if run.start != @blocks_of(region).start or @regions[region].live_blocks != run.size {
    return none
  }

  proof is_one_hole(self, region, run.start + run.size)
  if run.size < @region_blocks { _ = @remove_hole(@labels[run.end()]) }
  @set_region(region, Region { live_blocks: @region_blocks })
  proof changes_one_region(old self, self, region)
  proof looks_at_region(self, region)
  region
}

// Turns a large region into one small allocation, so that part of it can be released.
pub fn Space.make_small(edit self, region: Int) -> Run {
  proved require @is_valid() and @use_of(region * @region_blocks) == :large
  claim result.start == region * @region_blocks and result.size == @region_blocks
  claim @differs_by(old self, :small, result.start, result.size) and @keeps_whole_regions(old self)

  proof looks_at_region(self, region)
  @set_region(region, Region { live_blocks: @region_blocks, is_broken: true })
  proof changes_one_region(old self, self, region)
  proof looks_at_region(self, region)
  @blocks_of(region)
}

// Hands out `size` blocks from the smallest hole that has room for `spare` more. If none has, it
// hands out as many as it can from the largest hole, and the caller asks again for the rest.
pub fn Space.take_small(edit self, size: Size, spare: Size = 0) -> Run {
  require size > 0
  proved require @is_valid()
  claim before Space.break_whole_region(allocator, _) { not allocator.has_room() }
  claim if old @hole_blocks > 0 { @whole == old @whole }
  claim @took(old self, result) and result.size <= size and @uses_holes(old self, result.size)
  claim if (old self).has_hole_of(size) { result.size == size }

  proof counts_the_room(self)
  if @hole_blocks == 0 { return @break_whole_region(size) }
  hole = @holes_by_size.lowest_from(size + spare)
    else @holes_by_size.highest()
    else panic("hole_blocks counts the holes")
  @take_from_hole(hole, size)
}

// Does what `take_small` would, unless that would take fewer than `size` blocks from a hole.
pub fn Space.take_unsplit(edit self, size: Size) -> Run? {
  require 0 < size <= @region_blocks
  proved require @is_valid()
  claim if old @hole_blocks > 0 { @whole == old @whole }
  claim if result is some(run) {
    @took(old self, run) and run.size == size
  } else {
    identical(self, old self)
  }

  proof counts_the_room(self)
  if @hole_blocks == 0 { return @break_whole_region(size) }
  @take_from_hole(try @holes_by_size.lowest_from(size), size)
}

// Hands out up to `size` of the blocks that follow `run` in its region, if they're free.
pub fn Space.take_after(edit self, run: Run, size: Size) -> Run? {
  require size > 0
  proved require @is_valid()
  claim if result is some(next) {
    @took(old self, next) and next.size <= size and (old self).has_room()
  } else {
    identical(self, old self)
  }

  if run.end() % @region_blocks == 0 or not @hole_edges.has(run.end()) { return none }
  @take_from_hole(@labels[run.end()], size)
}

// Returns 0 if there are no holes.
pub fn Space.largest_hole(self) -> Int {
  proved require @is_valid()
  claim 0 <= result <= @region_blocks
  claim every size in 1..=result { @has_room() and @has_hole_of(size) }

  proof counts_the_room(self)
  @holes[@holes_by_size.highest() else return 0].size
}

// Frees some or all of a small allocation. A region that's left empty is whole again.
pub fn Space.release_small(edit self, run: Run) {
  proved require @is_valid() and is_in_one_region(run.start, run.size, @region_blocks)
  proved require @is_all(:small, run.start, run.size)
  claim @differs_by(old self, :free, run.start, run.size) and @keeps_whole_regions(old self)
  claim @stacks_on(old self)

  region = @region_of(run.start)
  proof looks_at_region(self, region)
  bounds = @blocks_of(region)
  var start = run.start, end = run.end()
  proof finds_hole_beside(self, region, run.start - 1, run.start)
  proof finds_hole_beside(self, region, run.start + run.size, run.start + run.size - 1)
  if start > bounds.start and @hole_edges.has(start - 1) {
    start -= @remove_hole(@labels[start - 1]).size
  }

  if end < bounds.end() and @hole_edges.has(end) { end += @remove_hole(@labels[end]).size }

  prove bounds.start <= start <= run.start
    and run.start + run.size <= end <= bounds.start + bounds.size
  prove every block in 0..@hole_at.size {
    @hole_at[block] == if start <= block < end { -1 } else { (old @hole_at)[block] }
      or (run.start <= block < run.start + run.size and @hole_at[block] < 0)
  }

  prove every block in start..end {
    run.start <= block < run.start + run.size or (old @hole_at)[block] >= 0
  }

  prove @holes_in(region) == (old self).holes_in(region) - (end - start - run.size)
  proof counts_all_but_a_stretch(@hole_at, bounds.start, bounds.start + bounds.size, start, end)
  if end - start == @region_blocks {
    @set_region(region, Region {})
    @whole.push(region)
  } else {
    @add_hole(start, end - start)
    @count_live(region, -run.size)
  }

  proof changes_one_region(old self, self, region)
  proof looks_at_region(self, region)
}

// A region isn't cleared while it has a pinned run.
pub fn Space.change_pinned_runs(edit self, region: Int, change: Int) {
  proved require @is_valid()
  claim @is_like(old self)

  before = @regions[region]
  @set_region(region, Region { ..before, pinned_runs: before.pinned_runs + change })
  if before.pinned_runs == 0 { @pinned_regions += 1 }
  if before.pinned_runs + change == 0 { @pinned_regions -= 1 }
}

pub fn Space.has_movable_region(self) -> Bool {
  proved require @is_valid()
  claim if not result {
    every region: Int { not @is_movable(region) }
  }

  @movable.lowest_from(0) is not none
}

// Is the run at the start of a movable region that would be among the cheapest without it?
pub fn Space.starts_cheapest_region(self, run: Run) -> Bool {
  proved require @is_valid()

  cheapest = @cheapest() else return false
  state = @regions[@region_of(run.start)]
  run.start % @region_blocks == 0
    and state.is_movable()
    and state.live_blocks - run.size <= @regions[cheapest].live_blocks
}

// Hands out the movable region with the fewest live blocks as a large one, and says which of its
// blocks are still live. The caller moves those to holes, and doesn't release them. Returns none
// unless the other regions' holes can hold them.
pub fn Space.take_cheapest(edit self) -> (Int, List<Bool>)? {
  proved require @is_valid()
  claim if result is some((region, _)) {
    (old self).can_clear() and (old self).is_cheapest_to_clear(region)
  }

  claim if result is some((region, is_live)) {
    @differs_by(old self, :large, region * @region_blocks, @region_blocks)
      and @keeps_whole_regions(old self)
      and could_be_region(region, @region_blocks)
      and is_live.size == @region_blocks
      and count_of(is_live) <= @hole_blocks
      and every at, flag in is_live {
        (old self).use_of(region * @region_blocks + at) == if flag { :small } else { :free }
      }
  } else {
    identical(self, old self) and not @can_clear()
  }

  // Whichever region it is, its own holes and its live blocks add up to one region.
  if @hole_blocks < @region_blocks { return none }
  region = try @cheapest()
  bounds = @blocks_of(region)
  proof looks_at_region(self, region)
  spec end = bounds.start + bounds.size
  var is_live = List.filled(@region_blocks, true), block = bounds.start
  while block < bounds.end() {
    invariant every b in 0..@hole_at.size {
      if bounds.start <= b < block { @hole_at[b] < 0 } else { @hole_at[b] == (old @hole_at)[b] }
    }

    // Each hole that's taken out leaves as many fewer blocks to move, so the rest still fit.
    invariant is_live.size == @region_blocks
      and @hole_blocks - count_of(is_live) == old @hole_blocks - @region_blocks
    invariant every at, flag in is_live {
      flag == (bounds.start + at >= block or (old @hole_at)[bounds.start + at] < 0)
    }

    proof finds_next_hole(self, region, block)
    if @hole_edges.has(block) {
      hole = @remove_hole(@labels[block])
      clear_live_flags(edit is_live, block - bounds.start, hole.size)
      block += hole.size
    } else {
      block += 1
    }
  }

  @set_region(region, Region { live_blocks: @region_blocks })
  proof counts_none_or_all(@hole_at, bounds.start, end)
  proof changes_one_region(old self, self, region)
  proof looks_at_region(self, region)
  (region, is_live)
}

// Does the same with just that region's first `size` blocks, which become a small allocation.
// What's live there may move to holes in the rest of the region too.
pub fn Space.take_start_of_cheapest(edit self, size: Size) -> (Int, List<Bool>)? {
  require 0 < size < @region_blocks
  proved require @is_valid()
  claim if result is some((region, is_live)) {
    (old self).is_cheapest_to_clear(region)
      and @differs_by(old self, :small, region * @region_blocks, size)
      and @keeps_whole_regions(old self)
      and could_be_region(region, @region_blocks)
      and is_live.size == size
      and count_of(is_live) <= @hole_blocks
      and every at, flag in is_live {
        (old self).use_of(region * @region_blocks + at) == if flag { :small } else { :free }
      }
  } else {
    identical(self, old self)
  }

  if @hole_blocks < size { return none }
  region = try @cheapest()
  (region, @take_blocks(@blocks_of(region).start, size))
}

// Hands out `size` blocks of a broken region as a small allocation, and says which of them are
// still live. They mustn't start partway through a hole.
pub fn Space.take_blocks(edit self, first: Size, size: Size) -> List<Bool> {
  require 0 < size <= @region_blocks - first % @region_blocks
  require @regions[first / @region_blocks].is_broken
  proved require @is_valid() and @is_clean_start(first)
  claim is_in_one_region(first, size, @region_blocks) and @differs_by(old self, :small, first, size)
  claim @keeps_whole_regions(old self) and @whole == old @whole
  claim result.size == size and @hole_blocks - count_of(result) == old @hole_blocks - size
  claim every at, flag in result {
    (old self).use_of(first + at) == if flag { :small } else { :free }
  }

  spec region = region_at(first, @region_blocks)
  proof looks_at_region(self, region)
  var is_live = List.filled(size, true), at = 0
  while at < size {
    invariant 0 <= at <= size and @differs_by(old self, :small, first, at)

    // Each block that's taken from a hole leaves one fewer to move, so the rest still fit.
    invariant is_live.size == size and @hole_blocks - count_of(is_live) == old @hole_blocks - size
    invariant every i, flag in is_live {
      flag == (i >= at or (old self).use_of(first + i) == :small)
    }

    proof looks_at_region(self, region)
    proof finds_next_hole(self, region, first + at)
    if @hole_edges.has(first + at) {
      taken = @take_from_hole(@labels[first + at], size - at)
      clear_live_flags(edit is_live, at, taken.size)
      at += taken.size
    } else {
      at += 1
    }
  }

  is_live
}

// Returns the movable region with the fewest live blocks.
fn Space.cheapest(self) -> Int? {
  proved require @is_valid()
  claim if result is some(region) {
    @is_cheapest_to_clear(region)
  } else {
    every region: Int { not @is_movable(region) }
  }

  region = try @movable.lowest_from(0)

  // Each movable region is filed under its count, and that count is right.
  prove @is_cheapest_to_clear(region) by {
    counts_the_live_blocks(self, region)

    // So are the counts of the others, and none of those is lower.
    prove every other: Int {
      if @is_movable(other) { @live_blocks(region) <= @live_blocks(other) }
    }
  }

  region
}

// Notes that some of the blocks that are being cleared are no longer live.
pub fn clear_live_flags(edit is_live: [Bool], from: Int, count: Int) {
  proved require from >= 0 and count >= 0 and from + count <= is_live.size
  proved require every at in from..from + count { is_live[at] }
  claim every at, flag in is_live {
    flag == ((old is_live)[at] and not from <= at < from + count)
  }

  claim count_of(is_live) == count_of(old is_live) - count

  is_live[from..from + count].fill(false)
}

fn Space.pop_whole(edit self) -> Int? {
  region = try @whole.pop()
  @regions_ever_used = max(@regions_ever_used, region + 1)
  region
}

fn Space.break_whole_region(edit self, size: Size) -> Run {
  proved require @is_valid() and size > 0 and not @has_room()
  claim @is_valid() and @took(old self, result) and result.size == min(size, @region_blocks)
  claim if not (old self).has_pins() { not @has_pins() }
  claim @regions.size == old @regions.size
  claim @hole_blocks == old @hole_blocks + @region_blocks - result.size
  claim @whole.size == old @whole.size - 1 and (old self).stacks_on(self)

  region = @pop_whole() else panic("the caller has checked that there are free blocks")
  proof looks_at_region(old self, region)
  run = Run { start: @blocks_of(region).start, size: min(size, @region_blocks) }
  @set_region(region, Region { live_blocks: run.size, is_broken: true })
  if run.size < @region_blocks { @add_hole(run.end(), @region_blocks - run.size) }
  proof changes_one_region(old self, self, region)
  proof looks_at_region(self, region)
  run
}

// Takes up to `size` blocks from the front of a hole.
fn Space.take_from_hole(edit self, number: Int, size: Size) -> Run {
  spec hole_size = (old @holes_by_size).key_of(number)

  proved require @is_valid() and size > 0 and hole_size >= 0
  claim @is_valid() and @took(old self, result) and result.size == min(size, hole_size)
  claim if not (old self).has_pins() { not @has_pins() }
  claim @regions.size == old @regions.size and @whole == old @whole
  claim (old @holes).get(number) is some(hole) and result.start == hole.start

  hole = @remove_hole(number)
  run = Run { start: hole.start, size: min(size, hole.size) }
  if run.size < hole.size { @add_hole(run.end(), hole.size - run.size) }
  @count_live(@region_of(run.start), run.size)
  run
}

inline fn Space.add_hole(edit self, start: Int, size: Int) {
  proved require @has_valid_holes() and is_in_one_region(start, size, @region_blocks)
  proved require start + size <= @hole_at.size
  proved require every block in start..start + size { @hole_at[block] < 0 }
  claim @has_valid_holes()
    and @hole_at.size == old @hole_at.size
    and @hole_blocks == old @hole_blocks + size
  claim @labels.get(start) is some(number)
    and @holes.get(number) is some(hole)
    and hole.start == start
    and @holes_by_size.key_of(number) == size
    and every block in 0..@hole_at.size {
      @hole_at[block]
        == if start <= block < start + size { Int(number) } else { (old @hole_at)[block] }
    }

  claim every region in 0..@regions.size {
    @holes_in(region)
      == (old self).holes_in(region)
        + if region == region_at(start, @region_blocks) { size } else { 0 }
  }

  hole = Hole { start: u32(start), size: u32(size) }
  number = @vacant_holes.pop() else u32(@holes.size)
  if number == @holes.size { @holes.push(hole) } else { @holes[number] = hole }
  for edge in [start, start + size - 1] {
    @hole_edges.add(edge)
    @labels[edge] = number
  }

  @holes_by_size.add(number, size)
  @hole_blocks += size
  spec before = @hole_at
  @hole_at = proof_only(filled(@hole_at, start, start + size, number))
  proof counts_a_hole(before, @hole_at, start, start + size, 0, @hole_at.size)
  prove every region in 0..@regions.size {
    @holes_in(region)
      == (old self).holes_in(region)
        + if region == region_at(start, @region_blocks) { size } else { 0 }
  } by {
    counts_a_hole_in_its_region(before, @hole_at, start, size, @region_blocks, region)
  }

  prove every other: Int {
    if @holes_by_size.key_of(other) >= 0 { @is_recorded(other) }
  } by {
    if other != number {
      prove (old self).is_recorded(other)
      prove before[@holes[other].start] == other
      prove before[@holes[other].start + @holes[other].size - 1] == other
    }
  }
}

inline fn Space.remove_hole(edit self, number: Int) -> Run {
  proved require @has_valid_holes() and @holes_by_size.key_of(number) >= 0
  claim @has_valid_holes()
    and @hole_at.size == old @hole_at.size
    and @hole_blocks == old @hole_blocks - result.size
  claim (old @holes).get(number) is some(hole)
    and result.start == hole.start
    and result.size == hole.size
  claim result.size == (old @holes_by_size).key_of(number)
  claim is_in_one_region(result.start, result.size, @region_blocks)
    and result.start + result.size <= @hole_at.size
  claim every block in 0..@hole_at.size {
    if result.start <= block < result.start + result.size {
      (old @hole_at)[block] == number and @hole_at[block] == -1
    } else {
      (old @hole_at)[block] != number and @hole_at[block] == (old @hole_at)[block]
    }
  }

  claim every region in 0..@regions.size {
    @holes_in(region)
      == (old self).holes_in(region)
        - if region == region_at(result.start, @region_blocks) { result.size } else { 0 }
  }

  hole = Run { start: @holes[number].start, size: @holes[number].size }
  for edge in [hole.start, hole.end() - 1] { @hole_edges.remove(edge) }
  @holes_by_size.remove(number, hole.size)
  @vacant_holes.push(u32(number))
  @hole_blocks -= hole.size
  spec before = @hole_at
  @hole_at = proof_only(filled(@hole_at, hole.start, hole.start + hole.size, -1))
  proof counts_a_hole(@hole_at, before, hole.start, hole.start + hole.size, 0, @hole_at.size)
  prove every region in 0..@regions.size {
    @holes_in(region)
      == (old self).holes_in(region)
        - if region == region_at(hole.start, @region_blocks) { hole.size } else { 0 }
  } by {
    counts_a_hole_in_its_region(@hole_at, before, hole.start, hole.size, @region_blocks, region)
  }

  hole
}

inline fn Space.count_live(edit self, region: Int, change: Int) {
  before = @regions[region]
  @set_region(region, Region { ..before, live_blocks: before.live_blocks + change })
}

fn Space.set_region(edit self, region: Int, state: Region) {
  proved require @has_valid_movable() and @regions.size <= max_blocks
  claim @has_valid_movable()
  claim 0 <= region < old @regions.size and @regions == (old @regions).with_item_at(region, state)

  before = replace(edit @regions[region], state)
  if before.is_movable() { @movable.remove(region, before.live_blocks) }
  if state.is_movable() { @movable.add(region, state.live_blocks) }
}
