// Keeps track of which blocks are free, and chooses the ones to hand out. It never touches data.
//
// A region is whole (all of it is free), large (all of it was handed out as one) or broken (it
// holds small allocations). A hole is a stretch of free blocks in a broken region.

import ./buckets { Buckets, max_items }

pub const max_blocks = max_items

// Consecutive blocks within one region.
pub data Run { start: Int, size: Int }

pub fn Run.end(self) -> Int { @start + @size }

data Hole { start: u32, size: u32 }

type Region { live_blocks: Int = 0, is_broken: Bool = false, pins: Size = 0 }

fn Region.is_movable(self) -> Bool { @is_broken and @pins == 0 }

pub type Space {
  pub readonly region_blocks: Int,
  pub readonly hole_blocks: Int,
  // Regions are first handed out in order, so the ones from here on have never held anything.
  pub readonly regions_ever_used: Int = 0,
  regions: List<Region>,
  whole: List<Int>,
  // Holes are numbered, so that what's known of them is in a few short lists that stay in the
  // cache.
  holes: List<Hole> = [],
  vacant_holes: List<u32> = [],
  holes_by_size: Buckets,
  // A bit for each block, which is set if the block is a hole's first or last.
  hole_edges: List<u64>,
  // A hole's number is at its first and last blocks, and a small allocation's owner is at its
  // first. The rest are out of date.
  labels: List<u32>,
  // The regions that could be cleared, filed under their live blocks.
  movable: Buckets,
} where region_blocks > 0

pub fn Space.new(region_count: Size, region_blocks: Size) -> Space {
  require region_blocks > 0

  block_count = region_count * region_blocks
  Space {
    region_blocks,
    hole_blocks: 0,
    regions: List.filled(region_count, Region {}),
    whole: List.filled_by(region_count, i => region_count - 1 - i),
    holes_by_size: Buckets.new(region_blocks),
    hole_edges: List.filled(block_count.ceil_div(64), u64(0)),
    labels: List.filled(block_count, u32(0)),
    movable: Buckets.new(region_blocks),
  }
}

pub fn Space.whole_regions(self) -> Int { @whole.size }

pub fn Space.free_blocks(self) -> Int { @hole_blocks + @whole.size * @region_blocks }

pub fn Space.region_of(self, block: Int) -> Int { block / @region_blocks }

pub fn Space.blocks_of(self, region: Int) -> Run {
  Run { start: region * @region_blocks, size: @region_blocks }
}

// Notes who has the small allocation that starts at this block, until it's released.
pub fn Space.set_owner(edit self, start: Int, owner: u32) { @labels[start] = owner }

pub fn Space.owner_of(self, start: Int) -> u32 { @labels[start] }

// Hands out a whole region, if there is one.
pub fn Space.take_large(edit self) -> Int? {
  region = try @pop_whole()
  @regions[region].live_blocks = @region_blocks
  region
}

pub fn Space.release_large(edit self, region: Int) {
  @regions[region].live_blocks = 0
  @whole.push(region)
}

// If `run` starts a region and is all that's live there, this hands out the rest of the region, so
// that it's large.
pub fn Space.grow_to_large(edit self, run: Run) -> Int? {
  region = @region_of(run.start)
  if run.start != @blocks_of(region).start or @regions[region].live_blocks != run.size {
    return none
  }

  if run.size < @region_blocks { _ = @remove_hole(@labels[run.end()]) }
  @set_region(region, Region { live_blocks: @region_blocks })
  region
}

// Turns a large region into one small allocation, so that part of it can be released.
pub fn Space.make_small(edit self, region: Int) -> Run {
  @set_region(region, Region { live_blocks: @region_blocks, is_broken: true })
  @blocks_of(region)
}

// Hands out `size` blocks from the smallest hole that has room for `spare` more. If none has, it
// hands out as many as it can from the largest hole, and the caller asks again for the rest.
pub fn Space.take_small(edit self, size: Size, spare: Size = 0) -> Run {
  require size > 0
  claim if old @hole_blocks > 0 { @whole == old @whole }

  if @hole_blocks == 0 { return @break_whole_region(size) }
  hole = @holes_by_size.lowest_from(size + spare)
    else @holes_by_size.highest()
    else panic("hole_blocks counts the holes")
  @take_from_hole(hole, size)
}

// Does what `take_small` would, unless that would take fewer than `size` blocks from a hole.
pub fn Space.take_unsplit(edit self, size: Size) -> Run? {
  require 0 < size <= @region_blocks
  claim if old @hole_blocks > 0 { @whole == old @whole }

  if @hole_blocks == 0 { return @break_whole_region(size) }
  @take_from_hole(try @holes_by_size.lowest_from(size), size)
}

// Hands out up to `size` of the blocks that follow `run` in its region, if they're free.
pub fn Space.take_after(edit self, run: Run, size: Size) -> Run? {
  require size > 0

  if run.end() % @region_blocks == 0 or not @is_hole_edge(run.end()) { return none }
  @take_from_hole(@labels[run.end()], size)
}

// Returns 0 if there are no holes.
pub fn Space.largest_hole(self) -> Int { @holes[@holes_by_size.highest() else return 0].size }

// Frees some or all of a small allocation. A region that's left empty is whole again.
pub fn Space.release_small(edit self, run: Run) {
  region = @region_of(run.start)
  bounds = @blocks_of(region)
  var start = run.start, end = run.end()
  if start > bounds.start and @is_hole_edge(start - 1) {
    start -= @remove_hole(@labels[start - 1]).size
  }

  if end < bounds.end() and @is_hole_edge(end) { end += @remove_hole(@labels[end]).size }

  if end - start == @region_blocks {
    @set_region(region, Region {})
    @whole.push(region)
  } else {
    @add_hole(start, end - start)
    @count_live(region, -run.size)
  }
}

// A region isn't cleared while it has pins.
pub fn Space.count_pins(edit self, region: Int, change: Int) {
  before = @regions[region]
  @set_region(region, Region { ..before, pins: before.pins + change })
}

pub fn Space.has_movable_region(self) -> Bool { @movable.highest() is not none }

// Hands out the movable region with the fewest live blocks as a large one, with the stretches of it
// that are still live. The caller moves those to holes, and doesn't release them. Returns none
// unless the other regions' holes can hold them.
pub fn Space.take_cheapest(edit self) -> (Int, List<Run>)? {
  // Whichever region it is, its own holes and its live blocks add up to one region.
  if @hole_blocks < @region_blocks { return none }
  region = try @movable.lowest_from(0)
  bounds = @blocks_of(region)
  var live = List<Run>(), block = bounds.start
  while block < bounds.end() {
    start = block
    while block < bounds.end() and not @is_hole_edge(block) { block += 1 }
    if block > start { live.push(Run { start, size: block - start }) }
    if block < bounds.end() { block += @remove_hole(@labels[block]).size }
  }

  @set_region(region, Region { live_blocks: @region_blocks })
  (region, live)
}

fn Space.pop_whole(edit self) -> Int? {
  region = try @whole.pop()
  @regions_ever_used = max(@regions_ever_used, region + 1)
  region
}

fn Space.break_whole_region(edit self, size: Size) -> Run {
  region = @pop_whole() else panic("the caller has checked that there are free blocks")
  start = @blocks_of(region).start
  @set_region(region, Region { is_broken: true })
  @add_hole(start, @region_blocks)
  @take_from_hole(@labels[start], size)
}

// Takes up to `size` blocks from the front of a hole.
fn Space.take_from_hole(edit self, number: Int, size: Size) -> Run {
  hole = @remove_hole(number)
  run = Run { start: hole.start, size: min(size, hole.size) }
  if run.size < hole.size { @add_hole(run.end(), hole.size - run.size) }
  @count_live(@region_of(run.start), run.size)
  run
}

inline fn Space.add_hole(edit self, start: Int, size: Int) {
  hole = Hole { start: u32(start), size: u32(size) }
  number = @vacant_holes.pop() else u32(@holes.size)
  if number == @holes.size { @holes.push(hole) } else { @holes[number] = hole }
  for edge in [start, start + size - 1] {
    @hole_edges[edge >> 6] |= bit_for(edge)
    @labels[edge] = number
  }

  @holes_by_size.add(number, size)
  @hole_blocks += size
}

inline fn Space.remove_hole(edit self, number: Int) -> Run {
  hole = Run { start: @holes[number].start, size: @holes[number].size }
  for edge in [hole.start, hole.end() - 1] { @hole_edges[edge >> 6] &= ~bit_for(edge) }
  @holes_by_size.remove(number, hole.size)
  @vacant_holes.push(u32(number))
  @hole_blocks -= hole.size
  hole
}

fn Space.is_hole_edge(self, block: Int) -> Bool { (@hole_edges[block >> 6] & bit_for(block)) != 0 }

fn bit_for(block: Int) -> u64 { u64(1) << (block & 63) }

fn Space.count_live(edit self, region: Int, change: Int) {
  before = @regions[region]
  @set_region(region, Region { ..before, live_blocks: before.live_blocks + change })
}

fn Space.set_region(edit self, region: Int, state: Region) {
  before = replace(edit @regions[region], state)
  if before.is_movable() { @movable.remove(region, before.live_blocks) }
  if state.is_movable() { @movable.add(region, state.live_blocks) }
}
