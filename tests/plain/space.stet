// Keeps track of which blocks are free, and chooses the ones to hand out. It never touches data.
//
// A region is whole (all of it is free), large (all of it was handed out as one) or broken (it
// holds small allocations). A hole is a stretch of free blocks in a broken region.

import ./buckets { Buckets, max_items }

pub const max_blocks = max_items

// Consecutive blocks within one region.
pub data Run { start: Int, size: Int }

pub fn Run.end(self) -> Int { @start + @size }

type Region { live_blocks: Int = 0, is_broken: Bool = false, pins: Size = 0 }

fn Region.is_movable(self) -> Bool { @is_broken and @pins == 0 }

pub type Space {
  pub readonly region_blocks: Int,
  pub readonly hole_blocks: Int,
  regions: List<Region>,
  whole: List<Int>,
  // Each hole's first block, filed under the hole's size.
  holes: Buckets,
  // A hole's size is at its first and last blocks, so that a neighbor can find it. The rest are 0.
  hole_edges: List<u32>,
  // The regions that could be cleared, filed under their live blocks.
  movable: Buckets,
} where region_blocks > 0

pub fn Space.new(region_count: Size, region_blocks: Size) -> Space {
  require region_blocks > 0

  block_count = region_count * region_blocks
  Space {
    region_blocks,
    hole_blocks: 0,
    regions: List.filled(region_count, Region {}),
    whole: List.filled_by(region_count, i => region_count - 1 - i),
    holes: Buckets.new(block_count, region_blocks),
    hole_edges: List.filled(block_count, u32(0)),
    movable: Buckets.new(region_count, region_blocks),
  }
}

pub fn Space.whole_regions(self) -> Int { @whole.size }

pub fn Space.pinned_regions(self) -> Int { @regions.count(region => region.pins > 0) }

pub fn Space.free_blocks(self) -> Int { @hole_blocks + @whole.size * @region_blocks }

pub fn Space.region_of(self, block: Int) -> Int { block / @region_blocks }

pub fn Space.blocks_of(self, region: Int) -> Run {
  Run { start: region * @region_blocks, size: @region_blocks }
}

// Hands out a whole region, if there is one.
pub fn Space.take_large(edit self) -> Int? {
  region = try @whole.pop()
  @regions[region].live_blocks = @region_blocks
  region
}

pub fn Space.release_large(edit self, region: Int) {
  @regions[region].live_blocks = 0
  @whole.push(region)
}

// If `run` starts a region and is all that's live there, this hands out the rest of the region, so
// that it's large.
pub fn Space.grow_to_large(edit self, run: Run) -> Int? {
  region = @region_of(run.start)
  if run.start != @blocks_of(region).start or @regions[region].live_blocks != run.size {
    return none
  }

  if run.size < @region_blocks { _ = @remove_hole(run.end()) }
  @set_region(region, Region { live_blocks: @region_blocks })
  region
}

// Turns a large region into one small allocation, so that part of it can be released.
pub fn Space.make_small(edit self, region: Int) -> Run {
  @set_region(region, Region { live_blocks: @region_blocks, is_broken: true })
  @blocks_of(region)
}

// Hands out `size` blocks from the smallest hole that has room for `spare` more. If none has, it
// hands out as many as it can from the largest hole, and the caller asks again for the rest.
pub fn Space.take_small(edit self, size: Size, spare: Size = 0) -> Run {
  require size > 0

  if @hole_blocks == 0 { return @break_whole_region(size) }
  start = @holes.lowest_from(size + spare)
    else @holes.highest()
    else panic("hole_blocks counts the holes")
  @take_from_hole(start, size)
}

// Hands out up to `size` of the blocks that follow `run` in its region, if they're free.
pub fn Space.take_after(edit self, run: Run, size: Size) -> Run? {
  require size > 0

  if run.end() % @region_blocks == 0 or @hole_edges[run.end()] == 0 { return none }
  @take_from_hole(run.end(), size)
}

// Returns 0 if there are no holes.
pub fn Space.largest_hole(self) -> Int {
  start = @holes.highest() else return 0
  @hole_edges[start]
}

// Frees some or all of a small allocation. A region that's left empty is whole again.
pub fn Space.release_small(edit self, run: Run) {
  region = @region_of(run.start)
  bounds = @blocks_of(region)
  var start = run.start, end = run.end()
  if start > bounds.start and @hole_edges[start - 1] > 0 {
    start -= @remove_hole(start - @hole_edges[start - 1])
  }

  if end < bounds.end() and @hole_edges[end] > 0 { end += @remove_hole(end) }

  if end - start == @region_blocks {
    @set_region(region, Region {})
    @whole.push(region)
  } else {
    @add_hole(start, end - start)
    @count_live(region, -run.size)
  }
}

// A region isn't cleared while it has pins.
pub fn Space.count_pins(edit self, region: Int, change: Int) {
  before = @regions[region]
  @set_region(region, Region { ..before, pins: before.pins + change })
}

pub fn Space.has_movable_region(self) -> Bool { @movable.highest() is not none }

// Is the run at the start of a movable region that would be among the cheapest without it?
pub fn Space.starts_cheapest_region(self, run: Run) -> Bool {
  own = @regions[@region_of(run.start)]
  run.start % @region_blocks == 0
    and own.is_movable()
    and @regions.all(
      other => not other.is_movable() or own.live_blocks - run.size <= other.live_blocks
    )
}

// Hands out the movable region with the fewest live blocks as a large one, with the stretches of it
// that are still live. The caller moves those to holes, and doesn't release them. Returns none
// unless the other regions' holes can hold them.
pub fn Space.take_cheapest(edit self) -> (Int, List<Run>)? {
  // Whichever region it is, its own holes and its live blocks add up to one region.
  if @hole_blocks < @region_blocks { return none }
  region = try @movable.lowest_from(0)
  bounds = @blocks_of(region)
  var live = List<Run>(), block = bounds.start
  while block < bounds.end() {
    if @hole_edges[block] > 0 {
      block += @remove_hole(block)
    } else {
      rest = @hole_edges[block..bounds.end()]
      size = rest.find_where(edge => edge > 0) else rest.size
      live.push(Run { start: block, size })
      block += size
    }
  }

  @set_region(region, Region { live_blocks: @region_blocks })
  (region, live)
}

// Does the same with just that region's first `size` blocks, which become a small allocation. The
// holes have to add up to that many.
pub fn Space.take_start_of_cheapest(edit self, size: Size) -> (Run, List<Run>)? {
  wanted = Run { start: @blocks_of(try @movable.lowest_from(0)).start, size }
  (wanted, @take_blocks(wanted))
}

// Hands out blocks of a broken region, and returns those of them that are still live.
pub fn Space.take_blocks(edit self, wanted: Run) -> List<Run> {
  var live = List<Run>(), block = wanted.start
  while block < wanted.end() {
    if @hole_edges[block] > 0 {
      block += @take_from_hole(block, wanted.end() - block).size
    } else {
      live.push(Run { start: block, size: 1 })
      block += 1
    }
  }

  live
}

fn Space.break_whole_region(edit self, size: Size) -> Run {
  region = @whole.pop() else panic("the caller has checked that there are free blocks")
  start = @blocks_of(region).start
  @set_region(region, Region { is_broken: true })
  @add_hole(start, @region_blocks)
  @take_from_hole(start, size)
}

// Takes up to `size` blocks from the front of the hole at `start`.
fn Space.take_from_hole(edit self, start: Int, size: Size) -> Run {
  hole_size = @remove_hole(start)
  run = Run { start, size: min(size, hole_size) }
  if run.size < hole_size { @add_hole(run.end(), hole_size - run.size) }
  @count_live(@region_of(start), run.size)
  run
}

fn Space.add_hole(edit self, start: Int, size: Int) {
  @hole_edges[start] = u32(size)
  @hole_edges[start + size - 1] = u32(size)
  @holes.add(start, size)
  @hole_blocks += size
}

// Returns the size that the hole had.
fn Space.remove_hole(edit self, start: Int) -> Int {
  size = Int(replace(edit @hole_edges[start], 0))
  @hole_edges[start + size - 1] = 0
  @holes.remove(start, size)
  @hole_blocks -= size
  size
}

fn Space.count_live(edit self, region: Int, change: Int) {
  before = @regions[region]
  @set_region(region, Region { ..before, live_blocks: before.live_blocks + change })
}

fn Space.set_region(edit self, region: Int, state: Region) {
  before = replace(edit @regions[region], state)
  if before.is_movable() { @movable.remove(region, before.live_blocks) }
  if state.is_movable() { @movable.add(region, state.live_blocks) }
}
