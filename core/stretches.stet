// Finds room for a lasting file between the runs that it's told are pinned. It never touches data,
// and doesn't know which blocks are free.
//
// A region is lasting while it has a run of a lasting file. A stretch is all the blocks of such a
// region from one pinned run, or the region's edge, to the next.

import sorted { SortedSet }
import ./marks { Marks }
import ./space { Run }

pub type Stretches {
  region_blocks: Int,
  // The first and last blocks of the pinned runs. Outside lasting regions, a plain pin only has
  // these to keep up.
  firsts: Marks,
  lasts: Marks,
  // The first blocks of the lasting runs, and how many of those each region has.
  lasting: Marks,
  lasting_runs: List<u32>,
  // Each stretch's size and first block, so that they're in the order that they're chosen in.
  by_size: SortedSet<(Int, Int)>,
} where region_blocks > 0

pub fn Stretches.new(region_count: Size, region_blocks: Size) -> Stretches {
  require region_blocks > 0

  block_count = region_count * region_blocks
  Stretches {
    region_blocks,
    firsts: Marks.new(block_count),
    lasts: Marks.new(block_count),
    lasting: Marks.new(block_count),
    lasting_runs: List.filled(region_count, u32(0)),
    by_size: SortedSet.new(),
  }
}

pub fn Stretches.is_lasting(self, region: Int) -> Bool { @lasting_runs[region] > 0 }

// Returns the shortest stretch that has at least `size` blocks. Of several, it's the lowest.
pub fn Stretches.shortest(self, size: Size) -> Run? {
  (found, start) = try @by_size.iter().at_least((size, 0)).first()
  Run { start, size: found }
}

// Returns the first block of the last pinned run before this block. There has to be one.
pub fn Stretches.last_pinned_before(self, block: Size) -> Int {
  @firsts.last_in(0, block) else panic("the caller knows that there's such a run")
}

// None of the run's blocks may be pinned already.
pub fn Stretches.add_pinned(edit self, run: Run, is_lasting: Bool) {
  region = run.start / @region_blocks
  if is_lasting {
    if not @is_lasting(region) { @add_stretches(@gaps_in(region)) }
    @lasting.add(run.start)
    @lasting_runs[region] += 1
  }

  if @is_lasting(region) {
    gap = @gap_around(run)
    @remove_stretches([gap])
    @add_stretches(sides_of(run, gap))
  }

  @firsts.add(run.start)
  @lasts.add(run.end() - 1)
}

// The run has to be one that was added.
pub fn Stretches.remove_pinned(edit self, run: Run) {
  region = run.start / @region_blocks
  @firsts.remove(run.start)
  @lasts.remove(run.end() - 1)
  if not @is_lasting(region) { return }

  gap = @gap_around(run)
  @remove_stretches(sides_of(run, gap))
  @add_stretches([gap])
  if @lasting.has(run.start) {
    @lasting.remove(run.start)
    @lasting_runs[region] -= 1
    if not @is_lasting(region) { @remove_stretches(@gaps_in(region)) }
  }
}

// A gap is like a stretch, but it may be in any region, and it may be empty.

fn Stretches.gap_around(self, run: Run) -> Run {
  start = run.start / @region_blocks * @region_blocks
  end = start + @region_blocks
  between(
    if @lasts.last_in(start, run.start) is some(last) { last + 1 } else { start },
    @firsts.first_in(run.end(), end) else end,
  )
}

fn Stretches.gaps_in(self, region: Int) -> List<Run> {
  end = (region + 1) * @region_blocks
  var gaps = List<Run>(), start = region * @region_blocks
  while @firsts.first_in(start, end) is some(first) {
    gaps.push(between(start, first))
    start = (@lasts.first_in(first, end) else panic("a run ends in its region")) + 1
  }

  gaps.push(between(start, end))
  gaps
}

// Returns the two gaps that a run cuts one into.
fn sides_of(run: Run, gap: Run) -> [Run; 2] {
  [between(gap.start, run.start), between(run.end(), gap.end())]
}

fn between(start: Int, end: Int) -> Run { Run { start, size: end - start } }

fn Stretches.add_stretches(edit self, gaps: [Run]) {
  for gap in gaps {
    if gap.size > 0 { _ = @by_size.add((gap.size, gap.start)) }
  }
}

fn Stretches.remove_stretches(edit self, gaps: [Run]) {
  for gap in gaps { _ = @by_size.remove((gap.size, gap.start)) }
}
