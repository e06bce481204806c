// A list of runs that can lose blocks from its front, at a cost that doesn't depend on its length.

import ./files { Extent }

// The first `passed` entries have been taken. A `first` is counted from any earlier block, and may
// have wrapped, so that none has to change when the front does.
pub type Head { entries: List<Extent> = [], passed: Size = 0 } where passed <= entries.size

// Returns the runs, with each `first` counted from the head's front.
pub spec fn Head.runs(self) -> [Extent] {
  opaque

  claim result.size == @entries.size - @passed

  range_list(@passed, @entries.size).map(at => counted_from(@entries[@passed], @entries[at]))
}

fn counted_from(front: Extent, entry: Extent) -> Extent {
  Extent { ..entry, first: entry.first -% front.first }
}

pub fn Head.new() -> Head { Head {} }

pub fn Head.run_count(self) -> Int { @entries.size - @passed }

pub fn Head.run(self, at: Size) -> Extent {
  claim @runs().get(at) == result

  counted_from(@entries[@passed], @entries[@passed + at])
}

pub fn Head.runs_from(self, at: Size) -> List<Extent> {
  claim at <= @runs().size and result == @runs()[at..]

  List.filled_by(@run_count() - at, later => @run(at + later))
}

pub fn Head.blocks(self) -> Int {
  claim result == blocks_in(@runs())

  if @run_count() == 0 { return 0 }
  last = @run(@run_count() - 1)
  Int(last.first) + last.size
}

spec fn blocks_in(runs: [Extent]) -> Int {
  if runs.last() is some(last) { last.first + last.size } else { 0 }
}

// Returns the position of the last run that starts at or before this block. There has to be a run.
pub fn Head.find(self, block: Size) -> Int {
  claim @runs().get(result) is some(run) and run.first <= block
  claim if @runs().get(result + 1) is some(next) { block < next.first }

  front = @entries[@passed]
  @entries[@passed..].partition_point(entry => counted_from(front, entry).first <= block) - 1
}

// Returns false if the run carries on from the last one, and so has become part of it.
pub fn Head.add(edit self, start: u32, size: u32, region_blocks: Int) -> Bool {
  spec was = (old self).runs()

  claim @runs().size == was.size + (if result { 1 } else { 0 })
  claim every at in 0..@runs().size - 1 { @runs()[at] == was[at] }
  claim @runs().last() is some(last)
    and if result {
      last.first == blocks_in(was) and last.start == start and last.size == size
    } else {
      was.last() is some(joined)
        and joined.start + joined.size == start
        and start % region_blocks != 0
        and last.first == joined.first
        and last.start == joined.start
        and last.size == joined.size + size
    }

  var first: u32 = 0
  if @run_count() > 0 {
    first = @entries[@passed].first +% u32(@blocks())
    edit last = @entries[@entries.size - 1]
    if last.end() == start and start % region_blocks != 0 {
      last.size += size
      return false
    }
  }

  @entries.push(Extent { first, start, size })
  true
}

// Takes the runs from the one at `at` on.
pub fn Head.split_off(edit self, at: Size) -> List<Extent> {
  claim at <= (old self).runs().size
  claim result == (old self).runs()[at..] and @runs() == (old self).runs()[..at]

  taken = @runs_from(at)
  @entries.truncate(@passed + at)
  taken
}

// Takes `count` blocks from the first run, which has to have that many.
pub fn Head.drop_blocks(edit self, count: u32) {
  proved require @runs().first() is some(front) and count <= front.size
  proved require every at in 1..@runs().size { @runs()[at].first >= @runs()[0].size }
  proved require if @runs().get(1) is some(next) { next.first == @runs()[0].size }
  claim lacks_first_blocks(@runs(), (old self).runs(), count)

  Extent { first, start, size } = @entries[@passed]
  if count < size {
    @entries[@passed] = Extent { first: first +% count, start: start + count, size: size - count }
  } else if @passed < @entries.size / 2 {
    @passed += 1
  } else {
    self = Head { entries: copy @entries[@passed + 1..] }
  }
}

// Are these the runs that there were, without the first run's first `count` blocks?
pub spec fn lacks_first_blocks(runs: [Extent], was: [Extent], count: Int) -> Bool {
  gone = if was.first() is some(front) and count == front.size { 1 } else { 0 }
  runs.size == was.size - gone and every at, run in runs {
    was.get(at + gone) is some(earlier)
      and if at + gone == 0 {
        run.first == 0 and run.start == earlier.start + count and run.size == earlier.size - count
      } else {
        run.first == earlier.first - count
          and run.start == earlier.start
          and run.size == earlier.size
      }
  }
}
