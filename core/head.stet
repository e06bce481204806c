// A list of runs that can lose blocks from its front, at a cost that doesn't depend on its length.

import ./files { Extent }

// The first `passed` entries have been taken. A `first` is counted from any earlier block, and may
// have wrapped, so that none has to change when the front does.
pub type Head { entries: List<Extent> = [], passed: Size = 0 } where passed <= entries.size

pub fn Head.new() -> Head { Head {} }

pub fn Head.run_count(self) -> Int { @entries.size - @passed }

// Its `first` is counted from the head's front.
pub fn Head.run(self, at: Size) -> Extent {
  entry = @entries[@passed + at]
  Extent { ..entry, first: entry.first -% @entries[@passed].first }
}

pub fn Head.runs_from(self, at: Size) -> List<Extent> {
  List.filled_by(@run_count() - at, later => @run(at + later))
}

pub fn Head.blocks(self) -> Int {
  if @run_count() == 0 { return 0 }
  last = @run(@run_count() - 1)
  Int(last.first) + last.size
}

// Returns the position of the run that holds this block, which the head has to have.
pub fn Head.find(self, block: Int) -> Int {
  front = @entries[@passed].first
  @entries[@passed..].partition_point(entry => entry.first -% front <= block) - 1
}

// Returns false if the run carries on from the last one, and so has become part of it.
pub fn Head.add(edit self, start: u32, size: u32, region_blocks: Int) -> Bool {
  var first: u32 = 0
  if @run_count() > 0 {
    edit last = @entries[@entries.size - 1]
    if last.end() == start and start % region_blocks != 0 {
      last.size += size
      return false
    }

    first = last.first +% last.size
  }

  @entries.push(Extent { first, start, size })
  true
}

// Takes the runs from the one at `at` on.
pub fn Head.split_off(edit self, at: Size) -> List<Extent> {
  taken = @runs_from(at)
  @entries.truncate(@passed + at)
  taken
}

// Takes `count` blocks from the first run, which has to have that many.
pub fn Head.drop_blocks(edit self, count: u32) {
  Extent { first, start, size } = @entries[@passed]
  if count < size {
    @entries[@passed] = Extent { first: first +% count, start: start + count, size: size - count }
  } else if @passed < @entries.size / 2 {
    @passed += 1
  } else {
    self = Head { entries: copy @entries[@passed + 1..] }
  }
}
