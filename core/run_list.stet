// Lists the runs that hold some of a file's blocks, in order. The list can lose blocks from its
// front, at a cost that doesn't depend on its length.

// A run that holds a list's blocks from the `first` on.
pub data Extent { first: u32, start: u32, size: u32 }

pub fn Extent.end(self) -> Int { Int(@start) + @size }

// The first `passed` entries have been dropped. An entry's `first` still counts the `dropped`
// blocks, so that none has to change when the front does. Those two counts may wrap.
pub type RunList { entries: List<Extent> = [], passed: u32 = 0, dropped: u32 = 0 }
  where passed == 0 or passed < entries.size

// Returns the runs, with each `first` counted from the list's front.
pub spec fn RunList.runs(self) -> [Extent] {
  opaque

  claim result.size == @entries.size - @passed

  range_list(@passed, @entries.size).map(at => @counted_from_front(@entries[at]))
}

fn RunList.counted_from_front(self, entry: Extent) -> Extent {
  Extent { ..entry, first: entry.first -% @dropped }
}

pub fn RunList.new() -> RunList { RunList {} }

pub fn RunList.of(start: u32, size: u32) -> RunList {
  claim result.runs() == [Extent { first: 0, start, size }]

  // Pushing leaves room for the runs that usually follow.
  var entries = List<Extent>()
  entries.push(Extent { first: 0, start, size })
  RunList { entries }
}

pub fn RunList.count(self) -> Int { @entries.size - @passed }

pub fn RunList.run(self, at: Size) -> Extent {
  // This lets a loop over `0..count()` do without a guard on each index.
  require at < @count()
  claim @runs().get(at) == result

  @counted_from_front(@entries[@passed + at])
}

pub fn RunList.first(self) -> Extent? {
  if @count() == 0 { none } else { @run(0) }
}

pub fn RunList.last(self) -> Extent? {
  claim result == @runs().last()

  @counted_from_front(try @entries.last())
}

// Returns none unless there's exactly one run.
pub fn RunList.only(self) -> Extent? {
  claim result == if @runs().size == 1 { @runs().first() } else { none }

  if @count() == 1 { @run(0) } else { none }
}

pub fn RunList.runs_from(self, at: Size) -> List<Extent> {
  claim at <= @runs().size and result == @runs()[at..]

  @entries[@passed + at..].map(entry => @counted_from_front(entry))
}

pub fn RunList.blocks(self) -> Int {
  claim result == blocks_in(@runs())

  last = @last() else return 0
  Int(last.first) + last.size
}

spec fn blocks_in(runs: [Extent]) -> Int {
  if runs.last() is some(last) { last.first + last.size } else { 0 }
}

// Returns the run that holds the list's byte at `offset`. There has to be a run.
pub inline fn RunList.run_at_byte(self, offset: Size, block_size: Size) -> Extent {
  proved require are_in_order(@runs())
  claim is_last_to_start(@runs(), result, offset, block_size)

  // Most writes are to the last one.
  last = @counted_from_front(@entries[@entries.size - 1])
  if last.first * block_size <= offset { return last }

  // The run is among the `count` entries from `at` on. `partition_point` would take one more
  // step, since it doesn't know that some run has the byte.
  block = offset / block_size
  var at = Int(@passed), count = @count() - 1
  while count > 1 {
    invariant @runs()[at - @passed].first <= block
    invariant block < @runs()[at + count - @passed].first

    half = count / 2
    if @counted_from_front(@entries[at + half]).first <= block { at += half }
    count -= half
  }

  @counted_from_front(@entries[at])
}

// Does the first run start at the list's front, and each other where the one before it ends?
pub spec fn are_in_order(runs: [Extent]) -> Bool {
  every at, run in runs {
    run.first == if at == 0 { 0 } else { runs[at - 1].first + runs[at - 1].size }
  }
}

// Is this the last of the runs to start at or before the byte?
pub spec fn is_last_to_start(runs: [Extent], run: Extent, offset: Int, block_size: Int) -> Bool {
  run.first * block_size <= offset and any at in 0..runs.size {
    runs[at] == run and if runs.get(at + 1) is some(next) { offset < next.first * block_size }
  }
}

// Counts the runs that are wholly within the list's first `blocks` blocks.
pub fn RunList.count_within(self, blocks: Int) -> Int {
  claim 0 <= result <= @runs().size
  claim if @runs().get(result - 1) is some(run) { run.first + run.size <= blocks }
  claim if @runs().get(result) is some(next) { blocks < next.first + next.size }

  @entries[@passed..].partition_point(
    entry => Int(@counted_from_front(entry).first) + entry.size <= blocks
  )
}

// Returns the position of the first run that has any of the volume's blocks in `from..to`.
pub fn RunList.find_overlap(self, from: Int, to: Int) -> Int? {
  claim if result is some(at) {
    @runs().get(at) is some(run) and run.start < to and run.start + run.size > from
  }

  claim every at, run in @runs() {
    at >= (result else @runs().size) or run.start >= to or run.start + run.size <= from
  }

  @entries[@passed..].find_where(entry => entry.start < to and entry.end() > from)
}

// Does a run start at one of the volume's blocks in `from..to`?
pub fn RunList.has_start_in(self, from: Int, to: Int) -> Bool {
  @entries[@passed..].any(entry => from <= entry.start < to)
}

// Returns false if the run carries on from the last one, and so has become part of it.
pub inline fn RunList.add(edit self, start: u32, size: u32, region_blocks: Int) -> Bool {
  spec was = (old self).runs()

  claim @runs().size == was.size + (if result { 1 } else { 0 })
  claim every at in 0..@runs().size - 1 { @runs()[at] == was[at] }
  claim @runs().last() is some(last)
    and if result {
      last.first == blocks_in(was) and last.start == start and last.size == size
    } else {
      was.last() is some(joined)
        and joined.start + joined.size == start
        and start % region_blocks != 0
        and last.first == joined.first
        and last.start == joined.start
        and last.size == joined.size + size
    }

  if edit @entries.last() is some(last) {
    if last.end() == start and start % region_blocks != 0 {
      last.size += size
      return false
    }
  }

  @entries.push(Extent { first: @dropped +% u32(@blocks()), start, size })
  true
}

// Takes the runs from the one at `at` on.
pub fn RunList.split_off(edit self, at: Size) -> List<Extent> {
  claim at <= (old self).runs().size
  claim result == (old self).runs()[at..] and @runs() == (old self).runs()[..at]

  if @passed == 0 and @dropped == 0 { return @entries.split_off(at) }
  taken = @runs_from(at)
  if at == 0 { self = RunList.new() } else { @entries.truncate(@passed + at) }
  taken
}

// Takes `count` blocks from the first run, which has to have that many.
pub fn RunList.drop_blocks(edit self, count: u32) {
  proved require @runs().first() is some(front) and front.first == 0 and count <= front.size
  proved require every at in 1..@runs().size { @runs()[at].first >= @runs()[0].size }
  claim lacks_first_blocks(@runs(), (old self).runs(), count)

  @dropped = @dropped +% count
  Extent { start, size, .. } = @entries[@passed]
  if count < size {
    @entries[@passed] = Extent { first: @dropped, start: start + count, size: size - count }
  } else if @passed < @entries.size / 2 {
    @passed += 1
  } else {
    self = RunList { entries: copy @entries[@passed + 1..], dropped: @dropped }
  }
}

// Are these the runs that there were, without the first run's first `count` blocks?
pub spec fn lacks_first_blocks(runs: [Extent], was: [Extent], count: Int) -> Bool {
  gone = if was.first() is some(front) and count == front.size { 1 } else { 0 }
  runs.size == was.size - gone and every at, run in runs {
    was.get(at + gone) is some(earlier)
      and if at + gone == 0 {
        run.first == 0 and run.start == earlier.start + count and run.size == earlier.size - count
      } else {
        run.first == earlier.first - count
          and run.start == earlier.start
          and run.size == earlier.size
      }
  }
}
