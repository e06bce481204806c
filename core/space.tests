test "small allocations crowd into one region until it's full" {
  var space = Space.new(3, 8)
  expect space.take_small(3) == Run { start: 0, size: 3 }
  expect space.take_small(4) == Run { start: 3, size: 4 }
  expect space.take_small(2) == Run { start: 7, size: 1 }
  expect space.whole_regions() == 2
  expect space.take_small(1) == Run { start: 8, size: 1 }
  expect space.take_large() == 2 and space.take_large() is none
}

test "holes on either side of a region's edge stay apart" {
  var space = Space.new(2, 4)
  runs = List.filled_by(4, _ => space.take_small(2))
  space.release_small(runs[1])
  space.release_small(runs[2])
  expect space.take_small(3).size == 2
}

test "blocks are taken from the middle of a region, whether they're free or live" {
  var space = Space.new(1, 8)
  runs = List.filled_by(4, _ => space.take_small(2))
  space.release_small(runs[1])
  space.release_small(runs[3])
  expect space.take_blocks(2, 5) == [false, false, true, true, false]
  expect space.hole_blocks == 1 and space.take_small(1) == Run { start: 7, size: 1 }
}

const region_count = 4
const blocks = 6

// The plain version has a cell for each block, and answers every question by looking at them all.
type Cell = free | small | large
type Plain { cells: List<Cell> = List.filled(region_count * blocks, Cell.free) }

fn Plain.region(self, region: Int) -> [Cell] { @cells[region * blocks..(region + 1) * blocks] }

fn Plain.whole_regions(self) -> Int {
  @cells.chunks(blocks).list().count(cells => cells.all(cell => cell == :free))
}

fn Plain.holes(self) -> List<Run> {
  var holes = List<Run>()
  for block, cell in @cells {
    if cell != :free or not @region(block / blocks).has(:small) { continue }
    if block % blocks > 0 and @cells[block - 1] == :free {
      holes[holes.size - 1].size += 1
    } else {
      holes.push(Run { start: block, size: 1 })
    }
  }

  holes
}

fn Plain.change(edit self, start: Int, size: Int, from: Cell, to: Cell) {
  expect start % blocks + size <= blocks
  expect @cells[start..start + size].all(cell => cell == from)
  @cells[start..start + size].fill(to)
}

type Blocks = Int where 1 <= it <= blocks
type Step = take_small(Blocks) | release_small(u8, Blocks) | take_large | release_large(u8)

// The allocator and the plain version side by side, with what has been handed out.
type Trial { space: Space, plain: Plain = Plain {}, small: List<Run> = [], large: List<Int> = [] }

fn Trial.take_small(edit self, size: Blocks) {
  if not @plain.cells.has(:free) { return }
  holes = @plain.holes()
  run = @space.take_small(size)
  if holes.is_empty() {
    expect run.size == size and run.start % blocks == 0
  } else {
    sizes = holes.map(hole => hole.size)
    best = sizes.filter(each => each >= size).min() else sizes.max() else panic("there are holes")
    expect holes.has(Run { start: run.start, size: best })
    expect run.size == min(size, best)
  }

  @plain.change(run.start, run.size, :free, :small)
  @small.push(run)
}

// Frees up to `size` blocks from the end of an allocation.
fn Trial.release_small(edit self, pick: u8, size: Blocks) {
  if @small.is_empty() { return }
  run = @small.swap_remove(Int(pick) % @small.size)
  kept = max(run.size - size, 0)
  @space.release_small(Run { start: run.start + kept, size: run.size - kept })
  @plain.change(run.start + kept, run.size - kept, :small, :free)
  if kept > 0 { @small.push(Run { start: run.start, size: kept }) }
}

fn Trial.take_large(edit self) {
  taken = @space.take_large()
  expect (taken is none) == (@plain.whole_regions() == 0)
  region = taken else return
  @plain.change(region * blocks, blocks, :free, :large)
  @large.push(region)
}

fn Trial.release_large(edit self, pick: u8) {
  if @large.is_empty() { return }
  region = @large.swap_remove(Int(pick) % @large.size)
  @space.release_large(region)
  @plain.change(region * blocks, blocks, :large, :free)
}

test "it chooses as a search of every block would" (steps: List<Step>) {
  var trial = Trial { space: Space.new(region_count, blocks) }
  for step in steps {
    match step {
      :take_small(size) => trial.take_small(size)
      :release_small(pick, size) => trial.release_small(pick, size)
      :take_large => trial.take_large()
      :release_large(pick) => trial.release_large(pick)
    }

    expect trial.space.free_blocks() == trial.plain.cells.count(cell => cell == :free)
    expect trial.space.whole_regions() == trial.plain.whole_regions()
    expect trial.space.hole_blocks == trial.plain.holes().sum(hole => hole.size)
  }
}
