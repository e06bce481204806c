import random

const region_count = 3
const blocks = 8

test "a region has stretches only while it has a lasting run" {
  var stretches = Stretches.new(region_count, blocks)
  stretches.add_pinned(Run { start: 13, size: 1 }, is_lasting: false)
  expect stretches.shortest(1) is none
  stretches.add_pinned(Run { start: 8, size: 2 }, is_lasting: true)
  expect stretches.shortest(1) == Run { start: 14, size: 2 }
  expect stretches.shortest(3) == Run { start: 10, size: 3 }
  expect stretches.shortest(4) is none
  stretches.remove_pinned(Run { start: 8, size: 2 })
  expect stretches.shortest(1) is none
}

// The plain version has a cell for each block, and finds the stretches by looking at them all.
type Cell = unpinned | plain | lasting

fn stretches_in(cells: [Cell]) -> List<Run> {
  var found = List<Run>()
  for block, cell in cells {
    if cell != :unpinned or not cells[block / blocks * blocks..][..blocks].has(:lasting) {
      continue
    }

    if block % blocks > 0 and cells[block - 1] == :unpinned {
      found[found.size - 1].size += 1
    } else {
      found.push(Run { start: block, size: 1 })
    }
  }

  found
}

test "it chooses as a search of every block would" (seed: u32) {
  var stretches = Stretches.new(region_count, blocks), rng = random.new(seed)
  var cells = List.filled(region_count * blocks, Cell.unpinned), pinned = List<Run>()
  for _ in 0..100 {
    start = rng.below(cells.size)
    run = Run { start, size: 1 + rng.below(blocks - start % blocks) }
    if cells[start..run.end()].all(cell => cell == :unpinned) {
      is_lasting = rng.below(3) == 0
      stretches.add_pinned(run, is_lasting)
      pinned.push(run)
      cells[start..run.end()].fill(if is_lasting { :lasting } else { :plain })
    } else if rng.below(2) == 0 {
      gone = pinned.swap_remove(rng.below(pinned.size))
      stretches.remove_pinned(gone)
      cells[gone.start..gone.end()].fill(:unpinned)
    }

    expected = stretches_in(cells)
    for size in 1..=blocks {
      expect stretches.shortest(size)
        == expected.filter(one => one.size >= size).sorted_by(one => (one.size, one.start)).first()
    }

    for region in 0..region_count {
      expect stretches.is_lasting(region) == cells[region * blocks..][..blocks].has(:lasting)
    }
  }
}
