type Step = add(u8, u8) | drop_blocks(u8) | split_off(u8)

const region_blocks = 16

// Firsts start just short of wrapping, as they would be after 2^32 blocks had been dropped.
test "a head holds the same blocks as a list of them" (steps: List<Step>) {
  var head = Head { entries: [Extent { first: u32.max_value() - 4, start: 0, size: 9 }] }
  var blocks = List.filled_by(9, block => block)
  for step in steps {
    match step {
      :add(start, more) => {
        size = 1 + more % (region_blocks - start % region_blocks)
        joins = blocks.last() == Int(start) - 1 and start % region_blocks != 0
        expect head.add(start, size, region_blocks) == not joins
        blocks.extend(List.filled_by(size, at => start + at))
      }
      :drop_blocks(more) => if not blocks.is_empty() {
        count = 1 + more % head.run(0).size
        head.drop_blocks(count)
        blocks.remove_range(0, count)
      }
      :split_off(at) => {
        taken = blocks_of(head.split_off(at % (head.run_count() + 1)))
        expect blocks.split_off(blocks.size - taken.size) == taken
      }
    }

    expect blocks_of(head.runs_from(0)) == blocks and head.blocks() == blocks.size
    for at, block in blocks {
      run = head.run(head.find(at))
      expect run.first <= at < run.first + run.size and run.start + at - run.first == block
    }
  }
}

fn blocks_of(runs: [Extent]) -> List<Int> {
  runs.flat_map(run => List.filled_by(run.size, at => run.start + at))
}

test "a head forgets the runs that it has dropped" {
  var head = Head.new()
  for start in 0..1000 {
    _ = head.add(u32(start), 1, region_blocks: 1)
    if head.blocks() > 10 { head.drop_blocks(1) }
    expect head.entries.size <= 22
  }
}
