type Step = add(u8, u8) | drop_blocks(u8) | split_off(u8)

const region_blocks = 16

// Firsts start just short of wrapping, as they would be after 2^32 blocks had been dropped.
test "a run list holds the same blocks as a plain list of them" (steps: List<Step>) {
  dropped = u32.max_value() - 4
  var list = RunList { entries: [Extent { first: dropped, start: 0, size: 9 }], dropped }
  var blocks = List.filled_by(9, block => block)
  for step in steps {
    match step {
      :add(start, more) => {
        size = 1 + more % (region_blocks - start % region_blocks)
        joins = blocks.last() == Int(start) - 1 and start % region_blocks != 0
        expect list.add(start, size, region_blocks) == not joins
        blocks.extend(List.filled_by(size, at => start + at))
      }
      :drop_blocks(more) => if not blocks.is_empty() {
        count = 1 + more % list.run(0).size
        list.drop_blocks(count)
        blocks.remove_range(0, count)
      }
      :split_off(at) => {
        taken = blocks_of(list.split_off(at % (list.count() + 1)))
        expect blocks.split_off(blocks.size - taken.size) == taken
      }
    }

    expect blocks_of(list.runs_from(0)) == blocks and list.blocks() == blocks.size
    for at, block in blocks {
      run = list.run_at_byte(3 * at + at % 3, block_size: 3)
      expect run.first <= at < run.first + run.size and run.start + at - run.first == block
      expect list.run(list.count_within(at)) == run
      expect list.find_overlap(block, block + 1)
        == list.runs_from(0).find_where(other => other.start <= block < other.end())
      expect list.has_start_in(block, block + 1)
        == list.runs_from(0).any(other => other.start == block)
    }
  }
}

fn blocks_of(runs: [Extent]) -> List<Int> {
  runs.flat_map(run => List.filled_by(run.size, at => run.start + at))
}

test "a run list forgets the runs that it has dropped" {
  var list = RunList.new()
  for start in 0..1000 {
    _ = list.add(u32(start), 1, region_blocks: 1)
    if list.blocks() > 10 { list.drop_blocks(1) }
    expect list.entries.size <= 22
  }
}
