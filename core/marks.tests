const block_count = 256

test "it finds what a search of every block would" (added: List<u8>, removed: List<u8>, from: u8) {
  var marks = Marks.new(block_count), flags = List.filled(block_count, false)
  for block in added {
    marks.add(block)
    flags[block] = true
  }

  for block in removed {
    marks.remove(block)
    flags[block] = false
  }

  for block, flag in flags { expect marks.has(block) == flag }
  for to in Int(from)..=block_count {
    range = flags[from..to]
    expect marks.first_in(from, to) == range.find(true).map(at => from + at)
    expect marks.last_in(from, to) == range.find_last_where(flag => flag).map(at => from + at)
  }
}
