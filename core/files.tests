test "a slot that has run out of generations isn't used again" {
  var files = Files.new()
  first = files.add()
  files.slots[first.number].generation = u32.max_value() - each(u32(0), 1)
  last = files.file_at(first.number)
  files.remove(last.number)
  expect files.add().number != last.number
  expect files.size(each(first, last)) fails :missing
}

test "a slot's files all differ, whichever of them are folders" (kinds: List<Bool>) {
  var files = Files.new(), made = List<File>()
  for is_folder in kinds {
    file = files.add(is_folder)
    expect file.number == 0 and file.is_folder() == is_folder
    for earlier in made { expect files.size(earlier) fails :missing }
    made.push(file)
    files.remove(file.number)
  }
}

test "a file that was never made is missing" {
  expect Files.new().size(File { number: 0, generation: 0 }) fails :missing
}

test "a file in one run stays long if its size doesn't fit in a slot" {
  var files = Files.new()
  file = files.add()
  files.lengthen(file.number, block_size: 1 << 32)
  size = each((1 << 32) - 1, 1 << 32)
  files.layout(file.number).size = size
  files.layout(file.number).tail = RunList.of(start: 5, size: 1)
  files.shorten(file.number)
  expect files.size(file) == size and files.is_short(file.number) == (size < 1 << 32)
}
