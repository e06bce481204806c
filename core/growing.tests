test "logs that grow side by side stay in a few pieces, at a bounded cost" {
  var store = Store.new(4096, block_size: 1, region_size: 1024)
  logs = List.filled_by(4, _ => store.create())
  for at in 0..127 {
    for log in logs { store.write(log, at, [u8(at)]) }
  }

  for log in logs {
    expect store.mapping(log).size <= 7
    expect store.read_back(log) == List.filled_by(127, at => u8(at))
  }

  expect store.usage().moved_bytes <= 7 * 4 * 127
}

test "a big file that's growing goes to the largest hole, and a small one to the tightest" {
  var store = cluttered_store([3, 1, 3, 0])
  big = store.create()
  store.resize(big, region_size + block_size)
  store.resize(big, region_size + 2 * block_size)
  expect store.mapping(big) is [_, remainder] and remainder.address == region_size + block_size

  // Two holes have one block, and the newer is the one that the remainder has left.
  small = store.create()
  store.resize(small, 1)
  expect store.mapping(small).last()?.address == 11 * block_size
}
