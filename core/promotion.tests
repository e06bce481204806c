test "a file is mapped as large pieces and a small remainder" {
  var store = tiny_store()
  file = store.create()
  store.resize(file, 2 * region_size + 4)
  expect store.mapping(file) == [
    Piece { offset: 0, address: 0, size: 12, is_large: true },
    Piece { offset: 12, address: 12, size: 12, is_large: true },
    Piece { offset: 24, address: 24, size: 4, is_large: false },
  ]
}

test "a file that grows among clutter is promoted to a whole region" {
  var store = tiny_store()
  store.write(store.create(), 0, "log")
  file = store.create()
  store.write(file, 0, "abcdefgh")
  expect store.mapping(file) == [Piece { offset: 0, address: 3, size: 8, is_large: false }]
  store.write(file, 8, "ijkl")
  expect store.mapping(file) == [Piece { offset: 0, address: 12, size: 12, is_large: true }]
  expect store.read_back(file) == "abcdefghijkl".bytes
}

test "a file that grows alone in a region is promoted where it is" {
  var store = tiny_store(regions: 1)
  file = store.create()
  for size in 1..=region_size { store.resize(file, size) }
  expect store.mapping(file) == [Piece { offset: 0, address: 0, size: 12, is_large: true }]
}

test "a file is promoted even by the write that takes the last free block" {
  var store = cluttered_store([3, 3, 3, 3])
  file = store.create()
  for byte in "abcdefghijkl".bytes { store.write(file, store.size(file), [byte]) }
  expect store.mapping(file) is [only] and only.is_large
  expect store.read_back(file) == "abcdefghijkl".bytes and store.space.free_blocks() == 0
}

test "a file that's written while every region is pinned is promoted when it's next pinned" {
  var store = cluttered_store([2, 2], pinned_regions: [0, 1])
  neighbor = store.first_file_in(region: 0)
  file = store.create()
  store.write(file, 0, "abcdefghijkl")
  expect store.mapping(file).map(piece => piece.is_large) == [false, false]
  store.unpin(neighbor)
  expect store.pin(file) == [Piece { offset: 0, address: 0, size: 12, is_large: true }]
  expect store.read_back(file) == "abcdefghijkl".bytes
}

test "a chunk that clearing brings together in a region is reported as large" {
  var store = tiny_store(regions: 2)
  files = List.filled_by(4, _ => store.create())
  for file in files { store.resize(file, 2 * block_size) }
  for i in [3, 0] { store.remove(files[i]) }
  for i in [1, 2] { _ = store.pin(files[i]) }
  file = store.create()
  store.write(file, 0, "abcdefghijkl")
  expect store.mapping(file).map(piece => piece.address) == [0, 18]

  for i in [1, 2] {
    store.unpin(files[i])
    store.remove(files[i])
  }

  expect store.clear_region() == region_size
  expect store.mapping(file) == [Piece { offset: 0, address: 0, size: 12, is_large: true }]
  expect store.read_back(file) == "abcdefghijkl".bytes
}
