test "pinning gathers a scattered remainder, without breaking a whole region" {
  var store = cluttered_store([3, 2, 0, 3, 3, 3, 3])
  file = store.create()
  store.write(file, 0, "abcdefgh")
  expect store.mapping(file).size == 2
  expect store.pin(file) is [only] and only.address % region_size == 0
  expect store.read_back(file) == "abcdefgh".bytes and store.usage().whole_regions == 1
}

// In the first, the file takes three of the four holes. In the second, it takes the only hole and
// goes on in a region that was whole.
test "pinning gathers a remainder that has used up the holes" {
  var store = cluttered_store(each([3, 3, 3, 3, 0], [3, 0, 0, 4, 4]))
  file = store.create()
  store.write(file, 0, "abcdefgh")
  expect store.mapping(file).size > 1 and store.usage().whole_regions == 1
  expect store.pin(file).size == 1
  expect store.read_back(file) == "abcdefgh".bytes and store.usage().whole_regions == 1
}

test "a pin gives the last movable region to a full chunk, and not to the remainder" {
  var store = cluttered_store([2; 5], pinned_regions: [0, 1, 2, 3, 4])
  neighbor = store.first_file_in(region: 0)
  file = store.create()
  store.write(file, 0, "the quick brown foxes")
  store.unpin(neighbor)
  expect store.pin(file).map(piece => piece.is_large) == [true, false, false]
  expect store.read_back(file) == "the quick brown foxes".bytes
}

test "a remainder pushes out only the part of a run that's in its way" {
  var store = tiny_store(regions: 1)
  first = store.create()
  store.write(first, 0, "log")
  neighbor = store.create()
  store.write(neighbor, 0, "uvwxyz")
  store.remove(first)
  file = store.create()
  store.write(file, 0, "abcdef")
  expect store.mapping(file).size == 2

  expect store.pin(file) == [Piece { offset: 0, address: 0, size: 6, is_large: false }]
  expect store.mapping(neighbor).map(piece => piece.address) == [9, 6]
  expect store.read_back(file) == "abcdef".bytes and store.read_back(neighbor) == "uvwxyz".bytes
  expect store.usage() == Usage {
    free_bytes: 0,
    whole_regions: 0,
    cleared_regions: 0,
    moved_bytes: 9,
    pinned_regions: 1,
  }
}
