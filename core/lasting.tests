test "what a remainder pushes out can go to the region that it had to itself" {
  var store = tiny_store(regions: 3)
  (anchor, neighbor, file) = (store.create(), store.create(), store.create())
  store.write(anchor, 0, "log")
  store.write(neighbor, 0, "rstuvwxyz")
  store.write(file, 0, "abcdefghi")
  _ = store.pin(neighbor)
  _ = store.pin(file)
  _ = store.pin(anchor, is_lasting: true)
  for other in [neighbor, file] { store.unpin(other) }

  expect store.pin(file, is_lasting: true).map(piece => piece.address) == [3]
  expect store.mapping(neighbor).map(piece => piece.address) == [12]
  expect store.read_back(file) == "abcdefghi".bytes
    and store.read_back(neighbor) == "rstuvwxyz".bytes
  expect store.usage().whole_regions == 1
}

// Returns regions that each have this many live blocks and are pinned, and a file that missed its
// promotion. Only the last region is lasting.
fn missed_promotion(live: [Int], text: Str) -> (Store, File) {
  var store = cluttered_store(live, pinned_regions: List.filled_by(live.size - 1, at => at))
  _ = store.pin(store.first_file_in(region: live.size - 1), is_lasting: true)
  file = store.create()
  store.write(file, 0, text)
  (store, file)
}

test "a lasting remainder passes over a stretch where it would split its own file" {
  (before, file) = missed_promotion([1, 1], "the quick brown")
  expect before.mapping(file).map(piece => (piece.address, piece.size)) == [(15, 9), (3, 3), (6, 3)]
  var store = copy before
  expect store.pin(file, is_lasting: true) == before.mapping(file)
  expect store.usage() == before.usage()
}

test "a lasting remainder pushes out its own file's blocks if that adds no piece" {
  (before, file) = missed_promotion([1, 1, 1], "the quick brown foxes")
  expect before.mapping(file) is [first, _, _] and first.address == 27
  var store = copy before
  expect store.pin(file, is_lasting: true) is [_, _, remainder] and remainder.address == 27
  expect store.read_back(file) == "the quick brown foxes".bytes
}
