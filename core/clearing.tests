test "a large file gets the region that's cheapest to clear" {
  var store = cluttered_store([3, 1, 2])
  file = store.create()
  store.write(file, 0, "abcdefghijkl")
  expect store.mapping(file) == [Piece { offset: 0, address: 12, size: 12, is_large: true }]
  expect store.usage() == Usage {
    free_bytes: 6,
    whole_regions: 0,
    cleared_regions: 1,
    moved_bytes: 3,
    pinned_regions: 0,
  }
}

test "clearing passes over a cheaper region that's pinned" {
  var store = cluttered_store([3, 1, 2], pinned_regions: [1])
  expect store.clear_region() == 2 * region_size
}

// The file fills its second chunk partly before it misses its promotion, and partly after.
test "clearing moves the runs of any chunk that missed its promotion" {
  regions = [0, 1, 2, 3, 4, 5]
  var store = cluttered_store([1; 6], pinned_regions: regions)
  text = "the quick brown fox jumps over"
  file = store.create()
  for part in text.bytes.chunks(each(1, 16, 30)) { store.append(file, part) }
  expect store.mapping(file).all(piece => not piece.is_large)

  region = each(regions)
  store.unpin(store.first_file_in(region))
  expect store.clear_region() == region * region_size
  expect store.mapping(file).all(piece => piece.address / region_size != region)
  expect store.read_back(file) == text.bytes
}

test "clearing finds the runs of a scattered chunk after a drop has renumbered it" {
  regions = [0, 1, 2, 3, 4, 5]
  var store = cluttered_store([1; 6], pinned_regions: regions)
  text = "the quick brown fox jumps over the lazy dog"
  file = store.create()
  store.append(file, text)
  count = each(block_size, region_size, region_size + block_size)
  expect store.drop_start(file, count) == count and store.usage().moved_bytes == 0

  region = each(regions)
  store.unpin(store.first_file_in(region))
  expect store.clear_region() == region * region_size
  expect store.read_back(file) == text.bytes[count..]
}

// A test is stopped if it takes too long, and this one would if its work grew with the square of
// the runs.
test "clearing a region that has many runs of one file doesn't take long" {
  blocks = 1 << 18
  var store = Store.new(2 * blocks, block_size: 1, region_size: blocks)
  files = List.filled_by(blocks + 1, _ => store.create())
  for file in files { store.resize(file, 1) }
  store.resize(files[blocks], blocks - 1)
  store.resize(store.create(), 1)
  for at in reverse 0..blocks / 2 { store.remove(files[2 * at]) }
  table = store.create()
  store.resize(table, blocks / 2)
  expect store.mapping(table).size == blocks / 2

  // Only the table is left in the first region, and the second is pinned.
  for at in 1..blocks by 2 { store.remove(files[at]) }
  store.resize(files[blocks], 1)
  _ = store.pin(files[blocks])
  expect store.clear_region() == 0
}
