// Blocks and regions are tiny, so that short tests cross many of their edges.
const block_size = 3
const region_blocks = 4
const region_size = block_size * region_blocks
const region_count = 8

fn tiny_store(regions: Size = region_count) -> Store {
  Store.new(regions * region_size, block_size, region_size)
}

// Fills the volume with files of one block, and then leaves each region this many of them.
fn cluttered_store(live: [Int], pinned_regions: [Int] = []) -> Store {
  var store = tiny_store(regions: live.size)
  files = List.filled_by(live.size * region_blocks, _ => store.create())
  for file in files { store.write(file, 0, "log") }
  for block, file in files {
    if block % region_blocks >= live[block / region_blocks] { store.remove(file) }
  }

  for region in pinned_regions { _ = store.pin(files[region * region_blocks]) }

  store
}

// Returns the file that has a broken region's first block. In a cluttered store, that's the one
// that pins the region.
fn Store.first_file_in(self, region: Int) -> File {
  @file_at(@space.owner_of(region * region_blocks))
}

fn Store.read_back(self, file: File) -> List<u8> {
  var bytes = List.filled(@size(file), u8(0xff))
  expect @read(file, 0, edit bytes) == bytes.size
  bytes
}

test "a volume that isn't whole regions of whole blocks is refused" {
  (size, block, region) =
    each((0, 1, 4), (8, 0, 4), (8, 1, 0), (8, 3, 4), (9, 1, 4), (1 << 32, 1, 4))
  expect Store.new(size, block, region) fails :bad_geometry
}

test "a file never shows bytes that were cut off, or that another file left" {
  var store = tiny_store()
  other = store.create()
  store.write(other, 0, "top secret")
  store.remove(other)
  file = store.create()
  store.write(file, 0, "abc")
  store.resize(file, 1)
  store.write(file, 4, "z")
  store.resize(file, 7)
  expect store.read_back(file) == ['a', 0, 0, 0, 'z', 0, 0]
}

test "a removed file isn't mistaken for a later one" {
  var store = tiny_store()
  file = store.create()
  store.remove(file)
  _ = store.create()
  expect store.size(file) fails :missing
  expect store.write(file, 0, "a") fails :missing
  expect store.remove(file) fails :missing
}

test "an append of no bytes doesn't open the short path to a pinned file" {
  var store = tiny_store()
  file = store.create()
  store.append(file, "a")
  _ = store.pin(file)
  store.append(file, "")
  expect not store.append_in_room(file, "b")
}

test "the largest offset is refused for lack of space" {
  var store = tiny_store()
  file = store.create()
  expect store.write(file, 1 << 56, "a") fails :no_space
  expect store.resize(file, 1 << 56) fails :no_space
}

// tests/rules sees inside a store only through the rest of these, and uses them to stop a call
// between its steps.

pub fn has_same_files(store: Store, other: Store) -> Bool { store.files == other.files }

pub fn largest_hole(store: Store) -> Int { store.space.largest_hole() }

pub fn head_size(store: Store, file: File) -> Int {
  if store.files.is_short(file.number) { return 0 }
  store.files.layout(file.number).head.blocks() * store.geometry.block_size
}

pub fn head_awaits_promotion(store: Store, file: File) -> Bool {
  store.has_head(file.number) and store.files.layout(file.number).head_awaits_promotion
}

pub fn has_large_chunk_at(store: Store, file: File, offset: Int) -> Bool {
  index = (offset - head_size(store, file)).floor_div(store.region_size())
  store.files.layout(file.number).full.get(index) is some(:large(_))
}

pub fn cut_head_into_chunks(edit store: Store, file: File) {
  store.lengthen(file.number)
  store.cut_head_into_chunks(file.number)
}

pub fn add_full_chunks_to_head(edit store: Store, file: File) {
  store.add_full_chunks_to_head(file.number)
}

// Extends a file, but keeps its full chunks out of its head, as they are partway through a call.
pub fn grow_after_head(edit store: Store, file: File, size: Size) {
  (old_size, head) = (store.size(file), head_size(store, file))
  (had, wanted) = (store.blocks_for(old_size - head), store.blocks_for(size - head))
  store.lengthen(file.number)
  if wanted > had { store.grow(file.number, had, wanted) }
  store.files.layout(file.number).size = size
  store.fill_with_zeros(file, old_size, size)
}

pub fn promote(edit store: Store, file: File, index: Int) -> Bool {
  store.promote(file.number, index)
}

pub fn gather_remainder(edit store: Store, file: File) { store.gather_remainder(file.number) }

pub fn gather_in_stretch(edit store: Store, file: File, place: Run) {
  store.gather_in_stretch(file.number, store.files.layout(file.number).full.size, place)
}
