import random
import ./folder { Folder }
import ./names { Target }

// Blocks and regions are tiny, so that short tests cross many of their edges.
const block_size = 3
const region_blocks = 4
const region_size = block_size * region_blocks
const region_count = 8

fn tiny_store(regions: Size = region_count) -> Store {
  Store.new(regions * region_size, block_size, region_size)
}

// Fills the volume with files of one block, and then leaves each region this many of them.
fn cluttered_store(live: [Int], pinned_regions: [Int] = []) -> Store {
  var store = tiny_store(regions: live.size)
  files = List.filled_by(live.size * region_blocks, _ => store.create())
  for file in files { store.write(file, 0, "log") }
  for block, file in files {
    if block % region_blocks >= live[block / region_blocks] { store.remove(file) }
  }

  for region in pinned_regions { _ = store.pin(files[region * region_blocks]) }

  store
}

// Returns the file that has a broken region's first block. In a cluttered store, that's the one
// that pins the region.
fn Store.first_file_in(self, region: Int) -> File {
  @file_at(@space.owner_of(region * region_blocks))
}

fn Store.read_back(self, file: File) -> List<u8> {
  var bytes = List.filled(@size(file), u8(0xff))
  expect @read(file, 0, edit bytes) == bytes.size
  bytes
}

test "a volume that isn't whole regions of whole blocks is refused" {
  (size, block, region) =
    each((0, 1, 4), (8, 0, 4), (8, 1, 0), (8, 3, 4), (9, 1, 4), (1 << 32, 1, 4))
  expect Store.new(size, block, region) fails :bad_geometry
}

test "a file never shows bytes that were cut off, or that another file left" {
  var store = tiny_store()
  other = store.create()
  store.write(other, 0, "top secret")
  store.remove(other)
  file = store.create()
  store.write(file, 0, "abc")
  store.resize(file, 1)
  store.write(file, 4, "z")
  store.resize(file, 7)
  expect store.read_back(file) == ['a', 0, 0, 0, 'z', 0, 0]
}

test "a removed file isn't mistaken for a later one" {
  var store = tiny_store()
  file = store.create()
  store.remove(file)
  _ = store.create()
  expect store.size(file) fails :missing
  expect store.write(file, 0, "a") fails :missing
  expect store.remove(file) fails :missing
}

test "an append of no bytes doesn't open the short path to a pinned file" {
  var store = tiny_store()
  file = store.create()
  store.append(file, "a")
  _ = store.pin(file)
  store.append(file, "")
  expect not store.append_in_room(file, "b")
}

test "the largest offset is refused for lack of space" {
  var store = tiny_store()
  file = store.create()
  expect store.write(file, 1 << 56, "a") fails :no_space
  expect store.resize(file, 1 << 56) fails :no_space
}

// The model keeps each file as a list of bytes.

data Shape { block_size: Size, region_blocks: Size, regions: Size }

const shapes = [
  Shape { block_size, region_blocks, regions: region_count },
  Shape { block_size: 1, region_blocks: 70, regions: 4 },
  Shape { block_size: 5, region_blocks: 1, regions: 24 },
  Shape { block_size: 16, region_blocks: 3, regions: 7 },
  Shape { block_size: 2, region_blocks: 8, regions: 6 },
]

fn Shape.region_size(self) -> Size { @block_size * @region_blocks }

fn Shape.blocks_for(self, bytes: Int) -> Int { (bytes + @block_size - 1) / @block_size }

const file_count = 12
type Pick = Int where 0 <= it < file_count

const folder_count = 2
type FolderPick = Int where 0 <= it < folder_count

// The last two have equal hashes.
const name_choices = ["a", "ab", "né", "a longer name", "bid-18556", "bid-33224"]
type NamePick = Int where 0 <= it < 6

// This stands for a size of up to three regions, whatever their shape.
type Length = u8

fn Shape.size_of(self, length: Length) -> Size { Int(length) % (3 * @region_size() + 1) }

type Step =
  | write(Pick, Length, Length)
  | append(Pick, Length)
  | resize(Pick, Length)
  | drop_start(Pick, Length)
  | read(Pick, Length, Length)
  | replace(Pick)
  | clear
  | pin(Pick)
  | lasting_pin(Pick)
  | unpin(Pick)
  | add_or_remove_name(FolderPick, NamePick)

data Model {
  file: File,
  bytes: List<u8> = [],
  pins: Int = 0,
  is_lasting: Bool = false,
  pinned_at: List<Piece> = [],
  // It has had a drop that wasn't whole regions, since it was last empty or had a first pin.
  is_shifted: Bool = false,
}

// The models of the folders' files follow those that a Pick can choose.
type Trial {
  shape: Shape,
  store: Store,
  models: List<Model>,
  folders: List<Folder>,
  rng: random.Rng,
}

fn Trial.new(shape: Shape, seed: u32) -> Trial {
  var store = Store.new(shape.regions * shape.region_size(), shape.block_size, shape.region_size())
  models = List.filled_by(file_count + folder_count, _ => Model { file: store.create() })
  folders = models[file_count..].map(model => Folder.new(model.file))
  Trial { shape, store, models, folders, rng: random.new(seed) }
}

fn Trial.free_blocks(self) -> Int {
  @shape.regions * @shape.region_blocks - @models.sum(model => @shape.blocks_for(model.bytes.size))
}

fn Trial.refusal(self, pick: Int, size: Int) -> Error? {
  if @models[pick].pins > 0 and size != @models[pick].bytes.size { return Error.pinned }
  extra = @shape.blocks_for(size) - @shape.blocks_for(@models[pick].bytes.size)
  if extra > @free_blocks() { Error.no_space } else { none }
}

// Makes a call, and expects the given refusal. Returns true if the call went through.
fn Trial.attempt(edit self, refusal: Error?, call: fn(edit Store) fails Error) -> Bool {
  before = copy @store
  call(edit @store) catch e {
    expect refusal == e
    expect @store.image == before.image and @store.files == before.files
    return false
  }

  expect refusal is none
  true
}

fn Trial.write(edit self, pick: Int, offset: Size, length: Size) {
  Model { file, bytes: old_bytes, .. } = @models[pick]
  bytes = @rng.bytes(length)
  size = if length == 0 { old_bytes.size } else { max(old_bytes.size, offset + length) }
  if not @attempt(@refusal(pick, size), (edit store) => store.write(file, offset, bytes)) { return }
  @models[pick].bytes.grow_to(size, 0)
  for i, byte in bytes { @models[pick].bytes[offset + i] = byte }
}

// Tries the short path first, as a volume does.
fn Trial.append(edit self, pick: Int, length: Size) {
  file = @models[pick].file
  bytes = @rng.bytes(length)
  went_through = @attempt(@refusal(pick, @models[pick].bytes.size + length), (edit store) => {
    if not store.append_in_room(file, bytes) { store.append(file, bytes) }
  })

  if went_through { @models[pick].bytes.extend(bytes) }
}

fn Trial.resize(edit self, pick: Int, size: Size) {
  file = @models[pick].file
  if @attempt(@refusal(pick, size), (edit store) => store.resize(file, size)) {
    @models[pick].bytes.truncate(size)
    @models[pick].bytes.grow_to(size, 0)
    if size == 0 { @models[pick].is_shifted = false }
  }
}

fn Trial.drop_start(edit self, pick: Int, count: Size) {
  earlier = copy self
  Model { file, bytes, .. } = earlier.models[pick]
  dropped = if count >= bytes.size { bytes.size } else { count - count % @shape.block_size }
  went_through = @attempt(@refusal(pick, bytes.size - dropped), (edit store) => {
    returned = store.drop_start(file, count)
    expect returned == dropped
  })

  if went_through {
    @models[pick].bytes.remove_range(0, dropped)
    if dropped % @shape.region_size() != 0 { @models[pick].is_shifted = true }
    if dropped == bytes.size { @models[pick].is_shifted = false }
    @check_dropping(earlier, pick, dropped)
  }
}

fn names_in(bytes: [u8]) -> List<Text> {
  bytes.utf8_lossy().split('/').filter(name => not name.is_empty()).map(name => copy name)
}

fn Trial.add_or_remove_name(edit self, which: FolderPick, choice: NamePick) {
  pick = file_count + which
  name = name_choices[choice]
  var folder = copy @folders[which]
  if folder.find(@store, name) is some(entry) {
    folder.remove(edit @store, name, entry)
    @models[pick].bytes = without_name(@models[pick].bytes, name)
  } else {
    target = Target { number: u32(choice), is_folder: false }
    refusal = @refusal(pick, @models[pick].bytes.size + name.size + 1)
    if @attempt(refusal, (edit store) => { _ = folder.add(edit store, name, target) }) {
      @models[pick].bytes.extend("{name}/")
    }
  }

  @folders[which] = folder
}

// A removed name turns to slashes, until over half of the folder's bytes are dead.
fn without_name(bytes: [u8], name: Str) -> List<u8> {
  text = "/{bytes.utf8_lossy()}".replace("/{name}/", "/".repeat(name.size + 2))[1..]
  packed = names_in(text).map(kept => "{kept}/").join("")
  if 2 * packed.size < text.size { packed.bytes } else { text.bytes }
}

fn Trial.check_folders(self) {
  for which, folder in @folders {
    listed = names_in(@models[file_count + which].bytes)
    expect folder.names(@store) == listed
    for choice, name in name_choices {
      found = folder.find(@store, name).map(entry => Int(entry.target.number))
      expect found == if listed.has(name) { some(choice) } else { none }
    }
  }
}

// Blocks that are `leaving` for the cleared region make room for what's moved out of it.
fn Trial.can_clear(self, leaving: Int = 0) -> Bool {
  regions = @survey()
  holes = regions.sum(seen => if seen.has_room() { seen.blocks - seen.live } else { 0 })
  holes + leaving >= @shape.region_blocks and regions.any(seen => seen.is_movable())
}

fn Trial.pin(edit self, pick: Int, is_lasting: Bool = false) {
  pieces = @store.pin(@models[pick].file, is_lasting)
  if @models[pick].pins == 0 {
    // A piece too many is excused only if other files have pinned every broken region.
    fewest = @models[pick].bytes.size.ceil_div(@shape.region_size())
    expect pieces.size == fewest or not @survey().any(seen => seen.is_movable())
    @models[pick].pinned_at = pieces
    @models[pick].is_lasting = is_lasting
    @models[pick].is_shifted = false
  }

  @models[pick].pins += 1
}

fn Trial.unpin(edit self, pick: Int) {
  Model { file, pins, .. } = @models[pick]
  refusal = if pins == 0 { some(Error.not_pinned) } else { none }
  if @attempt(refusal, (edit store) => store.unpin(file)) { @models[pick].pins -= 1 }
}

fn Trial.clear(edit self) {
  before = @survey()
  could_clear = @can_clear()
  cleared = @store.clear_region()
  expect (cleared is not none) == could_clear
  address = cleared else return
  region = address / @shape.region_size()
  expect before[region].is_cheapest_of(before)
  expect @survey()[region].live == 0
}

fn Trial.apply(edit self, step: Step) {
  match step {
    :write(pick, offset, length) => @write(pick, @shape.size_of(offset), @shape.size_of(length))
    :append(pick, length) => @append(pick, @shape.size_of(length))
    :resize(pick, length) => @resize(pick, @shape.size_of(length))
    :drop_start(pick, length) => @drop_start(pick, @shape.size_of(length))
    :read(pick, start, length) => {
      offset = @shape.size_of(start)
      Model { file, bytes, .. } = @models[pick]
      var buffer = List.filled(@shape.size_of(length), u8(0))
      count = @store.read(file, offset, edit buffer)
      expect buffer[..count] == bytes[min(offset, bytes.size)..].first_items(buffer.size)
    }
    :add_or_remove_name(which, choice) => @add_or_remove_name(which, choice)
    :clear => @clear()
    :pin(pick) => @pin(pick)
    :lasting_pin(pick) => @pin(pick, is_lasting: true)
    :unpin(pick) => @unpin(pick)
    :replace(pick) => {
      file = @models[pick].file
      refusal = if @models[pick].pins > 0 { some(Error.pinned) } else { none }
      if @attempt(refusal, (edit store) => store.remove(file)) {
        @models[pick] = Model { file: @store.create() }
      }
    }
  }
}

// A region, as the mappings show it.
data Seen {
  blocks: Int,
  live: Int = 0,
  is_one_piece: Bool = false,
  is_pinned: Bool = false,
  is_lasting: Bool = false,
}

fn Seen.has_room(self) -> Bool { 0 < @live < @blocks }

fn Seen.is_movable(self) -> Bool { @live > 0 and not @is_one_piece and not @is_pinned }

fn Seen.is_cheapest_of(self, regions: [Seen]) -> Bool {
  @is_movable() and regions.all(other => @live <= other.live or not other.is_movable())
}

fn Store.head_size(self, file: File) -> Int {
  if @files.is_short(file.number) { return 0 }
  @files.layout(file.number).head.blocks() * @geometry.block_size
}

fn Store.has_large_chunk_at(self, file: File, offset: Int) -> Bool {
  index = (offset - @head_size(file)).floor_div(@region_size())
  @files.layout(file.number).full.get(index) is some(:large(_))
}

// Checks the mappings against the model, and returns what they show of each region.
fn Trial.survey(self) -> List<Seen> {
  var is_live = List.filled(@shape.regions * @shape.region_blocks, false)
  var regions = List.filled(@shape.regions, Seen { blocks: @shape.region_blocks })
  for model in @models {
    var mapped = List<u8>()
    for piece in @store.mapping(model.file) {
      expect piece.offset == mapped.size
        and piece.size > 0
        and piece.address % @shape.block_size == 0

      // A shifted file may fill a region that's still broken.
      is_one_piece = @shape.blocks_for(piece.size) == @shape.region_blocks
        and (not model.is_shifted or @store.has_large_chunk_at(model.file, piece.offset))
      expect piece.is_large == (is_one_piece and piece.size == @shape.region_size())
      if piece.is_large { expect piece.address % @shape.region_size() == 0 }

      edit seen = regions[piece.address / @shape.region_size()]
      seen.live += @shape.blocks_for(piece.size)
      seen.is_one_piece = is_one_piece
      if model.pins > 0 { seen.is_pinned = true }
      if model.pins > 0 and model.is_lasting and not seen.is_one_piece { seen.is_lasting = true }

      mapped.extend(@store.image[piece.address..][..piece.size])
      for edit flag in is_live[piece.address / @shape.block_size..][..@shape.blocks_for(
        piece.size
      )] {
        expect not flag
        flag = true
      }
    }

    expect mapped == model.bytes
  }

  regions
}

fn Trial.mappings(self) -> List<List<Piece>> { @models.map(model => @store.mapping(model.file)) }

// If the chunk at `offset` has been promoted, then nothing was cheaper to empty than the region
// that it got. The chunk's own blocks had to move anyway, so they don't count.
fn Trial.check_promotion(self, earlier: Trial, pick: Int, offset: Int) {
  file = @models[pick].file
  promoted = @store.mapping(file).first_where(piece => piece.offset == offset) else return
  if @shape.blocks_for(promoted.size) < @shape.region_blocks { return }

  var regions = earlier.survey()
  for piece in earlier.store.mapping(file) {
    if offset <= piece.offset < offset + @shape.region_size() {
      regions[piece.address / @shape.region_size()].live -= @shape.blocks_for(piece.size)
    }
  }

  cost = regions[promoted.address / @shape.region_size()].live
  expect regions.all(seen => cost <= seen.live or (seen.live > 0 and not seen.is_movable()))
}

// One call may clear several regions, and each choice depends on the last. So these two do the
// call's work again, a region at a time, and expect every file to end up where it did.

fn Trial.check_growth(self, earlier: Trial, pick: Int) {
  Model { file, bytes, .. } = earlier.models[pick]
  size = @models[pick].bytes.size
  if @models[pick].file != file or size <= bytes.size { return }

  var replay = copy earlier
  if replay.store.has_head(file.number)
      and replay.store.files.layout(file.number).head_awaits_promotion
      and @shape.blocks_for(size) >= @shape.region_blocks {
    replay.store.lengthen(file.number)
    replay.store.cut_head_into_chunks(file.number)
  }

  head = replay.store.head_size(file)
  chunks = @shape.blocks_for(bytes.size - head) / @shape.region_blocks
  first = head + chunks * @shape.region_size()
  for offset in first..size by @shape.region_size() {
    before = copy replay
    replay.grow_chunks(pick, min(offset + @shape.region_size(), size))
    replay.check_promotion(before, pick, offset)
  }

  if first >= size { replay.grow_chunks(pick, size) }
  if head > 0 { replay.store.add_full_chunks_to_head(file.number) }
  expect replay.mappings() == @mappings()
}

// Extends a file, but keeps its full chunks out of its head, as they are partway through a call.
fn Trial.grow_chunks(edit self, pick: Int, size: Size) {
  Model { file, bytes, .. } = copy @models[pick]
  head = @store.head_size(file)
  if head == 0 { return @resize(pick, size) }

  (held, needed) = (@shape.blocks_for(bytes.size - head), @shape.blocks_for(size - head))
  @store.lengthen(file.number)
  if needed > held { @store.grow(file.number, held, needed) }
  @store.files.layout(file.number).size = size
  @store.fill_with_zeros(file, bytes.size, size)
  @models[pick].bytes.grow_to(size, 0)
}

fn Trial.check_pinning(self, earlier: Trial, pick: Int) {
  if @models[pick].pins == 0 or earlier.models[pick].pins > 0 { return }
  file = @models[pick].file
  var replay = copy earlier
  replay.store.files.lengthen(file.number, @shape.block_size)
  replay.store.cut_head_into_chunks(file.number)
  for index in 0..replay.store.files.layout(file.number).full.size {
    if replay.store.files.layout(file.number).full[index] is :large(_) { continue }
    before = copy replay
    if not replay.store.promote(file.number, index) { break }
    replay.check_promotion(before, pick, index * @shape.region_size())
  }

  if @models[pick].is_lasting { return @check_lasting(replay, pick) }
  promoted = copy replay
  replay.store.gather_remainder(file.number)
  expect replay.mappings() == @mappings()
  replay.check_gathering(promoted, pick)
}

// Returns the pieces that come after a file's full chunks.
fn Trial.remainder(self, pick: Int) -> List<Piece> {
  Model { file, bytes, .. } = @models[pick]
  offset = @shape.blocks_for(bytes.size) / @shape.region_blocks * @shape.region_size()
  @store.mapping(file).filter(piece => piece.offset >= offset)
}

// Returns the address of each block of each file, in order.
fn Trial.addresses(self) -> List<Int> {
  @mappings()
    .join([])
    .flat_map(
      piece => List.filled_by(
        @shape.blocks_for(piece.size),
        block => piece.address + block * @shape.block_size,
      )
    )
}

// A drop moves no block of any file, and clears no region.
fn Trial.check_dropping(self, earlier: Trial, pick: Int, dropped: Size) {
  first = @models[..pick].sum(model => @shape.blocks_for(model.bytes.size))
  var kept = earlier.addresses()
  kept.remove_range(first, first + @shape.blocks_for(dropped))
  expect @addresses() == kept
  expect @store.usage().moved_bytes == earlier.store.usage().moved_bytes
  expect @store.usage().cleared_regions == earlier.store.usage().cleared_regions
  expect @store.usage().whole_regions >= earlier.store.usage().whole_regions
}

fn Trial.check_gathering(self, earlier: Trial, pick: Int) {
  var regions = earlier.survey()
  scattered = earlier.remainder(pick)
  size = scattered.sum(piece => @shape.blocks_for(piece.size))
  has_hole = size <= earlier.store.space.largest_hole()
  if scattered.size <= 1 or not (has_hole or regions.any(seen => seen.is_movable())) {
    expect @mappings() == earlier.mappings() and @store.usage() == earlier.store.usage()
    return
  }

  // A remainder is small, so it's never given a whole region.
  [gathered] = @remainder(pick) else panic("the remainder is still scattered")
  chosen = gathered.address / @shape.region_size()
  expect regions[chosen].live > 0
  if has_hole { return }

  // If the remainder had to leave first to make room, its own blocks don't count.
  if not earlier.can_clear() {
    for piece in scattered {
      regions[piece.address / @shape.region_size()].live -= @shape.blocks_for(piece.size)
    }
  }

  expect regions[chosen].live == 0 or regions[chosen].is_cheapest_of(regions)
  if not earlier.can_clear(leaving: size) { @check_partial_clearing(earlier, pick, size) }
}

// Making room for the remainder's `size` blocks empties no region.
fn Trial.check_partial_clearing(self, earlier: Trial, pick: Int, size: Int) {
  @check_pushing_out(earlier, pick, size)
  expect @store.usage()
    == Usage { ..earlier.store.usage(), moved_bytes: @store.usage().moved_bytes }
}

// The remainder's `size` blocks push out no more than that many others, and all count as moved.
fn Trial.check_pushing_out(self, earlier: Trial, pick: Int, size: Int) {
  end = @models[..pick + 1].sum(model => @shape.blocks_for(model.bytes.size))
  was = earlier.addresses()
  var pushed_out = 0
  for at, address in @addresses() {
    if address != was[at] and not end - size <= at < end { pushed_out += 1 }
  }

  expect pushed_out <= size
  expect @store.usage().moved_bytes
    == earlier.store.usage().moved_bytes + (pushed_out + size) * @shape.block_size
}

// Returns the stretches, in blocks, as the pinned files' mappings show them.
fn Trial.stretches(self) -> List<Run> {
  var is_pinned = List.filled(@shape.regions * @shape.region_blocks, false), found = List<Run>()
  for model in @models {
    if model.pins == 0 { continue }
    for piece in model.pinned_at {
      is_pinned[piece.address / @shape.block_size..][..@shape.blocks_for(piece.size)].fill(true)
    }
  }

  regions = @survey()
  for block, flag in is_pinned {
    if flag or not regions[block / @shape.region_blocks].is_lasting { continue }
    if block % @shape.region_blocks == 0 or is_pinned[block - 1] {
      found.push(Run { start: block, size: 0 })
    }

    found[found.size - 1].size += 1
  }

  found
}

fn Trial.pieces_with_remainder_at(self, pick: Int, place: Run) -> Int {
  var store = copy @store
  file = @models[pick].file
  store.gather_in_stretch(file.number, store.files.layout(file.number).full.size, place)
  store.mapping(file).size
}

// `earlier` has promoted the file's full chunks, and has yet to place its remainder.
fn Trial.check_lasting(self, earlier: Trial, pick: Int) {
  var plain = copy earlier, regions = earlier.survey()
  plain.pin(pick)
  expect @models[pick].pinned_at.size <= plain.models[pick].pinned_at.size
  expect @store.usage().whole_regions >= earlier.store.usage().whole_regions
  expect @store.usage().cleared_regions == earlier.store.usage().cleared_regions

  was = earlier.remainder(pick)
  size = was.sum(piece => @shape.blocks_for(piece.size))
  is_unmoved = @mappings() == earlier.mappings()
    and @store.usage().moved_bytes == earlier.store.usage().moved_bytes
  if was.all(piece => was.size == 1 and regions[piece.address / @shape.region_size()].is_lasting) {
    expect is_unmoved
    return
  }

  long_enough = earlier.stretches().filter(stretch => stretch.size >= size)
  if long_enough.min_by(stretch => (stretch.size, stretch.start)) is some(shortest) {
    expect @store.usage().pinned_regions == earlier.store.usage().pinned_regions
    if @remainder(pick) is [only] and only.address == shortest.start * @shape.block_size {
      @check_pushing_out(earlier, pick, size)
    } else {
      expect earlier.pieces_with_remainder_at(pick, Run { start: shortest.start, size })
        > plain.models[pick].pinned_at.size
      expect @mappings() == plain.mappings() and @store.usage() == plain.store.usage()
    }
  } else if regions.any(seen => seen.is_movable()) {
    [only] = @remainder(pick) else panic("the remainder is still scattered")
    movable = List.filled_by(regions.size, region => region).filter(at => regions[at].is_movable())
    for piece in was {
      regions[piece.address / @shape.region_size()].live -= @shape.blocks_for(piece.size)
    }

    least = movable.map(at => regions[at].live).min()
    starts = movable.filter(at => regions[at].live == least).map(at => at * @shape.region_size())
    expect starts.has(only.address)
    if was is [one] and starts.has(one.address) {
      expect is_unmoved
    } else {
      @check_pushing_out(earlier, pick, size)
    }
  } else {
    expect @mappings() == plain.mappings() and @store.usage() == plain.store.usage()
  }
}

// Counts the full regions' worth of a file's blocks that aren't in one piece.
fn Trial.scattered_chunks(self, pick: Int) -> Int {
  Model { file, bytes, .. } = @models[pick]
  @shape.blocks_for(bytes.size) / @shape.region_blocks
    - @store.mapping(file).count(piece => @shape.blocks_for(piece.size) == @shape.region_blocks)
}

fn Trial.run(edit self, step: Step) {
  earlier = copy self
  before = @survey()
  @apply(step)
  after = @survey()
  @check_folders()
  expect @store.space.free_blocks() == @free_blocks()
  expect @store.space.whole_regions() == after.count(seen => seen.live == 0)
  expect @store.usage().pinned_regions
    == after.count(seen => seen.is_pinned and not seen.is_one_piece)

  // If this step broke a region, then it had filled all of the others.
  for region, seen in after {
    if before[region].live == 0 and seen.has_room() {
      expect after.count(other => other.has_room()) == 1
    }
  }

  for pick, model in @models {
    expect @store.read_back(model.file) == model.bytes
    for piece in @store.mapping(model.file) {
      if piece.is_large { expect piece.offset % @shape.region_size() == 0 }
    }

    @check_growth(earlier, pick)
    @check_pinning(earlier, pick)
    if model.pins > 0 { expect @store.mapping(model.file) == model.pinned_at }

    // Rule 7 waits only while a file is shifted.
    missed = if earlier.models[pick].is_shifted { 0 } else { earlier.scattered_chunks(pick) }
    if @scattered_chunks(pick) > missed and not model.is_shifted {
      expect after.all(seen => seen.live > 0 and not seen.is_movable())
    }
  }
}

// Generated lists of steps are short, so these wear the volume as well. Most files stay small.
fn Trial.random_step(edit self) -> Step {
  pick = @rng.below(file_count)
  small = max(2 * @shape.block_size, @shape.region_size() / 2)
  length = u8(@rng.below(if pick < 2 { 3 * @shape.region_size() } else { small }))
  offset = u8(@rng.below(@shape.region_size()))
  match @rng.below(22) {
    0 => :write(pick, offset, length)
    1..=4 => :append(pick, length)
    5 | 6 => :resize(pick, length)
    7 => :read(pick, offset, length)
    8 => :clear
    9 | 10 => if @rng.below(2) == 0 { :pin(pick) } else { :lasting_pin(pick) }
    11..=14 => :unpin(pick)
    15..=17 => :add_or_remove_name(@rng.below(folder_count), @rng.below(name_choices.size))
    18 | 19 => :drop_start(pick, offset)
    else => :replace(pick)
  }
}

test "the rules hold when any step comes between appends that fit in a block" (step: Step) {
  var trial = Trial.new(shapes[3], 0)
  for pick in 0..file_count { trial.run(:append(pick, 1)) }

  // This leaves the first file with a layout, and so with a short path.
  for length in [u8(32), 32, 1] { trial.run(:append(0, length)) }
  expect trial.store.append_in_room(trial.models[0].file, [])
  for next in [step, :append(0, 1), :clear, :append(0, 1)] { trial.run(next) }
}

const first_clutter = file_count + folder_count

// Fills the volume with clutter that isn't pinned, and removes some from each region.
fn Trial.cluttered(shape: Shape, seed: u32) -> Trial {
  var trial = Trial.new(shape, seed)
  while trial.free_blocks() > 0 {
    trial.models.push(Model { file: trial.store.create() })
    blocks = 1 + trial.rng.below(min(trial.free_blocks(), shape.region_blocks.ceil_div(4)))
    trial.append(trial.models.size - 1, blocks * shape.block_size)
  }

  for pick in first_clutter..trial.models.size {
    if trial.rng.below(5) < 3 { trial.resize(pick, 0) }
  }

  trial
}

test "each region that a long write or a pin clears is the cheapest" (seed: u32) {
  set_time_limit(120s)
  for shape in shapes {
    var trial = Trial.cluttered(shape, seed)
    trial.run(:append(0, u8(trial.rng.below(3 * shape.region_size()))))
    trial.run(:pin(0))

    // While the clutter is pinned, a file misses its promotions, and leaves them to its own pin.
    trial = Trial.cluttered(shape, seed)
    for pick in first_clutter..trial.models.size { trial.pin(pick) }
    trial.run(:append(0, u8(trial.rng.below(3 * shape.region_size()))))
    for pick in first_clutter..trial.models.size { trial.unpin(pick) }
    trial.run(:pin(0))
  }
}

test "a pin gives the fewest pieces, however few holes the file has left" (seed: u32) {
  set_time_limit(120s)
  for shape in shapes {
    // Another file takes most of the room, and the clutter may pin some of what's left.
    var trial = Trial.cluttered(shape, seed)
    left = min(trial.free_blocks(), trial.rng.below(3 * shape.region_blocks))
    trial.resize(1, (trial.free_blocks() - left) * shape.block_size)
    for _ in 0..trial.rng.below(3) { trial.pin(trial.rng.below(trial.models.size)) }
    trial.run(:append(0, u8(trial.rng.below(left * shape.block_size + 1))))

    // This leaves whole regions, which the remainder mustn't be given.
    if trial.rng.below(2) == 0 { trial.resize(1, 0) }
    trial.run(:pin(0))
  }
}

test "the rules hold as pins of both kinds come and go on a volume that's nearly full" (seed: u32) {
  set_time_limit(120s)
  for shape in shapes {
    var trial = Trial.cluttered(shape, seed)
    for pick in 0..file_count {
      trial.append(pick, trial.rng.below(shape.region_size() + shape.block_size))
    }

    for _ in 0..40 {
      pick = trial.rng.below(file_count)
      trial.run(match trial.rng.below(8) {
        0 => :pin(pick)
        1..=3 => :lasting_pin(pick)
        4 => :resize(pick, u8(trial.rng.below(shape.region_size())))
        else => :unpin(pick)
      })
    }
  }
}

test "a lasting pin gives no more pieces than a plain one after a missed promotion" (seed: u32) {
  set_time_limit(120s)
  for shape in shapes {
    // The clutter pins every region, and only some of it is lasting.
    var trial = Trial.cluttered(shape, seed)
    for pick in first_clutter..trial.models.size { trial.pin(pick, trial.rng.below(6) == 0) }
    for pick in first_clutter..trial.models.size {
      if trial.rng.below(4) == 0 { trial.unpin(pick) }
    }

    trial.append(0, shape.region_size() + trial.rng.below(shape.region_size() + 1))
    trial.run(:lasting_pin(0))
  }
}

test "a file that's pinned while it's scattered stays where it is" (seed: u32) {
  set_time_limit(120s)
  for shape in shapes {
    // While the clutter is pinned, the file misses its promotions.
    var trial = Trial.cluttered(shape, seed)
    for pick in first_clutter..trial.models.size { trial.pin(pick) }
    trial.run(:append(0, u8(trial.rng.below(3 * shape.region_size()))))
    trial.run(:pin(0))

    for pick in first_clutter..trial.models.size {
      trial.unpin(pick)
      if trial.rng.below(4) > 0 { trial.resize(pick, 0) }
    }

    for _ in 0..shape.regions { trial.run(:clear) }
    trial.run(:append(1, u8(shape.region_size())))
  }
}

test "what a drop keeps of a big file can be cleared, whether it was promoted or not" (seed: u32) {
  set_time_limit(120s)
  for shape in shapes {
    // If the clutter is pinned, the file misses its later promotions.
    var trial = Trial.cluttered(shape, seed)
    trial.append(0, trial.rng.below(2 * shape.region_size()))
    is_pinning = trial.rng.below(4) > 0
    for pick in first_clutter..trial.models.size {
      if is_pinning { trial.pin(pick) }
    }

    trial.append(0, trial.rng.below(trial.free_blocks() * shape.block_size + 1))
    for _ in 0..2 {
      count = trial.rng.choice([shape.region_size(), trial.rng.below(2 * shape.region_size())])
      trial.run(:drop_start(0, u8(count else panic("there are two choices"))))
      for pick in first_clutter..trial.models.size {
        if trial.rng.below(2) == 0 { trial.unpin(pick) }
      }

      for _ in 0..shape.regions { trial.run(:clear) }
    }
  }
}

test "the rules hold after each step on a new volume" (steps: List<Step>) {
  var trial = Trial.new(each(shapes), 0)
  for step in steps { trial.run(step) }
}

test "the rules hold after each step as a volume wears" (seed: u32) {
  set_time_limit(120s)
  for shape in shapes {
    var trial = Trial.new(shape, seed)
    for _ in 0..200 { trial.run(trial.random_step()) }
  }
}
