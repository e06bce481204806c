// A store, and beside it a model that keeps each file as a list of bytes. Each call is made on
// both, and has to be refused or answered as the model says. checks.tests has the other checks.

import random
import /core/error { Error }
import /core/files { File }
import /core/folder { Folder }
import /core/names { Target }
import /core/space { Run }
import /core/store { Piece, Store, has_large_chunk_at, has_same_files }
import ../shape { Shape }

pub const file_count = 12
pub const folder_count = 2

// The last two have equal hashes.
pub const name_choices = ["a", "ab", "né", "a longer name", "bid-18556", "bid-33224"]

pub data Model {
  file: File,
  bytes: List<u8> = [],
  pins: Int = 0,
  is_lasting: Bool = false,
  pinned_at: List<Piece> = [],
  // It has had a drop that wasn't whole regions, since it was last empty or had a first pin.
  is_shifted: Bool = false,
}

// The first `file_count` models are of plain files, and those of the folders' files follow.
pub data Trial {
  shape: Shape,
  store: Store,
  models: List<Model>,
  folders: List<Folder>,
  rng: random.Rng,
  // What `clear_region` last returned.
  cleared: Int? = none,
}

pub fn Trial.new(shape: Shape, seed: u32) -> Trial {
  var store = Store.new(shape.size(), shape.block_size, shape.region_size())
  models = List.filled_by(file_count + folder_count, _ => Model { file: store.create() })
  folders = models[file_count..].map(model => Folder.new(model.file))
  Trial { shape, store, models, folders, rng: random.new(seed) }
}

pub fn Trial.free_blocks(self) -> Int {
  @shape.regions * @shape.region_blocks - @models.sum(model => @shape.blocks_for(model.bytes.size))
}

fn Trial.refusal(self, pick: Int, size: Int) -> Error? {
  if @models[pick].pins > 0 and size != @models[pick].bytes.size { return Error.pinned }
  extra = @shape.blocks_for(size) - @shape.blocks_for(@models[pick].bytes.size)
  if extra > @free_blocks() { Error.no_space } else { none }
}

// Makes a call, and expects the given refusal. Returns true if the call went through.
fn Trial.attempt(edit self, refusal: Error?, call: fn(edit Store) fails Error) -> Bool {
  before = copy @store
  call(edit @store) catch e {
    expect refusal == e
    expect @store.image == before.image and has_same_files(@store, before)
    return false
  }

  expect refusal is none
  true
}

pub fn Trial.write(edit self, pick: Int, offset: Size, length: Size) {
  Model { file, bytes: old_bytes, .. } = @models[pick]
  bytes = @rng.bytes(length)
  size = if length == 0 { old_bytes.size } else { max(old_bytes.size, offset + length) }
  if not @attempt(@refusal(pick, size), (edit store) => store.write(file, offset, bytes)) { return }
  @models[pick].bytes.grow_to(size, 0)
  for i, byte in bytes { @models[pick].bytes[offset + i] = byte }
}

// Tries the short path first, as a volume does.
pub fn Trial.append(edit self, pick: Int, length: Size) {
  file = @models[pick].file
  bytes = @rng.bytes(length)
  went_through = @attempt(@refusal(pick, @models[pick].bytes.size + length), (edit store) => {
    if not store.append_in_room(file, bytes) { store.append(file, bytes) }
  })

  if went_through { @models[pick].bytes.extend(bytes) }
}

pub fn Trial.resize(edit self, pick: Int, size: Size) {
  file = @models[pick].file
  if @attempt(@refusal(pick, size), (edit store) => store.resize(file, size)) {
    @models[pick].bytes.truncate(size)
    @models[pick].bytes.grow_to(size, 0)
    if size == 0 { @models[pick].is_shifted = false }
  }
}

pub fn Trial.drop_start(edit self, pick: Int, count: Size) {
  Model { file, bytes, .. } = copy @models[pick]
  dropped = if count >= bytes.size { bytes.size } else { count - count % @shape.block_size }
  went_through = @attempt(@refusal(pick, bytes.size - dropped), (edit store) => {
    returned = store.drop_start(file, count)
    expect returned == dropped
  })

  if went_through {
    @models[pick].bytes.remove_range(0, dropped)
    if dropped % @shape.region_size() != 0 { @models[pick].is_shifted = true }
    if dropped == bytes.size { @models[pick].is_shifted = false }
  }
}

pub fn Trial.read(self, pick: Int, offset: Size, length: Size) {
  Model { file, bytes, .. } = @models[pick]
  var buffer = List.filled(length, u8(0xff))
  count = @store.read(file, offset, edit buffer)
  expect buffer[..count] == bytes[min(offset, bytes.size)..].first_items(length)
}

pub fn Trial.replace(edit self, pick: Int) {
  file = @models[pick].file
  refusal = if @models[pick].pins > 0 { some(Error.pinned) } else { none }
  if @attempt(refusal, (edit store) => store.remove(file)) {
    @models[pick] = Model { file: @store.create() }
  }
}

pub fn Trial.pin(edit self, pick: Int, is_lasting: Bool = false) {
  pieces = @store.pin(@models[pick].file, is_lasting)
  if @models[pick].pins == 0 {
    @models[pick].pinned_at = pieces
    @models[pick].is_lasting = is_lasting
    @models[pick].is_shifted = false
  }

  @models[pick].pins += 1
}

pub fn Trial.unpin(edit self, pick: Int) {
  Model { file, pins, .. } = @models[pick]
  refusal = if pins == 0 { some(Error.not_pinned) } else { none }
  if @attempt(refusal, (edit store) => store.unpin(file)) { @models[pick].pins -= 1 }
}

pub fn Trial.clear(edit self) { @cleared = @store.clear_region() }

pub fn Trial.add_or_remove_name(edit self, which: Int, choice: Int) {
  pick = file_count + which
  name = name_choices[choice]
  var folder = copy @folders[which]
  if folder.find(@store, name) is some(entry) {
    folder.remove(edit @store, name, entry)
    @models[pick].bytes = without_name(@models[pick].bytes, name)
  } else {
    target = Target { number: u32(choice), is_folder: false }
    refusal = @refusal(pick, @models[pick].bytes.size + name.size + 1)
    if @attempt(refusal, (edit store) => { _ = folder.add(edit store, name, target) }) {
      @models[pick].bytes.extend("{name}/")
    }
  }

  @folders[which] = folder
}

pub fn names_in(bytes: [u8]) -> List<Text> {
  bytes.utf8_lossy().split('/').filter(name => not name.is_empty()).map(name => copy name)
}

// A removed name turns to slashes, until over half of the folder's bytes are dead.
fn without_name(bytes: [u8], name: Str) -> List<u8> {
  text = "/{bytes.utf8_lossy()}".replace("/{name}/", "/".repeat(name.size + 2))[1..]
  packed = names_in(text).map(kept => "{kept}/").join("")
  if 2 * packed.size < text.size { packed.bytes } else { text.bytes }
}

// The rest say what the mappings show.

// A region, as the mappings show it.
pub data Seen {
  blocks: Int,
  live: Int = 0,
  is_one_piece: Bool = false,
  is_pinned: Bool = false,
  is_lasting: Bool = false,
}

pub fn Seen.has_room(self) -> Bool { 0 < @live < @blocks }

pub fn Seen.is_movable(self) -> Bool { @live > 0 and not @is_one_piece and not @is_pinned }

pub fn Seen.is_cheapest_of(self, regions: [Seen]) -> Bool {
  @is_movable() and regions.all(other => @live <= other.live or not other.is_movable())
}

pub fn Trial.survey(self) -> List<Seen> {
  var regions = List.filled(@shape.regions, Seen { blocks: @shape.region_blocks })
  for model in @models {
    for piece in @store.mapping(model.file) {
      edit seen = regions[piece.address / @shape.region_size()]
      seen.live += @shape.blocks_for(piece.size)
      seen.is_one_piece = @has_own_region(model, piece)
      if model.pins > 0 { seen.is_pinned = true }
      if model.pins > 0 and model.is_lasting and not seen.is_one_piece { seen.is_lasting = true }
    }
  }

  regions
}

// A shifted file may fill a region that's still broken.
pub fn Trial.has_own_region(self, model: Model, piece: Piece) -> Bool {
  @shape.blocks_for(piece.size) == @shape.region_blocks
    and (not model.is_shifted or has_large_chunk_at(@store, model.file, piece.offset))
}

// Blocks that are `leaving` for the cleared region make room for what's moved out of it.
pub fn Trial.can_clear(self, leaving: Int = 0) -> Bool {
  regions = @survey()
  holes = regions.sum(seen => if seen.has_room() { seen.blocks - seen.live } else { 0 })
  holes + leaving >= @shape.region_blocks and regions.any(seen => seen.is_movable())
}

pub fn Trial.mappings(self) -> List<List<Piece>> {
  @models.map(model => @store.mapping(model.file))
}

// Returns the address of each block of each file, in order.
pub fn Trial.addresses(self) -> List<Int> {
  @mappings()
    .join([])
    .flat_map(
      piece => List.filled_by(
        @shape.blocks_for(piece.size),
        block => piece.address + block * @shape.block_size,
      )
    )
}

// Returns the pieces that come after a file's full chunks.
pub fn Trial.remainder(self, pick: Int) -> List<Piece> {
  Model { file, bytes, .. } = @models[pick]
  offset = @shape.blocks_for(bytes.size) / @shape.region_blocks * @shape.region_size()
  @store.mapping(file).filter(piece => piece.offset >= offset)
}

// Counts the full regions' worth of a file's blocks that aren't in one piece.
pub fn Trial.scattered_chunks(self, pick: Int) -> Int {
  Model { file, bytes, .. } = @models[pick]
  @shape.blocks_for(bytes.size) / @shape.region_blocks
    - @store.mapping(file).count(piece => @shape.blocks_for(piece.size) == @shape.region_blocks)
}

// Returns the stretches, in blocks, as the pinned files' mappings show them.
pub fn Trial.stretches(self) -> List<Run> {
  var is_pinned = List.filled(@shape.regions * @shape.region_blocks, false), found = List<Run>()
  for model in @models {
    if model.pins == 0 { continue }
    for piece in model.pinned_at {
      is_pinned[piece.address / @shape.block_size..][..@shape.blocks_for(piece.size)].fill(true)
    }
  }

  regions = @survey()
  for block, flag in is_pinned {
    if flag or not regions[block / @shape.region_blocks].is_lasting { continue }
    if block % @shape.region_blocks == 0 or is_pinned[block - 1] {
      found.push(Run { start: block, size: 0 })
    }

    found[found.size - 1].size += 1
  }

  found
}
