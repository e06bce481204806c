// A file system that keeps large aligned regions free of small files, so that a big file can be
// mapped in a few pieces however worn the volume is. The volume is simulated, in memory.
//
// Sizes, offsets and addresses are in bytes. A path is names with slashes between them, and starts
// at the root. A call that fails has changed nothing.

pub module

import ./core/error
import ./core/files
import ./core/folder { Folder }
import ./core/names { Target }
import ./core/space { Space }
import ./core/store { Store }

pub type Error = error.Error
pub type Piece = store.Piece
pub type Usage = store.Usage

// Refers to a file until it's removed. It carries the id of the volume that it came from.
pub type File { id: files.File, volume: u32 } where not id.is_folder()

File is Equal

// A folder's number is its position in `folders`.
pub type Volume {
  id: u32,
  store: Store,
  folders: List<Folder>,
  vacant_folders: List<u32> = [],
  newest: NewName? = none,
}
  claim @store.is_valid()
  // No File stands for a folder's names, whichever volume it came from.
  claim every file: File {
    every folder in @folders { file.id != folder.file }
  }
  // Whatever a call clears or promotes, it changes no file that it wasn't asked to, and breaks up
  // none of its large pieces. The calls that are left out here have claims of their own.
  claim every pub method except [write, append, resize, drop_start] {
    every file: File {
      if (old self).has(file) and @has(file) {
        @contents(file) == (old self).contents(file)
          and @store.stays_promoted(old @store, file.id.number)
      }
    }
  }
  claim every pub method except [remove, rename] {
    every file: File {
      if (old self).has(file) { @has(file) }
    }
  }
  claim every pub method { @id == old @id }
  // Large pieces are always aligned to the region size that the caller chose.
  claim every pub method { @region_size() == (old self).region_size() }
  // No call breaks a whole region for a small allocation while a broken one has room. Space's own
  // claims rule out any other way for the allocator to do that.
  claim every pub method {
    before Space.break_whole_region(space, _) { not space.has_room() }
  }

// Where the last name that was made went, so that its slot can be told where its bytes go.
type NewName { file: files.File, folder: u32, slot: Int }

const root: u32 = 0

// Returns an empty volume. Its size has to be a multiple of the region size, and that has to be a
// multiple of the block size. It refuses the files of any volume that has a different id.
pub fn Volume.new(
  size: Size,
  block_size: Size = 4096,
  region_size: Size = 2 << 20,
  id: u32 = 0,
) -> Volume fails Error {
  claim if succeeds { result.region_size() == region_size and result.id == id }

  var empty = Store.new(size, block_size, region_size)
  folders: List<Folder> = [Folder.new(empty.create(is_folder: true))]
  Volume { id, store: empty, folders }
}

// Is the file from a volume that has this one's id?
pub spec fn Volume.owns(self, file: File) -> Bool { file.volume == @id }

// Is the file this volume's, and still there?
pub spec fn Volume.has(self, file: File) -> Bool { @owns(file) and @store.has(file.id) }

// Returns the file's bytes. Other claims are stated in terms of this, and `read_all` ties it to
// them.
pub spec fn Volume.contents(self, file: File) -> [u8] { @store.contents(file.id.number) }

// Does every other file hold what it did, and is it still promoted if it was?
pub spec fn Volume.keeps_others(self, before: Volume, file: File) -> Bool {
  @store.keeps_contents_but(before.store, file.id.number)
}

pub fn Volume.region_size(self) -> Size { @store.region_size() }

pub fn Volume.usage(self) -> Usage { @store.usage() }

// Makes an empty file, in a folder that exists.
pub fn Volume.create(edit self, path: Str) -> File fails Error {
  claim if succeeds { @store.crowds(old @store) }
  claim if succeeds { @has(result) and not (old self).has(result) }
  claim if succeeds { @contents(result) == [] }

  File { id: @add(path), volume: @id }
}

// Makes an empty folder, in one that exists.
pub fn Volume.make_folder(edit self, path: Str) fails Error {
  claim if succeeds { @store.crowds(old @store) }

  number = @vacant_folders.last() else u32(@folders.size)
  made = Folder.new(@add(path, as_folder: number))
  if @vacant_folders.pop() is none { @folders.push(made) } else { @folders[number] = made }
}

// Finds a file. There's nothing to close.
pub fn Volume.open(self, path: Str) -> File fails Error {
  claim if succeeds { @owns(result) }

  target = @resolve(path)
  if target.is_folder { fail Error.is_folder }
  File { id: @store.file_at(target.number), volume: @id }
}

// Returns the names in a folder, oldest first.
pub fn Volume.list(self, path: Str) -> List<Text> fails Error {
  target = @resolve(path)
  if not target.is_folder { fail Error.not_folder }
  @folders[target.number].names(@store)
}

// Removes a file that isn't pinned, or an empty folder.
pub fn Volume.remove(edit self, path: Str) fails Error {
  (parent, name) = @locate(path)
  entry = @folders[parent].find(@store, name) else fail Error.missing
  number = entry.target.number
  if entry.target.is_folder {
    if not @folders[number].is_empty() { fail Error.not_empty }
    @store.remove(@folders[number].file)
    @vacant_folders.push(number)
  } else {
    @store.remove(@store.file_at(number))
  }

  @folders[parent].remove(edit @store, name, entry)
}

// Moves a file or a folder, without moving its blocks. A file replaces another that has the new
// path, unless that one is pinned.
pub fn Volume.rename(edit self, path: Str, new_path: Str) fails Error {
  (parent, name) = @locate(path)
  moved = (@folders[parent].find(@store, name) else fail Error.missing).target
  (new_parent, new_name) = @locate(new_path)
  if new_parent == parent and new_name == name { return }
  if moved.is_folder and names_in(new_path).starts_with(names_in(path)) { fail Error.inside_itself }

  if @folders[new_parent].find(@store, new_name) is some(replaced) {
    if moved.is_folder or replaced.target.is_folder { fail Error.exists }
    @store.remove(@store.file_at(replaced.target.number))
    @folders[new_parent].repoint(new_name, replaced, moved.number)
  } else {
    _ = @folders[new_parent].add(edit @store, new_name, moved)
  }

  prove every file: File {
    if (old self).has(file) and @has(file) { @store.stays_promoted(old @store, file.id.number) }
  }

  entry = @folders[parent].find(@store, name) else panic("the old name is still there")
  @folders[parent].remove(edit @store, name, entry)
}

pub fn Volume.size(self, file: File) -> Size fails Error {
  claim if not @owns(file) { fails Error.wrong_volume }
  claim if @has(file) { succeeds and result == @contents(file).size } else { fails }

  @store.size(@id_of(file))
}

// Fills as much of `buffer` as the file has from `offset` on, and returns how much that was.
pub inline fn Volume.read(self, file: File, offset: Size, edit buffer: [u8]) -> Size fails Error {
  claim if not @owns(file) { fails Error.wrong_volume }
  claim if @has(file) {
    succeeds and @store.has_read(file.id.number, offset, buffer, result)
  } else {
    fails
  }

  @store.read(@id_of(file), offset, edit buffer)
}

pub fn Volume.read_all(self, file: File) -> List<u8> fails Error {
  claim if not @owns(file) { fails Error.wrong_volume }
  claim if @has(file) { succeeds and result == @contents(file) } else { fails }

  @store.read_all(@id_of(file))
}

// Writes all of the bytes or none. If `offset` is past the end, the gap is filled with zeros.
pub fn Volume.write(edit self, file: File, offset: Size, bytes: [u8]) fails Error {
  claim if not @owns(file) { fails Error.wrong_volume }
  claim if @owns(file) {
    succeeds == (old @store).can_write(file.id, offset, bytes.size)
  }

  claim if fails {
    identical(self, old self)
  } else {
    @keeps_others(old self, file) and @store.has_written(old @store, file.id, offset, bytes)
  }

  claim @store.crowds(old @store) and @store.keeps_promoted(old @store, file.id.number)

  @store.write(@id_of(file), offset, bytes)
  @hint_if_newest(file)
}

pub fn Volume.append(edit self, file: File, bytes: [u8]) fails Error {
  claim if not @owns(file) { fails Error.wrong_volume }
  claim if not (old self).has(file) { fails }
  claim if @owns(file)
      and (old @store).can_write(file.id, (old self).contents(file).size, bytes.size) {
    succeeds
  }

  claim if fails {
    identical(self, old self)
  } else {
    @keeps_others(old self, file) and @contents(file) == (old self).contents(file) + bytes
  }

  claim @store.crowds(old @store) and @store.keeps_promoted(old @store, file.id.number)

  id = @id_of(file)
  if @store.append_in_room(id, bytes) { return }
  @store.append(id, bytes)
  @hint_if_newest(file)
}

// Cuts a file short, or extends it with zeros.
pub fn Volume.resize(edit self, file: File, size: Size) fails Error {
  claim if not @owns(file) { fails Error.wrong_volume }
  claim if @owns(file) { succeeds == (old @store).can_have_size(file.id, size) }
  claim if fails {
    identical(self, old self)
  } else {
    @keeps_others(old self, file) and @store.has_resized_to(old @store, file.id, size)
  }

  claim @store.crowds(old @store) and @store.keeps_promoted(old @store, file.id.number)

  @store.resize(@id_of(file), size)
}

// Drops bytes from the start of a file, and returns how many. That's all of them if `count` is the
// file's size or more, and otherwise `count` rounded down to whole blocks. The rest then start at
// offset 0. It's refused as cutting the file short would be.
//
// Nothing moves. But unless the drop is whole regions, the file may have no large pieces until its
// next first pin, which then copies each full region's worth.
pub fn Volume.drop_start(edit self, file: File, count: Size) -> Size fails Error {
  claim if not @owns(file) { fails Error.wrong_volume }
  claim if @owns(file) { succeeds == (old @store).can_drop(file.id, count) }
  claim if fails or result == 0 { identical(self, old self) }
  claim if succeeds {
    result == (old @store).bytes_to_drop(file.id.number, count)
      and @keeps_others(old self, file)
      and @store.has_dropped(old @store, file.id.number, result)
      and @store.has_moved_nothing(old @store, file.id.number, result)
  }

  claim if succeeds and (result % @region_size() == 0 or @contents(file).size == 0) {
    @store.stays_promoted(old @store, file.id.number)
  }

  @store.drop_start(@id_of(file), count)
}

// Returns pieces that cover the file, in order. Unless the file is pinned, any later change to the
// volume may move it.
pub fn Volume.mapping(self, file: File) -> List<Piece> fails Error {
  claim if not @owns(file) { fails Error.wrong_volume }
  claim succeeds == @has(file)
  claim if succeeds { store.large_pieces_are_aligned(result, @region_size()) }
  claim if succeeds { @store.is_mapping_of(file.id.number, result) }

  @store.mapping(@id_of(file))
}

// Moves a file into large pieces and one remainder, unless other pins leave no region for them.
// Returns a mapping that stays true until each `pin` has had its `unpin`. Until then the file can
// be overwritten, but not resized or removed.
//
// A pinned remainder keeps its region from being cleared. So if a file will stay pinned for long,
// set `is_lasting`, which moves the remainder in among other lasting files. A file's first pin
// decides that, and further pins move nothing.
pub fn Volume.pin(edit self, file: File, is_lasting: Bool = false) -> List<Piece> fails Error {
  claim if not @owns(file) { fails Error.wrong_volume }
  claim succeeds == (old self).has(file)
  claim if fails { identical(self, old self) }
  claim if (old @store).needs_no_region(file.id.number) { @store.keeps_whole_regions(old @store) }
  claim if succeeds { store.large_pieces_are_aligned(result, @region_size()) }
  claim if succeeds { @store.is_mapping_of(file.id.number, result) }
  claim if succeeds and (old @store).would_promote(file.id.number) {
    @store.is_promoted(file.id.number)
  }

  claim if succeeds and (old @store).would_gather(file.id.number) {
    result.size == @store.fewest_pieces(file.id.number)
  }

  @store.pin(@id_of(file), is_lasting)
}

pub fn Volume.unpin(edit self, file: File) fails Error {
  claim if not @owns(file) { fails Error.wrong_volume }
  claim if not (old self).has(file) { fails and identical(self, old self) }

  @store.unpin(@id_of(file))
}

// Returns what the volume now holds where the piece is, without copying it. The piece has to be
// inside the volume.
pub fn Volume.view(self, piece: Piece) -> [u8] {
  claim result == @store.bytes_at(piece)

  @store.image[piece.address..][..piece.size]
}

// Clears the movable region with the fewest live blocks, and returns its address. Writes do this
// when they need to, so call it only to get the work done early. Returns none if no region is
// movable, or if the broken regions' free blocks add up to less than a region.
pub fn Volume.clear_region(edit self) -> Int? {
  claim @store.has_cleared(old @store, result) and @store.keeps_contents(old @store)
  claim @store.keeps_whole_regions(old @store)

  @store.clear_region()
}

// Each call that takes a file starts with this, since no other refusal comes before it.
inline fn Volume.id_of(self, file: File) -> files.File {
  if file.volume != @id { fail Error.wrong_volume }
  file.id
}

// Makes a file, and gives the path to it, or to the folder whose names it will hold.
inline fn Volume.add(edit self, path: Str, as_folder: u32? = none) -> files.File {
  (parent, name) = @locate(path)
  if @folders[parent].find(@store, name) is not none { fail Error.exists }
  is_folder = as_folder is not none
  id = @store.create(is_folder)
  target = Target { number: as_folder else id.number, is_folder }
  slot = @folders[parent].add(edit @store, name, target) catch e {
    @store.remove(id)
    fail e
  }

  @newest = slot.map(at => NewName { file: id, folder: parent, slot: at })
  id
}

// Most small files are written once, straight after they're made.
fn Volume.hint_if_newest(edit self, file: File) {
  if @newest is some(name) and name.file == file.id {
    @folders[name.folder].set_hint(@store, name.slot, file.id)
  }
}

// Returns the folder that a path is in, and the path's last name.
inline fn Volume.locate(self, path: Str) -> (u32, Str) {
  from path

  (parent, name) = @walk(path)
  if name.is_empty() { fail Error.bad_path }
  (parent, name)
}

inline fn Volume.resolve(self, path: Str) -> Target {
  (parent, name) = @walk(path)
  if name.is_empty() { return Target { number: root, is_folder: true } }
  (@folders[parent].find(@store, name, will_read: true) else fail Error.missing).target
}

// Does the job of `locate`, but returns an empty name for the root.
fn Volume.walk(self, path: Str) -> (u32, Str) {
  from path

  var parent = root, name = path[..0]
  for next in path.split('/') {
    if next.is_empty() { continue }
    if not name.is_empty() {
      entry = @folders[parent].find(@store, name) else fail why_not_found(path, :missing)
      if not entry.target.is_folder { fail why_not_found(path, :not_folder) }
      parent = entry.target.number
    }

    name = next
  }

  if is_dots(name) { fail Error.bad_path }
  (parent, name)
}

// Nothing is named . or .., so a path has to be searched for them only if it wasn't found.
fn why_not_found(path: Str, otherwise: Error) -> Error {
  if path.split('/').any(is_dots) { :bad_path } else { otherwise }
}

fn is_dots(name: Str) -> Bool { name == "." or name == ".." }

fn names_in(path: Str) -> List<Str> { path.split('/').filter(name => not name.is_empty()) }
