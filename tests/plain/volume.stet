// The package without its tuning or its claims. Only tests use this folder, to check that tuning
// changes no answer. To change a rule, change it here first.

import /core/error
import ./folder { Folder }
import ./store { Store }

pub type Error = error.Error
pub type Piece = store.Piece
pub type Usage = store.Usage

// Refers to a file until it's removed. It carries the id of the volume that it came from.
pub type File { id: store.File, volume: u32 }

File is Equal

pub type Volume { id: u32, store: Store, root: store.File, folders: Map<store.File, Folder> }

// Returns an empty volume. Its size has to be a multiple of the region size, and that has to be a
// multiple of the block size.
pub fn Volume.new(
  size: Size,
  block_size: Size = 4096,
  region_size: Size = 2 << 20,
  id: u32 = 0,
) -> Volume fails Error {
  var empty = Store.new(size, block_size, region_size)
  root = empty.create()
  Volume { id, store: empty, root, folders: Map.of_pairs([(root, Folder.new(root))]) }
}

pub fn Volume.region_size(self) -> Size { @store.region_size() }

pub fn Volume.usage(self) -> Usage { @store.usage() }

// Makes an empty file, in a folder that exists.
pub fn Volume.create(edit self, path: Str) -> File fails Error {
  File { id: @add(path), volume: @id }
}

// Makes an empty folder, in one that exists.
pub fn Volume.make_folder(edit self, path: Str) fails Error {
  id = @add(path)
  @folders[id] = Folder.new(id)
}

// Finds a file. There's nothing to close.
pub fn Volume.open(self, path: Str) -> File fails Error {
  id = @resolve(names_in(path))
  if @folders.has(id) { fail Error.is_folder }
  File { id, volume: @id }
}

// Returns the names in a folder, oldest first.
pub fn Volume.list(self, path: Str) -> List<Text> fails Error {
  @folder(@resolve(names_in(path))).names(@store)
}

// Removes a file that isn't pinned, or an empty folder.
pub fn Volume.remove(edit self, path: Str) fails Error {
  (parent, name) = @locate(path)
  id = @folders[parent].find(name) else fail Error.missing
  if @folders.get(id) is some(inner) and not inner.is_empty() { fail Error.not_empty }
  @store.remove(id)
  @folders.swap_remove(id)
  @folders[parent].remove(edit @store, name)
}

// Moves a file or a folder, without moving its blocks. A file replaces another that has the new
// path, unless that one is pinned.
pub fn Volume.rename(edit self, path: Str, new_path: Str) fails Error {
  (parent, name) = @locate(path)
  id = @folders[parent].find(name) else fail Error.missing
  (new_parent, new_name) = @locate(new_path)
  if new_parent == parent and new_name == name { return }
  if names_in(new_path).starts_with(names_in(path)) { fail Error.inside_itself }

  if @folders[new_parent].find(new_name) is some(replaced) {
    if @folders.has(id) or @folders.has(replaced) { fail Error.exists }
    @store.remove(replaced)
    @folders[new_parent].repoint(new_name, id)
  } else {
    @folders[new_parent].add(edit @store, new_name, id)
  }

  @folders[parent].remove(edit @store, name)
}

pub fn Volume.size(self, file: File) -> Size fails Error { @store.size(@id_of(file)) }

// Fills as much of `buffer` as the file has from `offset` on, and returns how much that was.
pub fn Volume.read(self, file: File, offset: Size, edit buffer: [u8]) -> Size fails Error {
  @store.read(@id_of(file), offset, edit buffer)
}

pub fn Volume.read_all(self, file: File) -> List<u8> fails Error { @store.read_all(@id_of(file)) }

// Writes all of the bytes or none. If `offset` is past the end, the gap is filled with zeros.
pub fn Volume.write(edit self, file: File, offset: Size, bytes: [u8]) fails Error {
  @store.write(@id_of(file), offset, bytes)
}

pub fn Volume.append(edit self, file: File, bytes: [u8]) fails Error {
  @write(file, @size(file), bytes)
}

// Cuts a file short, or extends it with zeros.
pub fn Volume.resize(edit self, file: File, size: Size) fails Error {
  @store.resize(@id_of(file), size)
}

// Drops all of a file, or else whole blocks from its start, and returns how many bytes that was.
pub fn Volume.drop_start(edit self, file: File, count: Size) -> Size fails Error {
  @store.drop_start(@id_of(file), count)
}

// Returns pieces that cover the file, in order. Unless the file is pinned, any later change to the
// volume may move it.
pub fn Volume.mapping(self, file: File) -> List<Piece> fails Error { @store.mapping(@id_of(file)) }

// Moves a file into as few pieces as it can, and returns a mapping that stays true until each `pin`
// has had its `unpin`. Until then the file can be overwritten, but not resized or removed.
pub fn Volume.pin(edit self, file: File, is_lasting: Bool = false) -> List<Piece> fails Error {
  @store.pin(@id_of(file), is_lasting)
}

pub fn Volume.unpin(edit self, file: File) fails Error { @store.unpin(@id_of(file)) }

// Returns what the volume now holds where the piece is, without copying it.
pub fn Volume.view(self, piece: Piece) -> [u8] { @store.image[piece.address..][..piece.size] }

// Clears the movable region with the fewest live blocks, and returns its address. Writes do this
// when they need to, so call it only to get the work done early. Returns none if no region is
// movable, or if the broken regions' free blocks add up to less than a region.
pub fn Volume.clear_region(edit self) -> Int? { @store.clear_region() }

fn Volume.id_of(self, file: File) -> store.File {
  if file.volume != @id { fail Error.wrong_volume }
  if @folders.has(file.id) { fail Error.missing }
  file.id
}

fn Volume.add(edit self, path: Str) -> store.File {
  (parent, name) = @locate(path)
  if @folders[parent].find(name) is not none { fail Error.exists }
  id = @store.create()
  @folders[parent].add(edit @store, name, id) catch e {
    @store.remove(id)
    fail e
  }

  id
}

// Returns the folder that a path is in, and the path's last name.
fn Volume.locate(self, path: Str) -> (store.File, Str) {
  from path

  var names = names_in(path)
  name = names.pop() else fail Error.bad_path
  parent = @resolve(names)
  if not @folders.has(parent) { fail Error.not_folder }
  (parent, name)
}

fn Volume.resolve(self, names: [Str]) -> store.File {
  var id = @root
  for name in names { id = @folder(id).find(name) else fail Error.missing }
  id
}

fn Volume.folder(self, id: store.File) -> read Folder {
  @folders.get(id) else fail Error.not_folder
}

fn names_in(path: Str) -> List<Str> {
  names = path.split('/').filter(name => not name.is_empty())
  if names.any(name => name == "." or name == "..") { fail Error.bad_path }
  names
}
