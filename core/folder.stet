// A folder keeps its names in a file of its own, which is placed and moved like any other.
//
// Each name is followed by a slash, and a removed one is overwritten with slashes. An index in
// memory says what each name refers to.

import ./error { Error }
import ./files { File }
import ./store { Store }

type Entry { file: File, offset: Size }

pub type Folder { file: File, entries: Map<Text, Entry> = Map(), dead_bytes: Size = 0 }

pub fn Folder.new(file: File) -> Folder { Folder { file } }

pub fn Folder.is_empty(self) -> Bool { @entries.is_empty() }

pub fn Folder.find(self, name: Str) -> File? { @entries.get(name)?.file }

// Returns the names, oldest first.
pub fn Folder.names(self, store: Store) -> List<Text> {
  text = store.read_all(@file).into_text() else panic("a folder holds only names and slashes")
  text.split('/').filter(name => not name.is_empty()).map(name => copy name)
}

pub fn Folder.add(edit self, edit store: Store, name: Str, file: File) {
  require not @entries.has(name)

  offset = store.size(@file)
  store.write(@file, offset, "{name}/")
  @entries[name] = Entry { file, offset }
}

// Makes a name that's in the folder refer to another file.
pub fn Folder.repoint(edit self, name: Str, file: File) { @entries[name].file = file }

// This never needs a free block.
pub fn Folder.remove(edit self, edit store: Store, name: Str) {
  entry = @entries.swap_remove(name) else fail Error.missing
  store.write(@file, entry.offset, "/".repeat(name.size))
  @dead_bytes += name.size + 1
  if 2 * @dead_bytes > store.size(@file) { @pack(edit store) }
}

fn Folder.pack(edit self, edit store: Store) {
  var packed = ""
  for name in @names(store) {
    @entries[name].offset = packed.size
    packed.add("{name}/")
  }

  store.write(@file, 0, packed)
  store.resize(@file, packed.size)
  @dead_bytes = 0
}
