// A folder keeps its names in a file of its own, which is placed and moved like any other.
//
// Each name is followed by a slash, and a removed one is overwritten with slashes. An index in
// memory says what each name refers to.

import ./files { File }
import ./names { Names, Slot, Target, tag_of }
import ./store { Store }

// A name that was found. It's out of date once the folder has gained or lost a name.
pub type Entry { pub readonly target: Target, offset: Size, slot: Int? }

pub type Folder {
  pub readonly file: File,
  index: Names = Names.new(),
  // The names that the index refused, and those too far into the file for it.
  spilled: Map<Text, Entry> = Map(),
  dead_bytes: Size = 0,
}

pub fn Folder.new(file: File) -> Folder { Folder { file } }

pub fn Folder.is_empty(self) -> Bool { @index.count == 0 and @spilled.is_empty() }

// If the caller will probably read the file, its bytes are fetched while its name is being checked.
pub inline fn Folder.find(self, store: Store, name: Str, will_read: Bool = false) -> Entry? {
  proved require store.is_valid()

  at = @index.find(tag_of(name), slot => {
    if will_read { store.prefetch_file(slot.hint) }
    @has_name_at(store, slot.offset, name)
  }) else return @find_spilled(name)

  Entry { target: @index.slots[at].target(), offset: @index.slots[at].offset, slot: at }
}

inline fn Folder.has_name_at(self, store: Store, offset: Size, name: Str) -> Bool {
  proved require store.is_valid()

  here = store.bytes_from(@file, offset)
  if here.size <= name.size { return @has_split_name_at(store, offset, name) }
  here[name.size] == '/' and here[..name.size] == name.bytes
}

// A name may carry on in another run.
fn Folder.has_split_name_at(self, store: Store, offset: Size, name: Str) -> Bool {
  proved require store.is_valid()

  var found = List.filled(name.size + 1, u8(0))
  _ = store.read(@file, offset, edit found) catch _ { panic("a folder has a file") }
  found == "{name}/".bytes
}

inline fn Folder.find_spilled(self, name: Str) -> Entry? {
  if @spilled.is_empty() { none } else { @spilled.get(name) }
}

// Returns the names, oldest first.
pub fn Folder.names(self, store: Store) -> List<Text> {
  proved require store.is_valid()

  @text(store).split('/').filter(name => not name.is_empty()).map(name => copy name)
}

fn Folder.text(self, store: Store) -> Text {
  proved require store.is_valid()

  store.read_all(@file).into_text() else panic("a folder holds only names and slashes")
}

// The name mustn't be in the folder already. Returns its slot, if it got one.
pub fn Folder.add(edit self, edit store: Store, name: Str, target: Target) -> Int? {
  proved require store.is_valid()
  claim store.is_valid() and store.keeps_files_but(old store, @file)
  claim if succeeds { store.crowds(old store) }

  offset = store.size(@file)
  store.edit_bytes(@file, offset, name.size + 1, (at, edit part) => {
    size = min(part.size, name.size - at)
    part[..size].copy_from(name.bytes[at..][..size])
    if size < part.size { part[size] = '/' }
  })

  if @index.is_crowded() { @resize_index(store) }
  if u32.of(offset) is some(near) and @index.add(Slot.new(tag_of(name), near, target)) is some(at) {
    return at
  }

  @spilled[name] = Entry { target, offset, slot: none }
  none
}

// Notes where a file's bytes are, if its name is still in that slot.
pub fn Folder.set_hint(edit self, store: Store, slot: Int, file: File) {
  @index.set_hint(slot, file.number, store.hint_for(file))
}

fn Folder.resize_index(edit self, store: Store) {
  proved require store.is_valid()

  refused = @index.resize()
  if refused.is_empty() { return }
  text = @text(store)
  for slot in refused {
    name = text[slot.offset..].cut('/').0
    @spilled[name] = Entry { target: slot.target(), offset: slot.offset, slot: none }
  }
}

// Makes a file's name refer to another file.
pub fn Folder.repoint(edit self, name: Str, entry: Entry, number: u32) {
  match entry.slot {
    some(at) => @index.repoint(at, number)
    none => @spilled[name].target.number = number
  }
}

// This never needs a free block.
pub fn Folder.remove(edit self, edit store: Store, name: Str, entry: Entry) {
  proved require store.is_valid()
  claim store.is_valid() and store.keeps_files_but(old store, @file)

  if entry.slot is some(at) { @index.remove(at) } else { @spilled.swap_remove(name) }
  store.edit_bytes(@file, entry.offset, name.size, (_, edit part) => part.fill('/'))
  @dead_bytes += name.size + 1
  if 2 * @dead_bytes > store.size(@file) { @pack(edit store) }
}

// Closes the gaps between the names, without looking any of them up.
fn Folder.pack(edit self, edit store: Store) {
  proved require store.is_valid()
  claim store.is_valid() and store.keeps_files_but(old store, @file)

  var text = store.read_all(@file)
  kept = KeptBytes.of(text)
  @index.move_offsets(offset => u32(kept.count_before(offset)))
  for _, edit entry in @spilled { entry.offset = kept.count_before(entry.offset) }
  size = kept.move_to_front(edit text)
  store.write(@file, 0, text[..size])
  store.resize(@file, size)
  @dead_bytes = 0
  if @index.is_sparse() { @resize_index(store) }
}

// Which of a folder's bytes are a name or the slash after one. It has a group for each 64 bytes.
type KeptBytes { groups: List<Group> }

data Group { kept_earlier: Int, is_kept: u64 }

fn KeptBytes.of(text: [u8]) -> KeptBytes {
  var groups = List<Group>(), kept_earlier = 0, carry: u64 = 0
  for bytes in text.chunks(64) {
    var in_name: u64 = 0
    for i, byte in bytes { in_name |= u64(byte != '/') << i }
    is_kept = in_name | (in_name <<% 1) | carry
    groups.push(Group { kept_earlier, is_kept })
    kept_earlier += is_kept.count_ones()
    carry = in_name >> 63
  }

  KeptBytes { groups }
}

fn KeptBytes.count_before(self, offset: Size) -> Int {
  Group { kept_earlier, is_kept } = @groups[offset / 64]
  kept_earlier + (is_kept & ((u64(1) << (offset % 64)) - 1)).count_ones()
}

// Returns how many bytes were kept.
fn KeptBytes.move_to_front(self, edit text: [u8]) -> Int {
  var size = 0
  for i, group in @groups {
    var left = group.is_kept
    while left != 0 {
      text[size] = text[64 * i + left.trailing_zeros()]
      size += 1
      left &= left - 1
    }
  }

  size
}
