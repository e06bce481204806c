fn tiny_volume(size: Size = 256) -> Volume { Volume.new(size, block_size: 4, region_size: 16) }

test "a file is found by its path, and read through its mapping" {
  var volume = tiny_volume()
  volume.make_folder("/tables")
  file = volume.create("/tables/bids")
  volume.append(file, "0123456789abcdef")
  volume.append(file, "rest")
  expect volume.open("tables//bids/") == file
  expect volume.list("/") == ["tables"] and volume.list("/tables") == ["bids"]
  expect volume.pin(file) is [large, small]
    and large.is_large
    and not small.is_large
    and volume.view(large) == "0123456789abcdef".bytes
    and volume.view(small) == "rest".bytes

  var buffer = [u8(0); 8]
  expect volume.read(file, 14, edit buffer) == 6 and buffer[..6] == "efrest".bytes
}

test "each misuse of a path has its own error" {
  var volume = tiny_volume()
  volume.make_folder("d")
  _ = volume.create("d/f")
  expect volume.create("d/f") fails :exists
  expect volume.make_folder("d") fails :exists
  expect volume.create("e/f") fails :missing
  expect volume.create("d/f/g") fails :not_folder
  expect volume.list("d/f") fails :not_folder
  expect volume.open("d") fails :is_folder
  expect volume.remove("d") fails :not_empty
  expect volume.remove("d/g") fails :missing
  expect volume.remove("/") fails :bad_path
  expect volume.create(each("", "d/.", "d/../g")) fails :bad_path
  expect "{Error.not_empty}" == "the folder isn't empty"
}

test "a pinned file keeps its name, and a removed one can't be used" {
  var volume = tiny_volume()
  file = volume.create("f")
  _ = volume.pin(file)
  expect volume.remove("f") fails :pinned
  expect volume.list("") == ["f"]
  volume.unpin(file)
  volume.remove("f")
  expect volume.create("f") != file
  var buffer = [u8(0); 1]
  expect volume.read(file, 0, edit buffer) fails :missing
  expect volume.mapping(file) fails :missing
  expect volume.pin(file) fails :missing
}

test "a full volume refuses a new name, and can still lose one" {
  var volume = tiny_volume(size: 16)
  volume.resize(volume.create("abc"), 12)
  expect volume.create("d") fails :no_space
  expect volume.open("d") fails :missing
  volume.remove("abc")
  expect volume.list("") == []
}

test "a refused name and a removed folder leave no file behind" {
  var volume = tiny_volume(size: 16)
  for _ in 0..3 {
    expect volume.create("a name that doesn't fit") fails :no_space
    expect volume.make_folder("a name that doesn't fit") fails :no_space
    volume.make_folder("d")
    volume.remove("d")
  }

  // Only the root's file comes before it.
  expect volume.create("f").id.number == 1 and volume.folders.size == 2
}

test "a folder's names survive growth, packing and clearing" {
  var volume = tiny_volume(size: 4096)
  names = List.filled_by(100, i => "né {i}")
  for name in names { volume.append(volume.create(name), name) }
  for i, name in names {
    if i % 10 != 0 { volume.remove(name) }
  }

  expect volume.clear_region() is not none
  while volume.clear_region() is not none {}
  expect volume.list("") == List.filled_by(10, i => names[10 * i])
  for name in volume.list("") { expect volume.read_all(volume.open(name)) == name.bytes }
}

// In blocks of one byte, each name carries on in another run. In the larger ones, none does.
test "names whose hashes are equal are kept apart" {
  (first, second) = each(("bid-18556", "bid-33224"), ("bid-tkvkdnl", "bid"), ("bid", "bid-tkvkdnl"))
  expect names.tag_of(first) == names.tag_of(second)
  block_size = each(1, 64)
  var volume = Volume.new(64 * block_size, block_size, region_size: 2 * block_size)
  volume.append(volume.create(first), "1")
  expect volume.open(second) fails :missing
  expect volume.remove(second) fails :missing

  volume.append(volume.create(second), "2")
  expect volume.read_all(volume.open(first)) == "1".bytes
  expect volume.read_all(volume.open(second)) == "2".bytes

  volume.remove(second)
  expect volume.list("") == [first] and volume.read_all(volume.open(first)) == "1".bytes
  volume.rename(first, second)
  expect volume.list("") == [second] and volume.read_all(volume.open(second)) == "1".bytes
}

test "a new table replaces the old one once that's unpinned" {
  var volume = tiny_volume()
  current = volume.create("bids")
  next = volume.create("bids.new")
  volume.append(next, "0123456789abcdef")
  _ = volume.pin(current)
  pieces = volume.pin(next)
  expect volume.rename("bids.new", "bids") fails :pinned
  expect volume.list("") == ["bids", "bids.new"]
  volume.unpin(current)
  volume.rename("bids.new", "bids")
  expect volume.list("") == ["bids"] and volume.open("bids") == next
  expect volume.mapping(next) == pieces
  expect volume.size(current) fails :missing
}

test "a rename that would lose a folder is refused" {
  var volume = tiny_volume()
  for path in ["d", "d/e"] { volume.make_folder(path) }
  _ = volume.create("f")
  expect volume.rename("d", "/d/e/d") fails :inside_itself
  expect volume.rename("f", "d") fails :exists
  expect volume.rename("d", "f") fails :exists
}

test "a rename that has no room for the new name keeps the old one" {
  var volume = tiny_volume(size: 16)
  volume.resize(volume.create("abc"), 12)
  expect volume.rename("abc", "d") fails :no_space
  expect volume.list("") == ["abc"]
}

// The model is a list of whole paths. A file holds its label, and a folder has none.

const paths = ["/a", "/b", "/a/a", "/a/b", "/b/a", "/a/a/b"]
type Pick = Int where 0 <= it < 6
type Step = create(Pick) | make_folder(Pick) | remove(Pick) | rename(Pick, Pick)

data Item { path: Text, label: Text? }
type Tree { items: List<Item> = [] }

fn Tree.has(self, path: Str) -> Bool { @items.any(item => item.path == path) }

fn Tree.is_folder(self, path: Str) -> Bool {
  path == "" or @items.any(item => item.path == path and item.label is none)
}

fn parent_of(path: Str) -> Str { path.cut_last('/').0 }

// Each of these returns false if the call should be refused.

fn Tree.add(edit self, path: Str, take label: Text?) -> Bool {
  if @has(path) or not @is_folder(parent_of(path)) { return false }
  @items.push(Item { path, label })
  true
}

fn Tree.remove(edit self, path: Str) -> Bool {
  if not @has(path) or @items.any(item => parent_of(item.path) == path) { return false }
  @items.retain(item => item.path != path)
  true
}

fn Tree.rename(edit self, path: Str, new_path: Str) -> Bool {
  if not @has(path) or not @is_folder(parent_of(new_path)) { return false }
  if path == new_path { return true }
  if new_path.starts_with("{path}/") { return false }
  if @has(new_path) and (@is_folder(path) or @is_folder(new_path)) { return false }
  @items.retain(item => item.path != new_path)
  for edit item in @items {
    if "{item.path}/".starts_with("{path}/") { item.path = "{new_path}{item.path[path.size..]}" }
  }

  true
}

fn walk(volume: Volume, folder: Str, edit found: List<Item>) {
  for name in volume.list(folder) {
    path = "{folder}/{name}"
    file = volume.open(path) catch :is_folder {
      found.push(Item { path, label: none })
      walk(volume, path, edit found)
      continue
    }

    found.push(Item { path, label: volume.read_all(file).into_text() })
  }
}

fn went_through(call: fn() fails Error) -> Bool {
  call() catch _ { return false }
  true
}

test "paths behave like a plain list of them" (steps: List<Step>) {
  var volume = tiny_volume(size: 4096), tree = Tree {}
  for i, step in steps {
    match step {
      :create(a) => expect tree.add(paths[a], "{i}")
        == went_through(() => volume.append(volume.create(paths[a]), "{i}"))
      :make_folder(a) =>
        expect tree.add(paths[a], none) == went_through(() => volume.make_folder(paths[a]))
      :remove(a) => expect tree.remove(paths[a]) == went_through(() => volume.remove(paths[a]))
      :rename(a, b) => expect tree.rename(paths[a], paths[b])
        == went_through(() => volume.rename(paths[a], paths[b]))
    }

    var found = List<Item>()
    walk(volume, "", edit found)
    expect found.sorted_by(item => item.path[..]) == tree.items.sorted_by(item => item.path[..])
  }

  // Nothing is left behind once every path has gone.
  for item in reverse tree.items.sorted_by(item => item.path.size) { volume.remove(item.path) }
  volume.resize(volume.create("abc"), 4096 - 4)
}

test "a volume works when a region is a single block" {
  var volume = Volume.new(16, block_size: 4, region_size: 4)
  file = volume.create("f")
  for byte in "0123456789".bytes { volume.append(file, [byte]) }
  expect volume.pin(file).map(piece => piece.is_large) == [true, true, false]
  expect volume.read_all(file) == "0123456789".bytes and volume.clear_region() is none
}
