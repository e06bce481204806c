fn tiny_volume(size: Size = 256) -> Volume { Volume.new(size, block_size: 4, region_size: 16) }

test "a file is found by its path, and read through its mapping" {
  var volume = tiny_volume()
  volume.make_folder("/tables")
  file = volume.create("/tables/bids")
  volume.append(file, "0123456789abcdef")
  volume.append(file, "rest")
  expect volume.open("tables//bids/") == file
  expect volume.list("/") == ["tables"] and volume.list("/tables") == ["bids"]
  expect volume.pin(file) is [large, small]
    and large.is_large
    and not small.is_large
    and volume.view(large) == "0123456789abcdef".bytes
    and volume.view(small) == "rest".bytes

  var buffer = [u8(0); 8]
  expect volume.read(file, 14, edit buffer) == 6 and buffer[..6] == "efrest".bytes
}

test "each misuse of a path has its own error" {
  var volume = tiny_volume()
  volume.make_folder("d")
  _ = volume.create("d/f")
  expect volume.create("d/f") fails :exists
  expect volume.make_folder("d") fails :exists
  expect volume.create("e/f") fails :missing
  expect volume.create("d/f/g") fails :not_folder
  expect volume.list("d/f") fails :not_folder
  expect volume.open("d") fails :is_folder
  expect volume.remove("d") fails :not_empty
  expect volume.remove("d/g") fails :missing
  expect volume.remove("/") fails :bad_path
  expect volume.create(each("", "d/.", "d/../g")) fails :bad_path
  expect "{Error.not_empty}" == "the folder isn't empty"
}

test "a pinned file keeps its name, and a removed one can't be used" {
  var volume = tiny_volume()
  file = volume.create("f")
  _ = volume.pin(file)
  expect volume.remove("f") fails :pinned
  expect volume.list("") == ["f"]
  volume.unpin(file)
  volume.remove("f")
  expect volume.create("f") != file
  var buffer = [u8(0); 1]
  expect volume.read(file, 0, edit buffer) fails :missing
  expect volume.mapping(file) fails :missing
  expect volume.pin(file) fails :missing
}

test "a full volume refuses a new name, and can still lose one" {
  var volume = tiny_volume(size: 16)
  volume.resize(volume.create("abc"), 12)
  expect volume.create("d") fails :no_space
  expect volume.open("d") fails :missing
  volume.remove("abc")
  expect volume.list("") == []
}

test "a folder's names survive growth, packing and clearing" {
  var volume = tiny_volume(size: 4096)
  names = List.filled_by(100, i => "né {i}")
  for name in names { volume.append(volume.create(name), name) }
  for i, name in names {
    if i % 10 != 0 { volume.remove(name) }
  }

  expect volume.clear_region() is not none
  while volume.clear_region() is not none {}
  expect volume.list("") == List.filled_by(10, i => names[10 * i])
  for name in volume.list("") { expect volume.read_all(volume.open(name)) == name.bytes }
}
