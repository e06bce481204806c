// Follows a file through several calls, and gives each address and count exactly.

import wholefs { File, Volume }
import ./helpers { numbered_bytes }

// The root's names take the block at address 0.
fn small_volume() -> Volume { Volume.new(2048, block_size: 64, region_size: 512) }

fn make_file(edit volume: Volume, path: Str, bytes: [u8]) -> File {
  file = volume.create(path)
  volume.append(file, bytes)
  file
}

// Returns each piece's address and size, and whether it's large.
fn places_of(volume: Volume, file: File) -> List<(Int, Int, Bool)> {
  volume.mapping(file).map(piece => (piece.address, piece.size, piece.is_large))
}

test "a pinned file can be overwritten across its pieces, but not extended" {
  var volume = small_volume()
  file = make_file(edit volume, "f", numbered_bytes(600))
  pieces = volume.pin(file)
  expect places_of(volume, file) == [(512, 512, true), (64, 88, false)]

  volume.write(file, 510, "abcd")
  expect volume.view(pieces[0]).ends_with("ab") and volume.view(pieces[1]).starts_with("cd")

  before = volume.read_all(file)
  expect volume.write(file, 599, "xy") fails :pinned
  volume.write(file, 5000, "")
  expect volume.read_all(file) == before and volume.size(file) == 600
}

test "a file that's a byte short of a region has one to itself, and is large once it fills it" {
  var volume = small_volume()
  file = make_file(edit volume, "f", "x".repeat(511))
  _ = volume.pin(file)
  expect places_of(volume, file) == [(512, 511, false)] and volume.usage().pinned_regions == 0

  volume.unpin(file)
  volume.append(file, "x")
  expect places_of(volume, file) == [(512, 512, true)] and volume.usage().moved_bytes == 0
}

test "a file that's cut short inside a large piece grows back where it is" {
  var volume = small_volume()
  file = make_file(edit volume, "f", "x".repeat(1024))
  volume.resize(file, 700)
  _ = volume.pin(file)
  expect places_of(volume, file) == [(512, 512, true), (1024, 188, false)]
  expect volume.usage().pinned_regions == 1

  volume.unpin(file)
  volume.resize(file, 1024)
  expect places_of(volume, file) == [(512, 512, true), (1024, 512, true)]
  expect volume.read_all(file) == concat(["x".repeat(700), List.filled(324, u8(0))])
  expect volume.usage().moved_bytes == 0
}

test "a shifted log is overwritten and dropped from where it is" {
  var volume = small_volume()
  bytes = numbered_bytes(1300)
  log = make_file(edit volume, "log", bytes)
  expect volume.drop_start(log, 128) == 128
  volume.write(log, 300, "x".repeat(700))
  expect places_of(volume, log) == [(640, 384, false), (1024, 512, false), (64, 276, false)]

  expect volume.drop_start(log, 512) == 512
  expect places_of(volume, log) == [(1152, 384, false), (64, 276, false)]
  expect volume.usage().whole_regions == 2 and volume.usage().moved_bytes == 0
  expect volume.read_all(log) == concat(["x".repeat(488), bytes.last_items(172)])
}

test "clearing may split a shifted log's oldest piece" {
  var volume = small_volume()
  for name in "abcdefg".chars { _ = make_file(edit volume, "{name}", "{name}".repeat(64)) }
  bytes = numbered_bytes(1024)
  log = make_file(edit volume, "log", bytes)
  freed = ["b", "d"].flat_map(name => places_of(volume, volume.open(name)))
  for name in ["b", "d"] { volume.remove(name) }
  expect volume.drop_start(log, 384) == 384
  expect places_of(volume, log) == [(896, 128, false), (1024, 512, false)]

  expect volume.clear_region() == 512 and volume.usage().moved_bytes == 128
  expect places_of(volume, log) == [freed[1], freed[0], (1024, 512, false)]
  expect volume.read_all(log) == bytes.last_items(640)
}

test "a pin outlasts its folder's rename, and an unpin in a copy of the volume" {
  var volume = small_volume()
  volume.make_folder("a")
  file = make_file(edit volume, "a/t", numbered_bytes(100))
  pieces = volume.pin(file, is_lasting: true)
  volume.rename("a", "b")
  expect volume.open("b/t") == file and volume.mapping(file) == pieces

  var other = copy volume
  other.unpin(file)
  other.remove("b/t")
  expect other.usage().pinned_regions == 0 and volume.usage().pinned_regions == 1
  expect volume.remove("b/t") fails :pinned
  expect volume.read_all(file) == numbered_bytes(100)
}
