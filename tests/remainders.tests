// Pins a file whose remainder is scattered, when that and the holes add up to less than a region.

import wholefs { File, Piece, Volume }

const kib = 1 << 10
const mib = 1 << 20

// No two blocks of this are alike.
fn numbered_bytes(size: Size) -> List<u8> {
  var bytes = List<u8>()
  for word in 0..size / 4 { bytes.put_le32(u32(word)) }
  bytes
}

test "a table on a nearly empty volume pins as few pieces as its size allows" {
  var volume = Volume.new(64 * mib)
  for n in 0..500 { volume.resize(volume.create("s{n}"), 4 * kib) }
  for n in 0..500 by 2 { volume.remove("s{n}") }
  table = volume.create("table")
  bytes = numbered_bytes(5 * mib)
  volume.append(table, bytes)
  expect volume.usage().whole_regions == 29

  pieces = volume.pin(table)
  expect pieces.size == 3
  expect pieces.map(piece => (piece.size, piece.is_large))
    == [(2 * mib, true), (2 * mib, true), (mib, false)]
  expect volume.usage().whole_regions == 29 and volume.usage().cleared_regions == 0
  expect volume.read_all(table) == bytes
}

test "a file that's pinned on a full volume doesn't scatter a later table" {
  var volume = Volume.new(256 * mib), count = 0
  index = volume.create("index")
  while volume.usage().free_bytes > 0 {
    volume.resize(volume.create("s{count}"), 4 * kib)
    count += 1
  }

  expect count == 65_426
  for n in 0..=63_750 by 250 { volume.remove("s{n}") }
  volume.append(index, numbered_bytes(mib))
  expect volume.usage().free_bytes == 0
  expect volume.pin(index).size == 1

  for n in 0..count {
    if n % 4 != 0 and (n % 250 != 0 or n > 63_750) { volume.remove("s{n}") }
  }

  table = volume.create("table")
  volume.append(table, List.filled(64 * mib, u8(1)))
  pieces = volume.pin(table)
  expect pieces.size == 32 and pieces.all(piece => piece.is_large)
  expect volume.read_all(index) == numbered_bytes(mib)
}

// Returns a full volume of three regions, and a file that has three blocks apart. Without it, they
// have 7, 6 and 8 live blocks. The first holds a to g, the second h to o, and the third p to w.
fn three_regions(pinned: [Str]) -> (Volume, File) {
  var volume = Volume.new(1536, block_size: 64, region_size: 512)
  file = volume.create("T")
  for letter in "abcdefghijklmnopqrstuvw".chars {
    volume.write(volume.create("{letter}"), 0, "{letter}".repeat(64))
  }

  for name in ["c", "j", "m"] { volume.remove(name) }
  for name in pinned { _ = volume.pin(volume.open(name)) }
  volume.write(file, 0, numbered_bytes(192))
  expect volume.mapping(file).size == 3 and volume.usage().free_bytes == 0
  (volume, file)
}

fn contents_of(volume: Volume) -> List<(Text, List<u8>)> {
  volume.list("").map(name => (copy name, volume.read_all(volume.open(name))))
}

fn mapping_of(volume: Volume, name: Str) -> List<Piece> { volume.mapping(volume.open(name)) }

test "a remainder goes in the region with the fewest live blocks, not counting its own" {
  (before, file) = three_regions(pinned: [])
  var volume = copy before
  expect volume.pin(file) is [only] and only.address / 512 == 1
  expect contents_of(volume) == contents_of(before)
}

test "a remainder passes over a cheaper region that's pinned" {
  (before, file) = three_regions(pinned: ["k"])
  var volume = copy before
  expect volume.pin(file) is [only] and only.address / 512 == 0
  expect mapping_of(volume, "k") == mapping_of(before, "k")
  expect contents_of(volume) == contents_of(before)
}

test "a remainder stays as it is if every broken region is pinned" {
  (before, file) = three_regions(pinned: ["a", "k", "w"])
  var volume = copy before
  expect volume.pin(file) == before.mapping(file)
  for name in before.list("") { expect mapping_of(volume, name) == mapping_of(before, name) }
  expect volume.usage() == before.usage()
}
