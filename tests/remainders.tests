// Pins a file whose remainder is scattered, when that and the holes add up to less than a region.

import wholefs { Volume }
import ./helpers { contents_of, mapping_of, numbered_bytes, three_regions }
import ./units { kib, mib }

test "a table on a nearly empty volume pins as few pieces as its size allows" {
  var volume = Volume.new(64 * mib)
  for n in 0..500 { volume.resize(volume.create("s{n}"), 4 * kib) }
  for n in 0..500 by 2 { volume.remove("s{n}") }
  table = volume.create("table")
  bytes = numbered_bytes(5 * mib)
  volume.append(table, bytes)
  expect volume.usage().whole_regions == 29

  pieces = volume.pin(table)
  expect pieces.size == 3
  expect pieces.map(piece => (piece.size, piece.is_large))
    == [(2 * mib, true), (2 * mib, true), (mib, false)]
  expect volume.usage().whole_regions == 29 and volume.usage().cleared_regions == 0
  expect volume.read_all(table) == bytes
}

test "a file that's pinned on a full volume doesn't scatter a later table" {
  var volume = Volume.new(256 * mib), count = 0
  index = volume.create("index")
  while volume.usage().free_bytes > 0 {
    volume.resize(volume.create("s{count}"), 4 * kib)
    count += 1
  }

  expect count == 65_426
  for n in 0..=63_750 by 250 { volume.remove("s{n}") }
  volume.append(index, numbered_bytes(mib))
  expect volume.usage().free_bytes == 0
  expect volume.pin(index).size == 1

  for n in 0..count {
    if n % 4 != 0 and (n % 250 != 0 or n > 63_750) { volume.remove("s{n}") }
  }

  table = volume.create("table")
  volume.append(table, List.filled(64 * mib, u8(1)))
  pieces = volume.pin(table)
  expect pieces.size == 32 and pieces.all(piece => piece.is_large)
  expect volume.read_all(index) == numbered_bytes(mib)
}

test "a remainder goes in the region with the fewest live blocks, not counting its own" {
  (before, file) = three_regions(pinned: [])
  var volume = copy before
  expect volume.pin(file) is [only] and only.address / 512 == 1
  expect contents_of(volume) == contents_of(before)
}

test "a remainder passes over a cheaper region that's pinned" {
  (before, file) = three_regions(pinned: ["k"])
  var volume = copy before
  expect volume.pin(file) is [only] and only.address / 512 == 0
  expect mapping_of(volume, "k") == mapping_of(before, "k")
  expect contents_of(volume) == contents_of(before)
}

test "a remainder stays as it is if every broken region is pinned" {
  (before, file) = three_regions(pinned: ["a", "k", "w"])
  var volume = copy before
  expect volume.pin(file) == before.mapping(file)
  for name in before.list("") { expect mapping_of(volume, name) == mapping_of(before, name) }
  expect volume.usage() == before.usage()
}
