// Drops the start of a log.

import wholefs { File, Piece, Usage, Volume }
import ./helpers { clutter_text, contents_of, numbered_bytes, pinned_clutter, three_regions }
import ./units { kib, mib }

fn small(offset: Int, address: Int, size: Int) -> Piece {
  Piece { offset, address, size, is_large: false }
}

fn large(offset: Int, address: Int) -> Piece {
  Piece { offset, address, size: 2 * mib, is_large: true }
}

// A file, and all that was first appended to it.
type Log { volume: Volume, file: File, bytes: List<u8> }

fn Log.new(take volume: Volume, size: Size) -> Log {
  var log = Log { file: volume.create("log"), volume, bytes: numbered_bytes(size) }
  log.volume.append(log.file, log.bytes)
  log
}

fn short_log() -> Log {
  log = Log.new(Volume.new(2048, block_size: 64, region_size: 512), 300)
  expect log.mapping() == [small(0, 64, 300)] and log.usage().free_bytes == 1664
  log
}

fn Log.drop(edit self, count: Size) -> Size { @volume.drop_start(@file, count) }

fn Log.mapping(self) -> List<Piece> { @volume.mapping(@file) }

fn Log.usage(self) -> Usage { @volume.usage() }

fn Log.reads_as_last(self, size: Size) -> Bool {
  @volume.read_all(@file) == @bytes.last_items(size)
}

test "a drop frees whole blocks, and appends go on from the new end" {
  var log = short_log()
  expect log.drop(150) == 128
  expect log.reads_as_last(172) and log.mapping() == [small(0, 192, 172)]
  expect log.usage().free_bytes == 1792 and log.usage().moved_bytes == 0

  log.volume.append(log.file, "x".repeat(30))
  expect log.volume.read_all(log.file) == concat([log.bytes[128..], "x".repeat(30)])
  expect log.volume.open("log") == log.file
}

test "a drop of less than a block changes nothing, unless that's all of the file" {
  var log = short_log()
  before = log.usage()
  for count in [0, 63] {
    expect log.drop(count) == 0
    expect log.reads_as_last(300) and log.mapping() == [small(0, 64, 300)] and log.usage() == before
  }

  expect log.drop(299) == 256
  expect log.reads_as_last(44) and log.mapping() == [small(0, 320, 44)]
  expect log.drop(44) == 44
  expect log.mapping() == [] and log.volume.list("") == ["log"] and log.usage().free_bytes == 1984
}

test "a drop of more than the file leaves it empty" {
  var log = short_log()
  expect log.drop(each(1000, 1 << 56)) == 300 and log.reads_as_last(0)

  // There's nothing more to drop, so a pin doesn't stand in the way.
  _ = log.volume.pin(log.file)
  expect log.drop(1000) == 0
}

test "a drop is refused as cutting a file short is" {
  var log = short_log()
  pieces = log.volume.pin(log.file, is_lasting: each(false, true))
  expect log.drop(64) fails :pinned
  expect log.drop(300) fails :pinned
  expect log.drop(63) == 0
  expect log.reads_as_last(300) and log.mapping() == pieces
  log.volume.unpin(log.file)
  expect log.drop(64) == 64

  log.volume.remove("log")
  var other = Volume.new(2048, block_size: 64, region_size: 512, id: 1)
  foreign = other.create("log")
  for count in [0, 64] {
    expect log.drop(count) fails :missing
    expect log.volume.drop_start(foreign, count) fails :wrong_volume
  }
}

test "a drop on a full volume frees a block for another file" {
  (full, file) = three_regions(pinned: [])
  var volume = copy full
  expect volume.mapping(file).map(piece => piece.address) == [832, 640, 192]
  expect volume.drop_start(file, 64) == 64
  expect volume.mapping(file) == [small(0, 640, 64), small(64, 192, 64)]
  expect volume.usage().free_bytes == 64 and contents_of(volume)[1..] == contents_of(full)[1..]

  z = volume.create("z")
  volume.write(z, 0, "z".repeat(64))
  expect volume.mapping(z) == [small(0, 832, 64)]
  expect volume.read_all(file) == numbered_bytes(192)[64..]
}

test "a drop frees a large piece, or leaves the rest of one in a broken region" {
  var log = Log.new(Volume.new(64 * mib), 5 * mib)
  expect log.mapping() == [large(0, 2 * mib), large(2 * mib, 4 * mib), small(4 * mib, 4 * kib, mib)]
  expect log.usage().whole_regions == 29

  expect log.drop(2 * mib) == 2 * mib
  expect log.mapping() == [large(0, 4 * mib), small(2 * mib, 4 * kib, mib)]
  expect log.usage().whole_regions == 30

  expect log.drop(1536 * kib) == 1536 * kib
  expect log.mapping() == [small(0, 5632 * kib, 512 * kib), small(512 * kib, 4 * kib, mib)]
  expect log.usage().moved_bytes == 0

  expect log.volume.clear_region() == 4 * mib
  expect log.usage().moved_bytes == 512 * kib and log.reads_as_last(1536 * kib)
}

test "a drop moves nothing if it keeps a block less than a region's worth" {
  var log = Log.new(Volume.new(64 * mib), 2 * mib)
  expect log.drop(4 * kib) == 4 * kib
  expect log.mapping() == [small(0, 2 * mib + 4 * kib, 2 * mib - 4 * kib)]
  expect log.usage().moved_bytes == 0
}

test "what a drop keeps is large once it's been pinned, and an append has filled its last block" {
  var log = Log.new(Volume.new(64 * mib), 2 * mib + 4)
  expect log.drop(4 * kib) == 4 * kib
  _ = log.volume.pin(log.file)
  log.volume.unpin(log.file)
  log.volume.append(log.file, "x".repeat(4 * kib - 4))
  expect log.mapping() is [only] and only.is_large
}

test "a pin after a drop gives large pieces on a full volume whose broken region is pinned" {
  var log = Log.new(Volume.new(2048, block_size: 64, region_size: 512), 1536 + 384)
  neighbor = log.volume.create("neighbor")
  log.volume.append(neighbor, "n".repeat(64))
  pinned = log.volume.pin(neighbor)
  expect log.usage().free_bytes == 0

  count = 64 * each(1..30)
  expect log.drop(count) == count and log.reads_as_last(1920 - count)
  expect log.usage().free_bytes == count and log.usage().cleared_regions == 0
  expect log.volume.pin(log.file).count(piece => piece.is_large) == (1920 - count) / 512
  expect log.reads_as_last(1920 - count)
  expect log.volume.mapping(neighbor) == pinned
  expect log.volume.read_all(neighbor) == "n".repeat(64).bytes
}

// Returns the address of each of the log's blocks.
fn Log.addresses(self) -> List<Int> {
  @mapping().flat_map(
    piece => List.filled_by(piece.size.ceil_div(4 * kib), n => piece.address + n * 4 * kib)
  )
}

// Returns the size of each piece, and whether it's large.
fn sizes_of(pieces: [Piece]) -> List<(Int, Bool)> {
  pieces.map(piece => (piece.size, piece.is_large))
}

const region = (2 * mib, true)

test "a small drop from a big log leaves the rest where it is, until the next pin" {
  var log = Log.new(Volume.new(64 * mib), 5 * mib)
  expect log.mapping() == [large(0, 2 * mib), large(2 * mib, 4 * mib), small(4 * mib, 4 * kib, mib)]
  before = log.addresses()
  expect log.drop(4 * kib) == 4 * kib and log.reads_as_last(5 * mib - 4 * kib)
  expect log.usage().moved_bytes == 0 and log.usage().whole_regions == 29
  expect log.mapping()[0].address == 2 * mib + 4 * kib and log.addresses() == before[1..]
  expect log.mapping().all(piece => not piece.is_large)

  expect sizes_of(log.volume.pin(log.file)) == [region, region, (1_044_480, false)]
  log.volume.unpin(log.file)
  more = numbered_bytes(mib + 4 * kib)
  log.volume.append(log.file, more)
  expect sizes_of(log.mapping()) == [region, region, region]
  expect log.volume.read_all(log.file) == concat([log.bytes[4 * kib..], more])
}

test "a pin after a small drop gives the fewest pieces, even with no byte free" {
  var log = Log.new(Volume.new(6 * mib), 5 * mib)
  expect log.drop(4 * kib) == 4 * kib
  other = log.volume.create("other")
  log.volume.append(other, numbered_bytes(mib).reversed())
  expect log.usage().free_bytes == 0 and log.usage().moved_bytes == 0

  pieces = log.volume.pin(log.file, is_lasting: each(false, true))
  expect sizes_of(pieces) == [region, region, (1_044_480, false)]
  expect log.reads_as_last(5 * mib - 4 * kib)
  expect log.volume.read_all(other) == numbered_bytes(mib).reversed()
}

test "a drop from a table that missed its promotions moves no other file" {
  set_time_limit(120s)
  (volume, clutter) = pinned_clutter(is_lasting: false)
  var table = Log.new(volume, 201 * mib)
  for n in 0..clutter.size by 32 { table.volume.unpin(clutter[n]) }

  before = table.usage()
  mappings = List.filled_by(8000, n => table.volume.mapping(clutter[2 * n]))
  expect table.drop(4 * kib) == 4 * kib
  expect table.usage().moved_bytes == before.moved_bytes
  expect table.usage().cleared_regions == before.cleared_regions
  for n, pieces in mappings { expect table.volume.mapping(clutter[2 * n]) == pieces }

  expect sizes_of(table.volume.pin(table.file)) == List.filled(100, region) + [(1_044_480, false)]
  expect table.reads_as_last(201 * mib - 4 * kib)
  for n in 0..clutter.size by 2 {
    expect table.volume.read_all(clutter[n]) == clutter_text(n).bytes
  }
}

test "a shifted log can be cut short anywhere, and grown again" {
  var log = Log.new(Volume.new(4096, block_size: 64, region_size: 512), 1300)
  expect log.drop(128) == 128
  size = each(0, 1, 384, 400, 896, 897, 1100)
  log.volume.resize(log.file, size)
  expect log.usage().free_bytes == 4096 - 64 - size.round_up(64)

  more = numbered_bytes(1024).reversed()
  log.volume.append(log.file, more)
  expect log.volume.read_all(log.file) == concat([log.bytes[128..][..size], more])
  if size == 0 { expect sizes_of(log.mapping()) == [(512, true), (512, true)] }
  expect log.volume.pin(log.file).size == (size + 1024).ceil_div(512)
}

test "a region that a shifted log fills is broken, so another file can have it" {
  var log = Log.new(Volume.new(2048, block_size: 64, region_size: 512), 1024)
  expect log.drop(448) == 448 and log.mapping() == [small(0, 960, 64), small(64, 1024, 512)]

  // These pin each region but the one that the log still fills.
  for name in "abcdefghijklmn".chars { log.volume.append(log.volume.create("{name}"), "x") }
  for name in ["a", "h"] { _ = log.volume.pin(log.volume.open(name)) }
  for name in "bcdefgijklmn".chars { log.volume.remove("{name}") }
  log.volume.resize(log.volume.create("large"), 512)
  expect log.usage().whole_regions == 0 and log.usage().pinned_regions == 2

  table = log.volume.create("table")
  log.volume.append(table, numbered_bytes(512))
  expect log.volume.mapping(table)
    == [Piece { offset: 0, address: 1024, size: 512, is_large: true }]
  expect log.reads_as_last(576)
}

test "a scattered log that has dropped its start is gathered once it grows to a region" {
  (full, file) = three_regions(pinned: [])
  var volume = copy full
  expect volume.drop_start(file, 64) == 64
  for name in "abdefghikl".chars { volume.remove("{name}") }
  volume.append(file, numbered_bytes(384))
  expect sizes_of(volume.mapping(file)).map(((size, _)) => size) == [512]
  expect volume.read_all(file) == concat([numbered_bytes(192)[64..], numbered_bytes(384)])
}
