// Crowds files with lasting pins into few regions.

import wholefs { Piece, Volume }
import ./helpers { contents_of, mapping_of, numbered_bytes, pinned_clutter, three_regions }
import ./units { kib, mib }

// The full volume of three regions. From address 0 on, its blocks hold:
//
//     names a b T d e f g | h i T k l T n o | p q r s t u v w
type Small { volume: Volume, contents: List<(Text, List<u8>)> }

fn Small.new() -> Small {
  (volume, _) = three_regions(pinned: [])
  Small { contents: contents_of(volume), volume }
}

// Returns the address of each of the file's pieces.
fn Small.addresses(self, name: Str) -> List<Int> {
  mapping_of(@volume, name).map(piece => piece.address)
}

fn Small.pin(edit self, name: Str, is_lasting: Bool) -> List<Int> {
  expect @volume.pin(@volume.open(name), is_lasting) == mapping_of(@volume, name)
  expect contents_of(@volume) == @contents and @volume.usage().cleared_regions == 0
  @addresses(name)
}

fn Small.lasting(edit self, name: Str) -> List<Int> { @pin(name, is_lasting: true) }

fn Small.plain(edit self, name: Str) { _ = @pin(name, is_lasting: false) }

fn Small.unpin(edit self, name: Str) { @volume.unpin(@volume.open(name)) }

fn Small.moved_bytes(self) -> Int { @volume.usage().moved_bytes }

fn Small.pinned_regions(self) -> Int { @volume.usage().pinned_regions }

test "a remainder takes the shortest stretch that's long enough" {
  var small = Small.new()
  expect small.lasting("h") == [512] and small.moved_bytes() == 0
  small.plain("n")
  expect small.lasting("a") == [960] and small.addresses("o") == [64]
  expect small.moved_bytes() == 128
  expect small.lasting("T") == [576] and small.pinned_regions() == 1
}

test "of two stretches that tie, it takes the lower" {
  var small = Small.new()
  _ = small.lasting("h")
  small.plain("l")
  expect small.lasting("T") == [576] and small.pinned_regions() == 1
  expect small.addresses("h") == [512] and small.addresses("l") == [768]
}

test "a file's first pin decides its kind, and plain pins draw no lasting file" {
  var small = Small.new()
  expect small.lasting("h") == [512] and small.lasting("o") == [960]
  small.plain("k")
  expect small.lasting("k") == [704] and small.moved_bytes() == 0
  for name in ["h", "o"] { small.unpin(name) }
  expect small.lasting("T") == [0] and small.pinned_regions() == 2
  small.unpin("k")
  expect small.pinned_regions() == 2
  small.unpin("k")
  expect small.pinned_regions() == 1
}

test "a file stays lasting until its last pin is undone, and no longer" {
  var small = Small.new()
  _ = small.lasting("h")
  small.plain("h")
  small.unpin("h")
  expect small.lasting("a") == [576]
  for name in ["h", "a"] { small.unpin(name) }
  small.plain("h")
  expect small.lasting("T") == [0]
}

test "an unpinned file's blocks become part of a stretch" {
  var small = Small.new()
  _ = small.lasting("h")
  for name in ["l", "n"] { small.plain(name) }
  expect small.lasting("T") == [576]
  small.unpin("T")
  expect small.lasting("p") == [832] and small.lasting("q") == [960]
  expect small.lasting("r") == [576] and small.pinned_regions() == 1
}

test "with no region lasting or movable, a lasting pin does as a plain one would" {
  var small = Small.new()
  for name in ["a", "k", "w"] { small.plain(name) }
  scattered = small.addresses("T")
  expect small.lasting("T") == scattered and scattered.size == 3 and small.moved_bytes() == 0
  expect small.lasting("p") == [0] and small.pinned_regions() == 3
  names = small.volume.view(Piece { offset: 0, address: 1024, size: 64, is_large: false })
  expect names.starts_with("T/a/b/")
}

test "a lasting pin of large pieces or of nothing pins no region, and protects the file" {
  var volume = Volume.new(64 * mib)
  x = volume.create("x")
  volume.append(x, numbered_bytes(4 * mib))
  y = volume.create("y")
  before = volume.usage()
  expect volume.pin(x, is_lasting: true).map(piece => piece.is_large) == [true, true]
  expect volume.pin(y, is_lasting: true) == []
  expect volume.usage() == before and before.pinned_regions == 0
  for name in ["x", "y"] {
    expect volume.remove(name) fails :pinned
    expect volume.resize(volume.open(name), 1) fails :pinned
  }

  volume.unpin(y)
  expect volume.unpin(y) fails :not_pinned
  volume.remove("y")
  expect volume.pin(y, is_lasting: true) fails :missing
  var other = Volume.new(64 * mib, id: 1)
  expect volume.pin(other.create("x"), is_lasting: true) fails :wrong_volume
}

// Returns how many regions 500 pinned files hold, and the large and small pieces of a later table.
fn table_among_pins(is_lasting: Bool) -> (Int, Int, Int) {
  var volume = pinned_clutter(is_lasting).0
  regions = volume.usage().pinned_regions

  table = volume.create("table")
  volume.append(table, List.filled(201 * mib, u8(1)))
  pieces = volume.pin(table)
  (regions, pieces.count(piece => piece.is_large), pieces.count(piece => not piece.is_large))
}

test "500 lasting pins leave room for a table's large pieces, and plain ones don't" {
  expect table_among_pins(is_lasting: true) is (regions, 100, 1) and regions <= 9
  expect table_among_pins(is_lasting: false) == (250, 6, 6046)
}

// test/lasting_speed.stet times these.
test "50,000 lasting pins hold as few regions as they fit in" {
  (is_lasting, regions) = each((true, 98), (false, 392))
  var volume = Volume.new(1024 * mib)
  files = List.filled_by(200_000, n => {
    file = volume.create("s{n}")
    volume.resize(file, 4 * kib)
    file
  })

  for n in 0..files.size by 4 { _ = volume.pin(files[n], is_lasting) }
  expect volume.usage().pinned_regions == regions
  for n in 0..files.size by 4 { volume.unpin(files[n]) }
  expect volume.usage().pinned_regions == 0
}
