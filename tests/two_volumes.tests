// Gives one volume's files to another.

import random
import wholefs { Error, File, Piece, Volume }

const size = 8 << 20

test "a file from a volume with a different id is refused" {
  var first = Volume.new(size, id: 1), second = Volume.new(size, id: 2)
  prices = first.create("prices")
  budget = second.create("budget")
  second.append(budget, "keep")

  var buffer = [u8(0); 4]
  expect second.write(prices, 0, each("lost", "")) fails :wrong_volume
  expect second.read(prices, 0, edit buffer) fails :wrong_volume
  expect second.read_all(prices) fails :wrong_volume
  expect second.size(prices) fails :wrong_volume
  expect second.append(prices, "lost") fails :wrong_volume
  expect second.resize(prices, 0) fails :wrong_volume
  expect second.drop_start(prices, 0) fails :wrong_volume
  expect second.mapping(prices) fails :wrong_volume
  expect second.pin(prices) fails :wrong_volume
  expect second.unpin(prices) fails :wrong_volume
  expect second.read_all(budget) == "keep".bytes and prices != budget
}

test "a copy of a volume takes the files that the original had" {
  var first = Volume.new(size, id: each(u32(0), 1, u32.max_value()))
  prices = first.create("prices")
  var second = copy first
  second.append(prices, "0.25")
  expect second.open("prices") == prices and second.size(prices) == 4 and first.size(prices) == 0
}

test "a file from a volume with the same id doesn't reach a folder's names" {
  var first = Volume.new(size), second = Volume.new(size)
  prices = first.create("prices")
  second.make_folder("logs")
  today = second.create("logs/today")

  expect second.write(prices, 0, "xx") fails :missing
  expect second.read_all(prices) fails :missing
  expect second.pin(prices) fails :missing
  expect second.list("logs") == ["today"] and second.open("logs/today") == today
}

// Each volume has a history of its own, so one's file may have the number of anything on the other.

const paths = ["a", "b", "c", "a/a", "a/b", "b/a"]

// `given` has each file that the volume has given out, even if it's been removed since.
type Used { volume: Volume, given: List<File> = [] }

fn Used.new(id: u32) -> Used {
  Used { volume: Volume.new(256, block_size: 4, region_size: 16, id) }
}

fn Used.wear(edit self, edit rng: random.Rng) {
  for _ in 0..rng.below(30) {
    path = paths[rng.below(paths.size)]
    {
      match rng.below(8) {
        0 | 1 => @given.push(@volume.create(path))
        2 | 3 => @volume.make_folder(path)
        4 | 5 => @volume.remove(path)
        6 => @volume.append(@volume.open(path), rng.bytes(rng.below(20)))
        else => _ = @volume.pin(@volume.open(path))
      }
    } catch _ {}  // Many are refused, and then the next is tried.
  }
}

type Call =
  | size
  | read
  | read_all
  | write
  | append
  | resize
  | drop_start
  | mapping
  | pin
  | lasting_pin
  | unpin

fn Call.refusal(self, edit volume: Volume, file: File, bytes: [u8]) -> Error? {
  var buffer = copy bytes
  {
    match self {
      :size => _ = volume.size(file)
      :read => _ = volume.read(file, 0, edit buffer)
      :read_all => _ = volume.read_all(file)
      :write => volume.write(file, 0, bytes)
      :append => volume.append(file, bytes)
      :resize => volume.resize(file, bytes.size)
      :drop_start => _ = volume.drop_start(file, bytes.size)
      :mapping => _ = volume.mapping(file)
      :pin => _ = volume.pin(file)
      :lasting_pin => _ = volume.pin(file, is_lasting: true)
      :unpin => volume.unpin(file)
    }
  } catch e {
    expect buffer == bytes
    return e
  }

  none
}

// Returns every byte of a volume, its usage, and each file's mapping and whether it's pinned.
fn state_of(used: Used) -> Text {
  var volume = copy used.volume
  image = volume.view(Piece { offset: 0, address: 0, size: 256, is_large: false })
  var state = "{image.map(byte => Int(byte))} {volume.usage()}"
  for file in used.given {
    state.add("{volume.mapping(file)}" catch e { e.name })
    state.add(Call.unpin.refusal(edit volume, file, [])?.name else "pinned")
  }

  state
}

// The last are too many for the volume.
const writes = ["", "xx", "x".repeat(300)]

test "no call takes a file from a volume with a different id" (seed: u32, id: u32, bit: u8) {
  var rng = random.new(seed), ours = Used.new(id), theirs = Used.new(id ^ (u32(1) << (bit % 32)))
  ours.wear(edit rng)
  theirs.wear(edit rng)
  before = state_of(ours)
  for file in theirs.given {
    expect not ours.given.has(file)
    for call in Call.all {
      for bytes in writes {
        expect call.refusal(edit ours.volume, file, bytes) == :wrong_volume
      }
    }
  }

  expect state_of(ours) == before
}

test "a file from a volume with the same id reaches a file or nothing" (seed: u32) {
  var rng = random.new(seed), ours = Used.new(0)

  // The other volume starts as a copy, and the two then go their own ways.
  if rng.below(2) == 0 { ours.wear(edit rng) }
  var theirs = copy ours
  ours.wear(edit rng)
  theirs.wear(edit rng)
  before = state_of(ours)
  files = paths.filter_map(path => some(ours.volume.open(path)) catch _ { none })
  for file in theirs.given {
    if files.has(file) { continue }
    for call in Call.all {
      for bytes in writes {
        expect call.refusal(edit ours.volume, file, bytes) == :missing
      }
    }
  }

  expect state_of(ours) == before
}
