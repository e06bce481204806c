// Uses regions of 2^18 blocks, as a page of 1 GiB has. A test is stopped after a fixed number of
// steps. These are far below it, and would be far over it if any call's work grew with the square
// of a file's runs or of a folder's names. So don't give them a time limit in its place.

import random
import wholefs { Volume }
import /core/files { File }
import /core/store { Store }

const blocks = 1 << 18

type Order = rising | falling | shuffled

fn Order.arrange(self, count: Size) -> List<Int> {
  var numbers = List.filled_by(count, n => n), rng = random.new(1)
  match self {
    :rising => {}
    :falling => numbers.reverse()
    :shuffled => rng.shuffle(edit numbers)
  }

  numbers
}

// Returns two regions. The first holds only a table, which has these bytes in every other block, in
// the given order. The second is pinned, and nearly empty.
fn scattered_table(bytes: [u8], order: Order) -> (Store, File) {
  var store = Store.new(2 * blocks, block_size: 1, region_size: blocks)
  clutter = List.filled_by(blocks, _ => store.create())
  for file in clutter { store.resize(file, 1) }
  neighbor = store.create()
  store.resize(neighbor, blocks)

  // Of equal holes, the newest is used first.
  for at in reverse order.arrange(blocks / 2) { store.remove(clutter[2 * at]) }
  table = store.create()
  store.append(table, bytes)
  expect store.mapping(table).size == bytes.size

  for at in 1..blocks by 2 { store.remove(clutter[at]) }
  store.resize(neighbor, 1)
  _ = store.pin(neighbor)
  (store, table)
}

type Work = clear | pin | lasting_pin | grow | grow_another | overwrite | look_up | cut | drop_start

test "no call takes long on a file of many runs, whatever their order" {
  var rng = random.new(2)
  bytes = rng.bytes(blocks / 2)
  (scattered, table) = scattered_table(bytes, each(Order.all))
  for work in Work.all {
    var store = copy scattered, dropped = 0, kept = bytes.size
    match work {
      :clear => expect store.clear_region() == 0
      :pin => expect store.pin(table).size == 1
      :lasting_pin => expect store.pin(table, is_lasting: true).size == 1
      :grow => for _ in bytes { store.append(table, "x") }
      :grow_another => store.resize(store.create(), blocks)
      :overwrite => for at, byte in bytes { store.write(table, at, [byte]) }
      :look_up => for at, byte in bytes { expect store.bytes_from(table, at)[0] == byte }
      :cut => while kept > bytes.size / 2 {
        kept -= 1
        store.resize(table, kept)
      }
      :drop_start => for count in [1, bytes.size / 2] { dropped += store.drop_start(table, count) }
    }

    expect store.read_all(table).starts_with(bytes[dropped..kept])
  }
}

test "a pin doesn't take long when a file of many runs is in its way, on a full volume" {
  var store = Store.new(blocks, block_size: 1, region_size: blocks), rng = random.new(3)
  clutter = List.filled_by(blocks, _ => store.create())
  for file in clutter { store.resize(file, 1) }

  // One table has the even blocks, and the other has the odd ones.
  order = each(Order.all).arrange(blocks / 2)
  tables = List.filled_by(2, _ => (store.create(), rng.bytes(blocks / 2)))
  for parity, (table, bytes) in tables {
    for at in order { store.remove(clutter[2 * at + parity]) }
    store.append(table, bytes)
    expect store.mapping(table).size == bytes.size
  }

  expect store.pin(tables[0].0, is_lasting: each(false, true)).size == 1
  for (table, bytes) in tables { expect store.read_all(table) == bytes }
}

test "lasting pins can push out one big file, a block at a time" {
  var store = Store.new(2 * blocks, block_size: 1, region_size: blocks), rng = random.new(4)
  first = store.create()
  store.resize(first, 1)
  _ = store.pin(first, is_lasting: true)
  (big, bytes) = (store.create(), rng.bytes(blocks - 1))
  store.append(big, bytes)
  lookups = List.filled_by(20_000, _ => store.create())
  for file in lookups { store.resize(file, 1) }

  // Each leaves a hole of one block, which gives the big file another run.
  for at in 0..lookups.size by 2 { _ = store.pin(lookups[at], is_lasting: true) }
  expect store.mapping(big).size > lookups.size / 2
  expect store.usage().pinned_regions == 1 and store.read_all(big) == bytes
}

test "no call takes long in a folder of many names, whatever their order" {
  var volume = Volume.new(16 * 4 * blocks, block_size: 16, region_size: 16 * blocks)
  order = each(Order.all).arrange(blocks)
  for n in 0..blocks { volume.append(volume.create("{n}"), "x") }
  for n in order { volume.rename("{n}", "old {n}") }
  expect volume.list("").size == blocks
  for n in order { volume.remove("old {n}") }
  expect volume.list("").is_empty()
}

type LogUse = drain | keep_at_limit | cut_both_ends

// Drops a block at a time from a file that holds these bytes, until they're all gone.
fn use_as_log(edit store: Store, log: File, bytes: [u8], use: LogUse) {
  moved = store.usage().moved_bytes
  count = if use is :cut_both_ends { bytes.size / 2 } else { bytes.size }
  for byte in bytes[..count] {
    expect store.bytes_from(log, 0)[0] == byte
    expect store.drop_start(log, 1) == 1
    match use {
      :drain => {}
      :keep_at_limit => store.append(log, [byte])
      :cut_both_ends => store.resize(log, store.size(log) - 1)
    }
  }

  expect store.read_all(log) == if use is :keep_at_limit { bytes } else { [] }
  expect store.usage().moved_bytes - moved <= 4 * store.size(log)
}

test "small drops don't take long on a file of many runs, whatever comes between them" {
  var rng = random.new(5)
  bytes = rng.bytes(blocks / 2)
  (scattered, log) = scattered_table(bytes, each(Order.all))
  var store = copy scattered
  use_as_log(edit store, log, bytes, each(LogUse.all))
}

test "small drops don't take long on a file of many regions, whatever comes between them" {
  var store = Store.new(blocks, block_size: 1, region_size: 4), rng = random.new(6)
  (log, bytes) = (store.create(), rng.bytes(blocks / 2))
  store.append(log, bytes)
  use_as_log(edit store, log, bytes, each(LogUse.all))
}

test "lasting pins can push out a log that has dropped its start, a block at a time" {
  var store = Store.new(2 * blocks, block_size: 1, region_size: blocks), rng = random.new(7)
  first = store.create()
  store.resize(first, 1)
  _ = store.pin(first, is_lasting: true)
  (log, bytes) = (store.create(), rng.bytes(blocks - 2))
  store.append(log, bytes[..blocks - 3])
  lookups = List.filled_by(40_000, _ => store.create())
  for file in lookups { store.resize(file, 1) }

  // The log's last byte is in a run of its own, so the drop leaves the others in its head.
  store.append(log, bytes[blocks - 3..])
  expect store.drop_start(log, 1) == 1
  for at in 0..lookups.size by 2 { _ = store.pin(lookups[at], is_lasting: true) }
  expect store.mapping(log).size > lookups.size / 4
  expect store.usage().pinned_regions == 1 and store.read_all(log) == bytes[1..]
}
