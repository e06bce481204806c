// Makes the same calls on a volume and on the plain version. Every result and error has to be the
// same, and so does every byte of the two volumes.

import random
import wholefs { Error, File, Piece, Volume }
import /core/names { tag_of }
import ./plain/store as plain_store
import ./plain/volume as plain
import ./shape { Shape }

const shapes = [
  Shape { block_size: 3, region_blocks: 4, regions: 12 },
  Shape { block_size: 1, region_blocks: 70, regions: 5 },
  Shape { block_size: 5, region_blocks: 1, regions: 40 },
  Shape { block_size: 16, region_blocks: 8, regions: 16 },
  Shape { block_size: 64, region_blocks: 3, regions: 6 },
]

// A handle is kept after its file has gone, so that stale ones are tried too.
data Handle { fast: File, plain: plain.File }

type Trial {
  fast: Volume,
  plain: plain.Volume,
  shape: Shape,
  rng: random.Rng,
  handles: List<Handle> = [],
}

fn Trial.new(shape: Shape, seed: u32) -> Trial {
  Trial {
    fast: Volume.new(shape.size(), shape.block_size, shape.region_size()),
    plain: plain.Volume.new(shape.size(), shape.block_size, shape.region_size()),
    shape,
    rng: random.new(seed),
  }
}

fn error_of(call: fn() fails Error) -> Error? {
  call() catch e { return e }
  none
}

// The two versions have their own types, so results are compared as text.
fn text_of<T: Shown>(call: fn() -> T fails Error) -> Text {
  "{call()}" catch e { e.name }
}

fn Trial.create(edit self, path: Str) {
  fast = @fast.create(path) catch e {
    expect error_of(() => { _ = @plain.create(path) }) == e
    return
  }

  @handles.push(Handle { fast, plain: @plain.create(path) })
}

fn Trial.open(self, path: Str) {
  fast = @fast.open(path) catch e {
    expect error_of(() => { _ = @plain.open(path) }) == e
    return
  }

  file = @plain.open(path)
  expect @handles.find_where(h => h.fast == fast) == @handles.find_where(h => h.plain == file)
}

fn Trial.make_folder(edit self, path: Str) {
  expect error_of(() => @fast.make_folder(path)) == error_of(() => @plain.make_folder(path))
}

fn Trial.remove(edit self, path: Str) {
  expect error_of(() => @fast.remove(path)) == error_of(() => @plain.remove(path))
}

fn Trial.rename(edit self, from: Str, to: Str) {
  expect error_of(() => @fast.rename(from, to)) == error_of(() => @plain.rename(from, to))
}

fn Trial.list(self, path: Str) {
  expect text_of(() => @fast.list(path)) == text_of(() => @plain.list(path))
}

fn Trial.append(edit self, file: Handle, size: Size) {
  bytes = @rng.bytes(size)
  expect error_of(() => @fast.append(file.fast, bytes))
    == error_of(() => @plain.append(file.plain, bytes))
}

fn Trial.drop_start(edit self, file: Handle, count: Size) {
  expect text_of(() => @fast.drop_start(file.fast, count))
    == text_of(() => @plain.drop_start(file.plain, count))
}

fn Trial.pin(edit self, file: Handle, is_lasting: Bool) {
  expect text_of(() => @fast.pin(file.fast, is_lasting))
    == text_of(() => @plain.pin(file.plain, is_lasting))
}

fn Trial.unpin(edit self, file: Handle) {
  expect error_of(() => @fast.unpin(file.fast)) == error_of(() => @plain.unpin(file.plain))
}

fn Trial.use_file(edit self, file: Handle) {
  offset = @any_size()
  size = @any_size()
  match @rng.below(18) {
    0..=5 => @append(file, size)
    6 | 7 => {
      bytes = @rng.bytes(size)
      expect error_of(() => @fast.write(file.fast, offset, bytes))
        == error_of(() => @plain.write(file.plain, offset, bytes))
    }
    8 | 9 => expect error_of(() => @fast.resize(file.fast, size))
      == error_of(() => @plain.resize(file.plain, size))
    10 | 11 => {
      var buffer = List.filled(size, u8(7)), expected = List.filled(size, u8(7))
      expect text_of(() => @fast.read(file.fast, offset, edit buffer))
        == text_of(() => @plain.read(file.plain, offset, edit expected))
      expect buffer == expected
    }
    12 => @pin(file, is_lasting: @rng.below(2) == 0)
    13 | 14 => @drop_start(file, size)
    else => @unpin(file)
  }

  @compare_file(file)
}

fn Trial.compare_file(self, file: Handle) {
  expect text_of(() => @fast.size(file.fast)) == text_of(() => @plain.size(file.plain))
  expect text_of(() => @fast.mapping(file.fast)) == text_of(() => @plain.mapping(file.plain))
  expect (some(@fast.read_all(file.fast)) catch :missing { none })
    == (some(@plain.read_all(file.plain)) catch :missing { none })
}

fn Trial.compare_volumes(self) {
  expect "{@fast.usage()}" == "{@plain.usage()}"
  size = @shape.size()
  expect @fast.view(Piece { offset: 0, address: 0, size, is_large: false })
    == @plain.view(plain_store.Piece { offset: 0, address: 0, size, is_large: false })
}

fn Trial.any_size(edit self) -> Size {
  match @rng.below(8) {
    0 => @rng.below(3 * @shape.region_size())
    1 => @rng.below(2 * @shape.region_blocks + 1) * @shape.block_size
    else => @rng.below(2 * @shape.block_size + 1)
  }
}

const odd_names = ["", ".", "..", "...", ".a", "ab", "né", "12345678", "a name of several words"]

fn Trial.any_name(edit self) -> Text {
  if @rng.below(6) > 0 { "{Char(u8('a' + @rng.below(5)))}" } else { odd_names[@rng.below(9)] }
}

fn Trial.any_path(edit self) -> Text {
  var path = @any_name()
  while @rng.below(3) == 0 { path = "{@any_name()}/{path}" }
  path
}

fn Trial.step(edit self) {
  path = @any_path()
  match @rng.below(32) {
    0..=3 => @create(path)
    4 => @make_folder(path)
    5..=7 => @remove(path)
    8 | 9 => @rename(path, @any_path())
    10 => @open(path)
    11 => @list(path)
    12 => expect @fast.clear_region() == @plain.clear_region()
    else => if @rng.choice(@handles.last_items(10)) is some(file) { @use_file(file) }
  }

  @compare_volumes()
}

test "any calls give the plain version's answers" (seed: u32) {
  set_time_limit(120s)
  for shape in shapes {
    var trial = Trial.new(shape, seed)
    for _ in 0..300 { trial.step() }
    for file in trial.handles { trial.compare_file(file) }
  }
}

test "lasting pins among many others give the plain version's answers" (seed: u32) {
  set_time_limit(120s)
  var trial = Trial.new(Shape { block_size: 32, region_blocks: 8, regions: 6 }, seed)
  for n in 0..40 {
    trial.create("{n}")
    trial.append(trial.handles[n], 1)
  }

  // Every region is soon pinned, so that files miss their promotions.
  for n, file in copy trial.handles {
    if trial.rng.below(4) == 0 {
      trial.pin(file, trial.rng.below(4) == 0)
    } else {
      trial.remove("{n}")
    }
  }

  for _ in 0..20 {
    path = "table {trial.rng.below(3)}"
    if (some(trial.fast.open(path)) catch :missing { none }) is some(table) {
      trial.unpin(
        trial.handles.first_where(file => file.fast == table) else panic("it was made here")
      )
      trial.remove(path)
    } else {
      trial.create(path)
      file = trial.handles[trial.handles.size - 1]
      trial.append(file, trial.rng.below(2 * trial.shape.region_size()))
      trial.pin(file, is_lasting: true)
    }

    trial.compare_volumes()
  }

  for file in trial.handles { trial.compare_file(file) }
}

test "logs that drop their starts among pins give the plain version's answers" (seed: u32) {
  set_time_limit(120s)
  var trial = Trial.new(Shape { block_size: 32, region_blocks: 4, regions: 10 }, seed)
  for n in 0..30 {
    trial.create("{n}")
    trial.append(trial.handles[n], 1)
  }

  // The first two are the logs. The pins that come and go make them miss promotions.
  for n in 2..30 {
    if n % 3 == 0 { trial.pin(trial.handles[n], is_lasting: false) } else { trial.remove("{n}") }
  }

  for _ in 0..100 {
    log = trial.handles[trial.rng.below(2)]
    neighbor = trial.handles[3 + 3 * trial.rng.below(9)]
    match trial.rng.below(8) {
      0..=2 => trial.append(log, trial.rng.below(3 * trial.shape.region_size()))
      3..=5 => trial.drop_start(log, trial.any_size())
      6 => trial.pin(neighbor, is_lasting: false)
      else => trial.unpin(neighbor)
    }

    trial.compare_file(log)
    trial.compare_volumes()
  }
}

test "a folder of many names gives the plain version's answers" (seed: u32) {
  set_time_limit(120s)
  var trial = Trial.new(Shape { block_size: 8, region_blocks: 16, regions: 48 }, seed)
  for round in 0..900 {
    // The folder fills, mostly empties, and fills again.
    path = "file {trial.rng.below(200)}"
    if trial.rng.below(10) < if round / 300 == 1 { 1 } else { 8 } {
      trial.create(path)
      if trial.handles.last() is some(file) { trial.append(file, trial.rng.below(40)) }
    } else {
      trial.remove(path)
    }

    trial.open("file {trial.rng.below(200)}")
    if round % 8 == 0 { trial.rename("file {trial.rng.below(200)}", path) }
  }

  trial.list("")
  trial.compare_volumes()
}

test "names that were chosen to collide give the plain version's answers" {
  set_time_limit(120s)
  var trial = Trial.new(Shape { block_size: 8, region_blocks: 64, regions: 64 }, 0)
  colliding = List.filled_by(4000, n => "c{n}").filter(name => tag_of(name) >> 26 == 0)
  expect colliding.size > 64

  // With the others there, the index has room for more of them, and refuses some when it shrinks.
  others = List.filled_by(each(0, 2000), n => "{n}")
  for name in others + colliding { trial.create(name) }
  for name in others { trial.remove(name) }
  for _ in 0..200 {
    trial.create("makes the folder pack")
    trial.remove("makes the folder pack")
  }

  for name in colliding { trial.create(name) }
  for name in colliding[1..] {
    trial.rename(name, colliding[0])
    trial.create(name)
  }

  for i in 1..colliding.size by 2 { trial.rename(colliding[i - 1], colliding[i]) }
  for name in colliding { trial.open(name) }
  trial.list("")
  trial.compare_volumes()
  for name in colliding { trial.remove(name) }
  trial.compare_volumes()
}
