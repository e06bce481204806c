// Makes one kind of call many times, on files of one shape, and prints a checksum of the answers.
// compare.sh counts the instructions in `repeat`, so making the files isn't counted.

import io
import random
import wholefs { File, Volume }
import /tests/units { kib, mib }

const block = 4 * kib

type FileShape =
  | one_block
  | small_logs
  | shifted_logs
  | large_table
  | scattered_table
  | scattered_log

// To `pin` is to pin and unpin, and to `extend` is to append a block and then cut it off. A log
// isn't shifted after its first pin.
type Call = map | read | overwrite | pin | extend

// Returns a volume, and the files on it that have this shape.
fn make_files(shape: FileShape) -> (Volume, List<File>) {
  match shape {
    :one_block => one_file(Volume.new(96 * mib), block)
    :small_logs => logs_side_by_side(appends: 100)
    :shifted_logs => logs_side_by_side(appends: 6000)
    :large_table => one_file(Volume.new(96 * mib), 40 * mib)
    :scattered_table => one_file(pinned_clutter(), 40 * mib)
    :scattered_log => one_file(pinned_clutter(), 40 * mib, dropped: block)
  }
}

fn one_file(take volume: Volume, size: Size, dropped: Size = 0) -> (Volume, List<File>) {
  file = volume.create("big")
  volume.append(file, List.filled(size, u8(1)))
  _ = volume.drop_start(file, dropped)
  (volume, [file])
}

fn logs_side_by_side(appends: Size) -> (Volume, List<File>) {
  var volume = Volume.new(512 * mib)
  logs = List.filled_by(16, n => volume.create("log {n}"))
  for turn in 0..appends {
    for log in logs {
      volume.append(log, [u8.wrap(turn); block])
      if volume.size(log) > 16 * mib { _ = volume.drop_start(log, block) }
    }
  }

  (volume, logs)
}

// Returns a volume whose holes are a block each, and whose regions are all pinned.
fn pinned_clutter() -> Volume {
  var volume = Volume.new(96 * mib)
  files = List.filled_by(24_400, n => volume.create("f{n}"))
  for file in files { volume.resize(file, block) }
  for n in 0..files.size by 2 { volume.remove("f{n}") }
  for n in 1..files.size by 100 { _ = volume.pin(files[n]) }
  volume
}

// Makes the call on each file in turn, `count` times in all.
fn repeat(edit volume: Volume, files: [File], call: Call, count: Size) -> Int {
  var rng = random.new(1), row = [u8(0); 64], checksum = 0
  sizes = files.map(file => volume.size(file))
  for turn in 0..count {
    (file, size) = (files[turn % files.size], sizes[turn % files.size])
    match call {
      :map => checksum += volume.mapping(file).size
      :read => checksum += volume.read(file, rng.below(size - row.size), edit row) + row[0]
      :overwrite => volume.write(file, rng.below(size - row.size), row)
      :pin => {
        checksum += volume.pin(file).size
        volume.unpin(file)
      }
      :extend => {
        volume.append(file, [u8(0); block])
        volume.resize(file, size)
      }
    }
  }

  checksum
}

fn main() -> u8 {
  if Env.args() is [shape_name, call_name]
      and FileShape.from_name(shape_name.utf8_lossy()) is some(shape)
      and Call.from_name(call_name.utf8_lossy()) is some(call) {
    var (volume, files) = make_files(shape)
    count = if call is :map | :pin { 160 } else { 16_000 }
    Console.print("{count} {repeat(edit volume, files, call, count)}")
    return 0
  }

  io.print_error("usage: calls SHAPE CALL")
  2
}
