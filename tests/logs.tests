// Runs logs side by side for a long time, on new and worn volumes, and checks what that has cost.

import random
import wholefs { File, Volume }

const block = 4

// Each byte says which log it's from and where it was appended, so a misplaced block won't match.
data GrowingLog { file: File, end: Int }

fn entries(from: Int, size: Size) -> List<u8> { List.filled_by(size, at => u8((from + at) % 251)) }

type Load { volume: Volume, rng: random.Rng, logs: List<GrowingLog> = [], written: Int = 0 }

// Returns logs that have room for five regions each. Half of the volumes are worn.
fn Load.new(seed: u32, region_blocks: Size) -> Load {
  var rng = random.new(seed)
  count = 1 + rng.below(6)
  region = region_blocks * block
  room = (5 * count + 1) * region
  var volume = Volume.new(room + (1 + rng.below(4 * count)) * region, block, region)
  volume.make_folder("logs")
  logs = List.filled_by(count, n => GrowingLog { file: volume.create("logs/{n}"), end: 7 * n })
  if rng.below(2) == 0 { wear(edit volume, edit rng, room) }
  Load { volume, rng, logs }
}

// Fills the volume with small files, and empties some until it has this much room.
fn wear(edit volume: Volume, edit rng: random.Rng, room: Size) {
  largest = (8 * block) << rng.below(4)
  var clutter = List<File>()
  while volume.usage().free_bytes > largest + 2 * block {
    clutter.push(volume.create("{clutter.size}"))
    volume.resize(clutter[clutter.size - 1], 1 + rng.below(largest))
  }

  rng.shuffle(edit clutter)
  for file in clutter {
    if volume.usage().free_bytes < room { volume.resize(file, 0) }
  }
}

fn Load.append(edit self, n: Int, size: Size) {
  @volume.append(@logs[n].file, entries(@logs[n].end, size))
  @logs[n].end += size
  @written += size
}

fn Load.check_bytes(self) {
  for log in @logs {
    bytes = @volume.read_all(log.file)
    expect bytes == entries(log.end - bytes.size, bytes.size)
  }
}

// Apart from its newest region's worth, a log has a piece for each region. Its oldest region has
// been partly dropped, so clearing may have chosen that one.
fn Load.check_long_pieces(self, file: File) {
  region = @volume.region_size()
  size = @volume.size(file)
  for piece in @volume.mapping(file) {
    may_be_short = piece.offset > size - region
      or piece.offset == 0
      or (piece.offset < region and @volume.usage().cleared_regions > 0)
    expect piece.size == region or may_be_short
  }
}

test "logs that are kept at any limits move few bytes, and stay in long pieces" (seed: u32) {
  set_time_limit(120s)
  for region_blocks in [16, 128] {
    var load = Load.new(seed, region_blocks)
    region = load.volume.region_size()
    moved = load.volume.usage().moved_bytes
    most = block << load.rng.below(4)
    takes_turns = load.rng.below(2) == 0

    // Half of the limits are within two blocks of a region's edge. They change now and then.
    var limits = List<Int>()
    for turn in 0..12 * region_blocks * load.logs.size {
      if turn % (6 * region_blocks * load.logs.size) == 0 {
        limits = load.logs.map(_ => if load.rng.below(2) == 0 {
          (1 + load.rng.below(4)) * region + (load.rng.below(5) - 2) * block
        } else {
          load.rng.below(4 * region)
        })
      }

      n = if takes_turns { turn % load.logs.size } else { load.rng.below(load.logs.size) }
      load.append(n, if takes_turns { most } else { load.rng.below(2 * most) % (region / 2) })
      file = load.logs[n].file
      _ = load.volume.drop_start(file, max(load.volume.size(file) - limits[n], 0))
      load.check_long_pieces(file)
    }

    expect load.volume.usage().moved_bytes - moved <= 4 * load.written
    load.check_bytes()
  }
}

test "a remainder is in about as few pieces past a region as below one" (seed: u32) {
  set_time_limit(120s)
  region_blocks = 512
  var load = Load.new(seed, region_blocks)
  region = load.volume.region_size()
  moved = load.volume.usage().moved_bytes
  most = 1 + load.rng.below(2 * block)
  takes_turns = load.rng.below(3) > 0

  var below = 0, past = 0, turn = 0
  while load.logs.any(log => load.volume.size(log.file) < 3 * region) {
    n = if takes_turns { turn % load.logs.size } else { load.rng.below(load.logs.size) }
    turn += 1
    file = load.logs[n].file
    if load.volume.size(file) >= 3 * region { continue }
    load.append(n, if takes_turns { most } else { load.rng.below(2 * most) })
    pieces = load.volume.mapping(file).count(piece => not piece.is_large)
    if load.volume.size(file) < region {
      below = max(below, pieces)
    } else {
      past = max(past, pieces)
    }
  }

  // Merging leaves tiny holes, which rule 2 has to fill. In an unlucky region, whether it's the
  // first or not, that gives a piece for about every five blocks.
  expect past <= max(2 * below, region_blocks / 4)
  expect load.volume.usage().moved_bytes - moved <= 4 * load.written
  load.check_bytes()
}
