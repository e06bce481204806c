// The daily work of a bidding server, which the package is tuned for: small files come and go, logs
// grow side by side, and a lookup table is replaced and then read at random.

import random
import wholefs { File, Volume }

const mib = 1 << 20
const volume_size = 2048 * mib
const least_used = volume_size / 100 * 90
const most_used = volume_size / 100 * 97
const folder_count = 64
const log_count = 16
const table_count = 8
const days_to_keep_logs = 5
const write_size = 64 << 10

// Small files and logs take turns, this many times a day.
const turns = 200

// The time that has gone into each kind of work.
pub data Times {
  making: Duration = 0s,
  removing: Duration = 0s,
  logging: Duration = 0s,
  streaming: Duration = 0s,
  looking_up: Duration = 0s,
}

type OpenLog { path: Text, file: File, room: Int }
type OldLog { path: Text, day: Int }

pub type Server {
  pub readonly volume: Volume,
  rng: random.Rng,
  noise: List<u8>,
  buffer: List<u8>,
  small_files: List<u32> = [],
  logs: List<OpenLog> = [],
  old_logs: Deque<OldLog> = Deque(),
  day: Int = 0,
  logs_made: Int = 0,
  pub readonly files_made: Int = 0,
  pub readonly files_removed: Int = 0,
  // A checksum of what the volume has answered, so that two versions of it can be compared.
  pub readonly digest: u64 = 0,
  pub readonly times: Times = Times {},
}

// Returns a server whose volume is 90% full.
pub fn Server.new(seed: Int) -> Server {
  var rng = random.new(seed)
  noise = rng.bytes(4 * write_size)
  var server = Server {
    volume: Volume.new(volume_size),
    rng,
    noise,
    buffer: List.filled(write_size, u8(0)),
  }

  for folder in ["logs", "tables", "small"] { server.volume.make_folder(folder) }
  for folder in 0..folder_count { server.volume.make_folder("small/{folder}") }
  server.logs = List.filled_by(log_count, n => server.open_log("logs/{n}"))
  for n in 0..table_count { _ = server.stream_table("tables/{n}", server.table_size()) }
  while server.used() < least_used { server.make_small_file() }
  server
}

pub fn Server.run_day(edit self) {
  // Removals follow a line from today's level to the one at which the new table just fits.
  size = @table_size()
  from = @used()
  to = max(least_used, most_used - size)
  var mark = Clock.monotonic()
  for turn in 1..=turns {
    for _ in 0..20_000 / turns { @make_small_file() }
    @times.making += lap(edit mark)
    for _ in 0..200_000 / turns { @log() }
    @times.logging += lap(edit mark)
    @remove_down_to(from + (to - from) * turn / turns)
    @times.removing += lap(edit mark)
  }

  table = @stream_table("tables/new", size)
  oldest = "tables/{@day % table_count}"
  @volume.unpin(@volume.open(oldest))
  @volume.rename("tables/new", oldest)
  @times.streaming += lap(edit mark)

  var row = [u8(0); 64]
  for _ in 0..200_000 {
    _ = @volume.read(table, @rng.below(size - row.size), edit row)
    @note(row.load_le64(0) ^ row.load_le64(56))
  }

  @times.looking_up += lap(edit mark)
  @day += 1
}

fn lap(edit mark: MonotonicTime) -> Duration {
  now = Clock.monotonic()
  now - replace(edit mark, now)
}

fn Server.used(self) -> Int { volume_size - @volume.usage().free_bytes }

fn Server.note(edit self, answer: u64) { @digest = @digest.rotate_left(7) +% answer }

fn Server.append(edit self, file: File, size: Size) {
  @volume.append(file, @noise[@rng.below(@noise.size - write_size)..][..size])
}

fn small_path(number: u32) -> Text { "small/{number % folder_count}/bid-{number}" }

// Four in five are under 4 KiB, and the rest are up to 8, 16, 32 or 64 KiB.
fn Server.make_small_file(edit self) {
  limit = if @rng.below(5) > 0 { 4096 } else { 8192 << @rng.below(4) }
  size = @rng.between(if limit == 4096 { 100 } else { limit / 2 }, limit)
  @append(@volume.create(small_path(u32(@files_made))), size)
  @small_files.push(u32(@files_made))
  @files_made += 1
}

fn Server.remove_down_to(edit self, level: Int) {
  while @used() > level {
    path = small_path(@small_files.swap_remove(@rng.below(@small_files.size)))
    size = @volume.read(@volume.open(path), 0, edit @buffer)
    @note(@buffer.load_le64(0) ^ @buffer.load_le64(size - 8))
    @volume.remove(path)
    @files_removed += 1
  }
}

fn Server.open_log(edit self, take path: Text) -> OpenLog {
  OpenLog { file: @volume.create(path), path, room: @rng.between(2 * mib, 5 * mib) }
}

fn Server.log(edit self) {
  at = @rng.below(log_count)
  size = @rng.between(50, 300)
  @append(@logs[at].file, size)
  @logs[at].room -= size
  if @logs[at].room <= 0 { @rotate_log(at) }
}

fn Server.rotate_log(edit self, at: Int) {
  path = "{@logs[at].path}.{@logs_made}"
  @logs_made += 1
  @volume.rename(@logs[at].path, path)
  for piece in @volume.mapping(@logs[at].file) { @note(u64(piece.address)) }
  @old_logs.push_back(OldLog { path, day: @day })
  @logs[at] = @open_log(@logs[at].path)

  while @old_logs.first() is some(oldest) and oldest.day + days_to_keep_logs <= @day {
    @volume.remove(oldest.path)
    _ = @old_logs.pop_front()
  }
}

fn Server.table_size(edit self) -> Int { @rng.between(100 * mib, 150 * mib) }

fn Server.stream_table(edit self, path: Str, size: Int) -> File {
  table = @volume.create(path)
  for written in 0..size by write_size {
    @remove_down_to(most_used - write_size)
    @append(table, min(write_size, size - written))
  }

  for piece in @volume.pin(table) { @note(u64(piece.address)) }

  table
}
