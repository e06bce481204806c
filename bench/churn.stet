// Wears a volume as a bidding server would, and checks each file's bytes before it's removed.
//
// Each day, the server removes small files at random until a new lookup table just fits. It streams
// that in while its logs grow, and swaps it for an old one. Then small files and logs refill the
// volume. So the room for a table is mostly scattered holes.

import random
import wholefs { File, Piece, Volume }

pub const region_blocks = 512
const table_count = 8
const log_count = 16
const folder_count = 64
const full_percent = 97

// Files are cut from a cycle of noise. Its length is a prime, so a misplaced block won't match.
const noise_period = 1_000_003

type Written { path: Text, file: File, noise_start: Int }

pub type Server {
  pub volume: Volume,
  size: Size,
  block_size: Size,
  rng: random.Rng,
  noise: List<u8>,
  tables: Deque<Written> = Deque(),
  logs: List<Written> = [],
  clutter: List<Written> = [],
  pub readonly files_made: Int = 0,
  pub readonly bytes_written: Int = 0,
}

pub fn Server.new(regions: Size, block_size: Size, seed: Int) -> Server {
  region_size = region_blocks * block_size
  var rng = random.new(seed)
  noise = rng.bytes(noise_period).repeat(1 + region_size.ceil_div(noise_period))
  size = regions * region_size
  var server = Server {
    volume: Volume.new(size, block_size, region_size),
    size,
    block_size,
    rng,
    noise,
  }

  for folder in 0..folder_count { server.volume.make_folder("{folder}") }
  server.logs = List.filled_by(log_count, _ => server.create())
  for _ in 0..table_count { server.publish_table() }
  server
}

pub fn Server.run_day(edit self) {
  while @volume.usage().free_bytes > @size / 100 * (100 - full_percent) {
    small = @create()
    @append(small, @random_size(blocks: 1 << @rng.below(7)))
    @clutter.push(small)
    @log()
  }

  @publish_table()
  oldest = @tables.pop_front() else panic("a table was just published")
  @volume.unpin(oldest.file)
  @remove(oldest)
}

pub fn Server.table_mappings(self) -> List<List<Piece>> {
  @tables.map(table => @volume.mapping(table.file))
}

pub fn Server.log_mappings(self) -> List<List<Piece>> {
  @logs.map(log => @volume.mapping(log.file))
}

// A table is 4% to 8% of the volume, and arrives 16 blocks at a time.
fn Server.publish_table(edit self) {
  var left = @rng.between(@size / 25, @size / 12)
  table = @create()
  while left > 0 {
    @make_room()
    size = min(left, 16 * @block_size)
    @append(table, size)
    left -= size
    if @rng.below(8) == 0 { @log() }
  }

  _ = @volume.pin(table.file)
  @tables.push_back(table)
}

fn Server.make_room(edit self) {
  while @volume.usage().free_bytes < @size / 50 {
    @remove(@clutter.swap_remove(@rng.below(@clutter.size)))
  }
}

// Adds up to a block to one of the logs, and now and then starts a new one in its place.
fn Server.log(edit self) {
  at = @rng.below(log_count)
  size = @random_size(blocks: 1)
  @append(@logs[at], size)
  if @rng.below(200) == 0 {
    next = @create()
    @clutter.push(replace(edit @logs[at], next))
  }
}

fn Server.random_size(edit self, blocks: Int) -> Int { 1 + @rng.below(blocks * @block_size) }

fn Server.create(edit self) -> Written {
  path = "{@rng.below(folder_count)}/{@files_made}"
  @files_made += 1
  Written { file: @volume.create(path), path, noise_start: @rng.below(noise_period) }
}

fn Server.append(edit self, written: Written, size: Size) {
  start = (written.noise_start + @volume.size(written.file)) % noise_period
  @volume.append(written.file, @noise[start..][..size])
  @bytes_written += size
}

fn Server.remove(edit self, written: Written) {
  for piece in @volume.mapping(written.file) {
    start = (written.noise_start + piece.offset) % noise_period
    if @volume.view(piece) != @noise[start..][..piece.size] { panic("{written.path} has changed") }
  }

  @volume.remove(written.path)
}
