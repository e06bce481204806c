// Keeps logs at their limits with real blocks and regions. Each load may take five seconds and move
// four bytes for each one written, and needs far less.

import random
import wholefs { Volume }

const block = 4096
const mib = 1 << 20

// Logs are cut from a cycle of noise. Its length is a prime, so a misplaced block won't match.
const noise_period = 100_003

// Returns the most pieces that any log ends with.
fn keep_logs(size: Size, count: Size, limit: Size, appends: Size, least: Size, most: Size) -> Int {
  var volume = Volume.new(size), rng = random.new(1), ends = List.filled(count, 0)
  noise = rng.bytes(noise_period).repeat(2)
  logs = List.filled_by(count, n => volume.create("log {n}"))
  start = Clock.monotonic()
  for _ in 0..appends {
    n = rng.below(count)
    more = least + rng.below(most - least + 1)
    volume.append(logs[n], noise[(ends[n] + n) % noise_period..][..more])
    ends[n] += more
    over = volume.size(logs[n]) - limit
    if over > 0 { _ = volume.drop_start(logs[n], over) }
  }

  taken = Clock.monotonic() - start
  moved = volume.usage().moved_bytes
  if taken >= 5s or moved > 4 * ends.sum() {
    panic("with a limit of {limit}, writing {ends.sum()} bytes moved {moved} and took {taken}")
  }

  for n, log in logs {
    kept = volume.read_all(log)
    if not limit <= kept.size < limit + block { panic("log {n} has {kept.size} bytes") }
    for at in 0..kept.size by block {
      part = kept[at..].first_items(block)
      expected = noise[(ends[n] - kept.size + at + n) % noise_period..][..part.size]
      if part != expected { panic("log {n} isn't what was last appended") }
    }
  }

  logs.map(log => volume.mapping(log).size).max() else panic("there's a log")
}

fn main() {
  for limit in [2 * mib - block, 2 * mib, 16 * mib - block, 16 * mib, 100 * mib] {
    _ = keep_logs(256 * mib, count: 1, limit: limit, appends: 100_000, least: block, most: block)
  }

  pieces = keep_logs(512 * mib, count: 16, limit: 16 * mib, appends: 160_000, least: 0, most: 8999)
  if pieces >= 600 { panic("a log has {pieces} pieces") }
}
