// Keeps logs at their limits with real blocks and regions. Each load may take a few seconds and
// move four bytes for each one written, and needs far less.

import random
import wholefs { Usage, Volume }
import /tests/units { mib }

const block = 4096

// Logs are cut from a cycle of noise. Its length is a prime, so a misplaced block won't match.
const noise_period = 100_003

// Each append is from `least` to `most` bytes, and goes to one of `count` logs.
data Plan {
  size: Size,
  limit: Size,
  count: Size = 1,
  appends: Size = 100_000,
  least: Size = block,
  most: Size = block,
  time_allowed: Duration = 5s,
}

// Returns the volume's usage at the end, and the most pieces that any log then has.
fn keep_logs(plan: Plan) -> (Usage, Int) {
  Plan { size, limit, count, appends, least, most, time_allowed } = plan
  var volume = Volume.new(size), rng = random.new(1), ends = List.filled(count, 0)
  noise = rng.bytes(noise_period).repeat(2)
  logs = List.filled_by(count, n => volume.create("log {n}"))
  start = Clock.monotonic()
  for _ in 0..appends {
    n = rng.below(count)
    more = least + rng.below(most - least + 1)
    volume.append(logs[n], noise[(ends[n] + n) % noise_period..][..more])
    ends[n] += more
    over = volume.size(logs[n]) - limit
    if over > 0 { _ = volume.drop_start(logs[n], over) }
  }

  taken = Clock.monotonic() - start
  moved = volume.usage().moved_bytes
  if taken >= time_allowed or moved > 4 * ends.sum() {
    panic("with a limit of {limit}, writing {ends.sum()} bytes moved {moved} and took {taken}")
  }

  for n, log in logs {
    kept = volume.read_all(log)
    if not limit <= kept.size < limit + block { panic("log {n} has {kept.size} bytes") }
    for at in 0..kept.size by block {
      part = kept[at..].first_items(block)
      expected = noise[(ends[n] - kept.size + at + n) % noise_period..][..part.size]
      if part != expected { panic("log {n} isn't what was last appended") }
    }
  }

  (volume.usage(), logs.map(log => volume.mapping(log).size).max() else panic("there's a log"))
}

fn main() {
  (usage, _) = keep_logs(Plan { size: 64 * mib, limit: mib, time_allowed: 2s })
  if usage.whole_regions != 31 or usage.free_bytes != 63 * mib - block {
    panic("a log of 1 MiB has left {usage}")
  }

  for limit in [2 * mib - block, 2 * mib, 16 * mib - block, 16 * mib, 100 * mib] {
    _ = keep_logs(Plan { size: 256 * mib, limit })
  }

  side_by_side = Plan {
    size: 512 * mib,
    limit: 16 * mib,
    count: 16,
    appends: 160_000,
    least: 0,
    most: 8999,
  }

  (_, pieces) = keep_logs(side_by_side)
  if pieces >= 600 { panic("a log has {pieces} pieces") }
}
