// Times a log that keeps just its last 1 MiB through 100,000 appends. They may take two seconds,
// and need far less.

import wholefs { Volume }

const block = 4096
const kept = 1 << 20
const appends = 100_000

fn entry(number: Int) -> Text { "{number.zero_pad(7)}\n".repeat(block / 8) }

fn main() {
  var volume = Volume.new(64 << 20)
  log = volume.create("log")
  start = Clock.monotonic()
  for number in 0..appends {
    volume.append(log, entry(number))
    if volume.size(log) > kept { _ = volume.drop_start(log, block) }
  }

  taken = Clock.monotonic() - start
  if taken >= 2s { panic("the appends and drops took {taken}") }

  expected = List.filled_by(256, at => entry(appends - 256 + at)).join("")
  if volume.read_all(log) != expected.bytes { panic("the log isn't its last 256 appends") }
  usage = volume.usage()
  if usage.whole_regions != 31 or usage.free_bytes != (64 << 20) - kept - block {
    panic("the log has left {usage}")
  }
}
