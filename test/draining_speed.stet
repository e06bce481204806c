// Drains a log of over 100,000 pieces, a block at a time. That may take five seconds, and needs far
// less.

import wholefs { Volume }

const block = 4096
const blocks = 128_000

fn entry(number: Int) -> Text { "{number.zero_pad(7)}\n".repeat(block / 8) }

fn main() {
  var volume = Volume.new(1 << 30, region_size: 1 << 30)
  for n in 0..250_000 { volume.resize(volume.create("{n}"), block) }
  for n in 0..250_000 by 2 { volume.remove("{n}") }
  log = volume.create("log")
  volume.append(log, List.filled_by(blocks, entry).join(""))
  if volume.mapping(log).size <= 100_000 { panic("the log has too few pieces to time") }

  before = volume.usage()
  var first = [u8(0); 8]
  start = Clock.monotonic()
  for number in 0..blocks {
    _ = volume.read(log, 0, edit first)
    if first[..] != "{number.zero_pad(7)}\n".bytes { panic("the log doesn't start at {number}") }
    _ = volume.drop_start(log, block)
    if Clock.monotonic() - start >= 5s { panic("the first {number} drops took five seconds") }
  }

  after = volume.usage()
  if volume.size(log) > 0
      or after.moved_bytes != before.moved_bytes
      or after.free_bytes != before.free_bytes + blocks * block {
    panic("the drops went from {before} to {after}")
  }
}
