// Grows logs side by side past two regions, with real blocks and regions.

import wholefs { Volume }
import /tests/units { mib }

const block = 4096
const log_size = 1500 * block

fn grow_logs(size: Size, count: Size, append_size: Size) {
  var volume = Volume.new(size)
  logs = List.filled_by(count, n => volume.create("log {n}"))
  bytes = List.filled_by(log_size + count, at => u8(at % 251))
  for from in 0..log_size by append_size {
    for n, log in logs {
      volume.append(log, bytes[n..][from..from + append_size])
      pieces = volume.mapping(log)
      large = pieces.count(piece => piece.is_large)
      if pieces.size > 100 or large != volume.size(log) / volume.region_size() {
        panic("a log of {from + append_size} bytes has {pieces.size} pieces, {large} of them large")
      }
    }
  }

  moved = volume.usage().moved_bytes
  if moved > 4 * count * log_size { panic("{count} logs moved {moved} bytes") }
  for n, log in logs {
    if volume.read_all(log) != bytes[n..][..log_size] { panic("log {n} isn't what was appended") }
  }
}

fn main() {
  grow_logs(64 * mib, count: 2, append_size: block)
  grow_logs(64 * mib, count: 2, append_size: 100)
  grow_logs(256 * mib, count: 16, append_size: block)
}
