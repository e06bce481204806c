// Ages an 8 GiB volume for half a year, and reports on it each month. Then it times some calls
// on what's left.

import wholefs { Piece, Volume }
import ./churn { Server }

const regions = 4096
const block_size = 4096

fn mean_pieces(mappings: [List<Piece>], is_large: Bool) -> Text {
  total = mappings.sum(pieces => pieces.count(piece => piece.is_large == is_large))
  (F64(total) / F64(mappings.size)).to_fixed(1)
}

fn time_table(edit volume: Volume, bytes: [u8], write_size: Int) {
  start = Clock.monotonic()
  file = volume.create("table")
  for part in bytes.chunks(write_size) { volume.append(file, part) }
  written = Clock.monotonic()
  pieces = volume.pin(file)
  pinned = Clock.monotonic()
  Console.print(
    "{bytes.size >> 20} MiB in writes of {write_size >> 10} KiB: {written - start}, "
      + "then {pinned - written} to pin {pieces.size} pieces"
  )
  volume.unpin(file)
  volume.remove("table")
}

fn time_small_files(edit volume: Volume, bytes: [u8]) {
  paths = List.filled_by(20_000, n => "small {n}")
  start = Clock.monotonic()
  for path in paths { volume.append(volume.create(path), bytes) }
  for path in paths { volume.remove(path) }
  elapsed = Clock.monotonic() - start
  Console.print("{paths.size} files of {bytes.size} bytes, made and removed: {elapsed}")
}

fn main() {
  start = Clock.monotonic()
  var server = Server.new(regions, block_size, seed: 1)
  for month in 1..=6 {
    for _ in 0..30 { server.run_day() }
    tables = server.table_mappings()
    Console.print(
      "month {month}: a table has {mean_pieces(tables, is_large: true)} large pieces and "
        + "{mean_pieces(tables, is_large: false)} small, and a log has "
        + "{mean_pieces(server.log_mappings(), is_large: false)}"
    )
  }

  usage = server.volume.usage()
  Console.print(
    "{server.files_made} files made, {server.bytes_written >> 30} GiB written, "
      + "{usage.moved_bytes >> 30} GiB moved, {usage.cleared_regions} regions cleared, "
      + "in {Clock.monotonic() - start}"
  )

  bytes = List.filled(256 << 20, u8(1))
  for write_size in [bytes.size, 64 << 10] { time_table(edit server.volume, bytes, write_size) }
  time_small_files(edit server.volume, bytes[..4096])
}
