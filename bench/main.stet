// Ages an 8 GiB volume for half a year, and reports on it each month.

import wholefs { Piece }
import ./churn { Server }

const regions = 4096
const block_size = 4096

fn mean_pieces(mappings: [List<Piece>], is_large: Bool) -> Text {
  total = mappings.sum(pieces => pieces.count(piece => piece.is_large == is_large))
  (F64(total) / F64(mappings.size)).to_fixed(1)
}

fn main() {
  start = Clock.monotonic()
  var server = Server.new(regions, block_size, seed: 1)
  for month in 1..=6 {
    for _ in 0..30 { server.run_day() }
    tables = server.table_mappings()
    Console.print(
      "month {month}: a table has {mean_pieces(tables, is_large: true)} large pieces and "
        + "{mean_pieces(tables, is_large: false)} small, and a log has "
        + "{mean_pieces(server.log_mappings(), is_large: false)}"
    )
  }

  usage = server.volume.usage()
  Console.print(
    "{server.files_made} files made, {server.bytes_written >> 30} GiB written, "
      + "{usage.moved_bytes >> 30} GiB moved, {usage.cleared_regions} regions cleared, "
      + "in {Clock.monotonic() - start}"
  )
}
