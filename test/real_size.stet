// Runs a month of churn with real blocks and regions, on a volume of 1 GiB.

import ../bench/churn { Server }

fn main() {
  var server = Server.new(regions: 512, block_size: 4096, seed: 7)
  for _ in 0..30 { server.run_day() }
  if server.volume.usage().cleared_regions == 0 { panic("the volume never needed clearing") }
  for pieces in server.table_mappings() {
    fewest = pieces.sum(piece => piece.size).ceil_div(server.volume.region_size())
    if pieces.size != fewest {
      panic("a table has {pieces.size} pieces, and needs {fewest}")
    }
  }
}
