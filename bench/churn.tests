// Small blocks make this quick, and files take up as many of them as they would at full size.
const block_size = 16
const region_size = region_blocks * block_size

test "after months of churn, a table is large pieces and about one more" {
  set_time_limit(120s)
  var server = Server.new(regions: 128, block_size: block_size, seed: each(1, 2, 3))
  var tables = 0, small_pieces = 0
  for _ in 0..120 {
    server.run_day()
    for pieces in server.table_mappings() {
      expect pieces.count(piece => piece.is_large) == pieces.sum(piece => piece.size) / region_size
      tables += 1
      small_pieces += pieces.count(piece => not piece.is_large)
    }
  }

  // A remainder stays scattered if it's pinned while the holes add up to less than a region.
  expect 10 * small_pieces <= 11 * tables
  expect server.log_mappings().sum(pieces => pieces.size) <= 8 * log_count
  expect server.volume.usage().cleared_regions > 0
}
