fn piece_counts(shape: FileShape, is_large: Bool) -> List<Int> {
  (volume, files) = make_files(shape)
  files.map(file => volume.mapping(file).count(piece => piece.is_large == is_large))
}

test "each shape has the pieces that it's meant to measure" {
  set_time_limit(120s)
  small_logs = piece_counts(:small_logs, is_large: false)
  expect small_logs.min() == 2 and small_logs.max() == 11 and small_logs.sum() == 95
  expect piece_counts(:shifted_logs, is_large: false) == List.filled(16, 9)
  expect piece_counts(:large_table, is_large: true) == [20]
  expect piece_counts(:scattered_table, is_large: false) == [10_104]
  expect piece_counts(:scattered_log, is_large: false) == [10_104]
}
