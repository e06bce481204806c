import system { FakeLog, FakeStdout }

test "the table gets two large pieces, though no region was whole" {
  var stdout = FakeStdout.new()
  code = with Console = edit stdout, Log = FakeLog.new() { main() }
  expect code == 0
  expect stdout.out.utf8_lossy().lines() == [
    "whole regions left: 0",
    "large: 2048 KiB at 14336 KiB, 419430 prices",
    "large: 2048 KiB at 2048 KiB, 419430 prices",
    "small: 1024 KiB at 4096 KiB, 209716 prices",
    "regions cleared: 3",
  ]
}
