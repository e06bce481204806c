#!/bin/sh
# Runs the 60 days that the package is tuned for, and expects the answers that tests/plain gives.
# To get those after a rule has changed, run the load with /tests/plain/volume in place of wholefs.
# The load is built first, since it takes minutes without optimization.
set -eu

stet build bench/bidding/main.stet -o tmp/bidding-test
expected="1300301 small files made, 1212193 removed, 12563 MiB moved, 171 regions cleared"
expected="$expected, digest 11133853395265311329"
actual=$(tmp/bidding-test)
if [ "$actual" != "$expected" ]; then
  echo "expected: $expected"
  echo "  actual: $actual"
  exit 1
fi
