#!/bin/sh
# Compares the instructions that each call takes, on each shape of file, with those at an earlier
# commit. Fails if one takes over 3% more, or has another checksum. These differences are too small
# to show on a clock, so valgrind counts them. Run it from the project's top.
set -eu

commit=${1:?usage: sh bench/calls/compare.sh COMMIT}
work=$(mktemp -d)
trap 'rm -rf "$work"' EXIT

# Both programs are built from today's loads.
git archive --prefix=earlier/ "$commit" | tar -x -C "$work"
mkdir -p "$work/earlier/bench/calls"
cp bench/calls/main.stet "$work/earlier/bench/calls"
cp tests/units.stet "$work/earlier/tests"
(cd "$work/earlier" && stet build bench/calls/main.stet -o "$work/before") >&2
stet build bench/calls/main.stet -o "$work/now" >&2

# Prints a program's count of calls, its checksum and its instructions.
measure() {
  answers=$(valgrind -q --tool=callgrind --toggle-collect='*main.repeat*' \
    --callgrind-out-file="$work/counts" "$work/$1" "$shape" "$call")
  instructions=$(sed -n 's/^totals: //p' "$work/counts")
  [ "$instructions" -gt 0 ] || { echo "nothing was counted: was repeat inlined?" >&2; exit 1; }
  echo "$answers $instructions"
}

status=0
printf '%-16s %-10s %9s %9s\n' shape call "$commit" now
for shape in one_block small_logs shifted_logs large_table scattered_table scattered_log; do
  for call in map read overwrite pin extend; do
    before=$(measure before)
    now=$(measure now)
    echo "$shape $call $before $now" | awk '{
      fault = $4 != $7 ? "  another checksum" : $8 > 1.03 * $5 ? "  slower" : ""
      printf "%-16s %-10s %9.0f %9.0f %+6.1f%%%s\n", $1, $2, $5 / $3, $8 / $6, 100 * ($8 / $5 - 1), fault
      exit fault != ""
    }' || status=1
  done
done

exit $status
