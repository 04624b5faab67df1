#!/bin/sh
# Tests the output and exit codes of the built program, $PROGRAM. It runs in an empty folder.
set -eu

# Runs a command, saves what it prints in the files out and err, and checks its exit code.
expect_exit() {
  expected_code=$1
  shift
  code=0
  "$@" > out 2> err || code=$?
  if [ "$code" != "$expected_code" ]; then
    echo "$*: expected exit code $expected_code, but got $code: $(cat err)"
    exit 1
  fi
}

expect_text() {
  grep -qF -- "$2" "$1" || { echo "expected '$2' in $1, but got: $(cat "$1")"; exit 1; }
}

# Checks the estimates for work, chain, peak memory and memory beyond the input.
expect_estimates() {
  expected=$1
  shift
  expect_exit 0 "$PROGRAM" measure "$@"
  grep '^estimate' out | tr -s ' ' > estimates
  expect_text estimates "estimate $expected"
}

project=$(dirname "$0")/..
examples=$project/examples

expect_estimates '~n^2 ~n^2 ~n ~1' "$examples/insertion_sort.ws"
expect_estimates '~n log n ~n ~n ~n' "$examples/merge_sort.ws"
expect_estimates '~n ~log n ~n ~log n' "$examples/parallel_sum.ws"
expect_estimates '~n^2 ~n^2 ~n ~n' "$examples/slow_reverse.ws" --input 'to_list(range(n))'
expect_estimates '~n ~log n ~n ~log n' "$examples/tree_height.ws" --input-file "$examples/tree_input.ws"

expect_exit 0 "$PROGRAM" compare "$examples/insertion_sort.ws" "$examples/merge_sort.ws"
mv out first
expect_exit 0 "$PROGRAM" compare "$examples/insertion_sort.ws" "$examples/merge_sort.ws"
diff first out

# The table that candidates read is the one that they're charged from.
expect_exit 0 "$PROGRAM" costs
sed -n '/^operation  /,/^```/p' "$project/LANGUAGE.md" | sed '$d' | diff - out

# The README's sample was recorded on another day and machine, and has to come out the same.
expect_exit 0 "$PROGRAM" measure "$examples/merge_sort.ws" --sizes 256,512,1024,2048,4096 --lines 2
sed -n '/^\$ tmp\/workspan measure/,/^```/p' "$project/README.md" | sed '1d;$d' | diff - out

# A million items, and a million calls deep.
expect_exit 0 "$PROGRAM" run "$examples/parallel_sum.ws" -n 1000000
expect_text out 'answer  499999500000'
echo 'fn solve(l) { if l == nil { return 0 }; return 1 + solve(tail(l)) }' > deep.ws
expect_exit 0 "$PROGRAM" run deep.ws -n 1000000 --input 'to_list(range(n))'
expect_text out '4,000,002 words at the peak'

echo 'fn solve(xs) { while true {} }' > endless.ws
expect_exit 1 "$PROGRAM" measure endless.ws
expect_text err 'endless.ws:1: stopped'

expect_exit 2 "$PROGRAM" run missing.ws
expect_text err 'no such file or folder'
