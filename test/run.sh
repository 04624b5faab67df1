#!/bin/sh
# Tests the output and exit codes of the built program, $PROGRAM. It runs in an empty folder.
set -eu

# Runs a command, saves what it prints in the files out and err, and checks its exit code.
expect_exit() {
  expected_code=$1
  shift
  code=0
  "$@" > out 2> err || code=$?
  if [ "$code" != "$expected_code" ]; then
    echo "$*: expected exit code $expected_code, but got $code: $(cat err)"
    exit 1
  fi
}

expect_text() {
  grep -qF -- "$2" "$1" || { echo "expected '$2' in $1, but got: $(cat "$1")"; exit 1; }
}

# Checks the estimates for work, chain, peak memory and memory beyond the input.
expect_estimates() {
  expected=$1
  shift
  expect_exit 0 "$PROGRAM" measure "$@"
  grep '^estimate' out | tr -s ' ' > estimates
  expect_text estimates "estimate $expected"
}

project=$(dirname "$0")/..
examples=$project/examples

expect_estimates '~n^2 ~n^2 ~n ~1' "$examples/insertion_sort.ws"
expect_estimates '~n log n ~n ~n ~n' "$examples/merge_sort.ws"
expect_estimates '~n ~log n ~n ~log n' "$examples/parallel_sum.ws"
expect_estimates '~n^2 ~n^2 ~n ~n' "$examples/slow_reverse.ws" --input 'to_list(range(n))'
expect_estimates '~n ~log n ~n ~log n' "$examples/tree_height.ws" --input-file "$examples/tree_input.ws"

expect_exit 0 "$PROGRAM" compare "$examples/insertion_sort.ws" "$examples/merge_sort.ws"
mv out first
expect_exit 0 "$PROGRAM" compare "$examples/insertion_sort.ws" "$examples/merge_sort.ws"
diff first out

# A sort that's only wrong at odd sizes is caught between the doubling ones.
sed 's|slice(xs, n / 2, n)|slice(xs, n - n / 2, n)|' "$examples/merge_sort.ws" > odd.ws
expect_exit 1 "$PROGRAM" compare "$examples/merge_sort.ws" odd.ws
expect_text err 'odd.ws give different answers at n = 3'

# The costliest checks there can be, where each of the 26 runs uses up the whole limit on work.
echo 'fn solve(n) { while 4096 % n != 0 {}; return n }' > stuck.ws
expect_exit 0 "$PROGRAM" compare stuck.ws stuck.ws -i n
diff /dev/null err

# The table that candidates read is the one that they're charged from.
expect_exit 0 "$PROGRAM" costs
sed -n '/^operation  /,/^```/p' "$project/LANGUAGE.md" | sed '$d' | diff - out

# The README's samples were recorded on another day and machine, and have to come out the same.
for command in compare measure; do
  sed -n "/^\$ tmp\/workspan $command/,/^\`\`\`/p" "$project/README.md" > sample
  arguments=$(sed -n '1s/^\$ tmp\/workspan //p' sample)
  (cd "$project" && "$PROGRAM" $arguments) > out
  sed '1d;$d' sample | diff - out
done

# Backtracking only finishes four doubling sizes, which are too few for its labels.
expect_exit 0 "$PROGRAM" measure "$examples/queens.ws" -i n --lines 1
diff - out <<'END'
       n          work         chain  peak memory  beyond input
       1            24            24           20            20
       2            89            89           21            21
       3           289           289           30            30
       4         1,181         1,181           47            47
       5         5,125         5,125           56            56
       6        23,557        23,557           65            65
       7       105,899       105,899           74            74
       8       518,925       518,925           83            83
       9     2,649,937     2,649,937           92            92
      10    13,963,107    13,963,107          101           101
estimate  ~exponential  ~exponential           ~n            ~n

Lines whose work grows fastest, with their costs at n = 10:
line  estimate            work  share  source
   8  ~exponential  11,160,534    80%  if cols[r] == c or abs(cols[r] - c) == row - r { ok = false; break }

~ marks an estimate from the largest sizes that were run. It isn't a proof.
END
expect_text err 'Left off at n = 11:'

# A million items, and a million calls deep.
expect_exit 0 "$PROGRAM" run "$examples/parallel_sum.ws" -n 1000000
expect_text out 'answer  499999500000'
echo 'fn solve(l) { if l == nil { return 0 }; return 1 + solve(tail(l)) }' > deep.ws
expect_exit 0 "$PROGRAM" run deep.ws -n 1000000 --input 'to_list(range(n))'
expect_text out '4,000,002 words at the peak'

# A million items left in place, of which one solution gets just the last wrong.
echo 'fn solve(xs) { for i in 0..len(xs) { xs[i] = i } }' > fill.ws
echo 'fn solve(xs) { for i in 0..len(xs) - 1 { xs[i] = i } }' > short.ws
echo 'fn solve(xs) { return range(len(xs)) }' > fresh.ws
expect_exit 0 "$PROGRAM" run fill.ws -n 1000000 -i 'array(n, 0)'
expect_text out ', 999998, 999999] (in place)'
expect_exit 1 "$PROGRAM" compare fill.ws fresh.ws short.ws --sizes 1000000 -i 'array(n, 0)'
echo 'fill.ws and short.ws give different answers at n = 1,000,000' | diff - err

# A million keys are added, found and removed, and `keys` doesn't then pay for the empty room. It's
# the same for keys that would all collide in a simple table.
cat > million.ws <<'END'
fn solve(n, step) {
  let m = map()
  let total = 0
  for i in 0..n { m[i * step] = i }
  for i in 0..n { total += m[i * step] }
  for i in 0..n { remove(m, i * step) }
  for i in 0..n { m[i] = 0; keys(m); remove(m, i) }
  return [total, m]
}
END
for step in 1 65536 4294967296; do
  expect_exit 0 "$PROGRAM" run million.ws -n 1000000 -i "n, $step"
  diff - out <<'END'
answer  [499999500000, {}]
work    17,048,585
chain   17,048,585
memory  2,097,165 words at the peak, 2,097,165 beyond the input
END
done

# Maps of a million list keys are compared, though they were filled in opposite orders.
echo 'fn solve(n) { let m = map(); for i in 0..n { m[list(i, 0)] = i }; return m }' > up.ws
echo 'fn solve(n) { let m = map(); for i in 1..n + 1 { m[list(n - i, 0)] = n - i }; return m }' > down.ws
expect_exit 0 "$PROGRAM" compare up.ws down.ws --sizes 1000000 -i n

# A million items get one turn each. Only an array's can be reached in ~log n.
cat > turns.ws <<'END'
fn solve(xs, n) {
  let turns = par array(n, 0)
  par for x in xs { turns[x] += 1 }
  return turns
}
END
echo 'fn solve(xs, n) { return array(n, 1) }' > ones.ws
for items in 'shuffle(range(n), 1)' 'to_list(range(n))'; do
  expect_exit 0 "$PROGRAM" compare turns.ws ones.ws --sizes 1000000 -i "$items, n"
done
expect_estimates '~n ~log n ~n ~n' turns.ws -i 'range(n), n'
expect_estimates '~n ~n ~n ~n' turns.ws -i 'to_list(range(n)), n'

echo 'fn solve(xs) { while true {} }' > endless.ws
expect_exit 1 "$PROGRAM" measure endless.ws
expect_text err 'endless.ws:1: stopped'

expect_exit 2 "$PROGRAM" run missing.ws
expect_text err 'no such file or folder'
