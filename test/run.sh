#!/bin/sh
# Runs the built program, $PROGRAM, on requests far larger than a lab's.
set -eu

plan() {
  required="--good $1 --poor $2 --grower-risk $3 --buyer-risk $4 --tray $5 --bench $6"
  shift 6
  "$PROGRAM" $required "$@" > out
}

expect_text() {
  grep -qF -- "$1" out || { echo "expected '$1', but got: $(cat out)"; exit 1; }
}

"$PROGRAM" --help > out
expect_text '--grower-risk PERCENT'
expect_text '--clear-bench'
expect_text '--second-batch-limit PERCENT'
expect_text '--percent'

# Ten thousand seeds, chosen one at a time, on a bench with no end.
plan 90 89 5 5 1 1000000000000
expect_text '1. Sow 4,933 seeds'
expect_text '2. Sow another 6,738 seeds'

# Many plans have a risk of exactly 50%, and each is a close call.
plan 50 45 50 1 1 10000
expect_text '1. Sow 307 seeds'

# Every way to divide these seeds is a tie. The number is ln(0.05) / ln(0.9999), rounded up.
plan 100 99.99 5 5 1 100000
expect_text '1. Sow 29,956 seeds'

# So it is when they have to be divided, and then the larger first batch wins.
plan 100 99.99 5 5 1 20000 --clear-bench
expect_text '1. Sow 20,000 seeds'
expect_text '2. Clear the bench. Sow another 9,956 seeds'

# One dead seed fails this lot, though the count still rounds to 100%.
plan 100 99.99 5 5 1 20000 --clear-bench --percent
expect_text 'Use the count itself here: a whole percentage of 20,000 seeds'
expect_text '0 to 29,955  FAIL the lot'

# This bench is just large enough that no quick bound rules it out.
code=0
plan 90 85 5 5 1 470 2> err || code=$?
test "$code" = 1
grep -qF 'nothing fits on the bench' err
grep -qF 'The smallest bench that would do is 472 seeds (472 trays).' err
plan 90 85 5 5 1 472
code=0
plan 90 85 5 5 1 471 2> err || code=$?
test "$code" = 1
