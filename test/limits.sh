#!/bin/sh
# Plays long and extreme scenarios on the built program. It exits with 0 only if every rule held.
set -eu

shards() {
  echo 'shard a holds plans basic'
  echo 'shard b holds prices local'
  echo 'at 0s change launch via a: basic price local step 999999999; local rate 1000000'
}

"$PROGRAM" invent --events 100000 --shards 20 > long
"$PROGRAM" run long > out
test "$(wc -l < out)" -gt 80000

{ "$PROGRAM" invent; echo 'network loss 99 repeat 99'; } > lossy
"$PROGRAM" run lossy > out

# The largest amount, after the longest wait.
{
  shards
  echo 'at 5ms crash a for 365d'
  echo 'at 1s call ann via b: plan basic seconds 1000000000'
} > slow
"$PROGRAM" run slow > out
grep -q '^ann .* 1000000000  33333333300000$' out

{
  shards
  echo 'clock a doubt 365d offset -365d drift -500'
  echo 'clock b doubt 365d offset 365d drift 500'
  echo 'at 365d call ann via b: plan basic seconds 1'
} > doubtful
"$PROGRAM" run doubtful > out

# Many changes at one instant, and as many calls that have to wait for them.
{
  shards
  seq 2000 | sed 's/.*/at 1s change c& via a: local rate &/'
  seq 2000 | sed 's/.*/at 1007ms call c& via a: plan basic seconds 1/'
} > burst
"$PROGRAM" run burst > out
test "$(grep -c 'local@c2000 ' out)" = 2000
