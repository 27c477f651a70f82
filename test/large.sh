#!/bin/sh
# Plays long and extreme scenarios on the built program. It exits with 0 only if every rule held.
set -eu

shards() {
  echo 'shard a holds plans basic'
  echo 'shard b holds prices local'
  echo 'at 0s change launch via a: basic price local step 999999999; local rate 1000000'
}

"$PROGRAM" invent --events 100000 --shards 20 > long
"$PROGRAM" run long > out
test "$(wc -l < out)" -gt 80000

{ "$PROGRAM" invent; echo 'network loss 99 repeat 99'; } > lossy
"$PROGRAM" run lossy > out

# The largest amount, after the longest wait.
{
  shards
  echo 'at 5ms crash a for 365d'
  echo 'at 1s call ann via b: plan basic seconds 1000000000'
} > slow
"$PROGRAM" run slow > out
grep -q '^ann .* 1000000000  33333333300000$' out

{
  shards
  echo 'clock a doubt 365d offset -365d drift -500'
  echo 'clock b doubt 365d offset 365d drift 500'
  echo 'at 365d call ann via b: plan basic seconds 1'
} > doubtful
"$PROGRAM" run doubtful > out

# Many changes at one instant, and as many calls that have to wait for them.
{
  shards
  seq 2000 | sed 's/.*/at 1s change c& via a: local rate &/'
  seq 2000 | sed 's/.*/at 1007ms call c& via a: plan basic seconds 1/'
} > burst
"$PROGRAM" run burst > out
test "$(grep -c 'local@c2000 ' out)" = 2000

# The next two take a few seconds. They'd take minutes if a read looked at every undecided
# change, or if every outcome sent it to wait for the next.

# A bulk update is stuck behind its crashed coordinator, while calls wait for one of its prices.
{
  echo 'shard a holds plans basic'
  echo "shard b holds prices $(seq 40000 | sed 's/^/p/' | tr '\n' ' ')"
  echo 'shard c holds prices'
  echo 'at 0s change launch via a: basic price p40000'
  seq 40000 | sed 's/.*/at 1s change bulk& via c: p& rate 2/'
  echo 'at 1005ms crash c for 1m'
  seq 40000 | sed 's/.*/at 2s call c& via a: plan basic seconds 60/'
} > stuck
timeout 60 "$PROGRAM" run stuck > out
test "$(grep -c ' p40000@bulk40000  *60  *2$' out)" = 40000

# Calls wait for one burst of changes to their price, while the next burst is under way.
{
  shards
  seq 20000 | sed 's/.*/at 1s change c& via a: local rate &/'
  seq 20000 | sed 's/.*/at 1003ms change later& via a: local rate &/'
  seq 20000 | sed 's/.*/at 1006ms call c& via a: plan basic seconds 1/'
} > bursts
timeout 60 "$PROGRAM" run bursts > out
test "$(grep -c 'local@c20000 ' out)" = 20000

# Each wait outlasts six million settings, and begins just after one at which the clock jumps. This
# would take minutes if those settings looked at every wait, and far longer if all of them did.
{
  shards
  echo 'clock b doubt 365d'
  seq 40000 | sed 's/.*/at &1s change c& via b: local rate &/'
  seq 40000 | sed 's/.*/at &0s jump b by &us/'
} > patient
timeout 60 "$PROGRAM" run patient > out
grep -q '^c40000 .* 63472001041.022 ' out

# Prints 10,000 changes scheduled on one price, latest first, a withdrawal of every other one, and
# 100,000 calls among their starts. Both kinds of change are handed to c at the given time.
schedules() {
  shards
  echo 'shard c holds prices'
  seq 19999 -1 10000 | sed "s/.*/at $1 change c& via c from &0ms: local rate &/"
  seq 10001 2 19999 | sed "s/.*/at $1 withdraw c& as w& via c/"
  seq 100000 199999 | sed 's/.*/at &ms call k& via a: plan basic seconds 1/'
}

schedules 1s > scheduled
timeout 60 "$PROGRAM" run scheduled > out
test "$(grep -c ' withdrawn  *-  w' out)" = 5000
test "$(grep -c 'local@c1...[02468] ' out)" = 100000
test "$(grep -c '^k1500[01]. .*local@c15000 ' out)" = 20

# They're all stuck behind their crashed coordinator, so each call has thousands of them in its way,
# and thousands more that aren't.
{ schedules 99s; echo 'at 99005ms crash c for 101s'; } > stuck_schedules
timeout 60 "$PROGRAM" run stuck_schedules > out
test "$(grep -c 'local@c1...[02468] ' out)" = 100000

# The longest limit is reached after half a million requests for one vote.
{
  shards
  echo 'at 365d isolate b for 365d'
  echo 'at 365d change rise via a within 365d: local rate 1'
} > longest_limit
timeout 60 "$PROGRAM" run longest_limit > out
grep -q '^rise  *31536000000.000  *aborted  *-  *63072000000.000 ' out

# Each of 40,000 changes has its own limit, and holds calls while one of its shards is down. It's
# back after 4s, and only the limits above 4026ms leave time to ask it again and get its vote.
{
  shards
  echo 'shard c holds prices roam'
  echo 'at 1s crash c for 5s'
  seq 40000 | sed 's/.*/at 2s change c& via a within &ms: local rate &; roam rate &/'
  seq 40000 | sed 's/.*/at 3s call k& via a: plan basic seconds 1/'
} > limited
timeout 60 "$PROGRAM" run limited > out
test "$(grep -c ' aborted ' out)" = 4026
test "$(grep -c ' local@launch ' out)" = 40000

# 40,000 changes wait 20s for their coordinator, so only the limits above that are long enough.
# Those then wait 80s for a doubtful clock, and so are late. Each call is from before the launch.
{
  shards
  echo 'shard c holds prices roam'
  echo 'clock c doubt 80s'
  echo 'at 1s crash a for 21s'
  seq 40000 | sed 's/.*/at 2s change c& via a within &ms: roam rate &/'
  seq 40000 | sed 's/.*/at 3s call k& via b: plan basic seconds 1 started 0s/'
  seq 40000 | sed 's/.*/at 4s reprice k& via b/'
} > stale
timeout 60 "$PROGRAM" run stale > out
test "$(grep -c ' 22000.000  *aborted  *-  *22000.000  -$' out)" = 20000
test "$(grep -c ' after its limit\.$' out)" = 20000
grep -q '^Calls with no amount: 40000\.$' out
