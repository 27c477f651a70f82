#!/bin/sh
# Tries the built program, $PROGRAM, in an empty folder.
set -eu

cat > in <<'END'
shard plans holds plans basic
shard home holds prices local
at 0ms change launch via plans: basic price local step 60; local rate 12.5
at 1s call ann via home: plan basic seconds 125
END

"$PROGRAM" run in > out
grep -q '^ann .* basic@launch  local@launch  *125  *38$' out

code=0
echo nonsense | "$PROGRAM" run - 2> err || code=$?
test "$code" = 2
grep -q 'line 1' err

# Without --schedules, a seed gives the scenario that it always has.
test "$("$PROGRAM" invent --seed 7 --bad-clocks --events 300 | cksum)" = '2100459610 19864'

"$PROGRAM" invent --schedules | "$PROGRAM" run - > out
grep -q '^scheduled .* too late$' out
