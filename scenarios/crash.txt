# Plans and prices are on separate shards, whose clocks disagree but stay within their bounds.
shard plans holds plans basic
shard home holds prices local
shard abroad holds prices roaming
clock home doubt 7ms offset 6ms drift 400
clock abroad doubt 2ms offset -2ms drift -300

at 0ms change launch via plans: basic price local step 60; local rate 10; roaming rate 45

# Ann's call starts while this change is still waiting out the doubt.
at 100ms change rise via plans: local rate 12.5
at 115ms call ann via plans: plan basic seconds 125

# The coordinator crashes during its wait. Bob's call can't be priced until it's back.
at 200ms change summer via abroad: basic price local free 30; local rate 8
at 205ms crash abroad for 300ms
at 250ms call bob via plans: plan basic seconds 125

# This time it crashes before the votes are in, so the change is aborted.
at 600ms change gouge via abroad: basic price roaming; roaming rate 99
at 601ms crash abroad for 100ms
at 620ms call cy via home: plan basic seconds 125

at 1s reprice ann via abroad
