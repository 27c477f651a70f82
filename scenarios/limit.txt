# A shard is down for five seconds, and each change says how long it will wait for its vote.
shard plans holds plans basic
shard home holds prices local
shard abroad holds prices roam

at 0s change launch via plans: basic price local; local rate 10; roam rate 50
at 500ms change promo via plans from 60s: roam rate 5
at 1s crash abroad for 5s

# The rise gives up early, so it doesn't hold calls for long.
at 2s change rise via plans within 200ms: local rate 12; roam rate 60
at 2.1s call ann via plans: plan basic seconds 60

# The withdrawal matters more, and waits for the shard to come back.
at 2s withdraw promo as undo via plans within 10s
