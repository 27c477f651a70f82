# Prices are committed ahead of their time, and one is called off.
shard plans holds plans basic
shard home holds prices local

at 0s change launch via plans: basic price local; local rate 10

# The rise starts on time, though its shard is down just then.
at 1s change rise via plans from 60s: local rate 12
at 58s crash home for 5s
at 61s call ann via plans: plan basic seconds 60

# The promotion is withdrawn in time. It's too late to withdraw the rise.
at 2s change promo via plans from 90s: local rate 5
at 70s withdraw promo as undo via plans
at 80s withdraw rise as regret via plans
at 91s call bob via plans: plan basic seconds 60
