# The clock on `plans` falls far behind while it claims to be close. The second change gets the
# smaller timestamp, but Ann's call still costs the same each time.
shard plans holds plans basic
shard home holds prices local

at 0ms change launch via plans: basic price local; local rate 10
at 500ms call ann via home: plan basic seconds 120

at 900ms jump plans by -800ms
at 1000ms change rise via home: local rate 20
at 1100ms change gift via plans: basic price local free 60

at 2s reprice ann via home
