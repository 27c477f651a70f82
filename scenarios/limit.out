Times are in milliseconds.

change     begun  timestamp    wait  finished  proposals
launch     0.000      5.001   7.007     9.007  abroad 5.001, home 5.001, plans 4.000
promo    500.000    505.251   7.507   509.507  abroad 505.251
rise    2000.000    aborted       -  2200.000  home 2006.001
undo    2000.000   8359.176  15.361  8367.361  abroad 8359.176

scheduled       from     starts  late by  withdrawn by  too late
promo      60000.000  withdrawn        -  undo          -

call  timestamp     asked     wait  held by  plan          price         seconds  cents
ann    2100.000  2100.000  102.000  rise     basic@launch  local@launch       60     10

No clock was seen out of its bounds.
ok      a change begun after another finished has a larger timestamp
ok      no timestamp is below a participant's proposal
ok      no change was seen until its timestamp had passed
ok      each change ended the same way on all of its shards
ok      each read agrees with the final history
ok      each repriced call cost the same
