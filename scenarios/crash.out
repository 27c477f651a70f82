Times are in milliseconds.

change    begun  timestamp     wait  finished  proposals
launch    0.000     14.001   16.012    18.012  abroad 1.001, home 14.001, plans 4.000
rise    100.000    114.091   16.152   118.152  home 114.091
summer  200.000    214.181  303.000   505.000  home 214.181, plans 205.101
gouge   600.000    aborted        -   701.000  abroad 600.120

call  timestamp     asked     wait  held by  plan          price         seconds  cents
ann     115.000   115.000    5.152  rise     basic@launch  local@rise        125     38
bob     250.000   250.000  258.000  summer   basic@summer  local@summer      125     13
cy      620.000   620.000   83.000  gouge    basic@summer  local@summer      125     13
ann     115.000  1000.000    4.000  -        basic@launch  local@rise        125     38

No clock was seen out of its bounds.
ok      a change begun after another finished has a larger timestamp
ok      no timestamp is below a participant's proposal
ok      no change was seen until its timestamp had passed
ok      each change ended the same way on all of its shards
ok      each read agrees with the final history
ok      each repriced call cost the same
