Times are in milliseconds.

change     begun  timestamp     wait  finished  proposals
launch     0.000      5.001    7.007     9.007  home 5.001, plans 4.000
rise    1000.000   1004.500    9.006  1009.006  home 1004.500
gift    1100.000    500.001  204.655  1304.655  plans 500.001

call  timestamp     asked   wait  held by  plan          price         seconds  cents
ann     500.000   500.000  2.000  -        basic@launch  local@launch      120     20
ann     500.000  2000.000  2.000  -        basic@launch  local@launch      120     20

The clock on plans was out of its bounds at 900.000.
BROKEN  a change begun after another finished has a larger timestamp
          gift (500.001) began after rise (1004.500) finished
ok      no timestamp is below a participant's proposal
ok      no change was seen until its timestamp had passed
ok      each change ended the same way on all of its shards
ok      each read agrees with the final history
ok      each repriced call cost the same
