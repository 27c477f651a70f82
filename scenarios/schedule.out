Times are in milliseconds.

change      begun  timestamp   wait   finished  proposals
launch      0.000      5.001  7.007      9.007  home 5.001, plans 4.000
rise     1000.000   1005.501  8.008   1010.008  home 1005.501
promo    2000.000   2006.001  9.008   2011.008  home 2006.001
undo    70000.000  70005.001  7.007  70009.007  home 70005.001
regret  80000.000  80005.001  7.007  80009.007  home 80005.001

scheduled       from     starts  late by  withdrawn by  too late
rise       60000.000  60000.000        -  -             regret
promo      90000.000  withdrawn        -  undo          -

call  timestamp      asked      wait  held by  plan          price       seconds  cents
ann   61000.000  61000.000  3152.000  -        basic@launch  local@rise       60     12
bob   91000.000  91000.000     2.000  -        basic@launch  local@rise       60     12

No clock was seen out of its bounds.
ok      a change begun after another finished has a larger timestamp
ok      no timestamp is below a participant's proposal
ok      no change was seen until its timestamp had passed
ok      each change ended the same way on all of its shards
ok      each read agrees with the final history
ok      each repriced call cost the same
