Simulated 4 steps on 5 nodes.
Recovered 5 ticks: 8.1% of the job's time, and 35.7% of its delay.

Ticks               scattered  aligned
job's time                 62       57
job's delay                14        9
all nodes' work           240      240
all nodes' chores          24       14
all nodes' waiting         46       31

Window spacing  job's time
    no windows          62
            20          57  chosen

A window of 7 ticks opens every 20.
Chore  allowance  most used  runs  pending  schedule
flush         20         18     1        1  slot at +0, every 20
log           20          2     1        0  slot at +0, every 20
scan          20          7     2        0  slot at +0, every 20

Delay caused by  scattered  aligned
flush                   14        7
log                      0        0
scan                     0        2

The scattered job's chain has 2 delays:
Step  chore  ticks  its node > the nodes that waited in turn
   1  flush      7  0
   3  flush      7  0

The aligned job's chain has 2 delays:
Step  chore  ticks  its node > the nodes that waited in turn
   2  flush      7  0 > 2
   3  scan       2  2

Node  schedule   work  chores  waiting  elapsed
   0  scattered    48      14        0       62
   0  aligned      48       7        2       57
   1  scattered    48       0       14       62
   1  aligned      48       0        9       57
   2  scattered    48       2       12       62
   2  aligned      48       2        7       57
   3  scattered    48       2       12       62
   3  aligned      48       2        7       57
   4  scattered    48       6        8       62
   4  aligned      48       3        6       57
