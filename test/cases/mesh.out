Simulated 5 steps on 12 nodes.
Recovered 14 ticks: 18.4% of the job's time, and 66.7% of its delay.

Ticks               scattered  aligned
job's time                 76       62
job's delay                21        7
all nodes' work           660      660
all nodes' chores          38       20
all nodes' waiting        214       64

Window spacing  job's time
    no windows          76
            25          62  chosen

A window of 6 ticks opens every 25.
Chore  allowance  most used  runs  pending  schedule
flush         25         22     1        1  slot at +0, every 25
scrub         25          8     2        0  slot at +0, every 25
timer          0          0     4        0  its own: can't wait for a window

Delay caused by  scattered  aligned
flush                   12        6
scrub                    8        0
timer                    1        1

The scattered job's chain has 5 delays:
Step  chore  ticks  its node > the nodes that waited in turn
   1  flush      6  0 > 8 > 11
   2  scrub      5  11 > 8 > 5
   3  timer      1  5 > 1 > 0
   4  flush      6  0 > 3 > 11
   5  scrub      3  11

The aligned job's chain has 2 delays:
Step  chore  ticks  its node > the nodes that waited in turn
   1  timer      1  6 > 3 > 0
   3  flush      6  0
