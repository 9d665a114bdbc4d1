Simulated 2 steps on 2 nodes.
Recovered 61 ticks: 56.0% of the job's time, and 61.6% of its delay.

Ticks               scattered  aligned
job's time                109       48
job's delay                99       38
all nodes' work            20       20
all nodes' chores         198       76
all nodes' waiting          0        0

Window spacing  job's time
    no windows         109
            12          48  chosen

A window of 11 ticks opens every 12.
Chore  allowance  most used  runs  pending  schedule
timer         11         11     6        2  slot at +0, every 12
flush         11          2     8        0  slot at +6, every 12
scrub         11          0     8        0  slot at +9, every 12

Delay caused by  scattered  aligned
timer                   54       18
flush                   27       12
scrub                   18        8

The scattered job's chain has 6 delays. The longest:
Step  chore  ticks  its node > the nodes that waited in turn
   1  timer     24  0
   1  flush     12  0
   2  timer     30  0
   2  flush     15  0
   2  scrub     10  0

The aligned job's chain has 3 delays:
Step  chore  ticks  its node > the nodes that waited in turn
   2  timer     18  0
   2  flush     12  0
   2  scrub      8  0
