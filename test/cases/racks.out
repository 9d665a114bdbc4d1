Simulated 12 steps on 2 nodes.
Recovered 10 ticks: 7.2% of the job's time, and 55.6% of its delay.

Ticks               scattered  aligned
job's time                138      128
job's delay                18        8
all nodes' work           240      240
all nodes' chores          24       16
all nodes' waiting         12        0

A window of 4 ticks opens every 10.
Chore  allowance  most used  runs  pending  schedule
flush         30         25     2        1  slot at +0, every 30
scrub         40         18     2        0  slot at +0, every 30, with flush

Delay caused by  scattered  aligned
flush                   12        8
scrub                    6        0

The scattered job's chain has 5 delays:
Step  chore  ticks  its node > the nodes that waited in turn
   1  flush      4  0 > 1
   2  scrub      2  1 > 0
   6  flush      4  0 > 1
   7  scrub      4  1 > 0
  12  flush      4  0

The aligned job's chain has 2 delays:
Step  chore  ticks  its node > the nodes that waited in turn
   4  flush      4  0
   9  flush      4  0

Node  schedule   work  chores  waiting  elapsed
   0  scattered   120      12        6      138
   0  aligned     120       8        0      128
   1  scattered   120      12        6      138
   1  aligned     120       8        0      128
