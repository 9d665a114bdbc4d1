Simulated 8 steps on 4 nodes.
Recovered 3 ticks: 3.2% of the job's time, and 20.0% of its delay.

Ticks               scattered  aligned
job's time                 95       92
job's delay                15       12
all nodes' work           320      320
all nodes' chores          33       24
all nodes' waiting         27       24

Window spacing  job's time
    no windows          95
            20          92  chosen

A window of 3 ticks opens every 20.
Chore  allowance  most used  runs  pending  schedule
flush         20         13     8        3  slot at +0, every 20

Delay caused by  scattered  aligned
flush                   15       12

The scattered job's chain has 5 delays:
Step  chore  ticks  its node > the nodes that waited in turn
   1  flush      3  1 > 3
   2  flush      3  3 > 1
   4  flush      3  1 > 0
   5  flush      3  0
   8  flush      3  0

The aligned job's chain has 4 delays:
Step  chore  ticks  its node > the nodes that waited in turn
   2  flush      3  1 > 0
   3  flush      3  0
   6  flush      3  0 > 3
   7  flush      3  3 > 0

Node  schedule   work  chores  waiting  elapsed
   0  scattered    80       9        6       95
   0  aligned      80       6        6       92
   1  scattered    80       9        6       95
   1  aligned      80       6        6       92
   2  scattered    80       9        6       95
   2  aligned      80       6        6       92
   3  scattered    80       6        9       95
   3  aligned      80       6        6       92
