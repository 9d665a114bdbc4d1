Simulated 10 steps on 2 nodes.
Lost 5 ticks: 33.3% of the job's time.

Ticks               scattered  aligned
job's time                 15       20
job's delay                 5       10
all nodes' work            20       20
all nodes' chores          10       10
all nodes' waiting          0       10

A window of 5 ticks opens every 10.
Chore  allowance  most used  runs  pending  schedule
a              9          9     1        0  slot at +0, every 10
b              0          0     1        0  its own: can't wait for a window

Delay caused by  scattered  aligned
a                        5        5
b                        0        5

The scattered job's chain has 1 delay:
Step  chore  ticks  its node > the nodes that waited in turn
   2  a          5  0

The aligned job's chain has 2 delays:
Step  chore  ticks  its node > the nodes that waited in turn
   2  b          5  1 > 0
   6  a          5  0
