Simulated 10 steps on 3 nodes.
Recovered 1 tick: 0.7% of the job's time, and 5.3% of its delay.

Ticks               scattered  aligned
job's time                139      138
job's delay                19       18
all nodes' work           360      360
all nodes' chores          36       30
all nodes' waiting         21       24

A window of 5 ticks opens every 10.
Chore    allowance  most used  runs  pending  schedule
reclaim         20         17     6        2  slot at +0, every 20
flush           70         12     4        0  slot at +3, every 20, with reclaim
log             85         10     2        0  slot at +0, every 20, with flush

Delay caused by  scattered  aligned
reclaim                 12        9
flush                    5        5
log                      2        4

The scattered job's chain has 8 delays:
Step  chore    ticks  its node > the nodes that waited in turn
   1  reclaim      3  1 > 2
   1  flush        2  1 > 2
   1  flush        1  2
   3  log          2  2 > 1
   3  reclaim      3  1
   6  reclaim      3  1
   7  flush        2  1 > 0
   9  reclaim      3  0

The aligned job's chain has 8 delays:
Step  chore    ticks  its node > the nodes that waited in turn
   2  reclaim      3  1 > 2
   2  flush        2  1 > 2
   2  flush        1  2
   3  log          2  2 > 1
   5  reclaim      3  1
   8  reclaim      3  1 > 2
   8  flush        2  1 > 2
   9  log          2  2 > 0
