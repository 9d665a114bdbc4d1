Simulated 9 steps on 2 nodes.
Recovered no time.

Ticks               scattered  aligned
job's time                102      102
job's delay                12       12
all nodes' work           180      180
all nodes' chores          21       21
all nodes' waiting          3        3

A window of 4 ticks opens every 15.
Chore  allowance  most used  runs  pending  schedule
flush         15          9     3        0  slot at +0, every 15
scrub         15          4     3        0  slot at +0, every 15

Delay caused by  scattered  aligned
flush                   12       12
scrub                    0        0

The scattered job's chain has 3 delays:
Step  chore  ticks  its node > the nodes that waited in turn
   3  flush      4  0
   5  flush      4  0
   8  flush      4  0

The aligned job's chain has 3 delays:
Step  chore  ticks  its node > the nodes that waited in turn
   3  flush      4  0
   6  flush      4  0
   9  flush      4  0

Node  schedule   work  chores  waiting  elapsed
   0  scattered    90      12        0      102
   0  aligned      90      12        0      102
   1  scattered    90       9        3      102
   1  aligned      90       9        3      102
