Simulated 4 steps on 2 nodes.
Recovered no time.

Ticks               scattered  aligned
job's time                112      112
job's delay                72       72
all nodes' work            80       80
all nodes' chores         131      131
all nodes' waiting         13       13

A window of 9 ticks opens every 9.
A window of 12 ticks opens every 20.
Chore  allowance  most used  runs  pending  schedule
log           20         17     4        0  slot at +0, every 20 (spacing 20)
flush         20         14     4        0  slot at +0, every 18 (spacing 9)
beat           9          0     3        0  its own: no room in a window
poll          50          0    14        0  its own: more frequent than windows
scan           9          0     2        0  its own: no room in a window
timer          0          0     5        0  its own: can't wait for a window

Delay caused by  scattered  aligned
log                     24       24
flush                   18       18
poll                    14       14
scan                    11       11
timer                    5        5
beat                     0        0

The scattered job's chain has 12 delays:
Step  chore  ticks  its node > the nodes that waited in turn
   1  log       12  0
   1  flush      9  0
   1  poll       4  0
   1  timer      2  0
   2  poll       2  0
   3  poll       1  0
   3  timer      1  0
   4  log       12  0
   4  flush      9  0
   4  poll       7  0
   4  scan      11  0
   4  timer      2  0

The aligned job's chain has 13 delays:
Step  chore  ticks  its node > the nodes that waited in turn
   1  poll       1  0
   1  timer      1  0
   2  log       12  0
   2  flush      9  0
   2  poll       5  0
   2  timer      1  0
   3  poll       1  0
   3  timer      1  0
   4  log       12  0
   4  flush      9  0
   4  poll       7  0
   4  scan      11  0
   4  timer      2  0

Node  schedule   work  chores  waiting  elapsed
   0  scattered    40      72        0      112
   0  aligned      40      72        0      112
   1  scattered    40      59       13      112
   1  aligned      40      59       13      112
