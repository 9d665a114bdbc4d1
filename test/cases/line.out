Simulated 4 steps on 4 nodes.
Recovered 5 ticks: 9.6% of the job's time, and 41.7% of its delay.

Ticks               scattered  aligned
job's time                 52       47
job's delay                12        7
all nodes' work           160      160
all nodes' chores          12       12
all nodes' waiting         36       16

Window spacing  job's time
    no windows          52
            30          47  chosen

A window of 7 ticks opens every 30.
Chore  allowance  most used  runs  pending  schedule
flush         30         25     1        0  slot at +0, every 30
sweep         30          2     1        0  slot at +0, every 30
timer          0          0     1        0  its own: can't wait for a window

Delay caused by  scattered  aligned
flush                    7        7
sweep                    4        0
timer                    1        0

The scattered job's chain has 3 delays:
Step  chore  ticks  its node > the nodes that waited in turn
   1  flush      7  0 > 1 > 2
   3  sweep      4  2 > 3
   4  timer      1  3

The aligned job's chain has 1 delay:
Step  chore  ticks  its node > the nodes that waited in turn
   4  flush      7  0

Node  schedule   work  chores  waiting  elapsed
   0  scattered    40       7        5       52
   0  aligned      40       7        0       47
   1  scattered    40       0       12       52
   1  aligned      40       0        7       47
   2  scattered    40       4        8       52
   2  aligned      40       4        3       47
   3  scattered    40       1       11       52
   3  aligned      40       1        6       47
