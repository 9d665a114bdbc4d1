Simulated 14 steps on 2 nodes.
Recovered no time.

Ticks               scattered  aligned
job's time                214      214
job's delay                74       74
all nodes' work           280      280
all nodes' chores         120      118
all nodes' waiting         28       30

A window of 6 ticks opens every 10.
A window of 7 ticks opens every 30.
Chore    allowance  most used  runs  pending  schedule
timer            0          0    10        0  its own: can't wait for a window
balance         20         18     8        0  slot at +0, every 20 (spacing 10)
flush           45         27     6        0  slot at +0, every 30 (spacing 30)
dump           100          0     1        0  its own: no room in a window
log             80         21     2        1  slot at +5, every 30 (spacing 30), with flush

Delay caused by  scattered  aligned
dump                    26       26
balance                 24       24
flush                   15       15
timer                    5        5
log                      4        4

The scattered job's chain has 15 delays. The longest:
Step  chore    ticks  its node > the nodes that waited in turn
   1  balance      6  0 > 1
   5  balance      6  1
   7  balance      6  1 > 0
   7  dump        26  1 > 0
  12  balance      6  0

The aligned job's chain has 15 delays. The longest:
Step  chore    ticks  its node > the nodes that waited in turn
   2  balance      6  1
   7  balance      6  1 > 0
   7  dump        26  1 > 0
   9  balance      6  0
  14  balance      6  0
