Simulated 8 steps on 3 nodes.
Recovered 16 ticks: 12.3% of the job's time, and 32.0% of its delay.

Ticks               scattered  aligned
job's time                130      114
job's delay                50       34
all nodes' work           240      240
all nodes' chores          77       63
all nodes' waiting         73       39

  Window spacing  job's time
      no windows         130
               4         130
               7         132
              12         127
              20         131
              33         128
          4 + 12         125
          7 + 12         128
         12 + 20         131
         12 + 33         128
      4 + 7 + 12         128
     4 + 12 + 20         116
     4 + 12 + 33         127
 4 + 7 + 12 + 20         116
4 + 12 + 20 + 33         114  chosen

A window of 4 ticks opens every 4.
A window of 5 ticks opens every 12.
A window of 7 ticks opens every 20.
A window of 7 ticks opens every 33.
Chore    allowance  most used  runs  pending  schedule
beat             4          3     3        0  slot at +0, every 4 (spacing 4)
balance          7          0     2        0  its own: no room in a window
reclaim         12         10     3        0  slot at +0, every 12 (spacing 12)
sweep           20         15     2        0  slot at +0, every 20 (spacing 20)
flush           33         16     2        0  slot at +0, every 33 (spacing 33)

Delay caused by  scattered  aligned
sweep                   21        8
reclaim                 15       10
flush                    7        7
beat                     4        4
balance                  3        5

The scattered job's chain has 9 delays. The longest:
Step  chore    ticks  its node > the nodes that waited in turn
   2  reclaim      5  0 > 2
   2  sweep        7  0 > 2
   5  sweep        7  0 > 1
   6  flush        7  1 > 0
   8  sweep        7  0

The aligned job's chain has 7 delays. The longest:
Step  chore    ticks  its node > the nodes that waited in turn
   3  reclaim      5  0
   5  reclaim      5  0 > 2
   6  balance      5  2 > 0
   7  sweep        5  0 > 1
   8  flush        7  1
