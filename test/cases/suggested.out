Simulated 12 steps on 3 nodes.
Recovered 13 ticks: 8.3% of the job's time, and 35.1% of its delay.

Ticks               scattered  aligned
job's time                157      144
job's delay                37       24
all nodes' work           360      360
all nodes' chores          49       35
all nodes' waiting         62       37

Window spacing  job's time
    no windows         157
             6         144  chosen
            30         150
        6 + 30         144

A window of 6 ticks opens every 6.
Chore  allowance  most used  runs  pending  schedule
flush         30         25     2        1  slot at +0, every 30
scrub         30         10     2        1  slot at +0, every 30
even           6          4     1        1  slot at +0, every 6
long          12          0     1        0  its own: no room in a window

Delay caused by  scattered  aligned
long                    13       13
even                    12        6
flush                    8        5
scrub                    4        0

The scattered job's chain has 6 delays. The longest:
Step  chore  ticks  its node > the nodes that waited in turn
   1  flush      4  0 > 1
   2  scrub      4  1 > 2
   5  even       6  2
   6  long      13  2 > 0
  11  even       6  2 > 0

The aligned job's chain has 4 delays:
Step  chore  ticks  its node > the nodes that waited in turn
   4  flush      4  0 > 2
   6  even       6  2
   7  long      13  2 > 0
   8  flush      1  0
