Simulated 12 steps on 9 nodes.
Recovered no time.

Ticks               scattered  aligned
job's time                174      174
job's delay                54       54
all nodes' work         1,080    1,080
all nodes' chores          63       63
all nodes' waiting        423      423

A window of 9 ticks opens every 100.
Chore  allowance  most used  runs  pending  schedule
far            0          0     1        0  its own: can't wait for a window
near           0          0     1        0  its own: can't wait for a window
scrub         99         97     1        0  slot at +0, every 100

Delay caused by  scattered  aligned
far                     50       50
near                     4        4
scrub                    0        0

The scattered job's chain has 2 delays:
Step  chore  ticks  its node > the nodes that waited in turn
   1  far       50  0 > 1 > 2 > 3 > ... > 8 (8 hops)
  11  near       4  8 > 7

The aligned job's chain has 2 delays:
Step  chore  ticks  its node > the nodes that waited in turn
   1  far       50  0 > 1 > 2 > 3 > ... > 8 (8 hops)
  11  near       4  8 > 7
