Simulated 5 steps on 2 nodes.
Recovered 16 ticks: 21.9% of the job's time, and 69.6% of its delay.

Ticks               scattered  aligned
job's time                 73       57
job's delay                23        7
all nodes' work           100      100
all nodes' chores          23       12
all nodes' waiting         23        2

Window spacing  job's time
    no windows          73
             5          73
            10          68
            30          73
        5 + 10          57  chosen
       10 + 30          57
   5 + 10 + 30          57

A window of 5 ticks opens every 5.
A window of 7 ticks opens every 10.
Chore  allowance  most used  runs  pending  schedule
beat           5          2     1        0  slot at +0, every 5 (spacing 5)
sweep         10          5     1        1  slot at +0, every 10 (spacing 10)
flush         30         24     0        1  slot at +0, every 30 (spacing 5)

Delay caused by  scattered  aligned
sweep                   14        7
beat                     5        0
flush                    4        0

The scattered job's chain has 4 delays:
Step  chore  ticks  its node > the nodes that waited in turn
   1  sweep      7  1 > 0
   2  beat       5  0 > 1
   3  flush      4  1
   4  sweep      7  1 > 0

The aligned job's chain has 1 delay:
Step  chore  ticks  its node > the nodes that waited in turn
   2  sweep      7  1 > 0
