Simulated 2 steps on 4 nodes.
Recovered 18 ticks: 64.3% of the job's time, and 100.0% of its delay.

Ticks               scattered  aligned
job's time                 28       10
job's delay                18        0
all nodes' work            40       40
all nodes' chores          68        0
all nodes' waiting          4        0

Window spacing  job's time
    no windows          28
            10          10  chosen

A window of 6 ticks opens every 10.
Chore  allowance  most used  runs  pending  schedule
flush          9          9     0        2  slot at +0, every 10
scrub          9          6     0        2  slot at +0, every 10

Delay caused by  scattered  aligned
flush                   18        0
scrub                    0        0

The scattered job's chain has 2 delays:
Step  chore  ticks  its node > the nodes that waited in turn
   1  flush      6  0
   2  flush     12  0

No chore delayed the aligned job.
