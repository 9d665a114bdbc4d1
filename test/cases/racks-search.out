Simulated 30 steps on 4 nodes.
Recovered 8 ticks: 2.2% of the job's time, and 11.8% of its delay.

Ticks               scattered  aligned
job's time                368      360
job's delay                68       60
all nodes' work         1,200    1,200
all nodes' chores         208      200
all nodes' waiting         64       40

Window spacing  job's time
    no windows         368
            30         360  chosen
            50         368
       30 + 50         360

A window of 13 ticks opens every 30.
Chore    allowance  most used  runs  pending  schedule
monitor         50         23    16        0  slot at +0, every 30
flush           30         27     8        0  slot at +9, every 30
scrub           50         28     6        2  slot at +9, every 30, with flush

Delay caused by  scattered  aligned
monitor                 36       36
flush                   16       16
scrub                   16        8

The scattered job's chain has 12 delays. The longest:
Step  chore    ticks  its node > the nodes that waited in turn
   1  monitor      9  0
   2  flush        4  0 > 2
  10  monitor      9  0 > 2
  18  monitor      9  0 > 2
  26  monitor      9  0

The aligned job's chain has 10 delays. The longest:
Step  chore    ticks  its node > the nodes that waited in turn
   4  monitor      9  0 > 2
   4  flush        4  0 > 2
  11  monitor      9  0 > 2
  18  monitor      9  0
  29  monitor      9  0
