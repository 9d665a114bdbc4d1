Simulated 5 steps on 2 nodes.
Recovered 2,500 ticks: 24.8% of the job's time, and 49.0% of its delay.

Ticks               scattered  aligned
job's time             10,100    7,600
job's delay             5,100    2,600
all nodes' work        10,000   10,000
all nodes' chores       5,200    5,200
all nodes' waiting      5,000        0

Window spacing  job's time
    no windows      10,100
         2,000      10,100
         5,000       7,700
 2,000 + 5,000       7,600  chosen

A window of 100 ticks opens every 2,000.
A window of 2,500 ticks opens every 5,000.
Chore   allowance  most used  runs  pending  schedule
beat0       2,000      1,500     1        0  slot at +0, every 2,000 (spacing 2,000)
beat1       2,000        500     1        0  slot at +0, every 2,000 (spacing 2,000)
flush0      5,000      3,200     1        0  slot at +0, every 5,000 (spacing 5,000)
flush1      5,000        200     1        0  slot at +0, every 5,000 (spacing 5,000)

Delay caused by  scattered  aligned
flush0               2,500    2,500
flush1               2,500        0
beat0                  100      100
beat1                    0        0

The scattered job's chain has 3 delays:
Step  chore   ticks  its node > the nodes that waited in turn
   1  beat0     100  0
   2  flush0  2,500  0 > 1
   3  flush1  2,500  1 > 0

The aligned job's chain has 2 delays:
Step  chore   ticks  its node > the nodes that waited in turn
   3  beat0     100  0
   5  flush0  2,500  0
