Simulated 5 steps on 2 nodes.
Recovered 2,400 ticks: 23.8% of the job's time, and 47.1% of its delay.

Ticks               scattered  aligned
job's time             10,100    7,700
job's delay             5,100    2,700
all nodes' work        10,000   10,000
all nodes' chores       5,200    5,200
all nodes' waiting      5,000      200

A window of 2,500 ticks opens every 5,000.
Chore   allowance  most used  runs  pending  schedule
beat0       2,000          0     1        0  its own: can't wait for a window
beat1       2,000          0     1        0  its own: can't wait for a window
flush0      5,000      3,200     1        0  slot at +0, every 5,000
flush1      5,000        200     1        0  slot at +0, every 5,000

Delay caused by  scattered  aligned
flush0               2,500    2,500
flush1               2,500        0
beat0                  100      100
beat1                    0      100

The scattered job's chain has 3 delays:
Step  chore   ticks  its node > the nodes that waited in turn
   1  beat0     100  0
   2  flush0  2,500  0 > 1
   3  flush1  2,500  1 > 0

The aligned job's chain has 3 delays:
Step  chore   ticks  its node > the nodes that waited in turn
   1  beat0     100  0 > 1
   2  beat1     100  1 > 0
   5  flush0  2,500  0
