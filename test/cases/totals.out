Simulated 1 step on 20 nodes.
Recovered no time.

Ticks                                scattered                     aligned
job's time           1,000,000,000,000,000,000   1,000,000,000,000,000,000
job's delay                                  0                           0
all nodes' work     20,000,000,000,000,000,000  20,000,000,000,000,000,000
all nodes' chores                            0                           0
all nodes' waiting                           0                           0

No chore delayed the scattered job.

No chore delayed the aligned job.
