# Four nodes in a line, small enough to follow by hand.
nodes 4
steps 4
work 10 wait grid 4

chore flush period 100 length 7 allowance 30 phase 5 on 0
chore sweep period 100 length 4 allowance 30 phase 28 on 2
chore timer period 100 length 1 allowance 0 phase 45 on 3
