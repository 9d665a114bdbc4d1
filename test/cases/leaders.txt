nodes 3
steps 10
work 7 wait ring
work 5 wait all
chore reclaim period 40 length 3 allowance 20 phase 3 on 0-1
chore flush period 80 length 2 allowance 70 phase 11 on 1-2 with reclaim
chore log period 90 length 2 allowance 85 phase 30 on 2-2 with flush
clock ahead 2 on 1-1
