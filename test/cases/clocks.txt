nodes 4
steps 8
work 10 wait all
chore flush period 40 length 3 allowance 20 phase 7
clock ahead 9 on 0-3
clock behind 4 on 0-1
clock ahead 2 on 1-2
clock behind 11 on 3-3
