nodes 4
steps 2
work 5 wait all
chore flush period 10 length 6 allowance 9 phase 1 on 0-1
chore scrub period 10 length 6 allowance 9 phase 4 on 2-3
