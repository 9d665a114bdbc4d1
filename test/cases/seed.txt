nodes 2
steps 9
seed 7
work 10 wait all
chore flush period 30 length 4 allowance 15 on 0
chore scrub period 30 length 3 allowance 15 on 1
clock within 2
