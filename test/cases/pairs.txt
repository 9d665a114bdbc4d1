nodes 2
steps 5
work 1000 wait all
chore beat0 period 10000 length 100 allowance 2000 phase 500 on 0
chore beat1 period 10000 length 100 allowance 2000 phase 1500 on 1
chore flush0 period 10000 length 2500 allowance 5000 phase 1800 on 0
chore flush1 period 10000 length 2500 allowance 5000 phase 4800 on 1
