nodes 2
steps 5
work 10 wait all
chore beat period 60 length 5 allowance 5 phase 18 on 0
chore sweep period 50 length 7 allowance 10 phase 5 on 1
chore flush period 40 length 4 allowance 30 phase 36 on 1
