nodes 3
steps 8
work 10 wait all
chore beat period 50 length 4 allowance 4 phase 9 on 2
chore balance period 40 length 5 allowance 7 phase 34 on 2
chore reclaim period 40 length 5 allowance 12 phase 18 on 0
chore sweep period 50 length 7 allowance 20 phase 15 on 0
chore flush period 60 length 7 allowance 33 phase 23 on 1
