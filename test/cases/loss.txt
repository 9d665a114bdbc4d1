nodes 2
steps 10
work 1 wait all
chore a period 100 length 5 allowance 9 phase 1 on 0-0
chore b period 100 length 5 allowance 0 phase 1 on 1-1
