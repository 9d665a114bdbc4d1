nodes 5
steps 4
work 5 wait groups 2
work 3 wait none
work 4 wait links 4:1 2:4,0
chore flush period 40 length 7 allowance 20 phase 2 on 0-0
chore log period 40 length 3 allowance 20 phase 18 on 4-4
chore scan period 40 length 2 allowance 20 phase 33 on 2-3
