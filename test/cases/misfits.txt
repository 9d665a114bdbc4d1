nodes 2
steps 4
work 10 wait all
chore log period 60 length 12 allowance 20 phase 3
chore flush period 60 length 9 allowance 20 phase 4
chore beat period 30 length 2 allowance 9 phase 1 on 1
chore poll period 8 length 1 allowance 50 phase 5 on 0
chore scan period 100 length 11 allowance 9 phase 90
chore timer period 25 length 1 allowance 0 phase 7 on 0
clock ahead 2 on 1
