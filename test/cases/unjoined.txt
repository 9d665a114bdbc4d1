nodes 2
steps 14
work 10 wait all
chore timer period 50 length 1 allowance 0 phase 8
chore balance period 60 length 6 allowance 20 phase 2 with timer
chore flush period 70 length 5 allowance 45 phase 33 with balance
chore dump period 200 length 26 allowance 100 phase 90 on 1-1 with balance
chore log period 100 length 2 allowance 80 phase 4 on 0-0 with flush
