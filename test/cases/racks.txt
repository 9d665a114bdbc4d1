nodes 2
steps 12
work 10 wait all
chore flush period 60 length 4 allowance 30 phase 5 on 0-0
chore scrub period 60 length 4 allowance 40 phase 12 on 1-1 with flush
