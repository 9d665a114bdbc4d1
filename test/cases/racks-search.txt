nodes 4
steps 30
work 10 wait all
chore monitor period 100 length 9 allowance 50 phase 7
chore flush period 100 length 4 allowance 30 phase 22 on 0-1
chore scrub period 100 length 4 allowance 50 phase 41 on 2-3 with flush
