nodes 3
steps 12
work 10 wait all
chore flush period 60 length 4 allowance 30 phase 5 on 0-0
chore scrub period 60 length 4 allowance 30 phase 20 on 1-1
chore even period 90 length 6 allowance 6 phase 50 on 2-2
chore long period 200 length 13 allowance 12 phase 70 on 2-2
