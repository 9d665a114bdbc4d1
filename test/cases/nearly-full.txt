nodes 2
steps 2
work 5 wait all
chore timer period 12 length 6 allowance 11 phase 1
chore flush period 12 length 3 allowance 11 phase 4
chore scrub period 12 length 2 allowance 11 phase 9
