nodes 9
steps 12
work 10 wait grid 9
chore far period 999 length 50 allowance 0 phase 0 on 0-0
chore near period 999 length 4 allowance 0 phase 150 on 8-8
chore scrub period 999 length 9 allowance 99 phase 3 on 8-8
