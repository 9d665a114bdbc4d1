# Two stages on twelve nodes
nodes 12
steps 5
work 7 wait torus 4x3  # push
work 4 wait grid 3x4
chore flush period 50 length 6 allowance 25 phase 3 on 0-0
chore scrub period 50 length 5 allowance 25 phase 17 on 10-11
chore timer period 30 length 1 allowance 0 phase 9 on 5-6
clock behind 2 on 10-10
