# A plasma simulation on 4,096 nodes. A tick here is a microsecond.
nodes 4096
steps 10_000

work 700 wait torus 16x16x16  # push particles, and trade them with six neighbors
work 300 wait all             # solve the field

chore timer     period 10_000    length 4    allowance 0
chore balance   period 50_000    length 25   allowance 10_000
chore reclaim   period 250_000   length 120  allowance 50_000
chore heartbeat period 1_000_000 length 40   allowance 2_000
chore flush     period 1_000_000 length 400  allowance 500_000
chore monitor   period 5_000_000 length 2500 allowance 1_000_000 on 0-255

clock within 10
clock behind 300 on 1717
