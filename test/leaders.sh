#!/bin/sh
# Runs the built program on two racks of 2,048 nodes, whose chores gain by going together.
set -e

cat > joined <<'END'
nodes 4096
steps 10_000
work 1000 wait all
chore flush period 1_000_000 length 400 allowance 300_000 on 0-2047
chore scrub period 1_000_000 length 400 allowance 500_000 on 2048-4095 with flush
END

sed 's/ with flush//' joined > apart
"$PROGRAM" joined --spacing 100_000 > joined.out
"$PROGRAM" apart --spacing 100_000 > apart.out

grep -q '^flush .* slot at +0, every 300,000$' joined.out
grep -q '^scrub .* slot at +0, every 300,000, with flush$' joined.out
grep -q '^scrub .* slot at +0, every 500,000$' apart.out

# Each window that's used costs 400 ticks. Together they use 33, and apart 14 more.
grep -q '^job.s delay .* 13,200$' joined.out
grep -q '^job.s delay .* 18,800$' apart.out
