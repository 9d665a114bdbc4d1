#!/bin/sh
# Sets up 16,000 chores whose ranges partly overlap, which should take time for chores squared.
set -e

# Draws the chores from a fixed sequence, so that every awk writes the same file.
write_scenario() {
  awk -v count="$1" 'function below(n) { x = x * 16807 % 2147483647; return x % n }
    BEGIN {
      x = 1
      print "nodes 256\nsteps 10\nwork 1000 wait all"
      for (i = 0; i < count; i++) {
        ticks = 10 + below(391); size = 1 + below(32); first = below(257 - size)
        printf "chore c%d period 100_000_000 length %d allowance 10_000_000", i, ticks
        printf " on %d-%d\n", first, first + size - 1
      }
    }' > scenario
}

# Runs the program this many times, and prints its seconds on the processor, which a busy machine
# changes little.
seconds_for() (
  for _ in $(seq "$1"); do "$PROGRAM" scenario --spacing 10_000_000 > report; done
  times > used
  awk -F '[ms]' 'NR == 2 { print 60 * $1 + $2 }' used
)

# Sixteen runs of a quarter of the chores should take as long as one run of them all. If the time
# grew as their cube, that one would take up to four times as long.
write_scenario 4000
small=$(seconds_for 16)
write_scenario 16000
large=$(seconds_for 1)

echo "16 runs of 4,000 chores took $small s, and one of 16,000 took $large s"
grep -c 'slot at' report | grep -qx 16000
awk -v small="$small" -v large="$large" 'BEGIN { exit !(large < 2 * small) }'
