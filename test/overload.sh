#!/bin/sh
# Finds the one overloaded node among 16,000 chores. However their ranges lie, that should take less
# time than reading them.
set -e

# Chore i runs on the nodes from $1 to $2, which are awk expressions. They may draw from a fixed
# sequence, so that every awk writes the same file.
write_chores() {
  awk 'function below(n) { x = x * 16807 % 2147483647; return x % n }
    BEGIN {
      x = 1
      print "nodes 32000\nsteps 10\nwork 1000 wait all"
      for (i = 0; i < 16000; i++) {
        first = '"$1"'; last = '"$2"'
        printf "chore c%d period 100_000_000 length 100 allowance 10_000_000", i
        printf " on %d-%d\n", first, last
      }
    }' > chores
}

# Adds a last line, and expects this refusal. Prints the seconds that five runs take on the
# processor, which a busy machine changes little.
seconds_to_refuse() (
  echo "$1" | cat chores - > scenario
  for _ in $(seq 5); do "$PROGRAM" scenario > message 2>&1 || echo "exit $?" >> message; done
  times > used
  printf 'lineup: %s\nexit 1\n' "$2" | diff - message >&2 || exit 1
  awk -F '[ms]' 'NR == 2 { print 60 * $1 + $2 }' used
)

time_layout() {
  write_chores "$2" "$3"

  # A mistake on the last line stops the program just before it would look for an overloaded node.
  reading=$(seconds_to_refuse 'steps 10' 'line 16004: steps is given twice')
  total=$(seconds_to_refuse 'chore hog period 10 length 10 allowance 0 on 31999' \
    'the chores on node 31999 leave no time for work')

  echo "$1: reading took $reading s, and $total s with the check"
  awk -v reading="$reading" -v total="$total" 'BEGIN { exit !(total < 2 * reading) }' || status=1
}

status=0
time_layout 'the same nodes' 0 31999
time_layout 'separate racks' '2 * i' 'first + 1'
time_layout 'nested ranges' i '31999 - i'
time_layout 'narrow ranges' 'below(224)' 'first + below(32)'
time_layout 'wide ranges' 'below(16000)' 'first + below(16000)'
exit $status
