#!/bin/sh
# Finds the one overloaded node among 16,000 chores, which should take less time than reading them.
set -e

awk 'BEGIN {
  print "nodes 4\nsteps 10\nwork 1000 wait all"
  for (i = 0; i < 16000; i++) print "chore c" i " period 100_000_000 length 100 allowance 10_000_000"
}' > chores

# Adds a last line, and expects this refusal. Prints the seconds that five runs take on the
# processor, which a busy machine changes little.
seconds_to_refuse() (
  echo "$1" | cat chores - > scenario
  for _ in $(seq 5); do "$PROGRAM" scenario > message 2>&1 || echo "exit $?" >> message; done
  times > used
  printf 'lineup: %s\nexit 1\n' "$2" | diff - message >&2 || exit 1
  awk -F '[ms]' 'NR == 2 { print 60 * $1 + $2 }' used
)

# A mistake on the last line stops the program just before it would look for an overloaded node.
reading=$(seconds_to_refuse 'steps 10' 'line 16004: steps is given twice')
total=$(seconds_to_refuse 'chore hog period 10 length 10 allowance 0 on 3' \
  'the chores on node 3 leave no time for work')

echo "reading took $reading s, and $total s with the check"
awk -v reading="$reading" -v total="$total" 'BEGIN { exit !(total < 2 * reading) }'
