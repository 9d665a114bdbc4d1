#!/bin/sh
# Runs the built program with a clock line for each of 64,000 nodes, in no order.
set -e

printf 'nodes 64000\nsteps 10\nwork 1000 wait all\n' > scenario
awk 'BEGIN { for (i = 0; i < 64000; i++) print "clock ahead 1 on " i * 7919 % 64000 }' >> scenario
"$PROGRAM" scenario | grep -q '^Simulated 10 steps on 64,000 nodes'

echo 'clock within 10 on 7000-8000' >> scenario
"$PROGRAM" scenario > report 2> message || echo "exit $?" >> message
printf 'lineup: line 64004: this replaces line 5 on all of its nodes\nexit 1\n' | cmp - message
[ ! -s report ]
