#!/bin/sh
# Runs the built program on thousands of nodes, and checks the rules in what it prints.
set -e

cat > scenario <<'END'
nodes 8000
steps 2000
work 700 wait torus 20x20x20
work 300 wait all
chore timer period 10_000 length 4 allowance 0
chore reclaim period 250_000 length 120 allowance 50_000
chore flush period 1_000_000 length 400 allowance 500_000
clock within 10
END

"$PROGRAM" scenario --nodes --chain > report

tr -d , < report | awk '
  function check(holds, rule) { if (!holds) { print "broken: " rule ": " $0; failed = 1 } }

  BEGIN { period["timer"] = 10000; period["reclaim"] = 250000; period["flush"] = 1000000 }

  NF == 0 { table = "" }
  table == "Node" { ledgers++; check($3 == 2000000 && $3 + $4 + $5 == $6, "ticks add up") }
  table == "Chore" { chores++; check($3 <= $2, "a chore keeps within its allowance") }
  table == "Chore" {
    # Each node has one run for each whole period of the job, and perhaps one more.
    whole = int(aligned_time / period[$1]) * 8000
    check(whole <= $4 + $5 && $4 + $5 <= whole + 8000 && $5 <= 8000, "no run is skipped")
  }
  table == "Delay" { scattered_shares += $2; aligned_shares += $3 }
  table == "Step" { blamed[chains] += $3 }
  /^Node|^Chore|^Delay|^ *Step/ { table = $1; chains += $1 == "Step" }
  /^job.s time/ { aligned_time = $4 }
  /^job.s delay/ { scattered = $3; aligned = $4 }

  END {
    check(ledgers == 16000 && chores == 3, "every node and chore is listed")
    check(blamed[1] == scattered && blamed[2] == aligned, "the blame adds up to the delay")
    check(scattered_shares == scattered && aligned_shares == aligned, "so do the shares by chore")
    check(aligned > 0 && aligned * 10 < scattered, "most of the delay is recovered")
    exit failed
  }
'

# The search chooses two spacings, and giving them prints the same report without their table.
grep -q '^50,000 + 500,000 .* chosen$' report
"$PROGRAM" scenario --nodes --chain --spacing 500_000+50_000 > given
sed '/Window spacing/,/^$/d' report | cmp - given
