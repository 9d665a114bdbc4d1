# Reviews

## 2027-01-08, at 8dfe61e

**No bug found.**

### What I tried
- A tick-by-tick model of my own, against the built program on 4,000 small scenarios with every wait pattern, clock errors up to 10^18, searches and given plans. In 1,236 of them a chore joined a leader. The plans, slots, runs, blame, chains and each node's ticks all agreed. My model left out the spacings of question 1, as the program does.
- 6,000 scenarios with times near 10^18. Each gave a report or a documented refusal.
- Odd text (a byte order mark, CRLF, bad UTF-8, a scenario twice, the report piped back in, chores named `with` and `on`), bad leaders, bad spacings, a folder and a full disk.
- Large inputs: a million nodes (2 s), three million steps (1 s), 120,000 links (2 s), 20,000 chores that each follow the last (6 s), and a search of some 2,000 plans (41 s). The slowest was 300 chores on each of 4,096 nodes (46 s), where 30 chores with as many runs take 4 s.
- README.md's report on examples/plasma.txt is what the program prints.

### For the owner to decide
I saw each of these, and an owner could fairly have wanted each.

1. **Should a chore suggest a spacing that's shorter than itself?** NOTES.md and README.md say that every chore suggests one, but the search leaves such a spacing out. A test expects that, and the tickets kept the search as it was, so I take the documents to be incomplete. It can cost time. Here only 50 is tried, and takes 22,690 ticks, but c's `--spacing 40` takes 20,360.

       nodes 64
       steps 1000
       work 10 wait all
       chore a period 1000 length 20 allowance 50
       chore b period 1000 length 20 allowance 50 on 0-31
       chore c period 100000 length 50 allowance 40 on 0

2. **Should the report say when `with` does harm, or has no effect?** Here the search chooses 500,000, at which a isn't gathered, so b doesn't join and the delay is 47,145 ticks. Without `with a`, both are gathered at 2,000 and the delay is 28,056. Nothing in the report mentions the `with`.

       nodes 4096
       steps 10_000
       work 1000 wait all
       chore a period 1_000_000 length 4 allowance 2_000
       chore b period 1_000_000 length 400 allowance 500_000 with a

   A chore that joins can also crowd out a later one. Here, with `--spacing 30+100`, c has "no room in a window" and the job loses 748 ticks. Without `with a`, c is gathered and the job recovers 7,757.

       nodes 50
       steps 1000
       work 10 wait all
       chore a period 1000 length 5 allowance 30
       chore b period 1000 length 20 allowance 100 with a
       chore c period 1000 length 10 allowance 30

3. **Should the summary warn when the gain comes from runs that were put off past the job's end?** NOTES.md names this gap. Here it says that 100.0% of the delay is recovered, though flush never runs. Only the "runs" and "pending" columns (0 and 1,647) show that.

       nodes 4096
       steps 400
       work 1000 wait all
       chore flush period 1_000_000 length 400 allowance 1_000_000

4. **Should the report say when the chores' order has cost the gain?** README.md says to list the costliest first. Here it recovers nothing, and gives both chores the reason "no windows". With the two lines swapped, the job takes 49,600 ticks, against 76,653 scattered.

       nodes 64
       steps 1000
       work 10 wait all
       chore small period 100000 length 30 allowance 100 on 0
       chore big period 1000 length 80 allowance 100

5. **Should a second `--spacing` be refused?** `--spacing 40 --spacing 50` silently uses just 50, though a user may have meant `40+50`.
