# Reviews

The owner has settled all eight questions below. Questions 5, 6 and 8 led to fixes, and the rest stay as the program behaved. README.md and NOTES.md have the rules.

## 2027-01-08, at 8dfe61e

**No bug found.**

### What I tried
- A tick-by-tick model of my own, against the built program on 4,000 small scenarios with every wait pattern, clock errors up to 10^18, searches and given plans. In 1,236 of them a chore joined a leader. The plans, slots, runs, blame, chains and each node's ticks all agreed. My model left out the spacings of question 1, as the program does.
- 6,000 scenarios with times near 10^18. Each gave a report or a documented refusal.
- Odd text (a byte order mark, CRLF, bad UTF-8, a scenario twice, the report piped back in, chores named `with` and `on`), bad leaders, bad spacings, a folder and a full disk.
- Large inputs: a million nodes (2 s), three million steps (1 s), 120,000 links (2 s), 20,000 chores that each follow the last (6 s), and a search of some 2,000 plans (41 s). The slowest was 300 chores on each of 4,096 nodes (46 s), where 30 chores with as many runs take 4 s.
- README.md's report on examples/plasma.txt is what the program prints.

### For the owner to decide
I saw each of these, and an owner could fairly have wanted each.

1. **Should a chore suggest a spacing that's shorter than itself?** NOTES.md and README.md say that every chore suggests one, but the search leaves such a spacing out. A test expects that, and the tickets kept the search as it was, so I take the documents to be incomplete. It can cost time. Here only 50 is tried, and takes 22,690 ticks, but c's `--spacing 40` takes 20,360.

       nodes 64
       steps 1000
       work 10 wait all
       chore a period 1000 length 20 allowance 50
       chore b period 1000 length 20 allowance 50 on 0-31
       chore c period 100000 length 50 allowance 40 on 0

2. **Should the report say when `with` does harm, or has no effect?** Here the search chooses 500,000, at which a isn't gathered, so b doesn't join and the delay is 47,145 ticks. Without `with a`, both are gathered at 2,000 and the delay is 28,056. Nothing in the report mentions the `with`.

       nodes 4096
       steps 10_000
       work 1000 wait all
       chore a period 1_000_000 length 4 allowance 2_000
       chore b period 1_000_000 length 400 allowance 500_000 with a

   A chore that joins can also crowd out a later one. Here, with `--spacing 30+100`, c has "no room in a window" and the job loses 748 ticks. Without `with a`, c is gathered and the job recovers 7,757.

       nodes 50
       steps 1000
       work 10 wait all
       chore a period 1000 length 5 allowance 30
       chore b period 1000 length 20 allowance 100 with a
       chore c period 1000 length 10 allowance 30

3. **Should the summary warn when the gain comes from runs that were put off past the job's end?** NOTES.md names this gap. Here it says that 100.0% of the delay is recovered, though flush never runs. Only the "runs" and "pending" columns (0 and 1,647) show that.

       nodes 4096
       steps 400
       work 1000 wait all
       chore flush period 1_000_000 length 400 allowance 1_000_000

4. **Should the report say when the chores' order has cost the gain?** README.md says to list the costliest first. Here it recovers nothing, and gives both chores the reason "no windows". With the two lines swapped, the job takes 49,600 ticks, against 76,653 scattered.

       nodes 64
       steps 1000
       work 10 wait all
       chore small period 100000 length 30 allowance 100 on 0
       chore big period 1000 length 80 allowance 100

5. **Should a second `--spacing` be refused?** `--spacing 40 --spacing 50` silently uses just 50, though a user may have meant `40+50`.

## 2027-01-08, at d676e30

**No bug found.** I looked where the review above didn't. Its five questions are still open.

### What I tried
- A model of my own that jumps between events, against the built program on 2,000 longer and wider jobs: up to 700 nodes or 12,000 waits, grids and tori with up to six axes and sides up to 17, up to 12 chores, and times scaled by up to 10^12. Plans, phases and clocks were given. The totals, slots, runs, blame, every route, the five longest delays and each node's ticks all agreed.
- Drawn phases and clock errors, over 400 seeds, against ones that I drew and wrote out. The mean delays agreed within 0.2%, and their spread was alike.
- A file reached through links, a named pipe that pauses, `/dev/stdin` and `<(...)`, odd file names, options before the file, a link that loops or dangles, and closed input and output.
- A scenario cut short at every byte, and likely typos such as `on 0,1`, `50ms` and `50 000`. Each typo was refused with its line. A cut that leaves a valid scenario is simulated, since the format has no end mark.
- One, two and four cores, which print the same report.
- Other large shapes: a torus with 14 axes (3 s), 50,000 `work` lines (3 s, 0.9 GB), three `chore` lines for each of 4,096 nodes (3 s), and `--chain` on a million steps (8 s). examples/plasma.txt keeps within README.md's times and memory, on 64,000 nodes too. 2^32 - 1 nodes ends with exit code 102.
- The gap that other spacings "may be better". On 600 jobs with two or three chores, the best of nine fixed spacings never beat the search by 5% of the scattered delay.

### For the owner to decide
I saw each of these. They're numbered on from the questions above.

6. **Should a `clock` line that's wholly replaced be refused, or added to the later one?** README.md says that a later line replaces an earlier one. A user may mean here that one rack is behind, and that every clock also has a little jitter. The report is exactly as if the `behind` line weren't there, with no warning: an aligned delay of 416,410 ticks. With the two lines swapped, it's 869,210.

       nodes 4096
       steps 10_000
       work 1000 wait all
       chore flush period 100_000 length 400 allowance 10_000
       clock behind 3_000 on 0-2047
       clock within 10

7. **Should the report say that it rests on one draw of the phases?** On few nodes, the draw can decide the answer, however long the job. This recovers 0.0% of its delay, but 52.1% with `seed 4`. On examples/plasma.txt, seeds 0 to 4 give aligned delays within 1.1% of each other, but choose four different plans, so a third or fourth spacing may be chosen by luck.

       nodes 2
       steps 10_000
       work 1000 wait all
       chore flush period 10_000 length 400 allowance 5_000

8. **Should setting up a plan keep to "chores squared", as README.md says?** It grows nearly as their cube when their ranges partly overlap. I used 256 nodes and 10 steps of `work 1000 wait all`. Each chore had period 100_000_000, allowance 10_000_000, a random length from 10 to 400, and a random range of 1 to 32 nodes. 8,000 chores take 3 s, 16,000 take 20 s and 32,000 take 144 s. On 16 separate racks, they take 0.5, 2 and 10 s. That's some 2,000 chores on each node, which no real kernel has, so I didn't count it as a bug.
