# lineup

A parallel job waits for its slowest node at every step, so brief kernel chores on different nodes add up to long delays. `lineup` gathers those chores into windows that all nodes share. It simulates one small kernel for each node, with the chores *scattered* and then *aligned*, and reports the time recovered and which chores delayed the job.

    stet build -o tmp/lineup
    tmp/lineup examples/plasma.txt
    tmp/lineup examples/line.txt --spacing 30 --chain --nodes
    tmp/lineup examples/plasma.txt --spacing 2_000+10_000

A *plan* has up to four *spacings*, and each spacing has its own windows, which open that many ticks apart. Close windows suit a chore that must start soon, and distant ones have room for a long chore. `--spacing` gives one to four different spacings, joined by `+` in any order. A number may have underscores, but not commas, and a second `--spacing` is a bad option. Without the option, `lineup` simulates each spacing that a chore suggests, and also no windows, and takes the fastest. If that has windows, it then adds whichever of the other suggested spacings gains most, until none gains anything or the plan has four. A chore suggests at most one spacing, from its allowance and its period, and none that's shorter than its own length.

`--chain` lists every delay in full, and `--nodes` lists each node's ticks. The file `-` is standard input. The exit code is 1 for an invalid scenario, 2 for a bad option or an unreadable file, 3 for lost output, and 102 if memory runs out. A closed pipe ends it quietly with 141.

## The scenario

    nodes 4096
    steps 10_000
    work 700 wait torus 16x16x16  # each step does these in order
    work 300 wait all
    chore flush period 1_000_000 length 400 allowance 500_000
    clock within 10

Times are whole ticks, in any unit that you like. Nodes are numbered from 0. `nodes` comes first, and `steps` and at least one `work` line are required.

| Line | Meaning |
|-|-|
| `work T wait PATTERN` | Each node works for T ticks, and then waits. |
| `chore NAME period T length T allowance T [phase T] [on A-B] [with NAME]` | A chore, which may start up to its allowance after it's due. It's due when the node's clock shows its phase plus a multiple of its period. With no `phase`, each node draws its own. `with` names its *leader*, a chore on an earlier line. |
| `clock ahead T [on A-B]`, or `behind T` | These nodes' clocks are wrong by T. |
| `clock within T [on A-B]` | Each of these nodes draws an error from -T to T. |
| `seed N` | Changes what's drawn. It's 0 unless you give it. |

`on` takes a range or one node, and without it a line covers all nodes.

Clock errors don't add up. A node takes its error from the last `clock` line that covers it, so **put the widest line first:**

    clock within 10
    clock behind 3_000 on 0-2047  # these are exactly 3,000 behind, with no jitter

A `clock` line that covers every node of an earlier one is refused, whatever their errors, and the message names the earliest such line. A line may replace part of an earlier one, since that may be a default. So there's no warning if several do so until nothing is left of it.

In the file's order, each chore that doesn't join a leader goes to the largest spacing at which it fits, or else keeps its own schedule. A chore that's listed earlier has first claim on a full window, so **list the costliest chores first.**

Chores on different nodes cost the job least when they interrupt it together, but each skips as many windows as it can. Use `with` to have one *join* another:

    chore flush period 1_000_000 length 400 allowance 300_000 on 0-2047
    chore scrub period 1_000_000 length 400 allowance 500_000 on 2048-4095 with flush

Under each plan, scrub then takes flush's spacing and uses the very windows that flush uses, at the earliest ticks that are free on its own nodes. The two needn't share a node, and a leader may have a leader itself. Under a given plan, `with` never moves the leader or any other earlier chore, but it may change which plan the search chooses. The schedule of a chore that joined ends with its leader's name:

    slot at +0, every 300,000, with flush

A chore can't join if its leader isn't gathered, if the window has no room for it, or if the leader's "every" is more than its period or more than its allowance plus one tick. It's then placed as if it had no `with`, and its schedule has no such ending. So **make the chore with the shorter "every" the leader.**

| Pattern | A node waits for |
|-|-|
| `all`, `none` | every other node, or no other |
| `groups 16` | the others in its block of 16 |
| `grid 16x16` | the next node each way along every axis. Numbers run along the first axis. |
| `torus 8x8x4`, `ring` | the same, wrapping around at the edges |
| `links 2:0,1 3:2` | just those listed: here 2 waits for 0 and 1, and 3 for 2 |

## The report

This is part of the report on examples/plasma.txt:

    Simulated 10,000 steps on 4,096 nodes.
    Recovered 5,346,057 ticks: 34.1% of the job's time, and 94.0% of its delay.

                         Window spacing  job's time
                             no windows  15,685,090
                                  2,000  11,672,333
                                 10,000  10,503,130
                                 50,000  10,596,829
                                500,000  11,546,188
                              1,000,000  14,243,502
                         2,000 + 10,000  10,339,101
                        10,000 + 50,000  10,503,130
                       10,000 + 500,000  10,503,130
                     10,000 + 1,000,000  10,503,130
                2,000 + 10,000 + 50,000  10,339,033  chosen
               2,000 + 10,000 + 500,000  10,339,101
             2,000 + 10,000 + 1,000,000  10,339,101
      2,000 + 10,000 + 50,000 + 500,000  10,339,033
    2,000 + 10,000 + 50,000 + 1,000,000  10,339,033

    A window of 40 ticks opens every 2,000.
    A window of 25 ticks opens every 10,000.
    A window of 3,020 ticks opens every 50,000.
    Chore      allowance  most used       runs  pending  schedule
    timer              0          0  4,234,861        0  its own: can't wait for a window
    balance       10,000      9,998    846,201      744  slot at +0, every 10,000 (spacing 10,000)
    reclaim       50,000     49,993    168,777      684  slot at +0, every 50,000 (spacing 50,000)
    heartbeat      2,000      1,999     42,335        3  slot at +0, every 2,000 (spacing 2,000)
    flush        500,000    499,957     40,960    1,340  slot at +120, every 500,000 (spacing 50,000)
    monitor    1,000,000    996,158        512       17  slot at +520, every 1,000,000 (spacing 50,000)

    Delay caused by  scattered  aligned
    flush            3,693,927    8,000
    monitor          1,795,780   25,000
    reclaim            105,790   25,999
    balance             58,175   17,298
    timer               23,940   57,660
    heartbeat            7,478  205,076

    The scattered job's chain has 19,609 delays. The longest:
    Step  chore    ticks  its node > the nodes that waited in turn
      27  monitor  2,500  183 > 4023
      51  monitor  2,500  239 > 223 > 520
      69  monitor  2,500  118 > 102 > 1613
     117  monitor  2,500  195 > 1562
     154  monitor  2,500  68

*Aligned* means the whole plan. A spacing that holds no slot gets no "A window of" line, and a chore that fits no spacing is given the smallest one's reason.

The job's *delay* is its time beyond what it would take with no chores. Its *chain* leads back from the last node to finish, through the neighbor that ended each wait. Only chores on that chain are blamed, and their ticks add up to the delay. Removing one may gain less than its share, since another chain can take over. *Pending* counts runs that were postponed past the job's end, and *most used* is the longest postponement of any run, including those.

A report rests on one draw of the phases and clock errors. On few nodes that draw can decide the answer, however long the job, so **try other seeds.**

That example takes 6 seconds and 110 MB on four cores. With 64,000 nodes it takes 200 seconds and 1.5 GB, or 70 seconds with one spacing given. The time grows with nodes times waits, the chores' runs and the plans tried, and not with the number of ticks. Each run of a chore costs more time on a node that has many chores. The chain takes memory for each wait and each delay: ten million of each need 800 MB.

Setting up each plan also takes time for nodes times `chore` and `clock` lines, so 64,000 `clock` lines add some 4 seconds. It takes time for chores squared too, once for the plan and again on each node for that node's chores. On 256 nodes, 16,000 chores of up to 32 nodes each take some 2.5 seconds, and 4,000 that run everywhere take 7.

## What's proved

The simulator jumps between events. It's proved to give the same job time, and the same ticks for each node, as going one tick at a time (src/timeline.stet), on a cluster and a job of any size and under any plan. The rules below are numbered as in NOTES.md, which also says when a chore *fits* a spacing and when it *can join*.

1. No run of a chore starts before it's due or beyond its allowance. None is skipped: a node does no work until every run that should have started has had its whole length. An allowance limits only the start, so a run may end late if it overlaps another, or still be pending when the job ends.
2. A chore is gathered if and only if it fits one of the plan's spacings. Unless it joins a leader, it gets the earliest free slot at the largest spacing that it fits. By a node's own clock, each slot lies inside a window of the reported width, and overlaps no other slot of that spacing on that node. A chore that isn't gathered starts exactly when it's due, and the reason given is true of the smallest spacing.
3. Each node's work is exactly the job's, its chores are exactly the ticks that they took, and the rest of the job's time is waiting.
4. A node passes a wait on the very tick that the last of its required neighbors arrives, and from then on only chores keep it from its work.
5. The delays on the chain add up to exactly the job's delay. The chain ends on a node that's last to finish, and at each wait it stays on its node or comes from a required neighbor whose arrival ended that wait. Which chore is blamed for each delay is only tested.
6. The time reported for each plan is the job's time under that plan, and no plan is listed twice. When the command chooses, the aligned job is no slower than the scattered one, or than any plan that it lists. A plan that it didn't try may be faster.
7. Giving the chosen plan's spacings to `--spacing` finds the same slots and the same results as the search did.
8. A chore joins its leader if and only if it can. It then has the leader's spacing and "every", and the earliest free slot there. A chore that doesn't join is placed by rule 2, in the room that earlier chores have left.
9. Under a given plan, a chore's slot, or its lack of one, depends only on its own line and earlier ones. So `with` can't move an earlier chore there. It can move or crowd out a later one, and if the command chooses the plan, `with` may change that choice and so move any chore.

It's also proved that in a scenario that's accepted, no `clock` line covers every node of an earlier one, and that the check for this refuses no other line (rule 11). Reading a line's nodes, and the line numbers in the message, are only tested.

The proofs cover a simulation that finishes, and not one that's refused, panics or runs out of memory. Apart from that check, they don't cover reading the input or printing the report. So it's only tested that `on` picks the right nodes, that `with` finds the right chore, that a grid, torus or ring gives the right neighbors, and that the report shows and totals the right numbers.

## What's only tested

A second simulator, src/model.tests, is written from NOTES.md and shares no code with the first. It lays out its own slots, goes tick by tick, traces its own chain and does its own search. They're compared on generated scenarios with drawn phases, clocks, leaders and plans, of up to 90 nodes for 6 steps, or 6 nodes for 120. That checks the timeline itself, and also:

- which chore and step each delay is blamed on, and which node the chain takes at a tie
- the counts of runs and of pending runs, and the longest postponement
- which plans are tried and in what order, which wins a tie, and when the search stops
- the printed rows of plans, windows, chores, nodes and delays, with their routes

Other tests cover:

- working out a grid's neighbors from its shape, for up to 4x4x4
- that drawn phases and clock errors are well spread, and the same under every plan
- reading `--spacing`, and refusing a bad one or a second one
- reading the scenario, refusing one that's overloaded or too long, and the rest of the report
- whole reports on scenarios with no `with`, which are as they were before it was added (rule 10)
- that the built program's time grows no faster than about chores squared, from 4,000 to 16,000 of them, and that it reads 64,000 `clock` lines
- the delay that `with` saves in the built program on 4,096 nodes
- the sums in the built program's report on 8,000 nodes, and that giving its chosen spacings prints it again

It's checked at run time that no number overflows, and that no index is out of range.
