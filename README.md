# lineup

A parallel job runs on many computers, or *nodes*, and waits for the slowest one at every step. Each node's kernel interrupts it now and then for a brief housekeeping *chore*. When those chores come at different times on different nodes, they add up to long delays. When they come together, the job pays for them only once.

`lineup` shows how much time a job would recover if its chores were lined up. It plans when the chores should run, simulates one small kernel for each node with and without that plan, and reports which chores delayed the job.

## A first run

You describe the nodes, the job and the chores in a text file, called a *scenario*. Times are whole *ticks*, in any unit that you like, and nodes are numbered from 0.

A chore falls due once in each *period*, at the tick of that period that its *phase* gives. Each *run* of it takes its *length* in ticks. Its *allowance* is the longest that a run may be postponed after it's due.

This scenario is examples/line.txt:

    # Four nodes in a line, small enough to follow by hand.
    nodes 4
    steps 4
    work 10 wait grid 4

    chore flush period 100 length 7 allowance 30 phase 5 on 0
    chore sweep period 100 length 4 allowance 30 phase 28 on 2
    chore timer period 100 length 1 allowance 0 phase 45 on 3

The job has four steps. In each, every node works for 10 ticks and then waits for its neighbors in the line. On node 0, flush falls due at ticks 5, 105 and so on, takes 7 ticks, and may start up to 30 ticks late. The timer on node 3 can't be postponed at all.

The report uses a few more words:

- A *window* is a stretch of time that all nodes set aside for chores. Windows open at a regular *spacing*, whenever a node's clock shows a multiple of it.
- A *slot* is a chore's place in a window. A chore that has one is *gathered*, and each of its runs waits for the slot. Any other chore keeps its own schedule, and starts when it's due.
- A chore may skip some windows, and its *"every"* is the time between those that it uses. So `slot at +0, every 30` means that it may start 0 ticks into a window, once in 30 ticks.
- A *plan* is a choice of up to four spacings, and the slots that the chores get in their windows. The *scattered* job runs with no windows, and the *aligned* job runs under the plan.
- The job's *delay* is its time beyond what it would take with no chores. Its *chain* leads back from the last node to finish, through the neighbor that ended each wait.
- A run is *pending* if it was postponed past the job's end. *Most used* is the longest postponement of any of a chore's runs, including those.

Build the program and run it, from the project's top folder:

    stet build -o tmp/lineup
    tmp/lineup examples/line.txt

It prints this report:

    Simulated 4 steps on 4 nodes.
    Recovered 5 ticks: 9.6% of the job's time, and 41.7% of its delay.

    Ticks               scattered  aligned
    job's time                 52       47
    job's delay                12        7
    all nodes' work           160      160
    all nodes' chores          12       12
    all nodes' waiting         36       16

    Window spacing  job's time
        no windows          52
                30          47  chosen

    A window of 7 ticks opens every 30.
    Chore  allowance  most used  runs  pending  schedule
    flush         30         25     1        0  slot at +0, every 30
    sweep         30          2     1        0  slot at +0, every 30
    timer          0          0     1        0  its own: can't wait for a window

    Delay caused by  scattered  aligned
    flush                    7        7
    sweep                    4        0
    timer                    1        0

    The scattered job's chain has 3 delays:
    Step  chore  ticks  its node > the nodes that waited in turn
       1  flush      7  0 > 1 > 2
       3  sweep      4  2 > 3
       4  timer      1  3

    The aligned job's chain has 1 delay:
    Step  chore  ticks  its node > the nodes that waited in turn
       4  flush      7  0

In the scattered job, flush holds up node 0, so node 1 waits for it, and then node 2 waits for node 1. Sweep and the timer add to that delay, and the job takes 52 ticks instead of 40. In the aligned job, flush and sweep both start at tick 30. The job then loses only flush's 7 ticks, and recovers the other 5.

For a job of a realistic size, run `tmp/lineup examples/plasma.txt`, which recovers 94.0% of the delay on 4,096 nodes.

## Writing a scenario

`nodes N` comes first, and `steps N` and at least one `work` line are required. Each step does the `work` lines in order. A number may have underscores, but not commas, and `#` begins a comment.

| Line | Meaning |
|-|-|
| `work T wait PATTERN` | Each node works for T ticks, and then waits. |
| `chore NAME period T length T allowance T [phase T] [on A-B] [with NAME]` | This chore is due when the node's clock shows its phase plus a multiple of its period. With no `phase`, each node draws its own at random. `with` names its *leader*, a chore on an earlier line whose windows it should share. |
| `clock ahead T [on A-B]`, or `behind T` | These nodes' clocks are wrong by T. |
| `clock within T [on A-B]` | Each of these nodes draws an error from -T to T. |
| `seed N` | This changes what's drawn. It's 0 unless you give it. |

`on` takes a range or one node, and without it a line covers all nodes.

| Pattern | A node waits for |
|-|-|
| `all`, `none` | every other node, or no other |
| `groups 16` | the others in its block of 16 |
| `grid 16x16` | the next node each way along every axis. Numbers run along the first axis. |
| `torus 8x8x4`, `ring` | the same, wrapping around at the edges |
| `links 2:0,1 3:2` | just those listed: here 2 waits for 0 and 1, and 3 for 2 |

### Clocks

A clock's error is a fixed offset, and not a drift. A kernel doesn't know its error, so it opens its windows early or late by that much.

Clock errors don't add up. A node takes its error from the last `clock` line that covers it, so **put the widest line first:**

    clock within 10
    clock behind 3_000 on 0-2047  # these are exactly 3,000 behind, with no jitter

A `clock` line that covers every node of an earlier one is refused, whatever their errors, and the message names the earliest such line. A line may replace part of an earlier one, since that may be a default. So there's no warning if several do so until nothing is left of it.

## How a chore gets its slot

Each of a plan's spacings has its own windows. Close windows suit a chore that must start soon, and distant ones have room for a long chore. A chore *fits* a spacing if all of these are true:

- Its allowance is at least the spacing less one tick, so that every run can wait for a window.
- Its period is at least the spacing.
- Before the next window opens, there's a stretch of its whole length in which none of its nodes has another slot of that spacing.

In the file's order, each chore that doesn't share a leader's windows takes the earliest free slot at the largest spacing that it fits. It uses every nth window there, for the largest n that its allowance and its period permit. If it fits no spacing, it keeps its own schedule, and the report gives the reason why it doesn't fit the smallest. A chore that's listed earlier has first claim on a full window, so **list the costliest chores first.**

### Leaders

Chores on different nodes cost the job least when they interrupt it together, but each skips as many windows as it can. Use `with` to have one *join* another:

    chore flush period 1_000_000 length 400 allowance 300_000 on 0-2047
    chore scrub period 1_000_000 length 400 allowance 500_000 on 2048-4095 with flush

Under each plan, scrub then takes flush's spacing and uses the very windows that flush uses, at the earliest ticks that are free on its own nodes. The two needn't share a node, and a leader may have a leader itself. Under a given plan, `with` never moves the leader or any other earlier chore, but it may change which plan the search chooses. The schedule of a chore that joined ends with its leader's name:

    slot at +0, every 300,000, with flush

A chore *can join* if its leader is gathered, if the window has room for it, and if the leader's "every" is no more than its period and no more than its allowance plus one tick. Otherwise it's placed as if it had no `with`, and its schedule has no such ending. So **make the chore with the shorter "every" the leader.**

## Choosing the spacings

Unless you give the spacings, `lineup` searches for them. A chore suggests at most one spacing, from its allowance and its period, and none that's shorter than its own length. `lineup` simulates each suggested spacing, and also no windows, and takes the fastest. If that has windows, it then adds whichever of the other suggested spacings gains most, until none gains anything or the plan has four. The report lists the plans in the order tried, and marks the one that's chosen.

To give them yourself, use `--spacing` with one to four different numbers from 1 to 10^18, joined by `+` in any order. They may have underscores, but not commas. Anything else is a bad option, and so is a second `--spacing`.

    tmp/lineup examples/plasma.txt --spacing 2_000+10_000

## Reading the report

The report shows only the longest delays on a long chain. `--chain` lists every delay in full, and `--nodes` lists each node's ticks.

    tmp/lineup examples/line.txt --spacing 30 --chain --nodes

Each spacing that holds a slot has an "A window of" line, smallest spacing first, which says how far into the window its slots reach. If there are two or more such lines, each gathered chore's schedule names its spacing.

Only chores on the chain are blamed, and their ticks add up to the delay. Removing one may gain less than its share, since another chain can take over.

A pending run counts as time recovered. That flatters a job that's shorter than an allowance, and the summary gives no warning.

A report rests on one draw of the phases and clock errors, though it doesn't say so. On few nodes that draw can decide the answer, however long the job, so **try other seeds.**

## Input and exit codes

The file `-` is standard input. The exit code is 1 for an invalid scenario, 2 for a bad option or an unreadable file, 3 for lost output, and 102 if memory runs out. A closed pipe ends the program quietly with 141.

## Time and memory

examples/plasma.txt takes 6 seconds and 110 MB on four cores. With 64,000 nodes it takes 200 seconds and 1.5 GB, or 70 seconds with one spacing given. The time grows with nodes times waits, the chores' runs and the plans tried, and not with the number of ticks. Each run of a chore costs more time on a node that has many chores. The chain takes memory for each wait and each delay: ten million of each need 800 MB.

Setting up each plan also takes time for nodes times `chore` and `clock` lines, so 64,000 `clock` lines add some 4 seconds. It takes time for chores squared too, once for the plan and again on each node for that node's chores. On 256 nodes, 16,000 chores of up to 32 nodes each take some 2.5 seconds, and 4,000 that run everywhere take 7.

## What's proved

The simulator jumps between events. It's proved to give the same job time, and the same ticks for each node, as going one tick at a time (src/timeline.stet), on a cluster and a job of any size and under any plan. These rules are proved too:

1. No run of a chore starts before it's due or beyond its allowance. None is skipped: a node does no work until every run that should have started has had its whole length. An allowance limits only the start, so a run may end late if it overlaps another, or still be pending when the job ends.
2. A chore is gathered if and only if it fits one of the plan's spacings. Unless it joins a leader, it gets the earliest free slot at the largest spacing that it fits. By a node's own clock, each slot lies inside a window of the reported width, and overlaps no other slot of that spacing on that node. A chore that isn't gathered starts exactly when it's due, and the reason given is true of the smallest spacing.
3. Each node's work is exactly the job's, its chores are exactly the ticks that they took, and the rest of the job's time is waiting.
4. A node passes a wait on the very tick that the last of its required neighbors arrives, and from then on only chores keep it from its work.
5. The delays on the chain add up to exactly the job's delay. The chain ends on a node that's last to finish, and at each wait it stays on its node or comes from a required neighbor whose arrival ended that wait. Which chore is blamed for each delay is only tested.
6. The time reported for each plan is the job's time under that plan, and no plan is listed twice. When the command chooses, the aligned job is no slower than the scattered one, or than any plan that it lists. A plan that it didn't try may be faster.
7. Giving the chosen plan's spacings to `--spacing` finds the same slots and the same results as the search did.
8. A chore joins its leader if and only if it can. It then has the leader's spacing and "every", and the earliest free slot there. A chore that doesn't join is placed by rule 2, in the room that earlier chores have left.
9. Under a given plan, a chore's slot, or its lack of one, depends only on its own line and earlier ones. So `with` can't move an earlier chore there. It can move or crowd out a later one, and if the command chooses the plan, `with` may change that choice and so move any chore.
10. In a scenario that's accepted, no `clock` line covers every node of an earlier one, and the check for this refuses no other line. Reading a line's nodes, and the line numbers in the message, are only tested.
11. The check for overload finds a node if and only if some node's chores take all of its time, and it finds such a node. Each chore's share of the time is rounded up to a multiple of 2^-64. Which of several nodes it finds, and that the scenario is then refused with that node's number, are only tested.

The proofs cover a simulation that finishes, and not one that's refused, panics or runs out of memory. Apart from rules 10 and 11, they don't cover reading the input or printing the report. So it's only tested that `on` picks the right nodes, that `with` finds the right chore, that a grid, torus or ring gives the right neighbors, and that the report shows and totals the right numbers.

## What's only tested

A second simulator, src/model.tests, is written from the documents and shares no code with the first. It lays out its own slots, goes tick by tick, traces its own chain and does its own search. They're compared on generated scenarios with drawn phases, clocks, leaders and plans, of up to 90 nodes for 6 steps, or 6 nodes for 120. That checks the timeline itself, and also:

- which chore and step each delay is blamed on, and which node the chain takes at a tie
- the counts of runs and of pending runs, and the longest postponement
- which plans are tried and in what order, which wins a tie, and when the search stops
- the printed rows of plans, windows, chores, nodes and delays, with their routes

Other tests cover:

- working out a grid's neighbors from its shape, for up to 4x4x4
- that drawn phases and clock errors are well spread, and the same under every plan
- reading `--spacing`, and refusing a bad one or a second one
- reading the scenario, refusing one that's overloaded or too long, and the rest of the report
- whole reports on small scenarios, including the one shown here and one that fixes what a seed draws
- that the built program's time grows no faster than about chores squared, from 4,000 to 16,000 of them, and that it reads 64,000 `clock` lines
- that finding an overloaded node among 16,000 chores takes less time than reading them, whether their ranges are the same, separate, nested or partly overlapping
- the delay that `with` saves in the built program on 4,096 nodes
- the sums in the built program's report on 8,000 nodes, and that giving its chosen spacings prints it again

It's checked at run time that no number overflows, and that no index is out of range.
