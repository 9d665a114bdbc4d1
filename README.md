# lineup

A parallel job waits for its slowest node at every step, so brief kernel chores on different nodes add up to long delays. `lineup` gathers those chores into windows that all nodes share. It simulates one small kernel for each node, with the chores *scattered* and then *aligned*, and reports the time recovered and which chores delayed the job.

    stet build -o tmp/lineup
    tmp/lineup examples/plasma.txt
    tmp/lineup examples/line.txt --spacing 30 --chain --nodes

`--spacing TICKS` sets how often a window opens. Without it, `lineup` simulates one spacing for each chore, and also no windows, and takes the fastest. `--chain` lists every delay in full, and `--nodes` lists each node's ticks. The file `-` is standard input. The exit code is 1 for an invalid scenario, 2 for a bad option or an unreadable file, and 3 for lost output.

## The scenario

    nodes 4096
    steps 10_000
    work 700 wait torus 16x16x16  # each step does these in order
    work 300 wait all
    chore flush period 1_000_000 length 400 allowance 500_000
    clock within 10

Times are whole ticks, in any unit that you like. Nodes are numbered from 0. `nodes` comes first, and `steps` and at least one `work` line are required.

| Line | Meaning |
|-|-|
| `work T wait PATTERN` | Each node works for T ticks, and then waits. |
| `chore NAME period T length T allowance T [phase T] [on A-B]` | A chore, which may start up to its allowance after it's due. It's due when the node's clock shows its phase plus a multiple of its period. With no `phase`, each node draws its own. |
| `clock ahead T [on A-B]`, or `behind T` | These nodes' clocks are wrong by T. A later line replaces an earlier one. |
| `clock within T [on A-B]` | Each of these nodes draws an error from -T to T. |
| `seed N` | Changes what's drawn. It's 0 unless you give it. |

`on` takes a range or one node, and without it a line covers all nodes.

| Pattern | A node waits for |
|-|-|
| `all`, `none` | every other node, or no other |
| `groups 16` | the others in its block of 16 |
| `grid 16x16` | the next node each way along every axis. Numbers run along the first axis. |
| `torus 8x8x4`, `ring` | the same, wrapping around at the edges |
| `links 2:0,1 3:2` | just those listed: here 2 waits for 0 and 1, and 3 for 2 |

## The report

This is part of the report on examples/plasma.txt:

    Simulated 10,000 steps on 4,096 nodes.
    Recovered 5,181,960 ticks: 33.0% of the job's time, and 91.2% of its delay.

    A window of 3,045 ticks opens every 10,000.
    Chore      allowance  most used       runs  pending  schedule
    timer              0          0  4,302,079        0  its own: can't wait for a window
    balance       10,000      9,998    860,160      254  slot at +0, every 10,000
    reclaim       50,000     49,996    172,034       52  slot at +25, every 50,000
    heartbeat      2,000          0     43,009        0  its own: can't wait for a window
    flush        500,000    499,982     42,984       13  slot at +145, every 500,000
    monitor    1,000,000    996,183        512       25  slot at +545, every 1,000,000

    Delay caused by  scattered  aligned
    flush            3,693,927    8,400
    monitor          1,795,780   25,000
    reclaim            105,790   25,304
    balance             58,175   22,381
    timer               23,940   29,897
    heartbeat            7,478  392,148

    The scattered job's chain has 19,609 delays. The longest:
    Step  chore    ticks  its node > the nodes that waited in turn
      27  monitor  2,500  183 > 4023
      51  monitor  2,500  239 > 223 > 520
      69  monitor  2,500  118 > 102 > 1613
     117  monitor  2,500  195 > 1562
     154  monitor  2,500  68

The job's *delay* is its time beyond what it would take with no chores. Its *chain* leads back from the last node to finish, through the neighbor that ended each wait. Only chores on that chain are blamed, and their ticks add up to the delay. Removing one may gain less than its share, since another chain can take over. *Most used* is a chore's longest postponement, and *pending* counts runs that were postponed past the job's end.

That example takes 3 seconds and 110 MB on four cores. With 64,000 nodes it takes 85 seconds and 1.5 GB. The time grows with nodes times waits, the chores' runs and the spacings tried, and not with the number of ticks.

## What's proved

- No chore's timer is set before it's due or beyond its allowance, and no kernel's time passes a timer's start. An allowance limits the start alone: chores that overlap share the processor, and so end later.
- A chore that isn't gathered starts exactly when it's due, and one is gathered only if it can wait for its slot.
- Each node's work, chores and waiting add up to exactly the job's time.
- No node passes a wait before its required neighbors arrive. Working out the neighbors from a grid's shape is only tested.
- The spacing that's chosen is the fastest of those tried, and having no windows is one of them.

## What's only tested

- On generated small clusters, a plain simulator that goes tick by tick gives the same job time, the same ticks for each node and the same start for every run. That covers giving each node its timers, skipping no run, and keeping no node at a wait too long.
- The blame adds up to the delay, and the chain is right on cases worked by hand.
- Laying out slots, reading the scenario and writing the report.

It's checked at run time that no chore started during work that a kernel slept through, and that no number overflows.
