# Notes

## Open questions
- **What happens when two chores overlap on one node?** If one had to queue, two chores with no allowance could not both be on time. So each starts on its own tick and they share the processor, which holds up the node for the sum of their lengths. An allowance limits when a chore starts, and not when it ends.
- **Is a clock error an offset or a drift?** It's taken as a fixed offset, such as time synchronization leaves behind. A kernel doesn't know its error, so it opens its windows early or late by that much.
- **Does a whole chore fit a window, or each run of it?** The whole chore. It's gathered only if every run would fit, whenever it fell due.
- **Which chore should give way when a window is full?** The one that's listed later, however much it delays the job. Slots aren't moved to make room either, so a chore may have "no room" in one order and fit in another. The alternative is to simulate several orders.
- **Does a run that's postponed past the job's end count as time recovered?** It does, since the job ends sooner, and the report lists it as pending. That flatters a job that's shorter than an allowance: in examples/plasma.txt cut to 100 steps, flush never runs. The alternative is to start the job with such runs already owed.
- **Should a spacing that passes 10^18 ticks be skipped?** The whole scenario is refused, even if it would end in time with no windows, and `--spacing` is the way around that. The alternative is to list that spacing as too long.
- **Is there a largest scenario?** None is refused for its size, so one with too many nodes or steps runs out of memory. A limit would need a number from the owner.

## Rules that must always hold
1. No chore starts before it's due, is postponed beyond its allowance, or is skipped.
2. A chore that can't fit a shared window keeps its own schedule.
3. Each node's elapsed ticks divide exactly into work, chores and waiting.
4. No node passes a wait before its required neighbors arrive, and none is kept there longer.
5. The ticks blamed on chores add up to exactly the job's delay.
6. Windows that the command chooses never make the job slower.

## Other rules
- A chore fits if its allowance is at least the spacing less one tick, its period is at least the spacing, and its nodes are all free of other slots for its whole length, before the next window opens.
- Slots are given out in the file's order. Each takes the earliest ticks that are free on all of its nodes, even between other slots, so chores with no node in common may use the same ticks.
- A gathered chore uses every nth window, for the largest n that its allowance and its period permit. Postponing a run doesn't move the next one's due time.
- The spacing that a chore suggests is the smaller of its allowance and its period, or its period if the allowance is one tick short of that. Other spacings aren't tried, and may be better. A tie goes to no windows, and then to the closer spacing.
- The job starts at tick 0 on all nodes, with no chore running or owed. It ends when the last node finishes its work, and the others count as waiting until then.
- A node that has reached a wait counts as arrived, even while it runs a chore. Messages take no time.
- A chore that runs during a wait counts as chores, and not as waiting. Only what's left of it when the wait ends can be blamed, and overlapping chores are blamed as if they ran in the order that they started.
- Where nodes arrive together, the chain stays on its node, or else takes the lowest number.
- A node draws its phases in the file's order, so adding, removing or moving a chore may change the phases of others.
- A scenario is refused if its chores take all of some node's time, with each share rounded up to a multiple of 2^-64, or if the job would pass 10^18 ticks under any spacing that's tried. That limit and the one of 2^32 - 1 nodes come from how the numbers are stored.
