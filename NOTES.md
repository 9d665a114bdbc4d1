# Notes

## Open questions
None.

## Rules that must always hold
1. Under any plan, no chore starts before it's due, is postponed beyond its allowance, or is skipped.
2. A chore keeps its own schedule if it fits none of the plan's spacings, and only then.
3. Each node's elapsed ticks divide exactly into work, chores and waiting.
4. No node passes a wait before its required neighbors arrive, and none is kept there longer.
5. The ticks blamed on chores add up to exactly the job's delay.
6. The plan that the command chooses is no slower than any that it lists, so its windows never make the job slower.
7. Giving the chosen plan's spacings to `--spacing`, in any order, prints the same report without the table of spacings.
8. A chore that's shown with its leader has its slot in exactly the windows that the leader's slot is in.
9. Under a given plan, `with` never moves the leader, or any chore on an earlier line.
10. A scenario with no `with` is placed and reported just as if `with` didn't exist.
11. In a scenario that's accepted, no `clock` line covers every node of an earlier one, and a scenario with no such pair is never refused for that.

## Other rules
- A plan has up to four spacings, which needn't divide each other. Each has its own windows, which open when a node's clock shows a multiple of it.
- A chore fits a spacing if its allowance is at least the spacing less one tick, its period is at least the spacing, and its nodes are all free of that spacing's other slots for its whole length, before the next window opens. So the whole chore is gathered or not, and never just some of its runs.
- In the file's order, each chore joins its leader if it can, or else goes to the largest spacing that it fits. One that fits none is given the smallest spacing's reason, and the report doesn't say why it couldn't join.
- On a `chore` line, `phase`, `on` and `with` come in that order, once each. The refusal says so if the first leftover word is one of them.
- `with NAME` names a chore on an earlier line, which may have a leader too. Any other name, or none, makes the scenario invalid.
- A chore can join if its leader is gathered, it fits the leader's spacing, its allowance is at least the leader's "every" less one tick, and its period is at least that "every". The two needn't share a node.
- A chore that can't join, as when the leader's windows are too far apart for it, is placed as if it had no `with`. The report doesn't say when a `with` has no effect, or does harm.
- A chore that joins takes the spacing and the "every" that its leader was given, whether or not that leader joined its own. It does so even if it fits a larger spacing, or the job is slower for it. Its schedule then ends in `, with NAME`.
- Each slot takes the earliest ticks that are free on all of its nodes, even between other slots, so chores with no node in common may use the same ticks. Slots at different spacings may overlap.
- When a window is full, the chore that's listed later gives way, however much it delays the job. Slots aren't moved to make room, and no other order is tried. The report doesn't say when the order has cost time.
- A gathered chore that hasn't joined a leader uses every nth window of its spacing, for the largest n that its allowance and its period permit. Postponing a run doesn't move the next one's due time.
- Chores that overlap on a node each start on their own tick and share the processor, which holds up the node for the sum of their lengths. An allowance limits when a chore starts, and not when it ends.
- A clock error is a fixed offset, and not a drift. A kernel doesn't know its error, so it opens its windows early or late by that much.
- A `clock` line that has a mistake of its own, such as a leftover word, is refused for that, and not for replacing an earlier line.
- The spacing that a chore suggests is the smaller of its allowance and its period, or its period if the allowance is one tick short of that. That's so even if it has a leader. If that spacing is shorter than the chore's own length, it suggests none. Other spacings aren't tried, and may be better.
- The search begins with no windows and each suggested spacing alone. A tie goes to no windows, and then to the closer spacing. If no windows wins, it stops.
- Each later round tries the best plan with one more suggested spacing, in rising order. The round's fastest becomes the best only if it's strictly faster, and a tie within the round goes to the smaller added spacing. The search stops when a round gains nothing, nothing is left to add, or the best plan has four spacings.
- `--spacing` takes one to four different spacings from 1 to 10^18, joined by `+`, in any order and with any underscores. Anything else is a bad option, including `+30`, whose first part is empty.
- The table of spacings lists every plan in the order tried, by its spacings in rising order, and marks exactly one as chosen.
- The report has a line for each spacing that holds a slot, smallest first, with the width of that spacing's slots. Only if there are two or more does a gathered chore's schedule name its spacing.
- The job starts at tick 0 on all nodes, with no chore running or owed. It ends when the last node finishes its work, and the others count as waiting until then.
- A run that's postponed past the job's end counts as time recovered, and is listed as pending. That flatters a job that's shorter than an allowance, and the summary gives no warning.
- A node that has reached a wait counts as arrived, even while it runs a chore. Messages take no time.
- A chore that runs during a wait counts as chores, and not as waiting. Only what's left of it when the wait ends can be blamed, and overlapping chores are blamed as if they ran in the order that they started.
- Where nodes arrive together, the chain stays on its node, or else takes the lowest number.
- A report rests on one draw of phases and clocks, and doesn't say so.
- A node draws its phases in the file's order, so adding, removing or moving a chore may change the phases of others.
- A scenario is refused if its chores take all of some node's time, with each share rounded up to a multiple of 2^-64, or if the job would pass 10^18 ticks under any plan that's tried, even if it would end in time with no windows. `--spacing` is the way around that. That limit and the one of 2^32 - 1 nodes come from how the numbers are stored.
- No scenario is refused for its size, so one with too many nodes or steps runs out of memory.
