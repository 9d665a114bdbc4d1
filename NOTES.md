# Notes

## Open questions
- **What happens when two chores overlap on one node?** If one had to queue, two chores with no allowance could not both be on time. So each starts on its own tick and they share the processor, which holds up the node for the sum of their lengths. An allowance limits when a chore starts, and not when it ends.
- **Is a clock error an offset or a drift?** It's taken as a fixed offset, such as time synchronization leaves behind. A kernel doesn't know its error, so it opens its windows early or late by that much.
- **Does a whole chore fit a window, or each run of it?** The whole chore. It's gathered only if every run would fit, whenever it fell due.

## Rules that must always hold
1. No chore starts before it's due, is postponed beyond its allowance, or is skipped.
2. A chore that can't fit a shared window keeps its own schedule.
3. Each node's elapsed ticks divide exactly into work, chores and waiting.
4. No node passes a wait before its required neighbors arrive, and none is kept there longer.
5. The ticks blamed on chores add up to exactly the job's delay.
6. Windows that the command chooses never make the job slower.
