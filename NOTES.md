# Notes

## Open questions
None.

## Rules that must always hold
1. Under any plan, no chore starts before it's due, is postponed beyond its allowance, or is skipped.
2. A chore keeps its own schedule if it fits none of the plan's spacings, and only then.
3. Each node's elapsed ticks divide exactly into work, chores and waiting.
4. No node passes a wait before its required neighbors arrive, and none is kept there longer.
5. The ticks blamed on chores add up to exactly the job's delay.
6. The plan that the command chooses is no slower than any that it lists, so its windows never make the job slower.
7. Giving the chosen plan's spacings to `--spacing`, in any order, prints the same report without the table of spacings.
8. A chore that's shown with its leader has its slot in exactly the windows that the leader's slot is in.
9. Under a given plan, `with` never moves the leader, or any chore on an earlier line.
10. In a scenario that's accepted, no `clock` line covers every node of an earlier one, and a scenario with no such pair is never refused for that.
11. A scenario is refused for overload exactly when its chores take all of some node's time, with each share rounded up to a multiple of 2^-64, and the node that's named is such a node.

## Other rules
README.md gives most of the rules, and these are the rest.

### Slots
- A plan's spacings needn't divide each other. Slots at different spacings may overlap, and so may those of chores with no node in common.
- A slot isn't moved to make room, and no other order of the chores is tried, however much a chore that's left out delays the job. The report doesn't say when the order has cost time.
- A chore that can join its leader does, even if it fits a larger spacing, the job is slower for it, or the leader couldn't join its own. The report doesn't say why a chore couldn't join, or when a `with` has no effect or does harm.

### The search
- The spacing that a chore suggests is the smaller of its allowance and its period, or its period if the allowance is one tick short of that. That's so even if it has a leader.
- The search tries no windows first, and each round tries its spacings in rising order. A tie goes to the plan that was tried earlier. The report lists each plan's spacings in rising order.

### The simulation
- The job starts at tick 0 on all nodes, with no chore running or owed. It ends when the last node finishes its work, and the others count as waiting until then.
- Chores that overlap on a node each start on their own tick and share the processor, which holds up the node for the sum of their lengths. They're blamed as if they ran in the order that they started.
- A node that has reached a wait counts as arrived, even while it runs a chore. That time counts as chores, and not as waiting, and only what's left of the chore when the wait ends can be blamed. Messages take no time.
- Where nodes arrive together, the chain stays on its node, or else takes the lowest number.
- A node draws its phases in the file's order, so adding, removing or moving a chore may change the phases of others.

### Refusals
- On a `chore` line, `phase`, `on` and `with` come in that order, once each. The refusal says so if the first leftover word is one of them. A `with` that names no earlier chore is refused too.
- A `clock` line that has a mistake of its own, such as a leftover word, is refused for that, and not for replacing an earlier line.
- A refusal for overload names the first node of the earliest chore whose range begins on an overloaded node.
- A scenario is refused if the job would pass 10^18 ticks under any plan that's tried, even if it would end in time with no windows. `--spacing` is the way around that. That limit and the one of 2^32 - 1 nodes come from how the numbers are stored.
- No scenario is refused for its size, so one with too many nodes or steps runs out of memory.
