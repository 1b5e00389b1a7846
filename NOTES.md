# Notes

## Open questions about the spec
None.

## Rules that must always hold
1. My list takes effect completely, or leaves every counter unchanged.
2. No counter goes below zero.
3. I'm never left asleep when my list can proceed, and among the waiting lists that can, the oldest goes first, across both kinds of set. On a fair set, a list can proceed exactly when the counters allow it and it sets back no older sleeper of that set.
4. When my task dies, its recorded adjustments are applied exactly once, stopping at zero, even if they set a sleeper back. A list that it was waiting on never takes effect.
5. A simple operation stays quick when thousands of tasks are asleep, apart from the slow case that README.md describes. On a fair set, that includes passing a lock on, passing a pool on among sleepers that each want their own amount, and a take and release that sets nobody back. Outside that case a crowd is served quickly, whatever other waits have come and gone. Each sleeper may pay a one-off cost, in any call, but not one at every turn, or each time that someone starts or stops waiting.
6. While I'm asleep on a fair set with a list that some values would let through, no younger list ever sets me back. What `take_up_to` takes counts as such a list.
7. `take_up_to` never puts my task to sleep. The number that it tells me is exactly what my call took, and never more than my limit.

## Other rules
- A task that waits for zero isn't sure to see every zero. If an older list raises the counter again, it sleeps on.
- Nobody sees the values in the middle of a list or of a death. A death drops the task's wait, nets its adjustments for each counter, and stops only that result at zero, all before anyone proceeds.
- An empty list, and an addition or subtraction of 0, proceed at once.
- A list that could never proceed, such as "add 1, then wait for zero", isn't refused, and sleeps like any other.
- A counter has no maximum that a program could reach. A negative starting value is the caller's bug, and panics.
- Removing a set forgets the adjustments for it.
- A call that has several faults is refused for its task first, then its set, and then its first missing counter.
