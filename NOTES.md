# Notes

## Open questions about the spec
None.

## Rules that must always hold
1. My list takes effect completely, or leaves every counter unchanged.
2. No counter goes below zero.
3. On either kind of set, I'm never left asleep when my list can proceed. On a fair set, a list can proceed exactly when the counters allow it and it sets back no older sleeper of that set.
4. Among the waiting lists that can proceed, the oldest goes first, across both kinds of set.
5. When my task dies, its recorded adjustments are applied exactly once, stopping at zero, even if they set a sleeper back. A list that it was waiting on never takes effect.
6. A simple operation stays quick when thousands of tasks are asleep, apart from the slow case that README.md describes. On a fair set, that includes passing a lock on, passing a pool on among sleepers that each want their own amount, and a take and release that sets nobody back. Outside that case a crowd is served quickly, whatever other waits have come and gone. Each sleeper may pay a one-off cost, in any call, but not one at every turn, or each time that someone starts or stops waiting.
7. While I'm asleep on a fair set with a list that some values would let through, no younger list ever sets me back. What `take_up_to` takes counts as such a list.
8. The number that `take_up_to` tells me is exactly what my call took, and never more than my limit.
9. `take_up_to` never puts my task to sleep.

## Other rules
- On an ordinary set, a new list that can proceed does so at once, so a sleeper that needs a lot can be passed for ever by tasks that need little.
- `take_up_to` takes the limit or all that the counter holds, whichever is less. On a fair set, it takes the most of that which sets nobody back, even if that's 0. That counts as a new list of one subtraction, and undo records the number taken. It's refused just as `try_submit` on that counter would be, even if it would take nothing.
- For the slow case, what a list needs on a fair set includes the room to set nobody back. So lists with the same needs count as different there if each would leave a different amount of a counter that an older sleeper needs, but only while such a sleeper is still asleep.
- The order within a list matters, as in System V. "Wait for zero, then add 1" is a lock, and "subtract 1, then add 1" waits for the counter to reach 1.
- Only operations that ask for undo are recorded, so a producer's death doesn't take back the items that it made.
- A task that waits for zero isn't sure to see every zero. If an older list raises the counter again, it sleeps on.
- A list's age counts from when it was submitted, across all sets. A task that cancels and submits again goes to the back.
- Nobody sees the values in the middle of a list, or between one dead task's adjustments. Nor does anyone proceed between a dead task's wait being dropped and its adjustments.
- A task's adjustments for a counter are netted first, and only the result stops at zero.
- An empty list, and an addition or subtraction of 0, proceed at once. A negative amount, limit or starting value is the caller's bug, and panics.
- An id from another facility is the caller's bug too. It isn't refused, so `kill` with one may end an unrelated task.
- A list that could never proceed, such as "add 1, then wait for zero", sleeps like any other. On a fair set it holds nobody up, on any of its counters.
- A counter has no maximum that a program could reach.
- Wakeups come in the order that the waits ended. A task that dies before its wakeup is collected gets none, though its list has taken effect.
- Removing a set forgets the adjustments for it, though their memory needn't be freed at once. It applies none of its sleepers' lists, even one that only an older sleeper was holding up.
- A call that has several faults is refused for its task first, then its set, and then its first missing counter.
- In the load that we tune on, turns come from a queue of the tasks that are awake. A sleeper gets no turn, and its being passed over isn't counted toward cancels or deaths.
