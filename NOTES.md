# Notes

## Open questions about the spec
- **Is the slow case acceptable?** The spec wants simple operations to stay quick, and in the case that README.md describes, one takes 3 ms with 10,000 sleepers, and a cascade can take 30 s. We accept that, since each queue waits for just one need. An index for exact values, or for a pair of counters, would cure those forms of it, but would slow every change and wouldn't cure them all.
- **Should an id from another facility be refused?** It isn't, so `kill` may end an unrelated task. Refusing it would take a name for each facility, from the caller or from a port, and larger ids.
- **Should removing a set free its adjustments' memory at once?** It doesn't, so thousands of living tasks that each held a thousand counters of a removed set keep about 50 KB each. Freeing it would take a list in each set of who has adjustments for it, or a sweep of the tasks' logs when a set is removed.
- **May a new list overtake sleepers?** The spec only orders the waiting lists that can proceed. So a new list that can proceed does so at once, and a sleeper that needs a lot can be passed for ever by tasks that need little.
- **Does the order within a list matter?** We take it that it does, as in System V. Each operation sees what the earlier ones would leave, so "wait for zero, then add 1" is a lock, and "subtract 1, then add 1" waits for the counter to reach 1.
- **Which adjustments are recorded?** Only those of operations that ask for undo. Otherwise a producer's death would take back the items that it had made.
- **Is a task that waits for zero sure to see every zero?** No. The oldest list goes first, and if it raises the counter again, a younger one that waits for zero sleeps on.
- **What are "turns in order" in the load that we tune on?** We take them to come from a queue of the tasks that are awake, so a sleeper gets no turn, and its being passed over isn't counted toward cancels or deaths.

## Rules that must always hold
1. My list takes effect completely, or leaves every counter unchanged.
2. No counter goes below zero.
3. I'm never left asleep when my whole list could proceed.
4. Among the waiting lists that can proceed, the oldest goes first.
5. When my task dies, its recorded adjustments are applied exactly once, stopping at zero, and a list that it was waiting on never takes effect.
6. A simple operation stays quick when thousands of tasks are asleep, apart from the slow case that README.md describes.

## Other rules
- A list's age counts from when it was submitted, across all sets. A task that cancels and submits again goes to the back.
- Nobody sees the values in the middle of a list, or between one dead task's adjustments.
- A task's adjustments for a counter are netted first, and only the result stops at zero.
- An empty list, and an addition or subtraction of 0, proceed at once. A negative amount or starting value is the caller's bug, and panics.
- A list that could never proceed, such as "add 1, then wait for zero", sleeps like any other.
- A counter has no maximum that a program could reach.
- Wakeups come in the order that the waits ended. A task that dies before its wakeup is collected gets none, though its list has taken effect.
- Removing a set forgets the adjustments for it.
- A call that has several faults is refused for its task first, then its set, and then its first missing counter.
