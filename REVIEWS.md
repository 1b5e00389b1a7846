# Reviews

## 2027-01-07, of b0de565
One bug, which costs time. No wrong answer, panic or leak was found.

### Bug: on a fair set, one sleeper that wants an empty room makes a crowd of identical lists take minutes
**Input.** Make a fair set [0, 0, 0]. Counters 0 and 1 are two kinds of part, and counter 2 counts the people in a room.
1. One task wants the room to itself: `[Op.subtract(0), Op.subtract(1), Op.wait_for_zero(2), Op.add(2)]`. It sleeps.
2. 30,000 tasks will share the room, and each submits the same list: `[Op.subtract(0), Op.subtract(1), Op.add(2)]`. They sleep.
3. A supplier submits `[Op.add(1, 2)]`. Then it submits `[Op.add(0, 4)]` and `[Op.add(1, 4)]` in turn, and collects the wakeups, until all are awake. Each of those calls wakes two, and the task of step 1 goes first.

**The right answer** is a few microseconds a call, and well under a second in all. Rule 6 in NOTES.md keeps a simple operation quick apart from the slow case, and README.md says that the slow case takes thousands of lists that all need *different* things, while "lists that need the same things wait together and move as one". After the first wakeup, every sleeper here has the very same list.

**What it did.** It woke the right tasks in the right order, but took three minutes. Each call's time grows with the crowd, long after the task of step 1 has gone.

| Step 3 | 10,000 asleep | 30,000 | 100,000, first 200 calls |
|-|-:|-:|-:|
| As above | 14 s | 177 s | 17 s |
| Without step 1's `wait_for_zero` | 10 ms | 32 ms | 34 ms |
| With `Op.add(2, 2)` in step 1 | not run | 37 ms | 48 ms |
| As above, on an ordinary set | not run | 1 ms | under 1 ms |

### For the owner to decide
README.md or NOTES.md names each of these, and each happened when tried.
- **On a fair set, `take_up_to` can return 0 from a counter that isn't empty.** With [10] and a sleeper that needs 11, taking up to 64 got 0, where the ticket's rule 1 says 10. A consumer that stops at 0 leaves items behind. This is the open question in NOTES.md.
- **An id from another facility isn't refused.** `kill` with the first task of one facility ended the first task of another, without warning.
- **A task that dies before its wakeup is collected has still taken what it waited for.** On [0], a task slept on "subtract 1" without undo, another added 1, and the first was killed. The set was [0] and there was no wakeup, so the scheduler is never told that the item went.
- **A fair set can deadlock where an ordinary one wouldn't.** On [1, 1], A took counter 0, B asked for both, and A asked for counter 1. Both slept, with counter 1 free.

### What else was tried
- 21 million random calls from a program that imports the package, against a new model written from README.md and NOTES.md. They mixed both kinds of set, every call and every refusal, amounts of 0, around 32,768 and up to the largest Int, counters around 16,384, and empty sets and lists. Every answer agreed.
- 12,000 random loads, each with 10,000 sleepers of up to four kinds, timed through takes, additions, cancels and deaths. None was slow.
- A list over a million counters, removing a set with a million sleepers, and making and removing 3 million sets while a task holds adjustments, each on both kinds of set. The longest took 3 s, and the removed sets didn't use up memory.
- 70 million spawns and deaths, which retire an index. No old id came back to life.
- README.md's three examples, the demo and the four programs in test/, which print what they should. The times are about as README.md gives them.
