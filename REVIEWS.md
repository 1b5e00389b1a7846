# Reviews

## 2027-01-07, of b0de565
One bug, which costs time. No wrong answer, panic or leak was found.

### Bug: on a fair set, one sleeper that wants an empty room makes a crowd of identical lists take minutes
**Input.** Make a fair set [0, 0, 0]. Counters 0 and 1 are two kinds of part, and counter 2 counts the people in a room.
1. One task wants the room to itself: `[Op.subtract(0), Op.subtract(1), Op.wait_for_zero(2), Op.add(2)]`. It sleeps.
2. 30,000 tasks will share the room, and each submits the same list: `[Op.subtract(0), Op.subtract(1), Op.add(2)]`. They sleep.
3. A supplier submits `[Op.add(1, 2)]`. Then it submits `[Op.add(0, 4)]` and `[Op.add(1, 4)]` in turn, and collects the wakeups, until all are awake. Each of those calls wakes two, and the task of step 1 goes first.

**The right answer** is a few microseconds a call, and well under a second in all. Rule 6 in NOTES.md keeps a simple operation quick apart from the slow case, and README.md says that the slow case takes thousands of lists that all need *different* things, while "lists that need the same things wait together and move as one". After the first wakeup, every sleeper here has the very same list.

**What it did.** It woke the right tasks in the right order, but took three minutes. Each call's time grows with the crowd, long after the task of step 1 has gone.

| Step 3 | 10,000 asleep | 30,000 | 100,000, first 200 calls |
|-|-:|-:|-:|
| As above | 14 s | 177 s | 17 s |
| Without step 1's `wait_for_zero` | 10 ms | 32 ms | 34 ms |
| With `Op.add(2, 2)` in step 1 | not run | 37 ms | 48 ms |
| As above, on an ordinary set | not run | 1 ms | under 1 ms |

### For the owner to decide
README.md or NOTES.md names each of these, and each happened when tried.
- **On a fair set, `take_up_to` can return 0 from a counter that isn't empty.** With [10] and a sleeper that needs 11, taking up to 64 got 0, where the ticket's rule 1 says 10. A consumer that stops at 0 leaves items behind. This is the open question in NOTES.md.
- **An id from another facility isn't refused.** `kill` with the first task of one facility ended the first task of another, without warning.
- **A task that dies before its wakeup is collected has still taken what it waited for.** On [0], a task slept on "subtract 1" without undo, another added 1, and the first was killed. The set was [0] and there was no wakeup, so the scheduler is never told that the item went.
- **A fair set can deadlock where an ordinary one wouldn't.** On [1, 1], A took counter 0, B asked for both, and A asked for counter 1. Both slept, with counter 1 free.

### What else was tried
- 21 million random calls from a program that imports the package, against a new model written from README.md and NOTES.md. They mixed both kinds of set, every call and every refusal, amounts of 0, around 32,768 and up to the largest Int, counters around 16,384, and empty sets and lists. Every answer agreed.
- 12,000 random loads, each with 10,000 sleepers of up to four kinds, timed through takes, additions, cancels and deaths. None was slow.
- A list over a million counters, removing a set with a million sleepers, and making and removing 3 million sets while a task holds adjustments, each on both kinds of set. The longest took 3 s, and the removed sets didn't use up memory.
- 70 million spawns and deaths, which retire an index. No old id came back to life.
- README.md's three examples, the demo and the four programs in test/, which print what they should. The times are about as README.md gives them.

## 2027-01-07, second review, of 0f4fbb7
One more bug, which also costs time. No wrong answer, panic or leak was found. The code hasn't changed since the review above, so its bug is still open.

### Bug: on a fair set, a wait for zero slows a crowd long after that wait has ended
**Input.** Make a fair set [0, 0, 1]. Counters 0 and 1 are two kinds of part, and counter 2 counts the output that hasn't been shipped.
1. A supervisor submits `[Op.wait_for_zero(2)]`. It sleeps.
2. 30,000 workers each need one of each part, and make their own amount of output. Worker i, from 1, submits `[Op.subtract(0), Op.subtract(1), Op.add(2, i)]`. They sleep.
3. A supplier submits `[Op.subtract(2)]`. The supervisor wakes, and its wakeup is collected. From here on, no sleeper needs anything of counter 2.
4. The supplier submits `[Op.add(1, 2)]`. Then it submits `[Op.add(0, 4)]` and `[Op.add(1, 4)]` in turn, and collects the wakeups, until all are awake. Each of those calls wakes two.

**The right answer** is a few microseconds a call in step 4, and well under a second in all, by rule 6 in NOTES.md. The slow case takes lists that need *different* things. README.md and NOTES.md count what a list adds only if it's to "a counter that an older sleeper needs", and there's no such sleeper during step 4. Every list then needs just one of each part.

**What it did.** It woke the right tasks in the right order, but took nearly six minutes.

| Step 4 | 10,000 asleep | 30,000 | 100,000, first 200 calls |
|-|-:|-:|-:|
| As above | 46 s | 349 s | 43 s |
| With the supervisor's wait canceled just after step 2 | 46 s | not run | 44 s |
| With that wait canceled just before step 2 | 21 ms | 68 ms | 65 ms |
| With no supervisor | 20 ms | 73 ms | 62 ms |
| With every worker adding 7 | 16 ms | 75 ms | 92 ms |
| As above, on an ordinary set | 1 ms | 2 ms | 1 ms |

In the first three rows, step 4 starts with the same counters and the same sleepers. This isn't the first review's input again, since here the workers' lists differ, and the crowd is quick if they don't. So try a fix on both.

### For the owner to decide
Both follow from the rule for fair sets, and both happened when tried. Neither is under "Fairness has a price" in README.md.
- **Two sleepers that hold nothing can freeze a counter.** Run case 4 of "Take what's there, up to a limit" on a fair set: it's [3], B submits "wait for zero, add 10", and C subtracts 4. Taking up to 64 then got 0, and "add 1" and "subtract 3" both slept. Raising the counter sets B back and lowering it sets C back, so no list can move it until a wait is canceled or a task dies. On an ordinary set, the take wakes both.
- **Giving a lock back can put a task to sleep.** On a fair [1, 0], A took counter 0, and B slept on "wait for zero at 0, subtract 1 from 1". A's release, `[Op.add(0).with_undo()]`, returned `:asleep`, and A still held the lock. README.md's example of a fair set discards a release's answer, and `stet doc` says of `Op.add` that it "never has to wait".

### What else was tried
All of it was from a program that imports the package.
- Every call, timed with 200,000 counters, sets, tasks, held adjustments or sleepers, on both kinds of set, and with 20,000 in a development build. None took time in proportion to those.
- 4,000 random crowds of 6,000 tasks, each run twice: once with plain lists, and once with them shuffled, split, and padded with zeros and with additions that nobody waits on. Through takes, cancels, deaths and removal, both runs gave the same wakeups and batches, and none was slow.
- Making and removing 4.3 billion sets, which retires a set's index, with a fair set's sleepers spread across the run. The first set stayed removed, its adjustment didn't come back, and the sleepers woke in order.
- README.md's job queue. With eight sizes of memory, a job took 16 µs with 10,000 asleep and 21 µs with 100,000. With its own amount it took 700 and 6,200 µs, two to three times what README.md gives, on a busy machine.
- README.md's bytes for each sleeper, which are about right, and 5 million deaths of sleepers with ever new lists, which didn't use up memory.
- Negative amounts, limits and starting values, which panic, and negative counters, which are refused. Ids work as a Map's keys, a copy of a facility is independent, and a caller can't build an `Op` of its own.
