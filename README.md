# semset
This package is for programs that simulate or schedule tasks, where a task may need several things at once, such as a buffer, a channel and an empty room. It keeps sets of counters called semaphores. A task changes several of them in one indivisible step, and what it holds can be put back automatically when it dies.

A task submits a list of additions, subtractions and waits for zero on one set. The list takes effect completely, or the task sleeps until it can, and none of it takes effect meanwhile. No call blocks: the call that lets a sleeper proceed also applies its list, and your scheduler asks which tasks to resume.

## A first program
Make a program and add the package to it, where DIR is the path of this folder.

```sh
stet new studio tool empty
cd studio
stet add DIR local/semset
```

Put this in src/main.stet, and run it with `stet run src/main.stet`. It prints the three lines in its comments.

```stet
import local/semset { Facility, Op }

fn main() {
  var facility = Facility.new()
  set = facility.create_set([1, 1])  // Counter 0 is a buffer, and counter 1 is a channel.
  both = [Op.subtract(0).with_undo(), Op.subtract(1).with_undo()]

  ann = facility.spawn()
  bo = facility.spawn()
  Console.print("Ann: {facility.submit(ann, set, both)}")  // Ann: applied
  Console.print("Bo: {facility.submit(bo, set, both)}")  // Bo: asleep

  facility.kill(ann)  // What Ann held is put back, and Bo takes it.
  while facility.next_wakeup() is some(wakeup) {
    if wakeup.task == bo { Console.print("Bo: {wakeup.outcome}") }  // Bo: applied
  }
}
```

demo/main.stet is a longer program, with a small scheduler. Run it from this folder with `stet run demo/main.stet`.

## Calls
| Operation | What it does |
|-|-|
| `Op.add(counter, amount = 1)` | Adds to a counter. On a [fair set](#fair-sets), even this may have to wait. |
| `Op.subtract(counter, amount = 1)` | Subtracts, once the counter holds enough. |
| `Op.wait_for_zero(counter)` | Holds the list back until the counter is zero. |
| `op.with_undo()` | The same operation, reversed when the task dies. **Mark the release as well as the acquisition,** so that they cancel out. |

Each operation sees what the earlier ones in its list would leave.

| Method of `Facility` | What it does |
|-|-|
| `create_set(values)` | Makes an *ordinary* set, with counters numbered from 0. |
| `create_set(values, is_fair: true)` | Makes a [fair set](#fair-sets). |
| `remove_set(set)` | Removes it, and wakes its sleepers with `:set_removed`. |
| `spawn()` | Starts a task. |
| `kill(task)` | Ends a task, drops the list that it's waiting on, and applies its adjustments. |
| `submit(task, set, ops)` | Returns `:applied` or `:asleep`. |
| `try_submit(task, set, ops)` | Returns false in place of sleeping. |
| `take_up_to(task, set, counter, limit)` | Takes [what's there, up to a limit](#taking-a-batch), and returns how many it took. It never sleeps. |
| `next_wakeup()` | Returns the next task to resume, and how its wait ended. A task can't submit again until its wakeup has been collected. |
| `cancel_wait(task)` | Ends a wait, as for a timeout. Returns false if the task isn't asleep. On a fair set, it may wake others. |
| `values(set)`, `adjustment(task, set, counter)`, `is_alive(task)`, `is_asleep(task)` | Read the state. |

`task.index()` is a small number that no other living task has, so your scheduler can keep its records in a List and not a Map. A dead task's index is given to a later one, until 67 million have had it and it's retired. So let that List grow, even if the number of tasks is fixed.

A call that names a dead task, a removed set or a missing counter fails with a `Refusal`, and changes nothing. `is_alive` and `is_asleep` just return false. Use an id only with the facility that made it, since another may take it for one of its own.

## Taking a batch
`take_up_to` subtracts the limit or all that the counter holds, whichever is less, and returns that number, which may be 0.

```stet
import local/semset { Facility }

fn main() {
  var facility = Facility.new()
  queue = facility.create_set([100])
  consumer = facility.spawn()

  Console.print("{facility.take_up_to(consumer, queue, 0, 64)}")  // 64
  Console.print("{facility.take_up_to(consumer, queue, 0, 64, with_undo: true)}")  // 36
  Console.print("{facility.take_up_to(consumer, queue, 0, 64)}")  // 0
}
```

- What it takes counts as a new list of one subtraction. That may let sleepers proceed, so **collect wakeups afterward.** Their changes don't count in the number returned.
- `with_undo: true` records the number taken, and not the limit.
- **On a fair set, it leaves what the sleepers need.** It takes the most that sets nobody back, so 0 needn't mean that the counter is empty. If the counter holds 10, and a sleeper needs 4 of those and something else, it takes at most 6. If a sleeper needs 11, it takes none.
- It's refused just as `try_submit` on that counter would be, even if it would have taken nothing. A negative limit panics, like a negative amount.

## Fair sets
On an ordinary set, a new list goes as soon as the counters allow it, so a task that needs a lot can be passed for ever. On a fair set, a list also waits while it would set an older sleeper back.

```stet
import local/semset { Facility, Op }

fn main() {
  var facility = Facility.new()
  pool = facility.create_set([4], is_fair: true)
  (one_slot, all_slots) = ([Op.subtract(0).with_undo()], [Op.subtract(0, 4).with_undo()])

  (ann, writer, bo) = (facility.spawn(), facility.spawn(), facility.spawn())
  Console.print("Ann: {facility.submit(ann, pool, one_slot)}")  // Ann: applied
  Console.print("Writer: {facility.submit(writer, pool, all_slots)}")  // Writer: asleep

  // Three slots are free, but the writer needs them.
  Console.print("Bo: {facility.submit(bo, pool, one_slot)}")  // Bo: asleep

  // On a fair set, even a release can sleep, so look at its answer.
  match facility.submit(ann, pool, [Op.add(0).with_undo()]) {
    :applied => Console.print("Ann has given her slot back")  // This is printed.
    :asleep => Console.print("Ann keeps her slot until she's woken")
  }

  while facility.next_wakeup() is some(wakeup) {
    if wakeup.task == writer { Console.print("Writer: {wakeup.outcome}") }  // Writer: applied
  }
}
```

A list *needs* each counter to be at least some value, or exactly some value. "Subtract 2, add 1, subtract 3" needs at least 4, "subtract 2, wait for zero" needs exactly 2, and only adding needs nothing. A list *sets a sleeper back* if its total for a counter would lower it and leave it below what the sleeper needs, or raise it and leave it above the exact value that the sleeper needs.
- Each sleeper is taken alone, so their needs aren't added up. You can still take a spare buffer while older tasks wait for the channel.
- A sleeper is protected whether the counters hold it up or an older sleeper does. A list that no values could let through, such as "add 1, then wait for zero", holds nobody up.
- Protection ends when the list is applied, its wait is canceled or its task dies. Those that can then proceed do so within that call, so **collect wakeups after `cancel_wait` too.**
- A dead task's adjustments are never held up, even if they set a sleeper back.

**Fairness has a price.**
- **A task that holds one thing and asks for another may wait behind a sleeper that's waiting for it.** Say you hold lock A, and a sleeper needs both A and B. If you now ask for B, you wait although it's free, and neither of you wakes until a wait is canceled or a task dies. Ask for all that you need in one list.
- **Giving a lock back can put a task to sleep, with the lock still held.** An addition waits while it would raise a counter above an exact value that an older sleeper needs. Say you hold the lock at counter 0 of [0, 0], and a sleeper has "wait for zero at 0, subtract 1 from 1". Your release sleeps until that list is applied, its wait is canceled or its task dies. So treat a release's `:asleep` like any other.
- **Two sleepers that hold nothing can freeze a counter.** On [3], say a producer sleeps on "wait for zero, add 10", and a consumer on "subtract 4". Raising the counter sets the producer back, and lowering it sets the consumer back, so no list can move it, and `take_up_to` gets 0. To get it moving, cancel either wait or kill either task. To avoid it, have the consumer use `take_up_to`, which never sleeps, have the producer add without waiting for zero, or use an ordinary set.
- **A sleeper that asks for more than there will ever be holds others up until it's canceled.** One that asks for 5 from a pool of 4 stops every younger list that would lower the pool.
- A fair set is slower, and takes more memory, as the next section says. A queue of jobs that each want their own amounts of two things can be far slower.

## Speed
A crowd of sleepers hardly slows a call down, apart from the slow case below. These are rough times from test/crowds.stet.

| One round | Set | 100 asleep | 100,000 |
|-|-|-:|-:|
| Take and release, past sleepers that stay asleep | Ordinary | 22 ns | 22 ns |
| | Fair | 150 ns | 190 ns |
| Pass a lock to its oldest sleeper, and queue again | Ordinary | 20 ns | 20 ns |
| | Fair | 700 ns | 1,200 ns |
| The same, when each sleeper takes its own amount | Ordinary | 165 ns | 1,100 ns |
| | Fair | 850 ns | 1,800 ns |

On an ordinary set, a list is quickest if it's *short*: at most four operations, with amounts from 1 to 32,767, on counters below 16,384, and no subtraction or wait on a counter that it has already changed. `take_up_to` costs about as much as trying a list of one subtraction.

A counter takes 56 bytes, and a task 40. A sleeper on an ordinary set may take about 250 more, and up to 56 for each operation of a long list. On a fair set it takes about 750, and about 400 more for each further counter that it uses. A task's adjustments for a removed set keep their memory until the task dies or has recorded about as many again.

### The slow case
The slow case is thousands of lists that all need *different* things, and each have two needs that are met in turn but never together. They may need the same two counters, or wait for exact values of one counter that keeps jumping past them. With 10,000 such lists, each turn takes about 3 ms on an ordinary set and 12 ms on a fair one. If woken lists make the turns, they all add up in one call.

On a fair set, two lists also differ if they'd leave different amounts of a counter that an older sleeper needs, but only while that sleeper is still asleep. Once it has gone, a crowd of 100,000 takes about a second longer to serve in all, mostly in the first few turns.

**An everyday job queue meets the slow case.** Say each job on a fair set wants 1 to 32 of 256 cores, and its own amount of memory, up to an eighth of it. Hardly any two lists then need the same things, and the cores and the memory hold them up in turn. **It helps to round the amounts up to a few sizes,** since lists that need the same things wait together and move as one.

| One such job | 10,000 asleep | 100,000 |
|-|-:|-:|
| With its own amount of memory | 230 µs | 3,400 µs |
| With the memory rounded to eight sizes | under 50 µs | under 50 µs |

The same queue meets it on an ordinary set too, though less badly, and rounding helps there as well.

## What's proved
These rules are proved for both kinds of set, lists of any length and any number of sleepers. A sleeper is *protected* if its set is fair and some values would let its list through. A list *can proceed* if, taken in order, no operation would go below zero and each wait for zero finds a zero, and it sets back no older protected sleeper.
- **All or nothing.** Unless they're refused, `submit` and `try_submit` apply a list exactly when it can proceed. Each counter then changes by that list's total and the totals of the lists that the call wakes, and by nothing else. A list that sleeps or is turned down changes no counter.
- **Taking a batch.** Unless it's refused, `take_up_to` takes the most that a new list of one subtraction could, up to the limit, and returns exactly that number. On an ordinary set, that's the limit or all that the counter holds, whichever is less. On a fair set it may be less, even 0. The call does just what that list would, with undo if you asked for it, and never puts the task to sleep.
- **A sleeper's list** is applied whole, once, and only when it can proceed.
- **No younger list sets a protected sleeper back,** whether it's new or is woken. So after a call, each of the sleeper's needs is still met if it was, and otherwise is no further off. The exceptions are a dead task's adjustments, and a call that wakes this sleeper or an older one of its set.
- **Needs** are exactly what it takes for the counters to allow a list. A fair set's sleeper goes unprotected only if no values would meet them.
- **The oldest sleeper goes first.** Each list that's woken is the oldest that can proceed at that moment, across all sets. A list that goes to sleep is younger than all that are asleep.
- **Nobody is left asleep** whose list could proceed, after any call.
- **Adjustments.** A task's adjustment is the reverse of the operations with undo in its lists that have taken effect. `kill` adds it to each counter once, stopping at zero, before anyone wakes. A list that the task was asleep on is dropped.
- **Canceling** ends one task's wait. On an ordinary set it does nothing else, and on a fair one the counters change only by the lists that it wakes.
- **Removing a set** wakes just its sleepers, oldest first, and applies none of their lists.
- **Wakeups** are returned once each, with the right outcome, in the order that the waits ended. A task that dies first gets none, even if its list was applied.
- **Refusals.** A call that can be refused is refused exactly when it names a dead task, a removed set or a missing counter, or submits or takes for a task that's asleep or whose wakeup hasn't been collected. It then changes nothing.
- **Ids.** A dead task stays dead, a removed set stays removed, and a facility gives out no id twice. No two of its living tasks have the same index.
- **Operations.** `add`, `subtract` and `wait_for_zero` make what they say, without undo, and `with_undo` changes nothing but the mark.

## What's only tested
**That a call returns is only tested.** The rules above hold for calls that do, and no claim rules out a panic or an endless loop. Where the compiler can't rule out a negative counter, an index out of range or an overflow, it's checked at run time, and would panic.

The rules don't protect you from an id that another facility made, which may be taken for one of this facility's own. Nor do they say that a sleeper ever wakes: on an ordinary set new lists may pass it for ever, and on either kind tasks may wait for each other.

These are only tested too:
- Which `Refusal` a call fails with.
- That indexes are used again, and so stay small.
- Time and memory, including that short lists are quickest, and that lists which need the same things wait together.

The tests also compare random calls, on both kinds of set, with a slow model that shares no code with the package or its proofs. That would show a slip in how the rules above were written down for the prover.

To check it all yourself, run `stet prove --thorough` and `stet test --thorough --scripts` in this folder. If you want to change the package, start with [DESIGN.md](DESIGN.md).
