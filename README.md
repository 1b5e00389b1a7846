# semset
Sets of semaphores that a simulated task changes in one indivisible step, with automatic undo when the task dies.

A task submits a list of additions, subtractions and waits for zero on one set. The list takes effect completely, or the task sleeps, holding nothing, until it can. No call blocks: the call that lets a sleeper proceed also applies its list, and your scheduler asks which tasks to resume.

Add the package with `stet add DIR local/semset`, where DIR is this folder.

```stet
import local/semset { Facility, Op }

fn main() {
  var facility = Facility.new()
  set = facility.create_set([1, 1])  // Counter 0 is a buffer, and counter 1 is a channel.
  both = [Op.subtract(0).with_undo(), Op.subtract(1).with_undo()]

  ann = facility.spawn()
  bo = facility.spawn()
  Console.print("Ann: {facility.submit(ann, set, both)}")  // Ann: applied
  Console.print("Bo: {facility.submit(bo, set, both)}")  // Bo: asleep

  facility.kill(ann)  // What Ann held is put back, and Bo takes it.
  while facility.next_wakeup() is some(wakeup) {
    if wakeup.task == bo { Console.print("Bo: {wakeup.outcome}") }  // Bo: applied
  }
}
```

demo/main.stet is a longer program, with a small scheduler. Build it with `stet build demo/main.stet -o tmp/demo`, and run `tmp/demo`.

## Calls
| Operation | What it does |
|-|-|
| `Op.add(counter, amount = 1)` | Adds to a counter. |
| `Op.subtract(counter, amount = 1)` | Subtracts, once the counter holds enough. |
| `Op.wait_for_zero(counter)` | Holds the list back until the counter is zero. |
| `op.with_undo()` | The same operation, reversed when the task dies. **Mark the release as well as the acquisition,** so that they cancel out. |

Each operation sees what the earlier ones in its list would leave.

| Method of `Facility` | What it does |
|-|-|
| `create_set(values)` | Makes a set, with counters numbered from 0. |
| `remove_set(set)` | Removes it, and wakes its sleepers with `:set_removed`. |
| `spawn()` | Starts a task. |
| `kill(task)` | Ends a task, drops the list that it's waiting on, and applies its adjustments. |
| `submit(task, set, ops)` | Returns `:applied` or `:asleep`. |
| `try_submit(task, set, ops)` | Returns false in place of sleeping. |
| `next_wakeup()` | Returns the next task to resume, and how its wait ended. A task can't submit again until its wakeup has been collected. |
| `cancel_wait(task)` | Ends a wait, as for a timeout. Returns false if the task isn't asleep. |
| `values(set)`, `adjustment(task, set, counter)`, `is_alive(task)`, `is_asleep(task)` | Read the state. |

A call that names a dead task, a removed set or a missing counter fails with a `Refusal`, and changes nothing. `is_alive` and `is_asleep` just return false. Use an id only with the facility that made it.

## Speed
Sleepers whose lists need the same things share a queue, and each queue waits at just one counter that's holding it back. So a change only looks at the queues that it has made progress for. If there are none, it takes constant time however many tasks sleep, and otherwise about O(log n) for each queue that it wakes or moves.

These are rough times from test/crowds.stet, which you can build like the demo.

| One round | 100 asleep | 10,000 | 100,000 |
|-|-:|-:|-:|
| Take and release, past sleepers that need more | 45 ns | 45 ns | 45 ns |
| The same, with undo | 70 ns | 70 ns | 70 ns |
| Pass a lock to its oldest sleeper, and queue again | 95 ns | 95 ns | 130 ns |
| The same, when each sleeper takes its own amount | 350 ns | 700 ns | 1,700 ns |
| Sleep, then wake in a cascade through all of them | 160 ns | 180 ns | 280 ns |

The slow case is thousands of lists that are all *different* and need the same two counters, when those become available in turn but never together. Each turn then moves every queue to the other counter, which takes about 3 ms for 10,000. A sleeping task takes about 250 bytes, which are kept for reuse.

## What's proved
For calls that return:
- The one function that applies a list changes each counter by exactly the list's total for it, or leaves every counter unchanged. It goes ahead exactly when, in order, no operation would take a counter below zero and each wait for zero finds a zero.
- Unless it's refused, `try_submit` returns true exactly in that case. When it returns false the set's counters are unchanged, and when it's refused nothing is.
- An adjusted counter is its value plus the adjustment, or zero if that would be less.
- `kill` is refused exactly when the task is already dead, and then changes nothing. The task is dead afterward.

That no counter is ever negative is part of its type, which is checked at run time wherever the compiler can't prove it.

The rest is only tested: that nobody is left asleep who could proceed, that the oldest goes first, that the right adjustments are recorded and each is applied once, that a dead task's id stays dead, and canceling and removal. Most of that is by random calls, compared with a plain model that searches every sleeper (tests/model.tests). test/crowds.stet checks that a crowd doesn't slow things down.
