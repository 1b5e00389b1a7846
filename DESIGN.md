# Design
This page is for someone who changes the package. README.md says what it does, and NOTES.md has the rules that must always hold.

## How a call runs
A `Facility` has three parts: the sets, the undo logs and the `Dispatcher`, which keeps every task. A call that changes a counter *notices* which sleepers that may have let through, and makes them *candidates*. If there are any, the call ends with a *cascade*, which applies the oldest list that can proceed until there's none. Age is a *ticket*, and a lower one is older.

Each counter has two *gauges*, one that rises as it goes up and one as it goes down. So every wait is for some gauge to reach a number. A sleeper *watches* just one thing that holds it back, and no other change disturbs it. It waits in one of three places.

| Place | Who waits there | What it costs |
|-|-|-|
| A *line* | On an ordinary set, a task with a short list. Each gauge has a *gate*, with one line. | It takes constant time to join or wake, and allocates nothing. |
| A *queue* | On an ordinary set, any other task, and one that reaches the head of its line and is still held back elsewhere. Lists that have the same *conditions* share a queue, which waits in a tree at one gate. | It takes about O(log n) time to wake or move a queue, plus reading each counter that its list needs. |
| *Rows* | Every sleeper on a fair set. It has an entry in the row of each gauge that it has a *stake* in, and in its set's *roll*. Sleepers with the same stakes are *twins*, and wait behind the oldest in a row of their own. | It takes O(log² n) time to change an entry, and allocates for each list. |

A short list is packed into its task's 40-byte record, both while it waits in line and afterward as what to undo. So a task that takes things with one such list, and gives them back before it takes more, needs no undo log.

A task moves from a line to a queue at most once in a wait, and a line holds at most 1,024 that could. README.md's slow case is the one where no two lists share a queue or are twins, so that each turn moves them all.

## The files
A module's tests are beside it, and its lemmas are in the proofs/ folder beside it. `stet doc FILE --code` prints a file without its proofs.

| The calls | |
|-|-|
| semset.stet | `Facility` and its calls, with their claims. It's the only module that a user can import. |
| submitting.stet | The routes that `submit` takes, for packed lists and for any other. |
| cascade.stet | How a call ends: it records or applies adjustments, and runs the cascade. |

| What both kinds of set use | |
|-|-|
| operations.stet | `Op`, and how a list changes counters. |
| packed.stet | Short lists in 16 bytes. |
| gauges.stet | A counter's two gauges. |
| counter_set.stet | One set's counters and gates. |
| task_table.stet | The tasks' records, and the chains that link them into lines and wakeups. |
| id_table.stet | The table of sets, whose ids are never given out twice. |
| undo.stet | What a death has to put back. |

| dispatch/ | Who sleeps, and who goes next across all sets |
|-|-|
| dispatch.stet | `Dispatcher`, with its tasks, tickets and wakeups. The other files here are its parts. |
| joining.stet | Putting a task in a line or a queue. |
| applying.stet | Applying a running task's list or a dead one's adjustment, and handing a lock straight on. |
| serving.stet | Noticing candidates, and serving them oldest first. |
| withdrawing.stet | Ending a wait for a cancel, a death or a set's removal. |
| fair_sets.stet | The same steps for a fair set. |

| ordinary/ | The queues of the ordinary sets |
|-|-|
| queued_sleepers.stet | The queues, and whose turn is next among them. |
| conditions.stet | What a list needs. |
| queue_trees.stet | The tree of queues at each gate. |
| pool.stet | Numbered items whose buffers are reused. |

| fair/ | The sleepers of the fair sets |
|-|-|
| fair_sleepers.stet | Adding and removing a sleeper, and what a new list may take. |
| examining.stet | Noticing candidates, and finding the oldest that can proceed. |
| twins.stet | Dropping harmless stakes, and finding a sleeper's twins. |
| stakes.stet | What a list needs, and what it would take. |
| row_table.stet | The three kinds of row, and where each is kept. |
| rows.stet | One row, as a tree in order of age. |

## What checks the code
These four judge the code, so keep them apart from it and from each other, however alike they look.

| File | What it is |
|-|-|
| rules.stet | The rules as a plain model. Each call of a `Facility` is proved to do what this does. |
| needs.stet | What a list needs, and when another sets it back. |
| laws.stet | What the calls promise about counters and adjustments, said without the model's steps. |
| tests/model.tests | A second, slow model, which tests/against_model.tests compares with random calls. |

The facility carries the model of rules.stet in a proof-only field, which isn't built. Each function that takes one of the model's steps says so with a line such as `@world = proof_only(@world.wake(slot))`, and the files in the proofs/ folders say how the real data stands for it. To change a rule, change rules.stet and tests/model.tests first.

The other tests in tests/ go through the public calls, with the helpers in tests/helpers.tests. The exception is tests/fair_work.tests, which counts the work of serving a fair crowd. It shares tests/fixtures.tests with the modules' own tests.

The scripts in test/ time the built package, and share test/support/harness.stet. Build one with `stet build test/crowds.stet -o tmp/crowds` to see its times.

| Script | It fails unless |
|-|-|
| crowds.stet | Each kind of work is at most 50 times slower with 100,000 asleep than with 100. |
| fair_pool.stet | A fair pool is passed on in order a million times within 10 seconds. |
| fair_workers.stet | 100,000 workers are served within 10 seconds, after other waits have come and gone. |
| batches.stet | A million batches are taken past 100,000 sleepers within 10 seconds. |
| scheduler.stet | 20 million lists wake the same tasks in the same order as before the package was tuned. This is the load to tune on. |

Before a change lands, run `stet prove --thorough` and `stet test --thorough --scripts`. Proving everything from nothing takes about two minutes on four cores. Commit what the prover saves in proofs/found/.
