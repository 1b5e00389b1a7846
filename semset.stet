// Sets of semaphores that a simulated task changes in one indivisible step, with automatic undo
// when the task dies.
//
// No call blocks. A task whose list has to wait is marked as asleep, and the call that later lets
// the list proceed also applies it. Your scheduler learns of that from `next_wakeup`.

pub module

part quick

import ./conditions { Gauge }
import ./counter_set { CounterSet }
import ./id_table { Id, IdTable }
import ./operations
import ./packed { PackedList, PackedOp }
import ./rules { Request, World }
import ./task_table { Slot }
import ./undo { UndoLogs }
import ./waiters { Waiters }

pub type Op = operations.Op
pub type Amount = operations.Amount
pub type Value = operations.Value

// An id is never given out twice, but it only means something to the Facility that made it.
pub type SetId { id: Id<CounterSet> }
pub type TaskId { key: task_table.Key }

spec fn SetId.request(self, ops: [Op]) -> Request { Request { set: @id, ops } }

SetId is Equal
TaskId is Equal

// A small number, from 0, that no other living task has, so a scheduler can keep its own records in
// a List. A dead task's index is given to a later one.
pub fn TaskId.index(self) -> Int { Int(@key.slot) - 1 }

// A call that fails with one of these has changed nothing.
pub type Refusal = no_such_set | no_such_counter(Int) | no_such_task | still_waiting

Refusal is Shown {
  fn text(self) -> Text {
    match self {
      :no_such_set => "the set has been removed"
      :no_such_counter(counter) => "the set has no counter {counter}"
      :no_such_task => "the task is dead"
      :still_waiting => "the task is asleep, or its wakeup hasn't been collected"
    }
  }
}

// What became of a list when it was submitted.
pub type Progress = applied | asleep

// How a wait ended. If the set was removed, none of the list took effect.
pub type Outcome = applied | set_removed

pub data Wakeup { task: TaskId, outcome: Outcome }

pub type Facility {
  sets: IdTable<CounterSet> = IdTable.new(),
  waiters: Waiters = Waiters.new(),
  undo_logs: UndoLogs = UndoLogs.new(),
}

pub fn Facility.new() -> Facility { Facility {} }

// Makes a set that has a counter for each starting value, numbered from 0.
pub fn Facility.create_set(edit self, starting_values: [Amount]) -> SetId {
  created = @waiters.draw_ticket()
  SetId { id: @sets.add(CounterSet.new(@sets.next_id(), starting_values, created)) }
}

// Removes a set, and wakes its sleepers with `:set_removed`, oldest first. The adjustments that
// tasks have for it are forgotten.
pub fn Facility.remove_set(edit self, set: SetId) fails Refusal {
  @waiters.wake_all(@sets.remove(set.id) else fail :no_such_set)
}

// Returns what a set's counters hold now.
pub fn Facility.values(self, set: SetId) -> [Value] fails Refusal {
  counters = @sets.get(set.id) else fail :no_such_set
  counters.values
}

pub fn Facility.spawn(edit self) -> TaskId { TaskId { key: @waiters.tasks.add() } }

pub fn Facility.is_alive(self, task: TaskId) -> Bool { @waiters.tasks.has(task.key) }

// Whether the task is alive, and has a list that's still held back.
pub fn Facility.is_asleep(self, task: TaskId) -> Bool { @waiters.tasks.is_asleep(task.key) }

// Applies the whole list if it can proceed now, and otherwise puts the task to sleep until it can.
pub inline fn Facility.submit(edit self, task: TaskId, set: SetId, ops: [Op]) -> Progress
    fails Refusal {
  tested claim if succeeds {
    (result == :applied) == operations.can_proceed((old self).values(set), ops)
  }

  claim if fails { identical(self, old self) }
  tested claim if succeeds and result == :asleep { @values(set) == (old self).values(set) }

  // This part is inlined, so packing a list that the caller spells out costs next to nothing.
  if ops.size == 1 and packed.fits(ops[0]) {
    return @submit_one(task, set, PackedOp.of(ops[0]), proof_only(set.request(ops)))
  }

  if PackedList.of(ops) is some(list) {
    return @submit_few(task, set, list, proof_only(set.request(ops)))
  }

  @submit_any(task, set, ops)
}

fn Facility.submit_any(edit self, task: TaskId, set: SetId, ops: [Op]) -> Progress fails Refusal {
  if @try_submit(task, set, ops) { return :applied }
  @waiters.join_queue(task.key.slot, edit @sets.at(set.id), ops, proof_only(set.request(ops)))
  :asleep
}

fn Facility.why_not_running(self, task: TaskId) -> Refusal {
  if @is_alive(task) { :still_waiting } else { :no_such_task }
}

// Applies the whole list if it can proceed now. If it can't, this changes nothing and returns
// false.
pub fn Facility.try_submit(edit self, task: TaskId, set: SetId, ops: [Op]) -> Bool fails Refusal {
  claim if succeeds {
    result == operations.can_proceed((old self).values(set), ops)
  }

  claim if fails { identical(self, old self) }
  claim if succeeds and not result { @values(set) == (old self).values(set) }

  if not @waiters.tasks.is_running(task.key) { fail @why_not_running(task) }
  edit counters = @sets.get(set.id) else fail :no_such_set
  for op in ops {
    if not 0 <= op.counter < counters.values.size { fail :no_such_counter(op.counter) }
  }

  if not @waiters.try_apply(task.key.slot, edit counters, ops) { return false }
  @undo_logs.record(edit @waiters.tasks, task.key.slot, set.id, ops, @sets)
  if @waiters.has_candidates() { @run_cascade() }
  true
}

// Ends a task's wait without applying its list, as a timeout or a signal would. The task is running
// again at once, and gets no wakeup. Returns false if it wasn't asleep, in which case a wakeup that
// it's due still comes.
pub fn Facility.cancel_wait(edit self, task: TaskId) -> Bool fails Refusal {
  if not @is_alive(task) { fail :no_such_task }
  if not @is_asleep(task) { return false }
  @waiters.withdraw(task.key.slot, edit @sets)
  true
}

// Returns the next task to resume, in the order that their waits ended. A task that has died since
// is left out.
pub inline fn Facility.next_wakeup(edit self) -> Wakeup? {
  if @waiters.wakeups.is_empty() { return none }
  slot = @waiters.wakeups.first
  @waiters.tasks.unlink_first(edit @waiters.wakeups)
  outcome: Outcome = if @waiters.tasks.at(slot).is_in(:applied) { :applied } else { :set_removed }
  @waiters.tasks.set_state(slot, :running)
  Wakeup { task: TaskId { key: @waiters.tasks.key_at(slot) }, outcome }
}

// Returns what the task's death would add to a counter, before stopping at zero.
pub fn Facility.adjustment(self, task: TaskId, set: SetId, counter: Int) -> i128 fails Refusal {
  if not @is_alive(task) { fail :no_such_task }
  if not 0 <= counter < @values(set).size { fail :no_such_counter(counter) }
  @undo_logs.adjustment(@waiters.tasks.at(task.key.slot), task.key.slot, set.id, counter, @sets)
}

// Ends a task, and drops any list that it was waiting on. All of its adjustments are applied before
// any sleeper proceeds.
pub fn Facility.kill(edit self, task: TaskId) fails Refusal {
  claim fails == not (old self).is_alive(task)
  claim not @is_alive(task)
  claim if fails { identical(self, old self) }

  if not @is_alive(task) { fail :no_such_task }
  slot = task.key.slot
  @waiters.withdraw(slot, edit @sets)
  log = @undo_logs.remove(edit @waiters.tasks, slot, @sets)
  for (set, counter), adjustment in log.adjustments {
    edit counters = @sets.get(set) else continue  // The set has been removed.
    counters.values[counter] = undo.adjusted(counters.values[counter], adjustment)
    @waiters.notice_change(edit counters, Gauge.moved(counter, adjustment))
  }

  @run_cascade()
  @waiters.tasks.remove(task.key)
}

// Applies the oldest waiting list that can proceed, again and again until there's none.
fn Facility.run_cascade(edit self) {
  while @waiters.next_ready(edit @sets) is some(ready) {
    @waiters.serve_queued(edit @sets.at(ready.set), ready)
    ops = @waiters.sleepers.ops_of(ready.sleeper)
    @undo_logs.record(edit @waiters.tasks, ready.task, ready.set, ops, @sets)
  }
}
