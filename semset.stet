// Sets of semaphores that a simulated task changes in one indivisible step, with automatic undo
// when the task dies.
//
// No call blocks. A task whose list has to wait is marked as asleep, and the call that later lets
// the list proceed also applies it. Your scheduler learns of that from `next_wakeup`.

pub module

import ./counter_set { CounterSet }
import ./id_table { Id, IdTable }
import ./operations
import ./sleepers { Sleepers }
import ./task_table { Chain, Slot, State, TaskTable }
import ./undo { UndoLogs }

pub type Op = operations.Op
pub type Amount = operations.Amount
pub type Value = operations.Value

// An id is never given out twice, but it only means something to the Facility that made it.
pub type SetId { id: Id<CounterSet> }
pub type TaskId { key: task_table.Key }

SetId is Equal
TaskId is Equal

// A call that fails with one of these has changed nothing.
pub type Refusal = no_such_set | no_such_counter(Int) | no_such_task | still_waiting

Refusal is Shown {
  fn text(self) -> Text {
    match self {
      :no_such_set => "the set has been removed"
      :no_such_counter(counter) => "the set has no counter {counter}"
      :no_such_task => "the task is dead"
      :still_waiting => "the task is asleep, or its wakeup hasn't been collected"
    }
  }
}

// What became of a list when it was submitted.
pub type Progress = applied | asleep

// How a wait ended. If the set was removed, none of the list took effect.
pub type Outcome = applied | set_removed

pub data Wakeup { task: TaskId, outcome: Outcome }

pub type Facility {
  sets: IdTable<CounterSet> = IdTable.new(),
  tasks: TaskTable = TaskTable.new(),
  undo_logs: UndoLogs = UndoLogs.new(),
  sleepers: Sleepers = Sleepers.new(),
  wakeups: Chain = Chain.new(),

  // Tickets put sleepers, and the making of sets, in order. A lower one is older.
  last_ticket: Int = 0,
}

pub fn Facility.new() -> Facility { Facility {} }

// Makes a set that has a counter for each starting value, numbered from 0.
pub fn Facility.create_set(edit self, starting_values: [Amount]) -> SetId {
  created = @draw_ticket()
  SetId { id: @sets.add(CounterSet.new(starting_values, created)) }
}

fn Facility.draw_ticket(edit self) -> Int {
  @last_ticket += 1
  @last_ticket
}

// Removes a set, and wakes its sleepers with `:set_removed`, oldest first. The adjustments that
// tasks have for it are forgotten.
pub fn Facility.remove_set(edit self, set: SetId) fails Refusal {
  var counters = @sets.remove(set.id) else fail :no_such_set
  for task in @sleepers.remove_all(edit counters) { @wake(task, :set_removed) }
}

// Returns what a set's counters hold now.
pub fn Facility.values(self, set: SetId) -> [Value] fails Refusal {
  counters = @sets.get(set.id) else fail :no_such_set
  counters.values
}

pub fn Facility.spawn(edit self) -> TaskId { TaskId { key: @tasks.add() } }

pub fn Facility.is_alive(self, task: TaskId) -> Bool { @tasks.has(task.key) }

// Whether the task is alive, and has a list that's still held back.
pub fn Facility.is_asleep(self, task: TaskId) -> Bool { @tasks.is_in(task.key, :queued) }

// Applies the whole list if it can proceed now, and otherwise puts the task to sleep until it can.
pub fn Facility.submit(edit self, task: TaskId, set: SetId, ops: [Op]) -> Progress fails Refusal {
  if @try_submit(task, set, ops) { return :applied }

  ticket = @draw_ticket()
  sleeper = @sleepers.add(task.key.slot, set.id, edit @sets.at(set.id), ops, ticket)
  @tasks.at(task.key.slot).set_queued(sleeper)
  :asleep
}

// Applies the whole list if it can proceed now. If it can't, this changes nothing and returns
// false.
pub fn Facility.try_submit(edit self, task: TaskId, set: SetId, ops: [Op]) -> Bool fails Refusal {
  tested claim if succeeds {
    result == operations.can_proceed((old self).values(set), ops)
  }

  tested claim if fails { identical(self, old self) }
  tested claim if succeeds and not result { @values(set) == (old self).values(set) }

  if not @tasks.is_in(task.key, :running) {
    fail if @is_alive(task) { Refusal.still_waiting } else { Refusal.no_such_task }
  }

  edit counters = @sets.get(set.id) else fail :no_such_set
  for op in ops {
    if not 0 <= op.counter < counters.values.size { fail :no_such_counter(op.counter) }
  }

  if not operations.apply(edit counters.values, ops) { return false }
  for op in ops { @sleepers.notice_change(counters, op.counter, op.change) }
  created = counters.created
  for op in ops {
    @undo_logs.record(edit @tasks.at(task.key.slot), task.key.slot, set.id, created, op, @sets)
  }

  if @sleepers.has_candidates() { @run_cascade() }
  true
}

// Ends a task's wait without applying its list, as a timeout or a signal would. The task is running
// again at once, and gets no wakeup. Returns false if it wasn't asleep, in which case a wakeup that
// it's due still comes.
pub fn Facility.cancel_wait(edit self, task: TaskId) -> Bool fails Refusal {
  if not @is_alive(task) { fail :no_such_task }
  if not @is_asleep(task) { return false }
  @stop_waiting(task.key.slot)
  true
}

fn Facility.stop_waiting(edit self, slot: Slot) {
  edit waiter = @tasks.at(slot)
  @sleepers.remove(edit @sets.at(@sleepers.set_of(waiter.sleeper())), waiter.sleeper())
  waiter.set_state(:running)
}

// Returns the next task to resume, in the order that their waits ended. A task that has died since
// is left out.
pub fn Facility.next_wakeup(edit self) -> Wakeup? {
  if @wakeups.is_empty() { return none }
  slot = @wakeups.first
  @tasks.unlink_first(edit @wakeups)
  edit task = @tasks.at(slot)
  outcome: Outcome = if task.is_in(:applied) { :applied } else { :set_removed }
  task.set_state(:running)
  Wakeup { task: TaskId { key: @tasks.key_at(slot) }, outcome }
}

// Returns what the task's death would add to a counter, before stopping at zero.
pub fn Facility.adjustment(self, task: TaskId, set: SetId, counter: Int) -> i128 fails Refusal {
  if not @is_alive(task) { fail :no_such_task }
  if not 0 <= counter < @values(set).size { fail :no_such_counter(counter) }
  @undo_logs.adjustment(@tasks.at(task.key.slot), task.key.slot, set.id, counter, @sets)
}

// Ends a task, and drops any list that it was waiting on. All of its adjustments are applied before
// any sleeper proceeds.
pub fn Facility.kill(edit self, task: TaskId) fails Refusal {
  tested claim fails == not (old self).is_alive(task)
  tested claim not @is_alive(task)
  tested claim if fails { identical(self, old self) }

  if not @is_alive(task) { fail :no_such_task }
  slot = task.key.slot
  if @is_asleep(task) {
    @stop_waiting(slot)
  } else if not @tasks.at(slot).is_in(:running) {
    @tasks.unlink(edit @wakeups, slot)
  }

  log = @undo_logs.remove(edit @tasks.at(slot), slot, @sets)
  @tasks.remove(task.key)
  for (set, counter), adjustment in log.adjustments {
    edit counters = @sets.get(set) else continue  // The set has been removed.
    counters.values[counter] = undo.adjusted(counters.values[counter], adjustment)
    @sleepers.notice_change(counters, counter, adjustment)
  }

  @run_cascade()
}

// Applies the oldest waiting list that can proceed, again and again until there's none.
fn Facility.run_cascade(edit self) {
  while @sleepers.next_ready(edit @sets) is some(ready) {
    edit counters = @sets.at(ready.set)
    if not operations.apply(edit counters.values, @sleepers.ops_of(ready.sleeper)) {
      panic("a list whose conditions are met can proceed")
    }

    @sleepers.remove(edit counters, ready.sleeper)
    for at in 0..@sleepers.ops_of(ready.sleeper).size {
      op = @sleepers.ops_of(ready.sleeper)[at]
      @sleepers.notice_change(counters, op.counter, op.change)
    }

    created = counters.created
    for op in @sleepers.ops_of(ready.sleeper) {
      @undo_logs.record(edit @tasks.at(ready.task), ready.task, ready.set, created, op, @sets)
    }

    @wake(ready.task, :applied)
  }
}

inline fn Facility.wake(edit self, slot: Slot, state: State) {
  @tasks.at(slot).set_state(state)
  @tasks.append(edit @wakeups, slot)
}
