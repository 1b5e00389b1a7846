// Sets of semaphores that a simulated task changes in one indivisible step, with automatic undo
// when the task dies.

pub module

import idmap { IdMap }
import ./operations
import ./undo { UndoLog }

pub type Op = operations.Op
pub type Amount = operations.Amount
pub type Value = operations.Value

// An id is never given out twice, but it only means something to the Facility that made it.
pub type SetId = idmap.Id<CounterSet>
pub type TaskId = idmap.Id<Task>

// A call that fails with one of these has changed nothing.
pub type Refusal = no_such_set | no_such_counter(Int) | no_such_task

Refusal is Shown {
  fn text(self) -> Text {
    match self {
      :no_such_set => "the set has been removed"
      :no_such_counter(counter) => "the set has no counter {counter}"
      :no_such_task => "the task is dead"
    }
  }
}

pub type CounterSet { values: List<Value> }

pub type Task { undo_log: UndoLog = UndoLog.new() }

pub type Facility { sets: IdMap<CounterSet> = IdMap.new(), tasks: IdMap<Task> = IdMap.new() }

pub fn Facility.new() -> Facility { Facility {} }

// Makes a set that has a counter for each starting value, numbered from 0.
pub fn Facility.create_set(edit self, starting_values: [Amount]) -> SetId {
  @sets.add(CounterSet { values: starting_values.map(value => Value(value)) })
}

// Returns what a set's counters hold now.
pub fn Facility.values(self, set: SetId) -> [Value] fails Refusal {
  counters = @sets.get(set) else fail :no_such_set
  counters.values
}

pub fn Facility.spawn(edit self) -> TaskId { @tasks.add(Task {}) }

// Applies the whole list if it can proceed now. If it can't, this changes nothing and returns
// false.
pub fn Facility.try_submit(edit self, task: TaskId, set: SetId, ops: [Op]) -> Bool fails Refusal {
  edit caller = @tasks.get(task) else fail :no_such_task
  edit counters = @sets.get(set) else fail :no_such_set
  for op in ops {
    if not 0 <= op.counter < counters.values.size { fail :no_such_counter(op.counter) }
  }

  if not operations.apply(edit counters.values, ops) { return false }
  caller.undo_log.record(set, ops)
  true
}

// Returns what the task's death would add to a counter, before stopping at zero.
pub fn Facility.adjustment(self, task: TaskId, set: SetId, counter: Int) -> i128 fails Refusal {
  owner = @tasks.get(task) else fail :no_such_task
  if not 0 <= counter < @values(set).size { fail :no_such_counter(counter) }
  owner.undo_log.adjustments.get((set, counter)) else 0
}

// Ends a task, and applies all of its adjustments in one step.
pub fn Facility.kill(edit self, task: TaskId) fails Refusal {
  dead = @tasks.remove(task) else fail :no_such_task
  for (set, counter), adjustment in dead.undo_log.adjustments {
    edit value = @sets.at(set).values[counter]
    value = undo.adjusted(value, adjustment)
  }
}
