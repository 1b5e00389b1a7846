// Sets of semaphores that a simulated task changes in one indivisible step.

pub module

import idmap { IdMap }
import ./operations

pub type Op = operations.Op
pub type Amount = operations.Amount
pub type Value = operations.Value

// An id is never given out twice, but it only means something to the Facility that made it.
pub type SetId = idmap.Id<CounterSet>
pub type TaskId = idmap.Id<Task>

// A call that fails with one of these has changed nothing.
pub type Refusal = no_such_set | no_such_counter(Int) | no_such_task

Refusal is Shown {
  fn text(self) -> Text {
    match self {
      :no_such_set => "the set has been removed"
      :no_such_counter(counter) => "the set has no counter {counter}"
      :no_such_task => "the task is dead"
    }
  }
}

pub type CounterSet { values: List<Value> }

pub type Task {}

pub type Facility { sets: IdMap<CounterSet> = IdMap.new(), tasks: IdMap<Task> = IdMap.new() }

pub fn Facility.new() -> Facility { Facility {} }

// Makes a set that has a counter for each starting value, numbered from 0.
pub fn Facility.create_set(edit self, starting_values: [Amount]) -> SetId {
  @sets.add(CounterSet { values: starting_values.map(value => Value(value)) })
}

// Returns what a set's counters hold now.
pub fn Facility.values(self, set: SetId) -> [Value] fails Refusal {
  counters = @sets.get(set) else fail :no_such_set
  counters.values
}

pub fn Facility.spawn(edit self) -> TaskId { @tasks.add(Task {}) }

// Applies the whole list if it can proceed now. If it can't, this changes nothing and returns
// false.
pub fn Facility.try_submit(edit self, task: TaskId, set: SetId, ops: [Op]) -> Bool fails Refusal {
  if not @tasks.has(task) { fail :no_such_task }
  edit counters = @sets.get(set) else fail :no_such_set
  for op in ops {
    if not 0 <= op.counter < counters.values.size { fail :no_such_counter(op.counter) }
  }

  operations.apply(edit counters.values, ops)
}
