// What has to be put back when a task dies.

import ./counter_set { CounterSet }
import ./id_table { Id, IdTable }
import ./operations { Op, Value }
import ./task_table { Slot }

const min_sweep_size = 16

// One task's net adjustment for each counter. An adjustment that comes to zero is removed, so the
// log grows with what the task holds and not with what it has ever used.
pub type UndoLog {
  pub readonly adjustments: Map<(Id<CounterSet>, Int), i128> = Map(),
  sweep_size: Int = min_sweep_size,
}

// The tasks' logs, by slot. It only reaches as far as the last task that has needed one.
pub type UndoLogs { logs: List<UndoLog> = [] }

pub fn UndoLogs.new() -> UndoLogs { UndoLogs {} }

// Records the reverse of each operation that asks for undo, in a list that has taken effect.
pub inline fn UndoLogs.record(
  edit self,
  task: Slot,
  set: Id<CounterSet>,
  ops: [Op],
  sets: IdTable<CounterSet>,
) {
  for op in ops {
    if op.has_undo {
      @logs.grow_to(Int(task) + 1, UndoLog {})
      @logs[task].record_one(set, op, sets)
    }
  }
}

pub fn UndoLogs.adjustment(self, task: Slot, set: Id<CounterSet>, counter: Int) -> i128 {
  log = @logs.get(task) else return 0
  log.adjustments.get((set, counter)) else 0
}

// Returns a task's log, and leaves an empty one.
pub fn UndoLogs.remove(edit self, task: Slot) -> UndoLog {
  if task < @logs.size { replace(edit @logs[task], UndoLog {}) } else { UndoLog {} }
}

fn UndoLog.record_one(edit self, set: Id<CounterSet>, op: Op, sets: IdTable<CounterSet>) {
  edit adjustment = @adjustments.get_or_insert((set, op.counter), 0)
  adjustment -= op.change
  if adjustment == 0 { @adjustments.swap_remove((set, op.counter)) }
  if @adjustments.size >= @sweep_size { @sweep(sets) }
}

// Drops the adjustments for sets that have been removed. Doing that each time the log has doubled
// costs little, and saves a set from having to know who has adjustments for it.
fn UndoLog.sweep(edit self, sets: IdTable<CounterSet>) {
  @adjustments.retain(((set, _), _) => sets.has(set))
  @sweep_size = max(2 * @adjustments.size, min_sweep_size)
}

// Returns a counter's value after a dead task's adjustment. Others may already have taken what the
// task added, and a death can't wait for them to give it back.
pub fn adjusted(value: Value, adjustment: i128) -> Value {
  claim if value + adjustment >= 0 { result == value + adjustment } else { result == 0 }

  max(value + adjustment, 0)
}
