// What has to be put back when a task dies.

import ./counter_set { CounterSet }
import ./id_table { Id, IdTable }
import ./operations { Op, Value }

const min_sweep_size = 16

// One task's net adjustment for each counter. An adjustment that comes to zero is removed, so the
// log grows with what the task holds and not with what it has ever used.
pub type UndoLog {
  pub readonly adjustments: Map<(Id<CounterSet>, Int), i128> = Map(),
  sweep_size: Int = min_sweep_size,
}

pub fn UndoLog.new() -> UndoLog { UndoLog {} }

// Records the reverse of each operation that asks for undo, in a list that has taken effect.
pub inline fn UndoLog.record(edit self, set: Id<CounterSet>, ops: [Op], sets: IdTable<CounterSet>) {
  for op in ops {
    if op.has_undo { @record_one(set, op, sets) }
  }
}

fn UndoLog.record_one(edit self, set: Id<CounterSet>, op: Op, sets: IdTable<CounterSet>) {
  edit adjustment = @adjustments.get_or_insert((set, op.counter), 0)
  adjustment -= op.change
  if adjustment == 0 { @adjustments.swap_remove((set, op.counter)) }
  if @adjustments.size >= @sweep_size { @sweep(sets) }
}

// Drops the adjustments for sets that have been removed. Doing that each time the log has doubled
// costs little, and saves a set from having to know who has adjustments for it.
fn UndoLog.sweep(edit self, sets: IdTable<CounterSet>) {
  @adjustments.retain(((set, _), _) => sets.has(set))
  @sweep_size = max(2 * @adjustments.size, min_sweep_size)
}

// Returns a counter's value after a dead task's adjustment. Others may already have taken what the
// task added, and a death can't wait for them to give it back.
pub fn adjusted(value: Value, adjustment: i128) -> Value {
  claim if value + adjustment >= 0 { result == value + adjustment } else { result == 0 }

  max(value + adjustment, 0)
}
