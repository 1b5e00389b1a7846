// What has to be put back when a task dies.
//
// Most tasks hold a few things from one set, and give back just what they took. So the operations
// to reverse go in the task's own record, where a release cancels its acquisition. Only what
// doesn't fit there goes to the task's log, and an adjustment is the sum of the two.

part proofs/undo

import ./counter_set { CounterSet }
import ./id_table { Id, IdTable }
import ./operations { Op, Value, undone_change }
import ./packed { PackedList, PackedOp }
import ./task_table { Slot, Task, TaskTable, TaskView }

const min_sweep_size = 16

// One task's net adjustment for each counter. An adjustment that comes to zero is removed, so the
// log grows with what the task holds and not with what it has ever used.
pub type UndoLog {
  pub readonly adjustments: Map<(Id<CounterSet>, Int), i128> = Map(),
  sweep_size: Int = min_sweep_size,
}

// The tasks' logs, by slot. It only reaches as far as the last task that has needed one.
pub type UndoLogs { logs: List<UndoLog> = [] }

pub fn UndoLogs.new() -> UndoLogs {
  claim every slot: Slot {
    every set: Id<CounterSet> {
      every counter: Int { result.logged(slot, set, counter) == 0 }
    }
  }

  UndoLogs {}
}

// Records a list that's taking effect, if the task holds nothing or the list only gives back what
// it holds. Otherwise this changes nothing, and returns false.
pub inline fn record_in_task(
  edit tasks: TaskTable,
  slot: Slot,
  counters: CounterSet,
  list: PackedList,
) -> Bool {
  proved require list.is_whole()
  claim if not result { identical(tasks, old tasks) }
  claim changes_only_record(tasks, old tasks, slot, counters.created)
  claim if result {
    holds_more(tasks.view(slot), (old tasks).view(slot), counters, list)
  }

  task = tasks.at(slot)
  if not task.list.needs_undo() {
    tasks.set_record(slot, counters.id.index, counters.created, list)
    return true
  }

  if not is_for(task, counters) { return not list.needs_undo() }
  var rest = copy task.list, is_recorded = true
  list.each((_, op) => if op.needs_undo() and not rest.cancel(op) { is_recorded = false })
  if is_recorded { tasks.set_list(slot, rest) }
  is_recorded
}

// Records the reverse of each operation that asks for undo, in a list that's taking effect.
pub inline fn UndoLogs.record(
  edit self,
  edit tasks: TaskTable,
  slot: Slot,
  set: Id<CounterSet>,
  ops: [Op],
  sets: IdTable<CounterSet>,
) {
  proved require are_labeled(sets) and sets.has(set) and slot < tasks.size()
  claim @agrees_except(old self, slot)
    and changes_only_record(tasks, old tasks, slot, sets.at(set).created)
  claim every other: Id<CounterSet> {
    every counter: Int {
      if not sets.has_removed(other) {
        @owed(tasks, slot, sets, other, counter)
          == (old self).owed(old tasks, slot, sets, other, counter)
            - if other == set { undone_change(ops, counter) } else { 0 }
      }
    }
  }

  for op in ops {
    // If part of a long list went in the record, that part might not be what its release finds
    // there.
    if packed.needs_undo(op) {
      @record_op(edit tasks, slot, set, op, sets, is_short: ops.size <= packed.capacity)
    }
  }
}

inline fn UndoLogs.record_op(
  edit self,
  edit tasks: TaskTable,
  slot: Slot,
  set: Id<CounterSet>,
  op: Op,
  sets: IdTable<CounterSet>,
  is_short: Bool,
) {
  proved require are_labeled(sets)
    and sets.has(set)
    and slot < tasks.size()
    and packed.needs_undo(op)
  claim @agrees_except(old self, slot)
    and changes_only_record(tasks, old tasks, slot, sets.at(set).created)
  claim every other: Id<CounterSet> {
    every counter: Int {
      if not sets.has_removed(other) {
        @owed(tasks, slot, sets, other, counter)
          == (old self).owed(old tasks, slot, sets, other, counter)
            - if other == set and counter == op.counter { op.change } else { 0 }
      }
    }
  }

  if is_short and packed.fits(op) {
    counters = sets.at(set)
    if record_in_task(edit tasks, slot, counters, PackedList.single(PackedOp.of(op))) { return }
    var list = copy tasks.at(slot).list
    if is_for(tasks.at(slot), counters) and list.add(PackedOp.of(op)) {
      tasks.set_list(slot, list)
      return
    }
  }

  @log_of(slot).add(set, op.counter, op.change, sets)
}

// As `record`, for a packed list.
pub inline fn UndoLogs.record_packed(
  edit self,
  edit tasks: TaskTable,
  slot: Slot,
  set: Id<CounterSet>,
  list: PackedList,
  sets: IdTable<CounterSet>,
) {
  proved require are_labeled(sets) and sets.has(set) and slot < tasks.size() and list.is_whole()
  claim @agrees_except(old self, slot)
    and changes_only_record(tasks, old tasks, slot, sets.at(set).created)
  claim every other: Id<CounterSet> {
    every counter: Int {
      if not sets.has_removed(other) {
        @owed(tasks, slot, sets, other, counter)
          == (old self).owed(old tasks, slot, sets, other, counter)
            - if other == set { list.undone(counter) } else { 0 }
      }
    }
  }

  for at in 0..packed.capacity {
    invariant @agrees_except(old self, slot)
      and changes_only_record(tasks, old tasks, slot, sets.at(set).created)
    invariant every other: Id<CounterSet> {
      every counter: Int {
        if not sets.has_removed(other) {
          @owed(tasks, slot, sets, other, counter)
            == (old self).owed(old tasks, slot, sets, other, counter)
              - if other == set { list.undone_before(at, counter) } else { 0 }
        }
      }
    }

    op = list.at(at)
    if op.needs_undo() {
      @record_op(edit tasks, slot, set, op.unpacked(), sets, is_short: true)
    }
  }
}

fn UndoLogs.log_of(edit self, slot: Slot) -> edit UndoLog {
  @logs.grow_to(Int(slot) + 1, UndoLog {})
  @logs[slot]
}

// Whether the list in a task's record is for this set.
inline fn is_for(task: Task, counters: CounterSet) -> Bool {
  task.set == counters.id.index and task.ticket >= counters.created
}

pub fn UndoLogs.adjustment(
  self,
  task: Task,
  slot: Slot,
  set: Id<CounterSet>,
  counter: Int,
  sets: IdTable<CounterSet>,
) -> i128 {
  claim result
    == @logged(slot, set, counter)
      + if task.view().state == :in_line { 0 } else { held(task.view(), sets.at(set), counter) }

  var adjustment: i128 = 0
  if @logs.get(slot) is some(log) { adjustment = log.adjustments.get((set, counter)) else 0 }
  if not task.is_in(:in_line) and is_for(task, sets.at(set)) {
    task.list.each_to_undo(op => if op.counter() == counter { adjustment -= op.change() })
  }

  adjustment
}

// Returns all of a task's adjustments, and leaves it with none.
pub fn UndoLogs.remove(
  edit self,
  edit tasks: TaskTable,
  slot: Slot,
  sets: IdTable<CounterSet>,
) -> UndoLog {
  proved require are_labeled(sets) and slot < tasks.size()
  claim @agrees_except(old self, slot) and has_emptied_record(tasks, old tasks, slot)
  claim every set: Id<CounterSet> {
    every counter: Int {
      @logged(slot, set, counter) == 0
        and (sets.has_removed(set)
          or result.logged(set, counter) == (old self).owed(old tasks, slot, sets, set, counter))
    }
  }

  var log = if slot < @logs.size { replace(edit @logs[slot], UndoLog {}) } else { UndoLog {} }
  log.absorb(edit tasks, slot, sets)
  log
}

// Empties the list in a task's record, to make room for one that it has to wait on.
pub fn UndoLogs.make_room(edit self, edit tasks: TaskTable, slot: Slot, sets: IdTable<CounterSet>) {
  proved require are_labeled(sets) and slot < tasks.size()
  claim @agrees_except(old self, slot) and has_emptied_record(tasks, old tasks, slot)
  claim every set: Id<CounterSet> {
    every counter: Int {
      sets.has_removed(set)
        or @logged(slot, set, counter) == (old self).owed(old tasks, slot, sets, set, counter)
    }
  }

  if tasks.at(slot).list.needs_undo() { @log_of(slot).absorb(edit tasks, slot, sets) }
}

// Moves the list in a task's record to its log.
fn UndoLog.absorb(edit self, edit tasks: TaskTable, slot: Slot, sets: IdTable<CounterSet>) {
  proved require are_labeled(sets) and slot < tasks.size()
  claim has_emptied_record(tasks, old tasks, slot)
  claim every set: Id<CounterSet> {
    every counter: Int {
      sets.has_removed(set)
        or @logged(set, counter)
          == (old self).logged(set, counter) + held_in((old tasks).view(slot), sets, set, counter)
    }
  }

  task = copy tasks.at(slot)
  if not task.list.needs_undo() { return }
  tasks.set_list(slot, PackedList.new())
  set = sets.id_at(task.set) else return
  if not is_for(task, sets.at(set)) { return }
  task.list.each_to_undo(op => @add(set, op.counter(), op.change(), sets))
}

fn UndoLog.add(
  edit self,
  set: Id<CounterSet>,
  counter: Int,
  change: Int,
  sets: IdTable<CounterSet>,
) {
  claim every other: Id<CounterSet> {
    every number: Int {
      sets.has_removed(other)
        or @logged(other, number)
          == (old self).logged(other, number)
            - if other == set and number == counter { change } else { 0 }
    }
  }

  edit adjustment = @adjustments.get_or_insert((set, counter), 0)
  adjustment -= change
  if adjustment == 0 { @adjustments.swap_remove((set, counter)) }
  has_shrunk = 4 * max(@adjustments.size, min_sweep_size) < @sweep_size
  if @adjustments.size >= @sweep_size or has_shrunk { @sweep(sets) }
}

// Drops the adjustments for sets that have been removed, and the room for those that have been
// given back. Doing that each time the log has doubled or halved costs little, and saves a set from
// having to know who has adjustments for it.
fn UndoLog.sweep(edit self, sets: IdTable<CounterSet>) {
  claim every set: Id<CounterSet> {
    every counter: Int {
      sets.has_removed(set) or @logged(set, counter) == (old self).logged(set, counter)
    }
  }

  @adjustments.retain(((set, _), _) => not sets.has_removed(set))
  next_size = max(2 * @adjustments.size, min_sweep_size)
  if next_size < @sweep_size { @adjustments.shrink_to_fit() }
  @sweep_size = next_size
}

// Returns a counter's value after a dead task's adjustment. Others may already have taken what the
// task added, and a death can't wait for them to give it back.
pub fn adjusted(value: Value, adjustment: i128) -> Value {
  claim if value + adjustment >= 0 { result == value + adjustment } else { result == 0 }

  max(value + adjustment, 0)
}
