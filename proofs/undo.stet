// What a task's record and its log add up to.

part of undo

pub spec fn UndoLog.logged(self, set: Id<CounterSet>, counter: Int) -> Int {
  @adjustments.get((set, counter)) else 0
}

pub spec fn UndoLogs.logged(self, slot: Slot, set: Id<CounterSet>, counter: Int) -> Int {
  if slot < @logs.size { @logs[slot].logged(set, counter) } else { 0 }
}

// What the list in a task's record would have its death add to a counter.
pub spec fn held(task: TaskView, counters: CounterSet, counter: Int) -> Int {
  if task.set == counters.id.index and task.ticket >= counters.created {
    -task.list.undone(counter)
  } else {
    0
  }
}

pub spec fn held_in(
  task: TaskView,
  sets: IdTable<CounterSet>,
  set: Id<CounterSet>,
  counter: Int,
) -> Int {
  if sets.get(set) is some(counters) { held(task, counters, counter) } else { 0 }
}

// The adjustment of a task that isn't in line.
pub spec fn UndoLogs.owed(
  self,
  tasks: TaskTable,
  slot: Slot,
  sets: IdTable<CounterSet>,
  set: Id<CounterSet>,
  counter: Int,
) -> Int {
  @logged(slot, set, counter) + held_in(tasks.view(slot), sets, set, counter)
}

pub spec fn UndoLogs.agrees_except(self, before: UndoLogs, changed: Slot) -> Bool {
  every slot: Slot {
    every set: Id<CounterSet> {
      every counter: Int {
        slot == changed or @logged(slot, set, counter) == before.logged(slot, set, counter)
      }
    }
  }
}

// Whether each set knows its own id.
pub spec fn are_labeled(sets: IdTable<CounterSet>) -> Bool {
  every id: Id<CounterSet> {
    if sets.get(id) is some(counters) { counters.id == id }
  }
}

// Whether the only change is to what one task holds. Its ticket may have become a set's.
pub spec fn changes_only_record(
  tasks: TaskTable,
  before: TaskTable,
  slot: Slot,
  created: Int,
) -> Bool {
  (was, now) = (before.view(slot), tasks.view(slot))
  tasks.has_changed(before, slot, TaskView {
    ..was,
    set: now.set,
    ticket: now.ticket,
    list: now.list,
  }) and (now.ticket == was.ticket or now.ticket == created)
}

pub spec fn has_emptied_record(tasks: TaskTable, before: TaskTable, slot: Slot) -> Bool {
  list = tasks.view(slot).list
  tasks.has_changed(before, slot, TaskView { ..before.view(slot), list }) and not list.needs_undo()
}

// Whether a record now also has what a list would have a death take back from a set.
pub spec fn holds_more(
  now: TaskView,
  was: TaskView,
  counters: CounterSet,
  list: PackedList,
) -> Bool {
  every counter: Int {
    held(now, counters, counter) == held(was, counters, counter) - list.undone(counter)
      and ((now.set == was.set
          and now.ticket == was.ticket
          and (now.set == counters.id.index or now.list == was.list))
        or (now.set == counters.id.index and was.list.undone(counter) == 0))
  }
}
