// Ends a call that has changed something. It records or applies a task's adjustments, and then runs
// the cascade, in which the oldest list that can proceed is applied until there's none.
//
// These functions run while the facility's own claim doesn't hold, so they take its parts.

part of semset

// Applies a running task's adjustments, and removes it.
inline fn bury(
  edit dispatcher: Dispatcher,
  edit sets: IdTable<CounterSet>,
  edit logs: UndoLogs,
  key: task_table.Key,
) {
  spec task = (old dispatcher).world.task(key.slot)
  proved require are_in_step(dispatcher, sets, logs) and dispatcher.has_calm_gates()
  proved require task.status == :running and task.generation == key.generation()
  claim are_in_step(dispatcher, sets, logs)
    and dispatcher.has_noticed_all(none, none)
    and sets.has_ids_of(old sets)
  claim dispatcher.world == (old dispatcher).world.die(key.slot)

  proof dispatch.records_agree(dispatcher, sets, key.slot)
  log = logs.remove(edit dispatcher.tasks, key.slot, sets)
  proof dispatch.record_changes(old dispatcher, dispatcher, key.slot)

  // The log now has all of the task's adjustments.
  prove every set: Id<CounterSet> {
    every counter: Int {
      if sets.has(set) { log.logged(set, counter) == task.adjustment(set, counter) }
    }
  }

  apply_adjustments(edit dispatcher, edit sets, log)
  proof dispatch.look_at(dispatcher, key.slot)
  prove every set: Id<CounterSet> {
    if sets.has(set) {
      sets.at(set).values == rules.adjusted(dispatcher.world.values_of(set), task, set)
    }
  }

  dispatcher.remove_task(key)
  prove every set: Id<CounterSet> {
    if sets.has(set) { sets.at(set).values == dispatcher.world.values_of(set) }
  }
}

inline fn apply_adjustments(
  edit dispatcher: Dispatcher,
  edit sets: IdTable<CounterSet>,
  log: UndoLog,
) {
  proved require dispatcher.is_valid() and dispatcher.fits_all(sets) and dispatcher.has_calm_gates()
  claim dispatcher.only_adds_candidates(old dispatcher)
    and are_adjusted(dispatcher, sets, old sets, log, SpecMap())

  for (set, counter), adjustment in log.adjustments {
    invariant dispatcher.only_adds_candidates(old dispatcher)
      and are_adjusted(dispatcher, sets, old sets, log, _rest)

    edit counters = sets.get(set) else continue  // The set has been removed.
    dispatcher.adjust(edit counters, counter, adjustment)
  }
}

// Records the adjustments of a list that has just been applied.
inline fn record(
  edit dispatcher: Dispatcher,
  sets: IdTable<CounterSet>,
  edit logs: UndoLogs,
  slot: Slot,
  set: Id<CounterSet>,
  ops: [Op],
) {
  proved require is_one_list_behind(dispatcher, sets, logs, slot, set, ops)
  claim are_in_step(dispatcher, sets, logs) and dispatcher.has_new_record(old dispatcher, slot)

  logs.record(edit dispatcher.tasks, slot, set, ops, sets)
  proof catching_up(old dispatcher, dispatcher, sets, old logs, logs, slot, set, ops)
}

// Runs the cascade, if there may be one. `Dispatcher.has_candidates` says whether there may, and
// the routes for packed lists return an answer that usually saves asking it.
inline fn finish(
  edit dispatcher: Dispatcher,
  edit sets: IdTable<CounterSet>,
  edit logs: UndoLogs,
  may_cascade: Bool,
) {
  proved require are_in_step(dispatcher, sets, logs) and dispatcher.has_noticed_all(none, none)
  proved require may_cascade or dispatcher.is_at_rest()
  claim are_in_step(dispatcher, sets, logs)
    and dispatcher.is_at_rest()
    and sets.has_ids_of(old sets)
  claim dispatcher.world == (old dispatcher).world.cascade()

  proof if not may_cascade { dispatch.rest_is_settled(dispatcher) }
  if may_cascade { run_cascade(edit dispatcher, edit sets, edit logs) }
}

// Applies the oldest waiting list that can proceed, again and again until there's none.
fn run_cascade(edit dispatcher: Dispatcher, edit sets: IdTable<CounterSet>, edit logs: UndoLogs) {
  proved require are_in_step(dispatcher, sets, logs) and dispatcher.has_noticed_all(none, none)
  claim are_in_step(dispatcher, sets, logs)
    and dispatcher.is_at_rest()
    and sets.has_ids_of(old sets)
  claim dispatcher.world == (old dispatcher).world.cascade()

  while dispatcher.next_ready(edit sets) is some(next) {
    invariant are_in_step(dispatcher, sets, logs) and dispatcher.has_noticed_all(none, none)
    invariant dispatcher.world.cascade() == (old dispatcher).world.cascade()
      and sets.has_ids_of(old sets)

    prove are_in_step(dispatcher, sets, logs)
    match next {
      :queued(ready) => {
        ops = dispatcher.serve_queued(edit sets.at(ready.set), ready)
        record(edit dispatcher, sets, edit logs, ready.task, ready.set, ops)
        dispatcher.recycle(ops)
      }
      :fair(set, slot) => {
        ops = dispatcher.serve_fairly(edit sets.at(set), slot)
        record(edit dispatcher, sets, edit logs, slot, set, ops)
      }
    }
  }

  proof dispatch.rest_is_settled(dispatcher)
}
