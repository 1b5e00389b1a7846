// How the facility's three parts are kept in step.

part of semset

// Whether the sets, the sleepers and the undo logs all stand for the same model.
spec fn are_in_step(dispatcher: Dispatcher, sets: IdTable<CounterSet>, logs: UndoLogs) -> Bool {
  have_same_sets(dispatcher, sets, logs) and every slot: Slot {
    every set: Id<CounterSet> {
      every counter: Int {
        sets.has_removed(set)
          or logs.logged(slot, set, counter) == dispatcher.unrecorded(slot, set, counter)
      }
    }
  }
}

// No log has anything for an id that has yet to be given out.
spec fn have_same_sets(dispatcher: Dispatcher, sets: IdTable<CounterSet>, logs: UndoLogs) -> Bool {
  dispatcher.is_valid()
    and dispatcher.fits_all(sets)
    and sets.index_count() == dispatcher.world.sets.size
    and every slot: Slot {
      every set: Id<CounterSet> {
        every counter: Int {
          sets.has(set) or sets.has_removed(set) or logs.logged(slot, set, counter) == 0
        }
      }
    }
}

// Whether they're in step, but that one task's list has yet to be recorded.
spec fn is_one_list_behind(
  dispatcher: Dispatcher,
  sets: IdTable<CounterSet>,
  logs: UndoLogs,
  own_slot: Slot,
  own_set: Id<CounterSet>,
  ops: [Op],
) -> Bool {
  have_same_sets(dispatcher, sets, logs)
    and dispatcher.can_record(own_slot)
    and sets.has(own_set)
    and every slot: Slot {
      every set: Id<CounterSet> {
        every counter: Int {
          sets.has_removed(set)
            or logs.logged(slot, set, counter)
              == dispatcher.unrecorded(slot, set, counter)
                + if slot == own_slot and set == own_set { undone_change(ops, counter) } else { 0 }
        }
      }
    }
}

proof fn catching_up(
  before: Dispatcher,
  after: Dispatcher,
  sets: IdTable<CounterSet>,
  old_logs: UndoLogs,
  logs: UndoLogs,
  slot: Slot,
  set: Id<CounterSet>,
  ops: [Op],
) {
  require is_one_list_behind(before, sets, old_logs, slot, set, ops),
    after.has_new_record(before, slot)
  require logs.agrees_except(old_logs, slot)
  require every other: Id<CounterSet> {
    every counter: Int {
      if not sets.has_removed(other) {
        logs.owed(after.tasks, slot, sets, other, counter)
          == old_logs.owed(before.tasks, slot, sets, other, counter)
            - if other == set { undone_change(ops, counter) } else { 0 }
      }
    }
  }

  claim are_in_step(after, sets, logs)

  dispatch.record_changes(before, after, slot)
  dispatch.records_agree(before, sets, slot)
  dispatch.records_agree(after, sets, slot)
}

// Whether a log's adjustments have been applied to the sets, apart from those that are `left`.
spec fn are_adjusted(
  dispatcher: Dispatcher,
  sets: IdTable<CounterSet>,
  before: IdTable<CounterSet>,
  log: UndoLog,
  left: SpecMap<(Id<CounterSet>, Int), i128>,
) -> Bool {
  sets.has_ids_of(before) and every set: Id<CounterSet> {
    if sets.get(set) is some(counters) {
      counters.id == set
        and dispatcher.fits_gates(counters)
        and dispatcher.covers_set(counters)
        and before.get(set) is some(was)
        and was.values.size == counters.values.size
        and every counter, value in counters.values {
          value == max(
            was.values[counter]
              + if left.has((set, counter)) { 0 } else { log.logged(set, counter) },
            0,
          )
        }
    }
  }
}

// However a list is packed, it's the same request.
proof fn submitting(set: Id<CounterSet>, ops: [Op], values: [Int]) {
  spec request = Request.of(set, ops)
  claim can_proceed(values, request.ops) == can_proceed(values, ops)
  claim are_within(request.ops, values.size) == are_within(ops, values.size)
  claim every list: PackedList {
    if operations.are_alike(list.ops(), ops) { Request.of(set, list.ops()) == request }
  }

  rules.request_acts_as_its_list(set, ops, values)
}

// What follows when the model's `apply` is followed by its cascade.
proof fn applied_lists_add_up(before: Facility, task: TaskId, set: SetId, ops: [Op]) {
  spec (world, slot) = (before.world(), task.key.slot)
  spec start = world.apply(slot, Request.of(set.id, ops))
  claim if before.allows(task, set, ops) {
    every after: Facility {
      if after.world() == start.cascade() {
        after.has_applied(before, set, ops)
          and after.has_recorded(before, task, set, ops)
          and after.only_wakes_others(before, task)
          and every other: TaskId {
            if before.has_died(other) { after.has_died(other) }
          }
      }
    }
  }

  if before.allows(task, set, ops) {
    dispatch.look_at(before.dispatcher, slot)
    rules.request_acts_as_its_list(set.id, ops, world.values_of(set.id))
    rules.call_adds_up(world, start, slot)
  }
}

proof fn applying_keeps_it_running(before: Facility, task: TaskId, request: Request) {
  spec start = before.world().apply(task.key.slot, request)

  require before.status(task) == :running

  claim every after: Facility {
    if after.world() == start.cascade() { after.status(task) == :running }
  }

  rules.cascade_only_wakes(start)
}

proof fn applied_lists_protect(before: Facility, task: TaskId, set: SetId, ops: [Op]) {
  spec (world, request) = (before.world(), Request.of(set.id, ops))
  claim every slot in 0..world.tasks.size {
    if before.status(task) == :running and world.can_proceed(request) {
      world.apply(task.key.slot, request).cascade().protects(world, slot)
    }
  } by {
    dispatch.look_at(before.dispatcher, 0)
    rules.call_protects(world, slot, task.key.slot, request)
  }
}

proof fn cascades_protect(world: World) {
  claim every slot in 0..world.tasks.size { world.cascade().protects(world, slot) } by {
    rules.cascade_protects(world, slot)
  }
}

proof fn deaths_add_up(before: Facility, task: TaskId) {
  spec (world, slot) = (before.world(), task.key.slot)

  require before.status(task) != :dead

  claim every after: Facility {
    if after.world() == world.kill(slot) {
      after.has_undone(before, task)
        and after.only_wakes_others(before, task)
        and after.has_died(task)
        and every other: TaskId {
          if before.has_died(other) { after.has_died(other) }
        }
    }
  }

  dispatch.look_at(before.dispatcher, slot)
  rules.call_adds_up(world, world.resume(slot).die(slot), slot)
}

proof fn cancels_add_up(before: Facility, task: TaskId) {
  spec (world, slot) = (before.world(), task.key.slot)

  require before.status(task) == :asleep

  claim before.is_on_fair_set(task) == (before.dispatcher.state(slot) == :on_fair_set)
  claim every after: Facility {
    if after.world() == world.cancel(slot) {
      after.has_only_woken(before)
        and after.only_wakes_others(before, task)
        and every other: TaskId {
          if before.has_died(other) { after.has_died(other) }
        }
    }
  }

  dispatch.look_at(before.dispatcher, slot)
  rules.call_adds_up(world, world.resume(slot), slot)
}

// A set's sleepers hold up nobody on another set.
proof fn removing_wakes_no_others(before: Facility, set: SetId) {
  spec after = before.world().remove_set(set.id)
  claim if before.world().has_set(set.id) { after.cascade() == after }

  dispatch.rest_is_settled(before.dispatcher)
  if before.world().has_set(set.id) { rules.removing_leaves_it_settled(before.world(), set.id) }
}
