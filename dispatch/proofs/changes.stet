// Why the model is still followed when sets and tasks come and go, and when a record changes.

part of dispatch

// Whether the only change is to what one task's record holds.
pub spec fn Dispatcher.has_new_record(self, before: Dispatcher, slot: Slot) -> Bool {
  (was, now) = (before.tasks.view(slot), @tasks.view(slot))
  identical(self, Dispatcher { ..before, tasks: @tasks })
    and @tasks.has_changed(before.tasks, slot, TaskView {
      ..was,
      set: now.set,
      ticket: now.ticket,
      list: now.list,
    })
    and (now.ticket == was.ticket or now.ticket <= before.world.clock)
}

pub proof fn record_changes(before: Dispatcher, after: Dispatcher, slot: Slot) {
  require before.is_valid(), before.can_record(slot), after.has_new_record(before, slot)
  claim after.is_valid() and after.state(slot) != :in_line

  one_task_changes(before, after, slot)
}

// The undo logs' proofs go by the real sets, and these by the model's.
pub proof fn records_agree(dispatcher: Dispatcher, sets: IdTable<CounterSet>, slot: Slot) {
  require dispatcher.fits_all(sets), dispatcher.state(slot) != :in_line
  claim every set: Id<CounterSet> {
    every counter: Int {
      recorded(dispatcher.tasks.view(slot), dispatcher.world.sets, set, counter)
        == undo.held_in(dispatcher.tasks.view(slot), sets, set, counter)
    }
  }
}

// Whether a running task's list can proceed, when all is at rest.
pub spec fn Dispatcher.can_apply(
  self,
  slot: Slot,
  counters: CounterSet,
  list: PackedList,
  request: Request,
) -> Bool {
  @is_valid()
    and @is_at_rest()
    and @fits(counters)
    and not counters.is_fair
    and @state(slot) == :running
    and counters.id == request.set
    and packs(list, request)
    and can_proceed(counters.values, request.ops)
}

// Whether the model has applied a running task's packed list, and the counters have yet to.
pub spec fn Dispatcher.has_accepted(
  self,
  before: Dispatcher,
  slot: Slot,
  counters: CounterSet,
  list: PackedList,
  request: Request,
) -> Bool {
  @is_ahead_of(counters, list)
    and @world == before.world.apply(slot, request)
    and @leaves_other_sets(before, counters.id)
    and @can_record(slot)
}

proof fn sets_change(before: Dispatcher, after: Dispatcher, changed: Id<CounterSet>) {
  require before.is_valid(), after.has_valid_parts(), after.world.tasks == before.world.tasks
  require identical(after, Dispatcher {
    ..before,
    last_ticket: after.last_ticket,
    world: after.world,
  })

  require after.world.clock >= before.world.clock, after.world.last_turn >= before.world.last_turn
  require every slot: Slot { not before.world.task(slot).is_asleep_on(changed) }
  require every set: Id<CounterSet> {
    if set != changed and before.world.has_set(set) {
      after.world.has_set(set) and after.world.sets[set.index] == before.world.sets[set.index]
    }
  }

  claim after.is_valid()

  prove every slot: Slot { after.is_right(slot) } by {
    prove not before.world.task(slot).is_asleep_on(changed)
  }
}

// Whether the only change is that a set has come or gone.
pub spec fn Dispatcher.has_changed_set(self, before: Dispatcher, changed: Id<CounterSet>) -> Bool {
  @is_valid()
    and @has_calm_gates()
    and (every set: Id<CounterSet> {
      set == changed or @world.has_set(set) == before.world.has_set(set)
    })
    and (every other: CounterSet {
      if other.id != changed and before.fits(other) { @fits(other) }
    })
    and every slot: Slot {
      every set: Id<CounterSet> {
        every counter: Int {
          if set != changed or @world.has_set(set) {
            @unrecorded(slot, set, counter) == before.unrecorded(slot, set, counter)
          }
        }
      }
    }
}

proof fn adding_a_set(before: Dispatcher, after: Dispatcher, counters: CounterSet) {
  spec id = counters.id

  require before.is_valid(), before.has_calm_gates(), before.has_room_for(id), counters.is_new()
  require counters.created == before.world.clock + 1, after.last_ticket == counters.created
  require identical(after, Dispatcher {
    ..before,
    last_ticket: after.last_ticket,
    world: before.world.create_set(id, counters.values, counters.is_fair),
  })

  claim after.has_changed_set(before, id) and after.fits(counters)

  places = before.tasks.places
  look_at(before, 0)
  prove every slot: Slot {
    not before.world.task(slot).is_asleep_on(id)
      and not is_at(before.place(slot), id)
      and before.tasks.view(slot).ticket <= before.world.clock
  } by {
    look_at(before, slot)
  }

  prove every slot in 0..places.size { not is_at(places[slot], id) }

  sleepers_have_old_tickets(before)
  queued_sleepers.new_sets_fit(before.queued, counters)

  fair_sleepers_are_asleep(before)
  fair_sleepers.empty_sets_are_covered(before.fair, id, counters.values)
  a_new_set_is_valid(before.world, id, counters.values, counters.is_fair)
  sets_change(before, after, id)
}

// Whether a new set can have this id.
pub spec fn Dispatcher.has_room_for(self, id: Id<CounterSet>) -> Bool {
  id.index <= @world.sets.size
    and every set: Id<CounterSet> { set.index != id.index or not @world.has_set(set) }
}

proof fn dropping_a_set(before: Dispatcher, after: Dispatcher, id: Id<CounterSet>) {
  require before.is_valid(),
    before.has_calm_gates(),
    before.world.has_set(id),
    after.world.last_turn >= before.world.last_turn
  require every slot: Slot { not before.world.task(slot).is_asleep_on(id) }
  require identical(after, Dispatcher {
    ..before,
    world: World {
      ..before.world,
      sets: before.world.sets.with_item_at(id.index, SetInfo {
        ..before.world.sets[id.index],
        is_removed: true,
      }),
      last_turn: after.world.last_turn,
    },
  })

  claim after.has_changed_set(before, id)

  sets_change(before, after, id)
}

// Whether some of a set's sleepers have been taken out, and the model has no other change.
spec fn has_taken_out(now: World, was: World, set: Id<CounterSet>, taken: [(Int, Slot)]) -> Bool {
  now == World { ..was, tasks: now.tasks }
    and now.tasks.size == was.tasks.size
    and (every slot: Slot {
      task = was.task(slot)
      now.task(slot) == task
        or (task.is_asleep_on(set) and now.task(slot) == rules.Task { ..task, status: :running })
    })
    and lists_sleepers(taken, was, set)
    and (every entry in taken { now.task(entry.1).status == :running })
    and every slot: Slot {
      if now.task(slot) != was.task(slot) {
        any entry in taken { entry.1 == slot }
      }
    }
}

// Whether these are the ages and slots of different tasks that were asleep on a set.
spec fn lists_sleepers(taken: [(Int, Slot)], world: World, set: Id<CounterSet>) -> Bool {
  (every entry in taken {
    world.task(entry.1).is_asleep_on(set) and world.task(entry.1).age == entry.0
  })
    and every j in 0..taken.size {
      every i in 0..taken.size { i == j or taken[i].1 != taken[j].1 }
    }
}

// Whether the model is as it was, but that a set's sleepers up to some age have been woken, and the
// rest are running.
spec fn has_evicted(now: World, was: World, set: Id<CounterSet>, age: Int) -> Bool {
  now == World { ..was, tasks: now.tasks, last_turn: was.last_turn + age }
    and now.tasks.size == was.tasks.size
    and every slot: Slot {
      task = was.task(slot)
      now.task(slot)
        == if not task.is_asleep_on(set) {
          task
        } else if task.age <= age {
          task.evicted(was.last_turn)
        } else {
          rules.Task { ..task, status: :running }
        }
    }
}

// Whether these are just the sleepers on a set, oldest first.
spec fn is_in_order(taken: [(Int, Slot)], world: World, set: Id<CounterSet>) -> Bool {
  (every entry in taken {
    world.task(entry.1).is_asleep_on(set)
      and world.task(entry.1).age == entry.0
      and 0 < entry.0 <= world.clock
  })
    and (every j in 0..taken.size {
      every i in 0..j { taken[i].0 < taken[j].0 }
    })
    and every slot: Slot {
      if world.task(slot).is_asleep_on(set) {
        any entry in taken { entry.1 == slot }
      }
    }
}

proof fn ages_are_readings(dispatcher: Dispatcher) {
  require dispatcher.is_valid()
  claim every slot: Slot {
    if dispatcher.world.task(slot).status == :asleep {
      0 < dispatcher.world.task(slot).age <= dispatcher.world.clock
    }
  }
}

// Each of a set's sleepers is at one of its gates, once none is among the fair ones.
proof fn sleepers_are_at_gates(dispatcher: Dispatcher, counters: CounterSet) {
  require dispatcher.is_valid(), dispatcher.fits(counters)
  require every slot: Slot { dispatcher.fair.view(slot)?.request.set != counters.id }
  claim every slot: Slot {
    if dispatcher.world.task(slot).is_asleep_on(counters.id) {
      dispatcher.gate_of(slot).set == counters.id
        and 0 <= dispatcher.gate_of(slot).gauge < 2 * counters.values.size
    }
  } by {
    look_at(dispatcher, slot)
    view = dispatcher.tasks.view(slot)
    if view.state == :queued {
      queued_sleepers.gate_is_its_sets(dispatcher.queued, view.sleeper, counters.values.size)
    } else {
      unpack(view.list, dispatcher.world.task(slot).request, counters.values)
    }
  }
}

// Whether the sets and the clock are as they were, and nobody has come to a chain or a queue.
pub spec fn Dispatcher.has_gates_of(self, before: Dispatcher) -> Bool {
  @world.sets == before.world.sets
    and @world.clock == before.world.clock
    and identical(@queued, before.queued)
    and identical(@candidates, before.candidates)
    and @covers_lines_of(before)
    and every counters: CounterSet {
      if before.fits_gates(counters) { @fits_gates(counters) }
    }
}

// Whether all of a set's gates are covered, going by its real counters.
pub spec fn Dispatcher.covers_set(self, counters: CounterSet) -> Bool {
  (not counters.is_fair or @fair.covers_set(counters.id, counters.values)) and every gate: GateId {
    if gate.set == counters.id { @covers(gate, Level.of(counters.values, gate)) }
  }
}

// Whether the fair sets are covered, going by what a task's death will leave.
pub spec fn Dispatcher.covers_adjustments(self, slot: Slot) -> Bool {
  every set: Id<CounterSet> {
    if @world.has_set(set) and @world.is_fair(set) {
      @fair.covers_set(set, rules.adjusted(@world.values_of(set), @world.task(slot), set))
    }
  }
}

proof fn dying(before: Dispatcher, slot: Slot) {
  spec world = before.world.die(slot)

  require before.is_valid(), before.covers_adjustments(slot)

  claim has_valid_sets(world.sets, world.values)
  claim are_noticed(before.fair, world.sets, world.values)
  claim every set: Id<CounterSet> {
    if before.world.has_set(set) {
      world.values_of(set)
        == rules.adjusted(before.world.values_of(set), before.world.task(slot), set)
    }
  }
}

// Whether all of a set's sleepers are at its gates from `low` up to `high`.
spec fn Dispatcher.sleep_between(self, set: Id<CounterSet>, low: Int, high: Int) -> Bool {
  every slot: Slot {
    if @world.task(slot).is_asleep_on(set) {
      @gate_of(slot).set == set and low <= @gate_of(slot).gauge < high
    }
  }
}

proof fn first_wakeup_is_first(dispatcher: Dispatcher) {
  require dispatcher.is_valid()
  claim if dispatcher.wakeups.is_empty() {
    dispatcher.world.has_no_wakeups()
  } else {
    dispatcher.world.has_first_wakeup(dispatcher.wakeups.first)
  }

  look_at(dispatcher, dispatcher.wakeups.first)
  prove every slot in 0..dispatcher.world.tasks.size {
    if dispatcher.world.task(slot).has_wakeup() {
      not dispatcher.wakeups.is_empty()
        and dispatcher.world.task(dispatcher.wakeups.first).turn <= dispatcher.world.task(slot).turn
    }
  }
}

proof fn spawning(before: Dispatcher, after: Dispatcher, slot: Slot, generation: Int) {
  spec (old_places, places) = (before.tasks.places, after.tasks.places)

  require before.is_valid(),
    identical(after, Dispatcher {
      ..before,
      tasks: after.tasks,
      world: before.world.spawn(slot, generation),
    })

  require after.tasks.view(slot) == task_table.fresh(:running, generation),
    after.tasks.agrees_except(before.tasks, slot)
  require before.state(slot) == :vacant, slot <= before.tasks.size()
  require places
    == if slot < before.tasks.size() { old_places } else { old_places + [task_table.nowhere()] }

  claim after.is_valid() and after.has_gates_of(before) and after.owes_as(before)

  look_at(before, slot)
  if slot == before.tasks.size() {
    a_new_place_changes_nothing(old_places, before.candidates.items())
  }

  prove after.is_right(slot)
  one_task_changes(before, after, slot)
}

proof fn a_new_place_changes_nothing(places: [Place], candidates: [Candidate]) {
  spec more = places + [task_table.nowhere()]
  claim every chain: Chain {
    if chain.spans(places) { chain.spans(more) }
  }

  claim every counters: CounterSet {
    if have_lines(places, counters.id, counters.gates) {
      have_lines(more, counters.id, counters.gates)
    }
  }

  claim every gate: GateId {
    every level: Level {
      if covers_line(places, candidates, gate, level) { covers_line(more, candidates, gate, level) }
    }
  }
}

proof fn a_new_set_is_valid(world: World, id: Id<CounterSet>, values: [Int], is_fair: Bool) {
  spec after = world.create_set(id, values, is_fair)

  require has_valid_sets(world.sets, world.values),
    id.index <= world.sets.size,
    values.size <= 1 << 56,
    every value in values { value >= 0 }

  claim has_valid_sets(after.sets, after.values)
}
