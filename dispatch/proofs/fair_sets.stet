// How the sleepers of the fair sets stand for the model in rules.stet.

part of dispatch

// Whether every watcher whom a fair set's counters would let through has been noticed.
spec fn are_noticed(fair: FairSleepers, sets: [SetInfo], values: [List<Int>]) -> Bool {
  opaque
  every set: Id<CounterSet> {
    if rules.is_among(sets, set) and rules.is_fair_in(sets, set) {
      fair.covers_set(set, values.get(set.index) else [])
    }
  }
}

// Whether a fair set's sleeper is the next to go, and all else has been noticed.
pub spec fn Dispatcher.offers_fairly(self, set: Id<CounterSet>, slot: Slot) -> Bool {
  @world.is_next(slot)
    and @state(slot) == :on_fair_set
    and @world.task(slot).request.set == set
    and @has_noticed_all(none, none)
}

proof fn fair_sleepers_are_asleep(dispatcher: Dispatcher) {
  require dispatcher.is_valid()
  claim every slot: Slot {
    task = dispatcher.world.task(slot)
    if task.status == :asleep and dispatcher.world.is_fair(task.request.set) {
      dispatcher.fair.view(slot) == fair_view(task) and task.age <= dispatcher.world.clock
    } else {
      dispatcher.fair.view(slot) is none
    }
  }
}

spec fn fair_view(task: rules.Task) -> fair_sleepers.SleeperView {
  fair_sleepers.SleeperView { request: task.request, ticket: task.age }
}

// A new list's age and ticket needn't be equal, so long as both come after every sleeper's.
proof fn same_lists_are_held_up(dispatcher: Dispatcher, request: Request, age: Int, ticket: Int) {
  spec world = dispatcher.world

  require dispatcher.is_valid(), age == ticket or min(age, ticket) > world.clock

  claim world.is_held_up(request, age)
    == dispatcher.fair.is_held_up(request, ticket, world.values_of(request.set))

  fair_sleepers_are_asleep(dispatcher)
}

// What the fair sleepers can spare is what the model lets a new list take, on either kind of set.
pub proof fn spare_is_for_the_taking(
  dispatcher: Dispatcher,
  counters: CounterSet,
  counter: Int,
  spare: Int,
  has_undo: Bool,
) {
  spec world = dispatcher.world

  require dispatcher.is_valid(),
    dispatcher.fits(counters),
    dispatcher.fair.can_spare(counters, counter, spare)

  claim every amount: Amount {
    ops = operations.taking(counter, amount, has_undo)
    (can_proceed(counters.values, ops)
        and not world.is_held_up(Request.of(counters.id, ops), world.clock + 1))
      == (amount <= spare)
  } by {
    ops = operations.taking(counter, amount, has_undo)
    same_lists_are_held_up(
      dispatcher,
      Request.of(counters.id, ops),
      world.clock + 1,
      Int.max_value(),
    )
  }
}

proof fn fair_sets_stay_noticed(before: Dispatcher, fair: FairSleepers, counters: CounterSet) {
  require before.is_valid(), before.fits(counters), fair.keeps_up_with(before.fair, counters)
  claim are_noticed(fair, before.world.sets, before.world.values)
}

proof fn fair_candidates_change(before: Dispatcher, after: Dispatcher) {
  require before.is_valid(), identical(after, Dispatcher { ..before, fair: after.fair })
  require after.fair.is_valid(), after.fair.has_sleepers_of(before.fair)
  require are_noticed(after.fair, after.world.sets, after.world.values)
  claim after.is_valid()

  one_task_changes(before, after, 0)
}

// The other fair sets are still noticed when a list changes one set's counters.
proof fn one_set_changes(
  before: Dispatcher,
  fair: FairSleepers,
  set: Id<CounterSet>,
  values: [Int],
) {
  spec world = before.world

  require before.is_valid(),
    world.has_set(set),
    not world.is_fair(set) or fair.covers_set(set, values)
  require every id: RowId {
    every level: Level {
      if id.set != set and before.fair.covers(id, level) { fair.covers(id, level) }
    }
  }

  claim are_noticed(fair, world.sets, rules.changed(world.values, set.index, values))
}

// A row whose gauge a list doesn't raise stays covered.
proof fn unraised_rows_stay_covered(dispatcher: Dispatcher, counters: CounterSet, ops: [Op]) {
  spec after = rules.after_list(counters.values, ops)

  require dispatcher.is_valid(), dispatcher.fits(counters), counters.is_fair

  claim every id: RowId {
    if id.set == counters.id and not (id.name is :gauge(gauge) and raises(ops, gauge.number)) {
      dispatcher.fair.covers(id, id.level(after))
    }
  } by {
    fair_sleepers.lower_levels_are_covered(
      dispatcher.fair,
      id,
      id.level(counters.values),
      id.level(after),
    )
  }
}

// Nobody waits in a fair set's lines or queues, so they have nothing to notice.
proof fn fair_gates_are_covered(dispatcher: Dispatcher, set: Id<CounterSet>) {
  require dispatcher.is_valid(), dispatcher.world.is_fair(set)
  claim every gate: GateId {
    every level: Level { gate.set != set or dispatcher.covers(gate, level) }
  }

  places = dispatcher.tasks.places
  prove every slot in 0..places.size { not is_at(places[slot], set) } by {
    look_at(dispatcher, u32(slot))
  }

  sleepers_have_old_tickets(dispatcher)
  queued_sleepers.empty_sets_are_covered(dispatcher.queued, set)
}

proof fn ready_fair_tasks_are_seen(dispatcher: Dispatcher, slot: Slot) {
  spec task = dispatcher.world.task(slot)

  require dispatcher.is_valid(),
    dispatcher.world.is_ready(slot),
    dispatcher.state(slot) == :on_fair_set

  claim dispatcher.fair.has_candidates() and dispatcher.fair.oldest_candidate() <= task.age

  look_at(dispatcher, slot)
  same_lists_are_held_up(dispatcher, task.request, task.age, task.age)
  fair_sleepers.none_is_overlooked(
    dispatcher.fair,
    slot,
    fair_view(task),
    dispatcher.world.values_of(task.request.set),
  )
}

proof fn first_in_fair_sets_is_next(dispatcher: Dispatcher, slot: Slot) {
  require dispatcher.is_valid(), dispatcher.has_noticed_all(none, none)
  require dispatcher.fair.view(slot) is some(view) and view.ticket <= dispatcher.oldest_candidate()
  claim if dispatcher.fair.view(slot) is some(view) {
    values = dispatcher.world.values_of(view.request.set)
    are_within(view.request.ops, values.size)
      and (not dispatcher.fair.can_go(view.request, view.ticket, values)
        or dispatcher.offers_fairly(view.request.set, slot))
  }

  task = dispatcher.world.task(slot)
  look_at(dispatcher, slot)
  same_lists_are_held_up(dispatcher, task.request, task.age, task.age)
  prove every other in 0..dispatcher.world.tasks.size {
    if dispatcher.world.is_ready(other) { task.age <= dispatcher.world.task(other).age }
  } by {
    ready_tasks_are_seen(dispatcher, u32(other))
  }
}

proof fn waking_from_a_fair_set(
  before: Dispatcher,
  after: Dispatcher,
  was: CounterSet,
  now: CounterSet,
  slot: Slot,
  ops: [Op],
) {
  spec request = before.world.task(slot).request

  require before.is_valid(), before.fits(was), before.offers_fairly(was.id, slot)
  require request == Request.of(was.id, ops), after.world == before.world.wake(slot)
  require now.has_gates_of(was), now.values == rules.after_list(was.values, ops)
  require after.fair.is_valid(), after.fair.has_changed(before.fair, slot, none)
  require after.fair.keeps_up_with(before.fair, now), after.fair.covers_set(now.id, now.values)
  require after.has_woken(before, slot, :applied, before.world.last_turn + 1),
    identical(after.queued, before.queued)

  claim after.is_valid() and after.fits(now) and after.has_noticed_all(none, none)
  claim after.world.cascade() == before.world.cascade() and after.leaves_other_sets(before, was.id)
  claim after.has_to_record(before, slot, was.id, ops) and after.can_record(slot)

  (old_places, places) = (before.tasks.places, after.tasks.places)
  look_at(before, slot)
  look_at_set(before, was.id)
  rules.request_acts_as_its_list(was.id, ops, was.values)
  values_stay_valid(before, request)
  one_set_changes(before, after.fair, was.id, now.values)
  waking(before.world, slot)
  rules.cascade_goes_on(before.world, slot)
  other_sets_lines_stay(old_places, places, slot)
  lines_stay_covered(old_places, places, slot, before.candidates.items())
  fair_gates_are_covered(before, was.id)
  prove after.is_right(slot)
  one_task_changes(before, after, slot)
  prove after.queued.fits(now)
  prove every set: Id<CounterSet> {
    if after.world.has_set(set) {
      after.world.values_of(set)
        == if set == was.id {
          rules.after_list(was.values, ops)
        } else {
          before.world.values_of(set)
        }
    }
  }
}
