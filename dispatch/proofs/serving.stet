// Why whoever is woken is the oldest that can proceed, and why nobody is left who could.

part of dispatch

// Whether the only change is that some of a cascade has been run, in one set.
pub spec fn Dispatcher.has_served(
  self,
  before: Dispatcher,
  now: CounterSet,
  was: CounterSet,
) -> Bool {
  @is_valid()
    and @fits(now)
    and now.id == was.id
    and @carries_on(before, now.id)
    and @world.cascade() == before.world.cascade()
}

// Whether a gate that was covered still is, unless it's the one that a list has raised.
pub spec fn Dispatcher.misses_no_more_than(self, before: Dispatcher) -> Bool {
  every gate: GateId {
    if @world.has_set(gate.set) {
      (not before.covers_line(gate, before.level(gate)) or @covers_line(gate, @level(gate)))
        and (not before.queued.covers(gate, before.level(gate))
          or @queued.covers(gate, @level(gate)))
    }
  }
}

// Whether the model has applied a list that a set's counters have yet to, and all else is at rest.
pub spec fn Dispatcher.is_ahead_of(self, counters: CounterSet, list: PackedList) -> Bool {
  @is_valid()
    and @fits_gates(counters)
    and list.is_whole()
    and can_proceed(counters.values, list.ops())
    and @world.values_of(counters.id) == rules.after_list(counters.values, list.ops())
    and not @has_candidates()
    and @covers_all_with(counters)
}

// Whether every gate is covered, going by these counters for their own set.
pub spec fn Dispatcher.covers_all_with(self, counters: CounterSet) -> Bool {
  every gate: GateId {
    if @world.has_set(gate.set) {
      @covers(
        gate,
        if gate.set == counters.id { Level.of(counters.values, gate) } else { @level(gate) },
      )
    }
  }
}

pub spec fn raises(ops: [Op], gauge: Int) -> Bool {
  any op in ops { gauge == 2 * op.counter + Int(op.change < 0) }
}

pub proof fn lower_levels_are_covered(
  dispatcher: Dispatcher,
  gate: GateId,
  high: Level,
  low: Level,
) {
  claim if low.value <= high.value {
    (not dispatcher.covers_line(gate, high) or dispatcher.covers_line(gate, low))
      and (not dispatcher.queued.covers(gate, high) or dispatcher.queued.covers(gate, low))
  }

  queued_sleepers.lower_levels_are_covered(dispatcher.queued, gate, high, low)
}

// A gate that a list doesn't raise stays covered.
pub proof fn unraised_gates_stay_covered(dispatcher: Dispatcher, values: [Int], ops: [Op]) {
  claim every gate: GateId {
    if not raises(ops, gate.gauge) {
      (was, now) = (Level.of(values, gate), Level.of(rules.after_list(values, ops), gate))
      (not dispatcher.covers_line(gate, was) or dispatcher.covers_line(gate, now))
        and (not dispatcher.queued.covers(gate, was) or dispatcher.queued.covers(gate, now))
    }
  }
}

proof fn packed_lists_raise(list: PackedList) {
  require list.is_whole()
  claim every gauge: Int { raises(list.ops(), gauge) == list.moves(gauge) }
}

// Each gate that a list raises, and at which nobody waits, is covered already.
proof fn quiet_gates_are_covered(dispatcher: Dispatcher, counters: CounterSet) {
  require dispatcher.fits_gates(counters)
  claim every gate: GateId {
    if gate.set == counters.id and counters.is_quiet_at(gate.gauge) {
      dispatcher.covers(gate, Level.of(counters.values, gate))
    }
  }
}

proof fn oldest_line_is_first(dispatcher: Dispatcher) {
  require dispatcher.is_valid()
  claim every candidate in dispatcher.candidates.items() {
    dispatcher.oldest_line() <= candidate.ticket
  }
}

// A task that could proceed is at a gate that lets it through, so a candidate there is as old.
proof fn ready_tasks_are_seen(dispatcher: Dispatcher, slot: Slot) {
  spec (gate, task) = (dispatcher.gate_of(slot), dispatcher.world.task(slot))

  require dispatcher.is_valid(), dispatcher.world.is_ready(slot)

  claim gate.set == task.request.set
    and dispatcher.state(slot) is (:in_line | :queued | :on_fair_set)
  claim if dispatcher.state(slot) == :in_line {
    task_table.is_in(dispatcher.tasks.places, slot, :line(gate))
      and dispatcher.place(slot).need <= dispatcher.level(gate).value
      and dispatcher.place(slot).rank == task.age
      and (not dispatcher.covers_line(gate, dispatcher.level(gate))
        or (not dispatcher.candidates.is_empty() and dispatcher.oldest_line() <= task.age))
  } else if dispatcher.state(slot) == :on_fair_set {
    dispatcher.fair.has_candidates() and dispatcher.fair.oldest_candidate() <= task.age
  } else {
    not dispatcher.queued.covers(gate, dispatcher.level(gate))
      or (dispatcher.queued.has_candidates() and dispatcher.queued.oldest_candidate() <= task.age)
  }

  look_at(dispatcher, slot)
  (view, values) = (dispatcher.tasks.view(slot), dispatcher.world.values_of(task.request.set))
  if view.state == :in_line {
    prove waits_by(view.list, view.watched, task.request)
    unpack(view.list, task.request, values)
    need_is_level(view.watched_op(), values)
    oldest_line_is_first(dispatcher)
  } else if view.state == :on_fair_set {
    ready_fair_tasks_are_seen(dispatcher, slot)
  } else {
    operations.alike_lists_act_alike(
      dispatcher.queued.view(view.sleeper).ops,
      task.request.ops,
      values,
    )
    if dispatcher.queued.covers(gate, dispatcher.level(gate)) {
      queued_sleepers.none_is_overlooked(dispatcher.queued, view.sleeper, values)
    }
  }
}

pub proof fn rest_is_settled(dispatcher: Dispatcher) {
  require dispatcher.is_valid(), dispatcher.is_at_rest()
  claim dispatcher.world.is_settled() and dispatcher.world.cascade() == dispatcher.world

  prove every slot in 0..dispatcher.world.tasks.size { not dispatcher.world.is_ready(slot) } by {
    ready_tasks_are_seen(dispatcher, u32(slot))
  }
}

// Whether no candidate, and nobody whom this line's counter lets through, is older than a task in
// it.
spec fn Dispatcher.is_first_in(self, gate: GateId, slot: Slot) -> Bool {
  age = @place(slot).rank
  task_table.is_in(@tasks.places, slot, :line(gate))
    and @has_noticed_all(gate, none)
    and (not @has_candidates() or age <= @oldest_candidate())
    and every place in @tasks.places {
      if place.chain == :line(gate) and place.need <= @level(gate).value { age <= place.rank }
    }
}

proof fn first_in_line_is_next(dispatcher: Dispatcher, gate: GateId, slot: Slot) {
  require dispatcher.is_valid(), dispatcher.is_first_in(gate, slot), dispatcher.world.is_ready(slot)
  claim dispatcher.world.is_next(slot)

  ready_tasks_are_seen(dispatcher, slot)
  prove every other in 0..dispatcher.world.tasks.size {
    if dispatcher.world.is_ready(other) {
      dispatcher.world.task(slot).age <= dispatcher.world.task(other).age
    }
  } by {
    ready_tasks_are_seen(dispatcher, u32(other))
  }
}

// What's known of a task in line.
proof fn look_in_line(dispatcher: Dispatcher, gate: GateId, slot: Slot) {
  spec (view, task) = (dispatcher.tasks.view(slot), dispatcher.world.task(slot))
  spec values = dispatcher.world.values_of(gate.set)

  require dispatcher.is_valid(), task_table.is_in(dispatcher.tasks.places, slot, :line(gate))

  claim view.state == :in_line
    and task.is_asleep_on(gate.set)
    and dispatcher.world.has_set(gate.set)
  claim not dispatcher.world.is_fair(gate.set)
  claim view.ticket == task.age and dispatcher.place(slot).rank == task.age
  claim view.list.is_whole()
    and packs(view.list, task.request)
    and are_within(task.request.ops, values.size)
  claim dispatcher.world.is_ready(slot) == can_proceed(values, view.list.ops())
  claim rules.after_list(values, task.request.ops) == rules.after_list(values, view.list.ops())

  look_at(dispatcher, slot)
  look_at_set(dispatcher, gate.set)
  unpack(view.list, task.request, values)
}

// The model's sets are still valid once a list that can proceed has been applied.
proof fn values_stay_valid(dispatcher: Dispatcher, request: Request) {
  spec world = dispatcher.world

  require dispatcher.is_valid(), world.counters_allow(request)

  claim has_valid_sets(
    world.sets,
    rules.changed(
      world.values,
      request.set.index,
      rules.after_list(world.values_of(request.set), request.ops),
    ),
  )

  values = world.values_of(request.set)
  prove every counter in 0..values.size {
    values[counter] + net_change(request.ops, counter) >= 0
  } by {
    operations.nothing_goes_negative(values, request.ops, counter)
  }
}

// Whether the model has applied a task's list, and has no other change but to that task's status.
spec fn has_applied(after: World, before: World, slot: Slot, request: Request) -> Bool {
  after.sets == before.sets
    and after.clock == before.clock
    and after.values == rules.changed(
      before.values,
      request.set.index,
      rules.after_list(before.values_of(request.set), request.ops),
    )
    and after.tasks.size == before.tasks.size
    and (every other: Slot { other == slot or after.task(other) == before.task(other) })
    and every set: Id<CounterSet> {
      every counter: Int {
        after.task(slot).adjustment(set, counter)
          == before.task(slot).adjustment(set, counter)
            - if set == request.set { undone_change(request.ops, counter) } else { 0 }
      }
    }
}

proof fn applying(world: World, slot: Slot, request: Request) {
  require slot < world.tasks.size
  claim has_applied(world.apply(slot, request), world, slot, request)
  claim world.apply(slot, request).task(slot)
    == rules.Task { ..world.task(slot), done: world.task(slot).done + [request] }
}

proof fn waking(world: World, slot: Slot) {
  spec task = world.task(slot)

  require slot < world.tasks.size

  claim has_applied(world.wake(slot), world, slot, task.request)
    and world.wake(slot).last_turn == world.last_turn + 1
  claim world.wake(slot).task(slot) == rules.Task {
    ..task,
    done: task.done + [task.request],
    status: :applied,
    turn: world.last_turn + 1,
  }
}

// Whether a task is at the end of the wakeups, and the table has no other change.
spec fn Dispatcher.has_woken(
  self,
  before: Dispatcher,
  slot: Slot,
  state: State,
  turn: Int,
) -> Bool {
  @tasks.agrees_except(before.tasks, slot)
    and @tasks.view(slot) == before.tasks.view(slot).in_state(state)
    and differ_only_at(before.tasks.places, @tasks.places, slot)
    and @place(slot) == wakeup_place(turn)
    and @wakeups.name == before.wakeups.name
    and @wakeups.spans(@tasks.places)
    and @last_ticket == before.last_ticket
    and identical(@candidates, before.candidates)
}

// Whether a task has been let through from a line, in the model and all but the set's counters.
spec fn Dispatcher.has_let_through(
  self,
  before: Dispatcher,
  slot: Slot,
  now: CounterSet,
  was: CounterSet,
) -> Bool {
  @is_valid()
    and @fits_gates(now)
    and now.id == was.id
    and now.values == was.values
    and @carries_on(before, now.id)
    and @world.cascade() == before.world.cascade()
    and @world.values_of(now.id)
      == rules.after_list(before.world.values_of(now.id), before.tasks.view(slot).list.ops())
    and (every set: Id<CounterSet> {
      if set != now.id and @world.has_set(set) {
        @world.values_of(set) == before.world.values_of(set)
      }
    })
    and identical(@queued, before.queued)
    and identical(@candidates, before.candidates)
    and @covers_lines_of(before)
}

proof fn letting_through(
  before: Dispatcher,
  after: Dispatcher,
  was: CounterSet,
  now: CounterSet,
  slot: Slot,
  gauge: Gauge,
) {
  require before.is_valid(), before.fits_gates(was), before.world.is_next(slot)
  require task_table.is_in(before.tasks.places, slot, :line(was.gate_id(gauge)))
  require after.has_woken(before, slot, :applied, before.world.last_turn + 1),
    after.world == before.world.wake(slot)
  require identical(after.queued, before.queued), identical(after.fair, before.fair)
  require has_one_new_line(now, was, gauge.number), 0 <= gauge.number < now.gates.size
  require is_shorter(now.gates[gauge.number], was.gates[gauge.number], after.tasks.places)
  claim after.has_let_through(before, slot, now, was)

  (view, request) = (before.tasks.view(slot), before.world.task(slot).request)
  look_at(before, slot)
  look_at_set(before, was.id)
  look_in_line(before, was.gate_id(gauge), slot)
  unpack(view.list, request, before.world.values_of(was.id))
  leaving_a_line(before, after, was, now, slot, gauge)
  values_stay_valid(before, request)
  one_set_changes(
    before,
    before.fair,
    was.id,
    rules.after_list(before.world.values_of(was.id), request.ops),
  )
  waking(before.world, slot)
  rules.cascade_goes_on(before.world, slot)
  prove view.set == was.id.index and view.ticket > was.created
  prove after.is_right(slot)
  one_task_changes(before, after, slot)
  prove after.owes_as(before)
}

// A popped candidate only leaves its own line uncovered.
proof fn other_lines_stay_covered(
  places: [Place],
  before: [Candidate],
  after: [Candidate],
  gone: Candidate,
) {
  require every candidate in before { candidate == gone or after.has(candidate) }
  claim every gate: GateId {
    every level: Level {
      if gate != gone.gate() and covers_line(places, before, gate, level) {
        covers_line(places, after, gate, level)
      }
    }
  }
}

// Whether a queued sleeper is the next to go, and all else has been noticed.
pub spec fn Dispatcher.offers(self, ready: Ready) -> Bool {
  @world.is_next(ready.task)
    and @is_queued_as(ready.task, ready.sleeper)
    and @world.task(ready.task).request.set == ready.set
    and @has_noticed_all(none, @queued.gate_of(ready.sleeper))
}

// Whether the only change is that some of a cascade has been run, in any of the sets.
pub spec fn Dispatcher.has_served_in(
  self,
  before: Dispatcher,
  sets: IdTable<CounterSet>,
  old_sets: IdTable<CounterSet>,
) -> Bool {
  @is_valid()
    and @fits_all(sets)
    and sets.has_ids_of(old_sets)
    and @world.sets == before.world.sets
    and @owes_as(before)
    and @world.cascade() == before.world.cascade()
}

proof fn queues_move(
  before: Dispatcher,
  after: Dispatcher,
  old_sets: IdTable<CounterSet>,
  sets: IdTable<CounterSet>,
) {
  require before.fits_all(old_sets), identical(after, Dispatcher { ..before, queued: after.queued })
  require after.queued.fits_all(sets), queued_sleepers.have_same_lines(sets, old_sets)
  claim after.fits_all(sets)
}

proof fn first_in_queues_is_next(dispatcher: Dispatcher, sets: IdTable<CounterSet>, ready: Ready) {
  require dispatcher.is_valid(),
    dispatcher.fits_all(sets),
    dispatcher.queued.is_first_to_go(ready, sets)
  require dispatcher.queued.view(ready.sleeper).ticket
    < min(dispatcher.oldest_line(), dispatcher.fair.oldest_candidate())
  require dispatcher.has_noticed_all(none, dispatcher.queued.gate_of(ready.sleeper))
  claim dispatcher.offers(ready)

  sleepers_have_old_tickets(dispatcher)
  look_in_queue(dispatcher, ready.task)
  prove every other in 0..dispatcher.world.tasks.size {
    if dispatcher.world.is_ready(other) {
      dispatcher.world.task(ready.task).age <= dispatcher.world.task(other).age
    }
  } by {
    ready_tasks_are_seen(dispatcher, u32(other))
    if dispatcher.state(u32(other)) == :queued { look_in_queue(dispatcher, u32(other)) }
  }
}

// What's known of a queued task.
pub proof fn look_in_queue(dispatcher: Dispatcher, slot: Slot) {
  spec (id, task) = (dispatcher.tasks.view(slot).sleeper, dispatcher.world.task(slot))
  spec (sleeper, values) =
    (dispatcher.queued.view(id), dispatcher.world.values_of(task.request.set))

  require dispatcher.is_valid(), dispatcher.state(slot) == :queued

  claim dispatcher.queued.has(id) and sleeper.task == slot and sleeper.ticket == task.age
  claim task.is_asleep_on(sleeper.set)
    and dispatcher.world.has_set(sleeper.set)
    and not dispatcher.world.is_fair(sleeper.set)
    and are_within(sleeper.ops, values.size)
  claim dispatcher.world.is_ready(slot) == can_proceed(values, sleeper.ops)
  claim rules.after_list(values, task.request.ops) == rules.after_list(values, sleeper.ops)
  claim every counter: Int {
    undone_change(task.request.ops, counter) == undone_change(sleeper.ops, counter)
  }

  look_at(dispatcher, slot)
  operations.alike_lists_act_alike(sleeper.ops, task.request.ops, values)
}

// Whether what each task's log has to hold is the same, but that one has yet to record a list.
pub spec fn Dispatcher.has_to_record(
  self,
  before: Dispatcher,
  changed: Slot,
  own: Id<CounterSet>,
  ops: [Op],
) -> Bool {
  every slot: Slot {
    every set: Id<CounterSet> {
      every counter: Int {
        @unrecorded(slot, set, counter)
          == before.unrecorded(slot, set, counter)
            - if slot == changed and set == own { undone_change(ops, counter) } else { 0 }
      }
    }
  }
}

// Whether all has been noticed, but for the gates that a list has raised.
pub spec fn Dispatcher.has_noticed_all_but(self, set: Id<CounterSet>, ops: [Op]) -> Bool {
  every gate: GateId {
    if @world.has_set(gate.set) {
      @covers(gate, @level(gate)) or (gate.set == set and raises(ops, gate.gauge))
    }
  }
}

spec fn Dispatcher.can_let_through(
  self,
  slot: Slot,
  counters: CounterSet,
  gauge: Gauge,
  list: PackedList,
  is_first: Bool,
) -> Bool {
  task_table.is_in(@tasks.places, slot, :line(counters.gate_id(gauge)))
    and @world.is_next(slot)
    and list == @tasks.view(slot).list
    and (not is_first or counters.gates.get(gauge.number)?.line.first == slot)
}

// The head of a line, if no queue waits at its gate and no other gate has been raised, is first.
proof fn head_is_first(dispatcher: Dispatcher, counters: CounterSet, gauge: Gauge) {
  spec gate = counters.gate_id(gauge)

  require dispatcher.is_valid(),
    dispatcher.fits_gates(counters),
    0 <= gauge.number < counters.gates.size
  require counters.gates[gauge.number].queues.is_empty(),
    dispatcher.has_noticed_all(gate, gate),
    not dispatcher.has_candidates()

  claim dispatcher.has_noticed_all(gate, none)
  claim counters.gates[gauge.number].line.is_empty()
    or dispatcher.is_first_in(gate, counters.gates[gauge.number].line.first)
}

// A line that its counter doesn't let through is covered.
proof fn closed_lines_are_covered(dispatcher: Dispatcher, counters: CounterSet, gauge: Gauge) {
  spec gate = counters.gate_id(gauge)

  require dispatcher.fits(counters), 0 <= gauge.number < counters.gates.size

  claim counters.is_line_open(gauge) or dispatcher.covers_line(gate, dispatcher.level(gate))
}

// If the head of the line takes back what an operation adds, it goes next, and the counters end as
// they began.
proof fn taker_is_next(dispatcher: Dispatcher, counters: CounterSet, op: PackedOp, slot: Slot) {
  spec (list, gauge) = (dispatcher.tasks.view(slot).list, op.moved())

  require op.is_valid(),
    dispatcher.is_ahead_of(counters, PackedList.single(op)),
    0 <= gauge.number < counters.gates.size
  require counters.gates[gauge.number].queues.is_empty(),
    counters.gates[gauge.number].line.first == slot
  require slot != task_table.nobody, list.takes_back(op)

  claim dispatcher.can_let_through(slot, counters, gauge, list, true)
  claim rules.after_list(dispatcher.world.values_of(counters.id), list.ops()) == counters.values

  (given, gate) = (PackedList.single(op), counters.gate_id(gauge))
  values = dispatcher.world.values_of(counters.id)
  unraised_gates_stay_covered(dispatcher, counters.values, given.ops())
  packed_lists_raise(given)
  head_is_first(dispatcher, counters, gauge)
  look_in_line(dispatcher, gate, slot)
  look_at_set(dispatcher, counters.id)
  packed.changes_add_up(given)
  packed.changes_add_up(list)
  packed.proceeds_unless_held_back(given, counters.values)
  packed.proceeds_unless_held_back(list, values)
  prove every counter: Int {
    net_change(list.ops(), counter) == -net_change(given.ops(), counter)
  }

  prove can_proceed(values, list.ops())
  first_in_line_is_next(dispatcher, gate, slot)
}

proof fn sleepers_have_other_tickets(dispatcher: Dispatcher, slot: Slot) {
  require dispatcher.is_valid(), dispatcher.state(slot) == :in_line
  claim every id: SleeperId {
    if dispatcher.queued.has(id) {
      dispatcher.queued.view(id).ticket != dispatcher.world.task(slot).age
    }
  } by {
    sleepers_have_old_tickets(dispatcher)
  }
}

// Whether a task's record is for what it holds, and not for a list that it's waiting on.
pub spec fn Dispatcher.can_record(self, slot: Slot) -> Bool {
  @world.task(slot).status is (:running | :applied)
}

// What follows when the model applies a running task's list.
proof fn running_task_applies(before: Dispatcher, after: Dispatcher, slot: Slot, request: Request) {
  require before.is_valid(), before.state(slot) == :running, before.world.can_proceed(request)
  require not before.world.is_fair(request.set)
    or before.fair.covers_set(
      request.set,
      rules.after_list(before.world.values_of(request.set), request.ops),
    )
  require identical(after, Dispatcher { ..before, world: before.world.apply(slot, request) })
  claim after.is_valid()
    and after.can_record(slot)
    and after.has_to_record(before, slot, request.set, request.ops)
  claim after.leaves_other_sets(before, request.set) and after.world.clock == before.world.clock
  claim every set: Id<CounterSet> {
    if after.world.has_set(set) {
      values = before.world.values_of(set)
      after.world.values_of(set)
        == if set == request.set { rules.after_list(values, request.ops) } else { values }
    }
  }

  look_at(before, slot)
  values_stay_valid(before, request)
  one_set_changes(
    before,
    before.fair,
    request.set,
    rules.after_list(before.world.values_of(request.set), request.ops),
  )
  applying(before.world, slot, request)
  one_task_changes(before, after, slot)
}

proof fn waking_from_a_queue(
  before: Dispatcher,
  after: Dispatcher,
  was: CounterSet,
  changed: CounterSet,
  now: CounterSet,
  ready: Ready,
) {
  spec (slot, ops) = (ready.task, before.queued.view(ready.sleeper).ops)

  require before.is_valid(), before.fits(was), before.offers(ready), was.id == ready.set
  require changed.has_gates_of(was), changed.values == rules.after_list(was.values, ops)
  require now.has_lines_of(changed), after.queued.is_valid(), after.queued.fits(now)
  require identical(after.fair, before.fair)
  require not after.queued.has(ready.sleeper),
    after.queued.agrees_except(before.queued, ready.sleeper)
  require after.queued.keeps_up_with(before.queued, now),
    after.queued.has_noticed(before.queued.gate_of(ready.sleeper), now.values)
  require after.has_woken(before, slot, :applied, before.world.last_turn + 1),
    after.world == before.world.wake(slot)

  claim after.is_valid()
    and after.fits(now)
    and after.has_noticed_all_but(ready.set, ops)
    and after.can_record(slot)
  claim after.world.cascade() == before.world.cascade()
    and after.leaves_other_sets(before, ready.set)
  claim after.has_to_record(before, slot, ready.set, ops)

  (old_places, places) = (before.tasks.places, after.tasks.places)
  look_at(before, slot)
  look_at_set(before, ready.set)
  look_in_queue(before, slot)
  sleepers_have_old_tickets(before)
  queued_sleepers.gate_is_its_sets(before.queued, ready.sleeper, was.values.size)
  values_stay_valid(before, before.world.task(slot).request)
  one_set_changes(before, before.fair, ready.set, now.values)
  waking(before.world, slot)
  rules.cascade_goes_on(before.world, slot)
  queues_change(before, changed, now)
  other_sets_lines_stay(old_places, places, slot)
  lines_stay_covered(old_places, places, slot, before.candidates.items())
  unraised_gates_stay_covered(before, was.values, ops)
  prove after.is_right(slot)
  one_task_changes(before, after, slot)
  prove every set: Id<CounterSet> {
    if after.world.has_set(set) {
      after.world.values_of(set)
        == if set == ready.set {
          rules.after_list(was.values, ops)
        } else {
          before.world.values_of(set)
        }
    }
  }
}

proof fn more_candidates_cover_as_much(places: [Place], before: [Candidate], after: [Candidate]) {
  require every candidate in before { after.has(candidate) }
  claim every gate: GateId {
    every level: Level {
      if covers_line(places, before, gate, level) { covers_line(places, after, gate, level) }
    }
  }
}
