// How the tasks' records, the lines and the queues stand for the model in rules.stet.

part of dispatch

pub spec fn Dispatcher.is_valid(self) -> Bool {
  opaque
  @has_valid_parts() and @has_right_tasks() and @owns_all_sleepers() and @world.has_distinct_ages()
}

spec fn Dispatcher.has_valid_parts(self) -> Bool {
  @tasks.size() == @world.tasks.size
    and @tasks.size() <= 1 << 32
    and 0 <= @last_ticket
    and 0 <= @world.last_turn
    and @last_ticket == @world.clock
    and has_valid_sets(@world.sets, @world.values)
    and @queued.is_valid()
    and @fair.is_valid()
    and are_noticed(@fair, @world.sets, @world.values)
    and is_heap(@candidates.items(), is_older)
    and @wakeups.name == :wakeups
    and @wakeups.spans(@tasks.places)
}

spec fn has_valid_sets(sets: [SetInfo], values: [List<Int>]) -> Bool {
  opaque
  sets.size == values.size and every index, set in sets {
    set.id.index == index
      and set.size == values[index].size
      and set.size <= 1 << 56
      and every value in values[index] { value >= 0 }
  }
}

spec fn Dispatcher.has_right_tasks(self) -> Bool {
  opaque
  every slot: Slot { @is_right(slot) }
}

spec fn Dispatcher.owns_all_sleepers(self) -> Bool {
  opaque
  every id: SleeperId {
    if @queued.has(id) { @is_queued_as(@queued.view(id).task, id) }
  }
}

pub spec fn Dispatcher.is_queued_as(self, slot: Slot, id: SleeperId) -> Bool {
  @state(slot) == :queued and @tasks.view(slot).sleeper == id
}

pub spec fn Dispatcher.state(self, slot: Slot) -> State { @tasks.view(slot).state }

spec fn Dispatcher.place(self, slot: Slot) -> Place {
  @tasks.places.get(slot) else task_table.nowhere()
}

spec fn Dispatcher.is_right(self, slot: Slot) -> Bool {
  (view, task) = (@tasks.view(slot), @world.task(slot))
  stands_for(view, @place(slot), task, @world.sets)
    and view.ticket <= @world.clock
    and task.age <= @world.clock
    and task.turn <= @world.last_turn
    and (view.state != :queued
      or (@queued.has(view.sleeper) and sleeps_as(@queued.view(view.sleeper), slot, task)))
    and @fair.view(slot) == (if view.state == :on_fair_set { fair_view(task) } else { none })
    and (not view.is_candidate
      or (@place(slot).chain is some(:line(gate))
        and @candidates.items().has(Candidate.of(slot, view.ticket, gate))))
}

spec fn Candidate.of(slot: Slot, ticket: Int, gate: GateId) -> Candidate {
  Candidate {
    ticket: max(Int.min_value(), min(ticket, Int.max_value())),
    slot,
    set: gate.set,
    gauge: Gauge { number: gate.gauge },
  }
}

spec fn Candidate.gate(self) -> GateId { GateId { set: @set, gauge: @gauge.number } }

spec fn stands_for(view: TaskView, place: Place, task: rules.Task, sets: [SetInfo]) -> Bool {
  opaque
  view.generation == task.generation and task.status == status_of(view.state) and match view.state {
    :vacant => place == task_table.nowhere() and task.done.is_empty() and not view.list.needs_undo()
    :running => place == task_table.nowhere()
    :applied | :set_removed => place == wakeup_place(task.turn)
    :queued => place == task_table.nowhere() and can_wait(task, sets, is_fair: false)
    :on_fair_set => place == task_table.nowhere() and can_wait(task, sets, is_fair: true)
    :in_line => can_wait(task, sets, is_fair: false)
      and waits_by(view.list, view.watched, task.request)
      and view.set == task.request.set.index
      and view.ticket == task.age
      and place == line_place(task.request.set, view.watched_op(), task.age)
  }
}

pub spec fn status_of(state: State) -> rules.Status {
  match state {
    :running => :running
    :in_line | :queued | :on_fair_set => :asleep
    :applied => :applied
    :set_removed => :set_removed
    :vacant => :dead
  }
}

spec fn can_wait(task: rules.Task, sets: [SetInfo], is_fair: Bool) -> Bool {
  set = task.request.set
  rules.is_among(sets, set)
    and sets[set.index].is_fair == is_fair
    and are_within(task.request.ops, sets[set.index].size)
    and task.age > max(sets[set.index].created, 0)
}

// Whether a packed list is this request's.
pub spec fn packs(list: PackedList, request: Request) -> Bool {
  opaque
  list.is_whole() and are_alike(list.ops(), request.ops)
}

pub spec fn waits_by(list: PackedList, watched: Int, request: Request) -> Bool {
  packs(list, request) and 0 <= watched < list.size() and list.at(watched).change() <= 0
}

spec fn sleeps_as(sleeper: SleeperView, slot: Slot, task: rules.Task) -> Bool {
  opaque
  sleeper.task == slot
    and sleeper.set == task.request.set
    and sleeper.ticket == task.age
    and are_alike(sleeper.ops, task.request.ops)
}

spec data Turn { number: Int }

spec fn wakeup_place(turn: Int) -> Place { Place { chain: :wakeups, rank: turn, need: 0 } }

spec fn line_place(set: Id<CounterSet>, op: PackedOp, age: Int) -> Place {
  Place { chain: :line(GateId { set, gauge: op.awaited().number }), rank: age, need: -op.change() }
}

// A set's gates

// Whether a set's counters, lines and queues are all up to date.
pub spec fn Dispatcher.fits(self, counters: CounterSet) -> Bool {
  @fits_gates(counters) and counters.values == @world.values_of(counters.id)
}

pub spec fn Dispatcher.fits_gates(self, counters: CounterSet) -> Bool {
  @world.has_set(counters.id)
    and @world.sets[counters.id.index].created == counters.created
    and @world.sets[counters.id.index].is_fair == counters.is_fair
    and @world.sets[counters.id.index].size == counters.values.size
    and counters.created <= @world.clock
    and @queued.fits(counters)
    and have_lines(@tasks.places, counters.id, counters.gates)
}

pub spec fn Dispatcher.fits_all(self, sets: IdTable<CounterSet>) -> Bool {
  every id: Id<CounterSet> {
    if sets.get(id) is some(counters) {
      counters.id == id and @fits(counters)
    } else {
      not @world.has_set(id)
    }
  }
}

spec fn have_lines(places: [Place], set: Id<CounterSet>, gates: [Gate]) -> Bool {
  opaque
  every gauge, gate in gates { is_line(places, GateId { set, gauge }, gate.line, gate.need) }
}

spec fn is_line(places: [Place], gate: GateId, line: Chain, need: u16) -> Bool {
  opaque
  line.name == :line(gate) and line.spans(places) and every place in places {
    if place.chain == :line(gate) {
      counter_set.admits(need, place.need)
        and 0 <= place.need < 1 << 15
        and (gate.gauge % 2 == 0 or place.need == 0)
    }
  }
}

// Whether work on one set has left the other sets, and what each task's log has to hold, as they
// were.
pub spec fn Dispatcher.carries_on(self, before: Dispatcher, set: Id<CounterSet>) -> Bool {
  @leaves_other_sets(before, set) and @owes_as(before)
}

pub spec fn Dispatcher.leaves_other_sets(self, before: Dispatcher, set: Id<CounterSet>) -> Bool {
  @world.sets == before.world.sets and every other: CounterSet {
    if other.id != set and before.fits(other) { @fits(other) }
  }
}

// What a task's log has to hold: its adjustment, less what's in its record.
pub spec fn Dispatcher.unrecorded(self, slot: Slot, set: Id<CounterSet>, counter: Int) -> Int {
  @world.task(slot).adjustment(set, counter)
    - recorded(@tasks.view(slot), @world.sets, set, counter)
}

pub spec fn recorded(view: TaskView, sets: [SetInfo], set: Id<CounterSet>, counter: Int) -> Int {
  is_held = view.state != :in_line
    and rules.is_among(sets, set)
    and view.set == set.index
    and view.ticket >= sets[set.index].created
  if is_held { -view.list.undone(counter) } else { 0 }
}

pub spec fn Dispatcher.owes_as(self, before: Dispatcher) -> Bool {
  every slot: Slot {
    every set: Id<CounterSet> {
      every counter: Int {
        @unrecorded(slot, set, counter) == before.unrecorded(slot, set, counter)
      }
    }
  }
}

// Who has been noticed

// Whether each task in a line that's let through at this level has a candidate there that's as old.
spec fn covers_line(places: [Place], candidates: [Candidate], gate: GateId, level: Level) -> Bool {
  opaque
  every place in places {
    if place.chain == :line(gate) and place.need <= level.value {
      any candidate in candidates { candidate.gate() == gate and candidate.ticket <= place.rank }
    }
  }
}

pub spec fn Dispatcher.covers_line(self, gate: GateId, level: Level) -> Bool {
  covers_line(@tasks.places, @candidates.items(), gate, level)
}

pub spec fn Dispatcher.covers(self, gate: GateId, level: Level) -> Bool {
  @covers_line(gate, level) and @queued.covers(gate, level)
}

pub spec fn Dispatcher.level(self, gate: GateId) -> Level {
  Level.of(@world.values_of(gate.set), gate)
}

// Whether everyone whom a counter would let through has been noticed, but for one line and one
// gate's queues.
pub spec fn Dispatcher.has_noticed_all(self, but_line: GateId?, but_queues: GateId?) -> Bool {
  every gate: GateId {
    if @world.has_set(gate.set) {
      (gate == but_line or @covers_line(gate, @level(gate)))
        and (gate == but_queues or @queued.covers(gate, @level(gate)))
    }
  }
}

// Whether no line or queue has anything to serve, though a fair set may have.
pub spec fn Dispatcher.has_calm_gates(self) -> Bool {
  @candidates.is_empty() and not @queued.has_candidates() and @has_noticed_all(none, none)
}

// Whether there's no cascade to run, which is how things stand between calls.
pub spec fn Dispatcher.is_at_rest(self) -> Bool {
  not @has_candidates() and @has_noticed_all(none, none)
}

pub spec fn Dispatcher.covers_as_much_as(self, before: Dispatcher) -> Bool {
  @covers_lines_of(before) and every gate: GateId {
    every level: Level {
      if before.queued.covers(gate, level) { @queued.covers(gate, level) }
    }
  }
}

spec fn Dispatcher.covers_lines_of(self, before: Dispatcher) -> Bool {
  every gate: GateId {
    every level: Level {
      if before.covers_line(gate, level) { @covers_line(gate, level) }
    }
  }
}

// The gate at which a sleeping task waits. On a fair set, it's none that the set has.
spec fn Dispatcher.gate_of(self, slot: Slot) -> GateId {
  if @place(slot).chain is some(:line(gate)) {
    gate
  } else if @state(slot) == :on_fair_set {
    GateId { set: @world.task(slot).request.set, gauge: -1 }
  } else {
    @queued.gate_of(@tasks.view(slot).sleeper)
  }
}

// Lemmas

// What's known of one task.
pub proof fn look_at(dispatcher: Dispatcher, slot: Slot) {
  require dispatcher.is_valid()
  claim dispatcher.has_valid_parts() and dispatcher.is_right(slot)
  claim dispatcher.world.task(slot).status == status_of(dispatcher.state(slot))
  claim dispatcher.world.task(slot).generation == dispatcher.tasks.view(slot).generation
  claim dispatcher.state(slot) == :vacant or 0 < slot < dispatcher.tasks.size()
  claim (dispatcher.place(slot) == task_table.nowhere())
    == (dispatcher.state(slot) is (:vacant | :running | :queued | :on_fair_set))
  claim (dispatcher.place(slot).chain is some(:line(_))) == (dispatcher.state(slot) == :in_line)
  claim (dispatcher.place(slot).chain == :wakeups) == dispatcher.world.task(slot).has_wakeup()
  claim if dispatcher.world.task(slot).status == :asleep {
    dispatcher.world.is_fair(dispatcher.world.task(slot).request.set)
      == (dispatcher.state(slot) == :on_fair_set)
  }
}

// Whether all that has changed is about one task, apart from the counters and the clocks.
spec fn Dispatcher.differs_only_at(self, before: Dispatcher, changed: Slot) -> Bool {
  @tasks.agrees_except(before.tasks, changed)
    and (every slot: Slot {
      slot == changed
        or (@place(slot) == before.place(slot) and @world.task(slot) == before.world.task(slot))
    })
    and @fair.has_changed(before.fair, changed, @fair.view(changed))
    and @world.sets == before.world.sets
    and @world.clock >= before.world.clock
    and @world.last_turn >= before.world.last_turn
    and (every candidate in before.candidates.items() {
      candidate.slot == changed or @candidates.items().has(candidate)
    })
    and every id: SleeperId {
      if before.queued.has(id) and before.queued.view(id).task != changed {
        @queued.has(id) and @queued.view(id) == before.queued.view(id)
      } else {
        not @queued.has(id) or (@queued.view(id).task == changed and @is_queued_as(changed, id))
      }
    }
}

proof fn one_task_changes(before: Dispatcher, after: Dispatcher, changed: Slot) {
  require before.is_valid(),
    after.has_valid_parts(),
    after.differs_only_at(before, changed),
    after.is_right(changed)
  require if after.world.task(changed).status == :asleep {
    (was, age) = (before.world.task(changed), after.world.task(changed).age)
    age > before.world.clock or (was.status == :asleep and was.age == age)
  }

  claim after.is_valid()

  prove every slot: Slot { after.is_right(slot) } by { look_at(before, slot) }

  prove every slot in 0..after.world.tasks.size {
    slot == changed
      or (after.world.tasks[slot] == before.world.task(slot)
        and after.world.tasks[slot].age <= before.world.clock)
  }
}

spec fn differ_only_at(before: [Place], after: [Place], changed: Slot) -> Bool {
  changed < before.size
    and before.size == after.size
    and every slot, place in after { slot == changed or place == before[slot] }
}

proof fn other_chains_stay(before: [Place], after: [Place], changed: Slot, chain: Chain) {
  require differ_only_at(before, after, changed), chain.spans(before)
  require before[changed].chain != chain.name, after[changed].chain != chain.name
  claim chain.spans(after)
}

spec fn is_at(place: Place, set: Id<CounterSet>) -> Bool {
  place.chain is some(:line(gate)) and gate.set == set
}

proof fn other_sets_lines_stay(before: [Place], after: [Place], changed: Slot) {
  require differ_only_at(before, after, changed)
  claim every other: CounterSet {
    if have_lines(before, other.id, other.gates)
        and not is_at(before[changed], other.id)
        and not is_at(after[changed], other.id) {
      have_lines(after, other.id, other.gates)
    }
  }
}

// Whether the only change to a set is in the line at one gate.
spec fn has_one_new_line(now: CounterSet, was: CounterSet, changed: Int) -> Bool {
  now.id == was.id
    and now.created == was.created
    and now.is_fair == was.is_fair
    and now.values == was.values
    and now.gates.size == was.gates.size
    and every gauge, gate in now.gates {
      gate.queues == was.gates[gauge].queues and (gauge == changed or gate == was.gates[gauge])
    }
}

proof fn one_line_changes(
  before: [Place],
  after: [Place],
  changed: Slot,
  was: CounterSet,
  now: CounterSet,
  at: Gauge,
) {
  require differ_only_at(before, after, changed), have_lines(before, was.id, was.gates)
  require has_one_new_line(now, was, at.number), 0 <= at.number < now.gates.size
  require is_line(after, now.gate_id(at), now.gates[at.number].line, now.gates[at.number].need)
  require not is_at(before[changed], was.id) or before[changed].chain == :line(was.gate_id(at))
  require not is_at(after[changed], was.id) or after[changed].chain == :line(was.gate_id(at))
  claim have_lines(after, now.id, now.gates)
}

proof fn lines_stay_covered(
  before: [Place],
  after: [Place],
  changed: Slot,
  candidates: [Candidate],
) {
  require differ_only_at(before, after, changed)
  claim every gate: GateId {
    every level: Level {
      if covers_line(before, candidates, gate, level)
          and (after[changed].chain != :line(gate) or after[changed].need > level.value) {
        covers_line(after, candidates, gate, level)
      }
    }
  }
}

proof fn look_at_line(dispatcher: Dispatcher, counters: CounterSet, gauge: Gauge) {
  require dispatcher.fits_gates(counters)
  claim counters.gates.size == 2 * counters.values.size
  claim if 0 <= gauge.number < counters.gates.size {
    gate = counters.gates[gauge.number]
    is_line(dispatcher.tasks.places, counters.gate_id(gauge), gate.line, gate.need)
      and gate.line.name == :line(counters.gate_id(gauge))
      and gate.line.spans(dispatcher.tasks.places)
  }
}

proof fn look_at_set(dispatcher: Dispatcher, set: Id<CounterSet>) {
  require dispatcher.is_valid(), dispatcher.world.has_set(set)
  claim set.index < dispatcher.world.values.size
  claim dispatcher.world.values_of(set).size == dispatcher.world.sets[set.index].size
  claim every value in dispatcher.world.values_of(set) { value >= 0 }
  claim dispatcher.world.values_of(set).size <= 1 << 56
}

// What a packed list and the request that it packs have in common.
pub proof fn unpack(list: PackedList, request: Request, values: [Int]) {
  require packs(list, request), every value in values { value >= 0 }
  claim list.is_whole() and every at in 0..list.size() { list.at(at).is_valid() }
  claim every counter: Int { undone_change(request.ops, counter) == list.undone(counter) }
  claim every counter: Int {
    net_change(request.ops, counter) == net_change(list.ops(), counter)
  }

  claim can_proceed(values, request.ops) == can_proceed(values, list.ops())
  claim are_within(request.ops, values.size)
    == every at in 0..list.size() { list.at(at).counter() < values.size }
  claim can_proceed(values, request.ops) == every at in 0..list.size() {
    list.at(at).counter() < values.size and list.at(at).is_possible(values[list.at(at).counter()])
  }

  operations.alike_lists_act_alike(list.ops(), request.ops, values)
  packed.undone_adds_up(list)
  packed.proceeds_unless_held_back(list, values)
}

// An operation that's held back is waiting for its gate's level to reach its need.
proof fn need_is_level(op: PackedOp, values: [Int]) {
  require op.is_valid(), op.counter() < values.size, values[op.counter()] >= 0
  claim if op.change() <= 0 {
    op.is_possible(values[op.counter()]) == (-op.change() <= level_of(values, op.awaited().number))
  }
}

// Whether the only change is that a task has gone to sleep.
pub spec fn Dispatcher.has_put_to_sleep(
  self,
  before: Dispatcher,
  slot: Slot,
  request: Request,
  counters: CounterSet,
) -> Bool {
  @is_valid()
    and @has_calm_gates()
    and @fits(counters)
    and counters.id == request.set
    and @world == before.world.sleep(slot, request)
    and @carries_on(before, request.set)
}

// Whether a running task can wait in a line or a queue on this request, whatever holds it back.
pub spec fn Dispatcher.can_put_to_sleep(
  self,
  slot: Slot,
  request: Request,
  counters: CounterSet,
) -> Bool {
  @can_sleep(slot, request, counters) and not counters.is_fair
}

pub spec fn Dispatcher.can_sleep(self, slot: Slot, request: Request, counters: CounterSet) -> Bool {
  @is_valid()
    and @has_calm_gates()
    and @fits(counters)
    and counters.id == request.set
    and @state(slot) == :running
    and are_within(request.ops, counters.values.size)
}

pub spec fn Dispatcher.can_put_in_line(
  self,
  slot: Slot,
  request: Request,
  counters: CounterSet,
  list: PackedList,
  watched: Int,
) -> Bool {
  @can_put_to_sleep(slot, request, counters)
    and not @tasks.view(slot).list.needs_undo()
    and is_held_by(list, watched, request, counters.values)
}

pub spec fn is_held_by(list: PackedList, watched: Int, request: Request, values: [Int]) -> Bool {
  waits_by(list, watched, request)
    and list.at(watched).counter() < values.size
    and not list.at(watched).is_possible(values[list.at(watched).counter()])
}

// Whether the only change is that a task is running again.
pub spec fn Dispatcher.has_resumed(self, before: Dispatcher, slot: Slot) -> Bool {
  @is_valid() and @has_calm_gates() and @world == before.world.resume(slot) and @owes_as(before)
}

// Whether the only change is that more have been noticed.
pub spec fn Dispatcher.only_adds_candidates(self, before: Dispatcher) -> Bool {
  @is_valid()
    and @world == before.world
    and @tasks.places == before.tasks.places
    and @owes_as(before)
    and (every slot: Slot { @tasks.view(slot).list == before.tasks.view(slot).list })
    and @covers_as_much_as(before)
    and @fair.covers_as_much_as(before.fair)
    and (every counters: CounterSet {
      if before.queued.fits(counters) { @queued.fits(counters) }
    })
}

// Whether a slot is the oldest in a line whose need is met, or is none if there's no such task.
spec fn is_first_met(places: [Place], gate: GateId, level: Level, found: Slot?) -> Bool {
  (if found is some(slot) {
    task_table.is_in(places, slot, :line(gate)) and places[slot].need <= level.value
  } else {
    true
  })
    and every place in places {
      if place.chain == :line(gate) and place.need <= level.value {
        found is some(slot) and places[slot].rank <= place.rank
      }
    }
}

proof fn sleepers_have_old_tickets(dispatcher: Dispatcher) {
  require dispatcher.is_valid()
  claim every id: SleeperId {
    if dispatcher.queued.has(id) {
      sleeper = dispatcher.queued.view(id)
      task = dispatcher.world.task(sleeper.task)
      dispatcher.is_queued_as(sleeper.task, id)
        and task.is_asleep_on(sleeper.set)
        and sleeper.ticket == task.age
        and task.age <= dispatcher.world.clock
    }
  }
}

pub spec fn Dispatcher.has_noticed(
  self,
  before: Dispatcher,
  now: CounterSet,
  was: CounterSet,
) -> Bool {
  @only_adds_candidates(before)
    and @fits_gates(now)
    and now.id == was.id
    and now.values == was.values
}

pub spec fn Dispatcher.covers_at(self, counters: CounterSet, gauge: Gauge) -> Bool {
  gate = counters.gate_id(gauge)
  @covers(gate, Level.of(counters.values, gate))
}

// Whether the only change is that a task is out of the line at a gate.
spec fn Dispatcher.has_unlinked(
  self,
  before: Dispatcher,
  slot: Slot,
  now: Gate,
  was: Gate,
) -> Bool {
  identical(self, Dispatcher { ..before, tasks: @tasks })
    and @tasks.has_views_of(before.tasks)
    and slot < before.tasks.size()
    and @tasks.places == before.tasks.places.with_item_at(slot, task_table.nowhere())
    and is_shorter(now, was, @tasks.places)
}

spec fn is_shorter(now: Gate, was: Gate, places: [Place]) -> Bool {
  now.line.spans(places)
    and now.line.name == was.line.name
    and now.need == was.need
    and now.queues == was.queues
}

// A new ticket or turn comes after all that are in the chains.
proof fn lines_are_old(dispatcher: Dispatcher) {
  require dispatcher.is_valid()
  claim every slot in 0..dispatcher.tasks.places.size {
    place = dispatcher.tasks.places[slot]
    place.chain is none
      or place.rank
        <= if place.chain == :wakeups { dispatcher.world.last_turn } else { dispatcher.world.clock }
  }
}

proof fn joining_a_line(
  before: Dispatcher,
  after: Dispatcher,
  was: CounterSet,
  now: CounterSet,
  slot: Slot,
  request: Request,
  list: PackedList,
  watched: Size,
) {
  spec (op, age) = (list.at(watched), before.world.clock + 1)
  spec gauge = op.awaited()

  require before.can_put_in_line(slot, request, was, list, watched)
  require identical(after, Dispatcher {
    ..before,
    tasks: after.tasks,
    last_ticket: after.last_ticket,
    world: before.world.sleep(slot, request),
  })

  require after.last_ticket == age,
    after.tasks.agrees_except(before.tasks, slot),
    slot < before.tasks.size()
  require after.tasks.view(slot) == TaskView {
    ..before.tasks.view(slot).in_state(:in_line),
    watched,
    set: was.id.index,
    ticket: age,
    list,
  }

  require after.tasks.places == before.tasks.places.with_item_at(slot, line_place(was.id, op, age))
  require has_one_new_line(now, was, gauge.number), 0 <= gauge.number < now.gates.size
  require now.gates[gauge.number].line.name == :line(was.gate_id(gauge)),
    now.gates[gauge.number].line.spans(after.tasks.places)
  require every place in after.tasks.places {
    place.chain != :line(was.gate_id(gauge))
      or counter_set.admits(now.gates[gauge.number].need, place.need)
  }

  claim after.has_put_to_sleep(before, slot, request, now)

  (old_places, places) = (before.tasks.places, after.tasks.places)
  look_at(before, slot)
  look_at_line(before, was, gauge)
  need_is_level(op, was.values)
  other_chains_stay(old_places, places, slot, before.wakeups)
  prove is_line(
    places,
    was.gate_id(gauge),
    now.gates[gauge.number].line,
    now.gates[gauge.number].need,
  )
  one_line_changes(old_places, places, slot, was, now, gauge)
  other_sets_lines_stay(old_places, places, slot)
  lines_stay_covered(old_places, places, slot, before.candidates.items())
  prove after.is_right(slot)
  one_task_changes(before, after, slot)
  prove after.queued.fits(now)
}

// What stays true of the gates when a task goes from a line to the wakeups, or to no chain.
proof fn leaving_a_line(
  before: Dispatcher,
  after: Dispatcher,
  was: CounterSet,
  now: CounterSet,
  slot: Slot,
  gauge: Gauge,
) {
  spec (old_places, places) = (before.tasks.places, after.tasks.places)

  require before.is_valid(), before.fits_gates(was), differ_only_at(old_places, places, slot)
  require old_places[slot].chain == :line(was.gate_id(gauge)),
    places[slot].chain is not some(:line(_))
  require has_one_new_line(now, was, gauge.number), 0 <= gauge.number < now.gates.size
  require is_shorter(now.gates[gauge.number], was.gates[gauge.number], places)

  claim have_lines(places, now.id, now.gates) and before.queued.fits(now)
  claim places[slot].chain is not none or before.wakeups.spans(places)
  claim every other: CounterSet {
    if other.id != was.id and have_lines(old_places, other.id, other.gates) {
      have_lines(places, other.id, other.gates)
    }
  }

  claim every gate: GateId {
    every level: Level {
      if before.covers_line(gate, level) {
        covers_line(places, before.candidates.items(), gate, level)
      }
    }
  }

  look_at(before, slot)
  look_at_line(before, was, gauge)
  if places[slot].chain is none { other_chains_stay(old_places, places, slot, before.wakeups) }
}

// What stays true when only the queues at a set's gates have changed.
proof fn queues_change(before: Dispatcher, was: CounterSet, now: CounterSet) {
  require have_lines(before.tasks.places, was.id, was.gates), now.has_lines_of(was)
  claim have_lines(before.tasks.places, now.id, now.gates)
}

proof fn dropping_a_wakeup(before: Dispatcher, after: Dispatcher, slot: Slot) {
  require before.is_valid(),
    before.has_calm_gates(),
    before.world.task(slot).has_wakeup(),
    slot < before.tasks.size()
  require identical(after, Dispatcher {
    ..before,
    tasks: after.tasks,
    wakeups: after.wakeups,
    world: before.world.resume(slot),
  })

  require after.tasks.agrees_except(before.tasks, slot),
    after.tasks.view(slot) == before.tasks.view(slot).in_state(:running)
  require after.tasks.places == before.tasks.places.with_item_at(slot, task_table.nowhere())
  require after.wakeups.name == before.wakeups.name, after.wakeups.spans(after.tasks.places)
  claim after.has_resumed(before, slot)
  claim every counters: CounterSet {
    if before.fits(counters) { after.fits(counters) }
  }

  look_at(before, slot)
  other_sets_lines_stay(before.tasks.places, after.tasks.places, slot)
  lines_stay_covered(before.tasks.places, after.tasks.places, slot, before.candidates.items())
  one_task_changes(before, after, slot)
}
