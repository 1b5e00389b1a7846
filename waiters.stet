// Puts tasks to sleep, and wakes them in order.
//
// A task with a short list waits in a line, at a counter that holds it back. When that counter lets
// the line through, the list at its head can nearly always proceed, so a wait costs a few links. If
// it can't, the task moves to the queues of sleepers.stet, which cost more but suit any list.

part proofs/waiters, proofs/serving, proofs/changes

import ./conditions { Gauge, level_of }
import ./counter_set { CounterSet, Gate, GateId }
import ./id_table { Id, IdTable }
import ./operations { Amount, Op, are_alike, are_within, can_proceed, net_change, undone_change }
import ./packed { PackedList, PackedOp }
import ./rules { Request, SetInfo, World }
import ./sleepers { Level, Ready, SleeperId, SleeperView, Sleepers }
import ./task_table { Chain, Key, Place, Slot, State, TaskTable, TaskView }
import ./undo

// The largest Int is kept to stand for nobody.
type Ticket = Int where it < Int.max_value()

// A task in line that its counter no longer held back.
type Candidate { ticket: Int, slot: Slot, set: Id<CounterSet>, gauge: Gauge }

pub type Waiters {
  pub tasks: TaskTable = TaskTable.new(),
  pub readonly sleepers: Sleepers = Sleepers.new(),

  // The tasks whose waits have ended, until their wakeups are collected.
  wakeups: Chain = Chain.new(:wakeups),

  // The lines to serve, which is empty between cascades. If a line that isn't being served has a
  // task that its counter doesn't hold back, this has one from that line that's at least as old.
  candidates: Heap<Candidate> = Heap(),

  // Tickets put sleepers, and the making of sets, in order. A lower one is older.
  last_ticket: Ticket = 0,

  // What the whole facility stands for.
  pub readonly world: ProofOnly<World> = proof_only(World.new()),
}

pub fn Waiters.new() -> Waiters {
  claim result.is_valid() and result.is_calm() and result.world == World.new()
  claim every slot: Slot { result.state(slot) == :vacant }

  Waiters {}
}

fn Waiters.draw_ticket(edit self) -> Int {
  @last_ticket += 1
  @last_ticket
}

// Makes a set that nobody waits on.
pub fn Waiters.new_set(edit self, id: Id<CounterSet>, starting_values: [Amount]) -> CounterSet {
  proved require @is_valid() and @is_calm() and @has_room_for(id)
  claim @has_changed_set(old self, id) and @fits(result) and result.id == id
  claim @world == (old @world).create_set(id, starting_values)

  proof look_at(self, 0)
  counters = CounterSet.new(id, starting_values, created: @draw_ticket())
  @world = proof_only(@world.create_set(id, starting_values))
  proof adding_a_set(old self, self, counters)
  counters
}

pub inline fn Waiters.add_task(edit self) -> Key {
  proved require @is_valid()
  claim @is_valid() and @has_gates_of(old self) and @owes_as(old self)
  claim @world == (old @world).spawn(result.slot, result.generation())
    and (old @world).has_room_for(result.slot, result.generation())

  key = @tasks.add()
  @world = proof_only(@world.spawn(key.slot, key.generation()))
  proof spawning(old self, self, key.slot, key.generation())
  key
}

// Removes a running task, whose adjustments the caller has taken from its record and applied.
pub inline fn Waiters.remove_task(edit self, key: Key) {
  proved require @is_valid()
    and @tasks.is_running(key)
    and not @tasks.view(key.slot).list.needs_undo()
  claim @is_valid() and @has_gates_of(old self) and @world == (old @world).die(key.slot)
  claim every set: Id<CounterSet> {
    if @world.has_set(set) {
      @world.values_of(set)
        == rules.adjusted((old @world).values_of(set), (old @world).task(key.slot), set)
    }
  }

  claim every slot: Slot {
    every set: Id<CounterSet> {
      every counter: Int {
        @unrecorded(slot, set, counter)
          == if slot == key.slot { 0 } else { (old self).unrecorded(slot, set, counter) }
      }
    }
  }

  proof look_at(self, key.slot)
  proof dying(self, key.slot)
  @tasks.remove(key)
  @world = proof_only(@world.die(key.slot))
  prove @is_right(key.slot)
  proof one_task_changes(old self, self, key.slot)
}

// Adds a dead task's adjustment to a counter, stopping at zero.
pub inline fn Waiters.adjust(edit self, edit counters: CounterSet, counter: Int, adjustment: i128) {
  proved require @is_valid() and @fits_gates(counters) and @covers_set(counters)
  claim @only_adds_candidates(old self) and @fits_gates(counters) and @covers_set(counters)
  claim counters.id == (old counters).id and counters.values.size == (old counters).values.size
  claim every at, value in counters.values {
    value
      == if at == counter {
        max((old counters).values[at] + adjustment, 0)
      } else {
        (old counters).values[at]
      }
  }

  counters.adjust(counter, adjustment)
  gauge = Gauge.moved(counter, adjustment)
  prove every gate: GateId {
    if gate.set == counters.id and gate.gauge != gauge.number {
      @covers(gate, Level.of(counters.values, gate))
    }
  } by {
    lower_levels_are_covered(
      self,
      gate,
      Level.of((old counters).values, gate),
      Level.of(counters.values, gate),
    )
  }

  @notice_change(edit counters, gauge)
}

// Returns the task whose wait ended first, which is then running, and whether its list was applied.
pub inline fn Waiters.collect_wakeup(edit self) -> (Slot, Bool)? {
  proved require @is_valid() and @is_calm()
  claim if result is some((slot, is_applied)) {
    (old @world).has_first_wakeup(slot)
      and is_applied == ((old @world).task(slot).status == :applied)
      and @has_resumed(old self, slot)
      and every counters: CounterSet {
        if (old self).fits(counters) { @fits(counters) }
      }
  } else {
    identical(self, old self) and @world.has_no_wakeups()
  }

  proof first_wakeup_is_first(self)
  if @wakeups.is_empty() { return none }
  slot = @wakeups.first
  proof look_at(self, slot)
  @tasks.unlink_first(edit @wakeups)
  is_applied = @tasks.at(slot).is_in(:applied)
  @tasks.set_state(slot, :running)
  @world = proof_only(@world.resume(slot))
  proof dropping_a_wakeup(old self, self, slot)
  (slot, is_applied)
}

// Records a running task's list in the task's own record, or changes nothing and returns false. The
// list has to be applied next.
pub inline fn Waiters.accept_quickly(
  edit self,
  slot: Slot,
  counters: CounterSet,
  list: PackedList,
) -> Bool {
  spec request = Request.of(counters.id, list.ops())
  proved require @can_apply(slot, counters, list, request)
  claim if result {
    @has_accepted(old self, slot, counters, list, request) and @owes_as(old self)
  } else {
    identical(self, old self)
  }

  proof look_at(self, slot)
  proof unpack(list, request, counters.values)
  if not undo.record_in_task(edit @tasks, slot, counters, list) { return false }
  proof record_changes(old self, self, slot)
  @accept(slot, counters, list)
  true
}

// Tells the model that a running task's list is to be recorded and applied next. This has no code.
pub inline fn Waiters.accept(edit self, _slot: Slot, _counters: CounterSet, _list: PackedList) {
  spec request = Request.of(_counters.id, _list.ops())
  proved require @can_apply(_slot, _counters, _list, request)
  claim @has_accepted(old self, _slot, _counters, _list, request)
  claim @has_to_record(old self, _slot, request.set, request.ops)

  proof unpack(_list, request, _counters.values)
  @world = proof_only(@world.apply(_slot, request))
  proof running_task_applies(old self, self, _slot, request)
}

// Puts a task in line at the counter of its operation number `watched`. The list takes over the
// task's record, so what was there has to have been moved to its undo log.
pub inline fn Waiters.join_line(
  edit self,
  slot: Slot,
  edit counters: CounterSet,
  list: PackedList,
  watched: Size,
) {
  spec request = Request.of((old counters).id, list.ops())
  proved require @can_put_in_line(slot, request, counters, list, watched)
    and counters.can_join(list, list.at(watched))
  claim @has_put_to_sleep(old self, slot, request, counters)

  proof look_at_line(self, counters, list.at(watched).awaited())
  proof unpack(list, request, counters.values)
  @enter_line(slot, edit counters, list, watched, list.at(watched).need())
}

// As `join_line`, for a line in which others need a different amount.
pub fn Waiters.join_mixed_line(
  edit self,
  slot: Slot,
  edit counters: CounterSet,
  list: PackedList,
  watched: Size,
) {
  spec request = Request.of((old counters).id, list.ops())
  proved require @can_put_in_line(slot, request, counters, list, watched)
  claim @has_put_to_sleep(old self, slot, request, counters)

  op = list.at(watched)
  least_need = min(counters.gate(op.awaited()).least_need(), op.need())
  proof look_at_line(self, counters, op.awaited())
  proof unpack(list, request, counters.values)
  @enter_line(slot, edit counters, list, watched, counter_set.mixed_need(least_need))
}

// The gate's new need has to suit this task and all that are in its line.
inline fn Waiters.enter_line(
  edit self,
  slot: Slot,
  edit counters: CounterSet,
  list: PackedList,
  watched: Size,
  need: u16,
) {
  spec request = Request.of((old counters).id, list.ops())
  proved require @can_put_in_line(slot, request, counters, list, watched)
  proved require counter_set.admits(need, -list.at(watched).change())
  proved require every place in @tasks.places {
    place.chain != :line(counters.gate_id(list.at(watched).awaited()))
      or counter_set.admits(need, place.need)
  }

  claim @has_put_to_sleep(old self, slot, request, counters)

  op = list.at(watched)
  proof {
    look_at(self, slot)
    look_at_line(self, counters, op.awaited())
    lines_are_old(self)
  }

  ticket = @draw_ticket()
  @tasks.set_in_line(slot, watched)
  @tasks.set_record(slot, counters.id.index, ticket, list)

  spec place = line_place(counters.id, op, ticket)
  edit gate = counters.gate(op.awaited())
  gate.need = need
  if not list.is_single() { gate.movable += 1 }
  @tasks.append(edit gate.line, slot, proof_only(place))
  @world = proof_only(@world.sleep(slot, request))
  proof joining_a_line(old self, self, old counters, counters, slot, request, list, watched)
}

// Where others have had to go to the queues, the line is probably full, and isn't worth counting.
pub fn Waiters.can_mix(self, gate: Gate, list: PackedList) -> Bool {
  gate.queues.is_empty()
    and gate.has_room_for(list)
    and @tasks.is_shorter(gate.line, counter_set.max_mixed)
}

pub fn Waiters.join_queue(edit self, slot: Slot, edit counters: CounterSet, ops: [Op]) {
  spec request = Request.of((old counters).id, ops)
  proved require @can_put_to_sleep(slot, request, counters)
  claim @has_put_to_sleep(old self, slot, request, counters)

  proof look_at(self, slot)
  proof sleepers_have_old_tickets(self)
  ticket = @draw_ticket()
  sleeper = @sleepers.add(slot, edit counters, ops, ticket, from_line: none)
  @tasks.set_queued(slot, sleeper)
  @world = proof_only(@world.sleep(slot, request))
  proof one_task_changes(old self, self, slot)
  proof queues_change(old self, old counters, counters)
}

// Drops a task's list if it's asleep, and its wakeup if it has one, and leaves it running.
pub fn Waiters.withdraw(edit self, slot: Slot, edit sets: IdTable<CounterSet>) {
  proved require @is_valid() and @is_calm() and @fits_all(sets) and @state(slot) != :vacant
  claim @has_resumed(old self, slot) and @fits_all(sets) and sets.has_ids_of(old sets)

  task = copy @tasks.at(slot)
  proof look_at(self, slot)
  if task.is_in(:in_line) {
    set = sets.id_at(task.set) else panic("removing a set empties its lines")
    prove set == @world.task(slot).request.set
    @stop_waiting(slot, edit sets.at(set))
  } else if task.is_in(:queued) {
    @stop_waiting(slot, edit sets.at(@sleepers.set_of(task.sleeper())))
  } else if not task.is_in(:running) {
    @tasks.unlink(edit @wakeups, slot)
    @tasks.set_state(slot, :running)
    @world = proof_only(@world.resume(slot))
    proof dropping_a_wakeup(old self, self, slot)
  }
}

// Drops a sleeping task's list, and leaves it running.
inline fn Waiters.stop_waiting(edit self, slot: Slot, edit counters: CounterSet) {
  proved require @is_valid()
    and @is_calm()
    and @fits(counters)
    and @world.task(slot).is_asleep_on(counters.id)
  claim @has_resumed(old self, slot) and @leaves_other_sets(old self, counters.id)
  claim @fits(counters) and counters.id == old counters.id
  claim every other: Slot {
    if @world.task(other).status == :asleep { @gate_of(other) == (old self).gate_of(other) }
  }

  proof look_at(self, slot)
  if @tasks.at(slot).is_in(:in_line) {
    gauge = @tasks.at(slot).watched().awaited()
    proof look_at_line(self, counters, gauge)
    @leave_line(edit counters.gate(gauge), slot)
    @tasks.set_list(slot, PackedList.new())
    @tasks.set_state(slot, :running)
    @world = proof_only(@world.resume(slot))
    proof leaving_a_line(old self, self, old counters, counters, slot, gauge)
    proof one_task_changes(old self, self, slot)
  } else {
    spec sleeper = @tasks.view(slot).sleeper
    proof sleepers.gate_is_its_sets(@sleepers, sleeper, counters.values.size)
    proof sleepers_have_old_tickets(self)
    @sleepers.remove(edit counters, @tasks.at(slot).sleeper())
    @tasks.set_state(slot, :running)
    @world = proof_only(@world.resume(slot))
    proof one_task_changes(old self, self, slot)
    proof queues_change(old self, old counters, counters)
  }

  prove every other: Slot {
    if @world.task(other).status == :asleep { @gate_of(other) == (old self).gate_of(other) }
  } by {
    look_at(self, other)
  }
}

// Wakes all of a removed set's sleepers, oldest first.
pub fn Waiters.wake_all(edit self, take counters: CounterSet) {
  spec set = (old counters).id
  spec world = old @world
  proved require @is_valid() and @is_calm() and @fits(counters)
  claim @has_changed_set(old self, set) and @world == world.remove_set(set)

  proof look_at(self, 0)
  proof ages_are_readings(self)
  var removed = @take_sleepers(counters)
  spec unsorted = removed
  removed.sort_by_int(((ticket, _)) => ticket)
  prove world.has_distinct_ages()
  prove lists_sleepers(removed, world, set)
  prove is_in_order(removed, world, set)
  spec var age = 0
  for at, (ticket, slot) in removed {
    invariant @is_valid() and @is_calm() and @carries_on(old self, set)
    invariant has_evicted(@world, world, set, age)
      and age == if at == 0 { 0 } else { removed[at - 1].0 }

    proof next_to_evict(removed, world, set, at)
    @evict(slot, proof_only(Turn { number: world.last_turn + ticket }))
    spec age = ticket
  }

  spec emptied = self
  prove every slot: Slot {
    if world.task(slot).is_asleep_on(set) { world.task(slot).age <= age }
  }

  @world = proof_only(world.remove_set(set))
  proof all_are_evicted(emptied.world, world, set, age)
  proof dropping_a_set(emptied, self, set)
}

// Ends the waits of all of a set's sleepers, and returns their tickets and slots.
inline fn Waiters.take_sleepers(edit self, take counters: CounterSet) -> List<(Int, Slot)> {
  spec set = (old counters).id
  proved require @is_valid() and @is_calm() and @fits(counters)
  claim @is_valid() and @is_calm() and @carries_on(old self, set)
  claim has_taken_out(@world, old @world, set, result)
  claim every slot: Slot { not @world.task(slot).is_asleep_on(set) }

  var taken = List<(Int, Slot)>(), emptied = counters
  proof sleepers_are_at_gates(self, emptied)
  gate_count = 2 * emptied.values.size
  for number in 0..gate_count {
    invariant @is_valid()
      and @is_calm()
      and @carries_on(old self, set)
      and @fits(emptied)
      and emptied.id == set
    invariant has_taken_out(@world, old @world, set, taken)
      and @sleep_between(set, number, gate_count)

    while @any_waiter(emptied, Gauge { number }) is some((ticket, slot)) {
      invariant @is_valid()
        and @is_calm()
        and @carries_on(old self, set)
        and @fits(emptied)
        and emptied.id == set
      invariant has_taken_out(@world, old @world, set, taken)
        and @sleep_between(set, number, gate_count)

      proof taking_out(@world, old @world, set, taken, ticket, slot)
      taken.push((ticket, slot))
      @stop_waiting(slot, edit emptied)
    }
  }

  taken
}

// Returns the ticket and the slot of a task that waits at a gate.
fn Waiters.any_waiter(self, counters: CounterSet, gauge: Gauge) -> (Int, Slot)? {
  proved require @is_valid() and @fits(counters)
  claim if result is some((ticket, slot)) {
    @world.task(slot).is_asleep_on(counters.id) and @world.task(slot).age == ticket
  } else {
    every slot: Slot {
      @world.task(slot).status != :asleep or @gate_of(slot) != counters.gate_id(gauge)
    }
  }

  proof look_at(self, 0)
  proof look_at_line(self, counters, gauge)
  if @sleepers.oldest_at(counters, gauge) is some(sleeper) {
    proof sleepers_have_old_tickets(self)
    proof sleepers.gate_is_its_sets(@sleepers, sleeper, 0)
    return (@sleepers.ticket_of(sleeper), @sleepers.task_of(sleeper))
  }

  slot = counters.gate(gauge).line.first
  if slot == task_table.nobody {
    prove every other: Slot {
      @world.task(other).status != :asleep or @gate_of(other) != counters.gate_id(gauge)
    } by {
      look_at(self, other)
    }

    return none
  }

  proof look_in_line(self, counters.gate_id(gauge), slot)
  (@tasks.at(slot).ticket, slot)
}

// Gives a task whose wait has been ended a wakeup that says that its set was removed.
inline fn Waiters.evict(edit self, slot: Slot, turn: ProofOnly<Turn>) {
  spec task = rules.Task { ..(old @world).task(slot), status: :set_removed, turn: turn.number }
  proved require @is_valid()
    and @world.task(slot).status == :running
    and turn.number > @world.last_turn
  claim @is_valid() and @has_gates_of(old self) and @owes_as(old self)
  claim @world == World { ..(old @world).with_task(slot, task), last_turn: turn.number }

  proof look_at(self, slot)
  proof lines_are_old(self)
  @wake(slot, :set_removed, turn)
  @world = proof_only(World { ..@world.with_task(slot, task), last_turn: turn.number })
  proof {
    other_sets_lines_stay(old @tasks.places, @tasks.places, slot)
    lines_stay_covered(old @tasks.places, @tasks.places, slot, @candidates.items())
    one_task_changes(old self, self, slot)
  }
}

inline fn Waiters.wake(edit self, slot: Slot, state: State, turn: ProofOnly<Turn>) {
  proved require @state(slot) != :vacant
    and @tasks.places.get(slot) == task_table.nowhere()
    and state is (:applied | :set_removed)
  proved require @wakeups.name == :wakeups and @wakeups.spans(@tasks.places)
  proved require every place in @tasks.places {
    place.chain != :wakeups or place.rank < turn.number
  }

  claim @has_woken(old self, slot, state, turn.number)
  claim identical(@sleepers, old @sleepers) and @world == old @world

  @tasks.set_state(slot, state)
  @tasks.append(edit @wakeups, slot, proof_only(wakeup_place(turn.number)))
}

// Has to be called whenever a counter changes, with the gauge that has risen.
pub inline fn Waiters.notice_change(edit self, edit counters: CounterSet, gauge: Gauge) {
  proved require @is_valid() and @fits_gates(counters)
  claim @has_noticed(old self, counters, old counters) and @covers_at(counters, gauge)

  if counters.gate(gauge).has_waiters() {
    @notice_waiters(edit counters, gauge)
  } else {
    proof empty_gates_are_covered(
      self,
      counters,
      gauge,
      Level.of(counters.values, counters.gate_id(gauge)),
    )
  }
}

fn Waiters.notice_waiters(edit self, edit counters: CounterSet, gauge: Gauge) {
  proved require @is_valid() and @fits_gates(counters)
  claim @has_noticed(old self, counters, old counters) and @covers_at(counters, gauge)

  proof look_at(self, 0)
  @sleepers.notice_change(counters, gauge)
  proof sleepers_change(old self, self)
  if @first_met(edit counters, gauge) is some(slot) { @add_candidate(slot, counters.id, gauge) }
}

// Returns the oldest task in a line that this counter doesn't hold back.
inline fn Waiters.first_met(self, edit counters: CounterSet, gauge: Gauge) -> Slot? {
  proved require @is_valid() and @fits_gates(counters)
  claim @fits_gates(counters) and has_one_new_line(counters, old counters, gauge.number)
  claim is_first_met(
    @tasks.places,
    counters.gate_id(gauge),
    Level.of(counters.values, counters.gate_id(gauge)),
    result,
  )

  spec id = counters.gate_id(gauge)
  proof look_at_line(self, counters, gauge)
  if not counters.is_line_open(gauge) { return none }
  value = counters.values[gauge.counter()]
  if not counters.gate(gauge).is_mixed() { return counters.gate(gauge).line.first }

  var least_need = u16.max_value(), slot = counters.gate(gauge).line.first
  while slot != task_table.nobody {
    invariant slot == task_table.nobody or task_table.is_in(@tasks.places, slot, :line(id))
    invariant least_need < 1 << 15 or slot == counters.gates[gauge.number].line.first
    invariant least_need > value or slot == counters.gates[gauge.number].line.first
    invariant if slot == counters.gates[gauge.number].line.first { least_need == u16.max_value() }
    invariant every place in @tasks.places {
      if place.chain == :line(id)
          and (slot == task_table.nobody or place.rank < @place(slot).rank) {
        place.need >= least_need
      }
    }

    proof look_at(self, slot)
    least_need = min(least_need, @tasks.at(slot).watched().need())
    if least_need <= value { return slot }
    slot = @tasks.after(slot)
  }

  // The task that needed least has left, and this saves searching again.
  counters.gate(gauge).need = counter_set.mixed_need(least_need)
  prove is_line(
    @tasks.places,
    id,
    counters.gates[gauge.number].line,
    counters.gates[gauge.number].need,
  )
  none
}

fn Waiters.add_candidate(edit self, slot: Slot, set: Id<CounterSet>, gauge: Gauge) {
  spec gate = GateId { set, gauge: gauge.number }
  proved require @is_valid() and @place(slot).chain == :line(gate)
  claim @only_adds_candidates(old self) and identical(@sleepers, old @sleepers)
  claim every level: Level {
    if is_first_met(@tasks.places, gate, level, slot) { @covers_line(gate, level) }
  }

  proof look_at(self, slot)
  spec candidate = Candidate.of(slot, @tasks.view(slot).ticket, gate)
  prove candidate.gate() == gate and candidate.ticket == @place(slot).rank
  if @tasks.at(slot).is_candidate() { return }
  @tasks.set_candidate(slot, true)
  @candidates.push(Candidate { ticket: @tasks.at(slot).ticket, slot, set, gauge }, is_older)
  prove @candidates.items().has(candidate)
  prove every other in (old @candidates).items() { @candidates.items().has(other) }
  proof one_task_changes(old self, self, slot)
}

pub fn Waiters.has_candidates(self) -> Bool {
  not @candidates.is_empty() or @sleepers.has_candidates()
}

fn Waiters.oldest_line(self) -> Int { @candidates.peek()?.ticket else Int.max_value() }

// Serves the lines until a queued sleeper is the oldest that can proceed, and returns that one. The
// caller has to apply its list as `Sleepers.next_ready` says, and call again until there's none.
pub fn Waiters.next_ready(edit self, edit sets: IdTable<CounterSet>) -> Ready? {
  proved require @is_valid() and @fits_all(sets) and @has_noticed_all(none, none)
  claim @has_served_in(old self, sets, old sets)
  claim if result is some(ready) { @offers(ready) } else { @is_calm() }

  loop {
    invariant @has_served_in(old self, sets, old sets) and @has_noticed_all(none, none)

    if @next_in_queues(edit sets) is some(ready) { return ready }
    candidate = try @take_candidate()
    @serve_line(edit sets.at(candidate.set), candidate.gauge)
  }
}

// Returns a queued sleeper that can proceed, if it's older than the lines' candidates.
inline fn Waiters.next_in_queues(edit self, edit sets: IdTable<CounterSet>) -> Ready? {
  proved require @is_valid() and @fits_all(sets) and @has_noticed_all(none, none)
  claim @has_served_in(old self, sets, old sets)
  claim if result is some(ready) {
    @offers(ready)
  } else {
    @has_noticed_all(none, none) and (not @candidates.is_empty() or not @has_candidates())
  }

  proof look_at(self, 0)
  proof queues_know_the_sets(self, sets, none)
  found = @sleepers.next_ready(edit sets, before: @oldest_line())
  proof {
    sleepers_change(old self, self)
    queues_move(old self, self, old sets, sets)
    if found is some(ready) {
      queues_know_the_sets(self, sets, @sleepers.gate_of(ready.sleeper))
      first_in_queues_is_next(self, sets, ready)
    } else {
      queues_know_the_sets(self, sets, none)
    }
  }

  found
}

inline fn Waiters.take_candidate(edit self) -> Candidate? {
  proved require @is_valid() and @has_noticed_all(none, none)
  claim @is_valid() and @owes_as(old self) and @world == old @world
  claim @tasks.places == old @tasks.places and identical(@sleepers, old @sleepers)
  claim if result is some(taken) {
    @has_noticed_all(taken.gate(), none)
  } else {
    (old @candidates).is_empty() and @candidates.is_empty() and @has_noticed_all(none, none)
  }

  proof look_at(self, 0)
  if @candidates.is_empty() { return none }
  taken = try @candidates.pop(is_older)
  @tasks.set_candidate(taken.slot, false)
  proof {
    look_at(old self, taken.slot)
    prove every candidate in (old @candidates).items() {
      candidate == taken or @candidates.items().has(candidate)
    }

    other_lines_stay_covered(@tasks.places, (old @candidates).items(), @candidates.items(), taken)
    one_task_changes(old self, self, taken.slot)
  }

  taken
}

// Wakes the sleeper that `next_ready` has returned, and applies its list. The caller has to record
// that list's adjustments.
pub inline fn Waiters.serve_queued(edit self, edit counters: CounterSet, ready: Ready) {
  spec ops = (old self).sleepers.view(ready.sleeper).ops
  proved require @is_valid() and @fits(counters) and @offers(ready) and counters.id == ready.set
  claim @is_valid()
    and @fits(counters)
    and counters.id == ready.set
    and @has_noticed_all(none, none)
  claim @world.cascade() == (old @world).cascade() and @leaves_other_sets(old self, ready.set)
  claim @has_to_record(old self, ready.task, ready.set, ops)
    and @sleepers.view(ready.sleeper).ops == ops
  claim @can_record(ready.task)

  @wake_queued(edit counters, ready)
  spec (woken, changed) = (self, counters)
  for at in 0..@sleepers.ops_of(ready.sleeper).size {
    invariant @has_noticed(woken, counters, changed) and @has_noticed_all_but(ready.set, ops[at..])

    op = @sleepers.ops_of(ready.sleeper)[at]
    proof first_raises(ops, at)
    @notice_change(edit counters, Gauge.moved(op.counter, op.change))
  }
}

inline fn Waiters.wake_queued(edit self, edit counters: CounterSet, ready: Ready) {
  spec ops = (old self).sleepers.view(ready.sleeper).ops
  proved require @is_valid() and @fits(counters) and @offers(ready) and counters.id == ready.set
  claim @is_valid()
    and @fits(counters)
    and counters.id == ready.set
    and @has_noticed_all_but(ready.set, ops)
  claim @world.cascade() == (old @world).cascade() and @leaves_other_sets(old self, ready.set)
  claim @has_to_record(old self, ready.task, ready.set, ops)
    and @sleepers.view(ready.sleeper).ops == ops
  claim @can_record(ready.task)

  proof {
    look_at(self, ready.task)
    look_in_queue(self, ready.task)
    lines_are_old(self)
  }

  is_applied = counters.try_apply(@sleepers.ops_of(ready.sleeper))

  // So the panic is never reached.
  prove is_applied
  if not is_applied { panic("a list whose conditions are met can proceed") }

  spec changed = counters
  @sleepers.remove(edit counters, ready.sleeper)
  @wake(ready.task, :applied, proof_only(Turn { number: @world.last_turn + 1 }))
  @world = proof_only(@world.wake(ready.task))
  proof waking_from_a_queue(old self, self, old counters, changed, counters, ready)
}

// Applies a running task's list, of any length, if it can proceed. The caller has to record its
// adjustments, and run the cascade.
pub inline fn Waiters.try_apply(
  edit self,
  slot: Slot,
  edit counters: CounterSet,
  ops: [Op],
) -> Bool {
  spec request = Request.of((old counters).id, ops)
  proved require @is_valid() and @fits(counters) and @is_calm() and @state(slot) == :running
  claim result == (old @world).can_proceed(request)
  claim if result {
    @is_valid()
      and @fits(counters)
      and counters.id == request.set
      and @has_noticed_all(none, none)
      and @world == (old @world).apply(slot, request)
      and @leaves_other_sets(old self, request.set)
      and @has_to_record(old self, slot, request.set, ops)
      and @can_record(slot)
  } else {
    identical(self, old self) and identical(counters, old counters)
  }

  proof rules.request_acts_as_its_list(counters.id, ops, counters.values)
  if not counters.try_apply(ops) { return false }
  @world = proof_only(@world.apply(slot, request))
  proof running_task_applies(old self, self, slot, request)
  proof unraised_gates_stay_covered(self, (old counters).values, ops)
  spec (applied, changed) = (self, counters)
  for at, op in ops {
    invariant @has_noticed(applied, counters, changed)
      and @has_noticed_all_but(request.set, ops[at..])

    proof first_raises(ops, at)
    @notice_change(edit counters, Gauge.moved(op.counter, op.change))
  }

  true
}

// Lets tasks through from a line, until it closes or something older may be able to proceed.
fn Waiters.serve_line(edit self, edit counters: CounterSet, gauge: Gauge) {
  spec gate = (old counters).gate_id(gauge)
  proved require @is_valid() and @fits(counters) and @has_noticed_all(gate, none)
  claim @has_served(old self, counters, old counters) and @has_noticed_all(none, none)

  while @first_met(edit counters, gauge) is some(slot) {
    invariant @has_served(old self, counters, old counters) and @has_noticed_all(gate, none)

    if @has_candidates()
        and min(@oldest_line(), @sleepers.oldest_candidate()) < @tasks.at(slot).ticket {
      @add_candidate(slot, counters.id, gauge)
      return
    }

    proof look_in_line(self, gate, slot)
    list = copy @tasks.at(slot).list
    if counters.can_proceed(list) {
      proof first_in_line_is_next(self, gate, slot)
      _ = @serve(slot, edit counters, gauge, list, is_first: false)
    } else {
      @move_to_queue(slot, edit counters, gauge)
    }
  }
}

// Wakes the task that's next to go, from a line, and applies its list. Returns false if that has
// moved no counter the way that someone is waiting for.
inline fn Waiters.serve(
  edit self,
  slot: Slot,
  edit counters: CounterSet,
  gauge: Gauge,
  list: PackedList,
  is_first: Bool,
) -> Bool {
  proved require @is_valid()
    and @fits(counters)
    and @can_let_through(slot, counters, gauge, list, is_first)
  claim @has_served(old self, counters, old counters) and @misses_no_more_than(old self)
  claim result or (identical(@sleepers, old @sleepers) and identical(@candidates, old @candidates))

  proof look_in_line(self, counters.gate_id(gauge), slot)
  @let_through(slot, edit counters, gauge, list, is_first)
  proof unraised_gates_stay_covered(self, counters.values, list.ops())
  proof packed_lists_raise(list)
  if counters.apply(list) is :nowhere {
    proof quiet_gates_are_covered(self, counters)
    return false
  }

  @notice_list(edit counters, list)
  true
}

// Moves the task that's next to go from its line to the wakeups. Its list has yet to be applied.
inline fn Waiters.let_through(
  edit self,
  slot: Slot,
  edit counters: CounterSet,
  gauge: Gauge,
  list: PackedList,
  is_first: Bool,
) {
  proved require @is_valid()
    and @fits_gates(counters)
    and @can_let_through(slot, counters, gauge, list, is_first)
  claim @has_let_through(old self, slot, counters, old counters)

  proof {
    look_at(self, slot)
    look_at_line(self, counters, gauge)
    lines_are_old(self)
  }

  edit gate = counters.gate(gauge)
  if is_first { @leave_front(edit gate, list) } else { @leave_line(edit gate, slot) }
  spec left = @tasks.places
  proof other_chains_stay(old @tasks.places, left, slot, @wakeups)
  @wake(slot, :applied, proof_only(Turn { number: @world.last_turn + 1 }))
  @world = proof_only(@world.wake(slot))
  proof other_chains_stay(left, @tasks.places, slot, gate.line)
  proof letting_through(old self, self, old counters, counters, slot, gauge)
}

fn Waiters.leave_line(edit self, edit gate: Gate, slot: Slot) {
  proved require gate.line.spans(@tasks.places)
    and task_table.is_in(@tasks.places, slot, gate.line.name)
  claim @has_unlinked(old self, slot, gate, old gate)

  if not @tasks.at(slot).list.is_single() { gate.movable -= 1 }
  @tasks.unlink(edit gate.line, slot)
}

// Removes the task at a line's head, which has this list.
inline fn Waiters.leave_front(edit self, edit gate: Gate, list: PackedList) {
  proved require gate.line.spans(@tasks.places) and not gate.line.is_empty()
  claim @has_unlinked(old self, (old gate).line.first, gate, old gate)

  if not list.is_single() { gate.movable -= 1 }
  @tasks.unlink_first(edit gate.line)

  // The next has probably been asleep long enough to have left the cache.
  @tasks.prefetch(gate.line.first)
}

fn Waiters.notice_list(edit self, edit counters: CounterSet, list: PackedList) {
  proved require @is_valid() and @fits_gates(counters) and list.is_whole()
  claim @has_noticed(old self, counters, old counters)
  claim every gate: GateId {
    if gate.set == counters.id and list.moves(gate.gauge) {
      @covers(gate, Level.of(counters.values, gate))
    }
  }

  list.each((_, op) => @notice_change(edit counters, op.moved()))
}

// Applies one operation that can proceed, and has been recorded. Returns false if there may be a
// cascade to run.
pub inline fn Waiters.apply_one(edit self, edit counters: CounterSet, op: PackedOp) -> Bool {
  spec list = PackedList.single(op)
  proved require op.is_valid() and @is_ahead_of(counters, list)
  claim @has_served(old self, counters, old counters) and @has_noticed_all(none, none)
  claim not result or @is_calm()

  is_quiet = not counters.gate(op.moved()).has_waiters()
  if not is_quiet and @pass_directly(edit counters, op) { return true }
  proof unraised_gates_stay_covered(self, counters.values, list.ops())
  proof packed_lists_raise(list)
  counters.apply_one(op)
  proof quiet_gates_are_covered(self, counters)
  is_quiet or @hand_over(edit counters, op.moved())
}

// As `apply_one`, for any packed list.
pub inline fn Waiters.apply_few(edit self, edit counters: CounterSet, list: PackedList) -> Bool {
  proved require @is_ahead_of(counters, list)
  claim @has_served(old self, counters, old counters) and @has_noticed_all(none, none)
  claim not result or @is_calm()

  proof unraised_gates_stay_covered(self, counters.values, list.ops())
  proof packed_lists_raise(list)
  stirred = counters.apply(list)
  proof quiet_gates_are_covered(self, counters)
  match stirred {
    :nowhere => true
    :at(gauge) => @hand_over(edit counters, gauge)
    :several => {
      @notice_list(edit counters, list)
      false
    }
  }
}

// If the oldest task that waits for an addition only wants what it adds, as with a lock, this wakes
// that task and returns true. The two lists then cancel out, so the counter is to be left as it is,
// and nobody else can proceed.
inline fn Waiters.pass_directly(edit self, edit counters: CounterSet, op: PackedOp) -> Bool {
  proved require op.is_valid()
    and @is_ahead_of(counters, PackedList.single(op))
    and not counters.is_quiet_at(op.moved().number)
  claim if result {
    @has_served(old self, counters, old counters)
      and @is_calm()
      and counters.values == (old counters).values
  } else {
    identical(self, old self) and identical(counters, old counters)
  }

  gate = counters.gate(op.moved())
  slot = gate.line.first
  if not gate.queues.is_empty() or not @tasks.at(slot).list.takes_back(op) { return false }
  proof taker_is_next(self, counters, op, slot)
  @let_through(slot, edit counters, op.moved(), @tasks.at(slot).list, is_first: true)
  true
}

// Takes the place of `notice_change` when just one gate has been stirred. Usually that lets one
// task through from its line and no more, which is done here. Returns false if there may be a
// cascade to run.
fn Waiters.hand_over(edit self, edit counters: CounterSet, gauge: Gauge) -> Bool {
  spec gate = (old counters).gate_id(gauge)
  proved require @is_valid()
    and @fits(counters)
    and @has_noticed_all(gate, gate)
    and not @has_candidates()
  claim @has_served(old self, counters, old counters) and @has_noticed_all(none, none)
  claim not result or @is_calm()

  if counters.gate(gauge).queues.is_empty() {
    proof head_is_first(self, counters, gauge)
    proof closed_lines_are_covered(self, counters, gauge)
    if not counters.is_line_open(gauge) { return true }
    slot = counters.gate(gauge).line.first
    list = copy @tasks.at(slot).list
    proof look_in_line(self, gate, slot)
    if counters.can_proceed(list) {
      proof first_in_line_is_next(self, gate, slot)
      if not @serve(slot, edit counters, gauge, list, is_first: true)
          and not counters.is_line_open(gauge) {
        proof closed_lines_are_covered(self, counters, gauge)
        return true
      }
    }
  }

  prove @has_served(old self, counters, old counters) and @has_noticed_all(gate, gate)
  @notice_change(edit counters, gauge)
  not @has_candidates()
}

// For a task that its line lets through, but that another counter holds back. It keeps its age.
fn Waiters.move_to_queue(edit self, slot: Slot, edit counters: CounterSet, gauge: Gauge) {
  proved require @is_valid()
    and @fits(counters)
    and task_table.is_in(@tasks.places, slot, :line(counters.gate_id(gauge)))
  claim @has_served(old self, counters, old counters) and @misses_no_more_than(old self)

  proof {
    look_at(self, slot)
    look_in_line(self, counters.gate_id(gauge), slot)
    look_at_line(self, counters, gauge)
    sleepers_have_other_tickets(self, slot)
  }

  @leave_line(edit counters.gate(gauge), slot)
  proof leaving_a_line(old self, self, old counters, counters, slot, gauge)
  spec (left, shortened) = (self, counters)
  (ops, size) = @tasks.at(slot).list.unpacked()
  sleeper =
    @sleepers.add(slot, edit counters, ops[..size], @tasks.at(slot).ticket, from_line: gauge)
  @tasks.set_list(slot, PackedList.new())
  @tasks.set_queued(slot, sleeper)
  proof {
    queues_change(left, shortened, counters)
    prove @is_right(slot)
    one_task_changes(old self, self, slot)
  }
}

fn is_older(a: Candidate, b: Candidate) -> Bool { a.ticket < b.ticket }
