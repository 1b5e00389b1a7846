// Puts tasks to sleep, and wakes them in order.
//
// A task with a short list waits in a line, at a counter that holds it back. When that counter lets
// the line through, the list at its head can nearly always proceed, so a wait costs a few links. If
// it can't, the task moves to the queues of sleepers.stet, which cost more but suit any list.

part proofs/waiters

import ./conditions { Gauge, level_of }
import ./counter_set { CounterSet, Gate, GateId }
import ./id_table { Id, IdTable }
import ./operations { Op, are_alike, are_within, can_proceed, net_change, undone_change }
import ./packed { PackedList, PackedOp }
import ./rules { Request, SetInfo, World }
import ./sleepers { Level, SleeperId, SleeperView, Sleepers }
import ./task_table { Chain, Place, Slot, State, TaskTable, TaskView }

// The largest Int is kept to stand for nobody.
type Ticket = Int where it < Int.max_value()

// A task in line that its counter no longer held back.
type Candidate { ticket: Int, slot: Slot, set: Id<CounterSet>, gauge: Gauge }

pub type Waiters {
  pub tasks: TaskTable = TaskTable.new(),
  pub sleepers: Sleepers = Sleepers.new(),

  // The tasks whose waits have ended, until their wakeups are collected.
  pub wakeups: Chain = Chain.new(:wakeups),

  // The lines to serve, which is empty between cascades. If a line that isn't being served has a
  // task that its counter doesn't hold back, this has one from that line that's at least as old.
  candidates: Heap<Candidate> = Heap(),

  // Tickets put sleepers, and the making of sets, in order. A lower one is older.
  last_ticket: Ticket = 0,

  // What the whole facility stands for.
  pub readonly world: ProofOnly<World> = proof_only(World.new()),
}

pub fn Waiters.new() -> Waiters {
  claim result.is_valid() and result.is_calm() and result.world == World.new()
  claim every slot: Slot { result.state(slot) == :vacant }

  Waiters {}
}

pub fn Waiters.draw_ticket(edit self) -> Int {
  @last_ticket += 1
  @last_ticket
}

// Puts a task in line at the counter of its operation number `watched`. The list takes over the
// task's record, so what was there has to have been moved to its undo log.
pub inline fn Waiters.join_line(
  edit self,
  slot: Slot,
  edit counters: CounterSet,
  list: PackedList,
  watched: Size,
  request: ProofOnly<Request>,
) {
  proved require @can_put_in_line(slot, request, counters, list, watched)
    and counters.can_join(list, list.at(watched))
  claim @has_put_to_sleep(old self, slot, request, counters)

  proof look_at_line(self, counters, list.at(watched).awaited())
  proof unpack(list, request, counters.values)
  @enter_line(slot, edit counters, list, watched, list.at(watched).need(), request)
}

// As `join_line`, for a line in which others need a different amount.
pub fn Waiters.join_mixed_line(
  edit self,
  slot: Slot,
  edit counters: CounterSet,
  list: PackedList,
  watched: Size,
  request: ProofOnly<Request>,
) {
  proved require @can_put_in_line(slot, request, counters, list, watched)
  claim @has_put_to_sleep(old self, slot, request, counters)

  op = list.at(watched)
  least_need = min(counters.gate(op.awaited()).least_need(), op.need())
  proof look_at_line(self, counters, op.awaited())
  proof unpack(list, request, counters.values)
  @enter_line(slot, edit counters, list, watched, counter_set.mixed_need(least_need), request)
}

// The gate's new need has to suit this task and all that are in its line.
inline fn Waiters.enter_line(
  edit self,
  slot: Slot,
  edit counters: CounterSet,
  list: PackedList,
  watched: Size,
  need: u16,
  request: ProofOnly<Request>,
) {
  proved require @can_put_in_line(slot, request, counters, list, watched)
  proved require counter_set.admits(need, -list.at(watched).change())
  proved require every place in @tasks.places {
    place.chain != :line(counters.gate_id(list.at(watched).awaited()))
      or counter_set.admits(need, place.need)
  }

  claim @has_put_to_sleep(old self, slot, request, counters)

  op = list.at(watched)
  proof {
    look_at(self, slot)
    look_at_line(self, counters, op.awaited())
    lines_are_old(self)
  }

  ticket = @draw_ticket()
  @tasks.set_in_line(slot, watched)
  @tasks.set_record(slot, counters.id.index, ticket, list)

  spec place = line_place(counters.id, op, ticket)
  edit gate = counters.gate(op.awaited())
  gate.need = need
  if not list.is_single() { gate.movable += 1 }
  @tasks.append(edit gate.line, slot, proof_only(place))
  @world = proof_only(@world.sleep(slot, request))
  proof joining_a_line(old self, self, old counters, counters, slot, request, list, watched)
}

// Where others have had to go to the queues, the line is probably full, and isn't worth counting.
pub fn Waiters.can_mix(self, gate: Gate, list: PackedList) -> Bool {
  gate.queues.is_empty()
    and gate.has_room_for(list)
    and @tasks.is_shorter(gate.line, counter_set.max_mixed)
}

pub fn Waiters.join_queue(
  edit self,
  slot: Slot,
  edit counters: CounterSet,
  ops: [Op],
  request: ProofOnly<Request>,
) {
  proved require @can_put_to_sleep(slot, request, counters) and are_alike(ops, request.ops)
  claim @has_put_to_sleep(old self, slot, request, counters)

  proof look_at(self, slot)
  proof sleepers_have_old_tickets(self)
  ticket = @draw_ticket()
  sleeper = @sleepers.add(slot, edit counters, ops, ticket, from_line: none)
  @tasks.set_queued(slot, sleeper)
  @world = proof_only(@world.sleep(slot, request))
  proof one_task_changes(old self, self, slot)
  proof queues_change(old self, old counters, counters)
}

// Drops a task's list if it's asleep, and its wakeup if it has one, and leaves it running.
pub fn Waiters.withdraw(edit self, slot: Slot, edit sets: IdTable<CounterSet>) {
  proved require @is_valid() and @is_calm() and @fits_all(sets) and @state(slot) != :vacant
  claim @has_resumed(old self, slot) and @fits_all(sets) and sets.has_ids_of(old sets)

  task = copy @tasks.at(slot)
  proof look_at(self, slot)
  if task.is_in(:in_line) {
    set = sets.id_at(task.set) else panic("removing a set empties its lines")
    prove set == @world.task(slot).request.set
    @stop_waiting(slot, edit sets.at(set))
  } else if task.is_in(:queued) {
    @stop_waiting(slot, edit sets.at(@sleepers.set_of(task.sleeper())))
  } else if not task.is_in(:running) {
    @tasks.unlink(edit @wakeups, slot)
    @tasks.set_state(slot, :running)
    @world = proof_only(@world.resume(slot))
    proof dropping_a_wakeup(old self, self, slot)
  }
}

// Drops a sleeping task's list, and leaves it running.
inline fn Waiters.stop_waiting(edit self, slot: Slot, edit counters: CounterSet) {
  proved require @is_valid()
    and @is_calm()
    and @fits(counters)
    and @world.task(slot).is_asleep_on(counters.id)
  claim @has_resumed(old self, slot) and @leaves_other_sets(old self, counters.id)
  claim @fits(counters) and counters.id == old counters.id
  claim every other: Slot {
    if @world.task(other).status == :asleep { @gate_of(other) == (old self).gate_of(other) }
  }

  proof look_at(self, slot)
  if @tasks.at(slot).is_in(:in_line) {
    gauge = @tasks.at(slot).watched().awaited()
    proof look_at_line(self, counters, gauge)
    @leave_line(edit counters.gate(gauge), slot)
    @tasks.set_list(slot, PackedList.new())
    @tasks.set_state(slot, :running)
    @world = proof_only(@world.resume(slot))
    proof leaving_a_line(old self, self, old counters, counters, slot, gauge)
    proof one_task_changes(old self, self, slot)
  } else {
    spec sleeper = @tasks.view(slot).sleeper
    proof sleepers.gate_is_its_sets(@sleepers, sleeper, counters.values.size)
    proof sleepers_have_old_tickets(self)
    @sleepers.remove(edit counters, @tasks.at(slot).sleeper())
    @tasks.set_state(slot, :running)
    @world = proof_only(@world.resume(slot))
    proof one_task_changes(old self, self, slot)
    proof queues_change(old self, old counters, counters)
  }

  prove every other: Slot {
    if @world.task(other).status == :asleep { @gate_of(other) == (old self).gate_of(other) }
  } by {
    look_at(self, other)
  }
}

// Wakes all of a removed set's sleepers, oldest first.
pub fn Waiters.wake_all(edit self, take counters: CounterSet) {
  var removed = List<(Int, Slot)>(), emptied = counters
  for number in 0..2 * emptied.values.size {
    gauge = Gauge { number }
    while @sleepers.oldest_at(emptied, gauge) is some(sleeper) {
      removed.push((@sleepers.ticket_of(sleeper), @sleepers.task_of(sleeper)))
      @sleepers.remove(edit emptied, sleeper)
    }

    edit line = emptied.gate(gauge).line
    while not line.is_empty() {
      removed.push((@tasks.at(line.first).ticket, line.first))
      @tasks.set_list(line.first, PackedList.new())
      @tasks.unlink_first(edit line)
    }
  }

  removed.sort_by_int(((ticket, _)) => ticket)
  for (_, slot) in removed { @wake(slot, :set_removed) }
}

pub inline fn Waiters.wake(edit self, slot: Slot, state: State) {
  @tasks.set_state(slot, state)
  @tasks.append(edit @wakeups, slot, proof_only(wakeup_place(0)))
}

// Has to be called whenever a counter changes, with the gauge that has risen.
pub inline fn Waiters.notice_change(edit self, edit counters: CounterSet, gauge: Gauge) {
  proved require @is_valid() and @fits_gates(counters)
  claim @has_noticed(old self, counters, old counters) and @covers_at(counters, gauge)

  if counters.gate(gauge).has_waiters() {
    @notice_waiters(edit counters, gauge)
  } else {
    proof empty_gates_are_covered(
      self,
      counters,
      gauge,
      Level.of(counters.values, counters.gate_id(gauge)),
    )
  }
}

fn Waiters.notice_waiters(edit self, edit counters: CounterSet, gauge: Gauge) {
  proved require @is_valid() and @fits_gates(counters)
  claim @has_noticed(old self, counters, old counters) and @covers_at(counters, gauge)

  proof look_at(self, 0)
  @sleepers.notice_change(counters, gauge)
  proof sleepers_change(old self, self)
  if @first_met(edit counters, gauge) is some(slot) { @add_candidate(slot, counters.id, gauge) }
}

// Returns the oldest task in a line that this counter doesn't hold back.
inline fn Waiters.first_met(self, edit counters: CounterSet, gauge: Gauge) -> Slot? {
  proved require @is_valid() and @fits_gates(counters)
  claim @fits_gates(counters) and has_one_new_line(counters, old counters, gauge.number)
  claim is_first_met(
    @tasks.places,
    counters.gate_id(gauge),
    Level.of(counters.values, counters.gate_id(gauge)),
    result,
  )

  spec id = counters.gate_id(gauge)
  proof look_at_line(self, counters, gauge)
  if not counters.is_line_open(gauge) { return none }
  value = counters.values[gauge.counter()]
  if not counters.gate(gauge).is_mixed() { return counters.gate(gauge).line.first }

  var least_need = u16.max_value(), slot = counters.gate(gauge).line.first
  while slot != task_table.nobody {
    invariant slot == task_table.nobody or task_table.is_in(@tasks.places, slot, :line(id))
    invariant least_need < 1 << 15 or slot == counters.gates[gauge.number].line.first
    invariant least_need > value or slot == counters.gates[gauge.number].line.first
    invariant if slot == counters.gates[gauge.number].line.first { least_need == u16.max_value() }
    invariant every place in @tasks.places {
      if place.chain == :line(id)
          and (slot == task_table.nobody or place.rank < @place(slot).rank) {
        place.need >= least_need
      }
    }

    proof look_at(self, slot)
    least_need = min(least_need, @tasks.at(slot).watched().need())
    if least_need <= value { return slot }
    slot = @tasks.after(slot)
  }

  // The task that needed least has left, and this saves searching again.
  counters.gate(gauge).need = counter_set.mixed_need(least_need)
  prove is_line(
    @tasks.places,
    id,
    counters.gates[gauge.number].line,
    counters.gates[gauge.number].need,
  )
  none
}

fn Waiters.add_candidate(edit self, slot: Slot, set: Id<CounterSet>, gauge: Gauge) {
  spec gate = GateId { set, gauge: gauge.number }
  proved require @is_valid() and @place(slot).chain == :line(gate)
  claim @only_adds_candidates(old self) and identical(@sleepers, old @sleepers)
  claim every level: Level {
    if is_first_met(@tasks.places, gate, level, slot) { @covers_line(gate, level) }
  }

  proof look_at(self, slot)
  spec candidate = Candidate.of(slot, @tasks.view(slot).ticket, gate)
  prove candidate.gate() == gate and candidate.ticket == @place(slot).rank
  if @tasks.at(slot).is_candidate() { return }
  @tasks.set_candidate(slot, true)
  @candidates.push(Candidate { ticket: @tasks.at(slot).ticket, slot, set, gauge }, is_older)
  prove @candidates.items().has(candidate)
  prove every other in (old @candidates).items() { @candidates.items().has(other) }
  proof one_task_changes(old self, self, slot)
}

pub fn Waiters.has_candidates(self) -> Bool {
  not @candidates.is_empty() or @sleepers.has_candidates()
}

fn Waiters.oldest_line(self) -> Int { @candidates.peek()?.ticket else Int.max_value() }

// Serves the lines until a queued sleeper is the oldest that can proceed, and returns that one. The
// caller has to apply its list as `Sleepers.next_ready` says, and call again until there's none.
pub fn Waiters.next_ready(edit self, edit sets: IdTable<CounterSet>) -> sleepers.Ready? {
  loop {
    if @sleepers.next_ready(edit sets, before: @oldest_line()) is some(ready) { return ready }
    Candidate { slot, set, gauge, .. } = try @candidates.pop(is_older)
    @tasks.set_candidate(slot, false)
    @serve_line(edit sets.at(set), gauge)
  }
}

// Lets tasks through from a line, until it closes or something older may be able to proceed.
fn Waiters.serve_line(edit self, edit counters: CounterSet, gauge: Gauge) {
  while @first_met(edit counters, gauge) is some(slot) {
    if @has_candidates()
        and min(@oldest_line(), @sleepers.oldest_candidate()) < @tasks.at(slot).ticket {
      @add_candidate(slot, counters.id, gauge)
      return
    }

    list = @tasks.at(slot).list
    @leave_line(edit counters.gate(gauge), slot)
    if counters.can_proceed(list) {
      @wake(slot, :applied)
      if counters.apply(list) is not :nowhere { @notice_list(edit counters, list) }
    } else {
      @move_to_queue(slot, edit counters, gauge)
    }
  }
}

fn Waiters.leave_line(edit self, edit gate: Gate, slot: Slot) {
  proved require gate.line.spans(@tasks.places)
    and task_table.is_in(@tasks.places, slot, gate.line.name)
  claim @has_unlinked(old self, slot, gate, old gate)

  if not @tasks.at(slot).list.is_single() { gate.movable -= 1 }
  @tasks.unlink(edit gate.line, slot)
}

// Removes the task at a line's head, which has this list.
inline fn Waiters.leave_front(edit self, edit gate: Gate, list: PackedList) {
  if not list.is_single() { gate.movable -= 1 }
  @tasks.unlink_first(edit gate.line)

  // The next has probably been asleep long enough to have left the cache.
  @tasks.prefetch(gate.line.first)
}

pub fn Waiters.notice_list(edit self, edit counters: CounterSet, list: PackedList) {
  list.each((_, op) => @notice_change(edit counters, op.moved()))
}

// If the oldest task that waits for an addition only wants what it adds, as with a lock, this wakes
// that task and returns true. The two lists then cancel out, so the counter is to be left as it is,
// and nobody else can proceed.
pub inline fn Waiters.pass_directly(edit self, edit counters: CounterSet, op: PackedOp) -> Bool {
  edit gate = counters.gate(op.moved())
  slot = gate.line.first
  if not gate.queues.is_empty() or not @tasks.at(slot).list.takes_back(op) { return false }
  @tasks.unlink_first(edit gate.line)
  @wake(slot, :applied)
  true
}

// Takes the place of `notice_change` when just one gate has been stirred. Usually that lets one
// task through from its line and no more, which is done here. Returns false if there may be a
// cascade to run.
pub fn Waiters.hand_over(edit self, edit counters: CounterSet, gauge: Gauge) -> Bool {
  if counters.gate(gauge).queues.is_empty() {
    if not counters.is_line_open(gauge) { return true }
    slot = counters.gate(gauge).line.first
    list = copy @tasks.at(slot).list
    if counters.can_proceed(list) {
      @leave_front(edit counters.gate(gauge), list)
      @wake(slot, :applied)
      if counters.apply(list) is not :nowhere {
        @notice_list(edit counters, list)
      } else if not counters.is_line_open(gauge) {
        return true
      }
    }
  }

  @notice_change(edit counters, gauge)
  not @has_candidates()
}

// For a task that has left its line, but is held back by another counter. It keeps its age.
fn Waiters.move_to_queue(edit self, slot: Slot, edit counters: CounterSet, gauge: Gauge) {
  (ops, size) = @tasks.at(slot).list.unpacked()
  sleeper =
    @sleepers.add(slot, edit counters, ops[..size], @tasks.at(slot).ticket, from_line: gauge)
  @tasks.set_list(slot, PackedList.new())
  @tasks.set_queued(slot, sleeper)
}

fn is_older(a: Candidate, b: Candidate) -> Bool { a.ticket < b.ticket }
