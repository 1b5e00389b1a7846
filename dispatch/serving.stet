// Notices whom a change may have let through, and serves them oldest first.

part of dispatch

// Has to be called whenever a counter changes, with the gauge that has risen. It covers the lines
// and the queues, and fair_sets.stet covers the rest.
inline fn Dispatcher.notice_change(edit self, edit counters: CounterSet, gauge: Gauge) {
  proved require @is_valid() and @fits_gates(counters)
  claim @has_noticed(old self, counters, old counters) and @covers_at(counters, gauge)

  if counters.gate(gauge).has_waiters() { @notice_waiters(edit counters, gauge) }
}

fn Dispatcher.notice_waiters(edit self, edit counters: CounterSet, gauge: Gauge) {
  proved require @is_valid() and @fits_gates(counters)
  claim @has_noticed(old self, counters, old counters) and @covers_at(counters, gauge)

  @queued.notice_change(counters, gauge)
  if @first_met(edit counters, gauge) is some(slot) { @add_candidate(slot, counters.id, gauge) }
}

fn Dispatcher.notice_list(edit self, edit counters: CounterSet, list: PackedList) {
  proved require @is_valid() and @fits_gates(counters) and list.is_whole()
  claim @has_noticed(old self, counters, old counters)
  claim every gate: GateId {
    if gate.set == counters.id and list.moves(gate.gauge) {
      @covers(gate, Level.of(counters.values, gate))
    }
  }

  list.each((_, op) => @notice_change(edit counters, op.moved()))
}

// Returns the oldest task in a line that this counter doesn't hold back.
inline fn Dispatcher.first_met(self, edit counters: CounterSet, gauge: Gauge) -> Slot? {
  proved require @is_valid() and @fits_gates(counters)
  claim @fits_gates(counters) and has_one_new_line(counters, old counters, gauge.number)
  claim is_first_met(
    @tasks.places,
    counters.gate_id(gauge),
    Level.of(counters.values, counters.gate_id(gauge)),
    result,
  )

  spec id = counters.gate_id(gauge)
  proof look_at_line(self, counters, gauge)
  spec level = Level.of(counters.values, id)
  if not counters.is_line_open(gauge) { return none }
  value = counters.values[gauge.counter()]
  prove level.value == value
  prove if not counters.gate(gauge).is_mixed() {
    is_first_met(@tasks.places, id, level, counters.gate(gauge).line.first)
  }

  if not counters.gate(gauge).is_mixed() { return counters.gate(gauge).line.first }

  var least_need = u16.max_value(), slot = counters.gate(gauge).line.first
  while slot != task_table.nobody {
    invariant slot == task_table.nobody or task_table.is_in(@tasks.places, slot, :line(id))
    invariant least_need > value or slot == counters.gates[gauge.number].line.first
    invariant if slot == counters.gates[gauge.number].line.first { least_need == u16.max_value() }
    invariant every place in @tasks.places {
      if place.chain == :line(id)
          and (slot == task_table.nobody or place.rank < @place(slot).rank) {
        place.need >= least_need
      }
    }

    proof look_at(self, slot)
    least_need = min(least_need, @tasks.at(slot).watched().need())
    prove if least_need <= value { is_first_met(@tasks.places, id, level, slot) }
    if least_need <= value { return slot }
    slot = @tasks.after(slot)
  }

  // The task that needed least has left, and this saves searching again.
  counters.gate(gauge).need = counter_set.mixed_need(least_need)

  // Every task in the line has been seen, so none needs less.
  prove is_line(
    @tasks.places,
    id,
    counters.gates[gauge.number].line,
    counters.gates[gauge.number].need,
  )
  none
}

fn Dispatcher.add_candidate(edit self, slot: Slot, set: Id<CounterSet>, gauge: Gauge) {
  spec gate = GateId { set, gauge: gauge.number }
  proved require @is_valid() and @place(slot).chain == :line(gate)
  claim @only_adds_candidates(old self) and identical(@queued, old @queued)
  claim every level: Level {
    if is_first_met(@tasks.places, gate, level, slot) { @covers_line(gate, level) }
  }

  proof look_at(self, slot)
  spec candidate = Candidate.of(slot, @tasks.view(slot).ticket, gate)
  prove candidate.gate() == gate and candidate.ticket == @place(slot).rank
  if @tasks.at(slot).is_candidate() { return }
  @tasks.set_candidate(slot, true)
  @candidates.push(Candidate { ticket: @tasks.at(slot).ticket, slot, set, gauge }, is_older)
  prove @candidates.items().has(candidate)
  prove every other in (old @candidates).items() { @candidates.items().has(other) }
  proof one_task_changes(old self, self, slot)

  // A new candidate can only cover more, and changes no record.
  proof more_candidates_cover_as_much(@tasks.places, (old @candidates).items(), @candidates.items())
  prove @owes_as(old self)
}

// Whether there may be a cascade to run, on either kind of set.
pub inline fn Dispatcher.has_candidates(self) -> Bool {
  not @candidates.is_empty() or @queued.has_candidates() or @fair.has_candidates()
}

fn Dispatcher.oldest_line(self) -> Int { @candidates.peek()?.ticket else Int.max_value() }

fn Dispatcher.oldest_candidate(self) -> Int {
  min(@oldest_line(), min(@queued.oldest_candidate(), @fair.oldest_candidate()))
}

// Serves the lines until another sleeper is the oldest that can proceed, and returns that one. The
// caller has to serve it, and call again until there's none.
pub fn Dispatcher.next_ready(edit self, edit sets: IdTable<CounterSet>) -> Next? {
  proved require @is_valid() and @fits_all(sets) and @has_noticed_all(none, none)
  claim @has_served_in(old self, sets, old sets)
  claim match result {
    some(:queued(ready)) => @offers(ready)
    some(:fair(set, slot)) => @offers_fairly(set, slot)
    none => @is_at_rest()
  }

  loop {
    invariant @has_served_in(old self, sets, old sets) and @has_noticed_all(none, none)

    if @next_in_queues(edit sets) is some(ready) { return :queued(ready) }
    if @fair.oldest_candidate() < @oldest_line() { return @next_in_fair_sets(sets) else continue }

    candidate = try @take_candidate()
    @serve_line(edit sets.at(candidate.set), candidate.gauge)
  }
}

// Returns a queued sleeper that can proceed, if it's older than the other candidates.
inline fn Dispatcher.next_in_queues(edit self, edit sets: IdTable<CounterSet>) -> Ready? {
  proved require @is_valid() and @fits_all(sets) and @has_noticed_all(none, none)
  claim @has_served_in(old self, sets, old sets)
  claim if result is some(ready) {
    @offers(ready)
  } else {
    @has_noticed_all(none, none)
      and @queued.oldest_candidate() >= min(@oldest_line(), @fair.oldest_candidate())
      and (not @candidates.is_empty() or @fair.has_candidates() or not @has_candidates())
  }

  found = @queued.next_ready(edit sets, before: min(@oldest_line(), @fair.oldest_candidate()))
  proof {
    queues_move(old self, self, old sets, sets)
    if found is some(ready) { first_in_queues_is_next(self, sets, ready) }
  }

  found
}

inline fn Dispatcher.take_candidate(edit self) -> Candidate? {
  proved require @is_valid() and @has_noticed_all(none, none)
  claim @is_valid() and @owes_as(old self) and @world == old @world
  claim @tasks.places == old @tasks.places and identical(@queued, old @queued)
  claim if result is some(taken) {
    @has_noticed_all(taken.gate(), none)
  } else {
    (old @candidates).is_empty() and @candidates.is_empty() and @has_noticed_all(none, none)
  }

  proof look_at(self, 0)
  taken = try @candidates.pop(is_older)
  @tasks.set_candidate(taken.slot, false)
  proof {
    look_at(old self, taken.slot)
    prove every candidate in (old @candidates).items() {
      candidate == taken or @candidates.items().has(candidate)
    }

    other_lines_stay_covered(@tasks.places, (old @candidates).items(), @candidates.items(), taken)
    one_task_changes(old self, self, taken.slot)
  }

  taken
}

// Wakes the sleeper that `next_ready` has returned, and applies its list. The caller has to record
// that list, which this returns, and should then recycle it.
pub inline fn Dispatcher.serve_queued(
  edit self,
  edit counters: CounterSet,
  ready: Ready,
) -> List<Op> {
  proved require @is_valid() and @fits(counters) and @offers(ready) and counters.id == ready.set
  claim @is_valid()
    and @fits(counters)
    and counters.id == ready.set
    and @has_noticed_all(none, none)
  claim @world.cascade() == (old @world).cascade() and @leaves_other_sets(old self, ready.set)
  claim @has_to_record(old self, ready.task, ready.set, result) and @can_record(ready.task)
  claim result == (old self).queued.view(ready.sleeper).ops

  @wake_queued(edit counters, ready)
  ops = @replace_removed_ops([])
  spec (woken, changed) = (self, counters)
  for at, op in ops {
    invariant @has_noticed(woken, counters, changed) and @has_noticed_all_but(ready.set, ops[at..])

    @notice_change(edit counters, Gauge.moved(op.counter, op.change))
  }

  ops
}

// Keeps a list's buffer for a later sleeper, so that steady work in the queues allocates nothing.
pub inline fn Dispatcher.recycle(edit self, take ops: List<Op>) {
  proved require @is_valid()
  claim @only_adds_candidates(old self)

  _ = @replace_removed_ops(ops)
}

inline fn Dispatcher.replace_removed_ops(edit self, take ops: List<Op>) -> List<Op> {
  proved require @is_valid()
  claim @is_valid() and identical(self, Dispatcher { ..old self, queued: @queued })
  claim @queued.only_adds_candidates(old @queued) and result == (old @queued).removed_ops

  removed = @queued.replace_removed_ops(ops)
  removed
}

inline fn Dispatcher.wake_queued(edit self, edit counters: CounterSet, ready: Ready) {
  spec ops = (old self).queued.view(ready.sleeper).ops
  proved require @is_valid() and @fits(counters) and @offers(ready) and counters.id == ready.set
  claim @is_valid()
    and @fits(counters)
    and counters.id == ready.set
    and @has_noticed_all_but(ready.set, ops)
  claim @world.cascade() == (old @world).cascade() and @leaves_other_sets(old self, ready.set)
  claim @has_to_record(old self, ready.task, ready.set, ops) and @queued.removed_ops == ops
  claim @can_record(ready.task)

  proof {
    look_at(self, ready.task)
    look_in_queue(self, ready.task)
    lines_are_old(self)
  }

  is_applied = counters.try_apply(@queued.ops_of(ready.sleeper))

  // So the panic is never reached.
  prove is_applied
  if not is_applied { panic("a list whose conditions are met can proceed") }

  spec changed = counters
  @queued.remove(edit counters, ready.sleeper)
  @wake(ready.task, :applied, proof_only(Turn { number: @world.last_turn + 1 }))
  @world = proof_only(@world.wake(ready.task))
  proof waking_from_a_queue(old self, self, old counters, changed, counters, ready)
}

// Lets tasks through from a line, until it closes or something older may be able to proceed.
fn Dispatcher.serve_line(edit self, edit counters: CounterSet, gauge: Gauge) {
  spec gate = (old counters).gate_id(gauge)
  proved require @is_valid() and @fits(counters) and @has_noticed_all(gate, none)
  claim @has_served(old self, counters, old counters) and @has_noticed_all(none, none)

  while @first_met(edit counters, gauge) is some(slot) {
    invariant @has_served(old self, counters, old counters) and @has_noticed_all(gate, none)

    if @has_candidates() and @oldest_candidate() < @tasks.at(slot).ticket {
      @add_candidate(slot, counters.id, gauge)
      return
    }

    proof look_in_line(self, gate, slot)
    list = copy @tasks.at(slot).list
    if counters.can_proceed(list) {
      proof first_in_line_is_next(self, gate, slot)
      _ = @serve(slot, edit counters, gauge, list, is_first: false)
    } else {
      @move_to_queue(slot, edit counters, gauge)
    }
  }
}

// Wakes the task that's next to go, from a line, and applies its list. Returns true if there
// may be more to do, because that has moved a counter the way that someone is waiting for.
inline fn Dispatcher.serve(
  edit self,
  slot: Slot,
  edit counters: CounterSet,
  gauge: Gauge,
  list: PackedList,
  is_first: Bool,
) -> Bool {
  proved require @is_valid()
    and @fits(counters)
    and @can_let_through(slot, counters, gauge, list, is_first)
  claim @has_served(old self, counters, old counters) and @misses_no_more_than(old self)
  claim result or (identical(@queued, old @queued) and identical(@candidates, old @candidates))

  proof look_in_line(self, counters.gate_id(gauge), slot)
  @let_through(slot, edit counters, gauge, list, is_first)
  proof unraised_gates_stay_covered(self, counters.values, list.ops())
  proof packed_lists_raise(list)
  if counters.apply(list) is :nowhere {
    proof quiet_gates_are_covered(self, counters)
    return false
  }

  @notice_list(edit counters, list)
  true
}

// Moves the task that's next to go from its line to the wakeups. Its list has yet to be applied.
inline fn Dispatcher.let_through(
  edit self,
  slot: Slot,
  edit counters: CounterSet,
  gauge: Gauge,
  list: PackedList,
  is_first: Bool,
) {
  proved require @is_valid()
    and @fits_gates(counters)
    and @can_let_through(slot, counters, gauge, list, is_first)
  claim @has_let_through(old self, slot, counters, old counters)

  proof {
    look_at(self, slot)
    lines_are_old(self)
  }

  edit gate = counters.gate(gauge)
  if is_first { @leave_front(edit gate, list) } else { @leave_line(edit gate, slot) }
  spec left = @tasks.places
  proof other_chains_stay(old @tasks.places, left, slot, @wakeups)
  @wake(slot, :applied, proof_only(Turn { number: @world.last_turn + 1 }))
  @world = proof_only(@world.wake(slot))
  proof letting_through(old self, self, old counters, counters, slot, gauge)
}

// For a task that its line lets through, but that another counter holds back. It keeps its age.
fn Dispatcher.move_to_queue(edit self, slot: Slot, edit counters: CounterSet, gauge: Gauge) {
  proved require @is_valid()
    and @fits(counters)
    and task_table.is_in(@tasks.places, slot, :line(counters.gate_id(gauge)))
  claim @has_served(old self, counters, old counters) and @misses_no_more_than(old self)

  proof {
    look_at(self, slot)
    look_in_line(self, counters.gate_id(gauge), slot)
    look_at_line(self, counters, gauge)
    sleepers_have_other_tickets(self, slot)
  }

  @leave_line(edit counters.gate(gauge), slot)
  proof leaving_a_line(old self, self, old counters, counters, slot, gauge)
  spec (left, shortened) = (self, counters)
  (ops, size) = @tasks.at(slot).list.unpacked()
  sleeper = @queued.add(slot, edit counters, ops[..size], @tasks.at(slot).ticket, from_line: gauge)
  @tasks.set_list(slot, PackedList.new())
  @tasks.set_queued(slot, sleeper)
  proof {
    queues_change(left, shortened, counters)
    prove @is_right(slot)
    one_task_changes(old self, self, slot)
  }
}

fn Dispatcher.leave_line(edit self, edit gate: Gate, slot: Slot) {
  proved require gate.line.spans(@tasks.places)
    and task_table.is_in(@tasks.places, slot, gate.line.name)
  claim @has_unlinked(old self, slot, gate, old gate)

  if not @tasks.at(slot).list.is_single() { gate.movable -= 1 }
  @tasks.unlink(edit gate.line, slot)
}

// Removes the task at a line's head, which has this list.
inline fn Dispatcher.leave_front(edit self, edit gate: Gate, list: PackedList) {
  proved require gate.line.spans(@tasks.places) and not gate.line.is_empty()
  claim @has_unlinked(old self, (old gate).line.first, gate, old gate)

  if not list.is_single() { gate.movable -= 1 }
  @tasks.unlink_first(edit gate.line)

  // The next has probably been asleep long enough to have left the cache.
  @tasks.prefetch(gate.line.first)
}
