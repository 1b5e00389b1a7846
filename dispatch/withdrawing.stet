// Ends waits without applying their lists, for a cancel, a death or a set's removal.

part of dispatch

// Drops a task's list if it's asleep, and its wakeup if it has one, and leaves it running. If it
// was on a fair set, there may be a cascade to run.
pub fn Dispatcher.withdraw(edit self, slot: Slot, edit sets: IdTable<CounterSet>) {
  proved require @is_valid() and @has_calm_gates() and @fits_all(sets) and @state(slot) != :vacant
  claim @has_resumed(old self, slot) and @fits_all(sets) and sets.has_ids_of(old sets)
  claim (old self).state(slot) == :on_fair_set or identical(@fair, old @fair)

  task = copy @tasks.at(slot)
  proof look_at(self, slot)
  if task.is_in(:in_line) {
    set = sets.id_at(task.set) else panic("removing a set empties its lines")
    @stop_waiting(slot, edit sets.at(set))
  } else if task.is_in(:queued) {
    @stop_waiting(slot, edit sets.at(@queued.set_of(task.sleeper())))
  } else if task.is_in(:on_fair_set) {
    @leave_fair_set(slot, sets.at(@fair.set_of(slot)))
  } else if not task.is_in(:running) {
    @tasks.unlink(edit @wakeups, slot)
    @tasks.set_state(slot, :running)
    @world = proof_only(@world.resume(slot))
    proof dropping_a_wakeup(old self, self, slot)
  }
}

// Drops a sleeping task's list, and leaves it running.
inline fn Dispatcher.stop_waiting(edit self, slot: Slot, edit counters: CounterSet) {
  proved require @is_valid()
    and @has_calm_gates()
    and @fits(counters)
    and @world.task(slot).is_asleep_on(counters.id)
    and @state(slot) != :on_fair_set
  claim @has_resumed(old self, slot) and @leaves_other_sets(old self, counters.id)
  claim @fits(counters) and counters.id == old counters.id
  claim every other: Slot {
    if @world.task(other).status == :asleep { @gate_of(other) == (old self).gate_of(other) }
  }

  proof look_at(self, slot)
  if @tasks.at(slot).is_in(:in_line) {
    gauge = @tasks.at(slot).watched().awaited()
    proof look_at_line(self, counters, gauge)
    @leave_line(edit counters.gate(gauge), slot)
    @tasks.set_list(slot, PackedList.new())
    @tasks.set_state(slot, :running)
    @world = proof_only(@world.resume(slot))
    proof leaving_a_line(old self, self, old counters, counters, slot, gauge)
    proof one_task_changes(old self, self, slot)
  } else {
    spec sleeper = @tasks.view(slot).sleeper
    proof queued_sleepers.gate_is_its_sets(@queued, sleeper, counters.values.size)
    proof sleepers_have_old_tickets(self)
    @queued.remove(edit counters, @tasks.at(slot).sleeper())
    @tasks.set_state(slot, :running)
    @world = proof_only(@world.resume(slot))
    proof one_task_changes(old self, self, slot)
    proof queues_change(old self, old counters, counters)
  }

  prove every other: Slot {
    if @world.task(other).status == :asleep { @gate_of(other) == (old self).gate_of(other) }
  } by {
    look_at(self, other)
  }
}

// Wakes all of a removed set's sleepers, oldest first.
pub fn Dispatcher.wake_all(edit self, take counters: CounterSet) {
  spec set = (old counters).id
  spec world = old @world
  proved require @is_valid() and @has_calm_gates() and @fits(counters)
  claim @has_changed_set(old self, set) and @world == world.remove_set(set)

  proof ages_are_readings(self)
  var removed = @take_sleepers(counters)
  spec unsorted = removed
  removed.sort_by_int(((ticket, _)) => ticket)
  prove is_in_order(removed, world, set)
  spec var age = 0
  for at, (ticket, slot) in removed {
    invariant @is_valid() and @has_calm_gates() and @carries_on(old self, set)
    invariant has_evicted(@world, world, set, age)
      and age == if at == 0 { 0 } else { removed[at - 1].0 }

    @evict(slot, proof_only(Turn { number: world.last_turn + ticket }))
    spec age = ticket
  }

  spec emptied = self

  @world = proof_only(world.remove_set(set))
  proof dropping_a_set(emptied, self, set)
}

// Ends the waits of all of a set's sleepers, and returns their tickets and slots.
inline fn Dispatcher.take_sleepers(edit self, take counters: CounterSet) -> List<(Int, Slot)> {
  spec set = (old counters).id
  proved require @is_valid() and @has_calm_gates() and @fits(counters)
  claim @is_valid() and @has_calm_gates() and @carries_on(old self, set)
  claim has_taken_out(@world, old @world, set, result)
  claim every slot: Slot { not @world.task(slot).is_asleep_on(set) }

  var taken = List<(Int, Slot)>(), emptied = counters
  while @fair.any_sleeper(emptied.id) is some((ticket, slot)) {
    invariant @is_valid() and @has_calm_gates() and @carries_on(old self, set) and @fits(emptied)
    invariant has_taken_out(@world, old @world, set, taken)

    proof look_at(self, slot)
    taken.push((ticket, slot))
    @leave_fair_set(slot, emptied)
  }

  proof sleepers_are_at_gates(self, emptied)
  gate_count = 2 * emptied.values.size
  for number in 0..gate_count {
    while @any_waiter(emptied, Gauge { number }) is some((ticket, slot)) {
      invariant @is_valid()
        and @has_calm_gates()
        and @carries_on(old self, set)
        and @fits(emptied)
        and emptied.id == set
      invariant has_taken_out(@world, old @world, set, taken)
        and @sleep_between(set, number, gate_count)

      taken.push((ticket, slot))
      @stop_waiting(slot, edit emptied)
    }
  }

  taken
}

// Returns the ticket and the slot of a task that waits at a gate.
fn Dispatcher.any_waiter(self, counters: CounterSet, gauge: Gauge) -> (Int, Slot)? {
  proved require @is_valid() and @fits(counters)
  claim if result is some((ticket, slot)) {
    @world.task(slot).is_asleep_on(counters.id)
      and @world.task(slot).age == ticket
      and @state(slot) != :on_fair_set
  } else {
    every slot: Slot {
      @world.task(slot).status != :asleep or @gate_of(slot) != counters.gate_id(gauge)
    }
  }

  if @queued.oldest_at(counters, gauge) is some(sleeper) {
    proof sleepers_have_old_tickets(self)
    return (@queued.ticket_of(sleeper), @queued.task_of(sleeper))
  }

  slot = counters.gate(gauge).line.first
  if slot == task_table.nobody {
    prove every other: Slot {
      @world.task(other).status != :asleep or @gate_of(other) != counters.gate_id(gauge)
    } by {
      look_at(self, other)
    }

    return none
  }

  (@tasks.at(slot).ticket, slot)
}

// Gives a task whose wait has been ended a wakeup that says that its set was removed.
inline fn Dispatcher.evict(edit self, slot: Slot, turn: ProofOnly<Turn>) {
  spec task = rules.Task { ..(old @world).task(slot), status: :set_removed, turn: turn.number }
  proved require @is_valid()
    and @world.task(slot).status == :running
    and turn.number > @world.last_turn
  claim @is_valid() and @has_gates_of(old self) and @owes_as(old self)
  claim @world == World { ..(old @world).with_task(slot, task), last_turn: turn.number }

  proof look_at(self, slot)
  proof lines_are_old(self)
  @wake(slot, :set_removed, turn)
  @world = proof_only(World { ..@world.with_task(slot, task), last_turn: turn.number })
  proof {
    other_sets_lines_stay(old @tasks.places, @tasks.places, slot)
    lines_stay_covered(old @tasks.places, @tasks.places, slot, @candidates.items())
    one_task_changes(old self, self, slot)
  }
}
