// Applies what a running task submits, or what a dead one leaves. The usual changes wake at most
// one task, which is done here without a cascade.

part of dispatch

// Records a running task's list in the task's own record, or changes nothing and returns false. The
// list has to be applied next.
pub inline fn Dispatcher.accept_quickly(
  edit self,
  slot: Slot,
  counters: CounterSet,
  list: PackedList,
) -> Bool {
  spec request = Request.of(counters.id, list.ops())
  proved require @can_apply(slot, counters, list, request)
  claim if result {
    @has_accepted(old self, slot, counters, list, request) and @owes_as(old self)
  } else {
    identical(self, old self)
  }

  proof look_at(self, slot)
  proof unpack(list, request, counters.values)
  if not undo.record_in_task(edit @tasks, slot, counters, list) { return false }
  proof record_changes(old self, self, slot)
  @accept(slot, counters, list)
  true
}

// Tells the model that a running task's list is to be recorded and applied next. This has no code.
pub inline fn Dispatcher.accept(edit self, _slot: Slot, _counters: CounterSet, _list: PackedList) {
  spec request = Request.of(_counters.id, _list.ops())
  proved require @can_apply(_slot, _counters, _list, request)
  claim @has_accepted(old self, _slot, _counters, _list, request)
  claim @has_to_record(old self, _slot, request.set, request.ops)

  proof unpack(_list, request, _counters.values)
  @world = proof_only(@world.apply(_slot, request))
  proof running_task_applies(old self, self, _slot, request)
}

// Applies one operation that can proceed, and has been recorded. Returns true if there may be a
// cascade to run.
pub inline fn Dispatcher.apply_one(edit self, edit counters: CounterSet, op: PackedOp) -> Bool {
  spec list = PackedList.single(op)
  proved require op.is_valid() and @is_ahead_of(counters, list)
  claim @has_served(old self, counters, old counters) and @has_noticed_all(none, none)
  claim result or @is_at_rest()

  is_quiet = not counters.gate(op.moved()).has_waiters()
  if not is_quiet and @pass_directly(edit counters, op) { return false }
  proof unraised_gates_stay_covered(self, counters.values, list.ops())
  counters.apply_one(op)
  proof quiet_gates_are_covered(self, counters)
  not is_quiet and @hand_over(edit counters, op.moved())
}

// As `apply_one`, for any packed list.
pub inline fn Dispatcher.apply_few(edit self, edit counters: CounterSet, list: PackedList) -> Bool {
  proved require @is_ahead_of(counters, list)
  claim @has_served(old self, counters, old counters) and @has_noticed_all(none, none)
  claim result or @is_at_rest()

  proof unraised_gates_stay_covered(self, counters.values, list.ops())
  proof packed_lists_raise(list)
  stirred = counters.apply(list)
  proof quiet_gates_are_covered(self, counters)
  match stirred {
    :nowhere => false
    :at(gauge) => @hand_over(edit counters, gauge)
    :several => {
      @notice_list(edit counters, list)
      true
    }
  }
}

// If the oldest task that waits for an addition only wants what it adds, as with a lock, this wakes
// that task and returns true. The two lists then cancel out, so the counter is to be left as it is,
// and nobody else can proceed.
inline fn Dispatcher.pass_directly(edit self, edit counters: CounterSet, op: PackedOp) -> Bool {
  proved require op.is_valid()
    and @is_ahead_of(counters, PackedList.single(op))
    and not counters.is_quiet_at(op.moved().number)
  claim if result {
    @has_served(old self, counters, old counters)
      and @has_calm_gates()
      and counters.values == (old counters).values
  } else {
    identical(self, old self) and identical(counters, old counters)
  }

  gate = counters.gate(op.moved())
  slot = gate.line.first
  if not gate.queues.is_empty() or not @tasks.at(slot).list.takes_back(op) { return false }
  proof taker_is_next(self, counters, op, slot)
  @let_through(slot, edit counters, op.moved(), @tasks.at(slot).list, is_first: true)
  true
}

// Takes the place of `notice_change` when just one gate has been stirred. Usually that lets one
// task through from its line and no more, which is done here. Returns true if there may be a
// cascade to run.
fn Dispatcher.hand_over(edit self, edit counters: CounterSet, gauge: Gauge) -> Bool {
  spec gate = (old counters).gate_id(gauge)
  proved require @is_valid()
    and @fits(counters)
    and @has_noticed_all(gate, gate)
    and not @has_candidates()
  claim @has_served(old self, counters, old counters) and @has_noticed_all(none, none)
  claim result or @is_at_rest()

  if counters.gate(gauge).queues.is_empty() {
    proof head_is_first(self, counters, gauge)
    if not counters.is_line_open(gauge) { return false }
    slot = counters.gate(gauge).line.first
    list = copy @tasks.at(slot).list
    proof look_in_line(self, gate, slot)
    if counters.can_proceed(list) {
      proof first_in_line_is_next(self, gate, slot)
      if not @serve(slot, edit counters, gauge, list, is_first: true)
          and not counters.is_line_open(gauge) {
        proof closed_lines_are_covered(self, counters, gauge)
        return false
      }
    }
  }

  prove @has_served(old self, counters, old counters) and @has_noticed_all(gate, gate)
  @notice_change(edit counters, gauge)
  @has_candidates()
}

// Applies a running task's list, of any length, if it can proceed. The caller has to record its
// adjustments, and run the cascade.
pub inline fn Dispatcher.try_apply(
  edit self,
  slot: Slot,
  edit counters: CounterSet,
  ops: [Op],
) -> Bool {
  spec request = Request.of((old counters).id, ops)
  proved require @is_valid() and @fits(counters) and @has_calm_gates() and @state(slot) == :running
  proved require are_within(ops, counters.values.size)
  claim result == (old @world).can_proceed(request)
  claim if result {
    @is_valid()
      and @fits(counters)
      and counters.id == request.set
      and @has_noticed_all(none, none)
      and @world == (old @world).apply(slot, request)
      and @leaves_other_sets(old self, request.set)
      and @has_to_record(old self, slot, request.set, ops)
      and @can_record(slot)
  } else {
    identical(self, old self) and identical(counters, old counters)
  }

  proof rules.request_acts_as_its_list(counters.id, ops, counters.values)
  is_applied = if counters.is_fair {
    @try_apply_fairly(edit counters, ops)
  } else {
    counters.try_apply(ops)
  }

  if not is_applied { return false }
  spec noticed = self
  @world = proof_only(@world.apply(slot, request))
  proof running_task_applies(noticed, self, slot, request)
  proof unraised_gates_stay_covered(self, (old counters).values, ops)
  spec (applied, changed) = (self, counters)
  for at, op in ops {
    invariant @has_noticed(applied, counters, changed)
      and @has_noticed_all_but(request.set, ops[at..])

    @notice_change(edit counters, Gauge.moved(op.counter, op.change))
  }

  true
}

// Adds a dead task's adjustment to a counter, stopping at zero.
pub inline fn Dispatcher.adjust(
  edit self,
  edit counters: CounterSet,
  counter: Int,
  adjustment: i128,
) {
  proved require @is_valid() and @fits_gates(counters) and @covers_set(counters)
  claim @only_adds_candidates(old self) and @fits_gates(counters) and @covers_set(counters)
  claim counters.id == (old counters).id and counters.values.size == (old counters).values.size
  claim every at, value in counters.values {
    value
      == if at == counter {
        max((old counters).values[at] + adjustment, 0)
      } else {
        (old counters).values[at]
      }
  }

  counters.adjust(counter, adjustment)
  gauge = Gauge.moved(counter, adjustment)
  prove every gate: GateId {
    if gate.set == counters.id and gate.gauge != gauge.number {
      @covers(gate, Level.of(counters.values, gate))
    }
  }

  prove every id: RowId {
    if counters.is_fair and id.set == counters.id and id.name != :gauge(gauge) {
      @fair.covers(id, id.level(counters.values))
    }
  } by {
    fair_sleepers.lower_levels_are_covered(
      @fair,
      id,
      id.level((old counters).values),
      id.level(counters.values),
    )
  }

  @notice_change(edit counters, gauge)
  if counters.is_fair { @notice_fairly(counters, gauge) }
}
