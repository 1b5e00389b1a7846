// Puts tasks to sleep on fair sets, and wakes them. Those sets' lines and queues stay empty.

part of dispatch

pub fn Dispatcher.join_fair_set(edit self, slot: Slot, counters: CounterSet, ops: [Op]) {
  spec request = Request.of(counters.id, ops)
  proved require @can_sleep(slot, request, counters) and counters.is_fair
  claim @has_put_to_sleep(old self, slot, request, counters)
  claim @fair.has_candidates() == (old @fair).has_candidates()

  proof look_at(self, slot)
  ticket = @draw_ticket()
  @fair.add(slot, counters, ops, ticket)
  @tasks.set_state(slot, :on_fair_set)
  @world = proof_only(@world.sleep(slot, request))
  proof {
    fair_sets_stay_noticed(old self, @fair, counters)
    prove @is_right(slot)
    one_task_changes(old self, self, slot)
  }
}

// Drops a sleeping task's list, and leaves it running. The caller has to run the cascade.
fn Dispatcher.leave_fair_set(edit self, slot: Slot, counters: CounterSet) {
  proved require @is_valid() and @has_calm_gates() and @fits(counters)
  proved require @fair.view(slot)?.request.set == counters.id
  claim @has_resumed(old self, slot) and @has_gates_of(old self)

  proof look_at(self, slot)
  _ = @fair.remove(slot, counters)
  @tasks.set_state(slot, :running)
  @world = proof_only(@world.resume(slot))
  proof {
    fair_sets_stay_noticed(old self, @fair, counters)
    prove @is_right(slot)
    one_task_changes(old self, self, slot)
  }
}

// Examines the fair sets' oldest candidate, when no other is older.
fn Dispatcher.next_in_fair_sets(edit self, sets: IdTable<CounterSet>) -> Next? {
  proved require @is_valid() and @fits_all(sets) and @has_noticed_all(none, none)
  proved require @fair.oldest_candidate() == @oldest_candidate()
  claim @is_valid() and identical(self, Dispatcher { ..old self, fair: @fair })
  claim if result is some(next) { next is :fair(set, slot) and @offers_fairly(set, slot) }

  set = @fair.next_set()
  counters = sets.get(set) else {
    @fair.drop_candidate()
    proof fair_candidates_change(old self, self)
    return none
  }

  found = @fair.examine(counters)
  proof {
    fair_sets_stay_noticed(old self, @fair, counters)
    if found is some(slot) { first_in_fair_sets_is_next(self, slot) }
  }

  :fair(set, try found)
}

// Wakes the sleeper that `next_ready` has returned, and applies its list. The caller has to record
// that list, which this returns.
pub fn Dispatcher.serve_fairly(edit self, edit counters: CounterSet, slot: Slot) -> List<Op> {
  proved require @is_valid() and @fits(counters) and @offers_fairly(counters.id, slot)
  claim @is_valid() and @fits(counters) and counters.id == (old counters).id
  claim @has_noticed_all(none, none) and @world.cascade() == (old @world).cascade()
  claim @leaves_other_sets(old self, counters.id)
  claim @has_to_record(old self, slot, counters.id, result) and @can_record(slot)

  proof {
    look_at(self, slot)
    lines_are_old(self)
  }

  proof rules.request_acts_as_its_list(counters.id, @fair.list_of(slot), counters.values)
  is_applied = counters.try_apply(@fair.ops_of(slot))

  // So the panic is never reached.
  prove is_applied
  if not is_applied { panic("a list whose stakes are met can proceed") }

  proof unraised_rows_stay_covered(self, old counters, @fair.list_of(slot))
  ops = @fair.remove(slot, counters)
  @fair.notice_list(counters, ops)
  @wake(slot, :applied, proof_only(Turn { number: @world.last_turn + 1 }))
  @world = proof_only(@world.wake(slot))
  proof waking_from_a_fair_set(old self, self, old counters, counters, slot, ops)
  ops
}

// As `CounterSet.try_apply`, but a list that would set a sleeper back is turned down too. The model
// has yet to apply it.
fn Dispatcher.try_apply_fairly(edit self, edit counters: CounterSet, ops: [Op]) -> Bool {
  proved require @is_valid() and @fits(counters) and counters.is_fair
  proved require are_within(ops, counters.values.size)
  claim result == (old @world).can_proceed(Request.of(counters.id, ops))
  claim if result {
    @is_valid()
      and identical(self, Dispatcher { ..old self, fair: @fair })
      and counters.has_gates_of(old counters)
      and counters.values == rules.after_list((old counters).values, ops)
      and @fair.covers_set(counters.id, counters.values)
  } else {
    identical(self, old self) and identical(counters, old counters)
  }

  proof {
    rules.request_acts_as_its_list(counters.id, ops, counters.values)
    same_lists_are_held_up(self, Request.of(counters.id, ops), @world.clock + 1, Int.max_value())
  }

  if not @fair.lets_through(counters, ops) or not counters.try_apply(ops) { return false }
  proof unraised_rows_stay_covered(self, old counters, ops)
  @fair.notice_list(counters, ops)
  true
}

// Has to be called when a dead task's adjustment changes a fair set, with the gauge that has risen.
fn Dispatcher.notice_fairly(edit self, counters: CounterSet, gauge: Gauge) {
  spec id = RowId { set: counters.id, name: :gauge(gauge) }
  proved require @is_valid()
  claim @only_adds_candidates(old self) and @fair.covers(id, id.level(counters.values))

  @fair.notice(counters, :gauge(gauge))
  proof fair_candidates_change(old self, self)
}
