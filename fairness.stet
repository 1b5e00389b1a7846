// Puts tasks to sleep on fair sets, and wakes them. Those sets' lines and queues stay empty.

part of waiters

pub fn Waiters.join_fair_set(edit self, slot: Slot, counters: CounterSet, ops: [Op]) {
  ticket = @draw_ticket()
  @fair.add(slot, counters, ops, ticket)
  @tasks.set_state(slot, :on_fair_set)
}

// Drops a sleeping task's list, and leaves it running. The caller has to run the cascade.
fn Waiters.leave_fair_set(edit self, slot: Slot, counters: CounterSet) {
  _ = @fair.remove(slot, counters)
  @tasks.set_state(slot, :running)
}

// Examines the fair sets' oldest candidate, when no other is older.
fn Waiters.next_in_fair_sets(edit self, sets: IdTable<CounterSet>) -> Next? {
  set = @fair.next_set()
  counters = sets.get(set) else {
    @fair.drop_candidate()
    return none
  }

  :fair(set, try @fair.examine(counters))
}

// Wakes the sleeper that `next_ready` has returned, and applies its list. The caller has to record
// that list, which this returns.
pub fn Waiters.serve_fairly(edit self, edit counters: CounterSet, slot: Slot) -> List<Op> {
  if not counters.try_apply(@fair.ops_of(slot)) { panic("a list whose stakes are met can proceed") }
  ops = @fair.remove(slot, counters)
  @fair.notice_list(counters, ops)
  @wake(slot, :applied, proof_only(Turn { number: @world.last_turn + 1 }))
  ops
}
