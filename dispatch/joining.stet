// Puts tasks to sleep in an ordinary set's lines and queues.

part of dispatch

// Puts a task in line at the counter of its operation number `watched`. The list takes over the
// task's record, so what was there has to have been moved to its undo log.
pub inline fn Dispatcher.join_line(
  edit self,
  slot: Slot,
  edit counters: CounterSet,
  list: PackedList,
  watched: Size,
) {
  spec request = Request.of((old counters).id, list.ops())
  proved require @can_put_in_line(slot, request, counters, list, watched)
    and counters.can_join(list, list.at(watched))
  claim @has_put_to_sleep(old self, slot, request, counters)

  proof look_at_line(self, counters, list.at(watched).awaited())
  @enter_line(slot, edit counters, list, watched, list.at(watched).need())
}

// As `join_line`, for a line in which others need a different amount.
pub fn Dispatcher.join_mixed_line(
  edit self,
  slot: Slot,
  edit counters: CounterSet,
  list: PackedList,
  watched: Size,
) {
  spec request = Request.of((old counters).id, list.ops())
  proved require @can_put_in_line(slot, request, counters, list, watched)
  claim @has_put_to_sleep(old self, slot, request, counters)

  op = list.at(watched)
  least_need = min(counters.gate(op.awaited()).least_need(), op.need())
  @enter_line(slot, edit counters, list, watched, counter_set.mixed_need(least_need))
}

// The gate's new need has to suit this task and all that are in its line.
inline fn Dispatcher.enter_line(
  edit self,
  slot: Slot,
  edit counters: CounterSet,
  list: PackedList,
  watched: Size,
  need: u16,
) {
  spec request = Request.of((old counters).id, list.ops())
  proved require @can_put_in_line(slot, request, counters, list, watched)
  proved require counter_set.admits(need, -list.at(watched).change())
  proved require every place in @tasks.places {
    place.chain != :line(counters.gate_id(list.at(watched).awaited()))
      or counter_set.admits(need, place.need)
  }

  claim @has_put_to_sleep(old self, slot, request, counters)

  op = list.at(watched)
  proof {
    look_at(self, slot)
    look_at_line(self, counters, op.awaited())
    lines_are_old(self)
  }

  ticket = @draw_ticket()
  @tasks.set_in_line(slot, watched)
  @tasks.set_record(slot, counters.id.index, ticket, list)

  spec place = line_place(counters.id, op, ticket)
  edit gate = counters.gate(op.awaited())
  gate.need = need
  if not list.is_single() { gate.movable += 1 }
  @tasks.append(edit gate.line, slot, proof_only(place))
  @world = proof_only(@world.sleep(slot, request))
  proof joining_a_line(old self, self, old counters, counters, slot, request, list, watched)
}

// Where others have had to go to the queues, the line is probably full, and isn't worth counting.
pub fn Dispatcher.can_mix(self, gate: Gate, list: PackedList) -> Bool {
  gate.queues.is_empty()
    and gate.has_room_for(list)
    and @tasks.is_shorter(gate.line, counter_set.max_mixed)
}

pub fn Dispatcher.join_queue(edit self, slot: Slot, edit counters: CounterSet, ops: [Op]) {
  spec request = Request.of((old counters).id, ops)
  proved require @can_put_to_sleep(slot, request, counters)
  claim @has_put_to_sleep(old self, slot, request, counters)

  proof look_at(self, slot)
  proof sleepers_have_old_tickets(self)
  ticket = @draw_ticket()
  sleeper = @queued.add(slot, edit counters, ops, ticket, from_line: none)
  @tasks.set_queued(slot, sleeper)
  @world = proof_only(@world.sleep(slot, request))
  proof one_task_changes(old self, self, slot)
  proof queues_change(old self, old counters, counters)
}
