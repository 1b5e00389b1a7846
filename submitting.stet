// The routes that `submit` takes. Most lists can be packed, and their routes do just what
// `submit_any` would. Those leave all that's unusual to functions of its own, so that the common
// cases keep their values in registers.

part of semset

fn Facility.submit_one(edit self, task: TaskId, set: SetId, op: PackedOp) -> Progress
    fails Refusal {
  spec request = Request.of(set.id, PackedList.single(op).ops())
  proved require op.is_valid()
  claim fails == not (old self).allows(task, set, request.ops)
  claim if fails {
    identical(self, old self)
  } else {
    @has_submitted(old self, task, request, result)
  }

  if not @is_running(task) { fail @why_not_running(task) }
  edit counters = @sets.get(set.id) else fail :no_such_set
  (slot, list) = (task.key.slot, PackedList.single(op))
  if counters.is_fair { return @submit_unpacked(task, set, list) }
  proof dispatch.unpack(list, request, counters.values)
  if op.counter() >= counters.values.size { fail :no_such_counter(op.counter()) }

  if op.is_held_back(counters.values[op.counter()]) {
    if @dispatcher.tasks.at(slot).list.needs_undo() or not counters.can_join(list, op) {
      return @sleep_slowly(slot, set, list, 0)
    }

    @dispatcher.join_line(slot, edit counters, list, 0)
    return :asleep
  }

  if not @dispatcher.accept_quickly(slot, counters, list) { return @apply_slowly(slot, set, list) }

  may_cascade = @dispatcher.apply_one(edit counters, op)
  finish(edit @dispatcher, edit @sets, edit @undo_logs, may_cascade)
  :applied
}

fn Facility.submit_few(edit self, task: TaskId, set: SetId, list: PackedList) -> Progress
    fails Refusal {
  spec request = Request.of(set.id, list.ops())
  proved require list.is_whole()
  claim fails == not (old self).allows(task, set, request.ops)
  claim if fails {
    identical(self, old self)
  } else {
    @has_submitted(old self, task, request, result)
  }

  if not @is_running(task) { fail @why_not_running(task) }
  edit counters = @sets.get(set.id) else fail :no_such_set
  if counters.is_fair { return @submit_unpacked(task, set, list) }
  slot = task.key.slot
  match check(counters, list) {
    :missing => return @submit_unpacked(task, set, list)
    :held_back(watched) => {
      if @dispatcher.tasks.at(slot).list.needs_undo()
          or not counters.can_join(list, list.at(watched)) {
        return @sleep_slowly(slot, set, list, watched)
      }

      @dispatcher.join_line(slot, edit counters, list, watched)
      return :asleep
    }
    :free => {}
  }

  if not @dispatcher.accept_quickly(slot, counters, list) { return @apply_slowly(slot, set, list) }

  may_cascade = @dispatcher.apply_few(edit counters, list)
  finish(edit @dispatcher, edit @sets, edit @undo_logs, may_cascade)
  :applied
}

// Whether a list names a missing counter, has an operation to wait on, or can proceed.
type Verdict = missing | held_back(Size) | free

inline fn check(counters: CounterSet, list: PackedList) -> Verdict {
  spec request = Request.of(counters.id, list.ops())
  proved require list.is_whole()
  claim (result == :missing) == not are_within(request.ops, counters.values.size)
  claim (result == :free) == can_proceed(counters.values, request.ops)
  claim if result is :held_back(watched) {
    dispatch.is_held_by(list, watched, request, counters.values)
  }

  proof dispatch.unpack(list, request, counters.values)

  // Of the counters that hold it back, the one with the longest line is likely to be the last to
  // let it through, so it waits there.
  var is_missing = false, watched: Size = 0, longest = -1
  list.each((at, op) => {
    if op.counter() >= counters.values.size {
      is_missing = true
    } else if op.is_held_back(counters.values[op.counter()]) {
      length = counters.gate(op.awaited()).movable
      if length > longest { (watched, longest) = (at, length) }
    }
  })

  if is_missing { :missing } else if longest >= 0 { :held_back(watched) } else { :free }
}

// For a fair set, or to find which counter is missing.
fn Facility.submit_unpacked(edit self, task: TaskId, set: SetId, list: PackedList) -> Progress
    fails Refusal {
  spec request = Request.of(set.id, list.ops())
  proved require list.is_whole()
  claim fails == not (old self).allows(task, set, request.ops)
  claim if fails {
    identical(self, old self)
  } else {
    @has_submitted(old self, task, request, result)
  }

  (ops, size) = list.unpacked()
  @submit_any(task, set, ops[..size])
}

// For a task that already holds something, or that the line at its counter doesn't suit.
fn Facility.sleep_slowly(
  edit self,
  slot: Slot,
  set: SetId,
  list: PackedList,
  watched: Size,
) -> Progress {
  spec request = Request.of(set.id, list.ops())
  proved require @sets.get(set.id) is some(counters)
    and @dispatcher.can_put_to_sleep(slot, request, counters)
    and dispatch.is_held_by(list, watched, request, counters.values)
  claim result == :asleep and @world() == (old self).world().sleep(slot, request)
  claim @sets.has_ids_of(old @sets)

  if @sets.at(set.id).can_join(list, list.at(watched)) {
    @make_room(slot)
    @dispatcher.join_line(slot, edit @sets.at(set.id), list, watched)
  } else if @dispatcher.can_mix(@sets.at(set.id).gate(list.at(watched).awaited()), list) {
    @make_room(slot)
    @dispatcher.join_mixed_line(slot, edit @sets.at(set.id), list, watched)
  } else {
    (ops, size) = list.unpacked()
    prove ops[..size] == list.ops()
    @dispatcher.join_queue(slot, edit @sets.at(set.id), ops[..size])
  }

  :asleep
}

// Moves what a running task's record holds to its log.
inline fn Facility.make_room(edit self, slot: Slot) {
  proved require @dispatcher.state(slot) == :running
  claim @dispatcher.has_new_record(old @dispatcher, slot)
    and not @dispatcher.tasks.view(slot).list.needs_undo()
  claim identical(@sets, old @sets)

  proof dispatch.look_at(@dispatcher, slot)
  proof dispatch.records_agree(@dispatcher, @sets, slot)
  @undo_logs.make_room(edit @dispatcher.tasks, slot, @sets)
  proof dispatch.record_changes(old @dispatcher, @dispatcher, slot)
}

// For a task that already holds something, and isn't just giving that back.
fn Facility.apply_slowly(edit self, slot: Slot, set: SetId, list: PackedList) -> Progress {
  spec request = Request.of(set.id, list.ops())
  proved require @sets.get(set.id) is some(counters)
    and @dispatcher.can_apply(slot, counters, list, request)
  claim result == :applied and @world() == (old self).world().apply(slot, request).cascade()
  claim @sets.has_ids_of(old @sets)

  proof dispatch.unpack(list, request, @sets.at(set.id).values)
  @undo_logs.record_packed(edit @dispatcher.tasks, slot, set.id, list, @sets)
  proof {
    dispatch.record_changes(old @dispatcher, @dispatcher, slot)
    dispatch.records_agree(old @dispatcher, @sets, slot)
    dispatch.records_agree(@dispatcher, @sets, slot)
  }

  edit counters = @sets.at(set.id)
  @dispatcher.accept(slot, counters, list)
  may_cascade = @dispatcher.apply_few(edit counters, list)
  finish(edit @dispatcher, edit @sets, edit @undo_logs, may_cascade)
  :applied
}

spec fn Facility.has_submitted(
  self,
  before: Facility,
  task: TaskId,
  request: Request,
  progress: Progress,
) -> Bool {
  @world() == before.world().submit(task.key.slot, request)
    and (progress == :applied) == before.world().can_proceed(request)
    and @sets.has_ids_of(before.sets)
}

fn Facility.submit_any(edit self, task: TaskId, set: SetId, ops: [Op]) -> Progress fails Refusal {
  claim fails == not (old self).allows(task, set, ops)
  claim if fails {
    identical(self, old self)
  } else {
    @has_submitted(old self, task, Request.of(set.id, ops), result)
  }

  proof rules.request_acts_as_its_list(set.id, ops, @world().values_of(set.id))
  if @try_submit(task, set, ops) { return :applied }
  proof dispatch.look_at(@dispatcher, task.key.slot)
  edit counters = @sets.at(set.id)
  if counters.is_fair {
    @dispatcher.join_fair_set(task.key.slot, counters, ops)
  } else {
    @dispatcher.join_queue(task.key.slot, edit counters, ops)
  }

  :asleep
}

fn Facility.why_not_running(self, task: TaskId) -> Refusal {
  if @is_alive(task) { :still_waiting } else { :no_such_task }
}
