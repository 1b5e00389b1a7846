// Submits the lists that can be packed, which is most of them. These do just what `try_submit` and
// a wait in the queues would, and leave all that's unusual to functions of its own, so that the
// common cases keep their values in registers.

part of semset

fn Facility.submit_one(
  edit self,
  task: TaskId,
  set: SetId,
  op: PackedOp,
  request: ProofOnly<Request>,
) -> Progress fails Refusal {
  if not @waiters.tasks.is_running(task.key) { fail @why_not_running(task) }
  edit counters = @sets.get(set.id) else fail :no_such_set
  if op.counter() >= counters.values.size { fail :no_such_counter(op.counter()) }

  (slot, list) = (task.key.slot, PackedList.single(op))
  if op.is_held_back(counters.values[op.counter()]) {
    if @waiters.tasks.at(slot).list.needs_undo() or not counters.can_join(list, op) {
      return @sleep_slowly(slot, set, list, 0, request)
    }

    @waiters.join_line(slot, edit counters, list, 0, request)
    return :asleep
  }

  if not undo.record_in_task(edit @waiters.tasks, slot, counters, list) {
    return @apply_slowly(slot, set, list)
  }

  if not @waiters.apply_one(edit counters, op) { @run_cascade() }
  :applied
}

fn Facility.submit_few(
  edit self,
  task: TaskId,
  set: SetId,
  list: PackedList,
  request: ProofOnly<Request>,
) -> Progress fails Refusal {
  if not @waiters.tasks.is_running(task.key) { fail @why_not_running(task) }
  edit counters = @sets.get(set.id) else fail :no_such_set

  // Of the counters that hold it back, the one with the longest line is likely to be the last to
  // let it through, so it waits there.
  var is_missing = false, watched: Size = 0, longest = -1
  list.each((at, op) => {
    if op.counter() >= counters.values.size {
      is_missing = true
    } else if op.is_held_back(counters.values[op.counter()]) {
      length = counters.gate(op.awaited()).movable
      if length > longest { (watched, longest) = (at, length) }
    }
  })

  if is_missing { return @refuse_slowly(task, set, list) }

  slot = task.key.slot
  if longest >= 0 {
    if @waiters.tasks.at(slot).list.needs_undo() or not counters.can_join(list, list.at(watched)) {
      return @sleep_slowly(slot, set, list, watched, request)
    }

    @waiters.join_line(slot, edit counters, list, watched, request)
    return :asleep
  }

  if not undo.record_in_task(edit @waiters.tasks, slot, counters, list) {
    return @apply_slowly(slot, set, list)
  }

  if not @waiters.apply_few(edit counters, list) { @run_cascade() }
  :applied
}

// Finds which counter is missing.
fn Facility.refuse_slowly(edit self, task: TaskId, set: SetId, list: PackedList) -> Progress
    fails Refusal {
  (ops, size) = list.unpacked()
  @submit_any(task, set, ops[..size])
}

// For a task that already holds something, or that the line at its counter doesn't suit.
fn Facility.sleep_slowly(
  edit self,
  slot: Slot,
  set: SetId,
  list: PackedList,
  watched: Size,
  request: ProofOnly<Request>,
) -> Progress {
  if @sets.at(set.id).can_join(list, list.at(watched)) {
    @undo_logs.make_room(edit @waiters.tasks, slot, @sets)
    @waiters.join_line(slot, edit @sets.at(set.id), list, watched, request)
  } else if @waiters.can_mix(@sets.at(set.id).gate(list.at(watched).awaited()), list) {
    @undo_logs.make_room(edit @waiters.tasks, slot, @sets)
    @waiters.join_mixed_line(slot, edit @sets.at(set.id), list, watched, request)
  } else {
    (ops, size) = list.unpacked()
    @waiters.join_queue(slot, edit @sets.at(set.id), ops[..size], request)
  }

  :asleep
}

// For a task that already holds something, and isn't just giving that back.
fn Facility.apply_slowly(edit self, slot: Slot, set: SetId, list: PackedList) -> Progress {
  @undo_logs.record_packed(edit @waiters.tasks, slot, set.id, list, @sets)
  if not @waiters.apply_few(edit @sets.at(set.id), list) { @run_cascade() }
  :applied
}
