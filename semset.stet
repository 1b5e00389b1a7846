// Sets of semaphores that a simulated task changes in one indivisible step, with automatic undo
// when the task dies.
//
// No call blocks. A task whose list has to wait is marked as asleep, and the call that later lets
// the list proceed also applies it. Your scheduler learns of that from `next_wakeup`.

pub module

part submitting, cascade, laws, proofs/semset

import ./counter_set { CounterSet }
import ./dispatch/dispatch { Dispatcher }
import ./id_table { Id, IdTable }
import ./operations { are_within, can_proceed, net_change, taking, undone_change }
import ./packed { PackedList, PackedOp }
import ./rules { Request, World }
import ./task_table { Slot }
import ./undo { UndoLog, UndoLogs }

pub type Op = operations.Op
pub type Amount = operations.Amount
pub type Value = operations.Value

// An id is never given out twice, but it only means something to the Facility that made it.
pub type SetId { id: Id<CounterSet> }
pub type TaskId { key: task_table.Key }

SetId is Equal
TaskId is Equal

// A small number, from 0, that no other living task has, so a scheduler can keep its own records in
// a List. A dead task's index is given to a later one, until 2^26 have had it, so that List has to
// be able to grow.
pub fn TaskId.index(self) -> Int { Int(@key.slot) - 1 }

// A call that fails with one of these has changed nothing.
pub type Refusal = no_such_set | no_such_counter(Int) | no_such_task | still_waiting

Refusal is Shown {
  fn text(self) -> Text {
    match self {
      :no_such_set => "the set has been removed"
      :no_such_counter(counter) => "the set has no counter {counter}"
      :no_such_task => "the task is dead"
      :still_waiting => "the task is asleep, or its wakeup hasn't been collected"
    }
  }
}

// What became of a list when it was submitted.
pub type Progress = applied | asleep

// How a wait ended. If the set was removed, none of the list took effect.
pub type Outcome = applied | set_removed

pub data Wakeup { task: TaskId, outcome: Outcome }

pub type Facility {
  sets: IdTable<CounterSet> = IdTable.new(),
  dispatcher: Dispatcher = Dispatcher.new(),
  undo_logs: UndoLogs = UndoLogs.new(),
}
  claim are_in_step(@dispatcher, @sets, @undo_logs) and @dispatcher.is_at_rest()
  // A dead task's id stays dead, and a removed set's stays removed.
  claim every pub method {
    (every task: TaskId {
      if (old self).has_died(task) { @has_died(task) }
    })
      and every set: SetId {
        if (old @sets).has_removed(set.id) { @sets.has_removed(set.id) }
      }
  }

// What the facility stands for, in the plain terms of rules.stet.
spec fn Facility.world(self) -> World { @dispatcher.world }

spec fn Facility.status(self, task: TaskId) -> rules.Status {
  latest = @world().task(task.key.slot)
  if latest.generation == task.key.generation() { latest.status } else { :dead }
}

// Whether a task may submit this list.
spec fn Facility.allows(self, task: TaskId, set: SetId, ops: [Op]) -> Bool {
  @status(task) == :running
    and @world().has_set(set.id)
    and are_within(ops, @world().values_of(set.id).size)
}

// Whether the counters allow a new list, and on a fair set, it sets back no sleeper.
spec fn Facility.lets_through(self, set: SetId, ops: [Op]) -> Bool {
  can_proceed(@world().values_of(set.id), ops)
    and not @world().is_held_up(Request.of(set.id, ops), @world().clock + 1)
}

pub fn Facility.new() -> Facility {
  claim result.world() == World.new()

  Facility {}
}

// Makes a set that has a counter for each starting value, numbered from 0.
//
// On a fair set, a list also waits while it would set back an older sleeper, by lowering a counter
// below what that one needs, or raising one above the exact value that it needs.
pub fn Facility.create_set(edit self, starting_values: [Amount], is_fair: Bool = false) -> SetId {
  claim not (old @sets).has(result.id) and not (old @sets).has_removed(result.id)
  claim @world() == (old self).world().create_set(result.id, starting_values, is_fair)
  claim @values(result) == starting_values
  claim every set: SetId {
    if (old self).values(set) returns values { @values(set) == values }
  }

  SetId { id: @sets.add(@dispatcher.new_set(@sets.next_id(), starting_values, is_fair)) }
}

// Removes a set, and wakes its sleepers with `:set_removed`, oldest first. The adjustments that
// tasks have for it are forgotten.
pub fn Facility.remove_set(edit self, set: SetId) fails Refusal {
  claim fails == not (old self).world().has_set(set.id)
  claim if fails {
    identical(self, old self)
  } else {
    @world() == (old self).world().remove_set(set.id)
  }

  proof removing_wakes_no_others(self, set)
  @dispatcher.wake_all(@sets.remove(set.id) else fail :no_such_set)

  // This wakes nobody, but clears away the candidates that a fair set's sleepers left.
  finish(edit @dispatcher, edit @sets, edit @undo_logs, @dispatcher.has_candidates())
}

// Returns what a set's counters hold now.
pub fn Facility.values(self, set: SetId) -> [Value] fails Refusal {
  claim fails == not @world().has_set(set.id)
  claim if succeeds { result == @world().values_of(set.id) }

  counters = @sets.get(set.id) else fail :no_such_set
  counters.values
}

pub fn Facility.spawn(edit self) -> TaskId {
  claim (old self).world().has_room_for(result.key.slot, result.key.generation())
  claim @world() == (old self).world().spawn(result.key.slot, result.key.generation())

  TaskId { key: @dispatcher.add_task() }
}

pub fn Facility.is_alive(self, task: TaskId) -> Bool {
  claim result == (@status(task) != :dead)

  proof dispatch.look_at(@dispatcher, task.key.slot)
  @dispatcher.tasks.has(task.key)
}

// Whether the task is alive, and has a list that's still held back.
pub fn Facility.is_asleep(self, task: TaskId) -> Bool {
  claim result == (@status(task) == :asleep)

  proof dispatch.look_at(@dispatcher, task.key.slot)
  @dispatcher.tasks.is_asleep(task.key)
}

inline fn Facility.is_running(self, task: TaskId) -> Bool {
  claim result == (@status(task) == :running)
  claim if result { @dispatcher.state(task.key.slot) == :running }

  @dispatcher.tasks.is_running(task.key)
}

// Applies the whole list if it can proceed now, and otherwise puts the task to sleep until it can.
pub inline fn Facility.submit(edit self, task: TaskId, set: SetId, ops: [Op]) -> Progress
    fails Refusal {
  spec request = Request.of(set.id, ops)
  claim fails == not (old self).allows(task, set, ops)
  claim if fails { identical(self, old self) }
  claim if succeeds { @has_submitted(old self, task, request, result) }
  claim if succeeds { (result == :applied) == (old self).lets_through(set, ops) }

  claim if succeeds and result == :asleep { @values(set) == (old self).values(set) }
  claim if succeeds and result == :applied {
    @has_applied(old self, set, ops)
      and @has_recorded(old self, task, set, ops)
      and @only_wakes_others(old self, task)
      and @protects_sleepers((old self).world())
  }

  proof applied_lists_add_up(self, task, set, ops)
  proof applied_lists_protect(self, task, set, ops)
  proof submitting(set.id, ops, @world().values_of(set.id))

  // This part is inlined, so packing a list that the caller spells out costs next to nothing.
  if ops.size == 1 and packed.fits(ops[0]) { return @submit_one(task, set, PackedOp.of(ops[0])) }

  if PackedList.of(ops) is some(list) { return @submit_few(task, set, list) }
  @submit_any(task, set, ops)
}

// Applies the whole list if it can proceed now. If it can't, this changes nothing and returns
// false.
pub fn Facility.try_submit(edit self, task: TaskId, set: SetId, ops: [Op]) -> Bool fails Refusal {
  claim fails == not (old self).allows(task, set, ops)
  claim if fails { identical(self, old self) }
  claim if succeeds {
    @world() == (old self).world().try_submit(task.key.slot, Request.of(set.id, ops))
  }

  claim @sets.has_ids_of(old @sets)
  claim if succeeds { result == (old self).lets_through(set, ops) }
  claim if succeeds and not result { identical(self, old self) }
  claim if succeeds and result {
    @has_applied(old self, set, ops)
      and @has_recorded(old self, task, set, ops)
      and @only_wakes_others(old self, task)
      and @protects_sleepers((old self).world())
  }

  proof applied_lists_add_up(self, task, set, ops)
  proof applied_lists_protect(self, task, set, ops)
  if not @is_running(task) { fail @why_not_running(task) }
  edit counters = @sets.get(set.id) else fail :no_such_set
  for op in ops {
    if not 0 <= op.counter < counters.values.size { fail :no_such_counter(op.counter) }
  }

  proof rules.request_acts_as_its_list(set.id, ops, counters.values)
  if not @dispatcher.try_apply(task.key.slot, edit counters, ops) { return false }
  record(edit @dispatcher, @sets, edit @undo_logs, task.key.slot, set.id, ops)
  finish(edit @dispatcher, edit @sets, edit @undo_logs, @dispatcher.has_candidates())
  true
}

// Subtracts the limit or all that the counter holds, whichever is less, and returns that amount. On
// a fair set, it leaves what any sleeper needs. It never sleeps, so it may take 0.
pub fn Facility.take_up_to(
  edit self,
  task: TaskId,
  set: SetId,
  counter: Int,
  limit: Amount,
  with_undo: Bool = false,
) -> Amount fails Refusal {
  claim fails == not (old self).allows(task, set, taking(counter, 0, with_undo))
  claim if fails { identical(self, old self) }
  claim if succeeds { result <= limit and @status(task) == :running }

  // It takes the most that a new list could, which on an ordinary set is all that's there.
  claim if succeeds {
    every amount: Amount {
      amount > limit
        or (old self).lets_through(set, taking(counter, amount, with_undo)) == (amount <= result)
    }
  }

  claim if succeeds and not (old self).world().is_fair(set.id) {
    result == min((old self).value(set, counter), limit)
  }

  claim if succeeds {
    ops = taking(counter, result, with_undo)
    @world() == (old self).world().apply(task.key.slot, Request.of(set.id, ops)).cascade()
      and @has_applied(old self, set, ops)
      and @has_recorded(old self, task, set, ops)
      and @only_wakes_others(old self, task)
      and @protects_sleepers((old self).world())
  }

  if not @is_running(task) { fail @why_not_running(task) }
  counters = @sets.get(set.id) else fail :no_such_set
  if not 0 <= counter < counters.values.size { fail :no_such_counter(counter) }

  proof dispatch.look_at(@dispatcher, task.key.slot)

  // An ordinary set has no sleepers in `fair`, so all of its counter is spare.
  spare = @dispatcher.fair.spare(counters, counter)
  proof dispatch.spare_is_for_the_taking(@dispatcher, counters, counter, spare, with_undo)
  amount = Amount(min(spare, limit))
  prove if not counters.is_fair and amount < limit {
    not can_proceed(counters.values, taking(counter, amount + 1, with_undo))
  }

  proof applying_keeps_it_running(
    self,
    task,
    Request.of(set.id, taking(counter, amount, with_undo)),
  )
  op = Op.subtract(counter, amount)
  is_applied = @try_submit(task, set, [if with_undo { op.with_undo() } else { op }])

  // So the panic is never reached.
  prove is_applied
  if not is_applied { panic("a list that takes what's spare can proceed") }
  amount
}

// Ends a task's wait without applying its list, as a timeout or a signal would. The task is running
// again at once, and gets no wakeup. Returns false if it wasn't asleep, in which case a wakeup that
// it's due still comes. On a fair set, this wakes the lists that only this one was holding up.
pub fn Facility.cancel_wait(edit self, task: TaskId) -> Bool fails Refusal {
  claim fails == not (old self).is_alive(task)
  claim if succeeds { result == (old self).is_asleep(task) }
  claim if succeeds and result {
    @world() == (old self).world().cancel(task.key.slot)
  } else {
    identical(self, old self)
  }

  // On an ordinary set, it does nothing else.
  claim if succeeds and result and not (old self).is_on_fair_set(task) {
    @world() == (old self).world().resume(task.key.slot)
  }

  claim if succeeds and result {
    @has_only_woken(old self)
      and @only_wakes_others(old self, task)
      and @protects_sleepers((old self).world().resume(task.key.slot))
  }

  if not @is_alive(task) { fail :no_such_task }
  if not @is_asleep(task) { return false }
  proof cancels_add_up(self, task)
  proof cascades_protect(@world().resume(task.key.slot))
  @dispatcher.withdraw(task.key.slot, edit @sets)
  proof if not @dispatcher.has_candidates() { dispatch.rest_is_settled(@dispatcher) }
  finish(edit @dispatcher, edit @sets, edit @undo_logs, @dispatcher.has_candidates())
  true
}

// Returns the next task to resume, in the order that their waits ended. A task that has died since
// is left out.
pub inline fn Facility.next_wakeup(edit self) -> Wakeup? {
  claim if result is some(Wakeup { task, outcome }) {
    (old self).world().has_first_wakeup(task.key.slot)
      and (old self).status(task) == (if outcome == :applied { :applied } else { :set_removed })
      and @world() == (old self).world().resume(task.key.slot)
  } else {
    identical(self, old self) and @world().has_no_wakeups()
  }

  (slot, is_applied) = try @dispatcher.collect_wakeup()
  proof dispatch.look_at(@dispatcher, slot)
  outcome: Outcome = if is_applied { :applied } else { :set_removed }
  Wakeup { task: TaskId { key: @dispatcher.tasks.key_at(slot) }, outcome }
}

// Returns what the task's death would add to a counter, before stopping at zero.
pub fn Facility.adjustment(self, task: TaskId, set: SetId, counter: Int) -> i128 fails Refusal {
  claim succeeds
    == (@is_alive(task)
      and @world().has_set(set.id)
      and 0 <= counter < @world().values_of(set.id).size)
  claim if succeeds {
    result == @world().task(task.key.slot).adjustment(set.id, counter)
  }

  if not @is_alive(task) { fail :no_such_task }
  counter_count = @values(set).size
  if not 0 <= counter < counter_count { fail :no_such_counter(counter) }
  @undo_logs.adjustment(@dispatcher.tasks.at(task.key.slot), task.key.slot, set.id, counter, @sets)
}

// Ends a task, and drops any list that it was waiting on. All of its adjustments are applied before
// any sleeper proceeds.
pub fn Facility.kill(edit self, task: TaskId) fails Refusal {
  claim fails == not (old self).is_alive(task)
  claim not @is_alive(task)
  claim if fails {
    identical(self, old self)
  } else {
    @world() == (old self).world().kill(task.key.slot)
  }

  claim if succeeds {
    @has_died(task) and @has_undone(old self, task) and @only_wakes_others(old self, task)
  }

  // The adjustments may set a sleeper back, but the lists that follow them don't.
  claim if succeeds {
    @protects_sleepers((old self).world().resume(task.key.slot).die(task.key.slot))
  }

  if not @is_alive(task) { fail :no_such_task }
  slot = task.key.slot
  proof cascades_protect(@world().resume(slot).die(slot))
  proof deaths_add_up(self, task)
  @dispatcher.withdraw(slot, edit @sets)
  bury(edit @dispatcher, edit @sets, edit @undo_logs, task.key)
  finish(edit @dispatcher, edit @sets, edit @undo_logs, @dispatcher.has_candidates())
}
