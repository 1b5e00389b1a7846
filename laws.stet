// What the calls promise about counters and adjustments, said without the steps of rules.stet. A
// slip in that model that lost a list, or applied one twice or in part, would break these.

part of semset

// What the lists of the tasks that one call has woken add to a counter.
spec fn Facility.woken_change(self, before: Facility, set: SetId, counter: Int) -> Int {
  rules.woken_change(before.world(), @world(), set.id, counter)
}

spec fn Facility.value(self, set: SetId, counter: Int) -> Int { @world().value(set.id, counter) }

spec fn Facility.has_counter(self, set: SetId, counter: Int) -> Bool {
  @world().has_set(set.id) and 0 <= counter < @world().values_of(set.id).size
}

// Whether each counter has changed by all of this list, all of each woken list, and nothing else.
spec fn Facility.has_applied(self, before: Facility, own_set: SetId, ops: [Op]) -> Bool {
  every set: SetId {
    every counter: Int {
      if before.has_counter(set, counter) {
        @value(set, counter)
          == before.value(set, counter)
            + (if set == own_set { net_change(ops, counter) } else { 0 })
            + @woken_change(before, set, counter)
      }
    }
  }
}

// Whether each counter has changed by all of each woken list, and nothing else.
spec fn Facility.has_only_woken(self, before: Facility) -> Bool {
  every set: SetId {
    every counter: Int {
      if before.has_counter(set, counter) {
        @value(set, counter) == before.value(set, counter) + @woken_change(before, set, counter)
      }
    }
  }
}

// Whether the list that a task last waited on is for a fair set.
spec fn Facility.is_on_fair_set(self, task: TaskId) -> Bool {
  @world().is_fair(@world().task(task.key.slot).request.set)
}

// Whether a task's adjustments have changed by the reverse of what this list asks to have undone.
spec fn Facility.has_recorded(
  self,
  before: Facility,
  task: TaskId,
  own_set: SetId,
  ops: [Op],
) -> Bool {
  every set: SetId {
    every counter: Int {
      @world().task(task.key.slot).adjustment(set.id, counter)
        == before.world().task(task.key.slot).adjustment(set.id, counter)
          - if set == own_set { undone_change(ops, counter) } else { 0 }
    }
  }
}

// Whether each counter has had a task's adjustment once, stopping at zero, and then all of each
// woken list. That task isn't among the woken.
spec fn Facility.has_undone(self, before: Facility, task: TaskId) -> Bool {
  every set: SetId {
    every counter: Int {
      if before.has_counter(set, counter) {
        adjustment = before.world().task(task.key.slot).adjustment(set.id, counter)
        @value(set, counter)
          == max(before.value(set, counter) + adjustment, 0) + @woken_change(before, set, counter)
      }
    }
  }
}

// Whether each other task is as it was, or else has been woken and has had its own list recorded.
spec fn Facility.only_wakes_others(self, before: Facility, task: TaskId) -> Bool {
  every slot in 0..before.world().tasks.size {
    slot == task.key.slot or @world().task(slot).follows(before.world().task(slot))
  }
}

// Whether each protected sleeper is no worse off than in `before`, unless it or an older sleeper of
// its set has been woken since.
spec fn Facility.protects_sleepers(self, before: World) -> Bool {
  every slot in 0..before.tasks.size { @world().protects(before, slot) }
}

// Whether a task has lived and died. Its slot may have another by now.
spec fn Facility.has_died(self, task: TaskId) -> Bool {
  latest = @world().task(task.key.slot)
  task.key.generation() < latest.generation
    or (task.key.generation() == latest.generation and latest.status == :dead)
}

// Between calls, nobody is asleep whose whole list could proceed. If the counters allow it, then
// its set is fair and it would set back an older sleeper.
pub proof fn nobody_is_left_asleep(facility: Facility, task: TaskId) {
  spec request = facility.world().task(task.key.slot).request
  spec age = facility.world().task(task.key.slot).age
  claim if facility.is_asleep(task) {
    not can_proceed(facility.values(SetId { id: request.set }), request.ops)
      or facility.world().is_held_up(request, age)
  }

  dispatch.look_at(facility.dispatcher, task.key.slot)
  dispatch.rest_is_settled(facility.dispatcher)
}

// A list goes to sleep behind all that are asleep already.
pub proof fn a_new_sleeper_is_the_youngest(
  facility: Facility,
  task: TaskId,
  other: TaskId,
  set: SetId,
  ops: [Op],
) {
  spec world = facility.world().sleep(task.key.slot, Request.of(set.id, ops))

  require facility.status(task) == :running, facility.status(other) == :asleep

  claim world.task(other.key.slot).age < world.task(task.key.slot).age

  dispatch.look_at(facility.dispatcher, other.key.slot)
}

// A scheduler that keeps its records by index never takes one living task for another.
pub proof fn living_tasks_have_their_own_indexes(facility: Facility, task: TaskId, other: TaskId) {
  require facility.is_alive(task), facility.is_alive(other)
  claim task.index() >= 0 and (task.index() == other.index()) == (task == other)
}
