// How a cascade can be followed a step at a time.

part of rules

pub spec fn World.has_distinct_ages(self) -> Bool {
  opaque
  every a in 0..@tasks.size {
    every b in 0..@tasks.size {
      if a != b and @tasks[a].status == :asleep and @tasks[b].status == :asleep {
        @tasks[a].age != @tasks[b].age
      }
    }
  }
}

pub proof fn cascade_goes_on(world: World, slot: Int) {
  require world.has_distinct_ages(), world.is_next(slot)
  claim world.wake(slot).cascade() == world.cascade()
}

// Whether a task is as it was, or else was asleep and has had its list applied once.
pub spec fn Task.follows(self, was: Task) -> Bool {
  self == was
    or (was.status == :asleep
      and self == Task { ..was, status: :applied, turn: @turn, done: was.done + [was.request] })
}

pub spec fn woken_change(before: World, after: World, set: SetId, counter: Int) -> Int {
  opaque
  range_list(0, before.tasks.size)
    .sum(slot => woken_part(before.task(slot), after.task(slot), set, counter))
}

spec fn woken_part(was: Task, now: Task, set: SetId, counter: Int) -> Int {
  if was.is_asleep_on(set) and now.status == :applied {
    net_change(was.request.ops, counter)
  } else {
    0
  }
}

pub proof fn cascade_only_wakes(world: World) {
  decreases world.tasks.count(task => task.status == :asleep)
  claim world.cascade().sets == world.sets and world.cascade().tasks.size == world.tasks.size
  claim every slot in 0..world.tasks.size { world.cascade().task(slot).follows(world.task(slot)) }

  if world.oldest_ready(world.tasks.size) is some(next) { cascade_only_wakes(world.wake(next)) }
}

// A cascade changes a counter by just the lists of the tasks that it wakes.
proof fn cascade_adds_up(world: World, set: SetId, counter: Int) {
  require world.has_set(set), 0 <= counter < world.values_of(set).size
  decreases world.tasks.count(task => task.status == :asleep)
  claim world.cascade().value(set, counter)
    == world.value(set, counter) + woken_change(world, world.cascade(), set, counter)

  end = world.cascade()
  unfold world.cascade()
  if world.oldest_ready(world.tasks.size) is some(next) {
    woken = world.wake(next)
    cascade_adds_up(woken, set, counter)
    cascade_only_wakes(woken)
    prove end.task(next).follows(woken.task(next))
    sum_differs_at(
      range_list(0, world.tasks.size),
      next,
      slot => woken_part(world.task(slot), end.task(slot), set, counter),
      slot => woken_part(woken.task(slot), end.task(slot), set, counter),
    )
  }
}

// The same, when the cascade follows a change to one task that isn't then woken.
pub proof fn call_adds_up(before: World, start: World, slot: Int) {
  spec end = start.cascade()

  require start.tasks.size == before.tasks.size, start.task(slot).status is (:running | :dead)
  require every other in 0..before.tasks.size {
    other == slot or start.task(other) == before.task(other)
  }

  claim end.task(slot) == start.task(slot)
    and end.tasks.size == before.tasks.size
    and end.sets == start.sets
  claim every other in 0..before.tasks.size {
    other == slot or end.task(other).follows(before.task(other))
  }

  claim every set: SetId {
    every counter: Int {
      if start.has_set(set) and 0 <= counter < start.values_of(set).size {
        end.value(set, counter)
          == start.value(set, counter) + woken_change(before, end, set, counter)
      }
    }
  } by {
    cascade_adds_up(start, set, counter)
    sum_same(
      range_list(0, before.tasks.size),
      other => woken_part(before.task(other), end.task(other), set, counter),
      other => woken_part(start.task(other), end.task(other), set, counter),
    )
  }

  cascade_only_wakes(start)
}

pub proof fn request_acts_as_its_list(set: SetId, ops: [Op], values: [Int]) {
  spec plain = Request.of(set, ops).ops
  claim after_list(values, plain) == after_list(values, ops)
  claim every counter: Int { undone_change(plain, counter) == undone_change(ops, counter) }
  claim operations.can_proceed(values, plain) == operations.can_proceed(values, ops)
  claim operations.are_within(plain, values.size) == operations.are_within(ops, values.size)

  operations.alike_lists_act_alike(ops, plain, values)
}

pub proof fn removing_leaves_it_settled(world: World, set: SetId) {
  spec after = world.remove_set(set)

  require world.is_settled(), world.has_set(set)

  claim after.cascade() == after

  prove every slot in 0..after.tasks.size { not after.is_ready(slot) } by {
    Task { request, age, .. } = world.task(slot)
    prove not world.is_ready(slot)
    prove every other in 0..world.tasks.size {
      if request.set != set and world.would_set_back(request, age, other) {
        after.would_set_back(request, age, other)
      }
    }
  }
}
