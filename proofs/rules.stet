// How a cascade can be followed a step at a time.

part of rules

pub spec fn World.has_distinct_ages(self) -> Bool {
  opaque
  every a in 0..@tasks.size {
    every b in 0..@tasks.size {
      if a != b and @tasks[a].status == :asleep and @tasks[b].status == :asleep {
        @tasks[a].age != @tasks[b].age
      }
    }
  }
}

pub proof fn cascade_goes_on(world: World, slot: Int) {
  require world.has_distinct_ages(), world.is_next(slot)
  claim world.wake(slot).cascade() == world.cascade()
}

// Whether a task is as it was, or else was asleep and has had its list applied once.
pub spec fn Task.follows(self, was: Task) -> Bool {
  self == was
    or (was.status == :asleep
      and self == Task { ..was, status: :applied, turn: @turn, done: was.done + [was.request] })
}

pub spec fn woken_change(before: World, after: World, set: SetId, counter: Int) -> Int {
  opaque
  range_list(0, before.tasks.size)
    .sum(slot => woken_part(before.task(slot), after.task(slot), set, counter))
}

spec fn woken_part(was: Task, now: Task, set: SetId, counter: Int) -> Int {
  if was.is_asleep_on(set) and now.status == :applied {
    net_change(was.request.ops, counter)
  } else {
    0
  }
}

pub proof fn cascade_only_wakes(world: World) {
  decreases world.tasks.count(task => task.status == :asleep)
  claim world.cascade().sets == world.sets and world.cascade().tasks.size == world.tasks.size
  claim every slot in 0..world.tasks.size { world.cascade().task(slot).follows(world.task(slot)) }

  if world.oldest_ready(world.tasks.size) is some(next) { cascade_only_wakes(world.wake(next)) }
}

// A cascade changes a counter by just the lists of the tasks that it wakes.
proof fn cascade_adds_up(world: World, set: SetId, counter: Int) {
  require world.has_set(set), 0 <= counter < world.values_of(set).size
  decreases world.tasks.count(task => task.status == :asleep)
  claim world.cascade().value(set, counter)
    == world.value(set, counter) + woken_change(world, world.cascade(), set, counter)

  end = world.cascade()
  unfold world.cascade()
  if world.oldest_ready(world.tasks.size) is some(next) {
    woken = world.wake(next)
    cascade_adds_up(woken, set, counter)
    cascade_only_wakes(woken)
    prove end.task(next).follows(woken.task(next))
    sum_differs_at(
      range_list(0, world.tasks.size),
      next,
      slot => woken_part(world.task(slot), end.task(slot), set, counter),
      slot => woken_part(woken.task(slot), end.task(slot), set, counter),
    )
  }
}

// The same, when the cascade follows a change to one task that isn't then woken.
pub proof fn call_adds_up(before: World, start: World, slot: Int) {
  spec end = start.cascade()

  require start.tasks.size == before.tasks.size, start.task(slot).status is (:running | :dead)
  require every other in 0..before.tasks.size {
    other == slot or start.task(other) == before.task(other)
  }

  claim end.task(slot) == start.task(slot)
    and end.tasks.size == before.tasks.size
    and end.sets == start.sets
  claim every other in 0..before.tasks.size {
    other == slot or end.task(other).follows(before.task(other))
  }

  claim every set: SetId {
    every counter: Int {
      if start.has_set(set) and 0 <= counter < start.values_of(set).size {
        end.value(set, counter)
          == start.value(set, counter) + woken_change(before, end, set, counter)
      }
    }
  } by {
    cascade_adds_up(start, set, counter)
    sum_same(
      range_list(0, before.tasks.size),
      other => woken_part(before.task(other), end.task(other), set, counter),
      other => woken_part(start.task(other), end.task(other), set, counter),
    )
  }

  cascade_only_wakes(start)
}

// Whether a task is asleep on a fair set, with a list that some values would let through.
pub spec fn World.is_protected(self, slot: Int) -> Bool {
  request = @task(slot).request
  @task(slot).status == :asleep
    and @has_set(request.set)
    and @is_fair(request.set)
    and not needs.is_hopeless(request.ops)
}

// Whether a protected sleeper is no worse off, unless it or an older one has been woken.
pub spec fn World.protects(self, before: World, slot: Int) -> Bool {
  opaque
  Task { request, age, .. } = before.task(slot)
  not before.is_protected(slot)
    or needs.is_no_worse_for(request.ops, before.values_of(request.set), @values_of(request.set))
    or any other in 0..before.tasks.size {
      before.task(other).is_asleep_on(request.set)
        and before.task(other).age <= age
        and @task(other).status == :applied
    }
}

// No younger list that can proceed, new or waiting, leaves a protected sleeper worse off. This also
// covers each step of a call that wakes an older sleeper too.
pub proof fn younger_lists_do_no_harm(
  world: World,
  slot: Int,
  owner: Int,
  request: Request,
  age: Int,
) {
  spec own = world.task(slot).request

  require world.is_protected(slot),
    world.counters_allow(request),
    not world.is_held_up(request, age)
  require request.set != own.set or world.task(slot).age < age

  claim needs.is_no_worse_for(
    own.ops,
    world.values_of(own.set),
    world.apply(owner, request).values_of(own.set),
  )
}

pub proof fn cascade_protects(world: World, slot: Int) {
  decreases world.tasks.count(task => task.status == :asleep)
  claim world.cascade().protects(world, slot)

  if world.is_protected(slot) and world.oldest_ready(world.tasks.size) is some(next) {
    (task, other, woken) = (world.task(slot), world.task(next), world.wake(next))
    cascade_only_wakes(woken)
    if other.request.set != task.request.set or other.age > task.age {
      younger_lists_do_no_harm(world, slot, next, other.request, other.age)
      cascade_protects(woken, slot)
      prove woken.is_protected(slot)
    }
  }
}

// The same, when the cascade follows a running task's list.
pub proof fn call_protects(world: World, slot: Int, owner: Int, request: Request) {
  spec start = world.apply(owner, request)

  require world.can_proceed(request), world.task(owner).status == :running
  require world.task(slot).age <= world.clock

  claim start.cascade().protects(world, slot)

  cascade_protects(start, slot)
  if world.is_protected(slot) {
    younger_lists_do_no_harm(world, slot, owner, request, world.clock + 1)
  }
}

pub proof fn request_acts_as_its_list(set: SetId, ops: [Op], values: [Int]) {
  spec plain = Request.of(set, ops).ops
  claim after_list(values, plain) == after_list(values, ops)
  claim every counter: Int { undone_change(plain, counter) == undone_change(ops, counter) }
  claim operations.can_proceed(values, plain) == operations.can_proceed(values, ops)
  claim operations.are_within(plain, values.size) == operations.are_within(ops, values.size)

  operations.alike_lists_act_alike(ops, plain, values)
}

pub proof fn removing_leaves_it_settled(world: World, set: SetId) {
  spec after = world.remove_set(set)

  require world.is_settled(), world.has_set(set)

  claim after.cascade() == after

  prove every slot in 0..after.tasks.size { not after.is_ready(slot) }
}
