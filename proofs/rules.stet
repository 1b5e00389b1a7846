// How a cascade can be followed a step at a time.

part of rules

pub spec fn World.has_distinct_ages(self) -> Bool {
  opaque
  every a in 0..@tasks.size {
    every b in 0..@tasks.size {
      if a != b and @tasks[a].status == :asleep and @tasks[b].status == :asleep {
        @tasks[a].age != @tasks[b].age
      }
    }
  }
}

pub proof fn cascade_goes_on(world: World, slot: Int) {
  require world.has_distinct_ages(), world.is_next(slot)
  claim world.wake(slot).cascade() == world.cascade()

  prove world.oldest_ready(world.tasks.size) == slot

  unfold world.cascade()
}

pub proof fn cascade_ends(world: World) {
  require world.is_settled()
  claim world.cascade() == world

  unfold world.cascade()
}

// A cascade only changes tasks that were asleep.
pub proof fn cascade_leaves_the_rest(world: World, slot: Int) {
  decreases world.tasks.count(task => task.status == :asleep)
  claim world.task(slot).status == :asleep or world.cascade().task(slot) == world.task(slot)

  unfold world.cascade()
  if world.oldest_ready(world.tasks.size) is some(next) {
    cascade_leaves_the_rest(world.wake(next), slot)
  }
}

pub proof fn alike_lists_are_one_request(set: SetId, a: [Op], b: [Op]) {
  require are_alike(a, b)
  claim Request.of(set, a) == Request.of(set, b)
}

pub proof fn request_acts_as_its_list(set: SetId, ops: [Op], values: [Int]) {
  spec plain = Request.of(set, ops).ops
  claim after_list(values, plain) == after_list(values, ops)
  claim every counter: Int { undone_change(plain, counter) == undone_change(ops, counter) }
  claim operations.can_proceed(values, plain) == operations.can_proceed(values, ops)
  claim operations.are_within(plain, values.size) == operations.are_within(ops, values.size)

  operations.alike_lists_act_alike(ops, plain, values)
}
