// The spec's rules, as a model that only proofs use. Each call of a Facility claims which of these
// steps it takes.
//
// It has no packing, lines, queues or logs, and calls none of the code that it judges.

part proofs/rules

import ./counter_set { CounterSet }
import ./id_table { Id }
import ./needs
import ./operations { Op, are_alike, net_change, undone_change }

pub type SetId = Id<CounterSet>

// A list, and the set that it's for.
pub spec data Request { set: SetId, ops: List<Op> }

// Asking to undo a change of 0 means nothing, so it's left out.
pub spec fn Request.of(set: SetId, ops: [Op]) -> Request {
  opaque

  claim result.set == set and are_alike(ops, result.ops)

  Request { set, ops: ops.map(op => operations.plain(op)) }
}

// A task stays `applied` or `set_removed` until its wakeup is collected.
pub type Status = running | asleep | applied | set_removed | dead

pub spec data Task {
  // How many tasks have had its slot before it.
  generation: Int,
  status: Status,

  // The latest list that it had to wait on, and the clock's reading when it submitted that.
  request: Request,
  age: Int = 0,

  // Its wakeup's place in the order of all wakeups.
  turn: Int = 0,

  // Every list of its that has taken effect.
  done: List<Request> = [],
}

pub spec data SetInfo {
  id: SetId,
  size: Int,
  created: Int,
  is_fair: Bool,
  is_removed: Bool = false,
}

// Sets and their values are listed by the indexes of their ids, and tasks by their slots.
pub spec data World {
  sets: List<SetInfo> = [],
  values: List<List<Int>> = [],
  tasks: List<Task>,
  clock: Int = 0,
  last_turn: Int = 0,
}

pub spec fn Task.new(generation: Int, status: Status) -> Task {
  Task { generation, status, request: Request { set: id_table.any_id(), ops: [] } }
}

// Slot 0 is never used.
pub spec fn World.new() -> World { World { tasks: [Task.new(0, :dead)] } }

pub spec fn World.task(self, slot: Int) -> Task { @tasks.get(slot) else Task.new(-1, :dead) }

pub spec fn World.has_set(self, set: SetId) -> Bool { is_among(@sets, set) }

pub spec fn is_among(sets: [SetInfo], set: SetId) -> Bool {
  set.index < sets.size and sets[set.index].id == set and not sets[set.index].is_removed
}

pub spec fn World.is_fair(self, set: SetId) -> Bool { is_fair_in(@sets, set) }

pub spec fn is_fair_in(sets: [SetInfo], set: SetId) -> Bool {
  set.index < sets.size and sets[set.index].is_fair
}

pub spec fn World.values_of(self, set: SetId) -> [Int] { @values.get(set.index) else [] }

pub spec fn World.value(self, set: SetId, counter: Int) -> Int {
  @values_of(set).get(counter) else 0
}

pub spec fn World.counters_allow(self, request: Request) -> Bool {
  @has_set(request.set) and operations.can_proceed(@values_of(request.set), request.ops)
}

// For a new list, which is younger than every sleeper.
pub spec fn World.can_proceed(self, request: Request) -> Bool {
  @counters_allow(request) and not @is_held_up(request, @clock + 1)
}

// Whether a list of this age has to wait for a sleeper's sake, as it only may on a fair set.
pub spec fn World.is_held_up(self, request: Request, age: Int) -> Bool {
  @is_fair(request.set) and @would_set_anyone_back(request, age)
}

spec fn World.would_set_anyone_back(self, request: Request, age: Int) -> Bool {
  opaque
  any slot in 0..@tasks.size { @would_set_back(request, age, slot) }
}

pub spec fn World.would_set_back(self, request: Request, age: Int, slot: Int) -> Bool {
  sleeper = @task(slot)
  sleeper.is_asleep_on(request.set)
    and sleeper.age < age
    and not needs.is_hopeless(sleeper.request.ops)
    and needs.sets_back(@values_of(request.set), request.ops, sleeper.request.ops)
}

// What a task's death would add to a counter, before stopping at zero.
pub spec fn Task.adjustment(self, set: SetId, counter: Int) -> Int {
  -@done.sum(request => if request.set == set { undone_change(request.ops, counter) } else { 0 })
}

pub spec fn World.create_set(self, set: SetId, values: [Int], is_fair: Bool) -> World {
  info = SetInfo { id: set, size: values.size, created: @clock + 1, is_fair }
  World {
    ..self,
    sets: placed(@sets, set.index, info),
    values: placed(@values, set.index, values),
    clock: @clock + 1,
  }
}

// The set's sleepers are woken after all who are awake already, in order of age.
pub spec fn World.remove_set(self, set: SetId) -> World {
  info = @sets.get(set.index) else return self
  World {
    ..self,
    sets: placed(@sets, set.index, SetInfo { ..info, is_removed: true }),
    tasks: @tasks.map(task => if task.is_asleep_on(set) { task.evicted(@last_turn) } else { task }),
    last_turn: @last_turn + @clock,
  }
}

pub spec fn Task.is_asleep_on(self, set: SetId) -> Bool {
  @status == :asleep and @request.set == set
}

pub spec fn Task.evicted(self, last_turn: Int) -> Task {
  Task { ..self, status: :set_removed, turn: last_turn + @age }
}

// A new task takes a new slot, or that of a dead task of an earlier generation.
pub spec fn World.has_room_for(self, slot: Int, generation: Int) -> Bool {
  0 < slot <= @tasks.size and @task(slot).status == :dead and @task(slot).generation < generation
}

pub spec fn World.spawn(self, slot: Int, generation: Int) -> World {
  World { ..self, tasks: placed(@tasks, slot, Task.new(generation, :running)) }
}

pub spec fn World.submit(self, slot: Int, request: Request) -> World {
  if @can_proceed(request) { @apply(slot, request).cascade() } else { @sleep(slot, request) }
}

pub spec fn World.try_submit(self, slot: Int, request: Request) -> World {
  if @can_proceed(request) { @apply(slot, request).cascade() } else { self }
}

// A task runs again once its wait is canceled or its wakeup is collected.
pub spec fn World.resume(self, slot: Int) -> World {
  @with_task(slot, Task { ..@task(slot), status: :running })
}

// The lists that only this one was holding up then go.
pub spec fn World.cancel(self, slot: Int) -> World { @resume(slot).cascade() }

// A list that the task was waiting on is dropped first.
pub spec fn World.kill(self, slot: Int) -> World { @resume(slot).die(slot).cascade() }

// All of a list takes effect.
pub spec fn World.apply(self, slot: Int, request: Request) -> World {
  task = @task(slot)
  World {
    ..@with_task(slot, Task { ..task, done: task.done + [request] }),
    values: changed(@values, request.set.index, after_list(@values_of(request.set), request.ops)),
  }
}

pub spec fn after_list(values: [Int], ops: [Op]) -> [Int] {
  opaque

  claim result.size == values.size
  claim every counter, value in result { value == values[counter] + net_change(ops, counter) }

  range_list(0, values.size).map(counter => values[counter] + net_change(ops, counter))
}

pub spec fn World.sleep(self, slot: Int, request: Request) -> World {
  task = Task { ..@task(slot), status: :asleep, request, age: @clock + 1 }
  World { ..@with_task(slot, task), clock: @clock + 1 }
}

// A task's adjustments are applied, and it's left with none.
pub spec fn World.die(self, slot: Int) -> World {
  task = @task(slot)
  World {
    ..@with_task(slot, Task { ..task, status: :dead, done: [] }),
    values: after_death(@sets, @values, task),
  }
}

pub spec fn after_death(sets: [SetInfo], values: [List<Int>], task: Task) -> [List<Int>] {
  opaque

  claim result.size == values.size
  claim every at in 0..min(values.size, sets.size) {
    result[at] == adjusted(values[at], task, sets[at].id)
  }

  range_list(0, values.size)
    .map(at => if at < sets.size { adjusted(values[at], task, sets[at].id) } else { [] })
}

pub spec fn adjusted(values: [Int], task: Task, set: SetId) -> [Int] {
  opaque

  claim result.size == values.size
  claim every counter, value in result {
    value == max(values[counter] + task.adjustment(set, counter), 0)
  }

  range_list(0, values.size).map(counter => max(values[counter] + task.adjustment(set, counter), 0))
}

// The oldest waiting list that can proceed takes effect, again and again until there's none.
pub spec fn World.cascade(self) -> World {
  opaque

  decreases @tasks.count(task => task.status == :asleep)

  slot = @oldest_ready(@tasks.size) else return self
  @wake(slot).cascade()
}

pub spec fn World.is_ready(self, slot: Int) -> Bool {
  task = @task(slot)
  task.status == :asleep
    and @counters_allow(task.request)
    and not @is_held_up(task.request, task.age)
}

// Looks at the first `count` slots.
spec fn World.oldest_ready(self, count: Int) -> Int? {
  opaque

  claim if result is some(slot) { @is_ready(slot) }
  claim every other in 0..count {
    if @is_ready(other) { result is some(slot) and @task(slot).age <= @task(other).age }
  }

  if count <= 0 { return none }
  (last, oldest) = (count - 1, @oldest_ready(count - 1))
  if not @is_ready(last) { return oldest }
  if oldest is some(slot) and @task(slot).age < @task(last).age { slot } else { last }
}

pub spec fn World.is_next(self, slot: Int) -> Bool {
  @is_ready(slot) and every other in 0..@tasks.size {
    if @is_ready(other) { @task(slot).age <= @task(other).age }
  }
}

// Whether nobody is asleep who could proceed.
pub spec fn World.is_settled(self) -> Bool {
  every slot in 0..@tasks.size { not @is_ready(slot) }
}

pub spec fn World.wake(self, slot: Int) -> World {
  applied = @apply(slot, @task(slot).request)
  task = Task { ..applied.task(slot), status: :applied, turn: @last_turn + 1 }
  World { ..applied.with_task(slot, task), last_turn: @last_turn + 1 }
}

pub spec fn Task.has_wakeup(self) -> Bool { @status == :applied or @status == :set_removed }

pub spec fn World.has_no_wakeups(self) -> Bool {
  every slot in 0..@tasks.size { not @task(slot).has_wakeup() }
}

pub spec fn World.has_first_wakeup(self, slot: Int) -> Bool {
  @task(slot).has_wakeup() and every other in 0..@tasks.size {
    if @task(other).has_wakeup() { @task(slot).turn <= @task(other).turn }
  }
}

pub spec fn World.with_task(self, slot: Int, task: Task) -> World {
  World { ..self, tasks: changed(@tasks, slot, task) }
}

pub spec fn changed<T: Exact>(items: [T], at: Int, item: T) -> [T] {
  if 0 <= at < items.size { items.with_item_at(at, item) } else { items }
}

// Replaces an item, or adds one at the end.
pub spec fn placed<T: Exact>(items: [T], at: Int, item: T) -> [T] {
  if at == items.size { items + [item] } else { changed(items, at, item) }
}
