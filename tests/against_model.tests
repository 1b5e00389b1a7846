// Makes the same random calls on the facility and on the model, and compares all that they show.

import random
import semset { Facility, Op, SetId, TaskId }
import ./model { Action, Model, Request, Step }

// Small numbers make lists alike, so that they share queues. Larger ones make their trees deep.
data Shape {
  tasks: Int,
  sets: Int,
  counters: Int,
  max_amount: Int,
  max_steps: Int,

  // Amounts are multiples of this.
  unit: Int = 1,

  // Whether tasks ask for undo throughout, and often give back what they last took.
  is_tidy: Bool = false,

  // How many of the sets are fair at any time.
  fair_sets: Int = 0,
}

type Trial {
  shape: Shape,
  rng: random.Rng,
  facility: Facility = Facility.new(),
  model: Model = Model {},

  // Every id so far, by the model's number for it.
  task_ids: List<TaskId> = [],
  set_ids: List<SetId> = [],
  living: List<Int> = [],
  last_requests: Map<Int, Request> = Map(),
  lists_woken: Int = 0,
  longest_cascade: Int = 0,

  // How often `take_up_to` took something, but less than it would have on an ordinary set.
  takes_cut_short: Int = 0,
}

fn run_trial(shape: Shape, seed: u64, calls: Int) -> Trial {
  var trial = Trial { shape, rng: random.new(seed) }
  for n in 0..shape.sets { trial.create_set(is_fair: n < shape.fair_sets) }
  for _ in 0..shape.tasks { trial.spawn() }
  for _ in 0..calls {
    trial.make_random_call()
    trial.expect_same_state()
  }

  trial
}

fn Trial.make_random_call(edit self) {
  task = @living[@rng.below(@living.size)]
  set = @model.sets.key_at(@rng.below(@model.sets.size))
  wakeups_before = @model.wakeups.size
  match @rng.below(200) {
    0 => @replace_set(set)
    1..=14 => @replace_task(task)
    15..=24 => @cancel_wait(task)
    25..=64 => @collect_wakeups()

    // Otherwise a few sleepers that ask for too much would soon hold everyone up.
    65..=89 if @shape.fair_sets > 0 => @cancel_wait(@model.waiting.first()?.task else task)
    90..=99 => @take_up_to(task, set)
    else => @submit(@random_request(task, set))
  }

  @longest_cascade = max(@longest_cascade, @model.wakeups.count(((_, ran)) => ran) - wakeups_before)
}

fn Trial.create_set(edit self, is_fair: Bool) {
  values = List.filled_by(@shape.counters, _ => @rng.below(@shape.max_amount + 1) * @shape.unit)
  @model.sets[@set_ids.size] = values
  if is_fair { @model.fair_sets.add(@set_ids.size) }
  @set_ids.push(@facility.create_set(values.map(value => semset.Amount(value)), is_fair))
}

fn Trial.spawn(edit self) {
  @living.push(@task_ids.size)
  @task_ids.push(@facility.spawn())
}

fn Trial.replace_set(edit self, set: Int) {
  @facility.remove_set(@set_ids[set])
  @model.remove_set(set)
  @create_set(is_fair: @model.fair_sets.has(set))
}

fn Trial.replace_task(edit self, task: Int) {
  @facility.kill(@task_ids[task])
  @model.kill(task)
  @living.retain(other => other != task)
  @spawn()
  expect @facility.kill(@task_ids[task]) fails :no_such_task
}

fn Trial.cancel_wait(edit self, task: Int) {
  expect @facility.cancel_wait(@task_ids[task]) == @model.is_asleep(task)
  @model.cancel_wait(task)
}

fn Trial.collect_wakeups(edit self) {
  for (task, is_applied) in replace(edit @model.wakeups, []) {
    outcome: semset.Outcome = if is_applied { :applied } else { :set_removed }
    expect @facility.next_wakeup() == semset.Wakeup { task: @task_ids[task], outcome }
    @lists_woken += Int(is_applied)
  }

  expect @facility.next_wakeup() is none
}

fn Trial.random_request(edit self, task: Int, set: Int) -> Request {
  if @last_requests.swap_remove(task) is some(last) and @model.sets.has(last.set) {
    var steps = last.steps.filter_map(reversed)
    @rng.shuffle(edit steps)
    return Request { task, set: last.set, steps }
  }

  steps = List.filled_by(1 + @rng.below(@shape.max_steps), _ => @random_step())
  request = Request { task, set, steps }
  if @shape.is_tidy and @rng.below(4) > 0 { @last_requests[task] = request }
  request
}

fn reversed(step: Step) -> Step? {
  match step.action {
    :add(amount) => Step { ..step, action: :subtract(amount) }
    :subtract(amount) => Step { ..step, action: :add(amount) }
    :wait_for_zero => none
  }
}

fn Trial.submit(edit self, request: Request) {
  ops = request.steps.map(to_op)
  task = request.task
  (task_id, set_id) = (@task_ids[task], @set_ids[request.set])

  if @is_waiting(task) {
    expect @facility.submit(task_id, set_id, ops) fails :still_waiting
  } else if @rng.below(8) == 0 {
    expect @facility.try_submit(task_id, set_id, ops) == @model.try_submit(request)
  } else if @model.try_submit(request) {
    expect @facility.submit(task_id, set_id, ops) == :applied
  } else {
    expect @facility.submit(task_id, set_id, ops) == :asleep
    @model.waiting.push(request)
  }
}

fn Trial.take_up_to(edit self, task: Int, set: Int) {
  (task_id, set_id) = (@task_ids[task], @set_ids[set])
  counter = @rng.below(@shape.counters)
  limit = @rng.below(2 * @shape.max_amount + 1) * @shape.unit
  has_undo = @rng.below(2) == 0
  if @is_waiting(task) {
    expect @facility.take_up_to(task_id, set_id, counter, limit, has_undo) fails :still_waiting
    return
  }

  held = @model.sets[set][counter]
  taken = @model.take_up_to(task, set, counter, limit, has_undo)
  expect @facility.take_up_to(task_id, set_id, counter, limit, has_undo) == taken
  @takes_cut_short += Int(0 < taken < min(limit, held))
}

fn Trial.is_waiting(self, task: Int) -> Bool {
  @model.is_asleep(task) or @model.wakeups.any(((woken, _)) => woken == task)
}

// Subtractions outnumber additions, which keeps the counters low and many tasks asleep.
fn Trial.random_step(edit self) -> Step {
  amount = if @rng.below(20) == 0 { 0 } else { (1 + @rng.below(@shape.max_amount)) * @shape.unit }
  action: Action = match @rng.below(12) {
    0..=3 => :add(amount)
    4..=9 => :subtract(amount)
    else => :wait_for_zero
  }

  Step {
    counter: @rng.below(@shape.counters),
    action,
    has_undo: @shape.is_tidy or @rng.below(3) == 0,
  }
}

fn to_op(step: Step) -> Op {
  op = match step.action {
    :add(amount) => Op.add(step.counter, amount)
    :subtract(amount) => Op.subtract(step.counter, amount)
    :wait_for_zero => Op.wait_for_zero(step.counter)
  }

  if step.has_undo { op.with_undo() } else { op }
}

fn Trial.expect_same_state(self) {
  for set, values in @model.sets {
    expect @facility.values(@set_ids[set]).map(value => Int(value)) == values
  }

  asleep = Set.of(@model.waiting.map(request => request.task))
  for task in @living {
    expect @facility.is_asleep(@task_ids[task]) == asleep.has(task)
  }

  for (task, set, counter), adjustment in @model.adjustments {
    expect @facility.adjustment(@task_ids[task], @set_ids[set], counter) == adjustment
  }
}

test "tasks with similar lists behave as in the model" (seed: u64) {
  _ = run_trial(Shape { tasks: 20, sets: 1, counters: 2, max_amount: 1, max_steps: 3 }, seed, 300)
}

test "tasks that use several sets behave as in the model" (seed: u64) {
  _ = run_trial(Shape { tasks: 20, sets: 3, counters: 3, max_amount: 3, max_steps: 4 }, seed, 300)
}

// A task's own record has room for four operations, with amounts below 2^15.
test "lists on both sides of what a task's record holds behave as in the model" (seed: u64) {
  shape = Shape { tasks: 12, sets: 2, counters: 3, max_amount: 3, max_steps: 6, unit: 1 << 14 }
  _ = run_trial(shape, seed, 300)
}

test "tasks that give back what they took behave as in the model" (seed: u64) {
  shape = Shape { tasks: 8, sets: 2, counters: 4, max_amount: 2, max_steps: 3, is_tidy: true }
  _ = run_trial(shape, seed, 300)
}

// Mostly single operations, so that the lines are long and their tasks need different amounts.
test "tasks that compete for a few pools behave as in the model" (seed: u64) {
  shape = Shape { tasks: 40, sets: 1, counters: 3, max_amount: 9, max_steps: 2, is_tidy: true }
  _ = run_trial(shape, seed, 300)
}

test "a crowd behaves as in the model through a long run" {
  counters = each(1, 4)
  max_amount = each(2, 40)
  trial = run_trial(Shape { tasks: 200, sets: 1, counters, max_amount, max_steps: 4 }, 7, 5000)

  // A run in which little woke would show little.
  expect trial.lists_woken >= 200 and trial.longest_cascade >= 4
}

test "tasks on a fair set behave as in the model" (seed: u64) {
  shape = Shape { tasks: 12, sets: 1, counters: 3, max_amount: 3, max_steps: 3, fair_sets: 1 }
  _ = run_trial(shape, seed, 300)
}

test "tasks with similar lists on a fair set behave as in the model" (seed: u64) {
  shape = Shape { tasks: 20, sets: 1, counters: 2, max_amount: 1, max_steps: 2, fair_sets: 1 }
  _ = run_trial(shape, seed, 300)
}

// One death often frees something in several sets.
test "tasks that hold things in both kinds of set behave as in the model" (seed: u64) {
  shape = Shape {
    tasks: 16,
    sets: 4,
    counters: 2,
    max_amount: 3,
    max_steps: 2,
    is_tidy: true,
    fair_sets: 2,
  }

  _ = run_trial(shape, seed, 300)
}

test "a crowd on a fair set behaves as in the model through a long run" {
  counters = each(1, 4)
  max_amount = each(2, 40)
  shape = Shape { tasks: 100, sets: 1, counters, max_amount, max_steps: 5, fair_sets: 1 }
  trial = run_trial(shape, 7, 10_000)
  expect trial.lists_woken >= 200 and trial.longest_cascade >= 4
}

test "takes that leave a fair set's sleepers their share behave as in the model" {
  shape = Shape { tasks: 8, sets: 1, counters: 3, max_amount: 9, max_steps: 4, fair_sets: 1 }
  trial = run_trial(shape, 7, 40_000)
  expect trial.takes_cut_short >= 20
}

fn subtraction(counter: Int, amount: Int) -> Step {
  Step { counter, action: :subtract(amount), has_undo: true }
}

fn addition(counter: Int, amount: Int) -> Step {
  Step { counter, action: :add(amount), has_undo: false }
}

// Has a new task submit a list, since the others may all be asleep.
fn Trial.release(edit self, take steps: List<Step>) {
  @spawn()
  @submit(Request { task: @task_ids.size - 1, set: 0, steps })
}

// Every list needs counter 0, which is empty, so they all try to wait there. Most have a second
// operation, and a few are too long to be packed.
fn Trial.flood(edit self, max_need: Int) {
  for task in copy @living {
    var steps: List<Step> = [subtraction(0, 1 + @rng.below(max_need))]
    match @rng.below(40) {
      0 => {}
      1 => steps.append(List.filled(4, addition(2, 1)))
      else => steps.push(subtraction(1 + @rng.below(2), 1))
    }

    expect @facility.submit(@task_ids[task], @set_ids[0], steps.map(to_op)) == :asleep
    @model.waiting.push(Request { task, set: 0, steps })
  }
}

// Opens the counters a little at a time and out of step, so that tasks move from lines to queues
// while others leave, and then join again behind them.
fn Trial.drain(edit self, calls: Int) {
  for _ in 0..calls {
    task = @living[@rng.below(@living.size)]
    match @rng.below(8) {
      0 => @replace_task(task)
      1 | 2 => {
        @cancel_wait(task)
        @submit(Request { task, set: 0, steps: [subtraction(0, 1), subtraction(1, 1)] })
      }
      else => @release([addition(@rng.below(3), 1 + @rng.below(6))])
    }

    @collect_wakeups()
    @expect_same_state()
  }
}

// A line takes 1,024 tasks that might have to move, or 64 that need different amounts. The rest go
// to the queues, and all of them have to keep one order.
test "more tasks than a line holds behave as in the model" (
  seed: u64,
  is_mixed: Bool,
  is_removed: Bool,
) {
  shape = Shape {
    tasks: if is_mixed { 300 } else { 1400 },
    sets: 1,
    counters: 3,
    max_amount: 0,
    max_steps: 2,
  }

  var trial = run_trial(shape, seed, 0)
  trial.release([addition(1, 1), addition(2, 1)])
  trial.flood(max_need: if is_mixed { 4 } else { 1 })
  trial.drain(calls: 40)

  expect trial.model.waiting.size > if is_mixed { 64 } else { 1024 }
  if is_removed {
    trial.replace_set(0)
  } else {
    trial.release([0, 1, 2].map(counter => addition(counter, 10_000)))
  }

  trial.collect_wakeups()
  expect trial.model.waiting.is_empty()
  trial.expect_same_state()
}
