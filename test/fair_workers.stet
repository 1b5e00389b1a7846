// Serves 100,000 workers on a fair set, after other waits have come and gone. It fails if anyone
// wakes out of order, if the counters end up wrong, or if a run takes 10 seconds.
//
// Counters 0 and 1 are two kinds of part, and each worker needs one of each.

import semset { Facility, Op, SetId, TaskId }

const worker_count = 100_000
const time_limit = 10s

// What the workers add in all, when each adds its own number.
const output = 5_000_050_000

table Load   | title: Str {
  satisfied  | "a supervisor sees its zero"
  canceled   | "its wait is canceled"
  killed     | "it's killed"
  replaced   | "a younger supervisor takes over"
  timing_out | "a supervisor keeps timing out"
  long_list  | "a long list outlasts its supervisors"
  empty_room | "one task wants an empty room"
  gave_up    | "it gives up waiting"
  both       | "it waits, and each worker adds its own amount"
}

type TooSlow {}

fn check(is_right: Bool) {
  if not is_right { panic("the facility gave a wrong answer") }
}

type Shop {
  facility: Facility,
  set: SetId,
  supplier: TaskId,
  start: MonotonicTime,

  // Those that need parts, oldest first.
  waiting: Deque<TaskId> = Deque(),
}

fn Shop.new(values: [semset.Amount]) -> Shop {
  var facility = Facility.new()
  set = facility.create_set(values, is_fair: true)
  supplier = facility.spawn()
  Shop { facility, set, supplier, start: Clock.monotonic() }
}

// A slow run is cut short, since it could take hours.
fn Shop.check_time(self) {
  if Clock.monotonic() - @start >= time_limit { fail TooSlow {} }
}

fn Shop.supply(edit self, op: Op) { check(@facility.submit(@supplier, @set, [op]) == :applied) }

fn Shop.sleep(edit self, task: TaskId, ops: [Op]) {
  check(@facility.submit(task, @set, ops) == :asleep)
}

fn Shop.cancel(edit self, task: TaskId) {
  check(@facility.cancel_wait(task) and @facility.next_wakeup() is none)
  @check_time()
}

fn Shop.add_supervisor(edit self, counter: Int = 2) -> TaskId {
  task = @facility.spawn()
  @sleep(task, [Op.wait_for_zero(counter)])
  task
}

fn Shop.add_worker(edit self, after_parts: [Op]) {
  task = @facility.spawn()
  @sleep(task, [Op.subtract(0), Op.subtract(1)] + after_parts)
  @waiting.push_back(task)
}

// Each turn wakes two, and leaves plenty of one part and none of the other.
fn Shop.serve(edit self) {
  @supply(Op.add(1, 2))
  for turn in 0..@waiting.size.ceil_div(2) {
    @supply(Op.add(turn % 2, 4))
    for _ in 0..2 { check(@facility.next_wakeup()?.task == @waiting.pop_front()) }
    check(@facility.next_wakeup() is none)
    @check_time()
  }
}

fn Shop.check_values(self, values: [semset.Value]) { check(@facility.values(@set) == values) }

// The workers go to sleep while a supervisor waits for zero at counter 2, where they add.
fn supervised(load: Load) {
  var shop = Shop.new([0, 0, 1])
  supervisor = shop.add_supervisor()
  for number in 1..=worker_count { shop.add_worker([Op.add(2, number)]) }
  successor = if load is :replaced { shop.add_supervisor() } else { none }
  match load {
    :satisfied => {
      shop.supply(Op.subtract(2))
      check(shop.facility.next_wakeup()?.task == supervisor)
    }
    :killed => shop.facility.kill(supervisor)
    else => shop.cancel(supervisor)
  }

  if load is :timing_out {
    for _ in 0..100_000 {
      shop.sleep(supervisor, [Op.wait_for_zero(2)])
      shop.cancel(supervisor)
    }
  }

  shop.serve()
  shop.check_values([0, 2, output + Int(load is not :satisfied)])
  if successor is some(task) { check(shop.facility.is_asleep(task)) }
}

// Here the crowd is of counters, each with a supervisor, and one worker adds to them all. Neither
// their leaving nor a short wait behind that worker may read its whole list each time.
fn long_list() {
  var shop = Shop.new([0, 0] + List.filled(worker_count, 1))
  supervisors = List.filled_by(worker_count, n => shop.add_supervisor(2 + n))
  shop.add_worker(List.filled_by(worker_count, n => Op.add(2 + n)))
  for task in supervisors { shop.cancel(task) }

  // Each part is there in turn, and goes when its maker dies.
  for turn in 0..4 {
    maker = shop.facility.spawn()
    check(shop.facility.try_submit(maker, shop.set, [Op.add(turn % 2).with_undo()]))
    shop.facility.kill(maker)
  }

  visitor = shop.facility.spawn()
  for _ in 0..100_000 {
    shop.sleep(visitor, [Op.subtract(0), Op.subtract(1)])
    shop.cancel(visitor)
  }

  shop.serve()
  shop.check_values([3, 1] + List.filled(worker_count, 2))
}

// Counter 2 has the people in a room, which the first task wants to itself.
fn empty_room(load: Load) {
  var shop = Shop.new([0, 0, 0])
  shop.add_worker([Op.wait_for_zero(2), Op.add(2)])
  for number in 1..=worker_count {
    shop.add_worker([Op.add(2, if load is :both { number } else { 1 })])
  }

  if load is :gave_up and shop.waiting.pop_front() is some(first) { shop.cancel(first) }
  shop.serve()
  shop.check_values(match load {
    :gave_up => [0, 2, worker_count]
    :both => [3, 1, output + 1]
    else => [3, 1, worker_count + 1]
  })
}

fn run(load: Load) {
  match load {
    :satisfied | :canceled | :killed | :replaced | :timing_out => supervised(load)
    :long_list => long_list()
    :empty_room | :gave_up | :both => empty_room(load)
  }
}

fn main() -> u8 {
  var status: u8 = 0
  for load in Load.all {
    start = Clock.monotonic()
    run(load) catch TooSlow(_) {
      Log.line("this took over {time_limit}: {load.title}")
      status = 1
    }

    Console.print("{load.title}: {(Clock.monotonic() - start).ms()} ms")
  }

  status
}
