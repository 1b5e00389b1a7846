// Serves 100,000 workers on a fair set, after other waits have come and gone. It fails if anyone
// wakes out of order, if the counters end up wrong, or if a run takes 10 seconds.
//
// Counters 0 and 1 are two kinds of part, and each worker needs one of each.

import semset { Op, TaskId }
import ./support/harness { Rig, Timer, TooSlow, check }

const worker_count = 100_000

// What the workers add in all, when each adds its own number.
const output = 5_000_050_000

table Load   | title: Str {
  satisfied  | "a supervisor sees its zero"
  canceled   | "its wait is canceled"
  killed     | "it's killed"
  replaced   | "a younger supervisor takes over"
  timing_out | "a supervisor keeps timing out"
  long_list  | "a long list outlasts its supervisors"
  empty_room | "one task wants an empty room"
  gave_up    | "it gives up waiting"
  both       | "it waits, and each worker adds its own amount"
}

type Shop {
  rig: Rig,

  // This is checked along the way, since a slow run could take hours.
  timer: Timer,

  // Those that need parts, oldest first.
  waiting: Deque<TaskId> = Deque(),
}

fn Shop.new(values: [semset.Amount], timer: Timer) -> Shop {
  Shop { rig: Rig.new(values, is_fair: true), timer }
}

fn Shop.cancel(edit self, task: TaskId) {
  check(@rig.facility.cancel_wait(task))
  @rig.check_woken(none)
  @timer.check()
}

fn Shop.add_supervisor(edit self, counter: Int = 2) -> TaskId {
  @rig.add_sleeper([Op.wait_for_zero(counter)])
}

fn Shop.add_worker(edit self, after_parts: [Op]) {
  @waiting.push_back(@rig.add_sleeper([Op.subtract(0), Op.subtract(1)] + after_parts))
}

// Each turn wakes two, and leaves plenty of one part and none of the other.
fn Shop.serve(edit self) {
  @rig.run([Op.add(1, 2)])
  for turn in 0..@waiting.size.ceil_div(2) {
    @rig.run([Op.add(turn % 2, 4)])
    for _ in 0..2 { @rig.check_woken(@waiting.pop_front()) }
    @rig.check_woken(none)
    @timer.check()
  }
}

// The workers go to sleep while a supervisor waits for zero at counter 2, where they add.
fn supervised(load: Load, timer: Timer) {
  var shop = Shop.new([0, 0, 1], timer)
  supervisor = shop.add_supervisor()
  for number in 1..=worker_count { shop.add_worker([Op.add(2, number)]) }
  successor = if load is :replaced { shop.add_supervisor() } else { none }
  match load {
    :satisfied => {
      shop.rig.run([Op.subtract(2)])
      shop.rig.check_woken(supervisor)
    }
    :killed => shop.rig.facility.kill(supervisor)
    else => shop.cancel(supervisor)
  }

  if load is :timing_out {
    for _ in 0..100_000 {
      shop.rig.sleep(supervisor, [Op.wait_for_zero(2)])
      shop.cancel(supervisor)
    }
  }

  shop.serve()
  shop.rig.check_values([0, 2, output + Int(load is not :satisfied)])
  if successor is some(task) { check(shop.rig.facility.is_asleep(task)) }
}

// Here the crowd is of counters, each with a supervisor, and one worker adds to them all. Neither
// their leaving nor a short wait behind that worker may read its whole list each time.
fn long_list(timer: Timer) {
  var shop = Shop.new([0, 0] + List.filled(worker_count, 1), timer)
  supervisors = List.filled_by(worker_count, n => shop.add_supervisor(2 + n))
  shop.add_worker(List.filled_by(worker_count, n => Op.add(2 + n)))
  for task in supervisors { shop.cancel(task) }

  // Each part is there in turn, and goes when its maker dies.
  for turn in 0..4 {
    maker = shop.rig.facility.spawn()
    check(shop.rig.facility.try_submit(maker, shop.rig.set, [Op.add(turn % 2).with_undo()]))
    shop.rig.facility.kill(maker)
  }

  visitor = shop.rig.facility.spawn()
  for _ in 0..100_000 {
    shop.rig.sleep(visitor, [Op.subtract(0), Op.subtract(1)])
    shop.cancel(visitor)
  }

  shop.serve()
  shop.rig.check_values([3, 1] + List.filled(worker_count, 2))
}

// Counter 2 has the people in a room, which the first task wants to itself.
fn empty_room(load: Load, timer: Timer) {
  var shop = Shop.new([0, 0, 0], timer)
  shop.add_worker([Op.wait_for_zero(2), Op.add(2)])
  for number in 1..=worker_count {
    shop.add_worker([Op.add(2, if load is :both { number } else { 1 })])
  }

  if load is :gave_up and shop.waiting.pop_front() is some(first) { shop.cancel(first) }
  shop.serve()
  shop.rig.check_values(match load {
    :gave_up => [0, 2, worker_count]
    :both => [3, 1, output + 1]
    else => [3, 1, worker_count + 1]
  })
}

fn run(load: Load) {
  timer = Timer.new()
  match load {
    :satisfied | :canceled | :killed | :replaced | :timing_out => supervised(load, timer)
    :long_list => long_list(timer)
    :empty_room | :gave_up | :both => empty_room(load, timer)
  }

  timer.finish(load.title)
}

fn main() -> u8 {
  var status: u8 = 0
  for load in Load.all {
    run(load) catch TooSlow(reason) {
      Log.line("{reason}: {load.title}")
      status = 1
    }
  }

  status
}
