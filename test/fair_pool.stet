// Passes a fair pool on among 10,000 tasks that each want their own amount, a million times. It
// fails if a subtraction takes effect out of order, or if the run takes 10 seconds.

import semset { Facility, Op, SetId, TaskId }
import ./support/harness { Timer, check }

const pool_size = 1_000_000
const task_count = 10_000
const rounds = 1_000_000

fn amount_of(task: TaskId) -> semset.Amount { 1 + (task.index() + 1) * 7919 % pool_size }

type Pool {
  facility: Facility,
  set: SetId,

  // Both are in order, from the task that asked first.
  holding: Deque<TaskId> = Deque(),
  waiting: Deque<TaskId> = Deque(),
}

fn Pool.ask(edit self, task: TaskId) {
  match @facility.submit(task, @set, [Op.subtract(0, amount_of(task))]) {
    :applied => {
      check(@waiting.is_empty())
      @holding.push_back(task)
    }
    :asleep => @waiting.push_back(task)
  }
}

fn Pool.give_back(edit self, task: TaskId) {
  check(@facility.submit(task, @set, [Op.add(0, amount_of(task))]) == :applied)
  while @facility.next_wakeup() is some(wakeup) {
    check(wakeup.outcome == :applied and @waiting.pop_front() == wakeup.task)
    @holding.push_back(wakeup.task)
  }

  if @waiting.first() is some(next) { check(@facility.values(@set)[0] < amount_of(next)) }
}

fn main() {
  timer = Timer.new()
  var facility = Facility.new()
  set = facility.create_set([pool_size], is_fair: true)
  var pool = Pool { facility, set }
  for _ in 0..task_count { pool.ask(pool.facility.spawn()) }
  for _ in 0..rounds {
    task = pool.holding.pop_front() else panic("a full pool has enough for anyone")
    pool.give_back(task)
    pool.ask(task)
  }

  timer.finish("{rounds.with_commas()} rounds")
}
