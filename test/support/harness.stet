// What the timed scripts in test/ share.

import semset { Amount, Facility, Op, SetId, TaskId, Value }

const time_limit = 10s

pub fn check(is_right: Bool) {
  if not is_right { panic("the facility gave a wrong answer") }
}

// One set, and a task that's never put to sleep.
pub data Rig { facility: Facility, set: SetId, driver: TaskId }

pub fn Rig.new(values: [Amount], is_fair: Bool = false) -> Rig {
  var facility = Facility.new()
  set = facility.create_set(values, is_fair)
  driver = facility.spawn()
  Rig { facility, set, driver }
}

pub fn Rig.run(edit self, ops: [Op]) { check(@facility.submit(@driver, @set, ops) == :applied) }

pub fn Rig.sleep(edit self, task: TaskId, ops: [Op]) {
  check(@facility.submit(task, @set, ops) == :asleep)
}

pub fn Rig.add_sleeper(edit self, ops: [Op]) -> TaskId {
  task = @facility.spawn()
  @sleep(task, ops)
  task
}

pub fn Rig.check_woken(edit self, task: TaskId?) { check(@facility.next_wakeup()?.task == task) }

pub fn Rig.check_values(self, values: [Value]) { check(@facility.values(@set) == values) }

pub type Timer { start: MonotonicTime }

pub type TooSlow {}

TooSlow is Shown {
  fn text(self) -> Text { "this took over {time_limit}" }
}

pub fn Timer.new() -> Timer { Timer { start: Clock.monotonic() } }

pub fn Timer.check(self) fails TooSlow {
  if Clock.monotonic() - @start >= time_limit { fail TooSlow {} }
}

// Prints how long a run took, and fails if that was too long.
pub fn Timer.finish(self, title: Str) fails TooSlow {
  Console.print("{title}: {(Clock.monotonic() - @start).ms()} ms")
  @check()
}
