import semset { Facility, Op, SetId, TaskId, Wakeup }

// Returns what a user would be told about a list that's refused.
fn refusal(edit facility: Facility, task: TaskId, set: SetId, ops: [Op]) -> Text? {
  _ = facility.submit(task, set, ops) catch reason { return "{reason}" }
  none
}

test "a set with no counters takes only an empty list" {
  var facility = Facility.new()
  set = facility.create_set([], is_fair: each(false, true))
  a = facility.spawn()
  expect facility.submit(a, set, []) == :applied
  expect facility.submit(a, set, [Op.add(0)]) fails :no_such_counter(0)
  expect facility.take_up_to(a, set, 0, 1) fails :no_such_counter(0)

  facility.remove_set(set)
  expect facility.submit(a, set, []) fails :no_such_set
  expect facility.next_wakeup() is none
}

test "each refusal says why in plain words" {
  var facility = Facility.new()
  set = facility.create_set([0, 0], is_fair: each(false, true))
  a = facility.spawn()
  expect refusal(edit facility, a, set, [Op.add(0), Op.add(7), Op.add(-1)])
    == "the set has no counter 7"
  expect facility.values(set) == [0, 0]

  expect facility.submit(a, set, [Op.subtract(0)]) == :asleep
  expect refusal(edit facility, a, set, [])
    == "the task is asleep, or its wakeup hasn't been collected"
  expect facility.next_wakeup() is none

  facility.remove_set(set)
  expect facility.next_wakeup() == Wakeup { task: a, outcome: :set_removed }
  expect refusal(edit facility, a, set, []) == "the set has been removed"

  facility.kill(a)
  expect refusal(edit facility, a, set, []) == "the task is dead"
  expect facility.next_wakeup() is none
}
