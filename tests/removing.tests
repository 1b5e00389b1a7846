import semset { Facility, Op, Wakeup }
import ./helpers { runner, sleeper }

test "removing a set wakes its own sleepers, oldest first" {
  var facility = Facility.new()
  set = facility.create_set([1, 0])
  other = facility.create_set([0])
  bystander = sleeper(edit facility, other, [Op.subtract(0)])
  waits = [Op.subtract(1), Op.wait_for_zero(0), Op.subtract(0, 2), Op.subtract(1)]
  waiting = waits.map(op => sleeper(edit facility, set, [op]))

  facility.remove_set(set)
  for task in waiting {
    expect facility.next_wakeup() == Wakeup { task, outcome: :set_removed }
  }

  expect facility.next_wakeup() is none and facility.is_asleep(bystander)
}

test "a removed set's id and adjustments don't reach the set that replaces it" {
  var facility = Facility.new()
  removed = facility.create_set([1])
  task = runner(edit facility, removed, [Op.subtract(0).with_undo()])
  facility.remove_set(removed)
  replacement = facility.create_set([0])

  expect facility.submit(task, removed, [Op.add(0)]) fails :no_such_set
  expect facility.adjustment(task, removed, 0) fails :no_such_set
  expect facility.remove_set(removed) fails :no_such_set
  facility.kill(task)
  expect facility.values(replacement) == [0]
}

test "a wakeup that's due comes before those of its set's removal" {
  var facility = Facility.new()
  set = facility.create_set([0])
  a = sleeper(edit facility, set, [Op.subtract(0, 2)])
  b = sleeper(edit facility, set, [Op.subtract(0)])
  expect facility.next_wakeup() is none

  _ = runner(edit facility, set, [Op.add(0)])
  facility.remove_set(set)
  expect facility.next_wakeup() == Wakeup { task: b, outcome: :applied }
  expect facility.next_wakeup() == Wakeup { task: a, outcome: :set_removed }
  expect facility.next_wakeup() is none
}
