import ./conditions

test "a list that can't proceed is turned down whole" {
  var facility = Facility.new()
  set = facility.create_set([1, 1, 1])
  task = facility.spawn()
  enter = [Op.subtract(0), Op.subtract(1), Op.wait_for_zero(2)]

  expect not facility.try_submit(task, set, enter)
  expect facility.values(set) == [1, 1, 1]
  expect facility.try_submit(task, set, [Op.subtract(2)])
  expect facility.try_submit(task, set, enter)
  expect facility.values(set) == [0, 0, 0]
}

test "sets are independent" {
  var facility = Facility.new()
  first = facility.create_set([1])
  second = facility.create_set([1])
  expect facility.try_submit(facility.spawn(), first, [Op.add(0, 4)])
  expect facility.values(first) == [5] and facility.values(second) == [1]
}

test "a list that names a missing counter is refused before any of it runs" {
  var facility = Facility.new()
  set = facility.create_set([0, 0])
  task = facility.spawn()
  bad = each(-1, 2, Int.max_value())
  first = each(Op.add(0), Op.subtract(0))

  expect facility.try_submit(task, set, [first, Op.add(bad)]) fails :no_such_counter(bad)
  expect facility.values(set) == [0, 0]
}

test "a short list is refused just as a long one is" {
  var facility = Facility.new()
  set = facility.create_set([0, 0])
  task = facility.spawn()
  ops = List.filled(each(0..6), each(Op.add(0), Op.wait_for_zero(0))) + [Op.subtract(2)]
  expect facility.submit(task, set, ops) fails :no_such_counter(2)
  expect facility.submit(task, set, [Op.subtract(1), Op.add(3)] + ops) fails :no_such_counter(3)
  expect facility.values(set) == [0, 0] and not facility.is_asleep(task)

  facility.remove_set(set)
  expect facility.submit(task, set, ops) fails :no_such_set
  facility.kill(task)
  expect facility.submit(task, set, ops) fails :no_such_task
}

test "living tasks have different indexes, and a dead task's is used again" {
  var facility = Facility.new()
  tasks = List.filled_by(3, _ => facility.spawn())
  expect tasks.map(task => task.index()) == [0, 1, 2]

  facility.kill(tasks[1])
  heir = facility.spawn()
  expect heir.index() == 1 and heir != tasks[1] and facility.spawn().index() == 3
}

// This is what keeps one change from having to move a whole crowd, a task at a time.
test "a line takes only so many tasks that might have to move, and has room again when they leave" {
  var facility = Facility.new()
  set = facility.create_set([0, 0])
  tasks = List.filled_by(1100, _ => facility.spawn())
  for task in tasks {
    expect facility.submit(task, set, [Op.subtract(0), Op.subtract(1)]) == :asleep
  }

  gauge = conditions.Gauge.awaited(0, false)
  expect facility.sets.at(set.id).gate(gauge).movable == 1024
  expect facility.cancel_wait(tasks[5])
  expect facility.submit(facility.spawn(), set, [Op.add(1)]) == :applied
  expect facility.submit(facility.spawn(), set, [Op.add(0)]) == :applied
  expect facility.sets.at(set.id).gate(gauge).movable == 1022
  expect facility.submit(facility.spawn(), set, [Op.add(0)]) == :applied
  expect facility.sets.at(set.id).gate(gauge).movable == 0
}
