import ./semset { Facility }

test "a death reverses just the operations that asked for undo, in every set" {
  var facility = Facility.new()
  first = facility.create_set([3, 0])
  second = facility.create_set([0])
  task = facility.spawn()
  expect facility.try_submit(task, first, [Op.subtract(0, 2).with_undo(), Op.add(1)])
  expect facility.try_submit(task, second, [Op.add(0, 4).with_undo()])
  expect facility.adjustment(task, first, 0) == 2 and facility.adjustment(task, first, 1) == 0

  facility.kill(task)
  expect facility.values(first) == [3, 1] and facility.values(second) == [0]
}

test "a task dies only once, even after another has taken its place" {
  var facility = Facility.new()
  set = facility.create_set([2])
  task = facility.spawn()
  expect facility.try_submit(task, set, [Op.subtract(0).with_undo()])
  facility.kill(task)
  heir = facility.spawn()

  expect facility.kill(task) fails :no_such_task
  expect facility.try_submit(task, set, [Op.add(0)]) fails :no_such_task
  facility.kill(heir)
  expect facility.values(set) == [2]
}

test "an adjustment stops at zero, and is netted before it does" {
  var facility = Facility.new()
  set = facility.create_set([0])
  task = facility.spawn()
  expect facility.try_submit(task, set, [Op.add(0, 5).with_undo(), Op.subtract(0, 2).with_undo()])
  expect facility.try_submit(facility.spawn(), set, [Op.subtract(0, 2)])

  facility.kill(task)
  expect facility.values(set) == [0]
}

test "a list that was turned down records nothing" {
  var facility = Facility.new()
  set = facility.create_set([1, 0])
  task = facility.spawn()
  expect not facility.try_submit(task, set, [Op.subtract(0).with_undo(), Op.subtract(1)])

  facility.kill(task)
  expect facility.values(set) == [1, 0]
}

test "giving back what was taken leaves nothing in the log" {
  var sets = IdTable<CounterSet>.new(), logs = UndoLogs.new()
  set = sets.add(CounterSet.new([1]))
  logs.record(1, set, [Op.subtract(0).with_undo(), Op.wait_for_zero(0).with_undo()], sets)
  logs.record(1, set, [Op.add(0).with_undo()], sets)
  expect logs.logs[1].adjustments.is_empty()
}

test "a long-lived task's log drops removed sets, and keeps the rest" {
  var sets = IdTable<CounterSet>.new(), logs = UndoLogs.new()
  kept = sets.add(CounterSet.new([0]))
  logs.record(1, kept, [Op.add(0, 7).with_undo()], sets)
  for _ in 0..1000 {
    set = sets.add(CounterSet.new([0]))
    logs.record(1, set, [Op.add(0).with_undo()], sets)
    _ = sets.remove(set)
    expect logs.logs[1].adjustments.size <= 16
  }

  expect logs.logs[1].adjustments.get((kept, 0)) == -7
}
