import ./gauges { Gauge }

test "a list that can't proceed is turned down whole" {
  var facility = Facility.new()
  set = facility.create_set([1, 1, 1])
  task = facility.spawn()
  enter = [Op.subtract(0), Op.subtract(1), Op.wait_for_zero(2)]

  expect not facility.try_submit(task, set, enter)
  expect facility.values(set) == [1, 1, 1]
  expect facility.try_submit(task, set, [Op.subtract(2)])
  expect facility.try_submit(task, set, enter)
  expect facility.values(set) == [0, 0, 0]
}

test "sets are independent" {
  var facility = Facility.new()
  first = facility.create_set([1])
  second = facility.create_set([1])
  expect facility.try_submit(facility.spawn(), first, [Op.add(0, 4)])
  expect facility.values(first) == [5] and facility.values(second) == [1]
}

test "a list that names a missing counter is refused before any of it runs" {
  var facility = Facility.new()
  set = facility.create_set([0, 0])
  task = facility.spawn()
  bad = each(-1, 2, Int.max_value())
  first = each(Op.add(0), Op.subtract(0))

  expect facility.try_submit(task, set, [first, Op.add(bad)]) fails :no_such_counter(bad)
  expect facility.values(set) == [0, 0]
}

test "a short list is refused just as a long one is" {
  var facility = Facility.new()
  set = facility.create_set([0, 0])
  task = facility.spawn()
  ops = List.filled(each(0..6), each(Op.add(0), Op.wait_for_zero(0))) + [Op.subtract(2)]
  expect facility.submit(task, set, ops) fails :no_such_counter(2)
  expect facility.submit(task, set, [Op.subtract(1), Op.add(3)] + ops) fails :no_such_counter(3)
  expect facility.values(set) == [0, 0] and not facility.is_asleep(task)

  facility.remove_set(set)
  expect facility.submit(task, set, ops) fails :no_such_set
  facility.kill(task)
  expect facility.submit(task, set, ops) fails :no_such_task
}

test "living tasks have different indexes, and a dead task's is used again" {
  var facility = Facility.new()
  tasks = List.filled_by(3, _ => facility.spawn())
  expect tasks.map(task => task.index()) == [0, 1, 2]

  facility.kill(tasks[1])
  heir = facility.spawn()
  expect heir.index() == 1 and heir != tasks[1] and facility.spawn().index() == 3
}

// This is what keeps one change from having to move a whole crowd, a task at a time.
test "a line takes only so many tasks that might have to move, and has room again when they leave" {
  var facility = Facility.new()
  set = facility.create_set([0, 0])
  tasks = List.filled_by(1100, _ => facility.spawn())
  for task in tasks {
    expect facility.submit(task, set, [Op.subtract(0), Op.subtract(1)]) == :asleep
  }

  gauge = Gauge.awaited(0, false)
  expect facility.sets.at(set.id).gate(gauge).movable == 1024
  expect facility.cancel_wait(tasks[5])
  expect facility.submit(facility.spawn(), set, [Op.add(1)]) == :applied
  expect facility.submit(facility.spawn(), set, [Op.add(0)]) == :applied
  expect facility.sets.at(set.id).gate(gauge).movable == 1022
  expect facility.submit(facility.spawn(), set, [Op.add(0)]) == :applied
  expect facility.sets.at(set.id).gate(gauge).movable == 0
}

// The claims say when these are refused, and this says why.
test "reading and canceling are refused with the first reason that applies" {
  var facility = Facility.new()
  set = facility.create_set([0])
  task = facility.spawn()
  bad = each(-1, 1)
  expect facility.adjustment(task, set, bad) fails :no_such_counter(bad)

  facility.remove_set(set)
  expect facility.values(set) fails :no_such_set
  expect facility.adjustment(task, set, bad) fails :no_such_set

  facility.kill(task)
  expect facility.adjustment(task, set, bad) fails :no_such_task
  expect facility.cancel_wait(task) fails :no_such_task
  expect not facility.is_alive(task) and not facility.is_asleep(task)
}

type Call = take_one(Bool) | take_both | give(Bool) | cancel(u8) | kill(u8)

// No proof covers this count, since it only decides who waits in a line. If it drifted up, the line
// would fill for good, and if it drifted down, a later call would panic.
test "a gate's count of movable tasks stays right, however they leave" (calls: List<Call>) {
  var facility = Facility.new(), tasks = List<TaskId>()
  set = facility.create_set([0, 0])
  for call in calls {
    task = facility.spawn()
    tasks.push(task)
    match call {
      :take_one(counter) => _ = facility.submit(task, set, [Op.subtract(Int(counter))])
      :take_both => _ = facility.submit(task, set, [Op.subtract(0), Op.subtract(1)])
      :give(counter) => _ = facility.submit(task, set, [Op.add(Int(counter))])
      :cancel(n) => _ = facility.cancel_wait(tasks[n % tasks.size])
      :kill(n) => facility.kill(tasks.remove(n % tasks.size))
    }

    for gate in facility.sets.at(set.id).gates {
      var movable = 0, slot = gate.line.first
      while slot != task_table.nobody {
        movable += Int(not facility.dispatcher.tasks.at(slot).list.is_single())
        slot = facility.dispatcher.tasks.after(slot)
      }

      expect gate.movable == movable
    }
  }
}

// The claims would hold if every list went the slow way, so this shows that short ones don't.
test "tasks that pass short lists around need no log and no queue" {
  var facility = Facility.new()
  set = facility.create_set([1, 1])
  counters = List.filled_by(each(1, 2), n => n)
  acquire = counters.map(counter => Op.subtract(counter).with_undo())
  release = counters.map(counter => Op.add(counter).with_undo())
  (ann, bo) = (facility.spawn(), facility.spawn())

  expect facility.submit(ann, set, acquire) == :applied
    and facility.submit(bo, set, acquire) == :asleep
  expect facility.sets.at(set.id).gates.all(gate => gate.queues.is_empty())
  expect facility.submit(ann, set, release) == :applied and facility.next_wakeup()?.task == bo
  expect facility.submit(bo, set, release) == :applied
  expect facility.undo_logs == UndoLogs.new()
}
