import semset { Facility, Op, Wakeup }
import ./helpers { runner, sleeper, woken }

test "the writer gets its turn" {
  var facility = Facility.new()
  set = facility.create_set([4], is_fair: true)
  a = runner(edit facility, set, [Op.subtract(0)])
  expect facility.values(set) == [3]
  b = sleeper(edit facility, set, [Op.subtract(0, 4)])
  c = facility.spawn()
  expect not facility.try_submit(c, set, [Op.subtract(0)])
  expect facility.submit(c, set, [Op.subtract(0)]) == :asleep
  expect woken(edit facility) == [] and facility.values(set) == [3]

  expect facility.submit(a, set, [Op.add(0)]) == :applied
  expect woken(edit facility) == [b] and facility.values(set) == [0]
  expect facility.submit(b, set, [Op.add(0, 4)]) == :applied
  expect woken(edit facility) == [c] and facility.values(set) == [3]
}

test "on an ordinary set, a reader still passes the writer" {
  var facility = Facility.new()
  set = facility.create_set([4])
  _ = runner(edit facility, set, [Op.subtract(0)])
  _ = sleeper(edit facility, set, [Op.subtract(0, 4)])
  expect facility.try_submit(facility.spawn(), set, [Op.subtract(0)])
  expect woken(edit facility) == [] and facility.values(set) == [2]
}

test "spare buffers can be taken while older tasks wait for the channel" {
  var facility = Facility.new()
  set = facility.create_set([4, 0], is_fair: true)
  a = sleeper(edit facility, set, [Op.subtract(0, 2), Op.subtract(1)])
  b = sleeper(edit facility, set, [Op.subtract(0, 2), Op.subtract(1)])
  c = runner(edit facility, set, [Op.subtract(0, 2)])
  expect facility.values(set) == [2, 0]
  d = sleeper(edit facility, set, [Op.subtract(0)])
  _ = runner(edit facility, set, [Op.subtract(0, 2), Op.add(0, 2)])
  expect woken(edit facility) == [] and facility.values(set) == [2, 0]

  expect facility.submit(c, set, [Op.add(0)]) == :applied
  expect woken(edit facility) == [d] and facility.values(set) == [2, 0]
  expect facility.is_asleep(a) and facility.is_asleep(b)
}

test "readers and writers take turns" {
  var facility = Facility.new()
  set = facility.create_set([0, 0], is_fair: true)
  start_reading = [Op.wait_for_zero(1), Op.add(0)]
  start_writing = [Op.wait_for_zero(0), Op.wait_for_zero(1), Op.add(1)]
  a = runner(edit facility, set, start_reading)
  b = sleeper(edit facility, set, start_writing)
  c = sleeper(edit facility, set, start_reading)
  d = sleeper(edit facility, set, start_writing)
  e = sleeper(edit facility, set, start_reading)
  expect woken(edit facility) == [] and facility.values(set) == [1, 0]

  expect facility.submit(a, set, [Op.subtract(0)]) == :applied
  expect woken(edit facility) == [b] and facility.values(set) == [0, 1]
  expect facility.submit(b, set, [Op.subtract(1)]) == :applied
  expect woken(edit facility) == [c] and facility.values(set) == [1, 0]
  expect facility.submit(c, set, [Op.subtract(0)]) == :applied
  expect woken(edit facility) == [d] and facility.values(set) == [0, 1]
  expect facility.submit(d, set, [Op.subtract(1)]) == :applied
  expect woken(edit facility) == [e] and facility.values(set) == [1, 0]
}

test "canceling wakes others" {
  var facility = Facility.new()
  set = facility.create_set([2, 1], is_fair: true)
  a = sleeper(edit facility, set, [Op.subtract(0, 3)])
  b = sleeper(edit facility, set, [Op.subtract(0), Op.subtract(1)])
  c = sleeper(edit facility, set, [Op.subtract(1)])
  d = sleeper(edit facility, set, [Op.subtract(0)])
  expect woken(edit facility) == []

  if each(true, false) {
    expect facility.cancel_wait(a)
    expect woken(edit facility) == [b, d] and facility.values(set) == [0, 0]
    expect facility.is_asleep(c)
  } else {
    expect facility.cancel_wait(b)
    expect woken(edit facility) == [c] and facility.values(set) == [2, 0]
  }
}

test "an exact value is protected on both sides, and a hopeless list isn't" {
  var facility = Facility.new()
  set = facility.create_set([0], is_fair: true)
  a = sleeper(edit facility, set, [Op.add(0), Op.wait_for_zero(0)])
  b = runner(edit facility, set, [Op.add(0)])
  c = sleeper(edit facility, set, [Op.subtract(0, 3), Op.wait_for_zero(0)])
  expect not facility.try_submit(b, set, [Op.add(0, 3)])
  expect not facility.try_submit(b, set, [Op.subtract(0)])
  expect woken(edit facility) == [] and facility.values(set) == [1]

  expect facility.submit(b, set, [Op.add(0)]) == :applied
  expect woken(edit facility) == [] and facility.values(set) == [2]
  expect facility.submit(b, set, [Op.add(0)]) == :applied
  expect woken(edit facility) == [c] and facility.values(set) == [0] and facility.is_asleep(a)
}

test "a wait for zero holds up a younger worker's addition, and not an older one's" {
  var facility = Facility.new()
  set = facility.create_set([0, 0, 1], is_fair: true)
  parts = [Op.subtract(0), Op.subtract(1)]
  a = sleeper(edit facility, set, parts + [Op.add(2)])
  b = sleeper(edit facility, set, [Op.wait_for_zero(2)])
  c = sleeper(edit facility, set, parts + [Op.add(2)])
  d = sleeper(edit facility, set, parts)
  expect woken(edit facility) == []

  supplier = runner(edit facility, set, [Op.add(0, 3), Op.add(1, 3)])
  expect woken(edit facility) == [a, d] and facility.values(set) == [1, 1, 2]
  expect facility.submit(supplier, set, [Op.subtract(2, 2)]) == :applied
  expect woken(edit facility) == [b, c] and facility.values(set) == [0, 0, 1]
}

test "a task that wants an empty room goes before those that would share it" {
  var facility = Facility.new()
  set = facility.create_set([0, 0, 0], is_fair: true)
  parts = [Op.subtract(0), Op.subtract(1)]
  first = sleeper(edit facility, set, parts + [Op.wait_for_zero(2), Op.add(2)])
  workers = List.filled_by(3, _ => sleeper(edit facility, set, parts + [Op.add(2)]))
  supplier = runner(edit facility, set, [Op.add(1, 2)])
  expect facility.submit(supplier, set, [Op.add(0, 4)]) == :applied
  expect woken(edit facility) == [first, workers[0]] and facility.values(set) == [2, 0, 2]
}

test "a death isn't held up, and removing the set applies no list" {
  var facility = Facility.new()
  set = facility.create_set([1], is_fair: true)
  a = runner(edit facility, set, [Op.add(0, 2).with_undo()])
  expect facility.values(set) == [3]
  b = sleeper(edit facility, set, [Op.subtract(0, 4)])
  c = sleeper(edit facility, set, [Op.subtract(0)])
  facility.kill(a)
  expect woken(edit facility) == [] and facility.values(set) == [1]

  facility.remove_set(set)
  expect facility.next_wakeup() == Wakeup { task: b, outcome: :set_removed }
  expect facility.next_wakeup() == Wakeup { task: c, outcome: :set_removed }
  expect facility.next_wakeup() is none
}

test "one death wakes the sleepers of both kinds of set, oldest first" {
  var facility = Facility.new()
  fair = facility.create_set([3], is_fair: true)
  ordinary = facility.create_set([1])
  a = runner(edit facility, fair, [Op.subtract(0).with_undo()])
  expect facility.submit(a, ordinary, [Op.subtract(0).with_undo()]) == :applied
  expect facility.submit(a, fair, [Op.subtract(0, 5)]) == :asleep
  b = sleeper(edit facility, fair, [Op.subtract(0, 2)])
  c = sleeper(edit facility, ordinary, [Op.subtract(0)])
  d = sleeper(edit facility, fair, [Op.subtract(0)])
  expect woken(edit facility) == []

  facility.kill(a)
  expect woken(edit facility) == [b, c, d]
  expect facility.values(fair) == [0] and facility.values(ordinary) == [0]
}

test "nobody slips in between a dead task's wait and its adjustments" {
  var facility = Facility.new()
  set = facility.create_set([0], is_fair: true)
  a = runner(edit facility, set, [Op.add(0).with_undo()])
  expect facility.submit(a, set, [Op.subtract(0, 2)]) == :asleep
  b = sleeper(edit facility, set, [Op.subtract(0)])
  facility.kill(a)
  expect woken(edit facility) == [] and facility.is_asleep(b) and facility.values(set) == [0]
}

test "a fair set refuses what an ordinary one does" {
  var facility = Facility.new()
  set = facility.create_set([0, 0], is_fair: true)
  waiting = sleeper(edit facility, set, [Op.subtract(0)])
  task = facility.spawn()
  bad = each(-1, 2, Int.max_value())
  ops = List.filled(each(0..6), Op.subtract(0)) + [Op.add(bad)]
  expect facility.submit(task, set, ops) fails :no_such_counter(bad)
  expect facility.try_submit(task, set, ops) fails :no_such_counter(bad)
  expect facility.submit(waiting, set, ops) fails :still_waiting

  facility.remove_set(set)
  expect facility.submit(task, set, ops) fails :no_such_set
}

test "needs and totals that don't fit in an Int are protected exactly" {
  var facility = Facility.new()
  most = Int.max_value()
  set = facility.create_set([most, 0], is_fair: true)
  task = runner(edit facility, set, [Op.add(0, most), Op.add(0, most)])
  _ = sleeper(edit facility, set, [Op.subtract(0, most), Op.subtract(0, most), Op.subtract(1)])
  expect not facility.try_submit(task, set, [Op.subtract(0, most), Op.subtract(0)])
  expect facility.try_submit(task, set, [Op.subtract(0, most)])
}

test "a list that leaves a frozen counter as it is still goes, if the counter allows it" {
  var facility = Facility.new()
  set = facility.create_set([3], is_fair: true)
  _ = sleeper(edit facility, set, [Op.wait_for_zero(0), Op.add(0, 10)])
  _ = sleeper(edit facility, set, [Op.subtract(0, 4)])
  a = facility.spawn()
  expect facility.submit(a, set, []) == :applied
  expect facility.submit(a, set, [Op.add(0, 0)]) == :applied
  expect facility.submit(a, set, [Op.subtract(0, 3), Op.wait_for_zero(0), Op.add(0, 3)]) == :applied
  expect not facility.try_submit(a, set, [Op.subtract(0, 4), Op.add(0, 4)])
  expect woken(edit facility) == [] and facility.values(set) == [3]
}

test "a death that stops at zero thaws a frozen counter" {
  var facility = Facility.new()
  set = facility.create_set([0], is_fair: true)
  a = runner(edit facility, set, [Op.add(0, 5).with_undo()])
  b = runner(edit facility, set, [Op.subtract(0, 3)])
  expect facility.values(set) == [2]
  c = sleeper(edit facility, set, [Op.wait_for_zero(0)])
  d = sleeper(edit facility, set, [Op.subtract(0, 3)])
  expect facility.submit(b, set, [Op.add(0, 3)]) == :asleep
  expect woken(edit facility) == [] and facility.adjustment(a, set, 0) == -5

  facility.kill(a)
  expect woken(edit facility) == [c, b, d] and facility.values(set) == [0]
}

test "workers that outlast one supervisor go before the next, which holds up a younger worker" {
  var facility = Facility.new()
  set = facility.create_set([0, 0, 1], is_fair: true)
  parts = [Op.subtract(0), Op.subtract(1)]
  supervisor = sleeper(edit facility, set, [Op.wait_for_zero(2)])
  workers = List.filled_by(4, n => sleeper(edit facility, set, parts + [Op.add(2, n + 1)]))
  expect facility.cancel_wait(supervisor) and woken(edit facility) == []
  for turn in 0..4 {
    facility.kill(runner(edit facility, set, [Op.add(turn % 2).with_undo()]))
    expect woken(edit facility) == []
  }

  expect facility.cancel_wait(workers[0]) and woken(edit facility) == []
  expect facility.submit(supervisor, set, [Op.wait_for_zero(2)]) == :asleep
  latecomer = sleeper(edit facility, set, parts + [Op.add(2, 5)])
  _ = runner(edit facility, set, [Op.add(0, 4), Op.add(1, 4)])
  expect woken(edit facility) == workers[1..] and facility.values(set) == [1, 1, 10]

  facility.remove_set(set)
  expect facility.next_wakeup() == Wakeup { task: supervisor, outcome: :set_removed }
  expect facility.next_wakeup() == Wakeup { task: latecomer, outcome: :set_removed }
  expect facility.next_wakeup() is none
}

// The rest are the prices that README.md gives.
test "a task that holds one lock waits for another behind a sleeper that needs both" {
  var facility = Facility.new()
  set = facility.create_set([1, 1], is_fair: true)
  holder = runner(edit facility, set, [Op.subtract(0)])
  both = sleeper(edit facility, set, [Op.subtract(0), Op.subtract(1)])
  expect facility.submit(holder, set, [Op.subtract(1)]) == :asleep

  expect facility.cancel_wait(both)
  expect woken(edit facility) == [holder] and facility.values(set) == [0, 0]
}

test "giving a lock back sleeps while an older sleeper needs it held" {
  var facility = Facility.new()
  set = facility.create_set([1, 0], is_fair: true)
  a = runner(edit facility, set, [Op.subtract(0).with_undo()])
  expect facility.values(set) == [0, 0]
  b = sleeper(edit facility, set, [Op.wait_for_zero(0), Op.subtract(1)])
  expect facility.submit(a, set, [Op.add(0).with_undo()]) == :asleep
  expect woken(edit facility) == [] and facility.values(set) == [0, 0]
  expect facility.adjustment(a, set, 0) == 1

  _ = runner(edit facility, set, [Op.add(1)])
  expect woken(edit facility) == [b, a] and facility.values(set) == [1, 0]
  expect facility.adjustment(a, set, 0) == 0
}

test "two sleepers that hold nothing freeze a counter until either wait ends" {
  var facility = Facility.new()
  set = facility.create_set([3], is_fair: true)
  a = facility.spawn()
  b = sleeper(edit facility, set, [Op.wait_for_zero(0), Op.add(0, 10)])
  c = sleeper(edit facility, set, [Op.subtract(0, 4)])
  expect facility.take_up_to(a, set, 0, 64) == 0
  expect not facility.try_submit(a, set, [Op.add(0)])
  expect not facility.try_submit(a, set, [Op.subtract(0, 3)])
  expect woken(edit facility) == [] and facility.values(set) == [3]

  leaver = each(c, b)
  if each(true, false) { expect facility.cancel_wait(leaver) } else { facility.kill(leaver) }
  expect woken(edit facility) == []
  if leaver == c {
    expect facility.take_up_to(a, set, 0, 64) == 3
    expect woken(edit facility) == [b] and facility.values(set) == [10]
  } else {
    expect facility.try_submit(a, set, [Op.add(0)])
    expect woken(edit facility) == [c] and facility.values(set) == [0]
  }
}
