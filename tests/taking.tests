import semset { Facility, Op }
import ./helpers { runner, sleeper, woken }

test "a consumer takes whole batches, then the rest, then nothing" {
  var facility = Facility.new()
  set = facility.create_set([100], is_fair: each(false, true))
  a = facility.spawn()
  expect facility.take_up_to(a, set, 0, 64) == 64 and facility.values(set) == [36]
  expect facility.take_up_to(a, set, 0, 64) == 36 and facility.values(set) == [0]
  expect facility.take_up_to(a, set, 0, 64) == 0 and facility.values(set) == [0]
  expect woken(edit facility) == [] and not facility.is_asleep(a)
}

test "a limit can be 0, just what's there or the largest Int" {
  var facility = Facility.new()
  set = facility.create_set([3, 7])
  a = facility.spawn()
  expect facility.take_up_to(a, set, 1, 0) == 0 and facility.values(set) == [3, 7]
  expect facility.take_up_to(a, set, 1, 7) == 7 and facility.values(set) == [3, 0]
  expect facility.take_up_to(a, set, 0, Int.max_value()) == 3 and facility.values(set) == [0, 0]
  expect woken(edit facility) == []
}

test "a counter that holds more than an Int gives just the limit" {
  var facility = Facility.new()
  most = Int.max_value()
  set = facility.create_set([most], is_fair: each(false, true))
  a = runner(edit facility, set, [Op.add(0, most), Op.add(0, 5)])
  expect [0, 1, 2].map(_ => facility.take_up_to(a, set, 0, most, with_undo: true))
    == [most, most, 5]
  expect facility.adjustment(a, set, 0) == 2 * i128(most) + 5
}

test "undo records the number taken, and not the limit" {
  var facility = Facility.new()
  set = facility.create_set([5])
  a = facility.spawn()
  expect facility.take_up_to(a, set, 0, 64, with_undo: true) == 5
  expect facility.values(set) == [0] and facility.adjustment(a, set, 0) == 5
  expect facility.submit(a, set, [Op.add(0, 2).with_undo()]) == :applied
  expect facility.values(set) == [2] and facility.adjustment(a, set, 0) == 3
  b = sleeper(edit facility, set, [Op.subtract(0, 4)])
  expect woken(edit facility) == []

  facility.kill(a)
  expect woken(edit facility) == [b] and facility.values(set) == [1]
}

test "without undo, a death puts nothing back" {
  var facility = Facility.new()
  set = facility.create_set([5])
  a = facility.spawn()
  expect facility.take_up_to(a, set, 0, 64) == 5
  expect facility.submit(a, set, [Op.add(0, 2)]) == :applied
  b = sleeper(edit facility, set, [Op.subtract(0, 4)])

  facility.kill(a)
  expect woken(edit facility) == [] and facility.is_asleep(b) and facility.values(set) == [2]
}

test "emptying the queue wakes its producer" {
  var facility = Facility.new()
  set = facility.create_set([3])
  b = sleeper(edit facility, set, [Op.wait_for_zero(0), Op.add(0, 10)])
  c = sleeper(edit facility, set, [Op.subtract(0, 4)])
  expect facility.take_up_to(facility.spawn(), set, 0, 64) == 3
  expect woken(edit facility) == [b, c] and facility.values(set) == [6]
}

test "a sleeper takes the rest" {
  var facility = Facility.new()
  set = facility.create_set([5])
  b = sleeper(edit facility, set, [Op.subtract(0, 2), Op.wait_for_zero(0)])
  expect facility.take_up_to(facility.spawn(), set, 0, 3) == 3
  expect woken(edit facility) == [b] and facility.values(set) == [0]
}

test "a fair set's sleeper at one queue keeps nobody from another" {
  var facility = Facility.new()
  set = facility.create_set([6, 0], is_fair: true)
  b = sleeper(edit facility, set, [Op.subtract(1)])
  a = facility.spawn()
  expect facility.take_up_to(a, set, 0, 4) == 4 and facility.values(set) == [2, 0]
  expect facility.take_up_to(a, set, 0, 4) == 2 and facility.values(set) == [0, 0]
  expect woken(edit facility) == [] and facility.is_asleep(b)
}

test "on a fair set, it leaves what a sleeper needs until that wait ends" {
  var facility = Facility.new()
  set = facility.create_set([10, 0], is_fair: true)
  b = sleeper(edit facility, set, [Op.subtract(0, 4), Op.subtract(1)])
  a = facility.spawn()
  expect facility.take_up_to(a, set, 0, 64, with_undo: true) == 6
  expect facility.take_up_to(a, set, 0, 64, with_undo: true) == 0
  expect facility.values(set) == [4, 0] and facility.adjustment(a, set, 0) == 6
  expect woken(edit facility) == [] and not facility.is_asleep(a)

  expect facility.cancel_wait(b)
  expect facility.take_up_to(a, set, 0, 64) == 4
}

test "on a fair set, it takes nothing from a sleeper that's still short" {
  var facility = Facility.new()
  set = facility.create_set([3], is_fair: true)
  _ = sleeper(edit facility, set, [Op.subtract(0, 4)])
  a = facility.spawn()
  expect facility.take_up_to(a, set, 0, each(1, 64)) == 0
  expect facility.values(set) == [3] and not facility.is_asleep(a)
}

test "on a fair set, it stops at the exact value that a sleeper needs, and wakes it" {
  var facility = Facility.new()
  set = facility.create_set([5], is_fair: true)
  _ = sleeper(edit facility, set, [Op.subtract(0, 5), Op.add(0), Op.wait_for_zero(0)])  // Hopeless.
  b = sleeper(edit facility, set, [Op.subtract(0, 2), Op.wait_for_zero(0)])
  expect facility.take_up_to(facility.spawn(), set, 0, 64) == 3
  expect woken(edit facility) == [b] and facility.values(set) == [0]
}

test "it's refused even if it would have taken nothing" {
  var facility = Facility.new()
  set = facility.create_set([0])
  a = facility.spawn()
  expect facility.take_up_to(a, set, 1, 0) fails :no_such_counter(1)
  b = sleeper(edit facility, set, [Op.subtract(0)])
  expect facility.take_up_to(b, set, 0, 1) fails :still_waiting
  expect facility.submit(a, set, [Op.add(0, 3)]) == :applied
  expect facility.take_up_to(b, set, 0, 1) fails :still_waiting
  expect facility.values(set) == [2] and woken(edit facility) == [b]
  expect facility.take_up_to(b, set, 0, 1) == 1 and facility.values(set) == [1]

  facility.remove_set(set)
  expect facility.take_up_to(a, set, 0, 1) fails :no_such_set
  facility.kill(a)
  expect facility.take_up_to(a, set, 0, 1) fails :no_such_task
}

test "it's refused for its task first, then its set, and then its counter" {
  var facility = Facility.new()
  set = facility.create_set([0], is_fair: each(false, true))
  a = facility.spawn()
  b = sleeper(edit facility, set, [Op.subtract(0)])
  (bad, limit) = (each(Int.min_value(), -1, 1, Int.max_value()), each(0, 1))
  expect facility.take_up_to(a, set, bad, limit) fails :no_such_counter(bad)
  expect facility.take_up_to(b, set, bad, limit) fails :still_waiting

  facility.remove_set(set)
  expect facility.take_up_to(a, set, bad, limit) fails :no_such_set
  expect facility.take_up_to(b, set, bad, limit) fails :still_waiting
  facility.kill(b)
  expect facility.take_up_to(b, set, bad, limit) fails :no_such_task
}
