import semset { Facility, Op }
import ./helpers { runner, sleeper, woken }

test "a task sleeps, holding nothing, until its whole list can proceed" {
  var facility = Facility.new()
  set = facility.create_set([1, 0, 1])
  task = sleeper(edit facility, set, [Op.subtract(0), Op.subtract(1), Op.wait_for_zero(2)])

  _ = runner(edit facility, set, [Op.add(1)])
  _ = runner(edit facility, set, [Op.subtract(0), Op.subtract(2)])
  expect facility.is_asleep(task) and facility.values(set) == [0, 1, 0]

  _ = runner(edit facility, set, [Op.add(0)])
  expect woken(edit facility) == [task] and facility.values(set) == [0, 0, 0]
}

test "the oldest list that can proceed goes first, whichever counters it waits at" {
  var facility = Facility.new()
  set = facility.create_set([0, 0, 1])
  greedy = sleeper(edit facility, set, [Op.subtract(0, 5)])
  older = sleeper(edit facility, set, [Op.subtract(1), Op.subtract(2)])
  younger = sleeper(edit facility, set, [Op.subtract(0), Op.subtract(2)])

  _ = runner(edit facility, set, [Op.add(0), Op.add(1)])
  expect woken(edit facility) == [older]
  expect facility.is_asleep(greedy) and facility.is_asleep(younger)
}

test "a cascade goes back to an older list as soon as that can proceed" {
  var facility = Facility.new()
  set = facility.create_set([0, 0])
  oldest = sleeper(edit facility, set, [Op.subtract(1), Op.subtract(0)])
  middle = sleeper(edit facility, set, [Op.subtract(0), Op.add(1)])
  youngest = sleeper(edit facility, set, [Op.subtract(0)])

  _ = runner(edit facility, set, [Op.add(0, 2)])
  expect woken(edit facility) == [middle, oldest] and facility.is_asleep(youngest)
}

test "nobody sees a zero in the middle of a list" {
  var facility = Facility.new()
  set = facility.create_set([1])
  watcher = sleeper(edit facility, set, [Op.wait_for_zero(0)])
  _ = runner(edit facility, set, [Op.subtract(0), Op.add(0)])
  expect facility.is_asleep(watcher)
}

test "a list that needs an exact value sleeps while the counter jumps over it" {
  var facility = Facility.new()
  set = facility.create_set([0])
  exact = sleeper(edit facility, set, [Op.subtract(0, 2), Op.wait_for_zero(0)])
  for op in [Op.add(0, 3), Op.subtract(0, 2), Op.add(0, 2)] { _ = runner(edit facility, set, [op]) }
  expect facility.is_asleep(exact)

  _ = runner(edit facility, set, [Op.subtract(0)])
  expect woken(edit facility) == [exact]
}

test "a task can't submit again until its wakeup has been collected" {
  var facility = Facility.new()
  set = facility.create_set([0])
  task = sleeper(edit facility, set, [Op.subtract(0)])
  expect facility.submit(task, set, [Op.add(0)]) fails :still_waiting

  _ = runner(edit facility, set, [Op.add(0)])
  expect facility.submit(task, set, [Op.add(0)]) fails :still_waiting
  expect woken(edit facility) == [task]
  expect facility.submit(task, set, [Op.add(0)]) == :applied
}

test "a death hands a lock to the oldest sleeper that's still alive" {
  var facility = Facility.new()
  set = facility.create_set([1])
  lock = [Op.subtract(0).with_undo()]
  holder = runner(edit facility, set, lock)
  waiting = List.filled_by(3, _ => sleeper(edit facility, set, lock))

  facility.kill(waiting[0])
  facility.kill(holder)
  expect facility.adjustment(waiting[1], set, 0) == 1

  // It dies holding the lock, before it has even been resumed.
  facility.kill(waiting[1])
  expect woken(edit facility) == [waiting[2]] and facility.values(set) == [0]
}

test "all of a dead task's adjustments are applied before anyone wakes" {
  var facility = Facility.new()
  set = facility.create_set([1, 1])
  holder = runner(edit facility, set, [Op.subtract(0).with_undo(), Op.subtract(1).with_undo()])
  older = sleeper(edit facility, set, [Op.subtract(0), Op.subtract(1)])
  _ = sleeper(edit facility, set, [Op.subtract(0)])
  _ = sleeper(edit facility, set, [Op.subtract(1)])

  facility.kill(holder)
  expect woken(edit facility) == [older]
}

test "needs and adjustments may be larger than any one amount" {
  var facility = Facility.new()
  set = facility.create_set([0])
  most = Int.max_value()
  task = sleeper(edit facility, set, List.filled(3, Op.subtract(0, most).with_undo()))
  _ = runner(edit facility, set, [Op.add(0, most), Op.add(0, most), Op.add(0, most - 1)])
  expect facility.is_asleep(task)

  _ = runner(edit facility, set, [Op.add(0), Op.add(0, most)])
  expect woken(edit facility) == [task]
  facility.kill(task)
  expect facility.values(set) == [i128(most) * 4]
}

test "a list that can never proceed sleeps without holding anyone up" {
  var facility = Facility.new()
  set = facility.create_set([0])
  hopeless = sleeper(edit facility, set, [Op.add(0), Op.wait_for_zero(0)])
  _ = runner(edit facility, set, [Op.add(0)])
  watcher = sleeper(edit facility, set, [Op.wait_for_zero(0)])

  _ = runner(edit facility, set, [Op.subtract(0)])
  expect woken(edit facility) == [watcher] and facility.is_asleep(hopeless)
}

test "the oldest goes first among equal lists, wherever each of them first had to wait" {
  var facility = Facility.new()
  set = facility.create_set([0, 1])
  both = [Op.subtract(0), Op.subtract(1)]
  var waiting = List.filled_by(2, _ => sleeper(edit facility, set, both))

  // The first two move on to wait for counter 1, where the next two have begun to.
  _ = runner(edit facility, set, [Op.subtract(1), Op.add(0)])
  for _ in 0..2 { waiting.push(sleeper(edit facility, set, both)) }
  _ = runner(edit facility, set, [Op.subtract(0), Op.add(1)])
  waiting.push(sleeper(edit facility, set, both))

  _ = runner(edit facility, set, [Op.add(0, 5), Op.add(1, 4)])
  expect woken(edit facility) == waiting
}

test "a crowd that's too long for one line keeps its order" {
  var facility = Facility.new()
  set = facility.create_set([0, 0])
  waiting = List.filled_by(1100, _ => sleeper(edit facility, set, [Op.subtract(0), Op.subtract(1)]))
  first = each(0, 1)
  _ = runner(edit facility, set, [Op.add(first, 1100)])
  _ = runner(edit facility, set, [Op.add(1 - first, 1100)])
  expect woken(edit facility) == waiting
}

test "a task keeps what it holds while it waits for more, and its waiting list isn't undone" {
  var facility = Facility.new()
  set = facility.create_set([1, 0])
  task = runner(edit facility, set, [Op.subtract(0).with_undo()])
  expect facility.submit(task, set, [Op.subtract(1).with_undo()]) == :asleep
  expect facility.adjustment(task, set, 0) == 1 and facility.adjustment(task, set, 1) == 0

  if each(true, false) { expect facility.cancel_wait(task) }
  facility.kill(task)
  expect facility.values(set) == [1, 0]
}

test "a cascade goes back to an older list in a line where it had passed that one over" {
  var facility = Facility.new()
  set = facility.create_set([0, 0, 0])
  greedy = sleeper(edit facility, set, [Op.subtract(0, 3)])
  giver = sleeper(edit facility, set, [Op.subtract(1), Op.add(0, 3)])
  other = sleeper(edit facility, set, [Op.subtract(2)])
  modest = sleeper(edit facility, set, [Op.subtract(0, 1)])

  _ = runner(edit facility, set, [Op.add(0), Op.add(1), Op.add(2)])
  expect woken(edit facility) == [giver, greedy, other, modest]
}

test "more different amounts than one line takes are served oldest first" {
  var facility = Facility.new()
  set = facility.create_set([0])
  waiting = List.filled_by(200, n => sleeper(edit facility, set, [Op.subtract(0, 200 - n)]))
  for left in [1, 150, 2, 199, 137, 136] {
    _ = runner(edit facility, set, [Op.add(0, left)])
    expect woken(edit facility) == [waiting[200 - left]]
  }
}

test "counters on both sides of the last that can be packed aren't mixed up" {
  var facility = Facility.new()
  edge = 1 << 14
  set = facility.create_set(List.filled(edge + 1, 0))
  counters = [0, edge - 1, edge]
  waiting = counters.map(counter => sleeper(edit facility, set, [Op.subtract(counter).with_undo()]))
  at = each(0..3)
  _ = runner(edit facility, set, [Op.add(counters[at])])
  expect woken(edit facility) == [waiting[at]]

  facility.kill(waiting[at])
  expect facility.values(set)[counters[at]] == 1 and facility.values(set).sum() == 1
}

test "a list that moves to another counter stays ahead of a younger one with the same needs" {
  var facility = Facility.new()
  set = facility.create_set([1, 0])
  both = [Op.subtract(0), Op.subtract(1)]
  older = sleeper(edit facility, set, both)
  _ = runner(edit facility, set, [Op.subtract(0)])
  younger = sleeper(edit facility, set, both + [Op.add(0, 0)])  // This one can't wait in a line.

  _ = runner(edit facility, set, [Op.add(1)])
  _ = runner(edit facility, set, [Op.add(0)])
  expect woken(edit facility) == [older] and facility.is_asleep(younger)
}

test "a wait for zero misses a zero that an older list ends at once" {
  var facility = Facility.new()
  set = facility.create_set([1], is_fair: each(false, true))
  a = sleeper(edit facility, set, [Op.wait_for_zero(0), Op.add(0)])
  b = sleeper(edit facility, set, [Op.wait_for_zero(0)])
  expect woken(edit facility) == []

  _ = runner(edit facility, set, [Op.subtract(0)])
  expect woken(edit facility) == [a] and facility.values(set) == [1] and facility.is_asleep(b)
  expect facility.submit(a, set, [Op.subtract(0)]) == :applied
  expect woken(edit facility) == [b] and facility.values(set) == [0]
}

test "a task that dies before its wakeup gets none, though its list has taken effect" {
  var facility = Facility.new()
  set = facility.create_set([0], is_fair: each(false, true))
  has_undo = each(false, true)
  a = sleeper(edit facility, set, [
    if has_undo { Op.subtract(0).with_undo() } else { Op.subtract(0) },
  ])
  b = sleeper(edit facility, set, [Op.subtract(0)])
  expect woken(edit facility) == []

  _ = runner(edit facility, set, [Op.add(0, 2)])
  facility.kill(a)
  expect woken(edit facility) == [b] and facility.values(set) == [Int(has_undo)]
}
