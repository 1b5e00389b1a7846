import semset { Facility, Op }
import ./helpers { runner, sleeper, woken }

test "a canceled list never runs, and the others keep their order" {
  var facility = Facility.new()
  set = facility.create_set([0])
  var waiting = List.filled_by(3, _ => sleeper(edit facility, set, [Op.subtract(0)]))
  canceled = waiting.remove(each(0..3))
  expect facility.cancel_wait(canceled)

  _ = runner(edit facility, set, [Op.add(0, 3)])
  expect woken(edit facility) == waiting and facility.values(set) == [1]
}

test "a task that waits again goes to the back" {
  var facility = Facility.new()
  set = facility.create_set([0])
  first = sleeper(edit facility, set, [Op.subtract(0)])
  second = sleeper(edit facility, set, [Op.subtract(0)])
  expect facility.cancel_wait(first)
  expect facility.submit(first, set, [Op.subtract(0)]) == :asleep

  _ = runner(edit facility, set, [Op.add(0, 2)])
  expect woken(edit facility) == [second, first]
}

test "it's too late to cancel a list that has been applied" {
  var facility = Facility.new()
  set = facility.create_set([0])
  task = sleeper(edit facility, set, [Op.subtract(0)])
  releaser = runner(edit facility, set, [Op.add(0)])

  expect not facility.cancel_wait(task) and not facility.cancel_wait(releaser)
  expect woken(edit facility) == [task] and facility.values(set) == [0]
}
