import ./semset { Facility }
import ./task_table { TaskTable }

test "a death reverses just the operations that asked for undo, in every set" {
  var facility = Facility.new()
  first = facility.create_set([3, 0])
  second = facility.create_set([0])
  task = facility.spawn()
  expect facility.try_submit(task, first, [Op.subtract(0, 2).with_undo(), Op.add(1)])
  expect facility.try_submit(task, second, [Op.add(0, 4).with_undo()])
  expect facility.adjustment(task, first, 0) == 2 and facility.adjustment(task, first, 1) == 0

  facility.kill(task)
  expect facility.values(first) == [3, 1] and facility.values(second) == [0]
}

test "a task dies only once, even after another has taken its place" {
  var facility = Facility.new()
  set = facility.create_set([2])
  task = facility.spawn()
  expect facility.try_submit(task, set, [Op.subtract(0).with_undo()])
  facility.kill(task)
  heir = facility.spawn()

  expect facility.kill(task) fails :no_such_task
  expect facility.try_submit(task, set, [Op.add(0)]) fails :no_such_task
  facility.kill(heir)
  expect facility.values(set) == [2]
}

test "an adjustment stops at zero, and is netted before it does" {
  var facility = Facility.new()
  set = facility.create_set([0])
  task = facility.spawn()
  expect facility.try_submit(task, set, [Op.add(0, 5).with_undo(), Op.subtract(0, 2).with_undo()])
  expect facility.try_submit(facility.spawn(), set, [Op.subtract(0, 2)])

  facility.kill(task)
  expect facility.values(set) == [0]
}

test "a list that was turned down records nothing" {
  var facility = Facility.new()
  set = facility.create_set([1, 0])
  task = facility.spawn()
  expect not facility.try_submit(task, set, [Op.subtract(0).with_undo(), Op.subtract(1)])

  facility.kill(task)
  expect facility.values(set) == [1, 0]
}

// One task's record and log, without a facility.
type Rig {
  sets: IdTable<CounterSet> = IdTable.new(),
  tasks: TaskTable = TaskTable.new(),
  logs: UndoLogs = UndoLogs.new(),
  created: Int = 0,
}

fn Rig.create_set(edit self) -> Id<CounterSet> {
  @created += 1
  @sets.add(CounterSet.new(@sets.next_id(), [0], @created))
}

fn Rig.record(edit self, slot: Slot, set: Id<CounterSet>, ops: [Op]) {
  @logs.record(edit @tasks, slot, set, ops, @sets)
}

test "giving back what was taken leaves nothing in the record or the log" {
  var rig = Rig {}
  (slot, set, amount) = (rig.tasks.add().slot, rig.create_set(), each(1, 1 << 40))
  rig.record(slot, set, [Op.subtract(0, amount).with_undo(), Op.wait_for_zero(0).with_undo()])
  rig.record(slot, set, [Op.add(0, amount).with_undo()])
  expect not rig.tasks.at(slot).list.needs_undo() and rig.logs.log_of(slot).adjustments.is_empty()
}

test "a long-lived task's log drops removed sets, and keeps the rest" {
  var rig = Rig {}
  (slot, kept, amount) = (rig.tasks.add().slot, rig.create_set(), each(7, 1 << 40))
  rig.record(slot, kept, [Op.add(0, amount).with_undo()])
  for _ in 0..1000 {
    set = rig.create_set()
    rig.record(slot, set, [Op.add(0).with_undo()])
    _ = rig.sets.remove(set)
    expect rig.logs.log_of(slot).adjustments.size <= 16
  }

  expect rig.logs.adjustment(rig.tasks.at(slot), slot, kept, 0, rig.sets) == -amount
}

test "what a task held in a removed set doesn't cancel what it does in the next" {
  var facility = Facility.new()
  task = facility.spawn()
  removed = facility.create_set([1])
  expect facility.try_submit(task, removed, [Op.subtract(0).with_undo()])
  facility.remove_set(removed)
  set = facility.create_set([5])
  expect facility.adjustment(task, set, 0) == 0
  expect facility.try_submit(task, set, [Op.add(0).with_undo()])

  facility.kill(task)
  expect facility.values(set) == [5]
}
