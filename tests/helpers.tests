import semset { Facility, Op, SetId, TaskId }

// Starts a task whose list has to wait.
pub fn sleeper(edit facility: Facility, set: SetId, ops: [Op]) -> TaskId {
  task = facility.spawn()
  expect facility.submit(task, set, ops) == :asleep
  task
}

// Starts a task whose list proceeds at once.
pub fn runner(edit facility: Facility, set: SetId, ops: [Op]) -> TaskId {
  task = facility.spawn()
  expect facility.submit(task, set, ops) == :applied
  task
}

// Collects the tasks whose lists have been applied, in order.
pub fn woken(edit facility: Facility) -> List<TaskId> {
  var tasks = List<TaskId>()
  while facility.next_wakeup() is some(wakeup) {
    expect wakeup.outcome == :applied
    tasks.push(wakeup.task)
  }

  tasks
}
