// A slow facility, written from the spec's words, that shares no code with the real one. Tasks and
// sets are numbered in the order they were made.

pub type Action = add(Int) | subtract(Int) | wait_for_zero

pub data Step { counter: Int, action: Action, has_undo: Bool }

pub data Request { task: Int, set: Int, steps: List<Step> }

pub data Model {
  sets: Map<Int, List<Int>> = Map(),

  // By task, set and counter.
  adjustments: Map<(Int, Int, Int), Int> = Map(),

  // Oldest first.
  waiting: List<Request> = [],

  // Each task whose wait has ended, and whether its list was applied.
  wakeups: List<(Int, Bool)> = [],
}

// Returns what the counters would hold after a list, or none if it has to wait.
fn Model.values_after(self, request: Request) -> List<Int>? {
  var values = copy @sets[request.set]
  for step in request.steps {
    match step.action {
      :add(amount) => values[step.counter] += amount
      :subtract(amount) => values[step.counter] -= amount
      :wait_for_zero => if values[step.counter] != 0 { return none }
    }

    if values[step.counter] < 0 { return none }
  }

  values
}

fn Model.apply(edit self, request: Request) -> Bool {
  values = @values_after(request) else return false
  @sets[request.set] = values
  for step in request.steps.filter(step => step.has_undo) {
    @adjustments.get_or_insert((request.task, request.set, step.counter), 0) += match step.action {
      :add(amount) => -amount
      :subtract(amount) => amount
      :wait_for_zero => 0
    }
  }

  true
}

fn Model.run_cascade(edit self) {
  while @waiting.find_where(request => @values_after(request) is not none) is some(oldest) {
    request = @waiting.remove(oldest)
    expect @apply(request)
    @wakeups.push((request.task, true))
  }
}

pub fn Model.try_submit(edit self, request: Request) -> Bool {
  is_applied = @apply(request)
  if is_applied { @run_cascade() }
  is_applied
}

pub fn Model.is_asleep(self, task: Int) -> Bool { @waiting.any(request => request.task == task) }

pub fn Model.cancel_wait(edit self, task: Int) { @waiting.retain(request => request.task != task) }

pub fn Model.kill(edit self, task: Int) {
  @cancel_wait(task)
  @wakeups.retain(((woken, _)) => woken != task)
  for (owner, set, counter), adjustment in @adjustments {
    if owner == task {
      @sets[set][counter] = max(@sets[set][counter] + adjustment, 0)
    }
  }

  @adjustments.retain(((owner, _, _), _) => owner != task)
  @run_cascade()
}

pub fn Model.remove_set(edit self, set: Int) {
  for request in @waiting {
    if request.set == set { @wakeups.push((request.task, false)) }
  }

  @waiting.retain(request => request.set != set)
  @adjustments.retain(((_, of_set, _), _) => of_set != set)
  @sets.swap_remove(set)
}
