// A slow facility, written from the spec's words, that shares no code with the real one. Tasks and
// sets are numbered in the order they were made.

pub type Action = add(Int) | subtract(Int) | wait_for_zero

pub data Step { counter: Int, action: Action, has_undo: Bool }

pub data Request { task: Int, set: Int, steps: List<Step> }

pub data Model {
  sets: Map<Int, List<Int>> = Map(),
  fair_sets: Set<Int> = Set(),

  // By task, set and counter.
  adjustments: Map<(Int, Int, Int), Int> = Map(),

  // Oldest first.
  waiting: List<Request> = [],

  // Each task whose wait has ended, and whether its list was applied.
  wakeups: List<(Int, Bool)> = [],
}

// Returns what the counters would hold after a list, or none if they don't allow it.
fn values_after(start: [Int], steps: [Step]) -> List<Int>? {
  var values = copy start
  for step in steps {
    match step.action {
      :add(amount) => values[step.counter] += amount
      :subtract(amount) => values[step.counter] -= amount
      :wait_for_zero => if values[step.counter] != 0 { return none }
    }

    if values[step.counter] < 0 { return none }
  }

  values
}

// Returns the lowest values that would let a list through, or none if no values would.
fn needs_of(steps: [Step], counter_count: Size) -> List<Int>? {
  var needs = List.filled(counter_count, 0), values = List.filled(counter_count, 0)
  for step in steps {
    if step.action is :add(amount) { values[step.counter] += amount }
    if step.action is :subtract(amount) {
      shortfall = max(amount - values[step.counter], 0)
      needs[step.counter] += shortfall
      values[step.counter] += shortfall - amount
    }
  }

  if values_after(needs, steps) is none { none } else { needs }
}

fn sets_back(before: [Int], after: [Int], sleeper: Request) -> Bool {
  needs = needs_of(sleeper.steps, before.size) else return false
  for counter, need in needs {
    is_exact = sleeper.steps.any(step => step.counter == counter and step.action is :wait_for_zero)
    if after[counter] < before[counter] and after[counter] < need { return true }
    if is_exact and after[counter] > before[counter] and after[counter] > need { return true }
  }

  false
}

fn Model.can_proceed(self, request: Request, older: [Request]) -> Bool {
  before = @sets[request.set]
  after = values_after(before, request.steps) else return false
  not @fair_sets.has(request.set)
    or not older.any(sleeper => sleeper.set == request.set and sets_back(before, after, sleeper))
}

fn Model.apply(edit self, request: Request) {
  @sets[request.set] = values_after(@sets[request.set], request.steps) else panic("it can proceed")
  for step in request.steps.filter(step => step.has_undo) {
    @adjustments.get_or_insert((request.task, request.set, step.counter), 0) += match step.action {
      :add(amount) => -amount
      :subtract(amount) => amount
      :wait_for_zero => 0
    }
  }
}

fn Model.oldest_ready(self) -> Int? {
  for at, request in @waiting {
    if @can_proceed(request, @waiting[..at]) { return at }
  }

  none
}

fn Model.run_cascade(edit self) {
  while @oldest_ready() is some(oldest) {
    request = @waiting.remove(oldest)
    @apply(request)
    @wakeups.push((request.task, true))
  }
}

pub fn Model.try_submit(edit self, request: Request) -> Bool {
  if not @can_proceed(request, @waiting) { return false }
  @apply(request)
  @run_cascade()
  true
}

// Tries the whole amount, and then each smaller one, since a fair set may turn some down.
pub fn Model.take_up_to(
  edit self,
  task: Int,
  set: Int,
  counter: Int,
  limit: Int,
  has_undo: Bool,
) -> Int {
  for amount in reverse 0..=min(limit, @sets[set][counter]) {
    step = Step { counter, action: :subtract(amount), has_undo }
    if @try_submit(Request { task, set, steps: [step] }) { return amount }
  }

  panic("a subtraction of 0 always proceeds")
}

pub fn Model.is_asleep(self, task: Int) -> Bool { @waiting.any(request => request.task == task) }

pub fn Model.cancel_wait(edit self, task: Int) {
  @waiting.retain(request => request.task != task)
  @run_cascade()
}

pub fn Model.kill(edit self, task: Int) {
  @waiting.retain(request => request.task != task)
  @wakeups.retain(((woken, _)) => woken != task)
  for (owner, set, counter), adjustment in @adjustments {
    if owner == task {
      @sets[set][counter] = max(@sets[set][counter] + adjustment, 0)
    }
  }

  @adjustments.retain(((owner, _, _), _) => owner != task)
  @run_cascade()
}

pub fn Model.remove_set(edit self, set: Int) {
  for request in @waiting {
    if request.set == set { @wakeups.push((request.task, false)) }
  }

  @waiting.retain(request => request.set != set)
  @adjustments.retain(((_, of_set, _), _) => of_set != set)
  @sets.swap_remove(set)
}
