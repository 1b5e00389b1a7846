// Puts tasks to sleep, and wakes them in order.
//
// A task with a short list waits in a line, at a counter that holds it back. When that counter lets
// the line through, the list at its head can nearly always proceed, so a wait costs a few links. If
// it can't, the task moves to the queues of sleepers.stet, which cost more but suit any list.

import ./conditions { Direction, Gauge }
import ./counter_set { CounterSet }
import ./id_table { Id, IdTable }
import ./operations { Op, Value }
import ./packed { PackedList }
import ./sleepers { Sleepers }
import ./task_table { Chain, Slot, State, TaskTable }

// One change may have to move a whole line to the queues, a task at a time. To keep that short, a
// list that could be moved only joins a line that's shorter than this.
const long_line = 1024

// A line that was open, and the ticket of the task that was then at its head.
type OpenLine { ticket: Int, set: Id<CounterSet>, gauge: Gauge }

pub type Waiters {
  pub tasks: TaskTable = TaskTable.new(),
  pub sleepers: Sleepers = Sleepers.new(),

  // The tasks whose waits have ended, until their wakeups are collected.
  pub wakeups: Chain = Chain.new(),

  // Every open line is here, apart from one that's being served. It's empty between cascades.
  open_lines: Heap<OpenLine> = Heap(),

  // Tickets put sleepers, and the making of sets, in order. A lower one is older.
  last_ticket: Int = 0,
}

pub fn Waiters.new() -> Waiters { Waiters {} }

pub fn Waiters.draw_ticket(edit self) -> Int {
  @last_ticket += 1
  @last_ticket
}

// Returns the position of the operation at whose counter a list can wait in line, if there's one.
pub inline fn place_in_line(counters: CounterSet, ops: [Op]) -> Size? {
  if not PackedList.can_hold(ops) { return none }
  at = try ops.find_where(op => is_held_back(op, counters.values[op.counter]))
  op = ops[at]

  // After another operation on its counter, this one wouldn't see the counter's own value.
  if ops[..at].any(earlier => earlier.counter == op.counter) { return none }
  gate = counters.gate(Gauge.awaited(op.counter, op.needs_zero))
  if gate.need != -op.change and not gate.line.is_empty() { return none }
  if ops.size > 1 and gate.line.size >= long_line { return none }
  at
}

inline fn is_held_back(op: Op, value: Value) -> Bool {
  if op.needs_zero { value != 0 } else { value < -op.change }
}

// Puts a task to sleep where `place_in_line` said. The list takes over the task's record, so what
// was there has to have been moved to its undo log.
pub inline fn Waiters.join_line(
  edit self,
  slot: Slot,
  set: Id<CounterSet>,
  edit counters: CounterSet,
  ops: [Op],
  watched: Size,
) {
  ticket = @draw_ticket()
  edit task = @tasks.at(slot)
  task.set_state(:in_line)
  (task.set, task.ticket) = (set.index, ticket)
  task.list.set_waiting(ops, watched)

  op = ops[watched]
  edit gate = counters.gate(Gauge.awaited(op.counter, op.needs_zero))
  gate.need = i16(-op.change)
  @tasks.append(edit gate.line, slot)
}

pub fn Waiters.join_queue(
  edit self,
  slot: Slot,
  set: Id<CounterSet>,
  edit counters: CounterSet,
  ops: [Op],
) {
  ticket = @draw_ticket()
  sleeper = @sleepers.add(slot, set, edit counters, ops, ticket, from_line: none)
  @tasks.at(slot).set_queued(sleeper)
}

// Drops a task's list if it's asleep, and its wakeup if it has one, and leaves it running.
pub fn Waiters.withdraw(edit self, slot: Slot, edit sets: IdTable<CounterSet>) {
  task = copy @tasks.at(slot)
  if task.is_in(:in_line) {
    set = sets.id_at(task.set) else panic("removing a set empties its lines")
    op = task.list.watched()
    @tasks.unlink(edit sets.at(set).gate(Gauge.awaited(op.counter(), op.needs_zero())).line, slot)
    @tasks.at(slot).list = PackedList.new()
  } else if task.is_in(:queued) {
    @sleepers.remove(edit sets.at(@sleepers.set_of(task.sleeper())), task.sleeper())
  } else if not task.is_in(:running) {
    @tasks.unlink(edit @wakeups, slot)
  }

  @tasks.at(slot).set_state(:running)
}

// Wakes all of a removed set's sleepers, oldest first.
pub fn Waiters.wake_all(edit self, take counters: CounterSet) {
  var removed = List<(Int, Slot)>(), emptied = counters
  for counter in 0..emptied.values.size {
    for direction in Direction.all {
      gauge = Gauge { counter, direction }
      @sleepers.remove_all(edit emptied, gauge, edit removed)
      edit line = emptied.gate(gauge).line
      while not line.is_empty() {
        removed.push((@tasks.at(line.first).ticket, line.first))
        @tasks.at(line.first).list = PackedList.new()
        @tasks.unlink_first(edit line)
      }
    }
  }

  removed.sort_by_int(((ticket, _)) => ticket)
  for (_, slot) in removed { @wake(slot, :set_removed) }
}

pub inline fn Waiters.wake(edit self, slot: Slot, state: State) {
  @tasks.at(slot).set_state(state)
  @tasks.append(edit @wakeups, slot)
}

// Has to be called whenever a counter changes.
pub inline fn Waiters.notice_change(
  edit self,
  set: Id<CounterSet>,
  edit counters: CounterSet,
  gauge: Gauge,
) {
  @sleepers.notice_change(counters, gauge)
  if counters.is_line_open(gauge) { @offer_line(set, edit counters, gauge) }
}

fn Waiters.offer_line(edit self, set: Id<CounterSet>, edit counters: CounterSet, gauge: Gauge) {
  edit gate = counters.gate(gauge)
  if gate.is_candidate { return }
  gate.is_candidate = true
  @open_lines.push(OpenLine { ticket: @tasks.at(gate.line.first).ticket, set, gauge }, is_older)
}

pub fn Waiters.has_candidates(self) -> Bool {
  not @open_lines.is_empty() or @sleepers.has_candidates()
}

fn Waiters.oldest_line(self) -> Int { @open_lines.peek()?.ticket else Int.max_value() }

// Serves the lines until a queued sleeper is the oldest that can proceed, and returns that one. The
// caller has to apply its list as `Sleepers.next_ready` says, and call again until there's none.
pub fn Waiters.next_ready(edit self, edit sets: IdTable<CounterSet>) -> sleepers.Ready? {
  loop {
    if @sleepers.next_ready(edit sets, before: @oldest_line()) is some(ready) { return ready }
    OpenLine { set, gauge, .. } = try @open_lines.pop(is_older)
    edit counters = sets.at(set)
    counters.gate(gauge).is_candidate = false
    @serve_line(set, edit counters, gauge)
  }
}

// Lets tasks through from a line's head, until it closes or something older may be able to proceed.
fn Waiters.serve_line(edit self, set: Id<CounterSet>, edit counters: CounterSet, gauge: Gauge) {
  while counters.is_line_open(gauge) {
    slot = counters.gate(gauge).line.first
    if @has_candidates()
        and min(@oldest_line(), @sleepers.oldest_candidate()) < @tasks.at(slot).ticket {
      @offer_line(set, edit counters, gauge)
      return
    }

    @tasks.unlink_first(edit counters.gate(gauge).line)
    (ops, size) = @tasks.at(slot).list.unpacked()
    if not operations.apply(edit counters.values, ops[..size]) {
      @move_to_queue(slot, set, edit counters, gauge)
      continue
    }

    @tasks.at(slot).list.keep_for_undo()
    @wake(slot, :applied)
    for op in ops[..size] {
      @notice_change(set, edit counters, Gauge.moved(op.counter, op.change))
    }
  }
}

// For a task that has left its line, but is held back by another counter. It keeps its age.
fn Waiters.move_to_queue(
  edit self,
  slot: Slot,
  set: Id<CounterSet>,
  edit counters: CounterSet,
  gauge: Gauge,
) {
  edit task = @tasks.at(slot)
  (ops, size) = replace(edit task.list, PackedList.new()).unpacked()
  task.set_queued(
    @sleepers.add(slot, set, edit counters, ops[..size], task.ticket, from_line: gauge)
  )
}

fn is_older(a: OpenLine, b: OpenLine) -> Bool { a.ticket < b.ticket }
