// A set's counters, each with a gate for either direction that it can move in.

import ./conditions { Gauge }
import ./id_table { Id }
import ./operations { Amount, Value }
import ./packed { PackedList, PackedOp }
import ./task_table { Chain }
import ./wait_lists { WaitList }

// One change may have to move a whole line to the queues, a task at a time. To keep that short, any
// more than this many movable tasks go to the queues from the start, where equal lists move as one.
const max_movable = 1024

// Where tasks wait for one counter to move one way.
pub data Gate {
  // Tasks that all need the same level here, oldest first, whatever else they need.
  line: Chain = Chain.new(),
  need: u16 = 0,

  // How many of those have several operations, and so might have to move to another counter.
  movable: u16 = 0,

  // Whether the line is among those that a cascade has yet to serve.
  is_candidate: Bool = false,

  // The sleepers that are in no line.
  queues: WaitList = WaitList.new(),
}

pub inline fn Gate.has_waiters(self) -> Bool { (@line.first | @queues.root) != 0 }

pub type CounterSet {
  pub readonly id: Id<CounterSet>,
  pub values: List<Value>,
  gates: List<Gate>,

  // The ticket that was drawn when it was made.
  pub readonly created: Int,
}

pub fn CounterSet.new(id: Id<CounterSet>, starting_values: [Amount], created: Int) -> CounterSet {
  CounterSet {
    id,
    values: starting_values.map(value => Value(value)),
    gates: List.filled(2 * starting_values.size, Gate {}),
    created,
  }
}

pub fn CounterSet.gate(self, gauge: Gauge) -> edit Gate { @gates[gauge.number] }

pub fn CounterSet.wait_list(self, gauge: Gauge) -> edit WaitList { @gate(gauge).queues }

// Whether a line has tasks in it, and this counter no longer holds them back.
pub inline fn CounterSet.is_line_open(self, gauge: Gauge) -> Bool {
  gate = @gate(gauge)
  if gate.line.is_empty() { return false }
  value = @values[gauge.counter()]
  if gauge.is_down() { value == 0 } else { value >= gate.need }
}

// Whether a list that's held back by `op` can wait in the line at that counter.
pub inline fn CounterSet.can_join(self, list: PackedList, op: PackedOp) -> Bool {
  gate = @gate(op.awaited())
  (gate.need == -op.change() or gate.line.is_empty())
    and (list.is_single() or gate.movable < max_movable)
}

pub inline fn CounterSet.can_proceed(self, list: PackedList) -> Bool {
  var can_proceed = true
  list.each((_, op) => if op.is_held_back(@values[op.counter()]) { can_proceed = false })
  can_proceed
}

// Where a list has moved a counter the way that someone is waiting for.
pub type Stirred = nowhere | at(Gauge) | several

// The list has to be able to proceed.
pub inline fn CounterSet.apply(edit self, list: PackedList) -> Stirred {
  var stirred = Stirred.nowhere
  list.each((_, op) => {
    @values[op.counter()] += op.change()
    if @gate(op.moved()).has_waiters() {
      stirred = if stirred is :nowhere { :at(op.moved()) } else { :several }
    }
  })

  stirred
}
