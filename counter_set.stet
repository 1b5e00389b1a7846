// A set's counters, each with a gate for either direction that it can move in.

import ./gauges { Gauge, level_of }
import ./id_table { Id }
import ./operations { Amount, Op, Value, net_change }
import ./ordinary/queue_trees { QueueTree }
import ./packed { PackedList, PackedOp }
import ./rules
import ./task_table { Chain }
import ./undo

// One change may have to move a whole line to the queues, a task at a time. To keep that short, any
// more than this many movable tasks go to the queues from the start, where equal lists move as one.
const max_movable = 1024

// A line whose tasks need different amounts has to be searched, so it's kept to this many.
pub const max_mixed = 64

// No packed amount is this large.
const mixed_bit: u16 = 1 << 15

// Names one gate of one set, for proofs. It's only ever stored in proof-only fields.
pub data GateId { set: Id<CounterSet>, gauge: Int }

// How far a gate's gauge has risen.
pub spec data Level { value: Int }

pub spec fn Level.of(values: [Int], gate: GateId) -> Level {
  Level { value: level_of(values, gate.gauge) }
}

// Where tasks wait for one counter to move one way. A fair set's gates stay empty.
pub data Gate {
  // Tasks that this counter holds back, oldest first, whatever else they need.
  line: Chain,

  // The amount that they all take from it. With `mixed_bit`, they take that much or more.
  need: u16 = 0,

  // How many of those tasks have several operations, and so might have to move to another counter.
  movable: u16 = 0,

  // The queues of the sleepers that are in no line.
  queues: QueueTree,
}

fn Gate.new(id: GateId) -> Gate {
  Gate { line: Chain.new(:line(id)), queues: QueueTree.new(id) }
}

pub inline fn Gate.has_waiters(self) -> Bool { (@line.first | @queues.root) != 0 }

pub inline fn Gate.has_room_for(self, list: PackedList) -> Bool {
  list.is_single() or @movable < max_movable
}

pub inline fn Gate.is_mixed(self) -> Bool {
  claim result == (@need >= mixed_bit)

  (@need & mixed_bit) != 0
}

pub inline fn Gate.least_need(self) -> u16 {
  claim result == @need % (1 << 15)

  @need & ~mixed_bit
}

// Returns what a gate stores for a line whose tasks take this much or more.
pub inline fn mixed_need(least_need: u16) -> u16 {
  claim result == (1 << 15) + least_need % (1 << 15)

  least_need | mixed_bit
}

// Whether a gate that stores this need can have a task in line that takes this much.
pub spec fn admits(need: u16, amount: Int) -> Bool {
  if need >= mixed_bit { amount >= need - mixed_bit } else { amount == need }
}

pub type CounterSet {
  pub readonly id: Id<CounterSet>,
  pub readonly values: List<Value>,
  pub readonly gates: List<Gate>,

  // The ticket that was drawn when it was made.
  pub readonly created: Int,
  pub readonly is_fair: Bool,
}

pub fn CounterSet.new(
  id: Id<CounterSet>,
  starting_values: [Amount],
  created: Int,
  is_fair: Bool = false,
) -> CounterSet {
  claim result.is_new() and result.id == id and result.created == created
  claim result.is_fair == is_fair
  claim result.values == starting_values

  CounterSet {
    id,
    values: starting_values.map(value => Value(value)),
    gates: List.filled_by(2 * starting_values.size, gauge => Gate.new(GateId { set: id, gauge })),
    created,
    is_fair,
  }
}

pub spec fn CounterSet.gate_id(self, gauge: Gauge) -> GateId {
  GateId { set: @id, gauge: gauge.number }
}

// Whether nobody waits at it.
pub spec fn CounterSet.is_new(self) -> Bool {
  @gates.size == 2 * @values.size
    and every gauge in 0..@gates.size { @gates[gauge] == Gate.new(GateId { set: @id, gauge }) }
}

// Whether the only changes are in the gates' queues.
pub spec fn CounterSet.has_lines_of(self, before: CounterSet) -> Bool {
  @id == before.id
    and @created == before.created
    and @is_fair == before.is_fair
    and @values == before.values
    and @gates.size == before.gates.size
    and every number, gate in @gates {
      gate.line == before.gates[number].line and gate.need == before.gates[number].need
    }
}

pub fn CounterSet.gate(self, gauge: Gauge) -> edit Gate { @gates[gauge.number] }

pub fn CounterSet.queue_tree(self, gauge: Gauge) -> edit QueueTree { @gate(gauge).queues }

// Whether a line has tasks in it that this counter no longer holds back. For a mixed line, true
// only means that it may have.
pub inline fn CounterSet.is_line_open(self, gauge: Gauge) -> Bool {
  gate = @gate(gauge)
  if gate.line.is_empty() { return false }
  value = @values[gauge.counter()]
  if gauge.is_down() { value == 0 } else { value >= gate.least_need() }
}

// Whether a list that's held back by `op` can wait in the line at that counter, and leave
// it unmixed.
pub inline fn CounterSet.can_join(self, list: PackedList, op: PackedOp) -> Bool {
  gate = @gate(op.awaited())
  (gate.need == op.need() or gate.line.is_empty()) and gate.has_room_for(list)
}

pub inline fn CounterSet.can_proceed(self, list: PackedList) -> Bool {
  claim if list.is_whole() { result == operations.can_proceed(@values, list.ops()) }

  proof if list.is_whole() { packed.proceeds_unless_held_back(list, @values) }
  var can_proceed = true
  list.each((_, op) => if op.is_held_back(@values[op.counter()]) { can_proceed = false })
  can_proceed
}

// Where a list has moved a counter the way that someone is waiting for.
pub type Stirred = nowhere | at(Gauge) | several

pub inline fn CounterSet.apply(edit self, list: PackedList) -> Stirred {
  proved require list.is_whole() and operations.can_proceed(@values, list.ops())
  claim @values == rules.after_list(old @values, list.ops())
  claim @has_gates_of(old self)
  claim every gauge: Int {
    if list.moves(gauge) {
      @is_quiet_at(gauge) or result == :several or result == :at(Gauge { number: gauge })
    }
  }

  var stirred = Stirred.nowhere
  list.each((_, op) => {
    @values[op.counter()] += op.change()
    if @gate(op.moved()).has_waiters() {
      stirred = if stirred is :nowhere { :at(op.moved()) } else { :several }
    }
  })

  proof packed.changes_add_up(list)
  prove every counter, value in @values {
    value == (old @values)[counter] + net_change(list.ops(), counter)
  }

  stirred
}

// Applies a list of any length and returns true, or changes nothing and returns false.
pub inline fn CounterSet.try_apply(edit self, ops: [Op]) -> Bool {
  claim result == operations.can_proceed(old @values, ops)
  claim if result { @values == rules.after_list(old @values, ops) } else { @values == old @values }
  claim @has_gates_of(old self)

  operations.apply(edit @values, ops)
}

pub inline fn CounterSet.apply_one(edit self, op: PackedOp) {
  spec list = PackedList.single(op)
  proved require op.is_valid() and operations.can_proceed(@values, list.ops())
  claim @values == rules.after_list(old @values, list.ops())
  claim @has_gates_of(old self)

  @values[op.counter()] += op.change()
}

// Adds a dead task's adjustment to a counter, stopping at zero.
pub inline fn CounterSet.adjust(edit self, counter: Int, adjustment: i128) {
  claim @has_gates_of(old self) and 0 <= counter < @values.size and @values.size == old @values.size
  claim every at, value in @values {
    value == if at == counter { max((old @values)[at] + adjustment, 0) } else { (old @values)[at] }
  }

  @values[counter] = undo.adjusted(@values[counter], adjustment)
}

pub spec fn CounterSet.has_gates_of(self, before: CounterSet) -> Bool {
  identical(self, CounterSet { ..before, values: @values })
}

pub spec fn CounterSet.is_quiet_at(self, gauge: Int) -> Bool {
  0 <= gauge < @gates.size and not @gates[gauge].has_waiters()
}
