// The operations that a list is made of, and how a list changes a set's counters.

// What a counter holds. It's wider than an Amount so that no list, and no dead task's adjustment,
// ever has to be refused or cut short at the top: an overflow would take 2^64 operations.
pub type Value = i128 where it >= 0

pub type Amount = Int where it >= 0

// One addition, subtraction or wait for zero. A counter is named by its position in its set.
pub type Op {
  pub readonly counter: Int,
  pub readonly change: Int,
  pub readonly needs_zero: Bool = false,
  pub readonly has_undo: Bool = false,
}
  claim if @needs_zero { @change == 0 }

// Adds to a counter. That never has to wait on an ordinary set. On a fair one it waits while it
// would raise the counter above an exact value, such as zero, that an older sleeper needs.
pub fn Op.add(counter: Int, amount: Amount = 1) -> Op {
  claim result.counter == counter and result.change == amount and not result.needs_zero
  claim not result.has_undo

  Op { counter, change: amount }
}

// Subtracts from a counter, once it holds at least that much.
pub fn Op.subtract(counter: Int, amount: Amount = 1) -> Op {
  claim result.counter == counter and result.change == -amount and not result.needs_zero
  claim not result.has_undo

  Op { counter, change: -amount }
}

// Holds the list back until a counter is zero.
pub fn Op.wait_for_zero(counter: Int) -> Op {
  claim result.counter == counter and result.change == 0 and result.needs_zero
  claim not result.has_undo

  Op { counter, change: 0, needs_zero: true }
}

// Returns the same operation, marked to be reversed when its task dies. If the task reverses it
// itself, it should mark that operation too, so that the two cancel out.
pub fn Op.with_undo(self) -> Op {
  claim result.counter == @counter and result.change == @change and result.needs_zero == @needs_zero
  claim result.has_undo

  Op { ..self, has_undo: true }
}

// Puts together an operation that was taken apart. It's no method, so that callers don't see it.
pub fn from_parts(counter: Int, change: Int, needs_zero: Bool, has_undo: Bool) -> Op {
  proved require if needs_zero { change == 0 }

  Op { counter, change, needs_zero, has_undo }
}

// Applies the whole list and returns true, or changes nothing and returns false.
pub fn apply(edit values: [Value], ops: [Op]) -> Bool {
  claim result == can_proceed(old values, ops)
  claim every counter in 0..values.size {
    values[counter] == (old values)[counter] + if result { net_change(ops, counter) } else { 0 }
  }

  for at, op in ops {
    invariant every counter in 0..values.size {
      values[counter] == (old values)[counter] + net_change(ops[..at], counter)
    }

    before = values[op.counter]
    after = before + op.change
    if after < 0 or (op.needs_zero and before != 0) {
      roll_back(edit values, ops[..at])
      return false
    }

    values[op.counter] = after
  }

  true
}

// Going backward revisits the values that the counters had, so none of them dips below zero.
fn roll_back(edit values: [Value], applied: [Op]) {
  claim every counter in 0..values.size {
    values[counter] == (old values)[counter] - net_change(applied, counter)
  }

  for op in reverse applied { values[op.counter] -= op.change }
}

pub spec fn net_change(ops: [Op], counter: Int) -> Int {
  ops.sum(op => if op.counter == counter { op.change } else { 0 })
}

// What a task's death would take back from a counter, for this list.
pub spec fn undone_change(ops: [Op], counter: Int) -> Int {
  ops.sum(op => if op.has_undo and op.counter == counter { op.change } else { 0 })
}

// Whether two operations are the same, but for asking to undo a change of 0.
pub spec fn Op.is_like(self, other: Op) -> Bool {
  @counter == other.counter
    and @change == other.change
    and @needs_zero == other.needs_zero
    and (@has_undo == other.has_undo or @change == 0)
}

// A list of one subtraction.
pub spec fn taking(counter: Int, amount: Amount, has_undo: Bool) -> [Op] {
  [Op { counter, change: -amount, has_undo }]
}

pub spec fn plain(op: Op) -> Op { Op { ..op, has_undo: op.has_undo and op.change != 0 } }

pub spec fn are_alike(a: [Op], b: [Op]) -> Bool {
  a.size == b.size and every at in 0..a.size { a[at].is_like(b[at]) }
}

pub proof fn alike_lists_act_alike(a: [Op], b: [Op], values: [Int]) {
  require are_alike(a, b)
  claim every counter: Int { net_change(a, counter) == net_change(b, counter) }
  claim every counter: Int { undone_change(a, counter) == undone_change(b, counter) }
  claim can_proceed(values, a) == can_proceed(values, b)
  claim are_within(a, values.size) == are_within(b, values.size)

  prove every at in 0..a.size {
    net_change(a[..at], a[at].counter) == net_change(b[..at], a[at].counter)
  }
}

// The harm that `can_proceed` has to rule out: a list that it lets through leaves nothing negative.
pub proof fn nothing_goes_negative(values: [Int], ops: [Op], counter: Int) {
  require can_proceed(values, ops), 0 <= counter < values.size, values[counter] >= 0
  claim values[counter] + net_change(ops, counter) >= 0

  if ops.size > 0 { nothing_goes_negative(values, ops[..ops.size - 1], counter) }
}

// Whether a set with this many counters has all that the list names.
pub spec fn are_within(ops: [Op], counter_count: Int) -> Bool {
  every op in ops { 0 <= op.counter < counter_count }
}

// Whether each operation is possible, given what the ones before it would leave.
pub spec fn can_proceed(values: [Int], ops: [Op]) -> Bool {
  every at, op in ops {
    0 <= op.counter < values.size
      and is_possible(op, values[op.counter] + net_change(ops[..at], op.counter))
  }
}

pub spec fn is_possible(op: Op, value: Int) -> Bool {
  value + op.change >= 0 and (value == 0 or not op.needs_zero)
}
