// What a list needs, and when another sets it back, in the terms that fair sets are defined by.
// Like rules.stet, this is only for proofs.

import ./operations { Op, are_alike, are_within, can_proceed, net_change }

// The least that a counter has to hold, so that no part of a list takes it below zero.
pub spec fn least_needed(ops: [Op], counter: Int) -> Int {
  claim result >= 0 and result >= -net_change(ops, counter)

  if ops.is_empty() { return 0 }
  max(least_needed(ops[..ops.size - 1], counter), -net_change(ops, counter))
}

// The value that a counter has to hold for a list's wait to find a zero. If several waits disagree,
// it's the lowest, and the list is hopeless.
pub spec fn exactly_needed(ops: [Op], counter: Int) -> Int? {
  claim if result is some(exact) { exact <= least_needed(ops, counter) }
  claim (result is not none) == any op in ops { op.needs_zero and op.counter == counter }

  op = ops.last() else return none
  earlier = exactly_needed(ops[..ops.size - 1], counter)
  if not op.needs_zero or op.counter != counter { return earlier }
  exact = -net_change(ops, counter)
  min(earlier else exact, exact)
}

pub spec fn is_below_need(ops: [Op], counter: Int, value: Int) -> Bool {
  value < least_needed(ops, counter)
}

pub spec fn is_above_need(ops: [Op], counter: Int, value: Int) -> Bool {
  exactly_needed(ops, counter) is some(exact) and value > exact
}

// Whether even the least that a list needs of some counter is too much for it.
pub spec fn is_hopeless(ops: [Op]) -> Bool {
  opaque
  any op in ops {
    is_above_need(ops, op.counter, least_needed(ops, op.counter))
  }
}

// Whether a list would lower a counter and leave it below what a sleeper needs, or raise one and
// leave it above the exact value that the sleeper needs.
pub spec fn sets_back(values: [Int], ops: [Op], sleeper: [Op]) -> Bool {
  opaque
  any counter in 0..values.size {
    is_setback(sleeper, counter, values[counter], values[counter] + net_change(ops, counter))
  }
}

pub spec fn is_setback(sleeper: [Op], counter: Int, was: Int, now: Int) -> Bool {
  (now < was and is_below_need(sleeper, counter, now))
    or (now > was and is_above_need(sleeper, counter, now))
}

// Whether a change leaves each of a list's needs met if it was, and otherwise no further off.
pub spec fn is_no_worse_for(ops: [Op], was: [Int], now: [Int]) -> Bool {
  now.size == was.size and every counter in 0..was.size {
    now[counter] >= min(was[counter], least_needed(ops, counter))
      and if exactly_needed(ops, counter) is some(exact) {
        now[counter] <= max(was[counter], exact)
      }
  }
}

// The needs are just what it takes for a list's operations to go through in order.
pub proof fn needs_are_exact(values: [Int], ops: [Op]) {
  require are_within(ops, values.size), every value in values { value >= 0 }
  claim can_proceed(values, ops) == every counter in 0..values.size {
    not is_below_need(ops, counter, values[counter])
      and not is_above_need(ops, counter, values[counter])
  }

  if ops.last() is some(op) {
    earlier = ops[..ops.size - 1]
    needs_are_exact(values, earlier)
  }
}

// A list is hopeless just if no values would let it through.
pub proof fn hopeless_lists_never_proceed(values: [Int], ops: [Op]) {
  spec least = range_list(0, values.size).map(counter => least_needed(ops, counter))

  require are_within(ops, values.size), every value in values { value >= 0 }

  claim if is_hopeless(ops) { not can_proceed(values, ops) } else { can_proceed(least, ops) }

  needs_are_exact(values, ops)
}

pub proof fn alike_lists_need_alike(a: [Op], b: [Op]) {
  require are_alike(a, b)
  claim every counter: Int {
    least_needed(a, counter) == least_needed(b, counter)
      and exactly_needed(a, counter) == exactly_needed(b, counter)
  }

  operations.alike_lists_act_alike(a, b, [])
  if a.size > 0 { alike_lists_need_alike(a[..a.size - 1], b[..b.size - 1]) }
}
