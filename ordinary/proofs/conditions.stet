// Why a list's conditions are met exactly when it can proceed.

part of conditions

pub spec data Bound { gauge: Int, need: Int }

pub spec fn Condition.bound(self) -> Bound { Bound { gauge: @gauge.number, need: @need } }

pub spec fn Bound.is_met(self, values: [Int]) -> Bool {
  0 <= @gauge < 2 * values.size and level_of(values, @gauge) >= @need
}

pub spec fn bounds_of(ops: [Op]) -> [Bound] {
  op = ops.last() else return []
  earlier = bounds_of(ops[..ops.size - 1])
  offset = net_change(ops, op.counter)
  if op.needs_zero {
    return earlier + [Bound { gauge: 2 * op.counter + 1, need: offset }]
  }

  if op.change < 0 and offset < 0 {
    earlier + [Bound { gauge: 2 * op.counter, need: -offset }]
  } else {
    earlier
  }
}

pub spec fn stand_for(conditions: [Condition], ops: [Op]) -> Bool {
  opaque
  (every condition in conditions { bounds_of(ops).has(condition.bound()) })
    and every bound in bounds_of(ops) { imply(conditions, bound) }
}

spec fn imply(conditions: [Condition], bound: Bound) -> Bool {
  any condition in conditions {
    condition.gauge.number == bound.gauge and condition.need >= bound.need
  }
}

spec fn are_strictest_of(kept: [Condition], all: [Condition]) -> Bool {
  (every condition in kept { all.has(condition) })
    and every condition in all { imply(kept, condition.bound()) }
}

proof fn first_of_each_is_strictest(conditions: [Condition]) {
  spec kept = conditions.deduped_by(condition => condition.gauge)

  require conditions.sorted(comes_before)

  claim are_strictest_of(kept, conditions)

  if conditions.size > 0 {
    first_of_each_is_strictest(conditions[..conditions.size - 1])
  }
}

pub proof fn met_exactly_when_possible(ops: [Op], values: [Int]) {
  require are_within(ops, values.size), every value in values { value >= 0 }
  claim can_proceed(values, ops) == every bound in bounds_of(ops) { bound.is_met(values) }

  if ops.last() is some(op) {
    earlier = ops[..ops.size - 1]
    met_exactly_when_possible(earlier, values)
    if can_proceed(values, earlier) {
      operations.nothing_goes_negative(values, earlier, op.counter)
    }
  }
}

pub proof fn conditions_tell(conditions: [Condition], ops: [Op], values: [Int]) {
  require stand_for(conditions, ops), every value in values { value >= 0 }
  claim if are_within(ops, values.size) {
    can_proceed(values, ops) == every condition in conditions { condition.bound().is_met(values) }
  }

  if are_within(ops, values.size) { met_exactly_when_possible(ops, values) }
}

pub proof fn gauges_are_within(conditions: [Condition], ops: [Op], counter_count: Int) {
  require stand_for(conditions, ops)
  claim if are_within(ops, counter_count) {
    every condition in conditions { 0 <= condition.gauge.number < 2 * counter_count }
  }
}
