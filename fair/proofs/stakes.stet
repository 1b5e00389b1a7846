// Why a list's stakes tell when it can proceed, and whom it would set back.

part of stakes

pub spec fn stake_in(stakes: Stakes, gauge: Int) -> Stake {
  if 0 <= gauge <= Int.max_value() {
    stakes.get(Gauge { number: gauge }) else Stake {}
  } else {
    Stake {}
  }
}

pub spec fn threshold_of(stake: Stake, protected: Int) -> Int {
  if stake.loss > 0 and protected != no_need {
    max(stake.need, protected + stake.loss)
  } else {
    stake.need
  }
}

// A proof's levels have no limit, so they may even be below `no_need`.
pub spec fn reaches(level: Int, need: Int) -> Bool { need == no_need or need <= level }

spec fn need_of(ops: [Op], gauge: Int) -> Int? {
  if gauge % 2 == 1 { return -(try exactly_needed(ops, gauge / 2)) }
  least = least_needed(ops, gauge / 2)
  if least > 0 { least } else { none }
}

spec fn loss_of(ops: [Op], gauge: Int) -> Int {
  if gauge % 2 == 1 { net_change(ops, gauge / 2) } else { -net_change(ops, gauge / 2) }
}

spec fn has_need_of(stake: Stake, ops: [Op], gauge: Int) -> Bool {
  if need_of(ops, gauge) is some(need) {
    stake.need == need and need != no_need
  } else {
    stake.need == no_need
  }
}

// Whether these are a list's stakes.
pub spec fn stand_for(stakes: Stakes, ops: [Op]) -> Bool {
  opaque
  (every gauge: Gauge { gauge.number >= 0 or not stakes.has(gauge) }) and every gauge: Int {
    gauge < 0 or is_stake_of(stake_in(stakes, gauge), ops, gauge)
  }
}

spec fn is_stake_of(stake: Stake, ops: [Op], gauge: Int) -> Bool {
  has_need_of(stake, ops, gauge) and max(stake.loss, 0) == max(loss_of(ops, gauge), 0)
}

// Whether these could be a set's counters.
pub spec fn are_values(values: [Int]) -> Bool {
  values.size <= 1 << 56 and every value in values { value >= 0 }
}

proof fn others_are_untouched(ops: [Op], counter_count: Int, counter: Int) {
  require are_within(ops, counter_count), counter >= counter_count
  claim net_change(ops, counter) == 0 and least_needed(ops, counter) == 0
  claim exactly_needed(ops, counter) is none

  if ops.size > 0 {
    others_are_untouched(ops[..ops.size - 1], counter_count, counter)
  }
}

pub proof fn alike_lists_have_the_same_stakes(stakes: Stakes, a: [Op], b: [Op]) {
  require operations.are_alike(a, b)
  claim stand_for(stakes, a) == stand_for(stakes, b)
  claim needs.is_hopeless(a) == needs.is_hopeless(b)

  needs.alike_lists_need_alike(a, b)
  operations.alike_lists_act_alike(a, b, [])
}

pub proof fn needs_tell(stakes: Stakes, ops: [Op], values: [Int]) {
  require stand_for(stakes, ops), are_within(ops, values.size), are_values(values)
  claim can_proceed(values, ops) == every gauge: Int {
    reaches(level_of(values, gauge), stake_in(stakes, gauge).need)
  }

  needs.needs_are_exact(values, ops)
  if can_proceed(values, ops) {
    prove every gauge: Int {
      reaches(level_of(values, gauge), stake_in(stakes, gauge).need)
    } by {
      if gauge / 2 >= values.size { others_are_untouched(ops, values.size, gauge / 2) }
    }
  } else {
    prove every counter in 0..values.size {
      if needs.is_below_need(ops, counter, values[counter]) {
        not reaches(level_of(values, 2 * counter), stake_in(stakes, 2 * counter).need)
      }
    }

    prove every counter in 0..values.size {
      if needs.is_above_need(ops, counter, values[counter]) {
        not reaches(level_of(values, 2 * counter + 1), stake_in(stakes, 2 * counter + 1).need)
      }
    }
  }
}

// Whether one list's loss would leave a gauge below another's need.
pub spec fn hurts(mine: Stake, need: Int, level: Int) -> Bool {
  mine.loss > 0 and not reaches(level - mine.loss, need)
}

pub proof fn losses_tell(mine: Stakes, ops: [Op], theirs: Stakes, sleeper: [Op], values: [Int]) {
  require stand_for(mine, ops), stand_for(theirs, sleeper)
  require can_proceed(values, ops), are_values(values)
  claim needs.sets_back(values, ops, sleeper) == any gauge: Int {
    hurts(stake_in(mine, gauge), stake_in(theirs, gauge).need, level_of(values, gauge))
  }

  prove every counter in 0..values.size {
    (up, down) = (2 * counter, 2 * counter + 1)
    needs.is_setback(sleeper, counter, values[counter], values[counter] + net_change(ops, counter))
      == (hurts(stake_in(mine, up), stake_in(theirs, up).need, level_of(values, up))
        or hurts(stake_in(mine, down), stake_in(theirs, down).need, level_of(values, down)))
  } by {
    operations.nothing_goes_negative(values, ops, counter)
  }
}
