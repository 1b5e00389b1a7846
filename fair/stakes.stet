// Restates a list as what it needs of each gauge, and what it would take from each. On a fair set,
// those are all that decide whether one list sets another back.
//
// ordinary/conditions.stet only works out the needs, which is enough for an ordinary set and
// allocates nothing. Stakes are in a Map, since they're looked up and dropped one at a time. That
// has no fixed order, so they need their own fingerprint too.

part proofs/stakes

import splitmix
import ../gauges { Gauge, level_of }
import ../needs { exactly_needed, least_needed }
import ../operations { Op, are_within, can_proceed, net_change }

pub const no_need = i128.min_value()

// No list is long enough to reach either end, so those are kept to stand for nothing.
type Loss = i128 where no_need < it < i128.max_value()

// A list needs a gauge to read at least `need`, and would leave it lower by `loss`. Adding to a
// counter is a loss to the gauge for going down, and an exact value is a need of both gauges.
pub data Stake { need: i128 = no_need, loss: Loss = 0 }

pub type Stakes = Map<Gauge, Stake>

// Returns the level that the gauge has to reach, if older sleepers need it to be `protected`.
pub inline fn Stake.threshold(self, protected: i128) -> i128 {
  claim result == threshold_of(self, protected)

  if @loss > 0 and protected != no_need { max(@need, protected + @loss) } else { @need }
}

// Leaves out the gauges that a list neither needs nor lowers.
pub fn stakes_of(ops: [Op]) -> Stakes {
  proved require every op in ops { op.counter >= 0 }
  claim stand_for(result, ops)

  var stakes = Stakes()
  for at, op in ops {
    invariant every gauge: Gauge { gauge.number >= 0 or not stakes.has(gauge) }
    invariant every gauge: Int {
      stake = stake_in(stakes, gauge)
      gauge < 0
        or (has_need_of(stake, ops[..at], gauge) and stake.loss == loss_of(ops[..at], gauge))
    }

    edit up = stakes.get_or_insert(Gauge.awaited(op.counter, false), Stake {})
    up.loss -= op.change
    if up.loss > 0 { up.need = max(up.need, up.loss) }

    edit down = stakes.get_or_insert(Gauge.awaited(op.counter, true), Stake {})
    down.loss += op.change
    if op.needs_zero { down.need = max(down.need, down.loss) }
  }

  stakes.retain((_, stake) => stake.need != no_need or stake.loss > 0)
  stakes
}

// Whether no values could let a list through, since it needs a counter to be below zero, or below
// what it also needs that counter to reach.
pub fn is_hopeless(ops: [Op], stakes: Stakes) -> Bool {
  proved require stand_for(stakes, ops) and every op in ops { op.counter >= 0 }
  claim result == needs.is_hopeless(ops)

  for at, op in ops {
    invariant every earlier in ops[..at] {
      not earlier.needs_zero
        or not needs.is_above_need(ops, earlier.counter, least_needed(ops, earlier.counter))
    }

    if not op.needs_zero { continue }
    least = stakes.get(Gauge.awaited(op.counter, false))?.need else 0
    most = -stakes[Gauge.awaited(op.counter, true)].need
    if most < max(least, 0) { return true }
  }

  false
}

// Equal stakes have the same fingerprint, whatever their order, and others seldom do.
pub fn fingerprint(stakes: Stakes) -> u64 {
  var sum: u64 = 0
  for gauge, stake in stakes {
    hash = splitmix.mix(splitmix.increment +% u64.wrap(gauge.number)) +% folded(stake.need)
    sum = sum +% splitmix.mix(splitmix.mix(hash) +% folded(stake.loss))
  }

  sum
}

// The high half counts too, since it's all that tells `no_need` from a need of 0.
fn folded(number: i128) -> u64 {
  u64.wrap(number) +% u64.wrap(number >> 64) *% splitmix.increment
}
