// Restates a list as what it needs of each gauge, and what it would take from each. On a fair set,
// those are all that decide whether one list sets another back.

import splitmix
import ./conditions { Gauge }
import ./operations { Op }

// No list is long enough to need this, or to lose it.
pub const no_need = i128.min_value()

type Loss = i128 where it > no_need

// A list needs a gauge to read at least `need`, and would leave it lower by `loss`. Adding to a
// counter is a loss to the gauge for going down, and an exact value is a need of both gauges.
pub data Stake { need: i128 = no_need, loss: Loss = 0 }

// By the gauges' numbers.
pub type Stakes = Map<Int, Stake>

// Returns the level that the gauge has to reach, if older sleepers need it to be `protected`.
pub inline fn Stake.threshold(self, protected: i128) -> i128 {
  if @loss > 0 and protected != no_need { max(@need, protected + @loss) } else { @need }
}

// Leaves out the gauges that a list neither needs nor lowers.
pub fn stakes_of(ops: [Op]) -> Stakes {
  var stakes = Stakes()
  for op in ops {
    edit up = stakes.get_or_insert(Gauge.awaited(op.counter, false).number, Stake {})
    up.loss -= op.change
    if up.loss > 0 { up.need = max(up.need, up.loss) }

    edit down = stakes.get_or_insert(Gauge.awaited(op.counter, true).number, Stake {})
    down.loss += op.change
    if op.needs_zero { down.need = max(down.need, down.loss) }
  }

  stakes.retain((_, stake) => stake.need != no_need or stake.loss > 0)
  stakes
}

// Whether no values could let a list through, since it needs a counter to be below zero, or below
// what it also needs that counter to reach.
pub fn is_hopeless(ops: [Op], stakes: Stakes) -> Bool {
  for op in ops {
    if not op.needs_zero { continue }
    least = stakes.get(Gauge.awaited(op.counter, false).number)?.need else 0
    most = -stakes[Gauge.awaited(op.counter, true).number].need
    if most < max(least, 0) { return true }
  }

  false
}

// Equal stakes have the same fingerprint, whatever their order, and others seldom do.
pub fn fingerprint(stakes: Stakes) -> u64 {
  var sum: u64 = 0
  for gauge, stake in stakes {
    hash = splitmix.mix(splitmix.increment +% u64.wrap(gauge)) +% u64.wrap(stake.need)
    sum = sum +% splitmix.mix(splitmix.mix(hash) +% u64.wrap(stake.loss))
  }

  sum
}
