// Restates a list as bounds on the counters' present values, so that a sleeper in a queue can wait
// at one counter for one number.
//
// fair/stakes.stet does a like job for fair sets, where what a list would change counts too. Here
// that's left out, so that lists share a queue whatever they add. These are also kept in a sorted
// list in reused buffers, where stakes take a new Map for each list.

part proofs/conditions

import splitmix
import ../gauges { Gauge, level_of }
import ../operations { Op, Value, are_within, can_proceed, net_change }

pub data Condition { gauge: Gauge, need: i128 }

pub fn Condition.is_met(self, values: [Value]) -> Bool {
  claim result == @bound().is_met(values)

  @gauge.level(values) >= @need
}

// Works out lists' conditions in buffers that it reuses.
pub type Translator {
  pub readonly conditions: List<Condition> = [],

  // For each counter, what the operations so far have added. It's all zeros between calls.
  offsets: List<i128> = [],
}
  claim every offset in @offsets { offset == 0 }

pub fn Translator.new() -> Translator { Translator {} }

// Sets `conditions` to bounds that are all met exactly when the list can proceed. Lists that need
// the same things get the same conditions, however they're ordered or split.
pub fn Translator.translate(edit self, ops: [Op], counter_count: Size) {
  claim stand_for(@conditions, ops)

  @conditions.clear()
  @offsets.grow_to(counter_count, 0)
  for at, op in ops {
    invariant every counter, offset in @offsets { offset == net_change(ops[..at], counter) }

    counter = op.counter
    @offsets[counter] += op.change
    offset = @offsets[counter]

    // A wait for zero needs no lower bound, since the subtractions before it have given one.
    if op.needs_zero {
      @conditions.push(Condition { gauge: Gauge.awaited(counter, true), need: offset })
    } else if op.change < 0 and offset < 0 {
      @conditions.push(Condition { gauge: Gauge.awaited(counter, false), need: -offset })
    }
  }

  for at, op in ops {
    invariant every counter, offset in @offsets {
      offset == 0 or any later in at..ops.size { ops[later].counter == counter }
    }

    @offsets[op.counter] = 0
  }

  keep_strictest(edit @conditions)
}

// Leaves one condition for each gauge, in the gauges' order.
fn keep_strictest(edit conditions: List<Condition>) {
  claim are_strictest_of(conditions, old conditions)

  conditions.sort_with(comes_before)
  proof first_of_each_is_strictest(conditions)
  conditions.dedup_by(condition => condition.gauge)
}

fn comes_before(a: Condition, b: Condition) -> Bool {
  a.gauge.number < b.gauge.number or (a.gauge == b.gauge and a.need > b.need)
}

// Equal lists of conditions have the same fingerprint, and others seldom do.
pub fn fingerprint(conditions: [Condition]) -> u64 {
  var hash = splitmix.increment
  for condition in conditions {
    hash = splitmix.mix(
      hash +% u64.wrap(condition.gauge.number) *% splitmix.increment +% u64.wrap(condition.need)
    )
  }

  hash
}
