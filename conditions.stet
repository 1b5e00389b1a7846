// Restates a list as bounds on the counters' present values, so that a sleeper can wait at one
// counter for one number.

import splitmix
import ./operations { Op, Value }

// Which way a sleeper needs a counter to move.
pub type Direction = up | down

// A reading of a counter that grows as it moves in one direction. Going down it reads the value's
// negative, so "at most 3" becomes "at least -3", and one kind of wait list serves both.
pub data Gauge { counter: Int, direction: Direction }

// The gauge that a subtraction or a wait for zero needs to rise.
pub fn Gauge.awaited(counter: Int, needs_zero: Bool) -> Gauge {
  Gauge { counter, direction: if needs_zero { :down } else { :up } }
}

// The gauge that a change raises.
pub fn Gauge.moved(counter: Int, change: i128) -> Gauge {
  Gauge { counter, direction: if change > 0 { :up } else { :down } }
}

// Each of a set's gauges has its own number.
pub fn Gauge.number(self) -> u64 { u64.wrap(@counter) *% 2 +% u64(Int(@direction)) }

pub fn Gauge.level(self, values: [Value]) -> i128 {
  match @direction {
    :up => values[@counter]
    :down => -values[@counter]
  }
}

pub data Condition { gauge: Gauge, need: i128 }

pub fn Condition.is_met(self, values: [Value]) -> Bool { @gauge.level(values) >= @need }

// Works out lists' conditions in buffers that it reuses.
pub type Translator {
  pub readonly conditions: List<Condition> = [],

  // For each counter, what the operations so far have added. It's all zeros between calls.
  offsets: List<i128> = [],
}

pub fn Translator.new() -> Translator { Translator {} }

// Sets `conditions` to bounds that are all met exactly when the list can proceed.
pub fn Translator.translate(edit self, ops: [Op], counter_count: Size) {
  @conditions.clear()
  @offsets.grow_to(counter_count, 0)
  for op in ops {
    counter = op.counter
    @offsets[counter] += op.change
    offset = @offsets[counter]

    // A wait for zero needs no lower bound, since the subtractions before it have given one.
    if op.needs_zero {
      @conditions.push(Condition { gauge: Gauge { counter, direction: :down }, need: offset })
    } else if op.change < 0 {
      @conditions.push(Condition { gauge: Gauge { counter, direction: :up }, need: -offset })
    }
  }

  for op in ops { @offsets[op.counter] = 0 }
}

// Equal lists of conditions have the same fingerprint, and others seldom do.
pub fn fingerprint(conditions: [Condition]) -> u64 {
  var hash = splitmix.increment
  for condition in conditions {
    hash = splitmix.mix(
      hash +% condition.gauge.number() *% splitmix.increment +% u64.wrap(condition.need)
    )
  }

  hash
}
