// Reads a counter in either direction, so that every wait, on either kind of set, is a wait for
// some number to rise.

import ./operations { Value }

// A reading of a counter that grows as it moves in one direction. Going down it reads the value's
// negative, so "at most 3" becomes "at least -3". Counter n has gauge 2n for going up, and 2n + 1
// for going down.
pub data Gauge { number: Int }

// The gauge that a subtraction or a wait for zero needs to rise.
pub inline fn Gauge.awaited(counter: Int, needs_zero: Bool) -> Gauge {
  Gauge { number: 2 * counter + Int(needs_zero) }
}

// The gauge that a change raises.
pub inline fn Gauge.moved(counter: Int, change: i128) -> Gauge {
  Gauge { number: 2 * counter + Int(change < 0) }
}

pub fn Gauge.counter(self) -> Int { @number >> 1 }

pub fn Gauge.is_down(self) -> Bool { (@number & 1) == 1 }

pub fn Gauge.level(self, values: [Value]) -> i128 {
  claim 0 <= @number < 2 * values.size and result == level_of(values, @number)

  value = values[@counter()]
  if @is_down() { -value } else { value }
}

pub spec fn level_of(values: [Int], gauge: Int) -> Int {
  if not 0 <= gauge < 2 * values.size { return 0 }
  if gauge % 2 == 1 { -values[gauge / 2] } else { values[gauge / 2] }
}
