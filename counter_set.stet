// A set's counters, each with a wait list for either direction that it can move in.

import ./conditions { Gauge }
import ./operations { Amount, Value }
import ./wait_lists { WaitList }

pub type CounterSet {
  pub values: List<Value>,
  wait_lists: List<[WaitList; 2]>,

  // The ticket that was drawn when it was made.
  pub readonly created: Int,
}

pub fn CounterSet.new(starting_values: [Amount], created: Int) -> CounterSet {
  CounterSet {
    values: starting_values.map(value => Value(value)),
    wait_lists: List.filled(starting_values.size, [WaitList.new(); 2]),
    created,
  }
}

pub fn CounterSet.wait_list(self, gauge: Gauge) -> edit WaitList {
  @wait_lists[gauge.counter][Int(gauge.direction)]
}
