// A set's counters, each with a gate for either direction that it can move in.

import ./conditions { Gauge }
import ./operations { Amount, Value }
import ./task_table { Chain }
import ./wait_lists { WaitList }

// Where tasks wait for one counter to move one way.
pub data Gate {
  // Tasks that all need the same level here, oldest first, whatever else they need.
  line: Chain = Chain.new(),
  need: i16 = 0,
  is_candidate: Bool = false,

  // The rest.
  queues: WaitList = WaitList.new(),
}

pub type CounterSet {
  pub values: List<Value>,
  gates: List<[Gate; 2]>,

  // The ticket that was drawn when it was made.
  pub readonly created: Int,
}

pub fn CounterSet.new(starting_values: [Amount], created: Int) -> CounterSet {
  CounterSet {
    values: starting_values.map(value => Value(value)),
    gates: List.filled(starting_values.size, [Gate {}; 2]),
    created,
  }
}

pub fn CounterSet.gate(self, gauge: Gauge) -> edit Gate {
  @gates[gauge.counter][Int(gauge.direction)]
}

pub fn CounterSet.wait_list(self, gauge: Gauge) -> edit WaitList { @gate(gauge).queues }

// Whether a line has tasks in it, and this counter no longer holds them back.
pub inline fn CounterSet.is_line_open(self, gauge: Gauge) -> Bool {
  gate = @gate(gauge)
  not gate.line.is_empty() and gauge.level(@values) >= gate.need
}
