// What the tests of the package's inner modules share. helpers.tests has what a user could write.

import ../counter_set { CounterSet }
import ../fair/fair_sleepers { FairSleepers }
import ../id_table { Id, IdTable }
import ../operations { Amount, Op }
import ../task_table { Slot }

pub fn small_ops() -> List<Op> {
  [0, 1].flat_map(counter => [
    Op.add(counter, 1),
    Op.add(counter, 2),
    Op.subtract(counter, 1),
    Op.subtract(counter, 2),
    Op.wait_for_zero(counter),
  ])
}

// Returns all 10,000 lists of four small operations. None needs a counter to hold more than 8.
pub fn small_lists() -> List<List<Op>> {
  choices = small_ops()
  List.filled_by(10_000, number => [1, 10, 100, 1000].map(place => choices[number / place % 10]))
}

pub fn any_set_id() -> Id<CounterSet> { IdTable<CounterSet>.new().next_id() }

// Makes a set that's in no facility.
pub fn new_set(values: [Amount]) -> CounterSet { CounterSet.new(any_set_id(), values, created: 0) }

// Applies a list that the counters allow, whomever it sets back, as a death would.
pub fn apply(edit fair: FairSleepers, edit counters: CounterSet, ops: [Op]) {
  expect counters.try_apply(ops)
  fair.notice_list(counters, ops)
}

// Whom a cascade woke, in order, and how many candidates it examined.
pub data Served { woken: List<Slot> = [], looks: Int = 0 }

pub fn serve_all(edit fair: FairSleepers, edit counters: CounterSet) -> Served {
  var served = Served {}
  while fair.has_candidates() {
    served.looks += 1
    slot = fair.examine(counters) else continue
    ops = fair.remove(slot, counters)
    apply(edit fair, edit counters, ops)
    served.woken.push(slot)
  }

  served
}
