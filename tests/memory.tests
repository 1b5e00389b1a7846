// The facility's memory has to follow the lists that are waiting, and not those that once were.

import semset { Facility, Op }
import tasks
import ./helpers { sleeper }

// This is room for dozens of copies of the long list, and not for a thousand.
const limits = tasks.Limits { memory: 4 << 20 }
const counter_count = 1000

// Counter 0 is an empty pool, and the others are all 1.
fn starting_values() -> List<semset.Amount> { [0] + List.filled(counter_count - 1, 1) }

test "a long list that keeps timing out, while others go to sleep, is only paid for once" {
  tasks.isolated(limits, () => {
    var facility = Facility.new()
    set = facility.create_set(starting_values())
    supervisor = facility.spawn()
    all_idle = List.filled_by(counter_count, counter => Op.wait_for_zero(counter))
    for n in 1..=1000 {
      expect facility.submit(supervisor, set, all_idle) == :asleep
      expect facility.cancel_wait(supervisor)
      _ = sleeper(edit facility, set, [Op.subtract(0, n)])
    }
  })
}
