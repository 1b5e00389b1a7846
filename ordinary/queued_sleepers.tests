import random
import ../tests/fixtures { new_set }

// One change moves every queue that it has made progress for, so each extra queue costs time.
test "lists that take the same counters in different orders share a queue" {
  var sleepers = QueuedSleepers.new(), rng = random.new(1)
  var counters = new_set(List.filled(8, 0))
  var ops = List.filled_by(8, counter => Op.subtract(counter))
  for ticket in 1..=100 {
    rng.shuffle(edit ops)
    id = sleepers.add(Slot(ticket), edit counters, ops, ticket, from_line: none)
    expect sleepers.sleepers.at(id).queue == 1
  }
}
