import random
import splitmix
import ../tests/fixtures { apply, new_set, serve_all }

fn Sleeper.watches_a_gauge(self) -> Bool { @watched_row is some(:gauge(_)) }

test "a new list only gets what the sleepers can spare" {
  var fair = FairSleepers.new()
  counters = new_set([4, 0])
  fair.add(1, counters, [Op.subtract(0, 2), Op.subtract(1)], ticket: 1)
  fair.add(2, counters, [Op.subtract(0, 4), Op.add(1), Op.wait_for_zero(1)], ticket: 2)

  expect fair.lets_through(counters, [Op.subtract(0, 2), Op.add(1, 9)])
  expect not fair.lets_through(counters, [Op.subtract(0, 3)])
  expect not fair.lets_through(counters, [Op.subtract(0, 5), Op.add(0, 5)])
}

test "a counter can spare what's over the most that any one sleeper needs" {
  var fair = FairSleepers.new()
  counters = new_set([10, 1, 7])
  fair.add(1, counters, [Op.subtract(0, 2), Op.subtract(1, 2)], ticket: 1)
  fair.add(2, counters, [Op.subtract(0, 4), Op.subtract(1), Op.add(2)], ticket: 2)
  fair.add(3, counters, [Op.subtract(0, 9), Op.add(2), Op.wait_for_zero(2)], ticket: 3)
  expect [0, 1, 2].map(counter => fair.spare(counters, counter)) == [6, 0, 7]

  _ = fair.remove(2, counters)
  expect fair.spare(counters, 0) == 8
}

test "those that a sleeper held up go in order when it leaves, and nothing is left behind" {
  var fair = FairSleepers.new(), counters = new_set([2, 1])
  fair.add(1, counters, [Op.subtract(0, 3)], ticket: 1)
  fair.add(2, counters, [Op.subtract(1), Op.subtract(0)], ticket: 2)
  fair.add(3, counters, [Op.subtract(0), Op.subtract(1)], ticket: 3)
  fair.add(4, counters, [Op.add(1), Op.wait_for_zero(1)], ticket: 4)
  expect not fair.has_candidates()

  _ = fair.remove(1, counters)
  expect serve_all(edit fair, edit counters).woken == [2] and counters.values == [1, 0]
  while fair.any_sleeper(counters.id) is some((_, slot)) { _ = fair.remove(slot, counters) }
  expect fair.sleepers.is_empty() and fair.rows.is_empty()
}

// One change moves every sleeper that watches a stake that it has met.
test "of the lists that take the same counters in any order, only the oldest watches one" {
  has_additions = each(false, true)
  var fair = FairSleepers.new(), rng = random.new(1)
  counters = new_set(List.filled(9, 0))
  var ops = List.filled_by(8, counter => Op.subtract(counter))
  for ticket in 1..=100 {
    rng.shuffle(edit ops)
    additions = List.filled(Int(has_additions), Op.add(8, ticket))
    fair.add(Slot(ticket), counters, ops + additions, ticket)
    expect fair.sleepers[Slot(ticket)].watches_a_gauge() == (ticket == 1)
  }
}

test "those that would share a room are twins, behind one that wants it empty" {
  var fair = FairSleepers.new()
  counters = new_set([0, 0, 0])
  parts = [Op.subtract(0), Op.subtract(1)]
  fair.add(1, counters, parts + [Op.wait_for_zero(2), Op.add(2)], ticket: 1)
  for ticket in 2..=100 {
    fair.add(Slot(ticket), counters, parts + [Op.add(2)], ticket)
    expect fair.sleepers[Slot(ticket)].watches_a_gauge() == (ticket == 2)
  }
}

// Gives a counter enough for two tasks and takes it away again, as its giver's death would.
fn FairSleepers.tease(edit self, edit counters: CounterSet, counter: Int) {
  apply(edit self, edit counters, [Op.add(counter, 2)])
  expect serve_all(edit self, edit counters).woken == []
    and counters.try_apply([Op.subtract(counter, 2)])
}

test "those that outlast a supervisor join their twins of any age, and leave nothing behind" {
  var fair = FairSleepers.new(), counters = new_set([0, 0, 1])
  parts = [Op.subtract(0), Op.subtract(1)]
  fair.add(1, counters, parts, ticket: 1)
  fair.add(2, counters, [Op.wait_for_zero(2)], ticket: 2)
  fair.add(3, counters, parts + [Op.add(2, 3)], ticket: 3)
  fair.add(4, counters, parts + [Op.add(2, 4)], ticket: 4)
  fair.add(5, counters, parts, ticket: 5)
  _ = fair.remove(2, counters)
  for turn in 0..4 { fair.tease(edit counters, turn % 2) }
  expect fair.sleepers.all((slot, sleeper) => sleeper.watches_a_gauge() == (slot == 1))

  apply(edit fair, edit counters, [Op.add(0, 4), Op.add(1, 4)])
  expect serve_all(edit fair, edit counters).woken == [1, 3, 4, 5] and counters.values == [0, 0, 8]
  expect fair.sleepers.is_empty() and fair.rows.is_empty()
}

test "lists whose fingerprints collide aren't taken for twins, and still find their own" {
  var fair = FairSleepers.new()
  counters = new_set([0, 0])
  small = [Op.subtract(0), Op.subtract(1)]
  balance = Op.subtract(0, Int(0 -% splitmix.increment))
  huge = List.filled(4, Op.subtract(0, 1 << 62)) + [balance] + small
  expect fingerprint(stakes_of(huge)) == fingerprint(stakes_of(small))

  lists: [[Op]] = [huge, small]
  first = each(0, 1)
  for ticket in 1..=10 {
    fair.add(Slot(ticket), counters, lists[(first + ticket) % 2], ticket)
    expect fair.sleepers[Slot(ticket)].watches_a_gauge() == (ticket <= 2)
  }

  expect not fair.sleepers[2].twin_rows.any(number => fair.sleepers[1].twin_rows.has(number))
}
