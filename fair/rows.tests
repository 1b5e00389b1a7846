import random

fn Row.height(self) -> Int {
  if self is :fork(fork) { 1 + max(fork.older.height(), fork.younger.height()) } else { 0 }
}

fn random_entry(edit rng: random.Rng, ticket: Int) -> Entry {
  need = if rng.below(4) == 0 { no_need } else { i128(rng.below(40) - 10) }
  stake = Stake { need, loss: rng.below(30) - 5 }
  Entry { ticket, slot: 1, stake, is_watching: rng.below(3) > 0 }
}

// Goes through the entries from the oldest, and expects the row to agree at each.
fn expect_same_answers(row: Row, entries: [Entry], level: i128) {
  var protected = no_need, lowest = unreachable, first_met: Entry? = none
  for entry in entries {
    expect row.needed_before(entry.ticket) == protected
    if entry.is_watching {
      lowest = min(lowest, entry.stake.threshold(protected))
      if lowest <= level and first_met is none { first_met = entry }
    }

    protected = max(protected, entry.stake.need)
  }

  expect row.needed_before(Int.max_value()) == protected and row.first_met(level) == first_met

  // A search would still be right if this were too low, but it could visit every entry.
  expect row.lowest_threshold(no_need) == lowest
}

fn expect_same_neighbors(row: Row, entries: [Entry], ticket: Int) {
  expect row.last_before(ticket) == entries.last_where(entry => entry.ticket < ticket)
  expect row.first_after(ticket) == entries.first_where(entry => entry.ticket > ticket)
}

test "a row agrees with a plain list" (seed: u64) {
  var rng = random.new(seed), row = Row.empty, entries = List<Entry>(), latest = 0
  for _ in 0..200 {
    choice = if entries.is_empty() { 0 } else { rng.below(7) }
    if choice < 3 {
      latest += 1 + rng.below(1 << rng.below(12))
      ticket = if choice == 0 { rng.below(latest) } else { latest }
      if entries.any(entry => entry.ticket == ticket) { continue }
      entry = random_entry(edit rng, ticket)
      row.insert(entry)
      entries.insert(entries.count(other => other.ticket < ticket), entry)
    } else if choice < 5 {
      row.remove(entries.remove(rng.below(entries.size)).ticket)
    } else {
      edit entry = entries[rng.below(entries.size)]
      entry.is_watching = not entry.is_watching
      row.set_watching(entry.ticket, entry.is_watching)
    }

    expect_same_answers(row, entries, rng.below(60) - 10)
    expect_same_neighbors(row, entries, (rng.choice(entries)?.ticket else 0) + rng.below(3) - 1)
    expect_same_neighbors(row, entries, Int.max_value())
  }
}

test "a row stays shallow as its entries come and go" {
  var row = Row.empty
  stride = each(1, 7, 1 << 40)
  var tickets = List.filled_by(5000, n => n * stride)
  if each(false, true) { tickets.reverse() }
  for n, ticket in tickets {
    row.insert(Entry { ticket, slot: 1, stake: Stake {}, is_watching: false })
    if n >= 1000 { row.remove(tickets[n - 1000]) }
  }

  expect row.height() <= 12
}
