// The rows of all the fair sets, by what each is for.

import ../counter_set { CounterSet, Level }
import ../gauges { Gauge, level_of }
import ../id_table { Id }
import ../operations { Value }
import ./rows { Entry, Row }

// A set has a row for each gauge that a sleeper has a stake in, a numbered row for each group of
// twins, and a roll that lists all of its sleepers.
pub type RowName = gauge(Gauge) | twins(Int) | roll

pub data RowId { set: Id<CounterSet>, name: RowName }

// Twins come first, then the gauges, and then the roll.
pub fn RowName.is_before(self, other: RowName) -> Bool {
  match (self, other) {
    (:twins(a), :twins(b)) => a < b
    (:gauge(a), :gauge(b)) => a.number < b.number
    (:twins(_), _) | (:gauge(_), :roll) => true
    else => false
  }
}

// What a row's stakes are measured against. A row that's for no gauge always reads 0.
pub inline fn RowName.level(self, values: [Value]) -> i128 {
  claim result == @level_in(values)

  if self is :gauge(gauge) { gauge.level(values) } else { 0 }
}

pub spec fn RowName.level_in(self, values: [Int]) -> Int {
  if self is :gauge(gauge) { level_of(values, gauge.number) } else { 0 }
}

pub spec fn RowId.level(self, values: [Int]) -> Level { Level { value: @name.level_in(values) } }

// Each kind has its own map, since a whole RowId is too long to hash quickly. A row is removed once
// it's empty.
pub type RowTable {
  gauges: Map<(Id<CounterSet>, Gauge), Row> = Map(),
  twins: Map<(Id<CounterSet>, Int), Row> = Map(),
  rolls: Map<Id<CounterSet>, Row> = Map(),
}

pub fn RowTable.new() -> RowTable {
  claim every id: RowId { result.row(id) is :empty }

  RowTable {}
}

pub fn RowTable.is_empty(self) -> Bool {
  @gauges.is_empty() and @twins.is_empty() and @rolls.is_empty()
}

pub inline fn RowTable.get(self, id: RowId) -> edit Row? {
  match id.name {
    :gauge(gauge) => @gauges.get((id.set, gauge))
    :twins(number) => @twins.get((id.set, number))
    :roll => @rolls.get(id.set)
  }
}

pub inline fn RowTable.enter(edit self, id: RowId, entry: Entry) {
  proved require @is_valid() and @row(id).get(entry.ticket) is none
  claim @has_changed(old self, id, entry.ticket, entry)

  match id.name {
    :gauge(gauge) => @gauges.get_or_insert((id.set, gauge), :empty).insert(entry)
    :twins(number) => @twins.get_or_insert((id.set, number), :empty).insert(entry)
    :roll => @rolls.get_or_insert(id.set, :empty).insert(entry)
  }
}

// Removes the entry with a ticket, and returns whether its row has any others.
pub inline fn RowTable.leave(edit self, id: RowId, ticket: Int) -> Bool {
  proved require @is_valid()
  claim @has_changed(old self, id, ticket, none) and (result or @row(id) is :empty)

  edit row = @get(id) else panic("a sleeper's rows are there")
  row.remove(ticket)
  if row is not :empty { return true }
  match id.name {
    :gauge(gauge) => @gauges.swap_remove((id.set, gauge))
    :twins(number) => @twins.swap_remove((id.set, number))
    :roll => @rolls.swap_remove(id.set)
  }

  false
}

pub inline fn RowTable.set_watching(edit self, id: RowId, ticket: Int, is_watching: Bool) {
  spec entry = (old self).row(id).get(ticket)
  proved require @is_valid()
  claim @has_changed(old self, id, ticket, entry.map(was => Entry { ..was, is_watching }))

  edit row = @get(id) else panic("a sleeper's rows are there")
  row.set_watching(ticket, is_watching)
}

pub spec fn RowTable.row(self, id: RowId) -> Row { @get(id) else :empty }

pub spec fn RowTable.is_valid(self) -> Bool {
  every id: RowId { @row(id).is_valid() }
}

// Whether the only change is to the entry with one ticket, in one row.
pub spec fn RowTable.has_changed(
  self,
  before: RowTable,
  changed: RowId,
  ticket: Int,
  entry: Entry?,
) -> Bool {
  @is_valid()
    and @row(changed).has_changed(before.row(changed), ticket, entry)
    and every id: RowId { id == changed or identical(@row(id), before.row(id)) }
}
