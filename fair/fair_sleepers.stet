// The sleepers of the fair sets, and whose turn is next among them.
//
// A sleeper has an entry in the row of each gauge that it has a stake in, which protects it from
// younger lists. It watches one stake that holds it up, because the gauge is below its own need or
// has too little to spare for the older sleepers. When that stake comes to be met, either the list
// can proceed, or the sleeper moves on to watch another.
//
// This file adds and removes sleepers. examining.stet finds the next to go, and twins.stet keeps a
// crowd from having to move.

part examining, twins
part proofs/fair_sleepers, proofs/twins

import ../counter_set { CounterSet, Level }
import ../dispatch/dispatch
import ../gauges { Gauge, level_of }
import ../id_table { Id }
import ../needs
import ../operations { Amount, Op, Value, are_within, can_proceed, taking }
import ../rules { Request }
import ../task_table { Slot }
import ./row_table { RowId, RowName, RowTable }
import ./rows { Entry, Row }
import ./stakes {
  Stake, Stakes, alike_lists_have_the_same_stakes, are_values, fingerprint, hurts, is_hopeless,
  losses_tell, needs_tell, no_need, reaches, stake_in, stakes_of, stand_for,
}

// It has an entry in its set's roll, in the row of each gauge in `stakes`, and in its `twin_rows`.
type Sleeper {
  set: Id<CounterSet>,
  ticket: Int,
  ops: List<Op>,
  stakes: Stakes,
  twin_rows: List<Int>,

  // A list that no values could let through has no stakes or twins, and watches nothing.
  watched_row: RowName?,

  // Its stakes before the harmless ones were dropped.
  all_stakes: ProofOnly<Stakes>,
}

pub type FairSleepers {
  sleepers: Map<Slot, Sleeper> = Map(),
  rows: RowTable = RowTable.new(),

  // The rows to examine, which is empty between cascades. Whenever a row has a watcher whose stake
  // is met, this has a candidate for that row that's at least as old.
  candidates: Heap<Candidate> = Heap(),
}

pub fn FairSleepers.new() -> FairSleepers {
  claim result.is_valid() and not result.has_candidates()
  claim every slot: Slot { result.view(slot) is none }

  FairSleepers {}
}

// Whether the counters allow a new list, and it sets no sleeper back.
pub fn FairSleepers.lets_through(self, counters: CounterSet, ops: [Op]) -> Bool {
  spec request = Request.of(counters.id, ops)
  proved require @is_valid() and are_within(ops, counters.values.size)
  claim result == @can_go(request, Int.max_value(), counters.values)

  stakes = stakes_of(ops)
  proof {
    alike_lists_have_the_same_stakes(stakes, ops, request.ops)
    stakes_tell(self, request, stakes, Int.max_value(), counters.values)
  }

  @next_unmet(counters, stakes, [], Int.max_value(), start: 0) is none
}

// Returns the most that a new list could subtract from a counter, and set no sleeper back.
pub fn FairSleepers.spare(self, counters: CounterSet, counter: Int) -> Value {
  proved require @is_valid() and 0 <= counter < counters.values.size
  claim result <= counters.values[counter] and @can_spare(counters, counter, result)

  value = counters.values[counter]
  id = RowId { set: counters.id, name: :gauge(Gauge.awaited(counter, false)) }
  needed = @needed_before(id, Int.max_value())
  spare = if needed == no_need { value } else { max(value - needed, 0) }
  proof rows_tell_what_is_spare(self, counters, counter, needed, spare)
  spare
}

// Whether its stake in one row keeps the list with this ticket from proceeding.
inline fn FairSleepers.holds_up(
  self,
  counters: CounterSet,
  name: RowName,
  stake: Stake,
  ticket: Int,
) -> Bool {
  proved require @is_valid()
  claim result == not @allows(counters, name, stake, ticket)

  protected = @needed_before(RowId { set: counters.id, name }, ticket)
  stake.threshold(protected) > name.level(counters.values)
}

inline fn FairSleepers.needed_before(self, id: RowId, ticket: Int) -> i128 {
  proved require @has_valid_parts()

  @rows.get(id)?.needed_before(ticket) else no_need
}

// Returns a row that holds a list up. The search goes round from position `start` in its stakes, so
// that a long list whose stakes are met one by one isn't read from its beginning each time. Its
// twin rows come after the last of those.
fn FairSleepers.next_unmet(
  self,
  counters: CounterSet,
  stakes: Stakes,
  twin_rows: [Int],
  ticket: Int,
  start: Size,
) -> RowName? {
  proved require @is_valid()
  claim if result is some(name) {
    stake_in_row(stakes, twin_rows, name) is some(stake)
      and not @allows(counters, name, stake, ticket)
  } else {
    @allows_each(counters, stakes, ticket)
  }

  for at in start..stakes.size {
    name = RowName.gauge(stakes.key_at(at))
    if @holds_up(counters, name, stakes.value_at(at), ticket) { return name }
  }

  for number in twin_rows {
    if @holds_up(counters, :twins(number), twin_stake, ticket) { return :twins(number) }
  }

  for at in 0..start {
    name = RowName.gauge(stakes.key_at(at))
    if @holds_up(counters, name, stakes.value_at(at), ticket) { return name }
  }

  none
}

// Adds the youngest sleeper, whose list can't proceed now.
pub fn FairSleepers.add(edit self, slot: Slot, counters: CounterSet, ops: [Op], ticket: Int) {
  proved require @is_valid() and @view(slot) is none and are_within(ops, counters.values.size)
  proved require 0 <= ticket < Int.max_value()
  proved require every other: Slot {
    if @view(other) is some(view) { view.ticket < ticket }
  }

  claim @is_valid()
    and @keeps_up_with(old self, counters)
    and identical(@candidates, old @candidates)
  claim @has_changed(old self, slot, SleeperView { request: Request.of(counters.id, ops), ticket })

  var stakes = stakes_of(ops), twin_rows = List<Int>(), watched_row: RowName? = none
  all_stakes: ProofOnly<Stakes> = proof_only(stakes)
  proof alike_lists_have_the_same_stakes(stakes, ops, Request.of(counters.id, ops).ops)
  if is_hopeless(ops, stakes) {
    stakes = Stakes()
  } else {
    @group(counters.id, ticket, edit stakes, edit twin_rows)

    // Its twins are the best row to watch, so the search starts there.
    watched_row = @next_unmet(counters, stakes, twin_rows, ticket, start: stakes.size)
    if watched_row is none { panic("something holds the list up") }
  }

  sleeper = Sleeper { set: counters.id, ticket, ops, stakes, twin_rows, watched_row, all_stakes }
  prove every id: RowId { @row(id).ends_before(ticket) } by { look_in_row(self, id) }
  sleeper.enter_rows(slot, edit @rows)
  @sleepers[slot] = sleeper
  proof {
    one_sleeper_changes(old self, self, slot, counters.id, ticket)
    nothing_is_missed(old self, self, slot, counters, ticket)
  }
}

inline fn Sleeper.enter_rows(self, slot: Slot, edit rows: RowTable) {
  proved require rows.is_valid() and @twin_rows.size <= 1
  proved require every id: RowId { rows.row(id).get(@ticket) is none }
  claim @has_entries_in(slot, rows, old rows)

  for gauge, stake in @stakes {
    invariant rows.is_valid() and every id: RowId {
      if id.set == @set and id.name is :gauge(own) and @stakes.has(own) and not _rest.has(own) {
        rows.row(id).has_changed((old rows).row(id), @ticket, @entry(slot, id))
      } else {
        identical(rows.row(id), (old rows).row(id))
      }
    }

    @enter_row(slot, edit rows, :gauge(gauge), stake)
  }

  if @twin_rows.last() is some(number) { @enter_row(slot, edit rows, :twins(number), twin_stake) }
  @enter_row(slot, edit rows, :roll, Stake {})
}

inline fn Sleeper.enter_row(self, slot: Slot, edit rows: RowTable, name: RowName, stake: Stake) {
  spec id = RowId { set: @set, name }
  proved require rows.is_valid() and rows.row(id).get(@ticket) is none and @stake(name) == stake
  claim rows.has_changed(old rows, id, @ticket, @entry(slot, id))

  entry = Entry { ticket: @ticket, slot, stake, is_watching: name == @watched_row }
  rows.enter(RowId { set: @set, name }, entry)
}

// Removes a sleeper, notices whom it was holding up, and returns its list.
pub fn FairSleepers.remove(edit self, slot: Slot, counters: CounterSet) -> List<Op> {
  proved require @is_valid() and @view(slot)?.request.set == counters.id
  claim @is_valid() and @has_changed(old self, slot, none) and @keeps_up_with(old self, counters)
  claim result == (old self).list_of(slot)

  sleeper = @sleepers.swap_remove(slot) else panic("the task is asleep on a fair set")
  for gauge, _ in sleeper.stakes {
    invariant @has_valid_parts() and @keeps_up_with(old self, counters)
    invariant every id: RowId {
      if id.set == counters.id
          and id.name is :gauge(own)
          and sleeper.stakes.has(own)
          and not _rest.has(own) {
        @row(id).has_changed((old self).row(id), sleeper.ticket, none)
      } else {
        identical(@row(id), (old self).row(id))
      }
    }

    @leave_row(counters, :gauge(gauge), sleeper.ticket)
  }

  spec halfway = self
  for at, number in sleeper.twin_rows {
    invariant @has_valid_parts() and @keeps_up_with(old self, counters)
    invariant every id: RowId {
      if id.set == counters.id and id.name is :twins(own) and sleeper.twin_rows[..at].has(own) {
        @row(id).has_changed((old self).row(id), sleeper.ticket, none)
      } else {
        identical(@row(id), halfway.row(id))
      }
    }

    @leave_row(counters, :twins(number), sleeper.ticket)
  }

  @leave_row(counters, :roll, sleeper.ticket)
  proof {
    tickets_differ(old self, slot)
    own_entries_are_known(old self, slot)
    prove every id: RowId {
      if id.set == counters.id {
        @row(id).has_changed((old self).row(id), sleeper.ticket, none)
      }
    }

    one_sleeper_changes(old self, self, slot, counters.id, sleeper.ticket)
  }

  sleeper.ops
}

// Takes an entry out of its row, and notices whom that lets through.
inline fn FairSleepers.leave_row(edit self, counters: CounterSet, name: RowName, ticket: Int) {
  proved require @has_valid_parts()
  claim @has_valid_parts() and @keeps_up_with(old self, counters)
  claim @rows.has_changed(old @rows, RowId { set: counters.id, name }, ticket, none)

  if @rows.leave(RowId { set: counters.id, name }, ticket) { @notice(counters, name) }
}

pub fn FairSleepers.set_of(self, slot: Slot) -> Id<CounterSet> {
  claim @view(slot)?.request.set == result

  @sleepers[slot].set
}

pub fn FairSleepers.ops_of(self, slot: Slot) -> [Op] {
  claim @view(slot) is some(view) and view.request == Request.of(view.request.set, result)
  claim result == @list_of(slot)

  @sleepers[slot].ops
}

// Returns the ticket and the slot of one of a set's sleepers.
pub fn FairSleepers.any_sleeper(self, set: Id<CounterSet>) -> (Int, Slot)? {
  proved require @is_valid()
  claim if result is some((ticket, slot)) {
    @view(slot) is some(view) and view.request.set == set and view.ticket == ticket
  } else {
    every slot: Slot { @view(slot)?.request.set != set }
  }

  id = RowId { set, name: :roll }
  entry = try @rows.get(id)?.last_before(Int.max_value())
  (entry.ticket, entry.slot)
}
