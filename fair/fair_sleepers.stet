// The sleepers of the fair sets, and whose turn is next among them.
//
// A sleeper has an entry in the row of each gauge that it has a stake in, which protects it from
// younger lists. It watches one stake that holds it up, because the gauge is below its own need or
// has too little to spare for the older sleepers. When that stake comes to be met, either the list
// can proceed, or the sleeper moves on to watch another.

part examining, twins
part proofs/fair_sleepers, proofs/twins

import ../counter_set { CounterSet, GateId, Level }
import ../gauges { Gauge, level_of }
import ../id_table { Id }
import ../needs
import ../operations { Amount, Op, Value, are_within, can_proceed, taking }
import ./rows { Entry, Row }
import ../rules { Request }
import ./stakes {
  Stake, Stakes, alike_lists_have_the_same_stakes, are_values, fingerprint, hurts, is_hopeless,
  losses_tell, needs_tell, no_need, reaches, stake_in, stakes_of, stand_for,
}
import ../task_table { Slot }
import ../dispatch/dispatch

// A gauge with a negative number belongs to no counter, and always reads 0. All of a set's sleepers
// have a stake in this one, so its row lists them. A hopeless list needs it to read 1, and has no
// other stake.
const roll = -1

// Twins have this stake in a gauge of their own, below the roll. It's only met for the oldest.
const twin_stake = Stake { need: 0, loss: 1 }

type Sleeper {
  set: Id<CounterSet>,
  ticket: Int,
  ops: List<Op>,
  stakes: Stakes,

  // The number of the gauge that it watches.
  watched: Int,

  // Its stakes before the harmless ones were dropped.
  all_stakes: ProofOnly<Stakes>,
}

// A row that had a watcher with this ticket whose stake was met.
type Candidate { ticket: dispatch.Ticket, gate: GateId }

pub type FairSleepers {
  sleepers: Map<Slot, Sleeper> = Map(),

  // A row is removed once it's empty.
  rows: Map<GateId, Row> = Map(),

  // The rows to examine, which is empty between cascades. Whenever a row has a watcher whose stake
  // is met, this has a candidate for that row that's at least as old.
  candidates: Heap<Candidate> = Heap(),
}

pub fn FairSleepers.new() -> FairSleepers {
  claim result.is_valid() and not result.has_candidates()
  claim every slot: Slot { result.view(slot) is none }

  FairSleepers {}
}

// Whether the counters allow a new list, and it sets no sleeper back.
pub fn FairSleepers.lets_through(self, counters: CounterSet, ops: [Op]) -> Bool {
  spec request = Request.of(counters.id, ops)
  proved require @is_valid() and are_within(ops, counters.values.size)
  claim result == @can_go(request, Int.max_value(), counters.values)

  stakes = stakes_of(ops)
  proof {
    alike_lists_have_the_same_stakes(stakes, ops, request.ops)
    stakes_tell(self, request, stakes, Int.max_value(), counters.values)
  }

  @next_unmet(counters, stakes, Int.max_value(), start: 0) is none
}

// Returns the most that a new list could subtract from a counter, and set no sleeper back.
pub fn FairSleepers.spare(self, counters: CounterSet, counter: Int) -> Value {
  proved require @is_valid() and 0 <= counter < counters.values.size
  claim result <= counters.values[counter] and @can_spare(counters, counter, result)

  value = counters.values[counter]
  gate = GateId { set: counters.id, gauge: Gauge.awaited(counter, false).number }
  needed = @needed_before(gate, Int.max_value())
  spare = if needed == no_need { value } else { max(value - needed, 0) }
  proof rows_tell_what_is_spare(self, counters, counter, needed, spare)
  spare
}

// Whether one of its stakes keeps the list with this ticket from proceeding.
fn FairSleepers.holds_up(
  self,
  counters: CounterSet,
  gauge: Int,
  stake: Stake,
  ticket: Int,
) -> Bool {
  proved require @is_valid()
  claim result == not @allows(counters, gauge, stake, ticket)

  protected = @needed_before(GateId { set: counters.id, gauge }, ticket)
  stake.threshold(protected) > level_at(counters.values, gauge)
}

inline fn FairSleepers.needed_before(self, gate: GateId, ticket: Int) -> i128 {
  proved require @has_valid_parts()

  @rows.get(gate)?.needed_before(ticket) else no_need
}

fn level_at(values: [Value], gauge: Int) -> i128 {
  claim result == level_of(values, gauge)

  if gauge < 0 { 0 } else { Gauge { number: gauge }.level(values) }
}

// Returns the gauge of a stake that holds a list up. The search goes round from position `start`,
// so that a long list whose stakes are met one by one isn't read from its beginning each time.
fn FairSleepers.next_unmet(
  self,
  counters: CounterSet,
  stakes: Stakes,
  ticket: Int,
  start: Size,
) -> Int? {
  proved require @is_valid()
  claim if result is some(gauge) {
    stakes.get(gauge) is some(stake) and not @allows(counters, gauge, stake, ticket)
  } else {
    @allows_each(counters, stakes, ticket)
  }

  for at in start..stakes.size {
    gauge = stakes.key_at(at)
    if @holds_up(counters, gauge, stakes.value_at(at), ticket) { return gauge }
  }

  for at in 0..start {
    gauge = stakes.key_at(at)
    if @holds_up(counters, gauge, stakes.value_at(at), ticket) { return gauge }
  }

  none
}

// Adds the youngest sleeper, whose list can't proceed now.
pub fn FairSleepers.add(edit self, slot: Slot, counters: CounterSet, ops: [Op], ticket: Int) {
  proved require @is_valid() and @view(slot) is none and are_within(ops, counters.values.size)
  proved require 0 <= ticket < Int.max_value()
  proved require every other: Slot {
    if @view(other) is some(view) { view.ticket < ticket }
  }

  claim @is_valid()
    and @keeps_up_with(old self, counters)
    and identical(@candidates, old @candidates)
  claim @has_changed(old self, slot, SleeperView { request: Request.of(counters.id, ops), ticket })

  var stakes = sleeper_stakes(ops)
  all_stakes: ProofOnly<Stakes> = proof_only(stakes)
  proof alike_lists_have_the_same_stakes(stakes, ops, Request.of(counters.id, ops).ops)
  @drop_harmless(counters.id, edit stakes, ticket)

  // With only one counter's gauge to watch, it will never move, and needs no twins.
  if stakes.size > 2 {
    gauge = @find_twins(counters.id, stakes, ticket)
    spec alone = stakes
    stakes[gauge] = twin_stake
    proof it_still_fits(self, GateId { set: counters.id, gauge }, alone, stakes, ticket)
  }

  // A twin stake comes last, and is the best one to watch.
  watched = @next_unmet(counters, stakes, ticket, start: stakes.size - 1)
    else panic("something holds the list up")

  prove every gate: GateId { @row(gate).ends_before(ticket) } by { look_in_row(self, gate) }
  for gauge, stake in stakes {
    invariant every gate: GateId {
      @row(gate).is_valid()
        and if gate.set == counters.id
            and stakes.get(gate.gauge) is some(own)
            and not _rest.has(gate.gauge) {
              own_entry = Entry { ticket, slot, stake: own, is_watching: gate.gauge == watched }
              @row(gate).has_changed((old self).row(gate), ticket, own_entry)
            } else {
              identical(@row(gate), (old self).row(gate))
            }
    }

    entry = Entry { ticket, slot, stake, is_watching: gauge == watched }
    @rows.get_or_insert(GateId { set: counters.id, gauge }, :empty).insert(entry)
  }

  @sleepers[slot] = Sleeper { set: counters.id, ticket, ops, stakes, watched, all_stakes }
  proof {
    one_sleeper_changes(old self, self, slot, counters.id, ticket)
    nothing_is_missed(old self, self, slot, counters, ticket)
  }
}

// Returns a new sleeper's stakes in the counters and the roll.
fn sleeper_stakes(ops: [Op]) -> Stakes {
  proved require every op in ops { op.counter >= 0 }
  claim describe(result, ops)

  var stakes = stakes_of(ops)
  if is_hopeless(ops, stakes) { return Map.of_pairs([(roll, Stake { need: 1 })]) }
  stakes[roll] = Stake {}
  stakes
}

// Removes a sleeper, notices whom it was holding up, and returns its list.
pub fn FairSleepers.remove(edit self, slot: Slot, counters: CounterSet) -> List<Op> {
  proved require @is_valid() and @view(slot)?.request.set == counters.id
  claim @is_valid() and @has_changed(old self, slot, none) and @keeps_up_with(old self, counters)
  claim result == (old self).list_of(slot)

  sleeper = @sleepers.swap_remove(slot) else panic("the task is asleep on a fair set")
  for gauge, _ in sleeper.stakes {
    invariant @has_valid_parts() and @keeps_up_with(old self, counters)
    invariant every gate: GateId {
      if gate.set == counters.id and sleeper.stakes.has(gate.gauge) and not _rest.has(gate.gauge) {
        @row(gate).has_changed((old self).row(gate), sleeper.ticket, none)
      } else {
        identical(@row(gate), (old self).row(gate))
      }
    }

    @leave_row(counters, gauge, sleeper.ticket)
  }

  proof {
    tickets_differ(old self, slot)
    prove every gate: GateId {
      if gate.set == counters.id { @row(gate).get(sleeper.ticket) is none }
    } by {
      look_in_row(old self, gate)
    }

    one_sleeper_changes(old self, self, slot, counters.id, sleeper.ticket)
  }

  sleeper.ops
}

fn FairSleepers.leave_row(edit self, counters: CounterSet, gauge: Int, ticket: Int) {
  spec own = GateId { set: counters.id, gauge }
  proved require @has_valid_parts()
  claim @has_valid_parts() and @keeps_up_with(old self, counters)
  claim @row(own).has_changed((old self).row(own), ticket, none)
  claim every other: GateId {
    other == own or identical(@row(other), (old self).row(other))
  }

  gate = GateId { set: counters.id, gauge }
  edit row = @rows[gate]
  row.remove(ticket)
  if row is :empty { @rows.swap_remove(gate) } else { @notice(counters, gauge) }
}

pub fn FairSleepers.set_of(self, slot: Slot) -> Id<CounterSet> {
  claim @view(slot)?.request.set == result

  @sleepers[slot].set
}

pub fn FairSleepers.ops_of(self, slot: Slot) -> [Op] {
  claim @view(slot) is some(view) and view.request == Request.of(view.request.set, result)
  claim result == @list_of(slot)

  @sleepers[slot].ops
}

// Returns the ticket and the slot of one of a set's sleepers.
pub fn FairSleepers.any_sleeper(self, set: Id<CounterSet>) -> (Int, Slot)? {
  proved require @is_valid()
  claim if result is some((ticket, slot)) {
    @view(slot) is some(view) and view.request.set == set and view.ticket == ticket
  } else {
    every slot: Slot { @view(slot)?.request.set != set }
  }

  gate = GateId { set, gauge: roll }
  entry = try @rows.get(gate)?.last_before(Int.max_value())
  (entry.ticket, entry.slot)
}
