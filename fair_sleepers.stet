// The sleepers of the fair sets, and whose turn is next among them.
//
// A sleeper has an entry in the row of each gauge that it has a stake in, which protects it from
// younger lists. It watches one stake that holds it up, because the gauge is below its own need or
// has too little to spare for the older sleepers. When that stake comes to be met, either the list
// can proceed, or the sleeper moves on to watch another.
//
// Sleepers with the same stakes are twins, and only the oldest can be the first to proceed. The
// others wait behind it, so a thousand that want the same things cost no more to move than one.
//
// A stake that only adds turns harmless when the last older sleeper that it could set back leaves,
// and that call visits nobody. Instead, a sleeper that has moved round all its stakes drops the
// harmless ones, and joins the twins that it then has. It also stays among its old twins, so those
// that wait behind it needn't move.

part proofs/fair_sleepers

import ./counter_set { CounterSet, GateId, Level }
import ./gauges { Gauge, level_of }
import ./id_table { Id }
import ./needs
import ./operations { Amount, Op, Value, are_within, can_proceed, taking }
import ./rows { Entry, Row }
import ./rules { Request }
import ./stakes {
  Stake, Stakes, alike_lists_have_the_same_stakes, are_values, fingerprint, hurts, is_hopeless,
  losses_tell, needs_tell, no_need, reaches, stake_in, stakes_of, stand_for,
}
import ./task_table { Slot }
import ./dispatch/dispatch

// A gauge with a negative number belongs to no counter, and always reads 0. All of a set's sleepers
// have a stake in this one, so its row lists them. A hopeless list needs it to read 1, and has no
// other stake.
const roll = -1

// Twins have this stake in a gauge of their own, below the roll. It's only met for the oldest.
const twin_stake = Stake { need: 0, loss: 1 }

type Sleeper {
  set: Id<CounterSet>,
  ticket: Int,
  ops: List<Op>,
  stakes: Stakes,

  // The number of the gauge that it watches.
  watched: Int,

  // Its stakes before the harmless ones were dropped.
  all_stakes: ProofOnly<Stakes>,
}

// A row that had a watcher with this ticket whose stake was met.
type Candidate { ticket: dispatch.Ticket, gate: GateId }

pub type FairSleepers {
  sleepers: Map<Slot, Sleeper> = Map(),

  // A row is removed once it's empty.
  rows: Map<GateId, Row> = Map(),

  // The rows to examine, which is empty between cascades. Whenever a row has a watcher whose stake
  // is met, this has a candidate for that row that's at least as old.
  candidates: Heap<Candidate> = Heap(),
}

pub fn FairSleepers.new() -> FairSleepers {
  claim result.is_valid() and not result.has_candidates()
  claim every slot: Slot { result.view(slot) is none }

  FairSleepers {}
}

// Whether the counters allow a new list, and it sets no sleeper back.
pub fn FairSleepers.lets_through(self, counters: CounterSet, ops: [Op]) -> Bool {
  spec request = Request.of(counters.id, ops)
  proved require @is_valid() and are_within(ops, counters.values.size)
  claim result == @can_go(request, Int.max_value(), counters.values)

  stakes = stakes_of(ops)
  proof {
    alike_lists_have_the_same_stakes(stakes, ops, request.ops)
    stakes_tell(self, request, stakes, Int.max_value(), counters.values)
  }

  @next_unmet(counters, stakes, Int.max_value(), start: 0) is none
}

// Returns the most that a new list could subtract from a counter, and set no sleeper back.
pub fn FairSleepers.spare(self, counters: CounterSet, counter: Int) -> Value {
  proved require @is_valid() and 0 <= counter < counters.values.size
  claim result <= counters.values[counter] and @can_spare(counters, counter, result)

  value = counters.values[counter]
  gate = GateId { set: counters.id, gauge: Gauge.awaited(counter, false).number }
  needed = @needed_before(gate, Int.max_value())
  spare = if needed == no_need { value } else { max(value - needed, 0) }
  proof rows_tell_what_is_spare(self, counters, counter, needed, spare)
  spare
}

// Whether one of its stakes keeps the list with this ticket from proceeding.
fn FairSleepers.holds_up(
  self,
  counters: CounterSet,
  gauge: Int,
  stake: Stake,
  ticket: Int,
) -> Bool {
  proved require @is_valid()
  claim result == not @allows(counters, gauge, stake, ticket)

  protected = @needed_before(GateId { set: counters.id, gauge }, ticket)
  stake.threshold(protected) > level_at(counters.values, gauge)
}

inline fn FairSleepers.needed_before(self, gate: GateId, ticket: Int) -> i128 {
  proved require @has_valid_parts()

  @rows.get(gate)?.needed_before(ticket) else no_need
}

fn level_at(values: [Value], gauge: Int) -> i128 {
  claim result == level_of(values, gauge)

  if gauge < 0 { 0 } else { Gauge { number: gauge }.level(values) }
}

// Returns the gauge of a stake that holds a list up. The search goes round from position `start`,
// so that a long list whose stakes are met one by one isn't read from its beginning each time.
fn FairSleepers.next_unmet(
  self,
  counters: CounterSet,
  stakes: Stakes,
  ticket: Int,
  start: Size,
) -> Int? {
  proved require @is_valid()
  claim if result is some(gauge) {
    stakes.get(gauge) is some(stake) and not @allows(counters, gauge, stake, ticket)
  } else {
    @allows_each(counters, stakes, ticket)
  }

  for at in start..stakes.size {
    gauge = stakes.key_at(at)
    if @holds_up(counters, gauge, stakes.value_at(at), ticket) { return gauge }
  }

  for at in 0..start {
    gauge = stakes.key_at(at)
    if @holds_up(counters, gauge, stakes.value_at(at), ticket) { return gauge }
  }

  none
}

// Adds the youngest sleeper, whose list can't proceed now.
pub fn FairSleepers.add(edit self, slot: Slot, counters: CounterSet, ops: [Op], ticket: Int) {
  proved require @is_valid() and @view(slot) is none and are_within(ops, counters.values.size)
  proved require 0 <= ticket < Int.max_value()
  proved require every other: Slot {
    if @view(other) is some(view) { view.ticket < ticket }
  }

  claim @is_valid()
    and @keeps_up_with(old self, counters)
    and identical(@candidates, old @candidates)
  claim @has_changed(old self, slot, SleeperView { request: Request.of(counters.id, ops), ticket })

  var stakes = sleeper_stakes(ops)
  all_stakes: ProofOnly<Stakes> = proof_only(stakes)
  proof alike_lists_have_the_same_stakes(stakes, ops, Request.of(counters.id, ops).ops)
  @drop_harmless(counters.id, edit stakes, ticket)

  // With only one counter's gauge to watch, it will never move, and needs no twins.
  if stakes.size > 2 {
    gauge = @find_twins(counters.id, stakes, ticket)
    spec alone = stakes
    stakes[gauge] = twin_stake
    proof it_still_fits(self, GateId { set: counters.id, gauge }, alone, stakes, ticket)
  }

  // A twin stake comes last, and is the best one to watch.
  watched = @next_unmet(counters, stakes, ticket, start: stakes.size - 1)
    else panic("something holds the list up")

  prove every gate: GateId { @row(gate).ends_before(ticket) } by { look_in_row(self, gate) }
  for gauge, stake in stakes {
    invariant every gate: GateId {
      @row(gate).is_valid()
        and if gate.set == counters.id
            and stakes.get(gate.gauge) is some(own)
            and not _rest.has(gate.gauge) {
              own_entry = Entry { ticket, slot, stake: own, is_watching: gate.gauge == watched }
              @row(gate).has_changed((old self).row(gate), ticket, own_entry)
            } else {
              identical(@row(gate), (old self).row(gate))
            }
    }

    entry = Entry { ticket, slot, stake, is_watching: gauge == watched }
    @rows.get_or_insert(GateId { set: counters.id, gauge }, :empty).insert(entry)
  }

  @sleepers[slot] = Sleeper { set: counters.id, ticket, ops, stakes, watched, all_stakes }
  proof {
    one_sleeper_changes(old self, self, slot, counters.id, ticket)
    nothing_is_missed(old self, self, slot, counters, ticket)
  }
}

// Returns a new sleeper's stakes in the counters and the roll.
fn sleeper_stakes(ops: [Op]) -> Stakes {
  proved require every op in ops { op.counter >= 0 }
  claim describe(result, ops)

  var stakes = stakes_of(ops)
  if is_hopeless(ops, stakes) { return Map.of_pairs([(roll, Stake { need: 1 })]) }
  stakes[roll] = Stake {}
  stakes
}

// An addition can only hold a list up while an older sleeper needs an exact value there. Nobody can
// become older, so a stake that's harmless stays so.
fn FairSleepers.is_harmless(self, gate: GateId, stake: Stake, ticket: Int) -> Bool {
  proved require @is_valid()
  claim result == @does_no_harm(gate, stake, ticket)

  gate.gauge > roll and stake.need == no_need and @needed_before(gate, ticket) == no_need
}

// Leaving out the harmless stakes lets lists that take the same things be twins, whatever they add.
fn FairSleepers.drop_harmless(self, set: Id<CounterSet>, edit stakes: Stakes, ticket: Int) {
  proved require @is_valid()
  claim every gauge: Int {
    stakes.get(gauge) == (old stakes).get(gauge)
      or (is_left_out(stakes, old stakes, gauge)
        and @row(GateId { set, gauge }).needs_nothing_before(ticket))
  }

  for at in reverse 0..stakes.size {
    gate = GateId { set, gauge: stakes.key_at(at) }
    if @is_harmless(gate, stakes.value_at(at), ticket) { stakes.swap_remove(gate.gauge) }
  }
}

// Returns the gauge for the twins of a sleeper that has no harmless stakes.
fn FairSleepers.find_twins(self, set: Id<CounterSet>, stakes: Stakes, ticket: Int) -> Int {
  proved require @is_valid()
  claim result < roll and not stakes.has(result)
  claim @fits_among(GateId { set, gauge: result }, stakes, ticket)

  // If a fingerprint collides, the twins meet at the next gauge.
  var gauge = roll - 1 - Int(fingerprint(stakes) >> 2)
  while stakes.has(gauge) or not @can_join(GateId { set, gauge }, stakes, ticket) { gauge -= 1 }
  gauge
}

// Whether a sleeper can wait behind the older ones in a row of twins, and the younger behind it.
// Those may have dropped stakes since they joined, and the older ones drop theirs first.
fn FairSleepers.can_join(self, gate: GateId, stakes: Stakes, ticket: Int) -> Bool {
  proved require @is_valid() and gate.gauge < roll
  claim if result { @fits_among(gate, stakes, ticket) }

  (older, younger) = if @rows.get(gate) is some(row) {
    (row.last_before(ticket), row.first_after(ticket))
  } else {
    (none, none)
  }

  if older is some(entry) and not are_among(@sleepers[entry.slot].stakes, stakes) { return false }
  if younger is some(entry) and not are_among(stakes, @sleepers[entry.slot].stakes) { return false }
  proof neighbors_decide(self, gate, stakes, ticket, older, younger)
  true
}

// Whether one sleeper's stakes are all another's too, leaving aside the twin stakes.
fn are_among(stakes: Stakes, others: Stakes) -> Bool {
  claim if result { are_all_in(stakes, others) }

  stakes.all((gauge, stake) => gauge < roll or others.get(gauge) == stake)
}

// Removes a sleeper, notices whom it was holding up, and returns its list.
pub fn FairSleepers.remove(edit self, slot: Slot, counters: CounterSet) -> List<Op> {
  proved require @is_valid() and @view(slot)?.request.set == counters.id
  claim @is_valid() and @has_changed(old self, slot, none) and @keeps_up_with(old self, counters)
  claim result == (old self).list_of(slot)

  sleeper = @sleepers.swap_remove(slot) else panic("the task is asleep on a fair set")
  for gauge, _ in sleeper.stakes {
    invariant @has_valid_parts() and @keeps_up_with(old self, counters)
    invariant every gate: GateId {
      if gate.set == counters.id and sleeper.stakes.has(gate.gauge) and not _rest.has(gate.gauge) {
        @row(gate).has_changed((old self).row(gate), sleeper.ticket, none)
      } else {
        identical(@row(gate), (old self).row(gate))
      }
    }

    @leave_row(counters, gauge, sleeper.ticket)
  }

  proof {
    tickets_differ(old self, slot)
    prove every gate: GateId {
      if gate.set == counters.id { @row(gate).get(sleeper.ticket) is none }
    } by {
      look_in_row(old self, gate)
    }

    one_sleeper_changes(old self, self, slot, counters.id, sleeper.ticket)
  }

  sleeper.ops
}

fn FairSleepers.leave_row(edit self, counters: CounterSet, gauge: Int, ticket: Int) {
  spec own = GateId { set: counters.id, gauge }
  proved require @has_valid_parts()
  claim @has_valid_parts() and @keeps_up_with(old self, counters)
  claim @row(own).has_changed((old self).row(own), ticket, none)
  claim every other: GateId {
    other == own or identical(@row(other), (old self).row(other))
  }

  gate = GateId { set: counters.id, gauge }
  edit row = @rows[gate]
  row.remove(ticket)
  if row is :empty { @rows.swap_remove(gate) } else { @notice(counters, gauge) }
}

pub fn FairSleepers.set_of(self, slot: Slot) -> Id<CounterSet> {
  claim @view(slot)?.request.set == result

  @sleepers[slot].set
}

pub fn FairSleepers.ops_of(self, slot: Slot) -> [Op] {
  claim @view(slot) is some(view) and view.request == Request.of(view.request.set, result)
  claim result == @list_of(slot)

  @sleepers[slot].ops
}

// Returns the ticket and the slot of one of a set's sleepers.
pub fn FairSleepers.any_sleeper(self, set: Id<CounterSet>) -> (Int, Slot)? {
  proved require @is_valid()
  claim if result is some((ticket, slot)) {
    @view(slot) is some(view) and view.request.set == set and view.ticket == ticket
  } else {
    every slot: Slot { @view(slot)?.request.set != set }
  }

  gate = GateId { set, gauge: roll }
  entry = try @rows.get(gate)?.last_before(Int.max_value())
  (entry.ticket, entry.slot)
}

// Has to be called whenever a counter changes, with the gauge that has risen.
pub fn FairSleepers.notice(edit self, counters: CounterSet, gauge: Int) {
  spec own = GateId { set: counters.id, gauge }
  proved require @has_valid_parts()
  claim @only_adds_candidates(old self) and @covers(own, Level.of(counters.values, own))

  first = @first_met(counters, gauge) else return
  gate = GateId { set: counters.id, gauge }
  @candidates.push(Candidate { ticket: first.ticket, gate }, is_older)
}

pub fn FairSleepers.notice_list(edit self, counters: CounterSet, ops: [Op]) {
  proved require @is_valid()
  claim @only_adds_candidates(old self) and @covers_raised(counters, ops)

  for op in ops { @notice(counters, Gauge.moved(op.counter, op.change).number) }
}

fn FairSleepers.first_met(self, counters: CounterSet, gauge: Int) -> Entry? {
  spec own = @row(GateId { set: counters.id, gauge })
  proved require @has_valid_parts()
  claim if result is some(entry) { own.get(entry.ticket) == entry }
  claim every ticket: Int {
    if own.is_met(ticket, level_of(counters.values, gauge)) {
      result is some(entry) and entry.ticket <= ticket
    }
  }

  row = try @rows.get(GateId { set: counters.id, gauge })
  row.first_met(level_at(counters.values, gauge))
}

pub fn FairSleepers.has_candidates(self) -> Bool { not @candidates.is_empty() }

// No sleeper here with a lower ticket than this can proceed.
pub fn FairSleepers.oldest_candidate(self) -> Int {
  @candidates.peek()?.ticket else Int.max_value()
}

// The set of the oldest candidate, which may have been removed since.
pub fn FairSleepers.next_set(self) -> Id<CounterSet> { @next_candidate().gate.set }

fn FairSleepers.next_candidate(self) -> Candidate {
  @candidates.peek() else panic("there's a candidate")
}

// Looks at the oldest candidate, which is in this set. Returns a sleeper if it can proceed and no
// older one here can. The caller has to apply its list, notice the changes and remove it.
pub fn FairSleepers.examine(edit self, counters: CounterSet) -> Slot? {
  proved require @is_valid() and @next_gate()?.set == counters.id
  claim @is_valid() and @has_sleepers_of(old self) and @keeps_up_with(old self, counters)
  claim if result is some(slot) {
    identical(self, old self)
      and @view(slot) is some(SleeperView { request, ticket })
      and request.set == counters.id
      and ticket <= @oldest_candidate()
      and (not are_within(request.ops, counters.values.size)
        or @can_go(request, ticket, counters.values))
  }

  Candidate { ticket, gate } = @next_candidate()
  proof look_in_row(self, gate)
  if @first_met(counters, gate.gauge) is some(first) and first.ticket <= ticket {
    proof met_sleepers_can_go(self, first.slot, counters)
    stakes = @sleepers[first.slot].stakes
    start = stakes.position(gate.gauge) else panic("an entry is for one of its sleeper's stakes")
    unmet = @next_unmet(counters, stakes, first.ticket, start) else return first.slot
    has_gone_round = stakes.position(unmet) is some(end) and end < start
    @move_on(first.slot, counters, unmet)
    if has_gone_round { @regroup(first.slot, counters.id) }
  }

  @drop_candidate()
  @notice(counters, gate.gauge)
  none
}

// Drops the oldest candidate, along with its copies. If those were examined one by one, a cascade
// could gather thousands, and go through them all for each task that it woke.
pub fn FairSleepers.drop_candidate(edit self) {
  proved require @is_valid()
  claim @is_valid() and identical(self, FairSleepers { ..old self, candidates: @candidates })
  claim every gate: GateId {
    every level: Level {
      if gate != (old self).next_gate() and (old self).covers(gate, level) { @covers(gate, level) }
    }
  }

  dropped = @next_candidate()
  while @candidates.peek() == dropped { @candidates.pop(is_older) }
}

// Has a sleeper watch another of its stakes, which isn't met.
fn FairSleepers.move_on(edit self, slot: Slot, counters: CounterSet, unmet: Int) {
  proved require @is_valid()
    and @sleepers.get(slot) is some(moved)
    and moved.set == counters.id
    and moved.stakes.get(unmet) is some(stake)
    and not @allows(counters, unmet, stake, moved.ticket)
  claim @is_valid() and @has_sleepers_of(old self) and @keeps_up_with(old self, counters)
  claim identical(@candidates, old @candidates)

  edit sleeper = @sleepers[slot]
  ticket = sleeper.ticket
  proof own_entries_are_known(old self, slot)
  @rows[GateId { set: counters.id, gauge: sleeper.watched }].set_watching(ticket, false)
  @rows[GateId { set: counters.id, gauge: unmet }].set_watching(ticket, true)
  sleeper.watched = unmet
  proof {
    tickets_differ(old self, slot)
    one_sleeper_changes(old self, self, slot, counters.id, ticket)
    nothing_is_missed(old self, self, slot, counters, ticket)
  }
}

// Drops the stakes that have turned harmless, for a sleeper that has just moved on. If there were
// any, it joins the twins that it has now.
fn FairSleepers.regroup(edit self, slot: Slot, set: Id<CounterSet>) {
  proved require @is_valid() and @view(slot)?.request.set == set
  claim @is_valid() and @has_sleepers_of(old self) and @covers_as_much_as(old self)
  claim identical(@candidates, old @candidates)

  (ticket, stake_count) = (@sleepers[slot].ticket, @sleepers[slot].stakes.size)
  for at in reverse 0..stake_count {
    invariant @is_valid() and @has_sleepers_of(old self) and @covers_as_much_as(old self)

    gate = GateId { set, gauge: @sleepers[slot].stakes.key_at(at) }
    if @is_harmless(gate, @sleepers[slot].stakes.value_at(at), ticket) { @drop_stake(slot, gate) }
  }

  if @sleepers[slot].stakes.size < stake_count { @join_twins(slot, set) }
}

// A harmless stake needs nothing, so its going lets nobody through.
fn FairSleepers.drop_stake(edit self, slot: Slot, gate: GateId) {
  require gate.gauge != @sleepers[slot].watched
  proved require @is_valid()
    and @entry_of(slot, gate) is some(entry)
    and @does_no_harm(gate, entry.stake, entry.ticket)
  claim @is_valid() and @has_sleepers_of(old self) and @covers_as_much_as(old self)
  claim identical(@candidates, old @candidates)

  @sleepers[slot].stakes.swap_remove(gate.gauge)
  edit row = @rows[gate]
  row.remove(@sleepers[slot].ticket)
  if row is :empty { @rows.swap_remove(gate) }
  proof one_stake_changes(old self, self, slot, gate)
}

fn FairSleepers.join_twins(edit self, slot: Slot, set: Id<CounterSet>) {
  proved require @is_valid() and @view(slot)?.request.set == set
  claim @is_valid() and @has_sleepers_of(old self) and @covers_as_much_as(old self)
  claim identical(@candidates, old @candidates)

  ticket = @sleepers[slot].ticket
  gate = GateId { set, gauge: @find_twins(set, @sleepers[slot].stakes, ticket) }
  proof own_entries_are_known(self, slot)
  @sleepers[slot].stakes[gate.gauge] = twin_stake
  entry = Entry { ticket, slot, stake: twin_stake, is_watching: false }
  @rows.get_or_insert(gate, :empty).insert(entry)
  proof one_stake_changes(old self, self, slot, gate)
}

// A ticket is only ever in one set, so this brings a candidate's copies together.
fn is_older(a: Candidate, b: Candidate) -> Bool {
  a.ticket < b.ticket or (a.ticket == b.ticket and a.gate.gauge < b.gate.gauge)
}
