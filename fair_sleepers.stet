// The sleepers of the fair sets, and whose turn is next among them.
//
// A sleeper has an entry in the row of each gauge that it has a stake in, which protects it from
// younger lists. It watches one stake that holds it up, because the gauge is below its own need or
// has too little to spare for the older sleepers. When that stake comes to be met, either the list
// can proceed, or the sleeper moves on to watch another.
//
// Sleepers with the same stakes are twins, and only the oldest can be the first to proceed. The
// others wait behind it, so a thousand that want the same things cost no more to move than one.

import ./conditions { Gauge }
import ./counter_set { CounterSet, GateId }
import ./id_table { Id }
import ./operations { Op, Value }
import ./rows { Entry, Row }
import ./stakes { Stake, Stakes, fingerprint, is_hopeless, no_need, stakes_of }
import ./task_table { Slot }

// A gauge with a negative number belongs to no counter, and always reads 0. All of a set's sleepers
// have a stake in this one, so its row lists them. A hopeless list needs it to read 1, and has no
// other stake.
const roll = -1

// Twins have this stake in a gauge of their own, below the roll. It's only met for the oldest.
const twin_stake = Stake { need: 0, loss: 1 }

type Sleeper {
  set: Id<CounterSet>,
  ticket: Int,
  ops: List<Op>,
  stakes: Stakes,

  // The number of the gauge that it watches.
  watched: Int,
}

// A row that had a watcher with this ticket whose stake was met.
type Candidate { ticket: Int, gate: GateId }

pub type FairSleepers {
  sleepers: Map<Slot, Sleeper> = Map(),

  // A row is removed once it's empty.
  rows: Map<GateId, Row> = Map(),

  // The rows to examine, which is empty between cascades. Whenever a row has a watcher whose stake
  // is met, this has a candidate for that row that's at least as old.
  candidates: Heap<Candidate> = Heap(),
}

pub fn FairSleepers.new() -> FairSleepers { FairSleepers {} }

// Whether the counters allow a new list, and it sets no sleeper back.
pub fn FairSleepers.lets_through(self, counters: CounterSet, ops: [Op]) -> Bool {
  for gauge, stake in stakes_of(ops) {
    if @holds_up(counters, gauge, stake, Int.max_value()) { return false }
  }

  true
}

// Whether one of its stakes keeps the list with this ticket from proceeding.
fn FairSleepers.holds_up(
  self,
  counters: CounterSet,
  gauge: Int,
  stake: Stake,
  ticket: Int,
) -> Bool {
  protected = @rows.get(GateId { set: counters.id, gauge })?.needed_before(ticket) else no_need
  stake.threshold(protected) > level_at(counters.values, gauge)
}

fn level_at(values: [Value], gauge: Int) -> i128 {
  if gauge < 0 { 0 } else { Gauge { number: gauge }.level(values) }
}

// Returns the gauge of a stake that holds a list up. The search goes round from position `start`,
// so that a long list whose stakes are met one by one isn't read from its beginning each time.
fn FairSleepers.next_unmet(
  self,
  counters: CounterSet,
  stakes: Stakes,
  ticket: Int,
  start: Size,
) -> Int? {
  for at in start..stakes.size {
    gauge = stakes.key_at(at)
    if @holds_up(counters, gauge, stakes.value_at(at), ticket) { return gauge }
  }

  for at in 0..start {
    gauge = stakes.key_at(at)
    if @holds_up(counters, gauge, stakes.value_at(at), ticket) { return gauge }
  }

  none
}

// Adds the youngest sleeper, whose list can't proceed now.
pub fn FairSleepers.add(edit self, slot: Slot, counters: CounterSet, ops: [Op], ticket: Int) {
  stakes = @stakes_for(counters.id, ops)

  // A twin stake comes last, and is the best one to watch.
  watched = @next_unmet(counters, stakes, ticket, start: stakes.size - 1)
    else panic("something holds the list up")

  for gauge, stake in stakes {
    entry = Entry { ticket, slot, stake, is_watching: gauge == watched }
    @rows.get_or_insert(GateId { set: counters.id, gauge }, :empty).append(entry)
  }

  @sleepers[slot] = Sleeper { set: counters.id, ticket, ops, stakes, watched }
}

// Returns a new sleeper's stakes, including those in the gauges that belong to no counter.
fn FairSleepers.stakes_for(self, set: Id<CounterSet>, ops: [Op]) -> Stakes {
  var stakes = stakes_of(ops)
  if is_hopeless(ops, stakes) { return Map.of_pairs([(roll, Stake { need: 1 })]) }
  can_move = stakes.size > 1
  stakes[roll] = Stake {}
  if not can_move { return stakes }

  // If a fingerprint collides, the sleeper goes without its twins, which only costs time.
  gauge = roll - 1 - Int(fingerprint(stakes) >> 2)
  stakes[gauge] = twin_stake
  if @any_entry(GateId { set, gauge }) is some(twin) and @sleepers[twin.slot].stakes != stakes {
    stakes.swap_remove(gauge)
  }

  stakes
}

// Removes a sleeper, notices whom it was holding up, and returns its list.
pub fn FairSleepers.remove(edit self, slot: Slot, counters: CounterSet) -> List<Op> {
  sleeper = @sleepers.swap_remove(slot) else panic("the task is asleep on a fair set")
  for gauge, _ in sleeper.stakes {
    gate = GateId { set: counters.id, gauge }
    edit row = @rows[gate]
    row.remove(sleeper.ticket)
    if row is :empty { @rows.swap_remove(gate) } else { @notice(counters, gauge) }
  }

  sleeper.ops
}

pub fn FairSleepers.set_of(self, slot: Slot) -> Id<CounterSet> { @sleepers[slot].set }

pub fn FairSleepers.ops_of(self, slot: Slot) -> [Op] { @sleepers[slot].ops }

// Returns the ticket and the slot of one of a set's sleepers.
pub fn FairSleepers.any_sleeper(self, set: Id<CounterSet>) -> (Int, Slot)? {
  entry = try @any_entry(GateId { set, gauge: roll })
  (entry.ticket, entry.slot)
}

fn FairSleepers.any_entry(self, gate: GateId) -> Entry? { (try @rows.get(gate)).any_entry() }

// Has to be called whenever a counter changes, with the gauge that has risen.
pub fn FairSleepers.notice(edit self, counters: CounterSet, gauge: Int) {
  first = @first_met(counters, gauge) else return
  gate = GateId { set: counters.id, gauge }
  @candidates.push(Candidate { ticket: first.ticket, gate }, is_older)
}

pub fn FairSleepers.notice_list(edit self, counters: CounterSet, ops: [Op]) {
  for op in ops { @notice(counters, Gauge.moved(op.counter, op.change).number) }
}

fn FairSleepers.first_met(self, counters: CounterSet, gauge: Int) -> Entry? {
  row = try @rows.get(GateId { set: counters.id, gauge })
  row.first_met(level_at(counters.values, gauge))
}

pub fn FairSleepers.has_candidates(self) -> Bool { not @candidates.is_empty() }

// No sleeper here with a lower ticket than this can proceed.
pub fn FairSleepers.oldest_candidate(self) -> Int {
  @candidates.peek()?.ticket else Int.max_value()
}

// The set of the oldest candidate, which may have been removed since.
pub fn FairSleepers.next_set(self) -> Id<CounterSet> { @next_candidate().gate.set }

fn FairSleepers.next_candidate(self) -> Candidate {
  @candidates.peek() else panic("there's a candidate")
}

// Looks at the oldest candidate, which is in this set. Returns a sleeper if it can proceed and no
// older one here can. The caller has to apply its list, notice the changes and remove it.
pub fn FairSleepers.examine(edit self, counters: CounterSet) -> Slot? {
  Candidate { ticket, gate } = @next_candidate()
  if @first_met(counters, gate.gauge) is some(first) and first.ticket <= ticket {
    stakes = @sleepers[first.slot].stakes
    start = stakes.position(gate.gauge) else panic("an entry is for one of its sleeper's stakes")
    unmet = @next_unmet(counters, stakes, first.ticket, start) else return first.slot
    @move_on(first.slot, unmet)
  }

  @drop_candidate()
  @notice(counters, gate.gauge)
  none
}

// Drops the oldest candidate, along with its copies. If those were examined one by one, a cascade
// could gather thousands, and go through them all for each task that it woke.
pub fn FairSleepers.drop_candidate(edit self) {
  dropped = @next_candidate()
  while @candidates.peek() == dropped { @candidates.pop(is_older) }
}

// Has a sleeper watch another of its stakes, which isn't met.
fn FairSleepers.move_on(edit self, slot: Slot, unmet: Int) {
  edit sleeper = @sleepers[slot]
  @rows[GateId { set: sleeper.set, gauge: sleeper.watched }].set_watching(sleeper.ticket, false)
  @rows[GateId { set: sleeper.set, gauge: unmet }].set_watching(sleeper.ticket, true)
  sleeper.watched = unmet
}

// A ticket is only ever in one set, so this brings a candidate's copies together.
fn is_older(a: Candidate, b: Candidate) -> Bool {
  a.ticket < b.ticket or (a.ticket == b.ticket and a.gate.gauge < b.gate.gauge)
}
