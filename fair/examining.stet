// Notices whom a change may have let through on a fair set, and finds the oldest that can proceed.

part of fair_sleepers

// Has to be called whenever a counter changes, with the gauge that has risen.
pub fn FairSleepers.notice(edit self, counters: CounterSet, gauge: Int) {
  spec own = GateId { set: counters.id, gauge }
  proved require @has_valid_parts()
  claim @only_adds_candidates(old self) and @covers(own, Level.of(counters.values, own))

  first = @first_met(counters, gauge) else return
  gate = GateId { set: counters.id, gauge }
  @candidates.push(Candidate { ticket: first.ticket, gate }, is_older)
}

pub fn FairSleepers.notice_list(edit self, counters: CounterSet, ops: [Op]) {
  proved require @is_valid()
  claim @only_adds_candidates(old self) and @covers_raised(counters, ops)

  for op in ops { @notice(counters, Gauge.moved(op.counter, op.change).number) }
}

fn FairSleepers.first_met(self, counters: CounterSet, gauge: Int) -> Entry? {
  spec own = @row(GateId { set: counters.id, gauge })
  proved require @has_valid_parts()
  claim if result is some(entry) { own.get(entry.ticket) == entry }
  claim every ticket: Int {
    if own.is_met(ticket, level_of(counters.values, gauge)) {
      result is some(entry) and entry.ticket <= ticket
    }
  }

  row = try @rows.get(GateId { set: counters.id, gauge })
  row.first_met(level_at(counters.values, gauge))
}

pub fn FairSleepers.has_candidates(self) -> Bool { not @candidates.is_empty() }

// No sleeper here with a lower ticket than this can proceed.
pub fn FairSleepers.oldest_candidate(self) -> Int {
  @candidates.peek()?.ticket else Int.max_value()
}

// The set of the oldest candidate, which may have been removed since.
pub fn FairSleepers.next_set(self) -> Id<CounterSet> { @next_candidate().gate.set }

fn FairSleepers.next_candidate(self) -> Candidate {
  @candidates.peek() else panic("there's a candidate")
}

// Looks at the oldest candidate, which is in this set. Returns a sleeper if it can proceed and no
// older one here can. The caller has to apply its list, notice the changes and remove it.
pub fn FairSleepers.examine(edit self, counters: CounterSet) -> Slot? {
  proved require @is_valid() and @next_gate()?.set == counters.id
  claim @is_valid() and @has_sleepers_of(old self) and @keeps_up_with(old self, counters)
  claim if result is some(slot) {
    identical(self, old self)
      and @view(slot) is some(SleeperView { request, ticket })
      and request.set == counters.id
      and ticket <= @oldest_candidate()
      and (not are_within(request.ops, counters.values.size)
        or @can_go(request, ticket, counters.values))
  }

  Candidate { ticket, gate } = @next_candidate()
  proof look_in_row(self, gate)
  if @first_met(counters, gate.gauge) is some(first) and first.ticket <= ticket {
    proof met_sleepers_can_go(self, first.slot, counters)
    stakes = @sleepers[first.slot].stakes
    start = stakes.position(gate.gauge) else panic("an entry is for one of its sleeper's stakes")
    unmet = @next_unmet(counters, stakes, first.ticket, start) else return first.slot
    has_gone_round = stakes.position(unmet) is some(end) and end < start
    @move_on(first.slot, counters, unmet)
    if has_gone_round { @regroup(first.slot, counters.id) }
  }

  @drop_candidate()
  @notice(counters, gate.gauge)
  none
}

// Drops the oldest candidate, along with its copies. If those were examined one by one, a cascade
// could gather thousands, and go through them all for each task that it woke.
pub fn FairSleepers.drop_candidate(edit self) {
  proved require @is_valid()
  claim @is_valid() and identical(self, FairSleepers { ..old self, candidates: @candidates })
  claim every gate: GateId {
    every level: Level {
      if gate != (old self).next_gate() and (old self).covers(gate, level) { @covers(gate, level) }
    }
  }

  dropped = @next_candidate()
  while @candidates.peek() == dropped { @candidates.pop(is_older) }
}

// Has a sleeper watch another of its stakes, which isn't met.
fn FairSleepers.move_on(edit self, slot: Slot, counters: CounterSet, unmet: Int) {
  proved require @is_valid()
    and @sleepers.get(slot) is some(moved)
    and moved.set == counters.id
    and moved.stakes.get(unmet) is some(stake)
    and not @allows(counters, unmet, stake, moved.ticket)
  claim @is_valid() and @has_sleepers_of(old self) and @keeps_up_with(old self, counters)
  claim identical(@candidates, old @candidates)

  edit sleeper = @sleepers[slot]
  ticket = sleeper.ticket
  proof own_entries_are_known(old self, slot)
  @rows[GateId { set: counters.id, gauge: sleeper.watched }].set_watching(ticket, false)
  @rows[GateId { set: counters.id, gauge: unmet }].set_watching(ticket, true)
  sleeper.watched = unmet
  proof {
    tickets_differ(old self, slot)
    one_sleeper_changes(old self, self, slot, counters.id, ticket)
    nothing_is_missed(old self, self, slot, counters, ticket)
  }
}

// A ticket is only ever in one set, so this brings a candidate's copies together.
fn is_older(a: Candidate, b: Candidate) -> Bool {
  a.ticket < b.ticket or (a.ticket == b.ticket and a.gate.gauge < b.gate.gauge)
}
