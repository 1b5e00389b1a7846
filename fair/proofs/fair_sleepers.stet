// Why a list that no stake holds up can proceed, and why the candidates overlook nobody who can.

part of fair_sleepers

// All that other modules' proofs see of a sleeper.
pub spec data SleeperView { request: Request, ticket: Int }

pub spec fn FairSleepers.view(self, slot: Slot) -> SleeperView? {
  sleeper = try @sleepers.get(slot)
  SleeperView { request: Request.of(sleeper.set, sleeper.ops), ticket: sleeper.ticket }
}

// The list as it was submitted.
pub spec fn FairSleepers.list_of(self, slot: Slot) -> [Op] { @sleepers.get(slot)?.ops else [] }

pub spec fn FairSleepers.has_changed(
  self,
  before: FairSleepers,
  changed: Slot,
  view: SleeperView?,
) -> Bool {
  every slot: Slot {
    @view(slot) == if slot == changed { view } else { before.view(slot) }
  }
}

pub spec fn FairSleepers.has_sleepers_of(self, before: FairSleepers) -> Bool {
  every slot: Slot { @view(slot) == before.view(slot) }
}

// Whether a list would set back a sleeper that has a lower ticket.
pub spec fn FairSleepers.is_held_up(self, request: Request, ticket: Int, values: [Int]) -> Bool {
  opaque
  any slot: Slot {
    @view(slot) is some(other)
      and other.request.set == request.set
      and other.ticket < ticket
      and not needs.is_hopeless(other.request.ops)
      and needs.sets_back(values, request.ops, other.request.ops)
  }
}

pub spec fn FairSleepers.can_go(self, request: Request, ticket: Int, values: [Int]) -> Bool {
  can_proceed(values, request.ops) and not @is_held_up(request, ticket, values)
}

// Whether a new list could subtract any amount up to `spare` from a counter, and no more.
pub spec fn FairSleepers.can_spare(self, counters: CounterSet, counter: Int, spare: Int) -> Bool {
  opaque
  every amount: Amount {
    every has_undo: Bool {
      request = Request.of(counters.id, taking(counter, amount, has_undo))
      @can_go(request, Int.max_value(), counters.values) == (amount <= spare)
    }
  }
}

pub spec fn FairSleepers.is_valid(self) -> Bool {
  opaque
  @has_valid_parts()
    and @has_valid_sleepers()
    and @has_right_entries()
    and @has_true_twins()
    and @leaves_out_no_harm()
}

spec fn FairSleepers.row(self, gate: GateId) -> Row { @rows.get(gate) else :empty }

pub spec fn FairSleepers.has_valid_parts(self) -> Bool {
  is_heap(@candidates.items(), is_older) and every gate: GateId { @row(gate).is_valid() }
}

spec fn FairSleepers.has_valid_sleepers(self) -> Bool {
  every slot: Slot {
    if @sleepers.get(slot) is some(sleeper) { sleeper.is_valid() }
  }
}

spec fn Sleeper.is_valid(self) -> Bool {
  0 <= @ticket < Int.max_value()
    and @stakes.has(@watched)
    and describe(@all_stakes, Request.of(@set, @ops).ops)
    and every gauge: Int {
      @stakes.get(gauge) == @all_stakes.get(gauge)
        or is_left_out(@stakes, @all_stakes, gauge)
        or (gauge < roll and @stakes.get(gauge) == twin_stake)
    }
}

spec fn is_left_out(stakes: Stakes, all: Stakes, gauge: Int) -> Bool {
  gauge != roll and not stakes.has(gauge) and all.get(gauge)?.need == no_need
}

// Whether no sleeper that's older than this one has a need where it has left out a stake.
spec fn FairSleepers.can_leave_out(self, sleeper: Sleeper) -> Bool {
  every gate: GateId {
    if gate.set == sleeper.set and is_left_out(sleeper.stakes, sleeper.all_stakes, gate.gauge) {
      @row(gate).needs_nothing_before(sleeper.ticket)
    }
  }
}

spec fn FairSleepers.leaves_out_no_harm(self) -> Bool {
  opaque
  every slot: Slot {
    if @sleepers.get(slot) is some(sleeper) { @can_leave_out(sleeper) }
  }
}

// Whether these are the stakes of a sleeper with this list.
spec fn describe(stakes: Stakes, ops: [Op]) -> Bool {
  opaque
  stakes.has(roll)
    and (if needs.is_hopeless(ops) {
      stand_for(stakes, []) and stakes.get(roll) == Stake { need: 1 }
    } else {
      stand_for(stakes, ops) and stakes.get(roll) == Stake {}
    })
    and every gauge: Int { gauge >= roll or not stakes.has(gauge) }
}

// The entry that a task should have in a row.
spec fn FairSleepers.entry_of(self, slot: Slot, gate: GateId) -> Entry? {
  sleeper = try @sleepers.get(slot)
  if sleeper.set != gate.set { return none }
  stake = try sleeper.stakes.get(gate.gauge)
  Entry { ticket: sleeper.ticket, slot, stake, is_watching: gate.gauge == sleeper.watched }
}

// Whether the rows have just the sleepers' entries.
spec fn FairSleepers.has_right_entries(self) -> Bool {
  opaque
  every gate: GateId {
    (every slot: Slot {
      if @entry_of(slot, gate) is some(entry) { @row(gate).get(entry.ticket) == entry }
    })
      and every ticket: Int {
        if @row(gate).get(ticket) is some(entry) { @entry_of(entry.slot, gate) == entry }
      }
  }
}

// Whether each watcher in a row that's met at this level has a candidate there that's as old.
pub spec fn FairSleepers.covers(self, gate: GateId, level: Level) -> Bool {
  covers_row(@row(gate), @candidates.items(), gate, level)
}

spec fn covers_row(row: Row, candidates: [Candidate], gate: GateId, level: Level) -> Bool {
  opaque
  every ticket: Int {
    if row.is_met(ticket, level.value) {
      any candidate in candidates { candidate.gate == gate and candidate.ticket <= ticket }
    }
  }
}

pub spec fn FairSleepers.covers_set(self, set: Id<CounterSet>, values: [Int]) -> Bool {
  every gate: GateId {
    if gate.set == set { @covers(gate, Level.of(values, gate)) }
  }
}

// Whether the gauges that a list raises are covered.
pub spec fn FairSleepers.covers_raised(self, counters: CounterSet, ops: [Op]) -> Bool {
  every gate: GateId {
    if gate.set == counters.id and dispatch.raises(ops, gate.gauge) {
      @covers(gate, Level.of(counters.values, gate))
    }
  }
}

pub spec fn FairSleepers.covers_as_much_as(self, before: FairSleepers) -> Bool {
  every gate: GateId {
    every level: Level {
      if before.covers(gate, level) { @covers(gate, level) }
    }
  }
}

// The same, going only by the present levels of one set.
pub spec fn FairSleepers.keeps_up_with(self, before: FairSleepers, counters: CounterSet) -> Bool {
  every gate: GateId {
    every level: Level {
      if before.covers(gate, level)
          and (gate.set != counters.id or level == Level.of(counters.values, gate)) {
        @covers(gate, level)
      }
    }
  }
}

pub spec fn FairSleepers.only_adds_candidates(self, before: FairSleepers) -> Bool {
  identical(self, FairSleepers { ..before, candidates: @candidates })
    and @has_valid_parts()
    and (not before.is_valid() or @is_valid())
    and @covers_as_much_as(before)
}

pub spec fn FairSleepers.next_gate(self) -> GateId? { @candidates.peek()?.gate }

spec fn FairSleepers.allows(
  self,
  counters: CounterSet,
  gauge: Int,
  stake: Stake,
  ticket: Int,
) -> Bool {
  @row(GateId { set: counters.id, gauge }).allows(stake, ticket, level_of(counters.values, gauge))
}

// Whether none of a list's stakes in the counters holds it up.
spec fn FairSleepers.allows_all(
  self,
  set: Id<CounterSet>,
  stakes: Stakes,
  ticket: Int,
  values: [Int],
) -> Bool {
  every gate: GateId {
    if gate.set == set {
      @row(gate).allows(stake_in(stakes, gate.gauge), ticket, level_of(values, gate.gauge))
    }
  }
}

proof fn look_at(fair: FairSleepers, slot: Slot, gate: GateId) {
  require fair.is_valid()
  claim if fair.sleepers.get(slot) is some(sleeper) {
    sleeper.is_valid() and sleeper.stakes.has(roll)
  }

  claim if fair.entry_of(slot, gate) is some(entry) { fair.row(gate).get(entry.ticket) == entry }
}

proof fn look_in_row(fair: FairSleepers, gate: GateId) {
  require fair.is_valid()
  claim fair.has_valid_parts()
  claim every ticket: Int {
    if fair.row(gate).get(ticket) is some(entry) { fair.entry_of(entry.slot, gate) == entry }
  }
}

// What an older sleeper needs is in the rows.
proof fn setbacks_are_seen(
  fair: FairSleepers,
  request: Request,
  stakes: Stakes,
  ticket: Int,
  values: [Int],
  slot: Slot,
) {
  require fair.is_valid(), stand_for(stakes, request.ops), are_values(values)
  require can_proceed(values, request.ops), fair.allows_all(request.set, stakes, ticket, values)
  claim if fair.view(slot) is some(other)
      and other.request.set == request.set
      and other.ticket < ticket {
    needs.is_hopeless(other.request.ops)
      or not needs.sets_back(values, request.ops, other.request.ops)
  }

  if fair.sleepers.get(slot) is some(other) and other.set == request.set and other.ticket < ticket {
    ops = Request.of(other.set, other.ops).ops
    if not needs.is_hopeless(ops) {
      losses_tell(stakes, request.ops, other.all_stakes, ops, values)
      prove every gauge: Int {
        not hurts(
          stake_in(stakes, gauge),
          stake_in(other.all_stakes, gauge).need,
          level_of(values, gauge),
        )
      } by {
        gate = GateId { set: request.set, gauge }
        look_at(fair, slot, gate)
      }
    }
  }
}

// Each need in a row is an older sleeper's.
proof fn needs_are_real(
  fair: FairSleepers,
  request: Request,
  stakes: Stakes,
  ticket: Int,
  values: [Int],
  gate: GateId,
  older: Int,
) {
  require fair.is_valid(), stand_for(stakes, request.ops), are_values(values)
  require fair.can_go(request, ticket, values), gate.set == request.set, older < ticket
  claim if fair.row(gate).get(older) is some(entry) {
    not hurts(stake_in(stakes, gate.gauge), entry.stake.need, level_of(values, gate.gauge))
  }

  look_in_row(fair, gate)
  if gate.gauge >= 0
      and fair.row(gate).get(older) is some(entry)
      and fair.sleepers.get(entry.slot) is some(other) {
    ops = Request.of(other.set, other.ops).ops
    look_at(fair, entry.slot, gate)
    prove entry.stake == stake_in(other.all_stakes, gate.gauge)
    if needs.is_hopeless(ops) {
      prove stand_for(other.all_stakes, [])
      prove entry.stake.need == no_need
    } else {
      prove fair.view(entry.slot) is not none
      losses_tell(stakes, request.ops, other.all_stakes, ops, values)
    }
  }
}

proof fn stakes_tell(
  fair: FairSleepers,
  request: Request,
  stakes: Stakes,
  ticket: Int,
  values: [Int],
) {
  require fair.is_valid(), stand_for(stakes, request.ops), are_values(values)
  require are_within(request.ops, values.size)
  claim fair.allows_all(request.set, stakes, ticket, values) == fair.can_go(request, ticket, values)

  needs_tell(stakes, request.ops, values)
  if fair.allows_all(request.set, stakes, ticket, values) {
    prove every gauge: Int {
      reaches(level_of(values, gauge), stake_in(stakes, gauge).need)
    } by {
      prove fair.row(GateId { set: request.set, gauge })
        .allows(stake_in(stakes, gauge), ticket, level_of(values, gauge))
    }

    prove every slot: Slot {
      if fair.view(slot) is some(other)
          and other.request.set == request.set
          and other.ticket < ticket {
        needs.is_hopeless(other.request.ops)
          or not needs.sets_back(values, request.ops, other.request.ops)
      }
    } by {
      setbacks_are_seen(fair, request, stakes, ticket, values, slot)
    }
  } else if fair.can_go(request, ticket, values) {
    prove every gate: GateId {
      every older: Int {
        if gate.set == request.set and older < ticket and fair.row(gate).get(older) is some(entry) {
          not hurts(stake_in(stakes, gate.gauge), entry.stake.need, level_of(values, gate.gauge))
        }
      }
    } by {
      needs_are_real(fair, request, stakes, ticket, values, gate, older)
    }
  }
}

// What a task's list needs a counter to reach, if it's protected on this set.
spec fn FairSleepers.need_of(self, slot: Slot, set: Id<CounterSet>, counter: Int) -> Int {
  request = @view(slot)?.request else return 0
  if request.set != set or needs.is_hopeless(request.ops) { return 0 }
  needs.least_needed(request.ops, counter)
}

proof fn entries_have_the_needs(
  fair: FairSleepers,
  slot: Slot,
  set: Id<CounterSet>,
  counter: Size,
) {
  spec gate = GateId { set, gauge: 2 * counter }
  spec need = fair.need_of(slot, set, counter)

  require fair.is_valid()

  claim (fair.entry_of(slot, gate)?.stake.need else no_need)
    == if need > 0 { need } else { no_need }

  look_at(fair, slot, gate)
  if fair.sleepers.get(slot) is some(sleeper) and sleeper.set == set {
    ops = Request.of(set, sleeper.ops).ops
    if needs.is_hopeless(ops) {
      prove stand_for(sleeper.all_stakes, [])
    } else {
      prove stand_for(sleeper.all_stakes, ops)
    }
  }
}

// The most that's needed in a counter's row is the most that a protected sleeper needs of it.
proof fn rows_tell_what_is_spare(
  fair: FairSleepers,
  counters: CounterSet,
  counter: Size,
  needed: Int,
  spare: Int,
) {
  spec gate = GateId { set: counters.id, gauge: 2 * counter }

  require fair.is_valid(), counter < counters.values.size
  require every ticket: Int {
    if ticket < Int.max_value() and fair.row(gate).get(ticket) is some(entry) {
      entry.stake.need <= needed
    }
  }

  require needed == no_need or any ticket: Int {
    fair.row(gate).get(ticket) is some(entry) and entry.stake.need == needed
  }

  require spare == max(counters.values[counter] - max(needed, 0), 0)

  claim fair.can_spare(counters, counter, spare)

  prove every slot: Slot {
    fair.need_of(slot, counters.id, counter) <= max(needed, 0)
      and if fair.view(slot) is some(view) { view.ticket < Int.max_value() }
  } by {
    entries_have_the_needs(fair, slot, counters.id, counter)
  }

  prove every ticket: Int {
    if fair.row(gate).get(ticket) is some(entry) and entry.stake.need > 0 {
      fair.need_of(entry.slot, counters.id, counter) == entry.stake.need
    }
  }

  prove every amount: Amount {
    every has_undo: Bool {
      request = Request.of(counters.id, taking(counter, amount, has_undo))
      fair.can_go(request, Int.max_value(), counters.values) == (amount <= spare)
    }
  } by {
    needs_decide_a_subtraction(fair, counters, counter, amount, has_undo)
  }
}

proof fn needs_decide_a_subtraction(
  fair: FairSleepers,
  counters: CounterSet,
  counter: Size,
  amount: Amount,
  has_undo: Bool,
) {
  spec request = Request.of(counters.id, taking(counter, amount, has_undo))
  spec left = counters.values[counter] - amount

  require counter < counters.values.size
  require every slot: Slot {
    if fair.view(slot) is some(view) { view.ticket < Int.max_value() }
  }

  claim fair.can_go(request, Int.max_value(), counters.values)
    == (amount == 0
      or (left >= 0 and every slot: Slot { fair.need_of(slot, counters.id, counter) <= left }))

  prove every other: Int {
    operations.net_change(request.ops, other) == if other == counter { -amount } else { 0 }
  }
}

// If no stake in a counter holds a sleeper up, then its oldest twin's watched stake is met.
proof fn free_sleepers_are_seen(fair: FairSleepers, slot: Slot, sleeper: Sleeper, values: [Int]) {
  require fair.is_valid(), identical(fair.sleepers.get(slot), some(sleeper))
  require fair.covers_set(sleeper.set, values), sleeper.stakes.get(roll) == Stake {}
  require fair.allows_all(sleeper.set, sleeper.stakes, sleeper.ticket, values), sleeper.ticket >= 0
  decreases sleeper.ticket
  claim fair.has_candidates() and fair.oldest_candidate() <= sleeper.ticket

  gate = GateId { set: sleeper.set, gauge: sleeper.watched }
  row = fair.row(gate)
  look_at(fair, slot, gate)
  look_in_row(fair, gate)
  prove fair.covers(gate, Level.of(values, gate))
  if gate.gauge < roll {
    prove every older: Int {
      if older < sleeper.ticket and row.get(older) is not none {
        fair.has_candidates() and fair.oldest_candidate() <= older
      }
    } by {
      if row.get(older) is some(entry) and fair.sleepers.get(entry.slot) is some(twin) {
        look_at(fair, entry.slot, gate)
        look_at_twins(fair, entry.slot, slot, gate)
        older_twins_are_free(fair, twin, sleeper, values)
        free_sleepers_are_seen(fair, entry.slot, twin, values)
      }
    }
  }

  prove row.is_met(sleeper.ticket, level_of(values, gate.gauge))
    or (fair.has_candidates() and fair.oldest_candidate() <= sleeper.ticket)
}

// A sleeper that could proceed is no older than the oldest candidate.
pub proof fn none_is_overlooked(fair: FairSleepers, slot: Slot, view: SleeperView, values: [Int]) {
  require fair.is_valid(), fair.view(slot) == view, are_values(values)
  require fair.covers_set(view.request.set, values), fair.can_go(view.request, view.ticket, values)
  claim fair.has_candidates() and fair.oldest_candidate() <= view.ticket

  look_at(fair, slot, GateId { set: view.request.set, gauge: roll })
  needs.hopeless_lists_never_proceed(values, view.request.ops)
  if fair.sleepers.get(slot) is some(sleeper) {
    stakes_tell(fair, view.request, sleeper.all_stakes, view.ticket, values)
    free_sleepers_are_seen(fair, slot, sleeper, values)
  }
}

// A sleeper whose stakes are all met can proceed.
proof fn met_sleepers_can_go(fair: FairSleepers, slot: Slot, counters: CounterSet) {
  require fair.is_valid()
  claim if fair.sleepers.get(slot) is some(sleeper)
      and sleeper.set == counters.id
      and fair.allows_each(counters, sleeper.stakes, sleeper.ticket)
      and are_within(Request.of(sleeper.set, sleeper.ops).ops, counters.values.size) {
    fair.can_go(Request.of(sleeper.set, sleeper.ops), sleeper.ticket, counters.values)
  }

  if fair.sleepers.get(slot) is some(sleeper)
      and fair.allows_each(counters, sleeper.stakes, sleeper.ticket) {
    request = Request.of(sleeper.set, sleeper.ops)
    if are_within(request.ops, counters.values.size) {
      prove fair.can_leave_out(sleeper)
      stakes_tell(fair, request, sleeper.all_stakes, sleeper.ticket, counters.values)
    }
  }
}

spec fn FairSleepers.allows_each(self, counters: CounterSet, stakes: Stakes, ticket: Int) -> Bool {
  every gauge: Int {
    if stakes.get(gauge) is some(stake) { @allows(counters, gauge, stake, ticket) }
  }
}

pub proof fn lower_levels_are_covered(fair: FairSleepers, gate: GateId, high: Level, low: Level) {
  claim if fair.covers(gate, high) and low.value <= high.value { fair.covers(gate, low) }
}

// A set that has no sleepers has nothing to notice.
pub proof fn empty_sets_are_covered(fair: FairSleepers, set: Id<CounterSet>, values: [Int]) {
  require fair.is_valid(), every slot: Slot { fair.view(slot)?.request.set != set }
  claim fair.covers_set(set, values)
}

// Whether the only change to the sleepers and the rows is to one task, with this set and ticket.
spec fn FairSleepers.differs_only_at(
  self,
  before: FairSleepers,
  changed: Slot,
  set: Id<CounterSet>,
  ticket: Int,
) -> Bool {
  (every slot: Slot {
    slot == changed or identical(@sleepers.get(slot), before.sleepers.get(slot))
  })
    and every gate: GateId {
      if gate.set == set {
        @row(gate).has_changed(before.row(gate), ticket, @entry_of(changed, gate))
      } else {
        identical(@row(gate), before.row(gate))
      }
    }
}

proof fn one_sleeper_changes(
  before: FairSleepers,
  after: FairSleepers,
  changed: Slot,
  set: Id<CounterSet>,
  ticket: Int,
) {
  require before.is_valid(),
    after.has_valid_parts(),
    after.differs_only_at(before, changed, set, ticket)
  require every slot: Slot {
    if before.sleepers.get(slot) is some(sleeper) {
      (slot == changed) == (sleeper.set == set and sleeper.ticket == ticket)
    }
  }

  require if after.sleepers.get(changed) is some(sleeper) {
    sleeper.is_valid()
      and sleeper.set == set
      and sleeper.ticket == ticket
      and before.suits_its_twins(set, sleeper.stakes, ticket)
      and before.can_leave_out(sleeper)
      and if before.sleepers.get(changed) is some(was) {
        are_all_in(sleeper.stakes, was.stakes)
      } else {
        every slot: Slot {
          if before.sleepers.get(slot) is some(other) { other.ticket < ticket }
        }
      }
  }

  claim after.is_valid() and after.has_changed(before, changed, after.view(changed))

  prove every gate: GateId {
    every slot: Slot {
      if after.entry_of(slot, gate) is some(entry) { after.row(gate).get(entry.ticket) == entry }
    }
  }

  prove every gate: GateId {
    every other: Int {
      if after.row(gate).get(other) is some(entry) { after.entry_of(entry.slot, gate) == entry }
    }
  }

  prove every slot: Slot {
    if after.sleepers.get(slot) is some(sleeper) {
      after.needs_no_more_than(before, sleeper.ticket, sleeper.set)
    }
  } by {
    prove every gate: GateId {
      if gate.set == set {
        before.row(gate).get(ticket) == before.entry_of(changed, gate)
      }
    }
  }

  twins_stay_true(before, after, changed)
  prove every slot: Slot {
    if after.sleepers.get(slot) is some(sleeper) { after.can_leave_out(sleeper) }
  } by {
    if before.sleepers.get(slot) is some(was) { prove before.can_leave_out(was) }
  }
}

// No other sleeper has an entry with a sleeper's ticket.
proof fn own_entries_are_known(fair: FairSleepers, slot: Slot) {
  require fair.is_valid()
  claim every gate: GateId {
    if fair.sleepers.get(slot) is some(sleeper) and gate.set == sleeper.set {
      fair.row(gate).get(sleeper.ticket) == fair.entry_of(slot, gate)
    }
  } by {
    tickets_differ(fair, slot)
  }
}

// The roll has one entry for each ticket.
proof fn tickets_differ(fair: FairSleepers, own: Slot) {
  require fair.is_valid()
  claim every slot: Slot {
    if fair.sleepers.get(slot) is some(a) and fair.sleepers.get(own) is some(b) {
      slot == own or a.set != b.set or a.ticket != b.ticket
    }
  } by {
    if fair.sleepers.get(own) is some(sleeper) {
      look_at(fair, slot, GateId { set: sleeper.set, gauge: roll })
      look_at(fair, own, GateId { set: sleeper.set, gauge: roll })
    }
  }
}

// Nothing is missed if a sleeper that comes, or moves on, watches a stake that isn't met.
proof fn nothing_is_missed(
  before: FairSleepers,
  after: FairSleepers,
  changed: Slot,
  counters: CounterSet,
  ticket: Int,
) {
  require after.differs_only_at(before, changed, counters.id, ticket),
    identical(after.candidates, before.candidates)
  require every gate: GateId {
    if gate.set == counters.id {
      before.row(gate).ends_before(ticket)
        or before.row(gate).get(ticket)?.stake == after.entry_of(changed, gate)?.stake
    }
  }

  require after.sleepers.get(changed) is some(sleeper)
    and sleeper.stakes.get(sleeper.watched) is some(stake)
    and not before.allows(counters, sleeper.watched, stake, ticket)

  claim after.keeps_up_with(before, counters)
}
