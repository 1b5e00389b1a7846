// Why a list that no stake holds up can proceed, and why the candidates overlook nobody who can.

part of fair_sleepers

// All that other modules' proofs see of a sleeper.
pub spec data SleeperView { request: Request, ticket: Int }

pub spec fn FairSleepers.view(self, slot: Slot) -> SleeperView? {
  sleeper = try @sleepers.get(slot)
  SleeperView { request: Request.of(sleeper.set, sleeper.ops), ticket: sleeper.ticket }
}

// The list as it was submitted.
pub spec fn FairSleepers.list_of(self, slot: Slot) -> [Op] { @sleepers.get(slot)?.ops else [] }

pub spec fn FairSleepers.has_changed(
  self,
  before: FairSleepers,
  changed: Slot,
  view: SleeperView?,
) -> Bool {
  every slot: Slot {
    @view(slot) == if slot == changed { view } else { before.view(slot) }
  }
}

pub spec fn FairSleepers.has_sleepers_of(self, before: FairSleepers) -> Bool {
  every slot: Slot { @view(slot) == before.view(slot) }
}

// Whether a list would set back a sleeper that has a lower ticket.
pub spec fn FairSleepers.is_held_up(self, request: Request, ticket: Int, values: [Int]) -> Bool {
  opaque
  any slot: Slot {
    @view(slot) is some(other)
      and other.request.set == request.set
      and other.ticket < ticket
      and not needs.is_hopeless(other.request.ops)
      and needs.sets_back(values, request.ops, other.request.ops)
  }
}

pub spec fn FairSleepers.can_go(self, request: Request, ticket: Int, values: [Int]) -> Bool {
  can_proceed(values, request.ops) and not @is_held_up(request, ticket, values)
}

// Whether a new list could subtract any amount up to `spare` from a counter, and no more.
pub spec fn FairSleepers.can_spare(self, counters: CounterSet, counter: Int, spare: Int) -> Bool {
  opaque
  every amount: Amount {
    every has_undo: Bool {
      request = Request.of(counters.id, taking(counter, amount, has_undo))
      @can_go(request, Int.max_value(), counters.values) == (amount <= spare)
    }
  }
}

pub spec fn FairSleepers.is_valid(self) -> Bool {
  opaque
  @has_valid_parts()
    and @has_valid_sleepers()
    and @has_right_entries()
    and @has_true_twins()
    and @leaves_out_no_harm()
}

spec fn FairSleepers.row(self, id: RowId) -> Row { @rows.row(id) }

pub spec fn FairSleepers.has_valid_parts(self) -> Bool {
  is_heap(@candidates.items(), is_older) and @rows.is_valid()
}

spec fn FairSleepers.has_valid_sleepers(self) -> Bool {
  every slot: Slot {
    if @sleepers.get(slot) is some(sleeper) { sleeper.is_valid() }
  }
}

spec fn Sleeper.is_valid(self) -> Bool {
  0 <= @ticket < Int.max_value()
    and stand_for(@all_stakes, @request().ops)
    and needs.is_hopeless(@request().ops) == (@watched_row is none)
    and if @watched_row is some(name) {
      @stake(name) is not none and every gauge: Gauge {
        @stakes.get(gauge) == @all_stakes.get(gauge) or is_left_out(@stakes, @all_stakes, gauge)
      }
    } else {
      @twin_rows.is_empty() and every gauge: Gauge { not @stakes.has(gauge) }
    }
}

spec fn Sleeper.request(self) -> Request { Request.of(@set, @ops) }

// What it has at stake in a row, if it's in that row.
spec fn Sleeper.stake(self, name: RowName) -> Stake? { stake_in_row(@stakes, @twin_rows, name) }

spec fn stake_in_row(stakes: Stakes, twin_rows: [Int], name: RowName) -> Stake? {
  match name {
    :gauge(gauge) => stakes.get(gauge)
    :twins(number) => if twin_rows.has(number) { twin_stake } else { none }
    :roll => Stake {}
  }
}

spec fn is_left_out(stakes: Stakes, all: Stakes, gauge: Gauge) -> Bool {
  not stakes.has(gauge) and all.get(gauge)?.need == no_need
}

// Whether no sleeper that's older than this one has a need where it has left out a stake.
spec fn FairSleepers.can_leave_out(self, sleeper: Sleeper) -> Bool {
  sleeper.watched_row is none or every id: RowId {
    if id.set == sleeper.set
        and id.name is :gauge(gauge)
        and is_left_out(sleeper.stakes, sleeper.all_stakes, gauge) {
      @row(id).needs_nothing_before(sleeper.ticket)
    }
  }
}

spec fn FairSleepers.leaves_out_no_harm(self) -> Bool {
  opaque
  every slot: Slot {
    if @sleepers.get(slot) is some(sleeper) { @can_leave_out(sleeper) }
  }
}

// The entry that a task should have in a row.
spec fn FairSleepers.entry_of(self, slot: Slot, id: RowId) -> Entry? {
  (try @sleepers.get(slot)).entry(slot, id)
}

spec fn Sleeper.entry(self, slot: Slot, id: RowId) -> Entry? {
  if @set != id.set { return none }
  stake = try @stake(id.name)
  Entry { ticket: @ticket, slot, stake, is_watching: id.name == @watched_row }
}

// Whether the only change to the rows is that they have just the entries that this sleeper should.
spec fn Sleeper.has_entries_in(self, slot: Slot, rows: RowTable, before: RowTable) -> Bool {
  rows.is_valid() and every id: RowId {
    if id.set == @set {
      rows.row(id).has_changed(before.row(id), @ticket, @entry(slot, id))
    } else {
      identical(rows.row(id), before.row(id))
    }
  }
}

// Whether the rows have just the sleepers' entries.
spec fn FairSleepers.has_right_entries(self) -> Bool {
  opaque
  every id: RowId {
    (every slot: Slot {
      if @entry_of(slot, id) is some(entry) { @row(id).get(entry.ticket) == entry }
    })
      and every ticket: Int {
        if @row(id).get(ticket) is some(entry) { @entry_of(entry.slot, id) == entry }
      }
  }
}

// Whether each watcher in a row that's met at this level has a candidate there that's as old.
pub spec fn FairSleepers.covers(self, id: RowId, level: Level) -> Bool {
  covers_row(@row(id), @candidates.items(), id, level)
}

spec fn covers_row(row: Row, candidates: [Candidate], id: RowId, level: Level) -> Bool {
  opaque
  every ticket: Int {
    if row.is_met(ticket, level.value) {
      any candidate in candidates { candidate.row == id and candidate.ticket <= ticket }
    }
  }
}

pub spec fn FairSleepers.covers_set(self, set: Id<CounterSet>, values: [Int]) -> Bool {
  every id: RowId {
    if id.set == set { @covers(id, id.level(values)) }
  }
}

// Whether the gauges that a list raises are covered.
pub spec fn FairSleepers.covers_raised(self, counters: CounterSet, ops: [Op]) -> Bool {
  every id: RowId {
    if id.set == counters.id and id.name is :gauge(gauge) and dispatch.raises(ops, gauge.number) {
      @covers(id, id.level(counters.values))
    }
  }
}

pub spec fn FairSleepers.covers_as_much_as(self, before: FairSleepers) -> Bool {
  every id: RowId {
    every level: Level {
      if before.covers(id, level) { @covers(id, level) }
    }
  }
}

// The same, going only by the present levels of one set.
pub spec fn FairSleepers.keeps_up_with(self, before: FairSleepers, counters: CounterSet) -> Bool {
  every id: RowId {
    every level: Level {
      if before.covers(id, level)
          and (id.set != counters.id or level == id.level(counters.values)) {
        @covers(id, level)
      }
    }
  }
}

pub spec fn FairSleepers.only_adds_candidates(self, before: FairSleepers) -> Bool {
  identical(self, FairSleepers { ..before, candidates: @candidates })
    and @has_valid_parts()
    and (not before.is_valid() or @is_valid())
    and @covers_as_much_as(before)
}

pub spec fn FairSleepers.next_row(self) -> RowId? { @candidates.peek()?.row }

spec fn FairSleepers.allows(
  self,
  counters: CounterSet,
  name: RowName,
  stake: Stake,
  ticket: Int,
) -> Bool {
  @row(RowId { set: counters.id, name }).allows(stake, ticket, name.level_in(counters.values))
}

spec fn FairSleepers.is_held_up_in(
  self,
  counters: CounterSet,
  sleeper: Sleeper,
  name: RowName,
) -> Bool {
  sleeper.stake(name) is some(stake) and not @allows(counters, name, stake, sleeper.ticket)
}

spec fn FairSleepers.watches_unmet_row(self, slot: Slot, counters: CounterSet) -> Bool {
  @sleepers.get(slot) is some(sleeper)
    and sleeper.set == counters.id
    and sleeper.watched_row is some(name)
    and @is_held_up_in(counters, sleeper, name)
}

// Whether none of a list's stakes in the counters holds it up.
spec fn FairSleepers.allows_all(
  self,
  set: Id<CounterSet>,
  stakes: Stakes,
  ticket: Int,
  values: [Int],
) -> Bool {
  every id: RowId {
    if id.set == set and id.name is :gauge(gauge) {
      @row(id).allows(stake_in(stakes, gauge.number), ticket, level_of(values, gauge.number))
    }
  }
}

proof fn look_at(fair: FairSleepers, slot: Slot, id: RowId) {
  require fair.is_valid()
  claim if fair.sleepers.get(slot) is some(sleeper) { sleeper.is_valid() }

  claim if fair.entry_of(slot, id) is some(entry) { fair.row(id).get(entry.ticket) == entry }
}

proof fn look_in_row(fair: FairSleepers, id: RowId) {
  require fair.is_valid()
  claim fair.has_valid_parts()
  claim every ticket: Int {
    if fair.row(id).get(ticket) is some(entry) { fair.entry_of(entry.slot, id) == entry }
  }
}

// What an older sleeper needs is in the rows.
proof fn setbacks_are_seen(
  fair: FairSleepers,
  request: Request,
  stakes: Stakes,
  ticket: Int,
  values: [Int],
  slot: Slot,
) {
  require fair.is_valid(), stand_for(stakes, request.ops), are_values(values)
  require can_proceed(values, request.ops), fair.allows_all(request.set, stakes, ticket, values)
  claim if fair.view(slot) is some(other)
      and other.request.set == request.set
      and other.ticket < ticket {
    needs.is_hopeless(other.request.ops)
      or not needs.sets_back(values, request.ops, other.request.ops)
  }

  if fair.sleepers.get(slot) is some(other) and other.set == request.set and other.ticket < ticket {
    ops = Request.of(other.set, other.ops).ops
    if not needs.is_hopeless(ops) {
      losses_tell(stakes, request.ops, other.all_stakes, ops, values)
      prove every gauge: Int {
        not hurts(
          stake_in(stakes, gauge),
          stake_in(other.all_stakes, gauge).need,
          level_of(values, gauge),
        )
      } by {
        id = RowId { set: request.set, name: :gauge(Gauge { number: gauge }) }
        look_at(fair, slot, id)
      }
    }
  }
}

// Each need in a row is an older sleeper's.
proof fn needs_are_real(
  fair: FairSleepers,
  request: Request,
  stakes: Stakes,
  ticket: Int,
  values: [Int],
  id: RowId,
  older: Int,
) {
  require fair.is_valid(), stand_for(stakes, request.ops), are_values(values)
  require fair.can_go(request, ticket, values), id.set == request.set, older < ticket
  claim if id.name is :gauge(gauge) and fair.row(id).get(older) is some(entry) {
    not hurts(stake_in(stakes, gauge.number), entry.stake.need, level_of(values, gauge.number))
  }

  look_in_row(fair, id)
  if id.name is :gauge(gauge)
      and gauge.number >= 0
      and fair.row(id).get(older) is some(entry)
      and fair.sleepers.get(entry.slot) is some(other) {
    ops = Request.of(other.set, other.ops).ops
    look_at(fair, entry.slot, id)
    prove fair.view(entry.slot) is not none
    losses_tell(stakes, request.ops, other.all_stakes, ops, values)
  }
}

proof fn stakes_tell(
  fair: FairSleepers,
  request: Request,
  stakes: Stakes,
  ticket: Int,
  values: [Int],
) {
  require fair.is_valid(), stand_for(stakes, request.ops), are_values(values)
  require are_within(request.ops, values.size)
  claim fair.allows_all(request.set, stakes, ticket, values) == fair.can_go(request, ticket, values)

  needs_tell(stakes, request.ops, values)
  if fair.allows_all(request.set, stakes, ticket, values) {
    prove every gauge: Int {
      reaches(level_of(values, gauge), stake_in(stakes, gauge).need)
    } by {
      prove fair.row(RowId { set: request.set, name: :gauge(Gauge { number: gauge }) })
        .allows(stake_in(stakes, gauge), ticket, level_of(values, gauge))
    }

    prove every slot: Slot {
      if fair.view(slot) is some(other)
          and other.request.set == request.set
          and other.ticket < ticket {
        needs.is_hopeless(other.request.ops)
          or not needs.sets_back(values, request.ops, other.request.ops)
      }
    } by {
      setbacks_are_seen(fair, request, stakes, ticket, values, slot)
    }
  } else if fair.can_go(request, ticket, values) {
    prove every id: RowId {
      every older: Int {
        if id.set == request.set
            and id.name is :gauge(gauge)
            and older < ticket
            and fair.row(id).get(older) is some(entry) {
          not hurts(
            stake_in(stakes, gauge.number),
            entry.stake.need,
            level_of(values, gauge.number),
          )
        }
      }
    } by {
      needs_are_real(fair, request, stakes, ticket, values, id, older)
    }
  }
}

// What a task's list needs a counter to reach, if it's protected on this set.
spec fn FairSleepers.need_of(self, slot: Slot, set: Id<CounterSet>, counter: Int) -> Int {
  request = @view(slot)?.request else return 0
  if request.set != set or needs.is_hopeless(request.ops) { return 0 }
  needs.least_needed(request.ops, counter)
}

proof fn entries_have_the_needs(
  fair: FairSleepers,
  slot: Slot,
  set: Id<CounterSet>,
  counter: Size,
) {
  spec id = RowId { set, name: :gauge(Gauge { number: 2 * counter }) }
  spec need = fair.need_of(slot, set, counter)

  require fair.is_valid()

  claim (fair.entry_of(slot, id)?.stake.need else no_need) == if need > 0 { need } else { no_need }

  look_at(fair, slot, id)
}

// The most that's needed in a counter's row is the most that a protected sleeper needs of it.
proof fn rows_tell_what_is_spare(
  fair: FairSleepers,
  counters: CounterSet,
  counter: Size,
  needed: Int,
  spare: Int,
) {
  spec id = RowId { set: counters.id, name: :gauge(Gauge { number: 2 * counter }) }

  require fair.is_valid(), counter < counters.values.size
  require every ticket: Int {
    if ticket < Int.max_value() and fair.row(id).get(ticket) is some(entry) {
      entry.stake.need <= needed
    }
  }

  require needed == no_need or any ticket: Int {
    fair.row(id).get(ticket) is some(entry) and entry.stake.need == needed
  }

  require spare == max(counters.values[counter] - max(needed, 0), 0)

  claim fair.can_spare(counters, counter, spare)

  prove every slot: Slot {
    fair.need_of(slot, counters.id, counter) <= max(needed, 0)
      and if fair.view(slot) is some(view) { view.ticket < Int.max_value() }
  } by {
    entries_have_the_needs(fair, slot, counters.id, counter)
  }

  prove every ticket: Int {
    if fair.row(id).get(ticket) is some(entry) and entry.stake.need > 0 {
      fair.need_of(entry.slot, counters.id, counter) == entry.stake.need
    }
  }

  prove every amount: Amount {
    every has_undo: Bool {
      request = Request.of(counters.id, taking(counter, amount, has_undo))
      fair.can_go(request, Int.max_value(), counters.values) == (amount <= spare)
    }
  } by {
    needs_decide_a_subtraction(fair, counters, counter, amount, has_undo)
  }
}

proof fn needs_decide_a_subtraction(
  fair: FairSleepers,
  counters: CounterSet,
  counter: Size,
  amount: Amount,
  has_undo: Bool,
) {
  spec request = Request.of(counters.id, taking(counter, amount, has_undo))
  spec left = counters.values[counter] - amount

  require counter < counters.values.size
  require every slot: Slot {
    if fair.view(slot) is some(view) { view.ticket < Int.max_value() }
  }

  claim fair.can_go(request, Int.max_value(), counters.values)
    == (amount == 0
      or (left >= 0 and every slot: Slot { fair.need_of(slot, counters.id, counter) <= left }))

  prove every other: Int {
    operations.net_change(request.ops, other) == if other == counter { -amount } else { 0 }
  }
}

// If no stake in a counter holds a sleeper up, then its oldest twin's watched stake is met.
proof fn free_sleepers_are_seen(fair: FairSleepers, slot: Slot, sleeper: Sleeper, values: [Int]) {
  require fair.is_valid(), identical(fair.sleepers.get(slot), some(sleeper))
  require fair.covers_set(sleeper.set, values), sleeper.watched_row is not none
  require fair.allows_all(sleeper.set, sleeper.stakes, sleeper.ticket, values), sleeper.ticket >= 0
  decreases sleeper.ticket
  claim fair.has_candidates() and fair.oldest_candidate() <= sleeper.ticket

  id = RowId { set: sleeper.set, name: sleeper.watched_row else :roll }
  row = fair.row(id)
  look_at(fair, slot, id)
  look_in_row(fair, id)
  if id.name is :twins(_) {
    prove every older: Int {
      if older < sleeper.ticket and row.get(older) is not none {
        fair.has_candidates() and fair.oldest_candidate() <= older
      }
    } by {
      if row.get(older) is some(entry) and fair.sleepers.get(entry.slot) is some(twin) {
        look_at(fair, entry.slot, id)
        look_at_twins(fair, entry.slot, slot, id)
        older_twins_are_free(fair, twin, sleeper, values)
        free_sleepers_are_seen(fair, entry.slot, twin, values)
      }
    }
  }

  prove row.is_met(sleeper.ticket, id.name.level_in(values))
    or (fair.has_candidates() and fair.oldest_candidate() <= sleeper.ticket)
}

// A sleeper that could proceed is no older than the oldest candidate.
pub proof fn none_is_overlooked(fair: FairSleepers, slot: Slot, view: SleeperView, values: [Int]) {
  require fair.is_valid(), fair.view(slot) == view, are_values(values)
  require fair.covers_set(view.request.set, values), fair.can_go(view.request, view.ticket, values)
  claim fair.has_candidates() and fair.oldest_candidate() <= view.ticket

  look_at(fair, slot, RowId { set: view.request.set, name: :roll })
  needs.hopeless_lists_never_proceed(values, view.request.ops)
  if fair.sleepers.get(slot) is some(sleeper) {
    stakes_tell(fair, view.request, sleeper.all_stakes, view.ticket, values)
    free_sleepers_are_seen(fair, slot, sleeper, values)
  }
}

// A sleeper whose stakes are all met can proceed.
proof fn met_sleepers_can_go(fair: FairSleepers, slot: Slot, counters: CounterSet) {
  require fair.is_valid()
  claim if fair.sleepers.get(slot) is some(sleeper)
      and sleeper.set == counters.id
      and sleeper.watched_row is not none
      and fair.allows_each(counters, sleeper.stakes, sleeper.ticket)
      and are_within(Request.of(sleeper.set, sleeper.ops).ops, counters.values.size) {
    fair.can_go(Request.of(sleeper.set, sleeper.ops), sleeper.ticket, counters.values)
  }

  if fair.sleepers.get(slot) is some(sleeper)
      and sleeper.watched_row is not none
      and fair.allows_each(counters, sleeper.stakes, sleeper.ticket) {
    request = Request.of(sleeper.set, sleeper.ops)
    if are_within(request.ops, counters.values.size) {
      prove fair.can_leave_out(sleeper)
      stakes_tell(fair, request, sleeper.all_stakes, sleeper.ticket, counters.values)
    }
  }
}

spec fn FairSleepers.allows_each(self, counters: CounterSet, stakes: Stakes, ticket: Int) -> Bool {
  every gauge: Gauge {
    if stakes.get(gauge) is some(stake) { @allows(counters, :gauge(gauge), stake, ticket) }
  }
}

pub proof fn lower_levels_are_covered(fair: FairSleepers, id: RowId, high: Level, low: Level) {
  claim if fair.covers(id, high) and low.value <= high.value { fair.covers(id, low) }
}

// A set that has no sleepers has nothing to notice.
pub proof fn empty_sets_are_covered(fair: FairSleepers, set: Id<CounterSet>, values: [Int]) {
  require fair.is_valid(), every slot: Slot { fair.view(slot)?.request.set != set }
  claim fair.covers_set(set, values)
}

// Whether the only change to the sleepers and the rows is to one task, with this set and ticket.
spec fn FairSleepers.differs_only_at(
  self,
  before: FairSleepers,
  changed: Slot,
  set: Id<CounterSet>,
  ticket: Int,
) -> Bool {
  (every slot: Slot {
    slot == changed or identical(@sleepers.get(slot), before.sleepers.get(slot))
  })
    and every id: RowId {
      if id.set == set {
        @row(id).has_changed(before.row(id), ticket, @entry_of(changed, id))
      } else {
        identical(@row(id), before.row(id))
      }
    }
}

proof fn one_sleeper_changes(
  before: FairSleepers,
  after: FairSleepers,
  changed: Slot,
  set: Id<CounterSet>,
  ticket: Int,
) {
  require before.is_valid(),
    after.has_valid_parts(),
    after.differs_only_at(before, changed, set, ticket)
  require every slot: Slot {
    if before.sleepers.get(slot) is some(sleeper) {
      (slot == changed) == (sleeper.set == set and sleeper.ticket == ticket)
    }
  }

  require if after.sleepers.get(changed) is some(sleeper) {
    sleeper.is_valid()
      and sleeper.set == set
      and sleeper.ticket == ticket
      and before.suits_its_twins(sleeper)
      and before.can_leave_out(sleeper)
      and if before.sleepers.get(changed) is some(was) {
        are_all_in(sleeper.stakes, was.stakes)
      } else {
        every slot: Slot {
          if before.sleepers.get(slot) is some(other) { other.ticket < ticket }
        }
      }
  }

  claim after.is_valid() and after.has_changed(before, changed, after.view(changed))

  prove every id: RowId {
    every slot: Slot {
      if after.entry_of(slot, id) is some(entry) { after.row(id).get(entry.ticket) == entry }
    }
  }

  prove every id: RowId {
    every other: Int {
      if after.row(id).get(other) is some(entry) { after.entry_of(entry.slot, id) == entry }
    }
  }

  prove every slot: Slot {
    if after.sleepers.get(slot) is some(sleeper) {
      after.needs_no_more_than(before, sleeper.ticket, sleeper.set)
    }
  } by {
    prove every id: RowId {
      if id.set == set { before.row(id).get(ticket) == before.entry_of(changed, id) }
    }
  }

  twins_stay_true(before, after, changed)
}

// No other sleeper has an entry with a sleeper's ticket.
proof fn own_entries_are_known(fair: FairSleepers, slot: Slot) {
  require fair.is_valid()
  claim every id: RowId {
    if fair.sleepers.get(slot) is some(sleeper) and id.set == sleeper.set {
      fair.row(id).get(sleeper.ticket) == fair.entry_of(slot, id)
    }
  } by {
    tickets_differ(fair, slot)
  }
}

// The roll has one entry for each ticket.
proof fn tickets_differ(fair: FairSleepers, own: Slot) {
  require fair.is_valid()
  claim every slot: Slot {
    if fair.sleepers.get(slot) is some(a) and fair.sleepers.get(own) is some(b) {
      slot == own or a.set != b.set or a.ticket != b.ticket
    }
  } by {
    if fair.sleepers.get(own) is some(sleeper) {
      look_at(fair, slot, RowId { set: sleeper.set, name: :roll })
      look_at(fair, own, RowId { set: sleeper.set, name: :roll })
    }
  }
}

// Nothing is missed if a sleeper that comes, or moves on, watches a stake that isn't met.
proof fn nothing_is_missed(
  before: FairSleepers,
  after: FairSleepers,
  changed: Slot,
  counters: CounterSet,
  ticket: Int,
) {
  require after.differs_only_at(before, changed, counters.id, ticket),
    identical(after.candidates, before.candidates)
  require every id: RowId {
    if id.set == counters.id {
      before.row(id).ends_before(ticket)
        or before.row(id).get(ticket)?.stake == after.entry_of(changed, id)?.stake
    }
  }

  require after.sleepers.get(changed) is some(sleeper)
    and sleeper.ticket == ticket
    and if sleeper.watched_row is some(name) { before.is_held_up_in(counters, sleeper, name) }

  claim after.keeps_up_with(before, counters)
}
