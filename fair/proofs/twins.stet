// Why waiting behind twins, and dropping harmless stakes, change nobody's turn.

part of fair_sleepers

spec fn FairSleepers.has_true_twins(self) -> Bool {
  opaque
  every slot: Slot {
    if @sleepers.get(slot) is some(sleeper) { @suits_its_twins(sleeper) }
  }
}

spec fn Sleeper.is_twin_in(self, id: RowId) -> Bool {
  id.set == @set and id.name is :twins(number) and @twin_rows.has(number)
}

spec fn FairSleepers.suits_its_twins(self, sleeper: Sleeper) -> Bool {
  every id: RowId {
    if sleeper.is_twin_in(id) { @fits_among(id, sleeper.stakes, sleeper.ticket) }
  }
}

// Whether the older sleepers in a row of twins go before this one, and the younger after it.
spec fn FairSleepers.fits_among(self, id: RowId, stakes: Stakes, ticket: Int) -> Bool {
  every slot: Slot {
    if @sleepers.get(slot) is some(twin) and twin.is_twin_in(id) {
      (twin.ticket >= ticket or @goes_first(id.set, twin.stakes, twin.ticket, stakes))
        and (twin.ticket <= ticket or @goes_first(id.set, stakes, ticket, twin.stakes))
    }
  }
}

// Whether each of a sleeper's stakes is harmless, or is a younger one's too.
spec fn FairSleepers.goes_first(
  self,
  set: Id<CounterSet>,
  stakes: Stakes,
  ticket: Int,
  younger: Stakes,
) -> Bool {
  opaque
  every id: RowId {
    if id.set == set and id.name is :gauge(gauge) and stakes.get(gauge) is some(stake) {
      younger.get(gauge) == stake or @does_no_harm(id, stake, ticket)
    }
  }
}

spec fn are_all_in(stakes: Stakes, others: Stakes) -> Bool {
  every gauge: Gauge {
    not stakes.has(gauge) or others.get(gauge) == stakes.get(gauge)
  }
}

spec fn FairSleepers.does_no_harm(self, id: RowId, stake: Stake, ticket: Int) -> Bool {
  stake.need == no_need and @row(id).needs_nothing_before(ticket)
}

// Whether a sleeper's stakes are as they were, but for some that did no harm.
spec fn FairSleepers.lacks_only_harmless(
  self,
  set: Id<CounterSet>,
  ticket: Int,
  now: Stakes,
  was: Stakes,
) -> Bool {
  every gauge: Gauge {
    now.get(gauge) == was.get(gauge)
      or (is_left_out(now, was, gauge)
        and @row(RowId { set, name: :gauge(gauge) }).needs_nothing_before(ticket))
  }
}

proof fn look_at_twins(fair: FairSleepers, older: Slot, younger: Slot, id: RowId) {
  require fair.is_valid(), id.name is :twins(_)
  claim if fair.sleepers.get(older) is some(a)
      and fair.sleepers.get(younger) is some(b)
      and fair.entry_of(older, id) is not none
      and fair.entry_of(younger, id) is not none
      and a.ticket < b.ticket {
    fair.goes_first(id.set, a.stakes, a.ticket, b.stakes)
  }
}

proof fn older_twins_are_free(fair: FairSleepers, twin: Sleeper, sleeper: Sleeper, values: [Int]) {
  require twin.set == sleeper.set, twin.ticket < sleeper.ticket
  require fair.goes_first(twin.set, twin.stakes, twin.ticket, sleeper.stakes)
  require fair.allows_all(sleeper.set, sleeper.stakes, sleeper.ticket, values)
  claim fair.allows_all(twin.set, twin.stakes, twin.ticket, values)
}

// Each twin goes before the next, so a newcomer need only be compared with its two neighbors.
proof fn neighbors_decide(
  fair: FairSleepers,
  id: RowId,
  stakes: Stakes,
  ticket: Int,
  older: Entry?,
  younger: Entry?,
) {
  spec row = fair.row(id)

  require fair.is_valid(), id.name is :twins(_)
  require if older is some(entry) {
    row.get(entry.ticket) == entry
      and fair.sleepers.get(entry.slot) is some(twin)
      and are_all_in(twin.stakes, stakes)
  }

  require if younger is some(entry) {
    row.get(entry.ticket) == entry
      and entry.ticket > ticket
      and fair.sleepers.get(entry.slot) is some(twin)
      and are_all_in(stakes, twin.stakes)
  }

  require every other: Int {
    if row.get(other) is not none {
      (other >= ticket or (older is some(entry) and other <= entry.ticket))
        and (other <= ticket or (younger is some(entry) and entry.ticket <= other))
    }
  }

  claim fair.fits_among(id, stakes, ticket)

  look_in_row(fair, id)
  prove every slot: Slot {
    if fair.sleepers.get(slot) is some(twin)
        and fair.entry_of(slot, id) is not none
        and twin.ticket < ticket {
      fair.goes_first(id.set, twin.stakes, twin.ticket, stakes)
    }
  } by {
    if older is some(entry) { look_at_twins(fair, slot, entry.slot, id) }
  }

  prove every slot: Slot {
    if fair.sleepers.get(slot) is some(twin)
        and fair.entry_of(slot, id) is not none
        and twin.ticket > ticket {
      fair.goes_first(id.set, stakes, ticket, twin.stakes)
    }
  } by {
    if younger is some(entry) { look_at_twins(fair, entry.slot, slot, id) }
  }
}

// A sleeper keeps its place among twins when it drops harmless stakes.
proof fn it_still_fits(fair: FairSleepers, id: RowId, was: Stakes, now: Stakes, ticket: Int) {
  require fair.fits_among(id, was, ticket), are_all_in(now, was)
  require fair.goes_first(id.set, was, ticket, now)
  claim fair.fits_among(id, now, ticket)
}

// Whether the stakes that were harmless for this ticket still are.
spec fn FairSleepers.needs_no_more_than(
  self,
  before: FairSleepers,
  ticket: Int,
  set: Id<CounterSet>,
) -> Bool {
  every id: RowId {
    if id.set == set and id.name is :gauge(_) and before.row(id).needs_nothing_before(ticket) {
      @row(id).needs_nothing_before(ticket)
    }
  }
}

proof fn twins_stay_true(before: FairSleepers, after: FairSleepers, changed: Slot) {
  require before.has_true_twins(),
    every slot: Slot {
      slot == changed or identical(after.sleepers.get(slot), before.sleepers.get(slot))
    }

  require every slot: Slot {
    if after.sleepers.get(slot) is some(sleeper) {
      after.needs_no_more_than(before, sleeper.ticket, sleeper.set)
    }
  }

  require if after.sleepers.get(changed) is some(sleeper) { before.suits_its_twins(sleeper) }

  claim after.has_true_twins()

  prove every older: Slot {
    every younger: Slot {
      every id: RowId {
        if after.sleepers.get(older) is some(a)
            and after.sleepers.get(younger) is some(b)
            and a.is_twin_in(id)
            and b.is_twin_in(id)
            and a.ticket < b.ticket {
          after.goes_first(id.set, a.stakes, a.ticket, b.stakes)
        }
      }
    }
  } by {
    if after.sleepers.get(older) is some(a) and after.sleepers.get(younger) is some(b) {
      prove before.fits_among(id, a.stakes, a.ticket) and before.fits_among(id, b.stakes, b.ticket)
    }
  }
}

// All stays right when a sleeper drops harmless stakes, and joins twins where it fits.
proof fn regrouping(
  before: FairSleepers,
  after: FairSleepers,
  changed: Slot,
  counters: CounterSet,
) {
  require before.is_valid(), after.has_valid_parts(), identical(after.candidates, before.candidates)
  require before.watches_unmet_row(changed, counters)
  require before.sleepers.get(changed) is some(was)
    and after.sleepers.get(changed) is some(now)
    and identical(now, Sleeper { ..was, stakes: now.stakes, twin_rows: now.twin_rows })
    and after.differs_only_at(before, changed, was.set, was.ticket)
    and before.lacks_only_harmless(was.set, was.ticket, now.stakes, was.stakes)
    and every id: RowId {
      if was.is_twin_in(id) {
        now.is_twin_in(id)
      } else {
        not now.is_twin_in(id) or before.fits_among(id, now.stakes, was.ticket)
      }
    }

  claim after.is_valid() and after.has_sleepers_of(before) and after.covers_as_much_as(before)

  if before.sleepers.get(changed) is some(was) and after.sleepers.get(changed) is some(now) {
    look_at(before, changed, RowId { set: was.set, name: :roll })
    own_entries_are_known(before, changed)
    tickets_differ(before, changed)
    prove before.can_leave_out(was)
    prove before.suits_its_twins(was)
    prove before.goes_first(was.set, was.stakes, was.ticket, now.stakes)
    prove every id: RowId {
      if was.is_twin_in(id) { before.fits_among(id, now.stakes, was.ticket) }
    } by {
      it_still_fits(before, id, was.stakes, now.stakes, was.ticket)
    }

    prove now.is_valid()
    one_sleeper_changes(before, after, changed, was.set, was.ticket)
    prove every id: RowId {
      every level: Level {
        if before.covers(id, level) { after.covers(id, level) }
      }
    } by {
      if id.set == was.set { no_more_are_met(before.row(id), after.row(id), was.ticket) }
    }
  }
}

// An entry that isn't watched lets nobody through by coming, nor by going if it needs nothing.
proof fn no_more_are_met(before: Row, after: Row, changed: Int) {
  require after.has_changed(before, changed, after.get(changed))
  require after.get(changed) == before.get(changed)
    or (after.get(changed)?.is_watching != true
      and (before.get(changed)?.stake.need else no_need) == no_need)
  claim every ticket: Int {
    every level: Int {
      if after.is_met(ticket, level) { before.is_met(ticket, level) }
    }
  }
}
