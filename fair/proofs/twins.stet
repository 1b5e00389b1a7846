// Why waiting behind twins, and dropping harmless stakes, change nobody's turn.

part of fair_sleepers

spec fn FairSleepers.has_true_twins(self) -> Bool {
  opaque
  every slot: Slot {
    if @sleepers.get(slot) is some(sleeper) {
      @suits_its_twins(sleeper.set, sleeper.stakes, sleeper.ticket)
    }
  }
}

spec fn FairSleepers.suits_its_twins(
  self,
  set: Id<CounterSet>,
  stakes: Stakes,
  ticket: Int,
) -> Bool {
  every gate: GateId {
    if gate.set == set and gate.gauge < roll and stakes.has(gate.gauge) {
      @fits_among(gate, stakes, ticket)
    }
  }
}

// Whether the older sleepers that have a twin stake go before this one, and the younger after it.
spec fn FairSleepers.fits_among(self, gate: GateId, stakes: Stakes, ticket: Int) -> Bool {
  every slot: Slot {
    if @sleepers.get(slot) is some(twin) and twin.set == gate.set and twin.stakes.has(gate.gauge) {
      (twin.ticket >= ticket or @goes_first(gate.set, twin.stakes, twin.ticket, stakes))
        and (twin.ticket <= ticket or @goes_first(gate.set, stakes, ticket, twin.stakes))
    }
  }
}

// Whether each of a sleeper's stakes, but for those of twins, is harmless or is a younger one's
// too.
spec fn FairSleepers.goes_first(
  self,
  set: Id<CounterSet>,
  stakes: Stakes,
  ticket: Int,
  younger: Stakes,
) -> Bool {
  opaque
  every gate: GateId {
    if gate.set == set and gate.gauge >= roll and stakes.get(gate.gauge) is some(stake) {
      younger.get(gate.gauge) == stake or @does_no_harm(gate, stake, ticket)
    }
  }
}

spec fn are_all_in(stakes: Stakes, others: Stakes) -> Bool {
  every gauge: Int {
    gauge < roll or not stakes.has(gauge) or others.get(gauge) == stakes.get(gauge)
  }
}

spec fn FairSleepers.does_no_harm(self, gate: GateId, stake: Stake, ticket: Int) -> Bool {
  gate.gauge > roll and stake.need == no_need and @row(gate).needs_nothing_before(ticket)
}

proof fn look_at_twins(fair: FairSleepers, older: Slot, younger: Slot, gate: GateId) {
  require fair.is_valid(), gate.gauge < roll
  claim if fair.sleepers.get(older) is some(a)
      and fair.sleepers.get(younger) is some(b)
      and fair.entry_of(older, gate) is not none
      and fair.entry_of(younger, gate) is not none
      and a.ticket < b.ticket {
    fair.goes_first(gate.set, a.stakes, a.ticket, b.stakes)
  }
}

proof fn older_twins_are_free(fair: FairSleepers, twin: Sleeper, sleeper: Sleeper, values: [Int]) {
  require twin.set == sleeper.set, twin.ticket < sleeper.ticket, twin.stakes.has(roll)
  require fair.goes_first(twin.set, twin.stakes, twin.ticket, sleeper.stakes)
  require fair.allows_all(sleeper.set, sleeper.stakes, sleeper.ticket, values)
  claim fair.allows_all(twin.set, twin.stakes, twin.ticket, values)
  claim twin.stakes.get(roll) == sleeper.stakes.get(roll)

  gate = GateId { set: twin.set, gauge: roll }
  prove twin.stakes.get(gate.gauge) is some(stake)
    and not fair.does_no_harm(gate, stake, twin.ticket)
}

// Each twin goes before the next, so a newcomer need only be compared with its two neighbors.
proof fn neighbors_decide(
  fair: FairSleepers,
  gate: GateId,
  stakes: Stakes,
  ticket: Int,
  older: Entry?,
  younger: Entry?,
) {
  spec row = fair.row(gate)

  require fair.is_valid(), gate.gauge < roll
  require if older is some(entry) {
    row.get(entry.ticket) == entry
      and fair.sleepers.get(entry.slot) is some(twin)
      and are_all_in(twin.stakes, stakes)
  }

  require if younger is some(entry) {
    row.get(entry.ticket) == entry
      and entry.ticket > ticket
      and fair.sleepers.get(entry.slot) is some(twin)
      and are_all_in(stakes, twin.stakes)
  }

  require every other: Int {
    if row.get(other) is not none {
      (other >= ticket or (older is some(entry) and other <= entry.ticket))
        and (other <= ticket or (younger is some(entry) and entry.ticket <= other))
    }
  }

  claim fair.fits_among(gate, stakes, ticket)

  look_in_row(fair, gate)
  prove every slot: Slot {
    if fair.sleepers.get(slot) is some(twin)
        and fair.entry_of(slot, gate) is not none
        and twin.ticket < ticket {
      fair.goes_first(gate.set, twin.stakes, twin.ticket, stakes)
    }
  } by {
    if older is some(entry) { look_at_twins(fair, slot, entry.slot, gate) }
  }

  prove every slot: Slot {
    if fair.sleepers.get(slot) is some(twin)
        and fair.entry_of(slot, gate) is not none
        and twin.ticket > ticket {
      fair.goes_first(gate.set, stakes, ticket, twin.stakes)
    }
  } by {
    if younger is some(entry) { look_at_twins(fair, entry.slot, slot, gate) }
  }
}

// A sleeper keeps its place among twins when it drops harmless stakes, or takes twin stakes.
proof fn it_still_fits(fair: FairSleepers, gate: GateId, was: Stakes, now: Stakes, ticket: Int) {
  require fair.fits_among(gate, was, ticket), are_all_in(now, was)
  require fair.goes_first(gate.set, was, ticket, now)
  claim fair.fits_among(gate, now, ticket)
}

// Whether the stakes that were harmless for this ticket still are.
spec fn FairSleepers.needs_no_more_than(
  self,
  before: FairSleepers,
  ticket: Int,
  set: Id<CounterSet>,
) -> Bool {
  every gate: GateId {
    if gate.set == set and gate.gauge >= roll and before.row(gate).needs_nothing_before(ticket) {
      @row(gate).needs_nothing_before(ticket)
    }
  }
}

proof fn twins_stay_true(before: FairSleepers, after: FairSleepers, changed: Slot) {
  require before.has_true_twins(),
    every slot: Slot {
      slot == changed or identical(after.sleepers.get(slot), before.sleepers.get(slot))
    }

  require every slot: Slot {
    if after.sleepers.get(slot) is some(sleeper) {
      after.needs_no_more_than(before, sleeper.ticket, sleeper.set)
    }
  }

  require if after.sleepers.get(changed) is some(sleeper) {
    before.suits_its_twins(sleeper.set, sleeper.stakes, sleeper.ticket)
  }

  claim after.has_true_twins()

  prove every older: Slot {
    every younger: Slot {
      every gate: GateId {
        if after.sleepers.get(older) is some(a)
            and after.sleepers.get(younger) is some(b)
            and gate.gauge < roll
            and a.set == gate.set
            and a.stakes.has(gate.gauge)
            and b.set == gate.set
            and b.stakes.has(gate.gauge)
            and a.ticket < b.ticket {
          after.goes_first(gate.set, a.stakes, a.ticket, b.stakes)
        }
      }
    }
  } by {
    if after.sleepers.get(older) is some(a) and after.sleepers.get(younger) is some(b) {
      prove before.fits_among(gate, a.stakes, a.ticket)
        and before.fits_among(gate, b.stakes, b.ticket)
    }
  }
}

// All stays right when a sleeper drops a harmless stake, or takes a twin stake where it fits.
proof fn one_stake_changes(before: FairSleepers, after: FairSleepers, changed: Slot, own: GateId) {
  require before.is_valid(), after.has_valid_parts(), identical(after.candidates, before.candidates)
  require every slot: Slot {
    slot == changed or identical(after.sleepers.get(slot), before.sleepers.get(slot))
  }

  require every gate: GateId { gate == own or identical(after.row(gate), before.row(gate)) }
  require before.sleepers.get(changed) is some(was)
    and after.sleepers.get(changed) is some(now)
    and identical(now, Sleeper { ..was, stakes: now.stakes })
    and was.set == own.set
    and (every gauge: Int {
      gauge == own.gauge or now.stakes.get(gauge) == was.stakes.get(gauge)
    })
    and after.row(own).has_changed(before.row(own), was.ticket, after.entry_of(changed, own))
    and if was.stakes.get(own.gauge) is some(stake) {
      not now.stakes.has(own.gauge)
        and own.gauge != was.watched
        and before.does_no_harm(own, stake, was.ticket)
    } else {
      now.stakes.get(own.gauge) == twin_stake
        and own.gauge < roll
        and before.fits_among(own, was.stakes, was.ticket)
    }

  claim after.is_valid() and after.has_sleepers_of(before) and after.covers_as_much_as(before)

  if before.sleepers.get(changed) is some(was) and after.sleepers.get(changed) is some(now) {
    look_at(before, changed, own)
    own_entries_are_known(before, changed)
    tickets_differ(before, changed)
    prove before.can_leave_out(was)
    prove before.suits_its_twins(own.set, was.stakes, was.ticket)
    prove before.goes_first(own.set, was.stakes, was.ticket, now.stakes)
    prove every gate: GateId {
      if gate.set == own.set and gate.gauge < roll and now.stakes.has(gate.gauge) {
        before.fits_among(gate, now.stakes, was.ticket)
      }
    } by {
      it_still_fits(before, gate, was.stakes, now.stakes, was.ticket)
    }

    one_sleeper_changes(before, after, changed, own.set, was.ticket)
    no_more_are_met(before.row(own), after.row(own), was.ticket)
  }
}

// An entry that isn't watched lets nobody through by coming, nor by going if it needs nothing.
proof fn no_more_are_met(before: Row, after: Row, changed: Int) {
  require after.has_changed(before, changed, after.get(changed))
  require after.get(changed)?.is_watching != true
  require (before.get(changed)?.stake.need else no_need) == no_need
  claim every ticket: Int {
    every level: Int {
      if after.is_met(ticket, level) { before.is_met(ticket, level) }
    }
  }
}
