// Groups the sleepers that want the same things.
//
// Sleepers with the same stakes are twins, and only the oldest can be the first to proceed. The
// others wait behind it, so a thousand that want the same things cost no more to move than one.
//
// A stake that only adds turns harmless when the last older sleeper that it could set back leaves,
// and that call visits nobody. Instead, a sleeper that has moved round all its stakes drops the
// harmless ones, and joins the twins that it then has. It also stays among its old twins, so those
// that wait behind it needn't move.

part of fair_sleepers

// An addition can only hold a list up while an older sleeper needs an exact value there. Nobody can
// become older, so a stake that's harmless stays so.
fn FairSleepers.is_harmless(self, gate: GateId, stake: Stake, ticket: Int) -> Bool {
  proved require @is_valid()
  claim result == @does_no_harm(gate, stake, ticket)

  gate.gauge > roll and stake.need == no_need and @needed_before(gate, ticket) == no_need
}

// Leaving out the harmless stakes lets lists that take the same things be twins, whatever they add.
fn FairSleepers.drop_harmless(self, set: Id<CounterSet>, edit stakes: Stakes, ticket: Int) {
  proved require @is_valid()
  claim every gauge: Int {
    stakes.get(gauge) == (old stakes).get(gauge)
      or (is_left_out(stakes, old stakes, gauge)
        and @row(GateId { set, gauge }).needs_nothing_before(ticket))
  }

  for at in reverse 0..stakes.size {
    gate = GateId { set, gauge: stakes.key_at(at) }
    if @is_harmless(gate, stakes.value_at(at), ticket) { stakes.swap_remove(gate.gauge) }
  }
}

// Returns the gauge for the twins of a sleeper that has no harmless stakes.
fn FairSleepers.find_twins(self, set: Id<CounterSet>, stakes: Stakes, ticket: Int) -> Int {
  proved require @is_valid()
  claim result < roll and not stakes.has(result)
  claim @fits_among(GateId { set, gauge: result }, stakes, ticket)

  // If a fingerprint collides, the twins meet at the next gauge.
  var gauge = roll - 1 - Int(fingerprint(stakes) >> 2)
  while stakes.has(gauge) or not @can_join(GateId { set, gauge }, stakes, ticket) { gauge -= 1 }
  gauge
}

// Whether a sleeper can wait behind the older ones in a row of twins, and the younger behind it.
// Those may have dropped stakes since they joined, and the older ones drop theirs first.
fn FairSleepers.can_join(self, gate: GateId, stakes: Stakes, ticket: Int) -> Bool {
  proved require @is_valid() and gate.gauge < roll
  claim if result { @fits_among(gate, stakes, ticket) }

  (older, younger) = if @rows.get(gate) is some(row) {
    (row.last_before(ticket), row.first_after(ticket))
  } else {
    (none, none)
  }

  if older is some(entry) and not are_among(@sleepers[entry.slot].stakes, stakes) { return false }
  if younger is some(entry) and not are_among(stakes, @sleepers[entry.slot].stakes) { return false }
  proof neighbors_decide(self, gate, stakes, ticket, older, younger)
  true
}

// Whether one sleeper's stakes are all another's too, leaving aside the twin stakes.
fn are_among(stakes: Stakes, others: Stakes) -> Bool {
  claim if result { are_all_in(stakes, others) }

  stakes.all((gauge, stake) => gauge < roll or others.get(gauge) == stake)
}

// Drops the stakes that have turned harmless, for a sleeper that has just moved on. If there were
// any, it joins the twins that it has now.
fn FairSleepers.regroup(edit self, slot: Slot, set: Id<CounterSet>) {
  proved require @is_valid() and @view(slot)?.request.set == set
  claim @is_valid() and @has_sleepers_of(old self) and @covers_as_much_as(old self)
  claim identical(@candidates, old @candidates)

  (ticket, stake_count) = (@sleepers[slot].ticket, @sleepers[slot].stakes.size)
  for at in reverse 0..stake_count {
    invariant @is_valid() and @has_sleepers_of(old self) and @covers_as_much_as(old self)

    gate = GateId { set, gauge: @sleepers[slot].stakes.key_at(at) }
    if @is_harmless(gate, @sleepers[slot].stakes.value_at(at), ticket) { @drop_stake(slot, gate) }
  }

  if @sleepers[slot].stakes.size < stake_count { @join_twins(slot, set) }
}

// A harmless stake needs nothing, so its going lets nobody through.
fn FairSleepers.drop_stake(edit self, slot: Slot, gate: GateId) {
  require gate.gauge != @sleepers[slot].watched
  proved require @is_valid()
    and @entry_of(slot, gate) is some(entry)
    and @does_no_harm(gate, entry.stake, entry.ticket)
  claim @is_valid() and @has_sleepers_of(old self) and @covers_as_much_as(old self)
  claim identical(@candidates, old @candidates)

  @sleepers[slot].stakes.swap_remove(gate.gauge)
  edit row = @rows[gate]
  row.remove(@sleepers[slot].ticket)
  if row is :empty { @rows.swap_remove(gate) }
  proof one_stake_changes(old self, self, slot, gate)
}

fn FairSleepers.join_twins(edit self, slot: Slot, set: Id<CounterSet>) {
  proved require @is_valid() and @view(slot)?.request.set == set
  claim @is_valid() and @has_sleepers_of(old self) and @covers_as_much_as(old self)
  claim identical(@candidates, old @candidates)

  ticket = @sleepers[slot].ticket
  gate = GateId { set, gauge: @find_twins(set, @sleepers[slot].stakes, ticket) }
  proof own_entries_are_known(self, slot)
  @sleepers[slot].stakes[gate.gauge] = twin_stake
  entry = Entry { ticket, slot, stake: twin_stake, is_watching: false }
  @rows.get_or_insert(gate, :empty).insert(entry)
  proof one_stake_changes(old self, self, slot, gate)
}
