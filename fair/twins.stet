// Groups the sleepers that want the same things.
//
// Sleepers with the same stakes are twins, and only the oldest can be the first to proceed. The
// others wait behind it, so a thousand that want the same things cost no more to move than one.
//
// A stake that only adds turns harmless when the last older sleeper that it could set back leaves,
// and that call visits nobody. Instead, a sleeper that has moved round all its stakes drops the
// harmless ones, and joins the twins that it then has. It also stays among its old twins, so those
// that wait behind it needn't move.

part of fair_sleepers

// Each twin has this stake in their row. That always reads 0, so it's only met for the oldest.
const twin_stake = Stake { need: 0, loss: 1 }

// Drops the harmless stakes of a sleeper, new or old, and adds the row of the twins that it then
// has. So lists that take the same things are twins, whatever they add. The caller has to bring the
// rows up to date.
fn FairSleepers.group(
  self,
  set: Id<CounterSet>,
  ticket: Int,
  edit stakes: Stakes,
  edit twin_rows: List<Int>,
) {
  proved require @is_valid()
  claim @lacks_only_harmless(set, ticket, stakes, old stakes)
  claim twin_rows == old twin_rows
    or (twin_rows.last() is some(number)
      and twin_rows == old twin_rows + [number]
      and not (old twin_rows).has(number)
      and @fits_among(RowId { set, name: :twins(number) }, stakes, ticket))

  for at in reverse 0..stakes.size {
    gauge = stakes.key_at(at)
    if @is_harmless(set, gauge, stakes.value_at(at), ticket) { stakes.swap_remove(gauge) }
  }

  // With only one gauge to watch, it will never move, and needs no twins.
  if stakes.size <= 1 { return }

  // If a fingerprint collides, the twins meet at the next number.
  var number = Int(fingerprint(stakes) >> 2)
  while twin_rows.has(number) or not @can_join(set, number, stakes, ticket) { number += 1 }
  twin_rows.push(number)
}

// An addition can only hold a list up while an older sleeper needs an exact value there. Nobody can
// become older, so a stake that's harmless stays so.
inline fn FairSleepers.is_harmless(
  self,
  set: Id<CounterSet>,
  gauge: Gauge,
  stake: Stake,
  ticket: Int,
) -> Bool {
  proved require @is_valid()
  claim result == @does_no_harm(RowId { set, name: :gauge(gauge) }, stake, ticket)

  stake.need == no_need and @needed_before(RowId { set, name: :gauge(gauge) }, ticket) == no_need
}

// Whether a sleeper can wait behind the older ones in a row of twins, and the younger behind it.
// Those may have dropped stakes since they joined, and the older ones drop theirs first.
fn FairSleepers.can_join(
  self,
  set: Id<CounterSet>,
  number: Int,
  stakes: Stakes,
  ticket: Int,
) -> Bool {
  proved require @is_valid()
  claim if result {
    @fits_among(RowId { set, name: :twins(number) }, stakes, ticket)
  }

  id = RowId { set, name: :twins(number) }
  (older, younger) = if @rows.get(id) is some(row) {
    (row.last_before(ticket), row.first_after(ticket))
  } else {
    (none, none)
  }

  if older is some(entry) and not are_among(@sleepers[entry.slot].stakes, stakes) { return false }
  if younger is some(entry) and not are_among(stakes, @sleepers[entry.slot].stakes) { return false }
  proof neighbors_decide(self, id, stakes, ticket, older, younger)
  true
}

// Whether one sleeper's stakes are all another's too.
fn are_among(stakes: Stakes, others: Stakes) -> Bool {
  claim if result { are_all_in(stakes, others) }

  stakes.all((gauge, stake) => others.get(gauge) == stake)
}

// Groups a sleeper again once it has moved round, if some of its stakes have turned harmless.
fn FairSleepers.regroup(edit self, slot: Slot, counters: CounterSet) {
  proved require @is_valid() and @watches_unmet_row(slot, counters)
  claim @is_valid() and @has_sleepers_of(old self) and @covers_as_much_as(old self)
  claim identical(@candidates, old @candidates)

  was = @sleepers[slot]
  (set, ticket, twin_count) = (was.set, was.ticket, was.twin_rows.size)
  if not was.stakes.any((gauge, stake) => @is_harmless(set, gauge, stake, ticket)) { return }
  var stakes = copy was.stakes, twin_rows = copy was.twin_rows
  @group(set, ticket, edit stakes, edit twin_rows)

  proof own_entries_are_known(self, slot)
  edit sleeper = @sleepers[slot]
  for gauge, _ in sleeper.stakes {
    invariant @rows.is_valid() and every id: RowId {
      if id.set == set
          and id.name is :gauge(own)
          and sleeper.stakes.has(own)
          and not _rest.has(own)
          and not stakes.has(own) {
        @rows.row(id).has_changed((old self).row(id), ticket, none)
      } else {
        identical(@rows.row(id), (old self).row(id))
      }
    }

    // A harmless stake needs nothing, so its going lets nobody through.
    if not stakes.has(gauge) { _ = @rows.leave(RowId { set, name: :gauge(gauge) }, ticket) }
  }

  (sleeper.stakes, sleeper.twin_rows) = (stakes, twin_rows)
  if sleeper.twin_rows.get(twin_count) is some(number) {
    sleeper.enter_row(slot, edit @rows, :twins(number), twin_stake)
  }

  proof regrouping(old self, self, slot, counters)
}
