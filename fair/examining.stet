// Notices whom a change may have let through on a fair set, and finds the oldest that can proceed.

part of fair_sleepers

// A row that had a watcher with this ticket whose stake was met.
type Candidate { ticket: dispatch.Ticket, row: RowId }

// Has to be called whenever a counter changes, with the row of the gauge that has risen.
pub fn FairSleepers.notice(edit self, counters: CounterSet, name: RowName) {
  spec own = RowId { set: counters.id, name }
  proved require @has_valid_parts()
  claim @only_adds_candidates(old self) and @covers(own, own.level(counters.values))

  first = @first_met(counters, name) else return
  row = RowId { set: counters.id, name }
  @candidates.push(Candidate { ticket: first.ticket, row }, is_older)
}

pub fn FairSleepers.notice_list(edit self, counters: CounterSet, ops: [Op]) {
  proved require @is_valid()
  claim @only_adds_candidates(old self) and @covers_raised(counters, ops)

  for op in ops {
    @notice(counters, :gauge(Gauge.moved(op.counter, op.change)))
  }
}

inline fn FairSleepers.first_met(self, counters: CounterSet, name: RowName) -> Entry? {
  spec own = @row(RowId { set: counters.id, name })
  proved require @has_valid_parts()
  claim if result is some(entry) { own.get(entry.ticket) == entry and entry.is_watching }
  claim every ticket: Int {
    if own.is_met(ticket, name.level_in(counters.values)) {
      result is some(entry) and entry.ticket <= ticket
    }
  }

  row = try @rows.get(RowId { set: counters.id, name })
  row.first_met(name.level(counters.values))
}

pub fn FairSleepers.has_candidates(self) -> Bool { not @candidates.is_empty() }

// No sleeper here with a lower ticket than this can proceed.
pub fn FairSleepers.oldest_candidate(self) -> Int {
  @candidates.peek()?.ticket else Int.max_value()
}

// The set of the oldest candidate, which may have been removed since.
pub fn FairSleepers.next_set(self) -> Id<CounterSet> { @next_candidate().row.set }

fn FairSleepers.next_candidate(self) -> Candidate {
  @candidates.peek() else panic("there's a candidate")
}

// Looks at the oldest candidate, which is in this set. Returns a sleeper if it can proceed and no
// older one here can. The caller has to apply its list, notice the changes and remove it.
pub fn FairSleepers.examine(edit self, counters: CounterSet) -> Slot? {
  proved require @is_valid() and @next_row()?.set == counters.id
  claim @is_valid() and @has_sleepers_of(old self) and @keeps_up_with(old self, counters)
  claim if result is some(slot) {
    identical(self, old self)
      and @view(slot) is some(SleeperView { request, ticket })
      and request.set == counters.id
      and ticket <= @oldest_candidate()
      and (not are_within(request.ops, counters.values.size)
        or @can_go(request, ticket, counters.values))
  }

  Candidate { ticket, row } = @next_candidate()
  proof look_in_row(self, row)
  if @first_met(counters, row.name) is some(first) and first.ticket <= ticket {
    proof met_sleepers_can_go(self, first.slot, counters)
    sleeper = @sleepers[first.slot]
    start = sleeper.position_of(row.name)
    unmet = @next_unmet(counters, sleeper.stakes, sleeper.twin_rows, first.ticket, start)
      else return first.slot

    has_gone_round = sleeper.position_of(unmet) < start
    @move_on(first.slot, counters, unmet)
    if has_gone_round { @regroup(first.slot, counters) }
  }

  @drop_candidate()
  @notice(counters, row.name)
  none
}

// Where a row that it can watch comes in the search of `next_unmet`.
inline fn Sleeper.position_of(self, name: RowName) -> Size {
  :gauge(gauge) = name else return @stakes.size
  @stakes.position(gauge) else panic("a sleeper only watches its own stakes")
}

// Drops the oldest candidate, along with its copies. If those were examined one by one, a cascade
// could gather thousands, and go through them all for each task that it woke.
pub fn FairSleepers.drop_candidate(edit self) {
  proved require @is_valid()
  claim @is_valid() and identical(self, FairSleepers { ..old self, candidates: @candidates })
  claim every id: RowId {
    every level: Level {
      if id != (old self).next_row() and (old self).covers(id, level) { @covers(id, level) }
    }
  }

  dropped = @next_candidate()
  while @candidates.peek() == dropped { @candidates.pop(is_older) }
}

// Has a sleeper watch another of its rows, which holds it up.
fn FairSleepers.move_on(edit self, slot: Slot, counters: CounterSet, unmet: RowName) {
  proved require @is_valid()
    and @sleepers.get(slot) is some(moved)
    and moved.set == counters.id
    and @is_held_up_in(counters, moved, unmet)
  claim @is_valid() and @has_sleepers_of(old self) and @keeps_up_with(old self, counters)
  claim identical(@candidates, old @candidates) and @watches_unmet_row(slot, counters)

  edit sleeper = @sleepers[slot]
  ticket = sleeper.ticket
  watched = sleeper.watched_row else panic("it was found as a watcher")
  proof own_entries_are_known(old self, slot)
  @rows.set_watching(RowId { set: counters.id, name: watched }, ticket, false)
  @rows.set_watching(RowId { set: counters.id, name: unmet }, ticket, true)
  sleeper.watched_row = unmet
  proof {
    tickets_differ(old self, slot)
    one_sleeper_changes(old self, self, slot, counters.id, ticket)
    nothing_is_missed(old self, self, slot, counters, ticket)
  }
}

// A ticket is only ever in one set, so this brings a candidate's copies together.
fn is_older(a: Candidate, b: Candidate) -> Bool {
  a.ticket < b.ticket or (a.ticket == b.ticket and a.row.name.is_before(b.row.name))
}
