// Why the oldest candidate that can proceed is the oldest queued sleeper that can.

part of sleepers

// All that other modules' proofs see of a sleeper.
pub spec data SleeperView { task: Slot, set: Id<CounterSet>, ops: List<Op>, ticket: Int }

pub spec fn Sleepers.has(self, id: SleeperId) -> Bool { @sleepers.is_used(id) }

pub spec fn Sleepers.view(self, id: SleeperId) -> SleeperView {
  sleeper = @sleeper(id)
  SleeperView {
    task: sleeper.task,
    set: @queue(sleeper.queue).set,
    ops: sleeper.ops,
    ticket: sleeper.ticket,
  }
}

// The gate at which a sleeper's queue waits.
pub spec fn Sleepers.gate_of(self, id: SleeperId) -> GateId { @queue(@sleeper(id).queue).gate() }

pub spec fn Sleepers.agrees_except(self, before: Sleepers, changed: SleeperId) -> Bool {
  every id: SleeperId {
    if id != changed {
      @has(id) == before.has(id) and (not @has(id) or @view(id) == before.view(id))
    }
  }
}

pub spec fn Sleepers.has_sleepers_of(self, before: Sleepers) -> Bool {
  @agrees_except(before, nobody)
}

pub spec fn Sleepers.is_valid(self) -> Bool {
  opaque
  @has_valid_queues() and @are_linked(0)
}

// Whether the wait lists in a set's gates are up to date.
pub spec fn Sleepers.fits(self, counters: CounterSet) -> Bool {
  opaque
  counters.gates.size == 2 * counters.values.size and every gauge, gate in counters.gates {
    gate.queues.name == GateId { set: counters.id, gauge } and @forest.knows(gate.queues)
  }
}

pub spec fn Sleepers.fits_all(self, sets: IdTable<CounterSet>) -> Bool {
  every id: Id<CounterSet> {
    if sets.get(id) is some(counters) { counters.id == id and @fits(counters) }
  }
}

// Whether each queue at a gate whose watched condition is met has a candidate there that's as old.
pub spec fn Sleepers.has_noticed(self, gate: GateId, values: [Int]) -> Bool {
  @covers(gate, Level.of(values, gate))
}

pub spec fn Sleepers.covers(self, gate: GateId, level: Level) -> Bool {
  opaque
  every entry: Entry {
    if @forest.meets(entry, gate, level.value) {
      @has_candidate(gate, @forest.member(entry).ticket)
    }
  }
}

pub spec fn Sleepers.has_noticed_all(self, sets: IdTable<CounterSet>, but: GateId?) -> Bool {
  every gate: GateId {
    if gate != but and sets.get(gate.set) is some(counters) { @has_noticed(gate, counters.values) }
  }
}

// Whether work on one set has left the others' gates up to date, and nothing newly unnoticed.
pub spec fn Sleepers.keeps_up_with(self, before: Sleepers, counters: CounterSet) -> Bool {
  @fits_others_of(before, counters.id) and @misses_no_more_than(before, counters)
}

spec fn Sleepers.fits_others_of(self, before: Sleepers, set: Id<CounterSet>) -> Bool {
  every other: CounterSet {
    if other.id != set and before.fits(other) { @fits(other) }
  }
}

spec fn Sleepers.misses_no_more_than(self, before: Sleepers, counters: CounterSet) -> Bool {
  (every gate: GateId {
    if gate.set == counters.id and before.has_noticed(gate, counters.values) {
      @has_noticed(gate, counters.values)
    }
  })
    and every gate: GateId {
      every level: Level {
        if gate.set != counters.id and before.covers(gate, level) { @covers(gate, level) }
      }
    }
}

pub spec fn Sleepers.only_adds_candidates(self, before: Sleepers) -> Bool {
  @has_sleepers_of(before)
    and @removed_ops == before.removed_ops
    and (every id: SleeperId { @gate_of(id) == before.gate_of(id) })
    and (every counters: CounterSet {
      if before.fits(counters) { @fits(counters) }
    })
    and every gate: GateId {
      every level: Level {
        if before.covers(gate, level) { @covers(gate, level) }
      }
    }
}

pub spec fn have_same_lines(sets: IdTable<CounterSet>, before: IdTable<CounterSet>) -> Bool {
  sets.has_ids_of(before) and every id: Id<CounterSet> {
    if sets.get(id) is some(counters) { before.get(id) is some(was) and counters.has_lines_of(was) }
  }
}

pub spec fn Sleepers.can_go(self, id: SleeperId, sets: IdTable<CounterSet>) -> Bool {
  @has(id)
    and sets.get(@view(id).set) is some(counters)
    and can_proceed(counters.values, @view(id).ops)
}

// Whether a sleeper can proceed, unless it names a missing counter, and no older one here can.
pub spec fn Sleepers.is_first_to_go(self, ready: Ready, sets: IdTable<CounterSet>) -> Bool {
  view = @view(ready.sleeper)
  @has(ready.sleeper)
    and view.task == ready.task
    and view.set == ready.set
    and sets.get(ready.set) is some(counters)
    and (not are_within(view.ops, counters.values.size) or can_proceed(counters.values, view.ops))
    and every id: SleeperId {
      if @can_go(id, sets) { @view(id).ticket >= view.ticket }
    }
}

// A sleeper that could proceed is no older than the oldest candidate.
pub proof fn none_is_overlooked(sleepers: Sleepers, id: SleeperId, values: [Int]) {
  require sleepers.is_valid(), sleepers.has(id), every value in values { value >= 0 }
  require sleepers.has_noticed(sleepers.gate_of(id), values),
    can_proceed(values, sleepers.view(id).ops)
  claim sleepers.has_candidates() and sleepers.oldest_candidate() <= sleepers.view(id).ticket

  conditions.conditions_tell(
    sleepers.queue(sleepers.sleeper(id).queue).conditions,
    sleepers.view(id).ops,
    values,
  )
  oldest_is_first(sleepers)
}

pub proof fn lower_levels_are_covered(sleepers: Sleepers, gate: GateId, high: Level, low: Level) {
  claim if sleepers.covers(gate, high) and low.value <= high.value { sleepers.covers(gate, low) }
}

// Only a sleeper's own set has its queue, so one that has no sleepers has nothing to notice.
pub proof fn new_sets_fit(sleepers: Sleepers, counters: CounterSet) {
  require sleepers.is_valid(), counters.is_new()
  require every id: SleeperId { not sleepers.has(id) or sleepers.view(id).set != counters.id }
  claim sleepers.fits(counters)
  claim every gate: GateId {
    every level: Level { gate.set != counters.id or sleepers.covers(gate, level) }
  }
}

pub proof fn empty_sets_are_covered(sleepers: Sleepers, set: Id<CounterSet>) {
  require sleepers.is_valid()
  require every id: SleeperId { not sleepers.has(id) or sleepers.view(id).set != set }
  claim every gate: GateId {
    every level: Level { gate.set != set or sleepers.covers(gate, level) }
  }
}

// A sleeper waits at a gate of its own set, and it's one that the set has.
pub proof fn gate_is_its_sets(sleepers: Sleepers, id: SleeperId, counter_count: Int) {
  require sleepers.is_valid(), sleepers.has(id)
  claim sleepers.gate_of(id).set == sleepers.view(id).set
  claim if are_within(sleepers.view(id).ops, counter_count) {
    0 <= sleepers.gate_of(id).gauge < 2 * counter_count
  }

  conditions.gauges_are_within(
    sleepers.queue(sleepers.sleeper(id).queue).conditions,
    sleepers.view(id).ops,
    counter_count,
  )
}

spec fn Sleepers.sleeper(self, id: SleeperId) -> Sleeper {
  if 1 <= id <= @sleepers.size() { @sleepers.at(id) } else { Sleeper {} }
}

spec fn Sleepers.queue(self, entry: Entry) -> Queue {
  if 1 <= entry <= @queues.size() { @queues.at(entry) } else { Queue { set: id_table.any_id() } }
}

spec fn Sleepers.is_open(self, entry: Entry) -> Bool { @queues.is_used(entry) }

spec fn Queue.condition(self) -> Condition {
  @conditions.get(@watched) else Condition { gauge: Gauge { number: 0 }, need: 0 }
}

spec fn Queue.gate(self) -> GateId { GateId { set: @set, gauge: @condition().gauge.number } }

spec fn Sleepers.is_candidate(self, entry: Entry) -> Bool {
  @is_open(entry) and @queue(entry).is_candidate
}

spec fn Sleepers.has_candidate(self, gate: GateId, ticket: Int) -> Bool {
  any entry: Entry {
    @is_candidate(entry)
      and @forest.member(entry).list == gate
      and @forest.member(entry).ticket <= ticket
  }
}

// Whether the wait lists have just the open queues, and the heap has just the candidates.
spec fn Sleepers.has_valid_queues(self) -> Bool {
  @forest.is_valid()
    and is_heap(@candidates.items(), is_older)
    and @has_members()
    and @has_heap_items()
}

spec fn Sleepers.has_members(self) -> Bool {
  opaque
  every entry: Entry { @is_member(entry) }
}

spec fn Sleepers.is_member(self, entry: Entry) -> Bool {
  (queue, member) = (@queue(entry), @forest.member(entry))
  if not @is_open(entry) { return member.list is none }
  queue.watched < queue.conditions.size
    and member.list == queue.gate()
    and member.need == queue.condition().need
}

spec fn Sleepers.has_heap_items(self) -> Bool {
  opaque
  every item: Ticketed {
    @candidates.items().count_of(item)
      == Int(@is_candidate(item.entry) and @forest.member(item.entry).ticket == item.ticket)
  }
}

// Whether each queue links its sleepers in order of age. One may be empty, as it is while it's new.
spec fn Sleepers.are_linked(self, new: Entry) -> Bool {
  opaque
  (every id: SleeperId {
    if @has(id) { @is_linked(id) }
  })
    and every entry: Entry {
      if @is_open(entry) and (entry != new or @queue(entry).first != nobody) { @has_ends(entry) }
    }
}

spec fn Sleepers.is_in(self, id: SleeperId, entry: Entry) -> Bool {
  @has(id) and @sleeper(id).queue == entry
}

spec fn Sleepers.has_ends(self, entry: Entry) -> Bool {
  queue = @queue(entry)
  @is_in(queue.first, entry)
    and @is_in(queue.last, entry)
    and @sleeper(queue.first).ticket == @forest.member(entry).ticket
}

spec fn Sleepers.is_linked(self, id: SleeperId) -> Bool {
  Sleeper { ops, ticket, queue: entry, previous, next, .. } = @sleeper(id)
  queue = @queue(entry)
  @is_open(entry)
    and queue.first != nobody
    and stand_for(queue.conditions, ops)
    and ticket < Int.max_value()
    and @sleeper(queue.first).ticket <= ticket <= @sleeper(queue.last).ticket
    and (if next == nobody {
      queue.last == id
    } else {
      @is_in(next, entry) and @sleeper(next).ticket > ticket
    })
    and (if previous == nobody {
      queue.first == id
    } else {
      @is_in(previous, entry) and @sleeper(previous).ticket < ticket
    })
    and every other: SleeperId {
      if @has(other) and other != id {
        age = @sleeper(other).ticket
        age != ticket
          and (@sleeper(other).queue != entry
            or if age > ticket {
              next != nobody and age >= @sleeper(next).ticket
            } else {
              previous != nobody and age <= @sleeper(previous).ticket
            })
      }
    }
}

// Whether a sleeper with this ticket can go at the end of a queue.
spec fn Sleepers.has_room(self, entry: Entry, ticket: Int) -> Bool {
  queue = @queue(entry)
  @is_open(entry)
    and if queue.first == nobody {
      queue.last == nobody and @forest.member(entry).ticket == ticket
    } else {
      @sleeper(queue.last).ticket < ticket
    }
}

// Whether the only changes are to the sleepers, and to the queues' ends.
spec fn Sleepers.has_queues_of(self, before: Sleepers) -> Bool {
  identical(@forest, before.forest)
    and identical(@candidates, before.candidates)
    and every entry: Entry {
      @is_open(entry) == before.is_open(entry)
        and @queue(entry)
          == Queue { ..before.queue(entry), first: @queue(entry).first, last: @queue(entry).last }
    }
}

// Whether the only change is that the oldest candidate is no longer one.
spec fn Sleepers.has_taken(self, before: Sleepers, taken: Entry) -> Bool {
  before.is_candidate(taken)
    and before.forest.member(taken).ticket == before.oldest_candidate()
    and identical(@forest, before.forest)
    and identical(@sleepers, before.sleepers)
    and every entry: Entry {
      @is_open(entry) == before.is_open(entry)
        and @queue(entry) == Queue {
          ..before.queue(entry),
          is_candidate: entry != taken and before.queue(entry).is_candidate,
        }
    }
}

proof fn look_at(sleepers: Sleepers, id: SleeperId) {
  require sleepers.is_valid(), sleepers.has(id)
  claim sleepers.is_linked(id)
  claim sleepers.has_ends(sleepers.sleeper(id).queue)
    and sleepers.is_member(sleepers.sleeper(id).queue)
}

proof fn oldest_is_first(sleepers: Sleepers) {
  require sleepers.is_valid()
  claim every entry: Entry {
    if sleepers.is_candidate(entry) {
      sleepers.has_candidates()
        and sleepers.oldest_candidate() <= sleepers.forest.member(entry).ticket
    }
  } by {
    prove sleepers.candidates.items()
        .count_of(Ticketed { ticket: sleepers.forest.member(entry).ticket, entry })
      == 1
  }
}

proof fn oldest_candidate_goes_first(
  before: Sleepers,
  after: Sleepers,
  sets: IdTable<CounterSet>,
  taken: Entry,
) {
  require before.is_valid(), after.is_valid(), after.has_taken(before, taken)
  require before.fits_all(sets), before.has_noticed_all(sets, none)
  claim after.fits_all(sets) and after.has_noticed_all(sets, after.queue(taken).gate())
  claim after.has_sleepers_of(before) and after.is_member(taken) and after.has_ends(taken)
  claim every id: SleeperId {
    if after.can_go(id, sets) { after.view(id).ticket >= before.oldest_candidate() }
  } by {
    if sets.get(before.view(id).set) is some(counters) {
      none_is_overlooked(before, id, counters.values)
    }
  }

  claim if sets.get(after.queue(taken).set) is some(counters) {
    ops = after.view(after.queue(taken).first).ops
    if are_within(ops, counters.values.size) {
      can_proceed(counters.values, ops) == every condition in after.queue(taken).conditions {
        condition.bound().is_met(counters.values)
      }
    }
  }

  first = after.queue(taken).first
  prove after.has_ends(taken)
  look_at(after, first)
  if sets.get(after.queue(taken).set) is some(counters) {
    conditions.conditions_tell(
      after.queue(taken).conditions,
      after.view(first).ops,
      counters.values,
    )
  }
}

// Whether each candidate still is one, and no queue but `changed` has moved in the wait lists.
spec fn Sleepers.keeps_candidates(self, before: Sleepers, changed: Entry) -> Bool {
  every entry: Entry {
    (entry == changed or @forest.member(entry) == before.forest.member(entry))
      and (not before.is_candidate(entry)
        or (@is_candidate(entry) and @forest.member(entry) == before.forest.member(entry)))
  }
}

proof fn all_stay_covered(before: Sleepers, after: Sleepers) {
  require after.keeps_candidates(before, 0), after.forest.member(0) == before.forest.member(0)
  claim every gate: GateId {
    every level: Level {
      if before.covers(gate, level) { after.covers(gate, level) }
    }
  }
}

// Nothing is missed if one queue gets younger, leaves, or watches a condition that isn't met.
proof fn nothing_is_missed(
  before: Sleepers,
  after: Sleepers,
  changed: Entry,
  counters: CounterSet,
) {
  require after.keeps_candidates(before, changed)
  require if after.forest.member(changed).list is some(gate) {
    (was, now) = (before.forest.member(changed), after.forest.member(changed))
    (gate.set == counters.id and now.need > level_of(counters.values, gate.gauge))
      or (was.list == gate and was.need == now.need and was.ticket <= now.ticket)
  }

  claim after.misses_no_more_than(before, counters)
}

// Whether a sleeper is as it's left when `gone` is unlinked.
spec fn Sleepers.is_relinked(self, before: Sleepers, gone: SleeperId, id: SleeperId) -> Bool {
  (was, left) = (before.sleeper(id), before.sleeper(gone))
  @has(id) == (id != gone and before.has(id))
    and @sleeper(id) == Sleeper {
      ..was,
      ops: if id == gone { @sleeper(id).ops } else { was.ops },
      next: if id != nobody and id == left.previous { left.next } else { was.next },
      previous: if id != nobody and id == left.next { left.previous } else { was.previous },
    }
}

spec fn Sleepers.is_shortened(self, before: Sleepers, gone: SleeperId, entry: Entry) -> Bool {
  (was, left) = (before.queue(entry), before.sleeper(gone))
  is_own = entry == left.queue
  @is_open(entry)
      == (before.is_open(entry)
        and not (is_own and left.previous == nobody and left.next == nobody))
    and @queue(entry) == Queue {
      ..was,
      conditions: if is_own and not @is_open(entry) {
        @queue(entry).conditions
      } else {
        was.conditions
      },
      first: if is_own and left.previous == nobody { left.next } else { was.first },
      last: if is_own and left.next == nobody { left.previous } else { was.last },
    }
    and @forest.member(entry)
      == if not is_own or left.previous != nobody {
        before.forest.member(entry)
      } else if left.next == nobody {
        wait_lists.no_member()
      } else {
        Member { ..before.forest.member(entry), ticket: before.sleeper(left.next).ticket }
      }
}

proof fn unlinking_keeps_all(
  before: Sleepers,
  after: Sleepers,
  gone: SleeperId,
  counters: CounterSet,
) {
  require before.is_valid(),
    before.has(gone),
    not before.queue(before.sleeper(gone).queue).is_candidate
  require after.forest.is_valid(), identical(after.candidates, before.candidates)
  require every id: SleeperId { after.is_relinked(before, gone, id) }
  require every entry: Entry { after.is_shortened(before, gone, entry) }
  claim after.is_valid()
    and after.agrees_except(before, gone)
    and after.misses_no_more_than(before, counters)
  claim every id: SleeperId {
    if after.has(id) { after.gate_of(id) == before.gate_of(id) }
  }

  Sleeper { queue: own, previous, next, .. } = before.sleeper(gone)
  look_at(before, gone)
  if previous != nobody { look_at(before, previous) }
  if next != nobody { look_at(before, next) }
  look_at(before, before.queue(own).first)
  look_at(before, before.queue(own).last)
  prove after.is_shortened(before, gone, own)
  prove every entry: Entry { after.is_member(entry) } by { prove before.is_member(entry) }
  prove after.has_heap_items()
  prove every id: SleeperId {
    if after.has(id) { after.is_linked(id) }
  } by {
    look_at(before, id)
    prove after.is_relinked(before, gone, id)
    prove after.is_shortened(before, gone, before.sleeper(id).queue)
  }

  prove every entry: Entry {
    if after.is_open(entry) { after.has_ends(entry) }
  } by {
    prove after.is_shortened(before, gone, entry)
    prove before.has_ends(entry)
  }

  nothing_is_missed(before, after, own, counters)
}

// Whether the only change is that one queue watches another condition, in its place in the forest.
spec fn Sleepers.has_moved(self, before: Sleepers, moved: Entry) -> Bool {
  identical(@sleepers, before.sleepers)
    and identical(@candidates, before.candidates)
    and identical(@translator, before.translator)
    and every entry: Entry {
      @is_open(entry) == before.is_open(entry)
        and @queue(entry) == Queue { ..before.queue(entry), watched: @queue(entry).watched }
        and (entry == moved
          or (@queue(entry).watched == before.queue(entry).watched
            and @forest.member(entry) == before.forest.member(entry)))
    }
}

proof fn moving_keeps_all(before: Sleepers, after: Sleepers, moved: Entry) {
  require before.is_valid(),
    after.forest.is_valid(),
    after.has_moved(before, moved),
    after.is_member(moved)
  require after.forest.member(moved).ticket == before.forest.member(moved).ticket
  claim after.is_valid() and after.has_sleepers_of(before)

  prove every id: SleeperId {
    if after.has(id) { after.is_linked(id) }
  } by {
    look_at(before, id)
  }
}

proof fn tickets_are_the_sleepers(sleepers: Sleepers) {
  require sleepers.is_valid()
  claim every entry: Entry {
    if sleepers.forest.member(entry).list is not none {
      sleepers.is_open(entry) and sleepers.has_ends(entry)
    }
  }
}
