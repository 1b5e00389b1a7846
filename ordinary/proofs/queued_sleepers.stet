// Why the oldest candidate that can proceed is the oldest queued sleeper that can.

part of queued_sleepers

// All that other modules' proofs see of a sleeper.
pub spec data SleeperView { task: Slot, set: Id<CounterSet>, ops: List<Op>, ticket: Int }

pub spec fn QueuedSleepers.has(self, id: SleeperId) -> Bool { @sleepers.is_used(id) }

pub spec fn QueuedSleepers.view(self, id: SleeperId) -> SleeperView {
  sleeper = @sleeper(id)
  SleeperView {
    task: sleeper.task,
    set: @queue(sleeper.queue).set,
    ops: sleeper.ops,
    ticket: sleeper.ticket,
  }
}

// The gate at which a sleeper's queue waits.
pub spec fn QueuedSleepers.gate_of(self, id: SleeperId) -> GateId {
  @queue(@sleeper(id).queue).gate()
}

pub spec fn QueuedSleepers.agrees_except(self, before: QueuedSleepers, changed: SleeperId) -> Bool {
  every id: SleeperId {
    if id != changed {
      @has(id) == before.has(id) and (not @has(id) or @view(id) == before.view(id))
    }
  }
}

pub spec fn QueuedSleepers.has_sleepers_of(self, before: QueuedSleepers) -> Bool {
  @agrees_except(before, nobody)
}

pub spec fn QueuedSleepers.is_valid(self) -> Bool {
  opaque
  @has_valid_queues() and @are_linked(0)
}

// Whether the trees in a set's gates are up to date.
pub spec fn QueuedSleepers.fits(self, counters: CounterSet) -> Bool {
  opaque
  counters.gates.size == 2 * counters.values.size and every gauge, gate in counters.gates {
    gate.queues.name == GateId { set: counters.id, gauge } and @forest.knows(gate.queues)
  }
}

pub spec fn QueuedSleepers.fits_all(self, sets: IdTable<CounterSet>) -> Bool {
  every id: Id<CounterSet> {
    if sets.get(id) is some(counters) { counters.id == id and @fits(counters) }
  }
}

// Whether each queue at a gate whose watched condition is met has a candidate there that's as old.
pub spec fn QueuedSleepers.has_noticed(self, gate: GateId, values: [Int]) -> Bool {
  @covers(gate, Level.of(values, gate))
}

pub spec fn QueuedSleepers.covers(self, gate: GateId, level: Level) -> Bool {
  opaque
  every queue_id: QueueId {
    if @forest.meets(queue_id, gate, level.value) {
      @has_candidate(gate, @forest.member(queue_id).ticket)
    }
  }
}

pub spec fn QueuedSleepers.has_noticed_all(self, sets: IdTable<CounterSet>, but: GateId?) -> Bool {
  every gate: GateId {
    if gate != but and sets.get(gate.set) is some(counters) { @has_noticed(gate, counters.values) }
  }
}

// Whether work on one set has left the others' gates up to date, and nothing newly unnoticed.
pub spec fn QueuedSleepers.keeps_up_with(
  self,
  before: QueuedSleepers,
  counters: CounterSet,
) -> Bool {
  @fits_others_of(before, counters.id) and @misses_no_more_than(before, counters)
}

spec fn QueuedSleepers.fits_others_of(self, before: QueuedSleepers, set: Id<CounterSet>) -> Bool {
  every other: CounterSet {
    if other.id != set and before.fits(other) { @fits(other) }
  }
}

spec fn QueuedSleepers.misses_no_more_than(
  self,
  before: QueuedSleepers,
  counters: CounterSet,
) -> Bool {
  (every gate: GateId {
    if gate.set == counters.id and before.has_noticed(gate, counters.values) {
      @has_noticed(gate, counters.values)
    }
  })
    and every gate: GateId {
      every level: Level {
        if gate.set != counters.id and before.covers(gate, level) { @covers(gate, level) }
      }
    }
}

pub spec fn QueuedSleepers.only_adds_candidates(self, before: QueuedSleepers) -> Bool {
  @has_sleepers_of(before)
    and (every id: SleeperId { @gate_of(id) == before.gate_of(id) })
    and (every counters: CounterSet {
      if before.fits(counters) { @fits(counters) }
    })
    and every gate: GateId {
      every level: Level {
        if before.covers(gate, level) { @covers(gate, level) }
      }
    }
}

pub spec fn have_same_lines(sets: IdTable<CounterSet>, before: IdTable<CounterSet>) -> Bool {
  sets.has_ids_of(before) and every id: Id<CounterSet> {
    if sets.get(id) is some(counters) { before.get(id) is some(was) and counters.has_lines_of(was) }
  }
}

pub spec fn QueuedSleepers.can_go(self, id: SleeperId, sets: IdTable<CounterSet>) -> Bool {
  @has(id)
    and sets.get(@view(id).set) is some(counters)
    and can_proceed(counters.values, @view(id).ops)
}

// Whether a sleeper can proceed, unless it names a missing counter, and no older one here can.
pub spec fn QueuedSleepers.is_first_to_go(self, ready: Ready, sets: IdTable<CounterSet>) -> Bool {
  view = @view(ready.sleeper)
  @has(ready.sleeper)
    and view.task == ready.task
    and view.set == ready.set
    and sets.get(ready.set) is some(counters)
    and (not are_within(view.ops, counters.values.size) or can_proceed(counters.values, view.ops))
    and every id: SleeperId {
      if @can_go(id, sets) { @view(id).ticket >= view.ticket }
    }
}

// A sleeper that could proceed is no older than the oldest candidate.
pub proof fn none_is_overlooked(sleepers: QueuedSleepers, id: SleeperId, values: [Int]) {
  require sleepers.is_valid(), sleepers.has(id), every value in values { value >= 0 }
  require sleepers.has_noticed(sleepers.gate_of(id), values),
    can_proceed(values, sleepers.view(id).ops)
  claim sleepers.has_candidates() and sleepers.oldest_candidate() <= sleepers.view(id).ticket

  conditions.conditions_tell(
    sleepers.queue(sleepers.sleeper(id).queue).conditions,
    sleepers.view(id).ops,
    values,
  )
  oldest_is_first(sleepers)
}

pub proof fn lower_levels_are_covered(
  sleepers: QueuedSleepers,
  gate: GateId,
  high: Level,
  low: Level,
) {
  claim if sleepers.covers(gate, high) and low.value <= high.value { sleepers.covers(gate, low) }
}

// Only a sleeper's own set has its queue, so one that has no sleepers has nothing to notice.
pub proof fn new_sets_fit(sleepers: QueuedSleepers, counters: CounterSet) {
  require sleepers.is_valid(), counters.is_new()
  require every id: SleeperId { not sleepers.has(id) or sleepers.view(id).set != counters.id }
  claim sleepers.fits(counters)
  claim every gate: GateId {
    every level: Level { gate.set != counters.id or sleepers.covers(gate, level) }
  }
}

pub proof fn empty_sets_are_covered(sleepers: QueuedSleepers, set: Id<CounterSet>) {
  require sleepers.is_valid()
  require every id: SleeperId { not sleepers.has(id) or sleepers.view(id).set != set }
  claim every gate: GateId {
    every level: Level { gate.set != set or sleepers.covers(gate, level) }
  }
}

// A sleeper waits at a gate of its own set, and it's one that the set has.
pub proof fn gate_is_its_sets(sleepers: QueuedSleepers, id: SleeperId, counter_count: Int) {
  require sleepers.is_valid(), sleepers.has(id)
  claim sleepers.gate_of(id).set == sleepers.view(id).set
  claim if are_within(sleepers.view(id).ops, counter_count) {
    0 <= sleepers.gate_of(id).gauge < 2 * counter_count
  }

  conditions.gauges_are_within(
    sleepers.queue(sleepers.sleeper(id).queue).conditions,
    sleepers.view(id).ops,
    counter_count,
  )
}

spec fn QueuedSleepers.sleeper(self, id: SleeperId) -> Sleeper {
  if 1 <= id <= @sleepers.size() { @sleepers.at(id) } else { Sleeper {} }
}

spec fn QueuedSleepers.queue(self, queue_id: QueueId) -> Queue {
  if 1 <= queue_id <= @queues.size() {
    @queues.at(queue_id)
  } else {
    Queue { set: id_table.any_id() }
  }
}

spec fn QueuedSleepers.is_open(self, queue_id: QueueId) -> Bool { @queues.is_used(queue_id) }

spec fn Queue.condition(self) -> Condition {
  @conditions.get(@watched_at) else Condition { gauge: Gauge { number: 0 }, need: 0 }
}

spec fn Queue.gate(self) -> GateId { GateId { set: @set, gauge: @condition().gauge.number } }

spec fn QueuedSleepers.is_candidate(self, queue_id: QueueId) -> Bool {
  @is_open(queue_id) and @queue(queue_id).is_candidate
}

spec fn QueuedSleepers.has_candidate(self, gate: GateId, ticket: Int) -> Bool {
  any queue_id: QueueId {
    @is_candidate(queue_id)
      and @forest.member(queue_id).tree == gate
      and @forest.member(queue_id).ticket <= ticket
  }
}

// Whether the trees have just the open queues, and the heap has just the candidates.
spec fn QueuedSleepers.has_valid_queues(self) -> Bool {
  @forest.is_valid()
    and is_heap(@candidates.items(), is_older)
    and @has_members()
    and @has_heap_items()
}

spec fn QueuedSleepers.has_members(self) -> Bool {
  opaque
  every queue_id: QueueId { @is_member(queue_id) }
}

spec fn QueuedSleepers.is_member(self, queue_id: QueueId) -> Bool {
  (queue, member) = (@queue(queue_id), @forest.member(queue_id))
  if not @is_open(queue_id) { return member.tree is none }
  queue.watched_at < queue.conditions.size
    and member.tree == queue.gate()
    and member.need == queue.condition().need
}

spec fn QueuedSleepers.has_heap_items(self) -> Bool {
  opaque
  every item: Ticketed {
    @candidates.items().count_of(item)
      == Int(@is_candidate(item.queue) and @forest.member(item.queue).ticket == item.ticket)
  }
}

// Whether each queue links its sleepers in order of age. One may be empty, as it is while it's new.
spec fn QueuedSleepers.are_linked(self, new: QueueId) -> Bool {
  opaque
  (every id: SleeperId {
    if @has(id) { @is_linked(id) }
  })
    and every queue_id: QueueId {
      if @is_open(queue_id) and (queue_id != new or @queue(queue_id).first != nobody) {
        @has_ends(queue_id)
      }
    }
}

spec fn QueuedSleepers.is_in(self, id: SleeperId, queue_id: QueueId) -> Bool {
  @has(id) and @sleeper(id).queue == queue_id
}

spec fn QueuedSleepers.has_ends(self, queue_id: QueueId) -> Bool {
  queue = @queue(queue_id)
  @is_in(queue.first, queue_id)
    and @is_in(queue.last, queue_id)
    and @sleeper(queue.first).ticket == @forest.member(queue_id).ticket
}

spec fn QueuedSleepers.is_linked(self, id: SleeperId) -> Bool {
  Sleeper { ops, ticket, queue: queue_id, previous, next, .. } = @sleeper(id)
  queue = @queue(queue_id)
  @is_open(queue_id)
    and queue.first != nobody
    and stand_for(queue.conditions, ops)
    and ticket < Int.max_value()
    and @sleeper(queue.first).ticket <= ticket <= @sleeper(queue.last).ticket
    and (if next == nobody {
      queue.last == id
    } else {
      @is_in(next, queue_id) and @sleeper(next).ticket > ticket
    })
    and (if previous == nobody {
      queue.first == id
    } else {
      @is_in(previous, queue_id) and @sleeper(previous).ticket < ticket
    })
    and every other: SleeperId {
      if @has(other) and other != id {
        age = @sleeper(other).ticket
        age != ticket
          and (@sleeper(other).queue != queue_id
            or if age > ticket {
              next != nobody and age >= @sleeper(next).ticket
            } else {
              previous != nobody and age <= @sleeper(previous).ticket
            })
      }
    }
}

// Whether a sleeper with this ticket can go at the end of a queue.
spec fn QueuedSleepers.has_room(self, queue_id: QueueId, ticket: Int) -> Bool {
  queue = @queue(queue_id)
  @is_open(queue_id)
    and if queue.first == nobody {
      queue.last == nobody and @forest.member(queue_id).ticket == ticket
    } else {
      @sleeper(queue.last).ticket < ticket
    }
}

// Whether the only changes are to the sleepers, and to the queues' ends.
spec fn QueuedSleepers.has_queues_of(self, before: QueuedSleepers) -> Bool {
  identical(@forest, before.forest)
    and identical(@candidates, before.candidates)
    and every queue_id: QueueId {
      @is_open(queue_id) == before.is_open(queue_id)
        and @queue(queue_id) == Queue {
          ..before.queue(queue_id),
          first: @queue(queue_id).first,
          last: @queue(queue_id).last,
        }
    }
}

// Whether the only change is that the oldest candidate is no longer one.
spec fn QueuedSleepers.has_taken(self, before: QueuedSleepers, taken: QueueId) -> Bool {
  before.is_candidate(taken)
    and before.forest.member(taken).ticket == before.oldest_candidate()
    and identical(@forest, before.forest)
    and identical(@sleepers, before.sleepers)
    and every queue_id: QueueId {
      @is_open(queue_id) == before.is_open(queue_id)
        and @queue(queue_id) == Queue {
          ..before.queue(queue_id),
          is_candidate: queue_id != taken and before.queue(queue_id).is_candidate,
        }
    }
}

proof fn look_at(sleepers: QueuedSleepers, id: SleeperId) {
  require sleepers.is_valid(), sleepers.has(id)
  claim sleepers.is_linked(id)
  claim sleepers.has_ends(sleepers.sleeper(id).queue)
    and sleepers.is_member(sleepers.sleeper(id).queue)
}

proof fn oldest_is_first(sleepers: QueuedSleepers) {
  require sleepers.is_valid()
  claim every queue_id: QueueId {
    if sleepers.is_candidate(queue_id) {
      sleepers.has_candidates()
        and sleepers.oldest_candidate() <= sleepers.forest.member(queue_id).ticket
    }
  } by {
    prove sleepers.candidates.items()
        .count_of(Ticketed { ticket: sleepers.forest.member(queue_id).ticket, queue: queue_id })
      == 1
  }
}

proof fn oldest_candidate_goes_first(
  before: QueuedSleepers,
  after: QueuedSleepers,
  sets: IdTable<CounterSet>,
  taken: QueueId,
) {
  require before.is_valid(), after.is_valid(), after.has_taken(before, taken)
  require before.fits_all(sets), before.has_noticed_all(sets, none)
  claim after.fits_all(sets) and after.has_noticed_all(sets, after.queue(taken).gate())
  claim after.has_sleepers_of(before) and after.is_member(taken) and after.has_ends(taken)
  claim every id: SleeperId {
    if after.can_go(id, sets) { after.view(id).ticket >= before.oldest_candidate() }
  } by {
    if sets.get(before.view(id).set) is some(counters) {
      none_is_overlooked(before, id, counters.values)
    }
  }

  claim if sets.get(after.queue(taken).set) is some(counters) {
    ops = after.view(after.queue(taken).first).ops
    if are_within(ops, counters.values.size) {
      can_proceed(counters.values, ops) == every condition in after.queue(taken).conditions {
        condition.bound().is_met(counters.values)
      }
    }
  }

  first = after.queue(taken).first
  prove after.has_ends(taken)
  look_at(after, first)
  if sets.get(after.queue(taken).set) is some(counters) {
    conditions.conditions_tell(
      after.queue(taken).conditions,
      after.view(first).ops,
      counters.values,
    )
  }
}

// Whether each candidate still is one, and no queue but `changed` has moved in the trees.
spec fn QueuedSleepers.keeps_candidates(self, before: QueuedSleepers, changed: QueueId) -> Bool {
  every queue_id: QueueId {
    (queue_id == changed or @forest.member(queue_id) == before.forest.member(queue_id))
      and (not before.is_candidate(queue_id)
        or (@is_candidate(queue_id) and @forest.member(queue_id) == before.forest.member(queue_id)))
  }
}

proof fn all_stay_covered(before: QueuedSleepers, after: QueuedSleepers) {
  require after.keeps_candidates(before, 0), after.forest.member(0) == before.forest.member(0)
  claim every gate: GateId {
    every level: Level {
      if before.covers(gate, level) { after.covers(gate, level) }
    }
  }
}

// Nothing is missed if one queue gets younger, leaves, or watches a condition that isn't met.
proof fn nothing_is_missed(
  before: QueuedSleepers,
  after: QueuedSleepers,
  changed: QueueId,
  counters: CounterSet,
) {
  require after.keeps_candidates(before, changed)
  require if after.forest.member(changed).tree is some(gate) {
    (was, now) = (before.forest.member(changed), after.forest.member(changed))
    (gate.set == counters.id and now.need > level_of(counters.values, gate.gauge))
      or (was.tree == gate and was.need == now.need and was.ticket <= now.ticket)
  }

  claim after.misses_no_more_than(before, counters)
}

// Whether a sleeper is as it's left when `gone` is unlinked.
spec fn QueuedSleepers.is_relinked(
  self,
  before: QueuedSleepers,
  gone: SleeperId,
  id: SleeperId,
) -> Bool {
  (was, left) = (before.sleeper(id), before.sleeper(gone))
  @has(id) == (id != gone and before.has(id))
    and @sleeper(id) == Sleeper {
      ..was,
      ops: if id == gone { @sleeper(id).ops } else { was.ops },
      next: if id != nobody and id == left.previous { left.next } else { was.next },
      previous: if id != nobody and id == left.next { left.previous } else { was.previous },
    }
}

spec fn QueuedSleepers.is_shortened(
  self,
  before: QueuedSleepers,
  gone: SleeperId,
  queue_id: QueueId,
) -> Bool {
  (was, left) = (before.queue(queue_id), before.sleeper(gone))
  is_own = queue_id == left.queue
  @is_open(queue_id)
      == (before.is_open(queue_id)
        and not (is_own and left.previous == nobody and left.next == nobody))
    and @queue(queue_id) == Queue {
      ..was,
      conditions: if is_own and not @is_open(queue_id) {
        @queue(queue_id).conditions
      } else {
        was.conditions
      },
      first: if is_own and left.previous == nobody { left.next } else { was.first },
      last: if is_own and left.next == nobody { left.previous } else { was.last },
    }
    and @forest.member(queue_id)
      == if not is_own or left.previous != nobody {
        before.forest.member(queue_id)
      } else if left.next == nobody {
        queue_trees.no_member()
      } else {
        Member { ..before.forest.member(queue_id), ticket: before.sleeper(left.next).ticket }
      }
}

proof fn unlinking_keeps_all(
  before: QueuedSleepers,
  after: QueuedSleepers,
  gone: SleeperId,
  counters: CounterSet,
) {
  require before.is_valid(),
    before.has(gone),
    not before.queue(before.sleeper(gone).queue).is_candidate
  require after.forest.is_valid(), identical(after.candidates, before.candidates)
  require every id: SleeperId { after.is_relinked(before, gone, id) }
  require every queue_id: QueueId { after.is_shortened(before, gone, queue_id) }
  claim after.is_valid()
    and after.agrees_except(before, gone)
    and after.misses_no_more_than(before, counters)
  claim every id: SleeperId {
    if after.has(id) { after.gate_of(id) == before.gate_of(id) }
  }

  Sleeper { queue: own, previous, next, .. } = before.sleeper(gone)
  look_at(before, gone)
  if previous != nobody { look_at(before, previous) }
  if next != nobody { look_at(before, next) }
  look_at(before, before.queue(own).first)
  look_at(before, before.queue(own).last)
  prove after.is_shortened(before, gone, own)
  prove every queue_id: QueueId { after.is_member(queue_id) }

  prove after.has_heap_items()
  prove every id: SleeperId {
    if after.has(id) { after.is_linked(id) }
  } by {
    look_at(before, id)
    prove after.is_relinked(before, gone, id)
    prove after.is_shortened(before, gone, before.sleeper(id).queue)
  }

  prove every queue_id: QueueId {
    if after.is_open(queue_id) { after.has_ends(queue_id) }
  } by {
    prove after.is_shortened(before, gone, queue_id)
    prove before.has_ends(queue_id)
  }

  nothing_is_missed(before, after, own, counters)
}

// Whether the only change is that one queue watches another condition, in its place in the forest.
spec fn QueuedSleepers.has_moved(self, before: QueuedSleepers, moved: QueueId) -> Bool {
  identical(@sleepers, before.sleepers)
    and identical(@candidates, before.candidates)
    and identical(@translator, before.translator)
    and every queue_id: QueueId {
      @is_open(queue_id) == before.is_open(queue_id)
        and @queue(queue_id)
          == Queue { ..before.queue(queue_id), watched_at: @queue(queue_id).watched_at }
        and (queue_id == moved
          or (@queue(queue_id).watched_at == before.queue(queue_id).watched_at
            and @forest.member(queue_id) == before.forest.member(queue_id)))
    }
}

proof fn moving_keeps_all(before: QueuedSleepers, after: QueuedSleepers, moved: QueueId) {
  require before.is_valid(),
    after.forest.is_valid(),
    after.has_moved(before, moved),
    after.is_member(moved)
  require after.forest.member(moved).ticket == before.forest.member(moved).ticket
  claim after.is_valid() and after.has_sleepers_of(before)

  prove every id: SleeperId {
    if after.has(id) { after.is_linked(id) }
  } by {
    look_at(before, id)
  }
}

proof fn tickets_are_the_sleepers(sleepers: QueuedSleepers) {
  require sleepers.is_valid()
  claim every queue_id: QueueId {
    if sleepers.forest.member(queue_id).tree is not none {
      sleepers.is_open(queue_id) and sleepers.has_ends(queue_id)
    }
  }
}
