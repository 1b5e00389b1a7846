// The ordinary sets' sleepers that aren't in a line, and whose turn is next among them.
//
// Sleepers whose lists have the same conditions share a queue, oldest first, so a thousand tasks
// that want the same things cost no more to check than one. A queue watches one condition that
// isn't met, from the tree at that gauge's gate, and nothing else can disturb it. When that
// condition comes to be met, either the queue's first sleeper can proceed, or the queue moves on to
// watch another.

part proofs/queued_sleepers

import ../counter_set { CounterSet, GateId, Level }
import ../gauges { Gauge, level_of }
import ../id_table { Id, IdTable }
import ../operations { Op, Value, are_within, can_proceed }
import ../task_table { Slot }
import ./conditions { Condition, Translator, fingerprint, stand_for }
import ./pool { Pool }
import ./queue_trees { QueueId, Forest, Member, SortKey, Ticketed }

pub type SleeperId = u32

// A Pool counts from 1.
const nobody: SleeperId = 0

type Sleeper {
  task: Slot = 0,
  ops: List<Op> = [],
  ticket: Int = 0,
  queue: QueueId = 0,
  previous: SleeperId = nobody,
  next: SleeperId = nobody,
}

// Its ticket in the tree is that of its first sleeper.
type Queue {
  set: Id<CounterSet>,
  conditions: List<Condition> = [],
  tag: u64 = 0,

  // The position in `conditions` of the one that it watches.
  watched_at: Size = 0,

  first: SleeperId = nobody,
  last: SleeperId = nobody,
  is_candidate: Bool = false,
}

pub type QueuedSleepers {
  sleepers: Pool<Sleeper> = Pool.new(),
  queues: Pool<Queue> = Pool.new(),
  forest: Forest = Forest.new(),
  translator: Translator = Translator.new(),

  // The list of the sleeper that was removed last. Its buffer goes to the next that's removed.
  pub readonly removed_ops: List<Op> = [],

  // The queues to examine, which is empty between cascades. Whenever a tree has a queue whose
  // watched condition is met, this has a queue from that tree that's at least as old. So if the
  // oldest candidate can proceed, nothing older can.
  candidates: Heap<Ticketed> = Heap(),
}

pub data Ready { sleeper: SleeperId, task: Slot, set: Id<CounterSet> }

pub fn QueuedSleepers.new() -> QueuedSleepers {
  claim result.is_valid()
    and not result.has_candidates()
    and every id: SleeperId { not result.has(id) }

  QueuedSleepers {}
}

// Adds a sleeper whose list can't proceed now. It only joins a queue in which it's the youngest.
// Each line's sleepers get their own queues, so that they always are.
pub fn QueuedSleepers.add(
  edit self,
  task: Slot,
  edit counters: CounterSet,
  ops: [Op],
  ticket: Int,
  from_line: Gauge?,
) -> SleeperId {
  proved require @is_valid() and @fits(counters) and ticket < Int.max_value()
  proved require every id: SleeperId { not @has(id) or @view(id).ticket != ticket }
  claim @is_valid() and @fits(counters) and counters.has_lines_of(old counters)
  claim not (old self).has(result) and @has(result)
  claim @view(result) == SleeperView { task, set: counters.id, ops, ticket }
  claim @agrees_except(old self, result) and @keeps_up_with(old self, counters)
  claim identical(@candidates, old @candidates)

  @translator.translate(ops, counters.values.size)
  proof all_stay_covered(old self, self)
  tag = fingerprint(@translator.conditions)
    +% (from_line.map(gauge => u64(gauge.number) + 1) else 0)
  queue_id = @matching_queue(counters, tag, ticket) else @open_queue(edit counters, tag, ticket)
  spec opened = self
  id = @push(queue_id, task, ops, ticket)
  proof all_stay_covered(opened, self)
  id
}

// Puts a sleeper at the end of a queue.
inline fn QueuedSleepers.push(
  edit self,
  queue_id: QueueId,
  task: Slot,
  ops: [Op],
  ticket: Int,
) -> SleeperId {
  proved require @has_valid_queues() and @are_linked(queue_id) and @has_room(queue_id, ticket)
  proved require stand_for(@queue(queue_id).conditions, ops) and ticket < Int.max_value()
  proved require every id: SleeperId { not @has(id) or @view(id).ticket != ticket }
  claim @is_valid() and @has_queues_of(old self)
  claim not (old self).has(result) and @has(result) and @agrees_except(old self, result)
  claim @view(result) == SleeperView { task, set: @queue(queue_id).set, ops, ticket }

  edit queue = @queues.at(queue_id)
  id = @sleepers.acquire(() => Sleeper {})
  edit sleeper = @sleepers.at(id)
  sleeper.task = task
  sleeper.ops.clear()
  sleeper.ops.extend(ops)
  sleeper.ticket = ticket
  sleeper.queue = queue_id
  sleeper.previous = queue.last
  sleeper.next = nobody
  if queue.last == nobody { queue.first = id } else { @sleepers.at(queue.last).next = id }
  queue.last = id
  proof {
    prove @has_queues_of(old self)
    prove every other: SleeperId {
      if @has(other) { @is_linked(other) }
    } by {
      prove other == id or (old self).is_linked(other)
    }

    prove every other: QueueId {
      if @is_open(other) { @has_ends(other) }
    }
  }

  id
}

pub fn QueuedSleepers.set_of(self, id: SleeperId) -> Id<CounterSet> {
  claim result == @view(id).set

  @queues.at(@sleepers.at(id).queue).set
}

pub fn QueuedSleepers.task_of(self, id: SleeperId) -> Slot { @sleepers.at(id).task }

pub fn QueuedSleepers.ticket_of(self, id: SleeperId) -> Int { @sleepers.at(id).ticket }

pub fn QueuedSleepers.ops_of(self, id: SleeperId) -> [Op] {
  claim result == @view(id).ops

  @sleepers.at(id).ops
}

// Finds the queue for the conditions that were just translated. It can only be watching one that
// isn't met. If a fingerprint collides this may miss it, and a second queue only costs time.
fn QueuedSleepers.matching_queue(self, counters: CounterSet, tag: u64, ticket: Int) -> QueueId? {
  proved require @is_valid() and @fits(counters)
  claim if result is some(queue_id) {
    @has_room(queue_id, ticket)
      and @queue(queue_id).set == counters.id
      and @queue(queue_id).conditions == @translator.conditions
  }

  for condition in @translator.conditions {
    if condition.is_met(counters.values) { continue }
    key = SortKey { need: condition.need, tag }
    queue_id = @forest.find(counters.queue_tree(condition.gauge), key) else continue
    queue = @queues.at(queue_id)
    if queue.conditions == @translator.conditions and @ticket_of(queue.last) < ticket {
      return queue_id
    }
  }

  none
}

// Starts an empty queue for the conditions that were just translated.
fn QueuedSleepers.open_queue(
  edit self,
  edit counters: CounterSet,
  tag: u64,
  ticket: Int,
) -> QueueId {
  proved require @is_valid() and @fits(counters) and ticket < Int.max_value()
  proved require every id: SleeperId { not @has(id) or @view(id).ticket != ticket }
  claim @has_valid_queues() and @are_linked(result) and @has_room(result, ticket)
  claim @queue(result).set == counters.id
    and @queue(result).conditions == (old @translator).conditions
  claim @fits(counters) and counters.has_lines_of(old counters)
  claim @has_sleepers_of(old self) and @keeps_up_with(old self, counters)
  claim identical(@candidates, old @candidates)

  set = counters.id
  queue_id = @queues.acquire(() => Queue { set })
  edit queue = @queues.at(queue_id)
  queue.set = set
  queue.tag = tag
  queue.conditions.clear()
  queue.conditions.extend(@translator.conditions)
  (queue.watched_at, queue.first, queue.last, queue.is_candidate) = (0, nobody, nobody, false)
  unmet =
    queue.next_unmet(counters.values) else panic("a list that's held back has an unmet condition")
  proof tickets_are_the_sleepers(old self)
  @watch(edit counters, queue_id, unmet, ticket)
  proof nothing_is_missed(old self, self, queue_id, counters)
  queue_id
}

fn QueuedSleepers.watch(
  edit self,
  edit counters: CounterSet,
  queue_id: QueueId,
  unmet: Size,
  ticket: Int,
) {
  proved require @forest.is_valid() and @fits(counters) and @forest.member(queue_id).tree is none
  proved require @is_open(queue_id)
    and @queue(queue_id).set == counters.id
    and ticket < Int.max_value()
  proved require every other: QueueId {
    @forest.member(other).tree is none or @forest.member(other).ticket != ticket
  }

  claim @forest.is_valid() and @fits(counters) and counters.has_lines_of(old counters)
  claim @has_moved(old self, queue_id) and @fits_others_of(old self, counters.id)
  claim @is_member(queue_id)
    and @queue(queue_id).watched_at == unmet
    and @forest.member(queue_id).ticket == ticket
  claim 0 <= @queue(queue_id).gate().gauge < 2 * counters.values.size

  edit queue = @queues.at(queue_id)
  queue.watched_at = unmet
  Condition { gauge, need } = queue.conditions[unmet]
  @forest.insert(
    edit counters.queue_tree(gauge),
    queue_id,
    SortKey { need, tag: queue.tag },
    ticket,
  )
}

// Removes a sleeper. In a cascade, it has to be the one that `next_ready` has just returned, and
// nothing may have been noticed since.
pub fn QueuedSleepers.remove(edit self, edit counters: CounterSet, id: SleeperId) {
  proved require @is_valid() and @fits(counters) and @has(id) and @view(id).set == counters.id
  claim @is_valid() and @fits(counters) and counters.has_lines_of(old counters)
  claim not @has(id) and @agrees_except(old self, id) and @removed_ops == (old self).view(id).ops
  claim every other: SleeperId {
    if @has(other) { @gate_of(other) == (old self).gate_of(other) }
  }

  claim @keeps_up_with(old self, counters) and @has_noticed((old self).gate_of(id), counters.values)
  claim if not (old self).has_candidates()
      and (old self).has_noticed((old self).gate_of(id), counters.values) {
    not @has_candidates()
  }

  gauge = @queues.at(@sleepers.at(id).queue).watched_gauge()
  @unlink(edit counters, id)
  @notice(counters, gauge)
}

inline fn QueuedSleepers.unlink(edit self, edit counters: CounterSet, id: SleeperId) {
  proved require @is_valid() and @fits(counters) and @has(id) and @view(id).set == counters.id
  claim @is_valid() and @fits(counters) and counters.has_lines_of(old counters)
  claim not @has(id) and @agrees_except(old self, id) and @removed_ops == (old self).view(id).ops
  claim every other: SleeperId {
    if @has(other) { @gate_of(other) == (old self).gate_of(other) }
  }

  claim @keeps_up_with(old self, counters) and identical(@candidates, old @candidates)

  Sleeper { queue: queue_id, previous, next, .. } = @sleepers.at(id)
  proof look_at(self, id)
  swap(edit @removed_ops, edit @sleepers.at(id).ops)
  pool.free_if_long(edit @sleepers.at(id).ops)
  @sleepers.release(id)
  edit queue = @queues.at(queue_id)
  if queue.is_candidate { panic("a candidate's ticket never changes") }
  if previous == nobody { queue.first = next } else { @sleepers.at(previous).next = next }
  if next == nobody { queue.last = previous } else { @sleepers.at(next).previous = previous }

  if queue.first == nobody {
    @forest.remove(edit counters.queue_tree(queue.watched_gauge()), queue_id)
    pool.free_if_long(edit queue.conditions)
    @queues.release(queue_id)
  } else if previous == nobody {
    @forest.set_ticket(queue_id, @sleepers.at(next).ticket)
  }

  proof unlinking_keeps_all(old self, self, id, counters)
}

pub inline fn QueuedSleepers.replace_removed_ops(edit self, take ops: List<Op>) -> List<Op> {
  proved require @is_valid()
  claim @is_valid() and @only_adds_candidates(old self) and result == old @removed_ops

  replace(edit @removed_ops, ops)
}

// Returns the oldest of the sleepers whose queues are at one gate.
pub fn QueuedSleepers.oldest_at(self, counters: CounterSet, gauge: Gauge) -> SleeperId? {
  proved require @is_valid() and @fits(counters)
  claim if result is some(id) { @has(id) and @gate_of(id) == counters.gate_id(gauge) }
  claim every id: SleeperId {
    if result is none and @has(id) { @gate_of(id) != counters.gate_id(gauge) }
  }

  @queues.at(try @forest.oldest(counters.queue_tree(gauge))).first
}

// Has to be called whenever a counter changes.
pub inline fn QueuedSleepers.notice_change(edit self, counters: CounterSet, gauge: Gauge) {
  proved require @is_valid() and @fits(counters)
  claim @is_valid() and @only_adds_candidates(old self)
  claim @has_noticed(counters.gate_id(gauge), counters.values)

  if @forest.has_met(counters.queue_tree(gauge), gauge.level(counters.values)) {
    @notice(counters, gauge)
  }
}

// Makes a candidate of the oldest queue in one tree whose watched condition is met.
fn QueuedSleepers.notice(edit self, counters: CounterSet, gauge: Gauge) {
  proved require @is_valid() and @fits(counters)
  claim @is_valid() and @only_adds_candidates(old self)
  claim @has_noticed(counters.gate_id(gauge), counters.values)
  claim if not (old self).has_candidates()
      and (old self).has_noticed(counters.gate_id(gauge), counters.values) {
    not @has_candidates()
  }

  oldest = @forest.oldest_met(counters.queue_tree(gauge), gauge.level(counters.values)) else return
  proof oldest_is_first(self)
  edit queue = @queues.at(oldest.queue)
  if queue.is_candidate { return }
  queue.is_candidate = true
  @candidates.push(oldest, is_older)
  proof all_stay_covered(old self, self)
}

pub fn QueuedSleepers.has_candidates(self) -> Bool { not @candidates.is_empty() }

// No sleeper here with a lower ticket than this can proceed.
pub fn QueuedSleepers.oldest_candidate(self) -> Int {
  @candidates.peek()?.ticket else Int.max_value()
}

// Returns the oldest sleeper whose list can proceed, if its ticket is below `before`. The caller
// has to apply that list, remove the sleeper, notice the changes, and call again until there's
// none.
pub fn QueuedSleepers.next_ready(edit self, edit sets: IdTable<CounterSet>, before: Int) -> Ready? {
  proved require @is_valid() and @fits_all(sets) and @has_noticed_all(sets, none)
  claim @is_valid()
    and @fits_all(sets)
    and @has_sleepers_of(old self)
    and have_same_lines(sets, old sets)
  claim if result is some(ready) {
    @is_first_to_go(ready, sets)
      and @view(ready.sleeper).ticket < before
      and @has_noticed_all(sets, @gate_of(ready.sleeper))
  } else {
    @has_noticed_all(sets, none)
      and @oldest_candidate() >= before
      and (before < Int.max_value() or not @has_candidates())
  }

  while @oldest_candidate() < before {
    invariant @is_valid() and @fits_all(sets) and @has_noticed_all(sets, none)
    invariant @has_sleepers_of(old self) and have_same_lines(sets, old sets)

    spec (earlier, earlier_sets) = (self, sets)
    queue_id = @take_candidate()
    queue = @queues.at(queue_id)
    edit counters = sets.at(queue.set)
    proof oldest_candidate_goes_first(earlier, self, earlier_sets, queue_id)
    unmet = queue.next_unmet(counters.values)
      else return Ready { sleeper: queue.first, task: @task_of(queue.first), set: queue.set }

    gauge = queue.watched_gauge()
    if unmet != queue.watched_at { @move_on(edit counters, queue_id, unmet) }
    @notice(counters, gauge)
  }

  none
}

inline fn QueuedSleepers.take_candidate(edit self) -> QueueId {
  proved require @is_valid()
  claim @is_valid() and @has_taken(old self, result)

  candidate = @candidates.pop(is_older) else panic("there's a candidate")
  @queues.at(candidate.queue).is_candidate = false
  candidate.queue
}

// Has a queue watch another of its conditions, which isn't met.
inline fn QueuedSleepers.move_on(
  edit self,
  edit counters: CounterSet,
  queue_id: QueueId,
  unmet: Size,
) {
  proved require @is_valid()
    and @fits(counters)
    and @is_open(queue_id)
    and not @queue(queue_id).is_candidate
  proved require @queue(queue_id).set == counters.id and unmet < @queue(queue_id).conditions.size
  proved require not @queue(queue_id).conditions[unmet].bound().is_met(counters.values)
  claim @is_valid() and @fits(counters) and counters.has_lines_of(old counters)
  claim @has_sleepers_of(old self) and @keeps_up_with(old self, counters)

  queue = @queues.at(queue_id)
  ticket = @ticket_of(queue.first)
  proof {
    tickets_are_the_sleepers(self)
    prove @is_member(queue_id) and @has_ends(queue_id)
  }

  @forest.remove(edit counters.queue_tree(queue.watched_gauge()), queue_id)
  prove @fits_others_of(old self, counters.id)
  @watch(edit counters, queue_id, unmet, ticket)
  proof moving_keeps_all(old self, self, queue_id)
  proof nothing_is_missed(old self, self, queue_id, counters)
}

// The search goes round from the watched condition, so that a long list whose conditions are met
// one by one isn't read from its start each time.
fn Queue.next_unmet(self, values: [Value]) -> Size? {
  claim if result is some(at) {
    at < @conditions.size and not @conditions[at].bound().is_met(values)
  } else {
    every condition in @conditions { condition.bound().is_met(values) }
  }

  for at in @watched_at..@conditions.size {
    if not @conditions[at].is_met(values) { return at }
  }

  @conditions[..@watched_at].find_where(condition => not condition.is_met(values))
}

fn Queue.watched_gauge(self) -> Gauge { @conditions[@watched_at].gauge }

fn is_older(a: Ticketed, b: Ticketed) -> Bool { a.ticket < b.ticket }
