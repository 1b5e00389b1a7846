// The sleepers that aren't in a line, and whose turn is next among them.
//
// Sleepers whose lists have the same conditions share a queue, oldest first, so a thousand tasks
// that want the same things cost no more to check than one. A queue watches one condition that
// isn't met, from that counter's wait list, and nothing else can disturb it. When that condition
// comes to be met, either the queue's first sleeper can proceed, or the queue moves on to watch
// another.

import ./conditions { Condition, Gauge, Translator, fingerprint }
import ./counter_set { CounterSet }
import ./id_table { Id, IdTable }
import ./operations { Op, Value }
import ./pool { Pool }
import ./task_table { Slot }
import ./wait_lists { Entry, Forest, SortKey, Ticketed }

pub type SleeperId = u32

// A Pool counts from 1.
const nobody: SleeperId = 0

type Sleeper {
  task: Slot = 0,
  ops: List<Op> = [],
  ticket: Int = 0,
  queue: Entry = 0,
  previous: SleeperId = nobody,
  next: SleeperId = nobody,
}

// Its ticket in the wait list is that of its first sleeper.
type Queue {
  set: Id<CounterSet>,
  conditions: List<Condition> = [],
  tag: u64 = 0,
  watched: Size = 0,
  first: SleeperId = nobody,
  last: SleeperId = nobody,
  is_candidate: Bool = false,
}

pub type Sleepers {
  sleepers: Pool<Sleeper> = Pool.new(),
  queues: Pool<Queue> = Pool.new(),
  forest: Forest = Forest.new(),
  translator: Translator = Translator.new(),

  // The queues to examine, which is empty between cascades. Whenever a wait list has a queue whose
  // watched condition is met, this has a queue from that list that's at least as old. So if the
  // oldest candidate can proceed, nothing older can.
  candidates: Heap<Ticketed> = Heap(),
}

pub data Ready { sleeper: SleeperId, task: Slot, set: Id<CounterSet> }

pub fn Sleepers.new() -> Sleepers { Sleepers {} }

// Adds a sleeper whose list can't proceed now. It has to be the youngest of all, or else the
// youngest to have come from its line. Each line's sleepers get their own queues, so that those
// stay in order.
pub fn Sleepers.add(
  edit self,
  task: Slot,
  edit counters: CounterSet,
  ops: [Op],
  ticket: Int,
  from_line: Gauge?,
) -> SleeperId {
  @translator.translate(ops, counters.values.size)
  tag = fingerprint(@translator.conditions)
    +% (from_line.map(gauge => u64(gauge.number) + 1) else 0)
  entry = @matching_queue(counters, tag) else @open_queue(edit counters, tag, ticket)

  edit queue = @queues.at(entry)
  id = @sleepers.acquire(() => Sleeper {})
  edit sleeper = @sleepers.at(id)
  sleeper.task = task
  sleeper.ops.clear()
  sleeper.ops.extend(ops)
  sleeper.ticket = ticket
  sleeper.queue = entry
  sleeper.previous = queue.last
  sleeper.next = nobody
  if queue.last == nobody { queue.first = id } else { @sleepers.at(queue.last).next = id }
  queue.last = id
  id
}

pub fn Sleepers.set_of(self, id: SleeperId) -> Id<CounterSet> {
  @queues.at(@sleepers.at(id).queue).set
}

// A sleeper's list can still be read after it's removed, until the next one is added.
pub fn Sleepers.ops_of(self, id: SleeperId) -> [Op] { @sleepers.at(id).ops }

// Finds the queue for the conditions that were just translated. It can only be watching one that
// isn't met. If a fingerprint collides this may miss it, and a second queue only costs time.
fn Sleepers.matching_queue(self, counters: CounterSet, tag: u64) -> Entry? {
  for condition in @translator.conditions {
    if condition.is_met(counters.values) { continue }
    key = SortKey { need: condition.need, tag }
    entry = @forest.find(counters.wait_list(condition.gauge), key) else continue
    if @queues.at(entry).conditions == @translator.conditions { return entry }
  }

  none
}

// Starts an empty queue for the conditions that were just translated.
fn Sleepers.open_queue(edit self, edit counters: CounterSet, tag: u64, ticket: Int) -> Entry {
  set = counters.id
  entry = @queues.acquire(() => Queue { set })
  edit queue = @queues.at(entry)
  queue.set = set
  queue.tag = tag
  queue.conditions.clear()
  queue.conditions.extend(@translator.conditions)
  queue.watched = 0
  unmet =
    queue.next_unmet(counters.values) else panic("a list that's held back has an unmet condition")
  @watch(edit counters, entry, unmet, ticket)
  entry
}

fn Sleepers.watch(edit self, edit counters: CounterSet, entry: Entry, unmet: Size, ticket: Int) {
  edit queue = @queues.at(entry)
  queue.watched = unmet
  Condition { gauge, need } = queue.conditions[unmet]
  @forest.insert(edit counters.wait_list(gauge), entry, SortKey { need, tag: queue.tag }, ticket)
}

// Removes a sleeper. In a cascade, it has to be the one that `next_ready` has just returned, and
// nothing may have been noticed since.
pub fn Sleepers.remove(edit self, edit counters: CounterSet, id: SleeperId) {
  Sleeper { queue: entry, previous, next, .. } = @sleepers.at(id)
  @sleepers.release(id)
  edit queue = @queues.at(entry)
  if queue.is_candidate { panic("a candidate's ticket never changes") }
  if previous == nobody { queue.first = next } else { @sleepers.at(previous).next = next }
  if next == nobody { queue.last = previous } else { @sleepers.at(next).previous = previous }

  gauge = queue.watched_gauge()
  if queue.first == nobody {
    @forest.remove(edit counters.wait_list(gauge), entry)
    @queues.release(entry)
  } else if previous == nobody {
    @forest.set_ticket(entry, @sleepers.at(next).ticket)
  }

  @notice(counters, gauge)
}

// Removes all the sleepers at one gate, and adds their tickets and tasks to `removed`.
pub fn Sleepers.remove_all(
  edit self,
  edit counters: CounterSet,
  gauge: Gauge,
  edit removed: List<(Int, Slot)>,
) {
  while @forest.oldest(counters.wait_list(gauge)) is some(entry) {
    id = @queues.at(entry).first
    removed.push((@sleepers.at(id).ticket, @sleepers.at(id).task))
    @remove(edit counters, id)
  }
}

// Has to be called whenever a counter changes.
pub inline fn Sleepers.notice_change(edit self, counters: CounterSet, gauge: Gauge) {
  if @forest.has_met(counters.wait_list(gauge), gauge.level(counters.values)) {
    @notice(counters, gauge)
  }
}

// Makes a candidate of the oldest queue in one wait list whose watched condition is met.
fn Sleepers.notice(edit self, counters: CounterSet, gauge: Gauge) {
  oldest = @forest.oldest_met(counters.wait_list(gauge), gauge.level(counters.values)) else return
  edit queue = @queues.at(oldest.entry)
  if queue.is_candidate { return }
  queue.is_candidate = true
  @candidates.push(oldest, is_older)
}

pub fn Sleepers.has_candidates(self) -> Bool { not @candidates.is_empty() }

// No sleeper here with a lower ticket than this can proceed.
pub fn Sleepers.oldest_candidate(self) -> Int { @candidates.peek()?.ticket else Int.max_value() }

// Returns the oldest sleeper whose list can proceed, if its ticket is below `before`. The caller
// has to apply that list, remove the sleeper, notice the changes, and call again until there's
// none.
pub fn Sleepers.next_ready(edit self, edit sets: IdTable<CounterSet>, before: Int) -> Ready? {
  while @oldest_candidate() < before and @candidates.pop(is_older) is some(candidate) {
    edit queue = @queues.at(candidate.entry)
    queue.is_candidate = false
    edit counters = sets.at(queue.set)
    unmet = queue.next_unmet(counters.values) else return Ready {
      sleeper: queue.first,
      task: @sleepers.at(queue.first).task,
      set: queue.set,
    }

    gauge = queue.watched_gauge()
    if unmet != queue.watched {
      @forest.remove(edit counters.wait_list(gauge), candidate.entry)
      @watch(edit counters, candidate.entry, unmet, candidate.ticket)
    }

    @notice(counters, gauge)
  }

  none
}

// The search goes round from the watched condition, so that a long list whose conditions are met
// one by one isn't read from its start each time.
fn Queue.next_unmet(self, values: [Value]) -> Size? {
  for at in @watched..@conditions.size {
    if not @conditions[at].is_met(values) { return at }
  }

  @conditions[..@watched].find_where(condition => not condition.is_met(values))
}

fn Queue.watched_gauge(self) -> Gauge { @conditions[@watched].gauge }

fn is_older(a: Ticketed, b: Ticketed) -> Bool { a.ticket < b.ticket }
