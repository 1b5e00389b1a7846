// A small record for each task, and chains that link those records in order.
//
// A scheduler reaches its tasks in no particular order, so the records' size decides how often it
// misses the cache. What only some tasks need is kept elsewhere.

part proofs/task_table

import ./counter_set { GateId }
import ./packed { PackedList, PackedOp }

// A task's place in the table. It's used again after the task has died.
pub type Slot = u32

// Slot 0 ends a chain. Its links can be written, which saves a test, but are never read.
pub const nobody: Slot = 0

// A task stays `applied` or `set_removed` until its wakeup is collected, so that the wakeup can't
// be mistaken for the end of a later wait.
pub type State = running | in_line | queued | on_fair_set | applied | set_removed | vacant

// A stamp has a State in its low three bits. For a task in line, the next two say which of its
// operations is held back there, and one more whether a cascade has yet to look at it. The rest
// count the tasks that have died in the slot. So one comparison shows that a task is both alive and
// running.
const state_bits: u32 = 7
const candidate_bit: u32 = 32
const state_mask: u32 = 63
const last_stamp: u32 = 0xffff_ffff

type RunningStamp = u32 where (it & state_mask) == 0

// Names one task, and is never given out again.
pub type Key { pub readonly slot: Slot, stamp: RunningStamp }

Key is Equal

pub type Task {
  stamp: u32,
  previous: Slot = nobody,
  next: Slot = nobody,

  // The index of the set that `list` is for. If the set at that index was created after `ticket`,
  // the list is for one that has been removed.
  pub readonly set: u32 = 0,
  pub readonly ticket: Int = 0,

  // While it's in line, this is the list that it's waiting on, and `ticket` is that list's age.
  // Otherwise it has recent operations that a death would reverse, besides those in the undo log.
  pub readonly list: PackedList = PackedList.new(),
}
  claim (@stamp & state_bits) <= Int(State.vacant)
  claim (@stamp & state_bits) == Int(State.in_line) or (@stamp & state_mask) <= state_bits

pub fn Task.is_in(self, state: State) -> Bool {
  claim result == (@view().state == state)

  (@stamp & state_bits) == u32(Int(state))
}

inline fn Task.set_state(edit self, state: State, watched: u32 = 0) {
  proved require watched < 4 and (state == :in_line or watched == 0)
  claim @stamp == (old @stamp >> 6) * 64 + watched * 8 + Int(state)
  claim self == Task { ..old self, stamp: @stamp }
  claim if state != :queued {
    @view() == TaskView { ..(old self).view().in_state(state), watched: Int(watched) }
  }

  @stamp = (@stamp & ~state_mask) | (watched << 3) | u32(Int(state))
}

// The operation at whose counter it's in line.
pub fn Task.watched(self) -> PackedOp {
  claim result == @view().watched_op()

  @list.at(Int(@stamp >> 3) & 3)
}

pub fn Task.is_candidate(self) -> Bool {
  claim result == @view().is_candidate

  (@stamp & candidate_bit) != 0
}

inline fn Task.set_candidate(edit self, is_candidate: Bool) {
  proved require @is_in(:in_line) or not is_candidate
  claim self == Task { ..old self, stamp: @stamp }
  claim @view() == TaskView { ..(old self).view(), is_candidate }

  @stamp = if is_candidate { @stamp | candidate_bit } else { @stamp & ~candidate_bit }
}

// A queued task is in no chain, so one of its links holds its id among the queued sleepers.
pub fn Task.sleeper(self) -> u32 {
  claim if @is_in(:queued) { result == @view().sleeper }

  @next
}

// A task is in at most one chain at a time.
pub type Chain {
  pub readonly first: Slot = nobody,
  pub readonly last: Slot = nobody,
  pub readonly name: ProofOnly<ChainName>,
}

pub type ChainName = wakeups | line(GateId)

pub fn Chain.new(name: ChainName) -> Chain { Chain { name: proof_only(name) } }

pub fn Chain.is_empty(self) -> Bool { @first == nobody }

pub type TaskTable {
  tasks: List<Task> = [Task { stamp: u32(Int(State.vacant)) }],

  // The vacant slots are linked by `next`.
  first_vacant: Slot = nobody,

  // What the links stand for: the slots that can be reused, and where each task is.
  vacant: ProofOnly<List<Slot>> = proof_only([]),
  pub readonly places: ProofOnly<List<Place>> = proof_only([nowhere()]),
}
  claim @tasks.size > 0 and @tasks[nobody].is_in(:vacant) and @places.size == @tasks.size
  claim are_linked(@tasks, @places)
  claim are_stacked(@tasks, @first_vacant, @vacant)

pub fn TaskTable.new() -> TaskTable {
  claim result.places == [nowhere()] and result.view(nobody) == fresh(:vacant, 0)

  TaskTable {}
}

pub inline fn TaskTable.at(self, slot: Slot) -> read Task {
  claim slot < @size() and result.view() == @view(slot)

  @tasks[slot]
}

pub inline fn TaskTable.set_state(edit self, slot: Slot, state: State) {
  proved require @view(slot).state != :vacant and state is not (:in_line | :queued | :vacant)
  claim @has_changed(old self, slot, (old self).view(slot).in_state(state))

  @tasks[slot].set_state(state)
}

pub inline fn TaskTable.set_in_line(edit self, slot: Slot, watched: Size) {
  require watched < 4
  proved require @view(slot).state != :vacant
  claim @has_changed(old self, slot, TaskView {
    ..(old self).view(slot).in_state(:in_line),
    watched,
  })

  @tasks[slot].set_state(:in_line, u32(watched))
}

pub fn TaskTable.set_queued(edit self, slot: Slot, sleeper: u32) {
  proved require @view(slot).state != :vacant and @places.get(slot) == nowhere()
  claim @has_changed(old self, slot, TaskView {
    ..(old self).view(slot).in_state(:queued),
    sleeper,
  })

  edit task = @tasks[slot]
  task.set_state(:queued)
  task.next = sleeper
}

// A change of state clears this too.
pub fn TaskTable.set_candidate(edit self, slot: Slot, is_candidate: Bool) {
  proved require @view(slot).state == :in_line or not is_candidate
  claim @has_changed(old self, slot, TaskView { ..(old self).view(slot), is_candidate })

  @tasks[slot].set_candidate(is_candidate)
}

pub inline fn TaskTable.set_record(edit self, slot: Slot, set: u32, ticket: Int, list: PackedList) {
  claim @has_changed(old self, slot, TaskView { ..(old self).view(slot), set, ticket, list })

  edit task = @tasks[slot]
  (task.set, task.ticket, task.list) = (set, ticket, list)
}

pub inline fn TaskTable.set_list(edit self, slot: Slot, list: PackedList) {
  claim @has_changed(old self, slot, TaskView { ..(old self).view(slot), list })

  @tasks[slot].list = list
}

pub inline fn TaskTable.prefetch(self, slot: Slot) { @tasks.prefetch(slot) }

pub fn TaskTable.key_at(self, slot: Slot) -> Key {
  claim result.slot == slot and result.generation() == @view(slot).generation

  Key { slot, stamp: @tasks[slot].stamp & ~state_mask }
}

pub fn TaskTable.has(self, key: Key) -> Bool {
  claim result == (@is_latest(key) and @view(key.slot).state != :vacant)

  task = @tasks.get(key.slot) else return false
  (task.stamp & ~state_mask) == key.stamp and not task.is_in(:vacant)
}

pub inline fn TaskTable.is_running(self, key: Key) -> Bool {
  claim result == (@is_latest(key) and @view(key.slot).state == :running)

  key.slot < @tasks.size and @tasks[key.slot].stamp == key.stamp
}

pub fn TaskTable.is_asleep(self, key: Key) -> Bool {
  claim result == (@is_latest(key) and @view(key.slot).is_asleep())

  task = @tasks.get(key.slot) else return false
  (task.stamp & ~state_mask) == key.stamp
    and (task.is_in(:in_line) or task.is_in(:queued) or task.is_in(:on_fair_set))
}

// Adds a running task.
pub fn TaskTable.add(edit self) -> Key {
  claim result.slot != nobody and result.slot <= (old self).size()
  claim @view(result.slot) == fresh(:running, result.generation())
  claim @agrees_except(old self, result.slot)
  claim if result.slot < (old self).size() {
    @places == old @places
      and (old self).view(result.slot).state == :vacant
      and result.generation() == (old self).view(result.slot).generation + 1
  } else {
    @places == old @places + [nowhere()]
  }

  slot = @first_vacant
  if slot == nobody {
    @tasks.push(Task { stamp: 0 })
    @places = proof_only(@places + [nowhere()])
    return @key_at(u32(@tasks.size - 1))
  }

  edit task = @tasks[slot]
  @first_vacant = task.next
  @vacant = proof_only(@vacant[..@vacant.size - 1])
  task = Task { stamp: (task.stamp | state_mask) + 1 }
  @key_at(slot)
}

// Removes a living task, which mustn't be in a chain.
pub fn TaskTable.remove(edit self, key: Key) {
  proved require @has(key) and @places.get(key.slot) == nowhere()
  claim not @has(key)
  claim @has_changed(old self, key.slot, (old self).view(key.slot).in_state(:vacant))

  edit task = @tasks[key.slot]
  task.stamp = key.stamp | u32(Int(State.vacant))

  // A slot whose stamps have run out is retired, since starting again would revive its old keys.
  if (task.stamp | state_mask) == last_stamp { return }
  task.next = @first_vacant
  @first_vacant = key.slot
  @vacant = proof_only(@vacant + [key.slot])
}

// Returns the next task in the same chain, or nobody.
pub inline fn TaskTable.after(self, slot: Slot) -> Slot {
  claim if @places[slot].chain is not none { is_next(@places, slot, result) }
  claim every place in @places {
    if place.chain is not none
        and place.chain == @places[slot].chain
        and place.rank == @places[slot].rank {
      place == @places[slot]
    }
  }

  @tasks[slot].next
}

// Only looks at the first `size` tasks.
pub fn TaskTable.is_shorter(self, chain: Chain, size: Int) -> Bool {
  var slot = chain.first
  for _ in 0..size {
    if slot == nobody { return true }
    slot = @tasks[slot].next
  }

  false
}

// Adds a task at the end. Its rank has to be the highest there.
pub inline fn TaskTable.append(edit self, edit chain: Chain, slot: Slot, place: ProofOnly<Place>) {
  proved require chain.spans(@places)
    and @places.get(slot) == nowhere()
    and place.chain == chain.name
  proved require @view(slot).state is not (:queued | :vacant)
  proved require every other in @places { other.chain != chain.name or other.rank < place.rank }
  claim @places == (old @places).with_item_at(slot, place)
  claim chain.spans(@places) and chain.name == old chain.name and @has_views_of(old self)

  last = chain.last
  @tasks[last].next = slot
  @tasks[slot].previous = last
  @tasks[slot].next = nobody
  @places = proof_only(@places.with_item_at(slot, place))
  chain = Chain { ..chain, first: if last == nobody { slot } else { chain.first }, last: slot }
}

pub fn TaskTable.unlink(edit self, edit chain: Chain, slot: Slot) {
  proved require chain.spans(@places) and is_in(@places, slot, chain.name)
  claim @places == (old @places).with_item_at(slot, nowhere())
  claim chain.spans(@places) and chain.name == old chain.name and @has_views_of(old self)

  Task { previous, next, .. } = @tasks[slot]
  if previous == nobody { chain.first = next } else { @tasks[previous].next = next }
  if next == nobody { chain.last = previous } else { @tasks[next].previous = previous }
  @places = proof_only(@places.with_item_at(slot, nowhere()))
}

pub inline fn TaskTable.unlink_first(edit self, edit chain: Chain) {
  proved require chain.spans(@places) and not chain.is_empty()
  claim @places == (old @places).with_item_at(old chain.first, nowhere())
  claim chain.spans(@places) and chain.name == old chain.name and @has_views_of(old self)

  // So neither panic is reached. They're spelled out because this is inlined into each program that
  // collects a wakeup, which would otherwise be warned of two guards that it can't see proved.
  prove chain.first < @tasks.size and @tasks[chain.first].next < @tasks.size
  next = @tasks.get(chain.first)?.next else panic("a chain starts in the table")
  edit second = @tasks.get(next) else panic("a link stays in the table")
  second.previous = nobody
  @places = proof_only(@places.with_item_at(chain.first, nowhere()))
  chain = Chain { ..chain, first: next, last: if next == nobody { nobody } else { chain.last } }
}
