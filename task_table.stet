// A small record for each task, and chains that link those records in order.
//
// A scheduler reaches its tasks in no particular order, so the records' size decides how often it
// misses the cache. What only some tasks need is kept elsewhere.

import ./packed { PackedList, PackedOp }

// A task's place in the table. It's used again after the task has died.
pub type Slot = u32

// Slot 0 ends a chain. Its links can be written, which saves a test, but are never read.
pub const nobody: Slot = 0

// A task stays `applied` or `set_removed` until its wakeup is collected, so that the wakeup can't
// be mistaken for the end of a later wait.
pub type State = running | in_line | queued | applied | set_removed | vacant

// A stamp has a State in its low three bits. For a task in line, the next two say which of its
// operations is held back there, and one more whether a cascade has yet to look at it. The rest
// count the tasks that have died in the slot. So one comparison shows that a task is both alive and
// running.
const state_bits: u32 = 7
const candidate_bit: u32 = 32
const state_mask: u32 = 63
const last_stamp: u32 = 0xffff_ffff

type RunningStamp = u32 where (it & state_mask) == 0

// Names one task, and is never given out again.
pub type Key { pub readonly slot: Slot, stamp: RunningStamp }

Key is Equal

pub type Task {
  stamp: u32,
  previous: Slot = nobody,
  next: Slot = nobody,

  // The index of the set that `list` is for. If the set at that index was created after `ticket`,
  // the list is for one that has been removed.
  pub set: u32 = 0,
  pub ticket: Int = 0,

  // While it's in line, this is the list that it's waiting on, and `ticket` is that list's age.
  // Otherwise it has recent operations that a death would reverse, besides those in the undo log.
  pub list: PackedList = PackedList.new(),
}

pub fn Task.is_in(self, state: State) -> Bool { (@stamp & state_bits) == u32(Int(state)) }

pub fn Task.set_state(edit self, state: State) { @stamp = (@stamp & ~state_mask) | u32(Int(state)) }

pub inline fn Task.set_in_line(edit self, watched: Size) {
  require watched < 4

  @stamp = (@stamp & ~state_mask) | (u32(watched) << 3) | u32(Int(State.in_line))
}

// The operation at whose counter it's in line.
pub fn Task.watched(self) -> PackedOp { @list.at(Int(@stamp >> 3) & 3) }

pub fn Task.is_candidate(self) -> Bool { (@stamp & candidate_bit) != 0 }

// A change of state clears this too.
pub fn Task.set_candidate(edit self, is_candidate: Bool) {
  @stamp = if is_candidate { @stamp | candidate_bit } else { @stamp & ~candidate_bit }
}

// A queued task is in no chain, so one of its links holds its number among the sleepers.
pub fn Task.set_queued(edit self, sleeper: u32) {
  @set_state(:queued)
  @next = sleeper
}

pub fn Task.sleeper(self) -> u32 { @next }

// A task is in at most one chain at a time.
pub type Chain { pub readonly first: Slot = nobody, pub readonly last: Slot = nobody }

pub fn Chain.new() -> Chain { Chain {} }

pub fn Chain.is_empty(self) -> Bool { @first == nobody }

pub type TaskTable {
  tasks: List<Task> = [Task { stamp: u32(Int(State.vacant)) }],

  // The vacant slots are linked by `next`.
  first_vacant: Slot = nobody,
}

pub fn TaskTable.new() -> TaskTable { TaskTable {} }

pub fn TaskTable.at(self, slot: Slot) -> edit Task { @tasks[slot] }

pub inline fn TaskTable.prefetch(self, slot: Slot) { @tasks.prefetch(slot) }

pub fn TaskTable.key_at(self, slot: Slot) -> Key {
  Key { slot, stamp: @tasks[slot].stamp & ~state_mask }
}

pub fn TaskTable.has(self, key: Key) -> Bool {
  task = @tasks.get(key.slot) else return false
  (task.stamp & ~state_mask) == key.stamp and not task.is_in(:vacant)
}

pub inline fn TaskTable.is_running(self, key: Key) -> Bool {
  key.slot < @tasks.size and @tasks[key.slot].stamp == key.stamp
}

pub fn TaskTable.is_asleep(self, key: Key) -> Bool {
  task = @tasks.get(key.slot) else return false
  (task.stamp & ~state_mask) == key.stamp and (task.is_in(:in_line) or task.is_in(:queued))
}

// Adds a running task.
pub fn TaskTable.add(edit self) -> Key {
  slot = @first_vacant
  if slot == nobody {
    @tasks.push(Task { stamp: 0 })
    return @key_at(u32(@tasks.size - 1))
  }

  edit task = @tasks[slot]
  @first_vacant = task.next
  task = Task { stamp: (task.stamp | state_mask) + 1 }
  @key_at(slot)
}

// Removes a living task, which mustn't be in a chain.
pub fn TaskTable.remove(edit self, key: Key) {
  claim not @has(key)

  edit task = @tasks[key.slot]
  task.stamp = key.stamp | u32(Int(State.vacant))

  // A slot whose stamps have run out is retired, since starting again would revive its old keys.
  if (task.stamp | state_mask) == last_stamp { return }
  task.next = @first_vacant
  @first_vacant = key.slot
}

// Returns the first task in a chain that passes a test.
pub inline fn TaskTable.find(self, chain: Chain, test: fn(Task) -> Bool) -> Slot? {
  var slot = chain.first
  while slot != nobody {
    if test(@tasks[slot]) { return slot }
    slot = @tasks[slot].next
  }

  none
}

// Only looks at the first `size` tasks.
pub fn TaskTable.is_shorter(self, chain: Chain, size: Int) -> Bool {
  var seen = 0
  @find(chain, _ => {
    seen += 1
    seen >= size
  }) is none
}

pub inline fn TaskTable.append(edit self, edit chain: Chain, slot: Slot) {
  last = chain.last
  @tasks[last].next = slot
  @tasks[slot].previous = last
  @tasks[slot].next = nobody
  chain = Chain { first: if last == nobody { slot } else { chain.first }, last: slot }
}

// The task has to be in this chain.
pub fn TaskTable.unlink(edit self, edit chain: Chain, slot: Slot) {
  Task { previous, next, .. } = @tasks[slot]
  if previous == nobody { chain.first = next } else { @tasks[previous].next = next }
  if next == nobody { chain.last = previous } else { @tasks[next].previous = previous }
}

// Unlinks the first task of a chain that isn't empty.
pub inline fn TaskTable.unlink_first(edit self, edit chain: Chain) {
  next = @tasks[chain.first].next
  @tasks[next].previous = nobody
  chain = Chain { first: next, last: if next == nobody { nobody } else { chain.last } }
}
