// The load that the package is tuned on, written as any scheduler might be. It prints its time, and
// fails if an answer has changed.
//
// Turns come from a queue of the tasks that are awake. Most are asleep and get no turn, and their
// being passed over isn't counted toward cancels or deaths.

import random
import semset { Facility, Op, SetId, TaskId }

const task_count = 20_000
const list_count = 20_000_000
const set_count = 8

// A set's counters are 32 locks, 16 pools of buffers, 8 groups of channels and 8 rooms.
const first_pool = 32
const first_group = 48
const first_room = 56
const counter_count = 64

// What the package's first version gave, before it was tuned.
const expected_digest: u64 = 8_728_912_402_616_432_091

// What a task holds, or is waiting for.
type Holding = nothing | lock(u8) | buffers(Buffers) | room(Buffers, u8, u8)

data Buffers { pool: u8, amount: u8 }

data Worker { id: TaskId, set: u8 = 0, holding: Holding = :nothing }

type Scheduler {
  facility: Facility = Facility.new(),
  rng: random.Rng = random.new(1),
  sets: List<SetId> = [],
  workers: List<Worker> = [],
  ready: Deque<u32> = Deque(),
  lists: Int = 0,
  wakeups: Int = 0,

  // Depends on who was woken, and in what order.
  digest: u64 = 0,
}

fn starting_value(counter: Int) -> semset.Amount {
  if counter < first_pool { return 1 }
  if counter < first_group { return 256 }
  if counter < first_room { 4 } else { 0 }
}

fn Scheduler.new() -> Scheduler {
  var scheduler = Scheduler {}
  for _ in 0..set_count {
    scheduler.sets.push(
      scheduler.facility.create_set(List.filled_by(counter_count, starting_value))
    )
  }

  for _ in 0..task_count { scheduler.start() }
  scheduler
}

fn Scheduler.start(edit self) {
  id = @facility.spawn()
  number = u32(id.index())
  @workers.grow_to(Int(number) + 1, Worker { id })
  @workers[number] = Worker { id }
  @ready.push_back(number)
}

fn Scheduler.turn(edit self) {
  number = @ready.pop_front() else panic("whoever holds something is awake")
  luck = @rng.below(1000)
  if luck == 0 {
    @replace(number)
  } else {
    is_awake = if @workers[number].holding is :nothing {
      @acquire(number)
    } else {
      @release(number)
    }

    if is_awake { @ready.push_back(number) }
    @lists += 1
  }

  if luck >= 990 { @cancel(u32(@rng.below(task_count))) }
  while @facility.next_wakeup() is some(wakeup) {
    woken = u32(wakeup.task.index())
    @ready.push_back(woken)
    @wakeups += 1
    @digest = @digest *% 31 +% woken
  }
}

fn Scheduler.acquire(edit self, number: u32) -> Bool {
  edit worker = @workers[number]
  worker.set = u8(@rng.below(set_count))
  set = @sets[worker.set]
  kind = @rng.below(10)
  if kind < 6 {
    lock = u8(@rng.below(first_pool))
    worker.holding = :lock(lock)
    return @facility.submit(worker.id, set, [Op.subtract(lock).with_undo()]) == :applied
  }

  buffers = Buffers { pool: u8(first_pool + @rng.below(16)), amount: u8(1 + @rng.below(64)) }
  take_buffers = Op.subtract(buffers.pool, buffers.amount).with_undo()
  if kind < 8 {
    worker.holding = :buffers(buffers)
    return @facility.submit(worker.id, set, [take_buffers]) == :applied
  }

  group = u8(first_group + @rng.below(8))
  room = u8(first_room + @rng.below(8))
  worker.holding = :room(buffers, group, room)
  enter = [
    take_buffers,
    Op.subtract(group).with_undo(),
    Op.wait_for_zero(room),
    Op.add(room).with_undo(),
  ]

  @facility.submit(worker.id, set, enter) == :applied
}

fn Scheduler.release(edit self, number: u32) -> Bool {
  edit worker = @workers[number]
  set = @sets[worker.set]
  progress = match replace(edit worker.holding, :nothing) {
    :nothing => panic("the task holds something")
    :lock(lock) => @facility.submit(worker.id, set, [Op.add(lock).with_undo()])
    :buffers(buffers) => @facility.submit(worker.id, set, [give_back(buffers)])
    :room(buffers, group, room) => {
      leave = [give_back(buffers), Op.add(group).with_undo(), Op.subtract(room).with_undo()]
      @facility.submit(worker.id, set, leave)
    }
  }

  progress == :applied
}

fn give_back(buffers: Buffers) -> Op { Op.add(buffers.pool, buffers.amount).with_undo() }

fn Scheduler.replace(edit self, number: u32) {
  @facility.kill(@workers[number].id)
  @start()
}

fn Scheduler.cancel(edit self, number: u32) {
  if @facility.cancel_wait(@workers[number].id) {
    @workers[number].holding = :nothing
    @ready.push_back(number)
  }
}

fn main() -> u8 {
  start = Clock.monotonic()
  var scheduler = Scheduler.new()
  while scheduler.lists < list_count { scheduler.turn() }
  nanoseconds = (Clock.monotonic() - start).float_seconds() * 1e9 / F64(list_count)

  asleep = scheduler.workers.count(worker => scheduler.facility.is_asleep(worker.id))
  Console.print("{scheduler.wakeups} wakeups, {asleep} left asleep, digest {scheduler.digest}")
  Log.line("{(nanoseconds * 10.0).round() / 10.0} ns a list")
  if scheduler.digest == expected_digest { 0 } else { 1 }
}
