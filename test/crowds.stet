// Times each kind of work with a few sleepers and with very many, and fails if the crowd makes it
// much slower.

import semset { Op }
import ./support/harness { Rig, check }

const crowd_sizes = [100, 10_000, 100_000]
const rounds = 200_000

// Visiting every sleeper would be about a thousand times slower. This leaves room for cache misses
// and for a busy machine.
const max_slowdown = 50.0

// The best of three tries leaves out a moment when the machine was busy. A fair set's rounds take
// long enough for one to do.
table Work      | tries: Int | title: Str {
  bystanders    | 3          | "take and release, past sleepers that need more"
  with_undo     | 3          | "the same, with undo"
  hand_over     | 3          | "pass a lock to its oldest sleeper, and queue again"
  mixed_amounts | 3          | "the same, when each sleeper takes its own amount"
  near_misses   | 3          | "open and close two counters that all need together"
  cascade       | 3          | "sleep, then wake in a cascade through all of them"
  deaths        | 3          | "die holding a lock, and queue a new task"
  long_list     | 3          | "wait for one counter of a list that has them all"
  batches       | 3          | "add a batch, and take up to a limit"
  fair_spares   | 1          | "fair: take and release what the sleepers can spare"
  fair_stairs   | 1          | "the same, when half of them only just miss"
  fair_lock     | 1          | "fair: pass a lock on, and queue again"
  fair_amounts  | 1          | "the same, when each sleeper takes its own amount"
  fair_rooms    | 1          | "fair: pass a room between readers and writers"
  fair_misses   | 1          | "fair: fill in turn two counters that all need"
  fair_credits  | 1          | "the same, when each sleeper adds its own amount"
  fair_timeouts | 1          | "fair: cancel the oldest wait, and queue again"
  fair_cascade  | 1          | "fair: sleep, then wake in one cascade"
  fair_deaths   | 1          | "fair: die holding a lock, and queue a new task"
  fair_long     | 1          | "fair: wait for one counter of a list with them all"
  fair_batches  | 1          | "fair: add a batch, and take what's spare"
}

// Returns the nanoseconds for each round, where one call of `step` does `batch` rounds.
fn time_rounds(batch: Int, step: fn(Int) fails semset.Refusal) -> F64 {
  steps = rounds / batch
  start = Clock.monotonic()
  for number in 0..steps { step(number) }
  (Clock.monotonic() - start).float_seconds() * 1e9 / F64(steps * batch)
}

fn bystanders(crowd: Size, has_undo: Bool) -> F64 {
  var rig = Rig.new([0])
  for n in 0..crowd { _ = rig.add_sleeper([Op.subtract(0, 2 + n)]) }
  rig.run([Op.add(0)])
  acquire = if has_undo { Op.subtract(0).with_undo() } else { Op.subtract(0) }
  release = if has_undo { Op.add(0).with_undo() } else { Op.add(0) }
  time_rounds(1, _ => {
    rig.run([acquire])
    rig.run([release])
    rig.check_woken(none)
  })
}

fn hand_over(crowd: Size, is_fair: Bool, amount_of: fn(Int) -> semset.Amount) -> F64 {
  var rig = Rig.new([0], is_fair)
  waiting = List.filled_by(crowd, n => rig.add_sleeper([Op.subtract(0, amount_of(n))]))
  time_rounds(1, round => {
    n = round % crowd
    rig.run([Op.add(0, amount_of(n))])
    rig.check_woken(waiting[n])
    rig.sleep(waiting[n], [Op.subtract(0, amount_of(n))])
  })
}

fn near_misses(crowd: Size) -> F64 {
  var rig = Rig.new([0, 0, 0])
  for _ in 0..crowd {
    _ = rig.add_sleeper([Op.subtract(0), Op.subtract(1), Op.wait_for_zero(2)])
  }

  time_rounds(1, round => {
    rig.run([Op.add(round % 2)])
    rig.run([Op.subtract(round % 2)])
    rig.check_woken(none)
  })
}

// The youngest goes first, and each frees the one before it.
fn cascade(crowd: Size) -> F64 {
  var rig = Rig.new(List.filled(crowd + 1, 0))
  chain = List.filled_by(crowd, _ => rig.facility.spawn())
  time_rounds(crowd, _ => {
    for n, task in chain { rig.sleep(task, [Op.subtract(n + 1), Op.add(n)]) }
    rig.run([Op.add(crowd)])
    for task in reverse chain { rig.check_woken(task) }
  })
}

fn deaths(crowd: Size, is_fair: Bool) -> F64 {
  var rig = Rig.new([0], is_fair), holder = rig.driver
  rig.run([Op.add(0), Op.subtract(0).with_undo()])
  lock = [Op.subtract(0).with_undo()]
  var waiting = List.filled_by(crowd, _ => rig.add_sleeper(lock))
  time_rounds(1, round => {
    rig.facility.kill(holder)
    holder = waiting[round % crowd]
    rig.check_woken(holder)
    waiting[round % crowd] = rig.add_sleeper(lock)
  })
}

// Here the crowd is of counters, and there's one sleeper.
fn long_list(crowd: Size, is_fair: Bool) -> F64 {
  var rig = Rig.new(List.filled(crowd, 0), is_fair)
  task = rig.facility.spawn()
  ops = List.filled_by(crowd, n => Op.subtract(n))
  time_rounds(crowd, _ => {
    rig.sleep(task, ops)
    for n in 0..crowd { rig.run([Op.add(n)]) }
    rig.check_woken(task)
  })
}

// Each sleeper needs its own number of items, and the channel. A fair set keeps those items for it.
fn batches(crowd: Size, is_fair: Bool) -> F64 {
  var rig = Rig.new([0, 0], is_fair)
  if is_fair { rig.run([Op.add(0, crowd)]) }
  for n in 0..crowd { _ = rig.add_sleeper([Op.subtract(0, 1 + n), Op.subtract(1)]) }
  time_rounds(1, _ => {
    rig.run([Op.add(0, 5)])
    check(rig.facility.take_up_to(rig.driver, rig.set, 0, 64) == 5)
    rig.check_woken(none)
  })
}

// Each sleeper needs more buffers than the last, and the channel. With `has_misses`, each is
// followed by one that asks for one buffer more than it can spare.
fn fair_spares(crowd: Size, has_misses: Bool) -> F64 {
  var rig = Rig.new([0, 0], is_fair: true)
  rig.run([Op.add(0, 2 * crowd)])
  for n in 0..crowd by 1 + Int(has_misses) {
    _ = rig.add_sleeper([Op.subtract(0, crowd + n), Op.subtract(1)])
    if has_misses { _ = rig.add_sleeper([Op.subtract(0, crowd - n + 1)]) }
  }

  time_rounds(1, _ => {
    rig.run([Op.subtract(0)])
    rig.run([Op.add(0)])
    rig.check_woken(none)
  })
}

// Counter 0 has the readers, and counter 1 the writer. The sleepers are of each kind in turn.
fn fair_rooms(crowd: Size) -> F64 {
  var rig = Rig.new([0, 0], is_fair: true)
  enter: List<List<Op>> = [
    [Op.wait_for_zero(1), Op.add(0)],
    [Op.wait_for_zero(0), Op.wait_for_zero(1), Op.add(1)],
  ]
  rig.run([Op.add(1)])
  waiting = List.filled_by(crowd, n => rig.add_sleeper(enter[n % 2]))
  time_rounds(1, round => {
    n = round % crowd
    rig.run([Op.subtract(1 - n % 2)])
    rig.check_woken(waiting[n])
    rig.sleep(waiting[n], enter[n % 2])
  })
}

// Each addition wakes two, and leaves plenty of one counter and none of the other.
fn fair_near_misses(crowd: Size, credit_of: fn(Int) -> semset.Amount) -> F64 {
  var rig = Rig.new([0, 0, 0], is_fair: true)
  lists = List.filled_by(crowd, n => [Op.subtract(0), Op.subtract(1), Op.add(2, credit_of(n))])
  waiting = lists.map(ops => rig.add_sleeper(ops))
  rig.run([Op.add(1, 2)])
  time_rounds(2, step => {
    rig.run([Op.add(step % 2, 4)])
    first = 2 * step % crowd
    for n in first..first + 2 { rig.check_woken(waiting[n]) }
    for n in first..first + 2 { rig.sleep(waiting[n], lists[n]) }
  })
}

// Every other sleeper asks for too much, and holds up the one behind it.
fn fair_timeouts(crowd: Size) -> F64 {
  var rig = Rig.new([0], is_fair: true)
  rig.run([Op.add(0, 2)])
  (greedy, modest) = ([Op.subtract(0, 3)], [Op.subtract(0)])
  waiting = List.filled_by(crowd, n => rig.add_sleeper(if n % 2 == 0 { greedy } else { modest }))
  time_rounds(1, round => {
    n = 2 * round % crowd
    check(rig.facility.cancel_wait(waiting[n]))
    rig.check_woken(waiting[n + 1])
    rig.run([Op.add(0)])
    rig.sleep(waiting[n], greedy)
    rig.sleep(waiting[n + 1], modest)
  })
}

// Each of the older half raises the counter that the younger half waits at.
fn fair_cascade(crowd: Size) -> F64 {
  var rig = Rig.new([0, 0], is_fair: true)
  tasks = List.filled_by(crowd, _ => rig.facility.spawn())
  time_rounds(crowd, _ => {
    for task in tasks[..crowd / 2] { rig.sleep(task, [Op.subtract(0), Op.add(1)]) }
    for task in tasks[crowd / 2..] { rig.sleep(task, [Op.subtract(1)]) }
    rig.run([Op.add(0, crowd / 2)])
    for task in tasks { rig.check_woken(task) }
  })
}

fn time_work(work: Work, crowd: Size) -> F64 {
  match work {
    :bystanders => bystanders(crowd, false)
    :with_undo => bystanders(crowd, true)
    :hand_over => hand_over(crowd, false, _ => 1)
    :mixed_amounts => hand_over(crowd, false, n => 1 + n * 7919 % crowd)
    :near_misses => near_misses(crowd)
    :cascade => cascade(crowd)
    :deaths => deaths(crowd, false)
    :long_list => long_list(crowd, false)
    :batches => batches(crowd, false)
    :fair_spares => fair_spares(crowd, false)
    :fair_stairs => fair_spares(crowd, true)
    :fair_lock => hand_over(crowd, true, _ => 1)
    :fair_amounts => hand_over(crowd, true, n => 1 + n * 7919 % crowd)
    :fair_rooms => fair_rooms(crowd)
    :fair_misses => fair_near_misses(crowd, _ => 0)
    :fair_credits => fair_near_misses(crowd, n => n)
    :fair_timeouts => fair_timeouts(crowd)
    :fair_cascade => fair_cascade(crowd)
    :fair_deaths => deaths(crowd, true)
    :fair_long => long_list(crowd, true)
    :fair_batches => batches(crowd, true)
  }
}

fn print_row(title: Str, cells: [Text]) {
  Console.print(title.pad_end(52) + cells.map(cell => cell.pad_start(9)).join(""))
}

fn main() -> u8 {
  var status: u8 = 0
  print_row("Nanoseconds a round, with a crowd of", crowd_sizes.map(size => size.with_commas()))
  for work in Work.all {
    times = crowd_sizes.map(size => {
      var best = time_work(work, size)
      for _ in 1..work.tries { best = min(best, time_work(work, size)) }
      best
    })

    print_row(work.title, times.map(time => time.to_fixed(0)))
    if times.any(time => time > max_slowdown * times[0]) {
      Log.line("a crowd slows this down too much: {work.title}")
      status = 1
    }
  }

  status
}
