// The facility's memory has to follow the lists that are waiting, and not those that once were.

import random
import semset { Facility, Op, SetId, TaskId }
import tasks
import ./helpers { runner, sleeper, woken }

// This is room for dozens of copies of the long list, and not for a thousand.
const limits = tasks.Limits { memory: 4 << 20 }
const counter_count = 1000

// Counter 0 is an empty pool, and the others are all 1.
fn starting_values() -> List<semset.Amount> { [0] + List.filled(counter_count - 1, 1) }

test "a long list that keeps timing out, while others go to sleep, is only paid for once" {
  is_fair = each(false, true)
  tasks.isolated(limits, () => {
    var facility = Facility.new()
    set = facility.create_set(starting_values(), is_fair)
    supervisor = facility.spawn()
    all_idle = List.filled_by(counter_count, counter => Op.wait_for_zero(counter))
    for n in 1..=1000 {
      expect facility.submit(supervisor, set, all_idle) == :asleep
      expect facility.cancel_wait(supervisor)
      _ = sleeper(edit facility, set, [Op.subtract(0, n)])
    }
  })
}

// How a list that takes every counter comes to be over.
type Ending =
  | canceled
  | killed_asleep
  | set_removed
  | killed_holding
  | given_back
  | partly_given_back

// A new task waits on a long list, in a set of its own. Afterward it holds at most one counter.
fn come_and_go(edit facility: Facility, ending: Ending, is_fair: Bool) {
  set = facility.create_set(starting_values(), is_fair)
  take_all = List.filled_by(counter_count, counter => Op.subtract(counter).with_undo())
  give_back = List.filled_by(counter_count, counter => Op.add(counter).with_undo())
  task = sleeper(edit facility, set, take_all)
  if ending is :killed_holding | :given_back | :partly_given_back {
    _ = runner(edit facility, set, [Op.add(0)])
    expect woken(edit facility) == [task]
  }

  match ending {
    :canceled => expect facility.cancel_wait(task)
    :killed_asleep | :killed_holding => facility.kill(task)
    :set_removed => {}
    :given_back => expect facility.submit(task, set, give_back) == :applied
    :partly_given_back => expect facility.submit(task, set, give_back[1..]) == :applied
  }

  facility.remove_set(set)
  expect facility.next_wakeup()?.task == if ending is :set_removed { task } else { none }
}

// No line takes so large an amount, and few lists have the same, so each gets a queue of its own.
fn join_crowd(edit facility: Facility, pool: SetId, edit rng: random.Rng) -> TaskId {
  sleeper(edit facility, pool, [Op.subtract(0, 100_000 + rng.below(100_000))])
}

// What a long list leaves is either passed to a short one, or lies unused under what others leave.
test "long lists that come one at a time never add up, as a crowd grows or shrinks" {
  ending = each(Ending.all)
  is_growing = each(true, false)
  is_fair = each(false, true)
  tasks.isolated(limits, () => {
    var facility = Facility.new(), rng = random.new(1)
    pool = facility.create_set([0], is_fair)
    var crowd = List.filled_by(300, _ => join_crowd(edit facility, pool, edit rng))
    for _ in 0..300 {
      come_and_go(edit facility, ending, is_fair)
      if is_growing {
        crowd.push(join_crowd(edit facility, pool, edit rng))
      } else {
        expect facility.cancel_wait(crowd.swap_remove(rng.below(crowd.size)))
      }
    }
  })
}
