import random

test "a dead task's key doesn't find the task that takes its slot" {
  var table = TaskTable.new()
  kept = table.add()
  removed = table.add()
  table.tasks[removed.slot].set_state(each(State.all.filter(state => state != :vacant)))
  expect table.has(removed)
  table.remove(removed)
  expect not table.has(removed)
  added = table.add()

  expect added.slot == removed.slot
  expect not table.has(removed) and not table.is_running(removed)
  expect table.is_running(kept) and table.is_running(added)
}

test "a slot is retired before its stamp can wrap around" {
  var table = TaskTable.new()
  slot = table.add().slot
  table.tasks[slot].stamp = last_stamp - 2 * state_mask - 1
  table.remove(table.key_at(slot))

  last = table.add()
  table.remove(last)
  expect last.slot == slot and table.add().slot != slot and not table.has(last)
}

test "a chain agrees with a plain list" (seed: u64) {
  var rng = random.new(seed)
  var table = TaskTable.new()
  var chain = Chain.new(:wakeups)
  var plain = List<Slot>()
  slots = List.filled_by(6, _ => table.add().slot)
  for step in 0..60 {
    slot = slots[rng.below(slots.size)]
    match plain.find(slot) {
      none => {
        table.append(edit chain, slot, proof_only(Place { chain: :wakeups, rank: step, need: 0 }))
        plain.push(slot)
      }
      some(at) => {
        if at == 0 and rng.below(2) == 0 {
          table.unlink_first(edit chain)
        } else {
          table.unlink(edit chain, slot)
        }

        plain.remove(at)
      }
    }

    var linked = List<Slot>(), at = chain.first
    while at != nobody {
      linked.push(at)
      at = table.at(at).next
    }

    expect table.is_shorter(chain, 3) == (plain.size < 3)
    expect linked == plain and chain.last == (plain.last() else nobody)
  }
}
