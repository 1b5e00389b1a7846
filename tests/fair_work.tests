// Outside the slow case, the work of serving a fair set's crowd has to follow the number of waits,
// whatever others have come and gone. These count it, so that small crowds show it exactly.

import random
import ../counter_set { CounterSet }
import ../fair/fair_sleepers { FairSleepers }
import ../operations { Op }
import ../task_table { Slot }
import ./fixtures { apply, new_set, serve_all }

const crowd_size = 200

// Moving the whole crowd at each turn would take about 100 looks for each of them.
const max_looks_per_wait = 8

// Counters 0 and 1 are two kinds of part, and each worker needs one of each. The others are
// outputs.
type Shop {
  counters: CounterSet,
  rng: random.Rng,
  fair: FairSleepers = FairSleepers.new(),
  asleep: Set<Slot> = Set(),
  waits: Int = 0,
  turns: Int = 0,

  // How many candidates have been examined.
  looks: Int = 0,
}

fn Shop.new(output_count: Size, seed: u64) -> Shop {
  Shop { counters: new_set([0, 0] + List.filled(output_count, 1)), rng: random.new(seed) }
}

fn Shop.sleep(edit self, ops: [Op]) -> Slot {
  expect not @fair.lets_through(@counters, ops)
  @waits += 1
  @fair.add(Slot(@waits), @counters, ops, ticket: @waits)
  @asleep.add(Slot(@waits))
  Slot(@waits)
}

fn Shop.add_worker(edit self, outputs: [Op]) -> Slot {
  var ops = [Op.subtract(0), Op.subtract(1)] + outputs
  @rng.shuffle(edit ops)
  @sleep(ops)
}

fn Shop.apply(edit self, ops: [Op]) { apply(edit @fair, edit @counters, ops) }

fn Shop.serve(edit self) {
  served = serve_all(edit @fair, edit @counters)
  @looks += served.looks
  for slot in served.woken { @asleep.swap_remove(slot) }
}

fn Shop.cancel(edit self, slot: Slot) {
  @asleep.swap_remove(slot)
  _ = @fair.remove(slot, @counters)
  @serve()
}

// Supplies each part in turn, with enough over that the other is then the one that's missing.
fn Shop.take_turn(edit self) {
  @apply([Op.add(@turns % 2, if @turns == 0 { 2 } else { 4 })])
  @turns += 1
  @serve()
}

// Returns a list that needs an exact value of an output. A high one leaves the workers room to add.
fn supervision(counter: Int, has_room: Bool) -> List<Op> {
  [Op.subtract(counter, if has_room { 1 << 40 } else { 0 }), Op.wait_for_zero(counter)]
}

// The workers all add the same to the shared outputs, whose supervisors leave one by one as the
// crowd is served. Each adds its own amounts to the rest, whose supervisors have left by then.
test "supervisors that come and go cost each worker only a few looks" (seed: u64) {
  (shared_count, own_count) = (12, 3)
  var shop = Shop.new(shared_count + own_count, seed)
  first_own = 2 + shared_count
  shared = List.filled_by(shared_count, n => Op.add(2 + n, 1 + shop.rng.below(3)))
  var lasting = shared.map(op => shop.sleep(supervision(op.counter, has_room: true)))

  var passing = List<Slot>(), workers = List<Slot>()
  while workers.size < crowd_size {
    match shop.rng.below(10) {
      0 => {
        ops = supervision(first_own + shop.rng.below(own_count), has_room: shop.rng.below(2) == 0)
        passing.push(shop.sleep(ops))
      }
      1 if passing.size > 0 => shop.cancel(passing.swap_remove(shop.rng.below(passing.size)))
      else => {
        own = List.filled_by(own_count, n => Op.add(first_own + n, shop.rng.below(20)))
        workers.push(shop.add_worker(shared + own))
      }
    }
  }

  shop.rng.shuffle(edit passing)
  for slot in passing { shop.cancel(slot) }

  // A younger supervisor is there at every turn, and changes nothing for the workers.
  for _ in 0..=crowd_size / 2 {
    younger = shop.sleep(supervision(2 + shop.rng.below(shared_count + own_count), has_room: false))
    shop.take_turn()
    shop.cancel(younger)
    if lasting.size > 0 and shop.rng.below(3) == 0 {
      shop.cancel(lasting.swap_remove(shop.rng.below(lasting.size)))
    }
  }

  expect not workers.any(slot => shop.asleep.has(slot))
  expect shop.looks <= max_looks_per_wait * shop.waits
}

// Returns operations on one output, to make a list that's only a little unlike the workers'.
fn variation(edit rng: random.Rng, counter: Int) -> List<Op> {
  (amount, times) = (1 << (62 - 31 * rng.below(3)), 1 << rng.below(4))
  (adding, taking) =
    (List.filled(times, Op.add(counter, amount)), List.filled(times, Op.subtract(counter, amount)))

  match rng.below(4) {
    0 => [Op.wait_for_zero(counter)]
    1 => adding
    2 => taking
    else => taking + adding
  }
}

// Each part comes and goes as it would if its giver died, so the rivals can stay throughout.
test "other sleepers don't make a crowd of identical lists cost more looks" (seed: u64) {
  var shop = Shop.new(2, seed)
  _ = shop.sleep(supervision(2, has_room: true))
  outputs = [Op.add(2), Op.subtract(3), Op.add(3)]
  for _ in 0..=shop.rng.below(4) {
    counter = 2 + shop.rng.below(2)
    _ = shop.sleep([Op.subtract(0), Op.subtract(1)] + variation(edit shop.rng, counter) + outputs)
  }

  for _ in 0..crowd_size { _ = shop.sleep([Op.subtract(0), Op.subtract(1)] + outputs) }
  for turn in 0..crowd_size / 2 {
    shop.apply([Op.add(turn % 2, 2)])
    shop.serve()
    shop.apply([Op.subtract(turn % 2, 2)])
  }

  expect shop.looks <= max_looks_per_wait * shop.waits
}
