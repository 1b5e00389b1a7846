// Takes a million batches from a queue, past 100,000 sleepers that each need more than it holds. It
// fails if a batch is the wrong size, if anyone wakes, or if the run takes 10 seconds.

import semset { Facility, Op }

const sleeper_count = 100_000
const rounds = 1_000_000

fn check(is_right: Bool) {
  if not is_right { panic("the facility gave a wrong answer") }
}

fn main() -> u8 {
  start = Clock.monotonic()
  var facility = Facility.new()
  set = facility.create_set([0])
  for _ in 0..sleeper_count {
    check(facility.submit(facility.spawn(), set, [Op.subtract(0, 100)]) == :asleep)
  }

  consumer = facility.spawn()
  for _ in 0..rounds {
    check(facility.submit(consumer, set, [Op.add(0, 5)]) == :applied)
    check(facility.take_up_to(consumer, set, 0, 64) == 5)
    check(facility.next_wakeup() is none)
  }

  time = Clock.monotonic() - start
  Console.print("{rounds.with_commas()} rounds took {time.ms()} ms")
  if time < 10s { 0 } else { 1 }
}
