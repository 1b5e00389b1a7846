// Takes a million batches from a queue, past 100,000 sleepers that each need more than it holds. It
// fails if a batch is the wrong size, if anyone wakes, or if the run takes 10 seconds.

import semset { Op }
import ./support/harness { Rig, Timer, check }

const sleeper_count = 100_000
const rounds = 1_000_000

fn main() {
  timer = Timer.new()
  var rig = Rig.new([0])
  for _ in 0..sleeper_count { _ = rig.add_sleeper([Op.subtract(0, 100)]) }
  for _ in 0..rounds {
    rig.run([Op.add(0, 5)])
    check(rig.facility.take_up_to(rig.driver, rig.set, 0, 64) == 5)
    rig.check_woken(none)
  }

  timer.finish("{rounds.with_commas()} rounds")
}
