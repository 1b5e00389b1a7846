import ../operations { Value }
import ../tests/fixtures { small_lists }

test "a list needs what its operations do in order, and loses only its totals" {
  at_least_4 = [Op.subtract(0, 2), Op.add(0), Op.subtract(0, 3)]
  expect stakes_of(at_least_4) == Map.of_pairs([(Gauge { number: 0 }, Stake { need: 4, loss: 4 })])

  exactly_2 = stakes_of([Op.subtract(1, 2), Op.wait_for_zero(1)])
  expect exactly_2.size == 2
    and exactly_2[Gauge { number: 2 }].need == 2
    and exactly_2[Gauge { number: 3 }].need == -2

  expect stakes_of([Op.add(0, 5)]) == Map.of_pairs([(Gauge { number: 1 }, Stake { loss: 5 })])
  expect stakes_of([Op.add(0), Op.subtract(0), Op.subtract(1, 0)]).is_empty()
}

test "a list's stakes don't overflow" {
  most = Int.max_value()
  stakes = stakes_of(List.filled(3, Op.subtract(0, most)) + List.filled(3, Op.add(1, most)))
  expect stakes[Gauge { number: 0 }].need == 3 * i128(most)
    and stakes[Gauge { number: 3 }].loss == 3 * i128(most)
}

test "small lists proceed when their needs are met, and are hopeless if they never do" {
  for ops in small_lists() {
    stakes = stakes_of(ops)
    var has_proceeded = false
    for start in 0..81 {
      var values = [Value(start / 9), Value(start % 9)]
      are_met = stakes.all((gauge, stake) => gauge.level(values) >= stake.need)
      expect are_met == operations.apply(edit values, ops)
      if are_met { has_proceeded = true }
    }

    expect is_hopeless(ops, stakes) == not has_proceeded
  }
}

// Each collision is one more row of twins for a new sleeper to try.
test "different stakes have different fingerprints" {
  amounts: List<i128> = [0, 1, -1, 2, 1 << 32, 1 << 64, (1 << 64) + 1, -(1 << 64), 1 << 65]
  var seen = Set<u64>()
  for gauge in 0..4 {
    for need in amounts + [no_need] {
      for loss in amounts {
        print = fingerprint(Map.of_pairs([(Gauge { number: gauge }, Stake { need, loss })]))
        expect not seen.has(print)
        seen.add(print)
      }
    }
  }
}
