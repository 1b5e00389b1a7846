import ../operations
import ../tests/fixtures { small_lists, small_ops }

// One Translator does them all, so this also shows that no list affects the next.
test "every small list's conditions are met exactly when it can proceed" {
  var translator = Translator.new()
  for ops in small_lists() {
    translator.translate(ops, 2)
    for start in 0..25 {
      var values = [Value(start / 5), Value(start % 5)]
      are_met = translator.conditions.all(condition => condition.is_met(values))
      expect are_met == operations.apply(edit values, ops)
    }
  }
}

// Sleepers share a queue if their conditions are equal.
test "small lists that can proceed at just the same values have the same conditions" {
  var translator = Translator.new(), seen = Map<List<Bool>, List<Condition>>()
  for ops in small_lists() {
    verdicts = List.filled_by(100, start => {
      var values = [Value(start / 10), Value(start % 10)]
      operations.apply(edit values, ops)
    })

    if not verdicts.has(true) { continue }
    translator.translate(ops, 2)
    expect seen.get_or_insert(verdicts, translator.conditions) == translator.conditions
  }
}

test "lists that differ only in what they add to other counters have the same conditions" {
  var first = Translator.new(), second = Translator.new()
  first.translate([Op.subtract(0), Op.add(1)], 3)
  second.translate([Op.add(2, 9), Op.subtract(0).with_undo()], 3)
  expect first.conditions == second.conditions
}

test "different small conditions have different fingerprints" {
  var translator = Translator.new(), seen = Map<u64, List<Condition>>()
  for first in small_ops() {
    for second in small_ops() {
      translator.translate([first, second], 2)
      conditions = translator.conditions
      expect seen.get_or_insert(fingerprint(conditions), conditions) == conditions
    }
  }
}
