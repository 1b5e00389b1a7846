import ./operations

fn small_ops() -> List<Op> {
  [0, 1].flat_map(counter => [
    Op.add(counter, 1),
    Op.add(counter, 2),
    Op.subtract(counter, 1),
    Op.subtract(counter, 2),
    Op.wait_for_zero(counter),
  ])
}

// One Translator does them all, so this also shows that no list affects the next.
test "every small list's conditions are met exactly when it can proceed" {
  var translator = Translator.new()
  choices = small_ops()
  for number in 0..10_000 {
    ops = [1, 10, 100, 1000].map(place => choices[number / place % 10])
    translator.translate(ops, 2)
    for start in 0..25 {
      var values = [Value(start / 5), Value(start % 5)]
      are_met = translator.conditions.all(condition => condition.is_met(values))
      expect are_met == operations.apply(edit values, ops)
    }
  }
}

// Sleepers share a queue if their conditions are equal. No list here needs more than 8.
test "small lists that can proceed at just the same values have the same conditions" {
  var translator = Translator.new(), seen = Map<List<Bool>, List<Condition>>()
  choices = small_ops()
  for number in 0..10_000 {
    ops = [1, 10, 100, 1000].map(place => choices[number / place % 10])
    verdicts = List.filled_by(100, start => {
      var values = [Value(start / 10), Value(start % 10)]
      operations.apply(edit values, ops)
    })

    if not verdicts.has(true) { continue }
    translator.translate(ops, 2)
    expect seen.get_or_insert(verdicts, translator.conditions) == translator.conditions
  }
}

test "lists that differ only in what they add to other counters have the same conditions" {
  var first = Translator.new(), second = Translator.new()
  first.translate([Op.subtract(0), Op.add(1)], 3)
  second.translate([Op.add(2, 9), Op.subtract(0).with_undo()], 3)
  expect first.conditions == second.conditions
}

test "different small conditions have different fingerprints" {
  var translator = Translator.new(), seen = Map<u64, List<Condition>>()
  for first in small_ops() {
    for second in small_ops() {
      translator.translate([first, second], 2)
      conditions = translator.conditions
      expect seen.get_or_insert(fingerprint(conditions), conditions) == conditions
    }
  }
}
