// Returns the counters after a list, or none if it was held back.
fn outcome(start: [Value], ops: [Op]) -> List<Value>? {
  var values = copy start
  if apply(edit values, ops) { return values }
  expect values == start
  none
}

test "a list changes several counters together" {
  expect outcome([2, 0, 5], [Op.subtract(0, 2), Op.wait_for_zero(1), Op.add(2)]) == [0, 0, 6]
}

test "a list whose last operation is held back changes nothing" {
  expect outcome([2, 0], [Op.subtract(0), Op.add(1, 4), Op.subtract(0, 2)]) is none
  expect outcome([2, 1], [Op.add(0), Op.wait_for_zero(1)]) is none
}

test "each operation sees what the earlier ones leave" {
  expect outcome([0], [Op.add(0), Op.subtract(0)]) == [0]
  expect outcome([0], [Op.subtract(0), Op.add(0)]) is none
  expect outcome([0], [Op.wait_for_zero(0), Op.add(0)]) == [1]
  expect outcome([0], [Op.add(0), Op.wait_for_zero(0)]) is none
  expect outcome([3], [Op.subtract(0, 3), Op.wait_for_zero(0)]) == [0]
}

test "an empty list and an amount of zero never wait" {
  expect outcome([7], []) == [7]
  expect outcome([7, 0], [Op.add(0, 0), Op.subtract(0, 0), Op.subtract(1, 0)]) == [7, 0]
}

test "a counter can hold more than the largest amount" {
  most = Int.max_value()
  expect outcome([1], [Op.add(0, most), Op.add(0, most)]) == [i128(most) * 2 + 1]
}
