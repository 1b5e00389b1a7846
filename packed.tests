import ./tests/fixtures { small_lists }

fn changing(counter: Int, change: Int) -> Op {
  if change < 0 { Op.subtract(counter, -change) } else { Op.add(counter, change) }
}

test "an operation keeps its counter and its change, up to the limits" {
  counter = each(0, 1, counter_limit - 1)
  change = each(1, -1, amount_limit - 1, 1 - amount_limit)
  op = PackedOp.of(changing(counter, change).with_undo())
  expect op.unpacked() == changing(counter, change).with_undo()
  expect op.moved() == Gauge.moved(counter, change)
  expect op.reversed() == PackedOp.of(changing(counter, -change).with_undo())
}

expect not fits(Op.add(0, 0)) and not fits(Op.add(counter_limit)) and not fits(Op.add(-1))
expect not fits(Op.add(0, amount_limit)) and not fits(Op.subtract(0, amount_limit))

test "a waiting list comes back as it was, and only what asks for undo counts as held" {
  ops = [Op.wait_for_zero(0), Op.subtract(1, 9).with_undo(), Op.add(2), Op.add(3).with_undo()]
  size = each(2..=4)
  var list = PackedList.of(ops[..size]) else panic("it fits")
  (unpacked, unpacked_size) = list.unpacked()
  expect unpacked[..unpacked_size] == ops[..size]

  expect list.cancel(PackedOp.of(Op.add(1, 9).with_undo()))
  expect list.cancel(PackedOp.of(Op.subtract(3).with_undo())) == (size == 4)
  expect not list.needs_undo()
}

test "a list holds four operations, and only an exact reverse frees a place" {
  var list = PackedList.new()
  for counter in 0..4 {
    expect list.add(PackedOp.of(Op.subtract(counter, 2).with_undo()))
  }

  expect not list.add(PackedOp.of(Op.add(4).with_undo()))
  expect not list.cancel(PackedOp.of(Op.add(0, 1).with_undo()))
  expect not list.cancel(PackedOp.of(Op.add(4, 2).with_undo()))

  for counter in [2, 0, 3, 1] {
    expect list.needs_undo()
    expect list.cancel(PackedOp.of(Op.add(counter, 2).with_undo()))
  }

  expect not list.needs_undo()
}

test "a packed list can proceed exactly when none of its operations is held back" {
  var packed_count = 0
  for ops in small_lists() {
    list = PackedList.of(ops) else continue
    packed_count += 1
    for start in 0..9 {
      var values = [Value(start / 3), Value(start % 3)]
      is_held = [0, 1, 2, 3].any(at => list.at(at).is_held_back(values[ops[at].counter]))
      expect is_held != operations.apply(edit values, ops)
    }
  }

  expect packed_count > 1000
}

test "a lone subtraction takes back just the same addition, with or without undo" {
  taker = PackedList.single(PackedOp.of(each(Op.subtract(3, 2), Op.subtract(3, 2).with_undo())))
  expect taker.takes_back(PackedOp.of(each(Op.add(3, 2), Op.add(3, 2).with_undo())))
  expect not taker.takes_back(PackedOp.of(each(Op.add(3, 1), Op.add(2, 2), Op.subtract(3, 2))))
}
