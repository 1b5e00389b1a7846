fn changing(counter: Int, change: Int) -> Op {
  if change < 0 { Op.subtract(counter, -change) } else { Op.add(counter, change) }
}

test "an operation keeps its counter and its change, up to the limits" {
  counter = each(0, 1, counter_limit - 1)
  change = each(1, -1, amount_limit - 1, 1 - amount_limit)
  op = PackedOp.of(changing(counter, change).with_undo())
  expect op.is_present() and op.counter() == counter and op.change() == change
  expect op.reversed() == PackedOp.of(changing(counter, -change).with_undo())
}

expect not fits(Op.add(0, 0)) and not fits(Op.add(counter_limit)) and not fits(Op.add(-1))
expect not fits(Op.add(0, amount_limit)) and not fits(Op.subtract(0, amount_limit))

test "a waiting list comes back as it was, and then keeps just what asks for undo" {
  ops = [Op.wait_for_zero(0), Op.subtract(1, 9).with_undo(), Op.add(2), Op.add(3).with_undo()]
  size = each(2..=4)
  var list = PackedList.new()
  list.set_waiting(ops[..size], 1)
  (unpacked, unpacked_size) = list.unpacked()
  expect unpacked[..unpacked_size] == ops[..size] and list.watched().counter() == 1

  list.keep_for_undo()
  expect list.cancel(PackedOp.of(Op.add(1, 9).with_undo()))
  expect list.cancel(PackedOp.of(Op.subtract(3).with_undo())) == (size == 4)
  expect list.is_empty()
}

test "a list holds four operations, and only an exact reverse frees a place" {
  var list = PackedList.new()
  for counter in 0..4 { expect list.add(PackedOp.of(Op.subtract(counter, 2))) }
  expect not list.add(PackedOp.of(Op.add(4)))
  expect not list.cancel(PackedOp.of(Op.add(0, 1))) and not list.cancel(PackedOp.of(Op.add(4, 2)))

  for counter in [2, 0, 3, 1] {
    expect not list.is_empty()
    expect list.cancel(PackedOp.of(Op.add(counter, 2)))
  }

  expect list.is_empty()
}
