test "a removed value's id doesn't find the value that takes its slot" {
  var table = IdTable<Text>.new()
  first = table.next_id()
  kept = table.add("kept")
  removed = table.add("removed")
  expect table.remove(removed) == "removed"
  expect table.id_at(removed.index) is none
  next = table.next_id()
  added = table.add("added")
  expect kept == first and added == next

  expect added.index == removed.index and table.id_at(removed.index) == added
  expect not table.has(removed) and table.remove(removed) is none
  expect table.at(kept) == "kept" and table.at(added) == "added"
}

test "a slot is retired before its generation can wrap around" {
  var table = IdTable<Int> {
    slots: [Slot { generation: last_generation - 1, value: none }],
    vacant: [0],
  }

  expect table.remove(table.add(1)) == 1
  expect table.add(2).index == 1
}
