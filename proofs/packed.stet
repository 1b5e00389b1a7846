// What a packed list stands for.

part of packed

// Whether it's an operation that could have been packed, and so isn't an empty place.
pub spec fn PackedOp.is_valid(self) -> Bool {
  -amount_limit < @change()
    and ((@bits & up_bit) != 0) == (@change() >= 0)
    and (@change() != 0 or not @needs_undo())
}

// How many places a submitted list fills.
pub spec fn PackedList.size(self) -> Int {
  claim 1 <= result <= capacity

  if @at(1).bits == 0 { 1 } else if @at(2).bits == 0 { 2 } else if @at(3).bits == 0 { 3 } else { 4 }
}

// The list that a submitted one stands for.
pub spec fn PackedList.ops(self) -> [Op] {
  opaque

  claim result.size == @size()
  claim every at in 0..@size() { result[at] == @at(at).unpacked() }

  [@at(0).unpacked(), @at(1).unpacked(), @at(2).unpacked(), @at(3).unpacked()][..@size()]
}

// Whether it's as a submitted list is: it has no gaps, and nothing in it has to wait on a counter
// that it has already changed.
pub spec fn PackedList.is_whole(self) -> Bool {
  opaque
  (every at in 0..capacity {
    if at < @size() { @at(at).is_valid() } else { @at(at).bits == 0 }
  })
    and every at in 0..@size() {
      every earlier in 0..at { not affects(@at(earlier).unpacked(), @at(at).unpacked()) }
    }
}

pub spec fn PackedOp.is_possible(self, value: Int) -> Bool {
  if @change() == 0 { value == 0 } else { value + @change() >= 0 }
}

// What one place adds to a counter.
pub spec fn PackedOp.change_to(self, counter: Int) -> Int {
  if @counter() == counter { @change() } else { 0 }
}

pub proof fn changes_add_up(list: PackedList) {
  require list.is_whole()
  claim every counter: Int {
    net_change(list.ops(), counter)
      == list.at(0).change_to(counter)
        + list.at(1).change_to(counter)
        + list.at(2).change_to(counter)
        + list.at(3).change_to(counter)
  }
}

// This is why a packed list can be checked against the present values, in any order.
pub proof fn proceeds_unless_held_back(list: PackedList, values: [Int]) {
  require list.is_whole(), every value in values { value >= 0 }
  claim can_proceed(values, list.ops()) == every at in 0..list.size() {
    list.at(at).counter() < values.size and list.at(at).is_possible(values[list.at(at).counter()])
  }
}

// What one place would have a death take back from a counter.
pub spec fn PackedOp.undone(self, counter: Int) -> Int {
  if @needs_undo() { @change_to(counter) } else { 0 }
}

// The same for all the places, whether or not they have gaps.
pub spec fn PackedList.undone(self, counter: Int) -> Int {
  opaque
  @at(0).undone(counter) + @at(1).undone(counter) + @at(2).undone(counter) + @at(3).undone(counter)
}

pub proof fn undone_adds_up(list: PackedList) {
  require list.is_whole()
  claim every counter: Int { undone_change(list.ops(), counter) == list.undone(counter) }
}

// The same for the first few places.
pub spec fn PackedList.undone_before(self, end: Int, counter: Int) -> Int {
  (if end > 0 { @at(0).undone(counter) } else { 0 })
    + (if end > 1 { @at(1).undone(counter) } else { 0 })
    + (if end > 2 { @at(2).undone(counter) } else { 0 })
    + if end > 3 { @at(3).undone(counter) } else { 0 }
}

// Whether one of a submitted list's operations raises a gauge.
pub spec fn PackedList.moves(self, gauge: Int) -> Bool {
  @at(0).moved().number == gauge
    or (@size() > 1 and @at(1).moved().number == gauge)
    or (@size() > 2 and @at(2).moved().number == gauge)
    or (@size() > 3 and @at(3).moved().number == gauge)
}
