// Values that come and go, each under an id that's never given out again.
//
// This does the job of std's IdMap. A development build tests that map's whole contract on each
// `add` and `remove`, which would make every spawn and death take time in proportion to the number
// of tasks.

// A slot that reaches this generation is retired, since starting again would revive its old ids.
const last_generation: u32 = 0xffff_ffff

pub type Id<T> { pub readonly index: u32, generation: u32 }

Id is Equal

type Slot<T: Owned> { generation: u32, value: T? }

pub type IdTable<T: Owned> { slots: List<Slot<T>> = [], vacant: List<u32> = [] }
  claim every index in @vacant { index < @slots.size and @slots[index].value is none }
  claim every j in 0..@vacant.size {
    every i in 0..j { @vacant[i] != @vacant[j] }
  }

pub spec fn IdTable.index_count(self) -> Int { @slots.size }

pub fn IdTable.has_removed(self, id: Id<T>) -> Bool {
  id.index < @slots.size and id.generation < @slots[id.index].generation
}

pub spec fn IdTable.has_ids_of(self, before: IdTable<T>) -> Bool {
  @index_count() == before.index_count() and every id: Id<T> {
    @has(id) == before.has(id) and @has_removed(id) == before.has_removed(id)
  }
}

// Stands in for an id where a proof needs one, and it doesn't matter which.
pub spec fn any_id<T>() -> Id<T> { Id { index: 0, generation: 0 } }

pub fn IdTable.new() -> IdTable<T> { IdTable {} }

// Returns the id that the next value will get.
pub fn IdTable.next_id(self) -> Id<T> {
  claim @is_next(result) and result.index <= @index_count()
  claim every id: Id<T> {
    if id.index == result.index { not @has(id) }
  }

  index = @vacant.last() else return Id { index: u32(@slots.size), generation: 0 }
  Id { index, generation: @slots[index].generation }
}

pub spec fn IdTable.is_next(self, id: Id<T>) -> Bool {
  index = @vacant.last() else return id.index == @slots.size and id.generation == 0
  id.index == index and id.generation == @slots[index].generation
}

pub fn IdTable.add(edit self, take value: T) -> Id<T> {
  claim (old self).is_next(result) and not (old self).has_removed(result)
  claim result.index <= (old self).index_count()
  claim @index_count() == max((old self).index_count(), result.index + 1)
  claim identical(@get(result), some(value))
  claim every other: Id<T> {
    if other.index == result.index { not (old self).has(other) }
  }

  claim every other: Id<T> {
    other == result or identical(@get(other), (old self).get(other))
  }

  claim every other: Id<T> { @has_removed(other) == (old self).has_removed(other) }

  if @vacant.pop() is some(index) {
    @slots[index].value = value
    return Id { index, generation: @slots[index].generation }
  }

  @slots.push(Slot { generation: 0, value })
  Id { index: u32(@slots.size - 1), generation: 0 }
}

pub fn IdTable.get(self, id: Id<T>) -> edit T? {
  edit slot = try @slots.get(id.index)
  if slot.generation == id.generation { try slot.value } else { none }
}

// For an id whose value is known to be there.
pub fn IdTable.at(self, id: Id<T>) -> edit T { @get(id) else panic("the id is still in use") }

// Returns the id of the value that's at an index now, which may have replaced an earlier one.
pub fn IdTable.id_at(self, index: u32) -> Id<T>? {
  slot = @slots[index]
  if slot.value is none { none } else { Id { index, generation: slot.generation } }
}

pub fn IdTable.has(self, id: Id<T>) -> Bool { @get(id) is not none }

pub fn IdTable.remove(edit self, id: Id<T>) -> T? {
  claim (result is not none) == (old self).has(id)
  claim identical(result, (old self).get(id))
  claim not @has(id) and @index_count() == (old self).index_count()
  claim if result is none { identical(self, old self) }
  claim every other: Id<T> { other == id or identical(@get(other), (old self).get(other)) }
  claim every other: Id<T> {
    @has_removed(other) == ((old self).has_removed(other) or (other == id and result is not none))
  }

  if not @has(id) { return none }
  edit slot = @slots[id.index]
  slot.generation += 1
  if slot.generation < last_generation { @vacant.push(id.index) }
  slot.value.take()
}
