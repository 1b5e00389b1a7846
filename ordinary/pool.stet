// Numbered items that are reused along with their buffers, so that steady work allocates nothing.

const max_kept_size = 8

pub type Pool<T: Owned> { items: List<T> = [], vacant: List<u32> = [] }
  claim every number in @vacant { 1 <= number <= @items.size }
  claim every j in 0..@vacant.size {
    every i in 0..j { @vacant[i] != @vacant[j] }
  }

pub spec fn Pool.size(self) -> Int { @items.size }

pub spec fn Pool.is_used(self, number: u32) -> Bool {
  opaque

  claim if result { 1 <= number <= @size() }

  1 <= number <= @items.size and not @vacant.has(number)
}

pub fn Pool.new() -> Pool<T> {
  claim result.size() == 0

  Pool {}
}

// Returns the number of an unused item, counting from 1. A reused item holds whatever it did when
// it was released.
pub fn Pool.acquire(edit self, make: fn() -> T) -> u32 {
  claim not (old self).is_used(result)
  claim every number: u32 {
    @is_used(number) == (number == result or (old self).is_used(number))
  }

  claim @size() == max((old self).size(), Int(result)) and result <= (old self).size() + 1
  claim every number: u32 {
    if 1 <= number <= (old self).size() { identical(@at(number), (old self).at(number)) }
  }

  if @vacant.pop() is some(number) { return number }
  @items.push(make())
  u32(@items.size)
}

pub fn Pool.release(edit self, number: u32) {
  proved require @is_used(number)
  claim every other: u32 {
    @is_used(other) == (other != number and (old self).is_used(other))
  }

  claim identical(@items, old @items)

  @vacant.push(number)
}

pub fn Pool.at(self, number: u32) -> edit T { @items[Int(number) - 1] }

// Frees a released item's buffer if it's long. Otherwise one long list could pass through every
// item in turn, and leave each with room for all of it.
pub inline fn free_if_long<T: Owned>(edit buffer: List<T>) {
  if buffer.size > max_kept_size { buffer = [] }
}
