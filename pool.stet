// Numbered items that are reused along with their buffers, so that steady work allocates nothing.

pub type Pool<T: Owned> { items: List<T> = [], vacant: List<u32> = [] }

pub fn Pool.new() -> Pool<T> { Pool {} }

// Returns the number of an unused item, counting from 1. A reused item holds whatever it did when
// it was released.
pub fn Pool.acquire(edit self, make: fn() -> T) -> u32 {
  if @vacant.pop() is some(number) { return number }
  @items.push(make())
  u32(@items.size)
}

pub fn Pool.release(edit self, number: u32) { @vacant.push(number) }

pub fn Pool.at(self, number: u32) -> edit T { @items[Int(number) - 1] }
