// Short lists of small operations, in 16 bytes, so that a task's own record can hold one. Any other
// list takes a slower route.

part proofs/packed

import ./gauges { Gauge }
import ./operations { Op, Value, are_alike, are_within, can_proceed, net_change, undone_change }

pub const capacity = 4
const counter_limit = 1 << 14
const amount_limit = 1 << 15

// From the top, an operation has 16 bits for its change, 14 for its counter, and then these two. A
// change of 0 stands for a wait for zero, and an empty place is all zeros.
const up_bit: u32 = 2  // It isn't a subtraction.
const undo_bit: u32 = 1

pub type PackedOp { bits: u32 }

// An addition of 0 is left out, since it would look like a wait for zero.
pub inline fn fits(op: Op) -> Bool {
  0 <= op.counter < counter_limit
    and -amount_limit < op.change < amount_limit
    and (op.change == 0) == op.needs_zero
}

// Whether a death would have anything to reverse.
pub inline fn needs_undo(op: Op) -> Bool { op.has_undo and op.change != 0 }

pub inline fn PackedOp.of(op: Op) -> PackedOp {
  require fits(op)
  claim result.is_valid() and result.unpacked().is_like(op)

  flags = (u32(Int(op.change >= 0)) * up_bit) | (u32(Int(needs_undo(op))) * undo_bit)
  PackedOp { bits: (u32.wrap(op.change) <<% 16) | (u32(op.counter) << 2) | flags }
}

pub inline fn PackedOp.counter(self) -> Int { Int(u16.wrap(@bits)) >> 2 }

pub inline fn PackedOp.change(self) -> Int { Int(i32.wrap(@bits)) >> 16 }

// What a subtraction takes, or 0 for a wait for zero.
pub inline fn PackedOp.need(self) -> u16 { u16(-@change()) }

pub inline fn PackedOp.needs_undo(self) -> Bool { (@bits & undo_bit) != 0 }

// The gauge that it raises.
pub inline fn PackedOp.moved(self) -> Gauge {
  claim if @is_valid() { result.number == 2 * @counter() + Int(@change() < 0) }

  Gauge { number: @awaited().number ^ 1 }
}

// The gauge that has to rise if it's held back.
pub inline fn PackedOp.awaited(self) -> Gauge {
  claim if @is_valid() { result.number == 2 * @counter() + Int(@change() >= 0) }

  Gauge { number: Int(u16.wrap(@bits)) >> 1 }
}

// Whether it would have to wait, if its counter held this.
pub inline fn PackedOp.is_held_back(self, value: Value) -> Bool {
  if @change() == 0 { value != 0 } else { value < -@change() }
}

pub fn PackedOp.unpacked(self) -> Op {
  operations.from_parts(@counter(), @change(), @change() == 0, @needs_undo())
}

// The same addition or subtraction the other way.
inline fn PackedOp.reversed(self) -> PackedOp {
  claim if @is_valid() { result.change() == -@change() }
  claim result.counter() == @counter() and result.needs_undo() == @needs_undo()

  PackedOp { bits: (@bits ^ (0xffff_0000 | up_bit)) +% 0x1_0000 }
}

// Each half has two places. A list that's submitted fills them from the first, and what's kept for
// undo may have gaps.
pub type PackedList { low: u64 = 0, high: u64 = 0 }

const both_undo_bits: u64 = 0x1_0000_0001

pub fn PackedList.new() -> PackedList { PackedList {} }

pub inline fn PackedList.single(op: PackedOp) -> PackedList {
  claim if op.is_valid() {
    result.is_whole() and result.size() == 1 and result.at(0) == op
  }

  PackedList { low: op.bits }
}

// Packs a list of several operations, unless one of them has to wait on a counter that an earlier
// one changes. Each operation that's packed can therefore be checked against the present values.
pub inline fn PackedList.of(ops: [Op]) -> PackedList? {
  claim if result is some(list) { list.is_whole() and are_alike(list.ops(), ops) }

  if not 2 <= ops.size <= capacity { return none }
  low = (try bits_at(ops, 0)) | ((try bits_at(ops, 1)) << 32)
  high = (try bits_at(ops, 2)) | ((try bits_at(ops, 3)) << 32)
  PackedList { low, high }
}

inline fn bits_at(ops: [Op], at: Size) -> u64? {
  claim if at < capacity and result is some(bits) {
    if at < ops.size {
      fits(ops[at])
        and bits == PackedOp.of(ops[at]).bits
        and every earlier in 0..at { not affects(ops[earlier], ops[at]) }
    } else {
      bits == 0
    }
  }

  if at >= ops.size { return 0 }
  op = ops[at]
  if not fits(op) { return none }
  if at > 0 and affects(ops[0], op) { return none }
  if at > 1 and affects(ops[1], op) { return none }
  if at > 2 and affects(ops[2], op) { return none }
  u64(PackedOp.of(op).bits)
}

inline fn affects(earlier: Op, op: Op) -> Bool {
  op.change <= 0 and earlier.change != 0 and earlier.counter == op.counter
}

pub inline fn PackedList.at(self, at: Size) -> PackedOp {
  PackedOp { bits: u32.wrap((if at < 2 { @low } else { @high }) >> (32 * (at & 1))) }
}

inline fn PackedList.set(edit self, at: Size, op: PackedOp) {
  claim if at < capacity {
    every other in 0..capacity {
      @at(other) == if other == at { op } else { (old self).at(other) }
    }
  }

  flips = u64(@at(at).bits ^ op.bits) << (32 * (at & 1))
  if at < 2 { @low ^= flips } else { @high ^= flips }
}

pub inline fn PackedList.is_single(self) -> Bool { (@low >> 32) == 0 }

// Whether it's one operation that changes a counter back from what `op` does to it.
pub inline fn PackedList.takes_back(self, op: PackedOp) -> Bool {
  claim if result and @is_whole() and op.is_valid() {
    @size() == 1
      and @at(0).counter() == op.counter()
      and @at(0).change() == -op.change()
      and op.change() != 0
  }

  (@low | undo_bit) == (op.reversed().bits | undo_bit)
}

// Visits a submitted list's operations, with their positions. A loop here wouldn't be unrolled.
pub inline fn PackedList.each(self, visit: fn(Size, PackedOp)) {
  visit(0, @at(0))
  if @is_single() { return }
  visit(1, @at(1))
  if @high == 0 { return }
  visit(2, @at(2))
  if (@high >> 32) != 0 { visit(3, @at(3)) }
}

// Returns a submitted list's operations, and how many there are.
pub fn PackedList.unpacked(self) -> ([Op; capacity], Size) {
  claim if @is_whole() { result.1 <= capacity and result.0[..result.1] == @ops() }

  var ops = [Op.add(0); capacity], size: Size = 0
  @each((at, op) => {
    ops[at] = op.unpacked()
    size = at + 1
  })

  (ops, size)
}

pub inline fn PackedList.needs_undo(self) -> Bool {
  claim every counter: Int { result or @undone(counter) == 0 }

  ((@low | @high) & both_undo_bits) != 0
}

// Visits the operations that a death would reverse.
pub fn PackedList.each_to_undo(self, visit: fn(PackedOp)) {
  for at in 0..capacity {
    if @at(at).needs_undo() { visit(@at(at)) }
  }
}

// Puts an operation in a place that has nothing to undo, or returns false if there's none.
pub fn PackedList.add(edit self, op: PackedOp) -> Bool {
  claim every counter: Int {
    @undone(counter) == (old self).undone(counter) + if result { op.undone(counter) } else { 0 }
  }

  for at in 0..capacity {
    if @at(at).needs_undo() { continue }
    @set(at, op)
    return true
  }

  false
}

// Removes an operation that this one exactly reverses, or returns false if there's none.
pub inline fn PackedList.cancel(edit self, op: PackedOp) -> Bool {
  claim if op.is_valid() {
    every counter: Int {
      @undone(counter) == (old self).undone(counter) + if result { op.undone(counter) } else { 0 }
    }
  }

  held = op.reversed()
  @clear_if(0, held) or @clear_if(1, held) or @clear_if(2, held) or @clear_if(3, held)
}

inline fn PackedList.clear_if(edit self, at: Size, op: PackedOp) -> Bool {
  claim if at < capacity {
    every counter: Int {
      @undone(counter) == (old self).undone(counter) - if result { op.undone(counter) } else { 0 }
    }
  }

  if @at(at) != op { return false }
  @set(at, PackedOp { bits: 0 })
  true
}
