// Short lists of small operations, in 16 bytes, so that a task's own record can hold one. Any other
// list takes a slower route.

import ./operations { Op }

const capacity = 4
const counter_limit = 1 << 13
const amount_limit = 1 << 15

// From the top, an operation has 16 bits for its change, 13 for its counter and these three. An
// empty place is all zeros.
const undo_bit: u32 = 4
const zero_bit: u32 = 2
const present_bit: u32 = 1

pub type PackedOp { bits: u32 }

pub inline fn fits(op: Op) -> Bool {
  0 <= op.counter < counter_limit and -amount_limit < op.change < amount_limit
}

// Whether a death would have anything to reverse.
pub inline fn needs_undo(op: Op) -> Bool { op.has_undo and op.change != 0 }

pub inline fn PackedOp.of(op: Op) -> PackedOp {
  require fits(op)

  flags = u32(Int(needs_undo(op))) * undo_bit + u32(Int(op.needs_zero)) * zero_bit + present_bit
  PackedOp { bits: (u32.wrap(op.change) <<% 16) | (u32(op.counter) << 3) | flags }
}

pub fn PackedOp.is_present(self) -> Bool { @bits != 0 }

pub fn PackedOp.counter(self) -> Int { Int(@bits >> 3) & (counter_limit - 1) }

pub fn PackedOp.change(self) -> Int { Int(i32.wrap(@bits)) >> 16 }

// The same operation with the opposite change.
fn PackedOp.reversed(self) -> PackedOp { PackedOp { bits: (@bits ^ 0xffff_0000) +% 0x1_0000 } }

const empty_place = PackedOp { bits: 0 }

pub type PackedList { pub readonly places: [PackedOp; capacity] = [empty_place; capacity] }

pub fn PackedList.new() -> PackedList { PackedList {} }

pub inline fn PackedList.is_empty(self) -> Bool {
  (@places[0].bits | @places[1].bits | @places[2].bits | @places[3].bits) == 0
}

// Puts an operation in the first empty place, or returns false if there's none.
pub inline fn PackedList.add(edit self, op: PackedOp) -> Bool { @replace_first(empty_place, op) }

// Removes an operation that this one exactly reverses, or returns false if there's none.
pub inline fn PackedList.cancel(edit self, op: PackedOp) -> Bool {
  @replace_first(op.reversed(), empty_place)
}

inline fn PackedList.replace_first(edit self, from: PackedOp, to: PackedOp) -> Bool {
  for at in 0..capacity {
    if @places[at].bits == from.bits {
      @places[at] = to
      return true
    }
  }

  false
}
