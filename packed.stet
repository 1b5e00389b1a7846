// Short lists of small operations, in 16 bytes, so that a task's own record can hold one. Any other
// list takes a slower route.

import arrays
import ./operations { Op }

const capacity = 4
const counter_limit = 1 << 13
const amount_limit = 1 << 15

// From the top, an operation has 16 bits for its change, 13 for its counter and these three. An
// empty place is all zeros.
const undo_bit: u32 = 4
const zero_bit: u32 = 2
const watched_bit: u32 = 1  // Its task is in line at this counter.

pub type PackedOp { bits: u32 }

// An operation that does nothing is left out, since it would look like an empty place.
pub inline fn fits(op: Op) -> Bool {
  0 <= op.counter < counter_limit
    and -amount_limit < op.change < amount_limit
    and (op.change != 0 or op.needs_zero)
}

// Whether a death would have anything to reverse.
pub inline fn needs_undo(op: Op) -> Bool { op.has_undo and op.change != 0 }

pub inline fn PackedOp.of(op: Op) -> PackedOp {
  require fits(op)

  flags = u32(Int(needs_undo(op))) * undo_bit + u32(Int(op.needs_zero)) * zero_bit
  PackedOp { bits: (u32.wrap(op.change) <<% 16) | (u32(op.counter) << 3) | flags }
}

pub fn PackedOp.is_present(self) -> Bool { @bits != 0 }

pub fn PackedOp.counter(self) -> Int { Int(@bits >> 3) & (counter_limit - 1) }

pub fn PackedOp.change(self) -> Int { Int(i32.wrap(@bits)) >> 16 }

pub fn PackedOp.needs_zero(self) -> Bool { (@bits & zero_bit) != 0 }

fn PackedOp.unpacked(self) -> Op {
  operations.from_parts(@counter(), @change(), @needs_zero(), (@bits & undo_bit) != 0)
}

// The same operation with the opposite change.
fn PackedOp.reversed(self) -> PackedOp { PackedOp { bits: (@bits ^ 0xffff_0000) +% 0x1_0000 } }

const empty_place = PackedOp { bits: 0 }

pub type PackedList { pub readonly places: [PackedOp; capacity] = [empty_place; capacity] }

pub fn PackedList.new() -> PackedList { PackedList {} }

pub inline fn PackedList.is_empty(self) -> Bool {
  (@places[0].bits | @places[1].bits | @places[2].bits | @places[3].bits) == 0
}

pub inline fn PackedList.can_hold(ops: [Op]) -> Bool { ops.size <= capacity and ops.all(fits) }

// Fills an empty list with the operations that its task is waiting on.
pub inline fn PackedList.set_waiting(edit self, ops: [Op], watched: Size) {
  for at, op in ops { @places[at] = PackedOp.of(op) }
  @places[watched].bits |= watched_bit
}

pub fn PackedList.watched(self) -> PackedOp {
  @places.first_where(op => (op.bits & watched_bit) != 0) else panic("its task is in line")
}

// Returns a waiting list's operations, and how many there are.
pub inline fn PackedList.unpacked(self) -> ([Op; capacity], Size) {
  (arrays.map(@places, op => op.unpacked()), @places.count(op => op.is_present()))
}

// Turns a waiting list that has been applied into the operations that a death would reverse.
pub inline fn PackedList.keep_for_undo(edit self) {
  for edit op in @places {
    op.bits = if (op.bits & undo_bit) != 0 { op.bits & ~watched_bit } else { 0 }
  }
}

// Puts an operation in the first empty place, or returns false if there's none.
pub inline fn PackedList.add(edit self, op: PackedOp) -> Bool { @replace_first(empty_place, op) }

// Removes an operation that this one exactly reverses, or returns false if there's none.
pub inline fn PackedList.cancel(edit self, op: PackedOp) -> Bool {
  @replace_first(op.reversed(), empty_place)
}

inline fn PackedList.replace_first(edit self, from: PackedOp, to: PackedOp) -> Bool {
  for at in 0..capacity {
    if @places[at].bits == from.bits {
      @places[at] = to
      return true
    }
  }

  false
}
