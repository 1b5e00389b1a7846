// Why a row's search overlooks no watcher whose stake is met.

part of rows

// All that other modules' proofs see of a row.
pub spec fn Row.get(self, ticket: Int) -> Entry? {
  claim if result is some(entry) { entry.ticket == ticket }

  match self {
    :empty => none
    :leaf(entry) => if entry.ticket == ticket { entry } else { none }
    :fork(fork) => if ticket < fork.split {
      fork.older.get(ticket)
    } else {
      fork.younger.get(ticket)
    }
  }
}

pub spec fn Row.ends_before(self, end: Int) -> Bool {
  every ticket: Int { ticket < end or @get(ticket) is none }
}

pub spec fn Row.needs_nothing_before(self, end: Int) -> Bool {
  every ticket: Int {
    if ticket < end and @get(ticket) is some(entry) { entry.stake.need == no_need }
  }
}

// Whether the only change is to the entry with one ticket.
pub spec fn Row.has_changed(self, before: Row, changed: Int, entry: Entry?) -> Bool {
  every ticket: Int {
    @get(ticket) == if ticket == changed { entry } else { before.get(ticket) }
  }
}

// Whether a gauge meets a stake's need, and has enough left for each entry before this ticket.
pub spec fn Row.allows(self, stake: Stake, ticket: Int, level: Int) -> Bool {
  reaches(level, stake.need) and every older: Int {
    if older < ticket and @get(older) is some(entry) { not hurts(stake, entry.stake.need, level) }
  }
}

pub spec fn Row.is_met(self, ticket: Int, level: Int) -> Bool {
  opaque
  @get(ticket) is some(entry) and entry.is_watching and @allows(entry.stake, ticket, level)
}

// The same, if sleepers that are older than all here need `protected`.
pub spec fn Row.is_met_after(self, protected: Int, ticket: Int, level: Int) -> Bool {
  @is_met(ticket, level)
    and @get(ticket) is some(entry)
    and not hurts(entry.stake, protected, level)
}

pub spec fn Row.is_valid(self) -> Bool {
  :fork(fork) = self else return true
  fork.older.is_valid()
    and fork.younger.is_valid()
    and fork.younger is not :empty
    and are_split(fork.older, fork.younger, fork.split)
    and is_mask(fork.spread)
    and fork.older.is_within(fork.split, fork.spread)
    and fork.younger.is_within(fork.split, fork.spread)
    and fork.summary == fork.older.summary().joined(fork.younger.summary())
    and fork.younger.opens_at(fork.younger_threshold, fork.older.summary().most_needed)
}

// Whether every ticket here differs from `near` only within a mask.
spec fn Row.is_within(self, near: Int, mask: u64) -> Bool {
  every ticket: Int {
    if @get(ticket) is some(entry) { distance(near, entry.ticket) <= mask }
  }
}

spec fn is_mask(bits: u64) -> Bool { (bits & (bits +% 1)) == 0 }

spec fn are_split(older: Row, younger: Row, split: Int) -> Bool {
  every ticket: Int {
    if ticket < split { younger.get(ticket) is none } else { older.get(ticket) is none }
  }
}

// Whether no watcher is met below a threshold.
spec fn Row.opens_at(self, threshold: i128, protected: i128) -> Bool {
  every ticket: Int {
    every level: i128 {
      if @is_met_after(protected, ticket, level) { threshold <= level }
    }
  }
}

spec fn Summary.counts(self, entry: Entry) -> Bool {
  entry.stake.need <= @most_needed
    and (not entry.is_watching
      or if entry.stake.loss > 0 {
        @least_loss <= entry.stake.loss
      } else {
        @least_need <= entry.stake.need
      })
}

proof fn summary_is_right(row: Row) {
  require row.is_valid()
  claim every ticket: Int {
    if row.get(ticket) is some(entry) { row.summary().counts(entry) }
  }

  claim row.summary().most_needed == no_need or any ticket: Int {
    row.get(ticket) is some(entry) and entry.stake.need == row.summary().most_needed
  }

  claim row is :empty or any ticket: Int { row.get(ticket) is not none }

  match row {
    :empty => {}
    :leaf(entry) => prove row.get(entry.ticket) == entry
    :fork(fork) => {
      summary_is_right(fork.older)
      summary_is_right(fork.younger)
    }
  }
}

// A watcher that's met is met on its own side, where the younger side is told what the older needs.
proof fn met_on_one_side(row: Row) {
  require row.is_valid()
  claim if row is :fork(fork) {
    every ticket: Int {
      every level: i128 {
        if row.is_met(ticket, level) {
          if ticket < fork.split {
            fork.older.is_met(ticket, level)
          } else {
            fork.younger.is_met_after(fork.older.summary().most_needed, ticket, level)
          }
        }
      }
    }
  }

  if row is :fork(fork) {
    summary_is_right(fork.older)
    prove every ticket: Int {
      fork.older.get(ticket) is none or row.get(ticket) == fork.older.get(ticket)
    }

    prove every ticket: Int {
      fork.younger.get(ticket) is none or row.get(ticket) == fork.younger.get(ticket)
    }
  }
}

proof fn far_tickets_are_outside(row: Row, far: Int) {
  require row.is_valid(), Int.min_value() <= far <= Int.max_value()
  claim if row is :fork(fork) and distance(fork.split, far) > fork.spread {
    fork.split != far and row.is_within(fork.split, spread_of(fork.split, far) >> 1)
  }

  if row is :fork(fork) and distance(fork.split, far) > fork.spread {
    masks_double(fork.spread, spread_of(fork.split, far))
  }
}

proof fn masks_double(small: u64, large: u64) {
  require is_mask(small), is_mask(large), small < large
  claim small <= large >> 1 by bits
}

// A new fork's split has the whole row on one side, and the far ticket on the other.
proof fn split_is_between(row: Row, near: Int, far: Int, spread: u64, split: Int) {
  require is_mask(spread), spread >> 1 < distance(near, far) <= spread
  require split == max(near, far) & ~Int(spread >> 1), row.is_within(near, spread >> 1)
  claim (far < split) == (far < near) and distance(split, far) <= spread
  claim row.is_within(split, spread)
    and every ticket: Int { row.get(ticket) is none or (ticket < split) == (near < far) }

  bits_decide_the_side(near, far, spread, split, near)
  prove every ticket: Int {
    if row.get(ticket) is some(entry) {
      (entry.ticket < split) == (near < far) and distance(split, entry.ticket) <= spread
    }
  } by {
    if row.get(ticket) is some(entry) {
      bits_decide_the_side(near, far, spread, split, entry.ticket)
    }
  }
}

proof fn bits_decide_the_side(near: Int, far: Int, spread: u64, split: Int, ticket: Int) {
  require is_mask(spread), spread >> 1 < distance(near, far) <= spread
  require split == max(near, far) & ~Int(spread >> 1), distance(near, ticket) <= spread >> 1
  claim (far < split) == (far < near) and distance(split, far) <= spread by bits
  claim (ticket < split) == (near < far) and distance(split, ticket) <= spread by bits
}
