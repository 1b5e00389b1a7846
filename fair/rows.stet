// Keeps the stakes that a fair set's sleepers have in one gauge, in order of age, and finds the
// oldest watcher that the gauge lets through. A set's roll and its twins are kept in rows too.
//
// A watcher's threshold depends on the most that any older sleeper needs, so one sleeper's leaving
// can change thousands of them. None is stored. Each fork of the tree only sums up what's under it,
// and is told what the older ones need on the way down. A change takes O(log² n) time at worst.
//
// The tree branches on the tickets' bits, so it needs no balancing, and is never over 64 deep.

part proofs/rows

import ../task_table { Slot }
import ./stakes { Stake, hurts, no_need, reaches }

// The threshold of a row that has no watchers.
const unreachable = i128.max_value()

// Each of a sleeper's stakes is protected, but it only watches one.
pub data Entry { ticket: Int, slot: Slot, stake: Stake, is_watching: Bool }

pub type Row = empty | leaf(Entry) | fork(Box<Fork>)

type Fork {
  older: Row,
  younger: Row,

  // The younger side has the tickets from this one up.
  split: Int,

  // A mask of the low bits in which its tickets may differ. The highest one tells the sides apart.
  spread: u64,

  summary: Summary,

  // The lowest threshold on the younger side, counting what the older side needs.
  younger_threshold: i128,
}

data Summary {
  most_needed: i128 = no_need,

  // Of the watchers that would lower the gauge, the least that one would take.
  least_loss: i128 = unreachable,

  // Of the other watchers, the least that one needs.
  least_need: i128 = unreachable,
}

inline fn Summary.joined(self, other: Summary) -> Summary {
  Summary {
    most_needed: max(@most_needed, other.most_needed),
    least_loss: min(@least_loss, other.least_loss),
    least_need: min(@least_need, other.least_need),
  }
}

// No threshold is below this. If nobody here needs more than `protected`, it's the lowest one.
inline fn Row.floor(self, protected: i128) -> i128 {
  proved require @is_valid()
  claim @opens_at(result, protected)

  proof summary_is_right(self)
  Summary { least_loss, least_need, .. } = @summary()
  if least_loss == unreachable { return least_need }
  if protected == no_need { no_need } else { min(least_need, protected + least_loss) }
}

inline fn Row.summary(self) -> Summary {
  match self {
    :empty => Summary {}
    :leaf(Entry { stake, is_watching, .. }) => Summary {
      most_needed: stake.need,
      least_loss: if is_watching and stake.loss > 0 { stake.loss } else { unreachable },
      least_need: if is_watching and stake.loss <= 0 { stake.need } else { unreachable },
    }
    :fork(fork) => fork.summary
  }
}

// Returns the most that a sleeper with a lower ticket needs.
pub fn Row.needed_before(self, ticket: Int) -> i128 {
  proved require @is_valid()
  claim every older: Int {
    if older < ticket and @get(older) is some(entry) { entry.stake.need <= result }
  }

  claim result == no_need or any older: Int {
    older < ticket and @get(older) is some(entry) and entry.stake.need == result
  }

  proof if self is :fork(fork) { summary_is_right(fork.older) }
  prove if self is :leaf(entry) { @get(entry.ticket) == entry }
  match self {
    :empty => no_need
    :leaf(entry) => if entry.ticket < ticket { entry.stake.need } else { no_need }
    :fork(fork) if ticket < fork.split => fork.older.needed_before(ticket)
    :fork(fork) => max(fork.older.summary().most_needed, fork.younger.needed_before(ticket))
  }
}

// Returns the lowest of the watchers' thresholds, if sleepers older than all here need `protected`.
fn Row.lowest_threshold(self, protected: i128) -> i128 {
  proved require @is_valid()
  claim @opens_at(result, protected)

  proof met_on_one_side(self)
  match self {
    :empty => unreachable
    :leaf(entry) => if entry.is_watching { entry.stake.threshold(protected) } else { unreachable }
    :fork(fork) => {
      floor = @floor(protected)
      if protected >= fork.summary.most_needed or floor == unreachable { return floor }
      if protected >= fork.older.summary().most_needed {
        min(fork.older.floor(protected), fork.younger.lowest_threshold(protected))
      } else {
        min(fork.older.lowest_threshold(protected), fork.younger_threshold)
      }
    }
  }
}

// Returns the oldest watcher whose threshold is at most `level`.
pub fn Row.first_met(self, level: i128, protected: i128 = no_need) -> Entry? {
  proved require @is_valid()
  claim if result is some(entry) { @get(entry.ticket) == entry and entry.is_watching }
  claim every ticket: Int {
    if @is_met_after(protected, ticket, level) { result is some(entry) and entry.ticket <= ticket }
  }

  proof met_on_one_side(self)
  match self {
    :empty => none
    :leaf(entry) => {
      if entry.is_watching and entry.stake.threshold(protected) <= level { entry } else { none }
    }
    :fork(fork) => {
      if @floor(protected) > level { return none }
      if fork.older.first_met(level, protected) is some(entry) { return entry }
      if fork.younger_threshold > level { return none }
      fork.younger.first_met(level, max(protected, fork.older.summary().most_needed))
    }
  }
}

pub fn Row.insert(edit self, entry: Entry) {
  proved require @is_valid() and @get(entry.ticket) is none
  claim @is_valid() and self is not :empty and @has_changed(old self, entry.ticket, entry)

  proof far_tickets_are_outside(self, entry.ticket)
  match edit self {
    :empty => self = :leaf(entry)
    :leaf(other) => @branch(entry, near: other.ticket)
    :fork(fork) => {
      if distance(fork.split, entry.ticket) > fork.spread {
        return @branch(entry, near: fork.split)
      }

      edit side = if entry.ticket < fork.split { fork.older } else { fork.younger }
      side.insert(entry)
      fork.sum_up()
    }
  }
}

// Puts the whole row on one side of a new fork, and an entry on the other. The entry's ticket
// differs from `near` in a higher bit than any of the row's does.
fn Row.branch(edit self, entry: Entry, near: Int) {
  proved require @is_valid() and self is not :empty and near != entry.ticket
  proved require @is_within(near, spread_of(near, entry.ticket) >> 1)
  claim @is_valid() and self is not :empty and @has_changed(old self, entry.ticket, entry)

  spread = spread_of(near, entry.ticket)
  split = max(near, entry.ticket) & ~Int(spread >> 1)
  proof split_is_between(self, near, entry.ticket, spread, split)
  var older = replace(edit self, :empty), younger = Row.leaf(entry)
  if entry.ticket < near { swap(edit older, edit younger) }
  summary = older.summary().joined(younger.summary())
  younger_threshold = younger.lowest_threshold(older.summary().most_needed)
  self = :fork(Box.of(Fork { older, younger, split, spread, summary, younger_threshold }))
}

fn distance(a: Int, b: Int) -> u64 { u64.wrap(a ^ b) }

// Returns a mask of the highest bit in which two different tickets differ, and all the lower ones.
fn spread_of(a: Int, b: Int) -> u64 {
  proved require a != b
  claim is_mask(result) and result >> 1 < distance(a, b) <= result by bits

  u64.max_value() >> distance(a, b).leading_zeros()
}

pub fn Row.remove(edit self, ticket: Int) {
  proved require @is_valid()
  claim @is_valid() and @has_changed(old self, ticket, none)

  match edit self {
    :empty => {}
    :leaf(entry) => if entry.ticket == ticket { self = :empty }
    :fork(fork) => {
      if ticket < fork.split { fork.older.remove(ticket) } else { fork.younger.remove(ticket) }
      if fork.older is :empty {
        self = replace(edit fork.younger, :empty)
      } else if fork.younger is :empty {
        self = replace(edit fork.older, :empty)
      } else {
        fork.sum_up()
      }
    }
  }
}

pub fn Row.set_watching(edit self, ticket: Int, is_watching: Bool) {
  proved require @is_valid()
  claim @is_valid() and (self is :empty) == (old self is :empty)
  claim @has_changed(old self, ticket, (old self).get(ticket)
    .map(entry => Entry { ..entry, is_watching }))

  match edit self {
    :empty => {}
    :leaf(entry) => if entry.ticket == ticket { entry.is_watching = is_watching }
    :fork(fork) => {
      edit side = if ticket < fork.split { fork.older } else { fork.younger }
      side.set_watching(ticket, is_watching)
      fork.sum_up()
    }
  }
}

inline fn Fork.sum_up(edit self) {
  older = @older.summary()
  @summary = older.joined(@younger.summary())
  @younger_threshold = @younger.lowest_threshold(older.most_needed)
}

// Returns the youngest entry that has a lower ticket.
pub fn Row.last_before(self, ticket: Int) -> Entry? {
  proved require @is_valid()
  claim if result is some(entry) { @get(entry.ticket) == entry and entry.ticket < ticket }
  claim every older: Int {
    if older < ticket and @get(older) is not none {
      result is some(entry) and older <= entry.ticket
    }
  }

  match self {
    :empty => none
    :leaf(entry) => if entry.ticket < ticket { entry } else { none }
    :fork(fork) if ticket <= fork.split => fork.older.last_before(ticket)
    :fork(fork) => fork.younger.last_before(ticket) else fork.older.last_before(ticket)
  }
}

// Returns the oldest entry that has a higher ticket.
pub fn Row.first_after(self, ticket: Int) -> Entry? {
  proved require @is_valid()
  claim if result is some(entry) { @get(entry.ticket) == entry and entry.ticket > ticket }
  claim every younger: Int {
    if younger > ticket and @get(younger) is not none {
      result is some(entry) and entry.ticket <= younger
    }
  }

  match self {
    :empty => none
    :leaf(entry) => if entry.ticket > ticket { entry } else { none }
    :fork(fork) if ticket >= fork.split => fork.younger.first_after(ticket)
    :fork(fork) => fork.older.first_after(ticket) else fork.younger.first_after(ticket)
  }
}
