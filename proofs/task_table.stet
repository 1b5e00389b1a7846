// What a task's stamp and links stand for. Other modules' proofs see only this.

part of task_table

// A task's record with its stamp taken apart, and without its links.
pub spec data TaskView {
  generation: Int,
  state: State,
  watched: Int,
  is_candidate: Bool,
  sleeper: u32,
  set: u32,
  ticket: Int,
  list: PackedList,
}

pub spec fn Task.view(self) -> TaskView {
  opaque

  claim result.set == @set and result.ticket == @ticket and result.list == @list
  claim 0 <= result.watched < 4 and (result.state == :in_line or not result.is_candidate)

  state: State = match @stamp & state_bits {
    0 => :running
    1 => :in_line
    2 => :queued
    3 => :on_fair_set
    4 => :applied
    5 => :set_removed
    else => :vacant
  }

  TaskView {
    generation: Int(@stamp >> 6),
    state,
    watched: Int(@stamp >> 3) & 3,
    is_candidate: (@stamp & candidate_bit) != 0,
    sleeper: if state == :queued { @next } else { 0 },
    set: @set,
    ticket: @ticket,
    list: @list,
  }
}

pub spec fn fresh(state: State, generation: Int) -> TaskView {
  list = PackedList.new()
  TaskView {
    generation,
    state,
    watched: 0,
    is_candidate: false,
    sleeper: 0,
    set: 0,
    ticket: 0,
    list,
  }
}

pub spec fn TaskView.in_state(self, state: State) -> TaskView {
  TaskView { ..self, state, watched: 0, is_candidate: false, sleeper: 0 }
}

pub spec fn TaskView.is_asleep(self) -> Bool { @state is (:in_line | :queued | :on_fair_set) }

pub spec fn TaskView.watched_op(self) -> PackedOp {
  if 0 <= @watched < 4 { @list.at(@watched) } else { @list.at(0) }
}

// How many tasks had died in its slot before it.
pub spec fn Key.generation(self) -> Int { Int(@stamp >> 6) }

pub spec fn TaskTable.size(self) -> Int {
  claim result == @places.size

  @tasks.size
}

pub spec fn TaskTable.view(self, slot: Int) -> TaskView {
  claim slot != nobody or result.state == :vacant

  if 0 <= slot < @tasks.size { @tasks[slot].view() } else { fresh(:vacant, -1) }
}

pub spec fn TaskTable.is_latest(self, key: Key) -> Bool {
  @view(key.slot).generation == key.generation()
}

pub spec fn TaskTable.agrees_except(self, other: TaskTable, changed: Int) -> Bool {
  every slot: Slot { slot == changed or @view(slot) == other.view(slot) }
}

// Whether the only change is that one task now looks like this.
pub spec fn TaskTable.has_changed(self, before: TaskTable, slot: Slot, view: TaskView) -> Bool {
  slot < @size()
    and @view(slot) == view
    and @agrees_except(before, slot)
    and @places == before.places
}

pub spec fn TaskTable.has_views_of(self, other: TaskTable) -> Bool {
  every slot: Slot { @view(slot) == other.view(slot) }
}

// A chain's tasks are in the order of their ranks. In a line, each also needs its gate's level to
// reach some number.
pub spec data Place { chain: ChainName?, rank: Int, need: Int }

pub spec fn nowhere() -> Place { Place { chain: none, rank: 0, need: 0 } }

pub spec fn is_in(places: [Place], slot: Int, chain: ChainName?) -> Bool {
  0 < slot < places.size and places[slot].chain == chain
}

// Whether a chain's ends are the first and the last of the tasks that are placed in it.
pub spec fn Chain.spans(self, places: [Place]) -> Bool {
  opaque
  if @first == nobody {
    @last == nobody and every place in places { place.chain != @name }
  } else {
    is_in(places, @first, @name) and is_in(places, @last, @name) and every place in places {
      if place.chain == @name { places[@first].rank <= place.rank <= places[@last].rank }
    }
  }
}

pub spec fn is_next(places: [Place], slot: Int, next: Slot) -> Bool {
  0 <= slot < places.size
    and (next == nobody
      or (is_in(places, next, places[slot].chain) and places[next].rank > places[slot].rank))
    and every place in places {
      if place.chain == places[slot].chain and place.rank > places[slot].rank {
        next != nobody and place.rank >= places[next].rank
      }
    }
}

spec fn is_previous(places: [Place], slot: Int, previous: Slot) -> Bool {
  0 <= slot < places.size
    and (previous == nobody
      or (is_in(places, previous, places[slot].chain)
        and places[previous].rank < places[slot].rank))
    and every place in places {
      if place.chain == places[slot].chain and place.rank < places[slot].rank {
        previous != nobody and place.rank <= places[previous].rank
      }
    }
}

spec fn are_linked(tasks: [Task], places: [Place]) -> Bool {
  opaque
  places.size == tasks.size and every slot, place in places {
    if place.chain is not none {
      tasks[slot].view().state is not (:queued | :vacant)
        and is_next(places, slot, tasks[slot].next)
        and is_previous(places, slot, tasks[slot].previous)
        and every other in 0..places.size {
          other == slot or places[other].chain != place.chain or places[other].rank != place.rank
        }
    }
  }
}

// Whether the links from `first` go through these slots, from the last, and each can be reused.
spec fn are_stacked(tasks: [Task], first: Slot, vacant: [Slot]) -> Bool {
  opaque
  first == (vacant.last() else nobody) and every at, slot in vacant {
    0 < slot < tasks.size
      and tasks[slot].view().state == :vacant
      and tasks[slot].next == (if at == 0 { nobody } else { vacant[at - 1] })
      and every earlier in 0..at { vacant[earlier] != slot }
  }
}
