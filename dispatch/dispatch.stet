// Keeps every task, puts them to sleep, and wakes them in one order across all sets.
//
// A task with a short list waits in a line, at a counter that holds it back. When that counter lets
// the line through, the list at its head can nearly always proceed, so a wait costs a few links. If
// it can't, the task moves to a queue, which costs more but suits any list. On a fair set, every
// task waits among the fair sleepers instead.

part joining, applying, serving, withdrawing, fair_sets
part proofs/dispatch, proofs/serving, proofs/changes, proofs/fair_sets

import ../counter_set { CounterSet, Gate, GateId, Level }
import ../fair/fair_sleepers { FairSleepers }
import ../fair/row_table { RowId }
import ../gauges { Gauge, level_of }
import ../id_table { Id, IdTable }
import ../operations { Amount, Op, are_alike, are_within, can_proceed, net_change, undone_change }
import ../ordinary/queued_sleepers { QueuedSleepers, Ready, SleeperId, SleeperView }
import ../packed { PackedList, PackedOp }
import ../rules { Request, SetInfo, World }
import ../task_table { Chain, Key, Place, Slot, State, TaskTable, TaskView }
import ../undo

// The largest Int is kept to stand for nobody.
pub type Ticket = Int where it < Int.max_value()

// A task in line that its counter no longer held back.
type Candidate { ticket: Int, slot: Slot, set: Id<CounterSet>, gauge: Gauge }

// The sleeper that's next to go, if it isn't in a line.
pub type Next = queued(Ready) | fair(Id<CounterSet>, Slot)

pub type Dispatcher {
  pub tasks: TaskTable = TaskTable.new(),
  pub readonly queued: QueuedSleepers = QueuedSleepers.new(),
  pub readonly fair: FairSleepers = FairSleepers.new(),

  // The tasks whose waits have ended, until their wakeups are collected.
  wakeups: Chain = Chain.new(:wakeups),

  // The lines to serve, which is empty between cascades. If a line that isn't being served has a
  // task that its counter doesn't hold back, this has one from that line that's at least as old.
  candidates: Heap<Candidate> = Heap(),

  // Tickets put sleepers, and the making of sets, in order. A lower one is older.
  last_ticket: Ticket = 0,

  // What the whole facility stands for.
  pub readonly world: ProofOnly<World> = proof_only(World.new()),
}

pub fn Dispatcher.new() -> Dispatcher {
  claim result.is_valid() and result.is_at_rest() and result.world == World.new()
  claim every slot: Slot { result.state(slot) == :vacant }

  Dispatcher {}
}

fn Dispatcher.draw_ticket(edit self) -> Int {
  @last_ticket += 1
  @last_ticket
}

// Makes a set that nobody waits on.
pub fn Dispatcher.new_set(
  edit self,
  id: Id<CounterSet>,
  starting_values: [Amount],
  is_fair: Bool,
) -> CounterSet {
  proved require @is_valid() and @has_calm_gates() and @has_room_for(id)
  claim @has_changed_set(old self, id) and @fits(result) and result.id == id
  claim @world == (old @world).create_set(id, starting_values, is_fair)

  counters = CounterSet.new(id, starting_values, created: @draw_ticket(), is_fair)
  @world = proof_only(@world.create_set(id, starting_values, is_fair))
  proof adding_a_set(old self, self, counters)
  counters
}

pub inline fn Dispatcher.add_task(edit self) -> Key {
  proved require @is_valid()
  claim @is_valid() and @has_gates_of(old self) and @owes_as(old self)
  claim @world == (old @world).spawn(result.slot, result.generation())
    and (old @world).has_room_for(result.slot, result.generation())

  key = @tasks.add()
  @world = proof_only(@world.spawn(key.slot, key.generation()))
  proof spawning(old self, self, key.slot, key.generation())
  key
}

// Removes a running task, whose adjustments the caller has taken from its record and applied.
pub inline fn Dispatcher.remove_task(edit self, key: Key) {
  proved require @is_valid()
    and @tasks.is_running(key)
    and not @tasks.view(key.slot).list.needs_undo()
  proved require @covers_adjustments(key.slot)
  claim @is_valid() and @has_gates_of(old self) and @world == (old @world).die(key.slot)
  claim every set: Id<CounterSet> {
    if @world.has_set(set) {
      @world.values_of(set)
        == rules.adjusted((old @world).values_of(set), (old @world).task(key.slot), set)
    }
  }

  claim every slot: Slot {
    every set: Id<CounterSet> {
      every counter: Int {
        @unrecorded(slot, set, counter)
          == if slot == key.slot { 0 } else { (old self).unrecorded(slot, set, counter) }
      }
    }
  }

  proof look_at(self, key.slot)
  proof dying(self, key.slot)
  @tasks.remove(key)
  @world = proof_only(@world.die(key.slot))
  prove @is_right(key.slot)
  proof one_task_changes(old self, self, key.slot)
}

// Returns the task whose wait ended first, which is then running, and whether its list was applied.
pub inline fn Dispatcher.collect_wakeup(edit self) -> (Slot, Bool)? {
  proved require @is_valid() and @has_calm_gates()
  claim if result is some((slot, is_applied)) {
    (old @world).has_first_wakeup(slot)
      and is_applied == ((old @world).task(slot).status == :applied)
      and @has_resumed(old self, slot)
      and every counters: CounterSet {
        if (old self).fits(counters) { @fits(counters) }
      }
  } else {
    identical(self, old self) and @world.has_no_wakeups()
  }

  proof first_wakeup_is_first(self)
  if @wakeups.is_empty() { return none }
  slot = @wakeups.first
  proof look_at(self, slot)
  @tasks.unlink_first(edit @wakeups)
  is_applied = @tasks.at(slot).is_in(:applied)
  @tasks.set_state(slot, :running)
  @world = proof_only(@world.resume(slot))
  proof dropping_a_wakeup(old self, self, slot)
  (slot, is_applied)
}

inline fn Dispatcher.wake(edit self, slot: Slot, state: State, turn: ProofOnly<Turn>) {
  proved require @state(slot) != :vacant
    and @tasks.places.get(slot) == task_table.nowhere()
    and state is (:applied | :set_removed)
  proved require @wakeups.name == :wakeups and @wakeups.spans(@tasks.places)
  proved require every place in @tasks.places {
    place.chain != :wakeups or place.rank < turn.number
  }

  claim @has_woken(old self, slot, state, turn.number)
  claim identical(@queued, old @queued) and @world == old @world

  @tasks.set_state(slot, state)
  @tasks.append(edit @wakeups, slot, proof_only(wakeup_place(turn.number)))
}

fn is_older(a: Candidate, b: Candidate) -> Bool { a.ticket < b.ticket }
