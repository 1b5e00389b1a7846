// What the facility keeps for each living task.

import ./counter_set { CounterSet }
import ./id_table { Id }
import ./operations { Op }
import ./sleepers { SleeperId }
import ./undo { UndoLog }

// A task stays `woken` until its wakeup is collected, so that the wakeup can't be mistaken for the
// end of a later wait.
pub type State = running | asleep(Id<CounterSet>, SleeperId) | woken

pub data Task {
  state: State = :running,

  // The list that it's asleep on. The buffer is kept from one wait to the next.
  pending: List<Op> = [],
  undo_log: UndoLog = UndoLog.new(),
}
