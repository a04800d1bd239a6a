// All that survives a restart, and the rules for changing it. Nothing here waits or reads a clock.
import bytes { Bytes }
import server/state_machine
import ./schedule { Schedule }
import ./timer { Deadline, Key, Timer }

pub type Refusal =
  | exists  // The client already has a timer with that id.

pub type State { pub readonly schedule: Schedule = Schedule() }

pub fn State.new() -> State { State {} }

pub fn State.set(edit self, key: Key, deadline: Deadline, payload: Str) {
  if not @schedule.add(key, deadline, payload) { fail Refusal.exists }
}

// ## Snapshots

pub type Row = pending(Timer)
pub Row is Bytes

pub State is state_machine.InRows {
  Row = Row

  fn each_row(self, save: fn(take Row)) {
    for entry in @schedule.pending.iter() { save(:pending(entry.value)) }
  }

  fn restore(edit self, row: Row) {
    match row {
      :pending(timer) => @schedule.restore(timer)
    }
  }
}
