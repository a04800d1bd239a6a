// All that survives a restart, and the rules for changing it. Nothing here waits or reads a clock.
import bytes { Bytes }
import server/state_machine
import ./outbox { Batch, Outbox }
import ./schedule { Schedule }
import ./timer { Deadline, Key, Timer }

pub type Refusal =
  | exists       // The client already has a timer with that id.
  | unknown      // The client has no such timer or batch.
  | fired        // The timer is already in a batch, so it's too late to cancel it.
  | quota        // The client has as many timers as it may.
  | nothing_due  // A tick would fire no timer.

pub type State {
  pub readonly schedule: Schedule = Schedule(),
  outboxes: Map<Text, Outbox> = Map(),

  // Each client's ids, from when they're set until they're cancelled or acknowledged. One that has
  // fired stays in use, or a SET that's repeated after a lost reply could wake its client twice.
  ids_in_use: Map<Text, Set<Text>> = Map(),
}

pub fn State.new() -> State { State {} }

fn State.is_in_use(self, key: Key) -> Bool {
  @ids_in_use.get(key.owner) is some(ids) and ids.has(key.id)
}

fn State.timer_count(self, owner: Str) -> Size { @ids_in_use.get(owner)?.size else 0 }

fn State.reserve_id(edit self, key: Key) {
  _ = @ids_in_use.get_or_insert(key.owner, Set()).add(key.id)
}

fn State.release_id(edit self, key: Key) {
  if edit @ids_in_use.get(key.owner) is some(ids) { ids.swap_remove(key.id) }
}

pub fn State.set(edit self, key: Key, deadline: Deadline, payload: Str, max_timers: Size) {
  if @is_in_use(key) { fail Refusal.exists }
  if @timer_count(key.owner) >= max_timers { fail Refusal.quota }
  if not @schedule.add(key, deadline, payload) { fail Refusal.exists }
  @reserve_id(key)
}

pub fn State.cancel(edit self, key: Key) {
  if not @schedule.remove(key) {
    fail if @is_in_use(key) { Refusal.fired } else { Refusal.unknown }
  }

  @release_id(key)
}

// Fires the timers that are due at `now`, as one batch for each owner. Returns those owners.
pub fn State.tick(edit self, now: Int) -> List<Text> {
  due = group_by_owner(@schedule.take_due(now))
  owners = due.keys()
  for owner, timers in take due { @outboxes.get_or_insert(owner, Outbox()).add(timers) }
  owners
}

// The timers are moved, where `group_by` would copy them. After an outage they may all be due at
// once, and there may be no room for a copy.
fn group_by_owner(take timers: List<Timer>) -> Map<Text, List<Timer>> {
  var groups = Map<Text, List<Timer>>()
  for timer in take timers {
    edit group = groups.get_or_insert(timer.key.owner, [])
    group.push(timer)
  }

  groups
}

// Acknowledging a batch again does nothing, so a client can repeat an ACK whose reply was lost.
pub fn State.acknowledge(edit self, owner: Str, number: Int) {
  edit outbox = @outboxes.get(owner) else fail Refusal.unknown
  if not 1 <= number <= outbox.last_number { fail Refusal.unknown }
  batch = outbox.remove(number) else return
  for timer in batch.timers.value { @release_id(timer.key) }
}

// Returns a page of an owner's unacknowledged batches that come after the number `after`.
pub fn State.batches_after(self, owner: Str, after: Int, limit: Size) -> List<Batch> {
  outbox = @outboxes.get(owner) else return []
  outbox.page(after, limit)
}

// ## Snapshots

pub type Row =
  | pending(Timer)
  | fired(batch: Int, timer: Timer)
  | last_batch(owner: Text, number: Int)

pub Row is Bytes

pub State is state_machine.InRows {
  Row = Row

  fn each_row(self, save: fn(take Row)) {
    for entry in @schedule.pending.iter() { save(:pending(entry.value)) }
    for owner, outbox in @outboxes {
      save(:last_batch(owner, outbox.last_number))
      for entry in outbox.batches.iter() {
        for timer in entry.value.timers.value { save(:fired(entry.key, timer)) }
      }
    }
  }

  fn restore(edit self, row: Row) {
    match row {
      :pending(timer) => {
        @schedule.restore(timer)
        @reserve_id(timer.key)
      }
      :fired(batch, timer) => {
        @outboxes.get_or_insert(timer.key.owner, Outbox()).restore_timer(batch, timer)
        @reserve_id(timer.key)
      }
      :last_batch(owner, number) =>
        @outboxes.get_or_insert(owner, Outbox()).restore_last_number(number)
    }
  }
}
