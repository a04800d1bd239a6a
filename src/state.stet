// All that survives a restart, and the rules for changing it. Nothing here waits or reads a clock.
import bytes { Bytes }
import server/state_machine
import ./ids { Ids }
import ./outbox { Batch, Outbox }
import ./schedule { Schedule }
import ./timer { Deadline, Key, Timer, has_no_repeats, is_in_firing_order }

pub type Refusal =
  | exists       // The client already has a timer with that id.
  | unknown      // The client has no such timer or batch.
  | fired        // The timer is already in a batch, so it's too late to cancel it.
  | quota        // The client has as many timers as it may.
  | nothing_due  // A tick would fire no timer.

pub type State {
  pub readonly schedule: Schedule = Schedule(),
  outboxes: Map<Text, Outbox> = Map(),

  // Each client's ids, from when they're set until they're cancelled or acknowledged. One that has
  // fired stays in use, or a SET that's repeated after a lost reply could wake its client twice.
  ids_in_use: Ids = Ids(),
}
  // **Never twice.** No batch changes, none comes back after it's gone, and no number is reused.
  claim every method except [restore] {
    every owner: Text {
      @last_number(owner) >= (old self).last_number(owner) and every number: Int {
        number > (old self).last_number(owner)
          or @batch(owner, number) is none
          or @batch(owner, number) == (old self).batch(owner, number)
      }
    }
  }

spec fn State.pending(self, key: Key) -> Timer? { @schedule.pending.get(key) }

spec fn State.last_number(self, owner: Str) -> Int { @outboxes.get(owner)?.last_number else 0 }

spec fn State.batch(self, owner: Str, number: Int) -> Batch? {
  if not Int.min_value() <= number <= Int.max_value() { return none }
  (try @outboxes.get(owner)).batches.get(number)
}

spec fn State.last_batch(self, owner: Str) -> Batch? {
  outbox = try @outboxes.get(owner)
  outbox.batches.get(outbox.last_number)
}

spec fn State.has_one_more_batch(self, before: State, owner: Str) -> Bool {
  @last_number(owner) == before.last_number(owner) + 1 and every number: Int {
    number == @last_number(owner) or @batch(owner, number) == before.batch(owner, number)
  }
}

pub fn State.new() -> State { State {} }

pub fn State.set(edit self, key: Key, deadline: Deadline, payload: Str, max_timers: Size) {
  claim succeeds
    == (not (old @ids_in_use).has(key)
      and (old self).pending(key) is none
      and (old @ids_in_use).count(key.owner) < max_timers)
  claim if succeeds {
    @pending(key) is some(timer)
      and timer.deadline == deadline
      and timer.payload == payload
      // Of the timers with its deadline, it will be the last to fire.
      and every other: Key {
        if (old self).pending(other) is some(earlier) { earlier.serial < timer.serial }
      }
  }

  claim every other: Key {
    if other != key or fails { @pending(other) == (old self).pending(other) }
  }

  claim identical(@outboxes, old @outboxes)

  if @ids_in_use.has(key) { fail Refusal.exists }
  if @ids_in_use.count(key.owner) >= max_timers { fail Refusal.quota }
  if not @schedule.add(key, deadline, payload) { fail Refusal.exists }
  _ = @ids_in_use.add(key)
}

pub fn State.cancel(edit self, key: Key) {
  // **Cancelling.** Any pending timer can be cancelled, and a tick only fires pending ones.
  claim succeeds == ((old self).pending(key) is not none) and @pending(key) is none
  claim every other: Key { other == key or @pending(other) == (old self).pending(other) }
  claim identical(@outboxes, old @outboxes)

  if not @schedule.remove(key) {
    fail if @ids_in_use.has(key) { Refusal.fired } else { Refusal.unknown }
  }

  @ids_in_use.remove(key)
}

// Fires the timers that are due at `now`, as one batch for each owner. Returns those owners.
pub fn State.tick(edit self, now: Int) -> List<Text> {
  // **Never lost.** Each timer that's due moves to its owner's next batch, and the others stay.
  claim every key: Key {
    if (old self).pending(key) is some(timer) and timer.deadline <= now {
      @pending(key) is none
        and result.has(key.owner)
        and @last_batch(key.owner) is some(batch)
        and batch.timers.value.has(timer)
    } else {
      @pending(key) == (old self).pending(key)
    }
  }

  // **Never early, and in order.** Each owner in the result gets one batch, and nobody else does.
  claim every owner: Text {
    if result.has(owner) {
      @has_one_more_batch(old self, owner)
        and @last_batch(owner) is some(batch)
        and is_in_firing_order(batch.timers.value)
        and has_no_repeats(batch.timers.value)
        and every timer in batch.timers.value {
          timer.key.owner == owner
            and timer.deadline <= now
            and (old self).pending(timer.key) == timer
        }
    } else {
      identical(@outboxes.get(owner), (old @outboxes).get(owner))
    }
  }

  due = group_by_owner(@schedule.take_due(now))
  owners = due.keys()
  @add_batches(due)
  owners
}

fn State.add_batches(edit self, take groups: Map<Text, List<Timer>>) {
  claim identical(@schedule, old @schedule)
  claim every owner: Text {
    if (old groups).get(owner) is some(timers) {
      @has_one_more_batch(old self, owner)
        and @last_batch(owner) is some(batch)
        and batch.timers.value == timers
    } else {
      identical(@outboxes.get(owner), (old @outboxes).get(owner))
    }
  }

  owners = groups.keys()
  for at, owner in owners {
    invariant every name: Text {
      owners[..at].has(name) or groups.get(name) == (old groups).get(name)
    }

    invariant every name: Text {
      if (old groups).get(name) is some(group) and owners[..at].has(name) {
        @has_one_more_batch(old self, name)
          and @last_batch(name) is some(batch)
          and batch.timers.value == group
      } else {
        identical(@outboxes.get(name), (old @outboxes).get(name))
      }
    }

    timers = groups.swap_remove(owner) else panic("each owner has a group")
    @outboxes.get_or_insert(owner, Outbox()).add(timers)
  }
}

// The timers are moved, where `group_by` would copy them. After an outage they may all be due at
// once, and there may be no room for a copy.
fn group_by_owner(take timers: List<Timer>) -> Map<Text, List<Timer>> {
  proved require is_in_firing_order(timers) and has_no_repeats(timers)
  claim every timer in old timers {
    result.get(timer.key.owner) is some(group) and group.has(timer)
  }

  claim every owner, group in result {
    is_in_firing_order(group)
      and has_no_repeats(group)
      and every timer in group { timer.key.owner == owner and (old timers).has(timer) }
  }

  var groups = Map<Text, List<Timer>>()
  for at, timer in take timers {
    invariant every done in (old timers)[..at] {
      groups.get(done.key.owner) is some(group) and group.has(done)
    }

    invariant every owner, group in groups {
      is_in_firing_order(group)
        and has_no_repeats(group)
        and every done in group { done.key.owner == owner and (old timers)[..at].has(done) }
    }

    edit group = groups.get_or_insert(timer.key.owner, [])
    group.push(timer)
  }

  groups
}

// Acknowledging a batch again does nothing, so a client can repeat an ACK whose reply was lost.
pub fn State.acknowledge(edit self, owner: Str, number: Int) {
  claim succeeds == (1 <= number <= (old self).last_number(owner))
  claim every other_owner: Text {
    every other: Int {
      if succeeds and other_owner == owner and other == number {
        @batch(owner, number) is none
      } else {
        @batch(other_owner, other) == (old self).batch(other_owner, other)
      }
    }
  }

  claim identical(@schedule, old @schedule)

  edit outbox = @outboxes.get(owner) else fail Refusal.unknown
  if not 1 <= number <= outbox.last_number { fail Refusal.unknown }
  batch = outbox.remove(number) else return
  for timer in batch.timers.value { @ids_in_use.remove(timer.key) }
}

// Returns a page of an owner's unacknowledged batches that come after the number `after`.
pub fn State.batches_after(self, owner: Str, after: Int, limit: Size) -> List<Batch> {
  // No batch is handed out for sending once it has been acknowledged, or for another owner.
  claim every batch in result {
    batch.number > after and @batch(owner, batch.number) == batch
  }

  outbox = @outboxes.get(owner) else return []
  outbox.page(after, limit)
}

// ## Snapshots

pub type Row =
  | pending(Timer)
  | fired(batch: Int, timer: Timer)
  | last_batch(owner: Text, number: Int)

pub Row is Bytes

pub State is state_machine.InRows {
  Row = Row

  fn each_row(self, save: fn(take Row)) {
    for entry in @schedule.pending.iter() { save(:pending(entry.value)) }
    for owner, outbox in @outboxes {
      save(:last_batch(owner, outbox.last_number))
      for entry in outbox.batches.iter() {
        for timer in entry.value.timers.value { save(:fired(entry.key, timer)) }
      }
    }
  }

  fn restore(edit self, row: Row) {
    match row {
      :pending(timer) => {
        @schedule.restore(timer)
        _ = @ids_in_use.add(timer.key)
      }
      :fired(batch, timer) => {
        @outboxes.get_or_insert(timer.key.owner, Outbox()).restore_timer(batch, timer)
        _ = @ids_in_use.add(timer.key)
      }
      :last_batch(owner, number) =>
        @outboxes.get_or_insert(owner, Outbox()).restore_last_number(number)
    }
  }
}
