// What each command has to do, as README.md promises it. The claims on `apply` use these terms, and
// none of this is built.
part of engine

// Why a command is refused, or none if it has to be accepted.
spec fn refusal_for(state: State, command: Command) -> Refusal? {
  match command {
    :set(key, _, _, max_timers) | :repeat(key, _, _, _, max_timers) => {
      if state.holds(key) { return :exists }
      if state.timer_count(key.owner) >= max_timers { return :quota }
    }
    :cancel(key) => {
      if state.outboxes.has_fired(key) { return :fired }
      if state.pending(key) is none { return :unknown }
    }
    :acknowledge(owner, number) => if not 1 <= number <= state.last_number(owner) {
      return :unknown
    }
    :tick(_) => {}
  }

  none
}

spec fn is_fired_by(command: Command, before: State, key: Key) -> Bool {
  command is :tick(now) and before.pending(key) is some(timer) and timer.deadline <= now
}

// A timer is pending from its SET until its CANCEL or the first tick that has reached its deadline,
// and doesn't change meanwhile.
spec fn is_timer_right(before: State, after: State, command: Command, key: Key) -> Bool {
  if command is :set(set_key, deadline, payload, _)
      and set_key == key
      and refusal_for(before, command) is none {
    after.pending(key) is some(timer)
      and timer.key == key
      and timer.deadline == deadline
      and timer.payload == payload
      and every other: Key {
        if before.pending(other) is some(earlier) { earlier.serial < timer.serial }
      }
  } else if command == :cancel(key) or is_fired_by(command, before, key) {
    after.pending(key) is none
  } else {
    after.pending(key) == before.pending(key)
  }
}

// An owner gets a batch just when a tick fires some of its timers, and keeps it until its ACK.
spec fn are_batches_right(before: State, after: State, command: Command, owner: Str) -> Bool {
  if any key: Key { key.owner == owner and is_fired_by(command, before, key) } {
    after.outboxes.has_one_more_batch(before.outboxes, owner)
      and after.outboxes.last_batch(owner) is some(batch)
      and is_batch_of(batch.timers.value, command, before, owner)
  } else {
    after.last_number(owner) == before.last_number(owner) and every number: Int {
      if command is :acknowledge(name, acknowledged) and name == owner and acknowledged == number {
        after.batch(owner, number) is none
      } else {
        after.batch(owner, number) == before.batch(owner, number)
      }
    }
  }
}

// These are all of the owner's timers that the command fires and no others, once each and in order.
spec fn is_batch_of(timers: [Timer], command: Command, before: State, owner: Str) -> Bool {
  is_in_firing_order(timers)
    and has_no_repeats(timers)
    and (every timer in timers {
      timer.key.owner == owner
        and is_fired_by(command, before, timer.key)
        and before.pending(timer.key) == timer
    })
    and every key: Key {
      if key.owner == owner and is_fired_by(command, before, key) {
        before.pending(key) is some(timer) and timers.has(timer)
      }
    }
}

// How much of an owner's quota a command uses. It's negative if the command gives some back.
spec fn quota_taken(before: State, command: Command, owner: Str) -> Int {
  if refusal_for(before, command) is not none { return 0 }
  match command {
    :set(key, _, _, _) | :repeat(key, _, _, _, _) if key.owner == owner => 1
    :cancel(key) if key.owner == owner => -1
    :acknowledge(name, number) if name == owner => -before.outboxes.timers(owner, number).size
    else => 0
  }
}
