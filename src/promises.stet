// What each command has to do, as README.md promises it. The claims on `apply` use these terms, and
// none of this is built.
part of engine

// Why a command is refused, or none if it has to be accepted.
spec fn refusal_for(state: State, command: Command) -> Refusal? {
  match command {
    :set(key, _, _, max_timers) | :repeat(key, _, _, _, max_timers) => {
      if state.holds(key) { return :exists }
      if state.timer_count(key.owner) >= max_timers { return :quota }
    }
    :move(key, _) | :cancel(key) => {
      pending = state.pending(key)
        else return if state.outboxes.has_fired(key) { :fired } else { :unknown }
      if command is :move(_, deadline) and not pending.timer.can_move_to(deadline) {
        return :invalid
      }
    }
    :acknowledge(owner, number) => if not 1 <= number <= state.last_number(owner) {
      return :unknown
    }
    :tick(_) => {}
  }

  none
}

spec fn is_fired_by(command: Command, before: State, key: Key) -> Bool {
  command is :tick(now)
    and before.pending(key) is some(pending)
    and pending.timer.deadline <= now
    and not before.outboxes.has_fired(key)
}

// The line that a command puts in a batch for that key, if any. `fired_at` claims what it counts.
spec fn line_from(command: Command, before: State, key: Key) -> Line? {
  if command is :tick(now) and is_fired_by(command, before, key) {
    before.pending(key)?.timer.fired_at(now)
  } else {
    none
  }
}

spec fn is_acknowledged_by(command: Command, before: State, key: Key) -> Bool {
  command is :acknowledge(owner, number) and has_key(before.outboxes.lines(owner, number), key)
}

// A timer is pending from its SET or REPEAT until its CANCEL or the tick that counts its last
// occurrence. Meanwhile it only changes to take a MOVE's deadline, to wait for a batch, and to go
// on after that batch's ACK.
spec fn is_timer_right(before: State, after: State, command: Command, key: Key) -> Bool {
  is_accepted = refusal_for(before, command) is none
  match command {
    :set(new_key, deadline, payload, _) if new_key == key and is_accepted =>
      is_new_timer(before, after, key, deadline, none, payload)
    :repeat(new_key, deadline, repeat, payload, _) if new_key == key and is_accepted =>
      is_new_timer(before, after, key, deadline, repeat, payload)
    :move(moved_key, deadline) if moved_key == key and is_accepted => before.pending(key)
        is some(pending)
      and after.pending(key) == Pending { ..pending, timer: Timer { ..pending.timer, deadline } }
    else => if command == :cancel(key) {
      after.pending(key) is none
    } else if line_from(command, before, key) is some(line) {
      after.pending(key) == line.rest()
    } else if is_acknowledged_by(command, before, key) {
      after.pending(key)
        == before.pending(key).map(pending => Pending { ..pending, is_waiting: false })
    } else {
      after.pending(key) == before.pending(key)
    }
  }
}

spec fn is_new_timer(
  before: State,
  after: State,
  key: Key,
  deadline: Int,
  repeat: Repeat?,
  payload: Str,
) -> Bool {
  after.pending(key) is some(Pending { timer, is_waiting })
    and timer.key == key
    and timer.deadline == deadline
    and timer.repeat?.value == repeat
    and timer.payload == payload
    and not is_waiting
    and every other: Key {
      if before.pending(other) is some(earlier) { earlier.timer.serial < timer.serial }
    }
}

// An owner gets a batch just when a tick fires some of its timers, and keeps it until its ACK.
spec fn are_batches_right(before: State, after: State, command: Command, owner: Str) -> Bool {
  if any key: Key { key.owner == owner and is_fired_by(command, before, key) } {
    after.outboxes.has_one_more_batch(before.outboxes, owner)
      and after.outboxes.last_batch(owner) is some(batch)
      and is_batch_of(batch.lines.value, command, before, owner)
  } else {
    after.last_number(owner) == before.last_number(owner) and every number: Int {
      if command is :acknowledge(name, acknowledged) and name == owner and acknowledged == number {
        after.batch(owner, number) is none
      } else {
        after.batch(owner, number) == before.batch(owner, number)
      }
    }
  }
}

// These are all of the owner's timers that the command fires and no others, once each and in order.
spec fn is_batch_of(lines: [Line], command: Command, before: State, owner: Str) -> Bool {
  is_in_firing_order(lines)
    and has_distinct_keys(lines)
    and (every line in lines {
      line.timer.key.owner == owner and line_from(command, before, line.timer.key) == line
    })
    and every key: Key {
      if key.owner == owner and is_fired_by(command, before, key) {
        line_from(command, before, key) is some(line) and lines.has(line)
      }
    }
}

// How much of an owner's quota a command uses. It's negative if the command gives some back.
spec fn quota_taken(before: State, command: Command, owner: Str) -> Int {
  if refusal_for(before, command) is not none { return 0 }
  match command {
    :set(key, _, _, _) | :repeat(key, _, _, _, _) if key.owner == owner => 1
    :cancel(key) if key.owner == owner and not before.outboxes.has_fired(key) => -1
    :acknowledge(name, number) if name == owner => -before.finished_count(owner, number)
    else => 0
  }
}
