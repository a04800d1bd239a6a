// Says what becomes of each occurrence of a repeating timer, by its time, as its owner would see
// it. That doesn't depend on how the rules count or move a timer. The server runs none of this.
part of engine

// Which of a timer's occurrences is at that time, if any is.
spec fn index_at(timer: Timer, time: Int) -> Int? {
  repeat = try timer.repeat
  index = (time - timer.deadline) / repeat.interval
  if timer.has_occurrence(index) and repeat.time_of(timer.deadline, index) == time {
    index
  } else {
    none
  }
}

spec fn is_in_runs(line: Line, time: Int) -> Bool {
  index_at(line.timer, time) is some(index) and index < line.runs
}

spec fn occurs_at(timer: Timer, time: Int) -> Bool { index_at(timer, time) is not none }

// The timer has an occurrence at that time, which no batch has counted.
spec fn is_owed(state: State, key: Key, time: Int) -> Bool {
  state.pending(key) is some(pending) and occurs_at(pending.timer, time)
}

spec fn is_newly_counted(before: State, after: State, key: Key, time: Int) -> Bool {
  number = after.last_number(key.owner)
  number > before.last_number(key.owner) and any line in after.outboxes.lines(key.owner, number) {
    line.timer.key == key and is_in_runs(line, time)
  }
}

// A series that's as long as the timer's and begins at `first` has an occurrence at that time. The
// end of the year 9999 only limits `forever`, so a MOVE mustn't cut a numbered series short.
spec fn is_in_series(timer: Timer, first: Int, time: Int) -> Bool {
  repeat = timer.repeat else return false
  index = (time - first) / repeat.interval
  index >= 0 and repeat.time_of(first, index) == time and match repeat.times {
    :exactly(count) => index < count
    :forever => time <= 253_402_300_799_999
  }
}

// Only its REPEAT adds an occurrence, only its MOVE shifts one, and only its CANCEL drops one.
// Otherwise one stops being owed just when a batch counts it, and that takes a tick that has
// reached it.
spec fn is_accounted_for(
  before: State,
  after: State,
  command: Command,
  key: Key,
  time: Int,
) -> Bool {
  if is_newly_counted(before, after, key, time) {
    is_owed(before, key, time)
      and not is_owed(after, key, time)
      and command is :tick(now)
      and time <= now
  } else if command == :cancel(key) {
    not is_owed(after, key, time)
  } else if command is :repeat(new_key, _, _, _, _)
      and new_key == key
      and refusal_for(before, command) is none {
    not is_owed(before, key, time)
  } else if command is :move(moved_key, deadline)
      and moved_key == key
      and refusal_for(before, command) is none {
    before.pending(key) is some(pending)
      and is_owed(after, key, time) == is_in_series(pending.timer, deadline, time)
  } else {
    is_owed(after, key, time) == is_owed(before, key, time)
  }
}

// `apply` claims these two requirements of every command.
pub proof fn each_occurrence_is_counted_once(
  before: State,
  after: State,
  command: Command,
  key: Key,
  time: Int,
) {
  require is_timer_right(before, after, command, key)
  require are_batches_right(before, after, command, key.owner)
  claim is_accounted_for(before, after, command, key, time)

  if before.pending(key) is some(pending) and command is :tick(now) {
    a_tick_splits_the_times(pending.timer, now, time)
  }
}

proof fn rest_has_the_later_times(line: Line, time: Int) {
  claim (line.rest() is some(rest) and occurs_at(rest.timer, time))
    == (occurs_at(line.timer, time) and not is_in_runs(line, time))
}

proof fn a_tick_splits_the_times(timer: Timer, now: Int, time: Int) {
  require Int.min_value() <= now <= Int.max_value()
  claim is_in_runs(timer.fired_at(now), time) == (occurs_at(timer, time) and time <= now)
  claim (timer.fired_at(now).rest() is some(rest) and occurs_at(rest.timer, time))
    == (occurs_at(timer, time) and time > now)

  rest_has_the_later_times(timer.fired_at(now), time)
}
