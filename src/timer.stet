// A timer and the limits on its parts, and the two places where a timer can be: pending, or as a
// line in a batch. A repeating timer can be in both at once.

pub const max_id_size = 64
pub const max_payload_size = 4_096
const max_deadline = 253_402_300_799_999  // The last millisecond of the year 9999.

pub type Id = Text where 1 <= it.size <= max_id_size and it.bytes.all(byte => byte is '!'..='~')

// In milliseconds since 1970 began, in UTC.
pub type Deadline = Int where 0 <= it <= max_deadline

// In milliseconds.
pub type Interval = Int where 1 <= it <= max_deadline

pub type Count = Int where it >= 1

// How many occurrences a timer has. No timer has any after the year 9999, so `forever` ends there.
pub type Times = exactly(Count) | forever

// A repeating timer's occurrences begin at its deadline, and are one interval apart.
pub data Repeat { interval: Interval, times: Times }

// A payload is sent back as the end of a line, so it can't hold a line ending.
pub type Payload = Text where it.size <= max_payload_size and not it.has('\n') and not it.has('\r')

// Each client chooses its own ids, so a timer is known by its owner's name and its id together.
pub data Key { owner: Text, id: Text }
pub Key is Ordered

pub data Timer {
  key: Key,
  deadline: Deadline,
  serial: Int,            // A timer that was set later has a higher one.
  payload: Frozen<Text>,  // so that a page of timers is listed without a copy of their payloads

  // A SET's timer has none. It's Frozen so that such timers, which are most, stay small.
  repeat: Frozen<Repeat>? = none,
}

// A timer that has yet to fire, or to fire again. Its deadline is that of the first occurrence that
// no batch has counted.
pub data Pending {
  timer: Timer,

  // It has a line in a batch, and doesn't fire again until that batch is acknowledged.
  is_waiting: Bool = false,
}

// A timer as it was when a tick put it in a batch.
pub data Line {
  timer: Timer,

  // How many of a repeating timer's occurrences the line counts, beginning with the one at its
  // deadline. It's 0 for a SET's timer.
  runs: Size,
}

pub fn Timer.repeats(self) -> Bool { @repeat is not none }

pub spec fn Pending.is_due(self, now: Int) -> Bool { not @is_waiting and @timer.deadline <= now }

// The time of a repeating timer's occurrence. They're numbered from 0.
pub spec fn Repeat.time_of(self, deadline: Int, index: Int) -> Int { deadline + index * @interval }

pub spec fn Timer.has_occurrence(self, index: Int) -> Bool {
  @repeat is some(repeat)
    and index >= 0
    and repeat.time_of(@deadline, index) <= max_deadline
    and if repeat.times is :exactly(count) { index < count }
}

// Returns how many of the times `first`, `first + interval` and so on are at or before `end`.
fn count_until(first: Deadline, interval: Interval, end: Int) -> Size {
  claim never panics
  claim every index: Int {
    if index >= 0 {
      (index < result) == (first + index * interval <= min(end, max_deadline))
    }
  }

  if end < first { 0 } else { (min(end, max_deadline) - first) / interval + 1 }
}

// Returns false if it asks for an occurrence after the year 9999.
pub fn Repeat.fits(self, deadline: Deadline) -> Bool {
  claim result == if @times is :exactly(count) { @time_of(deadline, count - 1) <= max_deadline }

  match @times {
    :exactly(count) => count <= count_until(deadline, @interval, max_deadline)
    :forever => true
  }
}

// Returns the timer's line in the batch of a tick at `now`.
pub fn Timer.fired_at(take self, now: Int) -> Line {
  claim never panics
  claim result.timer == old self

  // **Runs** are just the occurrences that the tick has reached.
  claim if result.timer.repeat is some(repeat) {
    every index: Int {
      (0 <= index < result.runs)
        == (result.timer.has_occurrence(index)
          and repeat.time_of(result.timer.deadline, index) <= now)
    }
  } else {
    result.runs == 0
  }

  claim if result.timer.repeat is not none and result.timer.deadline <= now { result.runs > 0 }

  repeat = @repeat else return Line { timer: self, runs: 0 }
  reached = count_until(@deadline, repeat.interval, now)
  runs = if repeat.times is :exactly(count) { min(count, reached) } else { reached }
  Line { timer: self, runs }
}

// Returns what's still pending of a line's timer, which is the occurrences after its runs, or none
// if there aren't any. It's waiting for that line's batch.
pub fn Line.rest(self) -> Pending? {
  claim never panics
  claim (result is not none) == @timer.has_occurrence(@runs)

  // **No drift.** It's the same timer, from its first occurrence that isn't one of the runs.
  claim if result is some(rest) {
    rest.is_waiting
      and rest.timer.key == @timer.key
      and rest.timer.serial == @timer.serial
      and rest.timer.payload == @timer.payload
      and @timer.repeat is some(was)
      and rest.timer.repeat is some(repeat)
      and rest.timer.deadline == was.time_of(@timer.deadline, @runs)
      and repeat.interval == was.interval
      and match was.times {
        :exactly(count) => repeat.times is :exactly(left) and left == count - @runs
        :forever => repeat.times is :forever
      }
  }

  repeat = try @timer.repeat
  if @runs >= count_until(@timer.deadline, repeat.interval, max_deadline) { return none }
  deadline = @timer.deadline + @runs * repeat.interval
  times: Times = match repeat.times {
    :exactly(count) => :exactly(try Count.of(count - @runs))
    :forever => :forever
  }

  timer = Timer { ..@timer, deadline, repeat: Frozen.of(Repeat { ..repeat.value, times }) }
  Pending { timer, is_waiting: true }
}

// Returns a pending timer as it is once its batch has been acknowledged.
pub fn Pending.resumed(self) -> Pending { Pending { ..self, is_waiting: false } }

// The last of a numbered series has to stay within the year 9999.
pub spec fn Timer.can_move_to(self, deadline: Int) -> Bool {
  if @repeat is some(repeat) and repeat.times is :exactly(count) {
    repeat.time_of(deadline, count - 1) <= max_deadline
  }
}

// Returns a pending timer with a new deadline. Its later occurrences, if any, follow from there.
pub fn Pending.moved_to(self, deadline: Deadline) -> Pending {
  Pending { ..self, timer: Timer { ..@timer, deadline } }
}

// Timers fire by deadline, and then in the order in which they were set.
pub spec fn may_precede(a: Timer, b: Timer) -> Bool {
  a.deadline < b.deadline or (a.deadline == b.deadline and a.serial <= b.serial)
}

pub spec fn is_in_firing_order(lines: [Line]) -> Bool {
  every i in 0..lines.size {
    every j in 0..i { may_precede(lines[j].timer, lines[i].timer) }
  }
}

pub spec fn has_distinct_keys(lines: [Line]) -> Bool {
  every i in 0..lines.size {
    every j in 0..i { lines[j].timer.key != lines[i].timer.key }
  }
}

pub spec fn has_key(lines: [Line], key: Key) -> Bool {
  any line in lines { line.timer.key == key }
}
