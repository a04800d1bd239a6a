// A timer, and the limits on its parts.
import bytes { Bytes }

pub const max_id_size = 64
pub const max_payload_size = 4_096
const max_deadline = 253_402_300_799_999  // The last millisecond of the year 9999.

pub type Id = Text where 1 <= it.size <= max_id_size and it.bytes.all(byte => byte is '!'..='~')

// In milliseconds since 1970 began, in UTC.
pub type Deadline = Int where 0 <= it <= max_deadline

// In milliseconds.
pub type Interval = Int where 1 <= it <= max_deadline

pub type Count = Int where it >= 1

// How many occurrences a timer has. No timer has any after the year 9999, so `forever` ends there.
pub type Times = exactly(Count) | forever

// A repeating timer's occurrences begin at its deadline, and are one interval apart.
pub data Repeat { interval: Interval, times: Times }

// A payload is sent back as the end of a line, so it can't hold a line ending.
pub type Payload = Text where it.size <= max_payload_size and not it.has('\n') and not it.has('\r')

// Each client chooses its own ids, so a timer is known by its owner's name and its id together.
pub data Key { owner: Text, id: Text }
pub Key is Ordered

pub data Timer {
  key: Key,
  deadline: Deadline,
  serial: Int,            // A timer that was set later has a higher one.
  payload: Frozen<Text>,  // so that a page of timers is listed without a copy of their payloads

  // A SET's timer has none. It's Frozen so that such timers, which are most, stay small.
  repeat: Frozen<Repeat>? = none,

  // How many of a repeating timer's occurrences its batch counts, or 0 if it's in no batch. In the
  // batch they begin at the deadline. What's still pending of the timer has already left them out.
  runs: Size = 0,
}

pub Timer is Bytes

// A timer doesn't fire again until the batch that counts its runs is acknowledged.
pub fn Timer.is_waiting(self) -> Bool { @runs > 0 }

pub spec fn Timer.is_due(self, now: Int) -> Bool { not @is_waiting() and @deadline <= now }

// The time of a repeating timer's occurrence. They're numbered from 0.
pub spec fn Repeat.time_of(self, deadline: Int, index: Int) -> Int { deadline + index * @interval }

pub spec fn Timer.has_occurrence(self, index: Int) -> Bool {
  @repeat is some(repeat)
    and index >= 0
    and repeat.time_of(@deadline, index) <= max_deadline
    and if repeat.times is :exactly(count) { index < count }
}

// Returns how many of the times `first`, `first + interval` and so on are at or before `end`.
fn count_until(first: Deadline, interval: Interval, end: Int) -> Size {
  claim never panics
  claim every index: Int {
    if index >= 0 {
      (index < result) == (first + index * interval <= min(end, max_deadline))
    }
  }

  if end < first { 0 } else { (min(end, max_deadline) - first) / interval + 1 }
}

// Returns false if it asks for an occurrence after the year 9999.
pub fn Repeat.fits(self, deadline: Deadline) -> Bool {
  claim result == if @times is :exactly(count) { @time_of(deadline, count - 1) <= max_deadline }

  match @times {
    :exactly(count) => count <= count_until(deadline, @interval, max_deadline)
    :forever => true
  }
}

// Returns the timer as it goes into the batch of a tick at `now`.
pub fn Timer.fired_at(take self, now: Int) -> Timer {
  claim never panics
  claim result == Timer { ..old self, runs: result.runs }

  // **Runs** are just the occurrences that the tick has reached.
  claim if result.repeat is some(repeat) {
    every index: Int {
      (0 <= index < result.runs)
        == (result.has_occurrence(index) and repeat.time_of(result.deadline, index) <= now)
    }
  } else {
    result == old self
  }

  claim if result.repeat is not none and result.deadline <= now { result.is_waiting() }

  repeat = @repeat else return self
  reached = count_until(@deadline, repeat.interval, now)
  runs = if repeat.times is :exactly(count) { min(count, reached) } else { reached }
  Timer { ..self, runs }
}

// Returns what's still pending of a batch's line, which is the occurrences after its runs, or none
// if there aren't any. It's waiting for that batch.
pub fn Timer.rest(self) -> Timer? {
  claim never panics
  claim (result is not none) == @has_occurrence(@runs)

  // **No drift.** It's the same timer, from its first occurrence that isn't one of the runs.
  claim if result is some(rest) {
    rest.key == @key
      and rest.serial == @serial
      and rest.payload == @payload
      and rest.runs == @runs
      and @repeat is some(was)
      and rest.repeat is some(repeat)
      and rest.deadline == was.time_of(@deadline, @runs)
      and repeat.interval == was.interval
      and match was.times {
        :exactly(count) => repeat.times is :exactly(left) and left == count - @runs
        :forever => repeat.times is :forever
      }
  }

  repeat = try @repeat
  if @runs >= count_until(@deadline, repeat.interval, max_deadline) { return none }
  deadline = @deadline + @runs * repeat.interval
  times: Times = match repeat.times {
    :exactly(count) => :exactly(try Count.of(count - @runs))
    :forever => :forever
  }

  Timer { ..self, deadline, repeat: Frozen.of(Repeat { ..repeat.value, times }) }
}

// Returns a pending timer as it is once its batch has been acknowledged.
pub fn Timer.resumed(self) -> Timer { Timer { ..self, runs: 0 } }

// The last of a numbered series has to stay within the year 9999.
pub spec fn Timer.can_move_to(self, deadline: Int) -> Bool {
  if @repeat is some(repeat) and repeat.times is :exactly(count) {
    repeat.time_of(deadline, count - 1) <= max_deadline
  }
}

// Returns a pending timer with a new deadline. Its later occurrences, if any, follow from there.
pub fn Timer.moved_to(self, deadline: Deadline) -> Timer { Timer { ..self, deadline } }

// Timers fire by deadline, and then in the order in which they were set.
pub spec fn may_precede(a: Timer, b: Timer) -> Bool {
  a.deadline < b.deadline or (a.deadline == b.deadline and a.serial <= b.serial)
}

pub spec fn is_in_firing_order(timers: [Timer]) -> Bool {
  every i in 0..timers.size {
    every j in 0..i { may_precede(timers[j], timers[i]) }
  }
}

pub spec fn has_no_repeats(timers: [Timer]) -> Bool {
  every i in 0..timers.size {
    every j in 0..i { timers[j].key != timers[i].key }
  }
}

pub spec fn has_key(timers: [Timer], key: Key) -> Bool {
  any timer in timers { timer.key == key }
}
