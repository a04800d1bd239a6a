// A timer, and the limits on its parts.
import bytes { Bytes }

pub const max_id_size = 64
pub const max_payload_size = 4_096
const max_deadline = 253_402_300_799_999  // The last millisecond of the year 9999.

pub type Id = Text where 1 <= it.size <= max_id_size and it.bytes.all(byte => byte is '!'..='~')

// In milliseconds since 1970 began, in UTC.
pub type Deadline = Int where 0 <= it <= max_deadline

// A payload is sent back as the end of a line, so it can't hold a line ending.
pub type Payload = Text where it.size <= max_payload_size and not it.has('\n') and not it.has('\r')

// Each client chooses its own ids, so a timer is known by its owner's name and its id together.
pub data Key { owner: Text, id: Text }
pub Key is Ordered

pub data Timer {
  key: Key,
  deadline: Deadline,
  serial: Int,            // A timer that was set later has a higher one.
  payload: Frozen<Text>,  // so that a page of timers is listed without a copy of their payloads
}

pub Timer is Bytes

// Timers fire by deadline, and then in the order in which they were set.
pub spec fn may_precede(a: Timer, b: Timer) -> Bool {
  a.deadline < b.deadline or (a.deadline == b.deadline and a.serial <= b.serial)
}

pub spec fn is_in_firing_order(timers: [Timer]) -> Bool {
  every i in 0..timers.size {
    every j in 0..i { may_precede(timers[j], timers[i]) }
  }
}

pub spec fn has_no_repeats(timers: [Timer]) -> Bool {
  every i in 0..timers.size {
    every j in 0..i { timers[j].key != timers[i].key }
  }
}

pub spec fn has_key(timers: [Timer], key: Key) -> Bool {
  any timer in timers { timer.key == key }
}
