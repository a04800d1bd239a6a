// The pending timers of all clients.
import sorted { SortedMap }
import ./timer { Deadline, Key, Timer }

pub type Schedule {
  pub readonly pending: SortedMap<Key, Timer> = SortedMap.new(),
  next_serial: Int = 0,
}

pub fn Schedule.new() -> Schedule { Schedule {} }

// Returns false if a pending timer already has that key.
pub fn Schedule.add(edit self, key: Key, deadline: Deadline, payload: Str) -> Bool {
  if @pending.has(key) { return false }
  @restore(Timer { key, deadline, serial: @next_serial, payload })
  true
}

// Adds a timer that already has its serial, as one from a snapshot does.
pub fn Schedule.restore(edit self, timer: Timer) {
  _ = @pending.put(timer.key, timer)
  @next_serial = max(@next_serial, timer.serial + 1)
}

// Returns up to `limit` of an owner's timers whose ids come after `after`, in order of id.
pub fn Schedule.page(self, owner: Str, after: Str, limit: Size) -> List<Timer> {
  var timers = List<Timer>()
  for entry in @pending.iter().greater_than(Key { owner, id: after }) {
    if entry.value.key.owner != owner or timers.size == limit { break }
    timers.push(entry.value)
  }

  timers
}
