// The pending timers of all clients, and the heap that says which falls due next.
import sorted { SortedMap }
import ./timer { Deadline, Key, Timer }

// A timer's place in the heap.
data Entry { deadline: Deadline, serial: Int, key: Key }

fn entry_of(timer: Timer) -> Entry {
  Entry { deadline: timer.deadline, serial: timer.serial, key: timer.key }
}

fn is_sooner(a: Entry, b: Entry) -> Bool {
  a.deadline < b.deadline or (a.deadline == b.deadline and a.serial < b.serial)
}

// Removing a timer leaves its entry in the heap, where it's skipped when it comes first. The key
// isn't enough to tell, since it may have been set again.
fn is_live(entry: Entry, pending: SortedMap<Key, Timer>) -> Bool {
  pending.get(entry.key) is some(timer)
    and timer.serial == entry.serial
    and timer.deadline == entry.deadline
}

pub type Schedule {
  pub readonly pending: SortedMap<Key, Timer> = SortedMap.new(),
  heap: Heap<Entry> = Heap(),
  next_serial: Int = 0,
}

pub fn Schedule.new() -> Schedule { Schedule {} }

// Returns false if a pending timer already has that key.
pub fn Schedule.add(edit self, key: Key, deadline: Deadline, payload: Str) -> Bool {
  if @pending.has(key) { return false }
  @restore(Timer { key, deadline, serial: @next_serial, payload })
  true
}

// Adds a timer that already has its serial, as one from a snapshot does.
pub fn Schedule.restore(edit self, timer: Timer) {
  _ = @pending.put(timer.key, timer)
  @heap.push(entry_of(timer), is_sooner)
  @next_serial = max(@next_serial, timer.serial + 1)
}

// Returns false if no pending timer has that key.
pub fn Schedule.remove(edit self, key: Key) -> Bool {
  if @pending.remove(key) is none { return false }

  // Without this, a client that keeps setting and cancelling distant timers would fill the memory.
  if @heap.size > 2 * @pending.size { @heap.retain(entry => is_live(entry, @pending), is_sooner) }
  true
}

// Returns the deadline of the heap's first entry, before which nothing is due.
pub fn Schedule.first_deadline(self) -> Deadline? { @heap.peek()?.deadline }

// Removes the timers that are due at `now`, and returns them in the order in which they fire.
pub fn Schedule.take_due(edit self, now: Int) -> List<Timer> {
  var due = List<Timer>()
  while @heap.peek() is some(first) and first.deadline <= now {
    entry = @heap.pop(is_sooner) else panic("the heap has a first entry")
    if is_live(entry, @pending) {
      due.push(@pending.remove(entry.key) else panic("a live entry has a timer"))
    }
  }

  due
}

// Returns up to `limit` of an owner's timers whose ids come after `after`, in order of id.
pub fn Schedule.page(self, owner: Str, after: Str, limit: Size) -> List<Timer> {
  var timers = List<Timer>()
  for entry in @pending.iter().greater_than(Key { owner, id: after }) {
    if entry.value.key.owner != owner or timers.size == limit { break }
    timers.push(entry.value)
  }

  timers
}
