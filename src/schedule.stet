// The pending timers of all clients, and the heap that says which falls due next. A repeating timer
// stays here until a batch counts its last occurrence, but it's out of the heap while it's waiting.
import sorted { SortedMap, is_ascending }
import ./timer {
  Deadline, Key, Line, Pending, Repeat, Timer, has_distinct_keys, is_in_firing_order, may_precede,
}

// A timer's place in the heap.
data Entry { deadline: Deadline, serial: Int, key: Key }

fn entry_of(timer: Timer) -> Entry {
  Entry { deadline: timer.deadline, serial: timer.serial, key: timer.key }
}

fn is_sooner(a: Entry, b: Entry) -> Bool {
  a.deadline < b.deadline or (a.deadline == b.deadline and a.serial < b.serial)
}

// Removing or moving a timer leaves its entry in the heap, where it's skipped when it comes first.
// The key isn't enough to tell, since it may have been set again.
fn is_live(entry: Entry, pending: SortedMap<Key, Pending>) -> Bool {
  pending.get(entry.key) is some(Pending { timer, is_waiting })
    and timer.serial == entry.serial
    and timer.deadline == entry.deadline
    and not is_waiting
}

fn repeating_in(timer: Timer) -> Int {
  if timer.repeats() { 1 } else { 0 }
}

pub type Schedule {
  pub readonly pending: SortedMap<Key, Pending> = SortedMap.new(),
  pub readonly repeating_count: Int = 0,  // how many of those timers repeat
  heap: Heap<Entry> = Heap(),
  heap_peak: Size = 0,  // the most entries that the heap has held, and so has kept room for
  next_serial: Int = 0,
}
  claim @pending.is_valid()
  claim is_heap(@heap.items(), is_sooner)
  // Every pending timer is in the heap, unless it's waiting to go on to another occurrence.
  claim every key: Key {
    if @pending.get(key) is some(Pending { timer, is_waiting }) {
      timer.key == key
        and timer.serial < @next_serial
        and (is_waiting or @heap.items().has(entry_of(timer)))
    }
  }
  claim @repeating_count == @pending.entries().sum(entry => repeating_in(entry.value.timer))

pub fn Schedule.new() -> Schedule { Schedule {} }

// ## Keeping the books

// Every timer comes in through here, whether it's new, changed or from a snapshot. It replaces any
// other with its key.
pub fn Schedule.store(edit self, take pending: Pending) {
  claim @pending.get((old pending).timer.key) == old pending
  claim every other: Key {
    other == (old pending).timer.key or @pending.get(other) == (old @pending).get(other)
  }

  if not pending.is_waiting { @heap.push(entry_of(pending.timer), is_sooner) }
  @heap_peak = max(@heap_peak, @heap.size)
  @next_serial = max(@next_serial, pending.timer.serial + 1)
  @repeating_count += repeating_in(pending.timer)
  key = pending.timer.key
  if @pending.put(key, pending) is some(replaced) {
    @repeating_count -= repeating_in(replaced.timer)
  }
}

// Every timer leaves through here. Its entry stays in the heap. This takes a Schedule's fields,
// since `pop` calls it partway through a change.
fn take_out(
  edit pending: SortedMap<Key, Pending>,
  edit repeating_count: Int,
  key: Key,
) -> Pending? {
  removed = try pending.remove(key)
  repeating_count -= repeating_in(removed.timer)
  removed
}

// What has left an old entry in the heap.
type Change = removal | move

// Clears out the heap's old entries once there are too many.
fn Schedule.tidy_heap(edit self, after: Change) {
  claim identical(@pending, old @pending)
  claim if after is :move { 8 * @heap.size <= 9 * @pending.size }

  match after {
    // A removal frees more than its entry takes, so this can wait until half of the timers have
    // gone. The heap then gives back its room too.
    :removal => if @heap_peak > 2 * @pending.size {
      @rebuild_heap()
      @heap.shrink_to_fit()
      @heap_peak = @heap.size
    }
    // A move frees nothing and memory may be short, so this leaves less to spare. The heap keeps
    // its room for the moves that follow.
    :move => if @heap.size > @pending.size + @pending.size / 8 { @rebuild_heap() }
  }
}

// Leaves one entry for each timer that may fire. Keeping the live ones wouldn't do, since a timer
// that's moved back to a deadline that it had before has several.
fn Schedule.rebuild_heap(edit self) {
  claim identical(@pending, old @pending) and @heap.size <= @pending.size

  @heap.clear()
  for entry in @pending.iter() {
    invariant @heap.size + _rest.entries().size <= @pending.size
    invariant every key: Key {
      if @pending.get(key) is some(pending) and not pending.is_waiting {
        @heap.items().has(entry_of(pending.timer))
          or any later in _rest.entries() { later.key == key and later.value == pending }
      }
    }

    if not entry.value.is_waiting { @heap.push(entry_of(entry.value.timer), is_sooner) }
  }
}

// ## Changing one timer

pub fn Schedule.add(edit self, key: Key, deadline: Deadline, payload: Str, repeat: Repeat? = none) {
  proved require not @pending.has(key)
  claim every other: Key {
    other == key or @pending.get(other) == (old @pending).get(other)
  }

  claim @pending.get(key) is some(Pending { timer, is_waiting })
    and timer.deadline == deadline
    and timer.payload == payload
    and timer.repeat?.value == repeat
    and not is_waiting
    // It goes after every timer that was set before it.
    and every other: Key {
      if (old @pending).get(other) is some(earlier) { earlier.timer.serial < timer.serial }
    }

  timer = Timer {
    key,
    deadline,
    serial: @next_serial,
    payload: Frozen.of(Text(payload)),
    repeat: repeat.map(given => Frozen.of(given)),
  }

  @store(Pending { timer })
}

// Lets a waiting timer fire again. Returns false if no timer has that key.
pub fn Schedule.resume(edit self, key: Key) -> Bool {
  claim result == (old @pending).has(key)
  claim @pending.get(key) == (old @pending).get(key)?.resumed()
  claim every other: Key {
    other == key or @pending.get(other) == (old @pending).get(other)
  }

  pending = @pending.get(key) else return false
  @store(pending.resumed())
  true
}

// Returns the timer, unless none has that key.
pub fn Schedule.remove(edit self, key: Key) -> Pending? {
  claim result == (old @pending).get(key) and not @pending.has(key)
  claim every other: Key {
    other == key or @pending.get(other) == (old @pending).get(other)
  }

  removed = try take_out(edit @pending, edit @repeating_count, key)
  @tidy_heap(after: :removal)
  removed
}

// Gives a pending timer a new deadline.
pub fn Schedule.move(edit self, key: Key, deadline: Deadline) {
  proved require @pending.has(key)
  claim @pending.get(key) == (old @pending).get(key)?.moved_to(deadline)
  claim every other: Key {
    other == key or @pending.get(other) == (old @pending).get(other)
  }

  // **No growth.** However many moves there have been, the heap is at most an eighth too large.
  claim 8 * @heap.size <= 9 * @pending.size

  pending = @pending.get(key) else panic("only a pending timer is moved")
  @store(pending.moved_to(deadline))
  @tidy_heap(after: :move)
}

// ## Firing

// Returns the deadline of the heap's first entry, before which nothing is due.
pub fn Schedule.first_deadline(self) -> Deadline? {
  // **The heap.** Its first entry is never later than the deadline of any timer that may fire.
  claim every key: Key {
    if @pending.get(key) is some(pending) and not pending.is_waiting {
      result is some(first) and first <= pending.timer.deadline
    }
  }

  @heap.peek()?.deadline
}

// What a tick at `now` puts in a batch for that key, if anything.
pub spec fn Schedule.line_at(self, key: Key, now: Int) -> Line? {
  pending = try @pending.get(key)
  if pending.is_due(now) { pending.timer.fired_at(now) } else { none }
}

// Returns a line for each timer that's due at `now`, in the order in which they fire. Those that
// have later occurrences stay, and are waiting. The others are removed.
pub fn Schedule.take_due(edit self, now: Int) -> List<Line> {
  claim every line in result { (old self).line_at(line.timer.key, now) == line }
  claim every key: Key {
    if (old self).line_at(key, now) is some(line) {
      result.has(line) and @pending.get(key) == line.rest()
    } else {
      @pending.get(key) == (old @pending).get(key)
    }
  }

  claim is_in_firing_order(result) and has_distinct_keys(result)

  var due = List<Line>()
  while @first_deadline() is some(first) and first <= now {
    invariant every line in due {
      (old self).line_at(line.timer.key, now) == line
        and @pending.get(line.timer.key) == line.rest()
        and if @pending.get(line.timer.key) is some(rest) { rest.is_waiting }
    }

    invariant every key: Key {
      @pending.get(key) == (old @pending).get(key)
        or ((old self).line_at(key, now) is some(line) and due.has(line))
    }

    // What has been taken comes before all that remains, which is why `due` is in order.
    invariant is_in_firing_order(due) and has_distinct_keys(due)
    invariant every line in due { @is_first(line.timer) }

    line = (@pop() else continue).fired_at(now)
    if line.rest() is some(rest) { @store(rest) }
    due.push(line)
  }

  @tidy_heap(after: :removal)
  due
}

// No pending timer has to fire before this one.
spec fn Schedule.is_first(self, timer: Timer) -> Bool {
  every key: Key {
    if @pending.get(key) is some(other) and not other.is_waiting { may_precede(timer, other.timer) }
  }
}

// Removes the heap's first entry, and returns its timer if that's still pending.
fn Schedule.pop(edit self) -> Timer? {
  claim if result is some(timer) {
    (old @pending).get(timer.key) == Pending { timer, is_waiting: false }
      and not @pending.has(timer.key)
      and (old self).first_deadline() == timer.deadline
      and (old self).is_first(timer)
  }

  claim every key: Key {
    result?.key == key or @pending.get(key) == (old @pending).get(key)
  }

  entry = try @heap.pop(is_sooner)
  if not is_live(entry, @pending) { return none }
  removed = try take_out(edit @pending, edit @repeating_count, entry.key)
  removed.timer
}

// ## Listing

// These are an owner's pending timers whose ids come after `after`, in order of id. The only ones
// left out are those that come after a full page.
pub spec fn Schedule.is_page(self, timers: [Timer], owner: Str, after: Str, limit: Int) -> Bool {
  timers.size <= limit
    and (every timer in timers {
      timer.key.owner == owner and timer.key.id > after and @pending.get(timer.key)?.timer == timer
    })
    and (every i in 0..timers.size {
      every j in 0..i { timers[j].key.id < timers[i].key.id }
    })
    and every key: Key {
      if key.owner == owner and key.id > after and @pending.get(key) is some(pending) {
        timers.has(pending.timer)
          or (timers.size == limit and every shown in timers { shown.key.id < key.id })
      }
    }
}

// Returns up to `limit` of an owner's timers whose ids come after `after`, in order of id.
pub fn Schedule.page(self, owner: Str, after: Str, limit: Size) -> List<Timer> {
  claim @is_page(result, owner, after, limit)

  later = @pending.iter().greater_than(Key { owner, id: after })
  spec entries = later.entries()
  proof later.is_ascending_when_valid()
  prove every i in 0..entries.size {
    every j in 0..i { entries[j].key < entries[i].key }
  }

  prove every entry in entries {
    entry.key > Key { owner, id: after }
      and @pending.get(entry.key) == entry.value
      and entry.value.timer.key == entry.key
  }

  prove every key: Key {
    if key > Key { owner, id: after } and @pending.has(key) {
      any entry in entries { entry.key == key }
    }
  }

  var timers = List<Timer>()
  for entry in later {
    invariant timers.size <= limit
      and timers.size <= entries.size
      and identical(_rest.entries(), entries[timers.size..])
    invariant every i in 0..timers.size {
      timers[i] == entries[i].value.timer and timers[i].key.owner == owner
    }

    if entry.value.timer.key.owner != owner or timers.size == limit { break }
    timers.push(entry.value.timer)
  }

  timers
}
