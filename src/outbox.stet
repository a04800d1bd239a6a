// One client's batches, each kept from the tick that made it until it's acknowledged.
import sorted { SortedMap }
import ./timer { Timer }

// The timers that one tick fired for one client. A batch never changes, so a client that's sent it
// again can tell by its number. It's Frozen so that a connection can send it without a copy.
pub data Batch { number: Int, timers: Frozen<List<Timer>> }

spec fn total_timers(batches: [Batch]) -> Int { batches.sum(batch => batch.timers.value.size) }

// The batches are oldest first, and none comes after the page already has `limit` timers.
pub spec fn is_one_page(batches: [Batch], limit: Int) -> Bool {
  every i in 0..batches.size {
    total_timers(batches[..i]) < limit and every j in 0..i { batches[j].number < batches[i].number }
  }
}

// The page was full before it got to that number.
pub spec fn ends_before(batches: [Batch], limit: Int, number: Int) -> Bool {
  total_timers(batches) >= limit and every batch in batches { batch.number < number }
}

pub type Outbox {
  pub readonly batches: SortedMap<Int, Batch> = SortedMap.new(),
  pub readonly last_number: Int = 0,
}
  claim @batches.is_valid() and @last_number >= 0
  claim every number: Int {
    if @batches.get(number) is some(batch) {
      batch.number == number and 1 <= number <= @last_number and not batch.timers.value.is_empty()
    }
  }

pub spec fn Outbox.timers(self, number: Int) -> [Timer] {
  if Int.min_value() <= number <= Int.max_value() and @batches.get(number) is some(batch) {
    batch.timers.value
  } else {
    []
  }
}

pub fn Outbox.new() -> Outbox { Outbox {} }

pub fn Outbox.add(edit self, take timers: List<Timer>) {
  proved require not timers.is_empty()
  claim @last_number == old @last_number + 1
  claim @batches.get(@last_number) is some(batch) and batch.timers.value == old timers
  claim every other: Int {
    other == @last_number or @batches.get(other) == (old @batches).get(other)
  }

  @last_number += 1
  _ = @batches.put(@last_number, Batch { number: @last_number, timers: Frozen.of(timers) })
}

// Returns the batch, unless it was removed before or never made.
pub fn Outbox.remove(edit self, number: Int) -> Batch? { @batches.remove(number) }

// Returns the batches that come after the number `after`, oldest first. It stops once they hold
// `limit` timers, but never splits a batch.
pub fn Outbox.page(self, after: Int, limit: Size) -> List<Batch> {
  claim every batch in result { batch.number > after and @batches.get(batch.number) == batch }
  claim is_one_page(result, limit)
  claim every number: Int {
    if number > after and @batches.get(number) is some(batch) {
      result.has(batch) or ends_before(result, limit, number)
    }
  }

  later = @batches.iter().greater_than(after)
  spec entries = later.entries()
  proof later.is_ascending_when_valid()
  prove every i in 0..entries.size {
    every j in 0..i { entries[j].key < entries[i].key }
  }

  prove every entry in entries {
    entry.key > after and @batches.get(entry.key) == entry.value and entry.value.number == entry.key
  }

  prove every number: Int {
    if number > after and @batches.has(number) {
      any entry in entries { entry.key == number }
    }
  }

  var page = List<Batch>(), timer_count = 0
  for entry in later {
    invariant page.size <= entries.size and identical(_rest.entries(), entries[page.size..])
    invariant every i in 0..page.size { page[i] == entries[i].value }
    invariant timer_count == total_timers(page)

    if timer_count >= limit { break }
    page.push(entry.value)
    timer_count += entry.value.timers.value.size
  }

  page
}

// ## Loading a snapshot

pub fn Outbox.restore_last_number(edit self, number: Int) {
  @last_number = max(@last_number, number)
}

// Adds a timer to the end of a batch.
pub fn Outbox.restore_timer(edit self, number: Int, timer: Timer) {
  require number >= 1
  claim @last_number == max(old @last_number, number)
  claim @batches.get(number) is some(batch)
    and batch.timers.value == (old self).timers(number) + [timer]
  claim every other: Int {
    other == number or @batches.get(other) == (old @batches).get(other)
  }

  @restore_last_number(number)
  var batch = @batches.remove(number) else Batch { number, timers: Frozen.of(List<Timer>()) }
  batch.timers.edit_value(timers => timers.push(timer))
  _ = @batches.put(number, batch)
}
