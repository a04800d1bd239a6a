// One client's batches, each kept from the tick that made it until it's acknowledged.
import sorted { SortedMap }
import ./timer { Line }

// The timers that one tick fired for one client. A batch never changes, so a client that's sent it
// again can tell by its number. It's Frozen so that a connection can send it without a copy.
pub data Batch { number: Int, lines: Frozen<List<Line>> }

spec fn total_lines(batches: [Batch]) -> Int { batches.sum(batch => batch.lines.value.size) }

// The batches are oldest first, and none comes after the page already has `limit` lines.
pub spec fn is_one_page(batches: [Batch], limit: Int) -> Bool {
  every i in 0..batches.size {
    total_lines(batches[..i]) < limit and every j in 0..i { batches[j].number < batches[i].number }
  }
}

// The page was full before it got to that number.
pub spec fn ends_before(batches: [Batch], limit: Int, number: Int) -> Bool {
  total_lines(batches) >= limit and every batch in batches { batch.number < number }
}

pub type Outbox {
  pub readonly batches: SortedMap<Int, Batch> = SortedMap.new(),
  pub readonly last_number: Int = 0,
}
  claim @batches.is_valid() and @last_number >= 0
  claim every number: Int {
    if @batches.get(number) is some(batch) {
      batch.number == number and 1 <= number <= @last_number and not batch.lines.value.is_empty()
    }
  }

pub spec fn Outbox.lines(self, number: Int) -> [Line] {
  if Int.min_value() <= number <= Int.max_value() and @batches.get(number) is some(batch) {
    batch.lines.value
  } else {
    []
  }
}

pub fn Outbox.new() -> Outbox { Outbox {} }

pub fn Outbox.add(edit self, take lines: List<Line>) {
  proved require not lines.is_empty()
  claim @last_number == old @last_number + 1
  claim @batches.get(@last_number) is some(batch) and batch.lines.value == old lines
  claim every other: Int {
    other == @last_number or @batches.get(other) == (old @batches).get(other)
  }

  @last_number += 1
  _ = @batches.put(@last_number, Batch { number: @last_number, lines: Frozen.of(lines) })
}

// Returns the batch, unless it was removed before or never made.
pub fn Outbox.remove(edit self, number: Int) -> Batch? { @batches.remove(number) }

// Returns the batches that come after the number `after`, oldest first. It stops once they hold
// `limit` lines, but never splits a batch.
pub fn Outbox.page(self, after: Int, limit: Size) -> List<Batch> {
  claim every batch in result { batch.number > after and @batches.get(batch.number) == batch }
  claim is_one_page(result, limit)
  claim every number: Int {
    if number > after and @batches.get(number) is some(batch) {
      result.has(batch) or ends_before(result, limit, number)
    }
  }

  later = @batches.iter().greater_than(after)
  spec entries = later.entries()
  proof later.is_ascending_when_valid()
  prove every i in 0..entries.size {
    every j in 0..i { entries[j].key < entries[i].key }
  }

  prove every entry in entries {
    entry.key > after and @batches.get(entry.key) == entry.value and entry.value.number == entry.key
  }

  prove every number: Int {
    if number > after and @batches.has(number) {
      any entry in entries { entry.key == number }
    }
  }

  var page = List<Batch>(), line_count = 0
  for entry in later {
    invariant page.size <= entries.size and identical(_rest.entries(), entries[page.size..])
    invariant every i in 0..page.size { page[i] == entries[i].value }
    invariant line_count == total_lines(page)

    if line_count >= limit { break }
    page.push(entry.value)
    line_count += entry.value.lines.value.size
  }

  page
}

// ## Loading a snapshot

pub fn Outbox.restore_last_number(edit self, number: Int) {
  @last_number = max(@last_number, number)
}

// Adds a line to the end of a batch.
pub fn Outbox.restore_line(edit self, number: Int, take line: Line) {
  require number >= 1
  claim @last_number == max(old @last_number, number)
  claim @batches.get(number) is some(batch)
    and batch.lines.value == (old self).lines(number) + [old line]
  claim every other: Int {
    other == number or @batches.get(other) == (old @batches).get(other)
  }

  @restore_last_number(number)
  var lines = match take @batches.remove(number) {
    some(batch) => batch.lines.into_owned()
    none => List<Line>()
  }

  lines.push(line)
  _ = @batches.put(number, Batch { number, lines: Frozen.of(lines) })
}
