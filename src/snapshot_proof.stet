// Proves that loading a snapshot gives back the State that was saved. The server runs none of this.
part of state

// ## What one row says

spec fn Row.pending_after(self, before: Pending?, key: Key) -> Pending? {
  match self {
    :pending(saved) if saved.key == key => Pending { timer: saved.timer() }
    :waiting(_, saved) if saved.key == key => saved.line().rest()
    :moved(_, saved, next) if saved.key == key => saved.line().rest()?.moved_to(next)
    else => before
  }
}

spec fn Row.last_number_after(self, before: Int, owner: Str) -> Int {
  match self {
    :last_batch(name, number) if name == owner => max(before, number)
    :fired(number, saved) | :waiting(number, saved) | :moved(number, saved, _)
      if saved.key.owner == owner => max(before, number)
    else => before
  }
}

spec fn Row.lines_for(self, owner: Str, number: Int) -> [Line] {
  match self {
    :fired(batch, saved) | :waiting(batch, saved) | :moved(batch, saved, _)
      if batch == number and saved.key.owner == owner => [saved.line()]
    else => []
  }
}

// ## What a series of rows says

spec fn pending_in(rows: [Row], key: Key) -> Pending? {
  last = try rows.last()
  last.pending_after(pending_in(rows[..rows.size - 1], key), key)
}

spec fn last_number_in(rows: [Row], owner: Str) -> Int {
  last = rows.last() else return 0
  last.last_number_after(last_number_in(rows[..rows.size - 1], owner), owner)
}

spec fn fired_in(rows: [Row], owner: Str, number: Int) -> [Line] {
  last = rows.last() else return []
  fired_in(rows[..rows.size - 1], owner, number) + last.lines_for(owner, number)
}

spec fn State.is_described_by(self, rows: [Row]) -> Bool {
  (every key: Key { pending_in(rows, key) == @pending(key) })
    and every owner: Text { @has_outbox_in(rows, owner) }
}

spec fn State.has_outbox_in(self, rows: [Row], owner: Str) -> Bool {
  last_number_in(rows, owner) == @last_number(owner) and every number: Int {
    fired_in(rows, owner, number) == @outboxes.lines(owner, number)
  }
}

// ## A snapshot that's partly saved

spec fn has_nothing_for(rows: [Row], owner: Str) -> Bool {
  last_number_in(rows, owner) == 0
    and every number: Int { fired_in(rows, owner, number).is_empty() }
}

// The rows have every pending timer, but for those that are waiting and whose lines aren't saved
// yet.
spec fn State.has_pending_in(self, rows: [Row]) -> Bool {
  (every key: Key {
    pending_in(rows, key) == @pending(key)
      or (pending_in(rows, key) is none and @outboxes.has_fired(key))
  })
    and every owner: Text {
      every number: Int {
        every line in fired_in(rows, owner, number) {
          pending_in(rows, line.timer.key) == @pending(line.timer.key)
        }
      }
    }
}

// They say the same of every outbox but this owner's.
spec fn differ_only_for(before: [Row], after: [Row], owner: Str) -> Bool {
  every name: Text {
    name == owner
      or (last_number_in(after, name) == last_number_in(before, name) and every number: Int {
        fired_in(after, name, number) == fired_in(before, name, number)
      })
  }
}

// The only difference in the outboxes is that these lines have been added to that batch.
spec fn has_gained(before: [Row], after: [Row], owner: Str, number: Int, lines: [Line]) -> Bool {
  differ_only_for(before, after, owner)
    and last_number_in(after, owner) == last_number_in(before, owner)
    and fired_in(after, owner, number) == fired_in(before, owner, number) + lines
    and every other: Int {
      other == number or fired_in(after, owner, other) == fired_in(before, owner, other)
    }
}

// ## The round trip

spec fn State.holds_the_same_as(self, original: State) -> Bool {
  (every key: Key {
    @pending(key) == original.pending(key) and @holds(key) == original.holds(key)
  })
    and every owner: Text {
      @last_number(owner) == original.last_number(owner)
        and @timer_count(owner) == original.timer_count(owner)
        and every number: Int { @batch(owner, number) == original.batch(owner, number) }
    }
}

// Loads a snapshot's rows as a restart does. `save_rows` claims that its rows describe its State.
pub fn reload(rows: [Row]) -> State {
  // **Restarts.** Every timer, batch and number comes back as it was, and nothing else does.
  claim every original: State {
    if original.is_described_by(rows) { result.holds_the_same_as(original) }
  }

  var state = State()
  for at, row in rows {
    invariant state.is_described_by(rows[..at])

    state.restore(row)
  }

  prove every original: State {
    if original.is_described_by(rows) { state.holds_the_same_as(original) }
  } by {
    rows_describe_one_state(rows, state, original)
  }

  state
}

proof fn rows_describe_one_state(rows: [Row], a: State, b: State) {
  require a.is_described_by(rows) and b.is_described_by(rows)
  claim a.holds_the_same_as(b)

  prove every key: Key { a.holds(key) == b.holds(key) }
  prove every key: Key { a.ids_in_use.has(key) == b.ids_in_use.has(key) }
  prove every owner: Text { a.timer_count(owner) == b.timer_count(owner) } by {
    same_keys_give_same_count(a.ids_in_use, b.ids_in_use, owner)
  }
}
