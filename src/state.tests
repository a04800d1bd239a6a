import server/state_machine { InRows }

const quota = 10

fn ann(id: Str) -> Key { Key { owner: "ann", id } }

// Returns an owner's batches, as in "1: a b; 2: c".
fn State.batches(self, owner: Str) -> Text {
  @batches_after(owner, 0, 1_000)
    .map(batch => "{batch.number}: {batch.timers.value.map(timer => timer.key.id).join(" ")}")
    .join("; ")
}

// Returns the State that a restart would load from a snapshot.
fn State.reloaded(self) -> State {
  var loaded = State()
  @each_row(row => loaded.restore(row))
  loaded
}

test "a tick makes one batch for each owner that has timers due" {
  var state = State()
  state.set(ann("c"), 20, "", quota)
  state.set(Key { owner: "bob", id: "x" }, 15, "", quota)
  state.set(ann("b"), 10, "", quota)
  state.set(ann("a"), 20, "", quota)
  state.set(ann("d"), 21, "", quota)

  expect state.tick(9).is_empty()
  expect state.tick(20) == ["ann", "bob"]
  expect state.tick(21) == ["ann"]
  expect state.batches("ann") == "1: b c a; 2: d" and state.batches("bob") == "1: x"
}

test "an id stays in use until its batch is acknowledged" {
  var state = State()
  state.set(ann("a"), 10, "", quota)
  expect state.acknowledge("ann", 1) fails :unknown
  _ = state.tick(10)
  expect state.set(ann("a"), 10, "", quota) fails :exists
  expect state.acknowledge("bob", 1) fails :unknown

  state.acknowledge("ann", 1)
  state.set(ann("a"), 20, "", quota)
  state.acknowledge("ann", 1)
  expect state.set(ann("a"), 20, "", quota) fails :exists
}

test "a snapshot keeps the order of equal deadlines, and no batch number is used again" {
  var state = State()
  state.set(ann("z"), 10, "", quota)
  state.set(ann("y"), 10, "", quota)
  state.set(ann("x"), 20, "", quota)
  state.set(ann("c"), 30, "", quota)
  state.set(ann("b"), 30, "", quota)
  _ = state.tick(10)
  _ = state.tick(20)
  state.acknowledge("ann", 2)

  state = state.reloaded()
  state.set(ann("a"), 30, "", quota)
  _ = state.tick(30)
  expect state.batches("ann") == "1: z y; 3: c b a"
}
