fn key(id: Str) -> Key { Key { owner: "ann", id } }

fn schedule_of(timers: [(Str, Deadline)]) -> Schedule {
  var schedule = Schedule()
  for (id, deadline) in timers { schedule.add(key(id), deadline, "") }
  schedule
}

fn Schedule.due_ids(edit self, now: Int) -> Text {
  @take_due(now).map(line => line.timer.key.id).join(" ")
}

test "timers come out by deadline, and then in the order in which they were set" {
  var schedule = schedule_of([("e", 30), ("z", 20), ("b", 10), ("a", 20), ("m", 20)])
  expect schedule.first_deadline() == 10
  expect schedule.due_ids(9) == ""
  expect schedule.due_ids(20) == "b z a m"
  expect schedule.due_ids(20) == ""
  expect schedule.first_deadline() == 30
}

test "a key that's removed and set again has only its new deadline and its new place" {
  var schedule = schedule_of([("a", 10), ("b", 20), ("c", 20), ("d", 20), ("e", 20)])
  expect schedule.remove(key("a")) is not none
  schedule.add(key("a"), 30, "")
  expect schedule.remove(key("b")) is not none
  schedule.add(key("b"), 20, "")
  expect schedule.remove(key("d")) is not none and schedule.remove(key("d")) is none
  expect schedule.due_ids(29) == "c e b"
  expect schedule.due_ids(30) == "a"
}

test "removed timers don't pile up in the heap" {
  var schedule = schedule_of([("kept", 10)])
  for _ in 0..100 {
    schedule.add(key("retry"), 20, "")
    expect schedule.remove(key("retry")) is not none
    expect schedule.heap.size <= 2
  }

  expect schedule.due_ids(20) == "kept"
}

test "the heap keeps no entries or room for timers that have gone" {
  (removed, fired) = each((99, 0), (0, 99), (49, 50))
  var schedule = schedule_of([("kept", 30)])
  for i in 0..removed + fired {
    schedule.add(key("{i}"), if i < removed { 20 } else { 10 }, "")
  }

  for i in 0..removed { expect schedule.remove(key("{i}")) is not none }
  expect schedule.take_due(10).size == fired
  expect schedule.heap.size <= 2 and schedule.heap_peak <= 2
  expect schedule.due_ids(30) == "kept"
}

test "a waiting timer is out of the heap, and comes back in the place where it was added" {
  var schedule = schedule_of([("a", 20)])
  schedule.add(key("r"), 10, "", Repeat { interval: 10, times: :exactly(2) })
  schedule.add(key("b"), 20, "")
  expect schedule.due_ids(10) == "r"
  expect schedule.first_deadline() == 20 and schedule.pending.has(key("r"))

  expect schedule.resume(key("r"))
  expect schedule.due_ids(20) == "a r b"
  expect not schedule.resume(key("r"))
}

test "a moved timer comes out once, at its new deadline, in the place where it was added" {
  var schedule = schedule_of([("a", 50), ("b", 20), ("c", 5), ("d", 20)])

  // With many others, the old entries are still in the heap.
  for i in 0..each(0, 100) { schedule.add(key("{i}"), 99, "") }
  for (id, deadline) in [("c", 20), ("a", 20), ("d", 30), ("d", 20), ("d", 20)] {
    schedule.move(key(id), Deadline(deadline))
  }

  expect schedule.due_ids(19) == ""
  expect schedule.due_ids(20) == "a b c d"
  expect schedule.due_ids(50) == ""
}

test "a timer that keeps being moved doesn't pile up in the heap, even if its deadlines recur" {
  var schedule = schedule_of([("dog", 10)])
  for i in 1..80 { schedule.add(key("{i}"), 9_999, "") }
  distinct = each(1, 2, 1_000)
  for i in 0..1_000 {
    schedule.move(key("dog"), 10 + i % distinct)
    expect schedule.heap.size <= 90
  }

  for i in 1..80 { expect schedule.remove(key("{i}")) is not none }
  expect schedule.heap.size <= 2
  expect schedule.due_ids(9_999) == "dog"
}

test "a waiting timer that's moved stays out of the heap until it's resumed" {
  var schedule = Schedule()
  schedule.add(key("r"), 10, "", Repeat { interval: 10, times: :forever })
  expect schedule.due_ids(10) == "r"
  schedule.move(key("r"), 3)
  expect schedule.first_deadline() is none

  expect schedule.resume(key("r"))
  expect schedule.due_ids(3) == "r"
}
