fn repeating(deadline: Deadline, interval: Interval, times: Times) -> Timer {
  Timer {
    key: Key { owner: "ann", id: "job" },
    deadline,
    serial: 7,
    payload: Frozen.of("x"),
    repeat: Frozen.of(Repeat { interval, times }),
  }
}

test "a tick counts the occurrences that it has reached, and the rest keep their times" {
  (now, runs) = each((1_000, 1), (1_499, 1), (1_500, 2), (2_999, 4))
  fired = repeating(1_000, 500, :exactly(5)).fired_at(now)
  expect fired.timer.deadline == 1_000 and fired.runs == runs
  timer = repeating(1_000 + runs * 500, 500, :exactly(5 - runs))
  expect fired.rest() == Pending { timer, is_waiting: true }
  expect fired.rest()?.resumed() == Pending { timer, is_waiting: false }
}

test "a late tick counts no more occurrences than there are" {
  fired = repeating(0, 1, :exactly(1_000_000_000_000)).fired_at(1_800_000_000_000)
  expect fired.runs == 1_000_000_000_000 and fired.rest() is none
}

test "forever lasts to the end of the year 9999, whatever the clock says" {
  rare = repeating(0, max_deadline, :forever)
  expect rare.fired_at(max_deadline - 1).rest()?.resumed()
    == Pending { timer: repeating(max_deadline, max_deadline, :forever) }

  fired = rare.fired_at(each(max_deadline, Int.max_value()))
  expect fired.runs == 2 and fired.rest() is none
}

expect Repeat { interval: 1, times: :exactly(2) }.fits(max_deadline - 1)
expect not Repeat { interval: 1, times: :exactly(2) }.fits(max_deadline)
expect not Repeat { interval: max_deadline, times: :exactly(Int.max_value()) }.fits(0)

test "any timer that's due fires at least once, and what's left of it isn't due" (
  deadline: Deadline,
  repeat: Repeat,
  now: Int,
) {
  fired = repeating(deadline, repeat.interval, repeat.times).fired_at(max(now, deadline))
  expect fired.runs >= 1
  if fired.rest() is some(rest) { expect rest.timer.deadline > max(now, deadline) }
}
