expect parse_hello("HELLO secret") == "secret"
expect parse_hello("HELLO") is none

expect parse_request("SET tea 5  two  words ") == :change(:set("tea", 5, " two  words "))
expect parse_request("SET tea 0") == :change(:set("tea", 0, ""))
expect parse_request("LIST") == :list
expect parse_request("LIST all") == :invalid
expect parse_request("ACK 7") == :change(:acknowledge(7))
expect parse_request("ACK -7") == :invalid
expect parse_request("CANCEL tea") == :change(:cancel("tea"))
expect parse_request("CANCEL tea egg") == :invalid
expect parse_request("set tea 5") is none
expect parse_request("") is none

test "the largest SET fits in a line" {
  line = "SET {"i".repeat(64)} 253402300799999 {"p".repeat(4_096)}"
  expect line.size <= max_line_size and parse_request(line) is some(:change(_))
}

test "a SET with a bad part is invalid" {
  line = each(
    "SET",
    "SET tea",
    "SET  5",
    "SET thé 5",
    "SET {"i".repeat(65)} 5",
    "SET tea -1",
    "SET tea +1",
    "SET tea 253402300800000",
    "SET tea 99999999999999999999",
    "SET tea 5 a\rb",
    "SET tea 5 {"p".repeat(4_097)}",
  )
  expect parse_request(line) == :invalid
}

expect parse_request(concat(["SET tea 5 ", [0xff]])) == :invalid

test "a timer is sent back just as it was set" (id: Id, deadline: Deadline, payload: Payload) {
  fields = if payload.is_empty() { "{id} {deadline}" } else { "{id} {deadline} {payload}" }
  expect parse_request("SET {fields}") == :change(:set(id, deadline, payload))

  set = Timer {
    key: timer.Key { owner: "ann", id },
    deadline,
    serial: 7,
    payload: Frozen.of(Text(payload)),
  }

  expect line_in_batch(set.fired_at(deadline)) == "FIRED {fields}\n"
    and line_in_list(set) == "PENDING {fields}\n"
}

test "the largest REPEAT fits in a line" {
  numbers = each("253402300799999 253402300799999 forever", "100000000000000 1 153402300800000")
  line = "REPEAT {"i".repeat(64)} {numbers} {"p".repeat(4_096)}"
  expect line.size <= max_line_size and parse_request(line) is some(:change(_))
}

test "a REPEAT with a bad part is invalid" {
  line = each(
    "REPEAT",
    "REPEAT x 0",
    "REPEAT x 0 1000",
    "REPEAT x 0 1000 ",
    "REPEAT  0 1 1",
    "REPEAT {"i".repeat(65)} 0 1 1",
    "REPEAT x -1 1 1",
    "REPEAT x 253402300800000 1 1",
    "REPEAT x 0 0 1",
    "REPEAT x 0 -1 1",
    "REPEAT x 0 1.5 1",
    "REPEAT x 0 253402300800000 1",
    "REPEAT x 0 1 0",
    "REPEAT x 0 1 +1",
    "REPEAT x 0 1000 always",
    "REPEAT x 0 1000 FOREVER",
    "REPEAT x 253402300799999 1 2",
    "REPEAT x 0 1 253402300800001",
    "REPEAT x 0 253402300799999 9223372036854775807",
    "REPEAT x 0 1 99999999999999999999",
    "REPEAT x 0 1 1 a\rb",
    "REPEAT x 0 1 1 {"p".repeat(4_097)}",
  )
  expect parse_request(line) == :invalid
}

test "a repeating timer is sent back just as it was set" (
  id: Id,
  deadline: Deadline,
  repeat: Repeat,
  payload: Payload,
) {
  times = if repeat.times is :exactly(count) { "{count}" } else { "forever" }
  ending = if payload.is_empty() { "" } else { " {payload}" }
  fields = "{id} {deadline} {repeat.interval} {times}{ending}"
  is_too_late = repeat.times is :exactly(count)
    and i128(count - 1) * i128(repeat.interval) + i128(deadline) > 253_402_300_799_999
  if is_too_late {
    expect parse_request("REPEAT {fields}") == :invalid
    return
  }

  expect parse_request("REPEAT {fields}") == :change(:repeat(id, deadline, repeat, payload))

  set = Timer {
    key: timer.Key { owner: "ann", id },
    deadline,
    serial: 7,
    payload: Frozen.of(Text(payload)),
    repeat: Frozen.of(repeat),
  }

  expect line_in_list(set) == "REPEATING {fields}\n"
  expect line_in_batch(set.fired_at(deadline)) == "DUE {id} {deadline} 1{ending}\n"
}

test "a MOVE takes any id and deadline that a SET does" (id: Id, deadline: Deadline) {
  expect parse_request("MOVE {id} {deadline}") == :change(:move(id, deadline))
}

test "a MOVE with a bad part, or with anything after its deadline, is invalid" {
  line = each(
    "MOVE",
    "MOVE tea",
    "MOVE tea ",
    "MOVE  5",
    "MOVE thé 5",
    "MOVE {"i".repeat(65)} 5",
    "MOVE tea -1",
    "MOVE tea +1",
    "MOVE tea 253402300800000",
    "MOVE tea 99999999999999999999",
    "MOVE tea 5 ",
    "MOVE tea 5 x",
  )
  expect parse_request(line) == :invalid
}

test "no line makes the parser panic" (rest: List<u8>) {
  _ = parse_request(concat([each("", "SET ", "REPEAT ", "REPEAT x 0 ", "MOVE "), rest]))
}
