expect parse_hello("HELLO secret") == "secret"
expect parse_hello("HELLO") is none

expect parse_request("SET tea 5  two  words ") == :change(:set("tea", 5, " two  words "))
expect parse_request("SET tea 0") == :change(:set("tea", 0, ""))
expect parse_request("LIST") == :list
expect parse_request("LIST all") == :invalid
expect parse_request("ACK 7") == :change(:acknowledge(7))
expect parse_request("ACK -7") == :invalid
expect parse_request("CANCEL tea") == :change(:cancel("tea"))
expect parse_request("CANCEL tea egg") == :invalid
expect parse_request("set tea 5") is none
expect parse_request("") is none

test "the largest SET fits in a line" {
  line = "SET {"i".repeat(64)} 253402300799999 {"p".repeat(4_096)}"
  expect line.size <= max_line_size and parse_request(line) is some(:change(_))
}

test "a SET with a bad part is invalid" {
  line = each(
    "SET",
    "SET tea",
    "SET  5",
    "SET thé 5",
    "SET {"i".repeat(65)} 5",
    "SET tea -1",
    "SET tea +1",
    "SET tea 253402300800000",
    "SET tea 99999999999999999999",
    "SET tea 5 a\rb",
    "SET tea 5 {"p".repeat(4_097)}",
  )
  expect parse_request(line) == :invalid
}

expect parse_request(concat(["SET tea 5 ", [0xff]])) == :invalid

test "a timer is sent back just as it was set" (id: Id, deadline: Deadline, payload: Payload) {
  fields = if payload.is_empty() { "{id} {deadline}" } else { "{id} {deadline} {payload}" }
  expect parse_request("SET {fields}") == :change(:set(id, deadline, payload))

  set = Timer {
    key: timer.Key { owner: "ann", id },
    deadline,
    serial: 7,
    payload: Frozen.of(Text(payload)),
  }

  expect fired_line(set) == "FIRED {fields}\n" and pending_line(set) == "PENDING {fields}\n"
}

test "no line makes the parser panic" (verb: Bool, rest: List<u8>) {
  _ = parse_request(concat([if verb { "SET " } else { "" }, rest]))
}
