// The lines that clients send and are sent. README.md describes them.
import ./outbox { Batch }
import ./state { Refusal }
import ./timer { Count, Deadline, Id, Interval, Line, Payload, Repeat, Timer, Times }

// This leaves room for the verb, the numbers and the spaces.
pub const max_line_size = timer.max_id_size + timer.max_payload_size + 64

pub type Change =
  | set(id: Id, deadline: Deadline, payload: Payload)
  | repeat(id: Id, deadline: Deadline, repeat: Repeat, payload: Payload)
  | move(id: Id, deadline: Deadline)
  | cancel(id: Id)
  | acknowledge(number: Int)

pub type Request =
  | change(Change)
  | list
  | invalid  // It has a request's verb, but the rest is wrong.

// A request's last line.
pub type Reply =
  | ok
  | invalid  // An argument is wrong, so the request never got to the rules.
  | refused(Refusal)
  | unavailable
  | uncertain

pub fn Reply.line(self) -> Text {
  match self {
    :ok => "OK\n"
    :invalid => "ERR invalid\n"
    :refused(reason) => "ERR {reason.name}\n"
    :unavailable => "ERR unavailable\n"
    :uncertain => "ERR uncertain\n"
  }
}

// Why the server is closing a connection.
pub type Goodbye = denied | syntax | too_long | idle | replaced | unavailable | shutdown

pub fn Goodbye.line(self) -> Text { "BYE {@name}\n" }

// Returns the token in a connection's first line.
pub fn parse_hello(line: [u8]) -> Text? { try (try line.utf8()).strip_prefix("HELLO ") }

// Returns none if the line doesn't begin with a request's verb.
pub fn parse_request(line: [u8]) -> Request? {
  (verb, arguments) = line.cut(' ')
  change = match verb {
    "SET" => parse_set(arguments else [])
    "REPEAT" => parse_repeat(arguments else [])
    "MOVE" => parse_move(arguments else [])
    "CANCEL" => parse_cancel(arguments else [])
    "ACK" => parse_acknowledge(arguments else [])
    "LIST" => return if arguments is none { Request.list } else { Request.invalid }
    else => return none
  }

  if change is some(valid) { Request.change(valid) } else { Request.invalid }
}

fn parse_set(arguments: [u8]) -> Change? {
  (id, rest) = (try arguments.utf8()).cut(' ')
  (deadline, payload) = (try rest).cut(' ')
  :set(
    try Id.of(id),
    try Deadline.of(try deadline.parse_digits(10)),
    try Payload.of(payload else ""),
  )
}

fn parse_repeat(arguments: [u8]) -> Change? {
  (id, after_id) = (try arguments.utf8()).cut(' ')
  (first, after_first) = (try after_id).cut(' ')
  (interval, after_interval) = (try after_first).cut(' ')
  (times, payload) = (try after_interval).cut(' ')
  deadline = try Deadline.of(try first.parse_digits(10))
  repeat = Repeat {
    interval: try Interval.of(try interval.parse_digits(10)),
    times: try parse_times(times),
  }

  if not repeat.fits(deadline) { return none }
  :repeat(try Id.of(id), deadline, repeat, try Payload.of(payload else ""))
}

fn parse_times(word: Str) -> Times? {
  if word == "forever" { return :forever }
  :exactly(try Count.of(try word.parse_digits(10)))
}

fn parse_move(arguments: [u8]) -> Change? {
  (id, deadline) = (try arguments.utf8()).cut(' ')
  :move(try Id.of(id), try Deadline.of(try (try deadline).parse_digits(10)))
}

fn parse_cancel(arguments: [u8]) -> Change? { :cancel(try Id.of(try arguments.utf8())) }

fn parse_acknowledge(arguments: [u8]) -> Change? {
  :acknowledge(try Int.of(try arguments.parse_digits(10)))
}

pub fn batch_heading(batch: Batch) -> Text { "BATCH {batch.number} {batch.lines.value.size}\n" }

// Returns a FIRED or a DUE line.
pub fn line_in_batch(line: Line) -> Text {
  if not line.timer.repeats() { return line_for("FIRED", line.timer, "") }
  line_for("DUE", line.timer, " {line.runs}")
}

// Returns a PENDING or a REPEATING line.
pub fn line_in_list(timer: Timer) -> Text {
  repeat = timer.repeat else return line_for("PENDING", timer, "")
  left = if repeat.times is :exactly(count) { "{count}" } else { "forever" }
  line_for("REPEATING", timer, " {repeat.interval} {left}")
}

// Each word in `details` has a space before it.
fn line_for(verb: Str, timer: Timer, details: Str) -> Text {
  if timer.payload.is_empty() { return "{verb} {timer.key.id} {timer.deadline}{details}\n" }
  "{verb} {timer.key.id} {timer.deadline}{details} {timer.payload}\n"
}
