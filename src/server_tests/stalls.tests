// Scripted clients that read slowly or not at all, against the real main on a simulated network and
// disk.
import fake_net
import system { FakeDisk }
import test_peers { Client, Step, with_peers }
import ../main
import ../sender { timers_per_write }
import ./helpers/peers { dial, next_line }
import ./helpers/setup { environment, far, hello }

with fake_net, Env = environment(), Fs, Disk, FileInfo, FileControl = FakeDisk.new()

// Returns `count` SETs with the largest payload.
fn large_sets(count: Int, deadline: Int, id_prefix: Str = "") -> Text {
  List.filled_by(count, i => "SET {id_prefix}{i} {deadline} {"p".repeat(4_096)}\n").join("")
}

// ## Being on time

// There's a deadline in every millisecond of two ticks, so some are just before a tick and some are
// just after one.
test "no timer arrives before its deadline, or more than a tick after it" {
  first = Clock.now().ms() + 2_000
  sets = List.filled_by(200, i => "SET {i} {first + i}\n").join("")

  var delays = List<Int>()
  _ = with_peers(
    3s,
    [],
    [Client { name: "ann", steps: [dial(500), test_peers.send(0, hello("ann") + sets)] }],
    (_, received) => {
      while next_line(edit received) is some(line) {
        if line.words().list() is ["FIRED", _, deadline] {
          delays.push(Clock.now().ms() - (deadline.to_int() else panic("a bad line: {line}")))
        }
      }

      []
    },
    () => main.main(),
  )

  expect delays.size == 200

  // Besides the 100 ms between ticks, there's the time to save two of them and to send the batch.
  expect delays.all(delay => 0 <= delay <= 100 + 5)
}

test "a client that's slow to read a stream of batches can still cancel a timer in time" {
  start = Clock.now().ms()
  payload = "p".repeat(4_000)
  (first_part, last_part) = each(("", "CANCEL last\n"), ("CANCEL la", "st\n"))

  // These fall due over ten seconds, and take the client about twice that to read.
  stream = List.filled_by(500, i => "SET {i} {start + 2_000 + 20 * i} {payload}\n").join("")
  script = [
    dial(500),
    test_peers.send(0, "{hello("ann")}{stream}SET last {start + 11_000}\n{first_part}"),
    Step { after_ms: 1_000, action: :limit_reads(limit: 10_000, every: 100) },
    test_peers.send(4_000, last_part),
  ]

  var fired = List<Text>(), ok_count = 0
  outcome = with_peers(
    40s,
    [],
    [Client { name: "ann", steps: script }],
    (_, received) => {
      while next_line(edit received) is some(line) {
        if line == "OK" { ok_count += 1 }
        if line.strip_prefix("FIRED ") is some(rest) { fired.push(rest.cut(' ').0) }
      }

      []
    },
    () => main.main(),
  )

  expect outcome.unfinished_steps.is_empty()
  expect fired == List.filled_by(500, i => "{i}")
  expect ok_count == 503
}

// ## A connection that's replaced while it's stuck

// A connection that sends `sets`, stops reading at 1.5 seconds, and sends `request` at 2.5. It
// reads on once `stuck_for_ms` more have passed.
fn stuck(sets: Str, request: Str, stuck_for_ms: Int = 1_000) -> List<Step> {
  [
    dial(500),
    test_peers.send(0, hello("ann") + sets),
    Step { after_ms: 1_000, action: :limit_reads(limit: 0, every: 100) },
    test_peers.send(1_000, request),
    Step { after_ms: stuck_for_ms, action: :limit_reads(limit: 1_000_000, every: 1) },
  ]
}

// These large timers fire once such a connection has stopped reading.
fn due_while_stuck(count: Int) -> Text { large_sets(count, Clock.now().ms() + 2_000) }

// Returns the lines that are sent to an old connection that follows `script`, and to a new one that
// signs in at three seconds, and lists its timers at five.
fn replace_connection(script: List<Step>) -> (List<Text>, List<Text>) {
  fresh = [dial(3_000), test_peers.send(0, hello("ann")), test_peers.send(2_000, "LIST\n")]

  var old_lines = List<Text>(), new_lines = List<Text>()
  outcome = with_peers(
    6s,
    [],
    [Client { name: "old", steps: script }, Client { name: "new", steps: fresh }],
    (event, received) => {
      edit lines = if event.peer == "old" { old_lines } else { new_lines }
      while next_line(edit received) is some(line) { lines.push(line) }
      []
    },
    () => main.main(),
  )

  expect outcome.unfinished_steps.is_empty()
  (old_lines, new_lines)
}

fn fired_count(lines: [Text]) -> Int { lines.count(line => line.starts_with("FIRED ")) }

test "a replaced connection isn't sent the rest of its batch, so only the new one can act on it" {
  count = timers_per_write + 1
  (old_lines, new_lines) = replace_connection(stuck(due_while_stuck(count) + "SET egg {far}\n", ""))
  expect fired_count(old_lines) == timers_per_write and old_lines.last() == "BYE replaced"
  expect fired_count(new_lines) == count
}

test "a request that was waiting on a replaced connection isn't run" {
  sets = due_while_stuck(timers_per_write) + "SET egg {far}\n"

  // The second list has to wait for the first to be sent, and the CANCEL waits behind it.
  (old_lines, new_lines) = replace_connection(stuck(sets, "LIST\nLIST\nCANCEL egg\n"))
  expect fired_count(old_lines) == timers_per_write and old_lines.last() == "BYE replaced"
  expect new_lines.has("PENDING egg {far}")
}

test "a replaced connection isn't sent the rest of its list" {
  (old_lines, _) = replace_connection(stuck(large_sets(100, far), "LIST\n"))
  expect old_lines.count(line => line.starts_with("PENDING ")) == timers_per_write
  expect old_lines.last() == "BYE replaced"
}

// The server has to let go of the batch, which stops counting toward the quota at its ACK.
test "a replaced connection that's stuck in a batch is dropped" {
  // If the server had waited for it, it would get the rest of a write, and a goodbye.
  (old_lines, _) = replace_connection(stuck(due_while_stuck(100), "", stuck_for_ms: 2_000))
  expect fired_count(old_lines) < timers_per_write and old_lines.last() != "BYE replaced"
}

type Load = list | fire | bad_set | half_a_line
type Loads = List<Load> where it.size <= 4
type Pace = stalled | slow | fast

// Each of these but the last makes the server send more than a socket holds.
fn Load.text(self, index: Int) -> Text {
  match self {
    :list => "LIST\n"
    :fire => large_sets(40, 1, "{index}.")
    :bad_set => "SET\n".repeat(6_000)
    :half_a_line => "SET "
  }
}

test "whatever it's doing, a replaced connection is given only a second" (
  loads: Loads,
  pace: Pace,
) {
  sets = large_sets(40, far)
  limit = match pace {
    :stalled => 0
    :slow => 1_000
    :fast => 20_000
  }

  old_steps = [
    dial(500),
    test_peers.send(0, hello("ann") + sets),
    Step { after_ms: 200, action: :limit_reads(limit: limit, every: 100) },
    test_peers.send(0, List.filled_by(loads.size, i => loads[i].text(i)).join("")),
  ]
  new_steps = [dial(1_000), test_peers.send(0, hello("ann"))]
  outcome = with_peers(
    3s,
    [],
    [Client { name: "old", steps: old_steps }, Client { name: "new", steps: new_steps }],
    (_, received) => {
      received.clear()
      []
    },
    () => main.main(),
  )

  // Once it's cut off, the listener discards what the client had sent, and resets it 50 ms later.
  on_old = outcome.traffic.filter(event => event.connection == 0 and event.side is :server)
  expect on_old.any(
    event => event.kind is :shut_down | :closed | :reset and event.at <= 2_000 + 200
  )
}
