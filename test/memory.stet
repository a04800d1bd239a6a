// Fills the built server's memory with timers, and checks that only SET and REPEAT are then
// refused, and that MOVEs don't fill it. A simulated server has no memory limit, so the other tests
// can't.
//
// This starts in an empty folder, with the program's path in PROGRAM and a free port in PORT.
import exec
import net
import settings
import tasks
import server/listener { Connection }

const token: Literal = "0123456789abcdef"
const all_names: List<Text> = ["a", "b", "c", "d", "e", "f"]
const far = 4_000_000_000_000
const group_size = 100

fn read_line(edit client: Connection) -> Text { client.read_line(8_192).utf8_lossy() }

fn expect_lines(edit client: Connection, lines: [Str]) {
  for expected in lines {
    line = read_line(edit client)
    if line != expected { panic("expected {expected}, got {line}") }
  }
}

// Starts the server with that much memory, runs `stage`, and then stops the server.
fn run_stage<E>(folder: Str, memory: Setting, tick: Str, stage: fn() fails E) {
  program = Env.get("PROGRAM") else panic("PROGRAM isn't set")
  command =
    exec.any_program(program, ["--listen", "127.0.0.1:{port()}", "--data", folder, "--tick", tick])
  start = exec.Start {
    output: :pipe,
    error: :inherit,
    settings: [
      exec.EnvVar {
        name: "TOKENS",
        value: "a:a{token},b:b{token},c:c{token},d:d{token},e:e{token},f:f{token}",
      },
      exec.EnvVar { name: "STET_MEMORY", value: memory },
    ],
  }

  :started(server) = exec.start(command, start) else panic("the server didn't start")
  if Exec.stream(server, :output)?.next() is none { panic("the server didn't start") }
  stage()
  if exec.stop(server, :term, 60s) is not :exited(0) { panic("the server didn't stop cleanly") }
}

fn port() -> net.Port { settings.port("PORT") else panic("PORT isn't set") }

fn as_client<R: Owned>(name: Str, talk: fn(edit Connection) -> R fails listener.EndReason) -> R {
  socket = net.connect("127.0.0.1", port())
  var client = listener.wrap_outgoing(socket.id(), 1m)
  client.send("HELLO {name}{token}\n")
  expect_lines(edit client, ["OK"])
  talk(edit client)
}

// Sets timers until one is refused, and returns the ids of those that were set, in order.
fn fill_memory(edit client: Connection, verb: Str, arguments: Str) -> List<Text> {
  var set = List<Text>()
  for first in 0..100_000 by group_size {
    ids = List.filled_by(group_size, i => (first + i).zero_pad(64))
    client.send(ids.map(id => "{verb} {id} {arguments}\n").join(""))
    for id in ids {
      match read_line(edit client) {
        "OK" => set.push(id)
        "ERR unavailable" => {}
        else => panic("a {verb} got the wrong reply")
      }
    }

    if set.size < first + group_size { return set }
  }

  panic("the memory never filled")
}

fn only_new_timers_are_refused() {
  run_stage("refusals", "64M", "24h", () => as_client("a", client => {
    client.send("SET tea 1\nSET egg {far}\n")
    expect_lines(edit client, ["OK", "OK"])
    _ = fill_memory(edit client, "SET", "{far} {"p".repeat(1_000)}")
  }))

  // A server that has just filled up gets some room back as it frees its buffers. With a slightly
  // lower limit, it's short of memory throughout.
  run_stage("refusals", "60M", "100ms", () => as_client("a", client => {
    expect_lines(edit client, ["BATCH 1 1", "FIRED tea 1"])
    client.send("SET more {far}\nACK 1\nCANCEL egg\nSET more {far}\nREPEAT more {far} 1 1\n")
    expect_lines(edit client, ["ERR unavailable", "OK", "OK", "ERR unavailable", "ERR unavailable"])
  }))
}

// The clients fill the memory together, then all list their timers, and then all take their
// batches.
fn every_timer_is_listed_and_sent(names: [Text], payload_size: Size) {
  folder = "{names.size}-{payload_size}"
  payload = "p".repeat(payload_size)
  var ids = List<List<Text>>()
  run_stage(folder, "32M", "24h", () => {
    ids = tasks.map(
      names,
      name => as_client(name, client => fill_memory(edit client, "SET", "1 {payload}")),
    )
  })

  run_stage(folder, "30M", "24h", () => {
    _ = tasks.map_index(names.size, i => as_client(names[i], client => {
      client.send("LIST\n")
      for id in ids[i] { expect_lines(edit client, ["PENDING {id} 1 {payload}"]) }
      expect_lines(edit client, ["OK"])
    }))
  })

  run_stage(folder, "30M", "100ms", () => {
    _ = tasks.map_index(names.size, i => as_client(names[i], client => {
      expect_lines(edit client, ["BATCH 1 {ids[i].size}"])
      for id in ids[i] { expect_lines(edit client, ["FIRED {id} 1 {payload}"]) }
      client.send("ACK 1\n")
      expect_lines(edit client, ["OK"])
    }))
  })
}

fn expect_all_due(edit client: Connection, number: Int, ids: [Text], payload: Str) {
  expect_lines(edit client, ["BATCH {number} {ids.size}"])
  for id in ids {
    line = read_line(edit client)
    if not line.starts_with("DUE {id} ") or not line.ends_with(" {payload}") {
      panic("expected {id} to be due, got {line.first_bytes(90)}")
    }
  }
}

// The memory is filled with timers that haven't fired, which is when they're smallest. They're then
// all due on every tick, and are all waiting when the server is restarted.
fn timers_go_on_repeating(payload_size: Size) {
  folder = "repeating-{payload_size}"
  payload = "p".repeat(payload_size)
  var ids = List<Text>()
  run_stage(folder, "32M", "24h", () => as_client("a", client => {
    client.send("SET egg {far}\n")
    expect_lines(edit client, ["OK"])
    ids = fill_memory(edit client, "REPEAT", "1 1 forever {payload}")
  }))

  run_stage(folder, "30M", "24h", () => as_client("a", client => {
    client.send("SET more {far}\nCANCEL egg\nREPEAT more {far} 1 1\nCANCEL egg\n")
    expect_lines(edit client, ["ERR unavailable", "OK", "ERR unavailable", "ERR unknown"])
  }))

  for first in [1, 6] {
    run_stage(folder, "30M", "100ms", () => as_client("a", client => {
      for number in first..first + 5 {
        expect_all_due(edit client, number, ids, payload)
        client.send("ACK {number}\n")
        expect_lines(edit client, ["OK"])
      }

      expect_all_due(edit client, first + 5, ids, payload)
    }))
  }
}

// Sends `count` MOVEs, and expects each to be accepted.
fn move_all(edit client: Connection, count: Int, arguments: fn(Int) -> Text) {
  for first in 0..count by 1_000 {
    size = min(1_000, count - first)
    client.send(List.filled_by(size, i => "MOVE {arguments(first + i)}\n").join(""))
    for _ in 0..size { expect_lines(edit client, ["OK"]) }
  }
}

// The watchdog goes round that many deadlines.
fn a_watchdog_fills_no_memory(deadline_count: Int) {
  run_stage("watchdog-{deadline_count}", "32M", "100ms", () => as_client("a", client => {
    client.send("SET dog {far}\n")
    expect_lines(edit client, ["OK"])
    move_all(edit client, 500_000, i => "dog {far + 1 + i % deadline_count}")
    client.send("SET cat {far}\n")
    expect_lines(edit client, ["OK"])
  }))
}

// Small timers are the hardest, since their entries in the heap are the most of what they take.
fn timers_move_in_a_full_memory() {
  var ids = List<Text>()
  run_stage("moves", "32M", "24h", () => as_client("a", client => {
    ids = fill_memory(edit client, "SET", "{far}")
  }))

  run_stage("moves", "30M", "24h", () => as_client("a", client => {
    client.send("SET more {far}\nMOVE {ids[0]} 5\n")
    expect_lines(edit client, ["ERR unavailable", "OK"])
    move_all(edit client, 3 * ids.size, i => "{ids[i % ids.size]} {i / ids.size}")
    client.send("LIST\n")
    for id in ids { expect_lines(edit client, ["PENDING {id} 2"]) }
    expect_lines(edit client, ["OK"])
  }))
}

fn main() {
  for deadline_count in [500_000, 2] { a_watchdog_fills_no_memory(deadline_count) }
  timers_move_in_a_full_memory()
  only_new_timers_are_refused()
  for payload_size in [1, 4_096] { timers_go_on_repeating(payload_size) }
  for names in [all_names[..1], all_names[..]] {
    for payload_size in [1, 1_000, 4_096] { every_timer_is_listed_and_sent(names, payload_size) }
  }
}
