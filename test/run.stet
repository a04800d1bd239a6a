// Runs the built server on real sockets and a real disk, at the largest size that its defaults
// allow: a client's whole quota of timers, each with the longest id and payload, in one batch, and
// then as many that repeat, which are also moved. The server is killed or stopped between the
// stages.
//
// This starts in an empty folder, with the program's path in PROGRAM and a free port in PORT.
import exec
import net
import settings
import unix
import server/listener { Connection }

const quota = 100_000
const group_size = 1_000
const token: Literal = "0123456789abcdef"

fn id(index: Int) -> Text { index.zero_pad(64) }

// All of these are long past. They're out of order, and each is shared by many timers.
fn deadline(index: Int) -> Int { index * 7 % 1_000 }

fn fields(index: Int) -> Text { "{id(index)} {deadline(index)} {id(index).repeat(64)}" }

// A repeating timer's second occurrence is long past too, and its third is far ahead.
const interval = 1_700_000_000_000

fn repeating_fields(index: Int, occurrence: Int, numbers: Str) -> Text {
  "{id(index)} {deadline(index) + occurrence * interval} {numbers} {id(index).repeat(64)}"
}

fn expect_line(edit client: Connection, expected: Str) {
  line = client.read_line(8_192).utf8_lossy()
  if line != expected {
    panic("expected {expected.first_bytes(90)}, got {line.first_bytes(90)}")
  }
}

// Starts the server, signs in, runs `stage`, and then sends the server `signal`.
fn run_stage(
  name: Str,
  tick: Str,
  signal: unix.SignalKind,
  stage: fn(edit Connection) fails listener.EndReason,
) {
  program = Env.get("PROGRAM") else panic("PROGRAM isn't set")
  port = settings.port("PORT") else panic("PORT isn't set")
  began = Clock.monotonic()
  command = exec.any_program(program, ["--listen", "127.0.0.1:{port}", "--tick", tick])
  start = exec.Start {
    output: :pipe,
    error: :inherit,
    settings: [exec.EnvVar { name: "TOKENS", value: "ann:{token}" }],
  }

  :started(server) = exec.start(command, start) else panic("the server didn't start")
  if Exec.stream(server, :output)?.next() is none { panic("the server didn't start") }

  socket = net.connect("127.0.0.1", port)
  var client = listener.wrap_outgoing(socket.id(), 2m)
  client.send("HELLO {token}\n")
  expect_line(edit client, "OK")
  stage(edit client)

  ended = exec.stop(server, signal, 60s)
  if signal is :term and ended is not :exited(0) { panic("the server didn't stop cleanly") }
  Console.print("{name}: {Clock.monotonic() - began}")
}

fn send_all(edit client: Connection, request: fn(Int) -> Text) {
  for first in 0..quota by group_size {
    client.send(List.filled_by(group_size, i => "{request(first + i)}\n").join(""))
    for _ in 0..group_size { expect_line(edit client, "OK") }
  }
}

fn set_all(edit client: Connection, request: fn(Int) -> Text) {
  send_all(edit client, request)
  client.send("SET extra 1\n")
  expect_line(edit client, "ERR quota")
}

fn list_all(edit client: Connection, line: fn(Int) -> Text) {
  client.send("LIST\n")
  for index in 0..quota { expect_line(edit client, line(index)) }
  expect_line(edit client, "OK")
}

fn receive_batch(edit client: Connection, number: Int, line: fn(Int) -> Text) {
  expect_line(edit client, "BATCH {number} {quota}")
  for index in List.filled_by(quota, i => i).sorted_by(i => deadline(i)) {
    expect_line(edit client, line(index))
  }
}

fn acknowledge(edit client: Connection, number: Int) {
  client.send("ACK {number}\n")
  expect_line(edit client, "OK")
}

fn fire_once() {
  // With so long a tick, nothing fires in the first two stages.
  run_stage("set", "24h", :kill, client => set_all(edit client, i => "SET {fields(i)}"))
  run_stage("list", "24h", :term, client => list_all(edit client, i => "PENDING {fields(i)}"))
  run_stage(
    "fire",
    "100ms",
    :term,
    client => receive_batch(edit client, 1, i => "FIRED {fields(i)}"),
  )
  run_stage("acknowledge", "100ms", :kill, client => {
    receive_batch(edit client, 1, i => "FIRED {fields(i)}")
    acknowledge(edit client, 1)
  })

  run_stage("carry on", "100ms", :term, client => {
    client.send("LIST\nSET next 1\n")
    for line in ["OK", "OK", "BATCH 2 1", "FIRED next 1"] { expect_line(edit client, line) }
    acknowledge(edit client, 2)
  })
}

fn fire_repeatedly() {
  run_stage("repeat", "24h", :kill, client => {
    set_all(edit client, i => "REPEAT {repeating_fields(i, 0, "{interval} 100")}")
  })

  // Every other timer is put off by one interval while it's waiting.
  run_stage("fall due", "100ms", :term, client => {
    receive_batch(edit client, 3, i => "DUE {repeating_fields(i, 0, "2")}")
    send_all(edit client, i => "MOVE {id(i)} {deadline(i) + (2 + i % 2) * interval}")
  })

  run_stage("wait", "100ms", :term, client => {
    receive_batch(edit client, 3, i => "DUE {repeating_fields(i, 0, "2")}")
    list_all(edit client, i => "REPEATING {repeating_fields(i, 2 + i % 2, "{interval} 98")}")
    acknowledge(edit client, 3)
    list_all(edit client, i => "REPEATING {repeating_fields(i, 2 + i % 2, "{interval} 98")}")
    send_all(edit client, i => "MOVE {id(i)} {deadline(i) + 4 * interval}")
    list_all(edit client, i => "REPEATING {repeating_fields(i, 4, "{interval} 98")}")
  })
}

fn main() {
  fire_once()
  fire_repeatedly()
}
