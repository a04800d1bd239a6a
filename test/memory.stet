// Fills the built server's memory with timers, and checks that only SET is then refused. A
// simulated server has no memory limit, so the other tests can't.
//
// This starts in an empty folder, with the program's path in PROGRAM and a free port in PORT.
import exec
import net
import settings
import server/listener { Connection }

const token: Literal = "0123456789abcdef"
const far = 4_000_000_000_000
const group_size = 200

fn read_line(edit client: Connection) -> Text { client.read_line(8_192).utf8_lossy() }

fn expect_lines(edit client: Connection, lines: [Str]) {
  for expected in lines {
    line = read_line(edit client)
    if line != expected { panic("expected {expected}, got {line}") }
  }
}

// Sets timers until one is refused.
fn fill_memory(edit client: Connection, deadline: Int, payload: Str) {
  for first in 0..100_000 by group_size {
    client.send(List.filled_by(group_size, i => "SET {first + i} {deadline} {payload}\n").join(""))
    var is_full = false
    for _ in 0..group_size {
      match read_line(edit client) {
        "OK" => {}
        "ERR unavailable" => is_full = true
        else => panic("a SET got the wrong reply")
      }
    }

    if is_full { return }
  }

  panic("the memory never filled")
}

// Starts the server with that much memory, signs in, runs `stage`, and then stops the server.
fn run_stage(
  folder: Str,
  memory: Setting,
  tick: Str,
  stage: fn(edit Connection) fails listener.EndReason,
) {
  program = Env.get("PROGRAM") else panic("PROGRAM isn't set")
  port = settings.port("PORT") else panic("PORT isn't set")
  command =
    exec.any_program(program, ["--listen", "127.0.0.1:{port}", "--data", folder, "--tick", tick])
  start = exec.Start {
    output: :pipe,
    error: :inherit,
    settings: [
      exec.EnvVar { name: "TOKENS", value: "ann:{token}" },
      exec.EnvVar { name: "STET_MEMORY", value: memory },
    ],
  }

  :started(server) = exec.start(command, start) else panic("the server didn't start")
  if Exec.stream(server, :output)?.next() is none { panic("the server didn't start") }

  socket = net.connect("127.0.0.1", port)
  var client = listener.wrap_outgoing(socket.id(), 1m)
  client.send("HELLO {token}\n")
  expect_lines(edit client, ["OK"])
  stage(edit client)

  if exec.stop(server, :term, 60s) is not :exited(0) { panic("the server didn't stop cleanly") }
}

fn only_set_is_refused() {
  run_stage("refusals", "64M", "24h", client => {
    client.send("SET tea 1\nSET egg {far}\n")
    expect_lines(edit client, ["OK", "OK"])
    fill_memory(edit client, far, "p".repeat(1_000))
  })

  // A server that has just filled up gets some room back as it frees its buffers. With a slightly
  // lower limit, it's short of memory throughout.
  run_stage("refusals", "60M", "100ms", client => {
    expect_lines(edit client, ["BATCH 1 1", "FIRED tea 1"])
    client.send("SET more {far}\nACK 1\nCANCEL egg\nSET more {far}\n")
    expect_lines(edit client, ["ERR unavailable", "OK", "OK", "ERR unavailable"])
  })
}

fn a_batch_that_fills_the_memory_is_sent() {
  run_stage("batch", "32M", "24h", client => fill_memory(edit client, 1, "p".repeat(4_096)))
  run_stage("batch", "30M", "100ms", client => {
    count = read_line(edit client).strip_prefix("BATCH 1 ")?.to_int() else panic("no batch came")
    for _ in 0..count {
      if not read_line(edit client).starts_with("FIRED ") { panic("the batch was cut short") }
    }

    client.send("ACK 1\n")
    expect_lines(edit client, ["OK"])
  })
}

fn main() {
  only_set_is_refused()
  a_batch_that_fills_the_memory_is_sent()
}
