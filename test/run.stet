// Runs the built server on real sockets and a real disk, at the largest size that its defaults
// allow: a client's whole quota of timers, each with the longest id and payload, in one batch, and
// then as many that repeat, which are also moved. The server is killed or stopped between the
// stages.
import unix
import ./harness { Client, Setup, sign_in }

const quota = 100_000

fn id(index: Int) -> Text { index.zero_pad(64) }

// All of these are long past. They're out of order, and each is shared by many timers.
fn deadline(index: Int) -> Int { index * 7 % 1_000 }

fn fields(index: Int) -> Text { "{id(index)} {deadline(index)} {id(index).repeat(64)}" }

// A repeating timer's second occurrence is long past too, and its third is far ahead.
const interval = 1_700_000_000_000

fn repeating_fields(index: Int, occurrence: Int, numbers: Str) -> Text {
  "{id(index)} {deadline(index) + occurrence * interval} {numbers} {id(index).repeat(64)}"
}

// Starts the server, signs in, runs `stage`, and then sends the server `signal`.
fn run_stage<E>(name: Str, tick: Str, signal: unix.SignalKind, stage: fn(edit Client) fails E) {
  harness.timed(name, () => {
    server = harness.start(Setup { folder: "data", tick })
    var client = sign_in(patience: 2m)
    stage(edit client)
    server.stop(signal)
  })
}

fn set_all(edit client: Client, request: fn(Int) -> Text) {
  client.run_all(quota, request)
  client.send("SET extra 1\n")
  client.expect_line("ERR quota")
}

fn receive_batch(edit client: Client, number: Int, line: fn(Int) -> Text) {
  client.expect_line("BATCH {number} {quota}")
  for index in List.filled_by(quota, i => i).sorted_by(i => deadline(i)) {
    client.expect_line(line(index))
  }
}

fn fire_once() {
  // With so long a tick, nothing fires in the first two stages.
  run_stage("set", "24h", :kill, client => set_all(edit client, i => "SET {fields(i)}"))
  run_stage("list", "24h", :term, client => client.expect_list(quota, i => "PENDING {fields(i)}"))
  run_stage(
    "fire",
    "100ms",
    :term,
    client => receive_batch(edit client, 1, i => "FIRED {fields(i)}"),
  )
  run_stage("acknowledge", "100ms", :kill, client => {
    receive_batch(edit client, 1, i => "FIRED {fields(i)}")
    client.acknowledge(1)
  })

  run_stage("carry on", "100ms", :term, client => {
    client.send("LIST\nSET next 1\n")
    client.expect_lines(["OK", "OK", "BATCH 2 1", "FIRED next 1"])
    client.acknowledge(2)
  })
}

fn fire_repeatedly() {
  run_stage("repeat", "24h", :kill, client => {
    set_all(edit client, i => "REPEAT {repeating_fields(i, 0, "{interval} 100")}")
  })

  // Every other timer is put off by one interval while it's waiting.
  run_stage("fall due", "100ms", :term, client => {
    receive_batch(edit client, 3, i => "DUE {repeating_fields(i, 0, "2")}")
    client.run_all(quota, i => "MOVE {id(i)} {deadline(i) + (2 + i % 2) * interval}")
  })

  run_stage("wait", "100ms", :term, client => {
    receive_batch(edit client, 3, i => "DUE {repeating_fields(i, 0, "2")}")
    client.expect_list(quota, i => "REPEATING {repeating_fields(i, 2 + i % 2, "{interval} 98")}")
    client.acknowledge(3)
    client.expect_list(quota, i => "REPEATING {repeating_fields(i, 2 + i % 2, "{interval} 98")}")
    client.run_all(quota, i => "MOVE {id(i)} {deadline(i) + 4 * interval}")
    client.expect_list(quota, i => "REPEATING {repeating_fields(i, 4, "{interval} 98")}")
  })
}

fn main() {
  fire_once()
  fire_repeatedly()
}
