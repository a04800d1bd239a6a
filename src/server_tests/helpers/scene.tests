// Runs the real main on a simulated network, disk and clock, so a wait takes no time and a race can
// be repeated. A file that uses these needs the line `with scenarios`.
import server/scenarios { checkpoint, close, kill, power_loss, send_sigterm, start, write_bytes }
import ../../main
import ./setup { hello, port, tokens }

// ## The server

// Starts the server on a disk that has `files`, and runs `scenario` against it.
pub fn with_server(
  scenario: fn(),
  max_timers: Str = "1000",
  tick: Str = "1s",
  files: [(Str, [u8])] = [],
) {
  scenarios.run(
    main.main,
    settings: [
      "TOKENS={tokens}",
      "--listen",
      "127.0.0.1:{port}",
      "--tick",
      tick,
      "--max-timers",
      max_timers,
    ],
    files: files,
    scenario,
  )
}

pub type Outage = crash | power_cut | shutdown

// After a shutdown the server starts from a snapshot, and otherwise from its log.
pub fn restart(outage: Outage) {
  match outage {
    :crash => kill()
    :power_cut => power_loss()
    :shutdown => send_sigterm()
  }

  start([])
}

pub fn now() -> Int { checkpoint().at }

// ## Connections
// A connection's name is its client's, as in "ann", or "ann/2" for a later one. It stays open.

pub fn sign_in(connection: Str) {
  expect send(connection, hello(connection.cut('/').0)) == "OK\n"
}

// Closes a client's connection, signs in on a new one of that name, and returns what it's sent.
pub fn reconnect(name: Str) -> Text {
  close(name)
  send(name, hello(name))
}

// Sends text, and returns what arrives within a second.
pub fn send(connection: Str, text: Str) -> Text {
  write_bytes(connection, text, 1s).bytes().utf8_lossy()
}

pub fn receive(connection: Str) -> Text { send(connection, "") }

// Returns the next text that the server sends, which has to begin within `limit`.
pub fn next_push(connection: Str, limit: Duration = 5s) -> Text {
  write_bytes(connection, "", limit).bytes().utf8_lossy()
}

// Sends text, and returns all that arrives until `time`, or up to 100 ms after it.
pub fn send_until(connection: Str, text: Str, time: Int) -> Text {
  var heard = write_bytes(connection, text, 1ms).bytes().utf8_lossy()
  while now() < time {
    heard.add(next_push(connection, Duration.from_ms(time - now())))
  }

  heard
}

// Sends text, and returns all that arrives by the next tick, if that's every 100 ms.
pub fn send_and_tick(connection: Str, text: Str) -> Text {
  send_until(connection, text, now() + 150)
}

// Sets a timer for two seconds from now, waits for it to be sent as batch `number`, and returns
// that.
pub fn fire(connection: Str, id: Str, number: Int) -> Text {
  deadline = now() + 2_000
  expect send(connection, "SET {id} {deadline}\n") == "OK\n"
  batch = next_push(connection)
  expect batch == "BATCH {number} 1\nFIRED {id} {deadline}\n"
  batch
}
