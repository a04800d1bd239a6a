// Starts the built server and talks to it, for every script here and in slow/. A script starts in
// an empty folder, with the program's path in PROGRAM and a free port in PORT.
import exec
import net
import settings
import tasks
import unix
import server/listener { Connection }

// A deadline that no script reaches.
pub const far = 4_000_000_000_000

pub fn check(is_true: Bool, what: Str) {
  if not is_true { panic("expected that {what}") }
}

pub fn pause(time: Duration) { _ = tasks.sleep(time) }

// ## The server
// Its clients are ann, bob, and c0 to c39.

pub data Setup {
  folder: Text,
  tick: Text,
  memory: Text? = none,
  needs_data: Bool = false,
  port_offset: Int = 0,  // for a second server, which no client signs in to
}

pub type Server { process: exec.Child }

fn port() -> net.Port { settings.port("PORT") else panic("PORT isn't set") }

fn token_of(name: Str) -> Text { "{name}-0123456789abcdef" }

fn launch(setup: Setup) -> exec.Child {
  names = ["ann", "bob"] + List.filled_by(40, i => "c{i}")
  var variables: List<exec.EnvVar> = [
    exec.any_env("TOKENS", names.map(name => "{name}:{token_of(name)}").join(",")),
  ]
  if setup.memory is some(limit) { variables.push(exec.any_env("STET_MEMORY", limit)) }
  if setup.needs_data {
    variables.push(exec.EnvVar { name: "DATA_THERE", value: "1" })
  }

  command = exec.any_program(Env.get("PROGRAM") else panic("PROGRAM isn't set"), [
    "--listen",
    "127.0.0.1:{Int(port()) + setup.port_offset}",
    "--data",
    setup.folder,
    "--tick",
    setup.tick,
  ])

  options = exec.Start { output: :pipe, error: :inherit, settings: variables }
  :started(process) = exec.start(command, options) else panic("the server didn't start")
  process
}

// Returns once the server is listening.
pub fn start(setup: Setup) -> Server {
  process = launch(setup)
  check(Exec.stream(process, :output)?.next() is not none, "the server would start")
  Server { process }
}

pub fn expect_failed_start(setup: Setup, exit_code: Int) {
  process = launch(setup)
  ended = tasks.limit_waits(30s, () => Exec.wait(process))
  check(ended is :exited(code) and code == exit_code, "the server would exit with {exit_code}")
}

pub fn Server.stop(self, signal: unix.SignalKind) {
  ended = exec.stop(@process, signal, 60s)
  if signal is :term { check(ended is :exited(0), "the server would stop cleanly") }
}

// Starts the server, runs `stage`, and then stops the server cleanly.
pub fn with_server<E>(setup: Setup, stage: fn() fails E) {
  server = start(setup)
  stage()
  server.stop(:term)
}

// Runs `stage` against a server with 64 MB of memory, a fast tick and no timers.
pub fn on_fresh_server<E>(name: Str, stage: fn() fails E) {
  timed(name, () => with_server(Setup { folder: name, tick: "1ms", memory: "64M" }, stage))
}

pub fn timed<E>(name: Str, stage: fn() fails E) {
  began = Clock.monotonic()
  stage()
  Console.print("{name}: {Clock.monotonic() - began}")
}

// ## A client

// It has one thread, and its writes block. Dropping it closes its connection.
pub type Client { socket: net.Conn, connection: Connection }

// The client gives up if the server keeps it waiting for longer than `patience`.
pub fn sign_in(name: Str = "ann", patience: Duration = 30s) -> Client {
  socket = net.connect("127.0.0.1", port())
  connection = listener.wrap_outgoing(socket.id(), patience)
  var client = Client { socket, connection }
  client.send("HELLO {token_of(name)}\n")
  client.expect_line("OK")
  client
}

pub fn Client.send(edit self, text: Str) {
  @connection.send(text)
  @connection.flush()
}

pub fn Client.read_line(edit self) -> Text { @connection.read_line(8_192).utf8_lossy() }

pub fn Client.expect_line(edit self, expected: Str) {
  line = @read_line()
  if line != expected {
    panic("expected {expected.first_bytes(90)}, got {line.first_bytes(90)}")
  }
}

pub fn Client.expect_lines(edit self, lines: [Str]) {
  for line in lines { @expect_line(line) }
}

// Sends `count` requests, and expects each to be accepted.
pub fn Client.run_all(edit self, count: Int, request: fn(Int) -> Text) {
  for first in 0..count by 1_000 {
    size = min(1_000, count - first)
    @send(List.filled_by(size, i => "{request(first + i)}\n").join(""))
    for _ in 0..size { @expect_line("OK") }
  }
}

// Sends LIST, and expects just these `count` lines.
pub fn Client.expect_list(edit self, count: Int, line: fn(Int) -> Text) {
  @send("LIST\n")
  for index in 0..count { @expect_line(line(index)) }
  @expect_line("OK")
}

pub fn Client.acknowledge(edit self, number: Int) {
  @send("ACK {number}\n")
  @expect_line("OK")
}

// Sends the text again and again, until it's canceled or the connection is reset.
pub fn Client.flood(self, text: Str) {
  while Net.write(@socket, text) is :sent and tasks.yield_now() {}
}

pub fn Client.is_reset(self) -> Bool { Net.peek(@socket) is :broken }
