// Workers on the built server's real sockets, for the scripts here and in slow/. They need the
// program's path in PROGRAM and a free port in PORT.
import exec
import net
import settings
import tasks
import server/listener { Connection }

pub const far = 4_000_000_000_000
const token: Literal = "0123456789abcdef"

fn port() -> net.Port { settings.port("PORT") else panic("PORT isn't set") }

// Runs `stage` against a server with 64 MB of memory and no timers. Its clients are ann, bob, and
// c0 to c39.
pub fn on_fresh_server<E>(name: Str, stage: fn() fails E) {
  names = ["ann", "bob"] + List.filled_by(40, i => "c{i}")
  program = Env.get("PROGRAM") else panic("PROGRAM isn't set")
  began = Clock.monotonic()
  command =
    exec.any_program(program, ["--listen", "127.0.0.1:{port()}", "--data", name, "--tick", "1ms"])
  start = exec.Start {
    output: :pipe,
    error: :inherit,
    settings: [
      exec.any_env("TOKENS", names.map(client => "{client}:{client}-{token}").join(",")),
      exec.EnvVar { name: "STET_MEMORY", value: "64M" },
    ],
  }

  :started(server) = exec.start(command, start) else panic("the server didn't start")
  if Exec.stream(server, :output)?.next() is none { panic("the server didn't start") }
  stage()
  if exec.stop(server, :term, 60s) is not :exited(0) { panic("the server didn't stop cleanly") }
  Console.print("{name}: {Clock.monotonic() - began}")
}

pub fn check(is_true: Bool, what: Str) {
  if not is_true { panic("expected that {what}") }
}

// A client with one thread, whose writes block. Dropping it closes its connection.
pub type Worker { socket: net.Conn, connection: Connection }

pub fn sign_in(name: Str = "ann") -> Worker {
  socket = net.connect("127.0.0.1", port())
  connection = listener.wrap_outgoing(socket.id(), 30s)
  var worker = Worker { socket, connection }
  worker.send("HELLO {name}-{token}\n")
  worker.expect_line("OK")
  worker
}

pub fn Worker.send(edit self, text: Str) {
  @connection.send(text)
  @connection.flush()
}

// Sends the requests, and expects each to be accepted.
pub fn Worker.run_all(edit self, requests: [Text]) {
  for group in requests.chunks(1_000) {
    @send(group.map(request => "{request}\n").join(""))
    for _ in group { @expect_line("OK") }
  }
}

// Sends the text again and again, until it's canceled.
pub fn Worker.flood(self, text: Str) {
  while Net.write(@socket, text) is :sent and tasks.yield_now() {}
}

pub fn Worker.is_reset(self) -> Bool { Net.peek(@socket) is :broken }

pub fn Worker.read_line(edit self) -> Text { @connection.read_line(8_192).utf8_lossy() }

pub fn Worker.expect_line(edit self, expected: Str) {
  line = @read_line()
  check(line == expected, "{line.first_bytes(90)} would be {expected.first_bytes(90)}")
}

// Returns the number of the next batch, or none for an OK. A batch has to have one line, for the id
// that make_backlog gave it.
pub fn Worker.read_batch_or_ok(edit self) -> Int? {
  line = @read_line()
  if line == "OK" { return none }
  ["BATCH", word, "1"] = line.words().list() else panic("{line} isn't a batch or an OK")
  number = word.to_int() else panic("{line} has no number")
  check(@read_line().starts_with("FIRED j{number - 1} 0 "), "batch {number} would have its timer")
  number
}

pub fn make_backlog(count: Int, payload_size: Int) {
  var worker = sign_in()
  for i in 0..count {
    worker.send("SET j{i} 0 {"p".repeat(payload_size)}\n")
    worker.expect_line("OK")
    check(worker.read_batch_or_ok() == i + 1, "each timer would have its own batch")
  }
}

// A new connection is sent no batch, and its LIST has just these lines.
pub fn expect_only_pending(lines: [Text]) {
  var worker = sign_in()
  worker.send("LIST\n")
  for line in lines { worker.expect_line(line) }
  worker.expect_line("OK")
}

pub fn pause(time: Duration) { _ = tasks.sleep(time) }

pub fn each_timer_is_set_again(count: Int, payload_size: Int) {
  on_fresh_server("set-again-{count}", () => {
    make_backlog(count, payload_size)
    payload = "p".repeat(payload_size)
    began = Clock.monotonic()
    var worker = sign_in(), ok_count = 0
    while ok_count < 2 * count {
      match worker.read_batch_or_ok() {
        some(number) => worker.send("ACK {number}\nSET j{number - 1} {far} {payload}\n")
        none => ok_count += 1
      }
    }

    check(Clock.monotonic() - began < Duration.from_ms(10 * count), "it would take 10 ms a batch")
    expect_only_pending(List.filled_by(count, i => "PENDING j{i} {far} {payload}").sorted())
  })
}
