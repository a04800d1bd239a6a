// A client on a simulated socket, for tests that choose just when it reads and how much.
import net
import tasks
import ../../main
import ./setup { hello, port }

pub fn with_server<E>(scenario: fn() fails E) {
  tasks.cancel_when(
    () => {
      pause(500ms)
      scenario()
    },
    () => expect main.main() == 0,
  )
}

pub fn pause(time: Duration) { _ = tasks.sleep(time) }

pub fn now() -> Int { Clock.now().ms() }

// A client with one thread and a blocking socket, which it reads 64 KB at a time.
pub type Worker { socket: net.Conn, input: List<u8> = [], position: Int = 0 }

// A batch with all of its lines, or any other line.
pub type Message = batch(number: Int, lines: List<Text>) | line(Text)

pub type Disconnected {}

pub fn sign_in(name: Str = "ann") -> Worker {
  var worker = Worker { socket: net.connect("127.0.0.1", port) }
  worker.send(hello(name))
  expect worker.read_line() == "OK"
  worker
}

pub fn Worker.send(self, text: Str) {
  if Net.write(@socket, text) is not :sent { fail Disconnected {} }
}

pub fn Worker.end_output(self) { Net.shutdown(@socket) }

// Reads at most that many bytes from the socket, and keeps them for later.
pub fn Worker.read_ahead(edit self, size: Int) {
  _ = tasks.limit_waits(10ms, () => Net.read(@socket, edit @input, size))
}

pub fn Worker.read_line(edit self) -> Text {
  loop {
    if @input[@position..].find('\n') is some(size) {
      line = @input[@position..][..size].utf8_lossy()
      @position += size + 1
      return line
    }

    outcome = tasks.limit_waits(30s, () => Net.read(@socket, edit @input, 65_536))
    if outcome is not :ok(_) { fail Disconnected {} }
  }
}

pub fn Worker.read_fired(edit self, count: Int) -> List<Text> {
  lines = List.filled_by(count, _ => @read_line())
  expect lines.all(line => line.starts_with("FIRED ") or line.starts_with("DUE "))
  lines
}

pub fn Worker.read(edit self) -> Message {
  line = @read_line()
  ["BATCH", number, count] = line.words().list() else return :line(line)
  :batch(number_in(number), @read_fired(number_in(count)))
}

fn number_in(word: Str) -> Int { word.to_int() else panic("{word} isn't a number") }

// Returns the numbers of the batches that come before the next `count` other lines, and those
// lines.
pub fn Worker.read_replies(edit self, count: Int) -> (List<Int>, List<Text>) {
  var numbers = List<Int>(), lines = List<Text>()
  while lines.size < count {
    match @read() {
      :batch(number, _) => numbers.push(number)
      :line(line) => lines.push(line)
    }
  }

  (numbers, lines)
}

pub fn Worker.is_sent_no_more(edit self) -> Bool {
  @position == @input.size
    and tasks.limit_waits(2s, () => Net.read(@socket, edit @input, 1)) is :timed_out
}
