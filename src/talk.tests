// Scripted clients that misbehave partway through a batch, against the real main on a simulated
// network and disk.
import fake_net
import sim
import system { FakeDisk, FakeEnv }
import test_peers { Client, PeerEvent, Step, with_peers }
import ./main
import ./sender { timers_per_write }

const port = 8090
const hello = "HELLO ann-0123456789abcdef\n"

fn environment() -> FakeEnv {
  FakeEnv {
    vars: Map.of_pairs([("TOKENS", "ann:ann-0123456789abcdef")]),
    arguments: ["--listen", "127.0.0.1:{port}"],
    trusts_arguments: true,
  }
}

with fake_net, Env = environment(), Fs, Disk, FileInfo, FileControl = FakeDisk.new()

fn dial(after_ms: Int) -> Step { Step { after_ms, action: :dial(port) } }

fn next_line(edit received: List<u8>) -> Text? {
  (try test_peers.read_line(edit received)).utf8_lossy()
}

// There's a deadline in every millisecond of two ticks, so some are just before a tick and some are
// just after one.
test "no timer arrives before its deadline, or more than a tick after it" {
  first = Clock.now().ms() + 2_000
  sets = List.filled_by(200, i => "SET {i} {first + i}\n").join("")

  var delays = List<Int>()
  _ = with_peers(
    3s,
    [],
    [Client { name: "ann", steps: [dial(500), test_peers.send(0, hello + sets)] }],
    (_, received) => {
      while next_line(edit received) is some(line) {
        if line.words().list() is ["FIRED", _, deadline] {
          delays.push(Clock.now().ms() - (deadline.to_int() else panic("a bad line: {line}")))
        }
      }

      []
    },
    () => main.main(),
  )

  expect delays.size == 200

  // Besides the 100 ms between ticks, there's the time to save two of them and to send the batch.
  expect delays.all(delay => 0 <= delay <= 100 + 5)
}

test "a client that's slow to read a stream of batches can still cancel a timer in time" {
  start = Clock.now().ms()
  payload = "p".repeat(4_000)
  (first_part, last_part) = each(("", "CANCEL last\n"), ("CANCEL la", "st\n"))

  // These fall due over ten seconds, and take the client about twice that to read.
  stream = List.filled_by(500, i => "SET {i} {start + 2_000 + 20 * i} {payload}\n").join("")
  script = [
    dial(500),
    test_peers.send(0, "{hello}{stream}SET last {start + 11_000}\n{first_part}"),
    Step { after_ms: 1_000, action: :limit_reads(limit: 10_000, every: 100) },
    test_peers.send(4_000, last_part),
  ]

  var fired = List<Text>(), ok_count = 0
  outcome = with_peers(
    40s,
    [],
    [Client { name: "ann", steps: script }],
    (_, received) => {
      while next_line(edit received) is some(line) {
        if line == "OK" { ok_count += 1 }
        if line.strip_prefix("FIRED ") is some(rest) { fired.push(rest.cut(' ').0) }
      }

      []
    },
    () => main.main(),
  )

  expect outcome.unfinished_steps.is_empty()
  expect fired == List.filled_by(500, i => "{i}")
  expect ok_count == 503
}

// ## A connection that's replaced while it's stuck

// Returns the lines that are sent to a client's old and new connections. The old one stops reading
// before its `count` large timers fire, sends `request`, and only reads on once it has been
// replaced. The new one then lists its timers.
fn replace_stuck_connection(count: Int, request: Str) -> (List<Text>, List<Text>) {
  deadline = Clock.now().ms() + 2_000
  sets = List.filled_by(count, i => "SET {i} {deadline} {"p".repeat(4_096)}\n").join("")
  stuck = [
    dial(500),
    test_peers.send(0, "{hello}{sets}SET egg 4000000000000\n"),
    Step { after_ms: 1_000, action: :limit_reads(limit: 0, every: 100) },
    test_peers.send(1_000, request),
    Step { after_ms: 1_000, action: :limit_reads(limit: 1_000_000, every: 1) },
  ]

  replace_connection(stuck)
}

// Returns the lines that are sent to an old connection that follows `script`, and to a new one that
// signs in at three seconds, and lists its timers at five.
fn replace_connection(script: List<Step>) -> (List<Text>, List<Text>) {
  fresh = [dial(3_000), test_peers.send(0, hello), test_peers.send(2_000, "LIST\n")]

  var old_lines = List<Text>(), new_lines = List<Text>()
  outcome = with_peers(
    6s,
    [],
    [Client { name: "old", steps: script }, Client { name: "new", steps: fresh }],
    (event, received) => {
      edit lines = if event.peer == "old" { old_lines } else { new_lines }
      while next_line(edit received) is some(line) { lines.push(line) }
      []
    },
    () => main.main(),
  )

  expect outcome.unfinished_steps.is_empty()
  (old_lines, new_lines)
}

fn fired_count(lines: [Text]) -> Int { lines.count(line => line.starts_with("FIRED ")) }

test "a replaced connection isn't sent the rest of its batch, so only the new one can act on it" {
  count = timers_per_write + 1
  (old_lines, new_lines) = replace_stuck_connection(count, "")
  expect fired_count(old_lines) == timers_per_write and old_lines.last() == "BYE replaced"
  expect fired_count(new_lines) == count
}

test "a request that was waiting on a replaced connection isn't run" {
  // The second list has to wait for the first to be sent, and the CANCEL waits behind it.
  (old_lines, new_lines) = replace_stuck_connection(timers_per_write, "LIST\nLIST\nCANCEL egg\n")
  expect fired_count(old_lines) == timers_per_write and old_lines.last() == "BYE replaced"
  expect new_lines.has("PENDING egg 4000000000000")
}

test "a replaced connection isn't sent the rest of its list" {
  sets = List.filled_by(100, i => "SET {i} 4000000000000 {"p".repeat(4_096)}\n").join("")
  stuck = [
    dial(500),
    test_peers.send(0, hello + sets),
    Step { after_ms: 1_000, action: :limit_reads(limit: 0, every: 100) },
    test_peers.send(1_000, "LIST\n"),
    Step { after_ms: 1_000, action: :limit_reads(limit: 1_000_000, every: 1) },
  ]

  (old_lines, _) = replace_connection(stuck)
  expect old_lines.count(line => line.starts_with("PENDING ")) == timers_per_write
  expect old_lines.last() == "BYE replaced"
}

// The server has to let go of the batch, which stops counting toward the quota at its ACK.
test "a replaced connection that's stuck in a batch is dropped" {
  deadline = Clock.now().ms() + 2_000
  sets = List.filled_by(100, i => "SET {i} {deadline} {"p".repeat(4_096)}\n").join("")
  stuck = [
    dial(500),
    test_peers.send(0, hello + sets),
    Step { after_ms: 1_000, action: :limit_reads(limit: 0, every: 100) },
    Step { after_ms: 3_000, action: :limit_reads(limit: 1_000_000, every: 1) },
  ]

  // If the server had waited for it, it would get the rest of a write, and a goodbye.
  (old_lines, _) = replace_connection(stuck)
  expect fired_count(old_lines) < timers_per_write and old_lines.last() != "BYE replaced"
}

type Errand = list | fire | bad_set | half_a_line
type Errands = List<Errand> where it.size <= 4
type Pace = stalled | slow | fast

// Each of these but the last makes the server send more than a socket holds.
fn Errand.text(self, index: Int) -> Text {
  match self {
    :list => "LIST\n"
    :fire => List.filled_by(40, i => "SET {index}.{i} 1 {"p".repeat(4_096)}\n").join("")
    :bad_set => "SET\n".repeat(6_000)
    :half_a_line => "SET "
  }
}

test "whatever it's doing, a replaced connection is given only a second" (
  errands: Errands,
  pace: Pace,
) {
  sets = List.filled_by(40, i => "SET {i} 4000000000000 {"p".repeat(4_096)}\n").join("")
  limit = match pace {
    :stalled => 0
    :slow => 1_000
    :fast => 20_000
  }

  old_steps = [
    dial(500),
    test_peers.send(0, hello + sets),
    Step { after_ms: 200, action: :limit_reads(limit: limit, every: 100) },
    test_peers.send(0, List.filled_by(errands.size, i => errands[i].text(i)).join("")),
  ]
  new_steps = [dial(1_000), test_peers.send(0, hello)]
  outcome = with_peers(
    3s,
    [],
    [Client { name: "old", steps: old_steps }, Client { name: "new", steps: new_steps }],
    (_, received) => {
      received.clear()
      []
    },
    () => main.main(),
  )

  // Once it's cut off, the listener discards what the client had sent, and resets it 50 ms later.
  on_old = outcome.traffic.filter(event => event.connection == 0 and event.side is :server)
  expect on_old.any(
    event => event.kind is :shut_down | :closed | :reset and event.at <= 2_000 + 200
  )
}

// ## A client that keeps dropping its connection

// All that the client has been told, over all of its connections.
type Event = fired(batch: Int, id: Text) | confirmed(batch: Int)
type Events { list: List<Event> = [] }

fn Events.add(edit self, take event: Event) { @list.push(event) }

fn Events.all(self) -> List<Event> { @list }

shared port Journal = Events { add, all }

fn no_timer_fires_twice() -> Bool {
  var batch_of = Map<Text, Int>(), confirmed = Set<Int>()
  for event in Journal.all() {
    match event {
      :confirmed(batch) => _ = confirmed.add(batch)
      :fired(batch, id) => if confirmed.has(batch) or batch_of.get_or_insert(id, batch) != batch {
        return false
      }
    }
  }

  true
}

// Sets its timers, and drops its connection twice for each batch: first after one of the batch's
// timers, and then just after it has sent the ACK. After that it waits for its ACK's reply.
type FlakyClient {
  unconfirmed: Map<Text, Text>,  // the SET line for each id that the server may not have
  awaited: Deque<Awaited> = Deque(),
  batch: Int = 0,
  batch_size: Int = 0,
  batch_ids: List<Text> = [],
  times_sent: Map<Int, Int> = Map(),
  completed: Map<Int, List<Text>> = Map(),
}

type Awaited = hello | set(id: Text) | ack(batch: Int)

fn FlakyClient.hear(edit self, event: PeerEvent, edit received: List<u8>) -> List<Step> {
  match event.kind {
    :opened => {
      received.clear()
      @awaited = Deque()
      @awaited.push_back(:hello)
      for id, _ in @unconfirmed { @awaited.push_back(:set(id)) }
      [test_peers.send(0, hello + @unconfirmed.values().join(""))]
    }
    :bytes => {
      var steps = List<Step>()
      while next_line(edit received) is some(line) {
        if @hear_line(line, edit steps) { continue }
        received.clear()
        return steps + [Step { action: :reset }, dial(30)]
      }

      steps
    }
    :ended | :reset | :refused => [dial(100)]
    :timer => []
  }
}

// Returns false to drop the connection.
fn FlakyClient.hear_line(edit self, line: Str, edit steps: List<Step>) -> Bool {
  match line.words().list() {
    ["BATCH", number, size] => {
      @batch = number.to_int() else panic("a bad line: {line}")
      @batch_size = size.to_int() else panic("a bad line: {line}")
      @batch_ids = []
      @times_sent.increment(@batch)
    }
    ["FIRED", id, _] => {
      Journal.add(:fired(@batch, id))
      @unconfirmed.swap_remove(id)
      @batch_ids.push(id)
      if @times_sent.get(@batch) == 1 { return false }
      if @batch_ids.size < @batch_size { return true }

      expect @completed.get_or_insert(@batch, @batch_ids) == @batch_ids
      steps.push(test_peers.send(0, "ACK {@batch}\n"))
      @awaited.push_back(:ack(@batch))
      return @times_sent.get(@batch) != 2
    }
    ["OK"] | ["ERR", "exists"] => match @awaited.pop_front() else panic("a reply to nothing") {
      :hello => {}
      :set(id) => @unconfirmed.swap_remove(id)
      :ack(batch) => Journal.add(:confirmed(batch))
    }
    ["ERR", "unavailable" | "uncertain"] | ["BYE", _] => return false
    else => panic("a bad line: {line}")
  }

  true
}

test "through drops and crashes, each timer is delivered in order, in just one batch"
    with Journal = Events {} {
  start = Clock.now().ms()
  timers = [("d", 1_500), ("b", 1_000), ("a", 1_000), ("e", 1_500), ("c", 1_000)]
  var client = FlakyClient {
    unconfirmed: Map.of(timers, ((id, after_ms)) => (id, "SET {id} {start + after_ms}\n")),
  }

  _ = always(
    no_timer_fires_twice,
    () => simulate(
      only: [:crash],
      () => with_peers(
        10s,
        [],
        [Client { name: "ann", steps: [dial(100)] }],
        (event, received) => client.hear(event, edit received),
        () => sim.with_crashes(() => main.main()),
      ),
    ),
  )

  expect client.completed.values().flat_map(ids => ids) == ["b", "a", "c", "d", "e"]
  expect client.times_sent.values().all(count => count >= 2)
}
