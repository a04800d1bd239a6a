// A scripted client that keeps dropping its connection partway through a batch, while the server
// keeps crashing.
import fake_net
import sim
import system { FakeDisk }
import test_peers { Client, PeerEvent, Step, with_peers }
import ../main
import ./helpers/peers { dial, next_line }
import ./helpers/setup { environment, hello }

with fake_net, Env = environment(), Fs, Disk, FileInfo, FileControl = FakeDisk.new()

// All that the client has been told, over all of its connections.
type Event = fired(batch: Int, id: Text) | confirmed(batch: Int)
type Events { list: List<Event> = [] }

fn Events.add(edit self, take event: Event) { @list.push(event) }

fn Events.all(self) -> List<Event> { @list }

shared port Journal = Events { add, all }

fn no_timer_fires_twice() -> Bool {
  var batch_of = Map<Text, Int>(), confirmed = Set<Int>()
  for event in Journal.all() {
    match event {
      :confirmed(batch) => _ = confirmed.add(batch)
      :fired(batch, id) => if confirmed.has(batch) or batch_of.get_or_insert(id, batch) != batch {
        return false
      }
    }
  }

  true
}

// Sets its timers, and drops its connection twice for each batch: first after one of the batch's
// timers, and then just after it has sent the ACK. After that it waits for its ACK's reply.
type FlakyClient {
  unconfirmed: Map<Text, Text>,  // the SET line for each id that the server may not have
  awaited: Deque<Awaited> = Deque(),
  batch: Int = 0,
  batch_size: Int = 0,
  batch_ids: List<Text> = [],
  times_sent: Map<Int, Int> = Map(),
  completed: Map<Int, List<Text>> = Map(),
}

type Awaited = hello | set(id: Text) | ack(batch: Int)

fn FlakyClient.hear(edit self, event: PeerEvent, edit received: List<u8>) -> List<Step> {
  match event.kind {
    :opened => {
      received.clear()
      @awaited = Deque()
      @awaited.push_back(:hello)
      for id, _ in @unconfirmed { @awaited.push_back(:set(id)) }
      [test_peers.send(0, hello("ann") + @unconfirmed.values().join(""))]
    }
    :bytes => {
      var steps = List<Step>()
      while next_line(edit received) is some(line) {
        if @hear_line(line, edit steps) { continue }
        received.clear()
        return steps + [Step { action: :reset }, dial(30)]
      }

      steps
    }
    :ended | :reset | :refused => [dial(100)]
    :timer => []
  }
}

// Returns false to drop the connection.
fn FlakyClient.hear_line(edit self, line: Str, edit steps: List<Step>) -> Bool {
  match line.words().list() {
    ["BATCH", number, size] => {
      @batch = number.to_int() else panic("a bad line: {line}")
      @batch_size = size.to_int() else panic("a bad line: {line}")
      @batch_ids = []
      @times_sent.increment(@batch)
    }
    ["FIRED", id, _] => {
      Journal.add(:fired(@batch, id))
      @unconfirmed.swap_remove(id)
      @batch_ids.push(id)
      if @times_sent.get(@batch) == 1 { return false }
      if @batch_ids.size < @batch_size { return true }

      expect @completed.get_or_insert(@batch, @batch_ids) == @batch_ids
      steps.push(test_peers.send(0, "ACK {@batch}\n"))
      @awaited.push_back(:ack(@batch))
      return @times_sent.get(@batch) != 2
    }
    ["OK"] | ["ERR", "exists"] => match @awaited.pop_front() else panic("a reply to nothing") {
      :hello => {}
      :set(id) => @unconfirmed.swap_remove(id)
      :ack(batch) => Journal.add(:confirmed(batch))
    }
    ["ERR", "unavailable" | "uncertain"] | ["BYE", _] => return false
    else => panic("a bad line: {line}")
  }

  true
}

test "through drops and crashes, each timer is delivered in order, in just one batch"
    with Journal = Events {} {
  start = Clock.now().ms()
  timers = [("d", 1_500), ("b", 1_000), ("a", 1_000), ("e", 1_500), ("c", 1_000)]
  var client = FlakyClient {
    unconfirmed: Map.of(timers, ((id, after_ms)) => (id, "SET {id} {start + after_ms}\n")),
  }

  _ = always(
    no_timer_fires_twice,
    () => simulate(
      only: [:crash],
      () => with_peers(
        10s,
        [],
        [Client { name: "ann", steps: [dial(100)] }],
        (event, received) => client.hear(event, edit received),
        () => sim.with_crashes(() => main.main()),
      ),
    ),
  )

  expect client.completed.values().flat_map(ids => ids) == ["b", "a", "c", "d", "e"]
  expect client.times_sent.values().all(count => count >= 2)
}
