// Scripted clients that misbehave partway through a batch, against the real main on a simulated
// network and disk.
import fake_net
import sim
import system { FakeDisk, FakeEnv }
import test_peers { Client, PeerEvent, Step, with_peers }
import ./main

const port = 8090
const hello = "HELLO ann-0123456789abcdef\n"

fn environment() -> FakeEnv {
  FakeEnv {
    vars: Map.of_pairs([("TOKENS", "ann:ann-0123456789abcdef")]),
    arguments: ["--listen", "127.0.0.1:{port}"],
    trusts_arguments: true,
  }
}

with fake_net, Env = environment(), Fs, Disk, FileInfo, FileControl = FakeDisk.new()

fn dial(after_ms: Int) -> Step { Step { after_ms, action: :dial(port) } }

fn next_line(edit received: List<u8>) -> Text? {
  (try test_peers.read_line(edit received)).utf8_lossy()
}

test "a client that's slow to read a stream of batches can still cancel a timer in time" {
  start = Clock.now().ms()
  payload = "p".repeat(4_000)

  // These fall due over ten seconds, and take the client about twice that to read.
  stream = List.filled_by(500, i => "SET {i} {start + 2_000 + 20 * i} {payload}\n").join("")
  script = [
    dial(500),
    test_peers.send(0, "{hello}{stream}SET last {start + 11_000}\n"),
    Step { after_ms: 1_000, action: :limit_reads(limit: 10_000, every: 100) },
    test_peers.send(4_000, "CANCEL last\n"),
  ]

  var fired = List<Text>(), ok_count = 0
  outcome = with_peers(
    40s,
    [],
    [Client { name: "ann", steps: script }],
    (_, received) => {
      while next_line(edit received) is some(line) {
        if line == "OK" { ok_count += 1 }
        if line.strip_prefix("FIRED ") is some(rest) { fired.push(rest.cut(' ').0) }
      }

      []
    },
    () => main.main(),
  )

  expect outcome.unfinished_steps.is_empty()
  expect fired == List.filled_by(500, i => "{i}")
  expect ok_count == 503
}
