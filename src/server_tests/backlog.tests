// Workers that come back to many unacknowledged batches, against the real main on a simulated
// network and disk. A socket there holds 64 KB in each direction.
import fake_net
import system { FakeDisk }
import server/fakes { FakeSignal }
import ../output
import ./helpers/setup { environment, far }
import ./helpers/worker { Disconnected, Message, Worker, now, pause, sign_in, with_server }

with Signal = FakeSignal { at_ms: 24h.ms() }  // By default, SIGTERM comes after 100 seconds.
with fake_net, Env = environment(), Fs, Disk, FileInfo, FileControl = FakeDisk.new()

// Sends the requests, and expects each to be accepted.
fn run_all(requests: [Text]) {
  var worker = sign_in()
  for group in requests.chunks(100) {
    worker.send(group.map(request => "{request}\n").join(""))
    expect worker.read_replies(group.size).1.all(line => line == "OK")
  }
}

// Leaves `count` unacknowledged batches, each of `size` timers. Their ids are j0, j1 and so on.
fn make_backlog(count: Int, payload_size: Int, size: Int = 1) {
  first = now() + 2_000
  payload = "p".repeat(payload_size)
  run_all(List.filled_by(count * size, i => "SET j{i} {first + i / size * 150} {payload}"))
  pause(Duration.from_ms(first + count * 150 - now()))
}

// ## Working through a backlog

test "a worker that acknowledges a batch a second stays connected, and every ACK counts" {
  with_server(() => {
    make_backlog(300, 1_000)
    var worker = sign_in(), last = 0
    while last < 100 {
      :batch(number, _) = worker.read() else continue
      pause(1s)
      worker.send("ACK {number}\n")
      last = number
    }

    pause(2s)
    worker = sign_in()
    expect worker.read() is :batch(101, _)
  })
}

test "a worker that sets each timer again as it acknowledges it gets through its backlog" {
  count = 300
  payload = "p".repeat(4_000)
  with_server(() => {
    make_backlog(count, payload.size)
    began = now()
    var worker = sign_in(), ok_count = 0
    while ok_count < 2 * count {
      match worker.read() {
        :batch(number, _) => worker.send("ACK {number}\nSET j{number - 1} {far} {payload}\n")
        :line(line) => {
          expect line == "OK"
          ok_count += 1
        }
      }
    }

    expect now() - began < 10_000
    worker = sign_in()
    worker.send("LIST\n")
    pending = List.filled_by(count, i => "PENDING j{i} {far} {payload}").sorted()
    expect worker.read_replies(count + 1) == ([], pending + ["OK"])
  })
}

test "a lease that's cancelled or moved in good time doesn't fire, however long the backlog" {
  (request, list) = each(("CANCEL lease", "OK"), ("MOVE lease {far}", "PENDING lease {far}"))
  with_server(() => {
    make_backlog(300, 4_000)
    run_all(["SET lease {now() + 10_000}"])
    var worker = sign_in(), replies = List<Text>(), last = 0
    while last < 300 or replies.is_empty() {
      match worker.read() {
        :batch(number, _) => {
          last = number
          if number == 20 { worker.send("{request}\n") }
          pause(100ms)
        }
        :line(line) => replies.push(line)
      }
    }

    expect replies == ["OK"] and worker.is_sent_no_more()
    worker.send("LIST\n")
    expect worker.read_line() == list
  })
}

test "a MOVE takes effect partway through a batch, and is answered after it" {
  with_server(() => {
    t = now() + 2_000
    sets = List.filled_by(100, i => "SET j{i} {t} {"p".repeat(4_000)}")
    run_all(sets + ["SET lease {t + 4_000}"])
    var worker = sign_in()
    expect worker.read_line() == "BATCH 1 100"
    worker.send("MOVE lease {far}\n")
    pause(6s)
    _ = worker.read_fired(100)
    expect worker.read_line() == "OK" and worker.is_sent_no_more()
  })
}

// ## Any requests, behind any backlog

table Backlog | count: Int | payload_size: Int | size: Int {
  few_small   | 8          | 20                | 1
  many_large  | 80         | 4_000             | 1
  few_huge    | 8          | 4_000             | 40
}

type Request = acknowledge | cancel | move | set | repeat | refused | invalid
type Requests = List<Request> where it.size <= 8

// The ACKs go from the last batch to the first, so most are of batches that haven't been read.
fn Request.text(self, index: Int, backlog: Backlog) -> Text {
  match self {
    :acknowledge => "ACK {backlog.count - index}"
    :cancel => "CANCEL t{index}"
    :move => "MOVE t{index} {far}"
    :set => "SET t{index} {far}"
    :repeat => "REPEAT t{index} {far} 1 1"
    :refused => "CANCEL nothing"
    :invalid => "SET"
  }
}

table reply_to(request: Request) -> Str {
  :refused => "ERR unknown"
  :invalid => "ERR invalid"
  else     => "OK"
}

// The line that it leaves in a LIST.
fn Request.listed(self, index: Int) -> Text? {
  match self {
    :move | :set => "PENDING t{index} {far}"
    :repeat => "REPEATING t{index} {far} 1 1"
    else => none
  }
}

test "each request takes effect at once, whatever is unread and however slowly it's read" (
  backlog: Backlog,
  requests: Requests,
  is_leisurely: Bool,
  is_reading: Bool,
  reads_replies: Bool,
) {
  gap = if is_leisurely { 25_000 } else { 20 }
  with_server(() => {
    make_backlog(backlog.count, backlog.payload_size, backlog.size)

    // Each timer that's cancelled or moved would fire half a second after that request is sent.
    first = now() + 1_000
    for i, request in requests {
      if request is :cancel | :move { run_all(["SET t{i} {first + i * gap + 500}"]) }
    }

    var worker = sign_in(), unacknowledged = List.filled_by(backlog.count, i => i + 1)
    for i, request in requests {
      if is_reading { worker.read_ahead(5_000) }
      pause(Duration.from_ms(first + i * gap - now()))
      worker.send("{request.text(i, backlog)}\n")
    }

    pause(500ms)
    for i, request in requests {
      if reads_replies {
        // Batches come whole, and none comes after the OK for its ACK.
        (numbers, lines) = worker.read_replies(1)
        expect lines == [reply_to(request)] and numbers.all(number => unacknowledged.has(number))
      }

      if request is :acknowledge { unacknowledged.retain(number => number != backlog.count - i) }
    }

    worker = sign_in()
    for number in unacknowledged { expect worker.read() is :batch(sent, _) and sent == number }
    worker.send("LIST\n")
    pending = List.filled_by(requests.size, i => requests[i].listed(i)).filter_map(line => line)
    expect worker.read_replies(pending.size + 1) == ([], pending + ["OK"])
  })
}

// ## The order of replies and batches

test "batches that are acknowledged before they're read come before their OKs, or not at all" {
  count = 600
  with_server(() => {
    make_backlog(count, 1_000)
    var worker = sign_in()
    worker.send(List.filled_by(count, i => "ACK {count - i}\n").join(""))
    for i in 0..count {
      (numbers, lines) = worker.read_replies(1)
      expect lines == ["OK"] and numbers.all(number => number <= count - i)
    }

    expect worker.is_sent_no_more()
    worker = sign_in()
    expect worker.is_sent_no_more()
  })
}

// `simulate` runs this many times, with the server's tasks in different orders.
test "a timer's batch comes after the OK for its SET, and before the OK for its ACK" {
  with_server(() => {
    make_backlog(30, 4_000)
    var worker = sign_in()
    messages = simulate(only: [], () => {
      worker.send("SET tea 0\n")
      pause(200ms)
      worker.send("ACK 31\nSET egg 0\n")
      pause(200ms)
      var heard = List<Message>()
      while not heard.has(:batch(32, ["FIRED egg 0"])) { heard.push(worker.read()) }
      heard
    })

    order = messages[30..].map(message => if message is :batch(n, _) { "{n}" } else { "reply" })
    expect ["reply 31 reply reply 32", "reply reply reply 32"].has(order.join(" "))
  })
}

// ## Connections that end with batches unread

test "a client that ends its side or sends a bad line is still sent its batch and its replies" {
  is_bad = each(false, true)
  with_server(() => {
    make_backlog(1, 4_000, size: 100)
    var worker = sign_in()
    worker.send("SET tea {far}\n{if is_bad { "SNOOZE\n" } else { "" }}")
    worker.end_output()
    pause(5s)
    expect worker.read_replies(1) == ([1], ["OK"])
    if is_bad { expect worker.read_line() == "BYE syntax" }
    expect worker.read_line() fails Disconnected {}
  })
}

// ## Cutting a client off

type Wait = batch | list | replies

// Leaves the server waiting for a new connection to read more than a socket holds. Returns how many
// lines it has asked for, besides those of batches.
fn stall(wait: Wait) -> (Worker, Int) {
  match wait {
    :batch => make_backlog(1, 4_000, size: 100)
    :list => run_all(List.filled_by(600, i => "SET j{i} {far} {"p".repeat(1_000)}"))
    :replies => {}
  }

  // This is past the limit, but what's left over fits in the 64 KB that the server still buffers.
  count = output.max_unread_replies + 15_000
  (requests, line_count) = match wait {
    :batch => ("", 0)
    :list => ("LIST\n", 601)
    :replies => ("SET\n".repeat(count), count)
  }

  worker = sign_in()
  worker.send(requests)
  (worker, line_count)
}

test "a client that reads nothing is cut off a minute after its last request, and no sooner" {
  set_time_limit(120s)
  request_count = each(0, 4)
  silence = each(58s, 63s)
  wait = each(Wait.all)
  with_server(() => {
    var (worker, line_count) = stall(wait)
    for _ in 0..request_count {
      pause(50s)
      worker.send("CANCEL nothing\n")
    }

    pause(silence)
    worker.send("SET tea {far}\n") catch Disconnected(_) {}
    if silence < 1m {
      expect worker.read_replies(line_count + request_count + 1).1.last() == "OK"
    } else {
      expect worker.read_replies(line_count + request_count + 1) fails Disconnected {}
      worker = sign_in()
      if wait is :batch {
        expect worker.read() is :batch(1, lines) and lines.size == 100
      }
    }
  })
}

test "a client that reads slowly and sends nothing stays connected" {
  wait = each(Wait.all)
  with_server(() => {
    var (worker, line_count) = stall(wait)
    for _ in 0..4 {
      pause(50s)
      worker.read_ahead(20_000)
    }

    worker.send("SET tea {far}\n")
    expect worker.read_replies(line_count + 1).1.last() == "OK"
  })
}

// ## Replies that are left unread

test "a client's requests are run until it has too many replies unread, and go on when it reads" {
  limit = output.max_unread_replies
  with_server(() => {
    make_backlog(1, 4_000, size: 100)
    run_all(["SET kept {now() + 20_000}", "SET lost {now() + 20_000}"])

    var worker = sign_in()
    worker.send("SET\n".repeat(limit) + "CANCEL kept\n" + "SET\n".repeat(500) + "CANCEL lost\n")

    var bob = sign_in("bob"), deadline = now() + 1_000
    bob.send("SET tea {deadline}\n")
    expect bob.read_line() == "OK" and bob.read() == :batch(1, ["FIRED tea {deadline}"])
    expect now() <= deadline + 110

    pause(30s)
    replies = worker.read_replies(limit + 502).1
    expect replies.count(line => line == "ERR invalid") == limit + 500
    expect replies[limit] == "OK" and replies.last() == "ERR fired"
  })
}
