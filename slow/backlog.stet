// The workers with a backlog that take too long for the gate, about ten minutes in all. Run this in
// an empty folder, with the built program's path in PROGRAM and a free port in PORT.
import tasks
import ../test/backlog { each_timer_is_set_again }
import ../test/harness { check, far, on_fresh_server, pause, sign_in }
import ../test/workers { expect_only_pending, make_backlog, read_batch_or_ok }

fn a_steady_worker_gets_on(count: Int, payload_size: Int, pace: Duration) {
  on_fresh_server("steady-{count}", () => {
    make_backlog(count, payload_size)
    began = Clock.monotonic()
    var worker = sign_in(), last = 0
    while Clock.monotonic() - began < 100s {
      last = read_batch_or_ok(edit worker) else continue
      pause(pace)
      worker.send("ACK {last}\n")
    }

    pause(2s)
    check(not worker.is_reset(), "the worker would still be connected")
    worker = sign_in()
    check(read_batch_or_ok(edit worker) == last + 1, "every ACK would count")
  })
}

// The worker reads ten batches a second until the lease would have run out, and then the rest.
fn a_lease_is_changed_in_time(name: Str, request: Str, list: [Text]) {
  on_fresh_server(name, () => {
    make_backlog(3_000, 4_000)
    var worker = sign_in(), ok_count = 0, last = 0
    worker.send("SET lease {Clock.now().ms() + 10_000}\n")
    while last < 3_000 or ok_count < 2 {
      last = read_batch_or_ok(edit worker) else {
        ok_count += 1
        continue
      }

      if last == 20 { worker.send("{request}\n") }
      if last < 120 { pause(100ms) }
    }

    worker.send(List.filled_by(3_000, i => "ACK {i + 1}\n").join(""))
    for _ in 0..3_000 { worker.expect_line("OK") }
    expect_only_pending(list)
  })
}

fn a_silent_client_is_cut_off() {
  on_fresh_server("silent", () => {
    make_backlog(3_000, 4_000)
    worker = sign_in()
    pause(55s)
    check(not worker.is_reset(), "it would have a minute")
    pause(15s)
    check(worker.is_reset(), "it would be cut off")
    expect_whole_backlog(3_000)
  })
}

// The server stops taking its requests within a few seconds, and that's when its minute begins.
fn a_client_that_only_sends_is_cut_off() {
  on_fresh_server("only-sends", () => {
    make_backlog(3_000, 4_000)
    worker = sign_in()
    began = Clock.monotonic()
    tasks.idle_write_timeout(2m, () => worker.flood("CANCEL nothing\n".repeat(1_000)))
    lasted = Clock.monotonic() - began
    check(60s <= lasted <= 75s, "it would be reset after about a minute, and not {lasted}")
    expect_whole_backlog(3_000)
  })
}

fn expect_whole_backlog(count: Int) {
  var worker = sign_in()
  for number in 1..=count {
    check(read_batch_or_ok(edit worker) == number, "no batch would be lost")
  }
}

fn main() {
  a_steady_worker_gets_on(1_000, 1_000, 1s)
  a_steady_worker_gets_on(10_000, 20, 100ms)
  each_timer_is_set_again(10_000, 1_000)
  each_timer_is_set_again(30_000, 200)
  a_lease_is_changed_in_time("cancel", "CANCEL lease", [])
  a_lease_is_changed_in_time("move", "MOVE lease {far}", ["PENDING lease {far}"])
  a_silent_client_is_cut_off()
  a_client_that_only_sends_is_cut_off()
}
