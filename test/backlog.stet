// Workers with a backlog, at sizes that fill real sockets. slow/backlog.stet has the cases that
// take minutes.
import tasks
import ./harness { check, far, on_fresh_server, pause, sign_in }
import ./workers { expect_only_pending, make_backlog, read_batch_or_ok }

// slow/backlog.stet runs this at larger sizes.
pub fn each_timer_is_set_again(count: Int, payload_size: Int) {
  on_fresh_server("set-again-{count}", () => {
    make_backlog(count, payload_size)
    payload = "p".repeat(payload_size)
    began = Clock.monotonic()
    var worker = sign_in(), ok_count = 0
    while ok_count < 2 * count {
      match read_batch_or_ok(edit worker) {
        some(number) => worker.send("ACK {number}\nSET j{number - 1} {far} {payload}\n")
        none => ok_count += 1
      }
    }

    check(Clock.monotonic() - began < Duration.from_ms(10 * count), "it would take 10 ms a batch")
    expect_only_pending(List.filled_by(count, i => "PENDING j{i} {far} {payload}").sorted())
  })
}

fn a_lease_moves_partway_through_a_batch() {
  on_fresh_server("partway", () => {
    var worker = sign_in()
    worker.run_all(5_000, i => "SET j{i} {far} {"p".repeat(4_000)}")
    t = Clock.now().ms() + 5_000
    worker.run_all(5_000, i => "MOVE j{i} {t}")
    worker.send("SET lease {t + 4_000}\n")
    worker.expect_line("OK")

    worker.expect_line("BATCH 1 5000")
    worker.send("MOVE lease {far}\n")
    pause(6s)
    for i in 0..5_000 { worker.expect_line("FIRED j{i} {t} {"p".repeat(4_000)}") }
    worker.send("ACK 1\nACK 2\n")
    worker.expect_lines(["OK", "OK", "ERR unknown"])
  })
}

// Leaving with batches unread resets the connection.
fn a_request_counts_if_its_client_leaves_at_once(id: Str) {
  var worker = sign_in()
  pause(20ms)
  worker.send("SET {id} {far}\n")
}

fn a_flood_delays_nobody_else() {
  flooder = sign_in()
  var bob = sign_in("bob")
  tasks.cancel_when(
    () => for number in 1..=30 {
      deadline = Clock.now().ms() + 100
      bob.send("SET j{number - 1} {deadline}\n")
      bob.expect_lines(["OK", "BATCH {number} 1", "FIRED j{number - 1} {deadline}"])
      check(Clock.now().ms() < deadline + 2_000, "the timer would be on time")
    },
    () => flooder.flood("CANCEL nothing\n".repeat(1_000)),
  )
}

fn all_are_acknowledged_before_any_is_read(count: Int) {
  var worker = sign_in(), ok_count = 0
  worker.send(List.filled_by(count, i => "ACK {count - i}\n").join(""))
  while ok_count < count {
    match read_batch_or_ok(edit worker) {
      some(number) => check(number <= count - ok_count, "batch {number} would come before its OK")
      none => ok_count += 1
    }
  }
}

fn main() {
  each_timer_is_set_again(1_000, 4_000)
  a_lease_moves_partway_through_a_batch()
  on_fresh_server("unread", () => {
    make_backlog(3_000, 4_000)
    for i in 0..10 {
      a_request_counts_if_its_client_leaves_at_once("{i}")
      pause(300ms)
    }

    a_flood_delays_nobody_else()
    all_are_acknowledged_before_any_is_read(3_000)
    expect_only_pending(List.filled_by(10, i => "PENDING {i} {far}"))
  })
}
