// Most of these tests run many times, with a different fault inside `simulate`: a crash, a power
// loss, a full disk, a failed sync or a jump of the clock, at each write and sync in turn.
import server/scenarios { move_clock, wait }
import ./helpers/scene {
  fire, next_push, now, reconnect, restart, send, send_until, sign_in, with_server,
}
import ./helpers/setup { far, hello }

with scenarios

// Lets the server recover and fire whatever is due, and returns what a new connection is then sent.
fn batches_after_recovery() -> Text {
  wait(5s)
  heard = send("ann/recovered", hello("ann"))
  heard.strip_prefix("OK\n") else panic("the client couldn't sign in: {heard}")
}

// Its first occurrence has been sent as batch 1, its second is due, and its last is at `far`.
// Returns that batch, and the deadline of the second.
fn start_overdue_job() -> (Text, Int) {
  sign_in("ann")
  interval = (far - now()) / 2 + 1_000
  first = far - 2 * interval
  batch = "BATCH 1 1\nDUE job {first} 1\n"
  expect send_until("ann", "REPEAT job {first} {interval} 3\n", now() + 2_000) == "OK\n{batch}"
  move_clock(Duration.from_ms(interval))
  (batch, first + interval)
}

// Reconnects, and sees to `ACK 1` and a SET or a REPEAT that were sent together and got no replies.
fn recover_as_advised(request: Str) {
  _ = reconnect("ann")
  expect send("ann", "ACK 1\n") == "OK\n"

  // Either reply means that the timer is set.
  expect send("ann", request).cut('\n').0 is "OK" | "ERR exists"
}

// ## Each kind of request

test "whatever fails, a confirmed SET fires and a confirmed CANCEL doesn't" {
  with_server(() => {
    sign_in("ann")
    expect send("ann", "SET egg {far}\n") == "OK\n"
    heard = simulate(() => send("ann", "SET tea {far}\nCANCEL egg\n")).lines()

    move_clock(Duration.from_ms(far - now()))
    batches = batches_after_recovery()
    tea = "FIRED tea {far}\n"
    egg = "FIRED egg {far}\n"
    expect ["", "BATCH 1 1\n{tea}", "BATCH 1 1\n{egg}", "BATCH 1 2\n{egg}{tea}"].has(batches)
    if heard.get(0) == "OK" { expect batches.contains(tea) }
    if heard.get(0) == "ERR unavailable" { expect not batches.contains(tea) }
    if heard.get(1) == "OK" { expect not batches.contains(egg) }
    if heard.get(1) == "ERR unavailable" { expect batches.contains(egg) }
  })
}

test "whatever fails as it fires, a batch that was sent comes again with the same number and timers" {
  with_server(() => {
    sign_in("ann")
    at = now() + 2_000
    expect send("ann", "SET tea {at}\nSET egg {at + 1_000}\n") == "OK\nOK\n"
    heard = simulate(() => next_push("ann") + next_push("ann"))

    move_clock(Duration.from_ms(far - now()))
    batches = batches_after_recovery()
    tea = "FIRED tea {at}\n"
    egg = "FIRED egg {at + 1_000}\n"
    expect ["BATCH 1 1\n{tea}BATCH 2 1\n{egg}", "BATCH 1 2\n{tea}{egg}"].has(batches)
    expect batches.starts_with(heard.cut_text("BYE").0)
  })
}

test "whatever fails, even in a shutdown, a batch whose ACK was confirmed is never sent again" {
  with_server(() => {
    sign_in("ann")
    first = fire("ann", "tea", 1)
    second = fire("ann", "egg", 2)
    reply = simulate(() => {
      heard = send("ann", "ACK 1\n")
      restart(:shutdown)
      heard
    })

    batches = batches_after_recovery()
    expect batches == second or (batches == first + second and reply != "OK\n")
  })
}

test "whatever fails as it's acknowledged and fires again, each occurrence is counted once" {
  with_server(() => {
    (first, deadline) = start_overdue_job()
    heard = simulate(() => send("ann", "ACK 1\n") + next_push("ann"))

    second = "BATCH 2 1\nDUE job {deadline} 1\n"
    batches = batches_after_recovery()
    expect batches == second
      or (batches == first and not heard.contains("OK") and not heard.contains("BATCH"))
    expect send_until("ann/recovered", "ACK 1\n", now() + 2_000)
      == if batches == second { "OK\n" } else { "OK\n{second}" }

    expect send("ann/recovered", "ACK 2\n") == "OK\n"
    move_clock(Duration.from_ms(far - now()))
    expect next_push("ann/recovered") == "BATCH 3 1\nDUE job {far} 1\n"
    expect send("ann/recovered", "ACK 3\nCANCEL job\n") == "OK\nERR unknown\n"
  })
}

test "whatever fails, even in a shutdown, a waiting timer whose CANCEL was confirmed fires no more" {
  with_server(() => {
    (first, deadline) = start_overdue_job()
    reply = simulate(() => {
      heard = send("ann", "CANCEL job\n")
      restart(:shutdown)
      heard
    })

    expect batches_after_recovery() == first
    heard = send_until("ann/recovered", "ACK 1\n", now() + 2_000)
    if heard == "OK\n" {
      expect reply != "ERR unavailable\n"
    } else {
      expect heard == "OK\nBATCH 2 1\nDUE job {deadline} 1\n" and reply != "OK\n"
    }
  })
}

test "whatever fails, even in a shutdown, a timer is moved or as it was, and moved if that was confirmed" {
  to = each(far - 60_000, far + 60_000)
  with_server(() => {
    sign_in("ann")
    expect send("ann", "SET lease {far} worker 7\n") == "OK\n"
    reply = simulate(() => {
      heard = send("ann", "MOVE lease {to}\n")
      restart(:shutdown)
      heard
    })

    expect batches_after_recovery() == ""
    list = send("ann/recovered", "LIST\n")
    deadline = if list == "PENDING lease {to} worker 7\nOK\n" { to } else { far }
    expect list == "PENDING lease {deadline} worker 7\nOK\n"
    if reply == "OK\n" { expect deadline == to }
    if reply == "ERR unavailable\n" { expect deadline == far }

    move_clock(Duration.from_ms(deadline - now() - 10_000))
    expect next_push("ann/recovered") == ""
    expect next_push("ann/recovered", 7s) == "BATCH 1 1\nFIRED lease {deadline} worker 7\n"
  })
}

test "whatever fails, even in a shutdown, a waiting timer keeps its line, and a confirmed MOVE" {
  with_server(() => {
    (first, deadline) = start_overdue_job()
    reply = simulate(() => {
      heard = send("ann", "MOVE job {deadline - 1}\n")
      restart(:shutdown)
      heard
    })

    expect batches_after_recovery() == first
    heard = send_until("ann/recovered", "ACK 1\n", now() + 2_000)
    if heard == "OK\nBATCH 2 1\nDUE job {deadline - 1} 1\n" {
      expect reply != "ERR unavailable\n"
    } else {
      expect heard == "OK\nBATCH 2 1\nDUE job {deadline} 1\n" and reply != "OK\n"
    }
  })
}

// ## A client that follows README.md after a lost reply

test "a client that uses an id again ends with its new timer, however much was saved before a kill" {
  request = "SET job {far} new\n"
  saved = each("", "ACK 1\n", "ACK 1\n{request}")
  with_server(() => {
    sign_in("ann")
    _ = fire("ann", "job", 1)
    _ = send("ann", saved)
    restart(:crash)

    recover_as_advised(request)
    expect reconnect("ann") == "OK\n"
    expect send("ann", "LIST\n") == "PENDING job {far} new\nOK\n"
  })
}

test "whatever fails, a client that uses an id again is woken once by its new timer" {
  set_time_limit(120s)
  previous = each("SET job 1 old", "REPEAT job 1 1 2 old")
  deadline = each(5, far)
  (request, line) = each(
    ("SET job {deadline} new\n", "FIRED job {deadline} new\n"),
    ("REPEAT job {deadline} 1000 1 new\n", "DUE job {deadline} 1 new\n"),
  )
  with_server(() => {
    sign_in("ann")
    expect send_until("ann", "{previous}\n", now() + 2_000).starts_with("OK\nBATCH 1 1\n")
    replies = simulate(() => send("ann", "ACK 1\n{request}"))
    wait(5s)
    if not replies.starts_with("OK\nOK\n") { recover_as_advised(request) }

    move_clock(Duration.from_ms(far - now()))
    expect batches_after_recovery() == "BATCH 2 1\n{line}"
    expect send_until("ann/recovered", "ACK 2\nLIST\n", now() + 2_000) == "OK\nOK\n"
  })
}

test "whatever fails, a client that uses an id again once a CANCEL gets ERR unknown has one timer" {
  request = "SET job {far} new\n"
  with_server(() => {
    sign_in("ann")
    expect send_until("ann", "REPEAT job 1 {far} 2\n", now() + 2_000)
      == "OK\nBATCH 1 1\nDUE job 1 1\n"
    expect send("ann", "CANCEL job\nCANCEL job\nACK 1\nCANCEL job\n")
      == "OK\nERR fired\nOK\nERR unknown\n"
    reply = simulate(() => send("ann", request))

    expect batches_after_recovery() == ""
    was_saved = send("ann/recovered", "LIST\n") != "OK\n"
    expect was_saved or reply != "OK\n"
    expect send("ann/recovered", request) == if was_saved { "ERR exists\n" } else { "OK\n" }
    expect send("ann/recovered", "LIST\n") == "PENDING job {far} new\nOK\n"
    expect next_push("ann/recovered") == ""
  })
}
