// Moving timers. These tests are timed for the default tick.
import server/scenarios
import ./helpers/scene {
  Outage, next_push, now, reconnect, restart, send, send_and_tick, send_until, sign_in, with_server,
}
import ./helpers/setup { far }

with scenarios

test "a timer that's moved later keeps its payload, and only fires at its new deadline" {
  with_server(tick: "100ms", () => {
    sign_in("ann")
    t = now() + 1_000
    expect send_until("ann", "SET lease {t} worker 7\nMOVE lease {t + 1_000}\nLIST\n", t + 999)
      == "OK\nOK\nPENDING lease {t + 1_000} worker 7\nOK\n"
    expect send_and_tick("ann", "") == "BATCH 1 1\nFIRED lease {t + 1_000} worker 7\n"
  })
}

test "a timer that's moved into the past fires on the next tick" {
  with_server(tick: "100ms", () => {
    sign_in("ann")
    expect send("ann", "SET far {far} x\nSET near 3000000000000\n") == "OK\nOK\n"
    expect send_and_tick("ann", "MOVE far 5\n") == "OK\nBATCH 1 1\nFIRED far 5 x\n"
    expect send("ann", "LIST\n") == "PENDING near 3000000000000\nOK\n"
  })
}

test "in a tie, a moved timer keeps the place of its SET" {
  with_server(tick: "100ms", () => {
    sign_in("ann")
    t = now() + 1_000
    requests = "SET a {far}\nSET b {t}\nSET c {t + 500}\nMOVE c {t}\nMOVE a {t}\n"
    expect send_until("ann", requests, t + 1_000)
      == "OK\n".repeat(5) + "BATCH 1 3\nFIRED a {t}\nFIRED b {t}\nFIRED c {t}\n"
  })
}

test "a repeating timer that's moved has as many left, whatever restarts follow" {
  with_server(tick: "100ms", () => {
    sign_in("ann")
    t = now() - 9_000_000
    expect send_and_tick("ann", "REPEAT job {t} 3600000 5 x\n")
      == "OK\nBATCH 1 1\nDUE job {t} 3 x\n"
    expect send("ann", "ACK 1\nMOVE job {t + 12_600_000}\n") == "OK\nOK\n"
    list = "REPEATING job {t + 12_600_000} 3600000 2 x\nOK\n"
    expect send("ann", "LIST\n") == list

    for outage in [Outage.crash, :shutdown] {
      restart(outage)
      expect reconnect("ann") == "OK\n"
      expect send("ann", "LIST\n") == list
    }
  })
}

test "a waiting timer that's moved keeps its line, and goes by its new deadline after the ACK" {
  outage = each(Outage.all)
  with_server(tick: "100ms", () => {
    sign_in("ann")
    t = now() - 9_000_000
    batch = "BATCH 1 1\nDUE job {t} 3 x\n"
    expect send_and_tick("ann", "REPEAT job {t} 3600000 5 x\n") == "OK\n{batch}"
    expect send_until("ann", "MOVE job {t + 7_000_000}\n", now() + 1_000) == "OK\n"

    restart(outage)
    expect reconnect("ann") == "OK\n{batch}"
    expect send("ann", "LIST\n") == "REPEATING job {t + 7_000_000} 3600000 2 x\nOK\n"
    expect send_and_tick("ann", "ACK 1\n") == "OK\nBATCH 2 1\nDUE job {t + 7_000_000} 1 x\n"
    expect send("ann", "LIST\n") == "REPEATING job {t + 10_600_000} 3600000 1 x\nOK\n"
  })
}

test "a MOVE needs no quota, and only finds a timer that its client still has" {
  with_server(max_timers: "1", tick: "100ms", () => {
    sign_in("ann")
    sign_in("bob")
    expect send("ann", "SET a {far}\nMOVE a {far + 1}\nMOVE a {far + 1}\n") == "OK\nOK\nOK\n"
    expect send("bob", "MOVE a 1\n") == "ERR unknown\n"
    expect send("ann", "LIST\n") == "PENDING a {far + 1}\nOK\n"
    expect send("ann", "CANCEL a\nMOVE a 1\n") == "OK\nERR unknown\n"
    expect next_push("ann") == ""
  })
}

test "a MOVE can't bring back a timer when all that's left of it is in a batch" {
  (request, line, cancels) = each(
    ("SET a 1", "FIRED a 1", false),
    ("REPEAT a 1 1 2", "DUE a 1 2", false),
    ("REPEAT a 1 {far} 2", "DUE a 1 1", true),
  )
  with_server(tick: "100ms", () => {
    sign_in("ann")
    expect send_and_tick("ann", "{request}\n") == "OK\nBATCH 1 1\n{line}\n"
    if cancels { expect send("ann", "CANCEL a\n") == "OK\n" }
    expect send("ann", "MOVE a 2\nLIST\nACK 1\nMOVE a 2\n") == "ERR fired\nOK\nOK\nERR unknown\n"
    expect next_push("ann") == ""
  })
}

test "a MOVE may take a series to the end of the year 9999, but not past it" {
  with_server(tick: "100ms", () => {
    sign_in("ann")
    expect send("ann", "REPEAT r {far} 1000 2\n") == "OK\n"
    for bad in ["", " r", " r -1", " r 5 x", " r 253402300800000", " r 253402300799000"] {
      expect send("ann", "MOVE{bad}\nLIST\n") == "ERR invalid\nREPEATING r {far} 1000 2\nOK\n"
    }

    expect send("ann", "MOVE r 253402300798999\n") == "OK\n"
  })
}
