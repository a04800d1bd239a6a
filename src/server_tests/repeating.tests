// Timers that repeat. These tests are timed for the default tick.
import server/scenarios { move_clock }
import ./helpers/scene {
  Outage, next_push, now, reconnect, restart, send, send_and_tick, send_until, sign_in, with_server,
}
import ./helpers/setup { far }

with scenarios

test "missed occurrences arrive as one line, which holds the id until it's acknowledged" {
  with_server(tick: "100ms", () => {
    sign_in("ann")
    expect send_and_tick("ann", "REPEAT pill 1000 500 3 take one\n")
      == "OK\nBATCH 1 1\nDUE pill 1000 3 take one\n"
    expect send("ann", "LIST\nCANCEL pill\nSET pill 1\n") == "OK\nERR fired\nERR exists\n"
    expect send("ann", "ACK 1\nCANCEL pill\n") == "OK\nERR unknown\n"
    expect next_push("ann") == ""
  })
}

test "a waiting timer is listed from its next occurrence, and its batch outlasts restarts" {
  with_server(tick: "100ms", () => {
    sign_in("ann")
    t = now() - 9_000_000
    batch = "BATCH 1 1\nDUE job {t} 3 x\n"
    list = "PENDING a {far}\nREPEATING job {t + 10_800_000} 3600000 2 x\nPENDING z {far}\nOK\n"
    expect send_and_tick("ann", "SET a {far}\nSET z {far}\nREPEAT job {t} 3600000 5 x\n")
      == "OK\nOK\nOK\n{batch}"
    expect send("ann", "LIST\n") == list

    for outage in [Outage.crash, :shutdown] {
      restart(outage)
      expect reconnect("ann") == "OK\n{batch}"
      expect send("ann", "LIST\n") == list
    }

    expect send("ann", "ACK 1\nLIST\n") == "OK\n{list}"
    sign_in("bob")
    expect send("bob", "LIST\nCANCEL job\n") == "OK\nERR unknown\n"
  })
}

test "a timer waits for its own batch's ACK, holds up no other, and keeps to its times" {
  with_server(tick: "100ms", () => {
    sign_in("ann")
    t = now() + 1_000
    expect send_until("ann", "REPEAT beat {t} 1000 forever\nSET tea {t + 2_000}\n", t - 1)
      == "OK\nOK\n"
    expect send_until("ann", "", t + 1_999) == "BATCH 1 1\nDUE beat {t} 1\n"
    expect send_until("ann", "", t + 2_110) == "BATCH 2 1\nFIRED tea {t + 2_000}\n"
    expect send_until("ann", "ACK 2\n", t + 3_500) == "OK\n"
    expect send_until("ann", "ACK 1\n", t + 4_200) == "OK\nBATCH 3 1\nDUE beat {t + 1_000} 3\n"
    expect send_until("ann", "ACK 1\n", t + 4_500) == "OK\n"
    expect send_and_tick("ann", "ACK 3\n") == "OK\nBATCH 4 1\nDUE beat {t + 4_000} 1\n"
  })
}

test "in a tie, every occurrence keeps the place of its REPEAT" {
  with_server(tick: "100ms", () => {
    sign_in("ann")
    t = now() + 1_000
    next = t + 1_000
    expect send_until("ann", "SET a {next}\nREPEAT r {t} 1000 2\nSET b {next}\n", t + 110)
      == "OK\nOK\nOK\nBATCH 1 1\nDUE r {t} 1\n"
    expect send_until("ann", "ACK 1\n", next + 110)
      == "OK\nBATCH 2 3\nFIRED a {next}\nDUE r {next} 1\nFIRED b {next}\n"
  })
}

test "cancelling a waiting timer drops its later occurrences, but not its line" {
  outage = each(Outage.all)
  with_server(tick: "100ms", () => {
    sign_in("ann")
    t = now() + 1_000
    batch = "BATCH 1 1\nDUE poll {t} 1\n"
    expect send_until("ann", "REPEAT poll {t} 1000 forever\n", t + 110) == "OK\n{batch}"
    expect send("ann", "CANCEL poll\nCANCEL poll\nLIST\nREPEAT poll 1 1 1\n")
      == "OK\nERR fired\nOK\nERR exists\n"

    restart(outage)
    expect reconnect("ann") == "OK\n{batch}"
    expect send_until("ann", "ACK 1\n", t + 4_000) == "OK\n"
    expect send("ann", "SET poll {far}\n") == "OK\n"
  })
}

test "a repeating timer counts as one until its last ACK, and a full quota doesn't stop it" {
  with_server(max_timers: "1", tick: "100ms", () => {
    sign_in("ann")
    t = now() + 1_000
    expect send_until("ann", "REPEAT r {t} 1000 2\nSET s 1\n", t + 110)
      == "OK\nERR quota\nBATCH 1 1\nDUE r {t} 1\n"
    expect send_until("ann", "SET s 1\nACK 1\nSET s 1\nREPEAT s 1 1 1\n", t + 1_110)
      == "ERR quota\nOK\nERR quota\nERR quota\nBATCH 2 1\nDUE r {t + 1_000} 1\n"
    expect send("ann", "SET s 1\nACK 2\nSET s {far}\n") == "ERR quota\nOK\nOK\n"
  })
}

test "no occurrence is counted again, or early, when the clock is set back and then forward" {
  with_server(tick: "100ms", () => {
    sign_in("ann")
    t = now() - 150_000
    expect send_and_tick("ann", "REPEAT r {t} 60000 forever\n") == "OK\nBATCH 1 1\nDUE r {t} 3\n"
    move_clock(-2m)
    expect send_until("ann", "ACK 1\n", t + 179_999) == "OK\n"
    expect send_and_tick("ann", "") == "BATCH 2 1\nDUE r {t + 180_000} 1\n"
    move_clock(10m)
    expect send_and_tick("ann", "ACK 2\n") == "OK\nBATCH 3 1\nDUE r {t + 240_000} 10\n"
  })
}

test "a REPEAT may reach the end of the year 9999, but not pass it" {
  with_server(tick: "100ms", () => {
    sign_in("ann")
    end = 253_402_300_799_999
    for bad in ["0 0 1", "0 1 0", "0 1000", "0 1000 always", "0 {end + 1} 1", "{end} 1 2"] {
      expect send("ann", "REPEAT x {bad}\n") == "ERR invalid\n"
    }

    largest = "{"i".repeat(64)} {end} {end} forever {"p".repeat(4_096)}"
    expect send("ann", "REPEAT x {end - 1} 1 2\nREPEAT {largest}\n") == "OK\nOK\n"
    expect send("ann", "LIST\n") == "REPEATING {largest}\nREPEATING x {end - 1} 1 2\nOK\n"
  })
}

test "any number of missed occurrences arrive on the next tick" {
  with_server(tick: "100ms", () => {
    sign_in("ann")
    end = 253_402_300_799_999
    expect send_and_tick("ann", "REPEAT many 0 1 1000000000000\n")
      == "OK\nBATCH 1 1\nDUE many 0 1000000000000\n"
    expect send_and_tick("ann", "REPEAT rare 0 {end} forever\n") == "OK\nBATCH 2 1\nDUE rare 0 1\n"
    expect send("ann", "LIST\n") == "REPEATING rare {end} {end} forever\nOK\n"
  })
}
