// Signing in, closing, being replaced, and sending many requests at once.
import tasks
import server/scenarios {
  checkpoint, move_clock, send_sigterm, set_disk_fault, start, wait, write_bytes, write_bytes_until,
}
import ./helpers/scene { fire, now, receive, send, sign_in, with_server }
import ./helpers/setup { far, hello }

with scenarios

// ## Connections

test "a connection is closed unless it begins with a valid token" {
  (first_line, goodbye) = each((hello("eve"), "BYE denied\n"), ("SET a 1 x\n", "BYE syntax\n"))
  with_server(() => {
    reply = write_bytes("stranger", "{first_line}{hello("ann")}", 1s)
    expect reply.bytes() == goodbye and reply.is_closed()
  })
}

test "a second HELLO or an empty line closes the connection, and nothing is set for another client" {
  line = each(hello("bob"), "\n")
  with_server(() => {
    sign_in("ann")
    reply = write_bytes("ann", "SET a {far}\n{line}SET b {far}\n", 1s)
    expect reply.bytes() == "OK\nBYE syntax\n" and reply.is_closed()

    for name in ["ann/2", "bob"] { sign_in(name) }
    expect send("ann/2", "LIST\n") == "PENDING a {far}\nOK\n"
    expect send("bob", "LIST\n") == "OK\n"
  })
}

test "a client keeps its timers while it has no token, and when it gets a new one" {
  with_server(tick: "100ms", () => {
    sign_in("ann")
    t = now() + 1_500
    expect send("ann", "SET tea {t} x\nSET egg {far}\n") == "OK\nOK\n"

    start(["TOKENS=bob:bob-0123456789abcdef"])
    wait(2s)
    expect send("ann/2", hello("ann")) == "BYE denied\n"

    start(["TOKENS=ann:new-0123456789abcdef"])
    expect send("ann/3", hello("ann")) == "BYE denied\n"
    expect send("ann/4", hello("new")) == "OK\nBATCH 1 1\nFIRED tea {t} x\n"
    expect send("ann/4", "LIST\n") == "PENDING egg {far}\nOK\n"
  })
}

test "a line that isn't a request closes the connection, and the lines after it aren't run" {
  (line, reason) = each(("SNOOZE a", "syntax"), ("SET a 1 {"x".repeat(5_000)}", "too_long"))
  with_server(() => {
    sign_in("ann")
    reply = write_bytes("ann", "SET a {far}\n{line}\nSET b {far}\n", 1s)
    expect reply.bytes() == "OK\nBYE {reason}\n" and reply.is_closed()

    sign_in("ann/2")
    expect send("ann/2", "SET a {far}\nSET b {far}\n") == "ERR exists\nOK\n"
  })
}

test "a connection that's silent for a minute before HELLO or inside a line is closed" {
  is_signed_in = each(false, true)
  with_server(() => {
    if is_signed_in { sign_in("ann") }
    expect write_bytes("ann", if is_signed_in { "SET tea" } else { "" }, 59s).bytes() == ""
    reply = write_bytes("ann", "", 2s)
    expect reply.bytes() == "BYE idle\n" and reply.is_closed()
  })
}

test "a shutdown doesn't wait for an idle client" {
  with_server(() => {
    sign_in("ann")
    since = checkpoint()
    send_sigterm()
    expect since.exit_codes() == [0]
    expect checkpoint().at - since.at < 1000
    expect receive("ann") == "BYE shutdown\n"
  })
}

test "a shutdown lets a client read the rest of its batch, but not for long" {
  is_reading = each(true, false)
  payload = "p".repeat(4_000)
  with_server(() => {
    sign_in("ann")
    at = now() + 3_600_000
    expect send("ann", List.filled_by(60, i => "SET {i} {at} {payload}\n").join(""))
      == "OK\n".repeat(60)
    move_clock(1h)
    wait(2s)

    since = checkpoint()
    _ = tasks.all(send_sigterm, () => if is_reading {
      wait(2s)
      fired = List.filled_by(60, i => "FIRED {i} {at} {payload}\n").join("")
      expect receive("ann") == "BATCH 1 60\n{fired}BYE shutdown\n"
    })

    expect since.exit_codes() == [0] and checkpoint().at - since.at < 4_000
  })
}

test "a shutdown answers the requests that have arrived" {
  with_server(() => {
    sign_in("ann")
    set_disk_fault(:slow(200ms))
    _ = write_bytes("ann", "SET a {far}\nLIST\nSET b {far}\n", 10ms)
    send_sigterm()
    expect receive("ann") == "OK\nPENDING a {far}\nOK\nOK\nBYE shutdown\n"
  })
}

// ## Several connections

test "a client's new connection replaces its old one" {
  with_server(() => {
    sign_in("ann")
    sign_in("bob")
    batch = fire("ann", "tea", 1)
    expect send("ann/2", hello("ann")) == "OK\n{batch}"

    farewell = write_bytes("ann", "", 1s)
    expect farewell.bytes() == "BYE replaced\n" and farewell.is_closed()
    _ = fire("ann/2", "egg", 2)
    _ = fire("bob", "bus", 1)
  })
}

test "a connection that's replaced while it waits for a slow disk is told so" {
  requests = each("", "LIST\n", "SET egg {far}\n")
  with_server(() => {
    sign_in("ann")
    sign_in("bob")
    set_disk_fault(:slow(4s))
    _ = write_bytes("bob", "SET bus {far}\n", 10ms)
    _ = write_bytes("ann", requests, 10ms)
    sign_in("ann/2")

    farewell = write_bytes_until("ann", "", 1m, reply => reply.is_closed())
    expect farewell.bytes() == "BYE replaced\n"
  })
}

// ## Pipelining

test "changes that are sent together share their waits for the disk" {
  ending = each("\n", "\r\n")
  with_server(() => {
    sign_in("ann")
    set_disk_fault(:slow(30ms))
    sets = List.filled_by(300, i => "SET {i} {far}{ending}")
    expect send("ann", sets.join("")) == "OK\n".repeat(300)
  })
}

test "the check for memory doesn't make a SET wait for another client's change to be saved" {
  with_server(() => {
    sign_in("ann")
    sign_in("bob")
    set_disk_fault(:slow(4s))
    _ = write_bytes("bob", "SET bus {far}\n", 10ms)
    _ = write_bytes("ann", "SET egg {far}\n", 10ms)

    // If the SET hadn't run yet, replacing its connection would drop it.
    sign_in("ann/2")
    expect write_bytes("ann/2", "LIST\n", 1m).bytes() == "PENDING egg {far}\nOK\n"
  })
}

test "requests that are sent together are run and answered in order" {
  with_server(() => {
    sign_in("ann")
    requests = "SET a {far}\nSET a {far}\nLIST\nCANCEL a\nSET b\nSET a {far} again\r\nSET c 40"
    expect send("ann", requests) == "OK\nERR exists\nPENDING a {far}\nOK\nOK\nERR invalid\nOK\n"
    expect send("ann", "00000000000\nLIST\n") == "OK\nPENDING a {far} again\nPENDING c {far}\nOK\n"
  })
}
