// These tests run the real main on a simulated network, disk and clock, so a wait takes no time and
// a race can be repeated.
import server/scenarios {
  checkpoint, close, kill, move_clock, power_loss, send_sigterm, set_disk_fault, start, wait,
  write_bytes, write_bytes_until,
}

with scenarios

// A deadline that no test reaches.
const far = 4_000_000_000_000

// Starts the server with the clients ann and bob, and runs `scenario` against it.
fn with_server(scenario: fn(), max_timers: Str = "1000", tick: Str = "1s") {
  tokens = "TOKENS=ann:ann-0123456789abcdef,bob:bob-0123456789abcdef"
  scenarios.run(
    main,
    settings: [tokens, "--listen", "127.0.0.1:8090", "--tick", tick, "--max-timers", max_timers],
    scenario,
  )
}

// Sends text on the named connection, which stays open, and returns what arrives within a second.
fn send(connection: Str, text: Str) -> Text {
  write_bytes(connection, text, 1s).bytes().utf8_lossy()
}

fn receive(connection: Str) -> Text { send(connection, "") }

fn hello(name: Str) -> Text { "HELLO {name}-0123456789abcdef\n" }

// Opens a connection. Its name is the client's, as in "ann", or "ann/2" for a later one.
fn sign_in(connection: Str) {
  expect send(connection, hello(connection.cut('/').0)) == "OK\n"
}

// ## Connections

test "a connection is closed unless it begins with a valid token" {
  (first_line, goodbye) = each((hello("eve"), "BYE denied\n"), ("SET a 1 x\n", "BYE syntax\n"))
  with_server(() => {
    reply = write_bytes("stranger", "{first_line}{hello("ann")}", 1s)
    expect reply.bytes() == goodbye and reply.is_closed()
  })
}

test "a second HELLO or an empty line closes the connection, and nothing is set for another client" {
  line = each(hello("bob"), "\n")
  with_server(() => {
    sign_in("ann")
    reply = write_bytes("ann", "SET a {far}\n{line}SET b {far}\n", 1s)
    expect reply.bytes() == "OK\nBYE syntax\n" and reply.is_closed()

    for name in ["ann/2", "bob"] { sign_in(name) }
    expect send("ann/2", "LIST\n") == "PENDING a {far}\nOK\n"
    expect send("bob", "LIST\n") == "OK\n"
  })
}

test "a client keeps its timers while it has no token, and when it gets a new one" {
  with_server(tick: "100ms", () => {
    sign_in("ann")
    t = now() + 1_500
    expect send("ann", "SET tea {t} x\nSET egg {far}\n") == "OK\nOK\n"

    start(["TOKENS=bob:bob-0123456789abcdef"])
    wait(2s)
    expect send("ann/2", hello("ann")) == "BYE denied\n"

    start(["TOKENS=ann:new-0123456789abcdef"])
    expect send("ann/3", hello("ann")) == "BYE denied\n"
    expect send("ann/4", hello("new")) == "OK\nBATCH 1 1\nFIRED tea {t} x\n"
    expect send("ann/4", "LIST\n") == "PENDING egg {far}\nOK\n"
  })
}

test "a line that isn't a request closes the connection, and the lines after it aren't run" {
  (line, reason) = each(("SNOOZE a", "syntax"), ("SET a 1 {"x".repeat(5_000)}", "too_long"))
  with_server(() => {
    sign_in("ann")
    reply = write_bytes("ann", "SET a {far}\n{line}\nSET b {far}\n", 1s)
    expect reply.bytes() == "OK\nBYE {reason}\n" and reply.is_closed()

    sign_in("ann/2")
    expect send("ann/2", "SET a {far}\nSET b {far}\n") == "ERR exists\nOK\n"
  })
}

test "a connection that's silent for a minute before HELLO or inside a line is closed" {
  is_signed_in = each(false, true)
  with_server(() => {
    if is_signed_in { sign_in("ann") }
    expect write_bytes("ann", if is_signed_in { "SET tea" } else { "" }, 59s).bytes() == ""
    reply = write_bytes("ann", "", 2s)
    expect reply.bytes() == "BYE idle\n" and reply.is_closed()
  })
}

test "a shutdown doesn't wait for an idle client" {
  with_server(() => {
    sign_in("ann")
    since = checkpoint()
    send_sigterm()
    expect since.exit_codes() == [0]
    expect checkpoint().at - since.at < 1000
    expect receive("ann") == "BYE shutdown\n"
  })
}

test "a shutdown lets a client read the rest of its batch, but not for long" {
  is_reading = each(true, false)
  payload = "p".repeat(4_000)
  with_server(() => {
    sign_in("ann")
    at = now() + 3_600_000
    expect send("ann", List.filled_by(60, i => "SET {i} {at} {payload}\n").join(""))
      == "OK\n".repeat(60)
    move_clock(1h)
    wait(2s)

    since = checkpoint()
    _ = tasks.all(send_sigterm, () => if is_reading {
      wait(2s)
      fired = List.filled_by(60, i => "FIRED {i} {at} {payload}\n").join("")
      expect receive("ann") == "BATCH 1 60\n{fired}BYE shutdown\n"
    })

    expect since.exit_codes() == [0] and checkpoint().at - since.at < 4_000
  })
}

test "a shutdown answers the requests that have arrived" {
  with_server(() => {
    sign_in("ann")
    set_disk_fault(:slow(200ms))
    _ = write_bytes("ann", "SET a {far}\nLIST\nSET b {far}\n", 10ms)
    send_sigterm()
    expect receive("ann") == "OK\nPENDING a {far}\nOK\nOK\nBYE shutdown\n"
  })
}

// ## Setting timers

test "an id can only be set once, but each client has its own ids" {
  with_server(() => {
    sign_in("ann")
    sign_in("bob")
    expect send("ann", "SET tea {far} green\nSET tea {far} black\n") == "OK\nERR exists\n"
    expect send("bob", "SET tea soon\nSET tea {far} mint\n") == "ERR invalid\nOK\n"
  })
}

type Outage = crash | power_cut | shutdown

// After a shutdown the server starts from a snapshot, and otherwise from its log.
fn restart(outage: Outage) {
  match outage {
    :crash => kill()
    :power_cut => power_loss()
    :shutdown => send_sigterm()
  }

  start([])
}

test "a confirmed timer outlasts a restart" {
  outage = each(Outage.all)
  with_server(() => {
    sign_in("ann")
    expect send("ann", "SET tea {far}\n") == "OK\n"
    restart(outage)
    sign_in("ann/2")
    expect send("ann/2", "SET tea {far}\n") == "ERR exists\n"
  })
}

test "a timer that can't be saved isn't set" {
  with_server(() => {
    sign_in("ann")
    set_disk_fault(:full)
    expect send("ann", "SET tea {far}\n") == "ERR unavailable\n"
    set_disk_fault(:ok)
    wait(5s)
    expect send("ann", "SET tea {far}\n") == "OK\n"
  })
}

test "a client isn't told that nothing was done when a change may have been saved" {
  with_server(() => {
    sign_in("ann")
    set_disk_fault(:error)
    expect write_bytes("ann", "SET tea {far}\n", 1m).bytes() == "ERR uncertain\n"

    // The server saves it after all, once the disk works again.
    set_disk_fault(:ok)
    wait(5s)
    expect send("ann", "SET tea {far}\n") == "ERR exists\n"
  })
}

test "while a change can't be saved, nobody is shown timers or batches that it might affect" {
  with_server(() => {
    sign_in("ann")
    set_disk_fault(:error)
    heard = write_bytes("ann", "SET tea 1\nLIST\n", 1m).bytes()
    expect heard == "ERR uncertain\nERR unavailable\n"

    reply = write_bytes_until("ann/2", hello("ann"), 1m, reply => reply.is_closed())
    expect reply.bytes() == "OK\nBYE unavailable\n"
  })
}

// ## Listing timers

test "a client lists its own timers, in order of id" {
  with_server(() => {
    sign_in("ann")
    sign_in("bob")
    expect send("ann", "SET tea {far} two  cups\nSET egg {far + 1}\n") == "OK\nOK\n"
    expect send("bob", "LIST\nSET bus {far}\n") == "OK\nOK\n"
    expect send("ann", "LIST\n") == "PENDING egg {far + 1}\nPENDING tea {far} two  cups\nOK\n"
    expect send("bob", "LIST\n") == "PENDING bus {far}\nOK\n"
  })
}

test "a list that takes several pages has each timer once" {
  count = each(engine.page_size, engine.page_size + 1)
  ids = List.filled_by(count, i => i.zero_pad(3))
  with_server(() => {
    sign_in("ann")
    for id in ids { expect send("ann", "SET {id} {far}\n") == "OK\n" }
    expect send("ann", "LIST\n") == ids.map(id => "PENDING {id} {far}\n").join("") + "OK\n"
  })
}

// ## Firing timers

fn now() -> Int { checkpoint().at }

// Returns the next text that the server sends, which has to begin within `limit`.
fn next_push(connection: Str, limit: Duration = 5s) -> Text {
  write_bytes(connection, "", limit).bytes().utf8_lossy()
}

test "a timer is sent to its owner alone, on the first tick after its deadline" {
  with_server(() => {
    sign_in("ann")
    sign_in("bob")
    deadline = now() + 90_000  // This is longer than a stranger may stay silent.
    expect send("ann", "SET tea {deadline} two cups\n") == "OK\n"
    expect next_push("ann", Duration.from_ms(deadline - now() - 1)) == ""
    expect next_push("ann", 1100ms) == "BATCH 1 1\nFIRED tea {deadline} two cups\n"
    expect next_push("ann") == "" and receive("bob") == ""
    expect send("ann", "LIST\n") == "OK\n"
    expect send("bob", "ACK 1\n") == "ERR unknown\n"
  })
}

test "the timers of one tick are one batch, by deadline and then in the order that they were set" {
  with_server(() => {
    sign_in("ann")
    at = now() + 3_600_000
    sets = "SET z {at + 9}\nSET y {at}\nSET a {at + 9}\nSET m {at + 9}\nSET later {far}\n"
    expect send("ann", sets) == "OK\n".repeat(5)
    move_clock(2h)
    expect next_push("ann")
      == "BATCH 1 4\nFIRED y {at}\nFIRED z {at + 9}\nFIRED a {at + 9}\nFIRED m {at + 9}\n"
  })
}

test "a timer waits for its deadline when the clock is set back" {
  with_server(() => {
    sign_in("ann")
    deadline = now() + 3_000
    expect send("ann", "SET tea {deadline}\n") == "OK\n"
    move_clock(-10s)
    expect next_push("ann", 10s) == ""
    expect next_push("ann") == "BATCH 1 1\nFIRED tea {deadline}\n"
  })
}

// Sets a timer for two seconds from now, waits for it to be sent as batch `number`, and returns
// that.
fn fire(connection: Str, id: Str, number: Int) -> Text {
  deadline = now() + 2_000
  expect send(connection, "SET {id} {deadline}\n") == "OK\n"
  batch = next_push(connection)
  expect batch == "BATCH {number} 1\nFIRED {id} {deadline}\n"
  batch
}

test "a client that reconnects is sent just the batches that it didn't acknowledge" {
  outage = each(none, some(Outage.crash), some(Outage.power_cut), some(Outage.shutdown))
  with_server(() => {
    sign_in("ann")
    first = fire("ann", "a", 1)
    _ = fire("ann", "b", 2)
    third = fire("ann", "c", 3)
    expect send("ann", "ACK 2\nACK 2\nACK 4\nACK 0\n") == "OK\nOK\nERR unknown\nERR unknown\n"
    close("ann")
    if outage is some(kind) { restart(kind) }

    expect send("ann/2", hello("ann")) == "OK\n{first}{third}"
    expect send("ann/2", "ACK 3\nACK 1\n") == "OK\nOK\n"
    close("ann/2")
    if outage is some(kind) { restart(kind) }

    sign_in("ann/3")
    _ = fire("ann/3", "a", 4)
  })
}

test "half a request doesn't hold up a client's batches" {
  with_server(() => {
    sign_in("ann")
    at = now() + 3_000
    expect send("ann", "SET tea {at}\nSET egg {at + 3_000}\nLI") == "OK\nOK\n"
    expect next_push("ann") == "BATCH 1 1\nFIRED tea {at}\n"
    expect next_push("ann") == "BATCH 2 1\nFIRED egg {at + 3_000}\n"
    expect send("ann", "ST\n") == "OK\n"
  })
}

test "a timer that fell due while the server was down fires when it's back" {
  with_server(() => {
    sign_in("ann")
    deadline = now() + 5_000
    expect send("ann", "SET tea {deadline}\n") == "OK\n"
    kill()
    wait(1m)
    start([])
    wait(2s)
    expect send("ann/2", hello("ann")) == "OK\nBATCH 1 1\nFIRED tea {deadline}\n"
  })
}

test "a client that was away for many ticks is sent each batch once" {
  count = engine.page_size + 1
  with_server(() => {
    sign_in("ann")
    at = now() + 3_600_000
    for i in 0..count { expect send("ann", "SET {i} {at + i * 60_000}\n") == "OK\n" }
    close("ann")
    move_clock(Duration.from_ms(at - now()))
    for _ in 0..count {
      wait(1500ms)
      move_clock(58_500ms)
    }

    batches = List.filled_by(count, i => "BATCH {i + 1} 1\nFIRED {i} {at + i * 60_000}\n")
    expect send("ann/2", hello("ann")) == "OK\n" + batches.join("")
  })
}

test "on a full disk a timer fires late, and isn't sent before that's saved" {
  with_server(() => {
    sign_in("ann")
    since = checkpoint()
    deadline = now() + 2_000
    expect send("ann", "SET tea {deadline}\n") == "OK\n"
    set_disk_fault(:full)
    expect next_push("ann", 10s) == ""
    expect since.was_logged("timers can't fire")

    set_disk_fault(:ok)
    expect next_push("ann") == "BATCH 1 1\nFIRED tea {deadline}\n"
  })
}

test "a tick with nothing due doesn't need the disk" {
  with_server(() => {
    sign_in("ann")
    since = checkpoint()
    expect send("ann", "SET tea {far}\n") == "OK\n"
    set_disk_fault(:full, optional: true)
    wait(5s)
    expect not since.was_logged("timers can't fire")
  })
}

test "a tick doesn't need the disk for a timer that's waiting" {
  with_server(() => {
    sign_in("ann")
    expect send_until("ann", "REPEAT r 0 1 forever\n", now() + 2_000).starts_with("OK\nBATCH 1 1\n")
    since = checkpoint()
    set_disk_fault(:full, optional: true)
    wait(5s)
    expect not since.was_logged("timers can't fire")
  })
}

// ## Cancelling timers

test "a cancelled timer is never sent, even after a restart, and its id is free again" {
  outage = each(Outage.all)
  with_server(() => {
    sign_in("ann")
    expect send("ann", "SET tea {now() + 3_000}\nCANCEL tea\n") == "OK\nOK\n"
    expect send("ann", "CANCEL tea\nLIST\n") == "ERR unknown\nOK\n"
    restart(outage)
    sign_in("ann/2")
    expect next_push("ann/2", 10s) == ""
    _ = fire("ann/2", "tea", 1)
  })
}

test "a timer can't be cancelled by another client, or once it has fired" {
  with_server(() => {
    sign_in("ann")
    sign_in("bob")
    expect send("ann", "SET egg {far}\n") == "OK\n"
    _ = fire("ann", "tea", 1)
    expect send("bob", "CANCEL egg\nCANCEL tea\n") == "ERR unknown\nERR unknown\n"
    expect send("ann", "CANCEL tea\nLIST\n") == "ERR fired\nPENDING egg {far}\nOK\n"
  })
}

// `simulate` runs this many times, with the server's tasks in different orders.
test "when a cancel races a tick, the timer is either cancelled or sent" {
  delay = each(770ms, 785ms, 790ms, 810ms)  // The next tick is about 790 ms away.
  with_server(() => {
    sign_in("ann")
    _ = fire("ann", "first", 1)
    expect send("ann", "SET tea 1\n") == "OK\n"
    heard = simulate(only: [], () => {
      wait(delay)
      send("ann", "CANCEL tea\n") + next_push("ann")
    })

    batch = "BATCH 2 1\nFIRED tea 1\n"
    expect ["OK\n", "{batch}ERR fired\n", "ERR fired\n{batch}"].has(heard)
  })
}

test "when a cancel races a tick, a repeating timer goes into no batch after it" {
  delay = each(770ms, 785ms, 790ms, 810ms)  // The next tick is about 790 ms away.
  with_server(() => {
    sign_in("ann")
    _ = fire("ann", "first", 1)
    expect send("ann", "REPEAT job 1 {far} 2\n") == "OK\n"
    heard = simulate(only: [], () => {
      wait(delay)
      send("ann", "CANCEL job\n") + next_push("ann")
    })

    batch = "BATCH 2 1\nDUE job 1 1\n"
    expect ["OK\n", "{batch}OK\n", "OK\n{batch}"].has(heard)
    expect send("ann", "ACK 2\n") == if heard == "OK\n" { "ERR unknown\n" } else { "OK\n" }
    move_clock(Duration.from_ms(far))
    expect next_push("ann") == ""
  })
}

// ## Several connections

test "a client's new connection replaces its old one" {
  with_server(() => {
    sign_in("ann")
    sign_in("bob")
    batch = fire("ann", "tea", 1)
    expect send("ann/2", hello("ann")) == "OK\n{batch}"

    farewell = write_bytes("ann", "", 1s)
    expect farewell.bytes() == "BYE replaced\n" and farewell.is_closed()
    _ = fire("ann/2", "egg", 2)
    _ = fire("bob", "bus", 1)
  })
}

test "a connection that's replaced while it waits for a slow disk is told so" {
  requests = each("", "LIST\n", "SET egg {far}\n")
  with_server(() => {
    sign_in("ann")
    sign_in("bob")
    set_disk_fault(:slow(4s))
    _ = write_bytes("bob", "SET bus {far}\n", 10ms)
    _ = write_bytes("ann", requests, 10ms)
    sign_in("ann/2")

    farewell = write_bytes_until("ann", "", 1m, reply => reply.is_closed())
    expect farewell.bytes() == "BYE replaced\n"
  })
}

test "a batch whose ACK was confirmed isn't sent to a connection that was opening meanwhile" {
  with_server(() => {
    sign_in("ann")
    batch = fire("ann", "tea", 1)
    (old_heard, new_heard) = simulate(
      only: [],
      () => tasks.all(() => send("ann", "ACK 1\n"), () => send("ann/2", hello("ann"))),
    )

    expect new_heard == "OK\n" or (new_heard == "OK\n{batch}" and not old_heard.contains("OK"))
  })
}

test "clients that set timers at the same time each get their own" {
  with_server(() => {
    names = ["ann", "bob"]
    for name in names { sign_in(name) }
    deadline = now() + 3_000
    heard = simulate(only: [], () => tasks.map(names, name => {
      send(name, "SET tea {deadline} for {name}\n") + next_push(name)
    }))

    expect heard == names.map(name => "OK\nBATCH 1 1\nFIRED tea {deadline} for {name}\n")
  })
}

// ## Quotas

test "a client's quota counts its pending and unacknowledged timers, and nobody else's" {
  outage = each(Outage.all)
  with_server(max_timers: "2", () => {
    sign_in("ann")
    batch = fire("ann", "a", 1)
    expect send("ann", "SET b {far}\nSET c {far}\nSET b {far}\n") == "OK\nERR quota\nERR exists\n"
    restart(outage)

    sign_in("bob")
    expect send("bob", "SET a {far}\n") == "OK\n"
    expect send("ann/2", "{hello("ann")}SET c {far}\n") == "OK\n{batch}ERR quota\n"
    expect send("ann/2", "ACK 1\nSET c {far}\nSET d {far}\n") == "OK\nOK\nERR quota\n"
    expect send("ann/2", "CANCEL b\nSET d {far}\n") == "OK\nOK\n"
  })
}

test "a lower quota drops no timer, and refuses new ones until the client is under it" {
  is_killed = each(true, false)
  with_server(max_timers: "3", () => {
    sign_in("ann")
    expect send("ann", "SET a {far}\nSET b {far}\nSET c {far}\nSET d {far}\n")
      == "OK\nOK\nOK\nERR quota\n"
    if is_killed { kill() }
    start(["--listen", "127.0.0.1:8090", "--max-timers", "2"])

    sign_in("ann/2")
    expect send("ann/2", "LIST\n") == "PENDING a {far}\nPENDING b {far}\nPENDING c {far}\nOK\n"
    expect send("ann/2", "CANCEL a\nSET d {far}\nCANCEL b\nSET d {far}\n")
      == "OK\nERR quota\nOK\nOK\n"
  })
}

// ## Pipelining

test "changes that are sent together share their waits for the disk" {
  ending = each("\n", "\r\n")
  with_server(() => {
    sign_in("ann")
    set_disk_fault(:slow(30ms))
    sets = List.filled_by(300, i => "SET {i} {far}{ending}")
    expect send("ann", sets.join("")) == "OK\n".repeat(300)
  })
}

test "the check for memory doesn't make a SET wait for another client's change to be saved" {
  with_server(() => {
    sign_in("ann")
    sign_in("bob")
    set_disk_fault(:slow(4s))
    _ = write_bytes("bob", "SET bus {far}\n", 10ms)
    _ = write_bytes("ann", "SET egg {far}\n", 10ms)

    // If the SET hadn't run yet, replacing its connection would drop it.
    sign_in("ann/2")
    expect write_bytes("ann/2", "LIST\n", 1m).bytes() == "PENDING egg {far}\nOK\n"
  })
}

test "requests that are sent together are run and answered in order" {
  with_server(() => {
    sign_in("ann")
    requests = "SET a {far}\nSET a {far}\nLIST\nCANCEL a\nSET b\nSET a {far} again\r\nSET c 40"
    expect send("ann", requests) == "OK\nERR exists\nPENDING a {far}\nOK\nOK\nERR invalid\nOK\n"
    expect send("ann", "00000000000\nLIST\n") == "OK\nPENDING a {far} again\nPENDING c {far}\nOK\n"
  })
}

// ## Repeating timers
// These are timed for the default tick.

// Sends text, and returns all that arrives until `time`, or up to 100 ms after it.
fn send_until(connection: Str, text: Str, time: Int) -> Text {
  var heard = write_bytes(connection, text, 1ms).bytes().utf8_lossy()
  while now() < time {
    heard.add(next_push(connection, Duration.from_ms(time - now())))
  }

  heard
}

// Sends text, and returns all that arrives by the next tick.
fn send_and_tick(connection: Str, text: Str) -> Text { send_until(connection, text, now() + 150) }

test "missed occurrences arrive as one line, which holds the id until it's acknowledged" {
  with_server(tick: "100ms", () => {
    sign_in("ann")
    expect send_and_tick("ann", "REPEAT pill 1000 500 3 take one\n")
      == "OK\nBATCH 1 1\nDUE pill 1000 3 take one\n"
    expect send("ann", "LIST\nCANCEL pill\nSET pill 1\n") == "OK\nERR fired\nERR exists\n"
    expect send("ann", "ACK 1\nCANCEL pill\n") == "OK\nERR unknown\n"
    expect next_push("ann") == ""
  })
}

test "a waiting timer is listed from its next occurrence, and its batch outlasts restarts" {
  with_server(tick: "100ms", () => {
    sign_in("ann")
    t = now() - 9_000_000
    batch = "BATCH 1 1\nDUE job {t} 3 x\n"
    list = "PENDING a {far}\nREPEATING job {t + 10_800_000} 3600000 2 x\nPENDING z {far}\nOK\n"
    expect send_and_tick("ann", "SET a {far}\nSET z {far}\nREPEAT job {t} 3600000 5 x\n")
      == "OK\nOK\nOK\n{batch}"
    expect send("ann", "LIST\n") == list

    for outage in [Outage.crash, :shutdown] {
      restart(outage)
      expect reconnect(:ann) == "OK\n{batch}"
      expect send("ann", "LIST\n") == list
    }

    expect send("ann", "ACK 1\nLIST\n") == "OK\n{list}"
    sign_in("bob")
    expect send("bob", "LIST\nCANCEL job\n") == "OK\nERR unknown\n"
  })
}

test "a timer waits for its own batch's ACK, holds up no other, and keeps to its times" {
  with_server(tick: "100ms", () => {
    sign_in("ann")
    t = now() + 1_000
    expect send_until("ann", "REPEAT beat {t} 1000 forever\nSET tea {t + 2_000}\n", t - 1)
      == "OK\nOK\n"
    expect send_until("ann", "", t + 1_999) == "BATCH 1 1\nDUE beat {t} 1\n"
    expect send_until("ann", "", t + 2_110) == "BATCH 2 1\nFIRED tea {t + 2_000}\n"
    expect send_until("ann", "ACK 2\n", t + 3_500) == "OK\n"
    expect send_until("ann", "ACK 1\n", t + 4_200) == "OK\nBATCH 3 1\nDUE beat {t + 1_000} 3\n"
    expect send_until("ann", "ACK 1\n", t + 4_500) == "OK\n"
    expect send_and_tick("ann", "ACK 3\n") == "OK\nBATCH 4 1\nDUE beat {t + 4_000} 1\n"
  })
}

test "in a tie, every occurrence keeps the place of its REPEAT" {
  with_server(tick: "100ms", () => {
    sign_in("ann")
    t = now() + 1_000
    next = t + 1_000
    expect send_until("ann", "SET a {next}\nREPEAT r {t} 1000 2\nSET b {next}\n", t + 110)
      == "OK\nOK\nOK\nBATCH 1 1\nDUE r {t} 1\n"
    expect send_until("ann", "ACK 1\n", next + 110)
      == "OK\nBATCH 2 3\nFIRED a {next}\nDUE r {next} 1\nFIRED b {next}\n"
  })
}

test "cancelling a waiting timer drops its later occurrences, but not its line" {
  outage = each(Outage.all)
  with_server(tick: "100ms", () => {
    sign_in("ann")
    t = now() + 1_000
    batch = "BATCH 1 1\nDUE poll {t} 1\n"
    expect send_until("ann", "REPEAT poll {t} 1000 forever\n", t + 110) == "OK\n{batch}"
    expect send("ann", "CANCEL poll\nCANCEL poll\nLIST\nREPEAT poll 1 1 1\n")
      == "OK\nERR fired\nOK\nERR exists\n"

    restart(outage)
    expect reconnect(:ann) == "OK\n{batch}"
    expect send_until("ann", "ACK 1\n", t + 4_000) == "OK\n"
    expect send("ann", "SET poll {far}\n") == "OK\n"
  })
}

test "a repeating timer counts as one until its last ACK, and a full quota doesn't stop it" {
  with_server(max_timers: "1", tick: "100ms", () => {
    sign_in("ann")
    t = now() + 1_000
    expect send_until("ann", "REPEAT r {t} 1000 2\nSET s 1\n", t + 110)
      == "OK\nERR quota\nBATCH 1 1\nDUE r {t} 1\n"
    expect send_until("ann", "SET s 1\nACK 1\nSET s 1\nREPEAT s 1 1 1\n", t + 1_110)
      == "ERR quota\nOK\nERR quota\nERR quota\nBATCH 2 1\nDUE r {t + 1_000} 1\n"
    expect send("ann", "SET s 1\nACK 2\nSET s {far}\n") == "ERR quota\nOK\nOK\n"
  })
}

test "no occurrence is counted again, or early, when the clock is set back and then forward" {
  with_server(tick: "100ms", () => {
    sign_in("ann")
    t = now() - 150_000
    expect send_and_tick("ann", "REPEAT r {t} 60000 forever\n") == "OK\nBATCH 1 1\nDUE r {t} 3\n"
    move_clock(-2m)
    expect send_until("ann", "ACK 1\n", t + 179_999) == "OK\n"
    expect send_and_tick("ann", "") == "BATCH 2 1\nDUE r {t + 180_000} 1\n"
    move_clock(10m)
    expect send_and_tick("ann", "ACK 2\n") == "OK\nBATCH 3 1\nDUE r {t + 240_000} 10\n"
  })
}

test "a REPEAT may reach the end of the year 9999, but not pass it" {
  with_server(tick: "100ms", () => {
    sign_in("ann")
    end = 253_402_300_799_999
    for bad in ["0 0 1", "0 1 0", "0 1000", "0 1000 always", "0 {end + 1} 1", "{end} 1 2"] {
      expect send("ann", "REPEAT x {bad}\n") == "ERR invalid\n"
    }

    largest = "{"i".repeat(64)} {end} {end} forever {"p".repeat(4_096)}"
    expect send("ann", "REPEAT x {end - 1} 1 2\nREPEAT {largest}\n") == "OK\nOK\n"
    expect send("ann", "LIST\n") == "REPEATING {largest}\nREPEATING x {end - 1} 1 2\nOK\n"
  })
}

test "any number of missed occurrences arrive on the next tick" {
  with_server(tick: "100ms", () => {
    sign_in("ann")
    end = 253_402_300_799_999
    expect send_and_tick("ann", "REPEAT many 0 1 1000000000000\n")
      == "OK\nBATCH 1 1\nDUE many 0 1000000000000\n"
    expect send_and_tick("ann", "REPEAT rare 0 {end} forever\n") == "OK\nBATCH 2 1\nDUE rare 0 1\n"
    expect send("ann", "LIST\n") == "REPEATING rare {end} {end} forever\nOK\n"
  })
}

// ## Moving timers

test "a timer that's moved later keeps its payload, and only fires at its new deadline" {
  with_server(tick: "100ms", () => {
    sign_in("ann")
    t = now() + 1_000
    expect send_until("ann", "SET lease {t} worker 7\nMOVE lease {t + 1_000}\nLIST\n", t + 999)
      == "OK\nOK\nPENDING lease {t + 1_000} worker 7\nOK\n"
    expect send_and_tick("ann", "") == "BATCH 1 1\nFIRED lease {t + 1_000} worker 7\n"
  })
}

test "a timer that's moved into the past fires on the next tick" {
  with_server(tick: "100ms", () => {
    sign_in("ann")
    expect send("ann", "SET far {far} x\nSET near 3000000000000\n") == "OK\nOK\n"
    expect send_and_tick("ann", "MOVE far 5\n") == "OK\nBATCH 1 1\nFIRED far 5 x\n"
    expect send("ann", "LIST\n") == "PENDING near 3000000000000\nOK\n"
  })
}

test "in a tie, a moved timer keeps the place of its SET" {
  with_server(tick: "100ms", () => {
    sign_in("ann")
    t = now() + 1_000
    requests = "SET a {far}\nSET b {t}\nSET c {t + 500}\nMOVE c {t}\nMOVE a {t}\n"
    expect send_until("ann", requests, t + 1_000)
      == "OK\n".repeat(5) + "BATCH 1 3\nFIRED a {t}\nFIRED b {t}\nFIRED c {t}\n"
  })
}

test "a repeating timer that's moved has as many left, whatever restarts follow" {
  with_server(tick: "100ms", () => {
    sign_in("ann")
    t = now() - 9_000_000
    expect send_and_tick("ann", "REPEAT job {t} 3600000 5 x\n")
      == "OK\nBATCH 1 1\nDUE job {t} 3 x\n"
    expect send("ann", "ACK 1\nMOVE job {t + 12_600_000}\n") == "OK\nOK\n"
    list = "REPEATING job {t + 12_600_000} 3600000 2 x\nOK\n"
    expect send("ann", "LIST\n") == list

    for outage in [Outage.crash, :shutdown] {
      restart(outage)
      expect reconnect(:ann) == "OK\n"
      expect send("ann", "LIST\n") == list
    }
  })
}

test "a waiting timer that's moved keeps its line, and goes by its new deadline after the ACK" {
  outage = each(Outage.all)
  with_server(tick: "100ms", () => {
    sign_in("ann")
    t = now() - 9_000_000
    batch = "BATCH 1 1\nDUE job {t} 3 x\n"
    expect send_and_tick("ann", "REPEAT job {t} 3600000 5 x\n") == "OK\n{batch}"
    expect send_until("ann", "MOVE job {t + 7_000_000}\n", now() + 1_000) == "OK\n"

    restart(outage)
    expect reconnect(:ann) == "OK\n{batch}"
    expect send("ann", "LIST\n") == "REPEATING job {t + 7_000_000} 3600000 2 x\nOK\n"
    expect send_and_tick("ann", "ACK 1\n") == "OK\nBATCH 2 1\nDUE job {t + 7_000_000} 1 x\n"
    expect send("ann", "LIST\n") == "REPEATING job {t + 10_600_000} 3600000 1 x\nOK\n"
  })
}

test "a MOVE needs no quota, and only finds a timer that its client still has" {
  with_server(max_timers: "1", tick: "100ms", () => {
    sign_in("ann")
    sign_in("bob")
    expect send("ann", "SET a {far}\nMOVE a {far + 1}\nMOVE a {far + 1}\n") == "OK\nOK\nOK\n"
    expect send("bob", "MOVE a 1\n") == "ERR unknown\n"
    expect send("ann", "LIST\n") == "PENDING a {far + 1}\nOK\n"
    expect send("ann", "CANCEL a\nMOVE a 1\n") == "OK\nERR unknown\n"
    expect next_push("ann") == ""
  })
}

test "a MOVE can't bring back a timer when all that's left of it is in a batch" {
  (request, line, cancels) = each(
    ("SET a 1", "FIRED a 1", false),
    ("REPEAT a 1 1 2", "DUE a 1 2", false),
    ("REPEAT a 1 {far} 2", "DUE a 1 1", true),
  )
  with_server(tick: "100ms", () => {
    sign_in("ann")
    expect send_and_tick("ann", "{request}\n") == "OK\nBATCH 1 1\n{line}\n"
    if cancels { expect send("ann", "CANCEL a\n") == "OK\n" }
    expect send("ann", "MOVE a 2\nLIST\nACK 1\nMOVE a 2\n") == "ERR fired\nOK\nOK\nERR unknown\n"
    expect next_push("ann") == ""
  })
}

test "a MOVE may take a series to the end of the year 9999, but not past it" {
  with_server(tick: "100ms", () => {
    sign_in("ann")
    expect send("ann", "REPEAT r {far} 1000 2\n") == "OK\n"
    for bad in ["", " r", " r -1", " r 5 x", " r 253402300800000", " r 253402300799000"] {
      expect send("ann", "MOVE{bad}\nLIST\n") == "ERR invalid\nREPEATING r {far} 1000 2\nOK\n"
    }

    expect send("ann", "MOVE r 253402300798999\n") == "OK\n"
  })
}

test "when a MOVE races a tick, the timer is either moved or sent" {
  delay = each(770ms, 785ms, 790ms, 810ms)  // The next tick is about 790 ms away.
  with_server(() => {
    sign_in("ann")
    _ = fire("ann", "first", 1)
    expect send("ann", "SET tea 1\n") == "OK\n"
    heard = simulate(only: [], () => {
      wait(delay)
      send("ann", "MOVE tea {far}\n") + next_push("ann")
    })

    batch = "BATCH 2 1\nFIRED tea 1\n"
    expect ["OK\n", "{batch}ERR fired\n", "ERR fired\n{batch}"].has(heard)
    move_clock(Duration.from_ms(far - now()))
    expect next_push("ann") == if heard == "OK\n" { "BATCH 2 1\nFIRED tea {far}\n" } else { "" }
  })
}

test "when a MOVE races a tick, a repeating timer is moved, and no occurrence is lost or added" {
  delay = each(770ms, 785ms, 790ms, 810ms)  // The next tick is about 790 ms away.
  with_server(() => {
    sign_in("ann")
    _ = fire("ann", "first", 1)
    expect send("ann", "REPEAT job 1 {far} 3\n") == "OK\n"
    heard = simulate(only: [], () => {
      wait(delay)
      send("ann", "MOVE job {far}\n") + next_push("ann")
    })

    batch = "BATCH 2 1\nDUE job 1 1\n"
    expect ["OK\n", "{batch}OK\n", "OK\n{batch}"].has(heard)
    left = if heard == "OK\n" { 3 } else { 2 }
    expect send("ann", "LIST\n") == "REPEATING job {far} {far} {left}\nOK\n"
  })
}

test "a MOVE that's under way on a replaced connection can't undo a newer one's" {
  is_disk_slow = each(false, true)
  with_server(() => {
    sign_in("ann")
    expect send("ann", "SET lease {far}\n") == "OK\n"
    if is_disk_slow { set_disk_fault(:slow(200ms)) }
    (_, heard) = simulate(
      only: [],
      () => tasks.all(
        () => send("ann", "MOVE lease {far + 1}\n".repeat(engine.page_size + 1)),
        () => send_until("ann/2", "{hello("ann")}MOVE lease {far + 2}\n", now() + 3_000),
      ),
    )

    expect heard == "OK\nOK\n"
    expect send("ann/2", "LIST\n") == "PENDING lease {far + 2}\nOK\n"
  })
}

// ## Each client against a model of its own
// A client's model is told only of that client's requests and of the time. So if any reply or batch
// depended on another client's timers, it would differ from the model's.

type Who = ann | bob
type Label = a | b | c
type HoursAhead = Int where 0 <= it <= 1
type BatchNumber = Int where 1 <= it <= 3
type Few = Int where 1 <= it <= 3

type Action =
  | set(Who, Label, HoursAhead)
  | repeat(Who, Label, HoursAhead, interval_hours: Few, times: Few?)  // With no times, for ever.
  | move(Who, Label, HoursAhead)
  | cancel(Who, Label)
  | acknowledge(Who, BatchNumber)
  | reconnect(Who)
  | pass_an_hour
  | restart(Outage)

type Actions = List<Action> where it.size <= 20

const model_quota = 2
const hour_ms = 3_600_000

// So many occurrences outlast any list of actions, and so can stand for `forever`.
const endless = 100

// An alarm lists each of its occurrences: those that no batch has counted, and those in its batch.
data Alarm {
  id: Text,
  payload: Text,
  uncounted: List<Int>,
  interval: Int? = none,
  is_forever: Bool = false,
  counted: List<Int> = [],
  batch: Int? = none,
}

// Its request and its line in a list differ only in their verbs.
fn Alarm.line(self, verb: Str, repeating_verb: Str) -> Text {
  interval = @interval else return "{verb} {@id} {@uncounted[0]} {@payload}\n"
  left = if @is_forever { "forever" } else { "{@uncounted.size}" }
  "{repeating_verb} {@id} {@uncounted[0]} {interval} {left} {@payload}\n"
}

fn Alarm.batch_line(self) -> Text {
  if @interval is none { return "FIRED {@id} {@counted[0]} {@payload}\n" }
  "DUE {@id} {@counted[0]} {@counted.size} {@payload}\n"
}

// The alarms are in the order in which they were set. Each method returns what the client is sent.
type Model { alarms: List<Alarm> = [], batch_count: Int = 0 }

fn Model.set(edit self, alarm: Alarm) -> Text {
  if @alarms.any(other => other.id == alarm.id) { return "ERR exists\n" }
  if @alarms.size == model_quota { return "ERR quota\n" }
  @alarms.push(alarm)
  "OK\n"
}

fn Model.forget_finished(edit self) {
  @alarms.retain(alarm => alarm.batch is not none or not alarm.uncounted.is_empty())
}

fn Model.move(edit self, id: Str, deadline: Int) -> Text {
  edit alarm = @alarms.first_where(alarm => alarm.id == id) else return "ERR unknown\n"
  if alarm.uncounted.is_empty() { return "ERR fired\n" }
  left = if alarm.is_forever { endless } else { alarm.uncounted.size }
  alarm.uncounted = List.filled_by(left, i => deadline + i * (alarm.interval else 0))
  "OK\n"
}

fn Model.cancel(edit self, id: Str) -> Text {
  index = @alarms.find_where(alarm => alarm.id == id) else return "ERR unknown\n"
  if @alarms[index].uncounted.is_empty() { return "ERR fired\n" }
  @alarms[index].uncounted.clear()
  @forget_finished()
  "OK\n"
}

fn Model.acknowledge(edit self, number: Int) -> Text {
  if number > @batch_count { return "ERR unknown\n" }
  for edit alarm in @alarms {
    if alarm.batch == number { alarm.batch = none }
  }

  @forget_finished()
  "OK\n"
}

fn Model.list(self) -> Text {
  pending = @alarms.filter(alarm => not alarm.uncounted.is_empty()).sorted_by(alarm => alarm.id[..])
  pending.map(alarm => alarm.line("PENDING", "REPEATING")).join("") + "OK\n"
}

fn Model.batch(self, number: Int) -> Text {
  fired = @alarms.filter(alarm => alarm.batch == number).sorted_by(alarm => alarm.counted[0])
  if fired.is_empty() { return "" }
  "BATCH {number} {fired.size}\n" + fired.map(alarm => alarm.batch_line()).join("")
}

fn Model.sign_in(self) -> Text {
  "OK\n" + List.filled_by(@batch_count, i => @batch(i + 1)).join("")
}

fn Model.tick(edit self, time: Int) -> Text {
  number = @batch_count + 1
  for edit alarm in @alarms {
    if alarm.batch is none and alarm.uncounted[0] <= time {
      alarm.counted = alarm.uncounted.filter(at => at <= time)
      alarm.uncounted.retain(at => at > time)
      alarm.batch = number
      @batch_count = number
    }
  }

  @batch(number)
}

fn reconnect(who: Who) -> Text {
  close(who.name)
  send(who.name, hello(who.name))
}

// Runs the actions on the server and on the models, and compares all that both clients are sent.
fn compare_with_models(actions: [Action]) {
  with_server(max_timers: "2", () => {
    for who in Who.all { sign_in(who.name) }
    var models = [Model {}, Model {}], hour_began = now()
    for index, action in actions {
      // This is far from any time at which a request is made.
      half_past = hour_began + hour_ms / 2
      payload = "step {index}"
      match action {
        :set(who, label, hours) => {
          alarm = Alarm { id: label.name, payload, uncounted: [half_past + hours * hour_ms] }
          expect send(who.name, alarm.line("SET", "REPEAT")) == models[Int(who)].set(alarm)
        }
        :repeat(who, label, hours, interval_hours, times) => {
          interval = interval_hours * hour_ms
          uncounted =
            List.filled_by(times else endless, i => half_past + hours * hour_ms + i * interval)
          alarm = Alarm { id: label.name, payload, uncounted, interval, is_forever: times is none }
          expect send(who.name, alarm.line("SET", "REPEAT")) == models[Int(who)].set(alarm)
        }
        :move(who, label, hours) => {
          deadline = half_past + hours * hour_ms
          expect send(who.name, "MOVE {label.name} {deadline}\n")
            == models[Int(who)].move(label.name, deadline)
        }
        :cancel(who, label) =>
          expect send(who.name, "CANCEL {label.name}\n") == models[Int(who)].cancel(label.name)
        :acknowledge(who, number) => {
          // A timer that was waiting may be due at once.
          reply = models[Int(who)].acknowledge(number)
          expect send_until(who.name, "ACK {number}\n", now() + 2_000)
            == reply + models[Int(who)].tick(hour_began)
        }
        :reconnect(who) => expect reconnect(who) == models[Int(who)].sign_in()
        :pass_an_hour => {
          move_clock(1h)
          hour_began += hour_ms
          wait(2s)
          for who in Who.all {
            expect receive(who.name) == models[Int(who)].tick(hour_began)
          }
        }
        :restart(outage) => {
          restart(outage)
          for who in Who.all { expect reconnect(who) == models[Int(who)].sign_in() }
        }
      }

      for who in Who.all { expect send(who.name, "LIST\n") == models[Int(who)].list() }
    }
  })
}

test "each client is sent just what its own requests call for" (actions: Actions) {
  // Both begin with a batch, and with ids in common, so that later actions have more to act on.
  opening: List<Action> = [:set(:ann, :a, 0), :set(:bob, :a, 0), :set(:bob, :b, 1), :pass_an_hour]
  compare_with_models(opening + actions)
}

test "each client is sent just what its own repeating timers call for" (actions: Actions) {
  // Both begin with a timer that's waiting, and has missed an occurrence.
  opening: List<Action> = [
    :repeat(:ann, :a, 0, 1, none),
    :repeat(:bob, :a, 0, 1, 3),
    :pass_an_hour,
    :pass_an_hour,
  ]
  compare_with_models(opening + actions)
}

// ## Failures
// Each of these runs many times, with a different fault inside `simulate`: a crash, a power loss, a
// full disk, a failed sync or a jump of the clock, at each write and sync in turn.

// Lets the server recover and fire whatever is due, and returns what a new connection is then sent.
fn batches_after_recovery() -> Text {
  wait(5s)
  heard = send("ann/recovered", hello("ann"))
  heard.strip_prefix("OK\n") else panic("the client couldn't sign in: {heard}")
}

test "whatever fails, a confirmed SET fires and a confirmed CANCEL doesn't" {
  with_server(() => {
    sign_in("ann")
    expect send("ann", "SET egg {far}\n") == "OK\n"
    heard = simulate(() => send("ann", "SET tea {far}\nCANCEL egg\n")).lines()

    move_clock(Duration.from_ms(far - now()))
    batches = batches_after_recovery()
    tea = "FIRED tea {far}\n"
    egg = "FIRED egg {far}\n"
    expect ["", "BATCH 1 1\n{tea}", "BATCH 1 1\n{egg}", "BATCH 1 2\n{egg}{tea}"].has(batches)
    if heard.get(0) == "OK" { expect batches.contains(tea) }
    if heard.get(0) == "ERR unavailable" { expect not batches.contains(tea) }
    if heard.get(1) == "OK" { expect not batches.contains(egg) }
    if heard.get(1) == "ERR unavailable" { expect batches.contains(egg) }
  })
}

test "whatever fails as it fires, a batch that was sent comes again with the same number and timers" {
  with_server(() => {
    sign_in("ann")
    at = now() + 2_000
    expect send("ann", "SET tea {at}\nSET egg {at + 1_000}\n") == "OK\nOK\n"
    heard = simulate(() => next_push("ann") + next_push("ann"))

    move_clock(Duration.from_ms(far - now()))
    batches = batches_after_recovery()
    tea = "FIRED tea {at}\n"
    egg = "FIRED egg {at + 1_000}\n"
    expect ["BATCH 1 1\n{tea}BATCH 2 1\n{egg}", "BATCH 1 2\n{tea}{egg}"].has(batches)
    expect batches.starts_with(heard.cut_text("BYE").0)
  })
}

test "whatever fails, even in a shutdown, a batch whose ACK was confirmed is never sent again" {
  with_server(() => {
    sign_in("ann")
    first = fire("ann", "tea", 1)
    second = fire("ann", "egg", 2)
    reply = simulate(() => {
      heard = send("ann", "ACK 1\n")
      restart(:shutdown)
      heard
    })

    batches = batches_after_recovery()
    expect batches == second or (batches == first + second and reply != "OK\n")
  })
}

// Its first occurrence has been sent as batch 1, its second is due, and its last is at `far`.
// Returns that batch, and the deadline of the second.
fn start_overdue_job() -> (Text, Int) {
  sign_in("ann")
  interval = (far - now()) / 2 + 1_000
  first = far - 2 * interval
  batch = "BATCH 1 1\nDUE job {first} 1\n"
  expect send_until("ann", "REPEAT job {first} {interval} 3\n", now() + 2_000) == "OK\n{batch}"
  move_clock(Duration.from_ms(interval))
  (batch, first + interval)
}

test "whatever fails as it's acknowledged and fires again, each occurrence is counted once" {
  with_server(() => {
    (first, deadline) = start_overdue_job()
    heard = simulate(() => send("ann", "ACK 1\n") + next_push("ann"))

    second = "BATCH 2 1\nDUE job {deadline} 1\n"
    batches = batches_after_recovery()
    expect batches == second
      or (batches == first and not heard.contains("OK") and not heard.contains("BATCH"))
    expect send_until("ann/recovered", "ACK 1\n", now() + 2_000)
      == if batches == second { "OK\n" } else { "OK\n{second}" }

    expect send("ann/recovered", "ACK 2\n") == "OK\n"
    move_clock(Duration.from_ms(far - now()))
    expect next_push("ann/recovered") == "BATCH 3 1\nDUE job {far} 1\n"
    expect send("ann/recovered", "ACK 3\nCANCEL job\n") == "OK\nERR unknown\n"
  })
}

test "whatever fails, even in a shutdown, a waiting timer whose CANCEL was confirmed fires no more" {
  with_server(() => {
    (first, deadline) = start_overdue_job()
    reply = simulate(() => {
      heard = send("ann", "CANCEL job\n")
      restart(:shutdown)
      heard
    })

    expect batches_after_recovery() == first
    heard = send_until("ann/recovered", "ACK 1\n", now() + 2_000)
    if heard == "OK\n" {
      expect reply != "ERR unavailable\n"
    } else {
      expect heard == "OK\nBATCH 2 1\nDUE job {deadline} 1\n" and reply != "OK\n"
    }
  })
}

test "whatever fails, even in a shutdown, a timer is moved or as it was, and moved if that was confirmed" {
  to = each(far - 60_000, far + 60_000)
  with_server(() => {
    sign_in("ann")
    expect send("ann", "SET lease {far} worker 7\n") == "OK\n"
    reply = simulate(() => {
      heard = send("ann", "MOVE lease {to}\n")
      restart(:shutdown)
      heard
    })

    expect batches_after_recovery() == ""
    list = send("ann/recovered", "LIST\n")
    deadline = if list == "PENDING lease {to} worker 7\nOK\n" { to } else { far }
    expect list == "PENDING lease {deadline} worker 7\nOK\n"
    if reply == "OK\n" { expect deadline == to }
    if reply == "ERR unavailable\n" { expect deadline == far }

    move_clock(Duration.from_ms(deadline - now() - 10_000))
    expect next_push("ann/recovered") == ""
    expect next_push("ann/recovered", 7s) == "BATCH 1 1\nFIRED lease {deadline} worker 7\n"
  })
}

test "whatever fails, even in a shutdown, a waiting timer keeps its line, and a confirmed MOVE" {
  with_server(() => {
    (first, deadline) = start_overdue_job()
    reply = simulate(() => {
      heard = send("ann", "MOVE job {deadline - 1}\n")
      restart(:shutdown)
      heard
    })

    expect batches_after_recovery() == first
    heard = send_until("ann/recovered", "ACK 1\n", now() + 2_000)
    if heard == "OK\nBATCH 2 1\nDUE job {deadline - 1} 1\n" {
      expect reply != "ERR unavailable\n"
    } else {
      expect heard == "OK\nBATCH 2 1\nDUE job {deadline} 1\n" and reply != "OK\n"
    }
  })
}

// ## A client that follows README.md after a lost reply

// Reconnects, and sees to `ACK 1` and a SET or a REPEAT that were sent together and got no replies.
fn recover_as_advised(request: Str) {
  _ = reconnect(:ann)
  expect send("ann", "ACK 1\n") == "OK\n"

  // Either reply means that the timer is set.
  expect send("ann", request).cut('\n').0 is "OK" | "ERR exists"
}

test "a client that uses an id again ends with its new timer, however much was saved before a kill" {
  request = "SET job {far} new\n"
  saved = each("", "ACK 1\n", "ACK 1\n{request}")
  with_server(() => {
    sign_in("ann")
    _ = fire("ann", "job", 1)
    _ = send("ann", saved)
    restart(:crash)

    recover_as_advised(request)
    expect reconnect(:ann) == "OK\n"
    expect send("ann", "LIST\n") == "PENDING job {far} new\nOK\n"
  })
}

test "whatever fails, a client that uses an id again is woken once by its new timer" {
  set_time_limit(120s)
  previous = each("SET job 1 old", "REPEAT job 1 1 2 old")
  deadline = each(5, far)
  (request, line) = each(
    ("SET job {deadline} new\n", "FIRED job {deadline} new\n"),
    ("REPEAT job {deadline} 1000 1 new\n", "DUE job {deadline} 1 new\n"),
  )
  with_server(() => {
    sign_in("ann")
    expect send_until("ann", "{previous}\n", now() + 2_000).starts_with("OK\nBATCH 1 1\n")
    replies = simulate(() => send("ann", "ACK 1\n{request}"))
    wait(5s)
    if not replies.starts_with("OK\nOK\n") { recover_as_advised(request) }

    move_clock(Duration.from_ms(far - now()))
    expect batches_after_recovery() == "BATCH 2 1\n{line}"
    expect send_until("ann/recovered", "ACK 2\nLIST\n", now() + 2_000) == "OK\nOK\n"
  })
}

test "whatever fails, a client that uses an id again once a CANCEL gets ERR unknown has one timer" {
  request = "SET job {far} new\n"
  with_server(() => {
    sign_in("ann")
    expect send_until("ann", "REPEAT job 1 {far} 2\n", now() + 2_000)
      == "OK\nBATCH 1 1\nDUE job 1 1\n"
    expect send("ann", "CANCEL job\nCANCEL job\nACK 1\nCANCEL job\n")
      == "OK\nERR fired\nOK\nERR unknown\n"
    reply = simulate(() => send("ann", request))

    expect batches_after_recovery() == ""
    was_saved = send("ann/recovered", "LIST\n") != "OK\n"
    expect was_saved or reply != "OK\n"
    expect send("ann/recovered", request) == if was_saved { "ERR exists\n" } else { "OK\n" }
    expect send("ann/recovered", "LIST\n") == "PENDING job {far} new\nOK\n"
    expect next_push("ann/recovered") == ""
  })
}
