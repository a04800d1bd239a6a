// These tests run the real main on a simulated network, disk and clock, so a wait takes no time and
// a race can be repeated.
import server/scenarios {
  checkpoint, kill, power_loss, send_sigterm, set_disk_fault, start, wait, write_bytes,
}

with scenarios

// A deadline that no test reaches.
const far = 4_000_000_000_000

// Starts the server with the clients ann and bob, and runs `scenario` against it.
fn with_server(scenario: fn()) {
  tokens = "TOKENS=ann:ann-0123456789abcdef,bob:bob-0123456789abcdef"
  scenarios.run(main, settings: ["--listen", "127.0.0.1:8090", tokens], scenario)
}

// Sends text on the named connection, which stays open, and returns what arrives within a second.
fn send(connection: Str, text: Str) -> Text {
  write_bytes(connection, text, 1s).bytes().utf8_lossy()
}

fn receive(connection: Str) -> Text { send(connection, "") }

fn hello(name: Str) -> Text { "HELLO {name}-0123456789abcdef\n" }

// Opens a connection. Its name is the client's, as in "ann", or "ann/2" for a later one.
fn sign_in(connection: Str) {
  expect send(connection, hello(connection.cut('/').0)) == "OK\n"
}

// ## Connections

test "a connection is closed unless it begins with a valid token" {
  (first_line, goodbye) = each((hello("eve"), "BYE denied\n"), ("SET a 1 x\n", "BYE syntax\n"))
  with_server(() => {
    reply = write_bytes("stranger", "{first_line}{hello("ann")}", 1s)
    expect reply.bytes() == goodbye and reply.is_closed()
  })
}

test "a line that isn't a request closes the connection, and the lines after it aren't run" {
  (line, reason) = each(("SNOOZE a", "syntax"), ("SET a 1 {"x".repeat(5_000)}", "too_long"))
  with_server(() => {
    sign_in("ann")
    reply = write_bytes("ann", "SET a {far}\n{line}\nSET b {far}\n", 1s)
    expect reply.bytes() == "OK\nBYE {reason}\n" and reply.is_closed()

    sign_in("ann/2")
    expect send("ann/2", "SET a {far}\nSET b {far}\n") == "ERR exists\nOK\n"
  })
}

test "a shutdown doesn't wait for an idle client" {
  with_server(() => {
    sign_in("ann")
    since = checkpoint()
    send_sigterm()
    expect since.exit_codes() == [0]
    expect checkpoint().at - since.at < 1000
    expect receive("ann") == "BYE shutdown\n"
  })
}

// ## Setting timers

test "an id can only be set once, but each client has its own ids" {
  with_server(() => {
    sign_in("ann")
    sign_in("bob")
    expect send("ann", "SET tea {far} green\nSET tea {far} black\n") == "OK\nERR exists\n"
    expect send("bob", "SET tea soon\nSET tea {far} mint\n") == "ERR invalid\nOK\n"
  })
}

type Outage = crash | power_cut | shutdown

// After a shutdown the server starts from a snapshot, and otherwise from its log.
fn restart(outage: Outage) {
  match outage {
    :crash => kill()
    :power_cut => power_loss()
    :shutdown => send_sigterm()
  }

  start([])
}

test "a confirmed timer outlasts a restart" {
  outage = each(Outage.all)
  with_server(() => {
    sign_in("ann")
    expect send("ann", "SET tea {far}\n") == "OK\n"
    restart(outage)
    sign_in("ann/2")
    expect send("ann/2", "SET tea {far}\n") == "ERR exists\n"
  })
}

test "a timer that can't be saved isn't set" {
  with_server(() => {
    sign_in("ann")
    set_disk_fault(:full)
    expect send("ann", "SET tea {far}\n") == "ERR unavailable\n"
    set_disk_fault(:ok)
    wait(5s)
    expect send("ann", "SET tea {far}\n") == "OK\n"
  })
}

// ## Listing timers

test "a client lists its own timers, in order of id" {
  with_server(() => {
    sign_in("ann")
    sign_in("bob")
    expect send("ann", "SET tea {far} two  cups\nSET egg {far + 1}\n") == "OK\nOK\n"
    expect send("bob", "LIST\nSET bus {far}\n") == "OK\nOK\n"
    expect send("ann", "LIST\n") == "PENDING egg {far + 1}\nPENDING tea {far} two  cups\nOK\n"
    expect send("bob", "LIST\n") == "PENDING bus {far}\nOK\n"
  })
}

test "a list that takes several pages has each timer once" {
  count = each(engine.page_size, engine.page_size + 1)
  ids = List.filled_by(count, i => i.zero_pad(3))
  with_server(() => {
    sign_in("ann")
    for id in ids { expect send("ann", "SET {id} {far}\n") == "OK\n" }
    expect send("ann", "LIST\n") == ids.map(id => "PENDING {id} {far}\n").join("") + "OK\n"
  })
}
