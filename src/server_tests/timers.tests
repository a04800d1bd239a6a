// The life of a SET's timer, from its SET to its ACK or its CANCEL.
import server/scenarios {
  checkpoint, close, kill, move_clock, set_disk_fault, start, wait, write_bytes, write_bytes_until,
}
import ../engine
import ./helpers/scene {
  Outage, fire, next_push, now, receive, restart, send, send_until, sign_in, with_server,
}
import ./helpers/setup { far, hello }

with scenarios

// ## Setting timers

test "an id can only be set once, but each client has its own ids" {
  with_server(() => {
    sign_in("ann")
    sign_in("bob")
    expect send("ann", "SET tea {far} green\nSET tea {far} black\n") == "OK\nERR exists\n"
    expect send("bob", "SET tea soon\nSET tea {far} mint\n") == "ERR invalid\nOK\n"
  })
}

test "a confirmed timer outlasts a restart" {
  outage = each(Outage.all)
  with_server(() => {
    sign_in("ann")
    expect send("ann", "SET tea {far}\n") == "OK\n"
    restart(outage)
    sign_in("ann/2")
    expect send("ann/2", "SET tea {far}\n") == "ERR exists\n"
  })
}

test "a timer that can't be saved isn't set" {
  with_server(() => {
    sign_in("ann")
    set_disk_fault(:full)
    expect send("ann", "SET tea {far}\n") == "ERR unavailable\n"
    set_disk_fault(:ok)
    wait(5s)
    expect send("ann", "SET tea {far}\n") == "OK\n"
  })
}

test "a client isn't told that nothing was done when a change may have been saved" {
  with_server(() => {
    sign_in("ann")
    set_disk_fault(:error)
    expect write_bytes("ann", "SET tea {far}\n", 1m).bytes() == "ERR uncertain\n"

    // The server saves it after all, once the disk works again.
    set_disk_fault(:ok)
    wait(5s)
    expect send("ann", "SET tea {far}\n") == "ERR exists\n"
  })
}

test "while a change can't be saved, nobody is shown timers or batches that it might affect" {
  with_server(() => {
    sign_in("ann")
    set_disk_fault(:error)
    heard = write_bytes("ann", "SET tea 1\nLIST\n", 1m).bytes()
    expect heard == "ERR uncertain\nERR unavailable\n"

    reply = write_bytes_until("ann/2", hello("ann"), 1m, reply => reply.is_closed())
    expect reply.bytes() == "OK\nBYE unavailable\n"
  })
}

// ## Listing timers

test "a client lists its own timers, in order of id" {
  with_server(() => {
    sign_in("ann")
    sign_in("bob")
    expect send("ann", "SET tea {far} two  cups\nSET egg {far + 1}\n") == "OK\nOK\n"
    expect send("bob", "LIST\nSET bus {far}\n") == "OK\nOK\n"
    expect send("ann", "LIST\n") == "PENDING egg {far + 1}\nPENDING tea {far} two  cups\nOK\n"
    expect send("bob", "LIST\n") == "PENDING bus {far}\nOK\n"
  })
}

test "a list that takes several pages has each timer once" {
  count = each(engine.page_size, engine.page_size + 1)
  ids = List.filled_by(count, i => i.zero_pad(3))
  with_server(() => {
    sign_in("ann")
    for id in ids { expect send("ann", "SET {id} {far}\n") == "OK\n" }
    expect send("ann", "LIST\n") == ids.map(id => "PENDING {id} {far}\n").join("") + "OK\n"
  })
}

// ## Firing timers

test "a timer is sent to its owner alone, on the first tick after its deadline" {
  with_server(() => {
    sign_in("ann")
    sign_in("bob")
    deadline = now() + 90_000  // This is longer than a stranger may stay silent.
    expect send("ann", "SET tea {deadline} two cups\n") == "OK\n"
    expect next_push("ann", Duration.from_ms(deadline - now() - 1)) == ""
    expect next_push("ann", 1100ms) == "BATCH 1 1\nFIRED tea {deadline} two cups\n"
    expect next_push("ann") == "" and receive("bob") == ""
    expect send("ann", "LIST\n") == "OK\n"
    expect send("bob", "ACK 1\n") == "ERR unknown\n"
  })
}

test "the timers of one tick are one batch, by deadline and then in the order that they were set" {
  with_server(() => {
    sign_in("ann")
    at = now() + 3_600_000
    sets = "SET z {at + 9}\nSET y {at}\nSET a {at + 9}\nSET m {at + 9}\nSET later {far}\n"
    expect send("ann", sets) == "OK\n".repeat(5)
    move_clock(2h)
    expect next_push("ann")
      == "BATCH 1 4\nFIRED y {at}\nFIRED z {at + 9}\nFIRED a {at + 9}\nFIRED m {at + 9}\n"
  })
}

test "a timer waits for its deadline when the clock is set back" {
  with_server(() => {
    sign_in("ann")
    deadline = now() + 3_000
    expect send("ann", "SET tea {deadline}\n") == "OK\n"
    move_clock(-10s)
    expect next_push("ann", 10s) == ""
    expect next_push("ann") == "BATCH 1 1\nFIRED tea {deadline}\n"
  })
}

test "a client that reconnects is sent just the batches that it didn't acknowledge" {
  outage = each(none, some(Outage.crash), some(Outage.power_cut), some(Outage.shutdown))
  with_server(() => {
    sign_in("ann")
    first = fire("ann", "a", 1)
    _ = fire("ann", "b", 2)
    third = fire("ann", "c", 3)
    expect send("ann", "ACK 2\nACK 2\nACK 4\nACK 0\n") == "OK\nOK\nERR unknown\nERR unknown\n"
    close("ann")
    if outage is some(kind) { restart(kind) }

    expect send("ann/2", hello("ann")) == "OK\n{first}{third}"
    expect send("ann/2", "ACK 3\nACK 1\n") == "OK\nOK\n"
    close("ann/2")
    if outage is some(kind) { restart(kind) }

    sign_in("ann/3")
    _ = fire("ann/3", "a", 4)
  })
}

test "half a request doesn't hold up a client's batches" {
  with_server(() => {
    sign_in("ann")
    at = now() + 3_000
    expect send("ann", "SET tea {at}\nSET egg {at + 3_000}\nLI") == "OK\nOK\n"
    expect next_push("ann") == "BATCH 1 1\nFIRED tea {at}\n"
    expect next_push("ann") == "BATCH 2 1\nFIRED egg {at + 3_000}\n"
    expect send("ann", "ST\n") == "OK\n"
  })
}

test "a timer that fell due while the server was down fires when it's back" {
  with_server(() => {
    sign_in("ann")
    deadline = now() + 5_000
    expect send("ann", "SET tea {deadline}\n") == "OK\n"
    kill()
    wait(1m)
    start([])
    wait(2s)
    expect send("ann/2", hello("ann")) == "OK\nBATCH 1 1\nFIRED tea {deadline}\n"
  })
}

test "a client that was away for many ticks is sent each batch once" {
  count = engine.page_size + 1
  with_server(() => {
    sign_in("ann")
    at = now() + 3_600_000
    for i in 0..count { expect send("ann", "SET {i} {at + i * 60_000}\n") == "OK\n" }
    close("ann")
    move_clock(Duration.from_ms(at - now()))
    for _ in 0..count {
      wait(1500ms)
      move_clock(58_500ms)
    }

    batches = List.filled_by(count, i => "BATCH {i + 1} 1\nFIRED {i} {at + i * 60_000}\n")
    expect send("ann/2", hello("ann")) == "OK\n" + batches.join("")
  })
}

test "on a full disk a timer fires late, and isn't sent before that's saved" {
  with_server(() => {
    sign_in("ann")
    since = checkpoint()
    deadline = now() + 2_000
    expect send("ann", "SET tea {deadline}\n") == "OK\n"
    set_disk_fault(:full)
    expect next_push("ann", 10s) == ""
    expect since.was_logged("timers can't fire")

    set_disk_fault(:ok)
    expect next_push("ann") == "BATCH 1 1\nFIRED tea {deadline}\n"
  })
}

test "a tick with nothing due doesn't need the disk" {
  with_server(() => {
    sign_in("ann")
    since = checkpoint()
    expect send("ann", "SET tea {far}\n") == "OK\n"
    set_disk_fault(:full, optional: true)
    wait(5s)
    expect not since.was_logged("timers can't fire")
  })
}

test "a tick doesn't need the disk for a timer that's waiting" {
  with_server(() => {
    sign_in("ann")
    expect send_until("ann", "REPEAT r 0 1 forever\n", now() + 2_000).starts_with("OK\nBATCH 1 1\n")
    since = checkpoint()
    set_disk_fault(:full, optional: true)
    wait(5s)
    expect not since.was_logged("timers can't fire")
  })
}

// ## Cancelling timers

test "a cancelled timer is never sent, even after a restart, and its id is free again" {
  outage = each(Outage.all)
  with_server(() => {
    sign_in("ann")
    expect send("ann", "SET tea {now() + 3_000}\nCANCEL tea\n") == "OK\nOK\n"
    expect send("ann", "CANCEL tea\nLIST\n") == "ERR unknown\nOK\n"
    restart(outage)
    sign_in("ann/2")
    expect next_push("ann/2", 10s) == ""
    _ = fire("ann/2", "tea", 1)
  })
}

test "a timer can't be cancelled by another client, or once it has fired" {
  with_server(() => {
    sign_in("ann")
    sign_in("bob")
    expect send("ann", "SET egg {far}\n") == "OK\n"
    _ = fire("ann", "tea", 1)
    expect send("bob", "CANCEL egg\nCANCEL tea\n") == "ERR unknown\nERR unknown\n"
    expect send("ann", "CANCEL tea\nLIST\n") == "ERR fired\nPENDING egg {far}\nOK\n"
  })
}

// ## Quotas

test "a client's quota counts its pending and unacknowledged timers, and nobody else's" {
  outage = each(Outage.all)
  with_server(max_timers: "2", () => {
    sign_in("ann")
    batch = fire("ann", "a", 1)
    expect send("ann", "SET b {far}\nSET c {far}\nSET b {far}\n") == "OK\nERR quota\nERR exists\n"
    restart(outage)

    sign_in("bob")
    expect send("bob", "SET a {far}\n") == "OK\n"
    expect send("ann/2", "{hello("ann")}SET c {far}\n") == "OK\n{batch}ERR quota\n"
    expect send("ann/2", "ACK 1\nSET c {far}\nSET d {far}\n") == "OK\nOK\nERR quota\n"
    expect send("ann/2", "CANCEL b\nSET d {far}\n") == "OK\nOK\n"
  })
}

test "a lower quota drops no timer, and refuses new ones until the client is under it" {
  is_killed = each(true, false)
  with_server(max_timers: "3", () => {
    sign_in("ann")
    expect send("ann", "SET a {far}\nSET b {far}\nSET c {far}\nSET d {far}\n")
      == "OK\nOK\nOK\nERR quota\n"
    if is_killed { kill() }
    start(["--listen", "127.0.0.1:8090", "--max-timers", "2"])

    sign_in("ann/2")
    expect send("ann/2", "LIST\n") == "PENDING a {far}\nPENDING b {far}\nPENDING c {far}\nOK\n"
    expect send("ann/2", "CANCEL a\nSET d {far}\nCANCEL b\nSET d {far}\n")
      == "OK\nERR quota\nOK\nOK\n"
  })
}
