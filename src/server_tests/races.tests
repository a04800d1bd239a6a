// Things that happen at the same time. `simulate` runs each test many times, with the server's
// tasks in different orders.
import tasks
import server/scenarios { move_clock, set_disk_fault, wait }
import ../engine
import ./helpers/scene { fire, next_push, now, send, send_until, sign_in, with_server }
import ./helpers/setup { far, hello }

with scenarios

// Sets a timer that's already due with `setting`, and sends `request` around the time of the tick
// that would fire it as batch 2. Passes `check` all that ann is then sent.
fn race_a_tick(setting: Str, request: Str, check: fn(Text)) {
  delay = each(770ms, 785ms, 790ms, 810ms)  // The next tick is about 790 ms away.
  with_server(() => {
    sign_in("ann")
    _ = fire("ann", "first", 1)
    expect send("ann", "{setting}\n") == "OK\n"
    heard = simulate(only: [], () => {
      wait(delay)
      send("ann", "{request}\n") + next_push("ann")
    })

    check(heard)
  })
}

// ## A request and a tick

test "when a cancel races a tick, the timer is either cancelled or sent" {
  race_a_tick("SET tea 1", "CANCEL tea", heard => {
    batch = "BATCH 2 1\nFIRED tea 1\n"
    expect ["OK\n", "{batch}ERR fired\n", "ERR fired\n{batch}"].has(heard)
  })
}

test "when a cancel races a tick, a repeating timer goes into no batch after it" {
  race_a_tick("REPEAT job 1 {far} 2", "CANCEL job", heard => {
    batch = "BATCH 2 1\nDUE job 1 1\n"
    expect ["OK\n", "{batch}OK\n", "OK\n{batch}"].has(heard)
    expect send("ann", "ACK 2\n") == if heard == "OK\n" { "ERR unknown\n" } else { "OK\n" }
    move_clock(Duration.from_ms(far))
    expect next_push("ann") == ""
  })
}

test "when a MOVE races a tick, the timer is either moved or sent" {
  race_a_tick("SET tea 1", "MOVE tea {far}", heard => {
    batch = "BATCH 2 1\nFIRED tea 1\n"
    expect ["OK\n", "{batch}ERR fired\n", "ERR fired\n{batch}"].has(heard)
    move_clock(Duration.from_ms(far - now()))
    expect next_push("ann") == if heard == "OK\n" { "BATCH 2 1\nFIRED tea {far}\n" } else { "" }
  })
}

test "when a MOVE races a tick, a repeating timer is moved, and no occurrence is lost or added" {
  race_a_tick("REPEAT job 1 {far} 3", "MOVE job {far}", heard => {
    batch = "BATCH 2 1\nDUE job 1 1\n"
    expect ["OK\n", "{batch}OK\n", "OK\n{batch}"].has(heard)
    left = if heard == "OK\n" { 3 } else { 2 }
    expect send("ann", "LIST\n") == "REPEATING job {far} {far} {left}\nOK\n"
  })
}

// ## Several connections

test "a batch whose ACK was confirmed isn't sent to a connection that was opening meanwhile" {
  with_server(() => {
    sign_in("ann")
    batch = fire("ann", "tea", 1)
    (old_heard, new_heard) = simulate(
      only: [],
      () => tasks.all(() => send("ann", "ACK 1\n"), () => send("ann/2", hello("ann"))),
    )

    expect new_heard == "OK\n" or (new_heard == "OK\n{batch}" and not old_heard.contains("OK"))
  })
}

test "clients that set timers at the same time each get their own" {
  with_server(() => {
    names = ["ann", "bob"]
    for name in names { sign_in(name) }
    deadline = now() + 3_000
    heard = simulate(only: [], () => tasks.map(names, name => {
      send(name, "SET tea {deadline} for {name}\n") + next_push(name)
    }))

    expect heard == names.map(name => "OK\nBATCH 1 1\nFIRED tea {deadline} for {name}\n")
  })
}

test "a MOVE that's under way on a replaced connection can't undo a newer one's" {
  is_disk_slow = each(false, true)
  with_server(() => {
    sign_in("ann")
    expect send("ann", "SET lease {far}\n") == "OK\n"
    if is_disk_slow { set_disk_fault(:slow(200ms)) }
    (_, heard) = simulate(
      only: [],
      () => tasks.all(
        () => send("ann", "MOVE lease {far + 1}\n".repeat(engine.page_size + 1)),
        () => send_until("ann/2", "{hello("ann")}MOVE lease {far + 2}\n", now() + 3_000),
      ),
    )

    expect heard == "OK\nOK\n"
    expect send("ann/2", "LIST\n") == "PENDING lease {far + 2}\nOK\n"
  })
}
