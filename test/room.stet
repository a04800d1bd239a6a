// However a client finishes with its timers, the built server has to give their room back.
// slow/room.stet does that with 40 clients.
import ./bursts { Fate }
import ./harness { check, far, on_fresh_server, sign_in }

// Returns how many large timers another client can set after three have each had a burst.
fn room_after(fate: Fate?) -> Int {
  var count = 0
  on_fresh_server(fate?.name else "fresh", () => {
    if fate is some(known) {
      for name in ["c0", "c1", "c2"] { bursts.burst(name, known) }
    }

    var client = sign_in("bob"), sent = 0
    while count == sent {
      client.send(List.filled_by(20, i => "SET {sent + i} {far} {"p".repeat(4_000)}\n").join(""))
      sent += 20
      for _ in 0..20 {
        if client.read_line() == "OK" { count += 1 }
      }
    }
  })

  count
}

fn main() {
  bursts.every_burst_fits(12, :cancelled)
  whole = room_after(none)
  for fate in Fate.all {
    room = room_after(fate)

    // The allocator keeps up to a tenth of this small memory, however many clients there were.
    check(room >= whole * 85 / 100, "about {whole} would fit after {fate.name}, and not {room}")
  }
}
