// Data has to go on opening after a change of build, in both directions. old_data/ is the folder
// that the build of 2027-01-07 left after `make_timers` and a clean stop. Don't make it again.
import server/scenarios { read_file_bytes, send_sigterm }
import ./helpers/scene { send, send_and_tick, sign_in, with_server }
import ./helpers/setup { far, hello }

with scenarios

const batch = "BATCH 1 3\nFIRED b 1\nDUE c 2 1\nDUE d 3 1\n"
const old_log: [u8] = embed "old_data/state_machine.0"
const old_snapshot: [u8] = embed "old_data/state_machine.1"

// This leaves a row of every kind.
fn make_timers() {
  sign_in("ann")
  expect send_and_tick("ann", "SET a {far} x\nSET b 1\nREPEAT c 2 {far} 3\nREPEAT d 3 {far} 3\n")
    == "OK\n".repeat(4) + batch
  expect send("ann", "MOVE d 5\n") == "OK\n"
}

test "data that an older build saved still opens" {
  files: List<(Str, [u8])> = [
    ("data/state_machine.0", old_log),
    ("data/state_machine.1", old_snapshot),
  ]
  with_server(tick: "100ms", files: files, () => {
    expect send("ann", hello("ann")) == "OK\n{batch}"
    expect send("ann", "LIST\n")
      == "PENDING a {far} x\nREPEATING c {far + 2} {far} 2\nREPEATING d 5 {far} 2\nOK\n"
    expect send_and_tick("ann", "ACK 1\n") == "OK\nBATCH 2 1\nDUE d 5 1\n"
  })
}

test "the same timers are saved as the same bytes, so an older build can open them" {
  with_server(tick: "100ms", () => {
    make_timers()
    send_sigterm()
    expect read_file_bytes("data/state_machine.1") is some(snapshot) and snapshot == old_snapshot
  })
}
