// Data has to go on opening after a change of build, in both directions. old_data/ is the folder
// that the build of 2027-01-07 left after `make_timers` and a clean stop. Don't make it again.
import server/scenarios { read_file_bytes, send_sigterm, write_bytes }
import ./main

with scenarios

const far = 4_000_000_000_000
const hello = "HELLO ann-0123456789abcdef\n"
const batch = "BATCH 1 3\nFIRED b 1\nDUE c 2 1\nDUE d 3 1\n"
const old_log: [u8] = embed "old_data/state_machine.0"
const old_snapshot: [u8] = embed "old_data/state_machine.1"

fn with_server(files: [(Str, [u8])], scenario: fn()) {
  settings = ["TOKENS=ann:ann-0123456789abcdef", "--listen", "127.0.0.1:8090"]
  scenarios.run(main.main, settings: settings, files: files, scenario)
}

fn send(text: Str) -> Text {
  write_bytes("ann", text, 1s).bytes().utf8_lossy()
    + write_bytes("ann", "", 1s).bytes().utf8_lossy()
}

// This leaves a row of every kind.
fn make_timers() {
  expect send("{hello}SET a {far} x\nSET b 1\nREPEAT c 2 {far} 3\nREPEAT d 3 {far} 3\n")
    == "OK\n".repeat(5) + batch
  expect send("MOVE d 5\n") == "OK\n"
}

test "data that an older build saved still opens" {
  with_server([("data/state_machine.0", old_log), ("data/state_machine.1", old_snapshot)], () => {
    expect send(hello) == "OK\n{batch}"
    expect send("LIST\n")
      == "PENDING a {far} x\nREPEATING c {far + 2} {far} 2\nREPEATING d 5 {far} 2\nOK\n"
    expect send("ACK 1\n") == "OK\nBATCH 2 1\nDUE d 5 1\n"
  })
}

test "the same timers are saved as the same bytes, so an older build can open them" {
  with_server([], () => {
    make_timers()
    send_sigterm()
    expect read_file_bytes("data/state_machine.1") is some(snapshot) and snapshot == old_snapshot
  })
}
