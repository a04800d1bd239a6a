// Clients set many timers on the built server and finish with them, which has to give the room
// back.
//
// This starts in an empty folder, with the program's path in PROGRAM and a free port in PORT.
import ./workers { far, on_fresh_server, sign_in }

const burst_size = 50_000

fn every_burst_fits(client_count: Int) {
  on_fresh_server(
    "bursts",
    () => for client in 0..client_count {
      var worker = sign_in("c{client}")
      worker.run_all(List.filled_by(burst_size, i => "SET job{i} {far}"))
      worker.run_all(List.filled_by(burst_size, i => "CANCEL job{i}"))
    },
  )
}

fn main() { every_burst_fits(12) }
