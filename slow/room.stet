// Forty clients in turn set 50,000 timers and finish with them, which takes a few minutes. Run this
// in an empty folder, with the built program's path in PROGRAM and a free port in PORT.
import ../test/bursts { Fate }

fn main() {
  for fate in [Fate.cancelled, :one_kept, :fired] { bursts.every_burst_fits(40, fate) }
}
