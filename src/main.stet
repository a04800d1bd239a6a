// TOKENS=NAME:TOKEN,… timers --listen HOST:PORT [--data DIR] [--tick DURATION] [--max-timers N]
//
// Holds its clients' timers, and sends each one to its owner when it falls due. README.md describes
// the protocol.

import cli
import net
import system
import tasks
import server/config
import server/listener
import server/state_machine
import ./engine { Engine }
import ./sessions { Sessions }
import ./talk
import ./ticker

// Only the ticker fires timers, and it's proved to go by the clock.
claim never uses engine.tick except [ticker.tick]

type Period = Duration where it >= 1ms

data Options is cli.Cli {
  listen: net.Address,         // where clients connect
  data: cli.File?,             // the folder that holds the timers (data by default)
  tick: Period = 100ms,        // how often to fire the timers that are due
  max_timers: Size = 100_000,  // how many pending and unacknowledged timers each client may have
}

fn serve(options: Options, access: talk.Access) {
  address = options.listen
  has_listened = listener.serve(
    address.host,
    address.port,
    talk.options,
    port => Console.line("listening on {address.line_with_port(port)}"),
    connection => talk.handle_connection(edit connection, access),
    talk.send_goodbye,
    background: () => ticker.run(options.tick),
  )
  if not has_listened { tasks.quit(1) }
}

// The exit code is 2 for a bad setting, 3 if the data is in use, 4 if it's damaged, and 1 for any
// other failure.
fn main() {
  system.private_file_modes()  // so that this machine's other users can't read what it saves
  options = cli.read<Options>("timers")
  access = talk.Access { tokens: config.tokens_from_env("TOKENS"), max_timers: options.max_timers }
  folder: Path = options.data?.path() else "data"
  config.reserve_port(options.listen.host, options.listen.port)
  with Engine = state_machine.new(), Sessions = sessions.new() {
    engine.run(folder, () => serve(options, access))
  }
}
