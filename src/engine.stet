// Runs commands on the State one at a time. Each is on disk before its caller gets an answer, and a
// restart runs them again.
import bytes { Bytes }
import error
import server/state_machine
import ./state { Refusal, State }
import ./timer { Deadline, Key }

pub type Command = set(key: Key, deadline: Deadline, payload: Text)
pub Command is Bytes

pub shared port Engine = state_machine.Machine<State, Command, (), (), Refusal, ()>

// Loads the State from `folder`, and keeps the engine running until `serve` returns.
pub fn run(folder: Path, serve: concurrent fn() fails error.Error) {
  state_machine.run(Engine, folder, State.new, execute: apply, look_up: (_, _) => (), serve: serve)
}

fn apply(edit state: State, command: Command) {
  match command {
    :set(key, deadline, payload) => state.set(key, deadline, payload)
  }
}
