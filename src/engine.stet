// Runs commands on the State one at a time. Each is on disk before its caller gets an answer, and a
// restart runs them again.
import bytes { Bytes }
import error
import server/state_machine
import ./state { Refusal, State }
import ./timer { Deadline, Key, Timer }

// A long answer is read a page at a time, so that it takes little memory and doesn't hold up
// others.
pub const page_size = 256

pub type Command = set(key: Key, deadline: Deadline, payload: Text)
pub Command is Bytes

data Query { owner: Text, after_id: Text }

pub shared port Engine = state_machine.Machine<State, Command, Query, (), Refusal, List<Timer>>

// Loads the State from `folder`, and keeps the engine running until `serve` returns.
pub fn run(folder: Path, serve: concurrent fn() fails error.Error) {
  state_machine.run(Engine, folder, State.new, execute: apply, look_up: answer, serve: serve)
}

fn apply(edit state: State, command: Command) {
  match command {
    :set(key, deadline, payload) => state.set(key, deadline, payload)
  }
}

fn answer(state: State, query: Query) -> List<Timer> {
  state.schedule.page(query.owner, query.after_id, page_size)
}

// Returns the next page of an owner's pending timers. The first comes after the id "".
pub fn pending_after(owner: Str, id: Str) -> List<Timer> {
  state_machine.look_up(Engine, Query { owner, after_id: id })
}
