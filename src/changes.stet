// Turns a client's changes into the engine's commands, runs them, and words their replies.
import ./engine { Command }
import ./protocol { Change, Reply }
import ./sessions { Session, check_not_replaced }
import ./timer { Key }

pub fn command_for(session: Session, change: Change) -> Command {
  owner = session.owner
  match change {
    :set(id, deadline, payload) => :set(Key { owner, id }, deadline, payload, session.max_timers)
    :repeat(id, deadline, repeat, payload) =>
      :repeat(Key { owner, id }, deadline, repeat, payload, session.max_timers)
    :move(id, deadline) => :move(Key { owner, id }, deadline)
    :cancel(id) => :cancel(Key { owner, id })
    :acknowledge(number) => :acknowledge(owner, number)
  }
}

// Runs the commands that there's memory for, in order, and returns a reply for every command.
pub fn run(session: Session, take commands: List<Command>) -> List<Reply> {
  refused = remove_if_no_room(session, edit commands)
  var replies = engine.execute_all(commands).map(answer => reply_for(answer))

  // A newer connection may have been sent a batch while this one's ACK of it was being saved, so
  // that ACK mustn't be confirmed.
  check_not_replaced(session)
  for at in refused { replies.insert(at, :unavailable) }
  replies
}

// If memory is short, removes the commands that would add a timer. Returns where they were.
fn remove_if_no_room(session: Session, edit commands: List<Command>) -> List<Int> {
  if not commands.any(engine.adds_timer) { return [] }

  // If the engine can't say, it isn't safe to add a timer.
  if session.look_up(engine.has_room_for_timers) is some(true) { return [] }

  var positions = List<Int>()
  for at, command in commands {
    if engine.adds_timer(command) { positions.push(at) }
  }

  commands.retain(command => not engine.adds_timer(command))
  positions
}

fn reply_for(answer: engine.CommandResult) -> Reply {
  // A client is told that a change was done, or that it wasn't, only when that's known.
  claim (result.line() == "OK\n") == (answer is :answered(_))
  claim if answer is :failed(failure) and failure.effect is :outcome_unknown {
    result.line() == "ERR uncertain\n"
  }

  claim if answer is :failed(failure) and failure.effect is :not_applied {
    result.line() == "ERR unavailable\n"
  }

  match answer {
    :answered(_) => :ok
    :refused(reason) => :refused(reason)
    :failed(failure) => if failure.had_no_effect() { :unavailable } else { :uncertain }
    :looked_up(_) => panic("only commands were sent")
  }
}
