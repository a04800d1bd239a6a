// Runs commands on the State one at a time. Each is on disk before its caller gets an answer, and a
// restart runs them again. A page only shows what's on disk, so no batch is sent that a crash could
// undo, and then make again with other timers.
part occurrences, privacy, promises

import bytes { Bytes }
import error
import tasks
import server/config
import server/state_machine
import ./outbox { Batch }
import ./state { Refusal, State }
import ./timer {
  Deadline, Key, Line, Pending, Repeat, Timer, has_key, has_distinct_keys, is_in_firing_order,
}

// A long answer is read a page at a time, so that it takes little memory and doesn't hold up
// others.
pub const page_size = 256

// A SET's timer moves into its batch, but a repeating one stays pending too, and its ACK puts it
// back in the heap. This many bytes are kept free for each, so that they can all do that at once.
const room_to_repeat = 500

// A command holds the time or the quota that it ran with, so that a restart gets the same result.
pub type Command =
  | set(key: Key, deadline: Deadline, payload: Text, max_timers: Size)
  | repeat(key: Key, deadline: Deadline, repeat: Repeat, payload: Text, max_timers: Size)
  | move(key: Key, deadline: Deadline)
  | cancel(Key)
  | acknowledge(owner: Text, number: Int)
  | tick(now: Int)

pub Command is Bytes

// What a command answers.
data Outcome { owners_with_new_batch: List<Text> = [] }

type Query =
  | pending(owner: Text, after_id: Text)
  | batches(owner: Text, after_number: Int)
  | repeating_count

type QueryResult = pending(List<Timer>) | batches(List<Batch>) | repeating_count(Int)

pub shared port Engine = state_machine.Machine<State, Command, Query, Outcome, Refusal, QueryResult>

// Loads the State from `folder`, and keeps the engine running until `serve` returns.
pub fn run(folder: Path, serve: concurrent fn() fails error.Error) {
  state_machine.run(
    Engine,
    folder,
    State.new,
    // The other commands go on when memory is short, since they free it or keep timers going.
    config: state_machine.Config<Command> { may_grow: adds_timer },
    execute: apply,
    look_up: answer,
    serve: serve,
    precheck: refuse_idle_tick,
    keys: state_machine.Keys<Query, Outcome> { changed_by: owners_to_wake, read_by: key_of },
  )
}

pub fn adds_timer(command: Command) -> Bool { command is :set(_, _, _, _) | :repeat(_, _, _, _, _) }

fn owners_to_wake(outcome: Outcome) -> List<Text> { outcome.owners_with_new_batch }

// A page has no key, so it waits until all earlier commands are saved. No client is shown the
// count, so that has a key that no command changes, and doesn't wait for the disk.
fn key_of(query: Query) -> Text? {
  if query is :repeating_count { "" } else { none }
}

// This keeps a server with nothing due from writing to its disk on every tick.
fn refuse_idle_tick(state: State, command: Command) {
  // It never holds back a timer that's due.
  claim if fails {
    command is :tick(time) and every key: Key {
      if state.schedule.pending.get(key) is some(pending) { not pending.is_due(time) }
    }
  }

  :tick(now) = command else return
  deadline = state.schedule.first_deadline() else fail Refusal.nothing_due
  if deadline > now { fail Refusal.nothing_due }
}

fn apply(edit state: State, command: Command) -> Outcome {
  // These cover any command that's added later. promises.stet defines their terms.
  claim if refusal_for(old state, command) is some(refusal) { fails refusal } else { succeeds }
  claim every key: Key { is_timer_right(old state, state, command, key) }
  claim every owner: Text { are_batches_right(old state, state, command, owner) }
  claim every owner: Text {
    state.timer_count(owner)
      == (old state).timer_count(owner) + quota_taken(old state, command, owner)
  }

  // A client's command leaves all that belongs to the others as it was.
  claim every owner: Text {
    if sender_of(command) is some(sender) and sender != owner { agree_for(old state, state, owner) }
  }

  // Each client that has a new batch is woken.
  claim every owner: Text {
    if state.last_number(owner) != (old state).last_number(owner) {
      succeeds and owners_to_wake(result).has(owner)
    }
  }

  match command {
    :set(key, deadline, payload, max_timers) => state.set(key, deadline, payload, max_timers)
    :repeat(key, deadline, repeat, payload, max_timers) =>
      state.set(key, deadline, payload, max_timers, repeat)
    :move(key, deadline) => state.move(key, deadline)
    :cancel(key) => state.cancel(key)
    :acknowledge(owner, number) => state.acknowledge(owner, number)
    :tick(now) => return Outcome { owners_with_new_batch: state.tick(now) }
  }

  Outcome {}
}

fn answer(state: State, query: Query) -> QueryResult {
  claim match query {
    :pending(owner, after_id) =>
      result is :pending(timers) and state.schedule.is_page(timers, owner, after_id, page_size)
    :batches(owner, after_number) =>
      result is :batches(batches) and state.is_page(batches, owner, after_number, page_size)
    :repeating_count => result == :repeating_count(state.schedule.repeating_count)
  }

  match query {
    :pending(owner, after_id) => :pending(state.schedule.page(owner, after_id, page_size))
    :batches(owner, after_number) => :batches(state.batches_after(owner, after_number, page_size))
    :repeating_count => :repeating_count(state.schedule.repeating_count)
  }
}

pub type CommandResult = state_machine.Reply<Outcome, Refusal, QueryResult>

// Runs the commands in order, with no tick between them, and returns a result for each.
pub fn execute_all(commands: [Command]) -> List<CommandResult> {
  claim before state_machine.call_all<State, Command, Query, Outcome>(_, calls) {
    calls.size == commands.size and every i in 0..calls.size { calls[i] == :execute(commands[i]) }
  }

  state_machine.call_all(
    Engine,
    commands.map(command => state_machine.Call<Command, Query>.execute(command)),
  )
}

// Fires the timers that are due at `now`, or fails with a Refusal if none is.
pub fn tick(now: Int) {
  claim before state_machine.execute<State, Command, Query, Outcome>(_, command) {
    command == :tick(now)
  }

  _ = state_machine.execute(Engine, :tick(now))
}

// Returns the next page of an owner's pending timers. The first comes after the id "".
pub fn pending_after(owner: Str, id: Str) -> List<Timer> {
  claim before state_machine.look_up<State, Command, Query, Outcome>(_, query) {
    query == :pending(owner, id)
  }

  :pending(timers) =
    state_machine.look_up(Engine, :pending(owner, id)) else panic("the result is of another kind")
  timers
}

// Returns the next page of an owner's unacknowledged batches. The first comes after the number 0.
pub fn batches_after(owner: Str, number: Int) -> List<Batch> {
  claim before state_machine.look_up<State, Command, Query, Outcome>(_, query) {
    query == :batches(owner, number)
  }

  :batches(batches) = state_machine.look_up(Engine, :batches(owner, number))
    else panic("the result is of another kind")
  batches
}

// Returns false if more timers would take the memory that the repeating ones need. The engine's own
// test only knows the memory that's in use.
pub fn has_room_for_timers() -> Bool {
  claim before state_machine.look_up<State, Command, Query, Outcome>(_, query) {
    query == :repeating_count
  }

  :repeating_count(count) =
    state_machine.look_up(Engine, :repeating_count) else panic("the result is of another kind")
  count == 0 or config.has_memory_for_growth(count * room_to_repeat)
}

// Returns the Notify that has an owner's connection look up its batches again. A connection can
// only wait on one while it reads, so three things wake this: a tick that makes a batch for the
// owner, a sign-in that replaces the connection, and its own Output, once that has sent a page of
// batches.
pub fn news_for(owner: Str) -> tasks.Notify { state_machine.on_change(owner) }
