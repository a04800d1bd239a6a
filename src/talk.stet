// Handles one connection: it signs the client in, and then runs its requests and looks up its
// batches. sender.stet sends what comes of them, and waits.stet has its waits for the client.
import net
import tasks
import server/auth_throttle
import server/config
import server/listener
import ./changes
import ./engine { Command, Engine }
import ./output { Output }
import ./protocol { Change, Goodbye }
import ./sender
import ./sessions { Session, Sessions, check_not_replaced }
import ./waits

pub const options: listener.Options = listener.Options {
  read_timeout: waits.time_to_send,
  shutdown_timeout: waits.shutdown_timeout,
  files_per_connection: 0,
  limits: tasks.Limits { cpu: :per_slice(10s), memory: 16 << 20 },
}

// Who may sign in, and how many timers each of them may have.
pub data Access { tokens: config.Tokens, max_timers: Size }

spec fn is_signed_in_as(owner: Str) -> Bool {
  any auth_throttle.verify_token_text(_, _, _) returned :valid(name) { name == owner }
}

pub fn handle_connection(edit connection: listener.Connection, access: Access) {
  // A connection only reads and changes what belongs to the client whose token it was sent.
  claim before engine.pending_after(owner, _) { is_signed_in_as(owner) }
  claim before engine.batches_after(owner, _) { is_signed_in_as(owner) }
  claim before engine.execute_all(commands) {
    every command in commands {
      engine.sender_of(command) is some(owner) and is_signed_in_as(owner)
    }
  }

  claim never uses Engine except [
    engine.pending_after,
    engine.batches_after,
    engine.execute_all,
    engine.has_room_for_timers,
  ]

  {
    session = sign_in(edit connection, access)
    connection.idle_timeout = forever  // A client may only listen. TCP keepalive drops a dead one.
    tasks.cancel_when(() => serve(edit connection, session), () => waits.until_overdue(session))
  } catch Goodbye(goodbye) {
    connection.send(goodbye.line())
  }
}

// Answers the first line, and begins a session for the client that its token belongs to.
fn sign_in(edit connection: listener.Connection, access: Access) -> Session {
  connection.mark_idle()
  token =
    protocol.parse_hello(connection.read_line(protocol.max_line_size)) else fail Goodbye.syntax
  name = match auth_throttle.verify_token_text(connection.socket, token, access.tokens) {
    :valid(name) => name
    :invalid => fail Goodbye.denied
    :try_later => fail Goodbye.unavailable
  }

  session = Session { owner: name, number: Sessions.begin(name), max_timers: access.max_timers }
  connection.send("OK\n")
  connection.flush()
  session
}

fn serve(edit connection: listener.Connection, session: Session) {
  socket = connection.socket
  with Output = output.new(batches_sent: engine.news_for(session.owner)) {
    sender.send_during(socket, session, () => converse(edit connection, session))
  }
}

// Takes turns to look up a page of batches and to run requests, so that neither holds up the other.
// One task does both, so the client hears of things in the order in which the engine did them. A
// page that follows the OK for an ACK was therefore looked up after that ACK.
fn converse(edit connection: listener.Connection, session: Session) {
  // A send would hold up the client's requests until it had read its batches.
  claim never uses listener.Connection.send

  news = engine.news_for(session.owner)
  var last_number = 0  // so a new connection begins with all the unacknowledged batches
  loop {
    // The watch begins first, so that it notices a batch that's made just after the look-up.
    news.watch(watch => {
      if not Output.has_batches() { last_number = queue_batches(session, after: last_number) }
      answer_until_woken(edit connection, session, news, watch)
    })
  }
}

// Queues the next page of batches, if there is one. Returns the number to go on from.
fn queue_batches(session: Session, after: Int) -> Int {
  batches =
    session.look_up(() => engine.batches_after(session.owner, after)) else fail Goodbye.unavailable
  last_number = batches.last()?.number else return after
  Output.add(:batches(batches))
  last_number
}

// A request that has already arrived gets its turn even if the watch has been woken.
fn answer_until_woken(
  edit connection: listener.Connection,
  session: Session,
  news: tasks.Notify,
  watch: tasks.Watch,
) {
  loop {
    waits.for_room(edit connection, () => not Output.is_full())
    connection.mark_idle()  // A shutdown doesn't wait for a connection that is between requests.
    line =
      connection.read_line_or(protocol.max_line_size, news, () => watch.was_woken()) else return
    waits.note_request()
    respond(edit connection, session, line)
    if watch.was_woken() { return }
  }
}

fn respond(edit connection: listener.Connection, session: Session, line: [u8]) {
  check_not_replaced(session)  // Reading the line was a wait.

  // The client may be speaking another protocol, so its later lines mustn't run as requests.
  request = protocol.parse_request(line) else fail Goodbye.syntax
  match request {
    :change(change) => run_changes(edit connection, session, first: change)
    :list => queue_pending(edit connection, session)
    :invalid => Output.add(:replies([:invalid]))
  }
}

// Runs a change along with those that have already arrived behind it, so that they share one wait
// for the disk.
fn run_changes(edit connection: listener.Connection, session: Session, first: Change) {
  // A change is only confirmed to a connection that was still the newest once it had been saved.
  claim before Output.add(_) {
    after engine.execute_all(_) returned _ { Sessions.is_replaced(session) returned false }
  }

  var commands: List<Command> = [changes.command_for(session, first)]
  while commands.size < engine.page_size and take_buffered_change(edit connection) is some(change) {
    commands.push(changes.command_for(session, change))
  }

  Output.add(:replies(changes.run(session, commands)))
}

// Consumes the next line only if all of it has arrived and it's a valid change.
fn take_buffered_change(edit connection: listener.Connection) -> Change? {
  size = try connection.buffered().find('\n')
  if size > protocol.max_line_size { return none }
  line = connection.buffered()[..size]
  :change(change) = try protocol.parse_request(line.strip_suffix("\r") else line) else return none
  connection.skip(size + 1)
  change
}

// Only one page is held at a time, so a long list holds up the requests that follow it.
fn queue_pending(edit connection: listener.Connection, session: Session) {
  var last_id = ""
  loop {
    waits.for_room(edit connection, () => not Output.has_pending())
    page = session.look_up(() => engine.pending_after(session.owner, last_id))
      else return Output.add(:replies([:unavailable]))

    Output.add(:pending(page))
    if page.size < engine.page_size { return Output.add(:replies([:ok])) }
    last_id = page[page.size - 1].key.id
  }
}

// The listener calls this whenever a connection ends, unless handle_connection returned normally.
pub fn send_goodbye(socket: net.Conn, reason: listener.EndReason) {
  goodbye: Goodbye = match reason {
    :full => :unavailable
    :draining => :shutdown
    :idle => :idle
    :too_long => :too_long
    :stopped(_) | :closed | :aborted => return
  }

  _ = Net.write(socket, goodbye.line())
}
