// How long a connection waits for its client, and what it does meanwhile. All of its time limits
// are here.
import net
import runtime
import tasks
import server/listener
import ./engine
import ./output { Output }
import ./sessions { Session, Sessions }

// How long a client may be silent before its HELLO, or inside a line.
pub const time_to_send = 60s

// How long a client may go without either reading what's waiting for it or sending a request.
const time_to_read = 60s

// How long a replaced connection may go on waiting, as it does if it isn't being read. It may hold
// a batch that has been acknowledged, and so counts toward nobody's quota.
const time_to_leave = 1s

// How long the listener has after SIGTERM to close every connection.
pub const shutdown_timeout = 4s

// The listener keeps this much of that for its goodbyes (`stet doc listener.Options -v`).
const time_for_goodbyes = 600ms

// How long a client has after SIGTERM to read what it's owed, which is what a busy connection gets.
const time_to_finish = shutdown_timeout - time_for_goodbyes

// `Connection.wait_for` buffers the requests that arrive, but doesn't return for them. Each one has
// to start `time_to_read` again, so that wait is broken off this often to look for them.
const time_between_looks = 1s

pub type ClientGone {}

// Returns when the session has been replaced, and has had its time to leave.
pub fn until_overdue(session: Session) {
  if engine.news_for(session.owner).wait_until(() => Sessions.is_replaced(session)) {
    _ = tasks.sleep(time_to_leave)
  }
}

// ## The task that runs requests

// Waits until enough output has been sent for `test` to pass. Requests aren't run meanwhile, but up
// to 64 KB of them are buffered, and show that the client is still there.
pub fn for_room(edit connection: listener.Connection, test: concurrent nonblocking fn() -> Bool) {
  while not test() {
    size = connection.buffered_size()
    _ = connection.wait_for(Output.on_change(), time_between_looks, test)
    if connection.buffered_size() > size { note_request() }
  }
}

// Starts `time_to_read` again.
pub fn note_request() { Output.on_request().wake_all() }

pub fn until_all_is_sent() {
  despite_shutdown(() => Output.on_change().wait_until(() => Output.is_empty()))
}

// ## The task that sends

// Writes all of the bytes, unless the client leaves or its time runs out.
pub fn write(socket: net.ConnId, bytes: [u8]) {
  var written = 0
  despite_shutdown(() => write_rest(socket, bytes, edit written))
}

// Returns false if it's canceled, or the client's time runs out.
fn write_rest(socket: net.ConnId, bytes: [u8], edit written: Int) -> Bool {
  loop {
    (outcome, count) = tasks.cancel_on_wake(
      Output.on_request(),
      () => net.write_counted(socket, bytes[written..], time_to_read),
    )
    written += count
    match outcome {
      :sent => return true
      :closed => fail ClientGone {}
      :canceled if not tasks.is_canceled() => {}  // A request has arrived.
      :canceled | :timed_out | :malformed => return false
    }
  }
}

// ## Shutting down

// A shutdown cancels a connection as soon as it's between requests, even if it still has output. So
// after SIGTERM, `wait` goes by the time that's left instead. If `wait` returns false for any other
// reason, or that time runs out, the connection is reset.
fn despite_shutdown<E>(wait: fn() -> Bool fails E) {
  if runtime.read(:since_sigterm_ms) is none and wait() { return }
  elapsed = runtime.read(:since_sigterm_ms) else fail listener.EndReason.aborted
  if not tasks.uncanceled(time_to_finish - Duration.from_ms(elapsed), wait) {
    fail listener.EndReason.aborted
  }
}
