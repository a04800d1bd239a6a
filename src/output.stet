// What one connection has yet to send, in order, and the task that sends it. Only that task waits
// for the client to read, so requests are run meanwhile.
import net
import runtime
import tasks
import server/listener
import ./engine
import ./outbox { Batch }
import ./protocol { Reply }
import ./sessions { Session, check_not_replaced }
import ./timer { Timer }

// When memory is short, the server stops a connection that needs much of it. So lines are written a
// few at a time, which is about 64 KB of the largest.
pub const timers_per_write = 16
const replies_per_write = 4_096

// A client may leave this many replies unread, and still have its requests run.
pub const max_unread_replies = 100_000

// How long a client may go without either reading what's waiting for it or sending a request.
const time_to_read = 60s

// How long a client has after SIGTERM to read what it's owed. The listener gives a busy connection
// the same, which is its `shutdown_timeout` less 0.6 s.
const time_to_finish = 3.4s

type ClientGone {}

pub type Item = replies(List<Reply>) | batches(List<Batch>) | pending(List<Timer>)

pub shared port Output = Queue {
  add,
  first,
  remove_first,
  is_empty,
  has_batches,
  has_pending,
  is_full,
  on_change,
  on_request,
}

// An item stays here until all of it has been written.
pub type Queue { items: Deque<Item> = Deque(), changed: tasks.Notify, requested: tasks.Notify }

pub fn new() -> Queue {
  Queue { changed: tasks.Notify.new(), requested: tasks.Notify.new() }
}

pub fn Queue.add(edit self, take item: Item) {
  @changed.wake_all()

  // Replies take less memory in one list, but the first item may already be on its way.
  if @items.size > 1
      and item is :replies(more)
      and edit @items.last() is some(:replies(replies))
      and replies.size + more.size <= replies_per_write {
    return replies.extend(more)
  }

  @items.push_back(item)
}

fn Queue.first(self) -> Item { @items[0] }

fn Queue.remove_first(edit self) {
  @items.pop_front()
  @changed.wake_all()
}

fn Queue.is_empty(self) -> Bool { @items.is_empty() }

pub fn Queue.has_batches(self) -> Bool { @items.any(item => item is :batches(_)) }

pub fn Queue.has_pending(self) -> Bool { @items.any(item => item is :pending(_)) }

// The client may have read some of the first item, so that isn't counted.
pub fn Queue.is_full(self) -> Bool {
  var count = 0
  for at, item in @items {
    if at > 0 and item is :replies(replies) { count += replies.size }
  }

  count > max_unread_replies
}

// Returns the Notify that's woken when an item is added or has been written.
pub fn Queue.on_change(self) -> tasks.Notify { @changed }

// Returns the Notify to wake when a request arrives, which starts `time_to_read` again.
pub fn Queue.on_request(self) -> tasks.Notify { @requested }

// Runs `produce`, and meanwhile sends what it adds. Its failure is only passed on once all of that
// has been written, so that a goodbye comes last, and never inside a line.
pub fn send_during<E>(socket: net.ConnId, session: Session, produce: fn() fails E) {
  _ = tasks.all(
    () => produce() catch reason {
      if not despite_shutdown(() => Output.on_change().wait_until(() => Output.is_empty())) {
        fail listener.EndReason.aborted
      }

      fail reason
    },
    () => send_all(socket, session),
  )
}

// Runs until it's canceled with nothing to send, or the client is cut off.
fn send_all(socket: net.ConnId, session: Session) {
  while Output.on_change().wait_until(() => not Output.is_empty()) {
    item = Output.first()

    // A client that leaves with batches unread resets its connection. The requests that it sent
    // before that are still run, and the connection ends when there are no more to read.
    write_item(socket, session, item) catch ClientGone(_) {}
    Output.remove_first()
    if item is :batches(_) { engine.news_for(session.owner).wake_all() }  // for the next page
  }
}

fn write_item(socket: net.ConnId, session: Session, item: Item) {
  match item {
    :replies(replies) => write(socket, session, replies.map(reply => reply.line()).join(""))
    :pending(timers) => write_timers(socket, session, timers, protocol.pending_line)
    :batches(batches) => for batch in batches {
      write(socket, session, protocol.batch_line(batch))
      write_timers(socket, session, batch.lines.value, protocol.fired_line)
    }
  }
}

fn write_timers<T>(socket: net.ConnId, session: Session, timers: [T], line_of: fn(T) -> Text) {
  for group in timers.chunks(timers_per_write) {
    write(socket, session, group.map(timer => line_of(timer)).join(""))
  }
}

fn write(socket: net.ConnId, session: Session, lines: Str) {
  check_not_replaced(session)  // A slow client can take a long time over an item.
  var written = 0
  if not despite_shutdown(() => write_rest(socket, lines, edit written)) {
    fail listener.EndReason.aborted
  }
}

// Returns false if it's canceled, or the client's time runs out.
fn write_rest(socket: net.ConnId, bytes: [u8], edit written: Int) -> Bool {
  loop {
    (outcome, count) = tasks.cancel_on_wake(
      Output.on_request(),
      () => net.write_counted(socket, bytes[written..], time_to_read),
    )
    written += count
    match outcome {
      :sent => return true
      :closed => fail ClientGone {}
      :canceled if not tasks.is_canceled() => {}  // A request has arrived.
      :canceled | :timed_out | :malformed => return false
    }
  }
}

// A shutdown cancels a connection as soon as it's between requests, even if it still has output. So
// after SIGTERM, `wait` goes by the time that's left instead. It returns false if it's interrupted.
fn despite_shutdown<E>(wait: fn() -> Bool fails E) -> Bool {
  if runtime.read(:since_sigterm_ms) is none and wait() { return true }
  elapsed = runtime.read(:since_sigterm_ms) else return false
  tasks.uncanceled(time_to_finish - Duration.from_ms(elapsed), wait)
}
