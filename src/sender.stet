// The task that writes a connection's Output. Only it waits for the client to read, so requests are
// run meanwhile.
import net
import tasks
import ./output { Item, Output }
import ./protocol
import ./sessions { Session, check_not_replaced }
import ./waits { ClientGone }

// When memory is short, the server stops a connection that needs much of it. So lines are written a
// few at a time, which is about 64 KB of the largest.
pub const timers_per_write = 16

// Runs `produce`, and meanwhile sends what it adds. Its failure is only passed on once all of that
// has been written, so that a goodbye comes last, and never inside a line.
pub fn send_during<E>(socket: net.ConnId, session: Session, produce: fn() fails E) {
  _ = tasks.all(
    () => produce() catch reason {
      waits.until_all_is_sent()
      fail reason
    },
    () => send_all(socket, session),
  )
}

// Runs until it's canceled with nothing to send, or the client is cut off.
fn send_all(socket: net.ConnId, session: Session) {
  while Output.on_change().wait_until(() => not Output.is_empty()) {
    item = Output.first()

    // A client that leaves with batches unread resets its connection. The requests that it sent
    // before that are still run, and the connection ends when there are no more to read.
    write_item(socket, session, item) catch ClientGone(_) {}
    Output.remove_first()
  }
}

fn write_item(socket: net.ConnId, session: Session, item: Item) {
  match item {
    :replies(replies) => write(socket, session, replies.map(reply => reply.line()).join(""))
    :pending(timers) => write_timers(socket, session, timers, protocol.line_in_list)
    :batches(batches) => for batch in batches {
      write(socket, session, protocol.batch_heading(batch))
      write_timers(socket, session, batch.lines.value, protocol.line_in_batch)
    }
  }
}

fn write_timers<T>(socket: net.ConnId, session: Session, timers: [T], line_of: fn(T) -> Text) {
  for group in timers.chunks(timers_per_write) {
    write(socket, session, group.map(timer => line_of(timer)).join(""))
  }
}

fn write(socket: net.ConnId, session: Session, lines: Str) {
  check_not_replaced(session)  // The last write may have waited a long time for the client.
  waits.write(socket, lines)
}
