// What one connection has yet to send, in order. talk.stet adds to it, and sender.stet writes it.
import tasks
import ./outbox { Batch }
import ./protocol { Reply }
import ./timer { Timer }

// Replies are joined into items of up to this many, and each item is one write.
const replies_per_write = 4_096

// A client may leave this many replies unread, and still have its requests run.
pub const max_unread_replies = 100_000

pub type Item = replies(List<Reply>) | batches(List<Batch>) | pending(List<Timer>)

pub shared port Output = Queue {
  add,
  first,
  remove_first,
  is_empty,
  has_batches,
  has_pending,
  is_full,
  on_change,
  on_request,
}

// An item stays here until all of it has been written.
pub type Queue {
  items: Deque<Item> = Deque(),
  changed: tasks.Notify,
  requested: tasks.Notify,
  batches_sent: tasks.Notify,
}

// It wakes `batches_sent` whenever a page of batches has been written, so that it's given the next.
pub fn new(batches_sent: tasks.Notify) -> Queue {
  Queue { changed: tasks.Notify.new(), requested: tasks.Notify.new(), batches_sent }
}

pub fn Queue.add(edit self, take item: Item) {
  @changed.wake_all()

  // Replies take less memory in one list, but the first item may already be on its way.
  if @items.size > 1
      and item is :replies(more)
      and edit @items.last() is some(:replies(replies))
      and replies.size + more.size <= replies_per_write {
    return replies.extend(more)
  }

  @items.push_back(item)
}

pub fn Queue.first(self) -> Item { @items[0] }

pub fn Queue.remove_first(edit self) {
  sent = @items.pop_front()
  @changed.wake_all()
  if sent is some(:batches(_)) { @batches_sent.wake_all() }
}

pub fn Queue.is_empty(self) -> Bool { @items.is_empty() }

pub fn Queue.has_batches(self) -> Bool { @items.any(item => item is :batches(_)) }

pub fn Queue.has_pending(self) -> Bool { @items.any(item => item is :pending(_)) }

// The client may have read some of the first item, so that isn't counted.
pub fn Queue.is_full(self) -> Bool {
  var count = 0
  for at, item in @items {
    if at > 0 and item is :replies(replies) { count += replies.size }
  }

  count > max_unread_replies
}

// Returns the Notify that's woken when an item is added or has been written.
pub fn Queue.on_change(self) -> tasks.Notify { @changed }

// Returns the Notify that's woken when a request arrives.
pub fn Queue.on_request(self) -> tasks.Notify { @requested }
