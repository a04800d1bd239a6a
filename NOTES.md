# Notes

## Rules that must always hold
1. **No timer wakes me twice.** A SET's timer goes into one batch only, and a repeating timer is never in two unacknowledged batches. Once I've been sent the `OK` for my ACK, that batch is never sent again, on this connection or another.
2. **No timer is lost.** One that was confirmed fires on the first tick at or after its deadline, unless it's waiting for my ACK, and I'm sent it on each new connection until I acknowledge it, whatever restarts in between.
3. **Once my CANCEL is confirmed, that timer goes into no new batch.** So a SET's timer that I cancelled is never sent. A repeating timer's line that was already in a batch stays there.
4. **No timer fires before its deadline,** and no occurrence is counted before its time.
5. **My batches are in deadline order,** and timers with equal deadlines are in the order in which I set them. A repeating timer keeps the place of its REPEAT at every occurrence, and a MOVE changes no timer's place.
6. **No timer is stuck behind a later one, or behind one that's waiting.** The heap's first entry is never later than any pending deadline. A timer that's waiting for its ACK can't fire, so it has no deadline in the heap until then.
7. **Nobody else can see, move, cancel or acknowledge my timers.**
8. **Each occurrence of a repeating timer is counted in exactly one batch,** whatever restarts, clock changes or repeated ACKs come between, unless I cancel it first. A MOVE gives new times to those that no batch has counted.
9. **A MOVE happens completely or not at all.** Once it's confirmed, the timer goes by its new deadline, whatever restarts follow. One that's refused changes nothing, and a crash during one leaves the timer either moved or as it was.
10. **Batches that I haven't read never keep my ACK, CANCEL, MOVE, SET or REPEAT from taking effect,** unless it follows a LIST that hasn't been sent, or more than 100,000 unread replies.
11. **A client that sends and never reads can't use up the memory or delay anyone else's timers.**
12. **Room that a client's timers no longer need is there for any client,** without a restart.

## Other rules

### Clients and their connections
- Timers belong to the name in TOKENS, so a client keeps them when its token changes, or while it has none.
- A replaced connection gets no more of its batch, LIST or replies than the write that's under way. If it doesn't take that within a second, it's reset with no BYE.
- Requests that arrived before a client disconnected are still run, unless they were waiting behind a LIST or too many unread replies.
- A client that closes its side or sends a bad line is first sent the replies and the batches that were already on their way. So it is at a shutdown, if it reads them within about three seconds.
- A long LIST isn't taken at one instant, so a timer that fires meanwhile may or may not be in it.

### Batches
- A batch isn't sent twice on one connection, and an unacknowledged one is kept for ever.
- A reply comes before any batch that its request led to, and batches keep coming while only part of a request has arrived.
- A client may acknowledge a batch that it was never sent, and then loses it.

### Time
- `--tick` is the pause between one tick's end and the next, so a timer can be later than that by the time that ticks take to save. Until a tick fires it, a timer whose deadline has passed can still be moved or cancelled.
- Deadlines go by the server's clock at the tick. Setting it back delays pending timers, but doesn't recall a batch. Setting it forward fires them.

### A full disk, memory or quota
- While the disk is full, nothing fires and nothing can be acknowledged.
- A full quota or memory never stops a timer repeating.
- When memory is short, busy connections may not all fit in what's left. Some are then reset, and have to reconnect.
- The memory and the disk that the server needs don't grow with the number of MOVEs. But they can enlarge the heap once, so a memory that's nearly full can become short.
