# Notes

## Open questions about the spec
- Is a client still "sending" when the server has stopped taking its requests? Once 64 KB of them are waiting, behind a LIST or too many unread replies, the server can't tell it from one that's stuck. So it's cut off if it then reads nothing for a minute, and doesn't hang for ever.

## Rules that must always hold
1. **No timer wakes me twice.** A SET's timer goes into one batch only, and once I've been sent the `OK` for my ACK, that batch is never sent again, on this connection or another.
2. **No timer is lost.** One that was confirmed fires on the first tick at or after its deadline, unless it's waiting for my ACK, and I'm sent it on each new connection until I acknowledge it, whatever restarts in between.
3. **Once my CANCEL is confirmed, that timer goes into no new batch.** So a SET's timer that I cancelled is never sent. A repeating timer's line that was already in a batch stays there.
4. **No timer fires before its deadline.**
5. **My batches are in deadline order,** and timers with equal deadlines are in the order in which I set them. A repeating timer keeps the place of its REPEAT at every occurrence, and a MOVE changes no timer's place.
6. **No timer is stuck behind a later one, or behind one that's waiting.** The heap's first entry is never later than any pending deadline. A timer that's waiting for its ACK can't fire, so it has no deadline in the heap until then.
7. **Nobody else can see, move, cancel or acknowledge my timers.**
8. **Each occurrence of a repeating timer is counted in exactly one batch, never early,** whatever restarts, clock changes or repeated ACKs come between, unless I cancel it first. A MOVE gives new times to those that no batch has counted.
9. **A repeating timer is never in two unacknowledged batches.**
10. **Once my MOVE is confirmed, the timer goes by its new deadline,** whatever restarts follow.
11. **A MOVE that's refused changes nothing,** and a crash during one leaves the timer either moved or as it was.
12. **Batches that I haven't read never keep my ACK, CANCEL, MOVE, SET or REPEAT from taking effect,** unless it follows a LIST that hasn't been sent, or more than 100,000 unread replies.
13. **A client that sends and never reads can't use up the memory or delay anyone else's timers.**
14. **Room that a client's timers no longer need is there for any client,** without a restart.

## Other rules
- A timer's owner is the client whose token was sent, and the operator hands out the tokens.
- The client chooses a timer's id, so that it can send a SET or a REPEAT again after a lost reply without getting two timers.
- If an ACK is lost, the batch is sent again with the same number and lines, and it's the client that has to skip it.
- A client's newest connection replaces its others. Workers that run side by side each need a token.
- If the data is lost or restored from a backup, batch numbers go back, and the server doesn't tell its clients.
- A client may acknowledge a batch that it was never sent, and then loses it.
- The quota counts timers and not bytes. It's for the operator to choose one with which all the clients fit in memory.
- Each client's batches are numbered from 1. An ACK covers just that batch, and later batches don't wait for it.
- Timers fire whether or not their owner is connected, so a client that was away gets one batch for each tick in which it had any due.
- A batch isn't sent twice on one connection, and an unacknowledged one is kept for ever.
- A timer whose deadline has passed can still be moved or cancelled until a tick fires it.
- `--tick` is the pause between one tick's end and the next, so a timer can be later than that by the time that ticks take to save.
- Deadlines go by the server's clock at the tick. Setting it back delays pending timers, but doesn't recall a batch. Setting it forward fires them.
- While the disk is full, nothing fires and nothing can be acknowledged. When memory is short, only SET and REPEAT are refused, unless the busy connections, at 200 to 400 KB each, don't fit in what's left. Some are then reset, and have to reconnect.
- Batches keep coming while only part of a request has arrived.
- A reply comes before any batch that its request led to.
- A client that closes its side or sends a bad line is first sent the replies and the batches that were already on their way. So it is at a shutdown, if it reads them within about three seconds.
- Requests that arrived before a client disconnected are still run, unless they were waiting behind a LIST or too many unread replies.
- A replaced connection gets no more of its batch, LIST or replies than the write that's under way. If it doesn't take that within a second, it's reset with no BYE.
- A long LIST isn't taken at one instant, so a timer that fires meanwhile may or may not be in it.
- Timers belong to the name in TOKENS, so a client keeps them when its token changes, or while it has none.
- A repeating timer's occurrences are fixed by its REPEAT, or by its latest MOVE. No late tick or late ACK shifts them, and none is after the year 9999, even with `forever`.
- A repeating timer doesn't fire while its line is unacknowledged. The occurrences that it misses, for that or any other reason, are counted in its next line.
- LIST shows a repeating timer, and MOVE and CANCEL accept it, while it has an occurrence that no batch has counted, even if it's waiting.
- A repeating timer holds its id, and counts as one timer, until it has no occurrence left and no unacknowledged line. A full quota or memory never stops it repeating.
- Memory is short 500 bytes sooner for each repeating timer, since that much is kept free for it to fire.
- A repeating timer that's moved into the past has missed every occurrence since then, even at times that its earlier lines counted.
- The memory and the disk that the server needs don't grow with the number of MOVEs. But they can enlarge the heap once, so a memory that's nearly full can become short.
