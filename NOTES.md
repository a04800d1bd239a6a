# Notes

## Open questions about the spec
- **Who is a timer's owner?** The spec doesn't say how a client is known again after a drop. Here each client has a token, which the operator hands out, since otherwise anyone could acknowledge another's batch and so lose its timers.
- **Who chooses a timer's id?** Here the client does, so that it can repeat a SET whose reply was lost without getting two timers.
- **What does "exactly once" mean when an ACK is lost?** The server can't tell that from a lost batch, so it sends the batch again, with the same number and timers. The client has to skip a number that it has acted on.
- **May a client have several connections?** Here its newest replaces the others, so that two don't act on one batch. Workers that run side by side each need a token.
- **What if the data is lost, or restored from a backup?** Batch numbers then go back, so a client that skips the numbers it has acted on would skip new timers, with no warning. Here the operator has to tell the clients to forget their numbers. The alternative is for HELLO's reply to name the data's generation.
- **May a client acknowledge a batch that it was never sent?** Here it may, since the server doesn't save what it has sent, so an ACK with the wrong number loses that batch. The alternative is a code in each BATCH line that the ACK has to repeat.
- **Should the quota count bytes?** Here it counts timers, so by default one client can hold about 450 MB. If the quotas add up to more than the memory, some clients can get everyone's SETs refused.

## Rules that must always hold
1. **No timer wakes me twice.** It goes into one batch only, and once my acknowledgement is confirmed, that batch is never sent again.
2. **No timer is lost.** One that was confirmed fires on the first tick at or after its deadline, and I'm sent it on each new connection until I acknowledge it, whatever restarts in between.
3. **A timer that I cancelled is never sent.**
4. **No timer fires before its deadline.**
5. **My batches are in deadline order,** and timers with equal deadlines are in the order in which I set them.
6. **No timer is stuck behind a later one.** The heap's first entry is never later than any pending deadline.
7. **Nobody else can see, cancel or acknowledge my timers.**

## Other rules
- Each client's batches are numbered from 1. An ACK covers just that batch, and later batches don't wait for it.
- Timers fire whether or not their owner is connected, so a client that was away gets one batch for each tick in which it had any due.
- A batch isn't sent twice on one connection, and an unacknowledged one is kept for ever.
- A timer whose deadline has passed can still be cancelled until a tick fires it.
- `--tick` is the pause between one tick's end and the next, so a timer can be later than that by the time that ticks take to save.
- Deadlines go by the server's clock at the tick. Setting it back delays pending timers, but doesn't recall a batch. Setting it forward fires them.
- While the disk is full, nothing fires and nothing can be acknowledged. When memory is short, only SET is refused, unless the busy connections, at about 200 KB each, don't fit in what's left. Some are then reset, and have to reconnect.
- Batches keep coming while only part of a request has arrived.
- A replaced connection gets no more of its batch or LIST than the write that's under way. If it doesn't take that within a second, it's reset with no BYE.
- A long LIST isn't taken at one instant, so a timer that fires meanwhile may or may not be in it.
- Timers belong to the name in TOKENS, so a client keeps them when its token changes, or while it has none.
