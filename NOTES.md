# Notes

## Open questions about the spec
- **Who is a timer's owner?** The spec doesn't say how a client is known again after a drop. Here each client has a token, which the operator hands out, since otherwise anyone could acknowledge another's batch and so lose its timers.
- **Who chooses a timer's id?** Here the client does, so that it can repeat a SET whose reply was lost without getting two timers.

## Rules that must always hold
1. **No timer wakes me twice.** It goes into one batch only, and once my acknowledgement is confirmed, that batch is never sent again.
2. **No timer is lost.** One that was confirmed fires on the first tick at or after its deadline, and I'm sent it on each new connection until I acknowledge it, whatever restarts in between.
3. **A timer that I cancelled is never sent.**
4. **No timer fires before its deadline.**
5. **My batches are in deadline order,** and timers with equal deadlines are in the order in which I set them.
6. **No timer is stuck behind a later one.** The heap's first entry is never later than any pending deadline.
7. **Nobody else can see, cancel or acknowledge my timers.**
