# Reviews

## 2027-01-07, of d7beb28

### Bugs

**1. After large bursts, a server that holds no timers refuses everyone's SETs, until it's restarted.**
- *Input.* Start with `STET_MEMORY=64M`, the default quota and 40 clients. One after another, each sends `SET job0 4000000000000` up to `SET job49999 4000000000000`, cancels them all, gets only `OK` for LIST, and disconnects.
- *Right answer.* Every SET gets `OK`. There are never more than 50,000 timers, which is about 25 MB by README.md's figure, and a fresh server with this limit takes over 99,000. README.md warns that clients whose quotas add up to more than fits, as these do, can fill the memory. But here none of them holds anything, so there's nothing left to cancel or acknowledge to make room.
- *What it did.* The first nine clients got all 50,000. The 10th got 47,123, the 20th got 8,177, and the 28th and 40th got none. The other replies were `ERR unavailable`. After 70 idle seconds with no timers, another client could set just 1,025. After a restart on the same data, one could set 99,863. It's much the same if the timers fire and are acknowledged instead of being cancelled.

I saw no timer lost, early, out of order or in two batches.

### For the owner to decide

I saw each of these. Only the first two aren't described in README.md or NOTES.md.
- **Should a request wait behind its client's backlog?** A client had 3,000 unacknowledged timers of 4 KB, each in its own batch, and read ten a second. It set a timer, and sent its MOVE eight seconds before the deadline. The timer fired anyway, and the MOVE got `ERR fired` once the client had read 512 batches. A CANCEL did the same. So a slow reader can lose a lease that it renewed in good time.
- **Should a lease run out while it can't be renewed?** On a full disk MOVE and CANCEL get `ERR unavailable`, and whatever fell due meanwhile fires as soon as there's room. After a restart, too, the first tick fires it without waiting for its owner to reconnect.
- **Should a MOVE be able to count the same time twice?** After `REPEAT r 4000000000000 3600000 3`, with T now, `MOVE r T` brings `DUE r T 1`. The same MOVE again, as after a lost reply, and `ACK 1` bring a second `DUE r T 1` in batch 2. The job runs twice at T, and has used up a later run. Likewise, `MOVE z 0` on a `forever` timer, meant as "run now", counts every occurrence since 1970.
- **Should MOVEs be able to get SETs refused?** With `74M`, a quota to match and 117,000 timers, a SET got `OK`. After 20,000 MOVEs of one timer, the next got `ERR unavailable`.

The owner has already settled the other gaps that NOTES.md names: an ACK of a batch that wasn't sent, batch numbers after a backup is restored, and a quota that doesn't count bytes.

### What I tried

All of it was on the built server.
- **Input:** the edges of each number, id and payload, bad UTF-8, payloads that look like replies, a line cut short by a close, a half-close, wrong tokens and HTTP.
- **Restarts:** four clients that set, repeated, moved, cancelled, acknowledged and dropped at random, through 100 kills and 50 clean stops. Their 57,000 lines were checked for order, loss and repeats, and each FIRED line for its deadline.
- **Full memories from 16M to 156M:** firing everything in one batch or in one batch each, refilling, moving, and restarting after a kill. Also two million SETs and CANCELs, and payloads of changing sizes, within a quota that fits.
- **Size and time:** a million timers due at once, 3,000 clients at once, 200 silent strangers with 64 file descriptors, a slow reader, and over two minutes' silence.
- **The data:** each file cut short, emptied, removed or with a bit flipped, the folder behind a link or removed while in use, a second server on it, a restored backup, and a limit on file size in place of a full disk.

I didn't try power cuts or clock changes, which the project's own simulations cover.

## 2027-01-07, a second review, of 6ec32db

The code hasn't changed since the review above, so its bug and its questions are still open.

### Bugs

**2. A worker that sets each timer again as it works through a backlog hangs for a minute, and is reset, over and over.**
- *Input.* Default settings, on loopback. Set `j0` to `j999`, 110 ms apart and each with a payload of 4,000 bytes, and disconnect until all have fired, so that there are 1,000 batches. Reconnect with one thread and a blocking socket, and loop with no pause: read a batch, and send `ACK number` and `SET id 4000000000000 payload` for its timer. Read the replies as they come between batches. After a reset, reconnect and do the same.
- *Right answer.* 2,000 `OK`s in well under a second. They took 0.09 s when a second thread did the writing. This is the retry scheduler of SPEC.md coming back from an outage, and README.md suggests a SET for each run. README.md lets a client send without waiting "as long as you keep reading". This one goes back to reading after every two requests, and only stops because the server no longer takes them.
- *What it did.* It sent about 860 batches, but answered only 37 of the 1,700 requests that they brought. The client's write then blocked, and nothing moved for 61 seconds, until the connection was reset with no BYE. The next five connections went the same way, and each got 19 batches further. After six minutes, 114 of the 1,000 were acknowledged. Six of those had lost the SET that followed their ACK, so the client has to remember to send it again.
- *How large.* It also hung with 10,000 batches of 1,000 bytes, and with 30,000 of 200 bytes (made with `--tick 1ms`). It didn't with 800 of 4,000 bytes, with 60,000 of 20 bytes, or with ACKs alone.

I saw no confirmed timer lost, early, out of order or in two batches.

### For the owner to decide

I saw both of these, and neither is described in README.md or NOTES.md.
- **Should a worker that's steadily acknowledging be cut off as if it were stuck?** With a backlog of 1,000 batches of 1 KB, a client read into a 64 KB buffer, spent a second on each batch and acknowledged it. After 62 seconds it was reset with no BYE. None of its 62 ACKs had been run, so it got batch 1 again. With 10,000 batches of 20 bytes, at ten a second, 600 of its 610 ACKs were dropped. A client that skips repeats, as README.md says to, gets on between resets. One that simply does each job again was still at batch 1 after three connections. The minute is the server library's limit on a slow reader, so I don't count this as a bug. It goes further than the first question above, where the request was only late.
- **Should README.md say that `ERR exists` means that a resent SET worked?** That's untrue when an id is used again. With `job` in batch 1, I sent `ACK 1` and `SET job 4000000000000 x` together, and killed the server before it read them. After the restart, batch 1 came again and the resent SET got `ERR exists`, because of the old timer. After `ACK 1`, LIST was empty. The advice's exception, "unless you've seen that timer in a batch since", also tells this client not to send it again. So it would wait for a timer that was never set, unless it resends its ACK first.

### What I tried

All of it was on the built server, in places that the first review didn't list.
- **Backlogs:** workers of several speeds with 300 to 60,000 batches, which acknowledged them, skipped repeats or set their timers again.
- **Changing builds:** data from the builds before REPEAT and before MOVE, after a stop and after a kill, and going back to each. All went as README.md says.
- **Full memories:** up to 400 clients sending REPEATs at once, repeating timers with names of up to 255 bytes, a batch for each, and moving and firing everything at sizes around those where the heap doubles. Every timer that I counted fired.
- **Long use:** 40,000 dropped connections, 45,000 renewals one at a time, and 42,000 batches of a 1 ms repeating timer, with each occurrence checked. Memory stayed at 6 MB or less.
- **Several at once:** six sign-ins racing for one token, 200 times. One client's timers were at most 114 ms late while eight others flooded the server with LISTs and MOVEs.
- **Input and settings:** payloads and tokens that look like HTTP or TLS, Unicode line breaks, lists that end at a page's edge, and odd values of `TOKENS`, `--tick`, `--max-timers` and `--data`.
- **The process and its data:** a 65-second pause in the middle of a request, and 15 copies of the folder taken during writes. Each copy opened with at least as many timers as had been confirmed.

I didn't try power cuts or clock changes either.

## 2027-01-07, what became of those two reviews

Both bugs are fixed. So are the request that waited behind a backlog, the steady worker that was cut off, and the advice on `ERR exists`. The owner settled the other questions as built.
