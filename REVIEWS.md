# Reviews

## 2027-01-07, of d7beb28

### Bugs

**1. After large bursts, a server that holds no timers refuses everyone's SETs, until it's restarted.**
- *Input.* Start with `STET_MEMORY=64M`, the default quota and 40 clients. One after another, each sends `SET job0 4000000000000` up to `SET job49999 4000000000000`, cancels them all, gets only `OK` for LIST, and disconnects.
- *Right answer.* Every SET gets `OK`. There are never more than 50,000 timers, which is about 25 MB by README.md's figure, and a fresh server with this limit takes over 99,000. README.md warns that clients whose quotas add up to more than fits, as these do, can fill the memory. But here none of them holds anything, so there's nothing left to cancel or acknowledge to make room.
- *What it did.* The first nine clients got all 50,000. The 10th got 47,123, the 20th got 8,177, and the 28th and 40th got none. The other replies were `ERR unavailable`. After 70 idle seconds with no timers, another client could set just 1,025. After a restart on the same data, one could set 99,863. It's much the same if the timers fire and are acknowledged instead of being cancelled.

I saw no timer lost, early, out of order or in two batches.

### For the owner to decide

I saw each of these. Only the first two aren't described in README.md or NOTES.md.
- **Should a request wait behind its client's backlog?** A client had 3,000 unacknowledged timers of 4 KB, each in its own batch, and read ten a second. It set a timer, and sent its MOVE eight seconds before the deadline. The timer fired anyway, and the MOVE got `ERR fired` once the client had read 512 batches. A CANCEL did the same. So a slow reader can lose a lease that it renewed in good time.
- **Should a lease run out while it can't be renewed?** On a full disk MOVE and CANCEL get `ERR unavailable`, and whatever fell due meanwhile fires as soon as there's room. After a restart, too, the first tick fires it without waiting for its owner to reconnect.
- **Should a MOVE be able to count the same time twice?** After `REPEAT r 4000000000000 3600000 3`, with T now, `MOVE r T` brings `DUE r T 1`. The same MOVE again, as after a lost reply, and `ACK 1` bring a second `DUE r T 1` in batch 2. The job runs twice at T, and has used up a later run. Likewise, `MOVE z 0` on a `forever` timer, meant as "run now", counts every occurrence since 1970.
- **Should MOVEs be able to get SETs refused?** With `74M`, a quota to match and 117,000 timers, a SET got `OK`. After 20,000 MOVEs of one timer, the next got `ERR unavailable`.

The owner has already settled the other gaps that NOTES.md names: an ACK of a batch that wasn't sent, batch numbers after a backup is restored, and a quota that doesn't count bytes.

### What I tried

All of it was on the built server.
- **Input:** the edges of each number, id and payload, bad UTF-8, payloads that look like replies, a line cut short by a close, a half-close, wrong tokens and HTTP.
- **Restarts:** four clients that set, repeated, moved, cancelled, acknowledged and dropped at random, through 100 kills and 50 clean stops. Their 57,000 lines were checked for order, loss and repeats, and each FIRED line for its deadline.
- **Full memories from 16M to 156M:** firing everything in one batch or in one batch each, refilling, moving, and restarting after a kill. Also two million SETs and CANCELs, and payloads of changing sizes, within a quota that fits.
- **Size and time:** a million timers due at once, 3,000 clients at once, 200 silent strangers with 64 file descriptors, a slow reader, and over two minutes' silence.
- **The data:** each file cut short, emptied, removed or with a bit flipped, the folder behind a link or removed while in use, a second server on it, a restored backup, and a limit on file size in place of a full disk.

I didn't try power cuts or clock changes, which the project's own simulations cover.
