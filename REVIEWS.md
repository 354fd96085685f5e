# Reviews

## 2027-01-07, at ed68c41
One bug, in when a reply is sent. I saw no wrong route, lost write or panic. All of this was on the built server.

### What I tried
- About 400 random worlds of 160 requests, from three callers, with restarts, and half of them on the live clock. A separate checker judged capacity, the order of hops, earliest arrival, the notice, who was listed, summaries and `WATCH`.
- The edges of every number, odd spacing, a line cut short, a stranger, and names that begin alike.
- Kills while 12 connections shipped and corrected, a second process on the folder, and a link to it. A damaged log stopped the start. So did one that was cut short after a clean stop. After a kill, a cut log lost its last writes, with a warning.
- The quotas with the longest names (198,000 hops replanned in 4 s), two weeks of passes (2 s at worst), a mesh of 66 relays (8 s), 500 connections at once, and floods of unread replies.

I didn't try forgetting after a day, a clock that jumps or a full disk.

### Bug: a reply waits for the connection's next request, and can come after its hops were to leave
README.md says that a notice is enough if it covers the slowest change and the time to tell a sender. It isn't if a caller sends two lines together, as README.md's example does. The plan that's saved is right, but the caller hears of it too late to follow it.

**Input.** Start with `--notice 1300`. N is the clock, E is 4000000000000, and Z is E + 10^9.

    CONTACT z{i} z{i} z{i+1} N Z 1000          for i from 0 to 8999, to make a search slow
    CONTACT d{k} a{k} gs N+600000 Z 1000       these three for k = 0, and then for k = 1
    SHIP o{k} a{k} gs 1000 normal 0 Z 1
    CONTACT e{k} a{k} z0 N Z 1000
    CONTACT f z0 gs E Z 1000

Then send `CANCEL d0` and `CANCEL d1` in one write. Sent alone, each is answered in under 1 s.

**Right answer.** The first reply comes once its change is saved, before the first new hop departs at 1.3 s.

**What it did.** The first reply came with the second, after 2.1 s. By then about 800 of the 1,000 pieces were to have left.

**The delay is longer while memory is short.** Start with `--notice 30000` and `STET_MEMORY=128M`, and book 6,000 one-hop pieces. Another caller ships 100 three-hop pieces, with 32-letter names, and sends 200 `WATCH 0` on each of 1,500 connections without reading. After 12 s, send an urgent `ROUTE` over a window that's open now, and any `RETIME`, in one write. The `RETIME` may wait, as README.md says. But the `ROUTE` was booked at once, and its reply came after 49.6 s, which was 19.6 s after its hop was to depart.

### For the owner to decide
README.md or NOTES.md names each of these, or the ticket asks for it. I saw each one, and each could hurt a user.

1. **`ERR begun` brings back the loss that RETIME was meant to end** (the open question in NOTES.md). With a notice of 30 s, a 20 s pass holds a batch of 1 s and then one of 19 s. At 28.5 s before the pass, ending it 2 s sooner is refused, and the second batch stays `ROUTED` past the real end. `CANCEL` then makes both undeliverable, though the first still fitted. With a long notice, this applies to every full pass that's due within it. Should a correction take such a hop, as a cancellation does?
2. **Moving a full pass loses a piece, though the pass is as long as before.** Three pieces of 10 s fill a window from 0 to 30,000. `RETIME p 2000 32000` makes the first undeliverable, and leaves gaps of 8 s and 2 s. Should the hops that stay be allowed to slide?
3. **A mistaken correction can't be undone.** On that window, `RETIME p 0 3000` strands all three pieces. Restoring the times at once gets `OK 0`, and the shipment stays `SHORT` by all its bytes beside an empty pass. Should gained room rescue them?
4. **A batch can be sent to a dead end.** With a notice of 30 s, an urgent batch is to leave for gs in 29.5 s, and gs's onward window is canceled. It keeps that hop and is undeliverable at gs, though a later direct window from the satellite met its deadline.
5. **One caller's unread replies can stop others' work.** At `STET_MEMORY=128M`, 1,500 connections with unread replies about plain batches had another caller's `CANCEL` reset. At 1 GB, with 12,000 of them, the `CANCEL` worked, but `RETIME`, and `WATCH` and `BATCH` of a shipment, were closed unanswered after 52 s. Unread replies about shipments never stopped a `CANCEL`, but did stop a `RETIME` at 128M. Should each caller have a limit on connections?
6. **One caller can fill the node.** After it advertised 10,000 windows and canceled them all, another's `CONTACT` still got `ERR full`. Canceled windows count for a day, so clearing up doesn't help until then.
7. **One change can hold up every cancellation.** A `CANCEL` beside a chain of 10,000 stops took 15 s, and another station's waited for it. Meanwhile `BATCH` still gave a route over that station's window.
8. **`DROP` frees a hop that's under way.** With no notice, the next batch was booked on that room at once, while the first could still be sending.

## 2027-01-08, at 9789086
This looked where the first review didn't, at the same code, so that one's bug is still there. There are two more, which show when a few corrections overlap. Neither needs two commands sent together, unread replies or a shortage of memory. I saw no wrong route, lost write or panic.

### What I tried
On the built server:
- Changes from several connections at once, timing each reply and `WATCH` against its hops. Callers that close their sending side, or hang up during a cancellation, and a shutdown during one.
- Folders saved by four earlier commits, after a clean stop and after a kill. All gave the same answers, and could then be corrected and shipped on.
- Forgetting after a day, on a folder of 9,000 ten-hop pieces that a scratch build had dated back, and then a kill and reuse of the names. Each thing went when NOTES.md says.
- 1,940 random worlds, with a separate checker of who was displaced. None of the 78,709 routes that displaced someone could have spared a batch. One route that displaces 10,000 batches took 1 to 5 s.

I tried a full disk and a clock that jumps only in simulated scenes, which run the real `main`. I didn't try the backup tool or a deploy.

### Bug 1: a shipment's owner hears of its new route only after other callers' corrections, when its hops were to have left
This is with `STET_MEMORY=1G`, which README.md advises for a full node, and a notice that covers the slowest change.

**Input.** Start with `STET_MEMORY=1G` and `--notice 1300`. N is the clock, E is 4000000000000, and Z is E + 10^9. Bob sends the first `SHIP`, cy the other 13, and ann the rest.

    CONTACT z{i} z{i} z{i+1} N Z 1000          for i from 0 to 8999, to make a search slow
    CONTACT d{k} a{k} gs N+600000 Z 1000       these three for each k from 0 to 13
    SHIP o{k} a{k} gs 500 normal 0 Z 1
    CONTACT e{k} a{k} z0 N Z 1000
    CONTACT f z0 gs E Z 1000

Bob sends `WATCH 500`, which waits. Then ann sends `RETIME d{k} Z+1 Z+2` for each k in order, 10 ms apart, each on a connection of its own. Each takes about 0.5 s.

**Right answer.** Bob's `WATCH` returns once the first correction is saved, 0.8 s before his first new hop departs. README.md says that such a notice is enough, and that `WATCH` waits for memory only while that's short. It does return in time without `STET_MEMORY`, or with `CANCEL` in place of `RETIME`.

**What it did.** Ann had her first reply after 0.5 s. In four runs, bob's came after 4.9 to 6.3 s, which was 3.6 to 5.0 s after that hop was to depart. By then all 500 pieces were to have left. With six corrections he was 1.8 s late. The process never used more than 22 MB.

**Looking a shipment up is held too.** At 1G, with three corrections waiting behind a `CANCEL` of 16 s, `BATCH` and `WATCH` of an unrelated three-piece shipment took 15 s. `BATCH` of a plain batch took 1 ms, and so did all three without `STET_MEMORY`. README.md says only that other writes wait.

### Bug 2: an almost empty node drops corrections and shipments from callers that close their sending side
A script that pipes its lines into `nc -N` is such a caller.

**Input.** Start with `STET_MEMORY=1G`, and send `CONTACT p{k} sat gs E E+60000 1000` for k from 0 to 13. Sign in on 14 connections. On each, without waiting for the others, send `RETIME p{k} E E+30000` and then `shutdown(SHUT_WR)`. Then read them all.

**Right answer.** Each gets `OK 0`, and its window ends sooner. That's what happens to one alone, and to all 14 if they keep their sending sides open. README.md allows no reply only if the disk or memory is short, and the wait is too long or the caller stops reading.

**What it did.** Two got `OK 0`. The other 12 were closed at once with no reply, and their windows kept the old times. The process used 6 MB. `SHIP` does the same, and `ROUTE` and `CANCEL` don't. Three at once were enough to lose one. Without `STET_MEMORY`, on a machine of 24 GB, 59 of 100 were lost.

The requests have to overlap. Callers that sent `AUTH` and `RETIME` in one write were all answered by an idle node, but 12 of 14 were dropped during a `CANCEL` of 0.5 s. Each of those read just the `OK 0` for its `AUTH`, which is also what a correction that moves nothing gets.

### For the owner to decide
These follow the first review's eight. I saw each one, and each could hurt a user.

9. **A full disk soon stops cancellations.** README.md speaks of room that's kept for them, but that's 1.3 MB. With 3,000 pieces booked on a shared onward link, six cancellations of one batch each worked, and the next 24 got `ERR down`. On another node, so did the first one, which had 9,000 pieces to move, and `BATCH` still gave routes over its window. It worked once there was space. Should more be kept?
10. **A clock that's briefly wrong loses the plan, or strands what has arrived.** After a minute with the clock two days ahead, a window and a batch that were an hour away were gone for good. With it set back an hour, a `CANCEL` reported a batch that had arrived as undeliverable at the satellite. Should the node put off forgetting after a jump?
11. **After an older copy of the data is restored, `WATCH` can skip news.** Bob's cursor got `ERR bad` only until others' changes had caught up with it. It was then accepted, and never told him that his batch had become undeliverable. README.md doesn't tell callers to go back to `WATCH 0` after a restore.
12. **An undeliverable batch with a distant deadline stays until it's dropped.** One that was due in 9999 outlasted the clean-up, and so did the finished window that it had crossed. Both count toward the quotas, and the station's next `CONTACT` by that name got `ERR exists`. Only the batch's owner can free them.
13. **With little memory, a small shipment is never booked.** At `STET_MEMORY=64M`, on an idle node with one window from each of 120 satellites, a `SHIP` of 1,000 one-hop pieces was closed unanswered after 30 s. At 128M it took 7 ms. Should README.md give a least amount?
