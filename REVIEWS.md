# Reviews

## 2027-01-07, at ed68c41
One bug, in when a reply is sent. I saw no wrong route, lost write or panic. All of this was on the built server.

### What I tried
- About 400 random worlds of 160 requests, from three callers, with restarts, and half of them on the live clock. A separate checker judged capacity, the order of hops, earliest arrival, the notice, who was listed, summaries and `WATCH`.
- The edges of every number, odd spacing, a line cut short, a stranger, and names that begin alike.
- Kills while 12 connections shipped and corrected, a second process on the folder, and a link to it. A damaged log stopped the start. So did one that was cut short after a clean stop. After a kill, a cut log lost its last writes, with a warning.
- The quotas with the longest names (198,000 hops replanned in 4 s), two weeks of passes (2 s at worst), a mesh of 66 relays (8 s), 500 connections at once, and floods of unread replies.

I didn't try forgetting after a day, a clock that jumps or a full disk.

### Bug: a reply waits for the connection's next request, and can come after its hops were to leave
README.md says that a notice is enough if it covers the slowest change and the time to tell a sender. It isn't if a caller sends two lines together, as README.md's example does. The plan that's saved is right, but the caller hears of it too late to follow it.

**Input.** Start with `--notice 1300`. N is the clock, E is 4000000000000, and Z is E + 10^9.

    CONTACT z{i} z{i} z{i+1} N Z 1000          for i from 0 to 8999, to make a search slow
    CONTACT d{k} a{k} gs N+600000 Z 1000       these three for k = 0, and then for k = 1
    SHIP o{k} a{k} gs 1000 normal 0 Z 1
    CONTACT e{k} a{k} z0 N Z 1000
    CONTACT f z0 gs E Z 1000

Then send `CANCEL d0` and `CANCEL d1` in one write. Sent alone, each is answered in under 1 s.

**Right answer.** The first reply comes once its change is saved, before the first new hop departs at 1.3 s.

**What it did.** The first reply came with the second, after 2.1 s. By then about 800 of the 1,000 pieces were to have left.

**The delay is longer while memory is short.** Start with `--notice 30000` and `STET_MEMORY=128M`, and book 6,000 one-hop pieces. Another caller ships 100 three-hop pieces, with 32-letter names, and sends 200 `WATCH 0` on each of 1,500 connections without reading. After 12 s, send an urgent `ROUTE` over a window that's open now, and any `RETIME`, in one write. The `RETIME` may wait, as README.md says. But the `ROUTE` was booked at once, and its reply came after 49.6 s, which was 19.6 s after its hop was to depart.

### For the owner to decide
README.md or NOTES.md names each of these, or the ticket asks for it. I saw each one, and each could hurt a user.

1. **`ERR begun` brings back the loss that RETIME was meant to end** (the open question in NOTES.md). With a notice of 30 s, a 20 s pass holds a batch of 1 s and then one of 19 s. At 28.5 s before the pass, ending it 2 s sooner is refused, and the second batch stays `ROUTED` past the real end. `CANCEL` then makes both undeliverable, though the first still fitted. With a long notice, this applies to every full pass that's due within it. Should a correction take such a hop, as a cancellation does?
2. **Moving a full pass loses a piece, though the pass is as long as before.** Three pieces of 10 s fill a window from 0 to 30,000. `RETIME p 2000 32000` makes the first undeliverable, and leaves gaps of 8 s and 2 s. Should the hops that stay be allowed to slide?
3. **A mistaken correction can't be undone.** On that window, `RETIME p 0 3000` strands all three pieces. Restoring the times at once gets `OK 0`, and the shipment stays `SHORT` by all its bytes beside an empty pass. Should gained room rescue them?
4. **A batch can be sent to a dead end.** With a notice of 30 s, an urgent batch is to leave for gs in 29.5 s, and gs's onward window is canceled. It keeps that hop and is undeliverable at gs, though a later direct window from the satellite met its deadline.
5. **One caller's unread replies can stop others' work.** At `STET_MEMORY=128M`, 1,500 connections with unread replies about plain batches had another caller's `CANCEL` reset. At 1 GB, with 12,000 of them, the `CANCEL` worked, but `RETIME`, and `WATCH` and `BATCH` of a shipment, were closed unanswered after 52 s. Unread replies about shipments never stopped a `CANCEL`, but did stop a `RETIME` at 128M. Should each caller have a limit on connections?
6. **One caller can fill the node.** After it advertised 10,000 windows and canceled them all, another's `CONTACT` still got `ERR full`. Canceled windows count for a day, so clearing up doesn't help until then.
7. **One change can hold up every cancellation.** A `CANCEL` beside a chain of 10,000 stops took 15 s, and another station's waited for it. Meanwhile `BATCH` still gave a route over that station's window.
8. **`DROP` frees a hop that's under way.** With no notice, the next batch was booked on that room at once, while the first could still be sending.
