# Notes

## Open questions
- **May a batch be split?** The spec doesn't say. Here a batch crosses each hop whole, in one unbroken stretch of one window. So it can be undeliverable even though several gaps would hold it between them.
- **Are two overlapping windows between the same stops the same radio?** Here they're separate channels, as an S-band and an X-band link would be. So one pass that's advertised under two names is booked as two.
- **Who may use which stops and priorities?** Here every caller with a token may name any stop and any priority, and can cancel or drop only what it made.
- **How much notice does a sender need?** Here it gets none: a replanned hop may depart at the moment of the cancellation, and a hop can be displaced up to its departure.
- **May a full node give up on a batch that has a route?** Here it does, and reports it as undeliverable with `full`, so that a cancellation is never too large to carry out. That takes 200,000 booked hops.
- **Should a new window rescue an undeliverable batch?** Here the report is final, since its owner may have acted on it. The owner can ask again under a new name, from the stop that the report gives.
- **Should each caller have a share of the node?** Here the quotas are for all together. One station that advertises 10,000 windows shuts out the rest, and still does for a day after it cancels them. Bulk can fill the node so that an urgent batch gets `full`, and one caller's costly requests hold up everyone's writes. The alternative is a quota for each caller, with some room kept for urgent batches.
- **Who clears up after a caller that's gone?** Here nobody can. Without its token, its windows are still routed over until they end, and its undeliverable batches count toward the quota until their deadlines, which may be centuries away. The alternative is an operator's token that may cancel or drop anything.
- **Does DROP stop a hop that's under way?** Here it's taken to, so the rest of that slot can be booked at once, and a sender that carries on would collide with the next. The alternative is to hold the slot until it ends.
- **What if the node's clock is wrong?** Here it's believed. If it's set back, a batch that has arrived can be replanned or reported as undeliverable, and if it jumps ahead, routes that are still to come are forgotten for good. The alternative is to save the latest time, and refuse writes after a large jump.

## Rules that must always hold
1. No contact is booked for more bytes than it can carry.
2. A batch never leaves a stop before it has fully arrived there.
3. After a cancellation, every affected batch either has a valid route or is reported as undeliverable in time.
4. A batch gets the earliest arrival that the windows and the reservations allow.
5. A batch loses its place only to a cancellation or to a batch of higher priority, and its owner can always find out.
6. What the node has confirmed survives a crash.

## Other rules
- A hop takes its bytes divided by the window's rate, rounded up to a millisecond. A signal's travel time isn't counted, and a stop can hold any amount of waiting data.
- The node goes by its own clock, and assumes that batches move as planned. A hop has begun once the clock is past its departure. Nothing is planned in the past, and a window that has already ended is refused.
- A hop that has begun is never displaced. If its window is canceled before it finishes, the whole batch is sent again from the stop that it was leaving.
- A replanned batch keeps the hops that it has begun, and goes on from where they end.
- Batches are replanned from the highest priority down, and the oldest first within a priority. A replanned batch may displace lower ones in turn, and those are listed too.
- A higher priority takes its earliest arrival even if that makes a lower one undeliverable. It displaces nobody if a free route arrives as early, and only bulk if that's enough.
- No batch is displaced that the route could do without, given the room of the others that it displaces. Normal batches are spared before bulk. A way that would spare one is passed over only if it's over the quota of hops.
- On each hop, a route takes free room on any window between those two stops if that doesn't delay its next hop, going by the room that there was before it displaced anyone.
- Room that's freed doesn't move the batches that already have routes.
- An undeliverable batch is replanned only if the hop that it's still crossing is canceled.
- A new batch that can't be delivered isn't kept, and displaces nobody.
- A name can't be used for something different until the node has forgotten it. So a corrected or restored window needs a new name, and the old one has to be canceled.
- The node forgets a batch a day after its arrival, or a day after its deadline if it's undeliverable. It forgets a window a day after its end or cancellation, once the batches that crossed it are forgotten. Until then, both count toward the quotas.
