# Notes

## Open questions
None.

## Rules that must always hold
1. No contact is booked for more bytes than it can carry.
2. Whatever the notice, no route relies on a canceled window, and a batch never leaves a stop before it has fully arrived there.
3. After a cancellation or a correction, every batch that lost a hop either has a valid route or is reported as undeliverable in time.
4. A batch gets the earliest arrival that the windows, the reservations and the notice allow.
5. A batch loses its place only to a cancellation, a correction or a batch of higher priority, and its owner can always find out.
6. What the node has confirmed survives a crash.
7. No hop is booked, moved or displaced with less than the notice, apart from those that a cancellation cuts off.
8. An urgent batch is refused as `full` only at its own, higher limits.
9. A new batch, a shipment or a correction that's refused changes nothing for anybody. README.md gives each reason for refusing a correction.
10. A shipment is booked whole or not at all, even across a crash. While the node knows it, its pieces add up to exactly its bytes, and it's called `COMPLETE` only if every piece has a valid route.
11. Every rule for a batch holds for each piece.
12. While the node has memory and disk to spare, every request from a caller that reads its replies is answered, even if it has closed its sending side.
13. Once a change is saved, neither its reply nor the news of it waits for any later request.
14. With the memory that README.md advises, one caller's unread replies, of any kind, can't stop another caller from canceling, correcting or hearing of its batches. Those about its shipments can't stop its own cancellations either.

## Other rules
- A hop takes its bytes divided by the window's rate, rounded up to a millisecond. A signal's travel time isn't counted, and a stop can hold any amount of waiting data.
- The node assumes that batches move as planned.
- A new window that has already ended is refused. That, canceling and forgetting go by the node's clock, and not by the horizon.
- A window that has ended can still be corrected to end later, until it's forgotten.
- A replanned batch goes on from where the hops that it keeps end. If a cancellation cuts off a hop that's under way, the whole batch is sent again from the stop that it was leaving.
- Batches are replanned from the highest priority down, and the oldest first within a priority. Pieces are as old as their shipment, the lower number first. A replanned batch may displace lower ones in turn, and those are listed too.
- A higher priority takes its earliest arrival even if that makes a lower one undeliverable.
- No batch is displaced that the route could do without, given the room of the others that it displaces. Normal batches are spared before bulk. A way that would spare one is passed over only if it's over the quota of hops.
- On each hop, a route takes free room on any window between those two stops if that doesn't delay its next hop, going by the room that there was before it displaced anyone.
- Room that's freed doesn't move the batches that already have routes.
- An undeliverable batch is replanned only if it loses a hop that it kept: to a cancellation, or after a restart with a shorter notice, to a correction or a higher priority.
- A new batch's hops are counted against its priority's limit before it displaces anyone, and it isn't offered a later route with fewer hops.
- A piece finds free the room that an earlier piece's displaced batches gave up, and their lost hops don't count against its limit.
- A `SHIP` is a repeat only if all its words are the same, even if another `piece` would cut it the same way.
- A connection that its caller closes with a request outstanding looks like one that has only closed its sending side, so it keeps its place until that's answered. If the caller has no free place, a waiting `WATCH` finds out by sending its reply's `OK` ahead of the rest, and a closed connection's place is then free within about 0.2 s. A change that's in line for its turn keeps its place until it's done, even after a reset.
- If a reply can't be sent, as when its caller has closed the whole connection, the lines after that request aren't run.
- Changes that overlap on different connections may take their turns in either order, even if one caller sent both.
- A name can't be used for something different until the node has forgotten it. So a window that's restored, or has other stops or another rate, needs a new name, and the old one has to be canceled.
- The node forgets a batch a day after its arrival, or a day after its deadline if it's undeliverable. It forgets a window a day after its cancellation or its end, once the batches that crossed it are forgotten. Until then, they all count toward the quotas.
