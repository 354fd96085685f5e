# Notes

## Open questions
- **May a batch be split?** The spec doesn't say. Here a batch crosses each hop whole, in one unbroken stretch of one window. So it can be undeliverable even though several gaps would hold it between them.
- **Are two overlapping windows between the same stops the same radio?** Here they're separate channels, as an S-band and an X-band link would be. So one pass that's advertised under two names is booked as two.
- **Who may use which stops and priorities?** Here every caller with a token may name any stop and any priority, and can cancel or drop only what it made.
- **Should a new window rescue an undeliverable batch?** Here the report is final, since its owner may have acted on it. The owner can ask again under a new name, from the stop that the report gives.

## Rules that must always hold
1. No contact is booked for more bytes than it can carry.
2. A batch never leaves a stop before it has fully arrived there.
3. After a cancellation, every affected batch either has a valid route or is reported as undeliverable in time.
4. A batch gets the earliest arrival that the windows and the reservations allow.
5. A batch loses its place only to a cancellation or to a batch of higher priority, and its owner can always find out.
6. What the node has confirmed survives a crash.
