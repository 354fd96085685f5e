# Satellite Contact Router
A TCP server that plans routes for batches of data through future satellite passes. Stations advertise and cancel contact windows. A peer asks for a route, and gets the one that arrives earliest, with room booked on every hop. If a cancellation or a higher priority takes that room, the node replans the batch, or reports it as undeliverable. The plan is saved on disk.

## Running it
Build it with `stet build`. Give each caller a name and a random token of at least 16 bytes:

    TOKENS=demo:not-a-secret-0123456789 tmp/main --listen 127.0.0.1:4556 --data data

Tokens are sent in the clear, so keep the port on a trusted network or inside a tunnel. Then, in bash:

    exec 3<>/dev/tcp/127.0.0.1/4556
    cat >&3 <<END
    AUTH not-a-secret-0123456789
    CONTACT pass-1 noaa svalbard 4000000000000 4000000060000 1000000
    CONTACT pass-2 noaa svalbard 4000006000000 4000006060000 1000000
    CONTACT fiber svalbard center 4000000000000 4000090000000 10000000
    ROUTE archive noaa center 50000000 bulk 0 4000090000000
    ROUTE storm noaa center 20000000 urgent 0 4000000900000
    CANCEL pass-1
    END
    timeout 1 cat <&3

The first four lines each get `OK 0`. The archive is then booked on the first pass, and the storm's batch pushes it to the second. Once the first pass is canceled, the storm's batch can't meet its deadline:

    OK 3
    ROUTED demo/archive 4000000055000
    HOP demo/pass-1 noaa svalbard 4000000000000 4000000050000
    HOP demo/fiber svalbard center 4000000050000 4000000055000
    OK 4
    ROUTED demo/storm 4000000022000
    HOP demo/pass-1 noaa svalbard 4000000000000 4000000020000
    HOP demo/fiber svalbard center 4000000020000 4000000022000
    ROUTED demo/archive 4000006055000
    OK 1
    UNDELIVERABLE demo/storm noaa

## The protocol
A request is one line of words. The reply is `OK n` followed by n lines, or `ERR word` (src/rejection.stet explains each word but `down`).

| Request | What it does | The lines in its reply |
|-|-|-|
| `AUTH token` | Signs in. It has to be the first line. | |
| `CONTACT name from to start end rate` | Advertises a one-way window. | |
| `CANCEL name` | Withdraws your window, from now on. | The outcome of each batch that was replanned |
| `ROUTE name from to bytes priority ready deadline` | Books the earliest route, or gets `ERR undeliverable`. | Its outcome and hops, and then the outcome of each batch that had to be replanned |
| `BATCH name` | Looks up your batch. | Its outcome and hops |
| `WATCH cursor` | Waits up to 30 seconds for any of your batches to be routed or replanned. Start with 0. | `CURSOR next`, and then the outcome and hops of up to 100 batches |
| `DROP name` | Forgets your batch, and frees its room. | |

| Line | Meaning |
|-|-|
| `ROUTED owner/batch arrival` | An outcome. All of the batch reaches its destination at that time. |
| `UNDELIVERABLE owner/batch stop` | An outcome. No route from that stop meets the deadline. With `full` after it, there was a route, but the node had no room to keep it. |
| `HOP owner/contact from to depart arrive` | The batch has that contact to itself between those times. Hops that it has already made are listed too. |

- A name or a stop is 1 to 32 of `a-z`, `0-9`, `-`, `_` and `.`. Each caller has its own names for windows and batches, and stops are shared.
- Times are milliseconds since 1970 in UTC, up to the year 9999. A rate is 1 to 10^12 bytes a second, and a batch is 1 to 10^15 bytes. A priority is `bulk`, `normal` or `urgent`.
- A first hop may depart at once, so set `ready` late enough for the reply to reach whoever sends the batch.
- After `ERR down` or no reply, a write may or may not have happened, and it's safe to send again. A repeat doesn't list the replanned batches again, but their owners still hear through `WATCH`.
- The server closes the connection after a failed sign-in, `ERR down`, a line that isn't a command or is over 1,024 bytes, or a minute of silence.

The node holds 10,000 windows and 10,000 batches, for all callers together. It admits new batches up to 100,000 hops in all, and replans up to 200,000. With two weeks of passes filling it, a route takes about 2 ms plus the write to disk, and a cancellation that moves 700 batches takes under 0.1 s. The worst case that we could build (slow/long_chain.stet) holds up other writes for about 20 seconds.

## What's proved
- **No contact is booked for more bytes than it can carry.** Its slots are inside its window, never overlap, and are each long enough for their bytes. A canceled window keeps only the slots that had finished.
- **A batch never leaves a stop before it has fully arrived there,** going by the times of its hops.
- **The search finds the earliest arrival** through the windows and bookings that it's given. The path that it returns is a real one, no path arrives earlier, and it returns none only if no path meets the deadline. Giving it the right question, and then booking that path, are only tested.
- **A new booking displaces only bookings that overlap it, haven't begun, and are below the priority that it's booked with.** Each one that it displaces, or that a cancellation cuts off, is handed back for replanning. That the planner passes the batch's own priority or a lower one is only tested.

## What's checked as it runs
Nothing is saved if one of these checks fails.
- Each hop starts at the stop where the last one ended, and arrives by the deadline.
- Every hop of every batch is booked on its contact for the batch's size, and every booking is a hop. So after a cancellation, no route still relies on the withdrawn window.

## What's only tested
- Replanning: that every affected batch is listed, keeps the hops that it has begun, and gets the earliest route that's left or is truly undeliverable. Random requests are judged by a slow model of the spec (src/model.tests).
- The protocol, sign-in, watching, quotas and forgetting.
- Callers that race, and that a confirmed write survives a crash, a power failure or a failing disk.

## The code
**talk** handles a connection, **protocol** parses its lines, and **commands**, **queries** and **reports** answer them. **planner** books and replans routes, which **search** finds in a working copy of the contacts (**network**). **contacts** and **batches** have the rules for one of each, and **state** has the stored tables.
