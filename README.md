# Satellite Contact Router
A weather satellite can reach each ground station only during brief passes. This TCP server plans how the satellite's data gets through those passes to where it's needed.

A station advertises each *window*, or *contact*, in which one *stop*, such as a satellite, can send to another. A peer then asks for a route for a *batch* of data. It gets the route that arrives earliest, with room booked on every *hop*, which is one crossing of one window. If a station cancels or corrects a window, or a batch of higher priority needs the room, the router finds the batch another route, or reports it as undeliverable. The plan is saved on disk.

It's proved that no window is overbooked, that a batch never leaves a stop before all of it has arrived, and that after a cancellation every affected batch has a valid route or is reported as undeliverable. That the plan survives a crash is only tested, and so is most of what replies say and how connections are handled. [What's proved](#whats-proved) and [What's only tested](#whats-only-tested) give the details.

## Routing your first batch
Build the server and start it. It runs until you press Ctrl-C, so it needs a terminal of its own.

    stet build
    TOKENS=demo:not-a-secret-0123456789 tmp/main --listen 127.0.0.1:4556 --data data

Once it prints `listening on 127.0.0.1:4556`, run these lines in bash, in a second terminal. They sign in, advertise two passes and a fiber link, route two batches, and cancel the first pass. The times are in milliseconds since 1970, and fall in 2096.

    exec 3<>/dev/tcp/127.0.0.1/4556
    cat >&3 <<END
    AUTH not-a-secret-0123456789
    CONTACT pass-1 noaa svalbard 4000000000000 4000000060000 1000000
    CONTACT pass-2 noaa svalbard 4000006000000 4000006060000 1000000
    CONTACT fiber svalbard center 4000000000000 4000090000000 10000000
    ROUTE archive noaa center 50000000 bulk 0 4000090000000
    ROUTE storm noaa center 20000000 urgent 0 4000000900000
    CANCEL pass-1
    END
    timeout 1 cat <&3

The first four requests each get `OK 0`. The archive is then booked on the first pass, and the storm's urgent batch pushes it to the second. Once the first pass is canceled, the storm's batch can't meet its deadline:

    OK 0
    OK 0
    OK 0
    OK 0
    OK 3
    ROUTED demo/archive 4000000055000
    HOP demo/pass-1 noaa svalbard 4000000000000 4000000050000
    HOP demo/fiber svalbard center 4000000050000 4000000055000
    OK 4
    ROUTED demo/storm 4000000022000
    HOP demo/pass-1 noaa svalbard 4000000000000 4000000020000
    HOP demo/fiber svalbard center 4000000020000 4000000022000
    ROUTED demo/archive 4000006055000
    OK 1
    UNDELIVERABLE demo/storm noaa

The server remembers all of that, so to get the same replies again, stop it and start it with a new `--data` folder.

## Requests and replies
A request is one line of words. The reply is `OK n` followed by n lines, or `ERR` and a word that gives the reason. `ERR down` means that the server couldn't be sure of saving a change, and src/rejection.stet explains the other words.

| Request | What it does | The lines in its reply |
|-|-|-|
| `AUTH token` | Signs you in. It has to be the first line. | |
| `CONTACT name from to start end rate` | Advertises a one-way window. | |
| `ROUTE name from to bytes priority ready deadline` | Books the earliest route for a batch that can leave at `ready`, or gets `ERR undeliverable`. | Its outcome and hops, and then the outcome of each batch that had to be replanned |
| `BATCH name` | Looks up your batch or shipment. | A batch's outcome and hops, or a shipment's summary and then each piece's outcome and hops |
| `CANCEL name` | Withdraws your window, from now on. | The outcome of each batch that was replanned |
| `RETIME name start end` | Corrects your window's times ([Corrections](#corrections)). | The outcome of each batch that was replanned |
| `SHIP name from to bytes priority ready deadline piece` | Books a *shipment*, which is data that's cut into pieces because it's too much for one pass ([Shipments](#shipments)). | Its summary, each piece's outcome and hops, and then the outcome of each batch that had to be replanned |
| `WATCH cursor` | Waits for any of your batches to be routed or replanned ([Hearing of changes](#hearing-of-changes)). | `CURSOR next`, and then the news |
| `DROP name` | Forgets your batch or shipment, and frees its room. | |

| Line | Meaning |
|-|-|
| `ROUTED owner/batch arrival` | An outcome. All of the batch reaches its destination at that time. |
| `UNDELIVERABLE owner/batch stop` | An outcome. No route from that stop meets the deadline. With `full` after it, there was a route, but the node had no room to keep it. |
| `COMPLETE owner/shipment arrival` | A summary. Every piece is routed, and the last to arrive does so at that time. |
| `SHORT owner/shipment bytes` | A summary. Its undeliverable pieces come to that many bytes. |
| `HOP owner/contact from to depart arrive` | The batch has that contact to itself between those times. Hops that it has already made are listed too. |

- A name or a stop is 1 to 32 of `a-z`, `0-9`, `-`, `_` and `.`. Each caller has its own names for windows and batches, and stops are shared. A caller's shipments and batches share their names.
- Times are milliseconds since 1970 in UTC, up to the year 9999. A rate is 1 to 10^12 bytes a second, and a batch, a shipment or a piece is 1 to 10^15 bytes. A shipment has at most 1,000 pieces. A priority is `bulk`, `normal` or `urgent`.

## Running a node
| Setting | Meaning |
|-|-|
| `TOKENS=name:token,…` | This variable lists the callers. Give each a name and a random token of at least 16 bytes. |
| `--listen HOST:PORT` | Stations and peers connect here. Tokens are sent in the clear, so keep the port on a trusted network or inside a tunnel. |
| `--data DIR` | This folder holds the plan. It's `data` by default. |
| `--notice MS` | No hop is booked or displaced less than this long before it departs. It's 0 by default, which gives a sender no time to act, so a real node needs more, such as 30000 ([Notice](#notice)). |
| `STET_MEMORY=1G` | This variable limits the server's memory. A full node needs 1G ([Memory and unread replies](#memory-and-unread-replies)). |

Ctrl-C or SIGTERM shuts the server down cleanly. Its exit code says why it ended:

| Exit code | Meaning |
|-|-|
| 0 | It was shut down cleanly. |
| 1 | It failed for a reason that isn't below, such as a port that's in use. |
| 2 | A setting is missing or bad. |
| 3 | Another server is using the data folder. |
| 4 | The data is damaged. |
| 101, 102 or 143 | Stet's runtime ended it, after a panic outside any request (101), because it ran out of memory (102), or because a shutdown interrupted a write (143). |

## The details
### Hearing of changes
Another caller's request can move your batch, and `WATCH` is how you find out. Send `WATCH 0` first, and after that the number from the last reply's `CURSOR` line. It waits up to 30 seconds for any of your batches to be routed or replanned.

The news is the outcome and hops of up to 100 batches or pieces. After those comes the current summary of each shipment that has a piece among them, in the order that they first appear.

### Notice
`--notice MS` gives senders time to follow a change of plan. It's 0 to 3,600,000 milliseconds, and 0 by default. A change's *horizon* is the node's clock as the change starts, plus the notice.
- No hop is planned to depart before the horizon. One may depart exactly at it, and with no notice, that's before the reply can reach whoever sends the batch.
- A booked hop that departs before the horizon counts as *begun*. It isn't displaced, and a replanned batch keeps it, even if the batch is then undeliverable.
- `CANCEL` still closes its window at once. Each unfinished hop on it is lost, and so are that batch's later hops, however soon they depart.
- `RETIME` never takes a hop that has begun. It's refused if it would.
- `DROP` frees even a hop that's under way, so its sender has to stop within the notice.

**Choose a notice that covers your slowest change, plus the time to tell a sender.** A change's planning and its write to disk come out of the notice, since nobody hears of it until it's saved. Limits, below, has some timings. The notice isn't saved: a restart with another one moves no route, and applies to later changes.

### Shipments
`SHIP` cuts its bytes into pieces of `piece` bytes, the last taking what's left, and books all of them or none. `ROUTE` never cuts a batch.
- Each piece is a batch of its own, with the shipment's stops, priority and times. They're shown as `owner/name:1`, `owner/name:2` and so on. Pieces may take different routes, and none waits for another.
- They're booked in that order, all by one horizon. Each gets the earliest route, and displaces as little, as a new batch would at its turn. Displaced batches are replanned after the last piece.
- **No better packing is looked for.** An early piece may take room that a later one needed, so a shipment can be refused though other routes, or smaller pieces, would have fitted it.
- Each piece counts as a batch toward the limits. If together they'd pass the limit of batches, it's `ERR full`. Otherwise the first piece that can't be booked refuses the shipment, with the error that a batch would get.
- Afterwards each piece is displaced, replanned and reported by itself. One that becomes undeliverable leaves the others their routes.
- A request can't name a piece. A shipment is dropped whole, and is forgotten whole once every piece is old enough.

### Corrections
`RETIME name start end` gives your window new times. It keeps its name, stops and rate.
- A hop that's wholly within the new times stays, unless a replanned batch of a higher priority displaces its batch.
- Any other hop on the window is lost. Its batch gives up all the hops that it hasn't begun, and is replanned as after a cancellation, but may use the corrected window. Its owner hears through `WATCH`.
- Room that's gained moves no other batch, and rescues none that was already undeliverable.
- The window then goes by its new times, for a repeated `CONTACT` and for when it's forgotten.

A correction that's refused changes nothing for anybody. It gets the first of these replies that applies:

| Reply | When |
|-|-|
| `ERR args` | It doesn't have just a name and two times. |
| `ERR bad` | The name or a time is malformed or out of range, or the start isn't before the end. |
| `ERR missing` | You have no window by that name. |
| `ERR withdrawn` | The window was canceled. |
| `OK 0` | The window already has those times, even if they're past. |
| `ERR past` | The new end isn't after the node's clock. |
| `ERR begun` | A hop that isn't wholly within the new times departs before the horizon, whether it's about to leave, under way or finished. |

After `ERR begun`, send times that still cover those hops, such as the old start with the new end. If the window can't carry them after all, `CANCEL` it. While the disk or memory is full, a correction can also get `ERR down` or no reply, since it can't use the room that's kept for cancellations.

### Connections
- A caller may have 256 connections signed in at once, and a further one gets `ERR busy`.
- After `ERR down` or no reply, a write may or may not have happened, and it's safe to send again. A repeat doesn't list the replanned batches again, but their owners still hear through `WATCH`.
- A caller may send several requests without waiting, and may close its sending side once it has. Each reply is sent as soon as it's ready, in order, and a write's only once it's saved. `BATCH` and `WATCH` answer from what's saved, and don't wait for other changes.
- The server closes the connection after a failed sign-in, `ERR busy`, `ERR down`, a line that isn't a command or is over 1,024 bytes, a minute of silence, or a minute in which the caller reads none of a reply. Its later lines aren't run. A connection frees its place among the 256 however it ends.

## Limits
- The node holds 10,000 windows. It admits a bulk or normal batch up to 10,000 batches and 100,000 hops, and an urgent one up to 11,000 and 110,000. These count every batch, of any caller and priority, and nothing is thrown out to make room.
- Replanning may take the node up to 200,000 hops, which can use up the room for urgent batches. Past that, a batch is reported as undeliverable with `full`, though it had a route.
- A batch crosses each hop whole, in one unbroken stretch of one window. So it can be undeliverable even though several gaps would hold it between them.
- Overlapping windows are separate channels, so a station has to offer each moment of a dish only once.
- Callers are trusted. Each may name any stop and priority, and none has a quota of its own, so one can fill the node for all.
- A new window rescues no undeliverable batch. Its owner can ask again under a new name, from the stop that the report gives, and ready once any hops that it kept have ended.
- To clear up after a caller that's gone, restart the node with a new token for that name. Then sign in with it, cancel its windows and drop its batches.
- The clock is believed, so keep it synchronized. If it's set back, a batch that has arrived can be replanned or reported as undeliverable. If it jumps ahead, routes that are still to come can be forgotten for good.
- After an older copy of the data is restored, callers have to go back to `WATCH 0`, or they can miss news. An old cursor gets `ERR bad` only until other changes have caught up with it.
- Little room is kept for cancellations on a full disk, so a `CANCEL` can get `ERR down` there too.

With two weeks of passes filling the node, a route takes a few milliseconds plus the write to disk, a cancellation that moves 550 batches takes about 0.2 s, and one that strands all 10,000 takes about 4 s. One that moves 11,000 batches of ten hops each takes about 10 s, and a correction that moves as many takes no longer. A shipment of 1,000 pieces takes under half a second, or about 3 s if it displaces 10,000 batches of ten hops. Other writes wait meanwhile. On a chain of 10,000 stops, one cancellation (slow/long_chain.stet), correction or route that displaces every batch has held them up for 20 seconds to 2 minutes, depending on the machine and its load. Nothing limits that time.

### Memory and unread replies
**Give a full node `STET_MEMORY=1G`.** One caller's unread replies, of any kind, then can't stop another from canceling, correcting or hearing of its batches. They can hold about 430 MB, and the plan and the largest cancellation need about 220 MB. A smaller plan needs less, and an idle node books 1,000 one-hop pieces at 64M.

A reply is held in memory until it's read. So each caller has four *shares*, each a sixteenth of the memory limit: one for its replies to `BATCH`, one for `WATCH`, one for `CANCEL`, and one for its other changes.
- A request waits while its share is full, behind only that caller's earlier requests, and for as long as they take. Once there's any room, it goes ahead however large its reply is.
- A small reply never waits. That's one that can't be over a 256th of a share, which is about 1,500 lines at 1G, so it includes every `CONTACT` and `DROP`.
- Until it's done, a change counts as the largest reply that it could have: 2 MB for `CANCEL` or `RETIME`, 4 MB for `ROUTE`, and up to 35 MB for `SHIP`. That limits how many of one caller's changes are in line at once, and so how many can share a write to disk.
- Memory is *short* if a reply could take what's in use past half of the limit. Unless it's small or a cancellation's, its request then also waits until the caller has read its other large replies.

**If several callers stop reading at once,** each can fill its own shares, and can hold a few large replies even while memory is short. Together they can use up the memory, and so can one caller on a node that has less than its plan needs. Near three quarters of the limit, a write that adds data gets `ERR down`, and any caller's request that needs much memory, even a `CANCEL`, is cut off with no reply. A connection that isn't reading may then be closed after 2 s. That lasts until those callers read or their connections end, which can take many minutes, since each waiting request takes the room of one that was closed.

## What's proved
A route is saved twice: its batch lists the hops, and each window lists what's booked on it. **The two always agree,** on the batch's size and priority too. Every change has to keep that true, including any that's added later (`State.rules`).

In this section, a piece counts as a batch. A *way* is a series of hops that takes a batch to its destination by its deadline, starting at the horizon or later. It may use free room, and the room of lower priorities' hops that haven't begun.

Of the saved plan (src/contacts.stet, src/batches.stet and src/state.stet):
- **No contact is booked for more bytes than it can carry.** Each hop is inside a window between its two stops, is long enough for all of its batch, and overlaps no other hop there. A window keeps its stops and rate, and no command changes its times but a `RETIME` that names it.
- **A batch never leaves a stop before it has fully arrived there.** The hop that brought it has had time to carry its last byte. A route starts at the batch's stop once it's ready, its hops join up, and they end by the deadline.
- **No route relies on a canceled window.** Only the hops that had finished stay on it.
- **A shipment is always whole.** It has every one of its pieces, and no piece is kept without it. They have its stops, priority and times, and add up to exactly its bytes.
- **A summary says `COMPLETE` if every piece has a valid route, and otherwise `SHORT`** (`summary` in src/reports.stet).

Of every command, whatever the notice (`run` in src/commands.stet):
- **No hop is booked, moved or displaced with less than the notice.** A hop that departs before the horizon is never added. It's lost only if its batch or shipment is dropped, or if a cancellation takes it or an earlier hop of that batch.

Of a cancellation (`cancel` in src/commands.stet):
- **Every batch with an unfinished hop on the window is listed in the reply,** and so is every other batch that changes. None is dropped.
- **Each has a valid route, or is undeliverable.** If it's undeliverable without `full`, it has no way left.
- **The command rejects it only if there's no such window,** and the checks that run before saving never refuse it.
- Any other batch changes only if one of a higher priority had an unfinished hop on the window.
- A hop that has begun is lost if it's an unfinished one on the window, or comes after one in its route, and otherwise stays.

Of a correction (`retime` in src/commands.stet):
- **Every batch with a hop outside the new times is listed,** and so is every other batch that changes. Each is routed or undeliverable as after a cancellation, and none is dropped.
- **The command rejects it just as the table under Corrections says,** from the row for `ERR missing` down. A rejection or a repeat changes nothing. Otherwise the window gets the new times.
- Any other batch changes only if one of a higher priority had a hop outside the new times. No hop that has begun is lost.

Of a new route (`route` in src/commands.stet):
- **It arrives earliest.** The route that's saved is a way, and no other way arrives before it. If there's any way, a batch with a new name can only be rejected as `full`.
- **It displaces only lower priorities, and no hop that has begun.** Each batch that changes is listed, and is routed or undeliverable as after a cancellation.
- It displaces nobody if a free route arrives as early, and only bulk if that's enough.

Of a new shipment (`ship` in src/commands.stet):
- **If it's booked, every piece has a route.** A name that's in use books nothing.
- **It displaces only lower priorities, and no hop that has begun.** Each batch that changes is listed, and is routed or undeliverable as after a cancellation.

Also:
- **The step that plans one batch picks the earliest way,** given the room at its turn, and displaces no higher a priority than it has to (`Planner.route`). That every piece and replanned batch ends up with that step's route is only tested.
- Every batch that changes is marked as news. That `WATCH` then reports it is only tested.
- `DROP` removes the batch or shipment that it names, and changes no other batch.
- Each reply on a signed-in connection has been handed to the network before its next request is read (`serve` in src/talk.stet).
- The regular clean-up keeps a batch for a day after its last hop, and an undeliverable one for a day after its deadline.

### Where the proofs stop
- **What a reply says is mostly only tested.** The proofs say that it has an outcome for each replanned batch, and that an outcome or a summary begins with the right word. They don't cover the rest of those lines, or that `ROUTE`, `SHIP` and `BATCH` send back the route that's saved.
- They begin once a request has been read. That a command gets the caller's words, the clock and `--notice`, and that a caller can name only what's its own, is tested.
- They count the notice from the start of a change, and don't say that anyone hears of it in time.
- Of memory, they say only that a full share admits no large reply (`Ledger.admit` in src/shares.stet). That every request is answered, and that unread replies stop nobody else, is tested.
- They don't say that `CONTACT`, or a repeated `ROUTE` or `CANCEL`, leaves every batch as it was. That's tested.
- They let any change add, cancel or forget a window, if every route stays valid. That a window is open from its `CONTACT` until its owner cancels it, and is kept for a day after it ends, is tested.
- They let any batch be turned away as `full`. That this happens only at a quota, and for an urgent batch only at its higher ones, is tested.
- They let any shipment be refused. That this happens only if a piece can't be booked at its turn is tested, and so is that a refusal leaves none of its pieces booked.
- They're about commands that finish. They don't rule out that one panics, or runs out of time, memory or disk.
- They take the store's word that a row reads back as it was saved, and don't cover a data folder that was edited by hand.

## What's checked as it runs
Each change is checked again for agreement between the hops and the bookings that it touches, and nothing is saved if they differ. That can only happen if the data was wrong already.

## What's only tested
A slow model of the spec (src/model.tests) judges random requests from three callers, with shipments, corrections, repeats, drops, watches, small quotas, changes of notice and a day's passing. It expects each reply line for line, and looks up every batch after each request. Beyond what's proved, it covers:
- That batches are replanned once each, the oldest first within a priority, and only if they lost a hop.
- That no displaced batch could have been spared, and that each hop takes free room if that doesn't delay the next.
- That `WATCH` tells an owner of each of its batches that changed, and of nobody else's.
- That pieces are booked in order, before anyone is replanned. The numbers in a summary, and which replies have one.
- Repeated requests, each caller's own names, the quotas, and that what's old is forgotten.

Other tests cover parsing, odd spacing, lines that are too long or unfinished, sign-in, a change of token, a second server on the same data, a bad or changed `--notice`, the limits for new batches and shipments at their real sizes, waiting in `WATCH` and its pages, callers that race or don't read their replies, and that a confirmed write survives a crash, a power failure or a failing disk, none of which leaves part of a shipment or of a correction.

Scripts on the built server cover callers that close their sending side, replies and news during slow changes, the limit of 256 connections, and each kind of reply left unread on a full node at 1G. They try some kinds with less memory too, which test/unread.stet lists. Several callers that stop reading at once have only been tried by hand.

## The code
- **talk** handles a connection, which takes one of its caller's **places**. **protocol** parses its lines, and **replies** sends the answers. While a `WATCH` waits, **watcher** finds out whether its peer has gone.
- A request waits until its caller's **shares** have room for the **memory** that its reply may take. Then **commands** or **queries** answers it, in the lines that **reports** writes.
- **planner** books routes, and replans the batches in its **backlog**. **search** finds the earliest path in a working copy of the contacts (**network**), **paths** picks one as early that displaces no higher a priority than it has to, and **sparing** steers it around the batches that it can do without.
- **eraser** frees the room of what's dropped, or of what **expiry** finds to be old.
- **contacts**, **batches** and **shipments** have the rules for one of each, and **state** has the stored tables.
- **ways** defines the terms that the claims use, **promises** has those that several commands make, and src/proofs has lemmas.
- The scripts in test/ start the built server through **harness**, and write their lines with **requests**.
