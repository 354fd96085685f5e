// A reply is held in memory until it's read, and a few bytes can ask for megabytes of hops. So each
// caller's replies come out of shares of its own, and a request never waits for another's.
import tasks
import server/listener
import ./memory { Kind }
import ./quotas { connections_per_caller }
import ./units { Name }

const turn_came = tasks.Notify.new()

type Ticket = distinct Int

type Share {
  size: Int,
  held: Map<Ticket, Int> = Map(),  // The bytes of each reply that's being built or sent.
  sending: Set<Ticket> = Set(),    // Those that are built, and aren't small.
  waiting: List<Ticket> = [],      // The oldest is first.
}

// A small reply never waits. One on each of a caller's connections would come to just one share.
fn Share.is_small(self, bytes: Int) -> Bool { bytes <= @size / connections_per_caller }

// A reply may overfill the share, so that even one that's larger than all of it gets sent.
fn Share.next(self) -> Ticket? {
  if @held.values().sum() < @size { @waiting.first() } else { none }
}

// Returns false if the reply has to wait, and then it keeps its place in line.
fn Share.admit(edit self, ticket: Ticket, bytes: Int, is_paused: Bool = false) -> Bool {
  claim if result and not @is_small(bytes) { (old self).held.values().sum() < @size }

  @waiting.push_unique(ticket)
  if not @is_small(bytes) and (is_paused or @next() != ticket) { return false }

  @waiting.retain(other => other != ticket)
  @held[ticket] = bytes
  true
}

fn Share.start_sending(edit self, ticket: Ticket, bytes: Int) {
  @held[ticket] = bytes
  if not @is_small(bytes) { @sending.add(ticket) }
}

fn Share.release(edit self, ticket: Ticket) {
  @waiting.retain(other => other != ticket)
  @held.swap_remove(ticket)
  @sending.swap_remove(ticket)
}

data Key { caller: Name, kind: Kind }

pub type Ledger { shares: Map<Key, Share> = Map(), tickets_issued: Int = 0 }

pub shared port Shares = Ledger { new_hold, admit, is_next, start_sending, release }

default Shares = Ledger {}

// One reply's part of a share. It's given back however the request ends.
pub unique type Hold { key: Key, ticket: Ticket } cleanup Shares.release(key, ticket)

fn Ledger.new_hold(edit self, key: Key, share_size: Int) -> Hold {
  _ = @shares.get_or_insert(key, Share { size: share_size })
  @tickets_issued += 1
  Hold { key, ticket: Ticket(@tickets_issued) }
}

// While memory is short, a caller has to read a large reply before it gets another of any kind,
// apart from a cancellation's.
fn Ledger.is_paused(self, key: Key, is_short: Bool) -> Bool {
  is_short and key.kind is not :cancellation and Kind.all.any(kind => {
    @shares.get(Key { ..key, kind }) is some(share) and not share.sending.is_empty()
  })
}

fn Ledger.admit(edit self, key: Key, ticket: Ticket, bytes: Int, is_short: Bool) -> Bool {
  is_paused = @is_paused(key, is_short)
  is_admitted = @shares[key].admit(ticket, bytes, is_paused)
  if is_admitted { @wake_next(key.caller) }
  is_admitted
}

fn Ledger.is_next(self, key: Key, ticket: Ticket, is_short: Bool) -> Bool {
  @shares[key].next() == ticket and not @is_paused(key, is_short)
}

fn Ledger.start_sending(edit self, key: Key, ticket: Ticket, bytes: Int) {
  @shares[key].start_sending(ticket, bytes)
  @wake_next(key.caller)
}

fn Ledger.release(edit self, key: Key, ticket: Ticket) {
  @shares[key].release(ticket)
  @wake_next(key.caller)
}

fn Ledger.wake_next(self, caller: Name) {
  for kind in Kind.all {
    ticket = @shares.get(Key { caller, kind })?.next() else continue
    turn_came.derive(Int(ticket)).wake_all()
  }
}

// Waits until a reply of up to so many bytes may be built. Unlike `connection.reserve_memory`, it
// goes on waiting if the peer closes its sending side. It needs no time limit, since each reply
// that's ahead of it is either read, or ends with its connection at the write timeout.
pub fn wait_for_room(
  edit connection: listener.Connection,
  caller: Name,
  kind: Kind,
  bytes: Int,
) -> Hold {
  hold = Shares.new_hold(Key { caller, kind }, memory.share_size())
  loop {
    is_short = memory.is_short_of(bytes)
    if Shares.admit(hold.key, hold.ticket, bytes, is_short) { return hold }

    turn = turn_came.derive(Int(hold.ticket))
    _ = connection.wait_for(turn, 1s, () => Shares.is_next(hold.key, hold.ticket, is_short))
    if Net.peek(connection.socket) is :broken { fail listener.EndReason.aborted }
  }
}

// Call this once the reply is built, and its size is known.
pub fn Hold.start_sending(self, bytes: Int) { Shares.start_sending(@key, @ticket, bytes) }
