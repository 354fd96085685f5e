// A reply is held in memory until it's read, and a few bytes can ask for megabytes of hops. So each
// caller's replies come out of shares of its own, and a request waits only while its share is full.
import tasks
import server/listener
import ./memory { Kind }
import ./units { Name }

// A reply this small never waits. A connection has one at a time, and a caller has few connections.
const small_reply = 64 << 10

const turn_came = tasks.Notify.new()

type Ticket = distinct Int

type Share {
  size: Int,
  held: Map<Ticket, Int> = Map(),  // The bytes of each reply that's being built or sent.
  waiting: List<Ticket> = [],      // The oldest is first.
}

// A reply may overfill the share, so that even one that's larger than all of it gets sent.
fn Share.next(self) -> Ticket? {
  if @held.values().sum() < @size { @waiting.first() } else { none }
}

// Returns false if the reply has to wait, and then it keeps its place in line.
fn Share.admit(edit self, ticket: Ticket, bytes: Int) -> Bool {
  claim if result and bytes > small_reply { (old self).held.values().sum() < @size }

  @waiting.push_unique(ticket)
  if bytes > small_reply and @next() != ticket { return false }

  @waiting.retain(other => other != ticket)
  @held[ticket] = bytes
  true
}

fn Share.release(edit self, ticket: Ticket) {
  @waiting.retain(other => other != ticket)
  @held.swap_remove(ticket)
}

data Key { caller: Name, kind: Kind }

pub type Ledger { shares: Map<Key, Share> = Map(), tickets_issued: Int = 0 }

pub shared port Shares = Ledger { new_hold, admit, is_next, resize, release }

default Shares = Ledger {}

// One reply's part of a share. It's given back however the request ends.
pub unique type Hold { key: Key, ticket: Ticket } cleanup Shares.release(key, ticket)

fn Ledger.new_hold(edit self, key: Key, share_size: Int) -> Hold {
  _ = @shares.get_or_insert(key, Share { size: share_size })
  @tickets_issued += 1
  Hold { key, ticket: Ticket(@tickets_issued) }
}

fn Ledger.admit(edit self, key: Key, ticket: Ticket, bytes: Int) -> Bool {
  is_admitted = @shares[key].admit(ticket, bytes)
  @wake_next(key)
  is_admitted
}

fn Ledger.is_next(self, key: Key, ticket: Ticket) -> Bool { @shares[key].next() == ticket }

fn Ledger.resize(edit self, key: Key, ticket: Ticket, bytes: Int) {
  @shares[key].held[ticket] = bytes
  @wake_next(key)
}

fn Ledger.release(edit self, key: Key, ticket: Ticket) {
  @shares[key].release(ticket)
  @wake_next(key)
}

fn Ledger.wake_next(self, key: Key) {
  if @shares[key].next() is some(ticket) { turn_came.derive(Int(ticket)).wake_all() }
}

// Waits until a reply of up to so many bytes may be built. Unlike `connection.reserve_memory`, it
// goes on waiting if the peer closes its sending side. It needs no time limit, since each reply
// that's ahead of it is either read, or ends with its connection at the write timeout.
pub fn wait_for_room(
  edit connection: listener.Connection,
  caller: Name,
  kind: Kind,
  bytes: Int,
) -> Hold {
  hold = Shares.new_hold(Key { caller, kind }, memory.share_size())
  while not Shares.admit(hold.key, hold.ticket, bytes) {
    _ = connection.wait_for(
      turn_came.derive(Int(hold.ticket)),
      1s,
      () => Shares.is_next(hold.key, hold.ticket),
    )
    if Net.peek(connection.socket) is :broken { fail listener.EndReason.aborted }
  }

  hold
}

// Call this once the reply is built, and its size is known.
pub fn Hold.resize(self, bytes: Int) { Shares.resize(@key, @ticket, bytes) }
