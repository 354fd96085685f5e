// A reply is held in memory until it's read, and a few bytes can ask for megabytes of hops. So each
// caller's replies come out of shares of its own, and a request never waits for another's.
import tasks
import server/listener
import ./memory { Kind }
import ./quotas { connections_per_caller }
import ./units { Name }

const turn_came = tasks.Notify.new()

// Nothing wakes a waiting reply when memory stops being short, or when a peer that has closed its
// sending side resets the connection.
const recheck_after = 1s

type Ticket = distinct Int

type Share {
  size: Int,
  held: Map<Ticket, Int> = Map(),  // The bytes of each reply that's being built or sent.
  sending: Set<Ticket> = Set(),    // Those that are built, and aren't small.
  waiting: List<Ticket> = [],      // The oldest is first.
}

// A small reply on each of a caller's connections would come to just one share.
fn Share.is_small(self, bytes: Int) -> Bool { bytes <= @size / connections_per_caller }

// Any room at all will do for a reply, so that even one that's larger than the share gets sent.
fn Share.is_full(self) -> Bool { @held.values().sum() >= @size }

fn Share.has_one_ahead_of(self, ticket: Ticket) -> Bool {
  @waiting.first() is some(first) and first != ticket
}

fn Share.start_building(edit self, ticket: Ticket, bytes: Int) {
  @waiting.retain(other => other != ticket)
  @held[ticket] = bytes
}

fn Share.start_sending(edit self, ticket: Ticket, bytes: Int) {
  @held[ticket] = bytes
  if not @is_small(bytes) { @sending.add(ticket) }
}

fn Share.release(edit self, ticket: Ticket) {
  @waiting.retain(other => other != ticket)
  @held.swap_remove(ticket)
  @sending.swap_remove(ticket)
}

data Key { caller: Name, kind: Kind }

pub type Ledger { shares: Map<Key, Share> = Map(), tickets_issued: Int = 0 }

pub shared port Shares = Ledger { new_hold, must_wait, admit, start_sending, release }

default Shares = Ledger {}

// One reply's part of a share. It's given back however the request ends.
pub unique type Hold { key: Key, ticket: Ticket } cleanup Shares.release(key, ticket)

fn Ledger.new_hold(edit self, key: Key, share_size: Int) -> Hold {
  _ = @shares.get_or_insert(key, Share { size: share_size })
  @tickets_issued += 1
  Hold { key, ticket: Ticket(@tickets_issued) }
}

// **When a reply waits.** This is the whole rule.
fn Ledger.must_wait(self, key: Key, ticket: Ticket, bytes: Int, is_memory_short: Bool) -> Bool {
  share = @shares[key]
  if share.is_small(bytes) { return false }
  if share.is_full() or share.has_one_ahead_of(ticket) { return true }

  // While memory is short, a caller has to read a large reply before it gets another of any kind,
  // apart from a cancellation's.
  is_memory_short and key.kind is not :cancellation and @has_unread_large_reply(key.caller)
}

fn Ledger.has_unread_large_reply(self, caller: Name) -> Bool {
  Kind.all.any(
    kind => @shares.get(Key { caller, kind }) is some(share) and not share.sending.is_empty()
  )
}

// Returns false if the reply must wait, and then it keeps its place in line.
fn Ledger.admit(edit self, key: Key, ticket: Ticket, bytes: Int, is_memory_short: Bool) -> Bool {
  // A full share admits no large reply.
  claim if result and (old @shares).get(key) is some(share) and not share.is_small(bytes) {
    share.held.values().sum() < share.size
  }

  if @must_wait(key, ticket, bytes, is_memory_short) {
    @shares[key].waiting.push_unique(ticket)
    return false
  }

  @shares[key].start_building(ticket, bytes)
  @wake_next(key.caller)
  true
}

fn Ledger.start_sending(edit self, key: Key, ticket: Ticket, bytes: Int) {
  @shares[key].start_sending(ticket, bytes)
  @wake_next(key.caller)
}

fn Ledger.release(edit self, key: Key, ticket: Ticket) {
  @shares[key].release(ticket)
  @wake_next(key.caller)
}

// Wakes the replies that may no longer have to wait, so that they ask again.
fn Ledger.wake_next(self, caller: Name) {
  for kind in Kind.all {
    share = @shares.get(Key { caller, kind }) else continue
    if share.waiting.first() is some(ticket) and not share.is_full() {
      turn_came.derive(Int(ticket)).wake_all()
    }
  }
}

// Waits until a reply of up to so many bytes may be built. It goes on waiting if the peer closes
// its sending side, since that peer is still owed the reply. It needs no time limit, since each
// reply that's ahead of it is either read, or ends with its connection at the write timeout.
pub fn wait_for_room(
  edit connection: listener.Connection,
  caller: Name,
  kind: Kind,
  bytes: Int,
) -> Hold {
  hold = Shares.new_hold(Key { caller, kind }, memory.share_size())
  loop {
    is_memory_short = memory.is_short_of(bytes)
    if Shares.admit(hold.key, hold.ticket, bytes, is_memory_short) { return hold }

    _ = connection.wait_for(turn_came.derive(Int(hold.ticket)), recheck_after, () => {
      not Shares.must_wait(hold.key, hold.ticket, bytes, is_memory_short)
    })

    if Net.peek(connection.socket) is :broken { fail listener.EndReason.aborted }
  }
}

// Call this once the reply is built, and its size is known.
pub fn Hold.start_sending(self, bytes: Int) { Shares.start_sending(@key, @ticket, bytes) }
