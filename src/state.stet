// The stored data, and the rules that every change to it has to follow.
import server/saved_state
import server/store
import ./batches { Batch, Hop, Request }
import ./contacts { Booking, bookings_in_order, Cargo, Contact, overlap, RightOfWay, Times }
import ./shipments { Shipment }
import ./units { BatchNumber, Id, Name, owner_of, Time }
import ./ways

data BatchIndexes { id: store.Index<Id>, news: store.Index<(Text, Int)> }

BatchIndexes is store.Indexes<BatchNumber, Batch> {
  fn add_keys(edit self, _number: BatchNumber, batch: Batch) {
    if batch.piece is none { @id.add_unique(batch.id) }
    @news.add((owner_of(batch.id), batch.revision))
  }
}

pub type State {
  pub contacts: store.Table<Id, Frozen<Contact>> = store.Table(),
  pub readonly batches: store.Table<BatchNumber, Batch, store.InMemory, BatchIndexes> =
    store.Table(),
  pub shipments: store.Table<Id, Shipment> = store.Table(),
  pub readonly batches_numbered: Int = 0,
  pub readonly last_revision: Int = 0,
}

pub State is store.Tables

pub const database = saved_state.Database<State>.new()

pub fn State.new() -> State { State {} }

pub State is saved_state.Stored {
  // No change can make a valid state invalid. The guards are for data that's invalid already, such
  // as a folder that was edited by hand, and are proved never to refuse a change to any other.
  fn rules(before: State, after: State, edit tx: saved_state.Tx) {
    batches_agree = after.batches.all_changes(before.batches, (number, was, now) => {
      after.agrees_on_hops(number, was) and after.agrees_on_hops(number, now)
    })

    tx.guard_rule("a batch's hops are booked, and the ones that it gave up aren't", batches_agree)

    contacts_agree = after.contacts.all_changes(before.contacts, (id, was, now) => {
      after.agrees_on_bookings(id, was, except: now)
        and after.agrees_on_bookings(id, now, except: was)
    })

    tx.guard_rule(
      "a contact's bookings are in routes, and the ones that it lost aren't",
      contacts_agree,
    )

    if not tx.skips_proof {
      proved require any corrected: Id? { after.may_follow_correcting(before, corrected) }
      proved require if before.is_valid() { batches_agree and contacts_agree }
    }
  }
}

pub spec fn State.is_booked(self, hop: Hop, cargo: Cargo) -> Bool {
  ways.is_booked(@contacts.row(hop.contact), hop, cargo)
}

pub spec fn State.is_planned(self, hop: Hop, cargo: Cargo) -> Bool {
  ways.is_planned(@batches.row(cargo.batch), hop, cargo)
}

pub spec fn State.is_cut_off(self, hop: Hop, cargo: Cargo, contact: Id, now: Time) -> Bool {
  @batches.row(cargo.batch) is some(batch) and batch.is_cut_off(hop, contact, now)
}

// A route is stored twice, as its batch's hops and as its contacts' bookings, and the two agree.
pub spec fn State.is_valid(self) -> Bool {
  @has_fresh_numbers() and @has_whole_shipments() and every hop: Hop {
    every cargo: Cargo { @is_booked(hop, cargo) == @is_planned(hop, cargo) }
  }
}

// Each shipment has all of its pieces, and no other batch is a piece or has a shipment's id.
pub spec fn State.has_whole_shipments(self) -> Bool {
  has_all = every id: Id {
    if @shipments.row(id) is some(shipment) {
      shipment.pieces.size == shipment.order.piece_count() and @has_pieces(id, shipment)
    }
  }

  has_all and every number: BatchNumber {
    if @batches.row(number) is some(batch) {
      if @shipments.row(batch.id) is some(shipment) {
        batch.piece is some(piece) and shipment.pieces.get(piece - 1) == number
      } else {
        batch.piece is none
      }
    }
  }
}

// Whether the batches that the shipment lists are the ones that its order is cut into.
pub spec fn State.has_pieces(self, id: Id, shipment: Shipment) -> Bool {
  every i, number in shipment.pieces {
    @batches.row(number) is some(batch)
      and batch.id == id
      and batch.piece is some(piece)
      and piece == i + 1
      and batch.request == shipment.order.request_for(piece)
  }
}

pub spec fn State.is_complete(self, shipment: Shipment) -> Bool {
  every number in shipment.pieces { @batches.row(number) is some(piece) and piece.is_routed() }
}

pub spec fn State.has_room(self, hops: [Hop], cargo: Cargo, right: RightOfWay) -> Bool {
  every hop in hops { ways.has_room(@contacts.row(hop.contact), hop, cargo, right) }
}

pub spec fn State.has_done_its_best(
  self,
  number: BatchNumber,
  batch: Batch,
  horizon: Time,
) -> Bool {
  ways.has_done_its_best(number, batch, horizon, id => @contacts.row(id))
}

pub spec fn State.is_unused(self, id: Id) -> Bool {
  @find_batch(id) is none and @shipments.row(id) is none
}

pub spec fn State.newest_number(self) -> BatchNumber { BatchNumber(@batches_numbered) }
pub spec fn State.newest(self) -> Batch? { @batches.row(@newest_number()) }

// What a change has to do if it corrects no window.
pub spec fn State.may_follow(self, before: State) -> Bool { @may_follow_correcting(before, none) }

// What every change has to do.
pub spec fn State.may_follow_correcting(self, before: State, corrected: Id?) -> Bool {
  if not before.is_valid() { return true }
  @is_valid()
    and @announces_changes(before)
    and @keeps_windows(before, corrected)
    and @keeps_shipments(before)
}

// Each batch that's added or edited gets a revision that's later than any cursor so far, which is
// what `State.batches_after` looks for.
pub spec fn State.announces_changes(self, before: State) -> Bool {
  @last_revision >= before.last_revision and every number: BatchNumber {
    if @batches.row(number) is some(batch) and before.batches.row(number) != batch {
      before.last_revision < batch.revision <= @last_revision
    }
  }
}

// Until it's forgotten, a window stays as it is, but for the times of an open one that's being
// corrected. A canceled one stays canceled.
pub spec fn State.keeps_windows(self, before: State, corrected: Id?) -> Bool {
  every id: Id {
    if before.contacts.row(id) is some(was) and @contacts.row(id) is some(contact) {
      contact.window.is_same_link_as(was.window)
        and (contact.window == was.window or (id == corrected and was.withdrawn_at is none))
        and (was.withdrawn_at is none or contact.withdrawn_at == was.withdrawn_at)
    }
  }
}

// Until it's forgotten, a shipment keeps its order and its pieces.
pub spec fn State.keeps_shipments(self, before: State) -> Bool {
  every id: Id {
    if before.shipments.row(id) is some(was) and @shipments.row(id) is some(shipment) {
      shipment == was
    }
  }
}

// The numbers that haven't been given out aren't in use.
pub spec fn State.has_fresh_numbers(self) -> Bool {
  every number: BatchNumber {
    @batches.row(number) is none or Int(number) <= @batches_numbered
  }
}

pub proof fn new_state_is_valid() { claim State.new().is_valid() }

// **Valid routes.** Each hop is inside a window between its two stops, is over before any
// cancellation of that window, and is long enough for all of the batch.
pub proof fn hop_is_real(state: State, number: BatchNumber, batch: Batch, hop: Hop) {
  require state.is_valid() and state.batches.row(number) == batch and batch.hops.has(hop)
  claim state.contacts.row(hop.contact) is some(contact)
    and contact.window.from == hop.from
    and contact.window.to == hop.to
    and contact.window.start <= hop.slot.depart
    and hop.slot.arrive <= min(contact.window.end, contact.withdrawn_at else contact.window.end)
    and batch.request.bytes * 1_000 <= (hop.slot.arrive - hop.slot.depart) * contact.window.rate

  prove state.is_booked(hop, batch.cargo(number))
}

// **Cancellation.** No route has a hop on a window that would finish after it was canceled.
pub proof fn withdrawn_is_unused(state: State, id: Id, time: Time) {
  require state.is_valid() and state.contacts.row(id)?.withdrawn_at == time
  claim every number: BatchNumber {
    if state.batches.row(number) is some(batch) { not batch.relies_on(id, time) }
  } by {
    if state.batches.row(number) is some(batch) {
      prove every hop in batch.hops { hop.contact != id or hop.slot.arrive <= time } by {
        hop_is_real(state, number, batch, hop)
      }
    }
  }
}

// **Correction.** No route has a hop on a window outside the times that it has now.
pub proof fn none_is_left_out(state: State, id: Id, times: Times) {
  require state.is_valid() and state.contacts.row(id)?.window.times() == times
  claim every number: BatchNumber {
    if state.batches.row(number) is some(batch) { not batch.is_left_out(id, times) }
  } by {
    if state.batches.row(number) is some(batch) {
      prove every hop in batch.hops {
        hop.contact != id or not contacts.sticks_out(hop.slot, times)
      } by {
        hop_is_real(state, number, batch, hop)
      }
    }
  }
}

// **Fully arrived.** By the time that a batch leaves a stop, the hop that brought it there has had
// time to carry its last byte.
pub proof fn leaves_only_when_whole(state: State, number: BatchNumber, batch: Batch, i: Int) {
  require state.is_valid() and state.batches.row(number) == batch and 1 <= i < batch.hops.size

  spec (inward, onward) = (batch.hops[i - 1], batch.hops[i])
  claim state.contacts.row(inward.contact) is some(contact)
    and contact.window.to == onward.from
    and batch.request.bytes * 1_000
      <= (onward.slot.depart - inward.slot.depart) * contact.window.rate

  hop_is_real(state, number, batch, inward)
}

// **No room is given twice.** Two hops that overlap on a contact are the same hop of one batch.
pub proof fn hops_never_collide(state: State, a: Hop, a_cargo: Cargo, b: Hop, b_cargo: Cargo) {
  require state.is_valid() and state.is_planned(a, a_cargo) and state.is_planned(b, b_cargo)
  claim if a.contact == b.contact and overlap(a.slot, b.slot) { a == b and a_cargo == b_cargo }

  if state.contacts.row(a.contact) is some(contact) { bookings_in_order(contact) }
}

// **Nothing is lost in the cutting.** A shipment's pieces are different batches, have its stops,
// priority and times, and add up to exactly its bytes.
pub proof fn pieces_add_up(state: State, id: Id, shipment: Shipment) {
  require state.is_valid() and state.shipments.row(id) == shipment

  spec (pieces, whole) = (shipment.pieces, shipment.order.request)
  claim every j in 0..pieces.size {
    every i in 0..j { pieces[i] != pieces[j] }
  }

  claim every number in pieces {
    state.batches.row(number) is some(piece)
      and piece.request.bytes <= shipment.order.piece_bytes
      and Request { ..piece.request, bytes: whole.bytes } == whole
  }

  claim pieces.sum(number => state.bytes_of(number)) == whole.bytes

  first_pieces_are_full(state, id, shipment, pieces.size - 1)
}

spec fn State.bytes_of(self, number: BatchNumber) -> Int {
  @batches.row(number)?.request.bytes else 0
}

proof fn first_pieces_are_full(state: State, id: Id, shipment: Shipment, count: Int) {
  require state.has_pieces(id, shipment)
  require 0 <= count < shipment.pieces.size and shipment.pieces.size == shipment.order.piece_count()
  claim shipment.pieces[..count].sum(number => state.bytes_of(number))
    == count * shipment.order.piece_bytes

  if count > 0 { first_pieces_are_full(state, id, shipment, count - 1) }
}

// Whether a hop is both in its batch's route and booked on its contact, or else is neither.
fn State.agrees_on(self, hop: Hop, booking: Booking) -> Bool {
  claim if @is_valid() and hop.slot == booking.slot { result }

  number = booking.cargo.batch
  is_planned =
    @batches.read(number, batch => batch.cargo(number) == booking.cargo and batch.has(hop))
  is_booked = @contacts.read(hop.contact, contact => {
    contact.window.from == hop.from and contact.window.to == hop.to and contact.has(booking)
  })

  (is_planned == true) == (is_booked == true)
}

fn State.agrees_on_hops(self, number: BatchNumber, row: Batch?) -> Bool {
  claim if @is_valid() { result }

  batch = row else return true
  batch.hops.all(hop => @agrees_on(hop, Booking { cargo: batch.cargo(number), slot: hop.slot }))
}

// Leaves out the bookings that `except` has too, since a change touches few of a contact's.
fn State.agrees_on_bookings(self, id: Id, row: Frozen<Contact>?, except: Frozen<Contact>?) -> Bool {
  claim if @is_valid() { result }

  contact = row else return true
  contact.bookings.all(booking => {
    is_unchanged = except is some(other) and other.has(booking)
    is_unchanged or @agrees_on(Hop.over(id, contact.window, booking.slot), booking)
  })
}

// What a name in a request stands for. A caller's batches and shipments share their names.
pub type Named = batch(number: BatchNumber, batch: Batch) | shipment(Shipment) | unused

pub fn State.named(self, id: Id) -> Named {
  claim (result is :unused) == @is_unused(id)

  // No name stands for both, so it doesn't matter which is looked for first.
  claim if @is_valid() and result is :shipment(_) { @find_batch(id) is none }

  if @shipments.get(id) is some(shipment) { return :shipment(shipment) }
  (number, batch) = @find_batch(id) else return :unused
  :batch(number, batch)
}

// It never finds a piece, since a request can't name one.
pub fn State.find_batch(self, id: Id) -> (BatchNumber, Batch)? {
  claim if result is some((number, batch)) {
    @batches.row(number) == batch and batch.id == id and batch.piece is none
  } else {
    every number: BatchNumber {
      if @batches.row(number) is some(batch) { batch.id != id or batch.piece is not none }
    }
  }

  @batches.find(it => it.id, id)
}

pub fn State.batch(self, number: BatchNumber) -> Batch {
  claim @batches.row(number) == result

  @batches.get(number) else panic("a booking's batch, or a shipment's piece, is stored")
}

// Reads a batch in place, since the hops of many can take megabytes to copy.
pub fn State.read_batch<R: Owned>(self, number: BatchNumber, f: fn(Batch) -> R) -> R {
  @batches.read(number, f) else panic("a batch that's listed is stored")
}

pub fn State.new_batch_number(edit self) -> BatchNumber {
  @batches_numbered += 1
  BatchNumber(@batches_numbered)
}

pub type NewsRows = store.Iter<BatchNumber, Batch, store.InMemory, store.ByIndex<(Text, Int)>>

// An owner's batches that were saved after this revision, in that order, to be read in place.
pub fn State.rows_after(self, owner: Name, revision: Int, limit: Size) -> NewsRows {
  @batches.all_by(it => it.news).under(owner).after((owner, revision)).limit(limit)
}

// Returns copies of them.
pub fn State.batches_after(self, owner: Name, revision: Int, limit: Size) -> List<Batch> {
  claim every batch in result { owner_of(batch.id) == owner and batch.revision > revision }

  @rows_after(owner, revision, limit).values()
}

// Each save gets the next revision, which is how the batch's owner finds out about it.
pub fn State.save_batch(edit self, number: BatchNumber, take batch: Batch) {
  @last_revision += 1
  batch.revision = @last_revision
  @batches.put(number, batch)
}

pub fn State.remove_batch(edit self, number: BatchNumber) { @batches.remove(number) }
