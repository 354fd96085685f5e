// Forgets the batches, shipments and contacts that have been over for a day, so that the node
// doesn't fill up.
import tasks
import server/rules
import ./batches { Batch }
import ./contacts { Contact }
import ./eraser { Eraser }
import ./state { database, State }
import ./units { BatchNumber, Id, Time, time_of }

const keep_for = 24h.ms()

// The report of an undeliverable batch is kept past its deadline, since its owner expects the batch
// until then.
fn is_batch_old(batch: Batch, now: Time) -> Bool {
  over_at = if batch.is_routed() { batch.arrival() } else { batch.request.deadline }
  now - over_at >= keep_for
}

// A contact outlives the batches that crossed it.
fn is_contact_old(contact: Contact, now: Time) -> Bool {
  over_at = min(contact.window.end, contact.withdrawn_at else contact.window.end)
  now - over_at >= keep_for and contact.bookings.is_empty()
}

spec fn is_kept_or_old(before: State, after: State, number: BatchNumber, now: Time) -> Bool {
  after.batches.row(number) == before.batches.row(number)
    or (after.batches.row(number) is none
      and before.batches.row(number) is some(batch)
      and (every hop in batch.hops { hop.slot.arrive + 86_400_000 <= now })
      and (batch.is_routed() or batch.request.deadline + 86_400_000 <= now))
}

pub fn forget_old(edit state: State, now: Time) {
  claim state.may_follow(old state)

  // A batch is forgotten no sooner than a day after it's due, and the others stay as they are.
  claim if (old state).is_valid() {
    every number: BatchNumber { is_kept_or_old(old state, state, number, now) }
  }

  var eraser = Eraser(state)
  for number in state.batches.all().keys() {
    invariant if eraser.began_valid { state.has_whole_shipments() }

    batch = state.batch(number)
    if batch.piece is none and is_batch_old(batch, now) { eraser.forget_batch(edit state, number) }
  }

  for (id, shipment) in state.shipments.all().to_list() {
    invariant every n: BatchNumber { is_kept_or_old(old state, state, n, now) }

    if shipment.pieces.all(number => is_batch_old(state.batch(number), now)) {
      eraser.forget_shipment(edit state, id, shipment)
    }
  }

  eraser.finish(edit state)
  forget_old_contacts(edit state, now)
}

fn forget_old_contacts(edit state: State, now: Time) {
  claim every id: Id {
    state.contacts.row(id) == (old state).contacts.row(id)
      or (state.contacts.row(id) is none
        and (old state).contacts.row(id) is some(was)
        and was.bookings.is_empty())
  }

  for (id, contact) in state.contacts.all().to_list() {
    if is_contact_old(contact, now) { state.contacts.remove(id) }
  }
}

pub fn forget_old_regularly() {
  while tasks.sleep(1m) is :woke {
    database.change(rules.no_caller(), (state, tx) => {
      tx.allow_when_full()
      forget_old(edit state, time_of(tx.now))
    }) catch e {
      Log.line("can't forget old batches and contacts yet: {e}")
    }
  }
}
