// The terms in which claims speak of routes. None of this runs.
import ./batches { Batch, Hop }
import ./contacts { Booking, Cargo, Contact, RightOfWay }
import ./units { BatchNumber, Id, Time }

// Whether these hops take a batch that's at `stop` by `ready` to the stop `to` by `arrival`.
pub spec fn is_way(hops: [Hop], stop: Str, ready: Int, to: Str, arrival: Int) -> Bool {
  claim if result { ready <= arrival }

  hop = hops.first() else return stop == to and ready <= arrival
  hop.from == stop
    and hop.slot.depart >= ready
    and is_way(hops[1..], hop.to, hop.slot.arrive, to, arrival)
}

// Whether these hops would finish the batch's route by `arrival`, and that meets its deadline.
pub spec fn would_deliver(hops: [Hop], batch: Batch, horizon: Time, arrival: Int) -> Bool {
  arrival <= batch.request.deadline
    and is_way(hops, batch.last_stop(), max(batch.arrival(), horizon), batch.request.to, arrival)
}

// Whether the cargo could be booked for this hop, once the right of way has displaced what it may.
pub spec fn has_room(row: Frozen<Contact>?, hop: Hop, cargo: Cargo, right: RightOfWay) -> Bool {
  row is some(contact)
    and contact.window.from == hop.from
    and contact.window.to == hop.to
    and contact.can_carry(cargo, hop.slot, right)
}

// Whether the batch is routed, or is over the quota, or else has no way to meet its deadline, even
// by displacing all that it may. `contact` looks up a saved contact, or one in a working copy.
pub spec fn has_done_its_best(
  number: BatchNumber,
  batch: Batch,
  horizon: Time,
  contact: fn(Id) -> Frozen<Contact>?,
) -> Bool {
  batch.is_routed() or batch.is_over_quota or every hops: List<Hop> {
    if would_deliver(hops, batch, horizon, batch.request.deadline) {
      any hop in hops {
        not has_room(contact(hop.contact), hop, batch.cargo(number), batch.right_of_way(horizon))
      }
    }
  }
}

// Whether the hop's contact joins its two stops, and is booked for this cargo at its times.
pub spec fn is_booked(row: Frozen<Contact>?, hop: Hop, cargo: Cargo) -> Bool {
  row is some(contact)
    and contact.window.from == hop.from
    and contact.window.to == hop.to
    and contact.bookings.has(Booking { cargo, slot: hop.slot })
}

// Whether the hop is in the route of the cargo's batch, which really has that size and priority.
pub spec fn is_planned(row: Batch?, hop: Hop, cargo: Cargo) -> Bool {
  row is some(batch)
    and batch.request.bytes == cargo.bytes
    and batch.request.priority == cargo.priority
    and batch.hops.has(hop)
}
