// Gives batches their routes. A Planner lasts for one change to the State.
import ./batches { Batch, Hop }
import ./contacts { Booking, Cargo }
import ./network { Network }
import ./search { Trip }
import ./state { State }
import ./units { BatchNumber, Id, Time }

pub type Planner {
  network: Network,
  now: Time,
  displaced: Map<BatchNumber, Batch> = Map(),  // The batches that have lost a booking.
}

pub fn Planner.new(state: State, now: Time) -> Planner {
  var network = Network()
  for row in state.contacts.all() { network.add(row.key(), row.value()) }
  Planner { network, now }
}

// Books the earliest route from the batch's last stop, if one arrives in time.
pub fn Planner.route(edit self, number: BatchNumber, edit batch: Batch) {
  trip = Trip {
    cargo: Cargo { batch: number, bytes: batch.request.bytes },
    from: batch.last_stop(),
    to: batch.request.to,
    ready: max(batch.arrival(), @now),
    deadline: batch.request.deadline,
  }

  path = search.earliest_path(@network, trip) else return
  for index in path.links {
    slot = @network.book(index, trip.cargo, max(batch.arrival(), @now))
      else panic("the search found room on this contact")
    link = @network.links[index]
    window = link.contact.window
    batch.add_hop(Hop { contact: link.id, from: window.from, to: window.to, slot })
  }
}

pub fn Planner.withdraw(edit self, state: State, contact: Id) {
  for lost in @network.withdraw(contact, @now) { @displace(state, lost) }
}

// Frees the rest of the route of a batch that has lost a booking. The batch keeps the earlier hops
// that it has begun, since those can't be undone, and is replanned from where they end.
fn Planner.displace(edit self, state: State, lost: Booking) {
  number = lost.cargo.batch
  edit batch = @displaced.get_or_insert_by(number, () => state.batch(number))
  for hop in batch.cut_from(min(lost.slot.depart, @now)) {
    @network.release(hop.contact, Booking { cargo: lost.cargo, slot: hop.slot })
  }
}

// Replans the displaced batches, oldest first, saves them and the contacts, and returns them.
pub fn Planner.finish(take self, edit state: State) -> List<Batch> {
  var replanned = List<Batch>()
  for number in @displaced.keys().sorted() {
    var batch = @displaced.swap_remove(number) else panic("each number is taken once")
    @route(number, edit batch)
    state.save_batch(number, batch)
    replanned.push(batch)
  }

  for index in @network.edited {
    link = @network.links[index]
    state.contacts.put(link.id, link.contact)
  }

  replanned
}
