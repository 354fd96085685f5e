// Gives batches their routes. A Planner lasts for one change to the State.
import ./batches { Batch, Hop }
import ./contacts { Cargo }
import ./network { Network }
import ./search { Trip }
import ./state { State }
import ./units { BatchNumber, Time }

pub type Planner { network: Network, now: Time }

pub fn Planner.new(state: State, now: Time) -> Planner {
  var network = Network()
  for row in state.contacts.all() { network.add(row.key(), row.value()) }
  Planner { network, now }
}

// Books the earliest route from the batch's last stop, if one arrives in time.
pub fn Planner.route(edit self, number: BatchNumber, edit batch: Batch) {
  trip = Trip {
    cargo: Cargo { batch: number, bytes: batch.request.bytes },
    from: batch.last_stop(),
    to: batch.request.to,
    ready: max(batch.arrival(), @now),
    deadline: batch.request.deadline,
  }

  path = search.earliest_path(@network, trip) else return
  for index in path.links {
    slot = @network.book(index, trip.cargo, max(batch.arrival(), @now))
      else panic("the search found room on this contact")
    link = @network.links[index]
    window = link.contact.window
    batch.add_hop(Hop { contact: link.id, from: window.from, to: window.to, slot })
  }
}

// Saves the contacts whose bookings have changed.
pub fn Planner.finish(take self, edit state: State) {
  for index in @network.edited {
    link = @network.links[index]
    state.contacts.put(link.id, link.contact)
  }
}
