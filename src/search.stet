// Finds the contacts that get a batch to its destination soonest.
//
// A batch can wait at any stop, so reaching one earlier is never worse. That's what lets Dijkstra's
// algorithm keep just the earliest arrival at each stop.
import ./contacts { Cargo, RightOfWay, Slot }
import ./network { LinkIndex, Network }
import ./units { Stop, Time }

pub data Trip { cargo: Cargo, from: Stop, to: Stop, ready: Time, deadline: Time }

// A link, and the earliest slot that the batch could have on it.
pub data Leg { link: LinkIndex, slot: Slot }

pub data Path { legs: List<Leg>, arrival: Time }

// The earliest arrival at a stop so far. The trip's first stop isn't reached by any leg.
data Arrival { time: Time, leg: Leg? }

// A stop whose departures have yet to be tried from this time.
data Visit { stop: Str, time: Time }

fn is_sooner(a: Visit, b: Visit) -> Bool { a.time < b.time }

// Returns none if no path arrives by the deadline.
pub fn earliest_path(network: Network, trip: Trip, right: RightOfWay) -> Path? {
  var arrivals = Map<Str, Arrival>(), visits = Heap<Visit>()
  arrivals[trip.from] = Arrival { time: trip.ready, leg: none }
  visits.push(Visit { stop: trip.from, time: trip.ready }, is_sooner)

  while visits.pop(is_sooner) is some(Visit { stop, time }) {
    if stop == trip.to {
      return Path { legs: legs_to(network, arrivals, stop), arrival: time }
    }

    if arrivals.get(stop) is some(best) and best.time < time { continue }

    departures = network.departures.get(stop) else continue
    for link in departures {
      contact = network.links[link].contact
      next: Str = contact.window.to
      too_late = arrivals.get(next)?.time else (trip.deadline + 1)
      if contact.window.start >= too_late { continue }

      slot = contact.earliest_slot(trip.cargo, time, right) else continue
      if slot.arrive >= too_late { continue }
      arrivals[next] = Arrival { time: slot.arrive, leg: Leg { link, slot } }
      visits.push(Visit { stop: next, time: slot.arrive }, is_sooner)
    }
  }

  none
}

// Follows the arrivals back from a stop to the first one.
fn legs_to(network: Network, arrivals: Map<Str, Arrival>, last: Str) -> List<Leg> {
  var legs = List<Leg>(), stop = last
  while arrivals.get(stop)?.leg is some(leg) {
    legs.push(leg)
    stop = network.links[leg.link].contact.window.from
  }

  legs.reversed()
}
