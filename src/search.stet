// Finds the contacts that get a batch to its destination soonest.
//
// A batch can wait at any stop, so reaching one earlier is never worse. That's what lets Dijkstra's
// algorithm keep just the earliest arrival at each stop.
import ./contacts { Cargo }
import ./network { LinkIndex, Network }
import ./units { Stop, Time }

pub data Trip { cargo: Cargo, from: Stop, to: Stop, ready: Time, deadline: Time }

pub data Path { links: List<LinkIndex>, arrival: Time }

// The earliest arrival at a stop so far. The trip's first stop isn't reached by any link.
data Arrival { time: Time, link: LinkIndex? }

// A stop whose departures have yet to be tried from this time.
data Visit { stop: Str, time: Time }

fn is_sooner(a: Visit, b: Visit) -> Bool { a.time < b.time }

// Returns none if no path arrives by the deadline.
pub fn earliest_path(network: Network, trip: Trip) -> Path? {
  var arrivals = Map<Str, Arrival>(), visits = Heap<Visit>()
  arrivals[trip.from] = Arrival { time: trip.ready, link: none }
  visits.push(Visit { stop: trip.from, time: trip.ready }, is_sooner)

  while visits.pop(is_sooner) is some(Visit { stop, time }) {
    if stop == trip.to {
      return Path { links: links_to(network, arrivals, stop), arrival: time }
    }

    if arrivals.get(stop) is some(best) and best.time < time { continue }

    departures = network.departures.get(stop) else continue
    for link in departures {
      contact = network.links[link].contact
      next: Str = contact.window.to
      too_late = arrivals.get(next)?.time else (trip.deadline + 1)
      if contact.window.start >= too_late { continue }

      slot = contact.earliest_slot(trip.cargo, time) else continue
      if slot.arrive >= too_late { continue }
      arrivals[next] = Arrival { time: slot.arrive, link }
      visits.push(Visit { stop: next, time: slot.arrive }, is_sooner)
    }
  }

  none
}

// Follows the arrivals back from a stop to the first one.
fn links_to(network: Network, arrivals: Map<Str, Arrival>, last: Str) -> List<LinkIndex> {
  var links = List<LinkIndex>(), stop = last
  while arrivals.get(stop)?.link is some(link) {
    links.push(link)
    stop = network.links[link].contact.window.from
  }

  links.reversed()
}
