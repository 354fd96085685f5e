// Finds the contacts that get a batch to its destination soonest.
//
// A batch can wait at any stop, so reaching one earlier is never worse. That's what lets Dijkstra's
// algorithm keep just the earliest arrival at each stop.
part proofs/search

import ./contacts { Cargo, RightOfWay, Slot }
import ./network { LinkIndex, Network }
import ./units { Stop, Time }

pub data Trip { cargo: Cargo, from: Stop, to: Stop, ready: Time, deadline: Time }

// A link, and a slot that the batch could have on it.
pub data Leg { link: LinkIndex, slot: Slot }

pub data Path { legs: List<Leg>, arrival: Time }

// The earliest arrival at a stop so far. The trip's first stop isn't reached by any leg.
data Arrival { time: Time, leg: Leg? }

// A stop whose departures have yet to be tried from this time.
data Visit { stop: Str, time: Time }

fn is_sooner(a: Visit, b: Visit) -> Bool { a.time < b.time }

// Whether the cargo could cross this leg by the deadline.
pub spec fn is_open(network: Network, trip: Trip, right: RightOfWay, leg: Leg) -> Bool {
  leg.link < network.links.size
    and network.links[leg.link].contact.can_carry(trip.cargo, leg.slot, right)
    and leg.slot.arrive <= trip.deadline
}

// Whether these legs take cargo that's at `stop` by `ready` to the trip's end by `arrival`.
pub spec fn leads_there(
  network: Network,
  trip: Trip,
  right: RightOfWay,
  legs: [Leg],
  stop: Str,
  ready: Int,
  arrival: Int,
) -> Bool {
  claim if result { ready <= arrival }

  leg = legs.first() else return stop == trip.to and ready <= arrival
  if not is_open(network, trip, right, leg) { return false }

  window = network.links[leg.link].contact.window
  window.from == stop
    and leg.slot.depart >= ready
    and leads_there(network, trip, right, legs[1..], window.to, leg.slot.arrive, arrival)
}

// Returns none if no path arrives by the deadline.
pub fn earliest_path(network: Network, trip: Trip, right: RightOfWay) -> Path? {
  claim if result is some(path) {
    leads_there(network, trip, right, path.legs, trip.from, trip.ready, path.arrival)
      and path.arrival <= max(trip.ready, trip.deadline)
  }

  // **Earliest arrival.** If there's any way to arrive in time, it finds one that's no later.
  claim every legs: List<Leg> {
    every arrival: Time {
      if leads_there(network, trip, right, legs, trip.from, trip.ready, arrival) {
        result is some(path) and path.arrival <= arrival
      }
    }
  }

  var arrivals = Map<Str, Arrival>(), visits = Heap<Visit>()
  arrivals[trip.from] = Arrival { time: trip.ready, leg: none }
  visits.push(Visit { stop: trip.from, time: trip.ready }, is_sooner)

  loop {
    invariant are_possible(network, trip, right, arrivals)
    invariant is_frontier(trip, arrivals, visits.items())
    invariant links_are_covered(network, trip, right, arrivals, visits.items(), [])

    proof no_way_beats_the_visits(network, trip, right, arrivals, visits.items())

    Visit { stop, time } = visits.pop(is_sooner) else return none
    if stop == trip.to {
      return Path { legs: legs_to(network, trip, right, arrivals), arrival: time }
    }

    if arrivals.get(stop) is some(best) and best.time < time { continue }

    departures = network.departures.get(stop) else continue
    for done, link in departures {
      invariant arrivals.get(stop)?.time == time
      invariant are_possible(network, trip, right, arrivals)
      invariant is_frontier(trip, arrivals, visits.items())
      invariant links_are_covered(
        network,
        trip,
        right,
        arrivals,
        visits.items(),
        departures[done..],
      )

      contact = network.links[link].contact
      next: Str = contact.window.to
      too_late = arrivals.get(next)?.time else (trip.deadline + 1)
      if contact.window.start >= too_late { continue }

      slot = contact.earliest_slot(trip.cargo, time, right) else continue
      if slot.arrive >= too_late { continue }
      arrivals[next] = Arrival { time: slot.arrive, leg: Leg { link, slot } }
      visits.push(Visit { stop: next, time: slot.arrive }, is_sooner)
    }
  }
}

// Follows the arrivals back from the trip's last stop to its first.
fn legs_to(
  network: Network,
  trip: Trip,
  right: RightOfWay,
  arrivals: Map<Str, Arrival>,
) -> List<Leg> {
  proved require are_possible(network, trip, right, arrivals) and arrivals.has(trip.to)
  spec goal = time_at(arrivals, trip.to)
  claim leads_there(network, trip, right, result, trip.from, trip.ready, goal)

  var legs = List<Leg>(), stop: Str = trip.to
  while arrivals.get(stop)?.leg is some(leg) {
    invariant arrivals.has(stop)
    invariant leads_there(
      network,
      trip,
      right,
      legs.reversed(),
      stop,
      time_at(arrivals, stop),
      goal,
    )

    spec rest = legs.reversed()
    legs.push(leg)
    stop = network.links[leg.link].contact.window.from
    prove legs.reversed()[1..] == rest
  }

  legs.reversed()
}
