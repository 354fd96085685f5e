// The search's invariants, and the lemmas that its claims need.
part of search

// ## No way arrives earlier

// If the stop has been reached, its departures are due to be tried from the time that it was.
spec fn is_pending(arrivals: Map<Str, Arrival>, visits: [Visit], stop: Str) -> Bool {
  arrival = arrivals.get(stop) else return true
  any visit in visits { visit.stop == stop and visit.time == arrival.time }
}

// No slot on this link would improve the arrival at its far end.
spec fn is_tried(
  network: Network,
  trip: Trip,
  right: RightOfWay,
  arrivals: Map<Str, Arrival>,
  link: Int,
) -> Bool {
  entry = network.links.get(link) else return true
  here = arrivals.get(entry.contact.window.from) else return true
  every slot: Slot {
    if slot.depart >= here.time
        and slot.arrive <= trip.deadline
        and entry.contact.can_carry(trip.cargo, slot, right) {
      arrivals.get(entry.contact.window.to) is some(there) and there.time <= slot.arrive
    }
  }
}

// Each link has been tried, or will be at its stop's visit, or is one of the current visit's
// `rest`.
spec fn links_are_covered(
  network: Network,
  trip: Trip,
  right: RightOfWay,
  arrivals: Map<Str, Arrival>,
  visits: [Visit],
  rest: [LinkIndex],
) -> Bool {
  every link in 0..network.links.size {
    is_pending(arrivals, visits, network.links[link].contact.window.from)
      or is_tried(network, trip, right, arrivals, link)
      or rest.has(link)
  }
}

// The search has begun and not ended, and each visit is to a stop that was reached by then.
spec fn is_frontier(trip: Trip, arrivals: Map<Str, Arrival>, visits: [Visit]) -> Bool {
  is_heap(visits, is_sooner)
    and (arrivals.get(trip.from) is some(start) and start.time <= trip.ready)
    and is_pending(arrivals, visits, trip.to)
    and every visit in visits {
      arrivals.get(visit.stop) is some(best) and best.time <= visit.time
    }
}

// Any way onward from a stop that has been reached passes one that's waiting for its visit.
proof fn no_way_is_missed(
  network: Network,
  trip: Trip,
  right: RightOfWay,
  arrivals: Map<Str, Arrival>,
  visits: [Visit],
  legs: [Leg],
  stop: Str,
  ready: Int,
  goal: Int,
) {
  require is_frontier(trip, arrivals, visits)
  require links_are_covered(network, trip, right, arrivals, visits, [])

  spec was_reached = arrivals.get(stop) is some(arrival) and arrival.time <= ready
  claim if was_reached and leads_there(network, trip, right, legs, stop, ready, goal) {
    any visit in visits { visit.time <= goal }
  }

  if legs.first() is some(leg) and leg.link < network.links.size {
    next = network.links[leg.link].contact.window.to
    no_way_is_missed(network, trip, right, arrivals, visits, legs[1..], next, leg.slot.arrive, goal)
  }
}

proof fn no_way_beats_the_visits(
  network: Network,
  trip: Trip,
  right: RightOfWay,
  arrivals: Map<Str, Arrival>,
  visits: [Visit],
) {
  require is_frontier(trip, arrivals, visits)
  require links_are_covered(network, trip, right, arrivals, visits, [])
  claim every legs: List<Leg> {
    every goal: Time {
      if leads_there(network, trip, right, legs, trip.from, trip.ready, goal) {
        any visit in visits { visit.time <= goal }
      }
    }
  } by {
    no_way_is_missed(network, trip, right, arrivals, visits, legs, trip.from, trip.ready, goal)
  }
}

// ## The path that's found is a real one

spec fn time_at(arrivals: Map<Str, Arrival>, stop: Str) -> Int { arrivals.get(stop)?.time else 0 }

// Each arrival is the start of the trip, or is by an open leg that follows another arrival.
spec fn are_possible(
  network: Network,
  trip: Trip,
  right: RightOfWay,
  arrivals: Map<Str, Arrival>,
) -> Bool {
  every stop, arrival in arrivals {
    arrival.time >= trip.ready and match arrival.leg {
      none => stop == trip.from and arrival.time == trip.ready
      some(leg) => is_open(network, trip, right, leg)
        and network.links[leg.link].contact.window.to == stop
        and leg.slot.arrive == arrival.time
        and arrivals.get(network.links[leg.link].contact.window.from) is some(before)
        and before.time <= leg.slot.depart
    }
  }
}
