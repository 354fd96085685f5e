// Lemmas for the claims about choosing a path.
part of paths

// The search describes a path from its first leg on. This says the same of each leg by its
// position.
proof fn leg_by_leg(network: Network, trip: Trip, right: RightOfWay, path: Path) {
  require leads_there(network, trip, right, path.legs, trip.from, trip.ready, path.arrival)
  claim is_joined(network, trip, path.legs) and is_timely(trip, path)
  claim is_clear(network, trip, right, path.legs)

  prove every i in 0..=path.legs.size {
    leads_there(
      network,
      trip,
      right,
      path.legs[i..],
      stop_before(network, trip, path.legs, i),
      ready_for(trip, path.legs, i),
      path.arrival,
    )
  }
}

spec fn legs_of(network: Network, hops: [Hop]) -> [Leg] {
  hop = hops.first() else return []
  [Leg { link: network.indexes.get(hop.contact) else 0, slot: hop.slot }]
    + legs_of(network, hops[1..])
}

proof fn way_is_searched(
  network: Network,
  trip: Trip,
  right: RightOfWay,
  hops: [Hop],
  stop: Str,
  ready: Int,
  arrival: Int,
) {
  require arrival <= trip.deadline and is_way(hops, stop, ready, trip.to, arrival)
  require network.has_room(hops, trip.cargo, right)
  claim legs_of(network, hops).size == hops.size
  claim leads_there(network, trip, right, legs_of(network, hops), stop, ready, arrival)

  if hops.first() is some(hop) {
    way_is_searched(network, trip, right, hops[1..], hop.to, hop.slot.arrive, arrival)
  }
}

proof fn options_are_searched(network: Network, trip: Trip, right: RightOfWay) {
  claim every hops: List<Hop> {
    every arrival: Time {
      if is_option(network, trip, right, hops, arrival) {
        any legs: List<Leg> {
          leads_there(network, trip, right, legs, trip.from, trip.ready, arrival)
        }
      }
    }
  } by {
    way_is_searched(network, trip, right, hops, trip.from, trip.ready, arrival)
  }
}

pub proof fn legs_in_order(trip: Trip, path: Path) {
  require is_timely(trip, path)
  claim every i in 0..=path.legs.size { trip.ready <= needed_by(path, i) <= path.arrival }
}

// Booking the earlier legs of a path doesn't close a later one.
pub proof fn stays_open(before: Network, after: Network, trip: Trip, leg: Leg, time: Int) {
  require after.adds_nothing_after(before, time) and time <= leg.slot.depart
  claim every right: RightOfWay {
    if is_open(before, trip, right, leg) { is_open(after, trip, right, leg) }
  }

  if after.links.get(leg.link) is some(link) {
    prove every booking in link.contact.bookings { after.holds(link.id, booking) }
  }
}
