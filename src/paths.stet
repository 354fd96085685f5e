// Finds a path that arrives earliest, and displaces no higher a priority than it has to.
part proofs/paths

import ./batches { Hop }
import ./contacts { Cargo, RightOfWay }
import ./network { Network }
import ./search { is_open, leads_there, Leg, Path, Trip }
import ./units { Priority, Time }
import ./ways { is_way }

// When the cargo is ready for leg `i`. After the last leg, that's when it has arrived.
pub fn ready_for(trip: Trip, legs: [Leg], i: Int) -> Time {
  if legs.get(i - 1) is some(leg) { leg.slot.arrive } else { trip.ready }
}

// When the cargo has to be ready for leg `i`, or after the last leg, to have arrived.
pub fn needed_by(path: Path, i: Int) -> Time { path.legs.get(i)?.slot.depart else path.arrival }

// Where the cargo is before leg `i`.
pub spec fn stop_before(network: Network, trip: Trip, legs: [Leg], i: Int) -> Str {
  if legs.get(i - 1) is some(leg) and network.links.get(leg.link) is some(link) {
    link.contact.window.to
  } else {
    trip.from
  }
}

// Whether each leg leaves from where the one before it ends, and the last one ends the trip.
pub spec fn is_joined(network: Network, trip: Trip, legs: [Leg]) -> Bool {
  stop_before(network, trip, legs, legs.size) == trip.to and every i, leg in legs {
    network.links.get(leg.link) is some(link)
      and link.contact.window.from == stop_before(network, trip, legs, i)
  }
}

// Whether the cargo is in time for each leg, and for the path's arrival.
pub spec fn is_timely(trip: Trip, path: Path) -> Bool {
  trip.ready <= needed_by(path, 0)
    and every i, leg in path.legs { leg.slot.arrive <= needed_by(path, i + 1) }
}

pub spec fn is_clear(network: Network, trip: Trip, right: RightOfWay, legs: [Leg]) -> Bool {
  every leg in legs { is_open(network, trip, right, leg) }
}

// Whether the cargo could take this path, once the right of way has displaced what it may.
pub spec fn can_take(network: Network, trip: Trip, right: RightOfWay, path: Path) -> Bool {
  is_joined(network, trip, path.legs)
    and is_timely(trip, path)
    and is_clear(network, trip, right, path.legs)
    and path.arrival <= max(trip.ready, trip.deadline)
}

// Whether the cargo could make the trip by these hops, and be there by `arrival`.
pub spec fn is_option(
  network: Network,
  trip: Trip,
  right: RightOfWay,
  hops: [Hop],
  arrival: Int,
) -> Bool {
  arrival <= trip.deadline
    and is_way(hops, trip.from, trip.ready, trip.to, arrival)
    and network.has_room(hops, trip.cargo, right)
}

// Returns a path that arrives earliest, found with the weakest right of way that arrives then.
pub fn gentlest_path(network: Network, trip: Trip, horizon: Time) -> Path? {
  spec own = RightOfWay { priority: trip.cargo.priority, horizon }
  claim if result is some(path) { can_take(network, trip, own, path) }

  claim every hops: List<Hop> {
    every arrival: Time {
      if is_option(network, trip, own, hops, arrival) {
        result is some(path) and path.arrival <= arrival
      }
    }
  }

  claim every right: RightOfWay {
    every hops: List<Hop> {
      if result is some(path)
          and right.is_plain(horizon)
          and is_option(network, trip, right, hops, path.arrival) {
        is_clear(network, trip, right, path.legs)
      }
    }
  }

  own_right = RightOfWay { priority: trip.cargo.priority, horizon }
  earliest = try earliest_path(network, trip, own_right)
  if earliest.legs.all(leg => network.links[leg.link].contact.is_free(leg.slot)) { return earliest }

  as_early = Trip { ..trip, deadline: earliest.arrival }
  for rank, right in rights_of(trip.cargo, horizon) {
    invariant every weaker: RightOfWay {
      every hops: List<Hop> {
        every arrival: Time {
          if weaker.is_plain(horizon) and weaker.priority.rank < rank {
            not is_option(network, as_early, weaker, hops, arrival)
          }
        }
      }
    }

    if right == own_right { break }
    if earliest_path(network, as_early, right) is some(path) { return path }
  }

  earliest
}

// This is the search, with its claims put in the terms that the planner uses.
pub fn earliest_path(network: Network, trip: Trip, right: RightOfWay) -> Path? {
  claim if result is some(path) { can_take(network, trip, right, path) }

  claim every hops: List<Hop> {
    every arrival: Time {
      if is_option(network, trip, right, hops, arrival) {
        result is some(path) and path.arrival <= arrival
      }
    }
  }

  proof options_are_searched(network, trip, right)
  found = try search.earliest_path(network, trip, right)
  proof leg_by_leg(network, trip, right, found)
  found
}

// The rights of way that this cargo may use, from the one that displaces nobody to its own.
fn rights_of(cargo: Cargo, horizon: Time) -> List<RightOfWay> {
  claim result.size == cargo.priority.rank + 1
  claim every i, right in result { right.priority.rank == i and right.is_plain(horizon) }

  allowed = Priority.all.filter(priority => priority.rank <= cargo.priority.rank)
  allowed.map(priority => RightOfWay { priority, horizon })
}
