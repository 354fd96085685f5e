// Chooses, among the paths that arrive earliest, one that displaces as little as it can.
part proofs/paths

import ./batches { Hop }
import ./contacts { Cargo, Contact, RightOfWay, Slot }
import ./network { Network }
import ./search { is_open, leads_there, Leg, Path, Trip }
import ./units { Priority, Time }
import ./ways { is_way }

// When the cargo is ready for leg `i`. After the last leg, that's when it has arrived.
fn ready_for(trip: Trip, legs: [Leg], i: Int) -> Time {
  if legs.get(i - 1) is some(leg) { leg.slot.arrive } else { trip.ready }
}

// When the cargo has to be ready for leg `i`, or after the last leg, to have arrived.
pub fn needed_by(path: Path, i: Int) -> Time { path.legs.get(i)?.slot.depart else path.arrival }

// Where the cargo is before leg `i`.
pub spec fn stop_before(network: Network, trip: Trip, legs: [Leg], i: Int) -> Str {
  if legs.get(i - 1) is some(leg) and network.links.get(leg.link) is some(link) {
    link.contact.window.to
  } else {
    trip.from
  }
}

// Whether each leg leaves from where the one before it ends, and the last one ends the trip.
pub spec fn is_joined(network: Network, trip: Trip, legs: [Leg]) -> Bool {
  stop_before(network, trip, legs, legs.size) == trip.to and every i, leg in legs {
    network.links.get(leg.link) is some(link)
      and link.contact.window.from == stop_before(network, trip, legs, i)
  }
}

// Whether the cargo is in time for each leg, and for the path's arrival.
pub spec fn is_timely(trip: Trip, path: Path) -> Bool {
  trip.ready <= needed_by(path, 0)
    and every i, leg in path.legs { leg.slot.arrive <= needed_by(path, i + 1) }
}

pub spec fn is_clear(network: Network, trip: Trip, right: RightOfWay, legs: [Leg]) -> Bool {
  every leg in legs { is_open(network, trip, right, leg) }
}

// Whether the cargo could make the trip by these hops, and be there by `arrival`.
pub spec fn is_option(
  network: Network,
  trip: Trip,
  right: RightOfWay,
  hops: [Hop],
  arrival: Int,
) -> Bool {
  arrival <= trip.deadline
    and is_way(hops, trip.from, trip.ready, trip.to, arrival)
    and network.has_room(hops, trip.cargo, right)
}

// Returns a path that arrives earliest, found with the weakest right of way that arrives then.
pub fn gentlest_path(network: Network, trip: Trip, now: Time) -> Path? {
  spec own = RightOfWay { priority: trip.cargo.priority, now }
  claim if result is some(path) {
    is_joined(network, trip, path.legs)
      and is_timely(trip, path)
      and is_clear(network, trip, own, path.legs)
      and path.arrival <= max(trip.ready, trip.deadline)
  }

  claim every hops: List<Hop> {
    every arrival: Time {
      if is_option(network, trip, own, hops, arrival) {
        result is some(path) and path.arrival <= arrival
      }
    }
  }

  claim every right: RightOfWay {
    every hops: List<Hop> {
      if result is some(path)
          and right.now == now
          and is_option(network, trip, right, hops, path.arrival) {
        is_clear(network, trip, right, path.legs)
      }
    }
  }

  own_right = RightOfWay { priority: trip.cargo.priority, now }
  earliest = try earliest_path(network, trip, own_right)
  if earliest.legs.all(leg => network.links[leg.link].contact.is_free(leg.slot)) { return earliest }

  as_early = Trip { ..trip, deadline: earliest.arrival }
  for rank, right in rights_of(trip.cargo, now) {
    invariant every weaker: RightOfWay {
      every hops: List<Hop> {
        every arrival: Time {
          if weaker.now == now and weaker.priority.rank < rank {
            not is_option(network, as_early, weaker, hops, arrival)
          }
        }
      }
    }

    if right == own_right { break }
    if earliest_path(network, as_early, right) is some(path) {
      return unhurried(network, trip, path, now)
    }
  }

  unhurried(network, trip, earliest, now)
}

// This is the search, with its claims put in the terms that the planner uses.
fn earliest_path(network: Network, trip: Trip, right: RightOfWay) -> Path? {
  claim if result is some(path) {
    is_joined(network, trip, path.legs)
      and is_timely(trip, path)
      and is_clear(network, trip, right, path.legs)
      and path.arrival <= max(trip.ready, trip.deadline)
  }

  claim every hops: List<Hop> {
    every arrival: Time {
      if is_option(network, trip, right, hops, arrival) {
        result is some(path) and path.arrival <= arrival
      }
    }
  }

  proof options_are_searched(network, trip, right)
  found = try search.earliest_path(network, trip, right)
  proof leg_by_leg(network, trip, right, found)
  found
}

// The rights of way that this cargo may use, from the one that displaces nobody to its own.
fn rights_of(cargo: Cargo, now: Time) -> List<RightOfWay> {
  claim result.size == cargo.priority.rank + 1
  claim every i, right in result { right.priority.rank == i and right.now == now }

  allowed = Priority.all.filter(priority => priority.rank <= cargo.priority.rank)
  allowed.map(priority => RightOfWay { priority, now })
}

// Moves each leg to the gentlest slot that's in time for the next. It begins with the last, since a
// leg that can wait gives the one before it more time too.
fn unhurried(network: Network, trip: Trip, path: Path, now: Time) -> Path {
  spec own = RightOfWay { priority: trip.cargo.priority, now }
  proved require is_joined(network, trip, path.legs) and is_timely(trip, path)
  proved require is_clear(network, trip, own, path.legs) and path.arrival <= trip.deadline
  claim result.arrival == path.arrival
  claim is_joined(network, trip, result.legs) and is_timely(trip, result)
  claim every right: RightOfWay {
    if right.now == now and is_clear(network, trip, right, path.legs) {
      is_clear(network, trip, right, result.legs)
    }
  }

  var moved = copy path
  for i in reverse 0..path.legs.size {
    invariant is_timely(trip, moved) and is_clear(network, trip, own, moved.legs)
    invariant every right: RightOfWay {
      if right.now == now and is_clear(network, trip, right, path.legs) {
        is_clear(network, trip, right, moved.legs)
      }
    }

    contact = network.links[moved.legs[i].link].contact
    (ready, due) = (ready_for(trip, moved.legs, i), needed_by(moved, i + 1))
    moved.legs[i].slot = gentlest_offer(contact, trip.cargo, ready, due, now).slot
  }

  moved
}

// A slot, and the right of way that it takes.
pub data Offer { slot: Slot, right: RightOfWay }

// Finds the weakest right of way that gets the cargo across a contact in time. So a batch that
// would only wait at the next stop waits for free room here instead, and displaces nobody.
pub fn gentlest_offer(contact: Contact, cargo: Cargo, ready: Time, due: Time, now: Time) -> Offer {
  spec own = RightOfWay { priority: cargo.priority, now }
  proved require any slot: Slot {
    ready <= slot.depart and slot.arrive <= due and contact.can_carry(cargo, slot, own)
  }

  claim result.right.now == now and result.right.priority.rank <= cargo.priority.rank
  claim contact.earliest_slot(cargo, ready, result.right) == result.slot
  claim ready <= result.slot.depart and result.slot.arrive <= due
  claim contact.can_carry(cargo, result.slot, result.right)
  claim every right: RightOfWay {
    every slot: Slot {
      if right.now == now
          and ready <= slot.depart
          and slot.arrive <= due
          and contact.can_carry(cargo, slot, right) {
        result.right.priority.rank <= right.priority.rank
      }
    }
  }

  for rank, right in rights_of(cargo, now) {
    invariant every weaker: RightOfWay {
      every slot: Slot {
        if weaker.now == now
            and weaker.priority.rank < rank
            and ready <= slot.depart
            and slot.arrive <= due {
          not contact.can_carry(cargo, slot, weaker)
        }
      }
    }

    slot = contact.earliest_slot(cargo, ready, right) else continue
    if slot.arrive <= due { return Offer { slot, right } }
  }

  prove false  // So the panic can't happen.
  panic("the search found room on this link")
}
