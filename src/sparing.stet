// The search takes the first slot that it may on each link, even if the batch then has to wait.
// This trades that waiting for the places of the batches that were in the way.
import ./contacts { Cargo, overlap, RightOfWay }
import ./network { Network }
import ./paths { can_take, is_clear, is_joined, is_timely, needed_by, ready_for }
import ./search { Leg, Path, Trip }
import ./units { Priority, Time }

// Whether the second path arrives as early, and needs no higher a priority than the first.
pub spec fn is_as_good(
  network: Network,
  trip: Trip,
  horizon: Time,
  first: Path,
  second: Path,
) -> Bool {
  second.arrival <= first.arrival and every right: RightOfWay {
    if right.is_plain(horizon) and can_take(network, trip, right, first) {
      can_take(network, trip, right, second)
    }
  }
}

// Returns a path that arrives as early, and has only the batches in its way that have to be. It
// spares normal batches before bulk, and passes over any path of more than `max_legs`.
pub fn least_displacing(
  network: Network,
  trip: Trip,
  horizon: Time,
  path: Path,
  max_legs: Int,
) -> Path {
  proved require can_take(
    network,
    trip,
    RightOfWay { priority: trip.cargo.priority, horizon },
    path,
  )
  claim is_as_good(network, trip, horizon, path, result)

  fewest_normal = spare_priority(network, trip, horizon, path, :normal, max_legs)
  fewest_bulk = spare_priority(network, trip, horizon, fewest_normal, :bulk, max_legs)
  on_free_room(network, trip, horizon, fewest_bulk)
}

// Spares the batches of one priority that it can, the oldest first. It may displace lower ones in
// their stead, but no others.
fn spare_priority(
  network: Network,
  trip: Trip,
  horizon: Time,
  path: Path,
  priority: Priority,
  max_legs: Int,
) -> Path {
  proved require is_timely(trip, path)
  claim is_as_good(network, trip, horizon, path, result)

  displaced = in_the_way(network, path)
  group = displaced.keys().filter(cargo => cargo.priority == priority).sorted_by(it => it.batch)
  if group.is_empty() { return path }

  var right = RightOfWay { priority, horizon, also: displaced }
  proof paths.legs_in_order(trip, path)
  prove right.also.has(group[0]) and group[0].priority == priority
  prove every wider: RightOfWay {
    if wider.is_plain(horizon) and can_take(network, trip, wider, path) {
      covers(wider, right, group)
    }
  }

  as_early = Trip { ..trip, deadline: path.arrival }
  spare(network, as_early, edit right, group, max_legs) else path
}

fn in_the_way(network: Network, path: Path) -> Set<Cargo> {
  claim every cargo in result {
    any leg in path.legs {
      network.links.get(leg.link) is some(link) and any booking in link.contact.bookings {
        booking.cargo == cargo and overlap(booking.slot, leg.slot)
      }
    }
  }

  var found = Set<Cargo>()
  for leg in path.legs {
    for booking in network.links[leg.link].contact.in_the_way(leg.slot) { found.add(booking.cargo) }
  }

  found
}

// Whether the first right may displace all that the second may, and these batches too.
spec fn covers(wider: RightOfWay, right: RightOfWay, group: [Cargo]) -> Bool {
  wider.horizon == right.horizon
    and wider.priority.rank >= right.priority.rank
    and every cargo: Cargo {
      if right.also.has(cargo) or group.has(cargo) { cargo.priority.rank < wider.priority.rank }
    }
}

// Takes each of these batches out of the right of way if the trip can do without its room, and
// returns the path that's left, or none if it needs them all. It tries them together and then by
// halves, so that sparing thousands takes only a few searches.
fn spare(
  network: Network,
  trip: Trip,
  edit right: RightOfWay,
  group: [Cargo],
  max_legs: Int,
) -> Path? {
  decreases group.size
  claim if result is some(path) { path.arrival <= max(trip.ready, trip.deadline) }
  claim every cargo: Cargo {
    if right.also.has(cargo) { (old right).also.has(cargo) or group.has(cargo) }
  }

  claim every wider: RightOfWay {
    if result is some(path) and covers(wider, old right, group) {
      can_take(network, trip, wider, path)
    }
  }

  for cargo in group { right.also.swap_remove(cargo) }
  if paths.earliest_path(network, trip, right) is some(path) and path.legs.size <= max_legs {
    return path
  }

  right.also.extend(group)
  if group.size <= 1 { return none }

  half = group.size / 2
  first = spare(network, trip, edit right, group[..half], max_legs)
  spare(network, trip, edit right, group[half..], max_legs) else first
}

// Moves each leg to free room that's in time for the next, since a batch that's displaced on one
// leg may still want its place on another. It begins with the last, since a leg that can wait gives
// the one before it more time too.
fn on_free_room(network: Network, trip: Trip, horizon: Time, path: Path) -> Path {
  proved require is_joined(network, trip, path.legs) and is_timely(trip, path)
  claim is_as_good(network, trip, horizon, path, result)

  var moved = copy path
  for i in reverse 0..path.legs.size {
    invariant every right: RightOfWay {
      if can_take(network, trip, right, path) { is_clear(network, trip, right, moved.legs) }
    }

    leg = moved.legs[i]
    if network.links[leg.link].contact.is_free(leg.slot) { continue }

    (ready, due) = (ready_for(trip, moved.legs, i), needed_by(moved, i + 1))
    proof paths.legs_in_order(trip, moved)
    moved.legs[i] = free_leg(network, trip.cargo, horizon, leg, ready, due) else continue
  }

  moved
}

spec fn joins_same_stops(network: Network, a: Leg, b: Leg) -> Bool {
  network.links.get(a.link) is some(first)
    and network.links.get(b.link) is some(second)
    and first.contact.window.from == second.contact.window.from
    and first.contact.window.to == second.contact.window.to
}

// Returns a leg between the same two stops that displaces nobody, and fits between these times.
fn free_leg(
  network: Network,
  cargo: Cargo,
  horizon: Time,
  leg: Leg,
  ready: Time,
  due: Time,
) -> Leg? {
  claim if result is some(free) {
    joins_same_stops(network, free, leg)
      and ready <= free.slot.depart
      and free.slot.arrive <= due
      and every right: RightOfWay {
        network.links[free.link].contact.can_carry(cargo, free.slot, right)
      }
  }

  taken = network.links[leg.link].contact
  yields = RightOfWay { priority: :bulk, horizon }
  for link in network.departures[taken.window.from] {
    contact = network.links[link].contact
    if contact.window.to != taken.window.to { continue }
    slot = contact.earliest_slot(cargo, ready, yields) else continue
    if slot.arrive <= due { return Leg { link, slot } }
  }

  none
}
