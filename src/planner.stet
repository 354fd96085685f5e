// Gives batches their routes. A Planner lasts for one change to the State.
import ./batches { Batch, Hop }
import ./contacts { Booking, Cargo, RightOfWay, Slot }
import ./network { LinkIndex, Network }
import ./quotas { Quotas }
import ./search { Path, Trip }
import ./state { State }
import ./units { BatchNumber, Id, Priority, Time }

pub type Planner {
  network: Network,
  now: Time,
  quotas: Quotas,
  displaced: Map<BatchNumber, Batch> = Map(),  // The batches that have lost a booking.
  queue: Heap<Cargo> = Heap(),  // The same batches, in the order that they're replanned.
}

// A batch can only displace lower priorities, so in this order each is replanned just once.
fn goes_first(a: Cargo, b: Cargo) -> Bool {
  (-a.priority.rank, a.batch) < (-b.priority.rank, b.batch)
}

pub fn Planner.new(state: State, now: Time, quotas: Quotas = Quotas {}) -> Planner {
  Planner { network: Network.load(state.contacts), now, quotas }
}

// Books the earliest route from the batch's last stop, if one arrives in time. Any batches that
// it displaces are replanned by `finish`.
pub fn Planner.route(
  edit self,
  state: State,
  number: BatchNumber,
  edit batch: Batch,
  max_hops: Size,
) {
  cargo = batch.cargo(number)
  trip = Trip {
    cargo,
    from: batch.last_stop(),
    to: batch.request.to,
    ready: max(batch.arrival(), @now),
    deadline: batch.request.deadline,
  }

  batch.is_over_quota = false
  path = @gentlest_path(trip) else return
  if @network.booking_count() + path.legs.size > max_hops {
    batch.is_over_quota = true
    return
  }

  for position, leg in path.legs {
    ready = max(batch.arrival(), @now)
    needed_by = path.legs.get(position + 1)?.slot.depart else path.arrival
    (right, _) = @gentlest_slot(leg.link, cargo, ready, needed_by)
    booked = @network.book(leg.link, cargo, ready, right) else panic("that right finds a slot")

    link = @network.links[leg.link]
    batch.add_hop(Hop.over(link.id, link.contact.window, booked.slot))
    for lost in booked.lost { @displace(state, lost) }
  }
}

// The rights of way that this cargo may use, from the one that displaces nobody to its own.
fn Planner.rights_of(self, cargo: Cargo) -> List<RightOfWay> {
  allowed = Priority.all.filter(priority => priority.rank <= cargo.priority.rank)
  allowed.map(priority => RightOfWay { priority, now: @now })
}

// Returns a path that arrives earliest, found with the weakest right of way that arrives then.
fn Planner.gentlest_path(self, trip: Trip) -> Path? {
  own_right = RightOfWay { priority: trip.cargo.priority, now: @now }
  earliest = try search.earliest_path(@network, trip, own_right)
  if earliest.legs.all(leg => @network.links[leg.link].contact.is_free(leg.slot)) {
    return earliest
  }

  as_early = Trip { ..trip, deadline: earliest.arrival }
  for right in @rights_of(trip.cargo) {
    if right == own_right { break }
    if search.earliest_path(@network, as_early, right) is some(path) {
      return @unhurried(trip, path)
    }
  }

  @unhurried(trip, earliest)
}

// Moves each leg to the gentlest slot that's in time for the next. It begins with the last, since a
// leg that can wait gives the one before it more time too.
fn Planner.unhurried(self, trip: Trip, take path: Path) -> Path {
  for i in reverse 0..path.legs.size {
    ready = if i == 0 { trip.ready } else { path.legs[i - 1].slot.arrive }
    needed_by = path.legs.get(i + 1)?.slot.depart else path.arrival
    (_, slot) = @gentlest_slot(path.legs[i].link, trip.cargo, ready, needed_by)
    path.legs[i].slot = slot
  }

  path
}

// Returns the weakest right of way that gets the cargo across a link in time, and its slot. So a
// batch that would only wait at the next stop waits for free room here, and displaces nobody.
fn Planner.gentlest_slot(
  self,
  link: LinkIndex,
  cargo: Cargo,
  ready: Time,
  needed_by: Time,
) -> (RightOfWay, Slot) {
  contact = @network.links[link].contact
  for right in @rights_of(cargo) {
    slot = contact.earliest_slot(cargo, ready, right) else continue
    if slot.arrive <= needed_by { return (right, slot) }
  }

  panic("the search found room on this link")
}

pub fn Planner.withdraw(edit self, state: State, contact: Id) {
  for lost in @network.withdraw(contact, @now) { @displace(state, lost) }
}

// Removes a batch, and frees its bookings.
pub fn Planner.forget(edit self, edit state: State, number: BatchNumber) {
  batch = state.batch(number)
  @network.release(batch.cargo(number), batch.hops)
  state.remove_batch(number)
}

// Frees the rest of the route of a batch that has lost a booking. The batch keeps the earlier hops
// that it has begun, since those can't be undone, and is replanned from where they end.
fn Planner.displace(edit self, state: State, lost: Booking) {
  number = lost.cargo.batch
  if not @displaced.has(number) { @queue.push(lost.cargo, goes_first) }

  edit batch = @displaced.get_or_insert_by(number, () => state.batch(number))
  @network.release(lost.cargo, batch.cut_from(min(lost.slot.depart, @now)))
}

// Replans the displaced batches and any that those displace, saves them and the contacts, and
// returns them.
pub fn Planner.finish(take self, edit state: State) -> List<Batch> {
  var replanned = List<Batch>()
  while @queue.pop(goes_first) is some(Cargo { batch: number, .. }) {
    var batch = @displaced.swap_remove(number) else panic("a queued batch is displaced")
    @route(state, number, edit batch, @quotas.hops_to_replan)
    state.save_batch(number, batch)
    replanned.push(batch)
  }

  @network.save(edit state.contacts)
  replanned
}
