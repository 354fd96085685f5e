// Gives batches their routes. A Planner lasts for one change to the State.
//
// Most of this file is claims. `stet doc src/planner.stet --code` prints just the code.
part proofs/planner

import ./backlog { Backlog }
import ./batches { Batch, Hop }
import ./contacts { Booking, Cargo, RightOfWay, Slot, sticks_out, Times }
import ./network { Network }
import ./paths
import ./quotas { Quotas }
import ./search { Leg, Path, Trip }
import ./sparing
import ./state { State }
import ./units { BatchNumber, Id, Priority, Time }
import ./ways { would_deliver }

pub type Planner {
  pub readonly network: Network,
  pub readonly horizon: Time,  // No hop that departs before this is booked or displaced.
  quotas: Quotas,
  pub readonly backlog: Backlog = Backlog(),
  pub readonly began_valid: ProofOnly<Bool>,  // Whether the State was valid when the change began.
}

// A batch as it is now. Only the backlog's copy has been cut short.
pub spec fn Planner.latest(self, state: State, number: BatchNumber) -> Batch? {
  @backlog.batches.get(number) else state.batches.row(number)
}

// Whether the bookings agree with the routes, leaving out any batch that's being routed.
pub spec fn Planner.agrees_with(self, state: State, except: BatchNumber?) -> Bool {
  @network.is_copy_of(state.contacts) and every number: BatchNumber {
    (number == except or @network.agrees_with(number, @latest(state, number)))
      and if @backlog.batches.get(number) is some(batch) {
        number != except
          and state.batches.row(number) is some(saved)
          and saved.is_same_job_as(batch)
      }
  }
}

// Whether everything agrees, if this batch takes the place of the one with its number.
pub spec fn Planner.agrees_given(self, state: State, number: BatchNumber, batch: Batch) -> Bool {
  @agrees_with(state, number) and @network.agrees_with(number, batch)
}

// Whether all that has been displaced since `before` is what this right of way may displace, and
// nothing has been booked before its horizon.
pub spec fn Planner.spares(self, before: Planner, right: RightOfWay) -> Bool {
  @network.spares(before.network, right)
    and if @began_valid {
      every number: BatchNumber {
        @backlog.batches.get(number) == before.backlog.batches.get(number)
          or (@backlog.batches.get(number) is some(batch) and batch.rank() < right.priority.rank)
      }
    }
}

pub fn Planner.new(state: State, horizon: Time, quotas: Quotas) -> Planner {
  claim result.horizon == horizon and result.began_valid == state.is_valid()
  claim result.backlog.batches.is_empty()
  claim every id: Id { result.network.contact(id) == state.contacts.row(id) }
  claim if result.began_valid { result.agrees_with(state, none) }

  network = Network.load(state.contacts)
  Planner { network, horizon, quotas, began_valid: proof_only(state.is_valid()) }
}

// Books the earliest route from the batch's last stop, if one arrives in time. Any batches that
// it displaces are replanned by `finish`.
pub fn Planner.route(
  edit self,
  state: State,
  number: BatchNumber,
  edit batch: Batch,
  max_hops: Size,
) {
  spec load = (old batch).cargo(number)
  spec own = RightOfWay { priority: load.priority, horizon: old @horizon }
  spec kept = (old batch).hops.size
  proved require if @began_valid { @agrees_given(state, number, batch) }
  claim if @began_valid { @agrees_given(state, number, batch) }

  // The batch keeps its hops, and gets either a whole route or nothing more.
  claim (old batch).hops.is_prefix_of(batch.hops)
  claim (batch.is_routed() and not batch.is_over_quota) or batch.hops == old batch.hops
  claim every i in kept..batch.hops.size {
    spec hop = batch.hops[i]
    hop.slot.depart >= @horizon
      and ways.has_room((old @network).contact(hop.contact), hop, load, own)
  }

  // **Earliest arrival.** No way that had room arrives before the route that's booked.
  claim every hops: List<Hop> {
    every arrival: Time {
      if would_deliver(hops, old batch, @horizon, arrival)
          and (old @network).has_room(hops, load, own) {
        batch.is_over_quota or (batch.is_routed() and batch.arrival() <= arrival)
      }
    }
  }

  // **Displacing.** Whatever loses its place is of a lower priority, and hasn't begun.
  claim @spares(old self, own)

  // If a weaker right of way would have arrived as early, it displaces only what that one may.
  claim every right: RightOfWay {
    every hops: List<Hop> {
      if right.is_plain(@horizon)
          and would_deliver(hops, old batch, @horizon, batch.arrival())
          and (old @network).has_room(hops, load, right) {
        @spares(old self, right)
      }
    }
  }

  trip = Trip {
    cargo: batch.cargo(number),
    from: batch.last_stop(),
    to: batch.request.to,
    ready: max(batch.arrival(), @horizon),
    deadline: batch.request.deadline,
  }

  prove every right: RightOfWay {
    every hops: List<Hop> {
      every arrival: Time {
        if would_deliver(hops, batch, @horizon, arrival) and @network.has_room(hops, load, right) {
          paths.is_option(@network, trip, right, hops, arrival)
        }
      }
    }
  }

  batch.is_over_quota = false
  path = paths.gentlest_path(@network, trip, @horizon) else return
  max_legs = max_hops - @network.booking_count()
  if path.legs.size > max_legs {
    batch.is_over_quota = true
    return
  }

  @book_path(
    state,
    trip,
    sparing.least_displacing(@network, trip, @horizon, path, max_legs),
    edit batch,
  )
}

// Books each leg in turn, and adds it to the batch. It arrives by the time that the search said.
fn Planner.book_path(edit self, state: State, trip: Trip, path: Path, edit batch: Batch) {
  spec own = RightOfWay { priority: trip.cargo.priority, horizon: old @horizon }
  spec kept = (old batch).hops.size
  proved require trip.from == batch.last_stop() and trip.ready == max(batch.arrival(), @horizon)
  proved require trip.to == batch.request.to and trip.deadline == batch.request.deadline
  proved require paths.can_take(@network, trip, own, path)
  proved require trip.cargo == batch.cargo(trip.cargo.batch)
  proved require if @began_valid { @agrees_given(state, trip.cargo.batch, batch) }
  claim if @began_valid { @agrees_given(state, trip.cargo.batch, batch) }
  claim (old batch).hops.is_prefix_of(batch.hops)
  claim batch.is_routed() and batch.arrival() <= path.arrival
  claim every i in kept..batch.hops.size {
    spec hop = batch.hops[i]
    hop.slot.depart >= @horizon
      and ways.has_room((old @network).contact(hop.contact), hop, trip.cargo, own)
  }

  claim every right: RightOfWay {
    if right.is_plain(@horizon) and paths.is_clear(old @network, trip, right, path.legs) {
      @spares(old self, right)
    }
  }

  proof paths.legs_in_order(trip, path)
  for position, leg in path.legs {
    invariant if @began_valid { @agrees_given(state, trip.cargo.batch, batch) }
    invariant batch.last_stop() == paths.stop_before(old @network, trip, path.legs, position)
    invariant max(batch.arrival(), @horizon) <= paths.needed_by(path, position)

    invariant every right: RightOfWay {
      if right.is_plain(@horizon) and paths.is_clear(old @network, trip, right, path.legs) {
        @spares(old self, right)
      }
    }

    proof paths.stays_open(old @network, @network, trip, leg, batch.arrival())
    proof network.room_never_grows(old @network, @network, trip.cargo, own)
    batch.add_hop(@book_hop(state, trip.cargo, leg))
  }
}

// Books the leg's slot, and displaces whatever is in it.
fn Planner.book_hop(edit self, state: State, cargo: Cargo, leg: Leg) -> Hop {
  spec own = RightOfWay { priority: cargo.priority, horizon: old @horizon }
  proved require leg.link < @network.links.size and leg.slot.depart >= @horizon
  proved require @network.links[leg.link].contact.can_carry(cargo, leg.slot, own)
  proved require if @began_valid { @agrees_with(state, cargo.batch) }
  proved require if @began_valid {
    every hop: Hop {
      every other: Cargo {
        if other.batch == cargo.batch and @network.is_booked(hop, other) { other == cargo }
      }
    }
  }

  claim if @began_valid { @agrees_with(state, cargo.batch) }
  claim if @began_valid {
    every hop: Hop {
      every other: Cargo {
        if other.batch == cargo.batch {
          @network.is_booked(hop, other)
            == ((old @network).is_booked(hop, other) or (hop == result and other == cargo))
        }
      }
    }
  }

  claim result.contact == (old @network).links[leg.link].id
  claim leg.slot.depart <= result.slot.depart and result.slot.arrive <= leg.slot.arrive
  claim ways.has_room((old @network).contact(result.contact), result, cargo, own)
  claim @network.adds_nothing_after(old @network, result.slot.arrive)
  claim every right: RightOfWay {
    if right.is_plain(@horizon)
        and (old @network).links[leg.link].contact.can_carry(cargo, leg.slot, right) {
      @spares(old self, right)
    }
  }

  own_right = RightOfWay { priority: cargo.priority, horizon: @horizon }
  attempt = @network.book(leg.link, cargo, leg.slot.depart, own_right)
  prove attempt is not none  // So the panic can't happen.
  booked = attempt else panic("the search found room on this link")
  spec target = (old @network).links[leg.link]
  prove if @began_valid {
    every lost in booked.lost {
      (old @network).is_booked(Hop.over(target.id, target.contact.window, lost.slot), lost.cargo)
    }
  }

  @displace_all(state, booked.lost)

  link = @network.links[leg.link]
  Hop.over(link.id, link.contact.window, booked.slot)
}

pub fn Planner.withdraw(edit self, state: State, id: Id, now: Time) {
  proved require now <= @horizon
  proved require @network.contact(id) is not none and @backlog.batches.is_empty()
  proved require if @began_valid { @agrees_with(state, none) }
  claim if @began_valid { @agrees_with(state, none) }
  claim every other: Id {
    spec (was, contact) = ((old @network).contact(other), @network.contact(other))
    contact?.window == was?.window
      and contact?.withdrawn_at == if other == id { some(now) } else { was?.withdrawn_at }
  }

  // The batches that were still to cross it join the backlog, and only they lose anything.
  claim if @began_valid {
    every number: BatchNumber {
      @backlog.batches.has(number)
        == (state.batches.row(number) is some(batch) and batch.relies_on(id, now))
    }
  }

  claim if @began_valid {
    every hop: Hop {
      every cargo: Cargo {
        if state.is_planned(hop, cargo) and not @network.is_booked(hop, cargo) {
          @backlog.batches.has(cargo.batch)
            and (hop.slot.depart >= @horizon or state.is_cut_off(hop, cargo, id, now))
        }
      }
    }
  }

  // Nothing is booked, and no hop that's cut off keeps its room.
  claim if @began_valid {
    every hop: Hop {
      every cargo: Cargo {
        if @network.is_booked(hop, cargo) {
          state.is_planned(hop, cargo) and not state.is_cut_off(hop, cargo, id, now)
        }
      }
    }
  }

  bookings = @network.withdraw(id, now)
  proof if @began_valid {
    lost_bookings_are_hops(old self, state, id, bookings, slot => slot.arrive > now)
  }

  @displace_all(state, bookings)
}

pub fn Planner.retime(edit self, state: State, id: Id, times: Times) {
  proved require @network.contact(id) is not none and @backlog.batches.is_empty()
  proved require every booking: Booking {
    if @network.holds(id, booking) and sticks_out(booking.slot, times) {
      booking.slot.depart >= @horizon
    }
  }

  proved require if @began_valid { @agrees_with(state, none) }
  claim if @began_valid { @agrees_with(state, none) }
  claim @network.is_retimed(old @network, id, times)

  // The batches that are left out join the backlog, and nothing before the horizon changes.
  claim if @began_valid {
    every number: BatchNumber {
      @backlog.batches.has(number)
        == (state.batches.row(number) is some(batch) and batch.is_left_out(id, times))
    }
  }

  claim if @began_valid {
    every hop: Hop {
      every cargo: Cargo {
        if hop.slot.depart < @horizon {
          @network.is_booked(hop, cargo) == state.is_planned(hop, cargo)
        }
      }
    }
  }

  bookings = @network.retime(id, times)
  proof if @began_valid {
    lost_bookings_are_hops(old self, state, id, bookings, slot => sticks_out(slot, times))
  }

  prove every lost in bookings { lost.slot.depart >= @horizon }
  @displace_all(state, bookings)
}

fn Planner.displace_all(edit self, state: State, bookings: [Booking]) {
  proved require if @began_valid {
    every lost in bookings { @knows(state, lost.cargo) }
  }

  claim @has_freed_only(old self, bookings) and @has_queued(old self, state, bookings)
  claim if @began_valid { @has_cut(old self, state, bookings) }

  for done, lost in bookings {
    invariant @has_freed_only(old self, bookings[..done])
    invariant @has_queued(old self, state, bookings[..done])
    invariant if @began_valid { @has_cut(old self, state, bookings[..done]) }
    invariant if @began_valid {
      every other in bookings { @knows(state, other.cargo) }
    }

    @displace(state, lost)
  }
}

// Frees the rest of the route of a batch that has lost a booking. The batch keeps the earlier hops
// that depart before the horizon, since those count as begun, and is replanned from where they end.
fn Planner.displace(edit self, state: State, lost: Booking) {
  proved require if @began_valid { @knows(state, lost.cargo) }
  claim @has_freed_only(old self, [lost]) and @has_queued(old self, state, [lost])
  claim if @began_valid { @has_cut(old self, state, [lost]) }

  number = lost.cargo.batch
  prove if @began_valid { @latest(state, number) is not none }  // So `state.batch` can't panic.
  if not @backlog.batches.has(number) { @backlog.add(number, state.batch(number)) }

  hops = @backlog.cut_from(number, min(lost.slot.depart, @horizon))

  // Nor can `release`.
  prove if @began_valid {
    every hop in hops { @network.contact(hop.contact) is not none }
  }

  @network.release(lost.cargo, hops)
}

// Replans the displaced batches and any that those displace, saves them and the contacts, and
// returns their numbers.
pub fn Planner.finish(take self, edit state: State) -> List<BatchNumber> {
  spec planner = old self
  proved require if @began_valid { @agrees_with(state, none) and state.has_fresh_numbers() }
  proved require if @began_valid { state.has_whole_shipments() }
  claim state.last_revision >= old state.last_revision
  claim if planner.began_valid { state.is_valid() }
  claim if planner.began_valid {
    every id: Id {
      state.contacts.row(id)?.window == planner.network.contact(id)?.window
        and state.contacts.row(id)?.withdrawn_at == planner.network.contact(id)?.withdrawn_at
    }
  }

  // Each batch that's returned has been given its best, and no other has changed or is waiting.
  claim if planner.began_valid {
    every number: BatchNumber {
      if result.has(number) {
        state.batches.row(number) is some(batch)
          and (old state).batches.row(number) is some(was)
          and batch.is_same_job_as(was)
          and old state.last_revision < batch.revision <= state.last_revision
          and state.has_done_its_best(number, batch, planner.horizon)
      } else {
        state.batches.row(number) == (old state).batches.row(number)
          and not planner.backlog.batches.has(number)
      }
    }
  }

  // It displaces only what the highest priority in the backlog may, and nothing that has begun.
  claim every number in result {
    if planner.began_valid and not planner.backlog.batches.has(number) {
      state.batches.row(number) is some(batch)
        and not planner.backlog.is_at_most(batch.request.priority)
    }
  }

  claim every hop: Hop {
    every cargo: Cargo {
      if planner.began_valid
          and planner.network.is_booked(hop, cargo)
          and not state.is_planned(hop, cargo) {
        hop.slot.depart >= planner.horizon and not planner.backlog.is_at_most(cargo.priority)
      }
    }
  }

  // It books nothing before the horizon.
  claim every hop: Hop {
    every cargo: Cargo {
      if planner.began_valid and state.is_planned(hop, cargo) {
        hop.slot.depart >= planner.horizon or planner.network.is_booked(hop, cargo)
      }
    }
  }

  replanned = @replan_all(edit state)
  prove every priority: Priority {
    if @began_valid and planner.backlog.is_at_most(priority) {
      @network.spares(planner.network, RightOfWay { priority, horizon: @horizon })
        and every number in replanned {
          planner.backlog.batches.has(number)
            or (state.batches.row(number) is some(batch) and batch.rank() < priority.rank)
        }
    }
  }

  prove planner.backlog.is_at_most(:urgent)
  @network.save(edit state.contacts)
  replanned
}

fn Planner.replan_all(edit self, edit state: State) -> List<BatchNumber> {
  proved require if @began_valid { @agrees_with(state, none) }
  claim state.last_revision >= old state.last_revision
  claim every number: BatchNumber { not @backlog.batches.has(number) }
  claim @has_replanned(old self, state, old state, result)

  var replanned = List<BatchNumber>()
  loop {
    invariant state.last_revision >= old state.last_revision
    invariant @has_replanned(old self, state, old state, replanned)

    spec before = @network
    (number, waiting) = @backlog.pop() else return replanned
    var batch = waiting
    @route(state, number, edit batch, @quotas.hops_to_replan)
    proof network.room_never_grows(
      before,
      @network,
      batch.cargo(number),
      batch.right_of_way(@horizon),
    )
    prove @network.has_done_its_best(number, batch, @horizon)
    prove every n in replanned {
      if @began_valid and state.batches.row(n) is some(done) {
        @network.has_done_its_best(n, done, @horizon)
      }
    } by {
      if @began_valid and state.batches.row(n) is some(done) {
        stays_best(before, @network, n, done, @horizon)
      }
    }

    state.save_batch(number, batch)
    replanned.push(number)
  }
}
