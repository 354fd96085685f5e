// The terms in which the planner's helpers describe a change that's under way.
part of planner

spec fn Planner.is_planned(self, state: State, hop: Hop, cargo: Cargo) -> Bool {
  ways.is_planned(@latest(state, cargo.batch), hop, cargo)
}

// Whether the cargo stands for a real batch, whose hops are all on real contacts.
spec fn Planner.knows(self, state: State, cargo: Cargo) -> Bool {
  @latest(state, cargo.batch) is some(batch)
    and batch.cargo(cargo.batch) == cargo
    and every hop: Hop {
      if batch.hops.has(hop) { @network.contact(hop.contact) is not none }
    }
}

// Whether the cargo gives up this slot because one of these bookings of its own was lost.
spec fn goes_with(lost: [Booking], cargo: Cargo, slot: Slot, horizon: Time) -> Bool {
  any booking in lost {
    booking.cargo == cargo and slot.depart >= min(booking.slot.depart, horizon)
  }
}

// Whether no booking is new since `before`, and only those that go with the lost ones are gone.
spec fn Planner.has_freed_only(self, before: Planner, lost: [Booking]) -> Bool {
  @network.has_windows_of(before.network) and every id: Id {
    every booking: Booking {
      spec was_held = before.network.holds(id, booking)
      @network.holds(id, booking) == was_held
        or (was_held and goes_with(lost, booking.cargo, booking.slot, @horizon))
    }
  }
}

// Whether all the hops that go with the lost bookings are cut and freed, and no others are cut.
spec fn Planner.has_cut(self, before: Planner, state: State, lost: [Booking]) -> Bool {
  every hop: Hop {
    every cargo: Cargo {
      if before.is_planned(state, hop, cargo) and goes_with(lost, cargo, hop.slot, @horizon) {
        not @is_planned(state, hop, cargo) and not @network.is_booked(hop, cargo)
      } else {
        @is_planned(state, hop, cargo) == before.is_planned(state, hop, cargo)
      }
    }
  }
}

// Whether the batches that lost these bookings are in the backlog, which is otherwise the same.
spec fn Planner.has_queued(self, before: Planner, state: State, lost: [Booking]) -> Bool {
  every number: BatchNumber {
    if any booking in lost { booking.cargo.batch == number } {
      @backlog.batches.get(number) is some(batch)
        and before.latest(state, number) is some(was)
        and batch.is_same_job_as(was)
    } else {
      @backlog.batches.get(number) == before.backlog.batches.get(number)
    }
  }
}

// Replanning a batch of the same or a lower priority never opens a way for this one.
proof fn stays_best(
  before: Network,
  after: Network,
  number: BatchNumber,
  batch: Batch,
  horizon: Time,
) {
  require after.spares(before, batch.right_of_way(horizon))
  require before.has_done_its_best(number, batch, horizon)
  claim after.has_done_its_best(number, batch, horizon)

  network.room_never_grows(before, after, batch.cargo(number), batch.right_of_way(horizon))
}

// Whether this batch has been replanned and saved since `before`, and can't be displaced again.
spec fn Planner.is_done_with(self, state: State, before: State, number: BatchNumber) -> Bool {
  state.batches.row(number) is some(batch)
    and before.batches.row(number) is some(was)
    and batch.is_same_job_as(was)
    and before.last_revision < batch.revision <= state.last_revision
    and not @backlog.batches.has(number)
    and @backlog.is_at_most(batch.request.priority)
    and @network.has_done_its_best(number, batch, @horizon)
}

// What holds after each batch's turn, where `start` and `before` are from before the first.
spec fn Planner.has_replanned(
  self,
  start: Planner,
  state: State,
  before: State,
  done: [BatchNumber],
) -> Bool {
  if not @began_valid { return true }

  accounts_for_all = every number: BatchNumber {
    if done.has(number) {
      @is_done_with(state, before, number)
    } else {
      state.batches.row(number) == before.batches.row(number)
        and (@backlog.batches.has(number) or not start.backlog.batches.has(number))
    }
  }

  displaces_only_lower = every right: RightOfWay {
    if right.is_plain(@horizon) and start.backlog.is_at_most(right.priority) {
      @network.spares(start.network, right)
        and @backlog.is_at_most(right.priority)
        and every number: BatchNumber {
          if done.has(number) or @backlog.batches.has(number) {
            start.backlog.batches.has(number)
              or (before.batches.row(number) is some(was) and was.rank() < right.priority.rank)
          }
        }
    }
  }

  @agrees_with(state, none)
    and @network.has_windows_of(start.network)
    and accounts_for_all
    and displaces_only_lower
}

// The bookings that a cancellation or a correction takes are just the hops on that contact whose
// slots it takes.
proof fn lost_bookings_are_hops(
  planner: Planner,
  state: State,
  id: Id,
  lost: [Booking],
  is_taken: fn(Slot) -> Bool,
) {
  require planner.agrees_with(state, none) and planner.backlog.batches.is_empty()
  require every booking: Booking {
    lost.has(booking) == (planner.network.holds(id, booking) and is_taken(booking.slot))
  }

  claim every booking in lost {
    planner.knows(state, booking.cargo)
      and state.batches.row(booking.cargo.batch) is some(batch)
      and any hop in batch.hops { hop.contact == id and is_taken(hop.slot) }
  }

  claim every number: BatchNumber {
    if state.batches.row(number) is some(batch)
        and any hop in batch.hops { hop.contact == id and is_taken(hop.slot) } {
      any booking in lost { booking.cargo.batch == number }
    }
  }

  // A hop goes with them if it's taken or follows one that is, and otherwise only if it hasn't
  // begun.
  claim every hop: Hop {
    every cargo: Cargo {
      if state.is_planned(hop, cargo) and state.batches.row(cargo.batch) is some(batch) {
        spec goes = goes_with(lost, cargo, hop.slot, planner.horizon)
        spec is_cut_off = any taken in batch.hops {
          taken.contact == id and is_taken(taken.slot) and taken.slot.depart <= hop.slot.depart
        }

        if is_cut_off { goes } else { not goes or hop.slot.depart >= planner.horizon }
      }
    }
  }

  if planner.network.contact(id) is some(contact) {
    prove every booking in lost {
      state.is_planned(Hop.over(id, contact.window, booking.slot), booking.cargo)
    }
  }

  prove every number: BatchNumber {
    if state.batches.row(number) is some(batch) {
      every hop in batch.hops {
        planner.network.is_booked(hop, batch.cargo(number))
          and if hop.contact == id and is_taken(hop.slot) {
            lost.has(Booking { cargo: batch.cargo(number), slot: hop.slot })
          }
      }
    }
  }
}
