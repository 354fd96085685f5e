// The terms in which the planner's helpers describe a change that's under way.
part of planner

spec fn Planner.is_planned(self, state: State, hop: Hop, cargo: Cargo) -> Bool {
  ways.is_planned(@latest(state, cargo.batch), hop, cargo)
}

// Whether the cargo stands for a real batch, whose hops are all on real contacts.
spec fn Planner.knows(self, state: State, cargo: Cargo) -> Bool {
  @latest(state, cargo.batch) is some(batch)
    and batch.cargo(cargo.batch) == cargo
    and every hop: Hop {
      if batch.hops.has(hop) { @network.contact(hop.contact) is not none }
    }
}

// Whether the cargo gives up this slot because one of these bookings of its own was lost.
spec fn goes_with(lost: [Booking], cargo: Cargo, slot: Slot, now: Time) -> Bool {
  any booking in lost {
    booking.cargo == cargo and slot.depart >= min(booking.slot.depart, now)
  }
}

// Whether no booking is new since `before`, and only those that go with the lost ones are gone.
spec fn Planner.has_freed_only(self, before: Planner, lost: [Booking]) -> Bool {
  @network.has_windows_of(before.network) and every id: Id {
    every booking: Booking {
      spec was_held = before.network.holds(id, booking)
      @network.holds(id, booking) == was_held
        or (was_held and goes_with(lost, booking.cargo, booking.slot, @now))
    }
  }
}

// Whether all the hops that go with the lost bookings are cut and freed, and no others are cut.
spec fn Planner.has_cut(self, before: Planner, state: State, lost: [Booking]) -> Bool {
  every hop: Hop {
    every cargo: Cargo {
      if before.is_planned(state, hop, cargo) and goes_with(lost, cargo, hop.slot, @now) {
        not @is_planned(state, hop, cargo) and not @network.is_booked(hop, cargo)
      } else {
        @is_planned(state, hop, cargo) == before.is_planned(state, hop, cargo)
      }
    }
  }
}

// Whether the batches that lost these bookings are in the backlog, which is otherwise the same.
spec fn Planner.has_queued(self, before: Planner, state: State, lost: [Booking]) -> Bool {
  every number: BatchNumber {
    if any booking in lost { booking.cargo.batch == number } {
      @backlog.batches.get(number) is some(batch)
        and before.latest(state, number) is some(was)
        and batch.is_same_job_as(was)
    } else {
      @backlog.batches.get(number) == before.backlog.batches.get(number)
    }
  }
}
