// A contact is a window in which one stop can send to another. It carries one batch at a time, so
// booking room on it means taking a slot of its time.
part proofs/contacts

import server/store
import ./units { BatchNumber, ByteCount, Priority, Rate, Stop, Time }

// It's open from `start` up to `end`, in one direction.
pub data Window { from: Stop, to: Stop, start: Time, end: Time, rate: Rate }
  where from != to and start < end

// The first byte leaves at `depart`, and the last has arrived by `arrive`.
pub data Slot { depart: Time, arrive: Time } where depart < arrive

// The start and the end that a correction gives a window.
pub data Times { start: Time, end: Time } where start < end

pub fn Window.times(self) -> Times { Times { start: @start, end: @end } }

pub spec fn Window.is_same_link_as(self, other: Window) -> Bool {
  @from == other.from and @to == other.to and @rate == other.rate
}

fn Slot.is_within(self, times: Times) -> Bool { times.start <= @depart and @arrive <= times.end }

// A batch, as much of it as a contact needs to know.
pub data Cargo { batch: BatchNumber, bytes: ByteCount, priority: Priority }

pub data Booking { cargo: Cargo, slot: Slot }

// The right to displace bookings of a lower priority than this one, and those of the batches in
// `also`. At `:bulk` it displaces only those.
pub data RightOfWay { priority: Priority, horizon: Time, also: Set<Cargo> = Set() }

// Whether it's a priority's right from this horizon on, and no more.
pub spec fn RightOfWay.is_plain(self, horizon: Time) -> Bool {
  @horizon == horizon and every cargo: Cargo { not @also.has(cargo) }
}

// A booking that departs before the horizon counts as begun, and is never interrupted.
fn RightOfWay.displaces(self, booking: Booking) -> Bool {
  booking.slot.depart >= @horizon
    and (booking.cargo.priority.rank < @priority.rank or @also.has(booking.cargo))
}

// A slot that has just been booked, and the bookings that were in its way.
pub data Booked { slot: Slot, lost: List<Booking> }

pub type Contact {
  pub readonly window: Window,
  pub readonly bookings: List<Booking> = [],
  pub readonly withdrawn_at: Time? = none,
}
  // Each slot is inside the window, and is long enough for its bytes.
  claim every booking in @bookings {
    @window.start <= booking.slot.depart
      and booking.slot.arrive <= @window.end
      and i128(booking.cargo.bytes) * 1_000
        <= i128(booking.slot.arrive - booking.slot.depart) * @window.rate
  }
  // The slots are in order of time, and don't overlap.
  claim every i in 1..@bookings.size { @bookings[i - 1].slot.arrive <= @bookings[i].slot.depart }
  // A withdrawn contact keeps only what had already crossed it.
  claim if @withdrawn_at is some(time) {
    every booking in @bookings { booking.slot.arrive <= time }
  }

// **Capacity.** No contact is booked for more bytes than it can carry.
pub proof fn never_overbooked(contact: Contact) {
  spec window = contact.window
  claim contact.bookings.sum(booking => booking.cargo.bytes) * 1_000
    <= (window.end - window.start) * window.rate

  booked_bytes_fit(contact, contact.bookings.size)
}

pub Contact is store.Row, Equal

pub fn Contact.new(window: Window) -> Contact { Contact { window } }

// Rounds up to a whole millisecond, or the last bytes could be left behind.
fn sending_time(bytes: ByteCount, rate: Rate) -> Int {
  claim result >= 1
  claim (result - 1) * rate < bytes * 1_000 <= result * rate

  (bytes * 1_000).ceil_div(rate)
}

// Returns the position of the first booking that's still unfinished at this time.
fn Contact.first_unfinished(self, time: Time) -> Size {
  claim result <= @bookings.size
  claim every i in 0..@bookings.size { (i < result) == (@bookings[i].slot.arrive <= time) }

  @bookings.partition_point(booking => booking.slot.arrive <= time)
}

// Whether the cargo could cross in this slot, once the right of way has displaced what it may.
pub spec fn Contact.can_carry(self, cargo: Cargo, slot: Slot, right: RightOfWay) -> Bool {
  @withdrawn_at is none
    and @window.start <= slot.depart
    and slot.arrive <= @window.end
    and cargo.bytes * 1_000 <= (slot.arrive - slot.depart) * @window.rate
    and every booking in @bookings {
      if overlap(booking.slot, slot) { may_lose(booking, right) }
    }
}

pub spec fn overlap(a: Slot, b: Slot) -> Bool { a.depart < b.arrive and b.depart < a.arrive }

pub spec fn sticks_out(slot: Slot, times: Times) -> Bool {
  slot.depart < times.start or slot.arrive > times.end
}

pub spec fn may_lose(booking: Booking, right: RightOfWay) -> Bool {
  is_outranked = match booking.cargo.priority {
    :bulk => right.priority is :normal | :urgent
    :normal => right.priority is :urgent
    :urgent => false
  }

  booking.slot.depart >= right.horizon and (is_outranked or right.also.has(booking.cargo))
}

// Returns the first slot that can carry the cargo, and doesn't begin before `ready`.
pub fn Contact.earliest_slot(self, cargo: Cargo, ready: Time, right: RightOfWay) -> Slot? {
  claim if result is some(slot) { slot.depart >= ready and @can_carry(cargo, slot, right) }
  claim every other: Slot {
    if other.depart >= ready and @can_carry(cargo, other, right) {
      result is some(slot) and slot.arrive <= other.arrive
    }
  }

  if @withdrawn_at is not none { return none }

  proof bookings_in_order(self)
  duration = sending_time(cargo.bytes, @window.rate)
  var depart = max(ready, @window.start)
  for i in @first_unfinished(depart)..@bookings.size {
    invariant depart >= ready and depart >= @window.start
    invariant every j in 0..i {
      @bookings[j].slot.arrive <= depart or may_lose(@bookings[j], right)
    }

    invariant every other: Slot {
      if other.depart >= ready and @can_carry(cargo, other, right) { depart <= other.depart }
    }

    booking = @bookings[i]
    if booking.slot.depart >= depart + duration { break }
    if not right.displaces(booking) { depart = booking.slot.arrive }
  }

  if depart + duration > @window.end { return none }
  Slot { depart, arrive: depart + duration }
}

// Books the slot that `earliest_slot` returns.
pub fn Contact.book(edit self, cargo: Cargo, ready: Time, right: RightOfWay) -> Booked? {
  claim result?.slot == (old self).earliest_slot(cargo, ready, right)
  claim if result is some(booked) {
    booked.slot.depart >= ready and @bookings.has(Booking { cargo, slot: booked.slot })
  }

  // **Displacing.** Each earlier booking is kept, or else is returned, and the right allowed that.
  claim every booking in old @bookings {
    @bookings.has(booking) or (result is some(booked) and booked.lost.has(booking))
  }

  claim if result is some(booked) {
    every booking in booked.lost {
      overlap(booking.slot, booked.slot) and may_lose(booking, right)
    }
  }

  // Nothing else is added, and what's returned is gone.
  claim if result is some(booked) {
    every other: Booking {
      booked.lost.has(other) == ((old @bookings).has(other) and overlap(other.slot, booked.slot))
        and @bookings.has(other)
          == (other == Booking { cargo, slot: booked.slot }
            or ((old @bookings).has(other) and not booked.lost.has(other)))
    }
  } else {
    self == old self
  }

  proof bookings_in_order(self)

  slot = try @earliest_slot(cargo, ready, right)
  first = @first_unfinished(slot.depart)
  end = @bookings.partition_point(booking => booking.slot.depart < slot.arrive)
  lost = copy @bookings[first..end]
  @bookings.remove_range(first, end)
  @bookings.insert(first, Booking { cargo, slot })
  Booked { slot, lost }
}

pub fn Contact.is_free(self, slot: Slot) -> Bool {
  claim result == every booking in @bookings { not overlap(booking.slot, slot) }

  next = @bookings.get(@first_unfinished(slot.depart)) else return true
  next.slot.depart >= slot.arrive
}

pub fn Contact.in_the_way(self, slot: Slot) -> [Booking] {
  claim every booking in result { @bookings.has(booking) and overlap(booking.slot, slot) }

  rest = @bookings[@first_unfinished(slot.depart)..]
  rest[..rest.partition_point(booking => booking.slot.depart < slot.arrive)]
}

pub fn Contact.has(self, booking: Booking) -> Bool {
  claim result == @bookings.has(booking)

  @bookings.get(@first_unfinished(booking.slot.depart)) == booking
}

// Does nothing if the booking has already been lost.
pub fn Contact.release(edit self, booking: Booking) {
  claim every other: Booking {
    @bookings.has(other) == ((old @bookings).has(other) and other != booking)
  }

  if @has(booking) { _ = @bookings.remove(@first_unfinished(booking.slot.depart)) }
}

// Returns the bookings that are lost, which includes one that's partly sent.
pub fn Contact.withdraw(edit self, now: Time) -> List<Booking> {
  claim @withdrawn_at == now
  claim @bookings + result == old @bookings
  claim every booking in result { booking.slot.arrive > now }
  claim every booking: Booking {
    spec was_booked = (old @bookings).has(booking)
    @bookings.has(booking) == (was_booked and booking.slot.arrive <= now)
      and result.has(booking) == (was_booked and booking.slot.arrive > now)
  }

  lost = @bookings.split_off(@first_unfinished(now))
  @withdrawn_at = now
  lost
}

// Returns the bookings that aren't wholly within these times.
pub fn Contact.outside(self, times: Times) -> List<Booking> {
  claim every booking: Booking {
    result.has(booking) == (@bookings.has(booking) and sticks_out(booking.slot, times))
  }

  @bookings.filter(booking => not booking.slot.is_within(times))
}

// Returns the bookings that are lost.
pub fn Contact.retime(edit self, times: Times) -> List<Booking> {
  claim @window.is_same_link_as(old @window) and @window.times() == times
  claim every booking: Booking {
    spec was_booked = (old @bookings).has(booking)
    @bookings.has(booking) == (was_booked and not sticks_out(booking.slot, times))
      and result.has(booking) == (was_booked and sticks_out(booking.slot, times))
  }

  proof bookings_in_order(self)
  lost = @outside(times)
  @bookings.retain(booking => booking.slot.is_within(times))
  @window = Window { ..@window, start: times.start, end: times.end }
  lost
}
