// A contact is a window in which one stop can send to another. It carries one batch at a time, so
// booking room on it means taking a slot of its time.
import server/store
import ./units { BatchNumber, ByteCount, Priority, Rate, Stop, Time }

// It's open from `start` up to `end`, in one direction.
pub data Window { from: Stop, to: Stop, start: Time, end: Time, rate: Rate }
  where from != to and start < end

// The first byte leaves at `depart`, and the last has arrived by `arrive`.
pub data Slot { depart: Time, arrive: Time } where depart < arrive

// A batch, as much of it as a contact needs to know.
pub data Cargo { batch: BatchNumber, bytes: ByteCount, priority: Priority }

pub data Booking { cargo: Cargo, slot: Slot }

// The right to displace bookings of a lower priority than this one. At `:bulk` it displaces none.
pub data RightOfWay { priority: Priority, now: Time }

// A transmission that has begun is never interrupted.
fn RightOfWay.displaces(self, booking: Booking) -> Bool {
  booking.cargo.priority.rank < @priority.rank and booking.slot.depart >= @now
}

// A slot that has just been booked, and the bookings that were in its way.
pub data Booked { slot: Slot, lost: List<Booking> }

pub type Contact {
  pub readonly window: Window,
  pub readonly bookings: List<Booking> = [],  // In order of time.
  pub readonly withdrawn_at: Time? = none,
}

pub Contact is store.Row, Equal

pub fn Contact.new(window: Window) -> Contact { Contact { window } }

// Rounds up to a whole millisecond, or the last bytes could be left behind.
fn sending_time(bytes: ByteCount, rate: Rate) -> Int { (bytes * 1_000).ceil_div(rate) }

// Returns the position of the first booking that's still unfinished at this time.
fn Contact.first_unfinished(self, time: Time) -> Size {
  @bookings.partition_point(booking => booking.slot.arrive <= time)
}

// Returns the first slot that can carry the cargo, and doesn't begin before `ready`.
pub fn Contact.earliest_slot(self, cargo: Cargo, ready: Time, right: RightOfWay) -> Slot? {
  if @withdrawn_at is not none { return none }

  duration = sending_time(cargo.bytes, @window.rate)
  var depart = max(ready, @window.start)
  for booking in @bookings[@first_unfinished(depart)..] {
    if booking.slot.depart >= depart + duration { break }
    if not right.displaces(booking) { depart = booking.slot.arrive }
  }

  if depart + duration > @window.end { return none }
  Slot { depart, arrive: depart + duration }
}

// Books the slot that `earliest_slot` returns.
pub fn Contact.book(edit self, cargo: Cargo, ready: Time, right: RightOfWay) -> Booked? {
  slot = try @earliest_slot(cargo, ready, right)
  first = @first_unfinished(slot.depart)
  end = @bookings.partition_point(booking => booking.slot.depart < slot.arrive)
  lost = copy @bookings[first..end]
  @bookings.remove_range(first, end)
  @bookings.insert(first, Booking { cargo, slot })
  Booked { slot, lost }
}

pub fn Contact.is_free(self, slot: Slot) -> Bool {
  next = @bookings.get(@first_unfinished(slot.depart)) else return true
  next.slot.depart >= slot.arrive
}

pub fn Contact.has(self, booking: Booking) -> Bool {
  @bookings.get(@first_unfinished(booking.slot.depart)) == booking
}

// Does nothing if the booking has already been lost.
pub fn Contact.release(edit self, booking: Booking) {
  if @has(booking) { _ = @bookings.remove(@first_unfinished(booking.slot.depart)) }
}

// Returns the bookings that are lost, which includes one that's partly sent.
pub fn Contact.withdraw(edit self, now: Time) -> List<Booking> {
  @withdrawn_at = now
  @bookings.split_off(@first_unfinished(now))
}
