// A working copy of the contacts, arranged for searching. One request may plan thousands of
// batches, so it reads the contacts from the store once, and saves the ones it edited at its end.
import server/store
import ./batches { Batch, Hop }
import ./contacts {
  Booked, Booking, Cargo, Contact, may_lose, overlap, RightOfWay, sticks_out, Times,
}
import ./units { BatchNumber, Id, Stop, Time }
import ./ways

// A contact is shared with the store until its first edit.
pub data Link { id: Id, contact: Frozen<Contact> }

// A link's position in `Network.links`.
pub type LinkIndex = Size

pub type Network {
  pub readonly links: List<Link> = [],
  pub readonly departures: Map<Stop, List<LinkIndex>> = Map(),
  pub readonly edited: Set<LinkIndex> = Set(),
  pub readonly indexes: Map<Id, LinkIndex> = Map(),
  originals: ProofOnly<List<Frozen<Contact>>> = proof_only([]),  // Each link's, as it was added.
}
  // A stop's departures are exactly the links that leave it.
  claim every link in 0..@links.size {
    @departures.get(@links[link].contact.window.from) is some(links) and links.has(link)
  }
  claim every stop, links in @departures {
    every link in links {
      link < @links.size and @links[link].contact.window.from == stop
    }
  }
  // Each link is found by its id.
  claim every link in 0..@links.size { @indexes.get(@links[link].id) == link }
  claim every id, link in @indexes { link < @links.size and @links[link].id == id }
  // No edit is overlooked.
  claim @originals.size == @links.size
  claim every link in 0..@links.size {
    @edited.has(link) or @links[link].contact == @originals[link]
  }

pub spec fn Network.contact(self, id: Id) -> Frozen<Contact>? {
  link = try @indexes.get(id)
  @links[link].contact
}

// The contact as it was before any edits.
pub spec fn Network.original(self, id: Id) -> Frozen<Contact>? {
  link = try @indexes.get(id)
  @originals[link]
}

pub spec fn Network.holds(self, id: Id, booking: Booking) -> Bool {
  @contact(id) is some(contact) and contact.bookings.has(booking)
}

pub spec fn Network.is_booked(self, hop: Hop, cargo: Cargo) -> Bool {
  ways.is_booked(@contact(hop.contact), hop, cargo)
}

// Whether the bookings under this number are exactly this batch's hops.
pub spec fn Network.agrees_with(self, number: BatchNumber, row: Batch?) -> Bool {
  every hop: Hop {
    every cargo: Cargo {
      if cargo.batch == number { @is_booked(hop, cargo) == ways.is_planned(row, hop, cargo) }
    }
  }
}

pub spec fn Network.has_room(self, hops: [Hop], cargo: Cargo, right: RightOfWay) -> Bool {
  every hop in hops { ways.has_room(@contact(hop.contact), hop, cargo, right) }
}

pub spec fn Network.has_done_its_best(
  self,
  number: BatchNumber,
  batch: Batch,
  horizon: Time,
) -> Bool {
  ways.has_done_its_best(number, batch, horizon, id => @contact(id))
}

pub spec fn Network.is_copy_of(self, contacts: store.Table<Id, Frozen<Contact>>) -> Bool {
  every id: Id { @original(id) == contacts.row(id) }
}

// Whether the two differ only in their bookings.
pub spec fn Network.has_windows_of(self, other: Network) -> Bool {
  @links.size == other.links.size
    and (every link in 0..@links.size { @links[link].id == other.links[link].id })
    and every id: Id {
      @original(id) == other.original(id)
        and @contact(id)?.window == other.contact(id)?.window
        and @contact(id)?.withdrawn_at == other.contact(id)?.withdrawn_at
    }
}

// Whether one window has been given these times, and the windows are otherwise as they were.
pub spec fn Network.is_retimed(self, before: Network, id: Id, times: Times) -> Bool {
  @contact(id) is some(contact)
    and before.contact(id) is some(was)
    and contact.window.is_same_link_as(was.window)
    and contact.window.times() == times
    and every other: Id {
      @contact(other)?.withdrawn_at == before.contact(other)?.withdrawn_at
        and (other == id or @contact(other)?.window == before.contact(other)?.window)
    }
}

// Whether this has all the bookings of an earlier network, but for some that the right may
// displace, and no new ones before the right's horizon.
pub spec fn Network.spares(self, before: Network, right: RightOfWay) -> Bool {
  @has_windows_of(before) and every id: Id {
    every booking: Booking {
      if before.holds(id, booking) {
        @holds(id, booking) or may_lose(booking, right)
      } else {
        not @holds(id, booking) or booking.slot.depart >= right.horizon
      }
    }
  }
}

// Whether all the bookings that an earlier network didn't have are over by this time.
pub spec fn Network.adds_nothing_after(self, before: Network, time: Int) -> Bool {
  @has_windows_of(before) and every id: Id {
    every booking: Booking {
      if @holds(id, booking) { before.holds(id, booking) or booking.slot.arrive <= time }
    }
  }
}

// Whatever a right of way displaces, that makes no more room for it.
pub proof fn room_never_grows(before: Network, after: Network, cargo: Cargo, right: RightOfWay) {
  require after.spares(before, right)
  claim every hop: Hop {
    if ways.has_room(after.contact(hop.contact), hop, cargo, right) {
      ways.has_room(before.contact(hop.contact), hop, cargo, right)
    }
  }
}

pub fn Network.new() -> Network { Network {} }

pub fn Network.load(contacts: store.Table<Id, Frozen<Contact>>) -> Network {
  claim result.is_copy_of(contacts)
  claim every id: Id { result.contact(id) == contacts.row(id) }

  var network = Network()
  for row in contacts.all() {
    invariant every id: Id {
      network.original(id) == network.contact(id)
        and network.contact(id) == if _rest.rows_left().has(id) { none } else { contacts.row(id) }
    }

    network.add(row.key(), row.value())
  }

  network
}

// Writes only the contacts that were edited.
pub fn Network.save(self, edit contacts: store.Table<Id, Frozen<Contact>>) {
  claim if @is_copy_of(old contacts) {
    every id: Id { contacts.row(id) == @contact(id) }
  }

  spec was_copy = @is_copy_of(contacts)
  for index in @edited {
    invariant if was_copy {
      every id: Id {
        contacts.row(id) == @contact(id) or (@indexes.get(id) is some(link) and _rest.has(link))
      }
    }

    link = @links[index]
    contacts.put(link.id, link.contact)
  }
}

pub fn Network.add(edit self, id: Id, take contact: Frozen<Contact>) {
  proved require @contact(id) is none
  claim every other: Id {
    @contact(other) == (if other == id { some(old contact) } else { (old self).contact(other) })
      and @original(other)
        == (if other == id { some(old contact) } else { (old self).original(other) })
  }

  @departures.get_or_insert(contact.window.from, []).push(@links.size)
  @indexes[id] = @links.size
  @originals = proof_only(@originals + [contact])
  @links.push(Link { id, contact })
}

pub fn Network.booking_count(self) -> Int { @links.sum(link => link.contact.bookings.size) }

pub fn Network.book(
  edit self,
  link: LinkIndex,
  cargo: Cargo,
  ready: Time,
  right: RightOfWay,
) -> Booked? {
  require link < @links.size
  spec before = (old @links)[link]
  claim @has_windows_of(old self)
  claim result?.slot == before.contact.earliest_slot(cargo, ready, right)
  claim if result is some(booked) {
    every lost in booked.lost {
      (old self).holds(before.id, lost)
        and may_lose(lost, right)
        and overlap(lost.slot, booked.slot)
    }
  }

  claim if result is some(booked) {
    every id: Id {
      every booking: Booking {
        spec is_new = id == before.id and booking == Booking { cargo, slot: booked.slot }
        spec is_lost = id == before.id and booked.lost.has(booking)
        @holds(id, booking) == (is_new or ((old self).holds(id, booking) and not is_lost))
      }
    }
  }

  @edited.add(link)
  @links[link].contact.edit_value(contact => contact.book(cargo, ready, right))
}

pub fn Network.release(edit self, cargo: Cargo, hops: [Hop]) {
  claim @has_windows_of(old self)
  claim every id: Id {
    every booking: Booking {
      @holds(id, booking)
        == ((old self).holds(id, booking) and not is_among(id, booking, cargo, hops))
    }
  }

  for hop in hops {
    @release_booking(hop.contact, Booking { cargo, slot: hop.slot })
  }
}

// Whether this booking, on the contact with this id, is for one of the cargo's hops.
pub spec fn is_among(id: Id, booking: Booking, cargo: Cargo, hops: [Hop]) -> Bool {
  booking.cargo == cargo and any hop in hops { hop.contact == id and hop.slot == booking.slot }
}

fn Network.release_booking(edit self, id: Id, booking: Booking) {
  claim @has_windows_of(old self)
  claim every other_id: Id {
    every other: Booking {
      @holds(other_id, other)
        == ((old self).holds(other_id, other) and not (other_id == id and other == booking))
    }
  }

  link = @link_to_edit(id)
  @links[link].contact.edit_value(contact => contact.release(booking))
}

pub fn Network.withdraw(edit self, id: Id, now: Time) -> List<Booking> {
  claim @contact(id)?.withdrawn_at == now
  claim every other: Id {
    @original(other) == (old self).original(other)
      and @contact(other)?.window == (old self).contact(other)?.window
      and (other == id or @contact(other) == (old self).contact(other))
  }

  claim every booking: Booking {
    spec was_held = (old self).holds(id, booking)
    @holds(id, booking) == (was_held and booking.slot.arrive <= now)
      and result.has(booking) == (was_held and booking.slot.arrive > now)
  }

  link = @link_to_edit(id)
  @links[link].contact.edit_value(contact => contact.withdraw(now))
}

pub fn Network.retime(edit self, id: Id, times: Times) -> List<Booking> {
  claim @is_retimed(old self, id, times)
  claim every other: Id {
    @original(other) == (old self).original(other)
      and (other == id or @contact(other) == (old self).contact(other))
  }

  claim every booking: Booking {
    spec was_held = (old self).holds(id, booking)
    @holds(id, booking) == (was_held and not sticks_out(booking.slot, times))
      and result.has(booking) == (was_held and sticks_out(booking.slot, times))
  }

  link = @link_to_edit(id)
  @links[link].contact.edit_value(contact => contact.retime(times))
}

fn Network.link_to_edit(edit self, id: Id) -> LinkIndex {
  link = @indexes.get(id) else panic("every stored contact is in the network")
  @edited.add(link)
  link
}
